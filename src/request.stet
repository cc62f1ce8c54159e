// Turns a mention's portion into a request in the unit that its ingredient was listed in.
import ./fraction { Fraction }
import ./ingredient { Ingredient }
import ./measure { Dimension, Equivalence, Measure, is_same_amount, is_usable, links, makes_equal }
import ./mentions { Mention }
import ./quantity { Quantity }
import ./stock { Request, Stock }
import ./tokens { tokenize }
import ./vocabulary { State, Vocabulary, state_of }

// Why a mention's amount can't be worked out.
pub table Doubt | problem: Str {
  no_amount     | "doesn't say how much"
  range         | "is a range, so what's left after it is unknown"
  repeated      | "seems to be repeated, so its total is unknown"
  left_out      | "is left out, and how much of it goes in isn't worked out"
  no_density    | "needs a density, to convert between weight and volume"
  other_unit    | "can't be converted to the unit on the list"
}

// A density is an ingredient's own if the mention gives it, or the ingredient's line does, or the
// vocabulary does for the one food that's the whole of its name, and as cooked or dried as its
// line.
spec fn own_equivalences(
  vocabulary: Vocabulary,
  stated: Quantity,
  ingredient: Ingredient,
) -> [Equivalence] {
  on_line = if ingredient.quantity is some(listed) { listed.equivalences[..] } else { [] }
  [name] = ingredient.names else return stated.equivalences + on_line
  if name.weighed is some((id, start))
      and start <= name.core
      and vocabulary.foods.get(Int(id)) is some(food) {
    own = food.conversions.filter(conversion => ingredient.state == conversion.state)
    stated.equivalences + on_line + own.map(conversion => conversion.equivalence)
  } else {
    stated.equivalences + on_line
  }
}

// `amount` is what's stated, in the listed unit. Between weight, volume and counts, that takes one
// of the ingredient's own equivalences.
pub spec fn is_conversion(
  vocabulary: Vocabulary,
  stated: Quantity,
  ingredient: Ingredient,
  amount: Fraction,
) -> Bool {
  listed = ingredient.quantity else return false
  converted = Measure { amount, unit: listed.measure.unit }
  is_same_amount(stated.measure, converted)
    or any equivalence in own_equivalences(vocabulary, stated, ingredient) {
      makes_equal(equivalence, stated.measure, converted)
    }
}

pub fn request_for(
  vocabulary: Vocabulary,
  mention: Mention,
  ingredient: Ingredient,
  stock: Stock,
) -> Request {
  // A stated amount is asked for exactly, and never by another food's density.
  claim if succeeds and mention.lead.portion is :measured(stated) {
    result is :exactly(amount) and is_conversion(vocabulary, stated, ingredient, amount)
  }

  claim if succeeds and mention.lead.portion is :all_but(stated) {
    result is :all_but(kept) and is_conversion(vocabulary, stated, ingredient, kept)
  }

  claim if mention.lead.portion is :plain { succeeds and result is :plain }
  claim if mention.lead.portion is :vague { fails Doubt.no_amount }

  listed = ingredient.quantity else panic("only a measured ingredient has a stock")
  if mention.lead.portion is :measured(stated) | :all_but(stated)
      and needs_density(stated, listed)
      and is_in_other_state(mention, ingredient) {
    fail Doubt.no_density
  }

  request: Request = match mention.lead.portion {
    :plain => :plain
    :one => if listed.measure.unit.is_item() { :exactly(Fraction.of(1)) } else { :plain }
    :share(share) => :share(share)
    :share_of_rest(share) => :share_of_rest(share)
    :measured(quantity) => :exactly(in_listed_unit(vocabulary, quantity, ingredient, listed))
    :all_but(quantity) => :all_but(in_listed_unit(vocabulary, quantity, ingredient, listed))
    :vague => fail Doubt.no_amount
  }

  // "Add 3 eggs, one at a time" leaves none to repeat with.
  leaves_some = match request {
    :exactly(amount) => stock.left.exceeds(amount)
    :share(share) => stock.left.exceeds(stock.listed.times(share))
    :share_of_rest(share) => Fraction.of(1).exceeds(share)
    :plain | :all_but(_) | :unknown => false
  }

  if mention.context.is_repeated and leaves_some { fail Doubt.repeated }
  request
}

// Returns true if it's weight against volume, and the mention gives no density itself.
fn needs_density(stated: Quantity, listed: Quantity) -> Bool {
  unit = listed.measure.unit
  missing_link(stated.measure.unit.dimension, unit.dimension) is :no_density
    and stated.measure.convert(unit, stated.equivalences) is none
}

// No density turns "1 cup of the cooked rice" into grams of the raw rice that's listed.
fn is_in_other_state(mention: Mention, ingredient: Ingredient) -> Bool {
  said = state_of(tokenize(mention.wording))
  listed = ingredient.state else State {}
  (said.is_cooked and not listed.is_cooked) or (said.is_dried and not listed.is_dried)
}

fn in_listed_unit(
  vocabulary: Vocabulary,
  quantity: Quantity,
  ingredient: Ingredient,
  listed: Quantity,
) -> Fraction {
  proved require ingredient.quantity == listed
  claim if succeeds { is_conversion(vocabulary, quantity, ingredient, result) }

  // It never asks for a density that it has.
  claim if fails Doubt.no_density and not listed.measure.unit.size.is_zero() {
    quantity.measure.unit.dimension != listed.measure.unit.dimension
      and every equivalence in own_equivalences(vocabulary, quantity, ingredient) {
        not (is_usable(equivalence)
          and links(equivalence, quantity.measure.unit.dimension, listed.measure.unit.dimension))
      }
  }

  supplied = quantity.equivalences + ingredient.equivalences(vocabulary)
  amount = quantity.measure.convert(listed.measure.unit, supplied)
    else fail missing_link(quantity.measure.unit.dimension, listed.measure.unit.dimension)

  is_listed_range = quantity.low == listed.low and amount == listed.measure.amount
  if quantity.low is not none and not is_listed_range { fail Doubt.range }
  amount
}

fn missing_link(one: Dimension, other: Dimension) -> Doubt {
  if one is :count(_) or other is :count(_) { :other_unit } else { :no_density }
}
