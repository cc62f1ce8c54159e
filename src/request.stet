// Turns a mention's portion into a request in the unit that its ingredient was listed in.
import ./fraction { Fraction }
import ./ingredient { Ingredient }
import ./measure { Dimension }
import ./mentions { Mention }
import ./quantity { Quantity }
import ./stock { Request, Stock }
import ./vocabulary { Vocabulary }

// Why a mention's amount can't be worked out.
pub table Doubt | problem: Str {
  no_amount     | "doesn't say how much"
  range         | "is a range, so what's left after it is unknown"
  repeated      | "seems to be repeated, so its total is unknown"
  no_density    | "needs a density, to convert between weight and volume"
  other_unit    | "can't be converted to the unit on the list"
}

pub fn request_for(
  vocabulary: Vocabulary,
  mention: Mention,
  ingredient: Ingredient,
  stock: Stock,
) -> Request {
  listed = ingredient.quantity else panic("only a measured ingredient has a stock")
  request: Request = match mention.lead.portion {
    :plain => :plain
    :one => if listed.measure.unit.is_item() { :exactly(Fraction.of(1)) } else { :plain }
    :share(share) => :share(share)
    :share_of_rest(share) => :share_of_rest(share)
    :measured(quantity) => :exactly(in_listed_unit(vocabulary, quantity, ingredient, listed))
    :all_but(quantity) => :all_but(in_listed_unit(vocabulary, quantity, ingredient, listed))
    :vague => fail Doubt.no_amount
  }

  // "Add 3 eggs, one at a time" leaves none to repeat with.
  leaves_some = match request {
    :exactly(amount) => stock.left.exceeds(amount)
    :share(share) => stock.left.exceeds(stock.listed.times(share))
    :share_of_rest(share) => Fraction.of(1).exceeds(share)
    :plain | :all_but(_) | :unknown => false
  }

  if mention.is_repeated and leaves_some { fail Doubt.repeated }
  request
}

fn in_listed_unit(
  vocabulary: Vocabulary,
  quantity: Quantity,
  ingredient: Ingredient,
  listed: Quantity,
) -> Fraction {
  supplied = quantity.equivalences + ingredient.equivalences(vocabulary)
  amount = quantity.measure.convert(listed.measure.unit, supplied)
    else fail missing_link(quantity.measure.unit.dimension, listed.measure.unit.dimension)

  is_listed_range = quantity.low == listed.low and amount == listed.measure.amount
  if quantity.low is not none and not is_listed_range { fail Doubt.range }
  amount
}

fn missing_link(one: Dimension, other: Dimension) -> Doubt {
  if one is :count(_) or other is :count(_) { :other_unit } else { :no_density }
}
