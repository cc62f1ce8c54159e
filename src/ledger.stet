// The record of what each mention was given, and of each ingredient's stock. A mention can only get
// an amount by drawing it from that stock, so the two always agree.
import ./catalog { IngredientId }
import ./fraction { Fraction, Ratio }
import ./ingredient { Ingredient }
import ./mentions { Mention }
import ./stock { Outcome, Request, Stock, ratios }

// `amount` is none for an ingredient that has none, such as salt to taste.
pub data Addition {
  id: IngredientId,
  amount: Fraction?,
  draw: Size = 0,  // the amount's position among those that were taken from its stock
  is_short: Bool = false,
}

// What one mention turned out to mean.
pub data Reading {
  mention: Mention,
  added: List<Addition> = [],
  in_pan: List<IngredientId> = [],
  is_unclear: Bool = false,  // It's flagged as unclear, or as needing a density.
  is_missing: Bool = false,  // It asks for food that the list lacks.
}

// Returns true if it would be flagged as repeated, were there a listed amount to take it from.
pub fn Reading.is_for_each(self) -> Bool {
  lead = @mention.lead
  is_part = not lead.asks_for_all() and not lead.keeps_back() and not lead.is_reserved
  is_uncounted =
    @is_missing or (not @added.is_empty() and @added.all(addition => addition.amount is none))
  @mention.context.is_repeated and is_part and is_uncounted and not @is_unclear
}

// Returns the listed ingredient that it's about, if there's just one.
pub fn Reading.ingredient(self) -> IngredientId? {
  if @is_missing { return none }
  found = @added.map(addition => addition.id) + @in_pan
  ids = if found.is_empty() { @mention.likeliest() } else { found }
  if ids is [id] { id } else { none }
}

pub type Ledger {
  pub readonly stocks: List<Stock?>,          // none if the list gives no amount
  pub readonly readings: List<Reading> = [],  // The last is for the mention that's being followed.
}
  // The amounts that the mentions have are just those that were taken from the stocks.
  claim every index, stock in @stocks { amounts_read(@readings, index) == amounts_taken(stock) }

  // Once a mention has had some of an ingredient, naming it plainly never adds any again.
  claim every at, reading in @readings {
    if is_plain_name(reading.mention) { adds_only_new(reading, @readings[..at]) }
  }

  // An unclear mention has no amount.
  claim every reading in @readings {
    if reading.is_unclear { has_no_amount(reading) }
  }

// It's "the butter", and not "half the butter" or "the dry ingredients".
pub spec fn is_plain_name(mention: Mention) -> Bool {
  mention.lead.portion is :plain and mention.target is not :group(_) | :everything(_)
}

spec fn adds_only_new(reading: Reading, before: [Reading]) -> Bool {
  every addition in reading.added {
    addition.amount is none or amounts_read(before, Int(addition.id)).size == 0
  }
}

pub spec fn has_no_amount(reading: Reading) -> Bool {
  every addition in reading.added { addition.amount is none }
}

// Nothing has been decided about this mention yet.
pub spec fn Ledger.has_begun(self, mention: Mention) -> Bool {
  @readings.last() is some(reading)
    and identical(reading.mention, mention)
    and reading.added.is_empty()
    and not reading.is_unclear
}

pub spec fn Ledger.may_be_unclear(self) -> Bool {
  @readings.last() is some(reading) and has_no_amount(reading)
}

pub spec fn Ledger.may_ask(self, request: Request) -> Bool {
  request is :unknown
    or (@readings.last() is some(reading)
      and not reading.is_unclear
      and (request is :plain or not is_plain_name(reading.mention)))
}

pub spec fn amount_added(addition: Addition, index: Int) -> [Ratio] {
  if Int(addition.id) == index and addition.amount is some(amount) { [amount.ratio()] } else { [] }
}

pub spec fn amounts_added(added: [Addition], index: Int) -> [Ratio] {
  added.flat_map(addition => amount_added(addition, index))
}

pub spec fn amounts_read(readings: [Reading], index: Int) -> [Ratio] {
  readings.flat_map(reading => amounts_added(reading.added, index))
}

pub spec fn amounts_taken(stock: Stock?) -> [Ratio] {
  if stock is some(known) { ratios(known.taken) } else { [] }
}

// Each stock began with the quantity on its ingredient's line.
pub spec fn is_for(stocks: [Stock?], ingredients: [Ingredient]) -> Bool {
  stocks.size == ingredients.size and every index, stock in stocks {
    stock?.listed == ingredients[index].quantity?.measure.amount
  }
}

pub fn Ledger.new(ingredients: [Ingredient]) -> Ledger {
  claim is_for(result.stocks, ingredients)

  Ledger {
    stocks: ingredients.map(ingredient => {
      ingredient.quantity.map(quantity => Stock.new(quantity.measure.amount))
    }),
  }
}

pub fn Ledger.position(self) -> Size { @readings.size - 1 }

pub fn Ledger.begin(edit self, mention: Mention) { @readings.push(Reading { mention }) }
pub fn Ledger.refer(edit self, id: IngredientId) { @readings[@position()].in_pan.push(id) }
pub fn Ledger.mark_missing(edit self) { @readings[@position()].is_missing = true }

pub fn Ledger.mark_unclear(edit self) {
  proved require @may_be_unclear()

  @readings[@position()].is_unclear = true
}

// Adds an ingredient to the current mention with no amount.
pub fn Ledger.attach(edit self, id: IngredientId) {
  @readings[@position()].added.push(Addition { id, amount: none })
}

// Gives the current mention whatever the stock serves. This is the only place where one changes.
pub fn Ledger.draw(edit self, id: IngredientId, request: Request) -> Outcome {
  proved require @may_ask(request)
  claim @stocks.size == old @stocks.size
  claim every index, stock in @stocks { stock?.listed == (old @stocks)[index]?.listed }

  at = @position()
  edit stock = @stocks[Int(id)] else panic("only a measured ingredient is drawn on")
  draw = stock.taken.size
  outcome = stock.serve(request)
  if outcome.amount() is some(amount) {
    spec given = amount.ratio()
    @readings[at].added.push(Addition { id, amount, draw, is_short: outcome is :short(_) })

    // It's the last amount of all, just as it's the last that its stock served.
    prove every index in 0..@stocks.size {
      amounts_read(@readings, index)
        == amounts_read(old @readings, index) + if index == Int(id) { [given] } else { [] }
    }
  }

  outcome
}
