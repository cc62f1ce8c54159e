// Follows a recipe's mentions in order, and decides what each one takes from what's still unused.
import ./catalog { Candidate, Catalog, IngredientId }
import ./fraction { Fraction }
import ./ingredient { Ingredient }
import ./mentions { Mention }
import ./recipe { Flag, FlagKind }
import ./request { Doubt, request_for }
import ./stock { Outcome, Request, Stock }
import ./vocabulary { FoodId, Vocabulary }

// `amount` is none for an ingredient that has none, such as salt to taste.
pub data Addition { id: IngredientId, amount: Fraction?, is_short: Bool = false }

// What one mention turned out to mean. An unclear one has nothing in either list.
pub data Reading { mention: Mention, added: List<Addition> = [], in_pan: List<IngredientId> = [] }

pub data Account {
  stock: Stock?,               // none if the list gives no amount
  last_step: Size? = none,     // the latest that has had some of it
  last_portion: Size? = none,  // the position of the last mention that asks for a part of it
}

pub data Allocation { readings: List<Reading>, accounts: List<Account>, flags: List<Flag> }

pub fn allocate(vocabulary: Vocabulary, catalog: Catalog, mentions: [Mention]) -> Allocation {
  accounts = catalog.ingredients.map(ingredient => Account {
    stock: ingredient.quantity.map(quantity => Stock.new(quantity.measure.amount)),
  })

  var kitchen = Kitchen { vocabulary, catalog, accounts }
  for at, mention in mentions {
    if mention.target is :listed(candidates) and mention.lead.portion is not :plain {
      for candidate in candidates { kitchen.account(candidate.id).last_portion = at }
    }
  }

  for mention in mentions { kitchen.follow(mention) }
  for id: IngredientId, _ in catalog.ingredients { kitchen.flag_unused(id) }
  Allocation { readings: kitchen.readings, accounts: kitchen.accounts, flags: kitchen.flags }
}

type Kitchen {
  vocabulary: read Vocabulary,
  catalog: read Catalog,
  accounts: List<Account>,
  readings: List<Reading> = [],  // The last is for the mention that's being followed.
  flags: List<Flag> = [],
  unlisted: Set<FoodId> = Set(),
}

fn Kitchen.reading(self) -> edit Reading { @readings[@readings.size - 1] }
fn Kitchen.account(self, id: IngredientId) -> edit Account { @accounts[Int(id)] }
fn Kitchen.label(self, id: IngredientId) -> Str { @catalog.ingredients[id].label }

fn Kitchen.follow(edit self, mention: Mention) {
  @readings.push(Reading { mention })
  match mention.target {
    :listed(candidates) => if @choose(candidates) is some(id) { @use(id, mention) }
    :unlisted(food) => if @unlisted.add(food) {
      @flag(:never_listed, none, "isn't in the ingredient list")
    }
  }
}

fn Kitchen.choose(edit self, candidates: [Candidate]) -> IngredientId? {
  exact = candidates.filter(candidate => candidate.is_exact)
  if exact is [only] { return only.id }
  if candidates is [only] { return only.id }
  @flag(
    :unclear,
    none,
    "could mean {candidates.map(candidate => @label(candidate.id)).join(" or ")}",
  )
  none
}

fn Kitchen.use(edit self, id: IngredientId, mention: Mention) {
  ingredient = @catalog.ingredients[id]
  stock = @account(id).stock else return @use_unmeasured(id, mention)

  // "A little flour" comes out of "plus extra for dusting", which the listed amount leaves out.
  if ingredient.has_extra and mention.lead.portion is :vague {
    return @reading().added.push(Addition { id, amount: none })
  }

  // In "half the butter and salt", it's all of the salt unless a later step wants the rest.
  if mention.lead.is_inherited
      and mention.lead.portion is :share(_)
      and not stock.is_started()
      and not @is_portioned_later(id) {
    return @serve(id, :plain)
  }

  request = request_for(@vocabulary, mention, ingredient, stock) catch doubt {
    return @doubt(id, doubt)
  }

  @serve(id, request)
}

fn Kitchen.is_portioned_later(self, id: IngredientId) -> Bool {
  @account(id).last_portion is some(at) and at >= @readings.size
}

fn Kitchen.use_unmeasured(edit self, id: IngredientId, mention: Mention) {
  if @account(id).last_step is not none and mention.lead.portion is :plain { return @refer(id) }
  @add(Addition { id, amount: none })
}

fn Kitchen.serve(edit self, id: IngredientId, request: Request) {
  outcome = @draw(id, request)
  match outcome {
    :given(_) => {}
    :in_pan => @refer(id)
    :unclear => @flag(:unclear, id, "depends on an earlier amount that's unknown")
    :short(amount) => @flag(:used_twice, id, @shortage(id, amount))
  }

  if outcome.amount() is some(amount) {
    @add(Addition { id, amount, is_short: outcome is :short(_) })
  }
}

// This is the only place where a stock changes.
fn Kitchen.draw(edit self, id: IngredientId, request: Request) -> Outcome {
  edit stock = @account(id).stock else panic("only a measured ingredient is drawn on")
  stock.serve(request)
}

fn Kitchen.shortage(self, id: IngredientId, given: Fraction) -> Text {
  if given.is_zero() and @account(id).last_step is some(step) {
    return "asks for more than is left after step {step + 1}"
  }

  if given.is_zero() { return "asks for more than is listed" }
  "asks for more than the {@catalog.ingredients[id].describe(given)} that's left"
}

fn Kitchen.doubt(edit self, id: IngredientId, doubt: Doubt) {
  _ = @draw(id, :unknown)
  @account(id).last_step = @reading().mention.step
  @flag(if doubt is :no_density { :no_density } else { :unclear }, id, doubt.problem)
}

fn Kitchen.add(edit self, addition: Addition) {
  @account(addition.id).last_step = @reading().mention.step
  @reading().added.push(addition)
}

fn Kitchen.refer(edit self, id: IngredientId) { @reading().in_pan.push(id) }

// Flags the current mention. `problem` goes on from its wording.
fn Kitchen.flag(edit self, kind: FlagKind, id: IngredientId?, problem: Str) {
  mention = @reading().mention
  @flags.push(Flag {
    kind,
    step: mention.step + 1,
    ingredient: id.map(known => Int(known) + 1),
    wording: mention.wording,
    message: "Step {mention.step + 1}: \"{mention.wording}\" {problem}.",
  })
}

fn Kitchen.flag_unused(edit self, id: IngredientId) {
  ingredient = @catalog.ingredients[id]
  (kind, message): (FlagKind, Text) = if @account(id).last_step is none {
    (:never_used, "No step uses the {ingredient.label}.")
  } else if @account(id).stock is some(stock) and is_left_over(ingredient, stock) {
    (:left_over, "No step uses the last {ingredient.describe_with_name(stock.left)}.")
  } else {
    return
  }

  @flags.push(Flag { kind, ingredient: Int(id) + 1, message })
}

// Of "2-3 tbsp", the third needn't be used.
fn is_left_over(ingredient: Ingredient, stock: Stock) -> Bool {
  needed = ingredient.quantity?.low else stock.listed
  not stock.is_uncertain and needed.plus(stock.left).exceeds(stock.listed)
}
