// Follows a recipe's mentions in order, and decides what each one takes from what's still unused.
import ./catalog { Candidate, Catalog, IngredientId }
import ./fraction { Fraction }
import ./mentions { Mention }
import ./recipe { Flag, FlagKind }
import ./stock { Stock }
import ./vocabulary { FoodId, Vocabulary }

// `amount` is none for an ingredient that has none, such as salt to taste.
pub data Addition { id: IngredientId, amount: Fraction? }

// What one mention turned out to mean. An unclear one has nothing in either list.
pub data Reading { mention: Mention, added: List<Addition> = [], in_pan: List<IngredientId> = [] }

pub data Account {
  stock: Stock?,          // none if the list gives no amount
  is_used: Bool = false,  // some step has had some of it
}

pub data Allocation { readings: List<Reading>, accounts: List<Account>, flags: List<Flag> }

pub fn allocate(vocabulary: Vocabulary, catalog: Catalog, mentions: [Mention]) -> Allocation {
  accounts = catalog.ingredients.map(ingredient => Account {
    stock: ingredient.quantity.map(quantity => Stock.new(quantity.measure.amount)),
  })

  var kitchen = Kitchen { vocabulary, catalog, accounts }
  for mention in mentions { kitchen.follow(mention) }
  for id: IngredientId, _ in catalog.ingredients { kitchen.flag_unused(id) }
  Allocation { readings: kitchen.readings, accounts: kitchen.accounts, flags: kitchen.flags }
}

type Kitchen {
  vocabulary: read Vocabulary,
  catalog: read Catalog,
  accounts: List<Account>,
  readings: List<Reading> = [],  // The last is for the mention that's being followed.
  flags: List<Flag> = [],
  unlisted: Set<FoodId> = Set(),
}

fn Kitchen.reading(self) -> edit Reading { @readings[@readings.size - 1] }
fn Kitchen.account(self, id: IngredientId) -> edit Account { @accounts[Int(id)] }
fn Kitchen.label(self, id: IngredientId) -> Str { @catalog.ingredients[id].label }

fn Kitchen.follow(edit self, mention: Mention) {
  @readings.push(Reading { mention })
  match mention.target {
    :listed(candidates) => if @choose(candidates) is some(id) { @use(id) }
    :unlisted(food) => if @unlisted.add(food) {
      @flag(:never_listed, none, "isn't in the ingredient list")
    }
  }
}

fn Kitchen.choose(edit self, candidates: [Candidate]) -> IngredientId? {
  exact = candidates.filter(candidate => candidate.is_exact)
  if exact is [only] { return only.id }
  if candidates is [only] { return only.id }
  @flag(
    :unclear,
    none,
    "could mean {candidates.map(candidate => @label(candidate.id)).join(" or ")}",
  )
  none
}

fn Kitchen.use(edit self, id: IngredientId) {
  if @account(id).is_used { return @reading().in_pan.push(id) }
  amount = if edit @account(id).stock is some(stock) { stock.serve(:plain).amount() } else { none }
  @account(id).is_used = true
  @reading().added.push(Addition { id, amount })
}

// Flags the current mention. `problem` goes on from its wording.
fn Kitchen.flag(edit self, kind: FlagKind, id: IngredientId?, problem: Str) {
  mention = @reading().mention
  @flags.push(Flag {
    kind,
    step: mention.step + 1,
    ingredient: id.map(known => Int(known) + 1),
    wording: mention.wording,
    message: "Step {mention.step + 1}: \"{mention.wording}\" {problem}.",
  })
}

fn Kitchen.flag_unused(edit self, id: IngredientId) {
  if @account(id).is_used { return }
  @flags.push(Flag {
    kind: :never_used,
    ingredient: Int(id) + 1,
    message: "No step uses the {@label(id)}.",
  })
}
