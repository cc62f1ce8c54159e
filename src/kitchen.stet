// Follows a recipe's mentions in order, and decides what each one takes from what's still unused.
part kitchen_choices, kitchen_groups, kitchen_moves, kitchen_repeats, kitchen_varieties

import ./catalog { Candidate, Catalog, IngredientId }
import ./choice { prefer }
import ./findings { Finding, Problem }
import ./fraction { Fraction, sum_exceeds }
import ./ingredient { Ingredient }
import ./ledger { Ledger, is_for, is_plain_name }
import ./mentions { Mention }
import ./outlook { Outlook }
import ./recipe { FlagKind }
import ./request { Doubt, is_conversion, request_for }
import ./rest { Rest, with_name }
import ./stock { Request, Stock }
import ./vocabulary { FoodId, Vocabulary }

// What the steps so far have done with an ingredient, apart from how much they took.
data Account {
  last_draw: Size? = none,        // the position of the latest mention that had some of it
  last_lift: Size? = none,        // that of the latest that drained it, took it out or put it back
  is_set_aside: Bool = false,     // A step has measured some out for later.
  is_kept_back: Bool = false,     // A step has left some unused for later.
  is_taken_out: Bool = false,     // Some that was used is out of the pan.
  is_all_in: Bool = false,        // Steps have added or cooked all of it.
  left_marinade: Size? = none,    // the step of the last marinade that it's been added from
  used_as: List<FoodId> = [],     // the foods that it's been called, by mentions that used some
  turns: Map<Int, Size> = Map(),  // where "the first" and so on were last drawn or added

  // The positions of the mentions that put it in without drawing any, since it last came out. Only
  // the latest of each wording is kept.
  addings: List<Size> = [],
}

pub data Allocation { ledger: Ledger, findings: List<Finding> }

pub fn allocate(vocabulary: Vocabulary, catalog: Catalog, mentions: [Mention]) -> Allocation {
  claim is_for(result.ledger.stocks, catalog.ingredients)

  // The cook is told of whatever the steps leave unused.
  claim every at, stock in result.ledger.stocks {
    if is_surely_unused(catalog.ingredients[at], stock) { tells_of_unused(result.findings, at + 1) }
  }

  var kitchen = Kitchen {
    vocabulary,
    catalog,
    outlook: Outlook.new(catalog, mentions),
    ledger: Ledger.new(catalog.ingredients),
    accounts: List.filled(catalog.ingredients.size, Account {}),
  }

  for mention in mentions { kitchen.follow(mention) }
  for id: IngredientId, _ in catalog.ingredients {
    invariant every at in 0..Int(id) {
      if is_surely_unused(catalog.ingredients[at], kitchen.ledger.stocks[at]) {
        tells_of_unused(kitchen.findings, at + 1)
      }
    }

    kitchen.flag_unused(id)
  }

  Allocation { ledger: kitchen.ledger, findings: kitchen.findings }
}

// Some is left, and neither an unclear mention nor a range on the list accounts for that.
spec fn is_surely_unused(ingredient: Ingredient, stock: Stock?) -> Bool {
  stock is some(known)
    and not known.left.is_zero()
    and not known.is_uncertain
    and ingredient.quantity?.low is none
}

spec fn tells_of_unused(findings: [Finding], id: Int) -> Bool {
  any finding in findings {
    finding.kind is :never_used | :left_over and finding.ingredient == id
  }
}

type Kitchen {
  vocabulary: read Vocabulary,
  catalog: read Catalog,
  outlook: Outlook,
  ledger: Ledger,
  accounts: List<Account>,
  findings: List<Finding> = [],
  last_other_share: Size? = none,  // the position of the latest such as "half the batter"
  last_group: Size? = none,        // the position of the latest that took from a group
  run_start: Size = 0,             // the position of the latest that has a lead of its own
  unlisted: Set<Text> = Set(),     // Each is flagged once.
  asked_for: Set<Text> = Set(),    // the unlisted foods so far, flagged or not
}
  claim is_for(@ledger.stocks, @catalog.ingredients)

fn Kitchen.position(self) -> Size { @ledger.position() }
fn Kitchen.mention_at(self, at: Size) -> read Mention { @ledger.readings[at].mention }
fn Kitchen.stock(self, id: IngredientId) -> read Stock? { @ledger.stocks[Int(id)] }
fn Kitchen.step_number(self, at: Size) -> Int { @mention_at(at).step + 1 }
fn Kitchen.account(self, id: IngredientId) -> edit Account { @accounts[Int(id)] }

fn Kitchen.follow(edit self, mention: Mention) {
  @ledger.begin(mention)
  if not mention.lead.is_inherited { @run_start = @position() }
  if @missing_variety(mention) is some(food) {
    @ledger.mark_missing()
    return @flag_missing(@vocabulary.foods[food].name)
  }

  if mention.context.is_lifted {
    for id in mention.likeliest() { @account(id).last_lift = @position() }
  }

  if @is_move(mention) { return @move(mention) }
  match mention.target {
    :listed(candidates) => if @choose(candidates, mention) is some(id) { @use(id, mention) }
    :group(members) => @use_group(members, mention)
    :everything(members) => @use_everything(members, mention)
    :pieces(ids) => if ids.filter(id => @was_unfinished(id)) is [id] { @use(id, mention) }
    :unlisted(food) => @flag_unlisted(food, mention)
    :rest(rest) => @use_rest(rest, mention)
    :unnamed => panic("resolving has found what each bare amount is of")
    :something_else => if not mention.lead.is_inherited { @last_other_share = @position() }
  }
}

fn Kitchen.flag_unlisted(edit self, food: Text, mention: Mention) {
  if mention.cue is :holding { return }
  is_first = @asked_for.add(food)
  looks_back = mention.cue is :watching or mention.motion is some(:out | :back)
  if is_first or not looks_back { @ledger.mark_missing() }

  is_free = @is_staple(mention) and mention.lead.portion is not :measured(_)
  if is_free or @catalog.is_made_here(mention.name) { return }
  @flag_missing(food)
}

fn Kitchen.flag_missing(edit self, food: Text) {
  if @unlisted.add(food) {
    @flag(:never_listed, none, :worded("isn't in the ingredient list"))
  }
}

fn Kitchen.is_staple(self, mention: Mention) -> Bool { @vocabulary.has(:staple, mention.name, 0) }

fn Kitchen.use(edit self, id: IngredientId, mention: Mention) {
  proved require @ledger.has_begun(mention)

  @take_for(id, mention)
  @note_name(id, mention)
  @note_turn(id, mention)
  @note_going_in(id, mention)
}

fn Kitchen.take_for(edit self, id: IngredientId, mention: Mention) {
  proved require @ledger.has_begun(mention)

  // A mention that states an amount gets just that, by this ingredient's own density, or is short.
  claim if mention.lead.portion is :measured(stated) and @ledger.readings.last() is some(reading) {
    every addition in reading.added {
      addition.id == id
        and if addition.amount is some(amount) and not addition.is_short {
          is_conversion(@vocabulary, stated, @catalog.ingredients[id], amount)
        }
    }
  }

  // Greasing takes nothing that a later step needs. Nor does leaving it all out, or watching it.
  claim if (mention.cue is :greasing and (old self).is_needed_later(id))
      or (mention.cue is :holding and mention.lead.asks_for_all())
      or (mention.cue is :watching and (old self).account(id).last_draw is not none) {
    @ledger.stocks == old @ledger.stocks
  }

  // Leaving something out adds none, even if it's a portion. That can only make the rest unknown.
  claim if mention.cue is :holding {
    @ledger.readings.last() is some(reading)
      and reading.added.is_empty()
      and every at, stock in @ledger.stocks {
        stock?.taken == (old @ledger.stocks)[at]?.taken
          and stock?.left == (old @ledger.stocks)[at]?.left
      }
  }

  if mention.cue is :holding {
    if not mention.lead.asks_for_all() and @is_left_out_of_group(id) { @doubt(id, :left_out) }
    return
  }

  if @account(id).last_draw is some(draw) {
    if @is_from_marinade(id, mention, @mention_at(draw)) { return @leave_marinade(id, mention) }
    if @earlier_turn(id, mention, draw) is some(at) { return @refer_to_turn(id, mention, at) }
    if @looks_back(id, mention) { return @refer_back(id, mention, draw) }
  } else if @waits(id, mention) {
    return
  }

  if @stock(id) is none { return @attach(id) }
  if @is_uncounted(id, mention) { return @use_uncounted(id) }
  if mention.saves_rest() or mention.lead.keeps_back() { @account(id).is_kept_back = true }
  if mention.saves_rest() { return }

  request = @request(id, mention) catch doubt { return @doubt(id, doubt) }
  @serve(id, request)
  if mention.cue is :reserving { @account(id).is_set_aside = true }
}

fn Kitchen.is_needed_later(self, id: IngredientId) -> Bool {
  @outlook.is_needed_after(id, @position())
}

// Returns true if a mention of something that's been used means what's already in the pan.
fn Kitchen.looks_back(self, id: IngredientId, mention: Mention) -> Bool {
  lead = mention.lead
  if mention.cue is :watching { return true }  // "until half the stock has gone"

  // Each "season with salt" is more salt, if the list sets no limit.
  stock = @stock(id)
    else return lead.portion is :plain
      and (lead.is_definite or mention.cue is not :adding | :coating | :greasing)

  if lead.is_reserved { return @account(id).is_set_aside or stock.left.is_zero() }
  if lead.is_inherited and stock.left.is_zero() { return true }  // "the remaining oil and chicken"
  if mention.cue is :coating | :greasing and @catalog.ingredients[id].has_extra { return false }

  // "Butter a tin" wants fresh butter, if some is being kept for a later step.
  is_kept = not stock.left.is_zero() and @is_needed_later(id)
  if mention.cue is :greasing and not lead.is_definite and is_kept { return false }

  // "The 2 eggs" are the ones that were measured out before, unless 2 more are there to add.
  if lead.portion is :measured(_) and lead.is_definite and not lead.is_further {
    request = @request(id, mention) catch _ { return false }
    if request is :exactly(amount) and stock.taken.has(amount) {
      return mention.cue is not :adding or amount.exceeds(stock.left)
    }
  }

  lead.portion is :plain
}

// Returns true if a first mention leaves the amounts to a later one.
fn Kitchen.waits(self, id: IngredientId, mention: Mention) -> Bool {
  if mention.lead.portion is not :plain { return false }
  is_handled_later = @outlook.is_handled_after(id, @position())
  is_divided_later = @outlook.is_divided_after(id, @position())
  is_from_tap = @is_staple(mention) and not mention.lead.is_definite
  match mention.cue {
    :watching | :reserving => is_handled_later  // "While the oil heats, … Add the oil."
    // "Rinse in water."
    _ if is_from_tap and mention.cue is :neutral | :preparing => is_handled_later
    :preparing => @outlook.is_measured_after(id, @position())  // "Chop the onions. Fry 1 onion."
    :neutral => is_divided_later  // "Fry the bacon. Add half the bacon."
    // "Melt the butter. Add half the butter."
    :combining => is_divided_later and mention.context.is_alone
    :adding | :coating | :greasing | :holding => false
  }
}

// Returns true for the flour of "dust with flour", where the listed amount is meant for elsewhere.
fn Kitchen.is_uncounted(self, id: IngredientId, mention: Mention) -> Bool {
  if mention.lead.portion is :vague and @catalog.ingredients[id].has_extra { return true }
  is_wanted_later = match mention.cue {
    :greasing => @is_needed_later(id)
    :coating if mention.lead.claims_no_part() => @outlook.is_handled_after(id, @position())
    else => return false
  }

  is_wanted_later or @account(id).last_draw is not none
}

fn Kitchen.use_uncounted(edit self, id: IngredientId) {
  proved require @ledger.may_be_unclear()

  if @catalog.ingredients[id].has_extra { return @ledger.attach(id) }
  @flag(
    :unclear,
    id,
    :worded("doesn't say how much, and the listed amount is kept for other steps"),
  )
}

fn Kitchen.request(self, id: IngredientId, mention: Mention) -> Request {
  stock = @stock(id) else panic("only a measured ingredient is requested")

  // In "half the butter and salt", it's all of the salt unless a later step wants the rest.
  if mention.lead.is_inherited and mention.lead.portion is :share(_) {
    if not stock.is_started() and not @outlook.is_wanted_after(id, @position()) { return :plain }
  }

  request_for(@vocabulary, mention, @catalog.ingredients[id], stock)
}

// An unknown amount is unclear, and so is "the rest" after one.
spec fn may_be_refused(stock: Stock?, request: Request) -> Bool {
  request is :unknown
    or (stock?.is_uncertain == true and request is :share_of_rest(_) | :all_but(_))
}

fn Kitchen.serve(edit self, id: IngredientId, request: Request) {
  proved require @ledger.may_ask(request)
  proved require @ledger.may_be_unclear() or not may_be_refused(@stock(id), request)
  claim if not may_be_refused((old self).stock(id), request) { @ledger.may_ask(request) }
  claim if request is not :unknown {
    every at, stock in @ledger.stocks {
      stock?.is_uncertain == (old @ledger.stocks)[at]?.is_uncertain
    }
  }

  // Asking for more than is left is always flagged.
  claim if request is :exactly(wanted)
      and (old self).stock(id) is some(stock)
      and wanted.exceeds(stock.left) {
    @findings.last() is some(flag) and flag.kind is :used_twice and flag.ingredient == Int(id) + 1
  }

  outcome = @ledger.draw(id, request)
  match outcome {
    :given(_) => {}
    :in_pan => @refer(id)
    :unclear => @flag(:unclear, id, :worded("depends on an earlier amount that's unknown"))
    :short(amount) => @flag(:used_twice, id, @shortage(id, amount))
  }

  if outcome.amount() is not none { @account(id).last_draw = @position() }
}

fn Kitchen.shortage(self, id: IngredientId, given: Fraction) -> Problem {
  if given.is_zero() and @account(id).last_draw is some(draw) {
    return :worded("asks for more than is left after step {@step_number(draw)}")
  }

  if given.is_zero() { return :worded("asks for more than is listed") }
  :short(@ledger.readings[@position()].added.last() else panic("it's just been given some"))
}

fn Kitchen.doubt(edit self, id: IngredientId, doubt: Doubt) {
  proved require @ledger.may_be_unclear()

  @take_unknown(id)
  @flag(if doubt is :no_density { :no_density } else { :unclear }, id, :worded(doubt.problem))
}

fn Kitchen.take_unknown(edit self, id: IngredientId) {
  _ = @ledger.draw(id, :unknown)
  @account(id).last_draw = @position()
}

fn Kitchen.attach(edit self, id: IngredientId) {
  @account(id).last_draw = @position()
  @ledger.attach(id)
}

fn Kitchen.refer(edit self, id: IngredientId) { @ledger.refer(id) }

// Flags the current mention.
fn Kitchen.flag(edit self, kind: FlagKind, id: IngredientId?, take problem: Problem) {
  proved require kind is not :unclear | :no_density or @ledger.may_be_unclear()
  claim if kind is :unclear | :no_density { @ledger.readings.last()?.is_unclear == true }

  if kind is :unclear | :no_density { @ledger.mark_unclear() }
  ingredient = id.map(known => Int(known) + 1)
  @findings.push(Finding { kind, ingredient, at: @position(), problem })
}

fn Kitchen.flag_unused(edit self, id: IngredientId) {
  claim (old @findings).is_prefix_of(@findings)
  claim if is_surely_unused(@catalog.ingredients[id], @stock(id)) {
    tells_of_unused(@findings, Int(id) + 1)
  }

  ingredient = @catalog.ingredients[id]
  (kind, problem): (FlagKind, Problem) = if @account(id).last_draw is none {
    (:never_used, :never_used(id))
  } else if @stock(id) is some(stock) and is_left_over(ingredient, stock) {
    (:left_over, :left_over(id, stock.left))
  } else {
    return
  }

  @findings.push(Finding { kind, ingredient: Int(id) + 1, problem })
}

// Of "2-3 tbsp", the third needn't be used.
fn is_left_over(ingredient: Ingredient, stock: Stock) -> Bool {
  claim if is_surely_unused(ingredient, stock) { result }

  needed = ingredient.quantity?.low else stock.listed
  with_leftover = needed.plus(stock.left)
  proof sum_exceeds(needed.ratio(), stock.left.ratio(), with_leftover.ratio())
  not stock.is_uncertain and with_leftover.exceeds(stock.listed)
}
