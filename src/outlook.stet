// What the rest of the recipe has in store for an ingredient, which can change what an earlier
// mention of it means.
import ./catalog { Catalog, IngredientId }
import ./ingredient { Ingredient }
import ./mentions { Mention }

type Plans {
  held_in: List<Size> = [],    // the steps that say to leave it out
  is_named: Bool = false,      // by any mention so far
  is_moved: Bool = false,      // A mention so far may have taken it out.
  is_kept_back: Bool = false,  // A mention so far has left some unused for later.

  // By their wording, the mentions so far have added or cooked all of it.
  is_in_by_name: Bool = false,
  is_in_by_group: Bool = false,
  is_set_aside: Bool = false,  // Some of it was set aside after that, and is what remains.

  // Each is the position of the last such mention.
  needed: Size? = none,      // any but a greasing that would take some, even in a group
  handled: Size? = none,     // any that does something with it
  added: Size? = none,       // one that puts it in or asks for a portion, and can mean no other
  portioned: Size? = none,   // "half the", "50 g" or "the rest of the"
  measured: Size? = none,    // "half the", "50 g", or "all but 50 g" of what isn't in yet
  divided: Size? = none,     // "half the", "50 g of the", or "50 g" with "the rest" to come
  shared_out: Size? = none,  // a portion of a group that it's in
}

pub type Outlook {
  plans: Map<IngredientId, Plans> = Map(),
  moves: Set<Size> = Set(),  // the positions of the mentions that may take out or put back
}

pub fn Outlook.new(catalog: Catalog, mentions: [Mention]) -> Outlook {
  var outlook = Outlook {}, other_share = 0
  first = mentions.find_where(mention => mention.cue is not :greasing and mention.is_of_list())
  for at, mention in mentions {
    if mention.target is :something_else and not mention.lead.is_inherited { other_share = at }
    if mention.target is :rest(_) { outlook.note_bare_rest(mentions[..=at], other_share) }
    if mention.target is :pieces(listed) { outlook.note_pieces(at, mention, listed) }

    ids = mention.likeliest()
    may_move = mention.can_move()
      and (ids.any(id => outlook.plans.get(id) is some(plans) and plans.may_move(mention))
        or (mention.sets_portion_aside() and ids.all(id => outlook.is_all_in(id))))
    if may_move { outlook.moves.add(at) }
    for id in ids {
      edit plans = outlook.plans.get_or_insert(id, Plans {})
      if mention.goes_into_food() { plans.is_named = true }
      if mention.lead.keeps_back() or mention.saves_rest() { plans.is_kept_back = true }
      if mention.asks_for_rest() and (not may_move or may_want_unused(mention)) {
        plans.note_rest()
      }

      if may_move {
        plans.note_move(at, mention)
      } else if mention.target is :listed(_) and mention.cue is not :watching {
        plans.note(at, mention, ids.size == 1)
      }

      plans.note_going_in(mention, catalog.ingredients[id], at == first)
    }
  }

  outlook.note_groups(catalog, mentions, first)
  outlook
}

// "The rest" shows that the amounts before it were parts of one whole, as "of the" does.
fn Plans.note_rest(edit self) { @divided = @measured }

// The last mention is a bare "the rest". It's the rest of what its own step measures, or else of
// anything that's been measured from `since` on.
fn Outlook.note_bare_rest(edit self, mentions: [Mention], since: Size) {
  step = mentions[mentions.size - 1].step
  step_start = max(mentions.partition_point(mention => mention.step < step), since)
  is_in_step = @plans.any((_, plans) => plans.measured is some(at) and at >= step_start)
  start = if is_in_step { step_start } else { since }
  for _, edit plans in @plans {
    if plans.measured is some(at) and at >= start { plans.note_rest() }
  }
}

// "The remaining slices" can only be of something that an earlier step had a portion of.
fn Outlook.note_pieces(edit self, at: Size, mention: Mention, ids: [IngredientId]) {
  if not mention.asks_for_rest() { return }
  for id in ids {
    edit plans = @plans.get(id) else continue
    if plans.portioned is none { continue }
    plans.note_rest()
    plans.note(at, mention, false)
  }
}

// This comes last, since "except the oil" comes after its group.
fn Outlook.note_groups(edit self, catalog: Catalog, mentions: [Mention], first: Size?) {
  for at, mention in mentions {
    :group(members) | :everything(members) = mention.target else continue
    if @may_move(at) and not may_want_unused(mention) { continue }
    is_taking = mention.takes_from_group(at == first) and mention.cue is not :watching | :holding
    for id in members {
      is_kept = catalog.ingredients[id].is_aside or @is_held_in(id, mention.step)
      edit plans = @plans.get_or_insert(id, Plans {})
      if is_taking and not is_kept { plans.needed = max(plans.needed else at, at) }
      if mention.lead.portion is not :plain { plans.shared_out = at }
    }
  }
}

fn Plans.may_move(self, mention: Mention) -> Bool {
  match mention.motion {
    some(:out | :back | :stored) => @is_named
    some(:beside) => @is_moved
    none => @is_moved and mention.lead.is_rest
  }
}

fn Plans.note_going_in(edit self, mention: Mention, ingredient: Ingredient, is_first: Bool) {
  if not mention.puts_in() {
    // A group can't have had what's left out of it, or what's only prepared afterwards.
    if mention.cue is :holding | :preparing { @is_in_by_group = false }
  } else if mention.target is :listed(_) {
    if mention.lead.portion is :plain and @portioned is none { @is_in_by_name = true }
  } else if mention.takes_from_group(is_first) and mention.lead.asks_for_all() {
    is_local = mention.target is :group(_) or ingredient.section == mention.section
    if is_local and not ingredient.is_aside { @is_in_by_group = true }
  }
}

fn Outlook.is_all_in(self, id: IngredientId) -> Bool {
  @plans.get(id) is some(plans) and (plans.is_in_by_name or plans.is_in_by_group)
}

// "The remaining beef" and "the beef from the fridge" depend on whether any is unused by then.
fn may_want_unused(mention: Mention) -> Bool {
  mention.motion == :stored or (mention.lead.is_rest and not mention.lead.is_reserved)
}

// It never divides what an earlier step has.
fn Plans.note_move(edit self, at: Size, mention: Mention) {
  @is_moved = true
  if mention.lead.is_reserved and @is_kept_back { @needed = at }
  if mention.is_set_aside and (@is_in_by_name or @is_in_by_group) { @is_set_aside = true }
  if mention.target is :listed(_) and may_want_unused(mention) and not @is_set_aside {
    @needed = at
    @handled = at
    @portioned = at
  }
}

fn Plans.note(edit self, at: Size, mention: Mention, is_certain: Bool) {
  if mention.cue is :holding { return @held_in.push(mention.step) }
  if mention.cue is :greasing { return }
  @needed = at
  if mention.cue is :coating { return }

  lead = mention.lead
  @handled = at
  is_addition = match lead.portion {
    :plain => mention.cue is :adding | :combining
    :share_of_rest(_) => false  // It expects an earlier step to have had some.
    else => true
  }

  if is_certain and is_addition { @added = at }
  if lead.portion is not :plain { @portioned = at }
  if lead.portion is :share(_) | :measured(_) | :one { @measured = at }
  if lead.portion is :all_but(_) and not @is_in_by_name { @measured = at }
  if lead.portion is :share(_) or (lead.portion is :measured(_) and lead.is_partitive) {
    @divided = at
  }
}

fn is_after(position: Size?, at: Size) -> Bool { position is some(last) and last > at }

pub fn Outlook.may_move(self, at: Size) -> Bool { @moves.has(at) }

pub fn Outlook.is_needed_after(self, id: IngredientId, at: Size) -> Bool {
  is_after(@plans.get(id)?.needed, at)
}

pub fn Outlook.is_handled_after(self, id: IngredientId, at: Size) -> Bool {
  is_after(@plans.get(id)?.handled, at)
}

pub fn Outlook.is_portioned_after(self, id: IngredientId, at: Size) -> Bool {
  is_after(@plans.get(id)?.portioned, at)
}

pub fn Outlook.is_divided_after(self, id: IngredientId, at: Size) -> Bool {
  is_after(@plans.get(id)?.divided, at)
}

pub fn Outlook.is_added_after(self, id: IngredientId, at: Size) -> Bool {
  is_after(@plans.get(id)?.added, at)
}

pub fn Outlook.is_held_in(self, id: IngredientId, step: Size) -> Bool {
  @plans.get(id)?.held_in.has(step) == true
}

pub fn Outlook.is_measured_after(self, id: IngredientId, at: Size) -> Bool {
  is_after(@plans.get(id)?.measured, at)
}

// Returns true if a later step asks for a portion of it, by name or in a group.
pub fn Outlook.is_wanted_after(self, id: IngredientId, at: Size) -> Bool {
  @is_portioned_after(id, at) or is_after(@plans.get(id)?.shared_out, at)
}
