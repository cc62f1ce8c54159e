// Tells adding something twice from adding what was only prepared, or what came out of the pan.
part of kitchen

// Adds nothing, but flags a step that seems to mean to.
fn Kitchen.refer_back(edit self, id: IngredientId, mention: Mention, draw: Size) {
  proved require @ledger.may_be_unclear()

  @refer(id)
  stock = @stock(id) else return
  if stock.left.is_zero() {
    @flag_repeat(id, mention, if @account(id).is_taken_out { none } else { draw })
    @note_adding(id, mention)
  } else if mention.cue is :adding and not mention.lead.is_reserved {
    @flag(:unclear, id, :worded("could mean what step {@step_number(draw)} used, or what's left"))
  }
}

// `draw` is the position of the mention that had the last of it, unless some has come out since.
fn Kitchen.flag_repeat(edit self, id: IngredientId, mention: Mention, draw: Size?) {
  if mention.cue is not :adding { return }
  var earlier = copy @account(id).addings
  if draw is some(at) { earlier.insert(0, at) }

  // What's been taken out may go back as "the reserved ham", and then as "the remaining ham".
  if mention.lead.is_rest and not mention.lead.is_reserved and @account(id).is_taken_out {
    earlier.retain(at => not @mention_at(at).lead.is_reserved)
  }

  @flag_first_repeated(id, mention, earlier)
}

fn Kitchen.flag_first_repeated(edit self, id: IngredientId, mention: Mention, earlier: [Size]) {
  first = earlier.first_where(at => @went_in(at) and @adds_again(id, at, mention)) else return
  @flag(
    :used_twice,
    id,
    :worded("is added again, but the last of it went into step {@step_number(first)}"),
  )
}

// If "the second egg" has been used already, returns the position of the mention that had it.
fn Kitchen.earlier_turn(self, id: IngredientId, mention: Mention, draw: Size) -> Size? {
  turn = try mention.lead.turn
  if @account(id).turns.get(turn) is some(at) { return at }

  // After "fry 2 eggs" it's one of those, unless it's added and there are more.
  stock = try @stock(id)
  if mention.cue is :adding and not stock.left.is_zero() { return none }
  later = @account(id).turns.count((other, _) => other > turn)
  if stock.left.plus(Fraction.of(turn + later)).exceeds(stock.listed) { none } else { draw }
}

fn Kitchen.refer_to_turn(edit self, id: IngredientId, mention: Mention, earlier: Size) {
  @refer(id)
  if mention.cue is :adding { @flag_first_repeated(id, mention, [earlier]) }
}

fn Kitchen.note_turn(edit self, id: IngredientId, mention: Mention) {
  turn = mention.lead.turn else return
  at = @position()
  if @account(id).last_draw == at or mention.cue is :adding { @account(id).turns[turn] = at }
}

// Only the first adding of what's been prepared, marinated or taken out is free, so this keeps it.
fn Kitchen.note_adding(edit self, id: IngredientId, mention: Mention) {
  stock = @stock(id) else return
  is_all = mention.lead.asks_for_all()
    or (mention.lead.portion is :measured(_) and stock.taken == [stock.listed])
  if not is_all or (mention.cue is not :adding | :combining and mention.motion != :back) { return }

  others = @account(id).addings.filter(at => not is_worded_alike(@mention_at(at), mention))
  @account(id).addings = others + [@position()]
}

// Returns true if the mention at this position added something, put it back or mixed it into
// another. What a mixture is named after has yet to go in.
fn Kitchen.went_in(self, at: Size) -> Bool {
  mention = @mention_at(at)
  if mention.cue is :adding or mention.motion == :back { return true }
  mention.cue is :combining and not mention.names_mixture and [at - 1, at + 1].any(beside => {
    @ledger.readings.get(beside) is some(other)
      and other.mention.step == mention.step
      and not other.added.is_empty()
  })
}

// It's no mistake to add the pasta that was drained, "the fried chicken", a lemon's juice after its
// zest, or "the reserved ham" after the rest of it.
fn Kitchen.adds_again(self, id: IngredientId, at: Size, second: Mention) -> Bool {
  first = @mention_at(at)
  came_out = second.context.lifts > first.context.lifts
    or (@account(id).last_lift is some(lift) and lift > at)
  is_whole = [first.name[..], second.name[..]].all(
    name => @catalog.ingredients[id].is_all_of(@vocabulary, name)
  )
  is_other_part = second.lead.is_reserved and not first.lead.is_reserved
  not came_out
    and not is_other_part
    and (is_whole or has_same_name(first, second))
    and (first.lead.is_described or not second.lead.is_described)
}

fn has_same_name(first: Mention, second: Mention) -> Bool {
  first.name.map(token => token.key) == second.name.map(token => token.key)
}

fn is_worded_alike(first: Mention, second: Mention) -> Bool {
  first.cue == second.cue
    and first.lead.is_described == second.lead.is_described
    and first.lead.is_reserved == second.lead.is_reserved
    and has_same_name(first, second)
}
