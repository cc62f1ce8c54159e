// Mentions that take out or put back what an earlier step used. They never draw on a stock.
part of kitchen

// Returns false if the mention asks for more, as the last of these does: "Fry half the beef. Remove
// the beef. Add the remaining beef."
fn Kitchen.is_move(self, mention: Mention) -> Bool {
  if not mention.can_move() { return false }
  ids = mention.likeliest()
  if mention.sets_portion_aside() and ids.all(id => @account(id).is_all_in) { return true }

  // The outlook doesn't count amounts, so it can miss that some was set aside from the pan.
  is_out = ids.any(id => @account(id).is_taken_out)
  if not @outlook.may_move(@position()) and not (is_out and mention.lead.is_rest) { return false }
  if mention.motion is none and not is_out { return false }
  if mention.motion != :stored and not mention.lead.is_rest { return true }
  if not ids.any(id => @has_more(id)) { return true }

  // Some is unused too, so the wording has to point at what's been taken out.
  if mention.motion == :stored or not is_out { return false }
  mention.motion is some(:out | :back)
    or (mention.lead.is_reserved and not ids.any(id => @account(id).is_kept_back))
}

fn Kitchen.move(edit self, mention: Mention) {
  claim @ledger.stocks == old @ledger.stocks

  ids = mention.likeliest()
  is_whole = mention.lead.portion is :plain
  for id in ids {
    if @account(id).last_draw is none { continue }
    if mention.is_set_aside and not @account(id).is_all_in { continue }
    @refer(id)
    @account(id).is_taken_out = not (is_whole and mention.motion == :back)
    if mention.is_set_aside or mention.motion is some(:out | :stored) {
      @account(id).addings.clear()
    } else if mention.target is :listed(_) {
      if mention.motion is none { @flag_repeat(id, mention, none) }
      @note_adding(id, mention)
    }
  }

  // After "remove half the onions", a bare "the rest" is the other half.
  if not is_whole and (mention.target is :group(_) or not ids.any(id => @has_more(id))) {
    @last_other_share = @position()
  }
}

// Returns true for the first adding since it was marinated, unless that can be of what's unused.
fn Kitchen.is_from_marinade(self, id: IngredientId, mention: Mention, draw: Mention) -> Bool {
  marinade = mention.context.last_marinade else return false
  stock = @stock(id) else return false
  if marinade < draw.step or @account(id).left_marinade == marinade { return false }
  if mention.lead.portion is :plain { return mention.cue is :adding }
  mention.adds_or_cooks() and stock.left.is_zero()
}

fn Kitchen.leave_marinade(edit self, id: IngredientId, mention: Mention) {
  claim @ledger.stocks == old @ledger.stocks

  @refer(id)
  @account(id).left_marinade = mention.context.last_marinade
  @account(id).addings.clear()
  @note_adding(id, mention)

  // After "add half the chicken", the rest is still out of the pan.
  if not mention.lead.asks_for_all() {
    @account(id).is_taken_out = true
    @last_other_share = @position()
  }
}

// This comes after the mention has had its amount.
fn Kitchen.note_going_in(edit self, id: IngredientId, mention: Mention) {
  if not mention.puts_in() { return }
  lead = mention.lead
  is_all_in = match @stock(id) {
    none => lead.asks_for_all()
    // The first plain mention is of all of it, even if it leaves the amounts to later steps.
    some(stock) if lead.portion is :plain => stock.left.is_zero() or not stock.is_started()
    some(stock) => stock.left.is_zero() or (stock.is_uncertain and lead.asks_for_all())
  }

  if is_all_in { @account(id).is_all_in = true }
}
