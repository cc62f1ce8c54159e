// Mentions that take out or put back what an earlier step used. They never draw on a stock.
part of kitchen

// Returns false if the mention asks for more, as the last of these does: "Fry half the beef. Remove
// the beef. Add the remaining beef."
fn Kitchen.is_move(self, mention: Mention) -> Bool {
  if not @outlook.may_move(@position()) { return false }
  ids = mention.likeliest()
  is_out = ids.any(id => @account(id).is_taken_out)
  if mention.motion is none and not is_out { return false }
  if mention.motion != :stored and not mention.lead.is_rest { return true }
  if not ids.any(id => @has_more(id)) { return true }

  // Some is unused too, so the wording has to point at what's been taken out.
  if mention.motion == :stored or not is_out { return false }
  mention.motion is some(:out | :back)
    or (mention.lead.is_reserved and not ids.any(id => @account(id).is_kept_back))
}

fn Kitchen.move(edit self, mention: Mention) {
  ids = mention.likeliest()
  is_whole = mention.lead.portion is :plain
  for id in ids {
    if @account(id).last_draw is none { continue }
    @refer(id)
    @account(id).is_taken_out = not (is_whole and mention.motion == :back)
  }

  // After "remove half the onions", a bare "the rest" is the other half.
  if not is_whole and (mention.target is :group(_) or not ids.any(id => @has_more(id))) {
    @last_other_share = @position()
  }
}
