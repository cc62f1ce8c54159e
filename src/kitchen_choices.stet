// Picks among ingredients that go by the same name, by what's still unused.
part of kitchen

// Flags the mention, and returns none, if nothing settles it.
fn Kitchen.choose(edit self, candidates: [Candidate], mention: Mention) -> IngredientId? {
  proved require @ledger.has_begun(mention)
  claim if result is not none { identical(@ledger, old @ledger) }

  var ids = mention.likeliest()
  wants_more = mention.cue is not :watching
    and (mention.cue is :adding | :combining or mention.lead.portion is not :plain)

  // If this section's has run out, try another's that no later step is counting on.
  if wants_more and not ids.any(id => @has_more(id) or @adds_mixture(id, mention)) {
    spare = candidates
      .map(candidate => candidate.id)
      .filter(id => @has_more(id) and not @outlook.is_handled_after(id, @position()))
    if not spare.is_empty() { ids = spare }
  }

  if ids is [only] { return only }
  if mention.cue is :holding { return none }

  // "Until the sugar dissolves" is about whichever has gone in.
  if not wants_more and ids.any(id => @account(id).last_draw is not none) {
    for id in ids {
      if @account(id).last_draw is not none { @refer(id) }
    }

    return none
  }

  ids = prefer(ids, id => @has_more(id))
  ids = prefer(ids, id => @fits(id, mention))
  ids = prefer(ids, id => not @outlook.is_added_after(id, @position()))
  ids = prefer(ids, id => not @catalog.ingredients[id].is_aside)
  if ids is [only] { return only }

  @flag_ambiguous(ids)
  none
}

// Returns true for the first "pour in the eggs" after "beat the eggs with the milk".
fn Kitchen.adds_mixture(self, id: IngredientId, mention: Mention) -> Bool {
  latest = @account(id).addings.last() else @account(id).last_draw else return false
  mention.cue is :adding and mention.lead.portion is :plain and @mention_at(latest).names_mixture
}

fn Kitchen.has_more(self, id: IngredientId) -> Bool {
  if @stock(id) is some(stock) { not stock.left.is_zero() } else { @account(id).last_draw is none }
}

// "The remaining sugar" fits one that's been started, and "50 g sugar" one with just that left.
fn Kitchen.fits(self, id: IngredientId, mention: Mention) -> Bool {
  stock = @stock(id) else return false
  request = @request(id, mention) catch _ { return false }
  match request {
    :share_of_rest(_) => stock.is_started()
    :exactly(amount) => amount == stock.left
    :plain | :share(_) | :all_but(_) | :unknown => false
  }
}

fn Kitchen.use_rest(edit self, rest: Rest, mention: Mention) {
  proved require @ledger.has_begun(mention)

  id = @choose_unfinished(rest, mention) else return
  if rest.can_move {
    named = with_name(mention, id)
    if @is_move(named) { return @move(named) }
  }

  @use(id, mention)
}

// Finds what "the rest" is the rest of: the one ingredient that's been started and not finished.
fn Kitchen.choose_unfinished(edit self, rest: Rest, mention: Mention) -> IngredientId? {
  proved require @ledger.has_begun(mention)
  claim if result is not none { identical(@ledger, old @ledger) }

  var ids = List<IngredientId>()
  for id: IngredientId, _ in @catalog.ingredients {
    is_latest = @account(id).last_draw is some(draw) and draw >= (@last_other_share else 0)
    if is_latest and @has_more(id) { ids.push(id) }
  }

  if rest.goes_by_own_step {
    ids = prefer(
      ids,
      id => @account(id).last_draw is some(draw) and @mention_at(draw).step == mention.step,
    )
  }

  if ids is [only] { return only }
  if not ids.is_empty() { @flag_ambiguous(ids) }
  none
}

// It goes by how things stood before this run of names, so that their order makes no difference.
fn Kitchen.was_unfinished(self, id: IngredientId) -> Bool {
  stock = @stock(id) else return false
  if @account(id).last_draw is some(draw) and draw >= @run_start { return stock.taken.size > 1 }
  stock.is_started() and not stock.left.is_zero()
}

fn Kitchen.flag_ambiguous(edit self, ids: [IngredientId]) {
  proved require @ledger.may_be_unclear()

  @flag(:unclear, none, :ambiguous(copy ids))
}
