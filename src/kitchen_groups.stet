// Mentions of several ingredients at once, such as "the dry ingredients". They take what's still
// unused, so mentioning a group again is never a mistake.
part of kitchen

fn Kitchen.use_everything(edit self, all: [IngredientId], mention: Mention) {
  proved require @ledger.has_begun(mention) and not is_plain_name(mention)

  is_first = not all.any(id => @has_gone_in(id))
  if not mention.takes_from_group(is_first) { return }

  // "The remaining ingredients" are this section's, as long as it has any.
  local = all.filter(id => @catalog.ingredients[id].section == mention.section)
  @use_group(if local.any(id => @has_more(id)) { local } else { copy all }, mention)
}

fn Kitchen.use_group(edit self, members: [IngredientId], mention: Mention) {
  proved require @ledger.has_begun(mention) and not is_plain_name(mention)

  if mention.cue is :holding { return }
  if members.is_empty() {
    return @flag(:unclear, none, :worded("matches nothing on the list"))
  }

  @last_group = @position()
  is_started = members.any(id => @has_gone_in(id))
  var drawn = List<IngredientId>()
  for id in members {
    is_kept =
      (is_started and mention.cue is :watching) or @is_kept_from_group(id, mention, is_started)
    if not is_kept and @has_more_for_group(id, mention) {
      drawn.push(id)
    } else if @account(id).last_draw is not none {
      @refer(id)
      if not is_kept { @note_going_in(id, mention) }
    }
  }

  request = group_request(mention)
  is_unclear = drawn.any(
    id => @stock(id) is some(stock)
      and (request is :unknown or (stock.is_uncertain and request is :share_of_rest(_)))
  )
  if is_unclear {
    @flag(:unclear, none, :worded("doesn't say how much of each"))
  }

  spec before = @ledger.stocks
  for id in drawn {
    invariant is_unclear or @ledger.may_ask(request)
    invariant is_unclear
      or every at, stock in @ledger.stocks { stock?.is_uncertain == before[at]?.is_uncertain }

    if @stock(id) is none {
      @attach(id)
    } else if is_unclear {
      @take_unknown(id)
    } else {
      @serve(id, request)
    }

    @note_going_in(id, mention)
  }
}

// Returns true for the sugar of "everything except half the sugar", if there's any to leave out.
fn Kitchen.is_left_out_of_group(self, id: IngredientId) -> Bool {
  @stock(id) is not none
    and @has_more(id)
    and @last_group is some(at)
    and @mention_at(at).step == @mention_at(@position()).step
    and @mention_at(at).likeliest().has(id)
}

// What only greased a tin doesn't make a start on its group.
fn Kitchen.has_gone_in(self, id: IngredientId) -> Bool {
  @account(id).last_draw is some(draw) and @mention_at(draw).cue is not :greasing
}

fn group_request(mention: Mention) -> Request {
  match mention.lead.portion {
    :plain => :share_of_rest(Fraction.of(1))
    :share(share) if not mention.context.is_repeated => :share(share)
    :share_of_rest(share) if not mention.context.is_repeated or share == Fraction.of(1) =>
      :share_of_rest(share)
    else => :unknown
  }
}

// A group leaves out what's excepted, what's listed "for frying", and what a later step adds by
// name. Once some of it is in a bowl, its name may only mean that bowl, so it takes less on trust.
fn Kitchen.is_kept_from_group(self, id: IngredientId, mention: Mention, is_started: Bool) -> Bool {
  is_bowl = is_started and mention.target is :group(_)
  @outlook.is_held_in(id, mention.step)
    or @catalog.ingredients[id].is_aside
    or @outlook.is_added_after(id, @position())
    or (@account(id).last_draw is not none and @outlook.is_portioned_after(id, @position()))
    or (is_bowl and @outlook.is_handled_after(id, @position()))
}

fn Kitchen.has_more_for_group(self, id: IngredientId, mention: Mention) -> Bool {
  draw = @account(id).last_draw else return true
  stock = @stock(id) else return false

  // After "half the dry ingredients", "the dry ingredients" are those that went in.
  is_back_reference = mention.lead.portion is :plain and @mention_at(draw).target is not :listed(_)
  not stock.left.is_zero() and not is_back_reference
}
