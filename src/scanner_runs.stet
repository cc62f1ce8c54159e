// Runs of names, such as "the remaining sheets, sauce and mozzarella". Not every name in one is a
// mention, since it may be of something that's made along the way, or that the vocabulary lacks.
part of scanner

// What a name carries on from.
type Run = last_mention | unlisted(UnlistedName)
data UnlistedName { lead: Lead, start: Size, end: Size }

// Goes back from a lead that begins at `start`, over any bare names that aren't mentions, but not
// over one that begins at `limit` or before it.
fn Scanner.run_before(self, start: Size, limit: Size) -> Run? {
  var next = start
  while next > limit {
    end = skip_separator_back(@tokens, next)
    if end == next or end < @floor { return none }
    var first = end
    while first > @floor and @may_be_in_name(first - 1) { first -= 1 }
    if first == @floor and not @mentions.is_empty() {
      // "The remaining butter melts and" has gone on to something else.
      is_over = first < end and @is_action(first) and not @vocabulary.has(:product, @tokens, first)
      return if is_over { none } else { :last_mention }
    }

    if first == end { return none }
    lead = @lead_before(first)
    if lead.start < first { return :unlisted(UnlistedName { lead, start: first, end }) }
    if end > first + 1 and @is_action(first) { return none }  // "stir sauce and"
    next = first
  }

  none
}

fn Scanner.may_be_in_name(self, at: Size) -> Bool {
  is_word_at(@tokens, at)
    and not [Role.article, :connector, :rest, :reserved, :repeat].any(
      role => @vocabulary.has(role, @tokens, at)
    )
}

// The "cream" of "cream sauce" isn't one.
fn Scanner.is_action(self, at: Size) -> Bool {
  is_verb(@vocabulary, @tokens, at) and @name_at(at) is none
}

// In "the remaining flour and milk" or "1 tsp each salt and cumin", the portion is for both.
fn Scanner.inherit(edit self, edit lead: Lead) {
  is_in_pieces = lead.portion is :vague and @vocabulary.has(:piece, @tokens, lead.start)
  if lead.is_definite or (lead.portion is not :plain and not is_in_pieces) { return }
  run = @run_before(lead.start, replace(edit @searched, lead.start)) else return
  head = match run {
    :last_mention => @mentions[@mentions.size - 1].lead
    :unlisted(name) => name.lead
  }

  portion = head.portion_for_next() else return
  if is_in_pieces and portion is not :share_of_rest(_) { return }  // "and slices of ham"
  if run is :unlisted(name) { @add_other_share(head, name.start, name.end) }

  // It keeps some back if the head does, but the head's words for that aren't its own.
  keeping: Keeping? = if head.keeps_back() { lead.keeping else :in_lead } else { none }
  lead = Lead { ..head, start: lead.start, portion, keeping, is_inherited: true }
}

// The names after "half the sauce" may be in the sauce by now, so they aren't taken to be added
// afresh. But they're left out, kept back or watched along with it.
fn Scanner.add_other_share(edit self, lead: Lead, at: Size, end: Size) {
  cue = @cue_for(lead, end)
  is_withheld = cue is :holding | :reserving | :watching
  @add(lead, if is_withheld { cue } else { :neutral }, at, end, :something_else)
}

// Hands an inherited portion on past a name that's no ingredient. Returns none if there isn't one.
fn Scanner.pass_over(edit self, lead: Lead, at: Size, end: Size) -> Size? {
  if not lead.is_inherited { return none }
  @add(lead, @cue_for(lead, end), at, end, :something_else)
  end
}

// Reads the "sheets" of "the remaining sheets", if something is listed in them.
fn Scanner.read_pieces(edit self, at: Size) -> Size? {
  if not @vocabulary.has(:piece, @tokens, at) { return none }
  unit = try @vocabulary.units.find(@tokens, at)
  ids = @catalog.listed_in(unit.meaning)
  is_name_next = key_at(@tokens, unit.end) == "of"
    or @name_at(@vocabulary.skip_all(:descriptor, @tokens, unit.end)) is not none
  if ids.is_empty() or is_name_next { return none }

  // They aren't "the remaining baking sheets", and "and slice thinly" is a verb.
  var lead = @lead_before(at)
  if lead.is_described and not @vocabulary.has(:descriptor, @tokens, at - 1) { return none }
  if @tokens[at].is_plural { @inherit(edit lead) }
  if not lead.is_rest or lead.is_reserved { return @pass_over(lead, at, unit.end) }

  end = @read_part(at, edit lead.portion)
  @add(lead, @cue_for(lead, end), at, end, :pieces(ids))
  end
}
