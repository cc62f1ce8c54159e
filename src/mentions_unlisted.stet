// Mentions that have no name from the list or the vocabulary in them.
part of mentions

// In tokens.
const longest_unknown_name = 3

// Reads "the rest" or "the other half (of it)". It also notes a share of anything else, as in "half
// the batter", since a later "the rest" may be the rest of that.
fn Scanner.read_unnamed(edit self, at: Size) -> Size? {
  if @tokens[at].key == "the" and @vocabulary.skip(:rest, @tokens, at + 1) is some(after_rest) {
    var end = skip_any(@tokens, after_rest, ["half"])
    if key_at(@tokens, end) == "of" and key_at(@tokens, end + 1) is "it" | "them" { end += 2 }
    is_alone = not is_word_at(@tokens, end)
      or (@vocabulary.has(:connector, @tokens, end) and key_at(@tokens, end) != "of")
    if not is_alone or key_at(@tokens, at + 1) is "other" | "last" and end == after_rest {
      return none
    }

    if @tokens.get(end)?.kind == :numeral { return none }

    lead = Lead { start: at, portion: :share_of_rest(Fraction.of(1)) }
    @add(lead, @cue_for(lead), at, end, :unnamed)
    return end
  }

  if not @vocabulary.has(:product, @tokens, at) { return none }
  lead = read_lead(@vocabulary, @tokens[..at], @floor)
  if lead.portion is :plain | :one { return none }
  @add(lead, :neutral, at, at + 1, :something_else)
  at + 1
}

// Takes unknown words for a food if they're measured or added, as in "2 tbsp gochujang". One
// that's a word of a listed name, as in "the soy", is short for that.
fn Scanner.read_unknown_food(edit self, at: Size) -> Size? {
  var end = at
  while @is_unknown(end) { end += 1 }
  if end == at { return none }

  // The words may only describe what comes next, as in "the lovely butter" or "a 2 litre glass
  // dish".
  is_name_next = @name_at(@vocabulary.skip_all(:descriptor, @tokens, end)) is not none
  if is_name_next or end - at > longest_unknown_name or key_at(@tokens, end) == "of" { return end }
  if @vocabulary.has(:product, @tokens, end) { return end }

  lead = read_lead(@vocabulary, @tokens[..at], @floor)
  cue = @cue_for(lead)
  is_noun = lead.is_definite or lead.portion is not :plain | :one or cue is :adding
  if is_noun and end == at + 1 and @catalog.with_word(@tokens[at].key) is some(candidates) {
    @add(lead, cue, at, end, :listed(candidates))
    return end
  }

  is_added = cue is :adding and (lead.start < at or not @is_in_list(lead))
  if not is_added and not @is_measure_of_food(lead, at) { return end }

  @add(lead, cue, at, end, :unlisted(wording(@text, @tokens[at..end]).lower_ascii()))
  end
}

fn Scanner.is_unknown(self, at: Size) -> Bool {
  if not is_word_at(@tokens, at) or @name_at(at) is not none { return false }
  key = @tokens[at].key
  is_grammar = key.size < 3 or key.ends_with("ly") or key.ends_with("ing") or key == "another"
  not is_grammar and not @vocabulary.knows(@tokens, at)
}

// "4 slices lengthways" and "200C conventional" measure no food.
fn Scanner.is_measure_of_food(self, lead: Lead, at: Size) -> Bool {
  :measured(quantity) = lead.portion else return false
  if quantity.measure.unit.is_item() { return false }
  last = key_at(@tokens, at - 1)
  last == "of" or (quantity.measure.unit.dimension is not :count(_) and last != "c")
}
