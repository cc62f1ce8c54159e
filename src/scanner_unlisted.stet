// Mentions that have no name from the list or the vocabulary in them.
part of scanner

// In tokens.
const longest_unknown_name = 3

// In tokens. It's enough for "squeezed blood orange" after "freshly".
const longest_description = 5

// Reads a portion with no name after it. It also notes a share of anything else, as in "half the
// batter", since a later "the rest" may be the rest of that.
fn Scanner.read_unnamed(edit self, at: Size) -> Size? {
  if @portion_of_rest(at) is some((lead, end)) {
    @add(lead, @cue_for(lead, end), at, end, :unnamed)
    return end
  }

  more = read_bare_more(@vocabulary, @text, @tokens, at)
    .map(((quantity, end)) => (Portion.measured(quantity), end))
  bare = more else @bare_rest(at) else @bare_amount(at) else @bare_some(at) else @bare_aside(at)
  if bare is some((portion, end)) {
    is_further = more is not none or @tokens[at].key == "another"
    lead = Lead { start: at, portion, is_partitive: true, is_further }
    @add(lead, @cue_for(lead, end), at, end, :unnamed)
    return @floor
  }

  product_end = try @vocabulary.skip(:product, @tokens, at)
  if @name_at(product_end - 1) is not none { return product_end }  // "cooking water"
  lead = @lead_before(at)
  if lead.portion is :plain | :one or @measures_next(lead, at) { return none }
  @add_other_share(lead, at, at + 1)
  at + 1
}

// Returns true for the container in "1 tin tomatoes" or "2 bowls of rice", and false for the one in
// "divide it between 2 tins".
fn Scanner.measures_next(self, lead: Lead, at: Size) -> Bool {
  is_unit = @vocabulary.units.find(@tokens, at) is not none
  next = key_at(@tokens, at + 1)
  if next == "of" { return is_unit or not lead.has_the() }
  is_over = next is "" | "," | "." | ";"
    or next.ends_with("ing")
    or @vocabulary.has(:connector, @tokens, at + 1)
  is_unit and not is_over
}

// Skips "the rest", "the other half" or "what's left".
fn Scanner.skip_rest(self, at: Size) -> Size? {
  if @tokens[at].key is "what" | "whatever" { return @vocabulary.skip(:rest, @tokens, at) }
  if @tokens[at].key != "the" { return none }
  end = skip_any(@tokens, try @vocabulary.skip(:rest, @tokens, at + 1), ["half"])
  if key_at(@tokens, end - 1) is "other" | "last" { none } else { end }  // "one after the other"
}

// Reads "the rest" or "the other half of it".
fn Scanner.bare_rest(self, at: Size) -> (Portion, Size)? {
  end = try @skip_rest(at)
  place = @skip_manner(end)
  is_in_pan = @tokens[at].key != "the"  // "what's left in the pan"
    and key_at(@tokens, place) is "in" | "on"
    and skip_cookware(@vocabulary, @tokens, place + 1) is not none
  if is_in_pan { none } else { (:share_of_rest(Fraction.of(1)), try @bare_rest_end(end)) }
}

// As `bare_end`, but words for how or when may follow, as in "the rest gradually".
fn Scanner.bare_rest_end(self, at: Size) -> Size? {
  next = @skip_manner(at)
  if next == at or @tokens[at - 1].key is not "rest" | "remainder" | "left" | "half" {
    return bare_end(@vocabulary, @tokens, at)
  }

  if bare_end(@vocabulary, @tokens, next) is not none { return at }

  // "Set the rest carefully aside" and "let the rest slowly cool" add none of it.
  if is_verb(@vocabulary, @tokens, next) or @leads_to_food(next) { none } else { at }
}

// Skips any "now", "later" or "gradually".
fn Scanner.skip_manner(self, at: Size) -> Size {
  var end = at
  while @tokens.get(end) is some(token) {
    if not is_manner(@text[token.start..token.end]) or @name_at(end) is not none { break }
    end += 1
  }

  end
}

// Returns true after the adverb of "thickly sliced ham" or "finely chopped kohlrabi", and false
// after that of "evenly across the top".
fn Scanner.leads_to_food(self, start: Size) -> Bool {
  for at in start..start + longest_description {
    if bare_end(@vocabulary, @tokens, at) is not none or @vocabulary.has(:article, @tokens, at) {
      return false
    }

    is_food = @tokens[at].key == "of"
      or @name_at(at) is not none
      or @vocabulary.has(:product, @tokens, at)
      or (@is_unknown(at) and @vocabulary.has(:descriptor, @tokens, at - 1) and at > start)
    if is_food { return true }
  }

  false
}

// Reads the end of "half of the rest" or "20 g of what's left", by the lead that a name would have.
fn Scanner.portion_of_rest(self, at: Size) -> (Lead, Size)? {
  rest_end = try @skip_rest(at)
  var lead = @lead_before(rest_end)
  if lead.start >= at or lead.asks_for_all() { return none }
  end = @bare_rest_end(rest_end)
    else if @may_go_on_to_name(rest_end) { return none } else { rest_end }

  // With no "the" to go by, "1/2 what's left" was read as "1/2 onion" is.
  lead.is_partitive = true
  if lead.portion is :measured(count)
      and count.measure.unit.is_item()
      and count.low is none
      and is_proper(count.measure.amount) {
    lead.portion = :share_of_rest(count.measure.amount)
  }

  (lead, end)
}

// Returns true after "the remaining" or in "the rest of the ham", and false in "the rest slowly".
fn Scanner.may_go_on_to_name(self, at: Size) -> Bool {
  next = @vocabulary.skip_all(:descriptor, @tokens, at)
  @tokens[at - 1].key is not "rest" | "remainder" | "left"
    or @tokens[at].key == "of"
    or @name_at(next) is not none
    or @vocabulary.has(:product, @tokens, next)
}

// Reads the end of "add half", "then another third" or "pour in 50 ml of it".
fn Scanner.bare_amount(self, at: Size) -> (Portion, Size)? {
  if at == @tokens.size { return none }
  is_added = read_cue(@vocabulary, @tokens[..at], none) is :adding | :reserving
  is_object = @verb == at - 1 or key_at(@tokens, at - 1) == "then" or @tokens[at].key == "another"
  if not is_added and not is_object and read_motion(@vocabulary, @tokens[..at], at, at) is none {
    return none
  }

  quantity = try read_quantity(@vocabulary, @tokens, skip_any(@tokens, at, ["another"]))
  end = try bare_end(@vocabulary, @tokens, quantity.end)
  portion = read_lead(@vocabulary, @tokens[..quantity.end], at).portion

  // "Grease a tin" and "use a tablespoon" are about tools.
  is_tool =
    quantity.measure.unit.dimension is :count(_) or (@tokens[at].key == "a" and not is_added)
  if portion is :share(_) or not is_tool { (portion, end) } else { none }
}

// Reads the end of "remove some of them".
fn Scanner.bare_some(self, at: Size) -> (Portion, Size)? {
  end = try bare_end(@vocabulary, @tokens, try @vocabulary.skip(:vague, @tokens, at))
  if read_motion(@vocabulary, @tokens, at, end) == :out { (:vague, end) } else { none }
}

// Takes unknown words for a food if they're measured or added, as in "2 tbsp gochujang". One
// that's a word of a listed name, as in "the soy", is short for that.
fn Scanner.read_unknown_food(edit self, at: Size) -> Size? {
  var end = at
  while @is_unknown(end) { end += 1 }
  if end == at { return none }

  // The words may only describe what comes next, as in "the lovely butter" or "a 2 litre glass
  // dish".
  next = @vocabulary.skip_all(:descriptor, @tokens, end)
  is_name_next = @name_at(next) is not none or @vocabulary.has(:product, @tokens, next)
  if is_name_next or end - at > longest_unknown_name or key_at(@tokens, end) == "of" { return end }

  var lead = @lead_before(at)
  if @is_in_quantity(lead, at) { return end }
  if lead.is_share() { @follows_share = true }
  listed = if end == at + 1 { @catalog.with_word(@tokens[at].key) } else { none }
  if listed is not none { @inherit(edit lead) }
  cue = @cue_for(lead, end)
  is_noun = lead.is_definite or lead.portion is not :plain | :one or cue is :adding
  if is_noun and listed is some(candidates) {
    @add(lead, cue, at, end, :listed(candidates))
    return end
  }

  // "A tiny spoonful at a time."
  describes_helping = lead.portion is not :plain
    and is_amount_word(@vocabulary, @tokens, end)
    and key_at(@tokens, end + 1) is "at" | "of"
  is_added = cue is :adding and (lead.start < at or not @is_in_list(lead)) and not describes_helping
  if not is_added and not @is_measure_of_food(lead, at) { return end }

  @inherit(edit lead)
  @add(lead, cue, at, end, :unlisted(wording(@text, @tokens[at..end]).lower_ascii()))
  end
}

// Returns true for the "minus" of "1 cup minus 2 tbsp". `lead` is the words before it.
fn Scanner.is_in_quantity(self, lead: Lead, at: Size) -> Bool {
  :measured(start) = lead.portion else return false
  var quantity = start
  quantity.read_deduction(@vocabulary, @tokens)
  quantity.end > at
}

fn Scanner.is_unknown(self, at: Size) -> Bool {
  if not is_word_at(@tokens, at) or @name_at(at) is not none { return false }
  key = @tokens[at].key
  is_grammar = key.size < 3 or has_adverb_ending(key) or key.ends_with("ing") or key == "another"
  not is_grammar
    and not is_amount_word(@vocabulary, @tokens, at)
    and not @vocabulary.knows(@tokens, at)
}

// Returns true for "spoonful" or "ladle", and for the "little" of "a little".
fn is_amount_word(vocabulary: Vocabulary, tokens: [Token], at: Size) -> Bool {
  key = key_at(tokens, at)
  if (key.ends_with("ful") and key != "ful") or vocabulary.has(:helping, tokens, at) { return true }
  for start in max(at - 2, 0)..at {
    if vocabulary.skip(:vague, tokens, start) is some(end) and end > at { return true }
  }

  false
}

// "4 slices lengthways" and "200C conventional" measure no food.
fn Scanner.is_measure_of_food(self, lead: Lead, at: Size) -> Bool {
  :measured(quantity) = lead.portion else return false
  if quantity.measure.unit.is_item() { return false }
  key_at(@tokens, at - 1) == "of"
    or (quantity.measure.unit.dimension is not :count(_) and not may_be_celsius(@tokens, at - 1))
}
