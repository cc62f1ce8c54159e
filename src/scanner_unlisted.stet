// Mentions that have no name from the list or the vocabulary in them.
part of scanner

// In tokens.
const longest_unknown_name = 3

// Reads a portion with no name after it, and returns where to look next.
fn Scanner.read_unnamed(edit self, at: Size) -> Size? {
  rest = @rest_reader()
  (lead, end) = try (rest.read(at) else @bare_portion(at))

  // What follows "the rest slowly" is read as if it came straight after "the rest", so that "the
  // rest slowly, and the sugar" is still one run of names.
  next = if lead.asks_for_all() { rest.skip_manner(end) } else { end }
  @add(lead, @cue_for(lead, end), at, end, target_without_name(lead), next)
  next
}

fn Scanner.rest_reader(self) -> RestReader {
  RestReader {
    vocabulary: @vocabulary,
    catalog: @catalog,
    text: @text,
    tokens: @tokens,
    floor: @floor,
    follows_share: @follows_share,
  }
}

// Reads any other, such as "half", "another 50 ml" or "some of them".
fn Scanner.bare_portion(self, at: Size) -> (Lead, Size)? {
  if read_bare_more(@vocabulary, @text, @tokens, at) is some((quantity, end)) {
    return (
      Lead { start: at, portion: :measured(quantity), is_partitive: true, is_further: true },
      end,
    )
  }

  (portion, end) = try (@bare_amount(at) else @bare_some(at) else @bare_aside(at))
  (Lead { start: at, portion, is_partitive: true, is_further: @tokens[at].key == "another" }, end)
}

// Notes a share of something that's made along the way, as in "half the batter", since a later "the
// rest" may be the rest of that.
fn Scanner.read_product(edit self, at: Size) -> Size? {
  product_end = try @vocabulary.skip(:product, @tokens, at)
  if @name_at(product_end - 1) is not none { return product_end }  // "cooking water"
  lead = @lead_before(at)
  if lead.portion is :plain | :one or @measures_next(lead, at) { return none }
  @add_other_share(lead, at, at + 1)
  at + 1
}

// Returns true for the container in "1 tin tomatoes" or "2 bowls of rice", and false for the one in
// "divide it between 2 tins".
fn Scanner.measures_next(self, lead: Lead, at: Size) -> Bool {
  is_unit = @vocabulary.units.find(@tokens, at) is not none
  next = key_at(@tokens, at + 1)
  if next == "of" { return is_unit or not lead.has_the() }
  is_over = next is "" | "," | "." | ";"
    or next.ends_with("ing")
    or @vocabulary.has(:connector, @tokens, at + 1)
  is_unit and not is_over
}

// Reads the end of "add half", "then another third" or "pour in 50 ml of it".
fn Scanner.bare_amount(self, at: Size) -> (Portion, Size)? {
  if at == @tokens.size { return none }
  is_added = read_cue(@vocabulary, @tokens[..at], none) is :adding | :reserving
  is_object = @verb == at - 1 or key_at(@tokens, at - 1) == "then" or @tokens[at].key == "another"
  if not is_added and not is_object and read_motion(@vocabulary, @tokens[..at], at, at) is none {
    return none
  }

  quantity = try read_quantity(@vocabulary, @tokens, skip_any(@tokens, at, ["another"]))
  end = try bare_end(@vocabulary, @tokens, quantity.end)
  portion = read_lead(@vocabulary, @tokens[..quantity.end], at).portion

  // "Grease a tin" and "use a tablespoon" are about tools.
  is_tool =
    quantity.measure.unit.dimension is :count(_) or (@tokens[at].key == "a" and not is_added)
  if portion is :share(_) or not is_tool { (portion, end) } else { none }
}

// Reads the end of "remove some of them".
fn Scanner.bare_some(self, at: Size) -> (Portion, Size)? {
  end = try bare_end(@vocabulary, @tokens, try @vocabulary.skip(:vague, @tokens, at))
  if read_motion(@vocabulary, @tokens, at, end) == :out { (:vague, end) } else { none }
}

// Takes unknown words for a food if they're measured or added, as in "2 tbsp gochujang". One
// that's a word of a listed name, as in "the soy", is short for that.
fn Scanner.read_unknown_food(edit self, at: Size) -> Size? {
  var end = at
  while @is_unknown(end) { end += 1 }
  if end == at { return none }

  // The words may only describe what comes next, as in "the lovely butter" or "a 2 litre glass
  // dish".
  next = @vocabulary.skip_all(:descriptor, @tokens, end)
  is_name_next = @name_at(next) is not none or @vocabulary.has(:product, @tokens, next)
  if is_name_next or end - at > longest_unknown_name or key_at(@tokens, end) == "of" { return end }

  var lead = @lead_before(at)
  if @is_in_quantity(lead, at) { return end }
  if lead.is_share() { @follows_share = true }
  listed = if end == at + 1 { @catalog.with_word(@tokens[at].key) } else { none }
  if listed is not none { @inherit(edit lead) }
  cue = @cue_for(lead, end)
  is_noun = lead.is_definite or lead.portion is not :plain | :one or cue is :adding
  if is_noun and listed is some(candidates) {
    @add(lead, cue, at, end, :listed(candidates))
    return end
  }

  // "A tiny spoonful at a time."
  describes_helping = lead.portion is not :plain
    and is_amount_word(@vocabulary, @tokens, end)
    and key_at(@tokens, end + 1) is "at" | "of"
  is_added = cue is :adding and (lead.start < at or not @is_in_list(lead)) and not describes_helping
  if not is_added and not @is_measure_of_food(lead, at) { return end }

  @inherit(edit lead)
  @add(lead, cue, at, end, :unlisted(wording(@text, @tokens[at..end]).lower_ascii()))
  end
}

// Returns true for the "minus" of "1 cup minus 2 tbsp". `lead` is the words before it.
fn Scanner.is_in_quantity(self, lead: Lead, at: Size) -> Bool {
  :measured(start) = lead.portion else return false
  var quantity = start
  quantity.read_deduction(@vocabulary, @tokens)
  quantity.end > at
}

fn Scanner.is_unknown(self, at: Size) -> Bool {
  is_unknown_word(@vocabulary, @catalog, @tokens, at)
}

// "4 slices lengthways" and "200C conventional" measure no food.
fn Scanner.is_measure_of_food(self, lead: Lead, at: Size) -> Bool {
  :measured(quantity) = lead.portion else return false
  if quantity.measure.unit.is_item() { return false }
  key_at(@tokens, at - 1) == "of"
    or (quantity.measure.unit.dimension is not :count(_) and not may_be_celsius(@tokens, at - 1))
}
