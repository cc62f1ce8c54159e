// Amounts that aren't straight before an ingredient's name, as in "reserving 20 g", "the rest of
// the sugar (2 tbsp)" or "1 cup of the cooking water".
part of stated

// These are keys. The vocabulary's `product` doesn't tell them from what's eaten.
const equipment: List<Text> = [
  "jug", "oven", "cooker", "measure", "capacity", "paper", "parchment", "foil", "film", "string",
]

// In "2 layers of cheese", it's no unit.
const not_units: List<Text> = [
  "layer", "side", "end", "edge", "corner", "batch", "kind", "type", "sort", "round", "turn",
]

// In tokens. It's enough for "the reserved starchy pasta cooking water".
const longest_phrase = 7

// `quantity` begins at `at`. If it's of food, this returns it with its unit, and ending where the
// scaled amount goes.
fn Finder.apart(self, at: Size, quantity: Quantity, owner: Size?) -> Quantity? {
  var amount = copy quantity
  after_more = @vocabulary.skip_all(:extra, @tokens, amount.end)
  if amount.measure.unit.is_item() and read_unit(@vocabulary, @tokens, after_more) is some(unit) {
    amount.measure.unit = unit.meaning
    amount.end = unit.end
  }

  unit = amount.measure.unit
  if unit.is_item() {
    return @in_unknown_unit(at, amount) else @counted(at, amount, owner)
  }

  if unit.is_length() or is_stated_temperature(@tokens, amount) { return none }
  neighbors = neighbors_of(@vocabulary, @tokens, at, amount.end)
  if @is_size_before(at, neighbors) { return none }

  is_of = key_at(@tokens, amount.end) == "of"
  phrase = @phrase_at(skip_any(@tokens, amount.end, ["of"]))
  is_food = if phrase.is_empty() and not is_of {
    owner is not none or @is_food_alone(at, amount, neighbors)
  } else if is_of {
    not names_equipment(phrase)
  } else {
    @is_food_before(at, amount, phrase, neighbors)
  }

  if is_food { amount } else { none }
}

// Returns the wording of "2 tbsp of the sauce" in a sentence that says "on each". There's only one
// amount in "reduce to 200 ml, stirring every 5 minutes".
fn Finder.for_each_apart(self, at: Size, quantity: Quantity) -> Text? {
  if not @is_repeated { return none }
  neighbors = neighbors_of(@vocabulary, @tokens, at, quantity.end)
  cue = read_cue(@vocabulary, neighbors.before, none)
  if cue is :holding | :watching { return none }
  start = skip_any(@tokens, quantity.end, ["of"])

  // It stops short of the next mention or amount, which may have a bracket of its own.
  next_mention = @spans.get(@spans.partition_point(span => span.start < quantity.end))?.start
  limit = min(start + @phrase_at(start).size, next_mention else @tokens.size)
  var end = start
  while end < limit and @amount_at(end, limit) is none { end += 1 }
  if end > start { return wording(@text, @tokens[at..end]) }

  is_total = cue is :reserving or neighbors.last_key() is "to" | "by"
  if is_total { none } else { wording(@text, @tokens[at..quantity.end]) }
}

// Returns the words from `start` up to the next connector or mark.
fn Finder.phrase_at(self, start: Size) -> [Token] {
  var end = start
  while end < start + longest_phrase and not ends_phrase(@vocabulary, @tokens, end) { end += 1 }
  @tokens[start..end]
}

fn names_equipment(phrase: [Token]) -> Bool { phrase.any(token => equipment.has(token.key)) }

fn Finder.names_food(self, phrase: [Token]) -> Bool {
  for at in 0..phrase.size {
    if @catalog.find(@vocabulary, phrase, at) is not none { return true }
    if @vocabulary.has(:product, phrase, at) and not @vocabulary.has(:cookware, phrase, at) {
      return true
    }
  }

  false
}

// Returns true in "a dish (about 2 litres)", "a dish that holds 2 litres" or "2 eggs (100 g)".
fn Finder.is_size_before(self, at: Size, neighbors: Neighbors) -> Bool {
  before = neighbors.last_key()
  if before is "hold" | "holding" { return true }
  if before != "(" or at < 2 { return false }
  span = @span_before(at) else return @is_vessel(at - 2)
  if span.end != at - 1 { return @is_vessel(at - 2) }
  lead = @readings[span.owner].mention.lead
  lead.portion is :one or lead.quantity()?.measure.unit.dimension is some(:count(_))
}

fn Finder.is_vessel(self, at: Size) -> Bool {
  @vocabulary.has(:cookware, @tokens, at)
    or names_equipment(@tokens[at..at + 1])
    or @vocabulary.units.find(@tokens, at)?.meaning.dimension is some(:count(_))
}

// Nothing says what the amount is of, as in "reduce to 200 ml" or "lay 3 sheets on top".
fn Finder.is_food_alone(self, at: Size, amount: Quantity, neighbors: Neighbors) -> Bool {
  is_pace = @vocabulary.has(:repeat, @tokens, neighbors.after)
  if is_pace or is_stated_in_c(@tokens, amount) { return false }
  if @is_added_or_kept(at) { return true }

  // "Stir with a teaspoon" and "pour into 4 cups" add nothing.
  unit = amount.measure.unit
  if @is_divided(at) or (@is_a(at) and amount.measure.amount == Fraction.of(1)) { return false }
  if unit.dimension is not :count(_) {
    return skip_cookware(@vocabulary, @tokens, amount.end) is none
  }

  not @vocabulary.has(:cookware, @tokens, amount.end - 1)
    and not @catalog.listed_in(unit).is_empty()
}

// Returns true for "100 ml pasta water", and false for "2 litre dish" or "50 g balls".
fn Finder.is_food_before(
  self,
  at: Size,
  amount: Quantity,
  phrase: [Token],
  neighbors: Neighbors,
) -> Bool {
  last = phrase.size - 1
  is_shape = @vocabulary.units.find(phrase, last) is not none
    or @vocabulary.has(:helping, phrase, last)
    or (phrase[last].is_plural and key_at(@tokens, at - 1) is "into" | "make" | "form")
  if is_shape or names_equipment(phrase) { return false }
  if skip_cookware(@vocabulary, @tokens, amount.end) is not none { return false }

  // "2 handfuls rocket" may be of a food that the vocabulary lacks.
  is_unknown_food = not @vocabulary.knows(phrase, 0)
    and not is_stated_in_c(@tokens, amount)
    and not @is_a(at)
    and not @is_divided(at)
  @names_food(phrase) or is_unknown_food or @is_food_alone(at, amount, neighbors)
}

fn Finder.is_divided(self, at: Size) -> Bool {
  key_at(@tokens, at - 1) is "into" | "in" | "between" | "among"
}

fn Finder.is_added_or_kept(self, at: Size) -> Bool {
  read_cue(@vocabulary, @tokens[..at], none) is :adding | :reserving
}

// Reads on to the "ladles" of "2 ladles of stock". "A ladle" is as vague as "a drizzle".
fn Finder.in_unknown_unit(self, at: Size, count: Quantity) -> Quantity? {
  if count.end == at + 1 and (@is_a(at) or @tokens[at].key == "another") { return none }
  place =
    @vocabulary.skip_all(:descriptor, @tokens, @vocabulary.skip_all(:extra, @tokens, count.end))
  if ends_phrase(@vocabulary, @tokens, place) or not is_word_at(@tokens, place) { return none }
  is_other = not_units.has(@tokens[place].key)
    or @vocabulary.seconds.find(@tokens, place) is not none
    or not count.equivalences.is_empty()
  is_helping = @tokens[place].key.ends_with("ful") and @is_added_or_kept(at)
  is_of_food = key_at(@tokens, place + 1) == "of" and @names_food(@phrase_at(place + 2))
  if is_other or not (is_of_food or is_helping) { return none }

  word = wording(@text, @tokens[place..place + 1]).lower_ascii()
  unit = Unit { ..Unit.item(), name: singular_if_regular(word), plural: plural(word) }
  Quantity { ..count, measure: Measure { ..count.measure, unit }, end: place + 1 }
}

// Reads the end of "reserving 2 eggs", "then add 1 more" or "the remaining eggs (2)".
fn Finder.counted(self, at: Size, count: Quantity, owner: Size?) -> Quantity? {
  is_share = is_proper(count.measure.amount) and count.low is none
  if owner is none and not @is_added_or_kept(at) { return none }
  start = @vocabulary.skip_all(:article, @tokens, skip_any(@tokens, count.end, ["of"]))
  name = @catalog.find(@vocabulary, @tokens, @vocabulary.skip_all(:descriptor, @tokens, start))
  if name is some(food) and owner is not none and not (is_share and start > count.end) {
    return Quantity { ..count, end: food.end }
  }

  // "Add one at a time" is a pace, and "leaving 2 between them" a gap.
  next = key_at(@tokens, count.end)
  is_alone = ends_phrase(@vocabulary, @tokens, count.end)
    and next is not "°" | "%" | "-"
    and (next != "of" or key_at(@tokens, count.end + 1) == "them")
    and not @vocabulary.has(:repeat, @tokens, count.end)
  is_gap = owner is none and key_at(@tokens, at - 1) == "leaving"
  is_article = @is_a(at) and count.end == at + 1
  if is_alone and not is_share and not is_gap and not is_article { count } else { none }
}
