// Reads "the first egg" or "a second clove of garlic", which is one of what's listed by count.
part of scanner

const turns: List<Text> = ["first", "second", "third"]

// In tokens. It's enough for "first of the 4 large free range".
const longest_turn = 7

// The name begins at `at`. Returns none unless it's counted, and its lead gives a turn.
fn Scanner.read_turn(self, at: Size, name: Found<Target>) -> Lead? {
  :listed(candidates) = name.meaning else return none
  first = min(max(@floor + 1, at - longest_turn), at)
  place = first
    + try @tokens[first..at].find_last_where(token => turns.has(token.key) and not token.is_plural)
  turn = 1 + try turns.find(@tokens[place].key)
  is_definite = @vocabulary.has(:article, @tokens, place - 1)
  if not is_definite and @tokens[place - 1].key != "a" { return none }

  // "The third of the eggs" and "a third tin" are fractions.
  unit = try @unit_of_turn(place + 1, at, name.end)
  if turn == 3 and (@tokens[place + 1].key == "of" or not (is_definite or unit.is_item())) {
    return none
  }

  is_counted =
    candidates.any(candidate => @catalog.ingredients[candidate.id].quantity?.measure.unit == unit)
  if not is_counted { return none }
  one = Quantity.one_of(unit, place + 1)
  Lead { start: place - 1, portion: :measured(one), is_definite, is_further: true, turn }
}

// Reads on from a turn's word, to a name that's from `at` to `end`. Returns what it's one of.
fn Scanner.unit_of_turn(self, start: Size, at: Size, end: Size) -> Unit? {
  var next = start
  is_one_of = @tokens[next].key == "of" and @vocabulary.has(:article, @tokens, next + 1)
  if is_one_of {
    next = read_number(@vocabulary, @tokens, next + 2)?.end else next + 2
  }

  before = read_unit(@vocabulary, @tokens[..at], next)
  if before is some(unit) {
    next = @vocabulary.skip_all(:article, @tokens, skip_any(@tokens, unit.end, ["of"]))
  }

  while next < at {
    next = @vocabulary.skip(:descriptor, @tokens, next)
      else if @is_unknown(next) { next + 1 } else { return none }
  }

  // "The first eggs" are several.
  named = before else @vocabulary.units.find(@tokens, end)
  if @tokens[(named?.end else end) - 1].is_plural and not is_one_of { return none }
  unit = named?.meaning else Unit.item()
  if unit.dimension is :count(_) { unit } else { none }
}
