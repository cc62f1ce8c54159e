// Reads an amount that comes after its name, as in "Flour 200 g" or "Milk (whole): 200 ml".
part of ingredient

// An amount that a colon or the like sets off. The note before it ends at `note_end`.
data SetOff { quantity: Quantity, note_end: Size }

// Reads the end of "flour: 200 g", "butter (50 g)" or "eggs x2".
fn LineReader.read_adjoining_quantity(edit self) -> Quantity? {
  quantity = try @adjoining_quantity()
  @at = if @key() == "(" { skip_any(@tokens, quantity.end, [")"]) } else { quantity.end }
  quantity
}

fn LineReader.adjoining_start(self) -> Size {
  skip_any(@tokens, @at, [":", "-", "(", ",", "x", "="])
}

fn LineReader.adjoining_quantity(self) -> Quantity? {
  if @vocabulary.has(:vague, @tokens, @adjoining_start()) { return none }
  quantity = try read_quantity(@vocabulary, @tokens, @adjoining_start())
  if @key() == "," and @food_at(quantity.end) is not none { none } else { quantity }
}

// `named` has been read from `first` to the end of its name. Only a line with no number before the
// name has its amount after it, as in "Milk: 200 ml", "Cloves of garlic: 2" or "Leg of lamb: 2 kg".
fn LineReader.quantity_after(self, first: Size, named: Ingredient) -> SetOff? {
  leading = named.quantity else return @find_set_off(named)
  if read_count(@vocabulary, @tokens, first) is not none { return none }
  var set_off = try @find_set_off(named)
  if set_off.quantity.measure.unit.is_item() {
    set_off.quantity.measure.unit = leading.measure.unit
  } else if read_unit(@vocabulary, @tokens, first) is not none {
    return none  // "Pinch of salt - 1 g"
  }

  set_off
}

fn LineReader.find_set_off(self, named: Ingredient) -> SetOff? {
  adjoining = if @adjoining_quantity() is none { none } else { @amount_at(@adjoining_start()) }
  var depth = 0
  for at in @at..@tokens.size {
    key = @tokens[at].key
    depth += if key is "(" | "[" { 1 } else if key is ")" | "]" { -1 } else { 0 }
    if depth > 0 or (adjoining is some(first) and @at < at < first.end) { continue }
    if @ends_note(at, named) or (adjoining is not none and key is "plus" | "+") { return none }
    if not @sets_off(at) { continue }

    start = skip_any(@tokens, at + 1, ["x"])
    quantity = @amount_at(start) else continue
    if at > @at and adjoining is some(first) and not @is_only_a_note(first, quantity) {
      return none
    }

    // "Topping (optional): 50 g walnuts" isn't 50 g of topping.
    if named.names[0].food is none and @food_at(quantity.end) is not none { return none }
    return SetOff { quantity, note_end: if key is ")" | "]" { at + 1 } else { at } }
  }

  none
}

// Returns true if another food begins after this token. In "Oil, olive", none does.
fn LineReader.ends_note(self, at: Size, named: Ingredient) -> Bool {
  if @tokens[at].key is "," | ";" | "and" and @is_bare_food(at + 1, named) {
    end = @name_end(at + 1) else return true
    return @vocabulary.food_names.get(@tokens[at + 1..end] + named.names[0].tokens) is none
  }

  @next_after(at, named) is not none
}

fn LineReader.sets_off(self, at: Size) -> Bool {
  mark = @tokens[at]
  next = @tokens.get(at + 1) else return false
  is_spaced = next.start > mark.end
  is_between_numerals = next.kind is :numeral and @tokens[at - 1].kind is :numeral
  match mark.key {
    "|" | ")" | "]" => true
    ":" => is_spaced or not is_between_numerals  // "1:2" is a ratio.
    "-" => is_spaced and not (is_between_numerals and @is_in_range_of_counts(at))
    "," | "x" | "=" => @tokens[at - 1].key is ")" | "]"
    else => false
  }
}

// Returns true for the dash of "cut in 4 - 6", and false for that of "cut in 4 - 500 g".
fn LineReader.is_in_range_of_counts(self, at: Size) -> Bool {
  read_count(@vocabulary, @tokens, at - 1)?.low is not none
    and read_quantity(@vocabulary, @tokens, at + 1)?.measure.unit.dimension is some(:count(_))
}

// Returns true for the first amount in "Flour (120 g): 1 cup" or "Steaks, 200 g each: 2", and false
// for that in "Eggs (3) - 1 for glazing" or "Flour 200 g - 7 oz".
fn LineReader.is_only_a_note(self, first: Quantity, second: Quantity) -> Bool {
  end = @vocabulary.skip_all(:descriptor, @tokens, second.end)
  if is_word_at(@tokens, end) and @tokens[end].key != "plus" { return false }
  @key() == "("
    or is_word_at(@tokens, first.end)
    or [first, second].any(quantity => quantity.measure.unit.dimension is :count(_))
}

// Reads what would be an amount before a name too. It isn't "70%", "2 days old", "40 C", "2 cm
// cubes", "a little", "2 of them" or "half for the top".
fn LineReader.amount_at(self, at: Size) -> Quantity? {
  if @vocabulary.has(:vague, @tokens, at) or @begins_name(at) { return none }
  var quantity = read_quantity(@vocabulary, @tokens, at) else return @lone_unit(at)
  quantity.read_container(@vocabulary, @tokens, is_after_name: true)

  unit = quantity.measure.unit
  last = @tokens[quantity.end - 1].key
  next = @vocabulary.skip_all(:descriptor, @tokens, quantity.end)
  is_prose = key_at(@tokens, next) == "of"
    or (is_word_at(@tokens, quantity.end - 1) and is_word_at(@tokens, next))
  is_other = (unit.is_item() and is_prose)
    or last is "%" | "a" | "an"
    or (last == "x" and @tokens.get(quantity.end)?.kind == :numeral)
    or is_listed_temperature(@tokens, quantity)
    or @vocabulary.seconds.find(@tokens, quantity.end) is not none
    or (unit.is_length() and last != "piece" and is_word_at(@tokens, quantity.end))
  if is_other { none } else { quantity }
}

// Reads the "pinch" of "Salt: pinch" as one pinch.
fn LineReader.lone_unit(self, at: Size) -> Quantity? {
  unit = try read_unit(@vocabulary, @tokens, at)
  is_one = unit.meaning.dimension is :count(_) and not @tokens[unit.end - 1].is_plural
  if not is_one or is_word_at(@tokens, unit.end) { return none }
  Quantity.one_of(unit.meaning, unit.end)
}
