// Reads the lines of an ingredient list.
part ingredient_trailing

import unicode
import ./fraction { Fraction }
import ./measure { Equivalence, Measure, Unit }
import ./phrases { Found }
import ./quantity { Quantity, read_count, read_quantity, read_unit }
import ./temperatures { is_listed_temperature }
import ./tokens {
  Token, is_word_at, key_at, plural, remove_dropped, singular, singular_if_regular, skip_any,
  tokenize, wording,
}
import ./vocabulary { FoodId, State, Vocabulary, is_state, state_of }

// One name of an ingredient. In "large free-range chicken thighs", the descriptors end at `core`,
// and the food that the vocabulary knows is from `food_start` to `food_end`.
pub data Name {
  tokens: List<Token>,
  core: Size,
  food: FoodId?,
  food_start: Size,
  food_end: Size,
  weighed: (FoodId, Size)?,  // the longest food or density that it ends with, and where that starts
}

pub data Ingredient {
  line: Text,           // as it was written, or just its own part if the line has several
  label: Text,          // "butter or margarine"
  names: List<Name>,    // one for each of those
  quantity: Quantity?,  // none for "salt, to taste"
  section: Text? = none,
  note: Text = "",
  has_extra: Bool = false,       // "plus extra for dusting"
  is_aside: Bool = false,        // "for frying" or "to serve"
  state: State? = State {},      // none if the line leaves it in doubt
  has_note_first: Bool = false,  // "Milk (whole): 200 ml"
}

// Returns true for "unsalted butter", and false for "vegan butter".
pub fn Name.is_just_food(self) -> Bool {
  @food is not none and @food_start <= @core and @food_end == @tokens.size
}

// Returns true for "cooked rice" or "sifted flour", if a density is supplied under that name.
pub fn Name.has_own_density(self, vocabulary: Vocabulary) -> Bool {
  (food, start) = @weighed else return false
  state = state_of(@tokens[..@core])
  start < @core
    or (state != State {} and vocabulary.foods[food].conversions.any(known => known.state == state))
}

pub fn Ingredient.is_just_food(self) -> Bool { @names.any(name => name.is_just_food()) }

pub fn Ingredient.is_counted(self) -> Bool { @quantity?.measure.unit.is_item() == true }

pub fn Ingredient.is_plural(self) -> Bool {
  @names.any(name => name.tokens.last()?.is_plural == true)
}

pub fn Ingredient.has_word(self, key: Str) -> Bool {
  @names.any(name => name.tokens.any(token => token.key == key))
}

// Returns true if a name for this means all of it, as "the cheese" does of cheddar, and not a part
// or a variety of it, such as "the egg yolks".
pub fn Ingredient.is_all_of(self, vocabulary: Vocabulary, called: [Token]) -> Bool {
  [name] = @names else return false
  if called.all(token => @has_word(token.key) or vocabulary.units.get([token]) is not none) {
    return true
  }

  own = name.food else return false
  vocabulary.food_names.get(called) is some(food)
    and (food == own or vocabulary.foods[own].kinds.has(food))
}

// Returns true for plain sugar and icing sugar, unless the line names that too.
pub fn Ingredient.is_plainer_than(self, vocabulary: Vocabulary, variety: FoodId) -> Bool {
  if not @names.any(name => name.food is some(food) and vocabulary.is_variety(variety, food)) {
    return false
  }

  tokens = tokenize(@line)
  for at in 0..tokens.size {
    if vocabulary.food_names.find(tokens, at)?.meaning == variety { return false }
  }

  true
}

pub fn Ingredient.is_in_group(self, vocabulary: Vocabulary, group: Text) -> Bool {
  @names.any(name => name.food is some(food) and vocabulary.is_in_group(food, group))
}

// Writes an amount of this in its own unit. All of a range is written as that range. Here and
// below, `amount` is unscaled, and `factor` is none unless the recipe is scaled.
pub fn Ingredient.describe(self, amount: Fraction, factor: Fraction?) -> Text {
  quantity = @quantity else panic("only a measured ingredient has amounts")
  if amount == quantity.measure.amount { return quantity.text(factor) }
  Measure { amount, unit: quantity.measure.unit }.text(factor)
}

pub fn Ingredient.describe_with_name(self, amount: Fraction?, factor: Fraction?) -> Text {
  known = amount else return @label

  "{@describe(known, factor)} {@label_for(known, factor)}"
}

// One of "3 eggs" is "1 egg", and "1 onion" doubled is "2 onions".
fn Ingredient.label_for(self, amount: Fraction, factor: Fraction?) -> Text {
  if not @is_counted() { return @label }
  is_several = amount.scaled(factor).exceeds(Fraction.of(1))
  if factor is none {
    return if @is_plural() and not is_several { singular_if_regular(@label) } else { @label }
  }

  // Both are counted in "lemon or lime", but not in "red or green pepper".
  parts: List<Str> = if @names.all(name => name.is_just_food()) {
    @label.split_text(" or ").list()
  } else {
    [@label]
  }

  parts
    .map(part => if is_several { plural(part) } else { copy singular_if_regular(part) })
    .join(" or ")
}

pub fn Ingredient.describe_all(self, factor: Fraction?) -> Text {
  @describe_with_name(@quantity?.measure.amount, factor)
}

// Returns what the line and the vocabulary supply. A density for flour isn't one for rye flour, and
// nor is one for rice one for cooked rice.
pub fn Ingredient.equivalences(self, vocabulary: Vocabulary) -> List<Equivalence> {
  var supplied: List<Equivalence> = @quantity?.equivalences else []
  if @names is [name] and name.weighed is some((food, start)) and start <= name.core {
    own = vocabulary.foods[food].conversions.filter(conversion => @state == conversion.state)
    supplied.extend(own.map(conversion => conversion.equivalence))
  }

  supplied
}

// A line can hold several, as in "salt and pepper" or "2 eggs, 100 g flour". It always gives at
// least one, so that nothing drops off the list.
pub fn parse_line(vocabulary: Vocabulary, line: Str) -> List<Ingredient> {
  var reader = LineReader { vocabulary, line, tokens: tokenize_line(vocabulary, line) }
  var ingredients = List<Ingredient>()
  loop {
    start = reader.at
    var (ingredient, between) = reader.read_ingredient() else break
    (end, next) = reader.find_next(ingredient) else (reader.tokens.size, reader.tokens.size)
    ingredient.add_note(vocabulary, line, between, reader.tokens[reader.at..end])
    ingredient.state = read_state(reader.tokens[start..end], ingredient.note)
    is_whole_line = start == 0 and end == reader.tokens.size
    ingredient.line = if is_whole_line { line } else { wording(line, reader.tokens[start..end]) }
    ingredients.push(ingredient)
    reader.at = next
  }

  if ingredients.is_empty() {
    [Ingredient { line, label: line, names: [], quantity: none }]
  } else {
    ingredients
  }
}

// A table may have a number and its unit in columns of their own, so the bar between is left out.
fn tokenize_line(vocabulary: Vocabulary, line: Str) -> List<Token> {
  var tokens = tokenize(line), column = 0
  for at in 0..tokens.size {
    if tokens[at].key != "|" { continue }
    is_number = read_count(vocabulary, tokens, column)?.end == at
    if is_number and vocabulary.units.find(tokens, at + 1) is not none { tokens[at].mark_dropped() }
    column = at + 1
  }

  remove_dropped(edit tokens)
  tokens
}

// `between` is what's between its name and a quantity after that, and `after` what follows both.
fn Ingredient.add_note(
  edit self,
  vocabulary: Vocabulary,
  line: Str,
  between: [Token],
  after: [Token],
) {
  is_labelled_aside = @note.lower_ascii().starts_with("to ")  // "To serve: 2 tbsp cream"
  @note = join_notes(join_notes(@note, note_from(line, between)), note_from(line, after))
  @has_note_first = not between.is_empty()
  rest = between + after
  @has_extra = @quantity is not none and vocabulary.appears(:extra, rest)
  purpose = skip_any(rest, 0, [",", "(", "-", "|"])
  @is_aside = is_labelled_aside
    or (key_at(rest, purpose) is "for" | "to" and key_at(rest, purpose + 1) != "taste")
}

// Returns none for a note such as "about 3 cups cooked" or "or dried", which is about another
// state.
fn read_state(line: [Token], note: Str) -> State? {
  state = state_of(line)
  if state == State {} { return state }
  tokens = tokenize(note)
  at = tokens.find_last_where(is_state) else return state
  is_aside = tokens[..at].any(token => token.kind is :numeral or token.key is "or" | "not")
  if is_aside { none } else { state }
}

pub fn join_notes(first: Str, second: Str) -> Text {
  [first, second].filter(note => not note.is_empty()).join(", ")
}

fn note_from(line: Str, rest: [Token]) -> Text {
  note = wording(line, rest).trim_chars(ascii_set(" ,;:-.|"))
  if note.strip_prefix("(")?.strip_suffix(")") is some(inner) and not inner.has('(') {
    return inner
  }

  note
}

type LineReader {
  vocabulary: read Vocabulary,
  line: Str,
  tokens: List<Token>,
  at: Size = 0,
  shared_quantity: Quantity? = none,  // from "1 tsp each salt and pepper"
}

fn LineReader.key(self) -> Str { key_at(@tokens, @at) }

// Reads its name and its quantity, and returns any note between them too. It leaves the notes and
// `line` to the caller.
fn LineReader.read_ingredient(edit self) -> (Ingredient, List<Token>)? {
  @skip_marks()
  parts = join_notes(@read_label(), @read_parts())
  first = @at
  var quantity = @read_leading_quantity()
  note = join_notes(parts, @read_brackets())
  if @key() == "each" { @shared_quantity = quantity }
  @at = skip_any(@tokens, skip_any(@tokens, @at, ["each"]), ["of", "|"])

  start = @at
  var names: List<Name> = [try @read_name()]
  joins_with_and = quantity is not none and @shared_quantity is none
  while @key() is "or" | "/" or (@key() == "and" and joins_with_and) {
    if read_count(@vocabulary, @tokens, @at + 1) is not none { break }
    @at += 1
    names.push(@read_name() else {
      @at -= 1
      break
    })
  }

  name_end = @at
  label = wording(@line, @tokens[start..name_end])
  var ingredient = Ingredient { line: "", label, names, quantity, note }
  var between = List<Token>()
  if @quantity_after(first, ingredient) is some(set_off) {
    between.extend(@tokens[name_end..set_off.note_end])
    ingredient.quantity = set_off.quantity
    @at = set_off.quantity.end
  } else if quantity is none {
    ingredient.quantity = @read_adjoining_quantity()
  }

  // The name may end with the unit, and be followed by the same amount in another.
  if edit ingredient.quantity is some(own) {
    if ingredient.names is [name] and @unit_ending(name, own) is some(unit) {
      own.measure.unit = unit
      ingredient.names = [describe(@vocabulary, name.tokens[..name.tokens.size - 1])]
      ingredient.label = wording(@line, @tokens[start..name_end - 1])
    }

    own.end = name_end
    own.read_alternatives(@vocabulary, @tokens)
    @at = max(@at, own.end)
  } else {
    ingredient.quantity = @shared_quantity
  }

  (ingredient, between)
}

// Skips a picture or any other mark that the line begins with.
fn LineReader.skip_marks(edit self) {
  while @tokens.get(@at)?.kind == :symbol and @key() != "(" {
    if unicode.nfkd(@key()).bytes.any(byte => byte.is_digit()) { break }  // a superscript
    @at += 1
  }
}

// Reads the start of "Topping: 50 g walnuts", and returns it as a note.
fn LineReader.read_label(edit self) -> Text {
  var colon = @at
  while is_word_at(@tokens, colon) { colon += 1 }
  if key_at(@tokens, colon) != ":" { return "" }

  // In "Sugar: 50 g icing sugar" or "Garlic: 2 cloves", it's the name.
  quantity = read_quantity(@vocabulary, @tokens, colon + 1) else return ""
  is_name = @food_at(@at) is not none
  if is_name or not @is_measured_food(colon + 1, quantity) { return "" }
  wording(@line, @tokens[replace(edit @at, colon + 1)..colon])
}

// Reads the start of "zest and juice of 1 lemon", and returns it as a note.
fn LineReader.read_parts(edit self) -> Text {
  var end = @at
  while @vocabulary.skip(:part, @tokens, @vocabulary.skip_all(:descriptor, @tokens, end))
      is some(next) {
    if key_at(@tokens, next) is "of" | "from" {
      return wording(@line, @tokens[replace(edit @at, next + 1)..next])
    }

    end = skip_any(@tokens, next, ["and"])
  }

  ""
}

// Reads the middle of "2 cups (one bag) peas" or "1 large (200 g) onion", and returns it as a note.
fn LineReader.read_brackets(edit self) -> Text {
  opening = @vocabulary.skip_all(:descriptor, @tokens, @at)
  if key_at(@tokens, opening) != "(" or @name_end(@at) is not none { return "" }
  size = @tokens[@at..].find_where(token => token.key == ")") else return ""
  end = @at + size + 1
  note_from(@line, @tokens[replace(edit @at, end)..end])
}

// Returns true for "half-and-half", "00 flour" or "2% milk", which begin like amounts.
fn LineReader.begins_name(self, at: Size) -> Bool {
  @vocabulary.food_names.find(@tokens, at) is not none
    or key_at(@tokens, at) == "00"
    or key_at(@tokens, at + 1) == "%"
}

fn LineReader.read_leading_quantity(edit self) -> Quantity? {
  if @begins_name(@at) { return none }
  if @vocabulary.skip(:vague, @tokens, @at) is some(end) {
    next = skip_any(@tokens, end, ["of"])
    @at = @unit_before_name(next)?.end else next
    return none
  }

  var quantity = read_quantity(@vocabulary, @tokens, @at) else try @unit_before_name(@at)
  is_nameless = quantity.end == @tokens.size or key_at(@tokens, quantity.end) == ","
  if is_nameless { quantity = try read_count(@vocabulary, @tokens, @at) }  // "4 cloves"
  if quantity.measure.unit.is_item()
      and @unknown_unit(quantity.end, quantity.measure.amount) is some(unit) {
    quantity.measure.unit = unit.meaning
    quantity.end = unit.end
  }

  @at = quantity.end
  quantity
}

// Reads the "pinch" of "pinch of salt" as one pinch.
fn LineReader.unit_before_name(self, at: Size) -> Quantity? {
  unit = try (read_unit(@vocabulary, @tokens, at) else @unknown_unit(at, Fraction.of(1)))
  is_count = unit.meaning.dimension is :count(_) and is_word_at(@tokens, unit.end)
  if not is_count and key_at(@tokens, unit.end) != "of" { return none }
  Quantity.one_of(unit.meaning, unit.end)
}

// In "2 mugs of rice", a mug is something to count, whether or not the vocabulary has it.
fn LineReader.unknown_unit(self, start: Size, count: Fraction) -> Found<Unit>? {
  at = @vocabulary.skip_all(:descriptor, @tokens, start)
  is_food = @vocabulary.food_names.find(@tokens, at) is not none
  if is_food or not is_word_at(@tokens, at) or key_at(@tokens, at + 1) != "of" { return none }

  word = wording(@line, @tokens[at..at + 1]).lower_ascii()
  unit = Unit {
    ..Unit.item(),
    name: singular(word),
    plural: if count.exceeds(Fraction.of(1)) { word } else { plural(word) },
    dimension: :count(@tokens[at].key),
  }

  Found { meaning: unit, end: at + 1 }
}

// Finds the unit at the end of "3 garlic cloves".
fn LineReader.unit_ending(self, name: Name, quantity: Quantity) -> Unit? {
  if not quantity.measure.unit.is_item() or name.tokens.size < name.core + 2 { return none }
  unit = try @vocabulary.units.get(name.tokens.last_items(1))
  if unit.dimension is :count(_) { unit } else { none }
}

fn LineReader.read_name(edit self) -> Name? {
  end = try @name_end(@at)
  describe(@vocabulary, @tokens[replace(edit @at, end)..end])
}

// A name ends at a connector, a symbol or a number, and leaves out any descriptors at its end.
fn LineReader.name_end(self, start: Size) -> Size? {
  var at = start, end: Size? = none
  while @tokens.get(at) is some(token) {
    if @vocabulary.food_names.find(@tokens, at) is some(food) {
      at = food.end
      end = at
    } else if @vocabulary.skip(:descriptor, @tokens, at) is some(next) {
      // The comma in "boneless, skinless chicken" doesn't end the name.
      at = if end is none { skip_any(@tokens, next, [",", "and", "or"]) } else { next }
    } else if @vocabulary.has(:connector, @tokens, at) or token.key == "x" {
      break
    } else if token.kind is :word {
      at += 1
      end = at
    } else if end is none and (token.kind is :numeral or token.key is "%" | "-") {
      at += 1  // "00 flour" or "70% chocolate"
    } else {
      break
    }
  }

  end
}

// Returns the food whose name begins here, or after an "of", if the vocabulary knows it.
fn LineReader.food_at(self, at: Size) -> FoodId? {
  start = skip_any(@tokens, at, ["of"])
  name = @tokens[start..try @name_end(start)]

  // "garlic cloves"
  has_unit = name.size > 1 and @vocabulary.units.get(name.last_items(1)) is not none
  describe(@vocabulary, if has_unit { name[..name.size - 1] } else { name }).food
}

// Finds where this ingredient's note ends, and where the next ingredient on the line begins.
fn LineReader.find_next(self, previous: Ingredient) -> (Size, Size)? {
  var depth = 0
  for at in @at..@tokens.size {
    key = @tokens[at].key
    depth += if key == "(" { 1 } else if key == ")" { -1 } else { 0 }
    if depth > 0 { continue }
    if @next_after(at, previous) is some(next) { return (at, next) }

    // "2 lemons, 1 juiced, 1 lemon sliced" only says what becomes of those two.
    if @skip_joiner(at) is some((next, false)) and @is_breakdown(next) { return none }
  }

  none
}

// Skips a comma, "and" or "plus", and says whether it's "plus".
fn LineReader.skip_joiner(self, at: Size) -> (Size, Bool)? {
  key = @tokens[at].key
  if key is not "," | ";" | "plus" | "+" and (key != "and" or at > @at) { return none }
  joiner = skip_any(@tokens, at, [",", ";"])
  (skip_any(@tokens, joiner, ["and", "plus", "+"]), key_at(@tokens, joiner) is "plus" | "+")
}

// If what's at `at` joins another ingredient on, returns where that begins.
fn LineReader.next_after(self, at: Size, previous: Ingredient) -> Size? {
  (next, is_plus) = try @skip_joiner(at)
  follows = if read_quantity(@vocabulary, @tokens, next) is some(quantity) {
    if is_plus {
      @is_another_food(quantity.end, previous)
    } else {
      @is_measured_food(next, quantity)
    }
  } else {
    at == @at and not is_plus and @is_bare_food(next, previous)
  }

  is_remark = at > @at and not is_plus and key_at(@tokens, next) is "a" | "an"
  if follows and not is_remark { next } else { none }
}

// Returns true for "1 juiced" or "2 whole", with no name after it.
fn LineReader.is_breakdown(self, at: Size) -> Bool {
  count = read_count(@vocabulary, @tokens, at) else return false
  end = @name_end(count.end) else return @vocabulary.has(:descriptor, @tokens, count.end)
  end == count.end + 1 and @tokens[count.end].key.ends_with("ed")
}

// Returns true for the end of "2 eggs plus 1 yolk", and false for "plus 1 extra yolk" or "plus 1
// egg for glazing".
fn LineReader.is_another_food(self, at: Size, previous: Ingredient) -> Bool {
  food = @food_at(at) else return false
  not @vocabulary.has(:extra, @tokens, at) and not previous.names.any(name => name.food == food)
}

// The quantity begins at `start`. Returns true for "2 eggs" or "50 g gochujang", and false for "1
// red", "about 1 kg peeled" or "240 g drained weight".
fn LineReader.is_measured_food(self, start: Size, quantity: Quantity) -> Bool {
  if @food_at(quantity.end) is not none { return true }
  end = @name_end(skip_any(@tokens, quantity.end, ["of"])) else return false
  quantity.measure.unit.dimension is not :count(_)
    and not @vocabulary.has(:hedge, @tokens, start)
    and not @vocabulary.knows(@tokens, end - 1)
    and @tokens[end - 1].key is not "weight" | "total"
}

// Returns true for the end of "2 eggs, salt" or "salt and sumac".
fn LineReader.is_bare_food(self, at: Size, previous: Ingredient) -> Bool {
  // In "1 onion, chopped, 2 eggs", the eggs have a quantity of their own.
  end = @name_end(skip_any(@tokens, at, ["of"])) else return false
  if @tokens[at..end].any(token => token.kind is :numeral) { return false }
  food = @food_at(at) else return @key() == "and" and previous.quantity is none

  // In "100 g nuts, almonds or pecans", the almonds only say which nuts.
  not @vocabulary.foods[food].kinds.any(kind => previous.names.any(name => name.food == kind))
}

fn describe(vocabulary: Vocabulary, tokens: [Token]) -> Name {
  var end = tokens.size
  while end > 1 and vocabulary.food_ending(tokens[..end]) is none {
    if not vocabulary.has(:part, tokens, end - 1) { break }
    end -= 1
  }

  known = vocabulary.food_ending(tokens[..end])
  food_start = known.map(found => found.1) else end - 1
  var core = 0
  while core < food_start {
    core =
      skip_any(tokens, vocabulary.skip(:descriptor, tokens, core) else break, [",", "and", "or"])
  }

  Name {
    tokens: copy tokens,
    core: min(core, food_start),
    food: known.map(found => found.0),
    food_start,
    food_end: end,
    weighed: vocabulary.food_ending(tokens, is_for_density: true),
  }
}
