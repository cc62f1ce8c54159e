// All that the program knows of cooking, which it reads from text that anyone can edit.
// vocabulary.txt is the built-in one, and describes the format.
import ./fraction { Fraction }
import ./measure { Dimension, Equivalence, Measure, Unit }
import ./phrases { Found, Phrases }
import ./tokens { Token, is_word_at, key_at, tokenize, wording }

pub const built_in_text: Str = embed "vocabulary.txt"

// What a word does in a sentence. These are the names in the section [words].
pub type Role =
  | article
  | connector
  | descriptor
  | unit_size
  | part
  | hedge
  | vague
  | helping
  | extra
  | list_heading
  | method_heading
  | notes_heading
  | fact
  | action
  | product
  | derived
  | abbreviation
  | short_unit
  | repeat
  | rest
  | piece
  | all_but
  | add
  | season
  | combine
  | coat
  | smear
  | cookware
  | watch
  | hold
  | apart_from
  | reserve
  | reserved
  | cook
  | transfer
  | lift
  | take_out
  | put_back
  | store
  | marinate
  | staple
  | everything
  | prepare

// Where a word has its role.
type Place = anywhere | before_unit

pub type FoodId = index of Vocabulary.foods

pub data Food {
  name: Text,
  kinds: List<FoodId> = [],  // the more general foods that it's one of, as cheddar is a cheese
  groups: List<Text> = [],
  conversions: List<Conversion> = [],

  // Only a conversion names it, and its name has another food's in it, as "rye flour" does. So it
  // mustn't hide that one.
  is_only_weighed: Bool = false,
}

// What some words say has been done to a food. Either changes its density.
pub data State { is_cooked: Bool = false, is_dried: Bool = false }

pub data Conversion { state: State, equivalence: Equivalence }

pub fn state_of(tokens: [Token]) -> State {
  State {
    is_cooked: tokens.any(token => token.key == "cooked"),
    is_dried: tokens.any(token => token.key == "dried"),
  }
}

pub fn is_state(token: Token) -> Bool { state_of([token]) != State {} }

pub type Vocabulary {
  pub readonly units: Phrases<Unit> = Phrases.new(),
  pub readonly seconds: Phrases<Fraction> = Phrases.new(),
  pub readonly numbers: Phrases<Fraction> = Phrases.new(),
  pub readonly multipliers: Phrases<Fraction> = Phrases.new(),
  pub readonly foods: List<Food> = [],
  pub readonly food_names: Phrases<FoodId> = Phrases.new(),
  pub readonly groups: Phrases<Text> = Phrases.new(),
  words: List<Phrases<Place>> = List.filled(Role.all.size, Phrases.new()),
}

type Section =
  | weights
  | volumes
  | counts
  | times
  | numbers
  | multipliers
  | synonyms
  | kinds
  | groups
  | foods
  | conversions
  | words

pub data BadLine { line_number: Int, message: Text }
data BadEntry { message: Text }

pub fn Vocabulary.empty() -> Vocabulary { Vocabulary {} }

pub fn Vocabulary.built_in() -> Vocabulary {
  var vocabulary = Vocabulary.empty()
  vocabulary.add(built_in_text) catch _ { panic("the built-in vocabulary is valid") }
  vocabulary
}

// If a phrase with this role begins at `at`, returns the position after it.
pub fn Vocabulary.skip(self, role: Role, tokens: [Token], at: Size) -> Size? {
  found = try @words[Int(role)].find(tokens, at)
  if found.meaning is :before_unit and not @is_before_unit(tokens, at, found.end) { return none }
  found.end
}

// The word is from `at` to `end`.
fn Vocabulary.is_before_unit(self, tokens: [Token], at: Size, end: Size) -> Bool {
  // In "add the fat piece by piece", it's the food.
  if @units.find(tokens, end) is some(unit) { return key_at(tokens, unit.end) != "by" }

  // A strip is a unit in "2 thick strips of ham", though the vocabulary lacks it.
  is_counted =
    at > 0 and (tokens[at - 1].kind is :numeral or @numbers.find(tokens, at - 1) is not none)
  is_unit = is_word_at(tokens, end)
    and key_at(tokens, end + 1) == "of"
    and @food_names.find(tokens, end) is none
  is_counted and is_unit
}

// Skips any number of phrases with this role.
pub fn Vocabulary.skip_all(self, role: Role, tokens: [Token], at: Size) -> Size {
  var end = at
  while @skip(role, tokens, end) is some(next) { end = next }
  end
}

pub fn Vocabulary.has(self, role: Role, tokens: [Token], at: Size) -> Bool {
  @skip(role, tokens, at) is not none
}

// Returns true if a phrase with this role is anywhere in the tokens.
pub fn Vocabulary.appears(self, role: Role, tokens: [Token]) -> Bool {
  for at in 0..tokens.size {
    if @has(role, tokens, at) { return true }
  }

  false
}

// Returns true if a unit, a number or a word with any role begins at `at`.
pub fn Vocabulary.knows(self, tokens: [Token], at: Size) -> Bool {
  @units.find(tokens, at) is not none
    or @seconds.find(tokens, at) is not none
    or @numbers.find(tokens, at) is not none
    or @multipliers.find(tokens, at) is not none
    or Role.all.any(role => @has(role, tokens, at))
}

// Finds the longest food whose name ends with the last token, and returns where it starts too.
pub fn Vocabulary.food_ending(
  self,
  name: [Token],
  is_for_density: Bool = false,
) -> (FoodId, Size)? {
  for start in 0..name.size {
    food = @food_names.get(name[start..]) else continue
    if is_for_density or not @foods[food].is_only_weighed { return (food, start) }
  }

  none
}

// Icing sugar is a variety of sugar. An egg white is a part of an egg, as its name's order shows.
pub fn Vocabulary.is_variety(self, id: FoodId, kind: FoodId) -> Bool {
  if not @foods[id].kinds.has(kind) { return false }
  name = tokenize(@foods[id].name)
  @food_names.get(name[..name.size - 1]) != kind
}

// Brown sugar is a dry ingredient because sugar is, but ground coriander isn't a herb.
pub fn Vocabulary.is_in_group(self, id: FoodId, group: Text) -> Bool {
  food = @foods[id]
  if not food.groups.is_empty() { return food.groups.has(group) }
  food.kinds.any(kind => @foods[kind].groups.has(group))
}

// Adds the entries in `text`. Where they disagree with earlier ones, they win.
pub fn Vocabulary.add(edit self, text: Str) {
  var section: Section? = none, entry = ""
  lines = text.lines()
  for index, line in lines {
    entry.add(line.cut('#').0.trim())
    if entry.is_empty() or (entry.ends_with(",") and index + 1 < lines.size) { continue }
    {
      if entry.starts_with("[") {
        section = parse_section(entry)
      } else {
        @add_entry(section else fail BadEntry { message: "expected a [section] first" }, entry)
      }
    } catch e {
      fail BadLine { line_number: index + 1, message: e.message }
    }

    entry.clear()
  }
}

fn parse_section(line: Str) -> Section {
  Section.from_name(line.trim_chars(ascii_set("[] "))) else fail BadEntry {
    message: "the sections are {Section.all.map(section => section.name).join(", ")}",
  }
}

fn Vocabulary.add_entry(edit self, section: Section, entry: Str) {
  (left, right) = entry.cut('=')
  takes_value = section is not :counts | :foods
  if takes_value != (right is not none) {
    fail BadEntry { message: if takes_value { "expected NAMES = VALUE" } else { "unexpected =" } }
  }

  names = parse_names(left)
  value = (right else "").trim()
  match section {
    :weights => @add_unit(names, :weight, parse_size(value))
    :volumes => @add_unit(names, :volume, parse_size(value))
    :counts => @add_unit(names, :count(names[0]), Fraction.of(1))
    :times => put_all(edit @seconds, names, parse_size(value))
    :numbers => put_all(edit @numbers, names, parse_size(value))
    :multipliers => put_all(edit @multipliers, names, parse_size(value))
    :synonyms => {
      food = @food_named(names[0])
      put_all(edit @food_names, names + parse_names(value), food)
    }
    :kinds => for kind in names {
      for variety in parse_names(value) { @add_variety(kind, variety) }
    }
    :groups => @add_group(names, parse_names(value))
    :foods => for name in names { _ = @food_named(name) }
    :conversions => for name in names { @add_conversion(name, value) }
    :words => for name in names { @add_words(parse_role(name), parse_names(value)) }
  }
}

fn parse_names(list: Str) -> List<Text> {
  var names = List<Text>()
  for name in list.split(',') {
    if not tokenize(name).is_empty() { names.push(name.trim()) }
  }

  if names.is_empty() { fail BadEntry { message: "expected a name" } }
  names
}

fn parse_size(text: Str) -> Fraction {
  if Fraction.parse(text) is some(size) and not size.is_zero() { return size }
  fail BadEntry { message: "expected a number above 0, such as 15, 2.5 or 1/3, and not \"{text}\"" }
}

fn parse_role(name: Str) -> Role {
  Role.from_name(name) else fail BadEntry {
    message: "the kinds of word are {Role.all.map(role => role.name).join(", ")}",
  }
}

fn put_all<T: Copy + Owned>(edit phrases: Phrases<T>, names: [Text], meaning: T) {
  for name in names { phrases.put(tokenize(name), meaning) }
}

// A word such as "thick" only has its role straight before a unit, and there it's a descriptor too.
fn Vocabulary.add_words(edit self, role: Role, names: [Text]) {
  if role is not :unit_size {
    return put_all(edit @words[Int(role)], names, Place.anywhere)
  }

  for kind in [role, :descriptor] { put_all(edit @words[Int(kind)], names, Place.before_unit) }
}

fn Vocabulary.add_unit(edit self, names: [Text], take dimension: Dimension, take size: Fraction) {
  name = names[0]
  plural = names.first_where(other => other == "{name}s" or other == "{name}es") else name
  unit = Unit { name, plural, dimension, size }

  // "tbsp = 20" is the size of a tablespoon too.
  if @units.get(tokenize(name)) is some(known) and known.dimension == unit.dimension {
    @units.edit_meanings((edit spelled) => if spelled == known { spelled = unit })
  }

  // A step's "fl. oz" is read without its stop.
  put_all(edit @units, names + names.map(spelling => spelling.replace(". ", " ")), unit)
}

// Adds the food if it's new.
fn Vocabulary.food_named(edit self, name: Str) -> FoodId {
  phrase = tokenize(name)
  if @food_names.get(phrase) is some(food) {
    @foods[food].is_only_weighed = false
    return food
  }

  @foods.push(Food { name })
  food = FoodId.at(@foods, @foods.size - 1)
  @food_names.put(phrase, food)
  food
}

fn Vocabulary.add_variety(edit self, kind_name: Str, variety_name: Str) {
  kind = @food_named(kind_name)
  variety = @food_named(variety_name)
  _ = @foods[variety].kinds.push_unique(kind)
}

fn Vocabulary.add_group(edit self, names: [Text], members: [Text]) {
  group = @groups.get(tokenize(names[0])) else names[0]
  put_all(edit @groups, names, group)
  for member in members {
    food = @food_named(member)
    _ = @foods[food].groups.push_unique(group)
  }
}

// Reads "227 g per cup" or "15 g per 2 tbsp".
fn Vocabulary.add_conversion(edit self, name: Str, value: Str) {
  (left, some(right)) = value.cut_text(" per ")
    else fail BadEntry { message: "expected a conversion such as 227 g per cup" }

  equivalence = Equivalence { one: @parse_measure(left), other: @parse_measure(right) }
  if equivalence.one.unit.dimension == equivalence.other.unit.dimension {
    fail BadEntry { message: "those two units already convert to each other" }
  }

  // The first that applies is used.
  food = @food_to_weigh(name)
  @foods[food].conversions.insert(0, Conversion { state: state_of(tokenize(name)), equivalence })
}

// A density for "cooked rice" is kept with the rice's. This adds the food if it's new.
fn Vocabulary.food_to_weigh(edit self, name: Str) -> FoodId {
  tokens = tokenize(name)
  var phrase = tokens[..]
  while @food_names.get(phrase) is none and phrase.size > 1 and is_state(phrase[0]) {
    phrase = phrase[1..]
  }

  if @food_names.get(phrase) is some(food) { return food }

  var has_other = false
  for at in 0..phrase.size {
    has_other = has_other or @food_names.find(phrase, at) is not none
  }

  food = @food_named(wording(name, phrase))
  @foods[food].is_only_weighed = has_other
  food
}

fn Vocabulary.parse_measure(self, text: Str) -> Measure {
  tokens = tokenize(text)
  has_number = tokens.first()?.kind == :numeral
  amount = if has_number { parse_size(tokens[0].key) } else { Fraction.of(1) }
  name = tokens[if has_number { 1 } else { 0 }..]
  if name.size == 1 and name[0].key == "item" { return Measure { amount, unit: Unit.item() } }
  unit = @units.get(name) else fail BadEntry { message: "\"{text.trim()}\" isn't in a known unit" }
  Measure { amount, unit }
}
