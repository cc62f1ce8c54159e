// Reads the quantities that people write, from "1½ cups" to "two 400 g tins".
import ./fraction { Fraction }
import ./measure { Equivalence, Measure, Unit }
import ./phrases { Found }
import ./tokens { Token, key_at, skip_any }
import ./vocabulary { Vocabulary }

// For a range, `high` is its upper end and `low` its lower.
pub data Range { low: Fraction?, high: Fraction, end: Size }

pub data Quantity {
  measure: Measure,  // the upper end, if it's a range
  low: Fraction? = none,
  equivalences: List<Equivalence> = [],  // what "1 cup (120 g)" says besides
  end: Size,
}

pub fn Quantity.one_of(take unit: Unit, end: Size) -> Quantity {
  Quantity { measure: Measure.one_of(unit), end }
}

pub fn is_proper(number: Fraction) -> Bool { Fraction.of(1).exceeds(number) }

const ten = Fraction.of(10)
const hundred = Fraction.of(100)

// Reads "five" or "thirty-five".
fn read_tens(vocabulary: Vocabulary, tokens: [Token], at: Size) -> Found<Fraction>? {
  first = try vocabulary.numbers.find(tokens, at)
  ones = vocabulary.numbers.find(tokens, first.end) else return first
  is_tens = first.meaning.rounded() is some(tens) and 20 <= tens <= 90 and tens % 10 == 0
  if not is_tens or not ten.exceeds(ones.meaning) or key_at(tokens, first.end) is "a" | "an" {
    return first
  }

  Found { meaning: first.meaning.plus(ones.meaning), end: ones.end }
}

// Also reads "two hundred and fifty".
fn read_words(vocabulary: Vocabulary, tokens: [Token], at: Size) -> Found<Fraction>? {
  first = try read_tens(vocabulary, tokens, at)
  multiplier = vocabulary.multipliers.find(tokens, first.end) else return first
  if multiplier.meaning != hundred { return first }

  hundreds = Found { meaning: first.meaning.times(hundred), end: multiplier.end }
  next = skip_any(tokens, hundreds.end, ["and"])
  if key_at(tokens, next) is "a" | "an" { return hundreds }
  rest = read_tens(vocabulary, tokens, next) else return hundreds
  Found { meaning: hundreds.meaning.plus(rest.meaning), end: rest.end }
}

fn read_numeral(tokens: [Token], at: Size) -> Found<Fraction>? {
  Found { meaning: try Fraction.parse(key_at(tokens, at)), end: at + 1 }
}

// Reads "1.500" or "2 000" as thousands, whatever follows.
fn read_grouped(tokens: [Token], at: Size) -> Found<Fraction>? {
  key = key_at(tokens, at)
  if not key.has('.') and key_at(tokens, at + 1) != "000" { return none }
  var groups = key.split('.').list(), end = at + 1
  if groups[0].to_int() is not some(1..=999) { return none }
  while key_at(tokens, end) == "000" {
    groups.push("000")
    end += 1
  }

  if groups[1..].any(group => group.size != 3) { return none }
  Found { meaning: try Fraction.parse(groups.join("")), end }
}

// They're only thousands before grams or millilitres, or as the start of a range of those.
fn read_thousands(vocabulary: Vocabulary, tokens: [Token], at: Size) -> Found<Fraction>? {
  number = try read_grouped(tokens, at)
  var end = number.end
  if key_at(tokens, end) is "-" | "to" | "or" {
    high = try (read_grouped(tokens, end + 1) else read_numeral(tokens, end + 1))
    if high.meaning.exceeds(number.meaning) { end = high.end }
  }

  unit = try vocabulary.units.find(tokens, end)?.meaning
  if unit.is_g_or_ml() { number } else { none }
}

// Reads "2", "two", "1/2", "half", "two thirds" or "half a dozen".
fn read_simple_number(vocabulary: Vocabulary, tokens: [Token], at: Size) -> Found<Fraction>? {
  token = try tokens.get(at)
  var number = if token.kind is :numeral {
    try (read_thousands(vocabulary, tokens, at) else read_numeral(tokens, at))
  } else {
    try (read_words(vocabulary, tokens, at) else vocabulary.multipliers.find(tokens, at))
  }

  next = if is_proper(number.meaning) { skip_of_a(tokens, number.end) } else { number.end }
  if vocabulary.multipliers.find(tokens, next) is some(multiplier) {
    number = Found { meaning: number.meaning.times(multiplier.meaning), end: multiplier.end }
  }

  number
}

// Also reads "1 1/2", "1-1/2" and "one and a half".
pub fn read_number(vocabulary: Vocabulary, tokens: [Token], at: Size) -> Found<Fraction>? {
  whole = try read_simple_number(vocabulary, tokens, at)
  next = skip_any(tokens, whole.end, ["and", "-"])
  is_joined = key_at(tokens, whole.end) == "and" or key_at(tokens, next).contains("/")
  if is_joined and not is_proper(whole.meaning) {
    if read_simple_number(vocabulary, tokens, next) is some(part) and is_proper(part.meaning) {
      return Found { meaning: whole.meaning.plus(part.meaning), end: part.end }
    }
  }

  whole
}

// Reads a number, or a range such as "2-3", "2 to 3" or "2 or 3".
pub fn read_range(vocabulary: Vocabulary, tokens: [Token], at: Size) -> Range? {
  first = try read_number(vocabulary, tokens, at)
  if key_at(tokens, first.end) is "-" | "to" | "or" {
    second = read_number(vocabulary, tokens, first.end + 1)
    if second is some(high) and high.meaning.exceeds(first.meaning) {
      return Range { low: first.meaning, high: high.meaning, end: high.end }
    }
  }

  // The "a" of "half a cup" belongs to the number.
  end = if is_proper(first.meaning) { skip_of_a(tokens, first.end) } else { first.end }
  Range { low: none, high: first.meaning, end }
}

fn skip_of_a(tokens: [Token], at: Size) -> Size {
  article = skip_any(tokens, at, ["of"])
  if key_at(tokens, article) is "a" | "an" { article + 1 } else { at }
}

// Reads a unit, with any descriptors before it, as in "heaped tbsp."
pub fn read_unit(vocabulary: Vocabulary, tokens: [Token], at: Size) -> Found<Unit>? {
  var unit = try vocabulary.units.find(tokens, vocabulary.skip_all(:descriptor, tokens, at))
  if unit.end + 1 < tokens.size { unit.end = skip_any(tokens, unit.end, ["."]) }
  unit
}

// Reads one number and its unit.
fn read_measure(vocabulary: Vocabulary, tokens: [Token], at: Size) -> Found<Measure>? {
  number = try read_number(vocabulary, tokens, vocabulary.skip_all(:hedge, tokens, at))
  unit = try read_unit(vocabulary, tokens, number.end)
  Found { meaning: Measure { amount: number.meaning, unit: unit.meaning }, end: unit.end }
}

// Reads a number as a count of items, whatever follows it.
pub fn read_count(vocabulary: Vocabulary, tokens: [Token], at: Size) -> Quantity? {
  range = try read_range(vocabulary, tokens, vocabulary.skip_all(:hedge, tokens, at))
  Quantity {
    measure: Measure { amount: range.high, unit: Unit.item() },
    low: range.low,
    end: range.end,
  }
}

pub fn read_quantity(vocabulary: Vocabulary, tokens: [Token], at: Size) -> Quantity? {
  var quantity = try read_count(vocabulary, tokens, at)
  quantity.read_after_number(vocabulary, tokens)
  quantity
}

pub fn Quantity.read_after_number(edit self, vocabulary: Vocabulary, tokens: [Token]) {
  if @read_package(vocabulary, tokens) { return }

  @end = skip_any(tokens, @end, ["x"])
  unit = read_unit(vocabulary, tokens, @end) else return
  @measure.unit = unit.meaning
  @end = unit.end
  if @low is none { @read_second_measure(vocabulary, tokens) }
  if @low is none { @read_deduction(vocabulary, tokens) }
  @read_alternatives(vocabulary, tokens)
  @read_container(vocabulary, tokens)
}

// Reads the rest of "2 x 400 g tins", "1 (14 oz) can" or "two 150 g fillets".
fn Quantity.read_package(edit self, vocabulary: Vocabulary, tokens: [Token]) -> Bool {
  size = read_measure(vocabulary, tokens, skip_any(tokens, @end, ["x", "("])) else return false
  if size.meaning.unit.dimension is :count(_) { return false }
  @end = skip_any(tokens, size.end, [")"])
  if read_unit(vocabulary, tokens, @end) is some(unit) and unit.meaning.dimension is :count(_) {
    @measure.unit = unit.meaning
    @end = unit.end
  }

  @equivalences.push(Equivalence { one: @one(), other: size.meaning })
  true
}

fn Quantity.one(self) -> Measure { Measure.one_of(@measure.unit) }

// Reads the rest of "1 cup plus 2 tbsp", "a cup and a half", "1 lb 2 oz" or "100g-150g".
fn Quantity.read_second_measure(edit self, vocabulary: Vocabulary, tokens: [Token]) {
  is_range = key_at(tokens, @end) is "-" | "to" | "or"
  next = skip_any(tokens, @end, ["-", "to", "or", "plus", "+", "and"])
  second = read_measure(vocabulary, tokens, next) else @half_more(tokens) else return
  amount = second.meaning.convert(@measure.unit, []) else return
  is_sum = key_at(tokens, @end) is "plus" | "+"
  if not is_sum and is_range != amount.exceeds(@measure.amount) { return }

  if is_range { @low = @measure.amount }
  @measure.amount = if is_range { amount } else { @measure.amount.plus(amount) }
  @end = second.end
}

// Reads the rest of "1 cup minus 2 tbsp".
pub fn Quantity.read_deduction(edit self, vocabulary: Vocabulary, tokens: [Token]) {
  if key_at(tokens, @end) is not "minus" | "less" { return }
  second = read_measure(vocabulary, tokens, @end + 1) else return
  amount = second.meaning.convert(@measure.unit, []) else return
  @measure.amount = @measure.amount.minus(amount) else return
  @end = second.end
}

fn Quantity.half_more(self, tokens: [Token]) -> Found<Measure>? {
  if [0, 1, 2].map(offset => key_at(tokens, @end + offset)) != ["and", "a", "half"] { return none }
  Found { meaning: Measure { amount: Fraction.of(1, 2), unit: @measure.unit }, end: @end + 3 }
}

// Reads the same amount in another unit: "(120 g)", "(400 g each)" or "/ 4 oz / 1 cup".
pub fn Quantity.read_alternatives(edit self, vocabulary: Vocabulary, tokens: [Token]) {
  while key_at(tokens, @end) is "(" | "/" {
    is_bracketed = key_at(tokens, @end) == "("
    other = read_measure(vocabulary, tokens, @end + 1) else return
    is_each = key_at(tokens, other.end) == "each"
    closing = skip_any(tokens, other.end, ["each"])
    if is_bracketed and key_at(tokens, closing) != ")" { return }
    @end = if is_bracketed { closing + 1 } else { closing }

    // "2 cans (400 g)" might give the size of one or of both, so it supplies nothing.
    is_ambiguous = @low is not none or (@measure.unit.dimension is :count(_) and @measure != @one())
    if is_each or not is_ambiguous {
      @equivalences.push(Equivalence {
        one: if is_each { @one() } else { @measure },
        other: other.meaning,
      })
    }
  }
}

// Turns the 400 g of "400 g tin" into one tin of that size.
pub fn Quantity.read_container(
  edit self,
  vocabulary: Vocabulary,
  tokens: [Token],
  is_after_name: Bool = false,
) {
  if @low is not none or @measure.unit.dimension is :count(_) { return }
  unit = vocabulary.units.find(tokens, @end) else return
  has_name = is_after_name or tokens.get(unit.end)?.kind == :word
  if unit.meaning.dimension is not :count(_) or not has_name or tokens[@end].is_plural { return }

  size = replace(edit @measure, Measure.one_of(unit.meaning))
  @equivalences.push(Equivalence { one: @measure, other: size })
  @end = unit.end
}

pub fn Quantity.text(self, factor: Fraction? = none) -> Text {
  high = @measure.text(factor)
  if @low is some(low) { "{low.scaled(factor).mixed()} to {high}" } else { high }
}
