// Finds the lengths of time in a step.
import json { Json }
import ./clocks { clock_seconds, hour, is_clock, minute }
import ./fraction { Fraction }
import ./quantity { Range, is_proper, read_number, read_range, read_unit }
import ./step_tokens { tokenize_step }
import ./tokens { Token, is_word_at, key_at, skip_any, wording }
import ./vocabulary { Vocabulary }

// What a number can count besides the vocabulary's units, as keys.
const other_units: List<Text> = [
  "time",
  "x",
  "°",
  "degree",
  "deg",
  "f",
  "celsius",
  "fahrenheit",
  "\u{2033}",
  "mm",
  "millimetre",
  "millimeter",
  "centimetre",
  "centimeter",
  "foot",
  "feet",
  "week",
  "month",
]

// For "10-12 minutes", `seconds` is when to check first, and `max_seconds` is the upper end.
pub data Timer is Json { seconds: Int, max_seconds: Int? = none, wording: Text }

pub fn find_timers(vocabulary: Vocabulary, text: Str) -> List<Timer> {
  tokens = tokenize_step(vocabulary, text)
  var timers = List<Timer>(), at = 0
  while at < tokens.size {
    time = read_time(vocabulary, tokens, at) else {
      at += 1
      continue
    }

    // The wording keeps the "every" of "every 5 minutes", and the "per side" after a time.
    start = if at > 0 and key_at(tokens, at - 1) == "every" { at - 1 } else { at }
    repeat = vocabulary.skip(:repeat, tokens, skip_any(tokens, time.end, ["on"]))
    end = if repeat is some(next) and is_word_at(tokens, next) { next + 1 } else { time.end }
    if to_timer(time, wording(text, tokens[start..end]).trim_suffix(".")) is some(timer) {
      timers.push(timer)
    }

    at = time.end
  }

  timers
}

// Returns none for a time that no clock could count.
fn to_timer(time: Range, take wording: Text) -> Timer? {
  longest = try time.high.rounded()
  if longest == 0 { return none }
  shortest = time.low else return Timer { seconds: longest, wording }
  Timer { seconds: try shortest.rounded(), max_seconds: longest, wording }
}

// Also reads "45 minutes to 1 hour". The result is in seconds.
pub fn read_time(vocabulary: Vocabulary, tokens: [Token], at: Size) -> Range? {
  if key_at(tokens, at) == "between" { return read_between(vocabulary, tokens, at + 1) }
  first = read_compound(vocabulary, tokens, at) else return read_clock_range(vocabulary, tokens, at)
  if first.low is none and key_at(tokens, first.end) is "-" | "to" {
    if read_compound(vocabulary, tokens, first.end + 1) is some(second)
        and second.high.exceeds(first.high) {
      return Range { low: first.high, high: second.high, end: second.end }
    }
  }

  first
}

// Reads the rest of "between 5 and 7 minutes" or "between 45 minutes and 1 hour".
fn read_between(vocabulary: Vocabulary, tokens: [Token], at: Size) -> Range? {
  first = read_compound(vocabulary, tokens, at)
    else return read_sharing_unit(vocabulary, tokens, at, ["and"])
  if key_at(tokens, first.end) != "and" { return none }
  range_up_to(vocabulary, tokens, first.low else first.high, first.end + 1)
}

// Reads "1:30-2 minutes" or "1 to 1:30 hours".
fn read_clock_range(vocabulary: Vocabulary, tokens: [Token], at: Size) -> Range? {
  has_clock =
    is_clock(tokens, at) or is_clock(tokens, (try read_number(vocabulary, tokens, at)).end + 1)
  if has_clock { read_sharing_unit(vocabulary, tokens, at, ["-", "to", "or"]) } else { none }
}

// Reads a range whose lower end has no unit of its own, and is followed by one of `joiners`.
fn read_sharing_unit(vocabulary: Vocabulary, tokens: [Token], at: Size, joiners: [Str]) -> Range? {
  number = read_range(vocabulary, tokens, at)
  joiner = if is_clock(tokens, at) { at + 1 } else { try number?.end }
  if not joiners.has(key_at(tokens, joiner)) { return none }

  (_, unit) = try read_simple(vocabulary, tokens, joiner + 1)
  low = if number is some(plain) {
    (plain.low else plain.high).times(unit)
  } else {
    try clock_seconds(tokens[at], unit)
  }

  range_up_to(vocabulary, tokens, low, joiner + 1)
}

// The upper end begins at `at`.
fn range_up_to(vocabulary: Vocabulary, tokens: [Token], take low: Fraction, at: Size) -> Range? {
  upper = try read_compound(vocabulary, tokens, at)
  if upper.high.exceeds(low) { Range { low, high: upper.high, end: upper.end } } else { none }
}

// Also reads "1 hour 30 minutes", "1h30" and "an hour and a half".
fn read_compound(vocabulary: Vocabulary, tokens: [Token], at: Size) -> Range? {
  var (time, unit) = try read_simple(vocabulary, tokens, at)
  if is_clock(tokens, at) { return time }
  if goes_on_after_stop(vocabulary, tokens, time.end, unit) { time.end += 1 }
  if unit == hour and read_minutes(vocabulary, tokens, time.end) is some(minutes) {
    low = (time.low else time.high).plus(minutes.low else minutes.high)
    high = time.high.plus(minutes.high)
    return Range { low: if low == high { none } else { low }, high, end: minutes.end }
  }

  next = skip_any(tokens, time.end, ["and"])
  (more, end) = if read_simple(vocabulary, tokens, next) is some((smaller, _)) {
    if smaller.low is not none or not unit.exceeds(smaller.high) { return time }
    (smaller.high, smaller.end)
  } else if next > time.end and read_range(vocabulary, tokens, next) is some(part) {
    if not is_proper(part.high) or key_at(tokens, next) != "a" { return time }
    (part.high.times(unit), part.end)
  } else {
    return time
  }

  Range { low: time.low.map(low => low.plus(more)), high: time.high.plus(more), end }
}

// Returns true for the full stop in "1 hr. 30 min" or "1 hr. 30", and false in "1 hr. 10 min before
// the end".
fn goes_on_after_stop(vocabulary: Vocabulary, tokens: [Token], at: Size, unit: Fraction) -> Bool {
  if key_at(tokens, at) != "." or not vocabulary.has(:abbreviation, tokens, at - 1) { return false }
  (smaller, _) = read_simple(vocabulary, tokens, skip_any(tokens, at + 1, ["and"]))
    else return unit == hour and is_bare_minutes(vocabulary, tokens, at + 1)
  unit.exceeds(smaller.high)
    and key_at(tokens, skip_any(tokens, smaller.end, ["."])) is not "before" | "after" | "later"
}

// Returns false for what begins another sentence: "2 eggs go in", or the step's number in "2.
// Cool".
fn is_bare_minutes(vocabulary: Vocabulary, tokens: [Token], at: Size) -> Bool {
  end = read_minutes(vocabulary, tokens, at)?.end else return false
  is_step_number = tokens[at].key.size == 1 and key_at(tokens, at + 1) == "."
  not is_step_number and tokens.get(end)?.is_plural != true
}

// Reads the "30", "30m" or "30-40 minutes" that comes straight after hours, in seconds.
fn read_minutes(vocabulary: Vocabulary, tokens: [Token], at: Size) -> Range? {
  if read_pair(vocabulary, tokens, at) is some(pair) and minute.exceeds(pair.high) {
    return read_simple(vocabulary, tokens, at)?.0
  }

  first = try read_number(vocabulary, tokens, at)
  var number = try read_range(vocabulary, tokens, at)

  // In "1h05 to 6 hours", the range is from one whole time to another.
  if number.low is not none and vocabulary.seconds.find(tokens, number.end)?.meaning == hour {
    number = Range { low: none, high: first.meaning, end: first.end }
  }

  // "After 1 hour a crust forms" has no minutes.
  is_article = is_word_at(tokens, at) and first.meaning == Fraction.of(1)
  is_whole = first.meaning.rounded() is some(whole) and Fraction.of(whole) == first.meaning
  if is_article or not is_whole or not minute.exceeds(number.high) { return none }

  next = vocabulary.skip_all(:extra, tokens, number.end)
  end = if vocabulary.seconds.find(tokens, next) is some(unit) {
    if unit.meaning != minute { return none }
    unit.end
  } else if read_unit(vocabulary, tokens, next) is not none
      or other_units.has(key_at(tokens, next)) {
    return none
  } else {
    skip_any(tokens, number.end, ["m"])
  }

  Range { low: number.low.map(low => low.times(minute)), high: number.high.times(minute), end }
}

// Reads "10 minutes", "2-3 hours", "5 more minutes" or "2:30 min", and returns the unit's size too.
fn read_simple(vocabulary: Vocabulary, tokens: [Token], at: Size) -> (Range, Fraction)? {
  if is_clock(tokens, at) { return read_clock(vocabulary, tokens, at) }
  is_another = key_at(tokens, at) == "another"
  number = if is_another {
    Range { low: none, high: Fraction.of(1), end: at + 1 }
  } else {
    try (read_pair(vocabulary, tokens, at) else read_range(vocabulary, tokens, at))
  }

  unit = try vocabulary.seconds.find(tokens, vocabulary.skip_all(:extra, tokens, number.end))

  // "A second bowl" and "2 day-old rolls" aren't times.
  if key_at(tokens, at) == "a" and key_at(tokens, at + 1) == "second" { return none }
  if key_at(tokens, unit.end) == "old" { return none }
  low = number.low.map(low => low.times(unit.meaning))
  (Range { low, high: number.high.times(unit.meaning), end: unit.end }, unit.meaning)
}

fn read_clock(vocabulary: Vocabulary, tokens: [Token], at: Size) -> (Range, Fraction)? {
  unit = try vocabulary.seconds.find(tokens, vocabulary.skip_all(:extra, tokens, at + 1))
  high = try clock_seconds(tokens[at], unit.meaning)
  (Range { low: none, high, end: unit.end }, unit.meaning)
}

// Reads the "10/15" of "10/15 minutes" as a range. Returns none for "1/2 minute" or "1 3/4
// minutes".
fn read_pair(vocabulary: Vocabulary, tokens: [Token], at: Size) -> Range? {
  token = try tokens.get(at)
  if not token.has_slash or token.key == "1/2" or key_at(tokens, at - 1).to_int() is not none {
    return none
  }

  unit = try vocabulary.seconds.find(tokens, vocabulary.skip_all(:extra, tokens, at + 1))
  if unit.meaning != minute { return none }
  (before, after) = token.key.cut('/')
  one = try Fraction.parse(before)
  other = try Fraction.parse(try after)
  (low, high) = if one.exceeds(other) { (other, one) } else { (one, other) }
  Range { low: if low == high { none } else { low }, high, end: at + 1 }
}
