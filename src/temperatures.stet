// Whether a C is Celsius or cups. Each reader has different things to go by, so there's an answer
// for each: the words alone, a quantity in a step, or a quantity on a line of the list.
import ./fraction { Fraction }
import ./quantity { Quantity }
import ./tokens { Token, is_capitalized, key_at }

// Any more C is a temperature.
const most_cups = Fraction.of(20)

// Returns true for any C at all. It's for a reader that would only be guessing that the words after
// a measure are food, as in "200C conventional", and had better not guess.
pub fn may_be_celsius(tokens: [Token], at: Int) -> Bool { key_at(tokens, at) == "c" }

// Returns true for the end of "180C", "4°C" or "at 180c", and false for that of "add 24 c". This
// decides where sentences end and what's counted, so a large number isn't enough by itself.
pub fn is_celsius(text: Str, tokens: [Token], at: Size) -> Bool {
  if not may_be_celsius(tokens, at) { return false }
  before = key_at(tokens, at - 1)
  if before is "°" | "degree" | "deg" { return true }
  Fraction.parse(before)?.exceeds(most_cups) == true
    and (is_capitalized(text[tokens[at].start..]) or key_at(tokens, at - 2) is "at" | "to")
}

// Returns true for the full stop of "180C." or "room temp." before a capital. No amount of food can
// go on after that, so it doesn't matter what the next word is.
pub fn ends_after_temperature(text: Str, tokens: [Token], at: Size) -> Bool {
  if at == 0 or tokens[at].key != "." { return false }
  next = tokens.get(at + 1) else return false
  follows_degrees =
    key_at(tokens, at - 2) == "˚" or (key_at(tokens, at - 3) == "deg" and tokens[at - 2].key == ".")
  is_temperature = tokens[at - 1].key is "deg" | "temp" | "max"
    or is_celsius(text, tokens, at - 1)
    or (may_be_celsius(tokens, at - 1) and follows_degrees)
  is_temperature and is_capitalized(text[next.start..])
}

// Returns true if a step's quantity is in C. A temperature keeps its full stop as a token of its
// own, so the quantity may end with that.
pub fn is_stated_in_c(tokens: [Token], quantity: Quantity) -> Bool {
  [1, 2].any(back => may_be_celsius(tokens, quantity.end - back))
}

// This only decides what's scaled. Doubling an oven is worse than missing 24 cups, so here the
// number is enough.
pub fn is_stated_temperature(tokens: [Token], quantity: Quantity) -> Bool {
  is_stated_in_c(tokens, quantity) and quantity.measure.amount.exceeds(most_cups)
}

// Returns true for the end of "Water, warm: 40 C" or "40°". A line of the list has no sentences to
// end, so here a C with a full stop and more words after it is taken for shortened cups.
pub fn is_listed_temperature(tokens: [Token], quantity: Quantity) -> Bool {
  key_at(tokens, quantity.end) is "°" | "degree" | "f"
    or (may_be_celsius(tokens, quantity.end - 1) and quantity.measure.amount.exceeds(most_cups))
}
