// Splits text into words, numerals and symbols, each of which knows where it came from.
import text_search
import unicode

pub type Kind = word | numeral | symbol

// `key` is what a token is matched by: a word's stem, a numeral as `Fraction.parse` reads it, or a
// symbol in its plainest form. `start` and `end` are offsets in the text.
pub data Token {
  kind: Kind,
  key: Text,
  start: Size,
  end: Size,
  is_plural: Bool = false,
  has_slash: Bool = false,  // "3/4" has, and "¾" hasn't.
}

pub fn tokenize(text: Str) -> List<Token> {
  var tokens = List<Token>(), start = 0
  while start < text.size {
    token = token_at(text, start)
    start = token.end
    if not token.key.is_empty() { tokens.push(token) }
  }

  tokens
}

// Marks a token for `remove_dropped`. Taking it out at once would move the ones after it, which is
// slow in a long sentence and spoils the positions that the caller is going by. Until then it has
// no key, so it matches no word.
pub fn Token.mark_dropped(edit self) { @key.clear() }

pub fn remove_dropped(edit tokens: List<Token>) { tokens.retain(token => not token.key.is_empty()) }

// Returns the key of a token, or "" if `at` is outside the tokens.
pub fn key_at(tokens: [Token], at: Int) -> Str { tokens.get(at)?.key else "" }

pub fn is_word_at(tokens: [Token], at: Int) -> Bool { tokens.get(at)?.kind == :word }

// Skips one token, if it's one of these.
pub fn skip_any(tokens: [Token], at: Size, keys: [Str]) -> Size {
  if keys.has(key_at(tokens, at)) { at + 1 } else { at }
}

// Skips what comes between the items of a list: a comma, "and" or both.
pub fn skip_separator(tokens: [Token], at: Size) -> Size {
  skip_any(tokens, skip_any(tokens, at, [","]), ["and"])
}

// Goes back over any separator that ends at `at`.
pub fn skip_separator_back(tokens: [Token], at: Size) -> Size {
  before_and = if key_at(tokens, at - 1) == "and" { at - 1 } else { at }
  if key_at(tokens, before_and - 1) == "," { before_and - 1 } else { before_and }
}

pub fn is_capitalized(text: Str) -> Bool {
  var rest = text
  rest.next_char() is some(first) and unicode.is_upper(first)
}

// Returns the stretch of `text` that these tokens came from.
pub fn wording(text: Str, tokens: [Token]) -> Text {
  if tokens.is_empty() { "" } else { text[tokens[0].start..tokens[tokens.size - 1].end] }
}

// What separates tokens, such as a space, comes back as a symbol with no key.
fn token_at(text: Str, start: Size) -> Token {
  var rest = text[start..]
  first = rest.next_char() else panic("the caller stops at the end of the text")
  end = text.size - rest.size
  if first.is_digit() or (first == '.' and begins_decimal(text, start)) {
    return numeral_at(text, start)
  }

  if first is '¼'..='¾' | '⅐'..='⅞' {
    return Token {
      kind: :numeral,
      key: unicode.nfkd("{first}").replace("\u{2044}", "/"),
      start,
      end,
    }
  }

  if unicode.is_letter(first) { return word_at(text, start) }
  Token { kind: :symbol, key: symbol_key(first, text[..start], rest), start, end }
}

fn symbol_key(symbol: Char, before: Str, after: Str) -> Text {
  var ahead = after
  is_hyphen = not before.is_empty()
    and not before.ends_with(" ")
    and ahead.next_char() is some(next)
    and unicode.is_letter(next)

  match symbol {
    '-' | '‐' | '‑' if is_hyphen => ""  // "self-raising" matches "self raising".
    '‐'..='―' | '−' => "-"
    '*' | '_' | '"' | '“' | '”' | '\'' | '‘' | '’' => ""
    '&' => "and"
    '×' => "x"
    else => unicode.trim("{symbol}")
  }
}

// Returns true for the point in "add .5 cup", and false for the one in "stir.5 minutes later".
fn begins_decimal(text: Str, point: Size) -> Bool {
  is_digit_at(text, point + 1) and (point == 0 or text[point - 1] is ' ' | '(')
}

fn is_digit_at(text: Str, at: Int) -> Bool { text.get(at) is some(byte) and byte.is_digit() }

fn numeral_at(text: Str, start: Size) -> Token {
  var key = "", end = start
  loop {
    digits_end = text.bytes.skip(end, ascii_set("0123456789"))
    key.add(text[end..digits_end])
    end = digits_end

    mark = [".", ",", "/", "\u{2044}"].first_where(mark => text[end..].starts_with(mark)) else break
    after = end + mark.size
    digit_count = text.bytes.skip(after, ascii_set("0123456789")) - after
    if digit_count == 0 { break }
    key.add(match mark {
      "," if digit_count == 3 and key != "0" => ""  // 1,000 is a thousand, and 1,5 is 1.5.
      "," | "." => "."
      else => "/"
    })

    end = after
  }

  Token { kind: :numeral, key, start, end, has_slash: text[start..end].has('/') }
}

fn is_in_word(c: Char) -> Bool {
  unicode.is_letter(c) or c is '\'' | '’' | '\u{300}'..='\u{36f}'
}

fn word_at(text: Str, start: Size) -> Token {
  var (word, rest) = unicode.split_prefix_where(text[start..], is_in_word)

  // "T-bone" is one word, or its T would be a spoon.
  if word is "T" | "t" and rest.next_char() is some('-' | '‐' | '‑') {
    (joined, after) = unicode.split_prefix_where(rest, is_in_word)
    if not joined.is_empty() { word = text[start..text.size - after.size] }
  }

  folded = text_search.fold(word).replace("'", "").replace("’", "")
  single = singular(folded)

  // In recipes, T is a tablespoon and t is a teaspoon.
  key: Text = if word == "T" { "T" } else { stem(single) }
  Token { kind: :word, key, start, end: start + word.size, is_plural: single.size < folded.size }
}

pub fn singular(word: Str) -> Str {
  if word.size < 3 or word.ends_with("ss") or word.ends_with("us") { return word }
  has_es = ["oes", "ches", "shes", "sses", "xes"].any(ending => word.ends_with(ending))
  word.trim_suffix(if has_es { "es" } else { "s" })
}

// Returns the name as it is if it's plural already, or there's no telling, as with "sea bass",
// "broccoli" or "lemon juiced".
pub fn plural(name: Str) -> Text {
  lower = name.lower_ascii()
  has_ending = name.bytes.last() is some('a'..='z')
  if lower.ends_with("glass") { return name + "es" }
  if not has_ending or ends_with_any(lower, ["s", "fish"]) { return name }
  if ends_with_any(lower, ["leaf", "loaf", "half"]) { return name.trim_suffix("f") + "ves" }
  if ends_with_any(lower, ["ch", "sh", "x", "ato", "mango", "chilli", "chili"]) {
    return name + "es"
  }

  if ends_with_any(lower, ["ay", "ey", "oy", "eed", "kiwi", "zucchini"]) { return name + "s" }
  if name.strip_suffix("y") is some(front) { return front + "ies" }
  if ends_with_any(lower, ["i", "ed"]) { name } else { name + "s" }
}

// The singular of "berries" or "leaves" can't be told from its end.
pub fn singular_if_regular(name: Str) -> Str {
  if ends_with_any(name, ["ies", "ves"]) { name } else { singular(name) }
}

fn ends_with_any(word: Str, endings: [Str]) -> Bool {
  endings.any(ending => word.ends_with(ending))
}

// `singular` can't tell "berries" from "cookies", or "tomatoes" from "sloes", so this gives each
// of those endings one spelling.
fn stem(word: Str) -> Text {
  if word.size < 4 { return word }
  if word.ends_with("oe") { return word.trim_suffix("e") }
  if word.strip_suffix("ie") is some(front) { return "{front}y" }
  if word.strip_suffix("i") is some(front) { return "{front}y" }
  word
}
