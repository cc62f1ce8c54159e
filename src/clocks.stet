// Times that are written with a colon, such as the "2:30" of "2:30 minutes".
import ./fraction { Fraction }
import ./tokens { Token, key_at, remove_dropped }
import ./vocabulary { Vocabulary }

pub const minute = Fraction.of(60)
pub const hour = Fraction.of(3600)

// Makes each one token, even "1:30:00" or "1h:30". No reader of numbers accepts that token, so none
// can take a part of it.
pub fn join_clocks(vocabulary: Vocabulary, edit tokens: List<Token>) {
  var start = 0
  while start < tokens.size {
    end = skip_figures(vocabulary, tokens, start)

    // "Day 1:50 g flour" has no time in it.
    is_time = tokens[start + 1..end].any(token => token.key == ":")
      and vocabulary.units.find(tokens, end) is none
      and vocabulary.food_names.find(tokens, end) is none
    if is_time {
      tokens[start].key = tokens[start..end].map(token => token.key).join("")
      tokens[start].end = tokens[end - 1].end
      for edit token in tokens[start + 1..end] { token.mark_dropped() }
    }

    start = end
  }

  remove_dropped(edit tokens)
}

// Goes from a numeral to the last one that only colons and units of time join to it, with no space.
// It always skips the first token.
fn skip_figures(vocabulary: Vocabulary, tokens: [Token], start: Size) -> Size {
  var end = start + 1
  if tokens[start].kind is not :numeral { return end }
  for at in start + 1..tokens.size {
    token = tokens[at]
    if token.start > tokens[at - 1].end { break }
    if token.kind is :numeral {
      end = at + 1
    } else if token.key != ":" and vocabulary.seconds.find(tokens, at) is none {
      break
    }
  }

  end
}

pub fn is_clock(tokens: [Token], at: Size) -> Bool {
  tokens.get(at)?.kind == :numeral and key_at(tokens, at).has(':')
}

// Returns the seconds in "2:30" before a unit of this size, or none for any other form or unit.
pub fn clock_seconds(clock: Token, unit: Fraction) -> Fraction? {
  (front, back) = clock.key.cut(':')
  digits = try back
  sixtieths = try digits.parse_digits(10)
  if digits.size != 2 or sixtieths >= 60 or not front.bytes.all(byte => byte.is_digit()) {
    return none
  }

  size = if unit == Fraction.of(1) { minute } else { unit }
  if size != minute and size != hour { return none }
  (try Fraction.parse(front)).plus(Fraction.of(Int(sixtieths), 60)).times(size)
}
