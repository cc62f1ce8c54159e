// A web page may paste an amount on one line, and its name on the next.
import ./ingredient { parse_line }
import ./quantity { read_count, read_number, read_quantity }
import ./tokens { Token, skip_any, tokenize }
import ./vocabulary { Vocabulary }

// In tokens. It's enough for "about 1 1/2 to 2 fl. oz. (60 ml) of warm".
const longest_amount = 16

// Returns true for "2", "20 g", "400 g tin" or "3 large".
pub fn is_lone_amount(vocabulary: Vocabulary, tokens: [Token]) -> Bool {
  if tokens.size > longest_amount { return false }
  var quantity = read_quantity(vocabulary, tokens, 0) else return false
  quantity.read_container(vocabulary, tokens, is_after_name: true)
  end = vocabulary.skip_all(:descriptor, tokens, quantity.end)
  skip_any(tokens, end, ["of", "."]) == tokens.size
}

// Puts a lone amount before the line below it. Returns none if it isn't that line's.
pub fn join_amount(vocabulary: Vocabulary, amount: Str, line: Str) -> Text? {
  above = tokenize(amount)
  below = tokenize(line)

  // "4 cloves" are the spice, unless garlic follows.
  if above.last()?.key == "clove" and not below.any(token => token.key == "garlic") { return none }

  joined = "{amount} {line}"
  is_lone = is_lone_amount(vocabulary, below)
  has_own = read_count(vocabulary, below, 0) is not none
    and (is_lone or parse_line(vocabulary, line)[0].quantity is not none)
  if not has_own { return joined }

  // "1" goes with "1/2 cup milk" and "2" with "400 g tins", but neither with "200 g flour".
  tokens = above + below
  quantity = try read_quantity(vocabulary, tokens, 0)
  is_mixed = read_number(vocabulary, tokens, 0) is some(number) and number.end > above.size
  is_pack =
    not quantity.equivalences.is_empty() and (is_lone or not quantity.measure.unit.is_item())
  if quantity.end > above.size and (is_mixed or is_pack) { joined } else { none }
}
