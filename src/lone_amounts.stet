// A web page may paste an amount on one line, and its name on the next.
import ./ingredient { parse_line }
import ./quantity { read_count, read_number, read_quantity }
import ./tokens { Token, is_capitalized, skip_any, tokenize }
import ./vocabulary { Vocabulary }

// In tokens. It's enough for "about 1 1/2 to 2 fl. oz. (60 ml) of warm".
const longest_amount = 16

// An amount that's waiting for the line with its name. A bare "2" may only be a step's number, but
// "20 g" is a line of the list even if no name comes.
pub data AmountAbove { text: Text, may_be_marker: Bool }

// Returns true for "2", "20 g", "400 g tin" or "3 large".
pub fn is_lone_amount(vocabulary: Vocabulary, tokens: [Token]) -> Bool {
  if tokens.size > longest_amount { return false }
  var quantity = read_quantity(vocabulary, tokens, 0) else return false
  quantity.read_container(vocabulary, tokens, is_after_name: true)
  end = vocabulary.skip_all(:descriptor, tokens, quantity.end)
  skip_any(tokens, end, ["of", "."]) == tokens.size
}

// Returns true if these amounts show that the line below them is a name. A capital after a bare
// number is as likely a title or a heading, unless the caller has reason to think that it's listed.
pub fn is_under_amount(above: [AmountAbove], line: Str, seems_listed: Bool) -> Bool {
  above.any(amount => not amount.may_be_marker or seems_listed or not is_capitalized(line))
}

// Returns the line with the amounts that are its own put before it, and any that has to stay a line
// by itself. A bare number that isn't its own is dropped, along with those above that.
pub fn join_amounts(vocabulary: Vocabulary, above: [AmountAbove], line: Str) -> (Text, Text?) {
  var text: Text = line, has_dropped = false
  for _, amount in reverse above {
    if amount.may_be_marker and has_dropped { continue }
    if join_amount(vocabulary, amount.text, text) is some(joined) {
      text = joined
    } else if amount.may_be_marker {
      has_dropped = true
    } else {
      return (text, amount.text)
    }
  }

  (text, none)
}

// Puts a lone amount before the line below it. Returns none if it isn't that line's.
fn join_amount(vocabulary: Vocabulary, amount: Str, line: Str) -> Text? {
  above = tokenize(amount)
  below = tokenize(line)

  // "4 cloves" are the spice, unless garlic follows.
  if above.last()?.key == "clove" and not below.any(token => token.key == "garlic") { return none }

  joined = "{amount} {line}"
  is_lone = is_lone_amount(vocabulary, below)
  has_own = read_count(vocabulary, below, 0) is not none
    and (is_lone or parse_line(vocabulary, line)[0].quantity is not none)
  if not has_own { return joined }

  // "1" goes with "1/2 cup milk" and "2" with "400 g tins", but neither with "200 g flour".
  tokens = above + below
  quantity = try read_quantity(vocabulary, tokens, 0)
  is_mixed = read_number(vocabulary, tokens, 0) is some(number) and number.end > above.size
  is_pack =
    not quantity.equivalences.is_empty() and (is_lone or not quantity.measure.unit.is_item())
  if quantity.end > above.size and (is_mixed or is_pack) { joined } else { none }
}
