// What one line of a paste seems to be, going by that line alone.
part line_markers

import unicode
import ./catalog { Catalog }
import ./clocks { is_clock, join_clocks }
import ./ingredient { parse_line }
import ./lone_amounts { AmountAbove, is_lone_amount, is_under_amount }
import ./quantity { read_count }
import ./sentences { split_sentences }
import ./timers { read_time }
import ./tokens { Token, is_capitalized, is_word_at, key_at, skip_any, tokenize, wording }
import ./vocabulary { Role, Vocabulary }

// In tokens. A longer line is taken for prose.
const longest_heading = 7

// In bytes. Text is seldom wrapped narrower than this.
const narrowest_wrap = 55

pub type Marker = plain | bullet | number | heading

// `text` leaves out the marker, and there's always a token in it.
pub data Line {
  marker: Marker,
  text: Text,
  tokens: List<Token>,
  follows_gap: Bool,
  number: Int? = none,                    // the one that it's marked with, even on the line above
  amounts_above: List<AmountAbove> = [],  // the bare numbers that were taken for its marker
}

pub type Part = front | list | method | notes

// What comes between a line and the ingredients below it.
pub type Gap = nothing | blank_line | list_heading

fn Line.dangles(self, vocabulary: Vocabulary) -> Bool {
  [Role.article, :connector].any(role => vocabulary.has(role, @tokens, @tokens.size - 1))
}

// Returns true if it seems to have been wrapped in the middle of a sentence.
pub fn Line.is_cut_short(self, vocabulary: Vocabulary) -> Bool {
  if @marker is :heading or @text.ends_with(":") { return false }
  if has_final_stop(@text) {
    // "Set it to gas mk."
    return @tokens.size > 1 and vocabulary.has(:abbreviation, @tokens, @tokens.size - 2)
  }

  @text.size >= narrowest_wrap or @dangles(vocabulary)
}

fn has_final_stop(text: Str) -> Bool {
  text.trim_end_chars(ascii_set(")\"'*")).bytes.last() is some('.' | '!' | '?')
}

fn Line.begins_with(self, vocabulary: Vocabulary, role: Role) -> Bool {
  vocabulary.has(role, @tokens, 0)
}

pub fn Line.is_short_phrase(self) -> Bool {
  @tokens.size <= longest_heading and not has_final_stop(@text)
}

pub fn Line.is_one_word(self) -> Bool { @marker is :plain and @tokens.size == 1 }

pub fn Line.is_phrase(self) -> Bool { not has_final_stop(@text) }

// Returns true for "2 eggs", and false for "2 minutes later, add the eggs."
pub fn Line.is_plainly_listed(self) -> Bool {
  @tokens[0].kind is :numeral and not has_final_stop(@text)
}

// Returns true for "Preparation for this is quick." and for the end of a sentence that was wrapped,
// and false for "Ingredients for 4 people."
fn Line.is_prose(self) -> Bool {
  if @marker is :heading or @is_short_phrase() or @text.has(':') { return false }
  not is_capitalized(@text)
    or (has_final_stop(@text) and not @tokens.any(token => token.kind is :numeral))
}

// Reads a heading such as "Method", and whatever follows it on its line.
pub fn Line.part_heading(self, vocabulary: Vocabulary) -> (Part, Line?)? {
  if @is_timing(vocabulary) { return none }
  headings: [(Role, Part)] = [
    (:list_heading, :list),
    (:method_heading, :method),
    (:notes_heading, :notes),
  ]
  for (role, part) in headings {
    end = vocabulary.skip(role, @tokens, 0) else continue
    next = key_at(@tokens, end)
    if next is not "" | ":" and (next is not "(" | "for" or @is_prose()) { continue }

    first = @tokens.get(skip_any(@tokens, end, [":"])) else return (part, none)
    text = @text[first.start..]
    return (part, Line { marker: :plain, text, tokens: tokenize(text), follows_gap: true })
  }

  none
}

// Returns true for "Serves 4" or "(makes 12)", and false for "Make 12 balls."
pub fn Line.is_fact(self, vocabulary: Vocabulary) -> Bool {
  end = vocabulary.skip(:fact, @tokens, skip_any(@tokens, 0, ["("])) else return false
  is_command = end == 1 and @begins_with(vocabulary, :action) and not @tokens[0].is_plural
  not is_command
    and (key_at(@tokens, end) == ":" or read_count(vocabulary, @tokens, end) is not none)
}

// Returns true for "Preparation: 10 minutes", "Cook: about 1 hour" or "Total 1:30 hours".
pub fn Line.is_timing(self, vocabulary: Vocabulary) -> Bool {
  colon =
    @tokens.first_items(longest_heading).find_where(token => token.key.has(':')) else return false
  start = if is_clock(@tokens, colon) { colon } else { colon + 1 }
  time = read_time(vocabulary, @tokens, vocabulary.skip_all(:hedge, @tokens, start))
  time?.end == @tokens.size
}

// Returns true for "Icing", "For the icing", "Make the icing:" or "Dry ingredients".
pub fn Line.is_subheading(self, vocabulary: Vocabulary) -> Bool {
  if @marker is :heading { return true }
  if not @is_short_phrase() or @tokens.any(token => token.kind is :numeral) { return false }
  if @begins_with(vocabulary, :action) { return @tokens[0].key == "make" and @text.ends_with(":") }
  if @text.ends_with(":") { return true }

  @marker is :plain and match @tokens.map(token => token.key[..]) {
    ["for", "the", _] | ["for", "the", _, _] => true
    [_, _] => vocabulary.has(:list_heading, @tokens, 1)
    [_] => @begins_with(vocabulary, :product)
    else => false
  }
}

pub fn Line.is_instruction(self, vocabulary: Vocabulary) -> Bool {
  is_sentence = has_final_stop(@text)
  is_paragraph = is_sentence and @follows_gap and @tokens.size > longest_heading
  if is_paragraph and @marker is :plain and @tokens[0].kind is :word { return true }
  if read_time(vocabulary, @tokens, 0) is some(time) {
    if key_at(@tokens, time.end) is "before" | "ahead" | "in" | "later" | "after" { return true }
  }

  if read_count(vocabulary, @tokens, 0) is not none { return false }
  if @marker is :number and is_sentence { return true }
  if @begins_with(vocabulary, :action) and key_at(@tokens, 1) is "a" | "the" { return true }
  if parse_line(vocabulary, @text)[0].is_just_food() { return false }

  @begins_with(vocabulary, :action)
    or @begins_with(vocabulary, :connector)
    or (@marker is not :bullet and @tokens.size > 4 and is_sentence)
}

pub fn Line.is_title(self, vocabulary: Vocabulary, gap: Gap) -> Bool {
  if @part_heading(vocabulary) is not none or @is_fact(vocabulary) or @is_timing(vocabulary) {
    return false
  }

  if @marker is not :plain { return @marker is :heading }
  if @tokens[0].key == "for" or (has_final_stop(@text) and @is_instruction(vocabulary)) {
    return false
  }

  // The list may begin with "2" above "eggs", or "20 g" above "butter".
  ingredient = parse_line(vocabulary, @text)[0]
  is_counted = is_under_amount(@amounts_above, @text, ingredient.is_just_food())
  if gap is not :list_heading and (is_counted or is_lone_amount(vocabulary, @tokens)) {
    return false
  }

  // "3 bean chilli" and "5 minute cake" are titles, and "3 eggs" isn't.
  quantity = ingredient.quantity else return true
  if vocabulary.seconds.find(@tokens, 1) is not none { return true }
  if gap is :list_heading and ingredient.has_note_first { return true }  // "Ham, baked - 2 ways"
  quantity.measure.unit.is_item()
    and not ingredient.is_just_food()
    and (gap is not :nothing or @tokens[0].kind is :word)
}

// Returns true if the break before this line is only where a long line was wrapped.
pub fn Line.continues(self, vocabulary: Vocabulary, before: Line) -> Bool {
  if @follows_gap or @marker is not :plain { return false }
  if has_final_stop(before.text) {
    is_number = @tokens[0].kind is :numeral and key_at(@tokens, 1) == "."
    return is_number and before.is_cut_short(vocabulary)
  }

  last = before.tokens.size - 1
  is_unfinished = before.tokens[last].kind is not :word
    or vocabulary.has(:article, before.tokens, last)
    or before.tokens[last].key is "a" | "and" | "of" | "then" | "with" | "to" | "for" | "until"

  if is_unfinished { return true }
  not is_capitalized(@text)
    and (before.text.size >= narrowest_wrap or not @begins_with(vocabulary, :action))
}
