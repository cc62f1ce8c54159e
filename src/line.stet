// What one line of a paste seems to be, going by that line alone.
import unicode
import ./catalog { Catalog }
import ./clocks { is_clock, join_clocks }
import ./ingredient { parse_line }
import ./lone_amounts { is_lone_amount }
import ./quantity { read_count }
import ./sentences { split_sentences }
import ./timers { read_time }
import ./tokens { Token, is_capitalized, is_word_at, key_at, skip_any, tokenize, wording }
import ./vocabulary { Role, Vocabulary }

// In tokens. A longer line is taken for prose.
const longest_heading = 7

// In bytes. Text is seldom wrapped narrower than this.
const narrowest_wrap = 55

// In numbered lines. No step is wrapped at a number more often than this.
const longest_lookahead = 8

pub type Marker = plain | bullet | number | heading

// `text` leaves out the marker, and there's always a token in it.
pub data Line {
  marker: Marker,
  text: Text,
  tokens: List<Token>,
  follows_gap: Bool,
  number: Int? = none,  // the one that it's marked with, even on the line above

  // The bare numbers that were taken for its marker. In the list, they're its amount.
  counts: List<Text> = [],
}

pub type Part = front | list | method | notes

// What comes between a line and the ingredients below it.
pub type Gap = nothing | blank_line | list_heading

// A line that begins like a numbered step. It's doubtful if it may only end the line before.
data Numbered { number: Int, is_doubtful: Bool }

// Leaves out blank lines, and rules such as -----.
pub fn read_lines(vocabulary: Vocabulary, text: Str) -> List<Line> {
  plain_text = text.trim_prefix("\u{feff}").replace("\r\n", "\n").replace("\r", "\n")
  wholes = plain_text.lines().map(raw => unicode.trim(raw))
  numbered = find_numbered(vocabulary, wholes)

  var lines = List<Line>(), follows_gap = true, next_number = 1, passed = 0
  var marked: Int? = none, counts = List<Text>()
  for whole in wholes {
    var (marker, rest) = strip_marker(vocabulary, whole)
    number = if marker is :number { leading_number(whole) } else { none }
    if not follows_gap
        and lines[lines.size - 1].runs_into(vocabulary, marker, whole)
        and not (number is not none
          and lines[lines.size - 1].is_before_step(vocabulary, numbered[passed..], next_number)) {
      (marker, rest) = (:plain, whole)
    } else if number is some(known) {
      marked = Int(known)
      next_number = Int(known) + 1
    }

    if number is not none { passed += 1 }
    if marker is :number and bare_number(whole.trim_suffix(rest)) is some(count) {
      counts.push(count)
    }

    var tokens = tokenize(rest)
    if rest.has(':') { join_clocks(vocabulary, edit tokens) }
    is_blank = tokens.all(token => token.kind is :symbol)
    if not is_blank {
      lines.push(Line {
        marker,
        text: rest,
        tokens,
        follows_gap,
        number: marked.take(),
        counts: replace(edit counts, []),
      })
    }

    follows_gap = is_blank
  }

  lines
}

// Returns the number of a marker such as "2" or "- 2", and none for "2.", "Step 2" or "## 2".
fn bare_number(marker: Str) -> Text? {
  tokens = tokenize(marker)
  is_bare = tokens.last()?.kind == :numeral and not tokens.any(token => token.key is "step" | "#")
  if is_bare { wording(marker, tokens.last_items(1)) } else { none }
}

fn find_numbered(vocabulary: Vocabulary, wholes: [Str]) -> List<Numbered> {
  var numbered = List<Numbered>()
  for at, whole in wholes {
    if strip_marker(vocabulary, whole).0 is not :number { continue }
    number = leading_number(whole) else continue
    text = wholes.get(at - 1) else ""
    before = Line { marker: :plain, text, tokens: tokenize(text), follows_gap: false }
    is_doubtful = not before.tokens.is_empty() and before.runs_into(vocabulary, :number, whole)
    numbered.push(Numbered { number: Int(number), is_doubtful })
  }

  numbered
}

// This line seems to be cut short, and `ahead` begins with the number on the next. Returns true if
// that's a step's number all the same.
fn Line.is_before_step(self, vocabulary: Vocabulary, ahead: [Numbered], next_number: Int) -> Bool {
  // The steps go on without it.
  sure = ahead[1..].first_items(longest_lookahead).first_where(line => not line.is_doubtful)?.number
  if next_number > 1 and sure == next_number { return false }
  if ahead[0].number != 1 { return ahead[0].number == next_number }

  // It begins the steps, they're all numbered 1, or this line is the end of the list.
  ahead.get(1)?.number == 2
    or next_number == 2
    or @marker is :bullet
    or (read_count(vocabulary, @tokens, 0) is not none and @is_one_sentence(vocabulary))
}

// It's read as a line of the list, so "3 Tbsp. Dijon mustard" is one.
fn Line.is_one_sentence(self, vocabulary: Vocabulary) -> Bool {
  catalog = Catalog.new(vocabulary, none, parse_line(vocabulary, @text))
  split_sentences(vocabulary, catalog, @text).size == 1
}

fn leading_number(line: Str) -> u16? {
  u16.of(try tokenize(line).first_where(token => token.kind is :numeral)?.key.to_int())
}

// Returns true if what looks like the next line's marker is part of this line's sentence, as after
// "heat the oven to" in "180. Then wait", "freeze it at" in "-18C", or "for 2" in "- 3 hours".
fn Line.runs_into(self, vocabulary: Vocabulary, marker: Marker, next: Str) -> Bool {
  if marker is :number {
    return @is_cut_short(vocabulary) and not is_capitalized(next)
  }

  if marker is not :bullet or @marker is :bullet or not @is_cut_short(vocabulary) { return false }
  after = next.strip_prefix("-") else next.strip_prefix("–") else return false
  if @dangles(vocabulary) { return after.get(0)?.is_digit() == true }
  @tokens.last()?.kind == :numeral
    and after.trim().get(0)?.is_digit() == true
    and not (@is_fact(vocabulary) and is_capitalized(@text))
}

fn Line.dangles(self, vocabulary: Vocabulary) -> Bool {
  [Role.article, :connector].any(role => vocabulary.has(role, @tokens, @tokens.size - 1))
}

// Returns true if it seems to have been wrapped in the middle of a sentence.
pub fn Line.is_cut_short(self, vocabulary: Vocabulary) -> Bool {
  if @marker is :heading or @text.ends_with(":") { return false }
  if ends_sentence(@text) {
    // "Set it to gas mk."
    return @tokens.size > 1 and vocabulary.has(:abbreviation, @tokens, @tokens.size - 2)
  }

  @text.size >= narrowest_wrap or @dangles(vocabulary)
}

fn strip_marker(vocabulary: Vocabulary, line: Str) -> (Marker, Str) {
  starts_bold = line.starts_with("**")
  (bullet, after) =
    unicode.split_prefix_where(line, c => not starts_bold and (c == '#' or is_bullet(c)))

  text = unicode.trim(
    ["[ ]", "[x]"].filter_map(box => unicode.trim(after).strip_prefix(box)).first() else after
  )
  if strip_step_number(vocabulary, text) is some(rest) { return (:number, rest) }

  is_bold = starts_bold and line.count("**") == 2 and line.trim_suffix(":").ends_with("**")
  if (is_bold or bullet.starts_with("#")) and not ends_sentence(text) {
    return (:heading, text.trim_chars(ascii_set("#* ")))
  }

  (if bullet.is_empty() { :plain } else { :bullet }, text)
}

// The ranges are arrows, shapes, ticks and a word processor's own symbols.
fn is_bullet(c: Char) -> Bool {
  c is '-' | '*' | '•' | '·' | '–' | '‣' | '⁃' | '☐'..='☒' | '\u{fe0f}'
    or c is '←'..='⇿' | '■'..='◿' | '✓'..='✘' | '❖' | '➔'..='➾' | '\u{f000}'..='\u{f0ff}'
}

// Strips "1.", "1)", "Step 1", a number by itself, or the 1 of "1 Heat the oil."
fn strip_step_number(vocabulary: Vocabulary, text: Str) -> Str? {
  tokens = tokenize(text)
  at = skip_any(tokens, 0, ["step"])
  if tokens.get(at)?.kind != :numeral { return none }

  end = skip_any(tokens, at + 1, [".", ")", ":"])
  rest = unicode.trim(text[tokens[end - 1].end..].trim_start_chars(ascii_set("* -")))

  // "10:30" and "Step 1 can be done ahead" are sentences.
  is_joined = key_at(tokens, at + 1) == ":" and text.get(tokens[at + 1].end)?.is_digit() == true
  is_subject = at == 1
    and end == 2
    and is_word_at(tokens, end)
    and not is_capitalized(rest)
    and not vocabulary.has(:action, tokens, end)
  if is_joined or is_subject { return none }

  is_instruction =
    vocabulary.has(:action, tokens, end) and is_capitalized(rest) and ends_sentence(rest)
  if end > 1 or rest.is_empty() or is_instruction { rest } else { none }
}

fn ends_sentence(text: Str) -> Bool {
  text.trim_end_chars(ascii_set(")\"'*")).bytes.last() is some('.' | '!' | '?')
}

fn Line.begins_with(self, vocabulary: Vocabulary, role: Role) -> Bool {
  vocabulary.has(role, @tokens, 0)
}

pub fn Line.is_short_phrase(self) -> Bool {
  @tokens.size <= longest_heading and not ends_sentence(@text)
}

pub fn Line.is_phrase(self) -> Bool { not ends_sentence(@text) }

// Returns true for "2 eggs", and false for "2 minutes later, add the eggs."
pub fn Line.is_plainly_listed(self) -> Bool {
  @tokens[0].kind is :numeral and not ends_sentence(@text)
}

// Returns true for "Preparation for this is quick." and for the end of a sentence that was wrapped,
// and false for "Ingredients for 4 people."
fn Line.is_prose(self) -> Bool {
  if @marker is :heading or @is_short_phrase() or @text.has(':') { return false }
  not is_capitalized(@text)
    or (ends_sentence(@text) and not @tokens.any(token => token.kind is :numeral))
}

// Reads a heading such as "Method", and whatever follows it on its line.
pub fn Line.part_heading(self, vocabulary: Vocabulary) -> (Part, Line?)? {
  if @is_timing(vocabulary) { return none }
  headings: [(Role, Part)] = [
    (:list_heading, :list),
    (:method_heading, :method),
    (:notes_heading, :notes),
  ]
  for (role, part) in headings {
    end = vocabulary.skip(role, @tokens, 0) else continue
    next = key_at(@tokens, end)
    if next is not "" | ":" and (next is not "(" | "for" or @is_prose()) { continue }

    first = @tokens.get(skip_any(@tokens, end, [":"])) else return (part, none)
    text = @text[first.start..]
    return (part, Line { marker: :plain, text, tokens: tokenize(text), follows_gap: true })
  }

  none
}

// Returns true for "Serves 4" or "(makes 12)", and false for "Make 12 balls."
pub fn Line.is_fact(self, vocabulary: Vocabulary) -> Bool {
  end = vocabulary.skip(:fact, @tokens, skip_any(@tokens, 0, ["("])) else return false
  is_verb = end == 1 and @begins_with(vocabulary, :action) and not @tokens[0].is_plural
  not is_verb and (key_at(@tokens, end) == ":" or read_count(vocabulary, @tokens, end) is not none)
}

// Returns true for "Preparation: 10 minutes", "Cook: about 1 hour" or "Total 1:30 hours".
pub fn Line.is_timing(self, vocabulary: Vocabulary) -> Bool {
  colon =
    @tokens.first_items(longest_heading).find_where(token => token.key.has(':')) else return false
  start = if is_clock(@tokens, colon) { colon } else { colon + 1 }
  time = read_time(vocabulary, @tokens, vocabulary.skip_all(:hedge, @tokens, start))
  time?.end == @tokens.size
}

// Returns true for "Icing", "For the icing", "Make the icing:" or "Dry ingredients".
pub fn Line.is_subheading(self, vocabulary: Vocabulary) -> Bool {
  if @marker is :heading { return true }
  if not @is_short_phrase() or @tokens.any(token => token.kind is :numeral) { return false }
  if @begins_with(vocabulary, :action) { return @tokens[0].key == "make" and @text.ends_with(":") }
  if @text.ends_with(":") { return true }

  @marker is :plain and match @tokens.map(token => token.key[..]) {
    ["for", "the", _] | ["for", "the", _, _] => true
    [_, _] => vocabulary.has(:list_heading, @tokens, 1)
    [_] => @begins_with(vocabulary, :product)
    else => false
  }
}

pub fn Line.is_instruction(self, vocabulary: Vocabulary) -> Bool {
  is_sentence = ends_sentence(@text)
  is_paragraph = is_sentence and @follows_gap and @tokens.size > longest_heading
  if is_paragraph and @marker is :plain and @tokens[0].kind is :word { return true }
  if read_time(vocabulary, @tokens, 0) is some(time) {
    if key_at(@tokens, time.end) is "before" | "ahead" | "in" | "later" | "after" { return true }
  }

  if read_count(vocabulary, @tokens, 0) is not none { return false }
  if @marker is :number and is_sentence { return true }
  if @begins_with(vocabulary, :action) and key_at(@tokens, 1) is "a" | "the" { return true }
  if parse_line(vocabulary, @text)[0].is_just_food() { return false }

  @begins_with(vocabulary, :action)
    or @begins_with(vocabulary, :connector)
    or (@marker is not :bullet and @tokens.size > 4 and is_sentence)
}

pub fn Line.is_title(self, vocabulary: Vocabulary, gap: Gap) -> Bool {
  if @part_heading(vocabulary) is not none or @is_fact(vocabulary) or @is_timing(vocabulary) {
    return false
  }

  if @marker is not :plain { return @marker is :heading }
  if @tokens[0].key == "for" or (ends_sentence(@text) and @is_instruction(vocabulary)) {
    return false
  }

  // The list may begin with "2" above "eggs", or "20 g" above "butter".
  ingredient = parse_line(vocabulary, @text)[0]
  is_counted = not @counts.is_empty() and (ingredient.is_just_food() or not is_capitalized(@text))
  if gap is not :list_heading and (is_counted or is_lone_amount(vocabulary, @tokens)) {
    return false
  }

  // "3 bean chilli" and "5 minute cake" are titles, and "3 eggs" isn't.
  quantity = ingredient.quantity else return true
  if vocabulary.seconds.find(@tokens, 1) is not none { return true }
  if gap is :list_heading and ingredient.has_note_first { return true }  // "Ham, baked - 2 ways"
  quantity.measure.unit.is_item()
    and not ingredient.is_just_food()
    and (gap is not :nothing or @tokens[0].kind is :word)
}

// Returns true if the break before this line is only where a long line was wrapped.
pub fn Line.continues(self, vocabulary: Vocabulary, before: Line) -> Bool {
  if @follows_gap or @marker is not :plain { return false }
  if ends_sentence(before.text) {
    is_number = @tokens[0].kind is :numeral and key_at(@tokens, 1) == "."
    return is_number and before.is_cut_short(vocabulary)
  }

  last = before.tokens.size - 1
  is_unfinished = before.tokens[last].kind is not :word
    or vocabulary.has(:article, before.tokens, last)
    or before.tokens[last].key is "a" | "and" | "of" | "then" | "with" | "to" | "for" | "until"

  if is_unfinished { return true }
  not is_capitalized(@text)
    and (before.text.size >= narrowest_wrap or not @begins_with(vocabulary, :action))
}
