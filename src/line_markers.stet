// Cuts a paste into lines, and takes off their bullets and step numbers. What looks like one may
// only be the end of a sentence that was wrapped.
part of line

// In numbered lines. No step is wrapped at a number more often than this.
const longest_lookahead = 8

// A line of the paste, even a blank one. `rest` is what follows its marker.
data RawLine { whole: Str, marker: Marker, rest: Str, number: Int? = none }

// A line that begins like a numbered step. It's doubtful if it may only end the line before.
data Numbered { at: Size, number: Int, is_doubtful: Bool }

// What's come since the last line that had words, and is waiting for the next.
data Pending { has_gap: Bool = false, number: Int? = none, amounts: List<AmountAbove> = [] }

type PasteReader {
  vocabulary: read Vocabulary,
  numbered: List<Numbered>,
  lines: List<Line> = [],
  pending: Pending = Pending { has_gap: true },
  next_number: Int = 1,  // the one that the next step should have
}

// Leaves out blank lines, and rules such as -----.
pub fn read_lines(vocabulary: Vocabulary, text: Str) -> List<Line> {
  plain_text = text.trim_prefix("\u{feff}").replace("\r\n", "\n").replace("\r", "\n")
  raws = plain_text.lines().map(whole => raw_line(vocabulary, unicode.trim(whole)))
  var reader = PasteReader { vocabulary, numbered: find_numbered(vocabulary, raws) }
  for at, raw in raws {
    reader.add(if reader.is_wrapped(at, raw) { raw.unmarked() } else { raw })
  }

  reader.lines
}

fn raw_line(vocabulary: Vocabulary, whole: Str) -> RawLine {
  (marker, rest) = strip_marker(vocabulary, whole)
  if marker is not :number { return RawLine { whole, marker, rest } }
  RawLine { whole, marker, rest, number: leading_number(whole).map(number => Int(number)) }
}

fn RawLine.unmarked(self) -> RawLine { RawLine { whole: @whole, marker: :plain, rest: @whole } }

fn find_numbered(vocabulary: Vocabulary, raws: [RawLine]) -> List<Numbered> {
  var numbered = List<Numbered>()
  for at, raw in raws {
    number = raw.number else continue
    text = raws.get(at - 1)?.whole else ""
    before = Line { marker: :plain, text, tokens: tokenize(text), follows_gap: false }
    is_doubtful = not before.tokens.is_empty() and before.runs_into(vocabulary, :number, raw.whole)
    numbered.push(Numbered { at, number, is_doubtful })
  }

  numbered
}

// Returns true if this line's marker is really a part of the sentence above it.
fn PasteReader.is_wrapped(self, at: Size, raw: RawLine) -> Bool {
  if @pending.has_gap { return false }
  before = @lines[@lines.size - 1]
  if not before.runs_into(@vocabulary, raw.marker, raw.whole) { return false }
  ahead = @numbered[@numbered.partition_point(line => line.at < at)..]
  raw.number is none or not before.is_before_step(@vocabulary, ahead, @next_number)
}

fn PasteReader.add(edit self, raw: RawLine) {
  if raw.number is some(number) {
    @pending.number = number
    @next_number = number + 1
  }

  if raw.marker is :number and bare_number(raw.whole.trim_suffix(raw.rest)) is some(count) {
    @pending.amounts.push(AmountAbove { text: count, may_be_marker: true })
  }

  var tokens = tokenize(raw.rest)
  if raw.rest.has(':') { join_clocks(@vocabulary, edit tokens) }
  if tokens.all(token => token.kind is :symbol) {
    @pending.has_gap = true
    return
  }

  Pending { has_gap, number, amounts } = replace(edit @pending, Pending {})
  @lines.push(Line {
    marker: raw.marker,
    text: raw.rest,
    tokens,
    follows_gap: has_gap,
    number,
    amounts_above: amounts,
  })
}

// Returns the number of a marker such as "2" or "- 2", and none for "2.", "Step 2" or "## 2".
fn bare_number(marker: Str) -> Text? {
  tokens = tokenize(marker)
  is_bare = tokens.last()?.kind == :numeral and not tokens.any(token => token.key is "step" | "#")
  if is_bare { wording(marker, tokens.last_items(1)) } else { none }
}

// This line seems to be cut short, and `ahead` begins with the number on the next. Returns true if
// that's a step's number all the same.
fn Line.is_before_step(self, vocabulary: Vocabulary, ahead: [Numbered], next_number: Int) -> Bool {
  // The steps go on without it.
  sure = ahead[1..].first_items(longest_lookahead).first_where(line => not line.is_doubtful)?.number
  if next_number > 1 and sure == next_number { return false }
  if ahead[0].number != 1 { return ahead[0].number == next_number }

  // It begins the steps, they're all numbered 1, or this line is the end of the list.
  ahead.get(1)?.number == 2
    or next_number == 2
    or @marker is :bullet
    or (read_count(vocabulary, @tokens, 0) is not none and @is_one_sentence(vocabulary))
}

// It's read as a line of the list, so "3 Tbsp. Dijon mustard" is one.
fn Line.is_one_sentence(self, vocabulary: Vocabulary) -> Bool {
  catalog = Catalog.new(vocabulary, none, parse_line(vocabulary, @text))
  split_sentences(vocabulary, catalog, @text).size == 1
}

fn leading_number(line: Str) -> u16? {
  u16.of(try tokenize(line).first_where(token => token.kind is :numeral)?.key.to_int())
}

// Returns true if what looks like the next line's marker is part of this line's sentence, as after
// "heat the oven to" in "180. Then wait", "freeze it at" in "-18C", or "for 2" in "- 3 hours".
fn Line.runs_into(self, vocabulary: Vocabulary, marker: Marker, next: Str) -> Bool {
  if marker is :number {
    return @is_cut_short(vocabulary) and not is_capitalized(next)
  }

  if marker is not :bullet or @marker is :bullet or not @is_cut_short(vocabulary) { return false }
  after = next.strip_prefix("-") else next.strip_prefix("–") else return false
  if @dangles(vocabulary) { return after.get(0)?.is_digit() == true }
  @tokens.last()?.kind == :numeral
    and after.trim().get(0)?.is_digit() == true
    and not (@is_fact(vocabulary) and is_capitalized(@text))
}

fn strip_marker(vocabulary: Vocabulary, line: Str) -> (Marker, Str) {
  starts_bold = line.starts_with("**")
  (bullet, after) =
    unicode.split_prefix_where(line, c => not starts_bold and (c == '#' or is_bullet(c)))

  text = unicode.trim(
    ["[ ]", "[x]"].filter_map(box => unicode.trim(after).strip_prefix(box)).first() else after
  )
  if strip_step_number(vocabulary, text) is some(rest) { return (:number, rest) }

  is_bold = starts_bold and line.count("**") == 2 and line.trim_suffix(":").ends_with("**")
  if (is_bold or bullet.starts_with("#")) and not has_final_stop(text) {
    return (:heading, text.trim_chars(ascii_set("#* ")))
  }

  (if bullet.is_empty() { :plain } else { :bullet }, text)
}

// The ranges are arrows, shapes, ticks and a word processor's own symbols.
fn is_bullet(c: Char) -> Bool {
  c is '-' | '*' | '•' | '·' | '–' | '‣' | '⁃' | '☐'..='☒' | '\u{fe0f}'
    or c is '←'..='⇿' | '■'..='◿' | '✓'..='✘' | '❖' | '➔'..='➾' | '\u{f000}'..='\u{f0ff}'
}

// Strips "1.", "1)", "Step 1", a number by itself, or the 1 of "1 Heat the oil."
fn strip_step_number(vocabulary: Vocabulary, text: Str) -> Str? {
  tokens = tokenize(text)
  at = skip_any(tokens, 0, ["step"])
  if tokens.get(at)?.kind != :numeral { return none }

  end = skip_any(tokens, at + 1, [".", ")", ":"])
  rest = unicode.trim(text[tokens[end - 1].end..].trim_start_chars(ascii_set("* -")))

  // "10:30" and "Step 1 can be done ahead" are sentences.
  is_joined = key_at(tokens, at + 1) == ":" and text.get(tokens[at + 1].end)?.is_digit() == true
  is_subject = at == 1
    and end == 2
    and is_word_at(tokens, end)
    and not is_capitalized(rest)
    and not vocabulary.has(:action, tokens, end)
  if is_joined or is_subject { return none }

  is_instruction =
    vocabulary.has(:action, tokens, end) and is_capitalized(rest) and has_final_stop(rest)
  if end > 1 or rest.is_empty() or is_instruction { rest } else { none }
}
