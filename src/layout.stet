// Sorts the lines of a paste into recipes, and each recipe into its title, ingredient list,
// instructions and notes. It follows headings where there are any, and otherwise goes by how each
// line reads.
import ./catalog { Catalog }
import ./ingredient { Ingredient, parse_line }
import ./line { Gap, Line, Part, read_lines }
import ./lone_amounts { AmountAbove, is_lone_amount, is_under_amount, join_amounts }
import ./stops { is_unit_stop, unit_ends_sentence }
import ./tokens { is_capitalized, tokenize }
import ./vocabulary { Vocabulary }

// `heading` is the one that the text is under, such as "For the icing".
pub data Passage {
  heading: Text?,
  text: Text,
  is_first: Bool = false,  // It's the first of the method's under that heading.
}

pub data Draft {
  title: Text? = none,
  list: List<Passage> = [],    // one for each line
  method: List<Passage> = [],  // one for each paragraph
  notes: List<Text> = [],
}

pub fn Draft.catalog(self, vocabulary: Vocabulary) -> Catalog {
  Catalog.new(vocabulary, @title, @list.flat_map(line => {
    parse_line(vocabulary, line.text).map(parsed => Ingredient { ..parsed, section: line.heading })
  }))
}

// Leaves out any recipe that has neither ingredients nor instructions.
pub fn split_recipes(vocabulary: Vocabulary, text: Str) -> List<Draft> {
  lines = read_lines(vocabulary, text)
  var drafts = List<Draft>(), start = 0, has_list = false, method_start: Size? = none
  for at, line in lines {
    part = line.part_heading(vocabulary)?.0
    if part == :list and method_start is some(earliest) {
      cut = earliest + title_position(vocabulary, lines[earliest..at])
      drafts.push(sort_lines(vocabulary, lines[start..cut]))
      start = cut
      method_start = none
    } else if has_list and method_start is none and not line.is_subheading(vocabulary) {
      if part == :method or line.is_instruction(vocabulary) { method_start = at + 1 }
    }

    has_list = has_list or part == :list
  }

  drafts.push(sort_lines(vocabulary, lines[start..]))
  drafts.filter(draft => not draft.list.is_empty() or not draft.method.is_empty())
}

// Finds the next recipe's title among the lines before its ingredients, or else returns their end.
fn title_position(vocabulary: Vocabulary, lines: [Line]) -> Size {
  lines.find_last_where(line => {
    is_long_title = line.is_phrase() and (line.marker is :heading or is_headline(line.text))
    (line.marker is :heading or line.follows_gap)
      and (line.is_short_phrase() or is_long_title)
      and line.is_title(vocabulary, :list_heading)
  }) else lines.size
}

// Returns true if most of its words begin with a capital.
fn is_headline(text: Str) -> Bool {
  text.words().filter(is_capitalized).size * 2 > text.words().count()
}

fn sort_lines(vocabulary: Vocabulary, lines: [Line]) -> Draft {
  list_heading = lines.find_where(line => line.part_heading(vocabulary)?.0 == :list)
  var sorter = Sorter {
    vocabulary,
    list_heading,
    last_listed: lines.find_last_where(line => line.is_plainly_listed() and not line.follows_gap)
      else 0,
    method_heading: lines.find_where(line => line.part_heading(vocabulary)?.0 == :method),
    first_listed: lines.find_where(line => line.is_plainly_listed()) else 0,
  }

  gap: Gap = if list_heading is not none {
    :list_heading
  } else if lines.get(1)?.follows_gap != false {
    :blank_line
  } else {
    :nothing
  }

  for at, line in lines {
    if at == 0 and line.is_title(vocabulary, gap) {
      sorter.draft.title = line.text
    } else {
      sorter.add(at, line)
    }
  }

  sorter.set_heading(none)
  sorter.draft
}

type Sorter {
  vocabulary: read Vocabulary,

  // These are positions among the recipe's lines.
  list_heading: Size?,
  method_heading: Size?,
  first_listed: Size,
  last_listed: Size,

  draft: Draft = Draft {},
  part: Part = :front,
  heading: Text? = none,
  is_heading_used: Bool = false,
  waiting: List<AmountAbove> = [],  // a line of the list that's held back, until its name comes
  last_instruction: Line? = none,
  last_step: Int? = none,    // the latest number, unless that was outside the method
  catalog: Catalog? = none,  // It's only made if a line of the method ends with a unit's full stop.
}

fn Sorter.add(edit self, at: Size, line: Line) {
  (part, rest) = line.part_heading(@vocabulary) else return @add_content(at, line)

  // "Tip: …" in the middle of the method is just one note.
  if part is :notes and rest is not none { return @draft.notes.push(line.text) }
  @part = part
  @set_heading(none)
  if rest is some(content) { @add_content(at, content) }
}

fn Sorter.add_content(edit self, at: Size, line: Line) {
  // "…so that it" and "serves 4 people." are one sentence.
  is_wrapped = @last_instruction is some(before)
    and before.is_cut_short(@vocabulary)
    and line.continues(@vocabulary, before)
  if is_wrapped and not is_capitalized(line.text) and not line.text.ends_with(":") {
    return @add_instruction(line)
  }

  // The steps may go on after a tip.
  if line.number is some(number) {
    if @part is :notes and @last_step == number - 1 { @part = :method }
    @last_step = none
  }

  if @part is :notes or line.is_fact(@vocabulary) or @is_introduction(at, line) {
    return @draft.notes.push(line.text)
  }

  if @part is :front { @part = :list }

  // "Oil spray" reads like an instruction, but there's more of the list after it.
  is_method_later = (@method_heading is some(later) and later > at)
    or (at < @last_listed and line.is_short_phrase() and not line.follows_gap)
  above = @waiting + line.amounts_above
  is_listed_word =
    @part is :list and line.is_one_word() and is_under_amount(above, line.text, is_method_later)

  // "Dough" would be a heading, anywhere but under "250 g".
  if line.is_subheading(@vocabulary) and not is_listed_word {
    return @set_heading(line.text.trim_end_chars(ascii_set(":* ")))
  }

  if @part is :list and not is_method_later and line.is_instruction(@vocabulary) {
    @part = :method
    if @is_heading_used { @set_heading(none) }  // The list's last heading doesn't carry over.
  }

  @is_heading_used = true
  if @part is :list { @add_listed(above, line.text) } else { @add_instruction(line) }
}

fn Sorter.add_listed(edit self, above: [AmountAbove], line: Str) {
  (text, unjoined) = join_amounts(@vocabulary, above, line)
  if unjoined is some(amount) { @push_listed(amount) }
  @waiting.clear()
  if is_lone_amount(@vocabulary, tokenize(text)) {
    @waiting.push(AmountAbove { text, may_be_marker: false })
  } else {
    @push_listed(text)
  }
}

fn Sorter.push_listed(edit self, take text: Text) {
  @draft.list.push(Passage { heading: @heading, text })
}

fn Sorter.is_introduction(self, at: Size, line: Line) -> Bool {
  @part is :front
    and (@list_heading is not none
      or line.is_timing(@vocabulary)
      or (at < @first_listed
        and line.is_instruction(@vocabulary)
        and not line.is_subheading(@vocabulary)))
}

fn Sorter.add_instruction(edit self, line: Line) {
  if @last_instruction is some(before)
      and (line.continues(@vocabulary, before) or @is_wrapped_at_unit(before, line)) {
    @draft.method[@draft.method.size - 1].text.add(" {line.text}")
  } else {
    is_first = @last_instruction is none
    @draft.method.push(Passage { heading: @heading, text: line.text, is_first })
  }

  @last_instruction = line
  @last_step = line.number else @last_step
}

// Returns true for "Heat 2 Tbsp." with "oil in a pan" on the next line.
fn Sorter.is_wrapped_at_unit(edit self, before: Line, line: Line) -> Bool {
  stop = before.tokens.size - 1
  if before.tokens[stop].key != "." or line.follows_gap or line.marker is not :plain {
    return false
  }

  text = "{before.text} {line.text}"
  tokens = tokenize(text)
  if not is_unit_stop(@vocabulary, text, tokens, stop) { return false }

  if @catalog is none { @catalog = @draft.catalog(@vocabulary) }
  catalog = @catalog else panic("it's just been made")
  has_capitals = is_capitalized(@draft.method[@draft.method.size - 1].text)
  unit_ends_sentence(@vocabulary, catalog, text, tokens, stop, has_capitals) == false
}

// A heading with nothing under it becomes a note, so that its words aren't lost.
fn Sorter.set_heading(edit self, take heading: Text?) {
  // A lone amount doesn't pass a heading.
  for amount in replace(edit @waiting, []) { @push_listed(amount.text) }
  if replace(edit @heading, heading) is some(last) and not @is_heading_used {
    @draft.notes.push(last)
  }

  @is_heading_used = false
  @last_instruction = none
}
