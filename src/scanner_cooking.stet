// Works out which mentions a verb such as "fry" acts on, and which portions are set aside.
part of scanner

// How a verb refers to what was named before it: "fry them", or "fry until soft".
type Reference = pronoun | implied

fn Scanner.read_cooking_verb(edit self, at: Size) {
  var end = @vocabulary.skip(:cook, @tokens, at) else return

  // "The grill" is no verb, but "bring to the boil" is as good as one.
  is_noun = at > 0 and @vocabulary.has(:article, @tokens, at - 1)
  if is_noun and key_at(@tokens, at - 2) != "to" { return }

  // "Boil and drain the pasta."
  if key_at(@tokens, end) == "and" and is_verb(@vocabulary, @tokens, end + 1) { end += 2 }
  @cooks_from = end
  reference = @reference_at(end) else return
  if at == @floor and edit @mentions.last() is some(subject) {
    subject.is_cooked = true  // "While the onions fry."
  } else if not @begins_action(at) {
    return
  } else if @mentions.is_empty() {
    @cooks_last_step = reference
  } else {
    // In "grate the cheese, add the onions and fry", it goes back no further than the onions.
    first = @mentions.find_last_where(mention => mention.is_cooked or mention.cue is :adding) else 0
    for edit mention in @mentions[first..] { mention.is_cooked = true }
  }

  @follows_cooking = true
}

// Returns none if the verb that ends at `at` has an object of its own.
fn Scanner.reference_at(self, at: Size) -> Reference? {
  key = key_at(@tokens, at)
  if key is "it" | "them" { return :pronoun }
  if read_range(@vocabulary, @tokens, at) is some(number) {
    return if @vocabulary.seconds.find(@tokens, number.end) is none { none } else { :implied }
  }

  is_over = not is_word_at(@tokens, at) or @vocabulary.has(:connector, @tokens, at)
  if is_over or has_adverb_ending(key) { :implied } else { none }
}

// Returns false for the "brown" of "until golden brown".
fn Scanner.begins_action(self, at: Size) -> Bool {
  before = key_at(@tokens, at - 1)
  @begins_clause(at)
    or is_adverb(before)
    or is_verb(@vocabulary, @tokens, at - 1)
    or before is "to" | "it" | "them"
    or key_at(@tokens, at - 2) == "to"
}

// It's true of all three in "fry the onions and garlic in the oil", but not of the cheese in "fry
// the onions and shred the cheese".
fn Scanner.is_cooked(self, lead: Lead, cue: Cue) -> Bool {
  start = @cooks_from else return false
  lead.start == start
    or @is_in_list(lead)
    or (cue is :neutral
      and key_at(@tokens, lead.start - 1) is "," | "and" | "then" | "in" | "with" | "off")
}

// Marks what "Fry until soft" cooks, which is what the step before it named. If the pan already has
// something in it, it takes "fry them" to reach what that step only prepared.
fn cook_last_step(edit mentions: [Mention], step: Size, reference: Reference, is_pan_empty: Bool) {
  first = mentions.partition_point(mention => mention.step + 1 < step)
  for edit mention in mentions[first..] {
    if mention.cue is not :preparing or reference is :pronoun or is_pan_empty {
      mention.is_cooked = true
    }
  }
}

// The mention goes on to `end`.
fn Scanner.is_set_aside(self, lead: Lead, end: Size) -> Bool {
  if @is_in_list(lead) { return @mentions[@mentions.size - 1].is_set_aside }
  sets_aside(@vocabulary, @tokens, lead.start, @list_end(end))
}

// Reads the end of "set half aside" or "reserve some of them", after something has been cooked.
fn Scanner.bare_aside(self, at: Size) -> (Portion, Size)? {
  if not @follows_cooking or at == 0 { return none }
  if @verb != at - 1 and not @vocabulary.has(:reserve, @tokens, at - 1) { return none }
  amount_end =
    try (@vocabulary.skip(:vague, @tokens, at) else read_number(@vocabulary, @tokens, at)?.end)
  portion = read_lead(@vocabulary, @tokens[..amount_end], at).portion
  end = if key_at(@tokens, amount_end) == "aside" {
    amount_end
  } else {
    try bare_end(@vocabulary, @tokens, amount_end)
  }

  is_aside = portion is :share(_) | :vague and sets_aside(@vocabulary, @tokens, at, end)
  if is_aside { (portion, end) } else { none }
}
