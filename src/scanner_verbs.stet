// Follows a sentence's verbs, some of which are foods too, as in "butter a tin".
part of scanner

// Keeps what the mentions after this word need to know of it.
fn Scanner.note_verb(edit self, at: Size) {
  if @says_to_marinate(at) { @last_marinade = @step }
  if @tokens[at].key == "with" { @last_with = at }
  if is_verb(@vocabulary, @tokens, at) {
    @verb = at
    @read_cooking_verb(at)
  }
}

// "Without marinating" doesn't.
fn Scanner.says_to_marinate(self, at: Size) -> Bool {
  @vocabulary.has(:marinate, @tokens, at)
    and (at == 0 or not @vocabulary.has(:hold, @tokens, at - 1))
}

// Returns none if the name isn't a verb here. "Butter the bread" takes butter, but "cream the
// sugar" takes no cream.
fn Scanner.read_name_as_verb(edit self, at: Size, name: Found<Target>) -> Size? {
  is_greasing = @is_greasing_verb(at, name.end)
  if not is_greasing and not @is_name_a_verb(at, name.end) { return none }
  if is_greasing or @vocabulary.has(:coat, @tokens, at) {
    cue: Cue = if is_greasing { :greasing } else { :coating }
    @add(Lead { start: at }, cue, at, name.end, name.meaning)
  }

  @verb = at
  name.end
}

// Returns true for "butter two tins" or "then butter and line a tin".
fn Scanner.is_greasing_verb(self, at: Size, end: Size) -> Bool {
  if end > at + 1 or not @vocabulary.has(:smear, @tokens, at) { return false }
  if skip_cookware(@vocabulary, @tokens, skip_joined_verbs(@vocabulary, @tokens, end)) is none {
    return false
  }

  lead = @lead_before(at)
  if lead.is_definite or lead.portion is not :plain { return false }
  has_determiner =
    @vocabulary.has(:article, @tokens, end) or read_quantity(@vocabulary, @tokens, end) is not none
  if has_determiner or key_at(@tokens, end) == "each" { return true }

  // In "melt the chocolate and butter and line a tin", it's still the butter.
  (@begins_clause(at) or is_adverb(key_at(@tokens, at - 1)))
    and (@follows_greasing or not @is_in_list(lead))
}

// Returns true for the first word of "Cream the butter" or "then flour a board".
fn Scanner.is_name_a_verb(self, at: Size, end: Size) -> Bool {
  before = key_at(@tokens, at - 1)
  is_action = @vocabulary.has(:action, @tokens, at)
  follows_adverb = before == "now" or has_adverb_ending(before)
  if end > at + 1 or not (@begins_clause(at) or (is_action and follows_adverb)) { return false }

  next = key_at(@tokens, end)
  if next == "the" or (next == "a" and not @is_pace(end)) { return true }

  // "Mince 2 onions", or "peel them, then mince".
  has_count = read_number(@vocabulary, @tokens, end) is some(count)
    and @name_at(@vocabulary.skip_all(:descriptor, @tokens, count.end)) is not none
  is_preparing = @vocabulary.has(:prepare, @tokens, at)
    and (has_count or (before == "then" and not @follows_cooking))
  is_mixing = @vocabulary.has(:combine, @tokens, at) and @is_portion_next(end)
  is_action
    and (at == 0 or next == "together" or @name_at(end) is not none or is_preparing or is_mixing)
}

fn Scanner.begins_clause(self, at: Size) -> Bool {
  key_at(@tokens, at - 1) is "" | "," | ";" | ":" | "and" | "then" | "lightly"
}

// Returns true for "100 g butter" or "half of the soft butter".
fn Scanner.is_portion_next(self, at: Size) -> Bool {
  amount_end = read_quantity(@vocabulary, @tokens, at)?.end else at
  start = @vocabulary.skip_all(:article, @tokens, skip_any(@tokens, amount_end, ["of"]))
  key_at(@tokens, at) != "of"
    and @name_at(@vocabulary.skip_all(:descriptor, @tokens, start)) is not none
}

// Returns true for what follows the name in "and eggs a little" or "and sugar a spoonful at a
// time".
fn Scanner.is_pace(self, at: Size) -> Bool {
  if @vocabulary.has(:vague, @tokens, at) { return true }
  var end = at + 1
  while end < at + longest_unknown_name and not @vocabulary.has(:connector, @tokens, end) {
    end += 1
  }

  key_at(@tokens, end) == "at" and @vocabulary.has(:repeat, @tokens, end)
}

// Returns true if the latest verb mixes, and no ingredient has been named since.
fn Scanner.begins_mixture(self) -> Bool {
  verb = @verb else return false
  last = @mentions.last_where(mention => mention.target is not :something_else)
  if not @vocabulary.has(:combine, @tokens, verb)
      or (last is some(named) and named.lead.start > verb) {
    return false
  }

  // "Fold in gently" adds, though "mix in a bowl" doesn't.
  is_adding = @vocabulary.skip(:add, @tokens, verb) is some(end)
    and skip_cookware(@vocabulary, @tokens, end) is none
  is_noun = not @begins_action(verb) and key_at(@tokens, verb + 1) is "," | "and" | "with"
  not is_adding and not is_noun
}

// Sets each mention's `is_lifted` and `lifts`, counting on from `earlier`, and returns the count
// after this step.
fn Scanner.count_lifts(edit self, earlier: Size) -> Size {
  named = @mentions.filter(mention => mention.is_of_list())
  lead_starts = Set.of(named.map(mention => mention.lead.start))
  name_ends = Set.of(named.map(mention => mention.end))

  var starts = List<Size>(), has_object = false
  for at, token in @tokens {
    next = @vocabulary.skip(:lift, @tokens, at) else continue

    // "Set the ham aside", or "remove the ham and set aside".
    ends_verb = token.key is "aside" | "back"
      and (has_object or (at > 0 and name_ends.has(@tokens[at - 1].end)))
    if ends_verb or lead_starts.has(skip_any(@tokens, next, ["out", "off"])) {
      has_object = true
    } else {
      starts.push(token.start)
    }
  }

  for edit mention in @mentions {
    mention.context.is_lifted = has_object and mention.cue is not :adding
    mention.context.lifts = earlier + starts.partition_point(start => start <= mention.end)
  }

  earlier + starts.size
}
