// Reads what a step keeps back, as in "the cheese, reserving 20 g" or "all the basil but a little".
part of scanner

// `target` is named just before `at`. Returns the position after what's kept back.
fn Scanner.read_kept_back(self, at: Size, target: Target, edit lead: Lead) -> Size {
  if lead.portion is not :plain { return at }
  (portion, end) = @keeping_at(at, target, lead) else return at
  if @is_next_action(at) and @is_cooked(lead, @cue_for(lead, at)) { return at }
  lead.portion = portion
  lead.keeping = :after_name(@stretch(at, end))
  end
}

// The text from the end of the token before `at`, up to `end`.
fn Scanner.stretch(self, at: Size, end: Size) -> Stretch {
  Stretch { start: @tokens[at - 1].end, end: @tokens[end - 1].end }
}

// Finds the end of "stir the cheese into the sauce, reserving 20 g", once the sentence has been
// read. Whether that's cheese depends on the later steps.
fn Scanner.find_late_keeping(self) -> LateKeeping? {
  first =
    try @mentions.find_where(mention => mention.target is not :something_else | :unnamed | :rest(_))
  subject = @mentions[first]
  is_used = subject.cue is :adding | :combining | :preparing | :neutral
  if not is_used or subject.target is not :listed(_) or not subject.lead.asks_for_all() {
    return none
  }

  // In "the remaining ham and cheese", it mustn't matter which comes first.
  name_end = @tokens.partition_point(token => token.end <= subject.end)
  has_next =
    key_at(@tokens, name_end) is "," | "and" and @skip_keeping(name_end, subject.lead) is none
  if subject.lead.is_rest and (subject.lead.is_inherited or has_next) { return none }

  for at in name_end..@tokens.size {
    if subject.is_cooked and @ends_cooking(at) { return none }
    if @begins_clause(at) { continue }  // "and reserve 20 g" comes afterwards.
    (portion, end) = @keeping_at(at, subject.target, subject.lead) else continue
    return LateKeeping { subject: first, portion, words: @stretch(at, end) }
  }

  none
}

// What's reserved after "until soft", "for 5 minutes" or another verb has been cooked by then.
fn Scanner.ends_cooking(self, at: Size) -> Bool {
  @is_next_action(at)
    or @is_action(at)
    or @vocabulary.has(:watch, @tokens, at)
    or @vocabulary.seconds.find(@tokens, at) is not none
}

// Returns true for the comma in "fry the onions, set aside half", where the frying comes first.
fn Scanner.is_next_action(self, at: Size) -> Bool {
  key_at(@tokens, at) == ","
    and @vocabulary.has(:reserve, @tokens, at + 1)
    and not key_at(@tokens, at + 1).ends_with("ing")
}

// Reads ", reserving 20 g". Returns the portion that still goes in, and where those words end.
fn Scanner.keeping_at(self, at: Size, target: Target, lead: Lead) -> (Portion, Size)? {
  start = try @skip_keeping(at, lead)
  (kept, amount_end) = try @kept_amount(start)
  end = try @skip_kept_food(amount_end, target)
  if @vocabulary.has(:repeat, @tokens, end) { return none }  // "but 1 at a time"
  if end == amount_end and @is_of_something_else(kept, lead, start, end) { return none }

  portion: Portion = match kept {
    :measured(quantity) => :all_but(quantity)
    :share(share) => {
      used = Fraction.of(1).minus(share) else panic("a share is less than 1")
      if lead.is_rest { :share_of_rest(used) } else { :share(used) }
    }
    else => :vague
  }

  (portion, end)
}

// Skips ", reserving" or "except for".
fn Scanner.skip_keeping(self, at: Size, lead: Lead) -> Size? {
  verb = skip_any(@tokens, at, [",", "("])
  if @vocabulary.skip(:reserve, @tokens, verb) is some(end) { return end }

  // "But" only makes an exception to "all".
  is_aside = key_at(@tokens, verb) is "but" | "no" | "not" and @tokens[lead.start].key != "all"
  if is_aside { none } else { @vocabulary.skip(:hold, @tokens, verb) }
}

// Reads "20 g", "half", "2", "a spoonful" or "a few sprigs".
fn Scanner.kept_amount(self, at: Size) -> (Portion, Size)? {
  if @vocabulary.skip(:vague, @tokens, at) is some(end) {
    unit = read_unit(@vocabulary, @tokens, end)?.end
    return (:vague, unit else if is_amount_word(@vocabulary, @tokens, end) { end + 1 } else { end })
  }

  quantity = try read_quantity(@vocabulary, @tokens, at)
  if is_amount_word(@vocabulary, @tokens, quantity.end) { return (:vague, quantity.end + 1) }
  portion = read_lead(@vocabulary, @tokens[..quantity.end], at).portion
  (if portion is :one { :measured(quantity) } else { portion }, quantity.end)
}

// The amount is from `start` to `end`, and doesn't say what it's of. Returns true for the gap in
// "leaving 2 cm between them", and for the water in "drain the pasta, reserving a cup".
fn Scanner.is_of_something_else(self, kept: Portion, lead: Lead, start: Size, end: Size) -> Bool {
  unit = if kept is :measured(quantity) { quantity.measure.unit } else { none }
  is_count = unit?.is_item() == true
  is_gap = unit?.is_length() == true
    or (is_count
      and key_at(@tokens, start - 1) == "leaving"
      and key_at(@tokens, end) is "in" | "around" | "at" | "between")
  is_liquid =
    key_at(@tokens, lead.start - 1) is "drain" | "strain" and kept is not :share(_) and not is_count
  is_gap or is_liquid
}

// Skips any "of it" or "of the cheese", and "back". Returns none if it may be of something else.
fn Scanner.skip_kept_food(self, at: Size, target: Target) -> Size? {
  next = @vocabulary.skip_all(:article, @tokens, skip_any(@tokens, at, ["of"]))
  named = if @name_at(next) is some(name) and name.meaning == target { name.end } else { at }
  end = bare_end(@vocabulary, @tokens, named) else named
  if key_at(@tokens, end) is "back" | "aside" {
    end + 1
  } else {
    bare_end(@vocabulary, @tokens, named)
  }
}
