// Reads what a step keeps back, as in "the cheese, reserving 20 g" or "all the basil but a little".
part of mentions

// `target` is named just before `at`. Returns the position after what's kept back.
fn Scanner.read_kept_back(self, at: Size, target: Target, edit lead: Lead) -> Size {
  if lead.portion is not :plain { return at }
  start = @skip_keeping(at, lead) else return at
  (kept, amount_end) = @kept_amount(start) else return at
  end = @kept_end(amount_end, target) else return at
  if @vocabulary.has(:repeat, @tokens, end) { return at }  // "but 1 at a time"
  if end == amount_end and @is_of_something_else(kept, lead, start, end) { return at }

  lead.portion = match kept {
    :measured(quantity) => :all_but(quantity)
    :share(share) => :share(Fraction.of(1).minus(share) else panic("a share is less than 1"))
    else => :vague
  }

  end
}

// Skips ", reserving" or "except for".
fn Scanner.skip_keeping(self, at: Size, lead: Lead) -> Size? {
  verb = skip_any(@tokens, at, [",", "("])
  if @vocabulary.skip(:reserve, @tokens, verb) is some(end) {
    // In "fry the onions, set aside half", the frying comes first.
    is_next_action = key_at(@tokens, at) == "," and not key_at(@tokens, verb).ends_with("ing")
    return if is_next_action and @is_cooked(lead, @cue_for(lead, at)) { none } else { end }
  }

  // "But" only makes an exception to "all".
  is_aside = key_at(@tokens, verb) is "but" | "no" | "not" and @tokens[lead.start].key != "all"
  if is_aside { none } else { @vocabulary.skip(:hold, @tokens, verb) }
}

// Reads "20 g", "half", "2", "a spoonful" or "a few sprigs".
fn Scanner.kept_amount(self, at: Size) -> (Portion, Size)? {
  if @vocabulary.skip(:vague, @tokens, at) is some(end) {
    unit = read_unit(@vocabulary, @tokens, end)?.end
    return (:vague, unit else if is_amount_word(@vocabulary, @tokens, end) { end + 1 } else { end })
  }

  quantity = try read_quantity(@vocabulary, @tokens, at)
  if is_amount_word(@vocabulary, @tokens, quantity.end) { return (:vague, quantity.end + 1) }
  portion = read_lead(@vocabulary, @tokens[..quantity.end], at).portion
  (if portion is :one { :measured(quantity) } else { portion }, quantity.end)
}

// The amount is from `start` to `end`, and doesn't say what it's of. Returns true for the gap in
// "leaving 2 cm between them", and for the water in "drain the pasta, reserving a cup".
fn Scanner.is_of_something_else(self, kept: Portion, lead: Lead, start: Size, end: Size) -> Bool {
  unit = if kept is :measured(quantity) { quantity.measure.unit.name } else { none }
  is_gap = unit is some("cm" | "inch")
    or (unit == ""
      and key_at(@tokens, start - 1) == "leaving"
      and key_at(@tokens, end) is "in" | "around" | "at" | "between")
  is_liquid =
    key_at(@tokens, lead.start - 1) is "drain" | "strain" and kept is not :share(_) and unit != ""
  is_gap or is_liquid
}

// Skips any "of it" or "of the cheese", and "back". Returns none if it may be of something else.
fn Scanner.kept_end(self, at: Size, target: Target) -> Size? {
  next = @vocabulary.skip_all(:article, @tokens, skip_any(@tokens, at, ["of"]))
  named = if @name_at(next) is some(name) and name.meaning == target { name.end } else { at }
  end = @bare_end(named) else named
  if key_at(@tokens, end) is "back" | "aside" { end + 1 } else { @bare_end(named) }
}
