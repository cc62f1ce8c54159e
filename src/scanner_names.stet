// Reads a mention that has a food's name in it, with the words on both sides that say how much.
part of scanner

// Skips a name that's only a part of some other thing's, or is a unit.
fn Scanner.skip_other_sense(self, at: Size, name: Found<Target>) -> Size? {
  if @vocabulary.skip(:product, @tokens, at) is some(end) and end > name.end { return end }
  if @is_unit(at, name.end) or @is_source(name) { name.end } else { none }
}

// Returns true for "cloves" in "2 cloves of garlic", even if the spice is listed too.
fn Scanner.is_unit(self, at: Size, end: Size) -> Bool {
  @vocabulary.units.find(@tokens, at)?.end == end
    and @name_at(skip_any(@tokens, end, ["of"])) is not none
}

// Returns true for the listed apple of "apple cider vinegar". One that isn't listed is left to be
// flagged, since "chilli oil" may not be the oil that's on the list.
fn Scanner.is_source(self, name: Found<Target>) -> Bool {
  if name.meaning is :unlisted(_) or @tokens[name.end - 1].is_plural { return false }
  next = if @is_unknown(name.end) { name.end + 1 } else { name.end }
  end = @vocabulary.skip(:derived, @tokens, next) else return false
  @name_at(end - 1) is not none
}

// Returns where to look next.
fn Scanner.read_name(edit self, at: Size, name: Found<Target>) -> Size {
  var lead = @read_turn(at, name) else @lead_before(at)
  part_end = @read_part(name.end, edit lead.portion)
  if @skip_product(edit lead, at, part_end) is some(next) { return next }

  end = @read_bracketed_amount(part_end, edit lead.portion)
  next = @read_kept_back(end, name.meaning, edit lead)
  @inherit(edit lead)
  target = if name.meaning is :everything(all) {
    @read_everything(edit lead, at, end, all)
  } else {
    @which_pepper(lead, at, end) else name.meaning
  }

  @add(lead, @cue_for(lead, end), at, end, target)
  @floor = next
  next
}

// The name is from `at` to `end`. Skips "the flour mix", which is no mention of flour, and returns
// none for "add flour mix well".
fn Scanner.skip_product(edit self, edit lead: Lead, at: Size, end: Size) -> Size? {
  product_end = try @vocabulary.skip(:product, @tokens, end)
  @inherit(edit lead)
  if not lead.has_the() and @vocabulary.has(:action, @tokens, end) { return none }
  @pass_over(lead, at, product_end) else end
}

// Reads the rest of "lemon juice" or "2 garlic cloves", where it's the unit.
fn Scanner.read_part(self, at: Size, edit portion: Portion) -> Size {
  unit =
    @vocabulary.units.find(@tokens, at) else return @vocabulary.skip(:part, @tokens, at) else at
  if unit.meaning.dimension is not :count(_) { return at }
  if portion is :one { portion = :measured(Quantity.one_of(Unit.item(), at)) }

  if edit portion is :measured(quantity) and quantity.measure.unit.is_item() {
    quantity.measure.unit = unit.meaning
  }

  unit.end
}

// Reads the end of "the butter (50 g)".
fn Scanner.read_bracketed_amount(self, at: Size, edit portion: Portion) -> Size {
  if portion is not :plain or key_at(@tokens, at) != "(" { return at }
  quantity = read_quantity(@vocabulary, @tokens, at + 1) else return at
  if key_at(@tokens, quantity.end) != ")" { return at }
  portion = :measured(quantity)
  quantity.end + 1
}

// Sorts out "everything else", "all the ingredients" and "the secret ingredients".
fn Scanner.read_everything(
  self,
  edit lead: Lead,
  at: Size,
  end: Size,
  all: [IngredientId],
) -> Target {
  is_after_product = lead.start == at
    and at > @floor
    and @verb != at - 1
    and @vocabulary.has(:product, @tokens, at - 1)
  if is_after_product { lead.start -= 1 }
  if is_after_product or lead.is_described { return :group([]) }

  is_explicit = @tokens[lead.start..end].any(token => token.key is "all" | "else")
    or key_at(@tokens, lead.start - 1) == "all"
  if is_explicit and lead.portion is :plain { lead.portion = :share_of_rest(Fraction.of(1)) }
  :everything(copy all)
}
