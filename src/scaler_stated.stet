// Gives the amounts that a step states again, for "(now …)". With --round, one that's also in a "+"
// line has to have that line's number, which may not be the nearest.
part of scaler

// A step's additions, by their unscaled amounts and units, as in "125 g". The key is the printed
// text because the rule is about what the cook sees: two amounts that read the same still do once
// they're rounded.
pub type Additions = Map<Text, Addition>

// `readings` are one step's. They only matter with --round.
pub fn Scaler.additions(self, readings: [Reading]) -> Additions {
  if @rounded is none { return Map() }
  additions = readings.flat_map(reading => reading.added)
  Map.of_pairs(additions.filter_map(addition => (try @measure_of(addition)?.text(), addition)))
}

fn Scaler.measure_of(self, addition: Addition) -> Measure? {
  unit = try @catalog.ingredients[addition.id].quantity?.measure.unit
  Measure { amount: try addition.amount, unit }
}

// `readings` and `additions` are its step's.
pub fn Scaler.restate(self, stated: Stated, readings: [Reading], additions: Additions) -> Text {
  @round_stated(stated, readings, additions)?.text() else stated.quantity.text(@factor)
}

// Returns none if it stays exact.
fn Scaler.round_stated(
  self,
  stated: Stated,
  readings: [Reading],
  additions: Additions,
) -> Quantity? {
  factor = try @factor
  quantity = stated.quantity
  if @rounded is none or not quantity.measure.unit.is_g_or_ml() { return none }
  if @addition_for(stated, readings, additions) is some(addition) {
    return rounded_to(quantity, factor, (try @rounded_for(addition.id)).taken[addition.draw])
  }

  if stated.owner is some(owner)
      and readings[owner].ingredient() is some(id)
      and @catalog.ingredients[id].quantity?.measure.unit is some(unit)
      and unit.is_g_or_ml() {
    rounded = try @rounded_for(id)

    // What's reserved is what a later step adds, or what's unused.
    same = rounded.by_unscaled.get(quantity.measure.amount)
    if unit == quantity.measure.unit and same is some(amount) {
      return rounded_to(quantity, factor, amount)
    }
  }

  round_quantity(quantity, factor)
}

// Finds what its step adds that's just as much. An amount with no name, as in "add the rest of the
// flour, about 125 g", is likeliest to be of the mention before it.
fn Scaler.addition_for(
  self,
  stated: Stated,
  readings: [Reading],
  additions: Additions,
) -> Addition? {
  measure = stated.quantity.measure
  before = readings.partition_point(reading => reading.mention.end <= stated.end) - 1
  if readings.get(stated.owner else before) is some(reading) {
    own = reading.added.first_where(addition => @measure_of(addition) == measure)
    if own is some(addition) { return addition }
  }

  addition = try additions.get(measure.text())
  if stated.owner is some(owner) and readings[owner].ingredient() != addition.id { return none }
  addition
}
