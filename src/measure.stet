// Amounts with units, and the one place where a unit is converted to another.
import ./fraction { Fraction, equals, product_of }

// Things that are counted only compare with their own kind: a clove isn't some number of cans.
pub type Dimension = weight | volume | count(Text)

// `size` is in grams or millilitres, and is 1 for a count.
pub data Unit { name: Text, plural: Text, dimension: Dimension, size: Fraction }

pub data Measure { amount: Fraction, unit: Unit }

// Two measures of the same amount of one food. With a weight and a volume, it's a density.
pub data Equivalence { one: Measure, other: Measure }

// The unit of "2 eggs".
pub fn Unit.item() -> Unit {
  Unit { name: "", plural: "", dimension: :count(""), size: Fraction.of(1) }
}

pub fn Unit.is_item(self) -> Bool { @name.is_empty() }

pub fn Measure.text(self) -> Text {
  if @unit.is_item() { return @amount.mixed() }
  name = if @amount.exceeds(Fraction.of(1)) { @unit.plural } else { @unit.name }
  "{@amount.mixed()} {name}"
}

spec fn links(equivalence: Equivalence, a: Dimension, b: Dimension) -> Bool {
  (equivalence.one.unit.dimension == a and equivalence.other.unit.dimension == b)
    or (equivalence.one.unit.dimension == b and equivalence.other.unit.dimension == a)
}

// Returns the amount in `unit`, or none if nothing that was supplied says how to convert it.
pub fn Measure.convert(self, unit: Unit, supplied: [Equivalence]) -> Fraction? {
  // Weight and volume are never converted without a density.
  claim if result is not none and @unit.dimension != unit.dimension {
    any equivalence in supplied { links(equivalence, @unit.dimension, unit.dimension) }
  }

  // Within a dimension, it always converts, and the grams or millilitres come to just the same.
  claim if @unit.dimension == unit.dimension and not unit.size.is_zero() {
    result is some(amount)
      and equals(
        product_of(amount.ratio(), unit.size.ratio()),
        product_of(@amount.ratio(), @unit.size.ratio()),
      )
  }

  if @unit.dimension == unit.dimension { return @rescale(unit) }
  for equivalence in supplied {
    if @cross(equivalence.one, equivalence.other, unit) is some(amount) { return amount }
    if @cross(equivalence.other, equivalence.one, unit) is some(amount) { return amount }
  }

  none
}

fn Measure.rescale(self, unit: Unit) -> Fraction? {
  proved require @unit.dimension == unit.dimension

  @amount.times(@unit.size).over(unit.size)
}

// Converts to `unit`, given that `near` is as much as `far`.
fn Measure.cross(self, near: Measure, far: Measure, unit: Unit) -> Fraction? {
  if near.unit.dimension != @unit.dimension or far.unit.dimension != unit.dimension { return none }
  multiple = try (try @rescale(near.unit)).over(near.amount)
  multiple.times(try far.rescale(unit))
}
