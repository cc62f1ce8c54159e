// Amounts with units, and the one place where a unit is converted to another.
import ./fraction { Fraction, Ratio, equal_in_turn, equal_products, equals, product_of }

// Things that are counted only compare with their own kind: a clove isn't some number of cans.
pub type Dimension = weight | volume | count(Text)

// `size` is in grams or millilitres, and is 1 for a count.
pub data Unit { name: Text, plural: Text, dimension: Dimension, size: Fraction }

pub data Measure { amount: Fraction, unit: Unit }

// Two measures of the same amount of one food. With a weight and a volume, it's a density.
pub data Equivalence { one: Measure, other: Measure }

// The unit of "2 eggs".
pub fn Unit.item() -> Unit {
  Unit { name: "", plural: "", dimension: :count(""), size: Fraction.of(1) }
}

pub fn Unit.is_item(self) -> Bool { @name.is_empty() }

// The vocabulary has these as counts, since nothing converts them.
pub fn Unit.is_length(self) -> Bool { @name is "cm" | "inch" }

pub fn Unit.is_g_or_ml(self) -> Bool { @dimension is not :count(_) and @size == Fraction.of(1) }

pub fn Measure.one_of(take unit: Unit) -> Measure { Measure { amount: Fraction.of(1), unit } }

pub fn Measure.text(self, factor: Fraction? = none) -> Text {
  amount = @amount.scaled(factor)
  if @unit.is_item() { return amount.mixed() }
  name = if amount.exceeds(Fraction.of(1)) { @unit.plural } else { @unit.name }
  "{amount.mixed()} {name}"
}

pub spec fn links(equivalence: Equivalence, a: Dimension, b: Dimension) -> Bool {
  (equivalence.one.unit.dimension == a and equivalence.other.unit.dimension == b)
    or (equivalence.one.unit.dimension == b and equivalence.other.unit.dimension == a)
}

// It's in grams, millilitres or things counted.
spec fn base_amount(measure: Measure) -> Ratio {
  product_of(measure.amount.ratio(), measure.unit.size.ratio())
}

// `to` is to `far` as `from` is to `near`.
spec fn is_in_proportion(from: Measure, to: Measure, near: Measure, far: Measure) -> Bool {
  from.unit.dimension == near.unit.dimension
    and to.unit.dimension == far.unit.dimension
    and base_amount(near).top > 0
    and equals(
      product_of(base_amount(to), base_amount(near)),
      product_of(base_amount(from), base_amount(far)),
    )
}

// By this equivalence, read either way round, `to` is just as much of the food as `from`.
pub spec fn makes_equal(equivalence: Equivalence, from: Measure, to: Measure) -> Bool {
  is_in_proportion(from, to, equivalence.one, equivalence.other)
    or is_in_proportion(from, to, equivalence.other, equivalence.one)
}

// They're of one dimension, and the grams or millilitres come to just the same.
pub spec fn is_same_amount(from: Measure, to: Measure) -> Bool {
  from.unit.dimension == to.unit.dimension and equals(base_amount(to), base_amount(from))
}

// "0 cups (0 g)" says nothing.
pub spec fn is_usable(equivalence: Equivalence) -> Bool {
  base_amount(equivalence.one).top > 0 and base_amount(equivalence.other).top > 0
}

// Returns the amount in `unit`, or none if nothing that was supplied says how to convert it.
pub fn Measure.convert(self, unit: Unit, supplied: [Equivalence]) -> Fraction? {
  // Weight and volume are never converted without a density.
  claim if result is not none and @unit.dimension != unit.dimension {
    any equivalence in supplied { links(equivalence, @unit.dimension, unit.dimension) }
  }

  // Within a dimension, it always converts, and the grams or millilitres come to just the same.
  claim if @unit.dimension == unit.dimension and not unit.size.is_zero() {
    result is some(amount)
      and equals(
        product_of(amount.ratio(), unit.size.ratio()),
        product_of(@amount.ratio(), @unit.size.ratio()),
      )
  }

  // Across dimensions, the amount is exactly what one of the supplied equivalences makes it.
  claim if result is some(amount) and @unit.dimension != unit.dimension {
    any equivalence in supplied { makes_equal(equivalence, self, Measure { amount, unit }) }
  }

  // It's only refused if none of them applies.
  claim if result is none and not unit.size.is_zero() {
    every equivalence in supplied {
      not (links(equivalence, @unit.dimension, unit.dimension) and is_usable(equivalence))
    }
  }

  if @unit.dimension == unit.dimension { return @rescale(unit) }
  for equivalence in supplied {
    if @cross(equivalence.one, equivalence.other, unit) is some(amount) { return amount }
    if @cross(equivalence.other, equivalence.one, unit) is some(amount) { return amount }
  }

  none
}

fn Measure.rescale(self, unit: Unit) -> Fraction? {
  proved require @unit.dimension == unit.dimension
  claim (result is none) == unit.size.is_zero()
  claim if result is some(amount) { is_same_amount(self, Measure { amount, unit }) }

  @amount.times(@unit.size).over(unit.size)
}

// Converts to `unit`, given that `near` is as much as `far`.
fn Measure.cross(self, near: Measure, far: Measure, unit: Unit) -> Fraction? {
  claim if result is some(amount) { is_in_proportion(self, Measure { amount, unit }, near, far) }
  claim (result is not none)
    == (near.unit.dimension == @unit.dimension
      and far.unit.dimension == unit.dimension
      and base_amount(near).top > 0
      and not unit.size.is_zero())

  if near.unit.dimension != @unit.dimension or far.unit.dimension != unit.dimension { return none }
  in_near_units = try @rescale(near.unit)
  multiple = try in_near_units.over(near.amount)
  far_amount = try far.rescale(unit)
  amount = multiple.times(far_amount)

  // Each side is the same multiple of its half of the equivalence.
  proof {
    scale_in_units(
      multiple.ratio(),
      near.amount.ratio(),
      in_near_units.ratio(),
      near.unit.size.ratio(),
    )
    equal_in_turn(
      product_of(multiple.ratio(), base_amount(near)),
      product_of(in_near_units.ratio(), near.unit.size.ratio()),
      base_amount(self),
    )
    scale_in_units(multiple.ratio(), far_amount.ratio(), amount.ratio(), unit.size.ratio())
    same_multiple(
      multiple.ratio(),
      base_amount(self),
      base_amount(near),
      base_amount(Measure { amount, unit }),
      product_of(far_amount.ratio(), unit.size.ratio()),
      base_amount(far),
    )
  }

  amount
}

proof fn scale_in_units(multiple: Ratio, one: Ratio, many: Ratio, size: Ratio) {
  require equals(product_of(multiple, one), many)
  claim equals(product_of(multiple, product_of(one, size)), product_of(many, size))
}

proof fn same_multiple(
  multiple: Ratio,
  from: Ratio,
  near: Ratio,
  to: Ratio,
  rescaled: Ratio,
  far: Ratio,
) {
  require multiple.bottom > 0, near.bottom > 0, rescaled.bottom > 0, far.bottom > 0
  require equals(product_of(multiple, near), from), equals(product_of(multiple, rescaled), to)
  require equals(rescaled, far)
  claim equals(product_of(to, near), product_of(from, far))

  equal_products(to, product_of(multiple, rescaled), near, near)
}
