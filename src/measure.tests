fn unit(name: Str, take dimension: Dimension, size: Int) -> Unit {
  Unit { name, plural: "{name}s", dimension, size: Fraction.of(size) }
}

fn gram() -> Unit { unit("gram", :weight, 1) }
fn spoon() -> Unit { unit("spoon", :volume, 15) }
fn cup() -> Unit { unit("cup", :volume, 240) }
fn can() -> Unit { unit("can", :count("can"), 1) }
fn of(amount: Int, take unit: Unit) -> Measure { Measure { amount: Fraction.of(amount), unit } }

test "units of one dimension convert exactly" {
  expect of(2, spoon()).convert(cup(), []) == Fraction.of(1, 8)
  expect of(2, cup()).convert(spoon(), []) == Fraction.of(32)
}

test "weight and volume need a density, which works both ways" {
  density = Equivalence { one: of(2, cup()), other: of(454, gram()) }
  expect of(2, spoon()).convert(gram(), []) is none
  expect of(2, spoon()).convert(gram(), [density]) == Fraction.of(227, 8)
  expect of(227, gram()).convert(spoon(), [density]) == Fraction.of(16)
}

test "the weight of a can isn't a density" {
  size = Equivalence { one: of(1, can()), other: of(400, gram()) }
  expect of(100, gram()).convert(can(), [size]) == Fraction.of(1, 4)
  expect of(1, cup()).convert(each(gram(), can(), Unit.item()), [size]) is none
}

test "a measure is written for a cook" {
  expect Measure { amount: Fraction.of(3, 2), unit: cup() }.text() == "1 1/2 cups"
  expect Measure { amount: Fraction.of(1, 2), unit: cup() }.text() == "1/2 cup"
  expect of(2, Unit.item()).text() == "2"
}
