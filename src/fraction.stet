// Exact fractions of any size, so that an amount is never rounded and never overflows.
import big { Integer }
import system

// A number that's 0 or more. It's kept in lowest terms, so `==` compares values.
pub type Fraction { top: Integer, bottom: Integer }
  claim @top.value() >= 0 and @bottom.value() > 0

pub Fraction is Equal

// A fraction as in mathematics, for claims. It isn't reduced, so compare two with `equals`.
pub spec data Ratio { top: Int, bottom: Int }

pub spec fn equals(a: Ratio, b: Ratio) -> Bool { a.top * b.bottom == b.top * a.bottom }
pub spec fn at_most(a: Ratio, b: Ratio) -> Bool { a.top * b.bottom <= b.top * a.bottom }

pub spec fn sum_of(a: Ratio, b: Ratio) -> Ratio {
  Ratio { top: a.top * b.bottom + b.top * a.bottom, bottom: a.bottom * b.bottom }
}

pub spec fn product_of(a: Ratio, b: Ratio) -> Ratio {
  Ratio { top: a.top * b.top, bottom: a.bottom * b.bottom }
}

pub spec fn total(amounts: [Ratio]) -> Ratio {
  last = amounts.last() else return Ratio { top: 0, bottom: 1 }
  sum_of(total(amounts[..amounts.size - 1]), last)
}

// The number that a program reads from "3" or "7/4".
pub spec fn value_of(text: [u8]) -> Ratio {
  slash = text.find_where(byte => byte == '/')
    else return Ratio { top: value_of_digits(text, 10), bottom: 1 }
  Ratio { top: value_of_digits(text[..slash], 10), bottom: value_of_digits(text[slash + 1..], 10) }
}

pub proof fn equal_in_turn(a: Ratio, b: Ratio, c: Ratio) {
  require b.bottom > 0, equals(a, b), equals(b, c)
  claim equals(a, c)
}

pub proof fn sum_exceeds(a: Ratio, b: Ratio, sum: Ratio) {
  require a.bottom > 0, b.bottom > 0, sum.bottom > 0, equals(sum, sum_of(a, b))
  claim if b.top > 0 { not at_most(sum, a) }
}

pub proof fn equal_products(a: Ratio, b: Ratio, c: Ratio, d: Ratio) {
  require equals(a, b), equals(c, d)
  claim equals(product_of(a, c), product_of(b, d))
}

pub spec fn Fraction.ratio(self) -> Ratio {
  claim result.top >= 0 and result.bottom > 0

  Ratio { top: @top.value(), bottom: @bottom.value() }
}

fn exact_quotient(number: Integer, divisor: Integer) -> Integer {
  claim divisor.value() != 0 and result.value() * divisor.value() == number.value()

  division = number.div_rem_floor(divisor) else panic("a common divisor isn't 0")
  if not division.remainder.is_zero() { panic("a common divisor leaves no remainder") }
  division.quotient
}

fn reduced(top: Integer, bottom: Integer) -> Fraction {
  proved require top.value() >= 0 and bottom.value() > 0
  claim equals(result.ratio(), Ratio { top: top.value(), bottom: bottom.value() })

  common = top.magnitude.gcd(bottom.magnitude).to_integer()
  Fraction { top: exact_quotient(top, common), bottom: exact_quotient(bottom, common) }
}

pub fn Fraction.of(top: Int, bottom: Int = 1) -> Fraction {
  require top >= 0, bottom > 0
  claim equals(result.ratio(), Ratio { top, bottom })

  reduced(Integer.from_int(top), Integer.from_int(bottom))
}

pub fn Fraction.is_zero(self) -> Bool {
  claim result == (@ratio().top == 0)

  @top.is_zero()
}

pub fn Fraction.exceeds(self, other: Fraction) -> Bool {
  claim result == not at_most(@ratio(), other.ratio())

  @top.mul(other.bottom).compare(other.top.mul(@bottom)) > 0
}

pub fn Fraction.plus(self, other: Fraction) -> Fraction {
  claim equals(result.ratio(), sum_of(@ratio(), other.ratio()))

  reduced(@top.mul(other.bottom).add(other.top.mul(@bottom)), @bottom.mul(other.bottom))
}

// Returns none if `other` is the larger.
pub fn Fraction.minus(self, other: Fraction) -> Fraction? {
  claim (result is not none) == at_most(other.ratio(), @ratio())
  claim if result is some(rest) { equals(sum_of(rest.ratio(), other.ratio()), @ratio()) }

  if other.exceeds(self) { return none }
  reduced(@top.mul(other.bottom).sub(other.top.mul(@bottom)), @bottom.mul(other.bottom))
}

pub fn Fraction.times(self, other: Fraction) -> Fraction {
  claim equals(result.ratio(), product_of(@ratio(), other.ratio()))

  reduced(@top.mul(other.top), @bottom.mul(other.bottom))
}

pub fn Fraction.scaled(self, factor: Fraction?) -> Fraction { @times(factor else return self) }

// Returns none if `other` is 0.
pub fn Fraction.over(self, other: Fraction) -> Fraction? {
  claim (result is none) == (other.ratio().top == 0)
  claim if result is some(quotient) {
    equals(product_of(quotient.ratio(), other.ratio()), @ratio())
  }

  if other.is_zero() { return none }
  reduced(@top.mul(other.bottom), @bottom.mul(other.top))
}

// Returns the nearest whole number, or none if that doesn't fit in an Int.
pub fn Fraction.rounded(self) -> Int? { (try @top.div_rounded(@bottom, :half_even)).to_int() }

// It's a whole number that's at most 1/2 above `exact`, and less than 1/2 below it.
pub spec fn is_nearest(whole: Ratio, exact: Ratio) -> Bool {
  whole.bottom == 1
    and (2 * whole.top - 1) * exact.bottom <= 2 * exact.top < (2 * whole.top + 1) * exact.bottom
}

pub proof fn nearest_to_equal(whole: Ratio, one: Ratio, other: Ratio) {
  require one.bottom > 0, other.bottom > 0, equals(one, other), is_nearest(whole, one)
  claim is_nearest(whole, other)
}

// Returns the nearest whole number, however large. A half goes up.
pub fn Fraction.nearest_whole(self) -> Fraction {
  claim is_nearest(result.ratio(), @ratio())

  division = @top.mul_int(2).add(@bottom).div_rem_floor(@bottom.mul_int(2))
    else panic("the bottom of a fraction isn't 0")
  Fraction { top: division.quotient, bottom: Integer.from_int(1) }
}

// Returns how far apart they are.
pub fn Fraction.distance(self, other: Fraction) -> Fraction {
  @minus(other) else other.minus(self) else panic("one of them is the larger")
}

fn parse_digits(digits: Str) -> Fraction? {
  reduced((try big.Nat.parse_decimal(digits)).to_integer(), Integer.from_int(1))
}

// Reads "3", "3/4", "0.75" or ".75".
pub fn Fraction.parse(text: Str) -> Fraction? {
  if text.cut('/') is (top, some(bottom)) {
    return (try parse_digits(top)).over(try parse_digits(bottom))
  }

  (whole, some(places)) = text.cut('.') else return parse_digits(text)
  (try parse_digits(whole + places)).over(try parse_digits("1" + "0".repeat(places.size)))
}

// Writes "3" or "7/4", for a program to read.
pub fn Fraction.improper(self) -> Text {
  claim value_of(result) == @ratio()

  if @bottom.to_int() == 1 { @top.decimal() } else { "{@top.decimal()}/{@bottom.decimal()}" }
}

// Reads back what `improper` wrote, however long it is.
pub fn Fraction.from_improper(text: Str) -> Fraction {
  claim result.ratio() == value_of(text)

  (top, bottom) = text.cut('/')
  numerator = big.Nat.parse_decimal(top, system.no_limit) else panic("it's digits")
  denominator = big.Nat.parse_decimal(bottom else "1", system.no_limit) else panic("it's digits")
  if denominator.is_zero() { panic("the bottom of a fraction isn't 0") }
  Fraction { top: numerator.to_integer(), bottom: denominator.to_integer() }
}

// Writes "3", "3/4" or "1 3/4", for a cook to read.
pub fn Fraction.mixed(self) -> Text {
  division = @top.div_rem_floor(@bottom) else panic("the bottom of a fraction isn't 0")
  if division.quotient.is_zero() or division.remainder.is_zero() { return @improper() }
  "{division.quotient.decimal()} {division.remainder.decimal()}/{@bottom.decimal()}"
}
