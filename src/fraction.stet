// Exact fractions that are never negative. A grade is one, so that a student who is exactly on the
// pass mark can't be moved off it by rounding. Adding many categories outgrows any fixed integer.
import big { Integer }

pub type Fraction { pub readonly top: Integer, pub readonly bottom: Integer }
  claim @top.value() >= 0 and @bottom.value() > 0

// A fraction as claims work with it.
pub spec data Ratio { top: Int, bottom: Int }

pub spec fn Fraction.ratio(self) -> Ratio { Ratio { top: @top.value(), bottom: @bottom.value() } }

pub fn Fraction.new(top: Int, bottom: Int) -> Fraction {
  require top >= 0 and bottom > 0
  claim result.top.value() == top and result.bottom.value() == bottom

  Fraction { top: Integer.from_int(top), bottom: Integer.from_int(bottom) }
}

pub fn Fraction.plus(self, other: Fraction) -> Fraction {
  claim result.top.value()
    == @top.value() * other.bottom.value() + other.top.value() * @bottom.value()
  claim result.bottom.value() == @bottom.value() * other.bottom.value()

  Fraction {
    top: @top.mul(other.bottom).add(other.top.mul(@bottom)),
    bottom: @bottom.mul(other.bottom),
  }
}

pub fn Fraction.times(self, other: Fraction) -> Fraction {
  claim result.top.value() == @top.value() * other.top.value()
  claim result.bottom.value() == @bottom.value() * other.bottom.value()

  Fraction { top: @top.mul(other.top), bottom: @bottom.mul(other.bottom) }
}

pub fn Fraction.is_at_least(self, other: Fraction) -> Bool {
  claim result == (@top.value() * other.bottom.value() >= other.top.value() * @bottom.value())

  @top.mul(other.bottom).compare(other.top.mul(@bottom)) >= 0
}

// Returns this fraction of `whole`, rounded down.
pub fn Fraction.floor_of(self, whole: Int) -> Int {
  claim result * @bottom.value() <= whole * @top.value() < (result + 1) * @bottom.value()

  division = @top.mul_int(whole).div_rem_floor(@bottom) else panic("the bottom is positive")
  division.quotient.to_int() else panic("the ranges of scores and totals keep this within an Int")
}

// Returns this fraction of `whole`, rounded up.
pub fn Fraction.ceil_of(self, whole: Int) -> Int {
  claim (result - 1) * @bottom.value() < whole * @top.value() <= result * @bottom.value()

  -@floor_of(-whole)
}

// Returns this fraction of `whole`, rounded to the nearest whole number, with a half going up.
pub fn Fraction.nearest_of(self, whole: Int) -> Int {
  claim (2 * result - 1) * @bottom.value() <= 2 * whole * @top.value()
  claim 2 * whole * @top.value() < (2 * result + 1) * @bottom.value()

  (@floor_of(2 * whole) + 1).floor_div(2)
}

test "thirds add up to exactly one" {
  sum = Fraction(1, 3).plus(Fraction(2, 3))
  expect sum.is_at_least(Fraction(1, 1)) and Fraction(1, 1).is_at_least(sum)
}

test "a fraction of a whole is rounded down, up or to the nearest" {
  third = Fraction(1, 2).times(Fraction(2, 3))
  expect (third.floor_of(100), third.nearest_of(100), third.ceil_of(100)) == (33, 33, 34)
  expect (third.floor_of(99), third.nearest_of(99), third.ceil_of(99)) == (33, 33, 33)
  expect Fraction(1, 2).nearest_of(5) == 3
}
