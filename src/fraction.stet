// Exact fractions of any size. An area's denominator grows with every turning point around it, so
// no fixed width would do.
import big { Integer }
import ./ratio { Ratio }

part proofs/fraction

// Always in lowest terms, so `==` compares values and a Fraction can be a Map's key.
pub type Fraction { pub readonly numerator: Integer, pub readonly denominator: Integer }
  claim @denominator.value() > 0

pub spec fn Fraction.equals(self, exact: Ratio) -> Bool {
  opaque
  @numerator.value() * exact.denominator == exact.numerator * @denominator.value()
}

pub spec fn Fraction.ratio(self) -> Ratio {
  opaque

  claim @equals(result)

  Ratio { numerator: @numerator.value(), denominator: @denominator.value() }
}

pub spec fn Fraction.is_sum(self, a: Fraction, b: Fraction) -> Bool {
  top = a.numerator.value() * b.denominator.value() + b.numerator.value() * a.denominator.value()
  @numerator.value() * a.denominator.value() * b.denominator.value() == top * @denominator.value()
}

// Whether `number` is within a half of this fraction times `times / per`.
pub spec fn Fraction.rounds_to(self, number: Int, times: Int, per: Int) -> Bool {
  bottom = @denominator.value() * per
  -bottom <= 2 * (number * bottom - @numerator.value() * times) <= bottom
}

pub fn Fraction.whole(number: Int) -> Fraction {
  claim result.numerator.value() == number and result.denominator.value() == 1
  claim result.equals(Ratio.whole(number))

  Fraction { numerator: Integer.from_int(number), denominator: Integer.from_int(1) }
}

pub fn Fraction.new(numerator: i128, denominator: i128) -> Fraction {
  require denominator > 0
  claim result.numerator.value() * denominator == numerator * result.denominator.value()
  claim result.equals(Ratio { numerator, denominator })

  (top, bottom) = (Integer.from_i128(numerator), Integer.from_i128(denominator))
  cancel(top, bottom, gcd(top, bottom))
}

// This is Knuth's way (TAOCP 4.5.1). Adding a short fraction to a long one never takes the gcd of
// two long numbers, which keeps a long sum quick.
pub fn Fraction.add(self, other: Fraction) -> Fraction {
  claim result.is_sum(self, other)
  claim every a: Ratio, b: Ratio {
    if @equals(a) and other.equals(b) { result.equals(a.plus(b)) }
  } by {
    sums_are_equal(result, self, other, a, b)
  }

  common = gcd(@denominator, other.denominator)
  own_part = divide_exactly(@denominator, common)
  other_part = divide_exactly(other.denominator, common)
  top = @numerator.mul(other_part).add(other.numerator.mul(own_part))
  cancel(top, own_part.mul(other.denominator), gcd(top, common))
}

pub fn Fraction.sub(self, other: Fraction) -> Fraction {
  claim @is_sum(result, other)
  claim every a: Ratio, b: Ratio {
    if @equals(a) and other.equals(b) { result.equals(a.minus(b)) }
  } by {
    differences_are_equal(result, self, other, a, b)
  }

  @add(Fraction { numerator: other.numerator.neg(), denominator: other.denominator })
}

pub fn Fraction.mul(self, other: Fraction) -> Fraction {
  claim result.numerator.value() * (@denominator.value() * other.denominator.value())
    == @numerator.value() * other.numerator.value() * result.denominator.value()
  claim every a: Ratio, b: Ratio {
    if @equals(a) and other.equals(b) { result.equals(a.times(b)) }
  } by {
    products_are_equal(result, self, other, a, b)
  }

  (top, bottom) = (@numerator.mul(other.numerator), @denominator.mul(other.denominator))
  cancel(top, bottom, gcd(top, bottom))
}

pub fn Fraction.is_below(self, other: Fraction) -> Bool {
  claim result
    == (@numerator.value() * other.denominator.value()
      < other.numerator.value() * @denominator.value())

  @numerator.mul(other.denominator).compare(other.numerator.mul(@denominator)) < 0
}

pub fn Fraction.is_exactly(self, number: Int) -> Bool {
  claim result == @equals(Ratio.whole(number))

  @numerator.compare(@denominator.mul_int(number)) == 0
}

pub fn Fraction.is_whole(self) -> Bool { @denominator.to_int() == 1 }

// Returns the whole number nearest to this times `times / per`, or the even one of two. It has to
// fit in an Int.
pub fn Fraction.round(self, times: Int = 1, per: Int = 1) -> Int {
  require per > 0
  claim @rounds_to(result, times, per)

  (top, bottom) = (@numerator.mul_int(times), @denominator.mul_int(per))
  nearest = top.div_rounded(bottom, :half_even) else panic("a denominator isn't 0")
  nearest.to_int() else panic("only fractions in Int's range are rounded")
}

pub Fraction is Shown {
  fn text(self) -> Text {
    if @is_whole() { "{@numerator}" } else { "{@numerator}/{@denominator}" }
  }
}

fn cancel(top: Integer, bottom: Integer, factor: Integer) -> Fraction {
  proved require bottom.value() > 0, factor.value() >= 0
  claim result.numerator.value() * bottom.value() == top.value() * result.denominator.value()

  Fraction { numerator: divide_exactly(top, factor), denominator: divide_exactly(bottom, factor) }
}

fn gcd(a: Integer, b: Integer) -> Integer {
  claim result.value() >= 0

  a.magnitude.gcd(b.magnitude).to_integer()
}

fn divide_exactly(number: Integer, factor: Integer) -> Integer {
  claim result.value() * factor.value() == number.value()

  division = number.div_rem_truncated(factor) else panic("a common factor isn't 0")
  if not division.remainder.is_zero() { panic("a common factor leaves no remainder") }
  division.quotient
}
