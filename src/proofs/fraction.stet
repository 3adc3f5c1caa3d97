part of fraction

// What rounding adds to one part of a whole number, it takes from the other.
pub proof fn rest_is_rounded(a: Fraction, b: Fraction, whole: Int, parts: Int, rounded: Int) {
  require whole > 0, Fraction.whole(whole).is_sum(a, b), a.rounds_to(rounded, parts, whole)
  claim b.rounds_to(parts - rounded, parts, whole)

  (a_bottom, b_bottom) = (a.denominator.value(), b.denominator.value())
  a_error = rounded * (a_bottom * whole) - a.numerator.value() * parts
  b_error = (parts - rounded) * (b_bottom * whole) - b.numerator.value() * parts

  // The two errors are equal and opposite, once each is divided by its denominator.
  prove b_error * a_bottom == -a_error * b_bottom
  scaling_keeps_order(2 * a_error, a_bottom * whole, b_bottom)
}

proof fn sums_are_equal(sum: Fraction, x: Fraction, y: Fraction, a: Ratio, b: Ratio) {
  require sum.is_sum(x, y), x.equals(a), y.equals(b)
  claim sum.equals(a.plus(b))

  common_factor_cancels(sum, a.plus(b), x.denominator.value() * y.denominator.value())
}

proof fn differences_are_equal(rest: Fraction, x: Fraction, y: Fraction, a: Ratio, b: Ratio) {
  require x.is_sum(rest, y), x.equals(a), y.equals(b)
  claim rest.equals(a.minus(b))

  (x_bottom, y_bottom) = (x.denominator.value(), y.denominator.value())
  top = x.numerator.value() * y_bottom - y.numerator.value() * x_bottom
  prove top * (a.denominator * b.denominator)
    == (a.numerator * b.denominator - b.numerator * a.denominator) * (x_bottom * y_bottom)
  common_factor_cancels(rest, a.minus(b), x_bottom * y_bottom)
}

proof fn products_are_equal(product: Fraction, x: Fraction, y: Fraction, a: Ratio, b: Ratio) {
  require product.numerator.value() * (x.denominator.value() * y.denominator.value())
    == x.numerator.value() * y.numerator.value() * product.denominator.value()
  require x.equals(a), y.equals(b)
  claim product.equals(a.times(b))

  common_factor_cancels(product, a.times(b), x.denominator.value() * y.denominator.value())
}

pub proof fn rest_is_other_part(
  total: Fraction,
  part: Fraction,
  rest: Fraction,
  whole: Int,
  a: Ratio,
  b: Ratio,
) {
  require total.equals(a.plus(b)), total.equals(Ratio.whole(whole)), part.equals(a)
  require Fraction.whole(whole).is_sum(rest, part)
  claim rest.equals(b)

  common_factor_cancels(Fraction.whole(whole), a.plus(b), total.denominator.value())
  differences_are_equal(rest, Fraction.whole(whole), part, a.plus(b), a)
  subtracting_undoes_adding(rest, a, b)
}

proof fn subtracting_undoes_adding(rest: Fraction, a: Ratio, b: Ratio) {
  require rest.equals(a.plus(b).minus(a))
  claim rest.equals(b)
}

proof fn common_factor_cancels(x: Fraction, a: Ratio, factor: Int) {
  require factor > 0
  require x.numerator.value() * a.denominator * factor
    == a.numerator * x.denominator.value() * factor
  claim x.equals(a)
}

// If two parts make up the same whole before and after, what one loses the other gains.
pub proof fn loss_is_gain(
  whole: Int,
  moved: Fraction,
  a: Fraction,
  b: Fraction,
  new_a: Fraction,
  new_b: Fraction,
) {
  require Fraction.whole(whole).is_sum(b, a), Fraction.whole(whole).is_sum(new_b, new_a)
  require a.is_sum(moved, new_a)
  claim new_b.is_sum(moved, b)

  (total, lost, kept) = (Ratio.whole(whole), moved.ratio(), new_a.ratio())
  differences_are_equal(b, Fraction.whole(whole), a, total, lost.plus(kept))
  prove total.minus(lost.plus(kept)) == total.minus(kept).minus(lost)
  adding_undoes_subtracting(new_b, moved, b, total.minus(kept))
}

proof fn adding_undoes_subtracting(sum: Fraction, part: Fraction, rest: Fraction, total: Ratio) {
  require sum.equals(total), rest.equals(total.minus(part.ratio()))
  claim sum.is_sum(part, rest)

  both = part.ratio().plus(rest.ratio())
  prove both.numerator * total.denominator == total.numerator * both.denominator
  common_factor_cancels(sum, both, total.denominator)
}
