part of fraction

// What rounding adds to one part of a whole number, it takes from the other.
pub proof fn rest_is_rounded(a: Fraction, b: Fraction, whole: Int, parts: Int, rounded: Int) {
  require whole > 0, Fraction.whole(whole).is_sum(a, b), a.rounds_to(rounded, parts, whole)
  claim b.rounds_to(parts - rounded, parts, whole)

  (a_bottom, b_bottom) = (a.denominator.value(), b.denominator.value())
  a_error = rounded * (a_bottom * whole) - a.numerator.value() * parts
  b_error = (parts - rounded) * (b_bottom * whole) - b.numerator.value() * parts
  prove whole * a_bottom * b_bottom
    == a.numerator.value() * b_bottom + b.numerator.value() * a_bottom
  prove b_error * a_bottom == -a_error * b_bottom
  scaling_keeps_order(2 * a_error, a_bottom * whole, b_bottom)
  scaling_keeps_order(-2 * a_error, a_bottom * whole, b_bottom)
  scaling_keeps_order(2 * b_error, b_bottom * whole, a_bottom)
  scaling_keeps_order(-2 * b_error, b_bottom * whole, a_bottom)
}
