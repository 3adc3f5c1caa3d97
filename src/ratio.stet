// Fractions for claims, with numbers of any size and the school rules. None of this runs.

pub spec data Ratio { numerator: Int, denominator: Int } where denominator > 0

pub spec fn Ratio.whole(number: Int) -> Ratio { Ratio { numerator: number, denominator: 1 } }

pub spec fn Ratio.plus(self, other: Ratio) -> Ratio {
  opaque
  Ratio {
    numerator: @numerator * other.denominator + other.numerator * @denominator,
    denominator: @denominator * other.denominator,
  }
}

pub spec fn Ratio.minus(self, other: Ratio) -> Ratio {
  opaque
  Ratio {
    numerator: @numerator * other.denominator - other.numerator * @denominator,
    denominator: @denominator * other.denominator,
  }
}

pub spec fn Ratio.times(self, other: Ratio) -> Ratio {
  opaque
  Ratio { numerator: @numerator * other.numerator, denominator: @denominator * other.denominator }
}

pub spec fn Ratio.is_at_most(self, other: Ratio) -> Bool {
  opaque
  @numerator * other.denominator <= other.numerator * @denominator
}

pub proof fn order_is_transitive(t: Ratio, u: Ratio, v: Ratio) {
  about t.is_at_most(u), u.is_at_most(v)
  claim if t.is_at_most(u) and u.is_at_most(v) { t.is_at_most(v) }
}

pub proof fn order_is_total(t: Ratio, u: Ratio) {
  about t.is_at_most(u)
  claim t.is_at_most(u) or u.is_at_most(t)
}

pub proof fn sums_regroup(a: Ratio, b: Ratio, c: Ratio, d: Ratio) {
  claim a.plus(b).plus(c.plus(d)) == a.plus(c).plus(b.plus(d))
}
