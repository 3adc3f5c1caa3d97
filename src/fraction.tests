type Small = Int where -60 <= it <= 60
type Positive = Int where 1 <= it <= 60

test "a fraction prints in lowest terms" {
  expect "{Fraction(6, 4)} {Fraction(-6, 4)} {Fraction(12, 4)} {Fraction(0, 7)}" == "3/2 -3/2 3 0"
}

test "arithmetic agrees with the school rules" (a: Small, b: Positive, c: Small, d: Positive) {
  (left, right) = (Fraction(a, b), Fraction(c, d))
  expect left.add(right) == Fraction(a * d + c * b, b * d)
  expect left.sub(right) == Fraction(a * d - c * b, b * d)
  expect left.mul(right) == Fraction(a * c, b * d)
  expect left.is_below(right) == (a * d < c * b)
  expect (left == right) == (a * d == c * b)
}

test "a sum may outgrow 128 bits" {
  var sum = Fraction.whole(0)
  for n in 1..=100 { sum = sum.add(Fraction(1, n)) }
  expect "{sum}"
    == "14466636279520351160221518043104131447711/2788815009188499086581352357412492142272"
}

test "a half rounds to the even neighbor" {
  expect [-7, -5, 5, 7].map(halves => Fraction(halves, 2).round()) == [-4, -2, 2, 4]
  expect [-2, -1, 1, 2].map(thirds => Fraction(thirds, 3).round()) == [-1, 0, 0, 1]
}

test "a fraction is scaled before it's rounded" {
  expect Fraction(7, 6).round(times: 1000) == 1167
  expect Fraction(9, 2).round(times: 10_000, per: 16) == 2812
}
