part of exact

// These say what each operation gives, however its arguments are written as top / bottom.

pub proof fn Fraction.rescaled(self, top: Int, bottom: Int, new_top: Int, new_bottom: Int) {
  require @equals(top, bottom), new_bottom > 0, top * new_bottom == new_top * bottom
  claim @equals(new_top, new_bottom)
}

// If a = p / q and b = r / s, then a + b = (p s + r q) / q s.
pub proof fn added(sum: Fraction, a: Fraction, p: Int, q: Int, b: Fraction, r: Int, s: Int) {
  require sum.is_sum_of(a, b), a.equals(p, q), b.equals(r, s)
  claim sum.equals(p * s + r * q, q * s)

  sum.rescaled(
    a.top() * b.bottom() + b.top() * a.bottom(),
    a.bottom() * b.bottom(),
    p * s + r * q,
    q * s,
  )
}

pub proof fn added_alike(sum: Fraction, a: Fraction, p: Int, b: Fraction, r: Int, bottom: Int) {
  require sum.is_sum_of(a, b), a.equals(p, bottom), b.equals(r, bottom)
  claim sum.equals(p + r, bottom)

  added(sum, a, p, bottom, b, r, bottom)
}

pub proof fn subtracted(rest: Fraction, a: Fraction, p: Int, q: Int, b: Fraction, r: Int, s: Int) {
  require a.is_sum_of(rest, b), a.equals(p, q), b.equals(r, s)
  claim rest.equals(p * s - r * q, q * s)

  added(a, rest, rest.top(), rest.bottom(), b, r, s)
}

pub proof fn multiplied(
  product: Fraction,
  a: Fraction,
  p: Int,
  q: Int,
  b: Fraction,
  r: Int,
  s: Int,
) {
  require product.is_product_of(a, b), a.equals(p, q), b.equals(r, s)
  claim product.equals(p * r, q * s)

  product.rescaled(a.top() * b.top(), a.bottom() * b.bottom(), p * r, q * s)
}

pub proof fn divided(quotient: Fraction, a: Fraction, p: Int, q: Int, b: Fraction, r: Int, s: Int) {
  require a.is_product_of(quotient, b), a.equals(p, q), b.equals(r, s), r > 0
  claim quotient.equals(p * s, q * r)

  multiplied(a, quotient, quotient.top(), quotient.bottom(), b, r, s)
}

pub proof fn compared(a: Fraction, p: Int, q: Int, b: Fraction, r: Int, s: Int) {
  require a.equals(p, q), b.equals(r, s)
  claim a.is_less_than(b) == (p * s < r * q)
  claim b.is_less_than(a) == (r * q < p * s)
}
