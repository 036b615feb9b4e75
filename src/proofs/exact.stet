part of exact

// These say what each operation gives, however its arguments are written as top / bottom.

pub proof fn Fraction.rescaled(self, top: Int, bottom: Int, new_top: Int, new_bottom: Int) {
  require @equals(top, bottom), new_bottom > 0, top * new_bottom == new_top * bottom
  claim @equals(new_top, new_bottom)

  prove @top() * new_bottom * bottom == new_top * @bottom() * bottom by {
    multiply_both_sides(@top() * bottom, top * @bottom(), new_bottom)
    multiply_both_sides(top * new_bottom, new_top * bottom, @bottom())
  }

  cancel(@top() * new_bottom, new_top * @bottom(), bottom)
}

pub proof fn cancel(a: Int, b: Int, factor: Int) {
  require factor > 0
  claim (a * factor == b * factor) == (a == b)
  claim (a * factor < b * factor) == (a < b)
}

// If a = p / q and b = r / s, then a + b = (p s + r q) / q s.
pub proof fn added(sum: Fraction, a: Fraction, p: Int, q: Int, b: Fraction, r: Int, s: Int) {
  require sum.is_sum_of(a, b), a.equals(p, q), b.equals(r, s)
  claim sum.equals(p * s + r * q, q * s)

  multiply_both_sides(a.top() * q, p * a.bottom(), b.bottom() * s)
  multiply_both_sides(b.top() * s, r * b.bottom(), a.bottom() * q)
  sum.rescaled(
    a.top() * b.bottom() + b.top() * a.bottom(),
    a.bottom() * b.bottom(),
    p * s + r * q,
    q * s,
  )
}

pub proof fn added_alike(sum: Fraction, a: Fraction, p: Int, b: Fraction, r: Int, bottom: Int) {
  require sum.is_sum_of(a, b), a.equals(p, bottom), b.equals(r, bottom)
  claim sum.equals(p + r, bottom)

  added(sum, a, p, bottom, b, r, bottom)
  sum.rescaled(p * bottom + r * bottom, bottom * bottom, p + r, bottom)
}

pub proof fn subtracted(rest: Fraction, a: Fraction, p: Int, q: Int, b: Fraction, r: Int, s: Int) {
  require a.is_sum_of(rest, b), a.equals(p, q), b.equals(r, s)
  claim rest.equals(p * s - r * q, q * s)

  added(a, rest, rest.top(), rest.bottom(), b, r, s)
  compared(a, p, q, a, rest.top() * s + r * rest.bottom(), rest.bottom() * s)
}

pub proof fn multiplied(
  product: Fraction,
  a: Fraction,
  p: Int,
  q: Int,
  b: Fraction,
  r: Int,
  s: Int,
) {
  require product.is_product_of(a, b), a.equals(p, q), b.equals(r, s)
  claim product.equals(p * r, q * s)

  multiply_both_sides(a.top() * q, p * a.bottom(), b.top() * s)
  multiply_both_sides(b.top() * s, r * b.bottom(), p * a.bottom())
  product.rescaled(a.top() * b.top(), a.bottom() * b.bottom(), p * r, q * s)
}

pub proof fn divided(quotient: Fraction, a: Fraction, p: Int, q: Int, b: Fraction, r: Int, s: Int) {
  require a.is_product_of(quotient, b), a.equals(p, q), b.equals(r, s), r > 0
  claim quotient.equals(p * s, q * r)

  multiplied(a, quotient, quotient.top(), quotient.bottom(), b, r, s)
  compared(a, p, q, a, quotient.top() * r, quotient.bottom() * s)
}

pub proof fn compared(a: Fraction, p: Int, q: Int, b: Fraction, r: Int, s: Int) {
  require a.equals(p, q), b.equals(r, s)
  claim a.is_less_than(b) == (p * s < r * q)
  claim b.is_less_than(a) == (r * q < p * s)

  multiply_both_sides(a.top() * q, p * a.bottom(), b.bottom() * s)
  multiply_both_sides(b.top() * s, r * b.bottom(), a.bottom() * q)
  cancel(a.top() * b.bottom(), b.top() * a.bottom(), q * s)
  cancel(p * s, r * q, a.bottom() * b.bottom())
}

pub proof fn still_at_most(a: Fraction, b: Fraction, top: Int, bottom: Int) {
  require a.is_less_than(b), bottom >= 0, b.top() * bottom <= top * b.bottom()
  claim a.top() * bottom <= top * a.bottom()

  mul_monotonic(a.top() * b.bottom(), b.top() * a.bottom(), bottom)
  mul_monotonic(b.top() * bottom, top * b.bottom(), a.bottom())
  cancel(top * a.bottom(), a.top() * bottom, b.bottom())
}

pub proof fn still_less(a: Fraction, b: Fraction, c: Fraction) {
  require a.is_less_than(b), b.is_less_than(c)
  claim a.is_less_than(c)

  cancel(a.top() * b.bottom(), b.top() * a.bottom(), c.bottom())
  cancel(b.top() * c.bottom(), c.top() * b.bottom(), a.bottom())
  cancel(a.top() * c.bottom(), c.top() * a.bottom(), b.bottom())
}
