// The Go side of exact.stet, which says what each function means.
package main

import "math/big"

func fractionOf(r *big.Rat) Fraction {
	return Fraction{Numerator: r.Num(), Denominator: r.Denom()}
}

func (f Fraction) rat() *big.Rat {
	return new(big.Rat).SetFrac(f.Numerator, f.Denominator)
}

func Ratio(numerator, denominator Int) Fraction {
	return fractionOf(big.NewRat(int64(numerator), int64(denominator)))
}

func Add(a, b Fraction) Fraction      { return fractionOf(new(big.Rat).Add(a.rat(), b.rat())) }
func Multiply(a, b Fraction) Fraction { return fractionOf(new(big.Rat).Mul(a.rat(), b.rat())) }
func Divide(a, b Fraction) Fraction   { return fractionOf(new(big.Rat).Quo(a.rat(), b.rat())) }
func IsLess(a, b Fraction) bool       { return a.rat().Cmp(b.rat()) < 0 }
