// The Go side of exact.stet, which says what each function means.
package main

import (
	"maps"
	"math/big"
)

func fractionOf(r *big.Rat) Fraction {
	return Fraction{Numerator: r.Num(), Denominator: r.Denom()}
}

func (f Fraction) rat() *big.Rat {
	return new(big.Rat).SetFrac(f.Numerator, f.Denominator)
}

func Ratio(numerator, denominator Int) Fraction {
	return fractionOf(big.NewRat(int64(numerator), int64(denominator)))
}

func Add(a, b Fraction) Fraction      { return fractionOf(new(big.Rat).Add(a.rat(), b.rat())) }
func Subtract(a, b Fraction) Fraction { return fractionOf(new(big.Rat).Sub(a.rat(), b.rat())) }
func Multiply(a, b Fraction) Fraction { return fractionOf(new(big.Rat).Mul(a.rat(), b.rat())) }
func Divide(a, b Fraction) Fraction   { return fractionOf(new(big.Rat).Quo(a.rat(), b.rat())) }
func IsLess(a, b Fraction) bool       { return a.rat().Cmp(b.rat()) < 0 }

// A Curve's value at a time is (floor + every drop at that time or later) / denominator.
type Curve struct {
	floor, denominator big.Int
	drops              map[int]*big.Int
}

func CurveConstant(value Int) *Curve {
	c := &Curve{drops: map[int]*big.Int{}}
	c.floor.SetInt64(int64(value))
	c.denominator.SetInt64(1)
	return c
}

func (c *Curve) numeratorAt(time int) *big.Int {
	sum := new(big.Int).Set(&c.floor)
	for at, drop := range c.drops {
		if at >= time {
			sum.Add(sum, drop)
		}
	}
	return sum
}

func (c *Curve) At(time Int) Fraction {
	return fractionOf(new(big.Rat).SetFrac(c.numeratorAt(time), &c.denominator))
}

func (c *Curve) ZeroAfter(last Int) {
	c.drops[last] = c.numeratorAt(last)
	c.floor.SetInt64(0)
	maps.DeleteFunc(c.drops, func(at int, _ *big.Int) bool { return at > last })
}

func (c *Curve) AverageAhead(offsets, extras []Int, divisor Int) {
	drops := map[int]*big.Int{}
	for at, drop := range c.drops {
		for _, offset := range offsets {
			if sum, found := drops[at-offset]; found {
				sum.Add(sum, drop)
			} else if at >= offset {
				drops[at-offset] = new(big.Int).Set(drop)
			}
		}
	}

	c.drops = drops
	c.floor.Mul(&c.floor, big.NewInt(int64(len(offsets))))
	c.floor.Add(&c.floor, new(big.Int).Mul(&c.denominator, sumOf(extras)))
	c.denominator.Mul(&c.denominator, big.NewInt(int64(divisor)))
}

func sumOf(numbers []int) *big.Int {
	var sum, term big.Int
	for _, number := range numbers {
		sum.Add(&sum, term.SetInt64(int64(number)))
	}
	return &sum
}
