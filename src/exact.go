// The Go side of exact.stet, which says what each function means.
package main

import (
	"maps"
	"math/big"
	"math/bits"
	"slices"
)

func fractionOf(r *big.Rat) Fraction {
	return Fraction{Numerator: r.Num(), Denominator: r.Denom()}
}

func (f Fraction) rat() *big.Rat {
	return new(big.Rat).SetFrac(f.Numerator, f.Denominator)
}

func Ratio(numerator, denominator Int) Fraction {
	return fractionOf(big.NewRat(int64(numerator), int64(denominator)))
}

func Add(a, b Fraction) Fraction      { return fractionOf(new(big.Rat).Add(a.rat(), b.rat())) }
func Subtract(a, b Fraction) Fraction { return fractionOf(new(big.Rat).Sub(a.rat(), b.rat())) }
func Multiply(a, b Fraction) Fraction { return fractionOf(new(big.Rat).Mul(a.rat(), b.rat())) }
func Divide(a, b Fraction) Fraction   { return fractionOf(new(big.Rat).Quo(a.rat(), b.rat())) }
func IsLess(a, b Fraction) bool       { return a.rat().Cmp(b.rat()) < 0 }

// A Curve's value at a time is (floor + every drop at that time or later) / denominator.
//
// The drops for blockSize times in a row are packed into one big.Int, the earliest lowest, so that
// one Add does the work of hundreds. Each takes width words. That's enough for the floor and all
// the drops together, so no sum of them carries into its neighbor.
type Curve struct {
	floor, denominator big.Int
	width              int
	blocks             map[int]*big.Int // by time / blockSize. A missing block has no drops.
}

const (
	blockBits = 8
	blockSize = 1 << blockBits
)

func CurveConstant(value Int) *Curve {
	c := &Curve{width: 1, blocks: map[int]*big.Int{}}
	c.floor.SetInt64(int64(value))
	c.denominator.SetInt64(1)
	return c
}

// Duplicate shares the blocks, which are never changed once they're in a Curve.
func (c *Curve) Duplicate() *Curve {
	twin := &Curve{width: c.width, blocks: maps.Clone(c.blocks)}
	twin.floor.Set(&c.floor)
	twin.denominator.Set(&c.denominator)
	return twin
}

func (c *Curve) At(time Int) Fraction {
	return fractionOf(new(big.Rat).SetFrac(c.numeratorAt(time), &c.denominator))
}

func (c *Curve) numeratorAt(time int) *big.Int {
	var packed, part big.Int
	for index, block := range c.blocks {
		if index > time/blockSize {
			packed.Add(&packed, block)
		} else if index == time/blockSize {
			packed.Add(&packed, part.Rsh(block, c.firstBit(time)))
		}
	}

	sum := new(big.Int).Set(&c.floor)
	var drop big.Int
	for words := range slices.Chunk(packed.Bits(), c.width) {
		sum.Add(sum, drop.SetBits(words))
	}
	return sum
}

// firstBit returns where a time's drop starts in its block.
func (c *Curve) firstBit(time int) uint {
	return uint(time % blockSize * c.width * bits.UintSize)
}

func (c *Curve) ZeroAfter(last Int) { c.endWith(last, c.numeratorAt(last)) }

// endWith sets the drop at last, and removes the later drops and the floor.
func (c *Curve) endWith(last int, drop *big.Int) {
	final := new(big.Int).Lsh(drop, c.firstBit(last))
	if block, found := c.blocks[last/blockSize]; found {
		final.Add(final, c.slice(block, 0, last%blockSize))
	}

	c.blocks[last/blockSize] = final
	maps.DeleteFunc(c.blocks, func(index int, _ *big.Int) bool { return index > last/blockSize })
	c.floor.SetInt64(0)
}

// slice returns some of a block's drops, still packed. It shares their words, so only read it.
func (c *Curve) slice(block *big.Int, start, end int) *big.Int {
	if block == nil {
		return new(big.Int)
	}

	words := block.Bits()
	return new(big.Int).SetBits(words[min(start*c.width, len(words)):min(end*c.width, len(words))])
}

func (c *Curve) dropAt(time int) *big.Int {
	return c.slice(c.blocks[time/blockSize], time%blockSize, time%blockSize+1)
}

func (c *Curve) AverageAhead(offsets []Int, extra, divisor Int) {
	count := big.NewInt(int64(len(offsets)))
	lift := new(big.Int).Mul(&c.denominator, big.NewInt(int64(extra)))
	ceiling := c.numeratorAt(0)
	ceiling.Mul(ceiling, count).Add(ceiling, lift)
	width := max(c.width, len(ceiling.Bits()))

	c.blocks = addShifted(c.windows(width), width, offsets)
	c.width = width
	c.floor.Mul(&c.floor, count).Add(&c.floor, lift)
	c.denominator.Mul(&c.denominator, big.NewInt(int64(divisor)))
}

// windows returns each block's drops followed by the next block's, with width words for each. So
// any blockSize times in a row are a slice of one window.
func (c *Curve) windows(width int) map[int][]big.Word {
	windows := map[int][]big.Word{}
	for index, block := range c.blocks {
		for half := range 2 {
			if windows[index-half] == nil {
				windows[index-half] = make([]big.Word, 2*blockSize*width)
			}

			rest := windows[index-half][half*blockSize*width:]
			for drop := range slices.Chunk(block.Bits(), c.width) {
				copy(rest, drop)
				rest = rest[width:]
			}
		}
	}
	return windows
}

// addShifted moves a copy of the drops earlier by each offset, and returns the blocks of their sum.
func addShifted(windows map[int][]big.Word, width int, offsets []int) map[int]*big.Int {
	repeats := map[int]int64{}
	for _, offset := range offsets {
		repeats[offset]++
	}

	blocks := map[int]*big.Int{}
	inOrder := slices.Sorted(maps.Keys(repeats)) // This keeps the block being added to in cache.

	// view shares a window's words, so it must never be the receiver of any arithmetic.
	var view, factor, product big.Int
	for from, window := range windows {
		for _, offset := range inOrder {
			// Unlike / and %, these round a negative offset down.
			to, start := from-(offset>>blockBits), offset&(blockSize-1)
			if to < 0 {
				break
			}

			drops := view.SetBits(window[start*width:][:blockSize*width])
			if drops.Sign() == 0 {
				continue
			}
			if times := repeats[offset]; times > 1 {
				drops = product.Mul(drops, factor.SetInt64(times))
			}

			if block, found := blocks[to]; found {
				block.Add(block, drops)
			} else {
				blocks[to] = new(big.Int).Set(drops)
			}
		}
	}
	return blocks
}

// A Distribution's chances are the drops of a Curve with no floor.
type Distribution struct{ tail *Curve }

func DistributionAlwaysZero() *Distribution {
	tail := CurveConstant(1)
	tail.ZeroAfter(0)
	return &Distribution{tail}
}

func (d *Distribution) Total() Fraction { return d.tail.At(0) }

// Weigh goes backward through time, so that the curve's value is a running total of its drops.
func (d *Distribution) Weigh(curve *Curve) Fraction {
	inEither := maps.Clone(curve.blocks)
	maps.Copy(inEither, d.tail.blocks)

	var sum, product big.Int
	value := new(big.Int).Set(&curve.floor)
	for _, index := range slices.Backward(slices.Sorted(maps.Keys(inEither))) {
		drops, chances := curve.blocks[index], d.tail.blocks[index]
		for i := blockSize - 1; i >= 0; i-- {
			value.Add(value, curve.slice(drops, i, i+1))
			sum.Add(&sum, product.Mul(value, d.tail.slice(chances, i, i+1)))
		}
	}

	denominator := new(big.Int).Mul(&d.tail.denominator, &curve.denominator)
	return fractionOf(new(big.Rat).SetFrac(&sum, denominator))
}

func (d *Distribution) Delay(offsets []Int, divisor, last Int) {
	var backward []int
	for _, offset := range offsets {
		if offset <= last {
			backward = append(backward, -offset)
		}
	}

	d.tail.AverageAhead(backward, 0, divisor)
	d.tail.endWith(last, d.tail.dropAt(last))
}
