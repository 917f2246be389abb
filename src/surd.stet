// Exact numbers of the form a + b√2. Every length and coordinate in a tangram is one.

// Wide enough for a thousand pieces laid end to end, and narrow enough for `rank` to be exact.
pub type Coefficient = Int where -50_000 <= it <= 50_000

// The number `whole` + `roots` × √2. Since √2 is irrational, equal numbers have equal fields.
pub data Surd { whole: Coefficient = 0, roots: Coefficient = 0 }

// A convergent of √2: the numerator squared is twice the denominator squared, plus one.
const root_numerator = 665_857
const root_denominator = 470_832

pub fn Surd.plus(self, other: Surd) -> Surd {
  Surd { whole: @whole + other.whole, roots: @roots + other.roots }
}

pub fn Surd.minus(self, other: Surd) -> Surd { @plus(other.times(-1)) }

pub fn Surd.times(self, factor: Int) -> Surd {
  Surd { whole: @whole * factor, roots: @roots * factor }
}

pub fn Surd.halved(self) -> Surd {
  require @whole % 2 == 0 and @roots % 2 == 0

  Surd { whole: @whole / 2, roots: @roots / 2 }
}

pub fn Surd.times_root_two(self) -> Surd { Surd { whole: 2 * @roots, roots: @whole } }

// An integer that stands in for the number in comparisons. The rank of a sum is the sum of the
// ranks, and `ranks_compare_exactly` shows that ranks never disagree with the true values.
pub fn Surd.rank(self) -> Int { @whole * root_denominator + @roots * root_numerator }

// This rounds, so it's for drawing, and never for deciding whether pieces fit.
pub fn Surd.to_float(self) -> F64 { F64(@whole) + F64(@roots) * F64(2).sqrt() }

// The square of whole + roots × √2, in the same two parts.
pub spec fn squared(whole: Int, roots: Int) -> (Int, Int) {
  (whole * whole + 2 * roots * roots, 2 * whole * roots)
}

// Whether whole + roots × √2 is above zero. Where the two terms pull apart, the larger square wins.
pub spec fn is_positive(whole: Int, roots: Int) -> Bool {
  if whole >= 0 and roots >= 0 { return whole > 0 or roots > 0 }
  if whole <= 0 and roots <= 0 { return false }
  if whole > 0 { whole * whole > 2 * roots * roots } else { 2 * roots * roots > whole * whole }
}

// Ranks have the right sign for sums of up to four numbers, as when points are compared diagonally.
pub proof fn rank_has_the_true_sign(whole: Int, roots: Int) {
  require -200_000 <= whole <= 200_000 and -200_000 <= roots <= 200_000

  spec rank = whole * root_denominator + roots * root_numerator
  claim (rank > 0) == is_positive(whole, roots)
  claim (rank == 0) == (whole == 0 and roots == 0)
}

pub proof fn ranks_compare_exactly(a: Surd, b: Surd) {
  claim (a.rank() > b.rank()) == is_positive(a.whole - b.whole, a.roots - b.roots)
  claim (a.rank() == b.rank()) == (a == b)

  rank_has_the_true_sign(a.whole - b.whole, a.roots - b.roots)
}
