// The units of a survey, and the one way in which figures are rounded.
//
// Figures are exact decimals, kept to the places that the report shows, so that a surveyor can redo
// any line from the ones above it. A density's range is there to catch slips. The other upper
// limits are far beyond any vessel, and are only there so that the arithmetic can't overflow.

pub type Metres = Decimal(6)
pub type Tonnes = Decimal(3)
pub type TonnesPerCm = Decimal(4)
pub type TonneMetresPerCm = Decimal(3)
pub type TonnesPerCubicMetre = Decimal(6)
pub type Unitless = Decimal(6)

pub type Draft = Metres where 0 <= it <= 1000
pub type Length = Metres where 1 <= it <= 1000
pub type Load = Tonnes where 0 <= it <= 10_000_000

// A draft that's worked out and not read. It's below zero where the hull is clear of the water.
pub type Depth = Metres where -500 <= it <= 1500

// It's positive when the stern is deeper.
pub type Trim = Metres where -2000 <= it <= 2000

// The weight that sinks the hull one more centimetre.
pub type Immersion = TonnesPerCm where 0 < it <= 10_000

// The moment that changes the trim by one centimetre, or MTC.
pub type Mtc = TonneMetresPerCm where 0 < it <= 1_000_000

// How far one point of the hull lies aft of another. Forward is negative.
pub type Position = Metres where -1000 <= it <= 1000

// How much a draft counts in the weighted mean.
pub type Factor = Unitless where 0 <= it <= 1000

// A harbour's water is in this range, whether it's fresh or salt. Brine isn't.
pub type Density = TonnesPerCubicMetre where 0.95 <= it <= 1.05

// Says that `figure` is the whole number nearest to the fraction, with a tie going away from zero.
pub spec fn is_rounded(figure: Int, numerator: Int, denominator: Int) -> Bool {
  twice_error = 2 * (figure * denominator - numerator)
  if numerator >= 0 {
    -denominator < twice_error <= denominator
  } else {
    -denominator <= twice_error < denominator
  }
}

pub proof fn rounding_keeps_order(
  a: Int,
  a_numerator: Int,
  b: Int,
  b_numerator: Int,
  denominator: Int,
) {
  require denominator >= 1
  require is_rounded(a, a_numerator, denominator), is_rounded(b, b_numerator, denominator)
  claim if a_numerator <= b_numerator { a <= b }
  claim if a_numerator >= b_numerator { a >= b }
}

pub fn rounded(numerator: i128, denominator: Int) -> Int {
  require denominator >= 1
  proved require -denominator * (1 << 60) <= numerator <= denominator * (1 << 60)
  claim is_rounded(result, numerator, denominator)

  Int(numerator.div_round(denominator, :half_up) else never)
}

expect rounded(14, 10) == 1
expect rounded(15, 10) == 2
expect rounded(25, 10) == 3
expect rounded(-14, 10) == -1
expect rounded(-15, 10) == -2
