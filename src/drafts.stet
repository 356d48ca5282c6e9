// Steps 1 and 2: from six readings to one mean draft.
must not panic

import ./units { Draft, Metres, is_rounded, rounded }

pub data Pair { port_side: Draft, starboard_side: Draft }
pub data Readings { bow: Pair, middle: Pair, stern: Pair }

pub type Factor = Decimal(6)
pub type Weight = Factor where 0 <= it <= 1000

// How much the bow and the stern each count in the mean, and how much the middle does.
pub data Weights { ends: Weight, middle: Weight } where ends < middle

pub data Means { bow: Draft, middle: Draft, stern: Draft, weighted: Draft }

// Says that at no place is either side deeper than the other by more than `limit`.
pub spec fn sides_agree(readings: Readings, limit: Draft) -> Bool {
  every pair in [readings.bow, readings.middle, readings.stern] {
    pair.port_side <= pair.starboard_side + limit and pair.starboard_side <= pair.port_side + limit
  }
}

pub spec fn is_pair_mean(mean: Draft, pair: Pair) -> Bool {
  is_rounded(mean.units, pair.port_side.units + pair.starboard_side.units, 2)
}

pub spec fn are_means(means: Means, readings: Readings, weights: Weights) -> Bool {
  ends = weights.ends.units
  middle = weights.middle.units
  total = ends * means.bow.units + middle * means.middle.units + ends * means.stern.units

  is_pair_mean(means.bow, readings.bow)
    and is_pair_mean(means.middle, readings.middle)
    and is_pair_mean(means.stern, readings.stern)
    and is_rounded(means.weighted.units, total, ends + middle + ends)
}

fn Pair.mean(self) -> Draft {
  claim is_pair_mean(result, self)

  Metres.units(rounded((@port_side + @starboard_side).units, 2))
}

pub fn Readings.means(self, weights: Weights) -> Means {
  claim are_means(result, self, weights)

  // No choice of weights puts the barge deeper or shallower than it was seen to be.
  claim result.weighted >= min(result.middle, min(result.bow, result.stern))
  claim result.weighted <= max(result.middle, max(result.bow, result.stern))

  bow = @bow.mean()
  middle = @middle.mean()
  stern = @stern.mean()
  total = weights.ends.units * (bow + stern).units + weights.middle.units * middle.units
  weighted = Metres.units(rounded(total, (weights.ends * 2 + weights.middle).units))
  Means { bow, middle, stern, weighted }
}
