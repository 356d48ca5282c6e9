// Steps 1 and 2: from six readings to one mean draft.
must not panic

import ./perpendiculars { Perpendiculars, Stations, are_corrected, correct }
import ./units { Depth, Draft, Factor, Metres, is_rounded, rounded }

pub data Pair { port_side: Draft, starboard_side: Draft }
pub data Readings { bow: Pair, middle: Pair, stern: Pair }

// How much the bow and the stern each count in the mean, and how much the middle does.
pub data Factors { ends: Factor, middle: Factor } where ends < middle

pub data Means { stations: Stations, weighted: Depth }

// Says that at no place is either side deeper than the other by more than `limit`.
pub spec fn sides_agree(readings: Readings, limit: Draft) -> Bool {
  every pair in [readings.bow, readings.middle, readings.stern] {
    pair.port_side <= pair.starboard_side + limit and pair.starboard_side <= pair.port_side + limit
  }
}

pub spec fn is_deeper_anywhere(readings: Readings, draft: Draft) -> Bool {
  any pair in [readings.bow, readings.middle, readings.stern] {
    pair.port_side > draft or pair.starboard_side > draft
  }
}

pub spec fn is_pair_mean(mean: Draft, pair: Pair) -> Bool {
  is_rounded(mean.units, pair.port_side.units + pair.starboard_side.units, 2)
}

// Says that the barge is level and unbent, at this draft.
pub spec fn floats_level_at(readings: Readings, draft: Draft) -> Bool {
  is_pair_mean(draft, readings.bow)
    and is_pair_mean(draft, readings.middle)
    and is_pair_mean(draft, readings.stern)
}

pub spec fn are_means(
  means: Means,
  readings: Readings,
  factors: Factors,
  perpendiculars: Perpendiculars?,
) -> Bool {
  Stations { bow, middle, stern, .. } = means.stations
  (ends, center) = (factors.ends.units, factors.middle.units)
  total = ends * bow.draft.units + center * middle.draft.units + ends * stern.draft.units

  is_pair_mean(bow.mean, readings.bow)
    and is_pair_mean(middle.mean, readings.middle)
    and is_pair_mean(stern.mean, readings.stern)
    and are_corrected(means.stations, perpendiculars)
    and is_rounded(means.weighted.units, total, ends + center + ends)
}

pub fn Readings.deepest(self) -> Draft {
  claim every draft: Draft { (result > draft) == is_deeper_anywhere(self, draft) }

  max(@bow.deeper_side(), max(@middle.deeper_side(), @stern.deeper_side()))
}

fn Pair.deeper_side(self) -> Draft { max(@port_side, @starboard_side) }

fn Pair.mean(self) -> Draft {
  claim is_pair_mean(result, self)

  Metres.units(rounded((@port_side + @starboard_side).units, 2))
}

pub fn Readings.means(self, factors: Factors, perpendiculars: Perpendiculars?) -> Means {
  claim are_means(result, self, factors, perpendiculars)

  // No choice of factors puts the barge deeper or shallower than it is at all three places.
  claim {
    Stations { bow, middle, stern, .. } = result.stations
    result.weighted >= min(middle.draft, min(bow.draft, stern.draft))
      and result.weighted <= max(middle.draft, max(bow.draft, stern.draft))
  }

  stations = correct(@bow.mean(), @middle.mean(), @stern.mean(), perpendiculars)
  (bow, middle, stern) = (stations.bow.draft, stations.middle.draft, stations.stern.draft)
  total = factors.ends.units * (bow + stern).units + factors.middle.units * middle.units
  weighted = Metres.units(rounded(total, (factors.ends * 2 + factors.middle).units))
  Means { stations, weighted }
}
