// Step 1a: from the drafts at the marks to those at the perpendiculars and midships.
must not panic

import ./units { Depth, Draft, Length, Metres, Position, Trim, is_rounded, rounded }

// The two ends that the table is measured between, which are `length` apart. The other fields say
// how far the marks lie aft of the forward one, midships and the aft one.
pub data Perpendiculars {
  length: Length,
  bow_marks_aft: Position,
  middle_marks_aft: Position,
  stern_marks_aft: Position,
}
  where -length <= bow_marks_aft * 4 <= length
    and -length <= middle_marks_aft * 4 <= length
    and -length <= stern_marks_aft * 4 <= length

pub fn Perpendiculars.length_between_marks(self) -> Metres {
  @length - @bow_marks_aft + @stern_marks_aft
}

// One place along the hull: the mean of its two readings, and the draft that's used for it.
pub data Station { mean: Draft, correction: Metres, draft: Depth }

// `apparent_trim` is the trim between the marks.
pub data Stations { apparent_trim: Trim, bow: Station, middle: Station, stern: Station }

// Says that the stations follow from their pair means. With no perpendiculars, nothing is
// corrected.
pub spec fn are_corrected(stations: Stations, perpendiculars: Perpendiculars?) -> Bool {
  Stations { apparent_trim, bow, middle, stern } = stations

  apparent_trim == stations.stern.mean - stations.bow.mean
    and (every station in [bow, middle, stern] {
      station.draft == station.mean + station.correction
    })
    and if perpendiculars is some(hull) {
      between_marks = hull.length.units - hull.bow_marks_aft.units + hull.stern_marks_aft.units
      fall = -apparent_trim.units
      is_rounded(bow.correction.units, fall * hull.bow_marks_aft.units, between_marks)
        and is_rounded(middle.correction.units, fall * hull.middle_marks_aft.units, between_marks)
        and is_rounded(stern.correction.units, fall * hull.stern_marks_aft.units, between_marks)
    } else {
      bow.correction == 0 and middle.correction == 0 and stern.correction == 0
    }
}

// The drafts are the three pair means.
pub fn correct(
  bow: Draft,
  middle: Draft,
  stern: Draft,
  perpendiculars: Perpendiculars?,
) -> Stations {
  claim result.bow.mean == bow and result.middle.mean == middle and result.stern.mean == stern
  claim are_corrected(result, perpendiculars)

  // The end that was read deeper is still the deeper one, and a level barge stays level.
  claim (result.stern.draft > result.bow.draft) == (stern > bow)
  claim (result.stern.draft < result.bow.draft) == (stern < bow)

  apparent_trim = stern - bow
  hull = perpendiculars else return Stations {
    apparent_trim,
    bow: uncorrected(bow),
    middle: uncorrected(middle),
    stern: uncorrected(stern),
  }

  between_marks = hull.length_between_marks()
  Stations {
    apparent_trim,
    bow: corrected(bow, apparent_trim, hull.bow_marks_aft, between_marks),
    middle: corrected(middle, apparent_trim, hull.middle_marks_aft, between_marks),
    stern: corrected(stern, apparent_trim, hull.stern_marks_aft, between_marks),
  }
}

fn uncorrected(mean: Draft) -> Station { Station { mean, correction: 0, draft: mean } }

fn corrected(
  mean: Draft,
  apparent_trim: Trim,
  marks_aft: Position,
  between_marks: Metres,
) -> Station {
  require -1000 <= apparent_trim <= 1000
  require 0 < between_marks <= 1500, -between_marks <= marks_aft * 2 <= between_marks

  correction = Metres.units(rounded(-apparent_trim.units * marks_aft.units, between_marks.units))
  Station { mean, correction, draft: mean + correction }
}

// Says that `mean` is what's read on a straight hull that draws `forward` and `aft` at its
// perpendiculars, at marks that are `along` / `length` of the way between them.
spec fn is_on_straight_hull(
  mean: Draft,
  forward: Depth,
  aft: Depth,
  along: Int,
  length: Int,
) -> Bool {
  is_rounded(mean.units, forward.units * (length - along) + aft.units * along, length)
}

// Wherever its marks are painted, a hull that isn't bent gets its true drafts, to within one and a
// half millionths of a metre. That's the rounding of the readings and of the corrections.
pub proof fn marks_make_no_difference(
  forward: Depth,
  aft: Depth,
  hull: Perpendiculars,
  bow: Draft,
  middle: Draft,
  stern: Draft,
) {
  require is_on_straight_hull(bow, forward, aft, hull.bow_marks_aft.units, hull.length.units)
  require is_on_straight_hull(
    middle,
    forward,
    aft,
    hull.length.units + 2 * hull.middle_marks_aft.units,
    2 * hull.length.units,
  )
  require is_on_straight_hull(
    stern,
    forward,
    aft,
    hull.length.units + hull.stern_marks_aft.units,
    hull.length.units,
  )
  claim {
    found = correct(bow, middle, stern, hull)
    -1 <= found.bow.draft.units - forward.units <= 1
      and -3 <= 2 * found.middle.draft.units - forward.units - aft.units <= 3
      and -1 <= found.stern.draft.units - aft.units <= 1
  }

  stations = correct(bow, middle, stern, hull)
  (trim, length) = (aft.units - forward.units, hull.length.units)
  (apparent_trim, between_marks) = (stations.apparent_trim.units, hull.length_between_marks().units)
  prove -length <= length * apparent_trim - trim * between_marks <= length
  undoes_slope(
    stations.bow.correction.units, hull.bow_marks_aft.units, apparent_trim, between_marks, trim,
    length,
  )
  undoes_slope(
    stations.middle.correction.units, hull.middle_marks_aft.units, apparent_trim, between_marks,
    trim, length,
  )
  undoes_slope(
    stations.stern.correction.units, hull.stern_marks_aft.units, apparent_trim, between_marks, trim,
    length,
  )
}

// The marks see nearly the hull's true slope, trim / length, so a correction is within one unit of
// what that slope adds at its marks.
proof fn undoes_slope(
  correction: Int,
  marks_aft: Int,
  apparent_trim: Int,
  between_marks: Int,
  trim: Int,
  length: Int,
) {
  require length > 0, between_marks > 0, -between_marks <= 2 * marks_aft <= between_marks
  require -length <= length * apparent_trim - trim * between_marks <= length
  require is_rounded(correction, -apparent_trim * marks_aft, between_marks)
  claim -length <= length * correction + trim * marks_aft <= length
}
