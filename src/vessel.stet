// What's known about the barge itself, whatever it carries.
must not panic

import ./drafts { Factors }
import ./perpendiculars { Perpendiculars }
import ./units { Density, Draft, Length, Metres }

// If there are no `perpendiculars`, the bow and stern marks stand in for them, with the middle
// marks halfway.
// `max_side_difference` is how far apart a port reading and its starboard one may be.
// `load_draft` is the deepest that the barge is allowed to sit.
pub data Vessel {
  length_between_marks: Length,
  factors: Factors,
  table_density: Density,
  max_side_difference: Draft,
  perpendiculars: Perpendiculars? = none,
  load_draft: Draft? = none,
}
  where perpendiculars is not some(hull)
    or hull.length - hull.bow_marks_aft + hull.stern_marks_aft == length_between_marks

// A length along the hull, and the two points that it's between.
pub data Span { length: Length, ends: Ends }
pub type Ends = marks | perpendiculars

// The span that the trim is measured over, and that limits the pivot.
pub fn Vessel.trim_span(self) -> Span {
  claim if @perpendiculars is some(hull) {
    result.length == hull.length and result.ends is :perpendiculars
  } else {
    result.length == @length_between_marks and result.ends is :marks
  }

  hull = @perpendiculars else return Span { length: @length_between_marks, ends: :marks }
  Span { length: hull.length, ends: :perpendiculars }
}

// Marks may lie at most a quarter of the length from their perpendicular or midships, and a pivot
// from the middle. What's dropped is finer than either can be written.
pub fn quarter_of(length: Length) -> Metres { Metres.units(length.units / 4) }

pub fn is_within_quarter(offset: Metres, length: Length) -> Bool {
  claim result == (-length <= offset * 4 <= length)

  -quarter_of(length) <= offset <= quarter_of(length)
}
