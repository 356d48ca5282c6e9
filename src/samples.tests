// A small barge that several modules' tests share.
import ./drafts { Factors, Pair, Readings }
import ./hydrostatics { Row, Table }
import ./perpendiculars { Perpendiculars }
import ./units { Draft }
import ./vessel as vessels { Vessel }

pub const vessel = Vessel {
  length_between_marks: 50,
  factors: Factors { ends: 1, middle: 6 },
  table_density: 1.025,
  max_side_difference: 0.5,
}

pub const raked_hull = Perpendiculars {
  length: 60,
  bow_marks_aft: 4,
  middle_marks_aft: 1.5,
  stern_marks_aft: -2,
}

pub const raked_vessel = Vessel { ..vessel, length_between_marks: 54, perpendiculars: raked_hull }

// The table's rows, for a barge that's light, half loaded and full.
pub const light = Row { draft: 0.5, displacement: 400, immersion: 8.6, pivot: -0.3 }
pub const half = Row { draft: 1.5, displacement: 1290, immersion: 9.2, pivot: 0.1 }
pub const full = Row { draft: 3, displacement: 2715, immersion: 9.8, pivot: 0.7 }

pub fn table() -> Table { Table.new([light, half, full]) }

// The readings of a barge that leans to neither side.
pub fn upright(bow: Draft, middle: Draft, stern: Draft) -> Readings {
  Readings {
    bow: Pair { port_side: bow, starboard_side: bow },
    middle: Pair { port_side: middle, starboard_side: middle },
    stern: Pair { port_side: stern, starboard_side: stern },
  }
}
