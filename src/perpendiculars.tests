import ./samples

fn drafts(stations: Stations) -> List<Metres> {
  [stations.bow.draft, stations.middle.draft, stations.stern.draft]
}

test "each mean is moved along the waterline, to the point that its marks stand for" {
  expect correct(0.55, 0.635, 0.76, samples.raked_hull) == Stations {
    apparent_trim: 0.21,
    bow: Station { mean: 0.55, correction: -0.015556, draft: 0.534444 },  // -0.21 x 4 / 54
    middle: Station { mean: 0.635, correction: -0.005833, draft: 0.629167 },
    stern: Station { mean: 0.76, correction: 0.007778, draft: 0.767778 },
  }
}

test "trim by the bow reverses each correction" {
  expect drafts(correct(2.76, 2.485, 2.22, samples.raked_hull)) == [2.8, 2.5, 2.2]
}

test "a light bow can be clear of the water" {
  expect correct(0.05, 0.67, 1.22, samples.raked_hull).bow.draft == -0.036667
}

test "the correction is rounded before it's added, with a tie going away from zero" {
  hull = Perpendiculars { length: 4, bow_marks_aft: 1, middle_marks_aft: 0, stern_marks_aft: -1 }
  expect drafts(correct(1, 1, 1.000001, hull)) == [0.999999, 1, 1.000002]
  expect drafts(correct(0, 0, 1000, hull)) == [-500, 0, 1500]
}

test "with no perpendiculars, the drafts are the means" (bow: Draft, middle: Draft, stern: Draft) {
  expect drafts(correct(bow, middle, stern, none)) == [bow, middle, stern]
}

test "a straight hull has the same drafts wherever its marks are" {
  // It draws 1 m forward and 2.2 m aft, so it's 2 cm deeper for each metre.
  (bow, middle, stern) = (each(-15, 0, 4, 15), each(-15, 0, 1, 15), each(-15, -2, 0, 15))
  hull = Perpendiculars {
    length: 60,
    bow_marks_aft: Metres(bow),
    middle_marks_aft: Metres(middle),
    stern_marks_aft: Metres(stern),
  }

  expect drafts(
    correct(straight_draft(bow), straight_draft(30 + middle), straight_draft(60 + stern), hull)
  ) == [1, 1.6, 2.2]
}

fn straight_draft(metres_aft: Int) -> Draft { Metres.units(1_000_000 + 20_000 * metres_aft) }
