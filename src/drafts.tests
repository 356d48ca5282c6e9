import ./samples

const sagging = Readings {
  bow: Pair { port_side: 2.70, starboard_side: 2.74 },
  middle: Pair { port_side: 2.861, starboard_side: 2.9 },
  stern: Pair { port_side: 2.98, starboard_side: 2.94 },
}

test "each pair is averaged, and the middle counts most" {
  // (2.72 + 6 x 2.8805 + 2.96) / 8
  Means { stations, weighted } = sagging.means(Factors { ends: 1, middle: 6 }, none)
  expect stations.bow.mean == 2.72 and stations.middle.mean == 2.8805
  expect stations.stern.mean == 2.96 and weighted == 2.870375
}

test "the user's factors are used, and only their ratio matters" {
  expect sagging.means(Factors { ends: 1, middle: 4 }, none).weighted == 2.867
  expect sagging.means(Factors { ends: 3, middle: 14 }, none).weighted == 2.86835
  expect sagging.means(Factors { ends: 0.15, middle: 0.7 }, none).weighted == 2.86835
  expect sagging.means(Factors { ends: 0, middle: 1 }, none).weighted == 2.8805
}

test "a level barge's mean is its draft" (draft: Draft, factors: Factors) {
  pair = Pair { port_side: draft, starboard_side: draft }
  expect Readings { bow: pair, middle: pair, stern: pair }.means(factors, none).weighted == draft
}

test "with perpendiculars, it's the corrected drafts that are weighted" {
  // (2.702222 + 6 x 2.873833 + 2.968889) / 8
  expect sagging.means(Factors { ends: 1, middle: 6 }, samples.raked_hull).weighted == 2.864264
}
