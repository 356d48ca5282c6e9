const sagging = Readings {
  bow: Pair { port_side: 2.70, starboard_side: 2.74 },
  middle: Pair { port_side: 2.861, starboard_side: 2.9 },
  stern: Pair { port_side: 2.98, starboard_side: 2.94 },
}

test "each pair is averaged, and the middle counts most" {
  // (2.72 + 6 x 2.8805 + 2.96) / 8
  expect sagging.means(Weights { ends: 1, middle: 6 })
    == Means { bow: 2.72, middle: 2.8805, stern: 2.96, weighted: 2.870375 }
}

test "the user's weights are used, and only their ratio matters" {
  expect sagging.means(Weights { ends: 1, middle: 4 }).weighted == 2.867
  expect sagging.means(Weights { ends: 3, middle: 14 }).weighted == 2.86835
  expect sagging.means(Weights { ends: 0.15, middle: 0.7 }).weighted == 2.86835
  expect sagging.means(Weights { ends: 0, middle: 1 }).weighted == 2.8805
}

test "a level barge's mean is its draft" (draft: Draft, weights: Weights) {
  pair = Pair { port_side: draft, starboard_side: draft }
  expect Readings { bow: pair, middle: pair, stern: pair }.means(weights).weighted == draft
}
