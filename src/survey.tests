import ./samples { upright }

fn level(draft: Draft, ballast: Load = 0, fuel: Load = 0) -> Condition {
  Condition { readings: upright(draft, draft, draft), density: 1.025, ballast, fuel }
}

fn cargo(before: Condition, after: Condition) -> Tonnes {
  calculate(Survey { before, after }, samples.vessel, samples.table()).cargo
}

test "cargo is the change in displacement, and is negative for a discharge" {
  expect cargo(level(0.5), level(3)) == 2315
  expect cargo(level(3), level(0.5)) == -2315
}

test "ballast that was pumped out and fuel that was burned made room for cargo" {
  expect cargo(level(0.5, ballast: 60, fuel: 5), level(3, ballast: 10, fuel: 4.5)) == 2365.5
}

test "ballast and fuel that were taken on aren't cargo" {
  expect cargo(level(0.5), level(1.5, ballast: 870, fuel: 20)) == 0
}

test "each visit has its own density" {
  expect cargo(Condition { ..level(0.5), density: 1 }, level(0.5)) == 9.756
}

test "a refusal says which visit was outside the table" {
  expect cargo(level(0.4), level(2)) fails :at_visit(:before, _)
  expect cargo(level(1), level(3.1)) fails :at_visit(:after, _)
  expect cargo(level(0.4), level(3.1)) fails :at_visit(:before, _)
}

test "ballast and fuel together may not outweigh the barge, at either visit" {
  full = level(0.5, ballast: 390, fuel: 10)
  overfull = level(0.5, ballast: 390, fuel: 10.001)
  expect cargo(full, level(3)) == 2715
  expect cargo(overfull, level(3)) fails :at_visit(:before, :tanks_too_heavy(_))
  expect cargo(level(3), overfull) fails :at_visit(:after, :tanks_too_heavy(_))
  expect cargo(overfull, level(3.1)) fails :at_visit(:after, :outside_table(_))
}

fn rooms(before: Condition, after: Condition, load_draft: Draft) -> Rooms {
  vessel = Vessel { ..samples.vessel, load_draft }
  calculate(Survey { before, after }, vessel, samples.table()).rooms
    else panic("there's a load draft")
}

test "the room is what the load draft weighs in each visit's water, less the barge" {
  Rooms { lookup, before, after } = rooms(Condition { ..level(0.5), density: 1 }, level(1.5), 2)
  expect lookup.found.displacement == 1765
  expect before == Room { in_this_water: 1721.951, left: 1331.707 }  // The barge weighs 390.244 t.
  expect after == Room { in_this_water: 1765, left: 475 }
}

test "ballast and fuel stay on board, and an overloaded barge is still weighed" {
  found = rooms(level(1.5, ballast: 60, fuel: 5), level(3), 2)
  expect found.before.left == 475 and found.after.left == -950
}

test "a barge that's level at its load draft has no room left, in any water" (density: Density) {
  draft: Draft = each(0.5, 1.234567, 1.5, 3)
  expect rooms(level(1), Condition { ..level(draft), density }, draft).after.left == 0
}

test "a load draft outside the table stops the calculation, once nothing else does" {
  draft: Draft = each(0, 0.499999, 3.000001, 1000)
  expect rooms(level(1), level(2), draft) fails :load_draft_outside_table(_)
  expect rooms(level(1), level(3.1), draft) fails :at_visit(:after, :outside_table(_))
  expect rooms(level(1), level(2, ballast: 2000), draft) fails :at_visit(
    :after,
    :tanks_too_heavy(_),
  )
}
