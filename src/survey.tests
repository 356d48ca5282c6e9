import ./samples { upright }
import ./units { Draft }

fn level(draft: Draft, ballast: Load = 0, fuel: Load = 0) -> Condition {
  Condition { readings: upright(draft, draft, draft), density: 1.025, ballast, fuel }
}

fn cargo(before: Condition, after: Condition) -> Tonnes {
  calculate(Survey { before, after }, samples.vessel, samples.table()).cargo
}

test "cargo is the change in displacement, and is negative for a discharge" {
  expect cargo(level(0.5), level(3)) == 2315
  expect cargo(level(3), level(0.5)) == -2315
}

test "ballast that was pumped out and fuel that was burned made room for cargo" {
  expect cargo(level(0.5, ballast: 60, fuel: 5), level(3, ballast: 10, fuel: 4.5)) == 2365.5
}

test "ballast and fuel that were taken on aren't cargo" {
  expect cargo(level(0.5), level(1.5, ballast: 870, fuel: 20)) == 0
}

test "each visit has its own density" {
  expect cargo(Condition { ..level(0.5), density: 1 }, level(0.5)) == 9.756
}

test "a refusal says which visit was outside the table" {
  expect cargo(level(0.4), level(2)) fails Stopped { visit: :before, .. }
  expect cargo(level(1), level(3.1)) fails Stopped { visit: :after, .. }
  expect cargo(level(0.4), level(3.1)) fails Stopped { visit: :before, .. }
}

test "ballast and fuel together may not outweigh the barge, at either visit" {
  full = level(0.5, ballast: 390, fuel: 10)
  overfull = level(0.5, ballast: 390, fuel: 10.001)
  expect cargo(full, level(3)) == 2715
  expect cargo(overfull, level(3)) fails Stopped { visit: :before, reason: :tanks_too_heavy(_) }
  expect cargo(level(3), overfull) fails Stopped { visit: :after, reason: :tanks_too_heavy(_) }
  expect cargo(overfull, level(3.1)) fails Stopped { visit: :after, reason: :outside_table(_) }
}
