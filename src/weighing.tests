import ./drafts { Factors }
import ./samples { upright }
import ./units { Mtc }

fn weigh_sample(readings: Readings, density: Density = 1.025) -> Weighing {
  weigh(readings, density, samples.vessel, samples.table())
}

test "trim is corrected first, and then density" {
  Weighing { flotation, displacement } = weigh_sample(upright(1.75, 2, 2.25), 1)
  expect flotation.lookup.found.displacement == 1765
  expect flotation.trim == 0.5
  expect flotation.trim_correction == 2.82  // 0.5 x 0.3 / 50 x 100 x 9.4
  expect flotation.trimmed == 1767.82
  expect displacement == 1724.702  // 1767.82 x 1 / 1.025
}

test "trim adds weight when the pivot is toward the deeper end" {
  // The pivot is 0.3 m aft at a draft of 2 m, and 0.2 m forward at 0.75 m.
  expect weigh_sample(upright(1.75, 2, 2.25)).flotation.trim_correction == 2.82
  expect weigh_sample(upright(2.25, 2, 1.75)).flotation.trim_correction == -2.82
  expect weigh_sample(upright(0.5, 0.75, 1)).flotation.trim_correction == -1.75
  expect weigh_sample(upright(1, 0.75, 0.5)).flotation.trim_correction == 1.75
}

test "a level barge on the first or last row is weighed" {
  expect weigh_sample(upright(0.5, 0.5, 0.5)).displacement == 400
  expect weigh_sample(upright(3, 3, 3)).displacement == 2715
}

test "a mean draft outside the table is refused" {
  draft: Draft = each(0, 0.499, 3.001, 1000)
  expect weigh_sample(upright(draft, draft, draft)) fails :draft_outside_table(_)
}

test "one end may be outside the table, since only the mean is looked up" {
  expect weigh_sample(upright(2.7, 2.9, 3.1)).flotation.lookup.found.displacement == 2620
}

test "trim may not carry the weight past either end of the table" {
  expect weigh_sample(upright(2.9, 3, 3.1)) fails :trim_outside_table(_)
  expect weigh_sample(upright(0.4, 0.5, 0.6)) fails :trim_outside_table(_)
  expect weigh_sample(upright(3.1, 3, 2.9)).displacement == 2712.256
}

test "density may carry the weight past the table, since the draft is still in it" {
  expect weigh_sample(upright(0.5, 0.5, 0.5), 1).displacement == 390.244
}

fn weigh_raked(readings: Readings) -> Weighing {
  weigh(readings, 1.025, samples.raked_vessel, samples.table())
}

test "with perpendiculars, the trim and its length are those between them" {
  flotation = weigh_raked(upright(1.74, 2.015, 2.28)).flotation
  expect flotation.means.weighted == 2 and flotation.trim == 0.6
  expect flotation.trim_correction == 2.82  // 0.6 x 0.3 / 60 x 100 x 9.4
}

test "a bow draft below zero is used, but a mean below zero is outside the table" {
  expect weigh_raked(upright(0, 0.825, 1.62)).flotation.trim == 1.8
  expect weigh_raked(upright(0, 0.825, 1.62)).flotation.means.weighted == 0.78

  table = Table.new([
    Row { draft: 0, displacement: 0, immersion: 8, pivot: 0 },
    Row { draft: 1, displacement: 800, immersion: 8, pivot: 0 },
  ])

  vessel = Vessel { ..samples.raked_vessel, factors: Factors { ends: 0, middle: 1 } }
  expect weigh(upright(0, 0.015, 0.54), 1.025, vessel, table).displacement == 0
  expect weigh(upright(0, 0.014999, 0.54), 1.025, vessel, table) fails :draft_outside_table(means)
    and means.weighted == -0.000001
}

// The sample table, whose MTC goes from 30 at 1.5 m to this at 3 m.
fn weigh_with_mtc(readings: Readings, last_mtc: Mtc, vessel: Vessel = samples.vessel) -> Weighing {
  var rows = samples.table().rows.map(row => Row { ..row, mtc: 30 })
  rows[2].mtc = last_mtc
  weigh(readings, 1, vessel, Table.new(rows))
}

test "both trim corrections are added, ahead of density" {
  Weighing { flotation, displacement } = weigh_with_mtc(upright(1.75, 2, 2.25), 42)
  expect flotation.second?.correction == 2  // 50 x 0.5 x 0.5 / 50 x 12 / 1.5
  expect flotation.trimmed == 1769.82       // 1765 + 2.82 + 2
  expect displacement == 1726.654
}

test "the second correction's sign is that of the rise in MTC, whichever end is deeper" {
  readings = each(upright(1.75, 2, 2.25), upright(2.25, 2, 1.75))
  expect weigh_with_mtc(readings, 42).flotation.second?.correction == 2
  expect weigh_with_mtc(readings, 30).flotation.second?.correction == 0
  expect weigh_with_mtc(readings, 18).flotation.second?.correction == -2
}

test "the second correction uses the trim and the length between perpendiculars, if there are any" {
  flotation = weigh_with_mtc(upright(1.74, 2.015, 2.28), 42, samples.raked_vessel).flotation
  expect flotation.second?.correction == 2.4  // 50 x 0.6 x 0.6 / 60 x 12 / 1.5
}

test "only the total of the two trim corrections is held to the table" {
  // On the last row, the first correction adds 2.744 t and the second takes only 0.8 t away.
  expect weigh_with_mtc(upright(2.9, 3, 3.1), 0.001) fails :trim_outside_table(_)

  // Here they're 20.58 t and 30 t.
  expect weigh_with_mtc(upright(2.25, 3, 3.75), 10).flotation.trimmed == 2705.58
}
