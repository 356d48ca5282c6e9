import ./samples { full, half, light }

fn look_up(draft: Draft) -> Lookup? { samples.table().look_up(draft) }

test "each column is interpolated between the rows on either side" {
  expect look_up(0.75) == Lookup {
    shallower: light,
    deeper: half,
    found: Row { draft: 0.75, displacement: 622.5, immersion: 8.75, pivot: -0.2 },
  }

  expect look_up(2) == Lookup {
    shallower: half,
    deeper: full,
    found: Row { draft: 2, displacement: 1765, immersion: 9.4, pivot: 0.3 },
  }
}

test "a draft on a row gives that row, even the first and the last" {
  row = each(light, half, full)
  expect look_up(row.draft)?.found == row
}

test "a draft just outside the table gives nothing" {
  expect look_up(0.499999) is none
  expect look_up(3.000001) is none
}

test "a table needs two rows, with rising drafts and displacements" {
  expect Table.new([]) fails :too_few_rows
  expect Table.new([light]) fails :too_few_rows
  expect Table.new([light, full, half]) fails :out_of_order(2)
  expect Table.new([light, Row { ..half, draft: light.draft }]) fails :out_of_order(1)
  expect Table.new([light, Row { ..half, displacement: 400 }]) fails :out_of_order(1)
}

test "the slope isn't rounded before it's compared" {
  // It's a third of a tonne per cm, which would round down to 0.3333.
  shallower = Row { draft: 1, displacement: 100, immersion: 0.2223, pivot: 0 }
  deeper = Row { draft: 1.03, displacement: 101, immersion: 0.5, pivot: 0 }
  expect Table.new([shallower, deeper]) succeeds
  expect Table.new([Row { ..shallower, immersion: 0.2222 }, deeper]) fails :off_slope(_)
}

test "the first pair at fault is named, and its shallower row if both are out" {
  // 6 t per cm is near the slope of 8.9 above this row, but not the 9.5 below it.
  low_half = Row { ..half, immersion: 6 }
  high_full = Row { ..full, immersion: 20 }
  expect Table.new([light, low_half, high_full]) fails :off_slope(fault)
    and fault == OffSlope { index: 1, immersion: 6, shallower: low_half, deeper: high_full }

  high_half = Row { ..half, immersion: 20 }
  expect Table.new([light, high_half, high_full]) fails :off_slope(earlier)
    and earlier == OffSlope { index: 1, immersion: 20, shallower: light, deeper: high_half }
}

// A box with a row at each of these drafts, whose MTC is ten more than the row's position.
fn mtc_table(drafts: [Draft]) -> Table {
  Table.new(List.filled_by(drafts.size, index => Row {
    draft: drafts[index],
    displacement: Tonnes.units(drafts[index].units),
    immersion: 10,
    pivot: 0,
    mtc: Mtc(10 + index),
  }))
}

fn mtc_drafts(table: Table, draft: Draft) -> (Metres, Metres)? {
  table.mtc_rows(draft).map(rows => (rows.shallower.draft, rows.deeper.draft))
}

test "MTC comes from the nearest rows that are at least 0.5 m away" {
  table = mtc_table([1, 1.25, 1.5, 2, 2.5, 2.75, 3])
  expect table.mtc_rows(2)
    == MtcRows { shallower: MtcRow { draft: 1.5, mtc: 12 }, deeper: MtcRow { draft: 2.5, mtc: 14 } }
  expect mtc_drafts(table, 1.999999) == (1.25, 2.5)
  expect mtc_drafts(table, 2.000001) == (1.5, 2.75)
}

test "MTC comes from the table's ends, if no row is 0.5 m away" {
  expect mtc_drafts(mtc_table([1, 1.25, 1.5, 2]), 1) == (1, 1.5)
  expect mtc_drafts(mtc_table([1, 1.25, 1.5, 2]), 2) == (1.5, 2)
  expect mtc_drafts(mtc_table([1, 1.25, 1.5]), each(1, 1.25, 1.5)) == (1, 1.5)
}

expect samples.table().mtc_rows(2) is none
