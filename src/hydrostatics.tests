const light = Row { draft: 0.5, displacement: 400, immersion: 8.6, pivot: -0.3 }
const half = Row { draft: 1.5, displacement: 1290, immersion: 9.2, pivot: 0.1 }
const full = Row { draft: 3, displacement: 2715, immersion: 9.8, pivot: 0.7 }

fn look_up(draft: Draft) -> Lookup? { Table.new([light, half, full]).look_up(draft) }

test "each column is interpolated between the rows on either side" {
  expect look_up(0.75) == Lookup {
    shallower: light,
    deeper: half,
    found: Row { draft: 0.75, displacement: 622.5, immersion: 8.75, pivot: -0.2 },
  }

  expect look_up(2) == Lookup {
    shallower: half,
    deeper: full,
    found: Row { draft: 2, displacement: 1765, immersion: 9.4, pivot: 0.3 },
  }
}

test "a draft on a row gives that row, even the first and the last" {
  row = each(light, half, full)
  expect look_up(row.draft)?.found == row
}

test "a draft just outside the table gives nothing" {
  expect look_up(0.499999) is none
  expect look_up(3.000001) is none
}

test "a table needs two rows, with rising drafts and displacements" {
  expect Table.new([]) fails :too_few_rows
  expect Table.new([light]) fails :too_few_rows
  expect Table.new([light, full, half]) fails :out_of_order(2)
  expect Table.new([light, Row { ..half, draft: light.draft }]) fails :out_of_order(1)
  expect Table.new([light, Row { ..half, displacement: 400 }]) fails :out_of_order(1)
}
