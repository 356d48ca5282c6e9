// Step 3: the vessel's hydrostatic table, and looking a draft up in it.
must not panic

import ./units {
  Depth, Draft, Immersion, Load, Metres, Mtc, Position, Tonnes, TonnesPerCm, is_rounded, rounded,
}

// `pivot` is the point that the hull trims around: the longitudinal center of flotation, or LCF.
// A table may have no `mtc`, and an interpolated row never has one.
pub data Row {
  draft: Draft,
  displacement: Load,
  immersion: Immersion,
  pivot: Position,
  mtc: Mtc? = none,
}

// Says that there's a line to interpolate on, and that a deeper hull always displaces more.
spec fn is_table(rows: [Row]) -> Bool {
  rows.size >= 2 and every j in 0..rows.size {
    every i in 0..j {
      rows[i].draft < rows[j].draft and rows[i].displacement < rows[j].displacement
    }
  }
}

// Says that `immersion` is from two thirds of the slope between two rows to one and a half times
// it. The slope is the fraction tonnes / centimetres, and its scale comes from the units
// themselves.
spec fn is_near_slope(immersion: Immersion, shallower: Row, deeper: Row) -> Bool {
  centimetre: Metres = 0.01
  tonnes = (deeper.displacement.units - shallower.displacement.units) * centimetre.units
    * TonnesPerCm(1).units
  centimetres = (deeper.draft.units - shallower.draft.units) * Tonnes(1).units

  2 * tonnes <= 3 * immersion.units * centimetres
    and 2 * immersion.units * centimetres <= 3 * tonnes
}

// Says that each two neighboring rows both have a tonnes per cm that's near the slope between them.
spec fn agrees_with_slopes(rows: [Row]) -> Bool {
  every i in 1..rows.size {
    is_near_slope(rows[i - 1].immersion, rows[i - 1], rows[i])
      and is_near_slope(rows[i].immersion, rows[i - 1], rows[i])
  }
}

spec fn has_every_mtc_or_none(rows: [Row]) -> Bool {
  every row in rows { (row.mtc is none) == (rows[0].mtc is none) }
}

spec fn is_long_enough_for_mtc(rows: [Row]) -> Bool {
  rows[0].mtc is none or rows[rows.size - 1].draft - rows[0].draft >= 0.5
}

// The rise in MTC is measured over this much draft on each side of the mean, if the table has it.
const mtc_reach: Metres = 0.5

pub type Table { pub readonly rows: List<Row> }
  claim is_table(@rows)
  claim agrees_with_slopes(@rows)
  claim has_every_mtc_or_none(@rows) and is_long_enough_for_mtc(@rows)

pub type TableError =
  | too_few_rows
  | out_of_order(index: Size)
  | too_short_for_mtc(Metres)
  | off_slope(OffSlope)

// The row at `index` is one of these two, and its `immersion` is too far from the slope between
// them.
pub data OffSlope { index: Size, immersion: Immersion, shallower: Row, deeper: Row }

pub fn Table.new(take rows: List<Row>) -> Table {
  proved require has_every_mtc_or_none(rows)
  claim succeeds
    == (is_table(old rows) and is_long_enough_for_mtc(old rows) and agrees_with_slopes(old rows))
  claim if succeeds { result.rows == old rows }
  claim if fails TableError(:out_of_order(index)) { index < (old rows).size }
  claim if fails TableError(:off_slope(fault)) { fault.index < (old rows).size }

  if rows.size < 2 { fail TableError.too_few_rows }
  for index in 1..rows.size {
    (previous, row) = (rows[index - 1], rows[index])
    if row.draft <= previous.draft or row.displacement <= previous.displacement {
      fail TableError.out_of_order(index)
    }
  }

  span = rows[rows.size - 1].draft - rows[0].draft
  if rows[0].mtc is not none and span < mtc_reach { fail TableError.too_short_for_mtc(span) }

  // Any other mistake is reported first, wherever it is.
  for index in 1..rows.size {
    (shallower, deeper) = (rows[index - 1], rows[index])
    check_slope(index - 1, shallower.immersion, shallower, deeper)
    check_slope(index, deeper.immersion, shallower, deeper)
  }

  Table { rows }
}

fn check_slope(index: Size, immersion: Immersion, shallower: Row, deeper: Row) {
  // Both are in hundred-millionths of a tonne, so nothing is rounded.
  rise = (deeper.displacement - shallower.displacement).units * 100_000
  predicted_rise = immersion.units * (deeper.draft - shallower.draft).units
  if 3 * predicted_rise < 2 * rise or 2 * predicted_rise > 3 * rise {
    fail TableError.off_slope(OffSlope { index, immersion, shallower, deeper })
  }
}

pub fn Table.first(self) -> Row { @rows[0] }
pub fn Table.last(self) -> Row { @rows[@rows.size - 1] }

// The row that was interpolated, and the two rows of the table that it came from.
pub data Lookup { shallower: Row, deeper: Row, found: Row }

// Says that `lookup.found` is at `draft`, on the straight line between two neighboring rows.
pub spec fn is_lookup(lookup: Lookup, table: Table, draft: Depth) -> Bool {
  Lookup { shallower, deeper, found } = lookup
  span = deeper.draft.units - shallower.draft.units
  along = draft.units - shallower.draft.units

  (any i in 1..table.rows.size { table.rows[i - 1] == shallower and table.rows[i] == deeper })
    and shallower.draft <= draft <= deeper.draft
    and found.draft == draft
    and is_on_line(
      found.displacement.units, shallower.displacement.units, deeper.displacement.units, along,
      span,
    )
    and is_on_line(
      found.immersion.units, shallower.immersion.units, deeper.immersion.units, along, span,
    )
    and is_on_line(found.pivot.units, shallower.pivot.units, deeper.pivot.units, along, span)
}

spec fn is_on_line(value: Int, start: Int, end: Int, along: Int, span: Int) -> Bool {
  is_rounded(value, start * span + (end - start) * along, span)
}

// A deeper draft never displaces less, whichever rows each was looked up between.
pub proof fn deeper_is_heavier(table: Table, light: Lookup, deep: Lookup) {
  require is_lookup(light, table, light.found.draft), is_lookup(deep, table, deep.found.draft)
  claim if light.found.draft <= deep.found.draft {
    light.found.displacement <= deep.found.displacement
  }

  prove light.shallower.draft < light.deeper.draft
    and light.shallower.displacement < light.deeper.displacement
  prove deep.shallower.draft < deep.deeper.draft
    and deep.shallower.displacement < deep.deeper.displacement
  prove light.shallower.displacement <= light.found.displacement <= light.deeper.displacement
  prove deep.shallower.displacement <= deep.found.displacement <= deep.deeper.displacement

  if light.shallower.draft == deep.shallower.draft {
    rising_line(
      light.found.displacement.units,
      deep.found.displacement.units,
      light.shallower.displacement.units,
      light.deeper.displacement.units,
      light.found.draft.units - light.shallower.draft.units,
      deep.found.draft.units - light.shallower.draft.units,
      light.deeper.draft.units - light.shallower.draft.units,
    )
  } else if deep.shallower.draft < light.shallower.draft and light.found.draft <= deep.found.draft {
    // Both are on the one row that their pairs share.
    prove deep.deeper.draft <= light.shallower.draft
    prove deep.deeper == light.shallower
    prove light.found.displacement == light.shallower.displacement
  }
}

proof fn rising_line(low: Int, high: Int, start: Int, end: Int, near: Int, far: Int, span: Int) {
  require span >= 1, start <= end
  require is_on_line(low, start, end, near, span), is_on_line(high, start, end, far, span)
  claim if near <= far { low <= high }
}

// Returns none for a draft outside the table.
pub fn Table.look_up(self, draft: Depth) -> Lookup? {
  claim (result is none) == (draft < @rows[0].draft or draft > @rows[@rows.size - 1].draft)
  claim if result is some(lookup) { is_lookup(lookup, self, draft) }

  // The weight is never one that lies beyond the rows that it came from.
  claim if result is some(lookup) {
    lookup.shallower.displacement <= lookup.found.displacement <= lookup.deeper.displacement
  }

  // The trim correction never gets a tonnes per cm that those rows' own weights contradict.
  claim if result is some(lookup) {
    is_near_slope(lookup.found.immersion, lookup.shallower, lookup.deeper)
  }

  if draft < @first().draft { return none }
  for index in 1..@rows.size {
    shallower = @rows[index - 1]
    deeper = @rows[index]
    if draft <= deeper.draft {
      return Lookup { shallower, deeper, found: row_between(shallower, deeper, draft) }
    }
  }

  none
}

fn row_between(shallower: Row, deeper: Row, draft: Draft) -> Row {
  require shallower.draft <= draft <= deeper.draft, shallower.draft < deeper.draft

  span = (deeper.draft - shallower.draft).units
  along = (draft - shallower.draft).units
  displacement = interpolate(shallower.displacement.units, deeper.displacement.units, along, span)
  immersion = interpolate(shallower.immersion.units, deeper.immersion.units, along, span)
  pivot = interpolate(shallower.pivot.units, deeper.pivot.units, along, span)
  Row {
    draft,
    displacement: Tonnes.units(displacement),
    immersion: TonnesPerCm.units(immersion),
    pivot: Metres.units(pivot),
  }
}

fn interpolate(start: Int, end: Int, along: Int, span: Int) -> Int {
  require 0 <= along <= span, span >= 1
  require -(1 << 60) <= start <= 1 << 60, -(1 << 60) <= end <= 1 << 60
  claim is_on_line(result, start, end, along, span)
  claim min(start, end) <= result <= max(start, end)

  rounded(i128(start) * (span - along) + i128(end) * along, span)
}

// The two rows that the rise in MTC is measured between.
pub data MtcRows { shallower: MtcRow, deeper: MtcRow } where deeper.draft - shallower.draft >= 0.5
pub data MtcRow { draft: Draft, mtc: Mtc }

// Says that the rows are the nearest that are at least 0.5 m from `draft` on each side, or else the
// table's ends.
pub spec fn are_mtc_rows(found: MtcRows, table: Table, draft: Depth) -> Bool {
  MtcRows { shallower, deeper } = found
  rows = table.rows

  (any row in rows { row.draft == shallower.draft and row.mtc == shallower.mtc })
    and (shallower.draft <= draft - 0.5 or shallower.draft == rows[0].draft)
    and (every row in rows { row.draft > draft - 0.5 or row.draft <= shallower.draft })
    and (any row in rows { row.draft == deeper.draft and row.mtc == deeper.mtc })
    and (deeper.draft >= draft + 0.5 or deeper.draft == rows[rows.size - 1].draft)
    and (every row in rows { row.draft < draft + 0.5 or row.draft >= deeper.draft })
}

// Returns none if the table has no MTC.
pub fn Table.mtc_rows(self, draft: Depth) -> MtcRows? {
  proved require @rows[0].draft <= draft <= @rows[@rows.size - 1].draft
  claim (result is none) == (@rows[0].mtc is none)
  claim if result is some(found) { are_mtc_rows(found, self, draft) }

  if @first().mtc is none { return none }
  shallower = @rows.find_last_where(row => row.draft <= draft - mtc_reach) else 0
  deeper = @rows.find_where(row => row.draft >= draft + mtc_reach) else (@rows.size - 1)
  MtcRows { shallower: mtc_row(@rows[shallower]), deeper: mtc_row(@rows[deeper]) }
}

fn mtc_row(row: Row) -> MtcRow {
  proved require row.mtc is not none

  MtcRow { draft: row.draft, mtc: row.mtc else never }
}
