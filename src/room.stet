// Works out how much more the barge can take before it's down to its load draft.
must not panic

import ./drafts { Readings, floats_level_at }
import ./hydrostatics { Lookup, Table, deeper_is_heavier, is_lookup }
import ./units { Density, Draft, Tonnes, is_rounded, rounding_keeps_order }
import ./vessel { Vessel }
import ./weighing { Weighing, corrected_for_density, is_weighing, level_needs_no_correction }

// The table at the load draft, and the room that this leaves at each visit.
pub data Rooms { lookup: Lookup, before: Room, after: Room }

// `in_this_water` is what the barge would weigh, level at its load draft. `left` is negative if
// it's overloaded.
pub data Room { in_this_water: Tonnes, left: Tonnes }

pub spec fn is_room(
  room: Room,
  lookup: Lookup,
  weighing: Weighing,
  density: Density,
  vessel: Vessel,
) -> Bool {
  scaled = lookup.found.displacement.units * density.units

  is_rounded(room.in_this_water.units, scaled, vessel.table_density.units)
    and room.left == room.in_this_water - weighing.displacement
}

// `lookup` is at the load draft. `weighing` and `density` are one visit's.
pub fn Room.new(lookup: Lookup, weighing: Weighing, density: Density, vessel: Vessel) -> Room {
  proved require weighing.displacement >= 0
  claim is_room(result, lookup, weighing, density, vessel)

  in_this_water = corrected_for_density(lookup.found.displacement, density, vessel.table_density)
  Room { in_this_water, left: in_this_water - weighing.displacement }
}

// A level barge's room has the sign of its distance from the load draft, unless it rounds to zero.
pub proof fn follows_the_draft(
  room: Room,
  lookup: Lookup,
  weighing: Weighing,
  readings: Readings,
  density: Density,
  vessel: Vessel,
  table: Table,
  draft: Draft,
) {
  require floats_level_at(readings, draft), is_weighing(weighing, readings, density, vessel, table)
  require is_lookup(lookup, table, lookup.found.draft),
    is_room(room, lookup, weighing, density, vessel)
  claim if draft >= lookup.found.draft { room.left <= 0 }
  claim if draft <= lookup.found.draft { room.left >= 0 }

  flotation = weighing.flotation
  level_needs_no_correction(flotation, readings, vessel, table, draft)
  deeper_is_heavier(table, flotation.lookup, lookup)
  deeper_is_heavier(table, lookup, flotation.lookup)
  rounding_keeps_order(
    weighing.displacement.units,
    flotation.trimmed.units * density.units,
    room.in_this_water.units,
    lookup.found.displacement.units * density.units,
    vessel.table_density.units,
  )
}
