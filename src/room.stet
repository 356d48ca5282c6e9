// Works out how much more the barge can take before it's down to its load draft.
must not panic

import ./hydrostatics { Lookup }
import ./units { Density, Tonnes, is_rounded }
import ./weighing { Vessel, Weighing, corrected_for_density }

// The table at the load draft, and the room that this leaves at each visit.
pub data Rooms { lookup: Lookup, before: Room, after: Room }

// `in_this_water` is what the barge would weigh, level at its load draft. `left` is negative if
// it's overloaded.
pub data Room { in_this_water: Tonnes, left: Tonnes }

pub spec fn is_room(
  room: Room,
  lookup: Lookup,
  weighing: Weighing,
  density: Density,
  vessel: Vessel,
) -> Bool {
  scaled = lookup.found.displacement.units * density.units

  is_rounded(room.in_this_water.units, scaled, vessel.table_density.units)
    and room.left == room.in_this_water - weighing.displacement
}

// `lookup` is at the load draft. `weighing` and `density` are one visit's.
pub fn Room.new(lookup: Lookup, weighing: Weighing, density: Density, vessel: Vessel) -> Room {
  proved require weighing.displacement >= 0
  claim is_room(result, lookup, weighing, density, vessel)

  in_this_water = corrected_for_density(lookup.found.displacement, density, vessel.table_density)
  Room { in_this_water, left: in_this_water - weighing.displacement }
}
