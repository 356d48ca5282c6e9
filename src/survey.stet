// Works out the cargo from two weighings, and the room that each leaves.
must not panic

import ./drafts { Readings, floats_level_at }
import ./hydrostatics { Table, is_lookup }
import ./room { Room, Rooms, is_room }
import ./units { Density, Draft, Load, Tonnes }
import ./vessel { Vessel }
import ./weighing { Refusal, Weighing, covers_draft, is_inside, is_justified, is_weighing, weigh }

// What the surveyor records at one visit.
pub data Condition { readings: Readings, density: Density, ballast: Load, fuel: Load }
pub data Survey { before: Condition, after: Condition }

pub type Visit = before | after
pub type Stopped = at_visit(Visit, Reason) | load_draft_outside_table(Draft)
pub type Reason = outside_table(Refusal) | tanks_too_heavy(Tanks)

// What's said to be in the tanks, and the weighing of the whole barge that they're part of.
pub data Tanks { ballast: Load, fuel: Load, weighing: Weighing }

// The range covers the heaviest weighing.
pub type Cargo = Tonnes where -12_000_000 <= it <= 12_000_000

// Each change is after minus before, so `cargo` is negative for a discharge.
pub data Outcome {
  before: Weighing,
  after: Weighing,
  displacement_change: Tonnes,
  ballast_change: Tonnes,
  fuel_change: Tonnes,
  cargo: Cargo,
  rooms: Rooms?,  // They're there if the vessel has a load draft.
}

spec fn Survey.at(self, visit: Visit) -> Condition {
  match visit {
    :before => @before
    :after => @after
  }
}

// Says that the reason's figures are this visit's, and that they really do rule out a cargo figure.
spec fn is_reason(reason: Reason, seen: Condition, vessel: Vessel, table: Table) -> Bool {
  match reason {
    :outside_table(refusal) => is_justified(refusal, seen.readings, vessel, table)
    :tanks_too_heavy(tanks) => tanks.ballast == seen.ballast
      and tanks.fuel == seen.fuel
      and is_weighing(tanks.weighing, seen.readings, seen.density, vessel, table)
      and seen.ballast + seen.fuel > tanks.weighing.displacement
  }
}

pub fn calculate(survey: Survey, vessel: Vessel, table: Table) -> Outcome {
  claim if succeeds {
    is_weighing(result.before, survey.before.readings, survey.before.density, vessel, table)
      and is_weighing(result.after, survey.after.readings, survey.after.density, vessel, table)
  }

  claim if succeeds {
    result.displacement_change == result.after.displacement - result.before.displacement
      and result.ballast_change == survey.after.ballast - survey.before.ballast
      and result.fuel_change == survey.after.fuel - survey.before.fuel
      and result.cargo == result.displacement_change - result.ballast_change - result.fuel_change
  }

  // There's no cargo figure unless both weighings stayed inside the table.
  claim if succeeds {
    is_inside(result.before.flotation, table) and is_inside(result.after.flotation, table)
  }

  // Nor is there one unless the barge was heavy enough to hold its ballast and fuel.
  claim if succeeds {
    survey.before.ballast + survey.before.fuel <= result.before.displacement
      and survey.after.ballast + survey.after.fuel <= result.after.displacement
  }

  // The room is given just when there's a load draft, and never from outside the table.
  claim if succeeds { (result.rooms is none) == (vessel.load_draft is none) }
  claim if succeeds and result.rooms is some(rooms) and vessel.load_draft is some(draft) {
    covers_draft(table, draft)
      and is_lookup(rooms.lookup, table, draft)
      and is_room(rooms.before, rooms.lookup, result.before, survey.before.density, vessel)
      and is_room(rooms.after, rooms.lookup, result.after, survey.after.density, vessel)
  }

  claim if fails Stopped(stopped) {
    match stopped {
      :at_visit(visit, reason) => is_reason(reason, survey.at(visit), vessel, table)
      :load_draft_outside_table(draft) =>
        vessel.load_draft == draft and not covers_draft(table, draft)
    }
  }

  // If the tanks account for all of the change in weight, nothing is billed.
  claim if succeeds {
    dry_before = result.before.displacement - survey.before.ballast - survey.before.fuel
    dry_after = result.after.displacement - survey.after.ballast - survey.after.fuel
    (result.cargo == 0) == (dry_before == dry_after)
  }

  // Nobody is billed for more cargo than the whole barge weighed with that cargo on board.
  claim if succeeds {
    -result.before.displacement <= result.cargo <= result.after.displacement
  }

  before = weigh(survey.before.readings, survey.before.density, vessel, table) catch refusal {
    fail Stopped.at_visit(:before, :outside_table(refusal))
  }

  after = weigh(survey.after.readings, survey.after.density, vessel, table) catch refusal {
    fail Stopped.at_visit(:after, :outside_table(refusal))
  }

  check_tanks(:before, survey.before, before)
  check_tanks(:after, survey.after, after)

  displacement_change = after.displacement - before.displacement
  ballast_change = survey.after.ballast - survey.before.ballast
  fuel_change = survey.after.fuel - survey.before.fuel
  cargo = displacement_change - ballast_change - fuel_change

  rooms = vessel.load_draft.map(draft => {
    lookup = table.look_up(draft) else fail Stopped.load_draft_outside_table(draft)
    Rooms {
      lookup,
      before: Room.new(lookup, before, survey.before.density, vessel),
      after: Room.new(lookup, after, survey.after.density, vessel),
    }
  })

  Outcome { before, after, displacement_change, ballast_change, fuel_change, cargo, rooms }
}

// Whatever the water, a level barge has no room left at exactly its load draft. Any deeper, it's
// never told to take more, and any shallower, it's never called overloaded.
pub proof fn room_runs_out_at_the_load_draft(
  survey: Survey,
  vessel: Vessel,
  table: Table,
  visit: Visit,
  draft: Draft,
) {
  require floats_level_at(survey.at(visit).readings, draft)
  claim if calculate(survey, vessel, table) succeeds
      and calculate(survey, vessel, table).rooms is some(rooms)
      and vessel.load_draft is some(limit) {
    left = if visit is :before { rooms.before.left } else { rooms.after.left }
    (draft < limit or left <= 0) and (draft > limit or left >= 0)
  }

  if calculate(survey, vessel, table) succeeds
      and calculate(survey, vessel, table).rooms is some(rooms) {
    outcome = calculate(survey, vessel, table)
    (weighing, found) = if visit is :before {
      (outcome.before, rooms.before)
    } else {
      (outcome.after, rooms.after)
    }

    Condition { readings, density, .. } = survey.at(visit)
    room.follows_the_draft(found, rooms.lookup, weighing, readings, density, vessel, table, draft)
  }
}

// A load draft that's inside the table never changes the cargo, or whether there is one.
pub proof fn load_draft_never_changes_the_cargo(
  survey: Survey,
  vessel: Vessel,
  table: Table,
  load_draft: Draft,
) {
  require vessel.load_draft is none, covers_draft(table, load_draft)
  claim {
    marked = Vessel { ..vessel, load_draft }
    if calculate(survey, vessel, table) succeeds {
      calculate(survey, marked, table) succeeds
        and calculate(survey, marked, table).cargo == calculate(survey, vessel, table).cargo
    } else {
      calculate(survey, marked, table) fails
    }
  }
}

fn check_tanks(visit: Visit, seen: Condition, weighing: Weighing) {
  Condition { ballast, fuel, .. } = seen
  if ballast + fuel > weighing.displacement {
    fail Stopped.at_visit(visit, :tanks_too_heavy(Tanks { ballast, fuel, weighing }))
  }
}
