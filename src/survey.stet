// Works out the cargo from two weighings.
must not panic

import ./drafts { Readings }
import ./hydrostatics { Table }
import ./units { Density, Load, Tonnes }
import ./weighing { Refusal, Vessel, Weighing, is_inside, is_justified, is_weighing, weigh }

// What the surveyor records at one visit.
pub data Condition { readings: Readings, density: Density, ballast: Load, fuel: Load }
pub data Survey { before: Condition, after: Condition }

pub type Visit = before | after
pub data Stopped { visit: Visit, reason: Reason }
pub type Reason = outside_table(Refusal) | tanks_too_heavy(Tanks)

// What's said to be in the tanks, and the weighing of the whole barge that they're part of.
pub data Tanks { ballast: Load, fuel: Load, weighing: Weighing }

// The range is the heaviest weighing.
pub type Cargo = Tonnes where -40_000_000 <= it <= 40_000_000

// Each change is after minus before, so `cargo` is negative for a discharge.
pub data Outcome {
  before: Weighing,
  after: Weighing,
  displacement_change: Tonnes,
  ballast_change: Tonnes,
  fuel_change: Tonnes,
  cargo: Cargo,
}

spec fn Survey.at(self, visit: Visit) -> Condition {
  match visit {
    :before => @before
    :after => @after
  }
}

// Says that the reason's figures are this visit's, and that they really do rule out a cargo figure.
spec fn is_reason(reason: Reason, seen: Condition, vessel: Vessel, table: Table) -> Bool {
  match reason {
    :outside_table(refusal) => is_justified(refusal, seen.readings, vessel, table)
    :tanks_too_heavy(tanks) => tanks.ballast == seen.ballast
      and tanks.fuel == seen.fuel
      and is_weighing(tanks.weighing, seen.readings, seen.density, vessel, table)
      and seen.ballast + seen.fuel > tanks.weighing.displacement
  }
}

pub fn calculate(survey: Survey, vessel: Vessel, table: Table) -> Outcome {
  claim if succeeds {
    is_weighing(result.before, survey.before.readings, survey.before.density, vessel, table)
      and is_weighing(result.after, survey.after.readings, survey.after.density, vessel, table)
  }

  claim if succeeds {
    result.displacement_change == result.after.displacement - result.before.displacement
      and result.ballast_change == survey.after.ballast - survey.before.ballast
      and result.fuel_change == survey.after.fuel - survey.before.fuel
      and result.cargo == result.displacement_change - result.ballast_change - result.fuel_change
  }

  // There's no cargo figure unless both weighings stayed inside the table.
  claim if succeeds {
    is_inside(result.before.flotation, table) and is_inside(result.after.flotation, table)
  }

  // Nor is there one unless the barge was heavy enough to hold its ballast and fuel.
  claim if succeeds {
    survey.before.ballast + survey.before.fuel <= result.before.displacement
      and survey.after.ballast + survey.after.fuel <= result.after.displacement
  }

  claim if fails Stopped(stopped) {
    is_reason(stopped.reason, survey.at(stopped.visit), vessel, table)
  }

  // If the tanks account for all of the change in weight, nothing is billed.
  claim if succeeds {
    dry_before = result.before.displacement - survey.before.ballast - survey.before.fuel
    dry_after = result.after.displacement - survey.after.ballast - survey.after.fuel
    (result.cargo == 0) == (dry_before == dry_after)
  }

  // Nobody is billed for more cargo than the whole barge weighed with that cargo on board.
  claim if succeeds {
    -result.before.displacement <= result.cargo <= result.after.displacement
  }

  before = weigh(survey.before.readings, survey.before.density, vessel, table) catch refusal {
    fail Stopped { visit: :before, reason: :outside_table(refusal) }
  }

  after = weigh(survey.after.readings, survey.after.density, vessel, table) catch refusal {
    fail Stopped { visit: :after, reason: :outside_table(refusal) }
  }

  check_tanks(:before, survey.before, before)
  check_tanks(:after, survey.after, after)

  displacement_change = after.displacement - before.displacement
  ballast_change = survey.after.ballast - survey.before.ballast
  fuel_change = survey.after.fuel - survey.before.fuel
  cargo = displacement_change - ballast_change - fuel_change
  Outcome { before, after, displacement_change, ballast_change, fuel_change, cargo }
}

fn check_tanks(visit: Visit, seen: Condition, weighing: Weighing) {
  Condition { ballast, fuel, .. } = seen
  if ballast + fuel > weighing.displacement {
    fail Stopped { visit, reason: :tanks_too_heavy(Tanks { ballast, fuel, weighing }) }
  }
}
