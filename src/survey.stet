// Works out the cargo from two weighings.
must not panic

import ./drafts { Readings }
import ./hydrostatics { Table }
import ./units { Density, Load, Tonnes }
import ./weighing { Refusal, Vessel, Weighing, is_inside, is_justified, is_weighing, weigh }

// What the surveyor records at one visit.
pub data Condition { readings: Readings, density: Density, ballast: Load, fuel: Load }
pub data Survey { before: Condition, after: Condition }

pub type Visit = before | after
pub data Stopped { visit: Visit, refusal: Refusal }

// The range is the heaviest weighing, with both tanks emptied or filled.
pub type Cargo = Tonnes where -60_000_000 <= it <= 60_000_000

// Each change is after minus before, so `cargo` is negative for a discharge.
pub data Outcome {
  before: Weighing,
  after: Weighing,
  displacement_change: Tonnes,
  ballast_change: Tonnes,
  fuel_change: Tonnes,
  cargo: Cargo,
}

spec fn Survey.at(self, visit: Visit) -> Condition {
  match visit {
    :before => @before
    :after => @after
  }
}

pub fn calculate(survey: Survey, vessel: Vessel, table: Table) -> Outcome {
  claim if succeeds {
    is_weighing(result.before, survey.before.readings, survey.before.density, vessel, table)
      and is_weighing(result.after, survey.after.readings, survey.after.density, vessel, table)
  }

  claim if succeeds {
    result.displacement_change == result.after.displacement - result.before.displacement
      and result.ballast_change == survey.after.ballast - survey.before.ballast
      and result.fuel_change == survey.after.fuel - survey.before.fuel
      and result.cargo == result.displacement_change - result.ballast_change - result.fuel_change
  }

  // There's no cargo figure unless both weighings stayed inside the table.
  claim if succeeds {
    is_inside(result.before.flotation, table) and is_inside(result.after.flotation, table)
  }

  claim if fails Stopped(stopped) {
    is_justified(stopped.refusal, survey.at(stopped.visit).readings, vessel, table)
  }

  // If the tanks account for all of the change in weight, nothing is billed.
  claim if succeeds {
    dry_before = result.before.displacement - survey.before.ballast - survey.before.fuel
    dry_after = result.after.displacement - survey.after.ballast - survey.after.fuel
    (result.cargo == 0) == (dry_before == dry_after)
  }

  // Nobody is billed for more cargo than the whole barge weighed with that cargo on board.
  claim if succeeds { -result.before.displacement <= result.cargo <= result.after.displacement }

  before = weigh(survey.before.readings, survey.before.density, vessel, table) catch refusal {
    fail Stopped { visit: :before, refusal }
  }

  after = weigh(survey.after.readings, survey.after.density, vessel, table) catch refusal {
    fail Stopped { visit: :after, refusal }
  }

  displacement_change = after.displacement - before.displacement
  ballast_change = survey.after.ballast - survey.before.ballast
  fuel_change = survey.after.fuel - survey.before.fuel
  cargo = displacement_change - ballast_change - fuel_change
  Outcome { before, after, displacement_change, ballast_change, fuel_change, cargo }
}
