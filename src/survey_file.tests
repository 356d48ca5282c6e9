import random
import ./damage { Damage }
import ./example { Csv }
import ./grids
import ./samples

test "each cell of a survey goes to its own place" {
  text = """
    item,after,before
    fuel_t,4.5,5
    bow_port_m,2.1,1.1
    bow_starboard_m,2.2,1.2
    middle_port_m,2.3,1.3
    middle_starboard_m,2.4,1.4
    stern_port_m,2.5,1.5
    stern_starboard_m,2.6,1.6
    density_t_m3,1.02,1.01
    ballast_t,10,60
    """
  Survey { before, after } = read_survey(text, 0.5)
  expect before.readings.bow == Pair { port_side: 1.1, starboard_side: 1.2 }
  expect before.readings.middle == Pair { port_side: 1.3, starboard_side: 1.4 }
  expect before.readings.stern == Pair { port_side: 1.5, starboard_side: 1.6 }
  expect before.density == 1.01 and before.ballast == 60 and before.fuel == 5
  expect after.readings.bow == Pair { port_side: 2.1, starboard_side: 2.2 }
  expect after.readings.middle == Pair { port_side: 2.3, starboard_side: 2.4 }
  expect after.readings.stern == Pair { port_side: 2.5, starboard_side: 2.6 }
  expect after.density == 1.02 and after.ballast == 10 and after.fuel == 4.5
}

fn level_survey() -> Csv {
  level = Condition { readings: samples.upright(2, 2, 2), density: 1, ballast: 0, fuel: 0 }
  Csv { grid: grids.of_survey(Survey { before: level, after: level }) }
}

test "any reading may differ from its other side's by the limit, and no more" {
  (visit, place) = (each("before", "after"), each("bow", "middle", "stern"))
  item = "{place}_{each("port", "starboard")}_m"
  (on_limit, past_limit) = each(("2.5", "2.500001"), ("1.5", "1.499999"))
  expect read_survey(level_survey().with_cell(item, visit, on_limit).text(), 0.5) succeeds
  expect read_survey(level_survey().with_cell(item, visit, past_limit).text(), 0.5) fails Mistake(
    mistake
  ) and mistake.message.starts_with("the \"{visit}\" readings at the {place} ")
}

test "the first pair at fault is named, by visit and then from bow to stern" {
  pairs: List<(Visit, Str)> = [
    (:before, "bow"),
    (:before, "middle"),
    (:before, "stern"),
    (:after, "bow"),
    (:after, "middle"),
    (:after, "stern"),
  ]

  first = each(0..5)
  (visit, place) = pairs[first]
  (later_visit, later_place) = pairs[each(first + 1..6)]
  survey = level_survey()
    .with_cell("{place}_port_m", visit.name, "3")
    .with_cell("{later_place}_port_m", later_visit.name, "9")
  expect read_survey(survey.text(), 0.5) fails Mistake(mistake)
    and mistake.message.starts_with("the \"{visit.name}\" readings at the {place} ")
}

test "a survey reads back, however its file is arranged" (survey: Survey, seed: u64) {
  var rng = random.new(seed), grid = grids.of_survey(survey)
  grids.shuffle_rows(edit grid, edit rng)
  grids.shuffle_columns(edit grid, edit rng)
  expect read_survey(grids.export(grid, edit rng).text, 1000) == survey
}

// Most of these also have a pair that's over the limit, which has to wait its turn.
test "a damaged survey file is refused, at the line that's wrong" (
  survey: Survey,
  limit: Draft,
  seed: u64,
) {
  var rng = random.new(seed), grid = grids.of_survey(survey)
  grids.shuffle_rows(edit grid, edit rng)
  for damage in Damage.all {
    damaged = damage.apply(grid, edit rng)
    expect read_survey(damaged.text, limit) fails Mistake(mistake) and mistake.line == damaged.line
  }
}
