import random
import ./damage { Damage }
import ./example
import ./grids
import ./samples

const vessel_text = """
  item,value
  length_between_marks_m,50
  end_weight,1
  middle_weight,6
  table_density_t_m3,1.025
  """

expect read_vessel(vessel_text) == samples.vessel

test "the limit on a pair may be from 0 to 1,000 m" {
  limit: Draft = each(0, 0.025, 0.7, 1000)
  expect read_vessel("{vessel_text}\nmax_side_difference_m,{limit}")
    == Vessel { ..samples.vessel, max_side_difference: limit }
}

test "a limit that's there but wrong isn't taken as the default" {
  value = each("", "-0.000001", "1000.000001", "0.5000001", "0.5 m", "0,5")
  expect read_vessel("{vessel_text}\nmax_side_difference_m,{value}") fails Mistake {
    line: some(6),
    ..,
  }

  expect read_vessel(vessel_text + "\nmax_side_difference_m,0.5".repeat(2)) fails Mistake {
    line: some(7),
    ..,
  }
}

test "the load draft may be from 0 to 1,000 m" {
  load_draft: Draft = each(0, 0.000001, 3.2, 1000)
  expect read_vessel("{vessel_text}\nload_draft_m,{load_draft}")
    == Vessel { ..samples.vessel, load_draft }
}

test "a load draft that's there but wrong isn't taken as left out" {
  value = each("", "-0.000001", "1000.000001", "3.2000001", "3.2 m", "3,2")
  expect read_vessel("{vessel_text}\nload_draft_m,{value}") fails Mistake { line: some(6), .. }
}

test "an unknown item is told all that the file may have" {
  expect read_vessel("{vessel_text}\nbeam_m,11") fails Mistake(mistake)
    and mistake.message
      == "\"beam_m\" isn't one of this file's items, which are "
        + "length_between_marks_m, end_weight, middle_weight, table_density_t_m3, "
        + "max_side_difference_m, length_between_perpendiculars_m, bow_marks_aft_m, "
        + "middle_marks_aft_m, stern_marks_aft_m, load_draft_m"
}

test "the mean has to favor the middle" {
  vessel = example.vessel.with_value("end_weight", "1").with_value("middle_weight", each("0", "1"))
  expect read_vessel(vessel.text()) fails Mistake { line: some(4), .. }
}

expect read_vessel(example.raked_vessel.text()) == samples.raked_vessel

test "if only some items for the perpendiculars are there, just the others are named" {
  items: List<Text> = [
    "length_between_perpendiculars_m", "bow_marks_aft_m", "middle_marks_aft_m", "stern_marks_aft_m",
  ]

  var vessel = copy example.raked_vessel, missing = List<Text>()
  for item in items {
    if each(true, false) { continue }
    vessel = vessel.without_row(item)
    missing.push(item)
  }

  if missing.size == 0 or missing.size == 4 { return }
  expect read_vessel(vessel.text()) fails Mistake(mistake)
    and mistake == Mistake {
      message: "there's no row for {missing.join(", ")}. The four items for the perpendiculars go "
        + "together, so give all of them or none",
    }
}

test "marks may be a quarter of the length away, and no more" {
  sign = each(1, -1)
  (line, item, between_marks) = each(
    (7, "bow_marks_aft_m", 58 - 15 * sign),
    (8, "middle_marks_aft_m", 54),
    (9, "stern_marks_aft_m", 56 + 15 * sign),
  )

  vessel = example.raked_vessel.with_value("length_between_marks_m", "{between_marks}")
  expect read_vessel(vessel.with_value(item, "{15 * sign}").text()) succeeds
  expect read_vessel(vessel.with_value(item, "{15 * sign}.000001").text()) fails Mistake(mistake)
    and mistake == Mistake {
      line,
      message: "{item} (value) is {15 * sign}.000001 m, but may be at most a quarter of the 60 m "
        + "between the perpendiculars, either way",
    }
}

test "the length between perpendiculars is from 1 to 1,000 m" {
  length = each("0.999999", "1000.000001")
  text = example.raked_vessel.with_value("length_between_perpendiculars_m", length).text()
  expect read_vessel(text) fails Mistake { line: some(6), .. }
}

test "the two lengths have to agree exactly" {
  length = each("53.999999", "54.000001", "60")
  text = example.raked_vessel.with_value("length_between_marks_m", length).text()
  expect read_vessel(text) fails Mistake(mistake)
    and mistake.message.starts_with("length_between_marks_m is ")
}

test "a vessel reads back, however its file is arranged" (
  drawn: Vessel,
  hull: Perpendiculars?,
  seed: u64,
) {
  vessel = grids.with_perpendiculars(drawn, hull)
  var rng = random.new(seed), grid = grids.of_vessel(vessel)
  grids.shuffle_rows(edit grid, edit rng)
  grids.shuffle_columns(edit grid, edit rng)
  expect read_vessel(grids.export(grid, edit rng).text) == vessel
}

test "a damaged vessel file is refused, at the line that's wrong" (
  drawn: Vessel,
  hull: Perpendiculars?,
  seed: u64,
) {
  vessel = grids.with_perpendiculars(drawn, hull)
  var rng = random.new(seed), grid = grids.of_vessel(vessel)
  grids.shuffle_rows(edit grid, edit rng)
  for damage in Damage.all {
    damaged = damage.apply(grid, edit rng)
    expect read_vessel(damaged.text) fails Mistake(mistake) and mistake.line == damaged.line
  }
}
