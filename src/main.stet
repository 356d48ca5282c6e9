// draft-survey VESSEL TABLE SURVEY
//
// Reads the three files and prints the report. This is the only module that uses ports.
must not panic
must be proved

import cli
import io
import printf
import system
import ./drafts { sides_agree }
import ./explanation { explain }
import ./report
import ./sheet { Mistake }
import ./survey
import ./survey_file
import ./table_file
import ./vessel_file

// Calculates a barge's cargo weight from its drafts before and after loading.
// The files are CSV, in metres and tonnes. Trim is positive when the stern is deeper,
// LCF is positive aft of the middle marks, or of midships if VESSEL has perpendiculars,
// and cargo is positive when it's loaded.
data Options {
  // item,value rows: length_between_marks_m, end_weight, middle_weight, table_density_t_m3,
  // and optionally max_side_difference_m, which is 0.5 if it's left out.
  // To see the room left, add load_draft_m, the deepest that the barge may sit. The table
  // has to cover it, and the room is negative if the barge is overloaded.
  // To correct to the perpendiculars, add all of length_between_perpendiculars_m,
  // bow_marks_aft_m, middle_marks_aft_m and stern_marks_aft_m. Those say how far the marks
  // lie aft of the forward perpendicular, midships and the aft one. Forward is negative
  vessel: cli.File,
  // the hydrostatic table: draft_m,displacement_t,tonnes_per_cm,lcf_aft_m,
  // and for the second trim correction mtc_tm_per_cm, which is above 0
  table: cli.File,
  // item,before,after rows: bow_port_m, bow_starboard_m, the same for middle and stern,
  // density_t_m3, ballast_t, fuel_t
  survey: cli.File,
}

Options is cli.Cli { vessel as "VESSEL", table as "TABLE", survey as "SURVEY" }

// The ways that a run can fail. Each one holds the message for the user.
type Failure = stopped(Text) | bad_input(Text) | write_failed(Text)

fn read<T: Owned>(file: cli.File, parse: fn(Str) -> T fails Mistake) -> T {
  text = io.read_text(file.path()) catch error { fail Failure.bad_input("{error.unquoted()}") }
  parse(text) catch mistake {
    place = if mistake.line is some(line) { ", line {line}" } else { "" }
    fail Failure.bad_input("{file.text()}{place}: {mistake.message}")
  }
}

fn title(options: Options) -> Text {
  """
    Barge draft survey
      Vessel  {printf.replace_control_chars(options.vessel.text())}
      Table   {printf.replace_control_chars(options.table.text())}
      Survey  {printf.replace_control_chars(options.survey.text())}

    """
}

// The calculation is only ever given the numbers in the three files that the command line names.
claim before survey.calculate(observed, vessel, table) {
  any cli.read<Options>(_, _, _, _, _) returned options {
    (any io.read_text(path, _) returned text {
      path == options.vessel.path() and vessel_file.is_vessel_in(text, vessel)
    })
      and (any io.read_text(path, _) returned text {
        path == options.table.path() and table_file.is_table_in(text, table)
      })
      and (any io.read_text(path, _) returned text {
        path == options.survey.path() and survey_file.is_survey_in(text, observed)
      })
  }
}

// The table was checked against this vessel's own length.
claim before survey.calculate(_, vessel, table) { table_file.pivots_near_middle(table, vessel) }

// No weight is worked out from readings that are further apart than this vessel's file allows.
claim before survey.calculate(observed, vessel, _) {
  sides_agree(observed.before.readings, vessel.max_side_difference)
    and sides_agree(observed.after.readings, vessel.max_side_difference)
}

// Nothing is printed that could be copied to a bill, except the report of a calculation that went
// through.
claim before io.write_stdout(printed) {
  any cli.read<Options>(_, _, _, _, _) returned options {
    any survey.calculate(observed, vessel, _) returned outcome {
      printed == title(options) + "\n" + report.full(observed, vessel, outcome)
    }
  }
}

claim never uses Stdout except [io.write_stdout, cli.read, cli.report]

fn run(options: Options) {
  vessel = read(options.vessel, text => vessel_file.read_vessel(text))
  table = read(options.table, text => table_file.read_table(text, vessel))
  observed = read(options.survey, text => survey_file.read_survey(text, vessel.max_side_difference))
  outcome = survey.calculate(observed, vessel, table) catch stopped {
    fail Failure.stopped(explain(stopped, table))
  }

  io.write_stdout("{title(options)}\n{report.full(observed, vessel, outcome)}") catch error {
    fail Failure.write_failed("the report is incomplete: {error.text()}")
  }
}

// The message may quote a file, so its control characters are escaped.
fn report_error(exit_code: u8, message: Str) -> u8 {
  io.report(exit_code, "draft-survey: {system.unquoted_line(message)}")
}

fn main() -> u8 {
  claim cli.read<Options> called
  claim survey.calculate.calls.size <= 1 and io.write_stdout.calls.size <= 1

  // A script can tell from the exit code whether it has a whole report.
  claim if cli.read<Options> returned _ {
    (result == 0) == (io.write_stdout returned _)
      and (result == 1) == (survey.calculate failed _)
      and (result == 3) == (io.write_stdout failed _)
  }

  // A refusal is always explained, by its own figures.
  claim after survey.calculate(_, _, table) failed stopped {
    any io.print_error(text) returned _ { text == "draft-survey: {explain(stopped, table)}" }
  }

  options = cli.read<Options>("draft-survey") catch error { return cli.report(error) }
  run(options) catch failure {
    return match failure {
      :stopped(reason) => {
        io.print_error("draft-survey: {reason}")
        1
      }
      :bad_input(message) => report_error(2, message)
      :write_failed(message) => report_error(3, message)
    }
  }

  0
}
