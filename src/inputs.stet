// The formats of the input files, which README.md describes.
import ./hydrostatics { Row, Table }
import ./sheet { Mistake, Record }
import ./units { Length }

// `length` is the vessel's, between its bow and stern marks.
pub fn read_table(text: Str, length: Length) -> Table {
  records = sheet.records(text, ["draft_m", "displacement_t", "tonnes_per_cm", "lcf_aft_m"])
  rows = records.map(record => read_row(record, length))
  Table.new(rows) catch error {
    fail match error {
      :too_few_rows => Mistake {
        message: "the table needs at least two rows to interpolate between",
      }
      :out_of_order(index) => Mistake {
        line: records[index].line,
        message: "draft_m and displacement_t both have to be greater than in the row above",
      }
    }
  }
}

fn read_row(record: Record, length: Length) -> Row {
  row = Row {
    draft: record.cell("draft_m").draft(),
    displacement: record.cell("displacement_t").load(),
    immersion: record.cell("tonnes_per_cm").immersion(),
    pivot: record.cell("lcf_aft_m").position(),
  }

  if row.pivot * 2 > length or row.pivot * 2 < -length {
    fail Mistake {
      line: record.line,
      message: "lcf_aft_m is beyond the bow or stern marks. Measure it from the middle marks",
    }
  }

  row
}
