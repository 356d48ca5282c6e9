fn cell(text: Str) -> Cell { Cell { line: 7, name: "x", text } }

test "each quantity is read exactly, to the ends of its range" {
  expect draft(cell("0")) == 0 and draft(cell("1000")) == 1000
  expect draft(cell("2.743201")) == 2.743201
  expect position(cell("-1000")) == -1000 and position(cell("+0.25")) == 0.25
  expect load(cell("0")) == 0 and load(cell("10000000.000")) == 10_000_000
  expect immersion(cell("0.0001")) == 0.0001
  expect length(cell("1")) == 1 and length(cell("1000")) == 1000
  expect density(cell("0.95")) == 0.95 and density(cell("1.05")) == 1.05
  expect factor(cell("0")) == 0 and factor(cell("0.125")) == 0.125
}

test "a number may be spelled in any of the usual ways" {
  expect load(cell(each("12", "12.", "+12", "012", "12.00000", "1.2e1", ".12E2"))) == 12
}

test "a number that's unreadable, out of range or too fine is refused, and never rounded" {
  expect draft(
    cell(each("", "-0.001", "1000.001", "2.0000001", "2,5", "2.5 m", "NaN", "inf"))
  ) fails Mistake { line: some(7), .. }
  expect draft(sheet.Sheet.open("a\n2.5\u{a0}\n", ["a"]).records()[0].cell("a")) fails Mistake {
    line: some(2),
    ..,
  }

  expect position(cell(each("-1000.1", "0.3A"))) fails Mistake { .. }
  expect load(cell(each("-1", "10000001", "1.0001", "1e99"))) fails Mistake { .. }
  expect immersion(cell(each("0", "10000.1"))) fails Mistake { .. }
}

test "a length, a density and a weighting factor have their own ranges" {
  expect length(cell(each("0", "1000.1"))) fails Mistake { .. }
  expect density(cell(each("0", "0.499", "0.949999", "1.050001", "62.4", "1025"))) fails Mistake {
    ..,
  }

  expect factor(cell(each("-1", "1001", "1/8"))) fails Mistake { .. }
}

test "an MTC is above 0 and up to 1,000,000, with at most 3 places" {
  expect mtc(cell("0.001")) == 0.001 and mtc(cell("1000000")) == 1_000_000
  expect mtc(cell(each("", "0", "-38.2", "1000000.001", "38.2001"))) fails Mistake { .. }
}
