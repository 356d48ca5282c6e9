fn cell(text: Str) -> Cell { Cell { line: 7, name: "x", text } }

test "a spreadsheet's export is read, whatever its column order" {
  found = records("\u{feff}Note, B ,a\r\n\"one, two\", 2 ,1\r\n,,\r\n\r\n,4,3\r\n", ["a", "b"])
  expect found.map(record => record.cell("a"))
    == [Cell { line: 2, name: "a", text: "1" }, Cell { line: 5, name: "a", text: "3" }]
  expect found[0].cell("b").text == "2"
}

test "a blank row is skipped wherever it is, however many commas it has" {
  blank = each("", " ", "\t", ",", ",,", " , , , ")
  found = records("{blank}\na,b\n{blank}\n1,2\n{blank}", ["a", "b"])
  expect found.map(record => record.cell("b")) == [Cell { line: 4, name: "b", text: "2" }]
}

test "a quoted cell may have a line break or a comma, but not both" {
  found = records("a,\"moment\nto trim\"\n1,\"one, two\"\n", ["a"])
  expect found.map(record => record.cell("a")) == [Cell { line: 3, name: "a", text: "1" }]
  expect records("a,\"b\n1,\"\n2,\n", ["a"]) fails Mistake { line: some(1), .. }
  expect records("a,b\n1,\"one,\ntwo\"\n", ["a"]) fails Mistake {
    line: some(2),
    message: "a quote isn't closed on its line, and could hide other rows. Remove it, or keep its cell on one line",
  }
}

test "a quoted cell may not have a comma and any of the other six line breaks" {
  line_break = each("\r", "\u{b}", "\u{c}", "\u{85}", "\u{2028}", "\u{2029}")
  expect records("a,b\n1,\"one{line_break}two\"\n", ["a"]).size == 1
  expect records("a,b\n1,\"one,{line_break}two\"\n", ["a"]) fails Mistake { line: some(2), .. }
}

test "a character that only shares a byte with a line break isn't one" {
  expect records("a,b\n1,\"one, {each("\u{c5}", "\u{2026}", "\u{a8}")}\"\n", ["a"]).size == 1
}

test "spaces may be inside a cell's quotes, but not outside them" {
  expect records("a\n\" 1 \"\n", ["a"])[0].cell("a").text == "1"
  expect records(each("a\n \"1\"\n", "a\n\"1\" \n"), ["a"]) fails Mistake { line: some(2), .. }
}

test "a missing column is refused" {
  expect records(each("", "a,c\n1,2\n", "a;b\n1;2\n"), ["b"]) fails Mistake {
    line: none,
    message: "there's no column b. The first row has to name b",
  }
}

test "a repeated column is refused" {
  expect records(each("a,a\n1,2\n", "a,A\n1,2\n"), ["a"]) fails Mistake { line: some(1), .. }
}

test "a comma in a number can't shift the columns" {
  expect records("a,b\n1,2\n1,250.5,3\n", ["a", "b"]) fails Mistake { line: some(3), .. }
}

test "each quantity is read exactly, to the ends of its range" {
  expect cell("0").draft() == 0 and cell("1000").draft() == 1000
  expect cell("2.743201").draft() == 2.743201
  expect cell("-1000").position() == -1000 and cell("+0.25").position() == 0.25
  expect cell("0").load() == 0 and cell("10000000.000").load() == 10_000_000
  expect cell("0.0001").immersion() == 0.0001
  expect cell("1").length() == 1 and cell("1000").length() == 1000
  expect cell("0.95").density() == 0.95 and cell("1.05").density() == 1.05
  expect cell("0").weight() == 0 and cell("0.125").weight() == 0.125
}

test "a number may be spelled in any of the usual ways" {
  expect cell(each("12", "12.", "+12", "012", "12.00000", "1.2e1", ".12E2")).load() == 12
}

test "a number that's unreadable, out of range or too fine is refused, and never rounded" {
  expect cell(each("", "-0.001", "1000.001", "2.0000001", "2,5", "2.5 m", "NaN", "inf"))
    .draft() fails Mistake { line: some(7), .. }
  expect records("a\n2.5\u{a0}\n", ["a"])[0].cell("a").draft() fails Mistake { line: some(2), .. }
  expect cell(each("-1000.1", "0.3A")).position() fails Mistake { .. }
  expect cell(each("-1", "10000001", "1.0001", "1e99")).load() fails Mistake { .. }
  expect cell(each("0", "10000.1")).immersion() fails Mistake { .. }
}

test "a length, a density and a weighting factor have their own ranges" {
  expect cell(each("0", "1000.1")).length() fails Mistake { .. }
  expect cell(each("0", "0.499", "0.949999", "1.050001", "62.4", "1025")).density() fails Mistake {
    ..,
  }

  expect cell(each("-1", "1001", "1/8")).weight() fails Mistake { .. }
}

test "an MTC is above 0 and up to 1,000,000, with at most 3 places" {
  expect cell("0.001").mtc() == 0.001 and cell("1000000").mtc() == 1_000_000
  expect cell(each("", "0", "-38.2", "1000000.001", "38.2001")).mtc() fails Mistake { .. }
}

test "an optional column is read if it's there, and isn't asked for if it's not" {
  expect records("B ,a\n2,1\n", ["a"], optional: ["b"])[0].cell("b").text == "2"
  expect not records("c,a\n2,1\n", ["a"], optional: ["b"])[0].has_column("b")
  expect records("b\n2\n", ["a"], optional: ["b"]) fails Mistake {
    line: none,
    message: "there's no column a. The first row has to name a",
  }
}
