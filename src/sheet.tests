fn records(text: Str, columns: [Str], optional: [Str] = []) -> List<Record> {
  Sheet.open(text, columns).records(optional)
}

test "a spreadsheet's export is read, whatever its column order" {
  found = records("\u{feff}Note, B ,a\r\n\"one, two\", 2 ,1\r\n,,\r\n\r\n,4,3\r\n", ["a", "b"])
  expect found.map(record => record.cell("a"))
    == [Cell { line: 2, name: "a", text: "1" }, Cell { line: 5, name: "a", text: "3" }]
  expect found[0].cell("b").text == "2"
}

test "a blank row is skipped wherever it is, however many commas it has" {
  blank = each("", " ", "\t", ",", ",,", " , , , ")
  found = records("{blank}\na,b\n{blank}\n1,2\n{blank}", ["a", "b"])
  expect found.map(record => record.cell("b")) == [Cell { line: 4, name: "b", text: "2" }]
}

test "a quoted cell may have a line break or a comma, but not both" {
  found = records("a,\"moment\nto trim\"\n1,\"one, two\"\n", ["a"])
  expect found.map(record => record.cell("a")) == [Cell { line: 3, name: "a", text: "1" }]
  expect records("a,\"b\n1,\"\n2,\n", ["a"]) fails Mistake { line: some(1), .. }
  expect records("a,b\n1,\"one,\ntwo\"\n", ["a"]) fails Mistake {
    line: some(2),
    message: "a quote isn't closed on its line, and could hide other rows. Remove it, or keep its cell on one line",
  }
}

test "a quoted cell may not have a comma and any of the other six line breaks" {
  line_break = each("\r", "\u{b}", "\u{c}", "\u{85}", "\u{2028}", "\u{2029}")
  expect records("a,b\n1,\"one{line_break}two\"\n", ["a"]).size == 1
  expect records("a,b\n1,\"one,{line_break}two\"\n", ["a"]) fails Mistake { line: some(2), .. }
}

test "a character that only shares a byte with a line break isn't one" {
  expect records("a,b\n1,\"one, {each("\u{c5}", "\u{2026}", "\u{a8}")}\"\n", ["a"]).size == 1
}

test "spaces may be inside a cell's quotes, but not outside them" {
  expect records("a\n\" 1 \"\n", ["a"])[0].cell("a").text == "1"
  expect records(each("a\n \"1\"\n", "a\n\"1\" \n"), ["a"]) fails Mistake { line: some(2), .. }
}

test "a missing column is refused" {
  expect records(each("", "a,c\n1,2\n", "a;b\n1;2\n"), ["b"]) fails Mistake {
    line: none,
    message: "there's no column b. The first row has to name b",
  }
}

test "a repeated column is refused" {
  expect records(each("a,a\n1,2\n", "a,A\n1,2\n"), ["a"]) fails Mistake { line: some(1), .. }
}

test "a comma in a number can't shift the columns" {
  expect records("a,b\n1,2\n1,250.5,3\n", ["a", "b"]) fails Mistake { line: some(3), .. }
}

test "an optional column is read if it's there, and isn't asked for if it's not" {
  expect records("B ,a\n2,1\n", ["a"], optional: ["b"])[0].cell("b").text == "2"
  expect not records("c,a\n2,1\n", ["a"], optional: ["b"])[0].has_column("b")
  expect records("b\n2\n", ["a"], optional: ["b"]) fails Mistake {
    line: none,
    message: "there's no column a. The first row has to name a",
  }
}
