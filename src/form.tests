fn read(text: Str) -> Form { Form.read(text, ["a", "b"], ["value"]) }

test "items may come in any order and any case" {
  expect read("item,value\nB,2\na,1\n").cell("b", "value")
    == Cell { line: 2, name: "b (value)", text: "2" }
}

test "every missing item is named" {
  expect read("item,value\n") fails Mistake { line: none, message: "there's no row for a, b" }
}

test "a repeated item is refused" {
  expect read("item,value\na,1\nb,2\na,1\n") fails Mistake {
    line: some(4),
    message: "a was already given on line 2",
  }
}

test "an unknown item is refused" {
  expect read("item,value\na,1\nb,2\nc,3\n") fails Mistake {
    line: some(4),
    message: "\"c\" isn't one of this file's items, which are a, b",
  }
}

test "another column is refused" {
  expect read("item,value,note\na,1,250\nb,2,\n") fails Mistake {
    line: none,
    message: "the first row has to name only item,value",
  }
}

test "an optional item may be left out, and isn't named as missing" {
  expect not Form.read("item,value\na,1\n", ["a", "b"], ["value"], ["b"]).has_row("b")
  expect Form.read("item,value\na,1\nB,\n", ["a", "b"], ["value"], ["b"]).has_row("b")
  expect Form.read("item,value\n", ["a", "b"], ["value"], ["b"]) fails Mistake {
    line: none,
    message: "there's no row for a",
  }
}
