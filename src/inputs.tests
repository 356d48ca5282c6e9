import ./samples

const table_header = "draft_m,displacement_t,tonnes_per_cm,lcf_aft_m\n"

test "a table is read, and columns that aren't needed are ignored" {
  text = """
    draft_m,displacement_t,mtc,tonnes_per_cm,lcf_aft_m
    0.5,400,31,8.6,-0.3
    1.5,1290,35,9.2,0.1
    3,2715,,9.8,0.7
    """
  expect read_table(text, 50).rows == samples.table().rows
}

test "a table with fewer than two rows is refused" {
  expect read_table(table_header + each("", "1,100,1,0\n"), 50) fails Mistake { line: none, .. }
}

test "a row that's out of order is refused by its line" {
  row = each("1,300,1,0", "2,300,1,0", "3,200,1,0", "3,30,1,0")
  expect read_table("{table_header}1,100,1,0\n\n2,200,1,0\n{row}\n", 50) fails Mistake {
    line: some(5),
    ..,
  }
}

test "the pivot has to be between the bow and stern marks" {
  expect read_table("{table_header}1,100,1,-25\n2,200,1,25\n", 50).rows.size == 2
  expect read_table(
    "{table_header}1,100,1,0\n2,200,1,{each("25.001", "-25.001")}\n",
    50,
  ) fails Mistake { line: some(3), .. }
}
