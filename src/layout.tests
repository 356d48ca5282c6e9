import ./units { Metres, Tonnes }

test "a figure keeps every digit, and at least three places" {
  expect figure(Metres(2)) == "2.000"
  expect figure(Metres.units(2_880_500)) == "2.8805"
  expect figure(Metres.units(-1)) == "-0.000001"
  expect figure(Tonnes.units(-1_234_500)) == "-1,234.500"
  expect figure(Tonnes(1000)) == "1,000.000"
}

test "figures line up on their points, under their headings" {
  numbers: List<Metres> = [-0.25, 2.870375]
  expect heading("Title") + line("Label", numbers) == """
    Title                                   Before              After
      Label                                 -0.250              2.870375

    """
}
