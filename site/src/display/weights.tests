fn figures(aboard: Int, tipped: Int) -> Text {
  shown = in_tonnes(Totals { collected: aboard + tipped, aboard, tipped })
  "{shown.collected} = {shown.aboard} + {shown.tipped}"
}

test "a figure always has its decimal, and 50 kg rounds up" {
  expect figures(0, 0) == "0.0 = 0.0 + 0.0"
  expect figures(49, 0) == "0.0 = 0.0 + 0.0"
  expect figures(50, 0) == "0.1 = 0.1 + 0.0"
  expect figures(0, 9_949) == "9.9 = 0.0 + 9.9"
  expect figures(0, 9_950) == "10.0 = 0.0 + 10.0"
}

test "the weight aboard gives way, up or down, when the nearest tenths wouldn't add up" {
  expect figures(1_049, 2_049) == "3.1 = 1.1 + 2.0"
  expect figures(1_050, 2_050) == "3.1 = 1.0 + 2.1"

  // These are as far out as it can be.
  expect figures(1_001, 2_049) == "3.1 = 1.1 + 2.0"
  expect figures(1_099, 2_050) == "3.1 = 1.0 + 2.1"
}
