test "a set's order and repeats don't matter" {
  frame = Frame<Text>.of(["pump", "valve", "wiring"])
  expect frame.members(frame.subset(["wiring", "pump", "wiring"])) == ["pump", "wiring"]
  expect frame.members(frame.whole()) == frame.possibilities()
}

test "a misspelled possibility is refused" {
  frame = Frame<Text>.of(["pump", "valve"])
  expect frame.subset(["pump", "vlave"]) fails :unknown_possibility("vlave")
}

expect Frame<Int>.of([]) fails :no_possibilities
expect Frame<Int>.of([1, 2, 1]) fails :repeated_possibility("1")
