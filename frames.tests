test "a set's order and repeats don't matter" {
  frame = Frame<Text>.of(["pump", "valve", "wiring"])
  expect frame.members(frame.subset(["wiring", "pump", "wiring"])) == ["pump", "wiring"]
  expect frame.members(frame.whole()) == frame.possibilities()
}

test "a misspelled possibility is refused" {
  frame = Frame<Text>.of(["pump", "valve"])
  expect frame.subset(["pump", "vlave"]) fails :unknown_possibility("vlave")
}

expect Frame<Int>.of([]) fails :no_possibilities
expect Frame<Int>.of([1, 2, 1]) fails :repeated_possibility("1")

test "each frame is lined up by its own order, even among more orders than are kept" {
  listed = List.filled_by(orders_kept + 3, n => Int(n))
  var aligner = Aligner(Frame.of(listed))
  for shift in listed + listed.reversed() + listed {
    turned = listed[shift..] + listed[..shift]
    if aligner.positions_of(Frame.of(turned)) is some(positions) {
      expect shift > 0 and positions.value.map(n => Int(n)) == turned
    } else {
      expect shift == 0
    }

    expect aligner.positions_of(Frame.of(turned[1..] + [99])) fails :different_frames
  }
}
