test "each frame is lined up by its own order, even among more orders than are kept" {
  listed = List.filled_by(orders_kept + 3, n => Int(n))
  var lineup = Lineup(Frame.of(listed))
  for shift in listed + listed.reversed() + listed {
    turned = listed[shift..] + listed[..shift]
    if lineup.positions_of(Frame.of(turned)) is some(positions) {
      expect shift > 0 and positions.value.map(n => Int(n)) == turned
    } else {
      expect shift == 0
    }

    expect lineup.positions_of(Frame.of(turned[1..] + [99])) fails :different_frames
  }
}
