fn ratio(total: Int, shares: Size) -> Cost { per_share(Integer.from_int(total), exact.of(shares)) }

expect "{ratio(0, 7)} {ratio(640, 2)} {ratio(-3, 24)} {Cost.of(-1)}" == "0 320 -1/8 -1"
expect ratio(0, 7) == Cost.of(0) and ratio(-12, 4) == Cost.of(-3)
expect "{Cost.of(Int.min_value())}" == "-9223372036854775808"

test "a half rounds away from zero, and zero has no minus sign" {
  (cost, places, written) = each(
    (ratio(1, 8), 2, "0.13"),
    (ratio(-1, 8), 2, "-0.13"),
    (ratio(-1, 8), 0, "0"),
    (ratio(-1, 2), 0, "-1"),
    (ratio(-5, 2), 0, "-3"),
    (ratio(-1, 201), 2, "0.00"),
    (ratio(-1, 200), 2, "-0.01"),
    (ratio(880, 3), 2, "293.33"),
    (ratio(-99_999, 100), 1, "-1000.0"),
    (Cost.of(Int.max_value()), 1, "9223372036854775807.0"),
  )

  expect cost.to_fixed(Size(places)) == written
}

test "costs compare and convert as small fractions do" (a: i16, b: i16, m: u8, n: u8) {
  first = ratio(a, Int(m) + 1)
  second = ratio(b, Int(n) + 1)
  order = (Int(a) * (Int(n) + 1) - Int(b) * (Int(m) + 1)).sign()
  expect first.compare(second) == order and (first == second) == (order == 0)
  expect first.to_float() == F64(a) / (F64(m) + 1.0)
}

test "a raised cost is the sum, in lowest terms" (total: i16, shares: u8, amount: i16) {
  whole = Int(shares) + 1
  expect raised(ratio(total, whole), amount) == ratio(Int(total) + amount * whole, whole)
}

test "a gain that's too small for a float becomes zero, with no minus sign" {
  tiny = per_share(Integer.from_int(-1), Nat.from_u64(10).pow(400))
  expect tiny.compare(Cost.of(0)) == -1 and tiny.to_float().bits() == 0
}
