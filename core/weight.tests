import bytes
import json

test "every way to write a quarter gives the same weight" {
  text = each("0.25", ".25", "0.2500", "25%", "25.0%", "1/4", "25/100")
  expect Weight.parse(text) == Weight.ratio(1, 4)
}

expect Weight.percent(25) == Weight.ratio(2, 8)
expect Weight.parse("12.5%") == Weight.ratio(1, 8)
expect Weight.parse("0") == Weight.zero() and Weight.parse("0/7") == Weight.zero()
expect Weight.parse("1") == Weight.one() and Weight.parse("100%") == Weight.one()

test "text that isn't a weight is refused" {
  text = each("", ".", "%", "/", "1/", "/2", "-0.5", "0.5.1", "1/2/3", "1/2%", "5%%", " 1", "1e-3")
  expect Weight.parse(text) fails :not_a_number
}

test "a number above one is refused, however close it is" {
  text = each("2", "101%", "4/3", "1.000000000000000000000000000001")
  expect Weight.parse(text) fails :out_of_range
}

expect Weight.parse("0/0") fails :zero_denominator
expect Weight.ratio(1, 0) fails :zero_denominator
expect Weight.ratio(-1, 2) fails :out_of_range
expect Weight.parse("0.12345", max_digits: 5) fails :too_many_digits(5)

test "a number can have 5,000 digits, and more only if the caller allows it" {
  longest = "1/{"3".repeat(5000)}"
  expect json.decode<Weight>("\"{longest}\"") == Weight.parse(longest)

  too_long = "{longest}3"
  expect Weight.parse(too_long) fails :too_many_digits(5000)
  expect json.decode<Weight>("\"{too_long}\"") fails _
  expect "{Weight.parse(too_long, max_digits: 5001)}" == too_long
}

test "a decimal or a percentage is read exactly" (digits: u16) {
  expect Weight.parse("0.{Int(digits).zero_pad(5)}") == Weight.ratio(digits, 100_000)
  expect Weight.parse("{digits / 1000}.{Int(digits % 1000).zero_pad(3)}%")
    == Weight.ratio(digits, 100_000)
}

test "a weight reads back from what it prints" (part: u32, rest: u32) {
  weight = Weight.ratio(part, Int(part) + rest + 1)
  expect Weight.parse("{weight}") == weight
  expect json.decode<Weight>(json.encode(weight)) == weight
}

expect "{Weight.zero()} {Weight.ratio(6, 14)} {Weight.one()}" == "0 3/7 1"
expect Weight.ratio(1, 8).to_fixed(2) == "0.13" and Weight.ratio(1, 300).to_fixed(4) == "0.0033"
expect Weight.ratio(999, 1000).to_fixed(2) == "1.00" and Weight.ratio(1, 3).to_fixed(0) == "0"
expect Weight.ratio(1, 3).to_float() == 1.0 / 3.0

test "arithmetic agrees with small fractions" {
  a = each(0..=6)
  b = each(0..=4)
  sixths = Weight.ratio(a, 6)
  quarters = Weight.ratio(b, 4)
  expect sixths.compare(quarters) == (4 * a - 6 * b).sign()
  expect sixths.times(quarters) == Weight.ratio(a * b, 24)
  expect sixths.compounded([quarters]) == Weight.ratio(4 * a + (6 - a) * b, 24)
  expect sixths.complement() == Weight.ratio(6 - a, 6)
}

// The proofs hold for a fraction in any terms, but `==` needs the lowest.
test "a long common factor is canceled" (part: u16, rest: u16, limbs: [u64; 4]) {
  factor = Nat.from_limbs(limbs).add(exact.one())
  whole = Int(part) + rest + 1
  common = Int(part).gcd(whole)
  weight = Weight.big_ratio(Nat.from_u64(part).mul(factor), Nat.from_u64(u64(whole)).mul(factor))
  expect weight.numerator == Nat.from_u64(u64(part / common))
  expect weight.denominator == Nat.from_u64(u64(whole / common))
}

test "JSON's refusal of a long weight names the limit" {
  saved = json.encode(Weight.parse("1/{"3".repeat(5001)}", max_digits: 5001))
  expect json.decode<Weight>(saved) fails error and error.reason.contains("5,000 digits")
}

test "the limit on digits is the same for each number in a weight" {
  limit = each(3, 5000, 6000)
  (before, after) = each(("", "/1"), ("1/", ""), ("", "%"), (".", ""))
  longest = "1".pad_start(limit, '0')
  expect not Weight.parse("{before}{longest}{after}", limit).is_zero()
  expect Weight.parse("{before}0{longest}{after}", limit) fails :too_many_digits(n) and n == limit
}

test "a weight of any length reads back from bytes" {
  long = Weight.parse("1/{"3".repeat(6000)}", max_digits: 6000)
  weight = each(long, long.complement())
  expect bytes.try_decode<Weight>(bytes.encode(weight)) == weight
}

test "a fraction whose numbers don't fit in a float still gives the nearest one" {
  tiny = Weight.parse("1/1{"0".repeat(400)}")
  expect tiny.to_float() == 0.0 and tiny.complement().to_float() == 1.0
  expect tiny.complement().times(Weight.ratio(1, 3)).to_float() == 1.0 / 3.0
}

test "to_fixed gives the nearest decimal" (part: u16, rest: u16) {
  whole = Int(part) + rest + 1
  for places in 1..=12 {
    scale = Int(10).pow(places)
    nearest = (2 * scale * part + whole) / (2 * whole)
    expect Weight.ratio(part, whole).to_fixed(places)
      == "{nearest / scale}.{(nearest % scale).zero_pad(places)}"
  }
}

expect Weight.ratio(2, 3).to_fixed(30) == "0.{"6".repeat(29)}7"
