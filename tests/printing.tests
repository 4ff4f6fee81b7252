import evidence { BadWeight, Evidence, Problem, Weight, combine }

import ./samples { faults }

test "evidence prints each of its exact weights, and its own conflict" {
  pressure = Evidence.simple(faults(), [:valve, :pump], Weight.percent(80))
  meter = Evidence.simple(faults(), [:wiring], Weight.ratio(1, 3))
  expect "{pressure}" == "4/5 on pump or valve, 1/5 on pump or valve or wiring or sensor"
  expect "{combine([pressure, meter], :yager)}"
    == "1/15 on wiring, 8/15 on pump or valve, 2/5 on pump or valve or wiring or sensor"
      + " (conflict 4/15)"
}

test "a Problem prints as a sentence" {
  (problem, sentence) = each(
    (Problem.no_possibilities, "a frame needs at least one possibility"),
    (Problem.repeated_possibility("fan"), "the frame lists fan twice"),
    (Problem.unknown_possibility("fan"), "fan isn't one of the frame's possibilities"),
    (Problem.weight_on_nothing, "weight can't be put on an empty set of possibilities"),
    (
      Problem.total_below_one(Weight.percent(90)),
      "the weights total 9/10, and have to total exactly 1",
    ),
    (Problem.total_above_one, "the weights total more than 1, and have to total exactly 1"),
    (Problem.no_sources, "there are no sources to combine"),
    (Problem.different_frames, "the sources aren't about the same possibilities"),
    (
      Problem.complete_conflict,
      "the sources are in complete conflict, which Dempster's rule refuses",
    ),
    (Problem.too_large(20_000_000), "the combination is too large for max_size (20,000,000)"),
    (Problem.empty_category("gas"), "none of the finer possibilities is in the category gas"),
    (
      Problem.too_long_for_json,
      "a number of over 5,000 digits can't be read back from JSON, so save this evidence as bytes",
    ),
    (Problem.missing_conflict, "the saved evidence doesn't give its conflict"),
    (Problem.missing_discarded, "the saved evidence doesn't give its discarded weight"),
    (Problem.everything_discarded, "the discarded weight is 1, and has to be less"),
    (Problem.discarded_above_conflict, "the discarded weight can't be greater than the conflict"),
    (Problem.no_actions, "there are no actions to choose from"),
    (Problem.repeated_action("rewire"), "the actions list rewire twice"),
    (
      Problem.conflict_above_ceiling(Weight.percent(50)),
      "the evidence's conflict is above the ceiling of 1/2",
    ),
    (Problem.negative_margin(-1), "the margin is -1, and can't be negative"),
  )

  expect "{problem}" == sentence
}

test "a BadWeight prints as a sentence" {
  (problem, sentence) = each(
    (BadWeight.not_a_number, "a weight is written like 0.25, 25% or 1/4"),
    (BadWeight.too_many_digits(9), "a weight has more than max_digits (9) digits in a number"),
    (BadWeight.zero_denominator, "a weight's denominator can't be zero"),
    (BadWeight.out_of_range, "a weight has to be from 0 to 1"),
  )

  expect "{problem}" == sentence
}
