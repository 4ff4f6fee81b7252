// States, maps and saves sources on a million possibilities, and checks the answers.

import bytes
import evidence { Evidence, Saved, Weight, combine }
import json

import ./inputs { even_table, numbers, sure_of }
import ./timing { timed, unlimited }

fn million_possibilities() -> Bool {
  frame = numbers(1_000_000)
  groups = numbers(1000)
  even = Evidence.simple(frame, frame.possibilities().filter(n => n % 2 == 0), Weight.percent(50))
  low = sure_of(groups, [0, 1]).refined(frame, n => n % 1000)
  both = combine([even, low.discounted_by(Weight.percent(20))], :dempster)
  both.masses().size == 4
    and both.coarsened(groups, n => n % 1000).assess([0]).support == Weight.percent(40)
}

fn million_weights() -> Bool {
  known = even_table(numbers(1_000_000))
  known.assess([0, 999_999]).support == Weight.ratio(2, 1_000_000)
}

fn million_weights_saved() -> Bool {
  known = even_table(numbers(1_000_000))
  json.try_decode<Saved<Int>>(json.encode(known.saved_for_json())) is some(from_json)
    and Evidence.restore(from_json) == known
    and bytes.try_decode<Saved<Int>>(bytes.encode(known.saved())) is some(from_bytes)
    and Evidence.restore(from_bytes) == known
}

fn main() {
  timed("a million possibilities", unlimited, million_possibilities)
  timed("a weight for each of a million possibilities", unlimited, million_weights)
  timed("those weights, saved and restored in both formats", unlimited, million_weights_saved)
}
