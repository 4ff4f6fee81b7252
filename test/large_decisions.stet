// Ranks and decides on large inputs, checks the answers, and prints how long each took. Each has to
// end within ten seconds, and within its limit on memory.

import big { Nat }
import evidence { Cost, Evidence, Weight, combine }
import tasks

import ./inputs { checklist, even_table, numbers }
import ./timing { promptly, timed }

fn megabytes(count: Size) -> tasks.Limits { tasks.Limits { ..promptly, memory: count << 20 } }

fn ranks_a_million_parts() -> Bool {
  known = Evidence.simple(numbers(1_000_000), [999_999], Weight.percent(50))
  ranked = known.ranking().possibilities
  ranked.size == 1_000_000
    and ranked[..3].map(row => "{row.possibility} {row.chance}")
      == ["999999 1000001/2000000", "0 1/2000000", "1 1/2000000"]
}

fn ranks_a_million_weights(known: Evidence<Int>) -> Bool {
  weight = Weight.ratio(1, 1_000_000)
  ranked = known.ranking().possibilities
  ranked.map(row => row.possibility) == known.frame.possibilities()
    and ranked.all(row => row.support == weight and row.chance == weight)
    and known.chance_of(known.frame.possibilities()[..250_000]) == Weight.percent(25)
}

fn ranks_the_checklist(known: Evidence<Int>) -> Bool {
  all_believed = Weight.big_ratio(Nat.from_u64(9).pow(21), Nat.from_u64(10).pow(21))
  untested = Weight.ratio(10, 21).times(all_believed.complement())
  tested = untested.complement().times(Weight.ratio(1, 20))
  ranked = known.ranking().possibilities
  ranked.map(row => row.possibility) == [20] + known.frame.possibilities()[..20]
    and ranked.map(row => row.chance) == [untested] + List.filled(20, tested)
    and known.chance_of([20]) == untested
}

// Action i repairs part i.
fn repair_cost(action: Int, part: Int) -> Int {
  if part == action { action } else { 1000 + action }
}

fn decides_among_200() -> Bool {
  known = even_table(numbers(200)).discounted_by(Weight.percent(10))
  decision = known.decide(known.frame.possibilities(), repair_cost)
  best = decision.actions[0]
  decision.chosen == [0]
    and "{best.least} {best.betting} {best.greatest}" == "1791/2 995 1991/2"
    and decision.actions.map(row => row.action) == known.frame.possibilities()
    and decision.actions.all(row => row.beaten_by == if row.action > 100 { some(0) } else { none })
}

// The actions after 100 are beaten, so they aren't chosen.
fn decides_with_the_largest_margin() -> Bool {
  known = even_table(numbers(200)).discounted_by(Weight.percent(10))
  parts = known.frame.possibilities()
  known.decide(parts, repair_cost, margin: Int.max_value()).chosen == parts[..101]
}

// Each action costs one more than the last, whatever the fault.
fn decides_in_steps(known: Evidence<Int>, count: Size) -> Bool {
  decision = known.decide(numbers(count).possibilities(), (action, part) => action + part % 7)
  decision.chosen == [0] and decision.actions[1..].all(row => row.beaten_by == 0)
}

// Every way to choose four of 40 parts.
fn kits() -> List<List<Int>> {
  var chosen: List<List<Int>> = [[]]
  for _ in 0..4 {
    chosen = chosen.flat_map(kit => {
      first = (kit.last() else -1) + 1
      List.filled_by(40 - first, n => kit + [first + n])
    })
  }

  chosen
}

fn chooses_every_kit(score: Int, caution: Weight? = none, margin: Int = 0) -> Bool {
  all = kits()
  decision = Evidence.ignorance(numbers(40))
    .decide(all, (kit, part) => if kit.has(part) { 0 } else { 1000 }, caution, margin: margin)
  all.size == 91_390 and decision.chosen == all and decision.actions.all(row => {
    "{row.least} {row.betting} {row.greatest}" == "0 900 1000"
      and row.score == Cost.of(score)
      and row.beaten_by is none
  })
}

// Actions 0 to 99,999 each score 15/2, and one more always costs the same.
fn decides_beside_a_tie(flat_cost: Int) -> Bool {
  odd = 100_000
  tied = List.filled_by(odd, n => Int(n))
  decision = even_table(numbers(4)).decide(
    tied + [odd],
    (action, part) => if action == odd { flat_cost } else if part == action % 4 { 0 } else { 10 },
    margin: 1,
  )

  rows = decision.actions
  if flat_cost > 7 {
    decision.chosen == tied and rows[odd].action == odd and rows[odd].beaten_by == 0
  } else {
    decision.chosen == [odd]
      and rows[0].action == odd
      and rows[1..].all(row => row.beaten_by == odd and "{row.score}" == "15/2")
  }
}

fn main() {
  timed("a ranking of a million parts", megabytes(1000), ranks_a_million_parts)
  timed("200 actions on 200 parts", megabytes(10), decides_among_200)
  timed("the same with the largest margin", megabytes(10), decides_with_the_largest_margin)

  weights = even_table(numbers(1_000_000))
  timed("a ranking of a million weights", megabytes(1000), () => ranks_a_million_weights(weights))
  sets = combine(checklist(numbers(21), 20), :dempster)
  timed("a ranking from a million sets", megabytes(10), () => ranks_the_checklist(sets))

  // A byte for each set and action would be more than these limits.
  timed("10 actions on a million sets", megabytes(5), () => decides_in_steps(sets, 10))
  parts = even_table(numbers(10_000))
  timed("1,000 actions on 10,000 weights", megabytes(5), () => decides_in_steps(parts, 1000))

  timed("91,390 tied kits", megabytes(500), () => chooses_every_kit(900))
  timed("the same with a caution", megabytes(500), () => chooses_every_kit(500, Weight.percent(50)))
  timed("the same with a margin", megabytes(500), () => chooses_every_kit(900, margin: 50))
  timed("100,000 tied actions and a worse one", megabytes(500), () => decides_beside_a_tie(8))
  timed("100,000 tied actions and a better one", megabytes(500), () => decides_beside_a_tie(7))
}
