// Checks that a call's time and memory don't grow much faster than its input and its answer. These
// inputs are just large enough to show that. The largest need a built program, so they're in test/.

import evidence { Evidence, Frame, Mass, Percent, Rule, Weight, combine }
import random
import tasks

import ../test/inputs { checklist, even_table, evenly, numbers, shuffled, sure_of }

// Work that grows too fast is stopped here, before it can fill the machine.
const modest = tasks.Limits { cpu: :total(5s), memory: 100 << 20 }
const brief = tasks.Limits { ..modest, cpu: :total(1s) }

test "40 sources that each rule out a different possibility can be pooled" {
  rule = each(Rule.average, Rule.disjunctive)
  conflict = tasks.isolated(limits: modest, () => {
    combine(checklist(numbers(40), 40, weight: 50), rule).conflict
  })

  expect conflict == Weight.ratio(1, 1 << 40)
}

// Each source rules out a group of its own, so they clash just when all of them are believed and
// every possibility is in a group.
test "the conflict among many sources with separate doubts is found" (
  seed: u32,
  others: [Doubter; 50],
  is_one_spared: Bool,
  percents: [Percent; 40],
) {
  var doubter_of = List.filled_by(40, n => Int(n)) + others.map(doubter => Int(doubter))
  if is_one_spared { doubter_of.push(40) }
  var rng = random.new(seed)
  rng.shuffle(edit doubter_of)

  frame = numbers(doubter_of.size)
  weights = percents.map(percent => Weight.ratio(percent + 1, 102))
  sources = List.filled_by(40, doubter => {
    allowed = frame.possibilities().filter(n => doubter_of[n] != doubter)
    Evidence.simple(frame, allowed, weights[doubter])
  })

  var expected = if is_one_spared { Weight.zero() } else { Weight.one() }
  for weight in weights { expected = expected.times(weight) }
  for rule in [Rule.average, Rule.disjunctive] {
    expect tasks.isolated(limits: modest, () => combine(sources, rule).conflict) == expected
  }
}

type Doubter = Int where 0 <= it < 40

test "many sources that all allow one possibility are averaged, with no conflict" (seed: u32) {
  var rng = random.new(seed)
  frame = numbers(100)
  shared_one = rng.below(100)
  sources = List.filled_by(40, _ => {
    evenly(frame, List.filled_by(3, _ => {
      frame.possibilities().filter(n => n == shared_one or rng.below(10) > 0)
    }))
  })

  expect tasks.isolated(limits: modest, () => combine(sources, :average).conflict).is_zero()
}

test "the clash between two sources is found without keeping each pair's intersection" {
  var rng = random.new(1)
  frame = numbers(60)
  sources = List.filled_by(2, _ => {
    evenly(frame, List.filled_by(1500, _ => {
      frame.possibilities().filter(n => n == 0 or rng.below(2) == 0)
    }))
  })

  expect tasks.isolated(limits: modest, () => sources[0].conflict_with(sources[1])).is_zero()
}

test "a source can give each of 100,000 possibilities its own weight" {
  support = tasks.isolated(limits: modest, () => {
    even_table(numbers(100_000)).assess([0, 99_999]).support
  })

  expect support == Weight.ratio(2, 100_000)
}

test "a weight for each of 100,000 categories can be refined" {
  frame = numbers(100_000)
  weight = Weight.ratio(1, 100_000)
  known = even_table(frame)
  fine = numbers(200_000)
  expect tasks.isolated(limits: modest, () => known.refined(fine, n => n / 2).weight_on([14, 15]))
    == weight
}

type Call = ask | list | discount | coarsen | refine | reorder | update | pool

test "many small sets on a large frame take work in proportion to their size" {
  count = 50_000
  var rng = random.new(1)
  order = shuffled(edit rng, count)
  frame = numbers(count)
  backwards = Frame.of(frame.possibilities().reversed())
  halved = numbers(count / 2)
  doubled = numbers(count * 2)

  // The possibilities are paired off at random, and each pair has the same weight.
  weight = Weight.ratio(2, count)
  pair = order[..2]
  known = evenly(frame, order.chunks(2).map(on => copy on))
  rumor = Evidence.simple(frame, pair, Weight.percent(50))

  call = each(Call.all)
  expect tasks.isolated(limits: modest, () => match call {
    :ask => known.assess(order[..count / 2]).support == Weight.percent(50)
    :list => known.masses().size == count / 2
    :discount => known.discounted_by(Weight.percent(50)).weight_on(pair) == Weight.ratio(1, count)
    :coarsen => known.coarsened(halved, n => n / 2).weight_on(pair.map(n => n / 2)) == weight
    :refine =>
      known.refined(doubled, n => n % count).weight_on(pair + pair.map(n => n + count)) == weight
    :reorder => combine([Evidence.ignorance(backwards), known], :dempster).weight_on(pair) == weight
    :update => combine([known, rumor], :yager).weight_on(pair) == weight
    :pool =>
      combine([rumor, known], :average).conflict == weight.complement().times(Weight.percent(50))
  })
}

test "complete conflict after a long checklist is reported" {
  frame = numbers(31)
  sources = checklist(frame, 30) + [sure_of(frame, [29]), sure_of(frame, [30])]
  expect tasks.isolated(limits: modest, () => combine(sources, :dempster)) fails :complete_conflict
}

// Each part is ruled out by one of three sources, which have many sets and frames in other orders.
// They come anywhere among the last tests of a long checklist.
test "complete conflict is reported, however much work the other sources would be" (seed: u32) {
  var rng = random.new(seed)
  frame = numbers(200)
  ruled_out_by = List.filled_by(200, n => if n < 3 { n } else { rng.below(3) })
  var sources = checklist(frame, 60)
  for source in 0..3 {
    order = shuffled(edit rng, 200)
    sets =
      order.filter(n => ruled_out_by[n] != source).chunks(1 + rng.below(100)).map(on => copy on)
    sources.insert(sources.size - rng.below(30), evenly(Frame.of(order), sets))
  }

  expect tasks.isolated(limits: modest, () => combine(sources, :dempster)) fails :complete_conflict
}

test "a weight for each of 200,000 possibilities is combined under Dubois and Prade's rule" {
  frame = numbers(200_000)
  weight = Weight.ratio(1, 200_000)
  even = even_table(frame)
  rumor = Evidence.simple(frame, [0], Weight.percent(80))
  sources = each([even, rumor], [rumor, even])

  limits = tasks.Limits { cpu: :total(10s), memory: 300 << 20 }
  both = tasks.isolated(limits, () => combine(sources, :dubois_prade))
  expect both.weight_on([0]) == weight and both.weight_on([1]) == Weight.ratio(1, 1_000_000)
  expect both.weight_on([0, 1]) == Weight.ratio(1, 250_000) and both.masses().size == 399_999
  expect both.conflict == Weight.ratio(199_999, 250_000) and both.discarded.is_zero()
}

// No set in these answers is larger than the two that it came from, unless it's the whole frame.
test "under any rule, two sources with a small answer are combined in little memory" {
  count = 60_000
  var rng = random.new(each(1, 2, 3))
  order = shuffled(edit rng, count)
  frame = numbers(count)
  known = evenly(frame, order.chunks(2).map(on => copy on))
  rumor = Evidence.simple(frame, order[..2 + 2 * rng.below(3)], Weight.percent(50))
  sources = each([known, rumor], [rumor, known])

  clash = known.assess(rumor.masses()[0].on).support.complement().times(Weight.percent(50))
  for rule in Rule.all {
    expect tasks.isolated(limits: modest, () => combine(sources, rule).conflict) == clash
  }
}

// Puts a drawn weight on each of about three quarters of the parts, in a drawn order.
fn drawn_table(edit rng: random.Rng, frame: Frame<Int>) -> Evidence<Int> {
  var counts = frame.possibilities().map(part => (part, rng.below(4)))
  rng.shuffle(edit counts)
  total = counts.sum(((_, count)) => count)
  Evidence.of(frame, counts.map(((part, count)) => Mass {
    on: [part],
    weight: Weight.ratio(count, total),
  }))
}

// There can be over a billion pairs of sets, so there isn't time to try them.
test "two tables take work in proportion to their size, however they're discounted" {
  set_time_limit(120s)
  rates = [each(0, 30, 100), each(0, 15, 100)]
  var rng = random.new(u32(rates.sum()))
  frame = numbers(50_000)
  tables = rates.map(rate => drawn_table(edit rng, frame).discounted_by(Weight.percent(rate)))

  clash = tasks.isolated(limits: modest, () => tables[0].conflict_with(tables[1]))
  for rule in [Rule.dempster, Rule.yager, Rule.average] {
    expect tasks.isolated(limits: modest, () => combine(tables, rule).conflict) == clash
  }
}

// The tied actions have the same costs in different orders, and the few others come anywhere. There
// are 400 million pairs, so there isn't time to compare them.
test "a decision in which all but a few actions tie takes work in proportion to their number" {
  set_time_limit(120s)
  (caution, margin) =
    each((none, 0), (none, 30), (some(Weight.percent(25)), 0), (some(Weight.one()), 30))
  others = each(0, 6)
  var rng = random.new(u32(margin + others))
  costs = List.filled_by(3, _ => rng.below(100))
  actions = List.filled_by(20_000, n => Int(n))
  var extra = actions.map(n => if n < others { 40 * n - 100 } else { 0 })
  rng.shuffle(edit extra)

  decision = tasks.isolated(limits: modest, () => {
    Evidence.ignorance(numbers(3)).decide(
      actions,
      (action, part) => costs[(action + part) % 3] + extra[action],
      caution,
      margin: margin,
    )
  })

  expect decision.actions.map(row => row.action) == actions.sorted_by(action => extra[action])
}

type Doubt = everything | all_but_a_few | all_but_the_named

// Each union with the large set is one of just a few, and there isn't time to build it every time.
test "a large set that many pairs lead to takes work only once, wherever its source comes" {
  set_time_limit(120s)
  doubt = each(Doubt.all)
  var rng = random.new(u32(Int(doubt)))
  frame = numbers(1_000_000)
  named = rng.below(1_000_000)
  left_out = match doubt {
    :everything => List<Int>()
    :all_but_a_few => List.filled_by(3, _ => 4 * rng.below(50_000))
    :all_but_the_named => [named]
  }

  large = sure_of(frame, frame.possibilities().filter(n => not left_out.has(n)))
  spread = evenly(frame, List.filled_by(50_000, n => [4 * n]))
  for place in [0, 2, 3] {
    var sources: List<Evidence<Int>> = [sure_of(frame, [named]), spread, sure_of(frame, [1])]
    sources.insert(place, large)
    for rule in [Rule.disjunctive, Rule.dubois_prade] {
      // Every pick clashes, so both rules keep its union.
      either = tasks.isolated(limits: brief, () => combine(sources, rule))
      expect either.conflict.is_one() and either.assess([named]).plausibility.is_one()
    }
  }
}

// The others take turns among up to three orders. There isn't time to look up each one's whole
// frame.
test "a source in another order adds little work, wherever it comes" {
  set_time_limit(120s)
  var rng = random.new(1)
  frames = List.filled_by(1 + each(1, 3), _ => Frame.of(shuffled(edit rng, 100_000)))
  others = List.filled_by(400, n => {
    Evidence.simple(frames[1 + n % (frames.size - 1)], [rng.below(3)], Weight.percent(37))
  })

  for place in [0, 1 + rng.below(399), 400] {
    var sources = copy others
    sources.insert(place, Evidence.simple(frames[0], [0], Weight.percent(50)))
    for rule in Rule.all {
      expect tasks.isolated(limits: brief, () => combine(sources, rule)).frame == sources[0].frame
      expect tasks.isolated(limits: brief, () => combine(sources, rule, 0)) fails :too_large(0)
    }
  }
}
