// The limit on a combination's size. test/too_large.stet has the inputs that reach the default.

import evidence { Evidence, Frame, Mass, Rule, Weight, combine, default_max_size }
import tasks

import ../test/inputs { checklist, evenly, numbers, sure_of }
import ./samples { Draft, World }

expect default_max_size == 20_000_000

test "a checklist that's too large for other rules can be averaged" {
  frame = numbers(31)
  mean = combine(checklist(frame, 30), :average)
  expect mean.weight_on(frame.possibilities()) == Weight.ratio(1, 10) and mean.conflict.is_zero()
  for cleared in 0..30 {
    expect mean.weight_on(frame.possibilities().filter(n => n != cleared)) == Weight.percent(3)
  }
}

test "no sources, different possibilities and complete conflict are reported before the size" {
  frame = numbers(31)
  backwards = Frame.of(frame.possibilities().reversed())
  sources = checklist(frame, 30) + [sure_of(frame, [29]), sure_of(each(frame, backwards), [30])]
  max_size = each(0, 1000, default_max_size)
  expect combine(sources, :dempster, max_size) fails :complete_conflict
  expect combine(sources.reversed(), :dempster, max_size) fails :complete_conflict
  for rule in Rule.all {
    expect combine(sources[..0], rule, max_size) fails :no_sources
    expect combine(sources + [sure_of(numbers(32), [0])], rule, max_size) fails :different_frames
  }
}

// The frame of 1,000 counts 8 + 16, and so does each source, whose own sets count for less.
test "a set counts 8, and 1 for each member, up to 1 for each 64 possibilities" {
  frame = numbers(1000)
  (members, size) = each((1, 9), (7, 15), (16, 24), (17, 24), (1000, 24))
  source = sure_of(frame, frame.possibilities()[..members])
  expect combine([source, source], :disjunctive, 48 + size) == source
  expect combine([source, source], :disjunctive, 47 + size) fails :too_large(n) and n == 47 + size
}

// Each set counts 9 here, and the sources have 6.
test "each rule counts the sets that it keeps" {
  frame = numbers(7)
  sources = List.filled_by(3, n => {
    Evidence.of(frame, [1, 2].map(m => Mass { on: [0, 2 * n + m], weight: Weight.percent(50) }))
  })

  (rule, sets) = each(
    (Rule.dempster, 2),
    (Rule.yager, 2),
    (Rule.dubois_prade, 2 * 4),
    (Rule.disjunctive, 8),
    (Rule.average, 6),
  )

  expect combine(sources, rule, 9 * (6 + sets)) == combine(sources, rule)
  expect combine(sources, rule, 9 * (6 + sets) - 1) fails :too_large(_)
}

test "one source is never too large, alone or with ignorance" (
  world: World,
  a: Draft,
  b: Draft,
  seed: u32?,
) {
  known = combine([world.evidence(a), world.evidence(b)], :yager)
  for rule in Rule.all { expect combine([known], rule, 0) == known }

  ignorance = Evidence.ignorance(world.frame(seed))
  expect combine([known, ignorance], :dempster, 0) == known
  expect combine([ignorance, known], :dempster, 0) == combine([ignorance, known], :dempster)
}

// Tries each limit from the lowest up, and returns the first that isn't refused as too large.
fn least_limit(sources: [Evidence<Int>], rule: Rule) -> Size {
  for max_size in 0..10_000 {
    _ = combine(sources, rule, max_size) catch problem {
      if problem == :too_large(max_size) { continue }
    }

    return max_size
  }

  panic("these few sets can't be that large")
}

test "a limit only refuses, and raising it keeps the answer" (
  world: World,
  drafts: [Draft; 3],
  rule: Rule,
) {
  sources = drafts.map(draft => world.evidence(draft))
  answer = combine(sources, rule) catch :complete_conflict { none }
  least = least_limit(sources, rule)
  expect answer is not none or least == 0
  for max_size in least..least + 40 {
    expect (combine(sources, rule, max_size) catch :complete_conflict { none }) == answer
  }
}

test "under Dempster's rule, ignorance doesn't change which limits refuse" (a: Draft, b: Draft) {
  world = World { size: 6, is_wide: true }
  sources = [world.evidence(a), world.evidence(b)].list()
  least = least_limit(sources, :dempster)
  for place in 0..=2 {
    var with_ignorance = copy sources
    with_ignorance.insert(place, Evidence.ignorance(sources[0].frame))
    expect least_limit(with_ignorance, :dempster) == least
  }
}

test "ignorance that comes first doesn't count, even where the frame is the largest set" {
  frame = numbers(1000)
  sure = sure_of(frame, [0])
  expect least_limit([Evidence.ignorance(frame), sure, sure], :dempster)
    == least_limit([sure, sure], :dempster)
}

// test/too_large.stet has the same sources refused, with the sure one last.
test "a checklist isn't too large after a source that's sure of a small set" {
  frame = numbers(30)
  tests = checklist(frame, 30, weight: 50)
  sure = sure_of(frame, [0, 1])
  known = combine([sure] + tests, :dempster)
  expect "{known}" == "1/3 on 0, 1/3 on 1, 1/3 on 0 or 1 (conflict 1/4)"
  expect known.discarded == Weight.ratio(1, 4)
}

test "a checklist that's run twice can be averaged with each test beside its repeat" {
  frame = numbers(30)
  pairs = checklist(frame, 30, weight: 50).flat_map(once => List.filled(2, once))
  mean = tasks.isolated(tasks.Limits { cpu: :total(1s) }, () => combine(pairs, :average))
  expect mean.weight_on(frame.possibilities()) == Weight.ratio(1, 2)
  expect mean.conflict == Weight.ratio(205_891_132_094_649, 1_152_921_504_606_846_976)
  for cleared in 0..30 {
    expect mean.weight_on(frame.possibilities().filter(n => n != cleared)) == Weight.ratio(1, 60)
  }
}

test "sources in twenty orders are combined, or refused for the right reason" {
  parts = numbers(20).possibilities()
  sources = parts.map(k => sure_of(Frame.of(parts[k..] + parts[..k]), parts.filter(n => n != k)))
  twice = sources[1..] + sources[1..]
  expect combine(twice, :dempster) == sure_of(sources[1].frame, [0])
  expect combine(twice, :dempster, 0) fails :too_large(0)
  expect combine(
    twice + sources[..1],
    :dempster,
    each(default_max_size, 0),
  ) fails :complete_conflict
}

test "a large set in another order is answered at the limit, and refused below it" {
  frame = numbers(30_000)
  parts = frame.possibilities()
  half = Weight.ratio(1, 2)
  quarter = Weight.ratio(1, 4)
  small = evenly(frame, [[0], [0], [1], [2]])
  large = sure_of(Frame.of(parts.reversed()), parts[1..])
  sources = each([small, large], [large, small])

  either = combine(sources, :disjunctive, 1908)
  expect either.weight_on(parts[1..]) == half and either.weight_on(parts) == half
  expect either.conflict == half
  expect combine(sources, :disjunctive, 1907) fails :too_large(1907)

  both = combine(sources, :dubois_prade)
  expect both.weight_on([1]) == quarter and both.weight_on([2]) == quarter
  expect both.weight_on(parts) == half and both.conflict == half
}

// The sources count 27, and their one union counts only 9.
test "the conflict ends by counting 8 for the picks that clash, and 9 for those that don't" {
  frame = numbers(2)
  sources = [sure_of(frame, [1]), Evidence.simple(frame, [0], Weight.percent(50))]
  expect combine(sources, :disjunctive, 27 + 17).weight_on([0, 1]).is_one()
  expect combine(sources, :disjunctive, 27 + 16) fails :too_large(_)
}
