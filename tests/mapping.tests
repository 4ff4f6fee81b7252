import evidence { Evidence, Frame, Mass, Weight, combine }

import ./samples { Draft, Fault, every_claim, faults, percent, source }

type Trade = plumbing | electrical

fn trades() -> Frame<Trade> { Frame.of(Trade.all) }

table trade_of(fault: Fault) -> Trade {
  :pump or :valve    => :plumbing
  :wiring or :sensor => :electrical
}

test "coarsening moves a set's weight to the categories that it touches" {
  report = source([percent([:pump], 20), percent([:valve], 30), percent([:valve, :wiring], 50)])
  expect report.coarsened(trades(), trade_of).masses() == [
    Mass<Trade> { on: [:plumbing], weight: Weight.percent(50) },
    Mass<Trade> { on: [:plumbing, :electrical], weight: Weight.percent(50) },
  ]
}

test "refining doesn't divide a category's weight among its members" {
  puddle = Evidence.simple(trades(), [:plumbing], Weight.percent(70))
  expect puddle.refined(faults(), trade_of)
    == source([percent([:pump, :valve], 70), percent(Fault.all, 30)])
}

test "a claim that both frames can express gets the same answer" (draft: Draft, groups: [u8; 4]) {
  group_of = Map.of(Fault.all, fault => (fault, groups[Int(fault)] % 3))
  frame = Frame.of(Set.of(group_of.values()).keys().sorted())
  rival = Evidence.simple(faults(), [:sensor], Weight.percent(40))
  fine = combine([draft.evidence(), rival], :dempster)
  coarse = fine.coarsened(frame, fault => group_of[fault])
  back = coarse.refined(faults(), fault => group_of[fault])

  for some_faults in every_claim() {
    asked = some_faults.map(fault => group_of[fault])
    members = Fault.all.filter(fault => asked.has(group_of[fault]))
    expect coarse.assess(asked) == fine.assess(members)
    expect back.assess(members) == fine.assess(members)
  }

  expect back.coarsened(frame, fault => group_of[fault]) == coarse
  expect back.discarded == fine.discarded
}

test "a category with no members is refused" {
  expect Evidence.ignorance(faults()).coarsened(trades(), _ => :plumbing) fails :empty_category(
    "electrical"
  )

  expect Evidence.ignorance(trades()).refined(faults(), _ => :electrical) fails :empty_category(
    "plumbing"
  )
}

test "a category from outside the frame is refused" {
  expect Evidence.ignorance(faults())
    .coarsened(Frame<Trade>.of([:plumbing]), trade_of) fails :unknown_possibility("electrical")
}

data Unlisted {}

test "the caller's own failure is passed on" {
  listed = Map.of_pairs([(Fault.pump, Trade.plumbing)])
  expect Evidence.ignorance(faults())
    .coarsened(trades(), fault => listed.get(fault) else fail Unlisted {}) fails Unlisted {}
}
