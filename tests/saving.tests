import big { Nat }
import evidence { Evidence, Frame, Mass, Problem, Rule, Weight, combine }

import ./samples { Draft, World }

type Part = pump | valve | wiring

fn sure(part: Part, percent: Int) -> Evidence<Part> {
  Evidence.simple(Frame.of(Part.all), [part], Weight.ratio(percent, 100))
}

fn clashed() -> Evidence<Part> { combine([sure(:pump, 80), sure(:valve, 25)], :dempster) }

// What's already been saved has to stay readable, so this text mustn't change.
const clashed_json = `{"frame":["pump","valve","wiring"],"masses":[{"on":["pump"],"weight":"3/4"},{"on":["valve"],"weight":"1/16"},{"on":["pump","valve","wiring"],"weight":"3/16"}],"conflict":"1/5","discarded":"1/5"}`

fn edited(was: Str, now: Str) -> Evidence<Part> {
  expect clashed_json.count(was) == 1
  Evidence<Part>.from_json(clashed_json.replace(was, now))
}

test "evidence is saved with its clashes, which later combinations build on" {
  expect clashed().to_json() == clashed_json
  restored = Evidence<Part>.from_json(clashed_json)
  expect restored == clashed()

  later = combine([restored, sure(:wiring, 40)], :yager)
  expect later.conflict == Weight.ratio(23, 50) and later.discarded == Weight.ratio(1, 5)
}

test "any evidence is restored as it was" (world: World, first: Draft, stages: [(Draft, Rule); 3]) {
  var known = world.evidence(first)
  for (draft, rule) in stages {
    known = combine([world.evidence(draft), known], rule) catch :complete_conflict { continue }
    expect Evidence<Int>.from_json(known.to_json()) == known
  }
}

test "any text can be a possibility in saved evidence" (name: Text) {
  known = Evidence.simple(Frame<Text>.of(["{name}\"", name]), [name], Weight.percent(10))
  expect Evidence<Text>.from_json(known.to_json()) == known
}

test "JSON that was edited is refused for what's wrong with it" {
  (was, now, problem) = each(
    (`"3/4"`, `"1/2"`, Problem.total_below_one(Weight.ratio(3, 4))),
    (`"3/4"`, `"7/8"`, Problem.total_above_one),
    (`["pump"]`, `[]`, Problem.weight_on_nothing),
    (`"frame":["pump","valve","wiring"]`, `"frame":[]`, Problem.no_possibilities),
    (`"frame":["pump",`, `"frame":["pump","pump",`, Problem.repeated_possibility("pump")),
    (`"frame":["pump",`, `"frame":[`, Problem.unknown_possibility("pump")),
    (`"discarded":"1/5"`, `"discarded":"1/4"`, Problem.discarded_above_conflict),
    (`"1/5","discarded":"1/5"`, `"1","discarded":"1"`, Problem.everything_discarded),
    (`"conflict":"1/5",`, "", Problem.missing_conflict),
    (`"conflict":"1/5"`, `"conflict":null`, Problem.missing_conflict),
    (`,"discarded":"1/5"`, "", Problem.missing_discarded),
  )

  expect edited(was, now) fails refusal and refusal == problem
}

test "JSON that can't be read is refused with where it's wrong" {
  expect edited(`"3/4"`, `"5/4"`) fails :unreadable(why) and why.contains("masses[0].weight")
  expect edited(`["valve"]`, `["fan"]`) fails :unreadable(why) and why.contains("masses[1].on[0]")
  expect edited(`"discarded"`, `"conflict"`) fails :unreadable(_)
  expect Evidence<Part>.from_json(clashed_json[..50]) fails :unreadable(_)
}

test "a record that's possible is taken on trust" {
  restored = edited(`"conflict":"1/5"`, `"conflict":"1"`)
  expect restored.conflict.is_one() and restored.discarded == Weight.ratio(1, 5)
  expect restored.masses() == clashed().masses()
}

test "JSON can spell the same evidence in other ways" {
  expect edited(`"3/4"`, `"75%"`) == clashed()
  expect edited(`"discarded":"1/5"`, `"note":"checked", "discarded":"2/10"`) == clashed()
}

fn with_long_weight() -> Evidence<Part> {
  tiny = Weight.big_ratio(Nat.from_u64(1), Nat.from_u64(10).pow(6000))
  Evidence.simple(Frame.of(Part.all), [:pump], tiny)
}

test "JSON's refusal of a long weight or conflict names the limit" {
  long_conflict = combine([with_long_weight(), sure(:valve, 100)], :dempster)
  saved = each(with_long_weight(), long_conflict).to_json()
  expect Evidence<Part>.from_json(saved) fails problem and "{problem}".contains("5,000 digits")
}
