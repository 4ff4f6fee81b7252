import big { Nat }
import bytes { Bytes }
import evidence { Evidence, Frame, Mass, Problem, Rule, Weight, combine }

import ./samples { Draft, World }

type Part = pump | valve | wiring

fn sure(part: Part, percent: Int) -> Evidence<Part> {
  Evidence.simple(Frame.of(Part.all), [part], Weight.ratio(percent, 100))
}

fn clashed() -> Evidence<Part> { combine([sure(:pump, 80), sure(:valve, 25)], :dempster) }

// What's already been saved has to stay readable, so this text mustn't change.
const clashed_json = `{"frame":["pump","valve","wiring"],"masses":[{"on":["pump"],"weight":"3/4"},{"on":["valve"],"weight":"1/16"},{"on":["pump","valve","wiring"],"weight":"3/16"}],"conflict":"1/5","discarded":"1/5"}`

fn edited(was: Str, now: Str) -> Evidence<Part> {
  expect clashed_json.count(was) == 1
  Evidence<Part>.from_json(clashed_json.replace(was, now))
}

test "evidence is saved with its clashes, which later combinations build on" {
  expect clashed().to_json() == clashed_json
  restored =
    each(Evidence<Part>.from_json(clashed_json), Evidence<Part>.from_bytes(clashed().to_bytes()))
  expect restored == clashed()

  later = combine([restored, sure(:wiring, 40)], :yager)
  expect later.conflict == Weight.ratio(23, 50) and later.discarded == Weight.ratio(1, 5)
}

test "any evidence is restored as it was" (world: World, first: Draft, stages: [(Draft, Rule); 3]) {
  var known = world.evidence(first)
  for (draft, rule) in stages {
    known = combine([world.evidence(draft), known], rule) catch :complete_conflict { continue }
    expect Evidence<Int>.from_json(known.to_json()) == known
    expect Evidence<Int>.from_bytes(known.to_bytes()) == known
  }
}

test "any text can be a possibility in saved evidence" (name: Text) {
  known = Evidence.simple(Frame<Text>.of(["{name}\"", name]), [name], Weight.percent(10))
  expect Evidence<Text>.from_json(known.to_json()) == known
  expect Evidence<Text>.from_bytes(known.to_bytes()) == known
}

test "JSON that was edited is refused for what's wrong with it" {
  (was, now, problem) = each(
    (`"3/4"`, `"1/2"`, Problem.total_below_one(Weight.ratio(3, 4))),
    (`"3/4"`, `"7/8"`, Problem.total_above_one),
    (`["pump"]`, `[]`, Problem.weight_on_nothing),
    (`"frame":["pump","valve","wiring"]`, `"frame":[]`, Problem.no_possibilities),
    (`"frame":["pump",`, `"frame":["pump","pump",`, Problem.repeated_possibility("pump")),
    (`"frame":["pump",`, `"frame":[`, Problem.unknown_possibility("pump")),
    (`"discarded":"1/5"`, `"discarded":"1/4"`, Problem.discarded_above_conflict),
    (`"1/5","discarded":"1/5"`, `"1","discarded":"1"`, Problem.everything_discarded),
    (`"conflict":"1/5",`, "", Problem.missing_conflict),
    (`"conflict":"1/5"`, `"conflict":null`, Problem.missing_conflict),
    (`,"discarded":"1/5"`, "", Problem.missing_discarded),
  )

  expect edited(was, now) fails refusal and refusal == problem
}

test "JSON that can't be read is refused with where it's wrong" {
  expect edited(`"3/4"`, `"5/4"`) fails :unreadable(why) and why.contains("masses[0].weight")
  expect edited(`["valve"]`, `["fan"]`) fails :unreadable(why) and why.contains("masses[1].on[0]")
  expect edited(`"discarded"`, `"conflict"`) fails :unreadable(_)
  expect Evidence<Part>.from_json(clashed_json[..50]) fails :unreadable(_)
}

test "a record that's possible is taken on trust" {
  restored = edited(`"conflict":"1/5"`, `"conflict":"1"`)
  expect restored.conflict.is_one() and restored.discarded == Weight.ratio(1, 5)
  expect restored.masses() == clashed().masses()
}

test "JSON can spell the same evidence in other ways" {
  expect edited(`"3/4"`, `"75%"`) == clashed()
  expect edited(`"discarded":"1/5"`, `"note":"checked", "discarded":"2/10"`) == clashed()
}

fn with_long_weight() -> Evidence<Part> {
  tiny = Weight.big_ratio(Nat.from_u64(1), Nat.from_u64(10).pow(6000))
  Evidence.simple(Frame.of(Part.all), [:pump], tiny)
}

test "a long weight or conflict is restored from bytes, and JSON's refusal names its limit" {
  known = each(with_long_weight(), combine([with_long_weight(), sure(:valve, 100)], :dempster))
  expect Evidence<Part>.from_bytes(known.to_bytes()) == known
  expect Evidence<Part>.from_json(known.to_json()) fails problem
    and "{problem}".contains("5,000 digits")
}

// What's already been saved has to stay readable, so these fields mustn't change.
data Written is Bytes {
  frame: List<Part>,
  masses: List<Mass<Part>>,
  conflict: Text?,
  discarded: Text?,
}

test "bytes that were edited are refused for what's wrong with them" {
  written = Written {
    frame: Part.all,
    masses: clashed().masses(),
    conflict: "1/5",
    discarded: "1/5",
  }

  expect Evidence<Part>.from_bytes(bytes.encode(written)) == clashed()

  (changed, problem) = each(
    (Written { ..written, frame: [:pump, :pump] }, Problem.repeated_possibility("pump")),
    (
      Written { ..written, masses: copy written.masses[..1] },
      Problem.total_below_one(Weight.ratio(3, 4)),
    ),
    (Written { ..written, conflict: none }, Problem.missing_conflict),
    (Written { ..written, discarded: none }, Problem.missing_discarded),
    (Written { ..written, discarded: "1/4" }, Problem.discarded_above_conflict),
    (Written { ..written, conflict: "1", discarded: "1" }, Problem.everything_discarded),
  )

  expect Evidence<Part>.from_bytes(bytes.encode(changed)) fails refusal and refusal == problem
}

expect Evidence<Int>.from_bytes(clashed().to_bytes()) fails :unreadable(_)

test "whichever byte is changed or cut off, what's restored totals one" {
  is_json = each(true, false)
  saved = if is_json { clashed().to_json().into_bytes() } else { clashed().to_bytes() }
  var accepted = 0
  for at in 0..saved.size {
    expect restore(saved[..at], is_json) fails :unreadable(_)
    for byte in 0..256 {
      var changed = copy saved
      changed[at] = u8(byte)
      known = restore(changed, is_json) catch _ { continue }
      expect known.assess(known.frame.possibilities()).support.is_one()
      expect known.masses() == clashed().masses()
      expect known.discarded.compare(known.conflict) <= 0 and not known.discarded.is_one()
      accepted += 1
    }
  }

  // Some changes to the record are accepted, besides those that change nothing.
  expect accepted > saved.size
}

fn restore(saved: [u8], is_json: Bool) -> Evidence<Part> {
  if is_json { Evidence<Part>.from_json(saved) } else { Evidence<Part>.from_bytes(saved) }
}
