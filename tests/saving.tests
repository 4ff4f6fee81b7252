import big { Integer, Nat }
import bytes { Anywhere, Bytes }
import evidence { Evidence, Frame, Mass, Problem, Rule, Saved, Weight, combine }
import json { Json }

import ../test/inputs { in_stages, numbers, sure_of, taking_turns }
import ./samples { Draft, World }

type Part = pump | valve | wiring

fn blaming(part: Part, percent: Int) -> Evidence<Part> {
  Evidence.simple(Frame.of(Part.all), [part], Weight.ratio(percent, 100))
}

fn clashed() -> Evidence<Part> {
  combine([blaming(:pump, 80), blaming(:valve, 25)], :dempster)
}

fn from_json(text: [u8]) -> Evidence<Part> { Evidence.restore(json.decode<Saved<Part>>(text)) }

data Unreadable {}

fn from_bytes(encoded: [u8]) -> Evidence<Part> {
  Evidence.restore(bytes.try_decode<Saved<Part>>(encoded) else fail Unreadable {})
}

fn through_json<T: Key + Copy + Owned + Shown + Json>(known: Evidence<T>) -> Evidence<T> {
  Evidence.restore(json.decode<Saved<T>>(json.encode(known.saved())))
}

fn through_bytes<T: Key + Copy + Owned + Shown + Bytes<Anywhere>>(
  known: Evidence<T>,
) -> Evidence<T> {
  Evidence.restore(bytes.try_decode<Saved<T>>(bytes.encode(known.saved())) else fail Unreadable {})
}

// What's already been saved has to stay readable, so this text mustn't change.
const clashed_json = `{"frame":["pump","valve","wiring"],"masses":[{"on":["pump"],"weight":"3/4"},{"on":["valve"],"weight":"1/16"},{"on":["pump","valve","wiring"],"weight":"3/16"}],"conflict":"1/5","discarded":"1/5"}`

fn edited(was: Str, now: Str) -> Evidence<Part> {
  expect clashed_json.count(was) == 1
  from_json(clashed_json.replace(was, now))
}

test "evidence is saved with its clashes, which later combinations build on" {
  expect json.encode(clashed().saved()) == clashed_json
  restored = each(from_json(clashed_json), through_bytes(clashed()))
  expect restored == clashed()

  later = combine([restored, blaming(:wiring, 40)], :yager)
  expect later.conflict == Weight.ratio(23, 50) and later.discarded == Weight.ratio(1, 5)
}

test "any evidence is restored as it was" (world: World, first: Draft, stages: [(Draft, Rule); 3]) {
  var known = world.evidence(first)
  for (draft, rule) in stages {
    known = combine([world.evidence(draft), known], rule) catch :complete_conflict { continue }
    expect through_json(known) == known
    expect through_bytes(known) == known
  }
}

test "any text can be a possibility in saved evidence" (name: Text) {
  known = Evidence.simple(Frame<Text>.of(["{name}\"", name]), [name], Weight.percent(10))
  expect through_json(known) == known
  expect through_bytes(known) == known
}

data Visit is Json, Bytes { number: Int, findings: Saved<Part> }

test "evidence can be saved inside a caller's own record" {
  visit = Visit { number: 7, findings: clashed().saved() }
  expect Evidence.restore(json.decode_saved<Visit>(json.encode(visit)).findings) == clashed()
  expect bytes.try_decode<Visit>(bytes.encode(visit)) == visit

  long = json.encode(Visit { number: 8, findings: with_long_weight().saved() })
  expect json.decode_saved<Visit>(long) fails error and error.reason.contains("5,000 digits")
}

test "JSON that was edited is refused for what's wrong with it" {
  (was, now, problem) = each(
    (`"3/4"`, `"1/2"`, Problem.total_below_one(Weight.ratio(3, 4))),
    (`"3/4"`, `"7/8"`, Problem.total_above_one),
    (`["pump"]`, `[]`, Problem.weight_on_nothing),
    (`"frame":["pump","valve","wiring"]`, `"frame":[]`, Problem.no_possibilities),
    (`"frame":["pump",`, `"frame":["pump","pump",`, Problem.repeated_possibility("pump")),
    (`"frame":["pump",`, `"frame":[`, Problem.unknown_possibility("pump")),
    (`"discarded":"1/5"`, `"discarded":"1/4"`, Problem.discarded_above_conflict),
    (`"1/5","discarded":"1/5"`, `"1","discarded":"1"`, Problem.everything_discarded),
    (`"conflict":"1/5",`, "", Problem.missing_conflict),
    (`"conflict":"1/5"`, `"conflict":null`, Problem.missing_conflict),
    (`,"discarded":"1/5"`, "", Problem.missing_discarded),
  )

  expect edited(was, now) fails Problem(refusal) and refusal == problem
}

test "restoring checks the frame, then the weights, then the record" {
  half = `{"on":["pump"],"weight":"1/2"}`
  var text =
    `{"frame":["pump","valve","pump"],"masses":[HALF],"conflict":"1/5","discarded":null}`.replace(
      "HALF",
      half,
    )
  expect from_json(text) fails :repeated_possibility("pump")

  text = text.replace(`"valve","pump"`, `"valve"`)
  expect from_json(text) fails :total_below_one(total) and total == Weight.ratio(1, 2)

  text = text.replace(half, "{half},{half}")
  expect from_json(text) fails :missing_discarded

  restored = from_json(text.replace("null", `"0"`))
  expect "{restored}" == "1 on pump (conflict 1/5)" and restored.discarded.is_zero()
}

test "JSON that can't be read is refused with where it's wrong" {
  expect edited(`"3/4"`, `"5/4"`) fails json.Error { path: "masses[0].weight", .. }
  expect edited(`["valve"]`, `["fan"]`) fails json.Error { path: "masses[1].on[0]", .. }
  expect edited(`"discarded"`, `"conflict"`) fails json.Error { .. }
  expect from_json(clashed_json[..50]) fails json.Error { .. }
}

test "a record that's possible is taken on trust" {
  restored = edited(`"conflict":"1/5"`, `"conflict":"1"`)
  expect restored.conflict.is_one() and restored.discarded == Weight.ratio(1, 5)
  expect restored.masses() == clashed().masses()
}

test "JSON can spell the same evidence in other ways" {
  expect edited(`"3/4"`, `"75%"`) == clashed()
  expect edited(`"discarded":"1/5"`, `"note":"checked", "discarded":"2/10"`) == clashed()
}

fn with_long_weight(places: Size = 6000) -> Evidence<Part> {
  tiny = Weight.big_ratio(Nat.from_u64(1), Nat.from_u64(10).pow(places))
  Evidence.simple(Frame.of(Part.all), [:pump], tiny)
}

test "a long weight or conflict is restored from bytes, and JSON's refusal names its limit" {
  known = each(with_long_weight(), combine([with_long_weight(), blaming(:valve, 100)], :dempster))
  expect through_bytes(known) == known
  expect through_json(known) fails problem and "{problem}".contains("5,000 digits")
}

// Saves as README.md's example does, and returns none if that's refused.
fn to_json(known: Evidence<Int>) -> Text? {
  json.encode(known.saved_for_json()) catch :too_long_for_json { none }
}

fn is_saved_for_json(known: Evidence<Int>) -> Bool {
  to_json(known) == json.encode(known.saved()) and through_json(known) == known
}

test "a monitor is told as it saves that its conflict has grown too long for JSON" {
  fits = in_stages(taking_turns(numbers(4), 70), :yager)
  expect fits.conflict.denominator.decimal().size == 4932
  expect is_saved_for_json(fits)

  long = in_stages(taking_turns(numbers(4), 71), :yager)
  expect long.conflict.denominator.decimal().size == 5073
  expect to_json(long) is none and to_json(long.discounted_by(Weight.one())) is none

  for known in [fits, long] { expect through_bytes(known) == known }
}

test "a weight of 5,000 digits is saved for JSON, and a longer one is refused in a short sentence" {
  fits = with_long_weight(4999)
  expect from_json(json.encode(fits.saved_for_json())) == fits

  long = with_long_weight(5000)
  expect long.conflict.is_zero()
  expect long.saved_for_json() fails problem
    and problem == :too_long_for_json
    and "{problem}".contains("5,000 digits")
    and "{problem}".size < 200
}

type Place = first_weight | later_weight | conflict | discarded

fn holding(weight: Weight, place: Place) -> Evidence<Int> {
  frame = numbers(3)
  blank = Evidence.ignorance(frame).saved()
  match place {
    :first_weight => Evidence.simple(frame, [0], weight)
    :later_weight => {
      mean = combine([sure_of(frame, [0]), Evidence.simple(frame, [1], weight)], :average)
      Evidence.of(frame, mean.masses())
    }
    :conflict => Evidence.restore(Saved { ..blank, conflict: weight })
    :discarded => Evidence.restore(Saved { ..blank, conflict: Weight.one(), discarded: weight })
  }
}

// The reader is the judge. The denominators lie on both sides of its limit, and some only fit once
// the fraction is reduced.
test "a save for JSON is refused just when it couldn't be read back, wherever the long number is" {
  denominator = Nat.from_u64(10).pow(5000).to_integer().add(Integer.from_int(each(-1, 0, 1)))
  weight = Weight.big_ratio(Nat.from_u64(each(1, 2, 4)), denominator.magnitude)
  known = holding(weight, each(Place.all))

  unchecked = json.encode(known.saved())
  if json.try_decode<Saved<Int>>(unchecked) is some(saved) {
    expect to_json(known) == unchecked and Evidence.restore(saved) == known
  } else {
    expect to_json(known) is none
  }
}

// No number here has over 3,000 digits, though the common denominator has over 5,000.
test "weights that each fit are saved for JSON, however long they'd be over one denominator" {
  frame = numbers(4)
  masses = [(0, 10), (2, 7)].flat_map(((part, base)) => {
    tiny = Weight.big_ratio(Nat.from_u64(1), Nat.from_u64(u64(base)).pow(2999))
    [
      Mass { on: [part], weight: tiny.times(Weight.percent(50)) },
      Mass { on: [part + 1], weight: tiny.complement().times(Weight.percent(50)) },
    ]
  })

  known = Evidence.of(frame, masses)
  expect is_saved_for_json(known)
}

// What's already been saved has to stay readable, so these fields mustn't change.
data Written is Bytes {
  frame: List<Part>,
  masses: List<Mass<Part>>,
  conflict: Text?,
  discarded: Text?,
}

test "bytes that were edited are refused for what's wrong with them" {
  written = Written {
    frame: Part.all,
    masses: clashed().masses(),
    conflict: "1/5",
    discarded: "1/5",
  }

  expect from_bytes(bytes.encode(written)) == clashed()

  (changed, problem) = each(
    (Written { ..written, frame: [:pump, :pump] }, Problem.repeated_possibility("pump")),
    (
      Written { ..written, masses: copy written.masses[..1] },
      Problem.total_below_one(Weight.ratio(3, 4)),
    ),
    (Written { ..written, conflict: none }, Problem.missing_conflict),
    (Written { ..written, discarded: none }, Problem.missing_discarded),
    (Written { ..written, discarded: "1/4" }, Problem.discarded_above_conflict),
    (Written { ..written, conflict: "1", discarded: "1" }, Problem.everything_discarded),
  )

  expect from_bytes(bytes.encode(changed)) fails Problem(refusal) and refusal == problem
}

expect bytes.try_decode<Saved<Int>>(bytes.encode(clashed().saved())) is none

test "whichever byte is changed or cut off, what's restored totals one" {
  is_json = each(true, false)
  saved = if is_json {
    json.encode(clashed().saved()).into_bytes()
  } else {
    bytes.encode(clashed().saved())
  }

  var accepted = 0
  for at in 0..saved.size {
    expect restore(saved[..at], is_json) fails json.Error { .. } | Unreadable {}
    for byte in 0..256 {
      var changed = copy saved
      changed[at] = u8(byte)
      known = restore(changed, is_json) catch _ { continue }
      expect known.assess(known.frame.possibilities()).support.is_one()
      expect known.masses() == clashed().masses()
      expect known.discarded.compare(known.conflict) <= 0 and not known.discarded.is_one()
      accepted += 1
    }
  }

  // Some changes to the record are accepted, besides those that change nothing.
  expect accepted > saved.size
}

fn restore(saved: [u8], is_json: Bool) -> Evidence<Part> {
  if is_json { from_json(saved) } else { from_bytes(saved) }
}
