#!/bin/sh
# A program that adds the package has to prove some of its claims again, for its own types and
# without our saved proofs. A proof that only just passes here can fail there, and block that
# program's release. So run this after changing a proof. It takes about three minutes.
set -eu

package=$(cd "$(dirname "$0")/.." && pwd)
project=$(mktemp -d)
trap 'rm -rf "$project"' EXIT
cd "$project"
stet new . tool empty
stet add "$package" weights/evidence

cat > src/main.stet <<'END'
import bytes { Anywhere, Bytes }
import json { Json }
import weights/evidence { Evidence, Frame, Mass, Saved, Weight, combine }

type Fault = pump | valve | wiring
data Part is Json, Bytes { room: Text, number: Int }

Part is Shown {
  fn text(self) -> Text { "{@room} {@number}" }
}

// Makes each of the package's calls.
fn report<T: Key + Copy + Owned + Shown + Json + Bytes<Anywhere>>(possibilities: [T]) {
  frame = Frame.of(possibilities)
  first = possibilities[..1]
  doubtful = Evidence.simple(frame, first, Weight.percent(80)).discounted_by(Weight.percent(50))
  sure = Evidence.of(Frame.of(possibilities.reversed()), [
    Mass { on: copy possibilities[1..], weight: Weight.one() },
  ])

  both = combine([doubtful, sure, Evidence.ignorance(frame)], :yager)
  back = both.coarsened(Frame<Bool>.of([true, false]), one => first.has(one))
    .refined(frame, one => first.has(one))
  saved = json.decode<Saved<T>>(json.encode(back.saved_for_json()))
  again = bytes.try_decode<Saved<T>>(bytes.encode(saved)) else panic("the bytes don't read back")
  if Evidence.restore(again) != back { panic("saving changed the evidence") }
  Console.print("{back.assess(first).plausibility} {back.weight_on(first)} {sure.conflict_with(doubtful)} {back.masses().size}")

  // Each possibility is also an action, which costs nothing if it's the true one.
  decision = back.decide(possibilities, (guess, truth) => if guess == truth { 0 } else { 10 })
  if decision.chosen[0] != back.ranking().possibilities[0].possibility { panic("the likeliest isn't chosen") }
  near = back.decide(possibilities, (guess, truth) => if guess == truth { 0 } else { 10 }, margin: 10)
  if near.chosen != near.actions.filter(row => row.beaten_by is none).map(row => row.action) { panic("the margin leaves one out") }
  Console.print("{back.chance_of(first).is_zero()} {decision.actions[0].least}")
}

fn main() {
  report(Fault.all)
  report([Part { room: "cellar", number: 1 }, Part { room: "attic", number: 2 }])
  report([(1, 2), (2, 1)])
}
END

test "$(stet run src/main.stet)" = "$(printf '2/5 0 2/5 2\nfalse 0\n%.0s' 1 2 3)"
stet prove --fresh
