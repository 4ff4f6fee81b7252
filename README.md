# Weights of Evidence

This Stet package weighs reports that are vague, unreliable or at odds with each other, by
Dempster-Shafer theory. A source can put weight on a whole set of possibilities, such as "the pump or
the valve", with no view on which. You combine your sources, and ask how well they support a claim
and how much they clashed. You can then rank the possibilities, or choose an action by its cost.
Every weight and cost is an exact fraction.

## A first program

Add the package to your program with `stet add PATH/TO/THIS/FOLDER weights/evidence`. Then list what
might be true, which is called the *frame*, say what each source reports, and combine them.

```stet
import weights/evidence { Evidence, Frame, Mass, Weight, combine }

type Fault = pump | valve | wiring

fn main() {
  faults = Frame.of(Fault.all)

  // The other 20% is left on the whole frame, which means "I don't know".
  pressure = Evidence.simple(faults, [:pump, :valve], Weight.percent(80))
  meter = Evidence.of(faults, [
    Mass { on: [:pump], weight: Weight.parse("2/3") },
    Mass { on: [:wiring], weight: Weight.parse("1/3") },
  ])

  // The meter is only 90% reliable, so it's discounted by 10%.
  both = combine([pressure, meter.discounted_by(Weight.percent(10))], :dempster)
  pump = both.assess([:pump])
  Console.print("{pump.support} to {pump.plausibility}, with conflict {pump.conflict.to_fixed(2)}")
}
```

That prints `15/19 to 35/38, with conflict 0.24`. The first number is the pump's *support*, which is
the weight that points to it and nothing else. The second is its *plausibility*, which is the weight
that doesn't rule it out. The *conflict* says that 24% of the sources' joint weight was on reports
that can't both be true. For a longer example, run `stet run demo/main.stet`.

## What you can rely on

**These are proved** for every call that returns:
- The weights total exactly one, and a claim's support never exceeds its plausibility.
- Combining, discounting and mapping give exactly the weights that they're defined to.
- Dempster's rule refuses sources in complete conflict, and reports exactly how much weight it
  discarded. Combining with total ignorance changes no weight under that rule.
- A decision never chooses an action when another costs less however the weight is shared.

**These are only tested:** parsing and printing, `==`, writing and reading JSON and bytes, which
combinations are too large, the time and memory that a call takes, and that valid input doesn't panic.

A combination that would need too many sets is refused. Nothing limits a call's time or the length of
its fractions, so read [Time and memory](#time-and-memory) before you use large or untrusted input.

## Where to look things up

| Section | It answers |
|-|-|
| [The calls](#the-calls) | What can I call? |
| [Stating evidence](#stating-evidence) | What may a frame, a source or a mapping contain? |
| [Combining](#combining) | What does each rule do, and how is conflict recorded? |
| [Ranking and deciding](#ranking-and-deciding) | What's likeliest, and which action should I take? |
| [Saving](#saving) | How do I keep evidence between runs? |
| [The size limit](#the-size-limit) | Why was a combination too large, and what can I do about it? |
| [Time and memory](#time-and-memory) | What's quick, and what isn't? |
| [What's proved](#whats-proved), [What's only tested](#whats-only-tested) | Exactly what has been checked, and how? |

## The calls

| Call | What it does |
|-|-|
| `Frame.of(possibilities)` | Lists what might be true: a variant's cases, texts, numbers, or tuples or records of those. |
| `Weight.percent(25)`, `ratio(1, 4)`, `parse("0.25")` | Makes a weight. It prints as `1/4`, and has `compare`, `to_fixed` and `to_float`. |
| `Evidence.of(frame, masses)` | States a source's weights, which have to total exactly one. |
| `Evidence.simple(frame, set, weight)` | Puts weight on one set, and the rest on the whole frame. |
| `Evidence.ignorance(frame)` | Puts all the weight on the whole frame. |
| `combine(sources, rule)` | Combines any number of independent sources, unless that's [too large](#the-size-limit). |
| `a.conflict_with(b)` | Says how much two would clash, without combining them. |
| `a.discounted_by(rate)` | Moves that fraction of each weight to the whole frame. For a source that's 90% reliable, the rate is 10%. |
| `a.coarsened(frame, category_of)` | Restates the evidence in coarser categories. |
| `a.refined(frame, category_of)` | Restates it in finer possibilities. In both, `category_of` goes from fine to coarse. |
| `a.assess(set)` | Returns the `support`, `plausibility` and `conflict` for the claim that the truth is in the set. |
| `a.weight_on(set)`, `a.masses()` | Returns the weight on exactly one set, or lists them all. |
| `a.chance_of(set)`, `a.ranking()` | Returns a claim's [chance](#ranking-and-deciding), or lists every possibility by its chance. |
| `a.decide(actions, cost_of)` | Lists the actions by expected cost, and chooses. It can also take a `caution`, a `ceiling` and a `margin`. |
| `a.saved()`, `Evidence.restore(saved)` | Turns evidence into a record to [save](#saving) as JSON or bytes, and back. |
| `a.saved_for_json()` | Returns the same record, but refuses one that couldn't be read back from JSON. |

A call that's refused fails with a `Problem` or a `BadWeight`, which prints as a sentence.

## Stating evidence

- A frame can't be empty or list a possibility twice. A set may repeat one, and its order is ignored.
- A possibility that isn't in the frame is refused wherever it's named, even in a claim.
- `Evidence.of` adds up the weights of a set that's listed twice. It refuses a total that isn't
  exactly one, and never rescales it.
- In a mapping, each finer possibility is in exactly one category, and a category with no members is
  refused.

## Combining

`combine` takes one source or more. They need the same possibilities, in any order, and the result
has the first one's frame. A source that's given twice counts twice, and so does its record of
conflict.

### The five rules

Think of each source as picking one of its sets by weight. A *clash* is a pick whose sets have
nothing in common, and the *conflict* is the total weight of the clashes.

| Rule | A pick's weight goes to | A clash's weight |
|-|-|-|
| `:dempster` | what its sets have in common | is discarded, and the rest is scaled up. If everything clashes, it fails with `:complete_conflict`. |
| `:yager` | the same | goes to the whole frame. |
| `:dubois_prade` | the same | goes to the union of its sets. |
| `:disjunctive` | the union of its sets | does too. |
| `:average` | each of its sets, in equal parts | does too. |

Pass all the sources in one call when you can. Under Yager's rule, Dubois and Prade's and the
average, combining in stages gives different weights.

### The record of conflict

Evidence carries its `conflict` under every rule, and `discarded` is the weight that Dempster's rule
threw away. Both cover all the combinations that led to it: steps of 20% and then 50% leave 40%, so
the record is 60%. Discounting and mapping keep that record.

## Ranking and deciding

### Chances

A *sharing* divides each set's weight among that set's members, in any proportions. The *betting*
sharing divides it equally, and what a possibility gets from that is its *chance*. A claim's chance
is the sum of its possibilities'. `ranking().possibilities` has each one's `support`, `chance` and
`plausibility`, with the highest chance first and ties in the frame's order.

### Choosing an action

To decide, list your actions, and say what each costs under each possibility. A cost is any Int, and
a negative one is a gain. An action can be of any type that a possibility can.

```stet
import weights/evidence { Evidence, Frame, Mass, Weight }

type Fault = pump | valve | wiring
type Repair = patch | rewire | overhaul

table cost_of(repair: Repair, fault: Fault) -> Int {
  :patch    | :pump   => 500
  :patch    | :valve  => 440
  :patch    | :wiring => 40
  :rewire   | :wiring => 50
  :rewire   | _       => 450
  :overhaul | _       => 320
}

fn main() {
  readings = Evidence.of(Frame.of(Fault.all), [
    Mass { on: [:pump], weight: Weight.percent(25) },
    Mass { on: [:wiring], weight: Weight.percent(10) },
    Mass { on: [:valve, :wiring], weight: Weight.percent(45) },
    Mass { on: Fault.all, weight: Weight.percent(20) },
  ])

  decision = readings.decide(Repair.all, cost_of, ceiling: Weight.percent(50))
  for row in decision.actions {
    note = if row.beaten_by is some(rival) { ", beaten by {rival}" } else { "" }
    range = "from {row.least} to {row.greatest}"
    Console.print("{row.action}: {row.betting.to_fixed(2)}, {range}{note}")
  }

  cautious = readings.decide(Repair.all, cost_of, caution: Weight.one())
  Console.print("Choose {decision.chosen}, or {cautious.chosen} to be safe.")

  near = readings.decide(Repair.all, cost_of, margin: 30)
  Console.print("With a margin of 30, choose from {near.chosen}.")
}
```

```text
rewire: 293.33, from 150 to 410
patch: 302.33, from 155 to 427, beaten by rewire
overhaul: 320.00, from 320 to 320
Choose [rewire], or [overhaul] to be safe.
With a margin of 30, choose from [rewire, overhaul].
```

Patching is cheaper than rewiring for two faults of the three. But however the weight is shared, the
pump gets enough of it to make patching cost more.

| An action's | Is |
|-|-|
| `least`, `greatest` | its least and its greatest expected cost, over all sharings. |
| `betting` | its expected cost under the betting sharing. |
| `score` | its betting cost, or with a `caution`, caution × greatest + (1 − caution) × least. |
| `beaten_by` | the first action in the decision's list that *beats* it, by having a strictly lower expected cost under every sharing, or none. |

The lowest score comes first, with ties in your order, and `chosen` has all that tie for it. Each
cost is a `Cost`, which prints in lowest terms and has `compare`, `to_fixed` and `to_float`.
`Cost.of(300)` makes one to compare with.

### Near ties

To treat a near tie as a tie, give a `margin`, which is an Int in the same units as the costs, and is
0 by default. `chosen` then has the actions whose scores are no more than that above the lowest, in
the decision's order, so the best is still first. Exactly the margin above counts, and the comparison
is exact. It's always measured from the lowest score, for gains as for costs, and with or without a
caution. It changes nothing else in the decision, and raising it never drops an action.

**A beaten action is never chosen, whatever the margin.** That's why patching is left out above,
though it scores only 9 more than rewiring. It's still in `actions`, with its score.

### When a decision is refused

A ranking and a decision both carry the evidence's `conflict` and `discarded`. A decision fails with
`:no_actions`, `:repeated_action`, `:conflict_above_ceiling` if you gave a `ceiling`, or
`:negative_margin`, in that order. `cost_of` has to be pure, and may be asked for the same cost many
times. If it doesn't know one, have it fail, and the decision fails with it.

### How the frame affects a choice

**Chances depend on how finely the possibilities are divided.** With total ignorance between
"mechanical" and "electrical", each has a chance of 1/2. Split "mechanical" into the pump and the
valve, and its chance is 2/3, though nothing was learned. Betting costs move too, and can change the
choice. The least and greatest costs don't, and nor does what beats what, so give a caution if your
frame's divisions are arbitrary.

## Saving

`a.saved()` returns a `Saved`, with the frame in order, the weights, `conflict` and `discarded`. Write
it as bytes, or get it from `a.saved_for_json()` and write it as JSON. It can be alone or in a record
of your own. Run `stet accept` as for any saved type.
What's restored equals the original, where rebuilding it from `masses()` would forget the clashes.
If your possibilities are records, their type needs `is Json` or `is Bytes` too.

```stet
import bytes
import json
import weights/evidence { Evidence, Saved }

type Fault = pump | valve | wiring
data Damaged {}

fn through_json(known: Evidence<Fault>) -> Evidence<Fault> {
  text = json.encode(known.saved_for_json())
  Evidence.restore(json.decode<Saved<Fault>>(text))
}

fn through_bytes(known: Evidence<Fault>) -> Evidence<Fault> {
  encoded = bytes.encode(known.saved())
  Evidence.restore(bytes.try_decode<Saved<Fault>>(encoded) else fail Damaged {})
}
```

The JSON looks like this:

```json
{
  "frame": ["pump", "valve", "wiring"],
  "masses": [{"on": ["pump"], "weight": "3/4"}, {"on": ["pump", "valve"], "weight": "1/4"}],
  "conflict": "1/5",
  "discarded": "1/5"
}
```

### What restoring checks

Restoring refuses whatever `Frame.of` and `Evidence.of` refuse. It also refuses a missing `conflict`
or `discarded`, a `discarded` of 1, and a `discarded` greater than `conflict`. **Otherwise the record
is taken on trust,** since the sources aren't saved, so whoever can edit the copy can hide a clash.
They can also make restoring [take gigabytes](#what-can-be-slow-or-large).

### Numbers that are too long for JSON

JSON writes a weight of any length, but only reads one with up to 5,000 digits in a number, which
the conflict can pass in 71 stages. So `saved_for_json` fails with `:too_long_for_json` if a weight,
`conflict` or `discarded` is longer than that, before you've overwritten a good copy. Otherwise it
returns just what `saved` does. `saved` makes no such check, and nothing checks a `Weight` in a type of
your own. Bytes have no such limit, so use them for evidence that's built up over many runs.

## The size limit

A combination's sets can grow in number to the product of the sources' numbers, so one whose size is
over `max_size` fails with `:too_large`. The default is 20,000,000 (`default_max_size`). That's about
two million small sets, and keeps a call's sets under 1 GB.

Whatever the limit, one source alone is never too large, and nor is `conflict_with`. Under
Dempster's rule, total ignorance doesn't count as a source. Those take whatever memory they need.
Having no sources, different possibilities and complete conflict are all reported before the size,
in that order.

### If a combination is too large

Take a checklist that tests each of 30 parts, where each test puts some weight on "not this part".
Every test doubles the number of intersections, so it's too large for Dempster's rule, Yager's, and
Dubois and Prade's.

- **Put first any source that's sure of a small set.** Dempster's rule combines the checklist after a
  source that's sure of "part 0 or part 1", but refuses it if that source comes last.
- **Use the average or the disjunctive rule.** Both combine the checklist at once.
- **Put each test beside its repeat.** If the checklist is run and then run again, the 60 tests are
  too large even to average, because finding their conflict takes too many sets. In the order 0, 0,
  1, 1 and so on, they're averaged within a second.
- **Raise the limit for one call,** as in `combine(sources, rule, max_size: 100_000_000)`. It can be
  from 0 to `system.no_limit`.

### How the size is counted

A set counts 8, and 1 for each member, up to 1 for each 64 of the frame's possibilities, rounded up.
So in a frame of up to 64, any set that can have weight counts 9.

A combination's size is that of its sources' sets, plus the most that it keeps after any one source.
A source counts for at least as much as the whole frame.

| Rule | What it keeps after each source |
|-|-|
| `:dempster`, `:yager` | The intersections so far, starting from the whole frame. |
| `:dubois_prade` | Each intersection together with its union, and after the last source, the answer's sets. |
| `:disjunctive` | The unions so far. |
| `:average` | The sources' different sets so far. |

The last three first find the conflict, and the limit applies to that too. It keeps the
intersections, but merges those that can no longer clash. After the last source, it counts only 8 if
any pick clashes, and 9 if any doesn't.

## Time and memory

### What's quick

A *table* is a source that puts all its weight on single possibilities, as a classifier does.

| Job | Time |
|-|-|
| Stating a million possibilities, even with a weight for each | A second or less |
| Combining two sources of 1,000 sets each, or 10,000 sources on four possibilities | A second or less |
| Combining two tables, discounted or not, by Dempster's rule, Yager's or the average, or asking for their conflict | About 0.1 s for each 100,000 possibilities |
| Combining a table of a million with a source that's 80% sure of one of them, by any rule | About a second |
| Combining 1,000 small sources on a million possibilities, with one in another order anywhere among them | Under a second |
| Ranking a million possibilities, or from a million sets | About a second |
| Deciding from a million small sets | About 0.3 s for each action |
| Deciding among 100,000 actions on a small frame, if all or nearly all of them tie | Under a second |

### What can be slow or large

The size limit counts only a combination's sets. It doesn't count time or the memory for long
fractions, and it doesn't apply to rankings, decisions or restoring.

**Restoring has no limit on memory.** 1 MB of JSON from a stranger can take over 2 GB before it's
refused, as when it has 20,000 weights with different 19-digit denominators.

**Combining in stages lengthens the fractions.** They grow with each source, and the record of
conflict grows much faster under a rule other than Dempster's. 1,000 stages of Yager's rule take about
four seconds, and twice as many take 14 times as long.

**Discounting what's known before each new source grows slow, even under Dempster's rule.** Adding
10,000 sources on four possibilities one at a time takes about six seconds. With a discount of 1%
before each, it takes over two minutes.

**A decision's time goes by the sets' members, and not just by how many sets there are.** It goes
through every member of every set a few times for each action. Ten actions take 0.01 s on 10,000 sets
of one part each, and seven seconds on 10,000 sets that average 5,000 parts. It needs little memory,
since it keeps at most two actions' costs at a time, and nothing for each set.

**A decision's time can grow with the square of the number of actions.** Each is compared with those
that have a strictly lower score, lowest first, until one beats it. That's slow if there are many
different scores and little is beaten, or if there are two large groups of ties. A comparison is quick
unless one action is lower in its least, betting and greatest costs, and then it goes through the
costs and the sets again. So 200 actions on a million possibilities can take a minute and a half.

**Sources in other orders have to be lined up with the first.** That looks up each possibility once
for each order, or once for each source if they keep switching among more than 16 orders. Lining up a
large set, other than the whole frame, adds about 2 ms for each million members.

## What's proved

These hold for every call that returns, within [the limits below](#where-the-proofs-stop).

### Proved of stating evidence

- The weights of any evidence total exactly one, and none is on the empty set.
- `Frame.of` accepts just the lists that aren't empty and have no repeats, and keeps their order.
- A list of possibilities stands for exactly the set of them, and is refused if one isn't in the
  frame.
- `Evidence.of` accepts just the masses that are within the frame, put nothing on the empty set and
  total one. Each set gets the total of the weights that were listed for it.
- `Evidence.simple` accepts any set within the frame, unless it's empty and the weight isn't zero.
  The set gets that weight, and the whole frame gets the rest.

### Proved of asking about it

- A claim's support is the weight on the sets within it, and its plausibility is the weight on those
  that overlap it. The support never exceeds the plausibility.
- `weight_on` returns the set's weight. `masses` lists each set that has any, once and with that
  weight, and those weights total one.

### Proved of combining

These hold for any number of sources, whose frames may be in different orders.

- Whatever the limit, any answer has exactly the weights that its rule defines above.
- Whatever the limit, a call fails with `:no_sources` just when there are none, and with
  `:different_frames` just when their possibilities differ. Otherwise it fails with
  `:complete_conflict` just when the rule is Dempster's and every possibility is ruled out by some
  source.
- The only other refusal is `:too_large`, which names the limit. It's never given under
  `system.no_limit`, or for one source, even with total ignorance beside it under Dempster's rule.
  Which other calls get it is only tested.
- `conflict` and `discarded` are exactly as described above. Neither is ever less than a source's
  own, and discounting and mapping leave both as they were.
- `conflict_with` returns the weight of the two sources' clashes, which is 1 just when they're in
  complete conflict. It fails just when their possibilities differ.
- Under Dempster's rule, combining with `Evidence.ignorance` of the same possibilities succeeds, on
  either side and whatever the limit. The weights, `conflict` and `discarded` stay as they were. The
  frame's order, which `==` also compares, is the first source's.

### Proved of discounting and mapping

- A discount moves exactly its rate of each weight to the whole frame, and never raises any claim's
  support.
- Coarsening moves each set's weight to the categories that it touches, and refining moves it to all
  of their members. Both accept just the mappings that give each possibility a category in the
  coarser frame, and each category a member.
- A claim that both frames can express gets the same support, plausibility and conflict in each.

### Proved of saving

These don't cover writing and reading the format.

- In any evidence, `discarded` is less than 1, and no more than `conflict`.
- Restoring accepts just what's described under [Saving](#saving), and returns the frame, weights,
  `conflict` and `discarded` that it was given. Those weights total exactly one, whatever was done to
  the saved copy. An edit that leaves the copy valid isn't noticed.
- `Evidence.restore(a.saved())` succeeds, and gives back the same frame in order, weights, `conflict`
  and `discarded`.
- `saved_for_json` fails with `:too_long_for_json` just when a weight that `masses` lists, `conflict`
  or `discarded` has over 5,000 digits in a number. Otherwise it returns what `saved` does.

### Proved of ranking and deciding

- A claim's chance is what its possibilities get from the betting sharing, and lies from its support
  to its plausibility. It's refused just when it names a possibility that isn't in the frame.
- A ranking lists each possibility once, with its support, chance and plausibility, in the order
  described above. Those chances total exactly one.
- A decision is refused for no actions, a repeat, conflict above the ceiling or a negative margin, in
  that order. Otherwise it fails just when `cost_of` fails for some action and possibility.
- It lists each action once, with the betting cost and the score defined above, in the order
  described.
- It chooses just those that are within the margin of the lowest score and aren't beaten, in that
  order. The best is always among them, and a margin of 0 chooses just those with the lowest score.
- The margin changes nothing in a decision but which actions are chosen, and raising it never drops
  one.
- No sharing's expected cost is outside an action's least and greatest, and some sharing reaches
  each. `beaten_by` is the first in the list that costs less under every sharing, if any does.
- A chosen action is never beaten, whatever the caution or the margin. Every betting cost and score
  lies from that action's least cost to its greatest.
- Discounting never raises an action's least cost or lowers its greatest. Refining changes neither,
  nor whether one action beats another, when each finer possibility costs what its category did.
- A ranking and a decision both carry the evidence's `conflict` and `discarded`.

### Where the proofs stop

- They don't rule out a panic, or running out of time or memory, even where a call is said to succeed.
- Reducing a fraction, and putting several over one denominator, use a greatest common divisor that
  isn't proved. So each such division is checked on every call, and panics if it leaves a remainder.
- Two weights or costs that are proved equal have the same value. That `==` agrees is only tested.
- They're proved for particular types, and not for every type. The possibilities are texts, numbers
  or a variant's cases, and the actions are numbers. The laws in proved.stet and
  proved_decisions.stet use only texts, with texts or numbers for the categories.
- They take `category_of` and `cost_of` to be any fixed tables. They say nothing of a `category_of`
  that has effects, or gives different answers for the same possibility.
- "Every sharing" means every one whose proportions are fractions.
- The `big` package's claims about its arithmetic are taken as given.

## What's only tested

- That fractions are in lowest terms, which `==` on weights, costs and evidence relies on.
- Parsing and printing, `to_fixed` and `to_float`.
- That saved evidence reads back from bytes as it was written, and from JSON just when
  `saved_for_json` accepts it.
- The order of what `masses` lists, and of the possibilities in each of its sets.
- Which `Problem` it is when `Frame.of`, `Evidence.of`, `simple`, a mapping or restoring refuses its
  input, and which action is named as repeated.
- That the order of the sources doesn't change an answer's weights, though it can decide whether the
  call is too large.
- That Dempster's rule gives the same in stages as at once.
- That a combination's size is counted as above, and that raising the limit never turns an answer
  into a refusal (tests/limits.tests).
- That valid input doesn't panic, up to the sizes above, and the time and memory that it takes, even
  to be refused (the scripts in test/, and tests/growth_of_work.tests). The figures under
  [Time and memory](#time-and-memory) were measured by hand, and tests set looser limits on some.

The proofs' definitions could be wrong too, so tests/model.tests compares stating, combining,
discounting and mapping with a brute-force model that shares none of them. It draws up to four
sources, on frames of 1 to 192 possibilities in any order. tests/ranking.tests and
tests/sharings.tests do the same for chances and decisions.

A program that adds the package proves some of these claims again for its own types, which takes a few
minutes the first time. slow/importer.sh tries that with a variant, a record and a tuple.
