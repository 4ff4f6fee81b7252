# Weights of Evidence

A Stet package for Dempster-Shafer evidence. A source puts weight on whole sets of possibilities,
such as "the pump or the valve", with no view on which. You can combine sources, discount unreliable
ones and move to coarser or finer categories. For any claim, you get the weight that supports it,
the weight that allows it and how much the sources clashed. Every weight is an exact fraction.

Add it to a program with `stet add PATH/TO/THIS/FOLDER weights/evidence`.

```stet
import weights/evidence { Evidence, Frame, Mass, Weight, combine }

type Fault = pump | valve | wiring

fn main() {
  faults = Frame.of(Fault.all)

  // The other 20% is left on the whole frame, which means "I don't know".
  pressure = Evidence.simple(faults, [:pump, :valve], Weight.percent(80))
  meter = Evidence.of(faults, [
    Mass { on: [:pump], weight: Weight.parse("2/3") },
    Mass { on: [:wiring], weight: Weight.parse("1/3") },
  ])

  both = combine([pressure, meter.discounted_by(Weight.percent(10))], :dempster)
  pump = both.assess([:pump])
  Console.print("{pump.support} to {pump.plausibility}, with conflict {pump.conflict.to_fixed(2)}")
}
```

That prints `15/19 to 35/38, with conflict 0.24`. demo/main.stet is a longer example, which compares
the rules and maps between categories. Run it with `stet run demo/main.stet`.

## The calls

| Call | What it does |
|-|-|
| `Frame.of(possibilities)` | Lists what might be true: a variant's cases, texts, numbers, or tuples or records of those. |
| `Weight.percent(25)`, `ratio(1, 4)`, `parse("0.25")` | Makes a weight. It prints as `1/4`, and has `compare`, `to_fixed` and `to_float`. |
| `Evidence.of(frame, masses)` | States a source's weights, which have to total exactly one. |
| `Evidence.simple(frame, set, weight)` | Puts weight on one set, and the rest on the whole frame. |
| `Evidence.ignorance(frame)` | Puts all the weight on the whole frame. |
| `combine(sources, rule)` | Combines any number of independent sources. |
| `a.conflict_with(b)` | Says how much two would clash, without combining them. |
| `a.discounted_by(rate)` | Moves that fraction of each weight to the whole frame. For a source that's 90% reliable, the rate is 10%. |
| `a.coarsened(frame, category_of)` | Restates the evidence in coarser categories. |
| `a.refined(frame, category_of)` | Restates it in finer possibilities. In both, `category_of` goes from fine to coarse. |
| `a.assess(set)` | Returns the `support`, `plausibility` and `conflict` for the claim that the truth is in the set. |
| `a.weight_on(set)`, `a.masses()` | Returns the weight on exactly one set, or lists them all. |

A call that's refused fails with a `Problem` or a `BadWeight`, which prints as a sentence.

## The rules, and conflict

Think of each source as picking one of its sets by weight. A *clash* is a pick whose sets have
nothing in common, and the *conflict* is the total weight of the clashes.

| Rule | A pick's weight goes to | A clash's weight |
|-|-|-|
| `:dempster` | what its sets have in common | is discarded, and the rest is scaled up. If everything clashes, it fails with `:complete_conflict`. |
| `:yager` | the same | goes to the whole frame. |
| `:dubois_prade` | the same | goes to the union of its sets. |
| `:disjunctive` | the union of its sets | does too. |
| `:average` | each of its sets, in equal parts | does too. |

Evidence carries its `conflict` under every rule, and `discarded` is the weight that Dempster's rule
threw away. Both cover all the combinations that led to it: steps of 20% and then 50% leave 40%, so
the record is 60%. Discounting and mapping keep that record.

Pass all the sources in one call when you can. Under Yager's rule, Dubois and Prade's and the
average, combining in stages gives different weights.

Nothing is rounded, so fractions lengthen with each source, and the number of sets can be as large
as the product of the sources' numbers. A million possibilities, two sources of 1,000 sets each, or
10,000 sources on four possibilities each take under a second. But 30 sources that each rule out a
different possibility take 2^30 sets to find their conflict, under any rule, so coarsen those first.

## What's proved

These hold for every call that returns. The proofs are checked with possibilities that are texts,
numbers and a variant's cases.

- The weights of any evidence total exactly one, and none is on the empty set.
- A claim's support is the weight on the sets within it, and its plausibility is the weight on those
  that overlap it. The support never exceeds the plausibility.
- For any number of sources on the same frame, Dempster's rule gives exactly the weights in the table
  above. It refuses them just when every possibility is ruled out by some source. The other rules
  never refuse them.
- For those sources, `conflict` and `discarded` are exactly as described above. Neither is ever less
  than a source's own, and discounting and mapping leave both as they were.
- Under Dempster's rule, combining with `Evidence.ignorance` on either side succeeds, and changes no
  weight and neither record.
- A discount moves exactly its rate of each weight, and never raises any claim's support.

Reducing a fraction uses a greatest common divisor that isn't proved, so each such division is
checked for a remainder on every call.

## What's only tested

- The weights that the other four rules give, which are compared with a brute-force model.
- That coarsening and refining keep the answer to each claim that both frames can express.
- That `Evidence.of` and `simple` keep the weights that they're given, and refuse the right inputs.
- Turning your possibilities into sets and back, as `masses` does, and lining up sources whose frames
  are in different orders.
- Parsing and printing, and that fractions are in lowest terms, which `==` relies on.
