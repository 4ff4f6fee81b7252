# Reviews

## 2027-01-07, at a2b183e

I found one bug, which is in speed. I saw no wrong answer and no panic.

### Bug: a decision among many tied actions takes minutes

**Input.** A fitter can carry 4 of 40 spare parts, and asks which to take. The frame is the parts 0
to 39, and the evidence is `Evidence.ignorance`. The actions are all 91,390 kits of four parts, as
tuples. A kit costs 0 if it has the faulty part, and 1000 otherwise.

**The right answer.** Every kit scores 900, none is beaten and all are chosen. That should take
seconds. There's one set and under four million costs, and no kit is lower than another in any of
its three costs. README.md warns that a decision's time can grow with the square of the number of
actions, but the reason that it gives is pairs in which one is lower in all three.

**What it did.** It gave that answer after 176 s, in a built program. With 30 parts (27,405 kits) it
took 10 s.

For a quicker case, put 1/4 on each of the parts 0 to 3, and take the actions 0 to 39,999. If action
`a` costs 0 for part `a % 4` and 10 otherwise, so that all tie, deciding takes 22 s. If it costs
`a + part`, it takes 0.05 s. With 100,000 actions, I stopped the first at 280 s, and the second took
0.14 s.

### For the owner to decide

README.md or NOTES.md already names each of these gaps, so I don't count them as bugs.

1. **Many unbeaten actions are slower still.** Take the 91,390 kits, with 40% on part 0 and the rest
   on the whole frame. Deciding took 527 s, though the evidence has two sets.
2. **Two plain probability tables take minutes to combine.** Each source puts 1/100,000 on each of
   100,000 possibilities, which is well within the limit. Dempster's rule took 391 s and the average
   took 185 s, for an answer no larger than one source. Averaging 20,000 votes also took 116 s, where
   vote i puts 37% on part `i % 2000` of 2,000, and the rest on the whole frame.
3. **JSON can be written that can't be read back.** On four parts, source i puts 37% on part `i % 4`,
   and the rest on the whole frame. Add them one at a time by Yager's rule. With 71 sources,
   `json.encode` succeeds, and `json.decode` refuses its text for the conflict's length. A program
   that keeps only that copy finds out at its next start. Bytes do read back, but after 2,000 sources
   they're 8 MB and take 87 s to decode, which is twice as long as the combining took.
4. **Long fractions get round the limit on memory.** On 21 parts, 20 tests that each clear one with a
   weight of 400 digits took 4.1 GB under the default limit. Restoring has no limit at all: 1 MB of
   JSON that puts 1/(10^18 + i) on each of 20,000 parts took 2.4 GB, and was then refused in a sentence
   of 575,000 characters. That matters to a program that restores copies from strangers.
5. **An edited copy can hide a clash.** With `conflict` and `discarded` changed from 1/5 to 0 in the
   JSON, the evidence is restored with no conflict, so no ceiling would stop it.
6. **A margin skips a beaten action,** though the ticket chooses all that are within it. In README.md's
   example, patch is 9 above rewire, and a margin of 30 leaves it out. This is NOTES.md's open question.

### What I tried

All of it went through programs that add the package, as a user's would.

- 6,000 drawn cases against a separate model in exact fractions, and all agreed. Each stated,
  discounted, combined, assessed, ranked, mapped, saved, restored, decided and printed, up to any
  refusal. They covered all five rules, frames of 1 to 200 in different orders, odd names, weights of up
  to 150 bits, ties, the extreme Ints as costs and margins, cautions, ceilings, `to_fixed` and
  `to_float`. Under Dempster's and Yager's rules, the limit was exactly the size, or one less.
- Odd text for `Weight.parse`, and a `cost_of` that fails.
- Saved bytes cut at every length, doubled, and read after a variant's cases were moved or removed.
  JSON that was doubled, or had a repeated, misspelled or missing field.
- README.md's two programs and the demo.
- Times for rankings of a million possibilities, 10,000 sources with unlike denominators, and
  thousands of actions with and without ties.

## 2027-01-07, a second review, at bcda235

I looked where the review above didn't, and found two bugs, both in speed and both on very large
frames. I saw no wrong answer and no panic. Times are from built programs, with the default limit.

README.md says that time is unlimited, but the reasons that it gives are many pairs of sets and long
fractions. Neither explains these two.

### Bug 1: the disjunctive rule takes minutes on a large table and a source with doubt

**Input.** The frame is the parts 0 to 999,999. `table` puts 1/1,000,000 on each, and `rumor` is
`Evidence.simple(frame, [0], Weight.percent(80))`. Call `combine([table, rumor], :disjunctive)`.

**The right answer.** The whole frame gets 1/5, and each part together with part 0 gets 1/1,250,000.
That should take a second or two. There are two million pairs, and every set in the answer but one has
one or two members. README.md gives a second for a million weights, and for a million pairs.
Dempster's rule, Yager's and the average each combine these sources in under a second.

**What it did.** It answered after 81 s, and took about as long in the other order. With
`[table, rumor, rumor, rumor]` it took 210 s, where the average took 1.1 s. The conflict and the
weight on part 0 were right. For a quicker case, the two sources on 250,000 parts take 4.4 s.

### Bug 2: one source in another order makes a combination 200 times as slow, if it comes first

**Input.** On the same frame, there are 1,000 sources, and source i puts 37% on part `i % 4` and the
rest on the whole frame. One more puts 37% on part 0 in the same way, but its frame lists the same
parts shuffled. Combine all 1,001 by Dempster's rule, with the shuffled one first.

**The right answer.** Part 0's support is about 0.34602. That should take about a second, since there
are just two frames and the answer has five sets. With the shuffled source last, it takes 0.4 s.

**What it did.** It gave that support after 81 s. With 100 sources it took 7.4 s, against 0.2 s.

### For the owner to decide

The first is too short to count as a bug, and README.md names the gap behind each of the others.

1. **Finding a conflict can be 100 times as slow one way round.** With bug 1's table,
   `table.conflict_with(ignorance)` took 9 s to say 0, and `ignorance.conflict_with(table)` took
   0.08 s. Averaging the table with a source that's 80% sure of every part but 0 took 18 s, and 0.5 s
   in the other order. Under Dubois and Prade's rule, those two are refused as too large after 13 s,
   and answered in 0.8 s in the other order.
2. **A small average can be refused as too large.** On 30 parts, take 30 tests that each clear a
   different part with 80%. They're averaged at once. Run the checklist twice, and the average of the
   60 is refused, though it has the same 31 sets. So is the disjunctive rule's answer. There's no way
   to get the weights without the conflict.
3. **A decision's time goes by the sets' members, and README.md's figure only counts sets.** On 10,000
   parts, put an equal weight on each of the 10,000 sets "parts 0 to k". There are 200 actions, and
   action `a` costs `(7 * a + 13 * part) % 1000 + a`. I stopped that at 580 s. Ranking took 13 s.
4. **Letting old evidence fade is slow, even under Dempster's rule.** On four parts, add 10,000 sources
   like bug 2's one at a time. That took 7 s, but 166 s if what's known is discounted by 1% before each.

### What I tried

All of it went through programs that add the package.

- Times for 85 calls on a million possibilities, which paired six shapes of source in both orders,
  under four rules and `conflict_with`. I stopped each at 6 s, and ran some of the slow ones to the
  end. I also timed a grid's rows, columns and diagonals, and nested sets.
- The least limit that's accepted under Dubois and Prade's rule, the disjunctive rule and the average.
  2,000 drawn cases, on frames of 1 to 300 in different orders, agreed with a separate model.
- Lowest terms, `times`, `to_float` and `to_fixed` for 20,000 awkward fractions, made from Fibonacci
  numbers, numbers beside a power of two, and words of all ones or zeros. Some were too small for a
  float. All agreed with Python's fractions.
- Combining, deciding, and saving in both formats with other types of possibility: cases that hold
  data, records with defaults and optional fields, records that print alike, lists, Bools, Chars, the
  extreme Ints, u64s and i128s, and texts with a NUL or a byte-order mark. All were restored equal.
- A `category_of` that prints, and eight tasks that combine the same evidence. `stet prove` passes in
  the program that has those and the types above.
