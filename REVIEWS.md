# Reviews

## 2027-01-07, at a2b183e

I found one bug, which is in speed. I saw no wrong answer and no panic.

### Bug: a decision among many tied actions takes minutes

**Input.** A fitter can carry 4 of 40 spare parts, and asks which to take. The frame is the parts 0
to 39, and the evidence is `Evidence.ignorance`. The actions are all 91,390 kits of four parts, as
tuples. A kit costs 0 if it has the faulty part, and 1000 otherwise.

**The right answer.** Every kit scores 900, none is beaten and all are chosen. That should take
seconds. There's one set and under four million costs, and no kit is lower than another in any of
its three costs. README.md warns that a decision's time can grow with the square of the number of
actions, but the reason that it gives is pairs in which one is lower in all three.

**What it did.** It gave that answer after 176 s, in a built program. With 30 parts (27,405 kits) it
took 10 s.

For a quicker case, put 1/4 on each of the parts 0 to 3, and take the actions 0 to 39,999. If action
`a` costs 0 for part `a % 4` and 10 otherwise, so that all tie, deciding takes 22 s. If it costs
`a + part`, it takes 0.05 s. With 100,000 actions, I stopped the first at 280 s, and the second took
0.14 s.

### For the owner to decide

README.md or NOTES.md already names each of these gaps, so I don't count them as bugs.

1. **Many unbeaten actions are slower still.** Take the 91,390 kits, with 40% on part 0 and the rest
   on the whole frame. Deciding took 527 s, though the evidence has two sets.
2. **Two plain probability tables take minutes to combine.** Each source puts 1/100,000 on each of
   100,000 possibilities, which is well within the limit. Dempster's rule took 391 s and the average
   took 185 s, for an answer no larger than one source. Averaging 20,000 votes also took 116 s, where
   vote i puts 37% on part `i % 2000` of 2,000, and the rest on the whole frame.
3. **JSON can be written that can't be read back.** On four parts, source i puts 37% on part `i % 4`,
   and the rest on the whole frame. Add them one at a time by Yager's rule. With 71 sources,
   `json.encode` succeeds, and `json.decode` refuses its text for the conflict's length. A program
   that keeps only that copy finds out at its next start. Bytes do read back, but after 2,000 sources
   they're 8 MB and take 87 s to decode, which is twice as long as the combining took.
4. **Long fractions get round the limit on memory.** On 21 parts, 20 tests that each clear one with a
   weight of 400 digits took 4.1 GB under the default limit. Restoring has no limit at all: 1 MB of
   JSON that puts 1/(10^18 + i) on each of 20,000 parts took 2.4 GB, and was then refused in a sentence
   of 575,000 characters. That matters to a program that restores copies from strangers.
5. **An edited copy can hide a clash.** With `conflict` and `discarded` changed from 1/5 to 0 in the
   JSON, the evidence is restored with no conflict, so no ceiling would stop it.
6. **A margin skips a beaten action,** though the ticket chooses all that are within it. In README.md's
   example, patch is 9 above rewire, and a margin of 30 leaves it out. This is NOTES.md's open question.

### What I tried

All of it went through programs that add the package, as a user's would.

- 6,000 drawn cases against a separate model in exact fractions, and all agreed. Each stated,
  discounted, combined, assessed, ranked, mapped, saved, restored, decided and printed, up to any
  refusal. They covered all five rules, frames of 1 to 200 in different orders, odd names, weights of up
  to 150 bits, ties, the extreme Ints as costs and margins, cautions, ceilings, `to_fixed` and
  `to_float`. Under Dempster's and Yager's rules, the limit was exactly the size, or one less.
- Odd text for `Weight.parse`, and a `cost_of` that fails.
- Saved bytes cut at every length, doubled, and read after a variant's cases were moved or removed.
  JSON that was doubled, or had a repeated, misspelled or missing field.
- README.md's two programs and the demo.
- Times for rankings of a million possibilities, 10,000 sources with unlike denominators, and
  thousands of actions with and without ties.
