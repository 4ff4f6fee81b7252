# Notes

## Open questions about the spec
None.

## Rules that must always hold
1. The weights of a body of evidence total exactly one, and none of it is on the empty set.
2. The support for a claim never exceeds its plausibility.
3. Combining with total ignorance changes nothing under Dempster's rule, whatever the limit.
4. Dempster's rule refuses sources in complete conflict as such, whatever the limit. It refuses no
   others, unless the combination is too large.
5. Dempster's rule reports exactly how much weight it discarded, and no later step hides a clash.
6. Discounting a source never raises its support for any claim.
7. Moving to coarser or finer categories neither invents nor loses support for a claim that both
   sets of categories can express.
8. A limit only ever refuses. It never changes an answer, and raising it never turns an answer into
   a refusal.
9. Restored evidence equals what was saved. Its weights total exactly one, whatever was done to the
   saved copy.
10. A chosen action is never beaten, whatever the caution or the margin. Every betting cost and
    score lies from that action's least cost to its greatest.
11. The possibilities' chances total exactly one, and a claim's chance lies from its support to its
    plausibility.
12. Discounting never raises an action's least cost or lowers its greatest. Refining changes
    neither, nor whether one action beats another, when each finer possibility costs what its
    category did.
13. A decision is never made from evidence whose recorded conflict is above the caller's ceiling.
14. The margin changes nothing in a decision but which actions are chosen.
15. Raising the margin never drops an action that was chosen.
16. `saved_for_json` never accepts evidence with a number that's too long to read back from JSON, and
    refuses no other.

## Other rules that a user would notice
- A frame can't be empty or list a possibility twice. A set may repeat one, and its order is ignored.
- A possibility that isn't in the frame is refused wherever it's named, even in a claim.
- `Evidence.of` adds up the weights of a set that's listed twice, and ignores weights of zero. It
  never rescales a total that isn't one.
- The empty claim has no support, no chance and no plausibility.
- Sources need the same possibilities, in any order, and the result has the first one's frame. But
  `==` on frames and on evidence does compare that order, and compares the record of conflict too.
- Combining no sources is refused, and combining one returns it unchanged. A source that's given
  twice counts twice.
- A record of conflict that has reached 1 under another rule stays at 1. It doesn't make Dempster's
  rule refuse that evidence later.
- Evidence that's rebuilt from its `masses()` starts with no record of conflict.
- Restoring checks the frame, then the weights, then the record. In JSON, a null `conflict` or
  `discarded` counts as missing.
- In a mapping, each finer possibility is in exactly one category, and a category with no members is
  refused.
- `Weight.parse` takes no sign, space or exponent. It reads up to 5,000 digits in a number unless
  `max_digits` is raised, and reading a weight from JSON keeps to that limit.
- A beaten action names the first that beats it in the decision's order, and not in the caller's.
- A decision needs each action's cost under every possibility, even one that the evidence rules out.
  Its own refusals come before any cost is asked for.
- If several actions are repeated, the refusal names the one whose second listing comes first.
- A negative cost that's too small for a float converts to 0, and not to -0.
