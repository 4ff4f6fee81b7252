# Notes

## Open questions about the spec
None.

## Rules that must always hold
1. The weights of a body of evidence total exactly one, and none of it is on the empty set. That
   goes for restored evidence too, whatever was done to the saved copy.
2. A claim's support never exceeds its chance, and its chance never exceeds its plausibility. The
   possibilities' chances total exactly one.
3. Combining with total ignorance changes nothing under Dempster's rule, whatever the limit.
4. Dempster's rule refuses sources in complete conflict as such, whatever the limit. It refuses no
   others, unless the combination is too large.
5. Dempster's rule reports exactly how much weight it discarded, and no later step hides a clash.
6. A limit only ever refuses. It never changes an answer, and raising it never turns an answer into
   a refusal.
7. Discounting never raises a claim's support or an action's least cost, and never lowers an
   action's greatest cost.
8. Moving to coarser or finer categories neither invents nor loses support for a claim that both
   sets of categories can express. When each finer possibility costs what its category did, refining
   changes no action's least or greatest cost, nor whether one action beats another.
9. Restored evidence equals what was saved. `saved_for_json` refuses just the evidence that has a
   number too long to read back from JSON.
10. A chosen action is never beaten, whatever the caution or the margin. Every betting cost and
    score lies from that action's least cost to its greatest.
11. The margin changes nothing in a decision but which actions are chosen, and raising it never
    drops one.
12. A decision is never made from evidence whose recorded conflict is above the caller's ceiling.

## Other rules that a user would notice
- `Evidence.of` ignores a weight of zero, even on the empty set.
- The empty claim has no support, no chance and no plausibility.
- `==` compares the order of a frame's possibilities, and on evidence it compares the record of
  conflict too.
- Combining one source returns it unchanged.
- A record of conflict that has reached 1 under another rule stays at 1. It doesn't make Dempster's
  rule refuse that evidence later.
- Restoring checks the frame, then the weights, then the record. In JSON, a null `conflict` or
  `discarded` counts as missing.
- `Weight.parse` takes no sign, space or exponent. It reads up to 5,000 digits in a number unless
  `max_digits` is raised.
- A decision needs each action's cost under every possibility, even one that the evidence rules out.
  Its own refusals come before any cost is asked for.
- If several actions are repeated, the refusal names the one whose second listing comes first.
- A negative cost that's too small for a float converts to 0, and not to -0.
