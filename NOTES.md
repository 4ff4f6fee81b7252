# Notes

## Open questions about the spec
- **Which are the "several ways" to combine?** The spec names only Dempster's rule. We add Yager's,
  Dubois and Prade's, the disjunctive rule and the average.
- **Is the reported conflict that of the last step, or of all steps?** We take it to be all of them,
  so that combining in stages can't hide a clash, and combining with ignorance doesn't reset it.

## Rules that must always hold
1. The weights of a body of evidence total exactly one, and none of it is on the empty set.
2. The support for a claim never exceeds its plausibility.
3. Combining with total ignorance changes nothing under Dempster's rule.
4. Dempster's rule refuses sources in complete conflict, and no others.
5. Dempster's rule reports exactly how much weight it discarded, and no later step hides a clash.
6. Discounting a source never makes it more sure of anything.
7. Moving to coarser or finer categories neither invents nor loses support for a claim that both
   sets of categories can express.
