// This file is only here for its proofs, and the package's users can't import it.

import ./core/bodies
import ./core/rules
import ./core/subset { Subset }
import ./core/weight { Weight, only_one_loss }
import ./evidence { Evidence, combine }

// Combining with total ignorance, on either side, changes nothing under Dempster's rule.
pub fn combine_with_ignorance(known: Evidence<Text>, is_known_first: Bool) -> Evidence<Text> {
  claim succeeds and result.frame == known.frame
  claim succeeds and every set: Subset {
    result.body.has_weight(set, known.body.tally.on(set), known.body.total.value())
  }

  claim succeeds
    and is_same(result.conflict, known.conflict)
    and is_same(result.discarded, known.discarded)

  ignorance = Evidence.ignorance(known.frame)
  sources: List<Evidence<Text>> = if is_known_first {
    [known, ignorance]
  } else {
    [ignorance, known]
  }

  proof rules.ignorance_is_neutral(known.body, sources.map(source => source.body))

  both = combine(sources, :dempster)
  proof {
    picks = known.body.total.value()
    only_one_loss(both.conflict, picks, sources.map(source => source.conflict), known.conflict)
    only_one_loss(both.discarded, picks, sources.map(source => source.discarded), known.discarded)
  }

  both
}

// Discounting never raises the support for any claim.
pub fn discount(known: Evidence<Text>, rate: Weight) -> Evidence<Text> {
  claim every hypothesis: Subset {
    result.body.supporting(hypothesis) * known.body.total.value()
      <= known.body.supporting(hypothesis) * result.body.total.value()
  } by {
    bodies.discount_lowers_support(known.body, result.body, rate, hypothesis)
  }

  known.discounted_by(rate)
}

spec fn is_same(a: Weight, b: Weight) -> Bool { a.is_at_most(b) and b.is_at_most(a) }
