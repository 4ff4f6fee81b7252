// Laws that are about several calls, or that follow from the calls' own claims. A program that adds
// the package proves those claims again, so what can be derived here is kept out of its way.

part proved_decisions, proofs/proved

import system { no_limit }

import ./core/bodies { Body }
import ./core/chances
import ./core/cost
import ./core/fraction { Fraction, total_of }
import ./core/outlook
import ./core/rules
import ./core/sharing
import ./core/subset { Subset, same_members }
import ./core/weight { Weight, only_one_loss }
import ./evidence {
  Appraisal, Assessment, Decision, Evidence, Frame, Mass, Ranking, Rule, combine, lined_up,
}

// Lining up keeps the weight that each source has on each set of possibilities. So what `combine`
// and `conflict_with` claim of the lined-up bodies holds for frames in any order.
pub fn line_up(sources: [Evidence<Text>]) -> List<Body> {
  claim if succeeds {
    every i, source in sources { says_the_same(result[i], sources[0].frame, source) }
  }

  lined = lined_up(sources)
  proof all_lined_up_say_the_same(sources, lined)
  lined
}

// Whatever the limit, Dempster's rule reports complete conflict just when the sources leave no
// possibility open. It refuses others only as too large.
pub fn combine_by_dempster(sources: [Evidence<Text>], max_size: Size) -> Evidence<Text> {
  claim if sources.size > 0 and evidence.are_about_the_same(sources) {
    if rule_everything_out(sources) {
      fails :complete_conflict
    } else {
      succeeds or max_size != no_limit and fails :too_large(_)
    }
  }

  lined = lined_up(sources)
  proof {
    all_lined_up_say_the_same(sources, lined)
    same_conflict(sources, lined)
  }

  combine(sources, :dempster, max_size)
}

// One source alone is never refused, whatever the limit.
pub fn combine_alone(known: Evidence<Text>, rule: Rule, max_size: Size) -> Evidence<Text> {
  claim succeeds

  sources: List<Evidence<Text>> = [known]
  lined = lined_up(sources)
  proof rules.one_source_agrees(lined)
  combine(sources, rule, max_size)
}

// Two sources' clash is 1 just when they leave no possibility open.
pub fn clash(first: Evidence<Text>, second: Evidence<Text>) -> Weight {
  claim if succeeds { result.is_one() == rule_everything_out([first, second]) }

  lined = [first.body, second.lined_up_with(first.frame)]
  proof {
    lined_up_already_says_the_same(first, first.frame)
    lined_up_says_the_same(second, first.frame, lined[1])
    same_conflict([first, second], lined)
  }

  first.conflict_with(second)
}

// Combining with total ignorance, on either side, changes nothing under Dempster's rule, whatever
// the limit. Its frame may list the possibilities in another order.
pub fn combine_with_ignorance(
  known: Evidence<Text>,
  frame: Frame<Text>,
  is_known_first: Bool,
  max_size: Size,
) -> Evidence<Text> {
  claim succeeds == frame.has_same_possibilities(known.frame)
  claim if succeeds {
    result.frame == (if is_known_first { known.frame } else { frame })
      and has_same_weights(result.body, result.frame, known)
  }

  claim if succeeds {
    is_same(result.conflict, known.conflict) and is_same(result.discarded, known.discarded)
  }

  ignorance = Evidence.ignorance(frame)
  sources: List<Evidence<Text>> = if is_known_first {
    [known, ignorance]
  } else {
    [ignorance, known]
  }

  lined = lined_up(sources)
  spec mine = lined[if is_known_first { 0 } else { 1 }]
  proof {
    all_lined_up_say_the_same(sources, lined)
    rules.ignorance_is_neutral(mine, lined)
  }

  both = combine(sources, :dempster, max_size)
  prove every set: Subset { both.body.weight(set).equals(mine.weight(set)) }
  proof {
    picks = mine.total.value()
    only_one_loss(both.conflict, picks, sources.map(source => source.conflict), known.conflict)
    only_one_loss(both.discarded, picks, sources.map(source => source.discarded), known.discarded)
  }

  prove every was: Subset {
    every set: Subset {
      if known.frame.is_same_set(was, both.frame, set) {
        both.body.weight(set).equals(known.body.weight(was))
      }
    }
  } by {
    fraction.equals_in_turn(both.body.weight(set), mine.weight(set), known.body.weight(was))
  }

  both
}

// What's saved is always accepted, and gives back the same frame, weights and record. Writing it in
// a format and reading that back is only tested.
pub fn save_and_restore(known: Evidence<Text>) -> Evidence<Text> {
  claim succeeds
    and result.frame.possibilities() == known.frame.possibilities()
    and (every set: Subset { result.body.weight(set).equals(known.body.weight(set)) })
    and result.conflict == known.conflict
    and result.discarded == known.discarded

  saved = known.saved()
  restored = Evidence.restore(saved)
  proof same_weights_listed(known, restored, saved.masses)
  restored
}

// A generic function's claims are proved for the types that it's called with. This call is here so
// that those of `ranking` are proved for texts, as the laws are, and not just for numbers.
pub fn rank(known: Evidence<Text>) -> Ranking<Text> { known.ranking() }

// A claim's chance lies from its support to its plausibility.
pub fn bet_on(known: Evidence<Text>, hypothesis: [Text]) -> (Assessment, Weight) {
  claim succeeds == known.frame.has_all(hypothesis)
  claim if succeeds {
    result.0.support.is_at_most(result.1) and result.1.is_at_most(result.0.plausibility)
  }

  asked = known.frame.subset(hypothesis)
  answer = known.assess(hypothesis)
  chance = known.chance_of(hypothesis)
  proof chances.chance_is_between(known.body, asked, answer.support, chance, answer.plausibility)
  (answer, chance)
}

// Discounting never raises the support for any claim.
pub fn discount(known: Evidence<Text>, rate: Weight) -> Evidence<Text> {
  claim every hypothesis: Subset {
    result.body.supporting(hypothesis) * known.body.total.value()
      <= known.body.supporting(hypothesis) * result.body.total.value()
  } by {
    bodies.discount_lowers_support(known.body, result.body, rate, hypothesis)
  }

  known.discounted_by(rate)
}

// Coarsening and refining neither invent nor lose support or plausibility. The two functions that
// say so are proved for this `category_of`, which can be any table, even one with gaps.
pub fn map_by_any_table(
  fine: Evidence<Text>,
  coarse: Evidence<Int>,
  categories: Map<Text, Int>,
  asked: [Int],
  members: [Text],
) {
  _ = ask_coarsened(
    fine,
    coarse.frame,
    asked,
    members,
    one => categories.get(one) else fail Unlisted {},
  )
  _ = ask_refined(
    coarse,
    fine.frame,
    asked,
    members,
    one => categories.get(one) else fail Unlisted {},
  )
}

data Unlisted {}

// Asks about some possibilities, and then about the categories that they make up.
fn ask_coarsened(
  known: Evidence<Text>,
  coarse: Frame<Int>,
  asked: [Int],
  members: [Text],
  category_of: fn(Text) -> Int fails Unlisted,
) -> (Assessment, Assessment) {
  claim if known.frame.maps_onto(coarse, category_of)
      and is_same_claim(known.frame, members, coarse, asked, category_of) {
    succeeds and is_same_answer(result.0, result.1)
  }

  categories = known.frame.categories(coarse, category_of)
  mapped = known.coarsened(coarse, category_of)
  proof bodies.coarsening_agrees(known.body, mapped.body, categories)
  answers = (known.assess(members), mapped.assess(asked))
  fine_set = known.frame.subset(members)
  coarse_set = coarse.subset(asked)
  proof if is_same_claim(known.frame, members, coarse, asked, category_of) {
    prove fine_set.is_refinement_of(coarse_set, categories)
    prove mapped.body.answers_alike(coarse_set, known.body, fine_set)
    prove mapped.frame.subset(asked) == coarse_set
    same_answer(answers.1, mapped.body, coarse_set, answers.0, known.body, fine_set)
  }

  answers
}

// Asks about some categories, and then about their members.
fn ask_refined(
  known: Evidence<Int>,
  fine: Frame<Text>,
  asked: [Int],
  members: [Text],
  category_of: fn(Text) -> Int fails Unlisted,
) -> (Assessment, Assessment) {
  claim if fine.maps_onto(known.frame, category_of)
      and is_same_claim(fine, members, known.frame, asked, category_of) {
    succeeds and is_same_answer(result.0, result.1)
  }

  categories = fine.categories(known.frame, category_of)
  mapped = known.refined(fine, category_of)
  proof bodies.refinement_agrees(known.body, mapped.body, categories)
  answers = (known.assess(asked), mapped.assess(members))
  fine_set = fine.subset(members)
  coarse_set = known.frame.subset(asked)
  proof if is_same_claim(fine, members, known.frame, asked, category_of) {
    prove fine_set.is_refinement_of(coarse_set, categories)
    same_answer(answers.0, known.body, coarse_set, answers.1, mapped.body, fine_set)
  }

  answers
}

// The claims above use these definitions.

// Whether the evidence gives this possibility some plausibility.
spec fn allows(known: Evidence<Text>, possibility: Text) -> Bool {
  any n: Int {
    bodies.allows(known.body.tally, n) and known.frame.possibilities().get(n) == possibility
  }
}

// Whether each possibility is ruled out by some source.
spec fn rule_everything_out(sources: [Evidence<Text>]) -> Bool {
  sources.size > 0 and every possibility in sources[0].frame.possibilities() {
    any source in sources { not allows(source, possibility) }
  }
}

// Whether a body over this frame gives each set of possibilities the weight that `known` does.
spec fn has_same_weights(body: Body, frame: Frame<Text>, known: Evidence<Text>) -> Bool {
  every was: Subset {
    every set: Subset {
      if known.frame.is_same_set(was, frame, set) {
        body.weight(set).equals(known.body.weight(was))
      }
    }
  }
}

spec fn says_the_same(body: Body, frame: Frame<Text>, known: Evidence<Text>) -> Bool {
  body.whole == frame.whole()
    and has_same_weights(body, frame, known)
    and (every n, possibility in frame.possibilities() {
      bodies.allows(body.tally, n) == allows(known, possibility)
    })
    and (body.is_ignorance() or not known.body.is_ignorance())
}

// Whether `members` has just the possibilities whose categories are in `asked`.
spec fn is_same_claim(
  fine: Frame<Text>,
  members: [Text],
  coarse: Frame<Int>,
  asked: [Int],
  category_of: fn(Text) -> Int fails Unlisted,
) -> Bool {
  fine.has_all(members) and coarse.has_all(asked) and every possibility in fine.possibilities() {
    category_of(possibility) returns category and members.has(possibility) == asked.has(category)
  }
}

spec fn is_same_answer(a: Assessment, b: Assessment) -> Bool {
  is_same(a.support, b.support)
    and is_same(a.plausibility, b.plausibility)
    and a.conflict == b.conflict
}

spec fn is_same(a: Weight, b: Weight) -> Bool { a.is_at_most(b) and b.is_at_most(a) }
