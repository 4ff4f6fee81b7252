// The rules that combine bodies of evidence.
//
// Think of each source as picking one of its sets at random, by weight and independently of the
// others. The sources clash when the picked sets have nothing in common.

import ./bodies { Body }
import ./problem { Problem }
import ./subset { Subset }
import ./tally { Tally }
import ./weight { Weight, share_of }

pub type Rule =
  | dempster  // Keeps what the sets have in common. Clashes are discarded, and the rest scaled up.

pub data Combined { body: Body, conflict: Weight, discarded: Weight }

pub fn combine(whole: Subset, sources: [Body], rule: Rule) -> Combined fails Problem {
  var common = intersections(whole, sources)
  total = common.total()
  conflict = share_of(common.remove(Subset.empty()), total)
  if rule == :dempster and conflict.is_one() { fail :complete_conflict }

  tally = match rule {
    :dempster => common
  }

  discarded = if rule == :dempster { conflict } else { Weight.zero() }
  Combined { body: Body.in_proportion(whole, tally), conflict, discarded }
}

// Tallies every pick by what its sets have in common. The clashes are under the empty set.
fn intersections(whole: Subset, sources: [Body]) -> Tally<Subset> {
  var common = Tally.of_one(whole)
  for source in sources {
    common = common.times(source.tally, (a, b) => a.intersection(b))
  }

  common
}
