// Combining sources, and finding how much two would clash. core/rules.stet does the arithmetic.

part of evidence

// Combines independent sources, all at once, so their order doesn't change the weights. A source
// that's given twice counts twice. The result has the first source's frame. A combination that's
// larger than `max_size` is refused, and `system.no_limit` allows any.
pub fn combine<T: Key + Copy + Owned + Shown>(
  sources: [Evidence<T>],
  rule: Rule,
  max_size: Size = default_max_size,
) -> Evidence<T> fails Problem {
  claim if succeeds { identical(result.frame, sources[0].frame) }
  claim if succeeds {
    every source in sources {
      source.conflict.is_at_most(result.conflict) and source.discarded.is_at_most(result.discarded)
    }
  }

  claim if sources.is_empty() {
    fails :no_sources
  } else if not are_about_the_same(sources) {
    fails :different_frames
  } else if lined_up(sources) returns given {
    if rule == :dempster and rules.are_in_complete_conflict(given) {
      fails :complete_conflict
    } else if succeeds {
      result.is_combination_of(sources, given, rule)
    } else {
      (fails :too_large(named) and named == max_size)
        and max_size != no_limit
        and can_be_too_large(sources, rule)
    }
  }

  // The sources are counted before they're lined up, which can make their sets 64 times as large.
  room =
    room_beside(sources, rule, max_size) else fail refusal_of_oversized(sources, rule, max_size)
  lined = lined_up(sources)
  frame = sources[0].frame
  step = rules.combine(frame.whole(), lined, rule, room)
  conflict = step.conflict.compounded(sources.map(source => source.conflict))
  discarded = step.discarded.compounded(sources.map(source => source.discarded))
  proof {
    picks = rules.all_picks(lined)
    weight.compounded_fraction(
      conflict,
      step.conflict,
      rules.clashes(frame.whole(), lined),
      picks,
      sources.map(source => source.conflict),
    )

    // The same goes for the discarded weight.
    weight.compounded_fraction(
      discarded,
      step.discarded,
      rules.discards(frame.whole(), lined, rule),
      picks,
      sources.map(source => source.discarded),
    )

    weight.compounded_in_order(
      discarded,
      step.discarded,
      sources.map(source => source.discarded),
      conflict,
      step.conflict,
      sources.map(source => source.conflict),
    )
  }

  Evidence { frame, body: step.body, conflict, discarded }
}

// Returns the limit with the sources' own sets in use, or none if they alone are over it.
fn room_beside<T: Key + Copy + Owned + Shown>(
  sources: [Evidence<T>],
  rule: Rule,
  max_size: Size,
) -> Limit? {
  claim if result is some(room) {
    room.max_size == if can_be_too_large(sources, rule) { max_size } else { no_limit }
  } else {
    can_be_too_large(sources, rule) and max_size != no_limit
  }

  if sources.count(source => source.counts_under(rule)) <= 1 { return Limit(no_limit) }
  var room = Limit(max_size)
  for source in sources {
    if source.counts_under(rule) {
      room = room.after(source.body.size()) catch _ { return none }
    }
  }

  room
}

// Ignorance changes nothing under Dempster's rule, and that includes whether a call is refused.
fn Evidence.counts_under(self, rule: Rule) -> Bool { rule != :dempster or not @body.says_nothing() }

// Size is the last reason to give for a refusal, since a higher limit wouldn't help sources that
// have different possibilities or are in complete conflict. `lined_up` and `rules.combine` would
// find those, but only after lining up every set. This keeps just one set at a time.
fn refusal_of_oversized<T: Key + Copy + Owned + Shown>(
  sources: [Evidence<T>],
  rule: Rule,
  max_size: Size,
) -> Problem {
  proved require sources.size > 0
  claim if not are_about_the_same(sources) {
    result == :different_frames
  } else if lined_up(sources) returns given {
    if rule == :dempster and rules.are_in_complete_conflict(given) {
      result == :complete_conflict
    } else {
      result == :too_large(max_size)
    }
  }

  frame = sources[0].frame
  var open = copy frame.whole(), lineup = Lineup(frame)
  for at, source in sources {
    // The sources so far are about the same possibilities.
    invariant every done in sources[..at] { done.frame.has_same_possibilities(frame) }

    // What's still open is just what they all allow.
    invariant every n: Int { open.has(n) == all_allow(sources[..at], frame, n) }

    allowed = lineup.allowed_by(source) catch refusal { return refusal }
    open = open.intersection(allowed)
  }

  proof if lined_up(sources) returns given { same_allowed(sources, given, open) }
  if rule == :dempster and open.is_empty() { :complete_conflict } else { :too_large(max_size) }
}

// Returns how much these two clash with each other, apart from any clashes among their own sources.
// That's the weight that Dempster's rule would discard in combining them, or 1 if it's all of it.
pub fn Evidence.conflict_with(self, other: Evidence<T>) -> Weight fails Problem {
  claim if other.frame.has_same_possibilities(@frame) {
    pair = [@body, other.lined_up_with(@frame)]
    succeeds
      and result.is_fraction(rules.clashes(@frame.whole(), pair), rules.all_picks(pair))
      and result.is_one() == rules.are_in_complete_conflict(pair)
  } else {
    fails :different_frames
  }

  rules.conflict_among(@frame.whole(), [@body, other.lined_up_with(@frame)], Limit(no_limit))
}

// The claims above use these definitions.

// Whether there are two sources or more, apart from total ignorance under Dempster's rule.
internal spec fn can_be_too_large<T: Key + Copy + Owned + Shown>(
  sources: [Evidence<T>],
  rule: Rule,
) -> Bool {
  sources.count(source => rule != :dempster or not source.body.says_nothing()) > 1
}

// Whether the record adds exactly this step to the sources' records, and the weights are exactly
// those that the rule defines. `given` has the sources' bodies, over this frame.
spec fn Evidence.is_combination_of(
  self,
  sources: [Evidence<T>],
  given: [Body],
  rule: Rule,
) -> Bool {
  whole = @frame.whole()
  picks = rules.all_picks(given)
  @conflict.is_compounded(
    rules.clashes(whole, given),
    picks,
    sources.map(source => source.conflict),
  )
    and @discarded.is_compounded(
      rules.discards(whole, given, rule),
      picks,
      sources.map(source => source.discarded),
    )
    and rules.is_by_rule(@body, whole, given, rule)
}
