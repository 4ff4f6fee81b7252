// Sources may list the same possibilities in different orders. Lining one up with a frame moves
// each possibility to the position that it has there.
//
// That's the same as coarsening into categories of one member each, so `coarsened` does the work.

part of evidence

// Lines each source up with the first one's frame.
internal fn lined_up<T: Key + Copy + Owned + Shown>(sources: [Evidence<T>]) -> List<Body>
    fails Problem {
  claim if sources.is_empty() {
    fails :no_sources
  } else if not are_about_the_same(sources) {
    fails :different_frames
  } else {
    succeeds and result.size == sources.size and every i, source in sources {
      result[i].whole == sources[0].frame.whole()
        and source.is_lined_up_as(result[i], sources[0].frame)
    }
  }

  frame = sources.first()?.frame else fail :no_sources
  var lined = List<Body>(), lineup = Lineup(frame)
  for at, source in sources {
    invariant identical(lineup.target, frame) and lined.size == at

    // Each source so far has been lined up.
    invariant every i in 0..at {
      sources[i].frame.has_same_possibilities(frame)
        and lined[i].whole == frame.whole()
        and sources[i].is_lined_up_as(lined[i], frame)
    }

    lined.push(lineup.body_of(source))
  }

  lined
}

// Lines just one source up. A claim can call this, where it couldn't edit a `Lineup`.
internal fn Evidence.lined_up_with(self, frame: Frame<T>) -> Body fails Problem {
  var lineup = Lineup(frame)
  lineup.body_of(self)
}

// Lines sources up with one frame. Finding their positions looks up every possibility, so it's done
// once for all the frames that share an order.
type Lineup<T: Key + Copy + Owned + Shown> {
  target: Frame<T>,
  recent: List<Order<T>>,  // The one that was last used is last.
}
  claim every order in @recent { are_positions_in(order.frame, @target, order.positions) }

data Order<T: Key + Copy + Owned + Shown> { frame: Frame<T>, positions: Frozen<List<Size>>? }

// Each frame is compared with all that are kept, which would be slow if no two shared an order.
const orders_kept = 16

fn Lineup.new(target: Frame<T>) -> Lineup<T> { Lineup { target, recent: [] } }

// Returns the source's weights, lined up. It's shown in proved.stet that each set of possibilities
// keeps its weight.
fn Lineup.body_of(edit self, source: Evidence<T>) -> Body fails Problem {
  claim identical(@target, old @target)
  claim if source.frame.has_same_possibilities(@target) {
    succeeds and result.whole == @target.whole() and source.is_lined_up_as(result, @target)
  } else {
    fails :different_frames
  }

  positions = @positions_of(source.frame) else {
    proof same_members(@target.whole(), source.frame.whole())
    return source.body
  }

  source.body.coarsened(@target.whole(), positions.value)
}

// Lines up just one set, which is all that the source doesn't rule out.
fn Lineup.allowed_by(edit self, source: Evidence<T>) -> Subset fails Problem {
  claim identical(@target, old @target)
  claim if source.frame.has_same_possibilities(@target) {
    succeeds and every n: Int { result.has(n) == source.allows(@target, n) }
  } else {
    fails :different_frames
  }

  allowed = source.body.allowed()
  positions = @positions_of(source.frame) else return allowed
  bodies.coarsened_set(allowed, source.frame.whole(), @target.whole(), positions.value)
}

// Returns each possibility's position in the target, or none if they're already in its order.
fn Lineup.positions_of(edit self, frame: Frame<T>) -> Frozen<List<Size>>? fails Problem {
  claim identical(@target, old @target)
  claim if frame.has_same_possibilities(@target) {
    succeeds and are_positions_in(frame, @target, result)
  } else {
    fails :different_frames
  }

  // Comparing the frames themselves would look up every possibility.
  listed = frame.possibilities()
  order = if @recent.find_last_where(known => known.frame.possibilities() == listed) is some(at) {
    @recent.remove(at)
  } else if listed == @target.possibilities() {
    Order { frame, positions: none }
  } else {
    Order { frame, positions: Frozen.of(frame.positions_in(@target)) }
  }

  if @recent.size == orders_kept { _ = @recent.remove(0) }
  @recent.push(order)
  order.positions
}

// The claims above use these definitions.

// Whether these are the frame's positions in the target, where none says that they share an order.
spec fn are_positions_in<T: Key + Copy + Owned + Shown>(
  frame: Frame<T>,
  target: Frame<T>,
  positions: Frozen<List<Size>>?,
) -> Bool {
  opaque

  if positions is some(found) {
    frame.possibilities() != target.possibilities()
      and frame.has_same_possibilities(target)
      and frame.has_positions(target, found.value)
  } else {
    frame.possibilities() == target.possibilities()
  }
}

// Whether `body` is this evidence's, with each possibility at the position that it has in `frame`.
internal spec fn Evidence.is_lined_up_as(self, body: Body, frame: Frame<T>) -> Bool {
  opaque

  if frame.possibilities() == @frame.possibilities() {
    identical(body, @body)
  } else {
    any positions: List<Size> { @is_lined_up_by(body, frame, positions) }
  }
}

internal spec fn Evidence.is_lined_up_by(
  self,
  body: Body,
  frame: Frame<T>,
  positions: [Size],
) -> Bool {
  opaque

  @frame.has_positions(frame, positions)
    and body.whole == frame.whole()
    and body.is_coarsening_of(@body, positions)
    and body.total.value() <= @body.total.value()
}

internal spec fn are_about_the_same<T: Key + Copy + Owned + Shown>(sources: [Evidence<T>]) -> Bool {
  every source in sources { source.frame.has_same_possibilities(sources[0].frame) }
}

// Whether the evidence gives some plausibility to the possibility that's at `n` in `frame`.
spec fn Evidence.allows(self, frame: Frame<T>, n: Int) -> Bool {
  0 <= n < frame.possibilities().size and any m, possibility in @frame.possibilities() {
    possibility == frame.possibilities()[n] and bodies.allows(@body.tally, m)
  }
}

spec fn all_allow<T: Key + Copy + Owned + Shown>(
  sources: [Evidence<T>],
  frame: Frame<T>,
  n: Int,
) -> Bool {
  frame.whole().has(n) and every source in sources { source.allows(frame, n) }
}
