// Lining up sources whose frames list the same possibilities in different orders.

part of evidence

// Restates each source over the first one's frame.
internal fn lined_up<T: Key + Copy + Owned + Shown>(sources: [Evidence<T>]) -> List<Body>
    fails Problem {
  claim if sources.is_empty() {
    fails :no_sources
  } else if not are_about_the_same(sources) {
    fails :different_frames
  } else {
    succeeds and result.size == sources.size and every i, source in sources {
      result[i].whole == sources[0].frame.whole()
        and source.is_lined_up_as(result[i], sources[0].frame)
    }
  }

  frame = sources.first()?.frame else fail :no_sources
  var aligned = List<Body>(), aligner = Aligner(frame)
  for at, source in sources {
    invariant identical(aligner.target, frame) and aligned.size == at

    // Each source so far has been restated over the frame.
    invariant every i in 0..at {
      sources[i].frame.has_same_possibilities(frame)
        and aligned[i].whole == frame.whole()
        and sources[i].is_lined_up_as(aligned[i], frame)
    }

    aligned.push(source.aligned_by(edit aligner))
  }

  aligned
}

// A frame that lists the same possibilities in another order only needs them renumbered. It's shown
// in proved.stet that this keeps the weight on each set of possibilities.
internal fn Evidence.body_over(self, frame: Frame<T>) -> Body fails Problem {
  claim if @frame.has_same_possibilities(frame) {
    succeeds and result.whole == frame.whole() and @is_lined_up_as(result, frame)
  } else {
    fails :different_frames
  }

  var aligner = Aligner(frame)
  @aligned_by(edit aligner)
}

fn Evidence.aligned_by(self, edit aligner: Aligner<T>) -> Body fails Problem {
  spec frame = (old aligner).target

  claim identical(aligner.target, frame)
  claim if @frame.has_same_possibilities(frame) {
    succeeds and result.whole == frame.whole() and @is_lined_up_as(result, frame)
  } else {
    fails :different_frames
  }

  positions = aligner.positions_of(@frame) else {
    proof same_members(frame.whole(), @frame.whole())
    return @body
  }

  @body.coarsened(aligner.target.whole(), positions.value)
}

// The claims above use these definitions.

// Whether `body` is this evidence's, with each possibility at the position that it has in `frame`.
internal spec fn Evidence.is_lined_up_as(self, body: Body, frame: Frame<T>) -> Bool {
  opaque

  if frame.possibilities() == @frame.possibilities() {
    identical(body, @body)
  } else {
    any positions: List<Size> { @is_renumbered_as(body, frame, positions) }
  }
}

internal spec fn Evidence.is_renumbered_as(
  self,
  body: Body,
  frame: Frame<T>,
  positions: [Size],
) -> Bool {
  opaque

  @frame.has_positions(frame, positions)
    and body.whole == frame.whole()
    and body.is_coarsening_of(@body, positions)
    and body.total.value() <= @body.total.value()
}

internal spec fn are_about_the_same<T: Key + Copy + Owned + Shown>(sources: [Evidence<T>]) -> Bool {
  every source in sources { source.frame.has_same_possibilities(sources[0].frame) }
}

// Whether the evidence gives some plausibility to the possibility that's at `n` in `frame`.
spec fn Evidence.allows(self, frame: Frame<T>, n: Int) -> Bool {
  0 <= n < frame.possibilities().size and any m, possibility in @frame.possibilities() {
    possibility == frame.possibilities()[n] and bodies.allows(@body.tally, m)
  }
}

spec fn all_allow<T: Key + Copy + Owned + Shown>(
  sources: [Evidence<T>],
  frame: Frame<T>,
  n: Int,
) -> Bool {
  frame.whole().has(n) and every source in sources { source.allows(frame, n) }
}
