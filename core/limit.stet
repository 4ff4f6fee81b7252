// The limit on a combination's size. Sizes are in the units of `Subset.size_in`.

import system { no_limit }

import ./problem { Problem }

// A limit, and how much of it is in use.
pub type Limit { pub readonly max_size: Size, pub readonly used: Size }
  claim @used <= @max_size

pub fn Limit.new(max_size: Size) -> Limit { Limit { max_size, used: 0 } }

// Returns the limit with this much more in use.
pub fn Limit.after(self, size: Size) -> Limit fails Problem {
  claim if @max_size != no_limit and @used + size > @max_size {
    fails :too_large(named) and named == @max_size
  } else {
    succeeds and result.max_size == @max_size
  }

  if @max_size == no_limit { return self }
  if size > @max_size - @used { fail :too_large(@max_size) }
  Limit { ..self, used: @used + size }
}

// Whether this limit may give this refusal.
pub spec fn Limit.explains(self, problem: Problem) -> Bool {
  @max_size != no_limit and problem == :too_large(@max_size)
}
