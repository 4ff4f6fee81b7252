// Saving evidence with its record of conflict, and restoring it.

part of evidence

// Evidence as plain data, for the caller to write as JSON or bytes. The package doesn't write it
// itself, since `stet add` rejects a generic function that does.
pub data Saved<T: Key + Copy + Owned + Shown> {
  frame: List<T>,
  masses: List<Mass<T>>,
  // These are optional only so that restoring can say which is missing, as reading bytes can't.
  conflict: Weight?,
  discarded: Weight?,
}

pub Saved<T: Key + Copy + Owned + Shown + Json> is Json { is_saved = true }
pub Saved<T: Key + Copy + Owned + Shown + Bytes<For>> is Bytes

pub fn Evidence.saved(self) -> Saved<T> {
  Saved {
    frame: copy @frame.possibilities(),
    masses: @masses(),
    conflict: @conflict,
    discarded: @discarded,
  }
}

// Returns the same as `saved`, unless it has a number that's too long to be read back from JSON.
pub fn Evidence.saved_for_json(self) -> Saved<T> fails Problem {
  claim if (every mass in @masses() { mass.weight.has_digits_within(5000) })
      and @conflict.has_digits_within(5000)
      and @discarded.has_digits_within(5000) {
    succeeds and identical(result, @saved())
  } else {
    fails :too_long_for_json
  }

  saved = @saved()
  can_be_read = saved.masses.all(mass => weight.is_readable(mass.weight))
    and weight.is_readable(@conflict)
    and weight.is_readable(@discarded)

  if not can_be_read { fail :too_long_for_json }
  saved
}

// The sources aren't saved, so any record that's possible is taken on trust.
pub fn Evidence.restore(saved: Saved<T>) -> Evidence<T> fails Problem {
  claim succeeds
    == (Frame.of(saved.frame) returns frame
      and (every mass in saved.masses { can_weigh(frame, mass.on, mass.weight) })
      and totals_one(saved.masses)
      and saved.conflict is some(conflict)
      and saved.discarded is some(discarded)
      and is_possible_record(conflict, discarded))

  claim if succeeds {
    result.frame.possibilities() == saved.frame
      and result.has_weights(saved.masses)
      and result.conflict == saved.conflict
      and result.discarded == saved.discarded
  }

  source = Evidence.of(Frame.of(saved.frame), saved.masses)
  conflict = saved.conflict else fail :missing_conflict
  discarded = saved.discarded else fail :missing_discarded
  if discarded.is_one() { fail :everything_discarded }
  if discarded.compare(conflict) > 0 { fail :discarded_above_conflict }
  Evidence { ..source, conflict, discarded }
}
