// Saving evidence with its record of conflict, and restoring it.

part of evidence

// What's written. The record is optional only so that a refusal can say which part is missing.
internal data Saved<T: Key + Copy + Owned + Shown> {
  frame: List<T>,
  masses: List<Mass<T>>,
  conflict: Weight?,
  discarded: Weight?,
}

Saved<T: Key + Copy + Owned + Shown + Json> is Json { is_saved = true }
Saved<T: Key + Copy + Owned + Shown + Bytes<For>> is Bytes

// Writes the frame in order, the weights and the record of conflict. A weight of any length is
// written, but `from_json` only reads one with up to 5,000 digits in a number.
pub fn Evidence.to_json<T: Key + Copy + Owned + Shown + Json>(self) -> Text {
  json.encode(@saved())
}

pub fn Evidence.from_json<T: Key + Copy + Owned + Shown + Json>(text: [u8]) -> Evidence<T>
    fails Problem {
  saved = json.decode<Saved<T>>(text) catch error { fail :unreadable("{error}") }
  saved.restored()
}

// Writes the same as `to_json` does. Bytes have no limit on digits.
pub fn Evidence.to_bytes<T: Key + Copy + Owned + Shown + Bytes<Anywhere>>(self) -> List<u8> {
  bytes.encode(@saved())
}

pub fn Evidence.from_bytes<T: Key + Copy + Owned + Shown + Bytes<Anywhere>>(
  encoded: [u8],
) -> Evidence<T> fails Problem {
  saved = bytes.try_decode<Saved<T>>(encoded)
    else fail :unreadable("the bytes are damaged, or hold another type of possibility")
  saved.restored()
}

internal fn Evidence.saved(self) -> Saved<T> {
  Saved {
    frame: copy @frame.possibilities(),
    masses: @masses(),
    conflict: @conflict,
    discarded: @discarded,
  }
}

// Nothing here shows how the sources clashed, so any record that's possible is taken on trust.
internal fn Saved.restored(self) -> Evidence<T> fails Problem {
  claim succeeds
    == (Frame.of(@frame) returns frame
      and (every mass in @masses { can_weigh(frame, mass.on, mass.weight) })
      and totals_one(@masses)
      and @conflict is some(conflict)
      and @discarded is some(discarded)
      and is_possible_record(conflict, discarded))

  claim if succeeds {
    result.frame.possibilities() == @frame
      and result.has_weights(@masses)
      and result.conflict == @conflict
      and result.discarded == @discarded
  }

  source = Evidence.of(Frame.of(@frame), @masses)
  conflict = @conflict else fail :missing_conflict
  discarded = @discarded else fail :missing_discarded
  if discarded.is_one() { fail :everything_discarded }
  if discarded.compare(conflict) > 0 { fail :discarded_above_conflict }
  Evidence { ..source, conflict, discarded }
}
