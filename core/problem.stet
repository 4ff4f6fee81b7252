// The ways in which a call can be refused. A Text is a possibility or an action, as it prints.

import ./weight { Weight }

pub type Problem =
  | no_possibilities
  | repeated_possibility(Text)
  | unknown_possibility(Text)
  | weight_on_nothing
  | total_below_one(Weight)
  | total_above_one
  | no_sources
  | different_frames
  | complete_conflict
  | too_large(Size)
  | empty_category(Text)
  | missing_conflict
  | missing_discarded
  | everything_discarded
  | discarded_above_conflict
  | no_actions
  | repeated_action(Text)
  | conflict_above_ceiling(Weight)
  | negative_margin(Int)
  | too_long_for_json

pub Problem is Shown {
  fn text(self) -> Text {
    match self {
      :no_possibilities => "a frame needs at least one possibility"
      :repeated_possibility(name) => "the frame lists {name} twice"
      :unknown_possibility(name) => "{name} isn't one of the frame's possibilities"
      :weight_on_nothing => "weight can't be put on an empty set of possibilities"
      :total_below_one(total) => "the weights total {total}, and have to total exactly 1"
      :total_above_one => "the weights total more than 1, and have to total exactly 1"
      :no_sources => "there are no sources to combine"
      :different_frames => "the sources aren't about the same possibilities"
      :complete_conflict => "the sources are in complete conflict, which Dempster's rule refuses"
      :too_large(limit) => "the combination is too large for max_size ({limit.with_commas()})"
      :empty_category(name) => "none of the finer possibilities is in the category {name}"
      :missing_conflict => "the saved evidence doesn't give its conflict"
      :missing_discarded => "the saved evidence doesn't give its discarded weight"
      :everything_discarded => "the discarded weight is 1, and has to be less"
      :discarded_above_conflict => "the discarded weight can't be greater than the conflict"
      :no_actions => "there are no actions to choose from"
      :repeated_action(name) => "the actions list {name} twice"
      :conflict_above_ceiling(ceiling) =>
        "the evidence's conflict is above the ceiling of {ceiling}"
      :negative_margin(margin) => "the margin is {margin}, and can't be negative"
      :too_long_for_json =>
        "a number of over 5,000 digits can't be read back from JSON, so save this evidence as bytes"
    }
  }
}
