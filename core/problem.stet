// The ways in which a call can be refused. A Text is a possibility, as it prints.

pub type Problem = no_possibilities | repeated_possibility(Text) | unknown_possibility(Text)

pub Problem is Shown {
  fn text(self) -> Text {
    match self {
      :no_possibilities => "a frame needs at least one possibility"
      :repeated_possibility(name) => "the frame lists {name} twice"
      :unknown_possibility(name) => "{name} isn't one of the frame's possibilities"
    }
  }
}
