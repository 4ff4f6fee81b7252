// The chances that come from dividing each set's weight equally among its members.

part of evidence

// Returns the chance that the truth is one of these possibilities. Unlike their support and
// plausibility, it depends on how finely the frame is divided.
pub fn Evidence.chance_of(self, hypothesis: [T]) -> Weight fails Problem {
  chances.chance_of(@body, @frame.subset(hypothesis))
}
