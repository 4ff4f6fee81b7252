// Dempster-Shafer evidence over any set of possibilities, with exact weights.

pub module
