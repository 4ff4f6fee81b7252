// Dempster-Shafer evidence over any set of possibilities, with exact weights.

pub module

import ./core/weight

pub type Weight = weight.Weight
pub type Percent = weight.Percent
pub type BadWeight = weight.BadWeight
