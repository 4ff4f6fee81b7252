// Dempster-Shafer evidence over any set of possibilities, with exact weights.

pub module

import ./frames
import ./core/problem
import ./core/weight

pub type Frame<T: Key + Copy + Owned + Shown> = frames.Frame<T>
pub type Weight = weight.Weight
pub type Percent = weight.Percent
pub type BadWeight = weight.BadWeight
pub type Problem = problem.Problem
