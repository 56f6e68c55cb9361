// Colors as curves over wavelength, so that mixing, layering and relighting follow the physics.

pub module

import ./src/bins
import ./src/fraction
import ./src/problem

pub type Range = bins.Range
pub type Bins = bins.Bins
pub type Fraction = fraction.Fraction
pub type Problem = problem.Problem
