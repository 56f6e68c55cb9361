// Colors held as curves over wavelength, so that mixing, layering and relighting follow the
// physics.

pub module

import ./src/fraction

pub type Fraction = fraction.Fraction
