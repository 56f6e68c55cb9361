// Colors as curves over wavelength, so that mixing, layering and relighting follow the physics.

pub module

import ./src/bins
import ./src/colorimeter
import ./src/curve
import ./src/filter
import ./src/fraction
import ./src/lab
import ./src/light
import ./src/observer
import ./src/pigment
import ./src/problem
import ./src/sample
import ./src/surface

pub type Range = bins.Range
pub type Bins = bins.Bins
pub type Fraction = fraction.Fraction
pub type Problem = problem.Problem
pub type Channel = problem.Channel
pub type WhichLight = problem.WhichLight
pub trait Sample = sample.Sample
pub type Curve<N: Sample = F64> = curve.Curve<N>
pub type Extension = curve.Extension
pub type Light<N: Sample = F64> = light.Light<N>
pub type Filter<N: Sample = F64> = filter.Filter<N>
pub type Surface<N: Sample = F64> = surface.Surface<N>
pub type Observer<N: Sample = F64> = observer.Observer<N>
pub type Drift<N: Sample = F64> = observer.Drift<N>
pub type Pigment = pigment.Pigment
pub type Lab = lab.Lab
pub type Offset = lab.Offset
pub type Formula = lab.Formula
pub type Colorimeter<N: Sample = F64> = colorimeter.Colorimeter<N>
pub type Xyz<N: Sample = F64> = colorimeter.Xyz<N>
pub type ColorDrift = colorimeter.ColorDrift
