// The curves and helpers that more than one file of tests uses.

import ./bins { Bins }
import ./colorimeter { Colorimeter }
import ./curve { Curve }
import ./lab { Lab }
import ./light { Light }
import ./observer { Observer }
import ./sample { Sample }
import ./surface { Surface }

// Returns a curve on even bins from 400 to 700 nm.
pub fn even<N: Sample>(values: [F64]) -> Curve<N> {
  Curve<N>.from_floats(Curve(Bins.even(400, 700, values.size), copy values))
}

pub fn meter<N: Sample>() -> Colorimeter<N> {
  Colorimeter(Observer([even<N>([0.2, 0.4, 0.4]), even<N>([0.1, 0.7, 0.2]), even<N>([1, 0.1, 0])]))
}

pub fn paint<N: Sample>(values: [F64]) -> Surface<N> { Surface(even<N>(values)) }
pub fn lamp<N: Sample>(values: [F64]) -> Light<N> { Light(even<N>(values)) }

pub fn flat<N: Sample>() -> Light<N> { lamp<N>([1]) }
pub fn warm<N: Sample>() -> Light<N> { lamp<N>([1, 2, 4]) }

// Under the flat light, this matches a gray of 0.042, and so nearly matches one of 0.04.
pub fn near_metamer<N: Sample>() -> Surface<N> {
  paint<N>([0.042, 0.042, 0.0315, 0.0525, 0.0525, 0.0315])
}

// Returns L*, a* and b*, rounded to some decimal places.
pub fn to_places(color: Lab, places: Int) -> (F64, F64, F64) {
  (color.lightness.round_to(places), color.a.round_to(places), color.b.round_to(places))
}

// Turns a generated float that isn't negative into one from 0 to 1.
pub fn as_share(amount: F64) -> F64 {
  if amount > 1 { 1 / amount } else { amount }
}
