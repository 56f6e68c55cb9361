// An observer and some lights for tests of XYZ and CIELAB.

import ./bins { Bins }
import ./colorimeter { Colorimeter }
import ./curve { Curve }
import ./light { Light }
import ./observer { Observer }
import ./sample { Sample }
import ./surface { Surface }

// Returns a curve on even bins from 400 to 700 nm.
pub fn even<N: Sample>(values: [F64]) -> Curve<N> {
  Curve<N>.from_floats(Curve(Bins.even(400, 700, values.size), copy values))
}

pub fn meter<N: Sample>() -> Colorimeter<N> {
  Colorimeter(Observer([even<N>([0.2, 0.4, 0.4]), even<N>([0.1, 0.7, 0.2]), even<N>([1, 0.1, 0])]))
}

pub fn paint<N: Sample>(values: [F64]) -> Surface<N> { Surface(even<N>(values)) }
pub fn lamp<N: Sample>(values: [F64]) -> Light<N> { Light(even<N>(values)) }

pub fn flat<N: Sample>() -> Light<N> { lamp<N>([1]) }
pub fn warm<N: Sample>() -> Light<N> { lamp<N>([1, 2, 4]) }
