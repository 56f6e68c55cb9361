// Small curves for generated tests, with a slow way to read them that shares nothing with Curve.

import ./bins { Bins, Range }
import ./curve { Curve, Extension }
import ./sample { Sample }

pub type Percent = Int where 0 <= it <= 100
pub type Tenths = Int where 1 <= it <= 7
pub type Cut = Int where 0 <= it <= 40  // In eighths of a nanometer above 400.

// Wavelengths are tenths of a nanometer above 400, which floats can't hold exactly. They're few, so
// that two sketches often share edges.
pub data Step { width: Tenths, percent: Percent }
pub data Sketch { start: Tenths, steps: List<Step> } where 1 <= steps.size <= 6

fn nanometers(tenths: Int) -> F64 { F64(4000 + tenths) / 10 }

pub fn Sketch.bins(self) -> Bins {
  Bins(
    List.filled_by(
      @steps.size + 1,
      i => nanometers(@start + @steps[..i].sum(step => Int(step.width))),
    )
  )
}

pub fn Sketch.curve<N: Sample>(self) -> Curve<N> {
  Curve<N>.from_floats(Curve(@bins(), @steps.map(step => F64(step.percent) / 100)))
}

pub fn Sketch.percent_at(self, wavelength: F64, extension: Extension) -> Int {
  if wavelength < nanometers(@start) and extension == :zero { return 0 }
  var end: Int = @start
  for step in @steps {
    end += step.width
    if wavelength < nanometers(end) { return step.percent }
  }

  if extension == :zero { 0 } else { @steps[@steps.size - 1].percent }
}

// Returns the middle of each tenth of a nanometer that's in the range, as far as a sketch can
// reach.
pub fn probes(range: Range) -> List<F64> {
  List
    .filled_by(50, tenths => nanometers(tenths) + 0.05)
    .filter(probe => range.low < probe < range.high)
}

// Returns other bins for the sketch's range, with an edge at each of the cuts that's inside it.
pub fn Sketch.recut(self, cuts: [Cut]) -> Bins {
  range = @bins().range()
  inner = Set.of(cuts).keys().sorted().map(cut => 400 + F64(cut) / 8)
  Bins([range.low] + inner.filter(edge => range.low < edge < range.high) + [range.high])
}
