// Eyes and cameras, which reduce a whole curve to one number for each channel.

part drift

import ./bins { Range }
import ./curve { Curve, Extension }
import ./light { Light }
import ./problem { Problem }
import ./sample { Sample, is_amount, magnitude }
import ./surface { Surface }

// The range spans all of the channels, and each is blind outside its own curve. A sensitivity may
// be negative, as some color-matching functions are.
pub type Observer<N: Sample = F64> { pub readonly channels: List<Curve<N>>, span: Range }
  claim every channel in @channels { @span.covers(channel.range()) }
  claim any channel in @channels { channel.range().low == @span.low }
  claim any channel in @channels { channel.range().high == @span.high }

pub Observer is Equal

// Takes a sensitivity curve for each channel. They needn't share their bins or their range.
pub fn Observer.new(take channels: List<Curve<N>>) -> Observer<N> fails Problem {
  if channels.is_empty() { fail :no_channels }

  var span = channels[0].range()
  for channel in channels { span = span.spanning(channel.range()) }
  Observer { channels, span }
}

pub fn Observer.range(self) -> Range { @span }

// Returns each channel's response to a light, which is the area under its sensitivity times the
// light's density. The light has to cover the observer's range or be extended to it.
pub fn Observer.response(self, light: Light<N>, extension: Extension? = none) -> List<N>
    fails Problem {
  claim (fails :uncovered(_, _)) == (extension is none and not @is_inside(light.range()))

  seen = light.over(@span, extension)
  var responses = List<N>()
  for channel in @channels { responses.push(channel.product(seen.density, none).area()) }
  responses
}

// Returns each channel's response to a surface under a light. Both have to cover the observer's
// range or be extended to it.
pub fn Observer.surface_response(
  self,
  surface: Surface<N>,
  light: Light<N>,
  extension: Extension? = none,
) -> List<N> fails Problem {
  claim (fails :uncovered(_, _))
    == (extension is none and not (@is_inside(light.range()) and @is_inside(surface.range())))

  @response(light.over(@span, extension).reflected_by(surface, extension))
}

// Whether a range has every wavelength that any channel has a sensitivity for.
spec fn Observer.is_inside(self, range: Range) -> Bool {
  every channel in @channels {
    range.low <= channel.range().low and channel.range().high <= range.high
  }
}
