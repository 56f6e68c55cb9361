// Eyes and cameras, which reduce a whole curve to one number for each channel.

part difference, drift

import ./bins { Range }
import ./curve { Curve, Extension, exactly, is_magnitude }
import ./light { Light }
import ./problem { Problem }
import ./sample { Sample, is_amount, magnitude, order_carries, rounded }
import ./surface { Surface }
import ./underflow { Integrand, Unrounded, may_have_underflowed }

// The range spans all of the channels, and each is blind outside its own curve. A sensitivity may
// be negative, as some color-matching functions are.
pub type Observer<N: Sample = F64> { pub readonly channels: List<Curve<N>>, span: Range }
  claim every channel in @channels { @span.covers(channel.range()) }
  claim any channel in @channels { channel.range().low == @span.low }
  claim any channel in @channels { channel.range().high == @span.high }

pub Observer is Equal

// Takes a sensitivity curve for each channel. They needn't share their bins or their range.
pub fn Observer.new(take channels: List<Curve<N>>) -> Observer<N> fails Problem {
  claim fails == channels.is_empty()
  claim if succeeds { identical(result.channels, channels) }

  if channels.is_empty() { fail :no_channels }

  var span = channels[0].range()
  for channel in channels { span = span.spanning(channel.range()) }
  Observer { channels, span }
}

pub fn Observer.range(self) -> Range { @span }

// Returns each channel's response to a light, which is the area under its sensitivity times the
// light's density. The light has to cover the observer's range or be extended to it.
pub fn Observer.response(self, light: Light<N>, extension: Extension? = none) -> List<N>
    fails Problem {
  claim (fails :uncovered(_, _)) == (extension is none and not @is_inside(light.range()))
  claim if fails {
    fails :uncovered(_, _) or (fails :overflow and not N.is_exact())
  }

  claim if succeeds { @responds_with(result, light.density, extension) }

  seen = light.over(@span, extension)
  var responses = List<N>()
  for i, channel in @channels {
    // Each channel so far has its response.
    invariant responses.size == i and every k in 0..i {
      is_response(responses[k], @channels[k], light.density, extension)
    }

    weighted = channel.product(seen.density, none)
    response = weighted.area()
    proof is_area_of(response, weighted, channel, light.density, extension)
    responses.push(response)
  }

  responses
}

// Returns each channel's response to a surface under a light. Both have to cover the observer's
// range or be extended to it.
pub fn Observer.surface_response(
  self,
  surface: Surface<N>,
  light: Light<N>,
  extension: Extension? = none,
) -> List<N> fails Problem {
  claim (fails :uncovered(_, _))
    == (extension is none and not (@is_inside(light.range()) and @is_inside(surface.range())))
  claim if fails {
    fails :uncovered(_, _) or (fails :overflow and not N.is_exact())
  }

  claim if succeeds {
    any reflected: Curve<N> {
      @responds_with(result, reflected, none)
        and reflected.range() == @span
        and every wavelength: F64 {
          if @span.low <= wavelength < @span.high {
            (falling, share) = (
              light.density.level(wavelength, extension),
              surface.reflectance.level(wavelength, extension),
            )
            identical(reflected.level(wavelength, none), falling.mul(share))
          }
        }
    }
  }

  @response(light.over(@span, extension).reflected_by(surface, extension))
}

// Whether a range has every wavelength that any channel has a sensitivity for.
internal spec fn Observer.is_inside(self, range: Range) -> Bool {
  every channel in @channels {
    range.low <= channel.range().low and channel.range().high <= range.high
  }
}

spec fn Observer.responds_with(
  self,
  responses: [N],
  density: Curve<N>,
  extension: Extension?,
) -> Bool {
  responses.size == @channels.size
    and every i, channel in @channels { is_response(responses[i], channel, density, extension) }
}

// Whether a response is the area under the channel's sensitivity times the light's density.
spec fn is_response<N: Sample>(
  response: N,
  channel: Curve<N>,
  density: Curve<N>,
  extension: Extension?,
) -> Bool {
  opaque
  any weighted: Curve<N> {
    weighted.is_product(channel, density, extension) and weighted.has_area(response)
  }
}

// Names the curve that `is_response` asks for.
proof fn is_area_of<N: Sample>(
  response: N,
  weighted: Curve<N>,
  channel: Curve<N>,
  density: Curve<N>,
  extension: Extension?,
) {
  require weighted.is_product(channel, density, extension), weighted.has_area(response)

  claim is_response(response, channel, density, extension)
}
