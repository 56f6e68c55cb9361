// Times changing a glass's thickness. Each limit is a multiple of another call's time, so that it
// doesn't depend on how fast the machine is.

import spectra { Bins, Curve, Filter, Problem }
import extra/timing
import ./spectrometer { Miss }

// The timer hides these from the compiler, as if they'd been read from input.
data Job { glass: Filter, ratio: F64, reflection_factor: F64 }

fn Job.run(self) -> Filter { @glass.at_thickness(@ratio, @reflection_factor) }

fn main() {
  for count in [401, 4096] {
    values = List.filled_by(count, i => 0.1 + F64(i % 17) / 20)
    glass = Filter(Curve(Bins.even(380, 780, count), values))
    check_no_power_is_wasted(glass)

    job = Job { glass, ratio: 1, reflection_factor: 0.92 }
    if job.run() != glass { fail Miss.wrong_answer }
    check_against_ratio(job, 0, limit: 2)
    check_against_ratio(job, 2.5, limit: 1.0 / 3)
  }
}

// No thickness costs much more than one power for each bin. With a reflection factor, a ratio of 0
// or 1 needs no power, so it costs little more than a copy.
fn check_no_power_is_wasted(glass: Filter) {
  for reflection_factor in [0.92, 0.999, 1] {
    for ratio in [0, 0.5, 1, 2, 2.5, 10] {
      job = Job { glass: copy glass, ratio, reflection_factor }
      if reflection_factor < 1 and (ratio == 0 or ratio == 1) {
        check_against_formula(job, "a copy", share => share)
      } else {
        check_against_formula(job, "one power", share => 0.92 * (share / 0.92).pow(2.5))
      }
    }
  }
}

// Compares the job with a caller who applies a formula to each bin by hand.
fn check_against_formula(job: Job, name: Str, formula: pure fn(F64) -> F64) {
  check_against(job, name, job, same => {
    curve = same.glass.transmittance
    Filter(Curve(curve.bins, curve.values.map(formula)))
  }, limit: 2)
}

fn check_against_ratio(job: Job, ratio: F64, limit: F64) {
  check_against(job, "a ratio of {ratio}", Job { ..job, ratio }, other => other.run(), limit)
}

// Fails if the job takes over `limit` times as long as `call` does on the other job. The best of
// many rounds is little affected by whatever else the machine is doing.
fn check_against(
  job: Job,
  name: Str,
  other: Job,
  call: fn(Job) -> Filter fails Problem,
  limit: F64,
) {
  (jobs, others) = (timing.inputs([job]), timing.inputs([other]))
  report = timing.run(timing.Options { time_per_case: 50ms }, (edit bench) => {
    bench.time("job", jobs, each => each.run())
    bench.time(name, others, call)
  })

  multiple = report.cases[0].best() / report.cases[1].best()
  count = job.glass.transmittance.values.size
  Console.print(
    "{count} bins, factor {job.reflection_factor}, ratio {job.ratio}: "
      + "{multiple.to_fixed(2)} times as long as {name}"
  )
  if multiple > limit { fail Miss.too_slow }
}
