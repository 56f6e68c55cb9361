// What the programs that time a spectrometer's lamps share.

import spectra { Bins, Problem }

const time_limit = 10s

pub type Miss = wrong_answer | too_slow

// Returns 4,096 bins that all differ in width.
pub fn pixels() -> Bins fails Problem {
  Bins(List.filled_by(4097, i => 379.123 + 0.11 * F64(i) - F64(i * i) / 700_000))
}

pub fn check_in_time(name: Str, expected: Str, call: fn() -> Text fails Problem) {
  start = Clock.monotonic()
  answer = call()
  time = Clock.monotonic() - start
  Console.print("{name}: {answer} in {time}")
  if answer != expected { fail Miss.wrong_answer }
  if time > time_limit { fail Miss.too_slow }
}
