import ./bins { Bins }
import ./curve { Curve }
import ./pigment { Pigment }

fn spanning(low: F64, high: F64) -> Curve { Curve.flat(Range(low, high), 0.5) }

test "a refusal says which range was needed, and which the curve has" {
  expect spanning(400, 600).over(Range(380, 700)) fails problem
    and "{problem}"
      == "a curve from 400 to 600 nm doesn't cover 380 to 700 nm: say how to extend it"

  misfit = "bins from 380 to 700 nm don't fit a curve from 400 to 600 nm: crop or extend it first"
  expect spanning(400, 600).rebinned(Bins([380, 700])) fails problem and "{problem}" == misfit
  expect Pigment(spanning(400, 600), spanning(380, 700)) fails problem and "{problem}" == misfit
}

test "a refusal says how many values were needed" {
  expect Curve(Bins([400, 700]), [1.0, 2.0]) fails problem
    and "{problem}" == "the bins need 1 value, not 2"
}
