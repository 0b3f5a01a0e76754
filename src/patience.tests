fn patience_of(hung_up: [Int], answered: [Int]) -> Patience {
  var patience = Patience()
  for seconds in hung_up { patience.record_hang_up(seconds * 1s) }
  for seconds in answered { patience.record_censored(seconds * 1s) }
  patience
}

fn Curve.share_after(self, second: Int) -> F64 { F64(@steps[second].holding) / F64(everyone) }

// The treated group of Freireich's 6-MP trial (1963), which most textbooks work through.
test "matches the published estimates for a textbook sample" {
  curve = patience_of(
    [6, 6, 6, 7, 10, 13, 16, 22, 23],
    [6, 9, 10, 11, 17, 19, 20, 25, 32, 32, 34, 35],
  ).curve([])
  times = [5, 6, 7, 10, 13, 16, 22, 23, 35]
  expect times.map(time => curve.steps[time].at_risk) == [21, 21, 17, 15, 12, 11, 7, 6, 1]
  expect times.map(time => curve.share_after(time).to_fixed(3)).join(" ")
    == "1.000 0.857 0.807 0.753 0.690 0.627 0.538 0.448 0.448"
}

test "answers alone never lower the curve" {
  expect patience_of([], [0, 3, 3, 40]).curve([]).steps.all(step => step.holding == everyone)
}

test "those who are still holding count as at risk" {
  patience = patience_of([5], [])
  expect patience.curve([]).share_after(5) == 0.0
  expect patience.curve([4s, 5s, 9s, 9s]).share_after(5) == 0.75
}

test "a hold of over an hour is at risk for the whole curve" {
  curve = patience_of([3599, 3600, 1_000_000], []).curve([100h])
  expect curve.steps.size == 3600 and curve.share_after(3599) == 0.75
}

type Short = Int where 0 <= it <= 12

test "agrees with the product formula" (
  hung_up: List<Short>,
  answered: List<Short>,
  holding: List<Short>,
) {
  curve =
    patience_of(hung_up.map(n => n), answered.map(n => n)).curve(holding.map(n => n * 1s + 999ms))
  everybody = hung_up + answered + holding
  expect curve.steps.size == (everybody.max() else -1) + 1

  var share = 1.0
  for time in 0..curve.steps.size {
    share *= 1.0 - F64(hung_up.count(n => n == time)) / F64(everybody.count(n => n >= time))
    expect (curve.share_after(time) - share).abs() < 2e-8
  }
}
