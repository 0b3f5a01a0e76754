// Predicts which of the callers on hold will hang up before a volunteer gets to them.
import ./patience { Curve, everyone }

// A number of callers, to the hundredth.
pub type Losses = Decimal(2) where it >= 0

// All that a forecast goes by, apart from how long the coming calls will take.
pub data Outlook {
  curve: Curve,  // Only the seconds that enough holds have reached.
  mean_patience: Duration,  // This stands in for the curve where that runs out.
  holds: List<Duration>,  // How long each caller has held, from the front of the line to the back.
  free_in: List<Duration>,  // How long until each volunteer on duty can take a call.
}

// Time held for each hang-up, in the curve's seconds. The guess counts as one donor, so it fades as
// real ones ring.
pub fn mean_patience(curve: Curve, guess: Duration) -> Duration {
  var held = guess, hang_ups = 1
  for second, step in curve.steps {
    if second > 0 { held += step.at_risk * 1s }
    hang_ups += step.hung_up
  }

  held / hang_ups
}

// Returns each caller's chance of hanging up, if every call from now on takes `call_length`.
//
// It plays the line forward. Each caller gets the volunteer who is free first, and keeps them for
// only part of a call: the chance that they're still there. So hang-ups ahead shorten the wait.
pub fn Outlook.risks(self, call_length: Duration) -> List<F64> {
  var free_in = Heap.of(@free_in, (a, b) => a < b)
  var risks = List<F64>()
  for held in @holds {
    wait = free_in.pop((a, b) => a < b) else {
      risks.push(1.0)  // Nobody is on duty.
      continue
    }

    chance = @chance_of_holding(held, wait)
    busy_for = Duration.from_float_seconds(call_length.float_seconds() * chance)
      else panic("a chance is between 0 and 1")
    free_in.push(wait + busy_for, (a, b) => a < b)
    risks.push(1.0 - chance)
  }

  risks
}

// The expected number of hang-ups among callers who have these risks.
pub fn total(risks: [F64]) -> Losses {
  Losses.units((risks.sum() * 100.0).round().to_int() else panic("a risk is between 0 and 1"))
}

// The chance that a caller who has held this long will hold for `wait` more.
//
// The curve says nothing beyond its end. If it were taken to stay flat there, the night's first
// surge would seem harmless. So from there on, donors are taken to give up at the average rate.
fn Outlook.chance_of_holding(self, held: Duration, wait: Duration) -> F64 {
  end = @curve.steps.size * 1s

  // A hold that the curve doesn't count can outlast it, even where it ends at zero.
  var on_curve = 1.0
  if held < end {
    from = share_reaching(@curve, held)
    if from == 0 { panic("the curve only reaches zero at its end") }
    on_curve = F64(share_reaching(@curve, min(held + wait, end))) / F64(from)
  }

  beyond = max(held + wait, end) - max(held, end)
  if beyond == 0s { return on_curve }
  on_curve * (-beyond.float_seconds() / @mean_patience.float_seconds()).exp()
}

// The share of donors who would hold until this second begins.
fn share_reaching(curve: Curve, held: Duration) -> Int {
  if held < 1s { everyone } else { curve.steps[held.seconds() - 1].holding }
}
