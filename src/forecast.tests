import random
import ./patience { Patience }

fn outlook_of(patience: Patience, holds: [Duration], free_in: [Duration]) -> Outlook {
  curve = patience.curve(holds).up_to_quorum()
  Outlook { mean_patience: mean_patience(curve, 2m), curve, holds, free_in }
}

// So many that those in line hardly move the curve. A quarter each give up at 10, 20, 30 and 40 s.
fn quarters() -> Patience {
  var patience = Patience()
  for n in 0..40_000 { patience.record_hang_up((n % 4 + 1) * 10s) }
  patience
}

fn shown(risks: [F64]) -> Text { risks.map(risk => risk.to_fixed(2)).join(" ") }

test "a caller's risk allows for how long they've held already" {
  patience = quarters()
  expect shown(outlook_of(patience, [0s], [15s]).risks(1m)) == "0.25"
  expect shown(outlook_of(patience, [22s], [15s]).risks(1m)) == "0.50"
}

test "each caller waits for those ahead, less the chance that they hang up" {
  // The waits are 0, 12, 12 + 9 and 21 + 6 seconds.
  risks = outlook_of(quarters(), [0s; 4], [0s]).risks(12s)
  expect shown(risks) == "0.00 0.25 0.50 0.50"
  expect total(risks) == 1.25
}

test "with nobody on duty, everyone is lost" {
  expect total(outlook_of(Patience(), [5s, 0s], []).risks(1m)) == 2
}

test "before anyone has hung up, the guess stands in" {
  // A wait of one mean patience loses 1 - 1/e.
  expect shown(outlook_of(Patience(), [0s], [120s]).risks(1m)) == "0.63"
}

test "the guess fades as donors are seen to hold" {
  var patience = Patience()
  for _ in 0..10 { patience.record_censored(30s) }
  for _ in 0..4 { patience.record_hang_up(20s) }
  expect mean_patience(patience.curve([]), 2m) == (120s + 300s + 80s) / 5
}

test "a later second comes into use as soon as a fifth hold has reached it" {
  var patience = Patience()
  for _ in 0..4 { patience.record_hang_up(30s) }
  (held, seconds, mean) = each((29s, 30, 120s + 5 * 29s), (30s, 31, (120s + 5 * 30s) / 5))
  outlook = outlook_of(patience, [held], [])
  expect outlook.curve.steps.size == seconds and outlook.mean_patience == mean
}

test "a caller who has held for days has the same risk as any past the curve" {
  var patience = Patience()
  for _ in 0..each(0, 4) { patience.record_censored(2h) }
  outlook = Outlook { ..outlook_of(patience, [100h], [1m]), mean_patience: 1m }
  expect shown(outlook.risks(1m)) == "0.63"
}

test "a hold that outlasts a curve which ends at zero goes by the average rate" {
  var patience = Patience()
  for _ in 0..5 { patience.record_hang_up(10s) }
  (held, risk) = each((0s, "1.00"), (10_999ms, "1.00"), (11s, "0.63"), (2h, "0.63"))
  outlook = Outlook { ..outlook_of(patience, [], [1m]), holds: [held], mean_patience: 1m }
  expect shown(outlook.risks(1m)) == risk
}

type Seconds = Int where 0 <= it <= 90

test "risks are chances, and nobody who gets a free volunteer is at risk" (
  hung_up: List<Seconds>,
  holds: List<Seconds>,
  free_in: List<Seconds>,
  call_length: Seconds,
) {
  var patience = Patience()
  for seconds in hung_up { patience.record_hang_up(seconds * 1s) }
  risks =
    outlook_of(patience, holds.map(n => n * 1s), free_in.map(n => n * 1s)).risks(call_length * 1s)
  expect risks.size == holds.size and risks.all(risk => 0.0 <= risk <= 1.0)
  expect risks.first_items(free_in.count(n => n == 0)).all(risk => risk == 0.0)
}

test "risks are chances for holds that the curve doesn't count" (
  hung_up: List<Seconds>,
  holds: List<Seconds>,
  wait: Seconds,
) {
  var patience = Patience()
  for seconds in hung_up {
    for _ in 0..5 { patience.record_hang_up(seconds * 1s) }
  }

  outlook = Outlook { ..outlook_of(patience, [], [wait * 1s]), holds: holds.map(n => n * 1s) }
  expect outlook.risks(1m).all(risk => 0.0 <= risk <= 1.0)
}

// The forecast as README.md and NOTES.md word it, straight from the holds and all in seconds.
fn plain_risks(
  hung_up: [Int],
  others: [Int],
  holds: [Int],
  free_in: [Int],
  length: Int,
) -> List<F64> {
  all = hung_up + others + holds
  last = all.sorted().reversed().get(4) else -1  // The last second that five have reached.
  end = F64(last + 1)
  time_held = all.sum(seconds => min(seconds, max(last, 0)))
  rate = F64(hung_up.count(seconds => seconds <= last) + 1) / F64(120 + time_held)
  var free_at = free_in.map(seconds => F64(seconds)), risks = List<F64>()
  for held in holds {
    free_at.sort_by(time => time)
    var chance = 0.0
    if not free_at.is_empty() {
      turn = F64(held) + free_at[0]
      chance = (-rate * max(turn - max(end, F64(held)), 0.0)).exp()
      for second in held..min(turn, end).to_int_clamped(0, 3600) {
        chance *= 1.0 - F64(hung_up.count(n => n == second)) / F64(all.count(n => n >= second))
      }

      free_at[0] += F64(length) * chance
    }

    risks.push(1.0 - chance)
  }

  risks
}

// The calls are a prime number of seconds long, so that a turn can't come within a rounding error
// of a second's end, where the curve jumps.
test "agrees with a plain version" {
  var rng = random.new(u64(each(0..200))), patience = Patience()
  [hung_up, answered, holds, free_in] = [12, 12, 8, 4].map(
    most => List.filled_by(rng.below(most), _ => rng.below(90))
  ) else panic("there are four")
  for seconds in hung_up { patience.record_hang_up(seconds * 1s) }
  for seconds in answered { patience.record_censored(seconds * 1s) }

  risks = outlook_of(patience, holds.map(n => n * 1s), free_in.map(n => n * 1s)).risks(23s)
  plain = plain_risks(hung_up, answered, holds, free_in, 23)
  expect risks.size == plain.size
  for place, risk in risks { expect (risk - plain[place]).abs() < 1e-6 }
}

test total {
  []             => 0
  [0.004]        => 0
  [0.004, 0.002] => 0.01
  [1.0, 0.994]   => 1.99
}

// Plays the line out with real donors, each of whom has a patience of their own.
fn play_out(edit rng: random.Rng, holds: [Duration], free_in: [Duration], length: Duration) -> Int {
  var free_at = copy free_in, lost = 0
  for held in holds {
    patience = held + rng.below((3m - held).ms()) * 1ms
    free_at.sort()
    if held + free_at[0] > patience { lost += 1 } else { free_at[0] += length }
  }

  lost
}

test "the forecast is close to what happens, when patience is spread evenly over three minutes" {
  var rng = random.new(1), patience = Patience()
  for n in 0..18_000 { patience.record_hang_up(n * 10ms) }
  callers = each(5, 20, 80)
  length = each(20s, 60s)
  holds = List.filled_by(callers, place => (callers - place) * 500ms)
  free_in = List.filled_by(each(1, 4, 12), n => (n + 1) * 4s)

  predicted = outlook_of(patience, holds, free_in).risks(length).sum()
  actual = F64((List.filled_by(400, _ => play_out(edit rng, holds, free_in, length))).sum()) / 400.0
  expect (predicted - actual).abs() <= 0.25 + actual * 0.1
}
