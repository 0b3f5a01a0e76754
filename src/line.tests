// Plays out a whole evening, second by second, to see that the line does what it's for.
import random
import ./forecast { Losses }
import ./patience

const start = MonotonicTime.distant_past()
const appeal_seconds = 900
const donors_per_appeal = 90

// Donors' patience is spread evenly between these, which is nothing like the line's first guess.
const least_patience = 20s
const most_patience = 200s

// What's yet to happen outside the server, and when.
type Event = gives_up(CallerId) | ends_call(VolunteerId) | asks_for_call(VolunteerId)
data Evening { line: Line, rng: random.Rng, agenda: List<(MonotonicTime, Event)> = [] }

fn Evening.plan(edit self, now: MonotonicTime, least: Duration, most: Duration, event: Event) {
  @agenda.push((now + least + @rng.below((most - least).ms()) * 1ms, event))
}

fn Evening.react(edit self, mail: [Mail], now: MonotonicTime) {
  for Mail { to, notice } in mail {
    match (to, notice) {
      (:caller(id), :holding(_)) => @plan(now, least_patience, most_patience, :gives_up(id))
      (:volunteer(id), :call(_, :long)) => @plan(now, 60s, 120s, :ends_call(id))
      (:volunteer(id), :call(_, :short)) => @plan(now, 20s, 40s, :ends_call(id))
      (:volunteer(id), :ended) => @plan(now, 1s, 5s, :asks_for_call(id))
      (:volunteer(id), :summoned) => @plan(now, 5s, 25s, :asks_for_call(id))
      else => {}
    }
  }
}

fn Evening.play_second(edit self, second: Int) {
  now = start + second * 1s
  var mail = List<Mail>()
  due = @agenda.filter(((time, _)) => time <= now)
  @agenda.retain(((time, _)) => time > now)
  for (_, event) in due {
    match event {
      :gives_up(id) => if not @line.callers.talking.has(id) {
        @line.disconnect(:caller(id), now, edit mail)
      }
      :ends_call(id) => @line.hang_up(:volunteer(id), now, edit mail)
      :asks_for_call(id) => @line.set_availability(id, :ready, now, edit mail)
    }
  }

  // An appeal brings one donor a second.
  if second % appeal_seconds == 0 { _ = @line.start_appeal("Give now") }
  if second % appeal_seconds < donors_per_appeal { _ = @line.ring(now, edit mail) }
  @line.review_reserves(now, edit mail)
  @react(mail, now)
}

// Four appeals, with ten volunteers.
fn evening(limit: Losses, reserves: Int) -> Line {
  policy = Policy { limit, patience: 10m, long_call: 2m, short_call: 45s, retry: 5m }
  var played = Evening { line: Line(1000, policy), rng: random.new(1) }, mail = List<Mail>()
  for n in 0..10 + reserves {
    id = played.line.sign_in("ann", edit mail) else panic("there's room")
    played.line.set_availability(id, if n < 10 { :ready } else { :reserve }, start, edit mail)
  }

  for second in 0..4 * appeal_seconds { played.play_second(second) }
  played.line
}

fn Line.lost(self) -> Int { @callers.appeals.sum(appeal => appeal.abandoned) }

test "the short script saves donors, and reserves save more" {
  always_long = evening(1000, 0).lost()
  with_short = evening(1, 0).lost()
  with_reserves = evening(1, 20).lost()
  expect with_short < always_long * 3 / 4
  expect with_reserves < with_short / 2
}

test "the curve finds donors' true patience, though many were answered first" {
  curve = evening(1, 0).callers.patience.curve([])
  for second in [10, 40, 70, 100] {
    truth = min((most_patience - (second + 1) * 1s).float_seconds() / 180.0, 1.0)
    estimate = F64(curve.steps[second].holding) / F64(patience.everyone)
    expect (estimate - truth).abs() < 0.07
  }
}
