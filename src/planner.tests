import random

const start = MonotonicTime.distant_past()
const policy = Policy { limit: 1, patience: 2m, long_call: 60s, short_call: 20s, retry: 5m }

test "the length of a call moves from the guess toward what's measured" {
  var planner = Planner(policy)
  expect planner.call_length(:long) == 60s
  for _ in 0..5 {
    planner.record_talk(:long, 20s)
    planner.record_wrap_up(6s)
    planner.record_wrap_up(10m)
  }

  expect planner.call_length(:long) == 40s + 3s
  expect planner.call_length(:short) == 20s + 3s
}

test "only volunteers on duty are counted on, each from when they should be free" {
  var callers = Callers(5), roster = Roster()
  [paused, ready, wrapping_up, talking] = List.filled_by(
    4,
    _ => roster.sign_in("ann") else panic("there's room"),
  ) else panic("there are four")
  _ = callers.ring(start)
  roster.set_status(paused, :paused)
  roster.set_status(ready, :ready(start))
  roster.set_status(wrapping_up, :wrapping_up(start))
  roster.set_status(talking, :talking(callers.answer(talking, :long, start)))

  planner = Planner(policy)
  expect planner.outlook(callers, roster, start + 20s).free_in == [0s, 0s, 40s]
  expect planner.outlook(callers, roster, start + 31s).free_in == [0s, 29s]
  expect planner.outlook(callers, roster, start + 1h).free_in == [0s, 15s]
}

test "the fewest reserves are summoned who keep to the limit" {
  var callers = Callers(50)
  for _ in 0..each(0, 1, 2, 7, 50) { _ = callers.ring(start) }
  planner = Planner(Policy { ..policy, limit: Losses.units(each(0, 100, 400)) })
  outlook = Outlook {
    ..planner.outlook(callers, Roster(), start),
    free_in: List.filled(each(0, 2), 30s),
  }

  available = each(0, 3, 100)
  useful = min(available, callers.waiting.size)
  var fewest = 0
  while fewest < useful and not planner.is_enough(outlook, fewest) { fewest += 1 }
  expect planner.reserves_needed(outlook, available, 0) == fewest
}

// Donors who hold for this many seconds, one after another, and then either hang up or are
// answered.
fn after_holds(holds: [(Int, Bool)]) -> Callers {
  var callers = Callers(50), roster = Roster()
  volunteer = roster.sign_in("ann") else panic("there's room")
  for (seconds, is_answered) in holds {
    id = callers.ring(start) else panic("there's room")
    end = start + seconds * 1s
    if is_answered { _ = callers.answer(volunteer, :long, end) }
    callers.leave(id, end)
  }

  callers
}

test "once fewer than five are left holding, what they go on to do changes no forecast" {
  var rng = random.new(u64(each(0..100)))
  common = List.filled_by(rng.below(12), _ => (rng.below(60), rng.below(2) == 0))
  longest = common.map(hold => hold.0).max() else 0
  few = each(1..=4)
  [one, other] = [100, 5000].map(most => {
    var callers = after_holds(
      common + List.filled_by(few, _ => (longest + 1 + rng.below(most), rng.below(2) == 0))
    )
    for _ in 0..6 { _ = callers.ring(start) }
    Outlook { ..Planner(policy).outlook(callers, Roster(), start), free_in: [10s] }.risks(1m)
  }) else panic("there are two")

  expect one == other
}
