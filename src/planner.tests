const start = MonotonicTime.distant_past()
const policy = Policy { limit: 1, patience: 2m, long_call: 60s, short_call: 20s }

test "the length of a call moves from the guess toward what's measured" {
  var planner = Planner(policy)
  expect planner.call_length(:long) == 60s
  for _ in 0..5 {
    planner.record_talk(:long, 20s)
    planner.record_wrap_up(6s)
    planner.record_wrap_up(10m)
  }

  expect planner.call_length(:long) == 40s + 3s
  expect planner.call_length(:short) == 20s + 3s
}

test "only volunteers on duty are counted on, each from when they should be free" {
  var callers = Callers(5), roster = Roster()
  [paused, ready, wrapping_up, talking] = List.filled_by(
    4,
    _ => roster.sign_in("ann") else panic("there's room"),
  ) else panic("there are four")
  _ = callers.ring(start)
  roster.set_status(paused, :paused)
  roster.set_status(ready, :ready(start))
  roster.set_status(wrapping_up, :wrapping_up(start))
  roster.set_status(talking, :talking(callers.answer(talking, :long, start)))

  planner = Planner(policy)
  expect planner.outlook(callers, roster, start + 20s).free_in == [0s, 0s, 40s]
  expect planner.outlook(callers, roster, start + 31s).free_in == [0s, 29s]
  expect planner.outlook(callers, roster, start + 1h).free_in == [0s, 15s]
}

test "the fewest reserves are summoned who keep to the limit" {
  var callers = Callers(50)
  for _ in 0..each(0, 1, 2, 7, 50) { _ = callers.ring(start) }
  planner = Planner(Policy { ..policy, limit: Losses.units(each(0, 100, 400)) })
  outlook = Outlook {
    ..planner.outlook(callers, Roster(), start),
    free_in: List.filled(each(0, 2), 30s),
  }

  available = each(0, 3, 100)
  useful = min(available, callers.waiting.size)
  var fewest = 0
  while fewest < useful and not planner.is_enough(outlook, fewest) { fewest += 1 }
  expect planner.reserves_needed(outlook, available, 0) == fewest
}
