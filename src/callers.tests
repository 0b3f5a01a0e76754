const start = MonotonicTime.distant_past()
const one_on_hold = Present { waiting: 1, talking: 0, booked: 0 }

test "a full line turns a caller away, until someone leaves it" {
  var callers = Callers(1)
  expect callers.ring(start) == CallerId(1)
  expect callers.ring(start) is none

  callers.leave(CallerId(1), start)
  expect callers.ring(start) == CallerId(3)
  expect callers.counts(0)
    == Counts { present: one_on_hold, finished: 0, abandoned: 1, turned_away: 1 }
}

test "a caller can only abandon once" {
  var callers = Callers(1)
  _ = callers.ring(start)
  callers.leave(CallerId(1), start)
  callers.leave(CallerId(1), start)
  expect callers.counts(0).abandoned == 1
}

test "the first to ring is answered first, and then finishes instead of abandoning" {
  var callers = Callers(2)
  _ = callers.ring(start)
  _ = callers.ring(start)
  expect callers.answer(VolunteerId(7), :long, start) == CallerId(1)

  callers.leave(CallerId(1), start)
  callers.leave(CallerId(1), start)
  expect callers.counts(0)
    == Counts { present: one_on_hold, finished: 1, abandoned: 0, turned_away: 0 }
}

test "there's room for a thousand appeals" {
  var callers = Callers(1)
  for number in 1..=1000 { expect callers.start_appeal("again") == number }
  expect callers.start_appeal("one more") is none
}
