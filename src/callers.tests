test "a full line turns a caller away, until someone leaves it" {
  var callers = Callers(1)
  expect callers.ring() == CallerId(1)
  expect callers.ring() is none

  callers.leave(CallerId(1))
  expect callers.ring() == CallerId(3)
  expect (callers.rung, callers.abandoned, callers.turned_away) == (3, 1, 1)
}

test "a caller can only abandon once" {
  var callers = Callers(1)
  _ = callers.ring()
  callers.leave(CallerId(1))
  callers.leave(CallerId(1))
  expect callers.abandoned == 1
}

test "the first to ring is answered first, and then finishes instead of abandoning" {
  var callers = Callers(2)
  _ = callers.ring()
  _ = callers.ring()
  expect callers.answer(VolunteerId(7)) == CallerId(1)

  callers.leave(CallerId(1))
  callers.leave(CallerId(1))
  expect (callers.waiting.size, callers.finished, callers.abandoned) == (1, 1, 0)
}
