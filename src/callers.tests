test "a full line turns a caller away, until someone leaves it" {
  var callers = Callers(1)
  expect callers.ring() == CallerId(1)
  expect callers.ring() is none

  callers.abandon(CallerId(1))
  expect callers.ring() == CallerId(3)
  expect (callers.rung, callers.abandoned, callers.turned_away) == (3, 1, 1)
}

test "a caller can only abandon once" {
  var callers = Callers(1)
  _ = callers.ring()
  callers.abandon(CallerId(1))
  callers.abandon(CallerId(1))
  expect callers.abandoned == 1
}
