// Donors who leave a number, and the volunteers who dial it.
import tasks
import server/scenarios { checkpoint, close, send_sigterm, wait, write_bytes }
import ../main { with_server }
import ./helpers {
  appeal_row, book, call_lengths, first_call_of, last_words, receive, send, send_at_once, sign_in,
  sign_in_producer, stand_by, start_call, status_of, surge,
}

with scenarios

// ## Booking

test "a booking closes the connection and frees the place, and the donor is still waiting" {
  with_server(["--max-waiting", "1"], () => {
    sign_in_producer()
    expect send("a", "call\n") == "holding 1\n"
    expect last_words("a", "ringback +15550100\nhangup\n") == "booked\n"
    expect send("b", "call\n") == "holding 1\n"
    expect appeal_row(0).contains(" calls=2 waiting=2 talking=0 finished=0 abandoned=0 ")
    expect [status_of("waiting"), status_of("booked")] == ["2", "1"]
  })
}

test "a booking ends a hold as an answer would, and adds nothing to predicted losses" {
  with_server(() => {
    sign_in_producer()
    donors = send_at_once("donor", 4, "call\n")
    wait(5s)
    _ = write_bytes(donors[0], "ringback 5550101\n", 0s)
    wait(5s)
    _ = write_bytes(donors[1], "hangup\n", 0s)
    _ = send(donors[2], "ringback 5550103\n")
    expect send("pat", "curve\n") == "second 10 at-risk=3 hung-up=1 holding=0.667\nend\n"
    expect appeal_row(0).contains(
      " calls=4 waiting=3 talking=0 finished=0 abandoned=1 turned-away=0 predicted=1.00 losses=2.00 booked=2 won-back=0 "
    )
  })
}

test "a booking is refused for the first reason that applies, and the hold or the call goes on" {
  is_being_dialed = each(false, true)
  with_server(() => {
    sign_in("ann")
    sign_in_producer()
    book("5550101")
    if is_being_dialed { expect first_call_of("bo") == "dial 1 5550101\n" }
    expect send("a", "call\n") == "holding 1\n"
    for rest in [
      "", " ", "  5550102", " +", " 555-0102", " 555010", " 555 0102", " 1234567890123456",
    ] {
      expect send("a", "ringback{rest}\n") == "error bad-number\n"
    }

    expect send("a", "ringback 5550101\nringback 5550101\r\n") == "error already-booked\n".repeat(2)
    expect send("ann", "ready\n") == "call 2 long\n"
    expect send("a", "ringback 555\nringback 5550101\nringback 5550102\nsay Hello\n")
      == "answered ann\nerror bad-number\nerror in-a-call\nerror in-a-call\n"
    expect receive("ann") == "heard Hello\n"
    for name in ["ann", "pat"] {
      expect send(name, "ringback\nringback 5550102\n") == "error bad-command\n".repeat(2)
    }

    book("+5550101")
    expect status_of("booked") == if is_being_dialed { "1" } else { "2" }
  })
}

test "of donors who book the same number at once, one is booked" {
  with_server(() => {
    donors = ["a", "b", "c"]
    for donor in donors { _ = send(donor, "call\n") }
    replies =
      simulate(only: [], () => tasks.map(donors, donor => send(donor, "ringback 5550101\n")))
    expect replies.sorted() == ["booked\n", "error already-booked\n", "error already-booked\n"]
  })
}

test "a donor who books just as they're answered gets one or the other" {
  with_server(() => {
    sign_in("ann")
    sign_in_producer()
    _ = send("a", "call\n")
    replies = simulate(
      only: [],
      () => tasks.all(() => send("ann", "ready\n"), () => send("a", "ringback 5550101\n")),
    )
    expect replies == ("dial 1 5550101\n", "booked\n")
      or replies.0 == "call 1 long\n"
        and replies.1.lines().sorted() == ["answered ann", "error in-a-call"]
    expect appeal_row(0).contains(" calls=1 waiting=0 talking=1 finished=0 abandoned=0 ")
  })
}

// ## Ringing back

test "a donor who books is dialed, and is won back when they're reached" {
  with_server(() => {
    sign_in_producer()
    book("+15550100")
    expect appeal_row(0)
      == "appeal 0 calls=1 waiting=1 talking=0 finished=0 abandoned=0 turned-away=0 predicted=0.00 losses=0.00 booked=1 won-back=0 name=Before the first appeal"
    expect first_call_of("ann") == "dial 1 +15550100\n"
    expect appeal_row(0).contains(" waiting=0 talking=1 ") and appeal_row(0).contains(" booked=0 ")
    expect send("pat", "ringbacks\n")
      == "ringback 1 appeal=0 missed=0 dialing=yes phone=+15550100\nend\n"

    wait(30s)
    expect send("ann", "hangup\n") == "ended\n"
    expect appeal_row(0).contains(" finished=1 ") and appeal_row(0).contains(" won-back=1 ")
    expect send("pat", "ringbacks\n") == "end\n"
    expect status_of("long-seconds") == "120"
  })
}

test "a donor who is missed three times has abandoned, in their own appeal and off the curve" {
  with_server(() => {
    sign_in_producer()
    book("5550101")
    expect send("pat", "appeal Ward\n") == "on-air 1\n"
    expect first_call_of("ann") == "dial 1 5550101\n"
    for missed in 1..=2 {
      expect send("ann", "no-answer\nready\n") == "ended\nready\n"
      expect send("pat", "ringbacks\n")
        == "ringback 1 appeal=0 missed={missed} dialing=no phone=5550101\nend\n"
      wait(299s)
      expect receive("ann") == ""
      wait(1500ms)
      expect receive("ann") == "dial 1 5550101\n"
    }

    expect send("ann", "no-answer\nready\n") == "ended\nready\n"
    expect appeal_row(0).contains(
      " waiting=0 talking=0 finished=0 abandoned=1 turned-away=0 predicted=0.00 losses=1.00 "
    )
    expect appeal_row(1).contains(" calls=0 ")
    expect send("pat", "curve\nringbacks\n") == "end\nend\n"
    wait(10m)
    expect send("ann", "pause\n") == "paused\n"
    book("5550101")
  })
}

test "a ring-back whose volunteer drops is no miss, and goes to another within a second of --retry" {
  (flag, retry) = each(("", 5m), ("1s", 1s), ("90s", 90s), ("1h", 1h))
  flags: List<Str> = if flag == "" { [] } else { ["--retry", flag] }
  with_server(flags, () => {
    sign_in_producer()
    book("5550101")
    expect [first_call_of("ann"), first_call_of("bo")] == ["dial 1 5550101\n", "ready\n"]
    wait(each(0..4) * 250ms)
    close("ann")
    due_at = Clock.monotonic() + retry
    wait(1ms)
    expect send("pat", "ringbacks\n")
      == "ringback 1 appeal=0 missed=0 dialing=no phone=5550101\nend\n"
    expect appeal_row(0).contains(" waiting=1 talking=0 finished=0 ")

    wait(due_at - 200ms - Clock.monotonic())
    expect receive("bo") == ""
    wait(900ms)
    expect receive("bo") == "dial 1 5550101\n"
  })
}

// Everything that's sent to those who aren't to dial this number, from its booking to its end.
fn seen_around_booking(number: Str) -> List<Text> {
  var seen = List<Text>()
  with_server(() => {
    since = checkpoint()
    sign_in_producer()
    sign_in("bo")
    stand_by("cy")
    start_call("bo", "b")
    book(number)
    expect first_call_of("ann") == "dial 2 {number}\n"
    _ = send("c", "call\n")
    for name in ["b", "bo", "c", "cy"] { seen.push(send(name, "ringbacks\nno-answer\n")) }
    _ = send("ann", "say {number}\nringback {number}\n")
    close("ann")
    wait(10m)
    for name in ["b", "bo", "c", "cy"] { seen.push(receive(name)) }
    seen.push(send("pat", "status\nreport\ncurve\n"))
    send_sigterm()
    expect not since.was_logged(number) and not since.output().contains(number)
  })

  seen
}

test "a booked number isn't logged, or shown to anyone but its volunteer and producers" {
  expect seen_around_booking("5550101") == seen_around_booking("+442079460000")
}

test "donors on hold come first, and then bookings in the order that their donors rang" {
  with_server(() => {
    surge(3)
    expect last_words("caller-1", "ringback 5550102\n") == "booked\n"
    expect last_words("caller-0", "ringback 5550101\n") == "booked\n"
    expect ["ann", "bo", "cy"].map(name => first_call_of(name))
      == ["call 3 long\n", "dial 1 5550101\n", "dial 2 5550102\n"]
  })
}

test "a donor whose number is on the list may ring again, and is both answered and dialed" {
  with_server(() => {
    sign_in("ann")
    sign_in_producer()
    book("5550101")
    expect send("b", "call\nringback 5550101\n") == "holding 1\nerror already-booked\n"
    expect send("ann", "ready\nhangup\n".repeat(2)) == "call 2 long\nended\ndial 1 5550101\nended\n"
    expect appeal_row(0).contains(" calls=2 waiting=0 talking=0 finished=2 abandoned=0 ")
    expect appeal_row(0).contains(" booked=0 won-back=1 ")
  })
}

test "a booking summons no reserve, and isn't given to one who is ready" {
  with_server(["--max-waiting", "1"], () => {
    sign_in_producer()
    book("5550101")
    stand_by("bo")
    wait(10s)
    expect receive("bo") == ""
    expect ["waiting", "script", "long-losses", "booked"].map(field => status_of(field))
      == ["1", "long", "0.00", "1"]
    expect send("bo", "ready\n") == "ready\n"
    wait(2s)
    expect send("b", "call\n") == "answered bo\n"
    expect receive("bo") == "call 2 long\n"
    expect send("c", "call\n") == "holding 1\n"
  })
}

test "a volunteer who is dialing is on duty, as if in a long call" {
  with_server(() => {
    sign_in_producer()
    book("5550101")
    expect first_call_of("ann") == "dial 1 5550101\n"
    expect send("ann", "say hello\nready\npause\nreserve\n")
      == "error not-delivered\n" + "error in-a-call\n".repeat(3)
    wait(60s)
    expect send("b", "call\n") == "holding 1\n"
    expect send("pat", "status\n").starts_with("line waiting=1 talking=1 on-duty=1 ")
    expect [status_of("long-losses"), status_of("booked")] == ["0.39", "0"]
  })
}

test "only a volunteer who is dialing may send no-answer, and no volunteer may ask for the list" {
  with_server(() => {
    sign_in_producer()
    book("5550101")
    expect first_call_of("ann") == "dial 1 5550101\n"
    wait(60s)
    expect send("b", "call\n") == "holding 1\n"
    for name in ["b", "pat"] { expect send(name, "no-answer\n") == "error bad-command\n" }
    expect send("ann", "hangup\nready\n") == "ended\ncall 2 long\n"
    expect send("ann", "no-answer\nringbacks\n") == "error not-dialing\nerror bad-command\n"
    expect send("b", "say Hello\n") == "answered ann\n"
    expect receive("ann") == "heard Hello\n"
  })
}

test "a ring-back counts toward neither script's length, but the gap after it is learned" {
  with_server(() => {
    sign_in_producer()
    book("5550101")
    _ = first_call_of("ann")
    wait(10m)
    expect send("ann", each("hangup\n", "no-answer\n")) == "ended\n"
    expect call_lengths() == "120 45"
    wait(12s)
    expect send("ann", "ready\n") == "ready\n"
    expect call_lengths() == "122 47"
  })
}

test "volunteers who ask at once don't get the same booking" {
  with_server(() => {
    names = ["ann", "bo", "cy"]
    for name in names { sign_in(name) }
    for number in ["5550101", "5550102"] { book(number) }
    replies = simulate(only: [], () => tasks.map(names, name => send(name, "ready\n")))
    expect replies.sorted() == ["dial 1 5550101\n", "dial 2 5550102\n", "ready\n"]
  })
}
