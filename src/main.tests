// These tests run the real main on a simulated network and clock, so a wait takes no time and a
// race can be repeated.
import sim
import tasks
import server/scenarios { checkpoint, close, send_sigterm, wait, write_bytes }
import ./scenes/helpers {
  appeal_row, book, call_lengths, first_call_of, last_words, receive, send, send_at_once, sign_in,
  sign_in_producer, stand_by, start_call, status_of, surge, token,
}

with scenarios

pub fn with_server(flags: [Str] = [], scenario: fn()) { with_program(main, flags, scenario) }

// A scene's machine has room for about 50,000 connections, so this is how to test a small one.
pub fn with_listener(listening: listener.Options, flags: [Str], scenario: fn()) {
  with_program(() => serve_as_main(listening), flags, scenario)
}

fn serve_as_main(listening: listener.Options) -> u8 {
  serve(listening) catch e { panic("the server didn't start: {e}") }
  0
}

fn with_program(program: concurrent fn() -> u8, flags: [Str], scenario: fn()) {
  volunteers = "VOLUNTEER_TOKENS=ann:{token("ann")},bo:{token("bo")},cy:{token("cy")}"
  producers = "PRODUCER_TOKENS=pat:{token("pat")}"
  var settings: List<Str> = [volunteers, producers, "--listen", "127.0.0.1:8090"]
  settings.extend(flags)
  scenarios.run(program, settings: settings, scenario)
}

// ## Booking a ring-back

test "a booking closes the connection and frees the place, and the donor is still waiting" {
  with_server(["--max-waiting", "1"], () => {
    sign_in_producer()
    expect send("a", "call\n") == "holding 1\n"
    expect last_words("a", "ringback +15550100\nhangup\n") == "booked\n"
    expect send("b", "call\n") == "holding 1\n"
    expect appeal_row(0).contains(" calls=2 waiting=2 talking=0 finished=0 abandoned=0 ")
    expect [status_of("waiting"), status_of("booked")] == ["2", "1"]
  })
}

test "a booking ends a hold as an answer would, and adds nothing to predicted losses" {
  with_server(() => {
    sign_in_producer()
    donors = send_at_once("donor", 4, "call\n")
    wait(5s)
    _ = write_bytes(donors[0], "ringback 5550101\n", 0s)
    wait(5s)
    _ = write_bytes(donors[1], "hangup\n", 0s)
    _ = send(donors[2], "ringback 5550103\n")
    expect send("pat", "curve\n") == "second 10 at-risk=3 hung-up=1 holding=0.667\nend\n"
    expect appeal_row(0).contains(
      " calls=4 waiting=3 talking=0 finished=0 abandoned=1 turned-away=0 predicted=1.00 losses=2.00 booked=2 won-back=0 "
    )
  })
}

test "a booking is refused for the first reason that applies, and the hold or the call goes on" {
  with_server(() => {
    sign_in("ann")
    sign_in_producer()
    book("5550101")
    expect send("a", "call\n") == "holding 1\n"
    for line in ["ringback", "ringback ", "ringback  5550102", "ringback +", "ringback 555-0102"] {
      expect send("a", "{line}\n") == "error bad-number\n"
    }

    expect send("a", "ringback 5550101\r\n") == "error already-booked\n"
    expect send("ann", "ready\n") == "call 2 long\n"
    expect send("a", "ringback 555\nringback 5550101\nsay Hello\n")
      == "answered ann\nerror bad-number\nerror in-a-call\n"
    expect receive("ann") == "heard Hello\n"
    for name in ["ann", "pat"] {
      expect send(name, "ringback\nringback 5550102\n") == "error bad-command\n".repeat(2)
    }

    book("+5550101")
    expect status_of("booked") == "2"
  })
}

test "of donors who book the same number at once, one is booked" {
  with_server(() => {
    donors = ["a", "b", "c"]
    for donor in donors { _ = send(donor, "call\n") }
    replies =
      simulate(only: [], () => tasks.map(donors, donor => send(donor, "ringback 5550101\n")))
    expect replies.sorted() == ["booked\n", "error already-booked\n", "error already-booked\n"]
  })
}

// ## Ringing back

test "a donor who books is dialed, and is won back when they're reached" {
  with_server(() => {
    sign_in_producer()
    book("+15550100")
    expect appeal_row(0)
      == "appeal 0 calls=1 waiting=1 talking=0 finished=0 abandoned=0 turned-away=0 predicted=0.00 losses=0.00 booked=1 won-back=0 name=Before the first appeal"
    expect first_call_of("ann") == "dial 1 +15550100\n"
    expect appeal_row(0).contains(" waiting=0 talking=1 ") and appeal_row(0).contains(" booked=0 ")
    expect send("pat", "ringbacks\n")
      == "ringback 1 appeal=0 missed=0 dialing=yes phone=+15550100\nend\n"

    wait(30s)
    expect send("ann", "hangup\n") == "ended\n"
    expect appeal_row(0).contains(" finished=1 ") and appeal_row(0).contains(" won-back=1 ")
    expect send("pat", "ringbacks\n") == "end\n"
    expect status_of("long-seconds") == "120"
  })
}

test "a donor who is missed three times has abandoned, in their own appeal and off the curve" {
  with_server(() => {
    sign_in_producer()
    book("5550101")
    expect send("pat", "appeal Ward\n") == "on-air 1\n"
    expect first_call_of("ann") == "dial 1 5550101\n"
    for missed in 1..=2 {
      expect send("ann", "no-answer\nready\n") == "ended\nready\n"
      expect send("pat", "ringbacks\n")
        == "ringback 1 appeal=0 missed={missed} dialing=no phone=5550101\nend\n"
      wait(299s)
      expect receive("ann") == ""
      wait(1500ms)
      expect receive("ann") == "dial 1 5550101\n"
    }

    expect send("ann", "no-answer\nready\n") == "ended\nready\n"
    expect appeal_row(0).contains(
      " waiting=0 talking=0 finished=0 abandoned=1 turned-away=0 predicted=0.00 losses=1.00 "
    )
    expect appeal_row(1).contains(" calls=0 ")
    expect send("pat", "curve\nringbacks\n") == "end\nend\n"
    wait(10m)
    expect send("ann", "pause\n") == "paused\n"
    book("5550101")
  })
}

test "a ring-back whose volunteer drops is no miss, and goes to another after five minutes" {
  with_server(() => {
    sign_in_producer()
    book("5550101")
    expect [first_call_of("ann"), first_call_of("bo")] == ["dial 1 5550101\n", "ready\n"]
    close("ann")
    wait(1ms)
    expect send("pat", "ringbacks\n")
      == "ringback 1 appeal=0 missed=0 dialing=no phone=5550101\nend\n"
    expect appeal_row(0).contains(" waiting=1 talking=0 finished=0 ")
    wait(299s)
    expect receive("bo") == ""
    wait(1500ms)
    expect receive("bo") == "dial 1 5550101\n"
  })
}

// Everything that's sent to those who aren't to dial this number, from its booking to its end.
fn seen_around_booking(number: Str) -> List<Text> {
  var seen = List<Text>()
  with_server(() => {
    since = checkpoint()
    sign_in_producer()
    sign_in("bo")
    stand_by("cy")
    start_call("bo", "b")
    book(number)
    expect first_call_of("ann") == "dial 2 {number}\n"
    _ = send("c", "call\n")
    for name in ["b", "bo", "c", "cy"] { seen.push(send(name, "ringbacks\nno-answer\n")) }
    _ = send("ann", "say {number}\nringback {number}\n")
    close("ann")
    wait(10m)
    for name in ["b", "bo", "c", "cy"] { seen.push(receive(name)) }
    seen.push(send("pat", "status\nreport\ncurve\n"))
    send_sigterm()
    expect not since.was_logged(number) and not since.output().contains(number)
  })

  seen
}

test "a booked number isn't logged, or shown to anyone but its volunteer and producers" {
  expect seen_around_booking("5550101") == seen_around_booking("+442079460000")
}

test "donors on hold come first, and then bookings in the order that their donors rang" {
  with_server(() => {
    surge(3)
    expect last_words("caller-1", "ringback 5550102\n") == "booked\n"
    expect last_words("caller-0", "ringback 5550101\n") == "booked\n"
    expect ["ann", "bo", "cy"].map(name => first_call_of(name))
      == ["call 3 long\n", "dial 1 5550101\n", "dial 2 5550102\n"]
  })
}

test "a booking summons no reserve, and isn't given to one who is ready" {
  with_server(["--max-waiting", "1"], () => {
    sign_in_producer()
    book("5550101")
    stand_by("bo")
    wait(10s)
    expect receive("bo") == ""
    expect ["waiting", "script", "long-losses", "booked"].map(field => status_of(field))
      == ["1", "long", "0.00", "1"]
    expect send("bo", "ready\n") == "ready\n"
    wait(2s)
    expect send("b", "call\n") == "answered bo\n"
    expect receive("bo") == "call 2 long\n"
    expect send("c", "call\n") == "holding 1\n"
  })
}

test "a volunteer who is dialing is on duty, as if in a long call" {
  with_server(() => {
    sign_in_producer()
    book("5550101")
    expect first_call_of("ann") == "dial 1 5550101\n"
    expect send("ann", "say hello\nready\npause\nreserve\n")
      == "error not-delivered\n" + "error in-a-call\n".repeat(3)
    wait(60s)
    expect send("b", "call\n") == "holding 1\n"
    expect send("pat", "status\n").starts_with("line waiting=1 talking=1 on-duty=1 ")
    expect [status_of("long-losses"), status_of("booked")] == ["0.39", "0"]
  })
}

test "a ring-back whose volunteer drops is dialed again within a second of --retry" {
  (flag, retry) = each(("1s", 1s), ("90s", 90s), ("1h", 1h))
  with_server(["--retry", flag], () => {
    book("5550101")
    expect [first_call_of("ann"), first_call_of("bo")] == ["dial 1 5550101\n", "ready\n"]
    wait(each(0..4) * 250ms)
    close("ann")
    wait(retry - 200ms)
    expect receive("bo") == ""
    wait(900ms)
    expect receive("bo") == "dial 1 5550101\n"
  })
}

test "each command about a ring-back is refused when it doesn't fit, and changes nothing" {
  with_server(() => {
    sign_in_producer()
    book("5550101")
    expect first_call_of("ann") == "dial 1 5550101\n"
    wait(60s)
    expect send("b", "call\n") == "holding 1\n"
    for rest in ["", " 555010", " 555 0102", " 1234567890123456"] {
      expect send("b", "ringback{rest}\n") == "error bad-number\n"
    }

    expect send("b", "ringback 5550101\n") == "error already-booked\n"
    for name in ["b", "pat"] { expect send(name, "no-answer\n") == "error bad-command\n" }
    expect send("ann", "hangup\nready\n") == "ended\ncall 2 long\n"
    expect send("ann", "no-answer\nringbacks\n") == "error not-dialing\nerror bad-command\n"
    expect send("b", "ringback 5550102\nsay Hello\n") == "answered ann\nerror in-a-call\n"
    expect receive("ann") == "heard Hello\n"
  })
}

test "a ring-back counts toward neither script's length, but the gap after it is learned" {
  with_server(() => {
    sign_in_producer()
    book("5550101")
    _ = first_call_of("ann")
    wait(10m)
    expect send("ann", each("hangup\n", "no-answer\n")) == "ended\n"
    expect call_lengths() == "120 45"
    wait(12s)
    expect send("ann", "ready\n") == "ready\n"
    expect call_lengths() == "122 47"
  })
}

test "volunteers who ask at once don't get the same booking" {
  with_server(() => {
    names = ["ann", "bo", "cy"]
    for name in names { sign_in(name) }
    for number in ["5550101", "5550102"] { book(number) }
    replies = simulate(only: [], () => tasks.map(names, name => send(name, "ready\n")))
    expect replies.sorted() == ["dial 1 5550101\n", "dial 2 5550102\n", "ready\n"]
  })
}

test "a donor who books just as they're answered gets one or the other" {
  with_server(() => {
    sign_in("ann")
    sign_in_producer()
    _ = send("a", "call\n")
    replies = simulate(
      only: [],
      () => tasks.all(() => send("ann", "ready\n"), () => send("a", "ringback 5550101\n")),
    )
    expect replies == ("dial 1 5550101\n", "booked\n")
      or replies.0 == "call 1 long\n"
        and replies.1.lines().sorted() == ["answered ann", "error in-a-call"]
    expect appeal_row(0).contains(" calls=1 waiting=0 talking=1 finished=0 abandoned=0 ")
  })
}

// ## Cut-offs

// Has a volunteer who is signed in take a call from a new caller, and then drop.
fn cut_off(volunteer: Str, caller: Str) {
  start_call(volunteer, caller)
  close(volunteer)
  expect receive(caller) == "cut-off\nholding 1\n"
}

test "a donor whose volunteer drops goes back on hold, and finishes with the next" {
  with_server(() => {
    sign_in("ann")
    sign_in_producer()
    cut_off("ann", "a")
    expect send("a", "say hello\n") == "error not-in-a-call\n"
    expect appeal_row(0)
      == "appeal 0 calls=1 waiting=1 talking=0 finished=0 abandoned=0 turned-away=0 predicted=1.00 losses=1.00 booked=0 won-back=0 name=Before the first appeal"

    expect first_call_of("bo") == "call 1 long\n"
    expect send("a", "say hello\n") == "answered bo\n"
    expect send("bo", "hangup\n") == "heard hello\nended\n"
    expect appeal_row(0).contains(" calls=1 waiting=0 talking=0 finished=1 ")
  })
}

test "a donor who is cut off goes straight to a ready volunteer, and the broken call isn't timed" {
  with_server(() => {
    sign_in_producer()
    for name in ["ann", "bo"] { expect first_call_of(name) == "ready\n" }
    expect send("a", "call\n") == "answered ann\n"
    wait(30s)
    close("ann")
    expect receive("a") == "cut-off\nanswered bo\n"
    expect receive("bo") == "call 1 long\n"
    expect send("pat", "status\n").starts_with("line waiting=0 talking=1 on-duty=1 ")
    expect status_of("long-seconds") == "120"
  })
}

test "a donor who is cut off goes first, keeps their appeal, and gets a script chosen afresh" {
  with_server(() => {
    sign_in("ann")
    sign_in_producer()
    start_call("ann", "a")
    surge(2)
    expect send("pat", "appeal Ward\n") == "on-air 1\n"
    close("ann")
    expect ["a", "caller-0", "caller-1"].map(name => receive(name))
      == ["cut-off\nholding 1\n", "", ""]
    expect send("d", "call\n") == "holding 4\n"
    expect appeal_row(0).contains(" calls=3 waiting=3 ")
    expect appeal_row(1).contains(" calls=1 waiting=1 ")
    expect first_call_of("bo") == "call 1 short\n"
  })
}

test "a full line takes back a donor who is cut off, and is busy until it has room" {
  with_server(["--max-waiting", "1"], () => {
    sign_in("ann")
    sign_in_producer()
    start_call("ann", "a")
    surge(1)
    close("ann")
    expect receive("a") == "cut-off\nholding 1\n"
    expect status_of("waiting") == "2"
    expect last_words("c", "call\n") == "busy\n"
    expect first_call_of("bo") == "call 1 long\n"
    expect last_words("d", "call\n") == "busy\n"
  })
}

test "a donor who is cut off may book a ring-back" {
  with_server(() => {
    sign_in("ann")
    sign_in_producer()
    cut_off("ann", "a")
    expect last_words("a", "ringback 5550101\n") == "booked\n"
    expect first_call_of("bo") == "dial 1 5550101\n"
    close("bo")
    wait(1ms)
    expect send("pat", "ringbacks\n")
      == "ringback 1 appeal=0 missed=0 dialing=no phone=5550101\nend\n"
    expect appeal_row(0).contains(" calls=1 waiting=1 ") and appeal_row(0).contains(" booked=1 ")
  })
}

test "a reserve is summoned for a donor who is cut off, and may be cut off too" {
  with_server(() => {
    sign_in("ann")
    stand_by("bo")
    sign_in_producer()
    cut_off("ann", "a")
    wait(1800ms)
    expect receive("bo") == "summoned\n"
    expect send("bo", "ready\n") == "call 1 long\n"
    close("bo")
    expect receive("a") == "answered bo\ncut-off\nholding 1\n"
    expect appeal_row(0).contains(" calls=1 waiting=1 talking=0 finished=0 ")
  })
}

test "a volunteer's hangup or the donor's own drop still finishes a call" {
  with_server(() => {
    for name in ["ann", "bo"] { sign_in(name) }
    sign_in_producer()
    start_call("ann", "a")
    start_call("bo", "b")
    expect send("ann", "hangup\n") == "ended\n"
    close("ann")
    expect last_words("a") == "ended\n"
    close("b")
    expect receive("bo") == "ended\n"
    expect appeal_row(0).contains(" calls=2 waiting=0 talking=0 finished=2 ")
  })
}

test "donors who are cut off hold in the order that they rang, whichever is cut off first" {
  (first, second, told_b) = each(("ann", "bo", "holding 2"), ("bo", "ann", "holding 1"))
  with_server(["--limit", "9"], () => {
    for name in ["ann", "bo", "cy"] { sign_in(name) }
    start_call("ann", "a")
    start_call("bo", "b")
    surge(1)
    close(first)
    wait(1s)
    close(second)
    expect [receive("a"), receive("b")] == ["cut-off\nholding 1\n", "cut-off\n{told_b}\n"]
    expect send("cy", "ready\nhangup\n".repeat(3))
      == "call 1 long\nended\ncall 2 long\nended\ncall 3 long\nended\n"
  })
}

test "a hold after a cut-off is no part of the curve, however it ends" {
  (line, counts) = each(
    ("", "waiting=1 talking=0 finished=0 abandoned=1"),
    ("hangup\n", "waiting=0 talking=0 finished=0 abandoned=2"),
    ("ringback 5550101\n", "waiting=1 talking=0 finished=0 abandoned=1"),
  )
  with_server(() => {
    sign_in("ann")
    sign_in_producer()
    cut_off("ann", "a")
    surge(1)
    wait(10s)
    close("caller-0")
    wait(10s)
    _ = send("a", line)
    expect send("pat", "curve\n") == "second 10 at-risk=1 hung-up=1 holding=0.000\nend\n"
    expect appeal_row(0).contains(" calls=2 {counts} ")
  })
}

test "a donor may be cut off again and again, and is still one hold of the five needed" {
  with_server(() => {
    sign_in_producer()
    surge(1)
    for _ in 0..20 {
      wait(10m)
      expect first_call_of("ann") == "call 1 long\n"
      close("ann")
      expect receive("caller-0") == "answered ann\ncut-off\nholding 1\n"
    }

    expect first_call_of("ann") == "call 1 long\n"
    _ = send_at_once("late", 1, "call\n")
    expect status_of("long-losses") == "0.63"  // This is from the first guesses alone.
    expect appeal_row(0).contains(" calls=2 waiting=1 talking=1 finished=0 abandoned=0 ")
  })
}

test "a donor's risk runs from the cut-off, even past a curve that ends at zero" {
  with_server(["--limit", "9"], () => {
    sign_in_producer()
    early = send_at_once("early", 5, "call\n")
    wait(10s)
    for name in early { close(name) }
    for name in ["ann", "bo"] { sign_in(name) }
    start_call("ann", "a")
    start_call("bo", "b")
    wait(10m)
    close("ann")
    expect receive("a") == "cut-off\nholding 1\n"

    // They have 30 s to wait, and nobody has held for over 10 s.
    expect status_of("long-losses") == "1.00"

    // Once they have, the 30 s go at a patience of (120 + 50) / 6 s.
    wait(11s)
    expect status_of("long-losses") == "0.65"
    expect appeal_row(0).contains(" predicted=0.65 ")
    expect send("bo", "hangup\nready\n") == "ended\ncall 6 long\n"
  })
}

test "a volunteer who times out or is stopped cuts the donor off, and doesn't take them along" {
  is_stopped = each(false, true)
  sim.allow_panics(if is_stopped { 1 } else { 0 })
  limits = tasks.Limits { memory: 48 << 10 }  // A flood of commands goes over this.
  with_listener(listener.Options { ..talk.options, limits }, [], () => {
    sign_in("ann")
    start_call("ann", "a")
    expect first_call_of("bo") == "ready\n"
    _ = write_bytes("ann", if is_stopped { "ready\n".repeat(10_000) } else { "hang" }, 0s)
    wait(61s)
    expect sim.panic_count() == if is_stopped { 1 } else { 0 }
    expect send("a", "say hello\n") == "cut-off\nanswered bo\n"
    expect receive("bo") == "call 1 long\nheard hello\n"
  })
}

test "a volunteer who sends hangup and leaves at once has finished the call" {
  with_server(() => {
    sign_in("ann")
    start_call("ann", "a")
    _ = write_bytes("ann", "say Thank you\nhangup\n", 0s)
    close("ann")
    expect last_words("a") == "heard Thank you\nended\n"
  })
}

test "the next volunteer hears nothing that was left unsent in the broken call" {
  with_server(() => {
    sign_in("ann")
    start_call("ann", "a")
    expect first_call_of("bo") == "ready\n"
    expect send("a", "say {"x".repeat(1000)}\n".repeat(200)).contains("error not-delivered\n")
    close("ann")
    expect receive("a") == "cut-off\nanswered bo\n"
    expect receive("bo") == "call 1 long\n"
  })
}

test "when volunteers drop as another asks for a call, every donor is kept and one is answered" {
  with_server(["--limit", "9"], () => {
    for name in ["ann", "bo", "cy"] { sign_in(name) }
    sign_in_producer()
    start_call("ann", "a")
    start_call("bo", "b")
    simulate(only: [], () => {
      _ = tasks.all(() => close("ann"), () => close("bo"), () => send("cy", "ready\n"))
    })

    told = ["a", "b"].map(name => receive(name))
    expect told.all(lines => lines.starts_with("cut-off\n") and not lines.contains("ended"))
    expect told.count(lines => lines.ends_with("answered cy\n")) == 1
    expect appeal_row(0).contains(" calls=2 waiting=1 talking=1 finished=0 abandoned=0 ")
  })
}
