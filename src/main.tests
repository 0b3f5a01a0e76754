// These tests run the real main on a simulated network and clock, so a wait takes no time and a
// race can be repeated.
import sim
import tasks
import server/scenarios { checkpoint, close, send_sigterm, wait, write_bytes }
import ./scenes/helpers {
  appeal_row, book, call_lengths, first_call_of, last_words, receive, send, send_at_once, sign_in,
  sign_in_producer, stand_by, start_call, status_of, surge, token,
}

with scenarios

pub fn with_server(flags: [Str] = [], scenario: fn()) { with_program(main, flags, scenario) }

// A scene's machine has room for about 50,000 connections, so this is how to test a small one.
pub fn with_listener(listening: listener.Options, flags: [Str], scenario: fn()) {
  with_program(() => serve_as_main(listening), flags, scenario)
}

fn serve_as_main(listening: listener.Options) -> u8 {
  serve(listening) catch e { panic("the server didn't start: {e}") }
  0
}

fn with_program(program: concurrent fn() -> u8, flags: [Str], scenario: fn()) {
  volunteers = "VOLUNTEER_TOKENS=ann:{token("ann")},bo:{token("bo")},cy:{token("cy")}"
  producers = "PRODUCER_TOKENS=pat:{token("pat")}"
  var settings: List<Str> = [volunteers, producers, "--listen", "127.0.0.1:8090"]
  settings.extend(flags)
  scenarios.run(program, settings: settings, scenario)
}

// ## Scripts

test "a surge brings the short script, and the long one returns when it's over" {
  with_server(() => {
    sign_in("ann")
    surge(6)
    expect send("ann", "ready\n") == "call 1 short\n"
    for n in 1..5 { close("caller-{n}") }
    wait(1s)
    expect send("ann", "hangup\nready\n") == "ended\ncall 6 long\n"
  })
}

test "the script depends on the limit" {
  (limit, script) = each(("0", "short"), ("0.6", "short"), ("0.7", "long"))
  with_server(["--limit", limit], () => {
    sign_in("ann")
    surge(2)  // The second would wait for one mean patience, which loses 0.63 of a caller.
    expect send("ann", "ready\n") == "call 1 {script}\n"
  })
}

test "a caller with nobody behind them gets the long script, even at a limit of 0" {
  with_server(["--limit", "0", "--patience", "1s"], () => {
    sign_in("ann")
    surge(1)
    wait(1m)
    expect send("ann", "ready\n") == "call 1 long\n"
  })
}

test "a surge doesn't disturb a call that has begun" {
  with_server(() => {
    for name in ["ann", "bo"] { sign_in(name) }
    start_call("ann", "a")
    surge(10)
    wait(5s)
    expect send("bo", "ready\n") == "call 2 short\n"
    expect receive("ann") == ""
  })
}

test "the same queue gets the long script once donors have proved patient" {
  with_server(["--patience", "10s", "--long-call", "30s"], () => {
    sign_in("ann")
    surge(6)
    expect send("ann", "ready\n") == "call 1 short\n"
    wait(3m)
    _ = send("ann", "hangup\n" + "ready\nhangup\n".repeat(5))
    for n in 0..6 { expect last_words("caller-{n}") is not none }

    surge(6)
    expect send("ann", "ready\n") == "call 7 long\n"
  })
}

test "a producer sees what the next script is chosen by" {
  with_server(["--limit", "0.25"], () => {
    sign_in("ann")
    sign_in_producer()
    start_call("ann", "a")
    surge(2)

    // The first would wait 120 s, and the second 164 s or 136 s, at a mean patience of 120 s.
    expect send("pat", "status\n")
      == "line waiting=2 talking=1 on-duty=1 summoned=0 standing-by=0 script=short limit=0.25 long-losses=1.38 long-seconds=120 short-losses=1.31 short-seconds=45 booked=0\nend\n"
  })
}

test "a report predicts losses under the script that the next call would get" {
  // This is the line above, which would lose 1.38 under the long script and 1.31 under the short.
  (limit, predicted) = each(("1.37", "1.31"), ("1.38", "1.38"))
  with_server(["--limit", limit], () => {
    sign_in("ann")
    sign_in_producer()
    start_call("ann", "a")
    surge(2)
    expect appeal_row(0).contains(" predicted={predicted} losses={predicted} ")
  })
}

// ## What the forecast goes by

test "the first guess at patience comes from its option" {
  // The wait is 120 s, which loses 1 - 1/e^(120 s / guess) of a caller.
  (guess, losses) = each(("1m", "0.86"), ("2m", "0.63"), ("8m", "0.22"))
  with_server(["--patience", guess], () => {
    sign_in("ann")
    sign_in_producer()
    start_call("ann", "a")
    surge(1)
    expect status_of("long-losses") == losses
  })
}

test "a call's length is learned for its own script, unless its volunteer drops" {
  // A call of 90 s is averaged with a guess that counts as five calls.
  (limit, script, lengths) = each(("9", "long", "65 30"), ("0", "short", "60 40"))
  with_server(["--limit", limit, "--long-call", "60s", "--short-call", "30s"], () => {
    sign_in("ann")
    sign_in_producer()
    surge(2)
    wait(20s)  // The hold is no part of the call.
    expect send("ann", "ready\n") == "call 1 {script}\n"
    wait(90s)
    expect call_lengths() == "60 30"

    side = each("caller-0", "ann")
    is_dropped = each(true, false)
    if is_dropped { close(side) } else { _ = send(side, "hangup\n") }
    wait(1s)
    expect call_lengths() == if is_dropped and side == "ann" { "60 30" } else { lengths }
  })
}

test "the gap before ready is learned for both scripts, unless it was a break" {
  (gap, lengths) = each((12s, "62 32"), (29s, "64 34"), (31s, "60 30"))
  with_server(["--long-call", "60s", "--short-call", "30s"], () => {
    sign_in("ann")
    sign_in_producer()
    start_call("ann", "a")
    _ = send("ann", "hangup\n")
    expect call_lengths() == "60 30"
    wait(gap)
    expect send("ann", "ready\n") == "ready\n"
    expect call_lengths() == lengths
  })
}

// ## Holds that few have reached

// Ten donors ring at once, with two volunteers ready and five reserves standing by. Returns the
// forecast at that instant, and how many reserves are then summoned.
fn first_surge() -> Text {
  _ = send_at_once("desk", 2, "volunteer {token("bo")}\nready\n")
  reserves = send_at_once("reserve", 5, "volunteer {token("cy")}\nreserve\n")
  _ = send_at_once("caller", 10, "call\n")
  figures = send("pat", "status\n")
    .words()
    .filter(word => word.starts_with("script=") or word.contains("-losses="))
    .join(" ")
  wait(2s)
  "{figures} summoned={reserves.count(name => receive(name).ends_with("summoned\n"))}"
}

const forecast_from_the_guess = "script=short long-losses=6.02 short-losses=5.53 summoned=5"

test "a test call that held for ten minutes doesn't hide the first surge" {
  has_test_call = each(false, true)
  with_server(() => {
    sign_in_producer()
    if has_test_call {
      _ = send_at_once("tester", 1, "call\n")
      wait(600s)
      _ = write_bytes("ann", "volunteer {token("ann")}\nready\n", 0s)
      wait(120s)
      expect send("ann", "hangup\npause\n") == "paused\ncall 1 long\nended\npaused\n"
    }

    expect first_surge() == forecast_from_the_guess
  })
}

test "four long holds have no say in the forecast and five do, and the curve shows both" {
  (donors, expected) = each(
    (4, forecast_from_the_guess),
    (5, "script=long long-losses=0.00 short-losses=0.00 summoned=0"),
  )
  with_server(() => {
    sign_in_producer()
    early = send_at_once("early", donors, "call\n")
    wait(600s)
    for name in early { close(name) }
    expect first_surge() == expected
    expect send("pat", "curve\n")
      == "second 600 at-risk={donors} hung-up={donors} holding=0.000\nend\n"
  })
}

test "the curve and the average rate both stop where fewer than five were at risk" {
  with_server(() => {
    sign_in_producer()
    early = send_at_once("early", 6, "call\n")
    for place, gap in [10s, 10s, 80s, 0s, 0s, 0s] {
      wait(gap)
      close(early[place])
    }

    sign_in("ann")
    _ = send("ann", "ready\n")
    _ = send_at_once("caller", 2, "call\n")

    // The curve falls to 2/3 in 21 s. The other 99 s go at a patience of (120 + 60 + 50) / 3 s.
    expect status_of("long-losses") == "0.82"
  })
}

test "with fewer than five holds, the guess is all that counts, however long a donor has held" {
  with_server(() => {
    sign_in("ann")
    sign_in_producer()
    _ = send_at_once("caller", 2, "call\n")
    wait(600s)
    _ = write_bytes("ann", "ready\n", 0s)
    wait(1ms)
    expect status_of("long-losses") == "0.63"
  })
}

// ## Very short calls

// Has ann, who is signed in, take a call that lasts exactly this long.
fn take_call(caller: Str, length: Duration) {
  _ = write_bytes(caller, "call\n", 0s)
  _ = write_bytes("ann", "ready\n", 0s)
  wait(length)
  _ = write_bytes("ann", "hangup\n", 0s)
}

test "test calls that end at once don't hide a surge" {
  with_server(() => {
    sign_in("ann")
    sign_in_producer()
    for n in 0..20 { take_call("tester-{n}", 1ms) }
    _ = write_bytes("ann", "ready\n", 0s)
    _ = send_at_once("bo", 1, "volunteer {token("bo")}\nready\n")
    reserves = send_at_once("reserve", 5, "volunteer {token("cy")}\nreserve\n")
    _ = send_at_once("caller", 5, "call\n")
    expect send("pat", "status\n")
      == "line waiting=3 talking=2 on-duty=2 summoned=0 standing-by=5 script=short limit=1.00 long-losses=2.00 long-seconds=120 short-losses=1.94 short-seconds=45 booked=0\nend\n"
    expect appeal_row(0).contains(" calls=25 waiting=3 talking=2 finished=20 ")
    wait(1500ms)
    expect receive(reserves[0]) == "paused\nstanding-by\nsummoned\n"
  })
}

test "a long call of 11 s isn't timed and one of 12 s is, and both have finished" {
  with_server(() => {
    sign_in("ann")
    sign_in_producer()
    take_call("a", 11s)
    _ = write_bytes("ann", "ready\n", 0s)
    expect status_of("long-seconds") == "120"
    take_call("b", 12s)
    wait(1ms)
    expect status_of("long-seconds") == "102"
    expect appeal_row(0).contains(" finished=2 ")
  })
}

// ## Reserves

test "no reserve is summoned while the short script is enough" {
  with_server(["--limit", "1.5", "--short-call", "10s"], () => {
    sign_in("ann")
    stand_by("bo")
    surge(5)
    expect send("ann", "ready\n") == "call 1 short\n"
    wait(5s)
    expect receive("bo") == ""
  })
}

test "a surge summons as many reserves as it needs, and they're stood down afterward" {
  with_server(["--long-call", "5m"], () => {
    sign_in("ann")
    for name in ["bo", "cy"] { stand_by(name) }
    start_call("ann", "a")
    surge(2)
    wait(5s)
    expect receive("bo") == "summoned\n"
    expect receive("cy") == ""

    expect send("bo", "ready\n").starts_with("call 2 ")
    expect send("bo", "hangup\nready\nhangup\nready\n") == "ended\ncall 3 long\nended\nready\n"
    wait(58s)
    expect receive("bo") == ""
    wait(3s)
    expect receive("bo") == "standing-by\n"
    expect receive("cy") == ""
  })
}

test "a lone caller isn't left with nobody on duty, whatever the limit" {
  with_server(["--limit", "100"], () => {
    for name in ["bo", "cy"] { stand_by(name) }
    surge(1)
    wait(2s)
    expect [receive("bo"), receive("cy")] == ["summoned\n", ""]
  })
}

test "no more reserves are on their way than there are callers on hold" {
  // No number of reserves could meet this limit.
  with_server(["--limit", "0"], () => {
    for name in ["ann", "bo", "cy"] { stand_by(name) }
    surge(1)
    wait(5s)
    expect ["ann", "bo", "cy"].map(name => receive(name)) == ["summoned\n", "", ""]
    _ = send("b", "call\n")
    wait(5s)
    expect ["ann", "bo", "cy"].map(name => receive(name)) == ["", "summoned\n", ""]
  })
}

test "a reserve who says reserve twice keeps their turn" {
  with_server(() => {
    for name in ["bo", "cy"] { stand_by(name) }
    expect send("bo", "reserve\n") == "standing-by\n"
    surge(1)
    wait(2s)
    expect [receive("bo"), receive("cy")] == ["summoned\n", ""]
  })
}

test "when a reserve doesn't come, the next is summoned" {
  with_server(() => {
    for name in ["bo", "cy"] { stand_by(name) }
    surge(1)
    wait(29s)
    expect [receive("bo"), receive("cy")] == ["summoned\n", ""]
    wait(3s)
    expect [receive("bo"), receive("cy")] == ["paused\n", "summoned\n"]
  })
}

test "a reserve only gets a call when no other volunteer is ready, and isn't stood down in one" {
  with_server(() => {
    stand_by("bo")
    sign_in("ann")
    for name in ["bo", "ann"] { _ = send(name, "ready\n") }
    expect send("a", "call\n") == "answered ann\n"
    expect send("b", "call\n") == "answered bo\n"
    wait(2m)
    expect receive("bo") == "call 2 long\n"
  })
}

// ## Booking a ring-back

test "a booking closes the connection and frees the place, and the donor is still waiting" {
  with_server(["--max-waiting", "1"], () => {
    sign_in_producer()
    expect send("a", "call\n") == "holding 1\n"
    expect last_words("a", "ringback +15550100\nhangup\n") == "booked\n"
    expect send("b", "call\n") == "holding 1\n"
    expect appeal_row(0).contains(" calls=2 waiting=2 talking=0 finished=0 abandoned=0 ")
    expect [status_of("waiting"), status_of("booked")] == ["2", "1"]
  })
}

test "a booking ends a hold as an answer would, and adds nothing to predicted losses" {
  with_server(() => {
    sign_in_producer()
    donors = send_at_once("donor", 4, "call\n")
    wait(5s)
    _ = write_bytes(donors[0], "ringback 5550101\n", 0s)
    wait(5s)
    _ = write_bytes(donors[1], "hangup\n", 0s)
    _ = send(donors[2], "ringback 5550103\n")
    expect send("pat", "curve\n") == "second 10 at-risk=3 hung-up=1 holding=0.667\nend\n"
    expect appeal_row(0).contains(
      " calls=4 waiting=3 talking=0 finished=0 abandoned=1 turned-away=0 predicted=1.00 losses=2.00 booked=2 won-back=0 "
    )
  })
}

test "a booking is refused for the first reason that applies, and the hold or the call goes on" {
  with_server(() => {
    sign_in("ann")
    sign_in_producer()
    book("5550101")
    expect send("a", "call\n") == "holding 1\n"
    for line in ["ringback", "ringback ", "ringback  5550102", "ringback +", "ringback 555-0102"] {
      expect send("a", "{line}\n") == "error bad-number\n"
    }

    expect send("a", "ringback 5550101\r\n") == "error already-booked\n"
    expect send("ann", "ready\n") == "call 2 long\n"
    expect send("a", "ringback 555\nringback 5550101\nsay Hello\n")
      == "answered ann\nerror bad-number\nerror in-a-call\n"
    expect receive("ann") == "heard Hello\n"
    for name in ["ann", "pat"] {
      expect send(name, "ringback\nringback 5550102\n") == "error bad-command\n".repeat(2)
    }

    book("+5550101")
    expect status_of("booked") == "2"
  })
}

test "of donors who book the same number at once, one is booked" {
  with_server(() => {
    donors = ["a", "b", "c"]
    for donor in donors { _ = send(donor, "call\n") }
    replies =
      simulate(only: [], () => tasks.map(donors, donor => send(donor, "ringback 5550101\n")))
    expect replies.sorted() == ["booked\n", "error already-booked\n", "error already-booked\n"]
  })
}

// ## Ringing back

test "a donor who books is dialed, and is won back when they're reached" {
  with_server(() => {
    sign_in_producer()
    book("+15550100")
    expect appeal_row(0)
      == "appeal 0 calls=1 waiting=1 talking=0 finished=0 abandoned=0 turned-away=0 predicted=0.00 losses=0.00 booked=1 won-back=0 name=Before the first appeal"
    expect first_call_of("ann") == "dial 1 +15550100\n"
    expect appeal_row(0).contains(" waiting=0 talking=1 ") and appeal_row(0).contains(" booked=0 ")
    expect send("pat", "ringbacks\n")
      == "ringback 1 appeal=0 missed=0 dialing=yes phone=+15550100\nend\n"

    wait(30s)
    expect send("ann", "hangup\n") == "ended\n"
    expect appeal_row(0).contains(" finished=1 ") and appeal_row(0).contains(" won-back=1 ")
    expect send("pat", "ringbacks\n") == "end\n"
    expect status_of("long-seconds") == "120"
  })
}

test "a donor who is missed three times has abandoned, in their own appeal and off the curve" {
  with_server(() => {
    sign_in_producer()
    book("5550101")
    expect send("pat", "appeal Ward\n") == "on-air 1\n"
    expect first_call_of("ann") == "dial 1 5550101\n"
    for missed in 1..=2 {
      expect send("ann", "no-answer\nready\n") == "ended\nready\n"
      expect send("pat", "ringbacks\n")
        == "ringback 1 appeal=0 missed={missed} dialing=no phone=5550101\nend\n"
      wait(299s)
      expect receive("ann") == ""
      wait(1500ms)
      expect receive("ann") == "dial 1 5550101\n"
    }

    expect send("ann", "no-answer\nready\n") == "ended\nready\n"
    expect appeal_row(0).contains(
      " waiting=0 talking=0 finished=0 abandoned=1 turned-away=0 predicted=0.00 losses=1.00 "
    )
    expect appeal_row(1).contains(" calls=0 ")
    expect send("pat", "curve\nringbacks\n") == "end\nend\n"
    wait(10m)
    expect send("ann", "pause\n") == "paused\n"
    book("5550101")
  })
}

test "a ring-back whose volunteer drops is no miss, and goes to another after five minutes" {
  with_server(() => {
    sign_in_producer()
    book("5550101")
    expect [first_call_of("ann"), first_call_of("bo")] == ["dial 1 5550101\n", "ready\n"]
    close("ann")
    wait(1ms)
    expect send("pat", "ringbacks\n")
      == "ringback 1 appeal=0 missed=0 dialing=no phone=5550101\nend\n"
    expect appeal_row(0).contains(" waiting=1 talking=0 finished=0 ")
    wait(299s)
    expect receive("bo") == ""
    wait(1500ms)
    expect receive("bo") == "dial 1 5550101\n"
  })
}

// Everything that's sent to those who aren't to dial this number, from its booking to its end.
fn seen_around_booking(number: Str) -> List<Text> {
  var seen = List<Text>()
  with_server(() => {
    since = checkpoint()
    sign_in_producer()
    sign_in("bo")
    stand_by("cy")
    start_call("bo", "b")
    book(number)
    expect first_call_of("ann") == "dial 2 {number}\n"
    _ = send("c", "call\n")
    for name in ["b", "bo", "c", "cy"] { seen.push(send(name, "ringbacks\nno-answer\n")) }
    _ = send("ann", "say {number}\nringback {number}\n")
    close("ann")
    wait(10m)
    for name in ["b", "bo", "c", "cy"] { seen.push(receive(name)) }
    seen.push(send("pat", "status\nreport\ncurve\n"))
    send_sigterm()
    expect not since.was_logged(number) and not since.output().contains(number)
  })

  seen
}

test "a booked number isn't logged, or shown to anyone but its volunteer and producers" {
  expect seen_around_booking("5550101") == seen_around_booking("+442079460000")
}

test "donors on hold come first, and then bookings in the order that their donors rang" {
  with_server(() => {
    surge(3)
    expect last_words("caller-1", "ringback 5550102\n") == "booked\n"
    expect last_words("caller-0", "ringback 5550101\n") == "booked\n"
    expect ["ann", "bo", "cy"].map(name => first_call_of(name))
      == ["call 3 long\n", "dial 1 5550101\n", "dial 2 5550102\n"]
  })
}

test "a booking summons no reserve, and isn't given to one who is ready" {
  with_server(["--max-waiting", "1"], () => {
    sign_in_producer()
    book("5550101")
    stand_by("bo")
    wait(10s)
    expect receive("bo") == ""
    expect ["waiting", "script", "long-losses", "booked"].map(field => status_of(field))
      == ["1", "long", "0.00", "1"]
    expect send("bo", "ready\n") == "ready\n"
    wait(2s)
    expect send("b", "call\n") == "answered bo\n"
    expect receive("bo") == "call 2 long\n"
    expect send("c", "call\n") == "holding 1\n"
  })
}

test "a volunteer who is dialing is on duty, as if in a long call" {
  with_server(() => {
    sign_in_producer()
    book("5550101")
    expect first_call_of("ann") == "dial 1 5550101\n"
    expect send("ann", "say hello\nready\npause\nreserve\n")
      == "error not-delivered\n" + "error in-a-call\n".repeat(3)
    wait(60s)
    expect send("b", "call\n") == "holding 1\n"
    expect send("pat", "status\n").starts_with("line waiting=1 talking=1 on-duty=1 ")
    expect [status_of("long-losses"), status_of("booked")] == ["0.39", "0"]
  })
}

test "a ring-back whose volunteer drops is dialed again within a second of --retry" {
  (flag, retry) = each(("1s", 1s), ("90s", 90s), ("1h", 1h))
  with_server(["--retry", flag], () => {
    book("5550101")
    expect [first_call_of("ann"), first_call_of("bo")] == ["dial 1 5550101\n", "ready\n"]
    wait(each(0..4) * 250ms)
    close("ann")
    wait(retry - 200ms)
    expect receive("bo") == ""
    wait(900ms)
    expect receive("bo") == "dial 1 5550101\n"
  })
}

test "each command about a ring-back is refused when it doesn't fit, and changes nothing" {
  with_server(() => {
    sign_in_producer()
    book("5550101")
    expect first_call_of("ann") == "dial 1 5550101\n"
    wait(60s)
    expect send("b", "call\n") == "holding 1\n"
    for rest in ["", " 555010", " 555 0102", " 1234567890123456"] {
      expect send("b", "ringback{rest}\n") == "error bad-number\n"
    }

    expect send("b", "ringback 5550101\n") == "error already-booked\n"
    for name in ["b", "pat"] { expect send(name, "no-answer\n") == "error bad-command\n" }
    expect send("ann", "hangup\nready\n") == "ended\ncall 2 long\n"
    expect send("ann", "no-answer\nringbacks\n") == "error not-dialing\nerror bad-command\n"
    expect send("b", "ringback 5550102\nsay Hello\n") == "answered ann\nerror in-a-call\n"
    expect receive("ann") == "heard Hello\n"
  })
}

test "a ring-back counts toward neither script's length, but the gap after it is learned" {
  with_server(() => {
    sign_in_producer()
    book("5550101")
    _ = first_call_of("ann")
    wait(10m)
    expect send("ann", each("hangup\n", "no-answer\n")) == "ended\n"
    expect call_lengths() == "120 45"
    wait(12s)
    expect send("ann", "ready\n") == "ready\n"
    expect call_lengths() == "122 47"
  })
}

test "volunteers who ask at once don't get the same booking" {
  with_server(() => {
    names = ["ann", "bo", "cy"]
    for name in names { sign_in(name) }
    for number in ["5550101", "5550102"] { book(number) }
    replies = simulate(only: [], () => tasks.map(names, name => send(name, "ready\n")))
    expect replies.sorted() == ["dial 1 5550101\n", "dial 2 5550102\n", "ready\n"]
  })
}

test "a donor who books just as they're answered gets one or the other" {
  with_server(() => {
    sign_in("ann")
    sign_in_producer()
    _ = send("a", "call\n")
    replies = simulate(
      only: [],
      () => tasks.all(() => send("ann", "ready\n"), () => send("a", "ringback 5550101\n")),
    )
    expect replies == ("dial 1 5550101\n", "booked\n")
      or replies.0 == "call 1 long\n"
        and replies.1.lines().sorted() == ["answered ann", "error in-a-call"]
    expect appeal_row(0).contains(" calls=1 waiting=0 talking=1 finished=0 abandoned=0 ")
  })
}

// ## Cut-offs

// Has a volunteer who is signed in take a call from a new caller, and then drop.
fn cut_off(volunteer: Str, caller: Str) {
  start_call(volunteer, caller)
  close(volunteer)
  expect receive(caller) == "cut-off\nholding 1\n"
}

test "a donor whose volunteer drops goes back on hold, and finishes with the next" {
  with_server(() => {
    sign_in("ann")
    sign_in_producer()
    cut_off("ann", "a")
    expect send("a", "say hello\n") == "error not-in-a-call\n"
    expect appeal_row(0)
      == "appeal 0 calls=1 waiting=1 talking=0 finished=0 abandoned=0 turned-away=0 predicted=1.00 losses=1.00 booked=0 won-back=0 name=Before the first appeal"

    expect first_call_of("bo") == "call 1 long\n"
    expect send("a", "say hello\n") == "answered bo\n"
    expect send("bo", "hangup\n") == "heard hello\nended\n"
    expect appeal_row(0).contains(" calls=1 waiting=0 talking=0 finished=1 ")
  })
}

test "a donor who is cut off goes straight to a ready volunteer, and the broken call isn't timed" {
  with_server(() => {
    sign_in_producer()
    for name in ["ann", "bo"] { expect first_call_of(name) == "ready\n" }
    expect send("a", "call\n") == "answered ann\n"
    wait(30s)
    close("ann")
    expect receive("a") == "cut-off\nanswered bo\n"
    expect receive("bo") == "call 1 long\n"
    expect send("pat", "status\n").starts_with("line waiting=0 talking=1 on-duty=1 ")
    expect status_of("long-seconds") == "120"
  })
}

test "a donor who is cut off goes first, keeps their appeal, and gets a script chosen afresh" {
  with_server(() => {
    sign_in("ann")
    sign_in_producer()
    start_call("ann", "a")
    surge(2)
    expect send("pat", "appeal Ward\n") == "on-air 1\n"
    close("ann")
    expect ["a", "caller-0", "caller-1"].map(name => receive(name))
      == ["cut-off\nholding 1\n", "", ""]
    expect send("d", "call\n") == "holding 4\n"
    expect appeal_row(0).contains(" calls=3 waiting=3 ")
    expect appeal_row(1).contains(" calls=1 waiting=1 ")
    expect first_call_of("bo") == "call 1 short\n"
  })
}

test "a full line takes back a donor who is cut off, and is busy until it has room" {
  with_server(["--max-waiting", "1"], () => {
    sign_in("ann")
    sign_in_producer()
    start_call("ann", "a")
    surge(1)
    close("ann")
    expect receive("a") == "cut-off\nholding 1\n"
    expect status_of("waiting") == "2"
    expect last_words("c", "call\n") == "busy\n"
    expect first_call_of("bo") == "call 1 long\n"
    expect last_words("d", "call\n") == "busy\n"
  })
}

test "a donor who is cut off may book a ring-back" {
  with_server(() => {
    sign_in("ann")
    sign_in_producer()
    cut_off("ann", "a")
    expect last_words("a", "ringback 5550101\n") == "booked\n"
    expect first_call_of("bo") == "dial 1 5550101\n"
    close("bo")
    wait(1ms)
    expect send("pat", "ringbacks\n")
      == "ringback 1 appeal=0 missed=0 dialing=no phone=5550101\nend\n"
    expect appeal_row(0).contains(" calls=1 waiting=1 ") and appeal_row(0).contains(" booked=1 ")
  })
}

test "a reserve is summoned for a donor who is cut off, and may be cut off too" {
  with_server(() => {
    sign_in("ann")
    stand_by("bo")
    sign_in_producer()
    cut_off("ann", "a")
    wait(1800ms)
    expect receive("bo") == "summoned\n"
    expect send("bo", "ready\n") == "call 1 long\n"
    close("bo")
    expect receive("a") == "answered bo\ncut-off\nholding 1\n"
    expect appeal_row(0).contains(" calls=1 waiting=1 talking=0 finished=0 ")
  })
}

test "a volunteer's hangup or the donor's own drop still finishes a call" {
  with_server(() => {
    for name in ["ann", "bo"] { sign_in(name) }
    sign_in_producer()
    start_call("ann", "a")
    start_call("bo", "b")
    expect send("ann", "hangup\n") == "ended\n"
    close("ann")
    expect last_words("a") == "ended\n"
    close("b")
    expect receive("bo") == "ended\n"
    expect appeal_row(0).contains(" calls=2 waiting=0 talking=0 finished=2 ")
  })
}

test "donors who are cut off hold in the order that they rang, whichever is cut off first" {
  (first, second, told_b) = each(("ann", "bo", "holding 2"), ("bo", "ann", "holding 1"))
  with_server(["--limit", "9"], () => {
    for name in ["ann", "bo", "cy"] { sign_in(name) }
    start_call("ann", "a")
    start_call("bo", "b")
    surge(1)
    close(first)
    wait(1s)
    close(second)
    expect [receive("a"), receive("b")] == ["cut-off\nholding 1\n", "cut-off\n{told_b}\n"]
    expect send("cy", "ready\nhangup\n".repeat(3))
      == "call 1 long\nended\ncall 2 long\nended\ncall 3 long\nended\n"
  })
}

test "a hold after a cut-off is no part of the curve, however it ends" {
  (line, counts) = each(
    ("", "waiting=1 talking=0 finished=0 abandoned=1"),
    ("hangup\n", "waiting=0 talking=0 finished=0 abandoned=2"),
    ("ringback 5550101\n", "waiting=1 talking=0 finished=0 abandoned=1"),
  )
  with_server(() => {
    sign_in("ann")
    sign_in_producer()
    cut_off("ann", "a")
    surge(1)
    wait(10s)
    close("caller-0")
    wait(10s)
    _ = send("a", line)
    expect send("pat", "curve\n") == "second 10 at-risk=1 hung-up=1 holding=0.000\nend\n"
    expect appeal_row(0).contains(" calls=2 {counts} ")
  })
}

test "a donor may be cut off again and again, and is still one hold of the five needed" {
  with_server(() => {
    sign_in_producer()
    surge(1)
    for _ in 0..20 {
      wait(10m)
      expect first_call_of("ann") == "call 1 long\n"
      close("ann")
      expect receive("caller-0") == "answered ann\ncut-off\nholding 1\n"
    }

    expect first_call_of("ann") == "call 1 long\n"
    _ = send_at_once("late", 1, "call\n")
    expect status_of("long-losses") == "0.63"  // This is from the first guesses alone.
    expect appeal_row(0).contains(" calls=2 waiting=1 talking=1 finished=0 abandoned=0 ")
  })
}

test "a donor's risk runs from the cut-off, even past a curve that ends at zero" {
  with_server(["--limit", "9"], () => {
    sign_in_producer()
    early = send_at_once("early", 5, "call\n")
    wait(10s)
    for name in early { close(name) }
    for name in ["ann", "bo"] { sign_in(name) }
    start_call("ann", "a")
    start_call("bo", "b")
    wait(10m)
    close("ann")
    expect receive("a") == "cut-off\nholding 1\n"

    // They have 30 s to wait, and nobody has held for over 10 s.
    expect status_of("long-losses") == "1.00"

    // Once they have, the 30 s go at a patience of (120 + 50) / 6 s.
    wait(11s)
    expect status_of("long-losses") == "0.65"
    expect appeal_row(0).contains(" predicted=0.65 ")
    expect send("bo", "hangup\nready\n") == "ended\ncall 6 long\n"
  })
}

test "a volunteer who times out or is stopped cuts the donor off, and doesn't take them along" {
  is_stopped = each(false, true)
  sim.allow_panics(if is_stopped { 1 } else { 0 })
  limits = tasks.Limits { memory: 48 << 10 }  // A flood of commands goes over this.
  with_listener(listener.Options { ..talk.options, limits }, [], () => {
    sign_in("ann")
    start_call("ann", "a")
    expect first_call_of("bo") == "ready\n"
    _ = write_bytes("ann", if is_stopped { "ready\n".repeat(10_000) } else { "hang" }, 0s)
    wait(61s)
    expect sim.panic_count() == if is_stopped { 1 } else { 0 }
    expect send("a", "say hello\n") == "cut-off\nanswered bo\n"
    expect receive("bo") == "call 1 long\nheard hello\n"
  })
}

test "a volunteer who sends hangup and leaves at once has finished the call" {
  with_server(() => {
    sign_in("ann")
    start_call("ann", "a")
    _ = write_bytes("ann", "say Thank you\nhangup\n", 0s)
    close("ann")
    expect last_words("a") == "heard Thank you\nended\n"
  })
}

test "the next volunteer hears nothing that was left unsent in the broken call" {
  with_server(() => {
    sign_in("ann")
    start_call("ann", "a")
    expect first_call_of("bo") == "ready\n"
    expect send("a", "say {"x".repeat(1000)}\n".repeat(200)).contains("error not-delivered\n")
    close("ann")
    expect receive("a") == "cut-off\nanswered bo\n"
    expect receive("bo") == "call 1 long\n"
  })
}

test "when volunteers drop as another asks for a call, every donor is kept and one is answered" {
  with_server(["--limit", "9"], () => {
    for name in ["ann", "bo", "cy"] { sign_in(name) }
    sign_in_producer()
    start_call("ann", "a")
    start_call("bo", "b")
    simulate(only: [], () => {
      _ = tasks.all(() => close("ann"), () => close("bo"), () => send("cy", "ready\n"))
    })

    told = ["a", "b"].map(name => receive(name))
    expect told.all(lines => lines.starts_with("cut-off\n") and not lines.contains("ended"))
    expect told.count(lines => lines.ends_with("answered cy\n")) == 1
    expect appeal_row(0).contains(" calls=2 waiting=1 talking=1 finished=0 abandoned=0 ")
  })
}

// ## Patience

test "the curve learns from hang-ups, answers and those still holding" {
  with_server(() => {
    sign_in("ann")
    sign_in_producer()
    _ = tasks.map(["a", "b", "c", "d"], caller => send(caller, "call\n"))
    wait(10s)
    close("d")
    wait(5s)
    _ = send("ann", "ready\n")
    wait(5s)
    expect send("ann", "hangup\n") == "ended\n"
    waiting = ["a", "b", "c"].filter(caller => receive(caller) == "")
    close(waiting[0])
    wait(5s)
    expect send("pat", "curve\n").lines() == [
      "second 10 at-risk=4 hung-up=1 holding=0.750",
      "second 20 at-risk=2 hung-up=1 holding=0.375",
      "end",
    ]
  })
}

test "an answered call isn't a hang-up, however it ends" {
  with_server(() => {
    sign_in("ann")
    sign_in_producer()
    _ = send("a", "call\n")
    wait(5s)
    _ = send("ann", "ready\n")
    side = each("a", "ann")
    is_dropped = each(true, false)
    if is_dropped { close(side) } else { _ = send(side, "hangup\n") }
    wait(1s)
    expect send("pat", "curve\n") == "end\n"
    finished = if is_dropped and side == "ann" { 0 } else { 1 }
    expect appeal_row(0).contains(" finished={finished} abandoned=0 ")
  })
}

test "a caller who is turned away says nothing about patience" {
  with_server(["--max-waiting", "1"], () => {
    sign_in_producer()
    _ = send("a", "call\n")
    expect last_words("b", "call\n") == "busy\n"
    close("a")
    wait(1s)
    expect send("pat", "curve\n") == "second 0 at-risk=1 hung-up=1 holding=0.000\nend\n"
  })
}
