// What the forecast learns from donors' holds and volunteers' calls.
import tasks
import server/scenarios { close, wait, write_bytes }
import ../main { with_server }
import ./helpers {
  appeal_row, call_lengths, last_words, receive, send, send_at_once, sign_in, sign_in_producer,
  start_call, status_of, surge, token,
}

with scenarios

// ## Patience

test "the curve learns from hang-ups, answers and those still holding" {
  with_server(() => {
    sign_in("ann")
    sign_in_producer()
    _ = tasks.map(["a", "b", "c", "d"], caller => send(caller, "call\n"))
    wait(10s)
    close("d")
    wait(5s)
    _ = send("ann", "ready\n")
    wait(5s)
    expect send("ann", "hangup\n") == "ended\n"
    waiting = ["a", "b", "c"].filter(caller => receive(caller) == "")
    close(waiting[0])
    wait(5s)
    expect send("pat", "curve\n").lines() == [
      "second 10 at-risk=4 hung-up=1 holding=0.750",
      "second 20 at-risk=2 hung-up=1 holding=0.375",
      "end",
    ]
  })
}

test "an answered call isn't a hang-up, however it ends" {
  with_server(() => {
    sign_in("ann")
    sign_in_producer()
    _ = send("a", "call\n")
    wait(5s)
    _ = send("ann", "ready\n")
    side = each("a", "ann")
    is_dropped = each(true, false)
    if is_dropped { close(side) } else { _ = send(side, "hangup\n") }
    wait(1s)
    expect send("pat", "curve\n") == "end\n"
    finished = if is_dropped and side == "ann" { 0 } else { 1 }
    expect appeal_row(0).contains(" finished={finished} abandoned=0 ")
  })
}

test "a caller who is turned away says nothing about patience" {
  with_server(["--max-waiting", "1"], () => {
    sign_in_producer()
    _ = send("a", "call\n")
    expect last_words("b", "call\n") == "busy\n"
    close("a")
    wait(1s)
    expect send("pat", "curve\n") == "second 0 at-risk=1 hung-up=1 holding=0.000\nend\n"
  })
}

test "the first guess at patience comes from its option" {
  // The wait is 120 s, which loses 1 - 1/e^(120 s / guess) of a caller.
  (guess, losses) = each(("1m", "0.86"), ("2m", "0.63"), ("8m", "0.22"))
  with_server(["--patience", guess], () => {
    sign_in("ann")
    sign_in_producer()
    start_call("ann", "a")
    surge(1)
    expect status_of("long-losses") == losses
  })
}

// ## Holds that few have reached

// Has this many donors ring at once, with two volunteers ready and five reserves standing by.
// Returns the reserves' connections.
fn ring_with_reserves(donors: Size) -> List<Text> {
  _ = send_at_once("desk", 2, "volunteer {token("bo")}\nready\n")
  reserves = send_at_once("reserve", 5, "volunteer {token("cy")}\nreserve\n")
  _ = send_at_once("caller", donors, "call\n")
  reserves
}

// Returns the forecast as ten donors ring, and how many reserves are then summoned.
fn first_surge() -> Text {
  reserves = ring_with_reserves(10)
  figures = send("pat", "status\n")
    .words()
    .filter(word => word.starts_with("script=") or word.contains("-losses="))
    .join(" ")
  wait(2s)
  "{figures} summoned={reserves.count(name => receive(name).ends_with("summoned\n"))}"
}

const forecast_from_the_guess = "script=short long-losses=6.02 short-losses=5.53 summoned=5"

test "a test call that held for ten minutes doesn't hide the first surge" {
  has_test_call = each(false, true)
  with_server(() => {
    sign_in_producer()
    if has_test_call {
      _ = send_at_once("tester", 1, "call\n")
      wait(600s)
      _ = write_bytes("ann", "volunteer {token("ann")}\nready\n", 0s)
      wait(120s)
      expect send("ann", "hangup\npause\n") == "paused\ncall 1 long\nended\npaused\n"
    }

    expect first_surge() == forecast_from_the_guess
  })
}

test "four long holds have no say in the forecast and five do, and the curve shows both" {
  (donors, expected) = each(
    (4, forecast_from_the_guess),
    (5, "script=long long-losses=0.00 short-losses=0.00 summoned=0"),
  )
  with_server(() => {
    sign_in_producer()
    early = send_at_once("early", donors, "call\n")
    wait(600s)
    for name in early { close(name) }
    expect first_surge() == expected
    expect send("pat", "curve\n")
      == "second 600 at-risk={donors} hung-up={donors} holding=0.000\nend\n"
  })
}

test "the curve and the average rate both stop where fewer than five were at risk" {
  with_server(() => {
    sign_in_producer()
    early = send_at_once("early", 6, "call\n")
    for place, gap in [10s, 10s, 80s, 0s, 0s, 0s] {
      wait(gap)
      close(early[place])
    }

    sign_in("ann")
    _ = send("ann", "ready\n")
    _ = send_at_once("caller", 2, "call\n")

    // The curve falls to 2/3 in 21 s. The other 99 s go at a patience of (120 + 60 + 50) / 3 s.
    expect status_of("long-losses") == "0.82"
  })
}

test "with fewer than five holds, the guess is all that counts, however long a donor has held" {
  with_server(() => {
    sign_in("ann")
    sign_in_producer()
    _ = send_at_once("caller", 2, "call\n")
    wait(600s)
    _ = write_bytes("ann", "ready\n", 0s)
    wait(1ms)
    expect status_of("long-losses") == "0.63"
  })
}

// ## The lengths of calls

test "a call's length is learned for its own script, unless its volunteer drops" {
  // A call of 90 s is averaged with a guess that counts as five calls.
  (limit, script, lengths) = each(("9", "long", "65 30"), ("0", "short", "60 40"))
  with_server(["--limit", limit, "--long-call", "60s", "--short-call", "30s"], () => {
    sign_in("ann")
    sign_in_producer()
    surge(2)
    wait(20s)  // The hold is no part of the call.
    expect send("ann", "ready\n") == "call 1 {script}\n"
    wait(90s)
    expect call_lengths() == "60 30"

    side = each("caller-0", "ann")
    is_dropped = each(true, false)
    if is_dropped { close(side) } else { _ = send(side, "hangup\n") }
    wait(1s)
    expect call_lengths() == if is_dropped and side == "ann" { "60 30" } else { lengths }
  })
}

test "the gap before ready is learned for both scripts, unless it was a break" {
  (gap, lengths) = each((12s, "62 32"), (29s, "64 34"), (31s, "60 30"))
  with_server(["--long-call", "60s", "--short-call", "30s"], () => {
    sign_in("ann")
    sign_in_producer()
    start_call("ann", "a")
    _ = send("ann", "hangup\n")
    expect call_lengths() == "60 30"
    wait(gap)
    expect send("ann", "ready\n") == "ready\n"
    expect call_lengths() == lengths
  })
}

// Has ann, who is signed in, take a call that lasts exactly this long.
fn take_call(caller: Str, length: Duration) {
  _ = write_bytes(caller, "call\n", 0s)
  _ = write_bytes("ann", "ready\n", 0s)
  wait(length)
  _ = write_bytes("ann", "hangup\n", 0s)
}

test "test calls that end at once don't hide a surge" {
  with_server(() => {
    sign_in("ann")
    sign_in_producer()
    for n in 0..20 { take_call("tester-{n}", 1ms) }
    _ = write_bytes("ann", "pause\n", 0s)
    reserves = ring_with_reserves(5)
    expect send("pat", "status\n")
      == "line waiting=3 talking=2 on-duty=2 summoned=0 standing-by=5 script=short limit=1.00 long-losses=2.00 long-seconds=120 short-losses=1.94 short-seconds=45 booked=0\nend\n"
    expect appeal_row(0).contains(" calls=25 waiting=3 talking=2 finished=20 ")
    wait(1500ms)
    expect receive(reserves[0]) == "paused\nstanding-by\nsummoned\n"
  })
}

test "a long call of 11 s isn't timed and one of 12 s is, and both have finished" {
  with_server(() => {
    sign_in("ann")
    sign_in_producer()
    take_call("a", 11s)
    _ = write_bytes("ann", "ready\n", 0s)
    expect status_of("long-seconds") == "120"
    take_call("b", 12s)
    wait(1ms)
    expect status_of("long-seconds") == "102"
    expect appeal_row(0).contains(" finished=2 ")
  })
}
