// Donors whose volunteer's connection ends during the call.
import sim
import tasks
import server/listener
import server/scenarios { close, wait, write_bytes }
import ../main { with_listener, with_server }
import ../talk
import ./helpers {
  appeal_row, first_call_of, last_words, receive, send, send_at_once, sign_in, sign_in_producer,
  stand_by, start_call, status_of, surge,
}

with scenarios

// Has a volunteer who is signed in take a call from a new caller, and then drop.
fn cut_off(volunteer: Str, caller: Str) {
  start_call(volunteer, caller)
  close(volunteer)
  expect receive(caller) == "cut-off\nholding 1\n"
}

test "a donor whose volunteer drops goes back on hold, and finishes with the next" {
  with_server(() => {
    sign_in("ann")
    sign_in_producer()
    cut_off("ann", "a")
    expect send("a", "say hello\n") == "error not-in-a-call\n"
    expect appeal_row(0)
      == "appeal 0 calls=1 waiting=1 talking=0 finished=0 abandoned=0 turned-away=0 predicted=1.00 losses=1.00 booked=0 won-back=0 name=Before the first appeal"

    expect first_call_of("bo") == "call 1 long\n"
    expect send("a", "say hello\n") == "answered bo\n"
    expect send("bo", "hangup\n") == "heard hello\nended\n"
    expect appeal_row(0).contains(" calls=1 waiting=0 talking=0 finished=1 ")
  })
}

test "a donor who is cut off goes straight to a ready volunteer, and the broken call isn't timed" {
  with_server(() => {
    sign_in_producer()
    for name in ["ann", "bo"] { expect first_call_of(name) == "ready\n" }
    expect send("a", "call\n") == "answered ann\n"
    wait(30s)
    close("ann")
    expect receive("a") == "cut-off\nanswered bo\n"
    expect receive("bo") == "call 1 long\n"
    expect send("pat", "status\n").starts_with("line waiting=0 talking=1 on-duty=1 ")
    expect status_of("long-seconds") == "120"
  })
}

test "a donor who is cut off goes first, keeps their appeal, and gets a script chosen afresh" {
  with_server(() => {
    sign_in("ann")
    sign_in_producer()
    start_call("ann", "a")
    surge(2)
    expect send("pat", "appeal Ward\n") == "on-air 1\n"
    close("ann")
    expect ["a", "caller-0", "caller-1"].map(name => receive(name))
      == ["cut-off\nholding 1\n", "", ""]
    expect send("d", "call\n") == "holding 4\n"
    expect appeal_row(0).contains(" calls=3 waiting=3 ")
    expect appeal_row(1).contains(" calls=1 waiting=1 ")
    expect first_call_of("bo") == "call 1 short\n"
  })
}

test "a full line takes back a donor who is cut off, and is busy until it has room" {
  with_server(["--max-waiting", "1"], () => {
    sign_in("ann")
    sign_in_producer()
    start_call("ann", "a")
    surge(1)
    close("ann")
    expect receive("a") == "cut-off\nholding 1\n"
    expect status_of("waiting") == "2"
    expect last_words("c", "call\n") == "busy\n"
    expect first_call_of("bo") == "call 1 long\n"
    expect last_words("d", "call\n") == "busy\n"
  })
}

test "a donor who is cut off may book a ring-back" {
  with_server(() => {
    sign_in("ann")
    sign_in_producer()
    cut_off("ann", "a")
    expect last_words("a", "ringback 5550101\n") == "booked\n"
    expect first_call_of("bo") == "dial 1 5550101\n"
    close("bo")
    wait(1ms)
    expect send("pat", "ringbacks\n")
      == "ringback 1 appeal=0 missed=0 dialing=no phone=5550101\nend\n"
    expect appeal_row(0).contains(" calls=1 waiting=1 ") and appeal_row(0).contains(" booked=1 ")
  })
}

test "a reserve is summoned for a donor who is cut off, and may be cut off too" {
  with_server(() => {
    sign_in("ann")
    stand_by("bo")
    sign_in_producer()
    cut_off("ann", "a")
    wait(1800ms)
    expect receive("bo") == "summoned\n"
    expect send("bo", "ready\n") == "call 1 long\n"
    close("bo")
    expect receive("a") == "answered bo\ncut-off\nholding 1\n"
    expect appeal_row(0).contains(" calls=1 waiting=1 talking=0 finished=0 ")
  })
}

test "a volunteer's hangup or the donor's own drop still finishes a call" {
  with_server(() => {
    for name in ["ann", "bo"] { sign_in(name) }
    sign_in_producer()
    start_call("ann", "a")
    start_call("bo", "b")
    expect send("ann", "hangup\n") == "ended\n"
    close("ann")
    expect last_words("a") == "ended\n"
    close("b")
    expect receive("bo") == "ended\n"
    expect appeal_row(0).contains(" calls=2 waiting=0 talking=0 finished=2 ")
  })
}

test "donors who are cut off hold in the order that they rang, whichever is cut off first" {
  (first, second, told_b) = each(("ann", "bo", "holding 2"), ("bo", "ann", "holding 1"))
  with_server(["--limit", "9"], () => {
    for name in ["ann", "bo", "cy"] { sign_in(name) }
    start_call("ann", "a")
    start_call("bo", "b")
    surge(1)
    close(first)
    wait(1s)
    close(second)
    expect [receive("a"), receive("b")] == ["cut-off\nholding 1\n", "cut-off\n{told_b}\n"]
    expect send("cy", "ready\nhangup\n".repeat(3))
      == "call 1 long\nended\ncall 2 long\nended\ncall 3 long\nended\n"
  })
}

test "a hold after a cut-off is no part of the curve, however it ends" {
  (line, counts) = each(
    ("", "waiting=1 talking=0 finished=0 abandoned=1"),
    ("hangup\n", "waiting=0 talking=0 finished=0 abandoned=2"),
    ("ringback 5550101\n", "waiting=1 talking=0 finished=0 abandoned=1"),
  )
  with_server(() => {
    sign_in("ann")
    sign_in_producer()
    cut_off("ann", "a")
    surge(1)
    wait(10s)
    close("caller-0")
    wait(10s)
    _ = send("a", line)
    expect send("pat", "curve\n") == "second 10 at-risk=1 hung-up=1 holding=0.000\nend\n"
    expect appeal_row(0).contains(" calls=2 {counts} ")
  })
}

test "a donor may be cut off again and again, and is still one hold of the five needed" {
  with_server(() => {
    sign_in_producer()
    surge(1)
    for _ in 0..20 {
      wait(10m)
      expect first_call_of("ann") == "call 1 long\n"
      close("ann")
      expect receive("caller-0") == "answered ann\ncut-off\nholding 1\n"
    }

    expect first_call_of("ann") == "call 1 long\n"
    _ = send_at_once("late", 1, "call\n")
    expect status_of("long-losses") == "0.63"  // This is from the first guesses alone.
    expect appeal_row(0).contains(" calls=2 waiting=1 talking=1 finished=0 abandoned=0 ")
  })
}

test "a donor's risk runs from the cut-off, even past a curve that ends at zero" {
  with_server(["--limit", "9"], () => {
    sign_in_producer()
    early = send_at_once("early", 5, "call\n")
    wait(10s)
    for name in early { close(name) }
    for name in ["ann", "bo"] { sign_in(name) }
    start_call("ann", "a")
    start_call("bo", "b")
    wait(10m)
    close("ann")
    expect receive("a") == "cut-off\nholding 1\n"

    // They have 30 s to wait, and nobody has held for over 10 s.
    expect status_of("long-losses") == "1.00"

    // Once they have, the 30 s go at a patience of (120 + 50) / 6 s.
    wait(11s)
    expect status_of("long-losses") == "0.65"
    expect appeal_row(0).contains(" predicted=0.65 ")
    expect send("bo", "hangup\nready\n") == "ended\ncall 6 long\n"
  })
}

test "a volunteer who times out or is stopped cuts the donor off, and doesn't take them along" {
  is_stopped = each(false, true)
  sim.allow_panics(if is_stopped { 1 } else { 0 })
  limits = tasks.Limits { memory: 48 << 10 }  // A flood of commands goes over this.
  with_listener(listener.Options { ..talk.options, limits }, [], () => {
    sign_in("ann")
    start_call("ann", "a")
    expect first_call_of("bo") == "ready\n"
    _ = write_bytes("ann", if is_stopped { "ready\n".repeat(10_000) } else { "hang" }, 0s)
    wait(61s)
    expect sim.panic_count() == if is_stopped { 1 } else { 0 }
    expect send("a", "say hello\n") == "cut-off\nanswered bo\n"
    expect receive("bo") == "call 1 long\nheard hello\n"
  })
}

test "a volunteer who sends hangup and leaves at once has finished the call" {
  with_server(() => {
    sign_in("ann")
    start_call("ann", "a")
    _ = write_bytes("ann", "say Thank you\nhangup\n", 0s)
    close("ann")
    expect last_words("a") == "heard Thank you\nended\n"
  })
}

test "a last line with no ending isn't carried out, so it neither ends a call nor books" {
  with_server(() => {
    sign_in("ann")
    sign_in_producer()
    start_call("ann", "a")
    _ = write_bytes("ann", "say Thank you\nhangup", 0s)
    close("ann")
    expect receive("a") == "heard Thank you\ncut-off\nholding 1\n"

    _ = write_bytes("a", "ringback 5550101", 0s)
    close("a")
    wait(1ms)
    expect appeal_row(0).contains(" calls=1 waiting=0 talking=0 finished=0 abandoned=1 ")
    expect send("pat", "ringbacks\ncurve\n") == "end\nend\n"
  })
}

test "the next volunteer hears nothing that was left unsent in the broken call" {
  with_server(() => {
    sign_in("ann")
    start_call("ann", "a")
    expect first_call_of("bo") == "ready\n"
    expect send("a", "say {"x".repeat(1000)}\n".repeat(200)).contains("error not-delivered\n")
    close("ann")
    expect receive("a") == "cut-off\nanswered bo\n"
    expect receive("bo") == "call 1 long\n"
  })
}

test "when volunteers drop as another asks for a call, every donor is kept and one is answered" {
  with_server(["--limit", "9"], () => {
    for name in ["ann", "bo", "cy"] { sign_in(name) }
    sign_in_producer()
    start_call("ann", "a")
    start_call("bo", "b")
    simulate(only: [], () => {
      _ = tasks.all(() => close("ann"), () => close("bo"), () => send("cy", "ready\n"))
    })

    told = ["a", "b"].map(name => receive(name))
    expect told.all(lines => lines.starts_with("cut-off\n") and not lines.contains("ended"))
    expect told.count(lines => lines.ends_with("answered cy\n")) == 1
    expect appeal_row(0).contains(" calls=2 waiting=1 talking=1 finished=0 abandoned=0 ")
  })
}
