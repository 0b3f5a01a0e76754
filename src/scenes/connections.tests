// Lines that make no sense, connections that end, and a machine that runs out of them.
import fake_net
import net
import random
import sim
import tasks
import server/listener
import server/scenarios { close, wait, write_bytes }
import ../main { with_listener, with_server }
import ../talk
import ./helpers {
  Gateway, public_address, appeal_row, first_call_of, last_words, receive, send, sign_in,
  sign_in_producer, start_call, token,
}

with scenarios

// ## Bad lines

test "a bad first line closes the connection" {
  with_server(() => {
    expect last_words("a", "hello\ncall\n") == "error bad-greeting\n"
  })
}

test "a first line that's too long is refused like any other" {
  with_server(() => {
    expect last_words("a", "volunteer {"x".repeat(2000)}\n") == "error bad-greeting\n"
  })
}

test "a line that can't be obeyed gets one refusal, whoever sends it and however long it is" {
  greeting = each("", "call\n", "volunteer {token("ann")}\n", "producer {token("pat")}\n")
  line = each("", "hello ", "volunteer ", "producer ", "say ")
    .pad_end(each(0, 1024, 1025, 20_000), fill: '?')
  with_server(() => {
    _ = send("a", greeting)
    reply = send("a", line + each("\n", "\r\n"))
    expect reply.lines().size == 1 and reply.starts_with("error ")
  })
}

test "a client who is partway through an overlong line is sent nothing until it ends" {
  with_server(() => {
    _ = send("a", "call\n{"x".repeat(2000)}")
    expect first_call_of("ann") == "call 1 long\n"
    expect receive("a") == ""
    expect send("a", "\n") == "error too-long\nanswered ann\n"
  })
}

test "a producer's overlong line is refused when it ends, and their next lines follow in order" {
  with_server(() => {
    sign_in_producer()
    expect send("pat", "x".repeat(2000)) == ""
    wait(1s)
    expect receive("pat") == ""
    expect send("pat", "\nhello\nringbacks\nappeal Ward\n")
      == "error too-long\nerror bad-command\nend\non-air 1\n"
  })
}

test "a line that's left unfinished for a minute ends the hold" {
  with_server(() => {
    _ = send("a", "call\nhang")
    wait(58s)
    expect last_words("a") is none
    wait(3s)
    expect last_words("a") == ""
    expect send("b", "call\n") == "holding 1\n"
  })
}

// ## Leaving the others alone

test "connections that are refused or close leave a call and a hold alone" {
  with_server(["--max-waiting", "1"], () => {
    sign_in("ann")
    start_call("ann", "a")
    expect send("b", "call\n") == "holding 1\n"
    for n, (line, refusal) in [
      ("volunteer wrong", "error bad-token"),
      ("producer wrong", "error bad-token"),
      ("hello", "error bad-greeting"),
      ("x".repeat(2000), "error bad-greeting"),
      ("call", "busy"),
    ] {
      expect last_words("stranger-{n}", "{line}\n") == "{refusal}\n"
    }

    sign_in_producer()
    close("pat")
    expect receive("silent") == ""
    close("silent")

    for name in ["a", "b", "ann"] { expect receive(name) == "" }
    sign_in_producer()
    expect appeal_row(0)
      .contains(" calls=3 waiting=1 talking=1 finished=0 abandoned=0 turned-away=1 ")
  })
}

test "however a connection that was let in ends, it leaves other calls and holds alone" {
  (lines, is_dropped) = each(
    ("call\nhangup\n", false),
    ("call\n", true),
    ("call\nhang", false),  // This one times out.
    ("volunteer {token("bo")}\nhangup\n", true),
    ("volunteer {token("bo")}\nrea", false),
    ("producer {token("pat")}\nsta", false),
  )
  with_server(() => {
    sign_in("ann")
    start_call("ann", "a")
    expect send("b", "call\n") == "holding 1\n"
    _ = send("other", lines)
    if is_dropped { close("other") } else if not lines.ends_with("\n") { wait(61s) }

    for name in ["a", "b", "ann"] { expect receive(name) == "" }
    sign_in_producer()
    expect appeal_row(0).contains(" waiting=1 talking=1 finished=0 ")
  })
}

test "a volunteer who is refused for want of room leaves a call and a hold alone" {
  listening = listener.Options { ..talk.options, max_connections: 16 }
  with_listener(listening, ["--max-waiting", "12"], () => {
    sign_in("ann")
    start_call("ann", "a")
    expect send("b", "call\n") == "holding 1\n"
    expect last_words("bo", "volunteer {token("bo")}\n") == "error too-many-volunteers\n"
    for name in ["a", "b", "ann"] { expect receive(name) == "" }
  })
}

test "a caller whose task is stopped is counted once, and the others carry on" {
  sim.allow_panics(2)
  limits = tasks.Limits { memory: 48 << 10 }  // A flood of commands goes over this.
  with_listener(listener.Options { ..talk.options, limits }, [], () => {
    sign_in("ann")
    sign_in_producer()
    start_call("ann", "a")
    for caller in ["b", "c"] { _ = send(caller, "call\n") }
    for caller in ["a", "b"] { _ = write_bytes(caller, "ready\n".repeat(10_000), 0s) }
    wait(1s)
    expect sim.panic_count() == 2
    expect appeal_row(0).contains(" calls=3 waiting=1 talking=0 finished=1 abandoned=1 ")
    expect send("ann", "ready\n") == "ended\ncall 3 long\n"
  })
}

// ## Running out of connections

test "a thousand volunteers may sign in, and another when one leaves" {
  with_server(() => {
    greeting = "volunteer {token("ann")}\n"
    for n in 0..1000 { expect send("desk-{n}", greeting) == "paused\n" }
    expect last_words("x", greeting) == "error too-many-volunteers\n"
    close("desk-0")
    wait(100ms)
    expect send("y", greeting) == "paused\n"
  })
}

test "on a small machine, a donor who rings while the volunteers are busy is still counted" {
  listening = listener.Options { ..talk.options, max_connections: 16 }
  with_listener(listening, ["--max-waiting", "12"], () => {
    sign_in_producer()
    for n in 0..3 { _ = send("desk-{n}", "volunteer {token("ann")}\nready\n") }
    for n in 0..16 { _ = send("caller-{n}", "call\n") }
    expect appeal_row(0).contains(" calls=16 waiting=12 ")
  })
}

test "however donors and volunteers arrive, each donor is counted and the line can fill" {
  connections = each(16, 23, 40)
  max_waiting = each(1, connections / 2, connections * 3 / 4)
  volunteer_percent = each(10, 50, 90)
  address = each("127.0.0.1", "10.1.2.3", public_address)
  listening = listener.Options { ..talk.options, max_connections: connections }
  with_listener(listening, ["--max-waiting", "{max_waiting}"], () => {
    sign_in_producer()
    var gateway = Gateway { address }, rng = random.new(1)
    var rung = 0, volunteers = 0
    while rung < connections or volunteers == 0 {
      if rng.below(100) < volunteer_percent {
        reply = gateway.greet("volunteer {token("ann")}\nready\n")
        if reply.starts_with("paused\n") {
          volunteers += 1
        } else {
          expect reply == "error too-many-volunteers\n" and volunteers > 0
        }
      } else {
        _ = gateway.greet("call\n")
        rung += 1
      }
    }

    for _ in 0..connections { _ = gateway.greet("call\n") }
    expect appeal_row(0)
      .contains(" calls={rung + connections} waiting={max_waiting} talking={volunteers} ")
  })
}

test "a volunteer can sign in through a public gateway whose donors have filled the line" {
  listening = listener.Options { ..talk.options, max_connections: 16 }
  with_listener(listening, ["--max-waiting", "12"], () => {
    var gateway = Gateway { address: public_address }
    for place in 1..=12 { expect gateway.greet("call\n") == "holding {place}\n" }
    expect gateway.greet("volunteer {token("ann")}\n") == "paused\n"
    expect gateway.greet("call\n") == "busy\n"
  })
}

test "an address that takes every connection and says nothing doesn't keep a donor out" {
  listening = listener.Options { ..talk.options, max_connections: 16 }
  with_listener(listening, ["--max-waiting", "12"], () => {
    fake_net.at(public_address)
    silent = List.filled_by(16, _ => net.connect("127.0.0.1", 8090))
    wait(6s)
    expect send("a", "call\n") == "holding 1\n"
    expect silent.count(socket => Net.peek(socket) is :quiet) == 15
  })
}
