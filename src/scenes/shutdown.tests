// What each client is sent when the server stops, and what becomes of the bookings.
import fake_net
import tasks
import server/scenarios { checkpoint, send_sigterm, wait }
import ../main { with_server }
import ./helpers {
  book, catch_up, connect_slow_reader, first_call_of, talk_nonstop, last_words, send, sign_in,
  sign_in_producer, start_call, token,
}

with scenarios

// Sends SIGTERM, and does this a little later. Returns once the server has exited with 0.
fn stop_during(delay: Duration, meanwhile: fn()) {
  since = checkpoint()
  _ = tasks.all(
    () => {
      wait(delay)
      meanwhile()
    },
    () => send_sigterm(),
  )
  expect since.exit_codes() == [0]
}

// ## Saying goodbye

test "a shutdown tells those on hold, and doesn't wait for them" {
  with_server(() => {
    _ = send("a", "call\n")
    since = checkpoint()
    send_sigterm()
    expect since.exit_codes() == [0]
    expect checkpoint().at - since.at < 1000
    expect last_words("a") == "closing\n"
  })
}

test "a shutdown tells a donor who is in a call that it's closing" {
  with_server(() => {
    sign_in("ann")
    start_call("ann", "a")
    expect first_call_of("bo") == "ready\n"
    since = checkpoint()
    simulate(only: [], () => send_sigterm())
    expect since.exit_codes() == [0]
    expect [last_words("a"), last_words("bo")] == ["closing\n", "closing\n"]
  })
}

test "a shutdown lets a client who is behind catch up before it tells them" {
  with_server(() => {
    ann = connect_slow_reader("volunteer {token("ann")}\nready\n")
    _ = send("a", "call\n")
    heard = talk_nonstop("a", 200)
    (_, told) = tasks.all(
      () => send_sigterm(),
      () => {
        wait(1s)
        catch_up(ann)
      },
    )

    expect told == "paused\nready\ncall 1 long\n{heard}closing\n"
  })
}

test "with nobody on the list, a producer is only told that it's closing" {
  with_server(() => {
    sign_in_producer()
    send_sigterm()
    expect last_words("pat") == "closing\n"
  })
}

// ## Bookings

test "a shutdown grants no booking, and sends producers the list" {
  with_server(() => {
    since = checkpoint()
    sign_in_producer()
    book("5550101")
    expect send("b", "call\nringback 555") == "holding 1\n"
    stop_during(300ms, () => { expect last_words("b", "0102\n") == "closing\n" })
    expect last_words("pat")
      == "ringback 1 appeal=0 missed=0 dialing=no phone=5550101\nend\nclosing\n"
    expect since.was_logged("1 booking left") and not since.was_logged("55501")
  })
}

test "at a shutdown, a bad number is still refused, and one that's on the list gets closing" {
  with_server(() => {
    since = checkpoint()
    sign_in_producer()
    book("5550101")
    expect send("b", "call\nringback 555") == "holding 1\n"
    expect send("c", "call\nringback 555") == "holding 2\n"
    stop_during(300ms, () => {
      expect last_words("b", "0101\n") == "closing\n"
      expect last_words("c", "\n") == "error bad-number\nclosing\n"
    })

    expect last_words("pat")
      == "ringback 1 appeal=0 missed=0 dialing=no phone=5550101\nend\nclosing\n"
    expect since.was_logged("stopped with 1 booking left")
  })
}

test "whenever donors book around a shutdown, each producer's last list has just the booked" {
  // What the producer has sent beforehand, and the reply.
  (input, reply) = each(("", ""), ("ringbacks\n", "end\n"), ("ringb", ""), ("x".repeat(2000), ""))
  delay = each(0ms, 1ms, 300ms, 3s)
  with_server(() => {
    since = checkpoint()
    sign_in_producer()
    expect send("other", "producer {token("pat")}\n{input}") == "ok\n{reply}"
    donors = List.filled_by(4, n => connect_slow_reader("call\nringback 555010{n}"))
    book("5550199")
    donors[0].add("\n")
    simulate(only: [], () => {
      _ = tasks.all(
        () => donors[1].add("\n"),
        () => stop_during(delay, () => {
          donors[2].add(each("\n", "\nhangup\n")) catch _ {}  // The server may have gone.
        }),
      )
    })

    var list = ""
    for n, donor in donors {
      told = catch_up(donor).trim_prefix("holding {n + 1}\n")
      expect told is "booked\n" | "closing\n"
      expect told == "closing\n" or n < 2 or (n == 2 and delay < 300ms)
      if told == "booked\n" {
        list += "ringback {n + 1} appeal=0 missed=0 dialing=no phone=555010{n}\n"
      }
    }

    list += "ringback 5 appeal=0 missed=0 dialing=no phone=5550199\n"
    for name in ["pat", "other"] { expect last_words(name) == "{list}end\nclosing\n" }
    expect since.was_logged("{list.lines().size} booking") and not since.was_logged("55501")
  })
}

test "a producer who is slow to read a long list still gets all of it at a shutdown" {
  with_server(() => {
    sign_in_producer()
    for n in 0..20 { book("{5_550_000 + n}") }
    list = send("pat", "ringbacks\n")
    fake_net.Network.set_faults(fake_net.Faults { ..fake_net.no_faults, buffer_bytes: 256 })
    pat = connect_slow_reader("producer {token("pat")}\n")
    if each(false, true) { _ = send("slow", "call\nhang") }  // The shutdown waits for this one.
    stop_during(4s, () => { expect catch_up(pat) == "ok\n{list}closing\n" })
  })
}

test "a ringback from a call is refused as usual at a shutdown" {
  with_server(() => {
    sign_in("ann")
    start_call("ann", "a")
    _ = send("a", "ringback 555")
    stop_during(300ms, () => {
      expect last_words("a", "0101\n") == "error in-a-call\nclosing\n"
    })
  })
}
