// Holding, being answered, and the conversation.
import tasks
import server/scenarios { checkpoint, close, wait }
import ../main { with_server }
import ./helpers { appeal_row, last_words, receive, send, sign_in, sign_in_producer, start_call }

with scenarios

// ## Holding

test "callers hold in order, and a full line is busy" {
  with_server(["--max-waiting", "2"], () => {
    expect send("a", "call\n") == "holding 1\n"
    expect send("b", "call\n") == "holding 2\n"
    expect last_words("c", "call\n") == "busy\n"
  })
}

test "hanging up or dropping the connection frees a place" {
  with_server(["--max-waiting", "1"], () => {
    expect send("a", "call\n") == "holding 1\n"
    expect last_words("a", "hangup\n") == "ended\n"
    expect send("b", "call\n") == "holding 1\n"
    close("b")
    wait(100ms)
    expect send("c", "call\n") == "holding 1\n"
  })
}

test "a caller keeps their place through silence and a typo" {
  with_server(() => {
    _ = send("a", "call\n")
    wait(3m)
    expect send("a", "hello?\n") == "error bad-command\n"
    expect send("b", "call\n") == "holding 2\n"
  })
}

test "hours of silence end no hold, no call and no sign-in" {
  with_server(() => {
    for name in ["ann", "bo"] { sign_in(name) }
    sign_in_producer()
    start_call("ann", "a")
    _ = send("b", "call\n")
    wait(5h)
    expect appeal_row(0).contains(" calls=2 waiting=1 talking=1 ")
    expect send("bo", "ready\n") == "call 2 long\n"
  })
}

test "callers who ring at once don't overfill the line" {
  with_server(["--max-waiting", "2"], () => {
    replies = simulate(only: [], () => tasks.map_index(3, i => send("caller-{i}", "call\n")))
    expect replies.sorted() == ["busy\n", "holding 1\n", "holding 2\n"]
  })
}

// ## Answering

test "callers are answered in order, each when a volunteer asks" {
  with_server(() => {
    sign_in("ann")
    _ = send("a", "call\n")
    _ = send("b", "call\n")
    expect send("ann", "ready\n") == "call 1 long\n"
    expect receive("a") == "answered ann\n"

    expect send("ann", "hangup\n") == "ended\n"
    expect last_words("a") == "ended\n"
    expect receive("b") == ""
    expect send("ann", "ready\n") == "call 2 long\n"
  })
}

test "a new caller goes to whoever has been ready for longest, and not to one who paused" {
  with_server(() => {
    for name in ["ann", "bo", "cy"] { sign_in(name) }
    for name in ["cy", "bo", "ann"] { expect send(name, "ready\n") == "ready\n" }
    expect send("cy", "pause\n") == "paused\n"
    expect send("a", "call\n") == "answered bo\n"
    expect send("b", "call\n") == "answered ann\n"
    expect send("c", "call\n") == "holding 1\n"
  })
}

test "a volunteer who says ready twice keeps their turn" {
  with_server(() => {
    for name in ["ann", "bo"] { sign_in(name) }
    for name in ["ann", "bo", "ann"] { expect send(name, "ready\n") == "ready\n" }
    expect send("a", "call\n") == "answered ann\n"
  })
}

test "when either side drops, the other is told" {
  with_server(() => {
    sign_in("ann")
    _ = send("a", "call\n")
    _ = send("ann", "ready\n")
    close("a")
    expect receive("ann") == "ended\n"

    _ = send("ann", "ready\n")
    expect send("b", "call\n") == "answered ann\n"
    close("ann")
    expect receive("b") == "cut-off\nholding 1\n"
  })
}

test "commands that don't fit are refused" {
  with_server(() => {
    sign_in("ann")
    expect send("ann", "hangup\n") == "error not-in-a-call\n"
    expect send("a", "call\nready\n") == "holding 1\nerror bad-command\n"
    expect send("ann", "ready\nready\npause\n") == "call 1 long\nerror in-a-call\nerror in-a-call\n"
  })
}

test "volunteers who ask at once don't get the same caller" {
  with_server(() => {
    names = ["ann", "bo", "cy"]
    for name in names { sign_in(name) }
    _ = send("a", "call\n")
    _ = send("b", "call\n")
    replies = simulate(only: [], () => tasks.map(names, name => send(name, "ready\n")))
    expect replies.sorted() == ["call 1 long\n", "call 2 long\n", "ready\n"]
  })
}

// ## Conversations

test "words reach the other person in the call, and nobody else" {
  with_server(() => {
    for name in ["ann", "bo"] { sign_in(name) }
    start_call("ann", "a")
    start_call("bo", "b")
    _ = send("c", "call\n")

    expect send("a", "say I'd like to give €20\r\n") == ""
    expect send("bo", "say Hello\nsay How much?\n") == ""
    expect send("c", "say Anyone there?\n") == "error not-in-a-call\n"
    heard = ["ann", "bo", "a", "b"].map(name => receive(name))
    expect heard == ["heard I'd like to give €20\n", "", "", "heard Hello\nheard How much?\n"]
  })
}

test "words for a donor who has just left don't reach the next one" {
  with_server(() => {
    sign_in("ann")
    start_call("ann", "a")
    _ = send("b", "call\n")
    simulate(only: [], () => {
      _ = tasks.all(
        () => send("a", "hangup\n"),
        () => send("ann", "say So that's card 4111\nready\n"),
      )
    })

    expect not receive("b").contains("4111")
  })
}

// Everything that's sent to those outside a call, while this is said in it.
fn seen_by_outsiders(words: Str) -> List<Text> {
  var seen = List<Text>()
  with_server(() => {
    since = checkpoint()
    for name in ["ann", "bo", "cy"] { sign_in(name) }
    sign_in_producer()
    start_call("ann", "a")
    start_call("bo", "b")
    _ = send("c", "call\n")
    for (speaker, listener) in [("a", "ann"), ("ann", "a")] {
      _ = send(speaker, "say {words}\n{words}\n")
      expect receive(listener) == "heard {words}\n"
    }

    _ = send("ann", "hangup\nsay {words}\nready\n")
    for name in ["b", "bo", "c", "cy"] { seen.push(send(name, "say Hello?\n")) }
    seen.push(send("pat", "status\nreport\ncurve\n"))
    seen.push(send("d", "call\n"))
    expect not since.was_logged(words) and not since.output().contains(words)
  })

  seen
}

test "nobody outside a call can tell what's said in it" {
  expect seen_by_outsiders("Card 4111") == seen_by_outsiders("Put me down for five hundred")
}

test "last words arrive before the end of the call" {
  with_server(() => {
    sign_in("ann")
    start_call("ann", "a")
    _ = send("ann", "say Thank you\nhangup\n")
    expect last_words("a") == "heard Thank you\nended\n"
  })
}

test "control characters and overlong lines are refused, and the call goes on" {
  with_server(() => {
    sign_in("ann")
    start_call("ann", "a")
    for line in [
      "say hi\rended\n",
      "say \x1b[2J\n",
      "say\n",
      "say \u{202e}01$\n",
      "say \u{85}\n",
      "hangup not yet\n",
    ] {
      expect send("a", line) == "error bad-command\n"
    }

    expect send("a", "say {"x".repeat(1021)}\n") == "error too-long\n"
    expect send("a", "say {"x".repeat(1020)}\n") == ""
    expect receive("ann") == "heard {"x".repeat(1020)}\n"
  })
}
