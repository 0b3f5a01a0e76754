// These tests run the real main on a simulated network and clock, so a wait takes no time and a
// race can be repeated.
import tasks
import server/scenarios { checkpoint, close, send_sigterm, wait, write_bytes }

with scenarios

fn with_server(flags: [Str] = [], scenario: fn()) {
  var settings: List<Str> = ["--listen", "127.0.0.1:8090"]
  settings.extend(flags)
  scenarios.run(main, settings: settings, scenario)
}

// Sends text on the named connection, which stays open, and returns what arrives promptly.
fn send(connection: Str, text: Str) -> Text {
  write_bytes(connection, text, 100ms).bytes().utf8_lossy()
}

fn receive(connection: Str) -> Text { send(connection, "") }

// Sends text, and returns the server's last words. It's none if the connection stays open.
fn last_words(connection: Str, text: Str = "") -> Text? {
  reply = write_bytes(connection, text, 100ms)
  if reply.is_closed() { reply.bytes().utf8_lossy() } else { none }
}

// ## Holding

test "callers hold in order, and a full line is busy" {
  with_server(["--max-waiting", "2"], () => {
    expect send("a", "call\n") == "holding 1\n"
    expect send("b", "call\n") == "holding 2\n"
    expect last_words("c", "call\n") == "busy\n"
  })
}

test "hanging up or dropping the connection frees a place" {
  with_server(["--max-waiting", "1"], () => {
    expect send("a", "call\n") == "holding 1\n"
    expect last_words("a", "hangup\n") == "ended\n"
    expect send("b", "call\n") == "holding 1\n"
    close("b")
    wait(100ms)
    expect send("c", "call\n") == "holding 1\n"
  })
}

test "a caller keeps their place through silence and a typo" {
  with_server(() => {
    _ = send("a", "call\n")
    wait(3m)
    expect send("a", "hello?\n") == "error bad-command\n"
    expect send("b", "call\n") == "holding 2\n"
  })
}

test "callers who ring at once don't overfill the line" {
  with_server(["--max-waiting", "2"], () => {
    replies = simulate(only: [], () => tasks.map_index(3, i => send("caller-{i}", "call\n")))
    expect replies.sorted() == ["busy\n", "holding 1\n", "holding 2\n"]
  })
}

test "a bad first line closes the connection" {
  with_server(() => {
    expect last_words("a", "hello\ncall\n") == "error bad-greeting\n"
  })
}

test "a shutdown tells those on hold, and doesn't wait for them" {
  with_server(() => {
    _ = send("a", "call\n")
    since = checkpoint()
    send_sigterm()
    expect since.exit_codes() == [0]
    expect checkpoint().at - since.at < 1000
    expect last_words("a") == "closing\n"
  })
}
