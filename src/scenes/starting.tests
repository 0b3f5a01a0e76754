// The options and tokens that the server starts with, and who may sign in with them.
import json
import server/scenarios { checkpoint, send_sigterm, start }
import ../main { with_server }
import ./helpers {
  Gateway, public_address, last_words, send, sign_in, sign_in_producer, status_of, surge, token,
}

with scenarios

// ## Options

test "by default, a thousand may hold and the limit is 1" {
  with_server(() => {
    sign_in_producer()
    expect status_of("limit") == "1.00"
    surge(1000)
    expect last_words("a", "call\n") == "busy\n"
  })
}

test "an option that's out of range is named, and the server exits with 2 before it listens" {
  (option, value) = each(
    ("--max-waiting", "0"),
    ("--max-waiting", "10001"),
    ("--limit", "-1"),
    ("--patience", "0s"),
    ("--long-call", "2h"),
    ("--short-call", "999ms"),
    ("--retry", "999ms"),
    ("--retry", "3601s"),
  )
  with_server(() => {
    send_sigterm()
    ended = scenarios.run_command("--listen 127.0.0.1:8090 {option} {value}")
    expect ended.exit_code == 2 and ended.stdout == ""
    expect ended.stderr.lines()[0].contains(option)
  })
}

test "a second server on the same port exits with 1, and the first goes on answering" {
  with_server(() => {
    expect send("a", "call\n") == "holding 1\n"
    ended = scenarios.run_command("--listen 127.0.0.1:8090")
    expect ended.exit_code == 1 and ended.stdout == ""
    expect send("b", "call\n") == "holding 2\n"
  })
}

// ## Tokens

// Restarts the server with these tokens for a role. If it then exits with 2 and hasn't listened,
// returns what it said.
fn refusal_of(role: Str, tokens: Str) -> Text? {
  if scenarios.program_is_running() { send_sigterm() }
  since = checkpoint()
  start(["{role.upper_ascii()}_TOKENS={tokens}"])
  if since.exit_codes().is_empty() { return none }
  expect since.exit_codes() == [2] and since.output() == ""
  since.log_lines().join("\n")
}

test "a token with a space stops the server, which says whose it is and doesn't show it" {
  with_server(() => {
    expect refusal_of("volunteer", "ann:correct horse battery staple") is some(message)
      and message.contains("VOLUNTEER_TOKENS")
      and message.contains("ann")
      and not message.contains("horse")
  })
}

test "a token may have 1,000 bytes, and no more" {
  with_server(() => {
    expect refusal_of("producer", "pat:{"x".repeat(1001)}") is not none
    expect refusal_of("producer", "pat:{"x".repeat(1000)}") is none
    expect send("pat", "producer {"x".repeat(1000)}\n") == "ok\n"
  })
}

// Gives a role this token between two plain ones, in one of the setting's two forms. Returns true
// if the server starts and the token signs in, and false if it's refused as it should be.
fn is_taken(role: Str, as_json: Bool, secret: Str) -> Bool {
  entries = [("ann", token("ann")), ("Dee Dee", "{secret}"), ("bo", token("bo"))]
  tokens = if as_json {
    " " + json.encode(Map.of(entries, ((owner, token)) => (token, owner)))
  } else {
    entries.map(((owner, token)) => "{owner}:{token}").join(",")
  }

  if refusal_of(role, tokens) is some(message) {
    expect message.contains("{role.upper_ascii()}_TOKENS") and message.contains("Dee Dee")
    expect not message.contains("horse") and not message.contains(token(""))
    return false
  }

  expect send("dee", "{role} {secret}\r\n") == if role == "producer" { "ok\n" } else { "paused\n" }
  true
}

test "a token signs in unless it has white space anywhere, which stops the server" {
  spaces = " \t\n\r\x0b\x0c\u{85}\u{a0}\u{2028}\u{3000}"
  odd = each((spaces + "x:\\'}\{é€\u{1f600}").char_list())
  secret = each("{odd}horse", "horse{odd}horse", "horse{odd}")
  with_server(() => {
    expect is_taken(each("volunteer", "producer"), each(false, true), secret)
      == not spaces.contains("{odd}")
  })
}

test "a token signs in unless it has over 1,000 bytes, which stops the server" {
  size = each(7, 999, 1000, 1001, 1014, 1015, 2000, 20_000)
  filler = each("x", "é")
  secret = "horse" + filler.repeat((size - 5) / filler.size) + "x".repeat((size - 5) % filler.size)
  with_server(() => {
    expect is_taken(each("volunteer", "producer"), each(false, true), secret) == (size <= 1000)
  })
}

test "a token in JSON is judged as it's sent, and not as it's escaped" {
  with_server(() => {
    expect is_taken("volunteer", as_json: true, `,"`.repeat(500))
    expect refusal_of("volunteer", `{"correct\u0020horse":"ann"}`) is not none
  })
}

// ## Signing in

test "a wrong token closes the connection" {
  with_server(() => {
    expect last_words("x", "volunteer guess\nready\n") == "error bad-token\n"
  })
}

test "each role has its own tokens and its own commands" {
  with_server(() => {
    expect last_words("x", "producer {token("ann")}\nreport\n") == "error bad-token\n"
    expect last_words("y", "volunteer {token("pat")}\nready\n") == "error bad-token\n"
    expect last_words("z", "report\n") == "error bad-greeting\n"

    sign_in("ann")
    sign_in_producer()
    _ = send("a", "call\n")
    for name in ["ann", "a"] {
      expect send(name, "report\nappeal Mine\n") == "error bad-command\n".repeat(2)
    }

    expect send("pat", "ready\nappeal\n") == "error bad-command\n".repeat(2)
    expect send("pat", "appeal {"x".repeat(2000)}\nappeal Ward\n") == "error too-long\non-air 1\n"
  })
}

test "one token may have both roles, but each connection only has the one that it signed in to" {
  with_server(() => {
    start(["PRODUCER_TOKENS=pat:{token("ann")}"])
    expect send("ann", "volunteer {token("ann")}\nreport\n") == "paused\nerror bad-command\n"
    expect send("pat", "producer {token("ann")}\nready\n") == "ok\nerror bad-command\n"
    since = checkpoint()
    send_sigterm()
    expect since.was_logged("stopped with 0 bookings left") and since.exit_codes() == [0]
  })
}

test "an address that keeps guessing tokens has to wait, but a long token still signs in" {
  with_server(() => {
    var gateway = Gateway { address: public_address }
    for _ in 0..30 {
      expect gateway.greet("volunteer guess\n") == "error bad-token\n"
    }

    expect gateway.greet("{each("volunteer", "producer")} guess\n") == "error try-later\n"
    expect gateway.greet("volunteer {token("ann")}\n") == "paused\n"
    expect gateway.greet("call\n") == "holding 1\n"
  })
}
