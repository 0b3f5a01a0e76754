// Runs the built server at its largest sizes, on real sockets: 10,000 callers on hold, 10,000
// bookings, 1,000 volunteers who are all cut off, and 1,000 appeals. It needs the program's path in
// PROGRAM, and a free port in PORT.
import exec
import io
import net
import settings
import system
import tasks
import unix
import server/listener

const max_waiting = 10_000
const max_bookings = 10_000
const max_volunteers = 1000
const max_appeals = 1000
const volunteer_token: Literal = "ann-0123456789abcdef"
const producer_token: Literal = "pat-0123456789abcdef"

type Client { socket: net.Conn, unread: List<u8> = [] }

fn Client.send(self, line: Str) { @socket.add("{line}\n".bytes) }

fn Client.receive(edit self) -> Text {
  loop {
    if @unread.find('\n') is some(end) {
      line = @unread[..end].utf8_lossy()
      @unread.remove_range(0, end + 1)
      return line
    }

    @unread.extend(@socket.next() else panic("the server closed a connection"))
  }
}

// Reads a line that has to begin this way, and returns the rest of it.
fn Client.expect_line(edit self, start: Str) -> Text {
  line = @receive()
  line.strip_prefix(start) else panic("expected {start}, but got {line}")
}

fn greet(port: net.Port, greeting: Str, reply: Str) -> Client {
  var client = Client { socket: net.connect("127.0.0.1", port) }
  client.send(greeting)
  _ = client.expect_line(reply)
  client
}

// Adds up one field of the report over all the appeals.
fn totals(edit producer: Client, fields: [Str]) -> List<Int> {
  producer.send("report")
  var sums = List.filled(fields.size, 0)
  loop {
    row = producer.receive()
    if row == "end" { return sums }
    for n, field in fields {
      value = row.words().filter_map(word => word.strip_prefix("{field}=")).first()
      sums[n] += (value else "").to_int() else panic("no {field} in {row}")
    }
  }
}

fn timed<E>(step: Literal, work: fn() fails E) {
  began = Clock.monotonic()
  work()
  Console.line("{step}: {(Clock.monotonic() - began).ms()} ms")
}

// The longest number there can be, and a different one for each caller.
fn phone_of(caller: Int) -> Text { "+{caller.zero_pad(15)}" }

fn book(port: net.Port, caller: Int) {
  var donor = greet(port, "call\nringback {phone_of(caller)}", "holding 1")
  _ = donor.expect_line("booked")
}

fn sign_everyone_in(port: net.Port) -> List<Client> {
  List.filled_by(max_volunteers, _ => greet(port, "volunteer {volunteer_token}", "paused"))
}

// Every volunteer dials at once, until the list is empty.
fn ring_everyone_back(edit volunteers: List<Client>) {
  for edit volunteer in volunteers {
    volunteer.send("pause")  // A reserve isn't given ring-backs.
    _ = volunteer.expect_line("paused")
  }

  for _ in 0..max_bookings / max_volunteers {
    for volunteer in volunteers { volunteer.send("ready") }
    for edit volunteer in volunteers {
      (number, phone) = volunteer.expect_line("dial ").cut(' ')
      if phone != phone_of(number.to_int() else panic("no caller")) { panic("the wrong number") }
      volunteer.send("hangup")
      _ = volunteer.expect_line("ended")
    }
  }
}

fn run_evening(port: net.Port) {
  var producer = greet(port, "producer {producer_token}", "ok")
  var callers = List<Client>(), volunteers = List<Client>()
  timed("fill the list", () => {
    for caller in 1..=max_bookings { book(port, caller) }
  })

  timed("fill the line", () => {
    for n in 0..max_waiting {
      if n % (max_waiting / max_appeals) == 0 {
        producer.send("appeal {"x".repeat(1000)}")
        _ = producer.expect_line("on-air ")
      }

      callers.push(greet(port, "call", "holding {n + 1}"))
    }
  })

  _ = greet(port, "call", "busy")
  for (caller, refusal) in [(max_bookings, "already-booked"), (0, "too-many-ringbacks")] {
    callers[0].send("ringback {phone_of(caller)}")
    _ = callers[0].expect_line("error {refusal}")
  }

  timed("summon every reserve", () => {
    volunteers = sign_everyone_in(port)
    for volunteer in volunteers { volunteer.send("reserve") }
    for edit volunteer in volunteers {
      _ = volunteer.expect_line("standing-by")
      _ = volunteer.expect_line("summoned")
    }
  })

  _ = greet(port, "volunteer {volunteer_token}", "error too-many-volunteers")

  timed("give every volunteer a call, and fill the line again", () => {
    for volunteer in volunteers { volunteer.send("ready") }
    for edit caller in callers[..max_volunteers] { _ = caller.expect_line("answered ann") }
    for _ in 0..max_volunteers { callers.push(greet(port, "call", "holding ")) }
  })

  timed("cut off every call", () => {
    volunteers.clear()
    for n, edit caller in callers[..max_volunteers] {
      _ = caller.expect_line("cut-off")
      place = caller.expect_line("holding ").to_int() else panic("no place")
      if place > n + 1 { panic("caller {n + 1} is behind someone who rang later") }
    }
  })

  _ = greet(port, "call", "busy")
  volunteers = sign_everyone_in(port)

  timed("report", () => {
    counts = totals(edit producer, ["waiting", "booked"])
    if counts != [callers.size + max_bookings, max_bookings] { panic("the counts are {counts}") }
  })

  timed("ringbacks", () => {
    producer.send("ringbacks")
    for n in 1..=max_bookings {
      _ = producer.expect_line("ringback {n} appeal=0 missed=0 dialing=no phone={phone_of(n)}")
    }

    _ = producer.expect_line("end")
  })

  // Every volunteer takes a call at once, and passes on a line of the largest size.
  timed("answer half of the line", () => {
    for _ in 0..5 {
      for volunteer in volunteers { volunteer.send("ready") }
      for edit volunteer in volunteers {
        number = volunteer.expect_line("call ").trim_suffix(" short").to_int()
          else panic("a surge needs the short script")
        edit caller = callers[number - max_bookings - 1]
        _ = caller.expect_line("answered ann")
        words = "{number}".pad_end(1020, fill: '!')
        caller.send("say {words}")
        _ = volunteer.expect_line("heard {words}")
        volunteer.send("hangup")
        _ = volunteer.expect_line("ended")
        _ = caller.expect_line("ended")
      }
    }
  })

  timed("the rest hang up", () => {
    for caller in callers[max_waiting / 2..] { caller.send("hangup") }
    for edit caller in callers[max_waiting / 2..] { _ = caller.expect_line("ended") }
  })

  timed("ring everyone back", () => ring_everyone_back(edit volunteers))

  counts = totals(edit producer, [
    "calls", "waiting", "talking", "finished", "abandoned", "turned-away", "booked", "won-back",
  ])
  if counts != [21_002, 0, 0, 15_000, 6000, 2, 0, 10_000] { panic("the counts are {counts}") }
}

fn expect_last_list(edit producer: Client) {
  _ = tasks.sleep(1s)  // The list is more than the network holds, so the server has to wait.
  for n in 1..=max_bookings {
    if not producer.expect_line("ringback ").ends_with(phone_of(n)) { panic("the wrong number") }
  }

  for line in ["end", "closing"] { _ = producer.expect_line(line) }
}

fn main() {
  if listener.Options { files_per_connection: 0 }.effective_max_connections() < 14_000 {
    skip_file = Env.get("SKIP_FILE") else panic("this needs about 19,000 open files")
    return io.save(system.any_path(skip_file), "this needs about 19,000 open files")
  }

  program = Env.get("PROGRAM") else panic("PROGRAM isn't set")
  port = settings.port("PORT") else panic("PORT isn't set")
  flags: List<Text> = [
    "--listen",
    "127.0.0.1:{port}",
    "--max-waiting",
    "{max_waiting}",
    "--limit",
    "0",
  ]
  tokens: List<exec.EnvVar> = [
    exec.EnvVar { name: "VOLUNTEER_TOKENS", value: "ann:{volunteer_token}" },
    exec.EnvVar { name: "PRODUCER_TOKENS", value: "pat:{producer_token}" },
  ]
  start = exec.Start { output: :pipe, error: :inherit, settings: tokens }
  :started(server) =
    exec.start(exec.any_program(program, flags), start) else panic("the server didn't start")
  if Exec.stream(server, :output)?.next() is none { panic("the server didn't start") }

  run_evening(port)

  // On Windows, :term is a kill.
  if Process.system() is :windows { return }

  for caller in 1..=max_bookings { book(port, caller) }
  var producer = greet(port, "producer {producer_token}", "ok")
  timed("stop with a full list", () => {
    (_, stopped) =
      tasks.all(() => expect_last_list(edit producer), () => exec.stop(server, :term, 10s))
    if stopped is not :exited(0) { panic("the server didn't stop cleanly") }
  })
}
