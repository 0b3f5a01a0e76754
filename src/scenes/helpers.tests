// The steps that scenes share. A connection goes by a name, and the producer's is always pat.
import fake_net
import net
import tasks
import server/scenarios { close, wait, write_bytes }

// ## Any client

pub fn token(name: Str) -> Text { "{name}-0123456789abcdef" }

// Sends text on the named connection, which stays open, and returns what arrives promptly.
pub fn send(connection: Str, text: Str) -> Text {
  write_bytes(connection, text, 100ms).bytes().utf8_lossy()
}

pub fn receive(connection: Str) -> Text { send(connection, "") }

// Sends text, and returns the server's last words. It's none if the connection stays open.
pub fn last_words(connection: Str, text: Str = "") -> Text? {
  reply = write_bytes(connection, text, 100ms)
  if reply.is_closed() { reply.bytes().utf8_lossy() } else { none }
}

// Sends a line from each of this many connections at one instant, and returns their names.
pub fn send_at_once(prefix: Str, count: Size, line: Str) -> List<Text> {
  names = List.filled_by(count, n => "{prefix}-{n}")
  for name in names { _ = write_bytes(name, line, 0s) }
  wait(1ms)
  names
}

// Opens a connection that's only read when a test asks, unlike a named one, which each write reads.
pub fn connect_slow_reader(text: Str) -> net.Conn {
  socket = net.connect("127.0.0.1", 8090)
  socket.add(text.bytes)
  wait(100ms)
  socket
}

// Reads until the server closes the connection, or is quiet for a second.
pub fn catch_up(socket: net.Conn) -> Text {
  var bytes = List<u8>()
  while tasks.limit_waits(1s, () => Net.read(socket, edit bytes, 64 << 10)) is :ok(_) {}
  bytes.utf8_lossy()
}

pub const public_address = "93.184.216.34"

// Clients who all connect from one address, as they do through a gateway.
pub data Gateway { address: Text, sockets: List<net.Conn> = [] }

// Opens a connection that stays open, and returns the first reply to this text.
pub fn Gateway.greet(edit self, text: Str) -> Text {
  fake_net.at(@address)
  socket = net.connect("127.0.0.1", 8090)
  socket.add(text.bytes)
  wait(10ms)
  reply = (socket.next() else []).utf8_lossy()
  @sockets.push(socket)
  reply
}

// ## Donors

// Has this many new callers join the line, on connections named caller-0 and so on.
pub fn surge(count: Size) {
  for n in 0..count { expect send("caller-{n}", "call\n").starts_with("holding ") }
}

// Has a new donor ring and book this number.
pub fn book(number: Str) {
  expect last_words("donor-{number}", "call\nringback {number}\n") is some(words)
    and words.starts_with("holding ")
    and words.ends_with("\nbooked\n")
  close("donor-{number}")
}

// ## Volunteers and their calls

// Signs a volunteer in, on a connection that has their name.
pub fn sign_in(name: Str) { expect send(name, "volunteer {token(name)}\n") == "paused\n" }

// Has a volunteer sign in and ask for a call, and returns what they get.
pub fn first_call_of(name: Str) -> Text {
  sign_in(name)
  send(name, "ready\n")
}

pub fn stand_by(name: Str) {
  sign_in(name)
  expect send(name, "reserve\n") == "standing-by\n"
}

// Has a volunteer who is signed in take a call from a new caller.
pub fn start_call(volunteer: Str, caller: Str) {
  expect send(volunteer, "ready\n") == "ready\n"
  expect send(caller, "call\n") == "answered {volunteer}\n"
  expect receive(volunteer).starts_with("call ")
}

// Says this many long lines, a hundred at a time. Returns what the listener is to hear of them.
pub fn talk_nonstop(speaker: Str, count: Size) -> Text {
  words = "x".repeat(1000)
  var refused = 0
  for done in 0..count by 100 {
    refused += send(speaker, "say {words}\n".repeat(min(count - done, 100))).count("not-delivered")
  }

  "heard {words}\n".repeat(count - refused)
}

// ## Producers

pub fn sign_in_producer() { expect send("pat", "producer {token("pat")}\n") == "ok\n" }

pub fn appeal_row(number: Int) -> Text {
  send("pat", "report\n").lines().first_where(row => row.starts_with("appeal {number} "))
    else panic("there's no such appeal")
}

pub fn status_of(field: Str) -> Text {
  send("pat", "status\n").words().filter_map(word => word.strip_prefix("{field}=")).join("")
}

// How many seconds a call is expected to take, under the long script and under the short.
pub fn call_lengths() -> Text { "{status_of("long-seconds")} {status_of("short-seconds")}" }
