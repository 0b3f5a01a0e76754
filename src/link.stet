// The link to one client, which may die without a word, or stop taking what's sent.
import net
import sockets { OptionValue, SocketOption, Sockets }
import tasks
import server/listener

pub const max_line_size = 1024

// Replies to a burst of commands are sent together, up to about this size.
const batch_size = 4 << 10

// A `hangup` has to take effect within a second, so no wait for room may keep it unread for long.
const max_wait = 100ms

// A client who takes nothing for this long is dropped.
const write_timeout = 60s

// How long their last lines are then read for, since they may never stop sending.
const last_lines_timeout = 2s

// The system ends a watched connection once a probe or some data has gone unanswered for this long.
// Sending data starts the time again, so a dead link can last twice as long, and that has to be
// under 30 s. Data is resent at intervals that double, so a break of 5 s can delay it by over 10 s.
const answer_timeout = 12s

const watch_options: [(SocketOption, OptionValue)] = [
  (:keepalive_idle, :time(3s)),
  (:keepalive_interval, :time(1s)),
  (:user_timeout, :time(answer_timeout)),
]

// Has this connection end within 30 s of its link dying. The client's system answers the probes, so
// the client may be silent. It also ends if the client has no room for data for `answer_timeout`.
pub fn watch(socket: net.Conn) {
  for (option, value) in watch_options {
    if Sockets.set_option(socket, option, value) is :failed(why) {
      Log.line("a dead link may go unnoticed, since {option.name} couldn't be set: {why.name}")
    }
  }
}

// Nothing more is written unless it's `open`. It's `broken` once a write has failed, and `given_up`
// once the client has taken nothing for `write_timeout`.
type Health = open | broken | given_up(at: MonotonicTime)

// Reads a client's lines and writes their replies. It stands in for `listener.Connection.send`,
// which lets nothing be read while it waits, and loses the lines that had arrived when it fails.
pub type Link {
  socket: net.ConnId,
  health: Health = :open,
  unsent: List<u8> = [],
  // This is set while they've had no room for some of that. It's when they last took anything.
  no_room_since: MonotonicTime? = none,
}

pub fn Link.new(socket: net.ConnId) -> Link { Link { socket } }

// ## Writing

// Sends as much as the client has room for, and keeps the rest. It doesn't wait.
pub fn Link.send(edit self, connection: listener.Connection, text: Str) {
  @add(text)
  @send_what_fits(connection)
}

// Sends the connection's last text, and waits until the client has taken everything, if they will.
pub fn Link.send_last(edit self, text: Str) {
  @add(text)
  @flush()
}

// If the client is behind, this sends what they now have room for. Returns true if they've caught
// up, or weren't behind.
pub fn Link.try_to_catch_up(edit self, connection: listener.Connection) -> Bool {
  if @is_behind() { @send_what_fits(connection) }
  not @is_behind()
}

// Whether the client has had no room for something that has yet to be sent.
fn Link.is_behind(self) -> Bool { @no_room_since is not none }

// The text is dropped if the client can no longer be written to.
fn Link.add(edit self, text: Str) {
  if @health is :open { @unsent.extend(text) }
}

// If the client's next line can be read at once, a little is held back, so that a burst of commands
// doesn't cost a write for each.
fn Link.send_what_fits(edit self, connection: listener.Connection) {
  if @unsent.is_empty() or (@unsent.size < batch_size and connection.buffered().has('\n')) {
    return
  }

  :sent(count) = Net.write_some(@socket, @unsent) else return @lose(:broken)
  @record_sent(count)
}

// Sends what the client has room for, and waits for room for a moment at most.
fn Link.wait_for_room(edit self) {
  (outcome, count) = tasks.limit_waits(max_wait, () => net.write_counted(@socket, @unsent, forever))
  if outcome is :closed | :malformed or tasks.is_canceled() { return @lose(:broken) }
  @record_sent(count)
}

// Waits until the client has taken everything, or can no longer be written to.
fn Link.flush(edit self) {
  if @unsent.is_empty() { return }
  match net.write_counted(@socket, @unsent, write_timeout).0 {
    :sent => @record_sent(@unsent.size)
    :timed_out if not tasks.is_canceled() => @give_up()
    else => @lose(:broken)
  }
}

fn Link.record_sent(edit self, count: Size) {
  if count > 0 {
    @unsent = copy @unsent[count..]  // This frees the space that a long reply took.
    @no_room_since = none
  }

  if @unsent.is_empty() { return }
  now = Clock.monotonic()
  since = @no_room_since else now
  @no_room_since = since
  if now - since >= write_timeout { @give_up() }
}

fn Link.give_up(edit self) {
  Log.line("dropping a client who has taken nothing for {write_timeout}")
  @lose(:given_up(Clock.monotonic()))
}

fn Link.lose(edit self, health: Health) { self = Link { socket: @socket, health } }

// ## Reading

// Reads the next line of a client who is only sent replies, once they've taken those so far. It
// fails with `:too_long` as `listener.Connection.read_line` does.
pub fn Link.read_line(edit self, edit connection: listener.Connection) -> List<u8> {
  if @is_behind() { @flush() }
  @begin_read(edit connection)
  connection.read_line(max_line_size)
}

pub type Event =
  | line(List<u8>)
  | too_long  // None of that line has been taken yet, so skip it.
  | time_to_send

// Waits for the next line of a client who is also sent mail, or until it's time to send them more.
// Their lines are read even while they're behind, unless they're flooding the server.
pub fn Link.next_event(
  edit self,
  edit connection: listener.Connection,
  doorbell: tasks.Notify,
  has_mail: concurrent nonblocking fn() -> Bool,
  is_flooding: fn() -> Bool,
) -> Event {
  @begin_read(edit connection)
  is_behind = @is_behind()
  if is_behind and is_flooding() {
    @flush()
    return :time_to_send
  }

  if is_behind and not has_line(edit connection) {
    @wait_for_room()
    return :time_to_send
  }

  // If they're behind, a line is waiting, and their mail can't be sent yet anyway.
  line = connection.read_line_or(
    max_line_size,
    doorbell,
    () => not is_behind and has_mail(),
  ) catch :too_long {
    return :too_long
  }

  :line(line else return :time_to_send)
}

// Lets a shutdown end the connection here. It also ends if the client can no longer be written to,
// once no more lines have arrived.
fn Link.begin_read(self, edit connection: listener.Connection) {
  claim if fails { @health is :given_up(_) or last has_line returned false }

  connection.mark_idle()
  if @health is :open { return }
  is_overdue = @health is :given_up(at) and Clock.monotonic() - at >= last_lines_timeout
  if is_overdue or not has_line(edit connection) { fail listener.EndReason.aborted }
}

// Whether a whole line has arrived, or enough of one to be too long. This doesn't wait.
fn has_line(edit connection: listener.Connection) -> Bool {
  while not connection.buffered().has('\n') and connection.buffered_size() <= max_line_size + 1 {
    if Net.peek(connection.socket) is :quiet { return false }
    connection.fill_buffer() catch _ { return false }  // There will be no more.
  }

  true
}
