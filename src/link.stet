// The link to one client, which may die without a word, or stop taking what's sent.
import net
import sockets { OptionValue, SocketOption, Sockets }
import tasks
import server/listener

pub const max_line_size = 1024

// Replies to a burst of commands are sent together, up to about this size.
const batch_size = 4 << 10

// A `hangup` has to take effect within a second, so no wait for room may keep it unread for long.
const max_wait = 100ms

// A client who takes nothing for this long is dropped.
const write_timeout = 60s

// How long their last lines are then read for, since they may never stop sending.
const last_lines_timeout = 2s

// The system ends a watched connection once a probe or some data has gone unanswered for this long.
// Sending data starts the time again, so a dead link can last twice as long, and that has to be
// under 30 s. Data is resent at intervals that double, so a break of 5 s can delay it by over 10 s.
const answer_timeout = 12s

const watch_options: [(SocketOption, OptionValue)] = [
  (:keepalive_idle, :time(3s)),
  (:keepalive_interval, :time(1s)),
  (:user_timeout, :time(answer_timeout)),
]

// Has this connection end within 30 s of its link dying. The client's system answers the probes, so
// the client may be silent. It also ends if the client has no room for data for `answer_timeout`.
pub fn watch(socket: net.Conn) {
  for (option, value) in watch_options {
    if Sockets.set_option(socket, option, value) is :failed(why) {
      Log.line("a dead link may go unnoticed, since {option.name} couldn't be set: {why.name}")
    }
  }
}

type Health = open | broken | stalled(since: MonotonicTime)

// Writes to a client in place of `listener.Connection.send`, which lets nothing be read while it
// waits, and loses the lines that had already arrived when it fails.
pub type Link {
  socket: net.ConnId,
  health: Health = :open,
  unsent: List<u8> = [],
  // This is set while they've had no room for some of that. It's when they last took anything.
  blocked_since: MonotonicTime? = none,
}

pub fn Link.new(socket: net.ConnId) -> Link { Link { socket } }

// Whether the client has had no room for something that has yet to be sent.
pub fn Link.is_behind(self) -> Bool { @blocked_since is not none }

// The text is dropped if the client can no longer be written to.
pub fn Link.add(edit self, text: Str) {
  if @health is :open { @unsent.extend(text) }
}

// Sends what the client has room for, and doesn't wait. If their next line can be read at once, a
// little is held back, so that a burst of commands doesn't cost a write for each.
pub fn Link.send_what_fits(edit self, connection: listener.Connection) {
  if @unsent.is_empty() or (@unsent.size < batch_size and connection.buffered().has('\n')) {
    return
  }

  :sent(count) = Net.write_some(@socket, @unsent) else return @lose(:broken)
  @record_sent(count)
}

// Sends what the client has room for, and waits for room for a moment at most.
pub fn Link.wait_for_room(edit self) {
  (outcome, count) = tasks.limit_waits(max_wait, () => net.write_counted(@socket, @unsent, forever))
  if outcome is :closed | :malformed or tasks.is_canceled() { return @lose(:broken) }
  @record_sent(count)
}

// Waits until the client has taken everything, or can no longer be written to.
pub fn Link.flush(edit self) {
  if @unsent.is_empty() { return }
  match net.write_counted(@socket, @unsent, write_timeout).0 {
    :sent => @record_sent(@unsent.size)
    :timed_out if not tasks.is_canceled() => @give_up()
    else => @lose(:broken)
  }
}

fn Link.record_sent(edit self, count: Size) {
  if count > 0 {
    @unsent = copy @unsent[count..]  // This frees the space that a long reply took.
    @blocked_since = none
  }

  if @unsent.is_empty() { return }
  now = Clock.monotonic()
  since = @blocked_since else now
  @blocked_since = since
  if now - since >= write_timeout { @give_up() }
}

fn Link.give_up(edit self) {
  Log.line("dropping a client who has taken nothing for {write_timeout}")
  @lose(:stalled(Clock.monotonic()))
}

fn Link.lose(edit self, health: Health) { self = Link { socket: @socket, health } }

// Call this before each read. If the client can no longer be written to, it ends their connection
// once no more lines have arrived.
pub fn Link.end_if_spent(self, edit connection: listener.Connection) {
  claim if fails { @health is :stalled(_) or last has_line returned false }

  if @health is :open { return }
  is_overdue = @health is :stalled(since) and Clock.monotonic() - since >= last_lines_timeout
  if is_overdue or not has_line(edit connection) { fail listener.EndReason.aborted }
}

// Whether a whole line has arrived, or enough of one to be too long. This doesn't wait.
pub fn has_line(edit connection: listener.Connection) -> Bool {
  while not connection.buffered().has('\n') and connection.buffered_size() <= max_line_size + 1 {
    if Net.peek(connection.socket) is :quiet { return false }
    connection.fill_buffer() catch _ { return false }  // There will be no more.
  }

  true
}
