// The link to one client, which may die without a word, or stop taking what's sent.
import net
import sockets { OptionValue, SocketOption, Sockets }
import server/listener

// A client who takes nothing for this long is dropped.
const write_timeout = 60s

// How long their last lines are then read for, since they may never stop sending.
const last_lines_timeout = 2s

// The system ends a watched connection once a probe or some data has gone unanswered for this long.
// Sending data starts the time again, so a dead link can last twice as long, and that has to be
// under 30 s. Data is resent at intervals that double, so a break of 5 s can delay it by over 10 s.
const answer_timeout = 12s

const watch_options: [(SocketOption, OptionValue)] = [
  (:keepalive_idle, :time(3s)),
  (:keepalive_interval, :time(1s)),
  (:user_timeout, :time(answer_timeout)),
]

// Has this connection end within 30 s of its link dying. The client's system answers the probes, so
// the client may be silent. It also ends if the client has no room for data for `answer_timeout`.
pub fn watch(socket: net.Conn) {
  for (option, value) in watch_options {
    if Sockets.set_option(socket, option, value) is :failed(why) {
      Log.line("a dead link may go unnoticed, since {option.name} couldn't be set: {why.name}")
    }
  }
}

type Health = open | broken | stalled(since: MonotonicTime)

// Writes to a client in place of `listener.Connection.send`. When that fails, it ends the
// connection's reads too, and loses the lines that had already arrived.
pub type Link { socket: net.ConnId, health: Health = :open }

pub fn Link.new(socket: net.ConnId) -> Link { Link { socket } }

// Whether the client can no longer be written to. Whatever is sent to them is then dropped.
pub fn Link.is_lost(self) -> Bool { @health is not :open }

pub fn Link.send(edit self, text: Str) {
  if @is_lost() or text.is_empty() { return }
  match net.write_counted(@socket, text.bytes, write_timeout).0 {
    :sent => {}
    :timed_out => {
      Log.line("dropping a client who has taken nothing for {write_timeout}")
      @health = :stalled(Clock.monotonic())
    }
    :closed | :canceled | :malformed => @health = :broken
  }
}

// Call this before each read. It ends a lost link's connection once no more lines have arrived.
pub fn Link.end_if_spent(self, edit connection: listener.Connection, max_line_size: Size) {
  if not @is_lost() { return }
  is_overdue = @health is :stalled(since) and Clock.monotonic() - since >= last_lines_timeout
  if is_overdue or not has_line(edit connection, max_line_size) { fail listener.EndReason.aborted }
}

// Whether a whole line has arrived, or enough of one to be too long. This doesn't wait.
fn has_line(edit connection: listener.Connection, max_line_size: Size) -> Bool {
  while not connection.buffered().has('\n') and connection.buffered_size() <= max_line_size + 1 {
    if Net.peek(connection.socket) is :quiet { return false }
    connection.fill_buffer() catch _ { return false }  // There will be no more.
  }

  true
}
