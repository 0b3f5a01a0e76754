// The link to one client, which may die without a word.
import net
import sockets { OptionValue, SocketOption, Sockets }

// The system ends a watched connection once a probe or some data has gone unanswered for this long.
// Sending data starts the time again, so a dead link can last twice as long, and that has to be
// under 30 s. Data is resent at intervals that double, so a break of 5 s can delay it by over 10 s.
const answer_timeout = 12s

const watch_options: [(SocketOption, OptionValue)] = [
  (:keepalive_idle, :time(3s)),
  (:keepalive_interval, :time(1s)),
  (:user_timeout, :time(answer_timeout)),
]

// Has this connection end within 30 s of its link dying. The client's system answers the probes, so
// the client may be silent. It also ends if the client has no room for data for `answer_timeout`.
pub fn watch(socket: net.Conn) {
  for (option, value) in watch_options {
    if Sockets.set_option(socket, option, value) is :failed(why) {
      Log.line("a dead link may go unnoticed, since {option.name} couldn't be set: {why.name}")
    }
  }
}
