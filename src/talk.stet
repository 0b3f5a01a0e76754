// Handles one connection, from its first line to its end.
import net
import shared_state
import tasks
import server/listener
import ./callers { CallerId }
import ./state { Shared }

const max_line_size = 1024

pub const options: listener.Options = listener.Options {
  files_per_connection: 0,
  shutdown_timeout: 4s,
  // A change's draft of the state counts toward the memory of the connection that makes it.
  limits: tasks.Limits { cpu: :per_slice(10s), memory: 16 << 20 },
}

// However a connection ends, even in a panic, this is dropped and its caller is accounted for.
unique type Presence { id: CallerId } cleanup leave(id)

fn leave(id: CallerId) {
  shared_state.change(Shared, (state, _) => state.callers.abandon(id))
}

pub fn handle_connection(edit connection: listener.Connection) {
  connection.mark_idle()

  // A bad first line closes the connection, since the client may be speaking some other protocol.
  if connection.read_line(max_line_size) != "call" {
    return connection.send("error bad-greeting\n")
  }

  serve_caller(edit connection)
}

fn serve_caller(edit connection: listener.Connection) {
  (id, place) = shared_state.change(Shared, (state, _) => {
    rung = state.callers.ring() else return none
    (rung, state.callers.waiting.size)
  }) else return connection.send("busy\n")

  _presence = Presence { id }
  connection.send("holding {place}\n")

  // A caller may hold in silence. TCP keepalive drops a dead one.
  connection.idle_timeout = forever
  loop {
    connection.mark_idle()
    if connection.read_line(max_line_size) == "hangup" { return connection.send("ended\n") }
    connection.send("error bad-command\n")
  }
}

// The listener calls this whenever a connection ends, unless handle_connection returned normally.
pub fn send_goodbye(socket: net.Conn, reason: listener.EndReason) {
  match reason {
    :full => _ = Net.write(socket, "error overloaded\n")
    :draining => _ = Net.write(socket, "closing\n")
    :idle | :too_long | :stopped(_) | :closed | :aborted => {}
  }
}
