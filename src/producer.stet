// Serves a producer who has signed in: their orders, and their last list at a shutdown.
import shared_state
import server/listener
import ./link { Link }
import ./notices { Problem }
import ./reports
import ./requests { Order }
import ./state { Shared }
import ./talk

pub fn serve_producer(edit connection: listener.Connection) {
  claim never uses listener.Connection.send  // It would lose their last lines if it failed.
  claim never uses talk.disconnect

  var client = Link(connection.socket)
  client.send(connection, "ok\n")
  connection.idle_timeout = forever
  take_orders(edit connection, edit client) catch :draining {
    // No booking is granted by now. The shutdown may have canceled this task.
    as_cleanup(() => client.send_last(last_list()))
    fail listener.EndReason.draining
  }
}

fn last_list() -> Text {
  if bookings_left() > 0 { carry_out(:ringbacks) } else { "" }
}

pub fn bookings_left() -> Size {
  shared_state.read(Shared, state => state.line.callers.bookings.size)
}

fn take_orders(edit connection: listener.Connection, edit client: Link) {
  loop {
    line = client.read_line(edit connection) catch :too_long {
      // A producer has no outbox to hold the refusal, so it has to wait until the line has ended.
      connection.skip_line()
      client.send(connection, Problem.too_long.line)
      continue
    }

    client.send(connection, reply_to(line))
  }
}

fn reply_to(line: [u8]) -> Text {
  carry_out(requests.parse_order(line) else return Problem.bad_command.line)
}

fn carry_out(order: Order) -> Text {
  match order {
    :appeal(name) => {
      number = shared_state.change(Shared, (state, _) => state.start_appeal(name))
        else return Problem.too_many_appeals.line
      "on-air {number}\n"
    }
    :status => shared_state.read(Shared, state => reports.status(state.line, Clock.monotonic()))
    :report => shared_state.read(Shared, state => reports.report(state.line, Clock.monotonic()))
    :curve => shared_state.read(Shared, state => reports.curve(state.line, Clock.monotonic()))
    :ringbacks => shared_state.read(Shared, state => reports.ringbacks(state.line))
  }
}
