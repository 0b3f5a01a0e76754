// Serves a producer who has signed in: their orders, and their last list at a shutdown.
import shared_state
import server/listener
import ./link { Link, max_line_size }
import ./notices { Problem }
import ./reports
import ./requests { Order }
import ./state { Shared }
import ./talk

pub fn serve_producer(edit connection: listener.Connection) {
  claim never uses listener.Connection.send  // It would lose their last lines if it failed.
  claim never uses talk.disconnect

  var client = Link(connection.socket)
  client.add("ok\n")
  connection.idle_timeout = forever
  take_orders(edit connection, edit client) catch :draining {
    // No booking is granted by now. The shutdown may have canceled this task.
    as_cleanup(() => send_last_list(edit client))
    fail listener.EndReason.draining
  }
}

fn send_last_list(edit client: Link) {
  if bookings_left() > 0 { client.add(carry_out(:ringbacks)) }
  client.flush()
}

pub fn bookings_left() -> Size {
  shared_state.read(Shared, state => state.line.callers.bookings.size)
}

fn take_orders(edit connection: listener.Connection, edit client: Link) {
  loop {
    client.send_what_fits(connection)
    if client.is_behind() { client.flush() }
    connection.mark_idle()
    client.end_if_spent(edit connection)
    line = connection.read_line(max_line_size) catch :too_long {
      connection.skip_line()
      client.add(refusal(:too_long))
      continue
    }

    if requests.parse_order(line) is some(order) {
      client.add(carry_out(order))
    } else {
      client.add(refusal(:bad_command))
    }
  }
}

fn carry_out(order: Order) -> Text {
  match order {
    :appeal(name) => {
      number = shared_state.change(Shared, (state, _) => state.start_appeal(name))
        else return refusal(:too_many_appeals)
      "on-air {number}\n"
    }
    :status => shared_state.read(Shared, state => reports.status(state.line, Clock.monotonic()))
    :report => shared_state.read(Shared, state => reports.report(state.line, Clock.monotonic()))
    :curve => shared_state.read(Shared, state => reports.curve(state.line, Clock.monotonic()))
    :ringbacks => shared_state.read(Shared, state => reports.ringbacks(state.line))
  }
}

fn refusal(problem: Problem) -> Text { "{problem.line()}\n" }
