// A waiting line for a telethon's donors. README.md describes the protocol.

import cli
import net
import shared_state { Tx }
import tasks
import server/config
import server/listener
import ./callers { Callers, Capacity }
import ./forecast { Losses }
import ./line { Line }
import ./notices { Notice }
import ./phone { Phone }
import ./planner { Guess, Policy, Retry }
import ./producer
import ./reports
import ./roster { Roster, max_volunteers }
import ./state { Shared, State }
import ./talk
import ./tokens

// Only a connection's `call` counts a caller.
claim never uses Callers.ring except [talk.ring]
claim never uses talk.ring except [talk.handle_connection]

// Every call is started by `connect`, so its claims about the script cover them all.
claim never uses Callers.answer except [line.connect]

// Nothing gets into an outbox except speech, and mail that agrees with the line.
claim never uses State.post except [State.deliver, State.say]

// There's no way round the tokens that `handle_connection` checks.
claim never uses Roster.sign_in except [State.sign_in]
claim never uses State.sign_in except [talk.sign_in]
claim never uses talk.sign_in except [talk.handle_connection]
claim never uses producer.serve_producer except [talk.handle_connection]
claim never uses Callers.start_appeal except [producer.serve_producer]
claim never uses reports.status except [producer.serve_producer]
claim never uses reports.report except [producer.serve_producer]
claim never uses reports.curve except [producer.serve_producer]
claim never uses reports.ringbacks except [producer.serve_producer]

// No token is taken without a check that it can sign in.
claim never uses config.tokens_from_env except [tokens.from_env]

// Only a party's own connection speaks for them, or gets their mail.
claim never uses State.obey except [talk.serve_party]
claim never uses State.take_outbox except [talk.serve_party]
claim never uses talk.serve_party except [talk.handle_connection]
claim never uses Line.set_availability except [State.obey]

// A booked number is only written out in a `dial` for an outbox, or in the producers' list.
claim never uses Phone.written except [Notice.line, reports.ringbacks]
claim never uses Notice.line except [State.post]

// Only a donor's own command books, and only a volunteer's says how a ring-back went.
claim never uses Callers.book except [Line.book]
claim never uses Line.book except [State.obey]
claim never uses Callers.reach except [Line.hang_up]
claim never uses Callers.miss except [Line.no_answer]
claim never uses Line.no_answer except [State.obey]

// Only a hang-up or the end of a connection makes a caller leave a hold or a call.
claim never uses Callers.leave except [Line.hang_up]
claim never uses Callers.return_to_hold except [Line.disconnect]
claim never uses Line.hang_up except [State.obey, State.disconnect]
claim never uses State.disconnect except [talk.disconnect]
claim never uses talk.disconnect except [talk.handle_connection]

// A waiting line for a telethon's donors.
data Options is cli.Cli {
  listen: net.Address,           // where everyone connects
  max_waiting: Capacity = 1000,  // how many callers may be on hold
  limit: Losses = 1,             // how many predicted hang-ups to put up with
  patience: Guess = 2m,          // a first guess at how long donors will hold
  long_call: Guess = 2m,         // a first guess at how long the long script takes
  short_call: Guess = 45s,       // a first guess at how long the short script takes
  retry: Retry = 5m,             // how long a booking waits to be dialed again
}

// The exit code is 2 for a bad option or setting, and 1 for any other failure.
fn main() { serve(talk.options) }

fn serve(listening: listener.Options) {
  options = cli.read<Options>("patience-line")
  desks = room_for_volunteers(listening.effective_max_connections(), options.max_waiting)
  address = options.listen
  staff = talk.Staff {
    volunteers: tokens.from_env("VOLUNTEER_TOKENS"),
    producers: tokens.from_env("PRODUCER_TOKENS"),
  }

  policy = Policy {
    limit: options.limit,
    patience: options.patience,
    long_call: options.long_call,
    short_call: options.short_call,
    retry: options.retry,
  }

  with Shared = state.new(Line(options.max_waiting, policy, desks)) {
    has_listened = listener.serve(
      address.host,
      address.port,
      listening,
      port => Console.line("listening on {address.line_with_port(port)}"),
      connection => talk.handle_connection(edit connection, staff),
      talk.send_goodbye,
      background: keep_up_with_the_clock,
    )
    if not has_listened { tasks.quit(1) }
    match producer.bookings_left() {
      1 => Log.line("stopped with 1 booking left")
      count => Log.line("stopped with {count} bookings left")
    }
  }
}

// Returns how many volunteers may sign in. A donor who can't get a connection is never counted, so
// a full line and every volunteer's call have to fit together. An eighth of the connections is kept
// for producers, and for clients who are just arriving or being turned away.
fn room_for_volunteers(connections: Int, max_waiting: Capacity) -> Size {
  claim if succeeds {
    result >= 1 and 8 * (max_waiting + 2 * result) <= 7 * connections
  }

  usable = connections * 7 / 8
  longest_line = min(connections * 3 / 4, usable - 2)
  if max_waiting > longest_line {
    fail config.exit_error(
      2,
      "the limits on open files and memory only allow --max-waiting {longest_line}",
    )
  }

  room = (usable - max_waiting) / 2
  if room >= max_volunteers { return max_volunteers }
  Log.line("the limits on open files and memory only allow {room} volunteers beside a full line")
  room
}

// Time alone can call for a reserve or make a booking due. A booking has to be dialed within a
// second of that, and a whole second's sleep could end just too late.
fn keep_up_with_the_clock() {
  _ = tasks.all(
    () => change_every(1s, "review the reserves", State.review_reserves),
    () => change_every(500ms, "start the ring-backs", State.start_ring_backs),
  )
}

// If the change panics, that's logged, and it's tried again next time.
fn change_every(interval: Duration, job: Literal, change: fn(edit State, edit Tx, MonotonicTime)) {
  while tasks.sleep(interval) is :woke {
    tasks.isolated(() => {
      shared_state.change(Shared, (state, tx) => change(edit state, edit tx, Clock.monotonic()))
    }) catch why {
      Log.line("couldn't {job}: {why}")
    }
  }
}
