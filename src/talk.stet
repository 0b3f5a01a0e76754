// Handles one connection, from its first line to its end. A producer's goes on in producer.stet.
import net
import shared_state
import tasks
import server/auth_throttle
import server/config
import server/listener
import ./bookings { Phase }
import ./ids { Party }
import ./link { Link, max_line_size }
import ./notices { Notice, Problem }
import ./producer
import ./requests
import ./state { Shared, State, doorbell }

pub const options: listener.Options = listener.Options {
  files_per_connection: 0,
  memory_per_connection: 64 << 10,
  read_timeout: 60s,
  shutdown_timeout: 4s,
  behind_proxy: true,  // A gateway's one address stands for all of its clients.
  // The listener's own queue isn't first come, first served, so it would shuffle a surge of donors.
  queues_new_callers: false,
  // A change's draft of the state counts toward the memory of the connection that makes it.
  limits: tasks.Limits { cpu: :per_slice(10s), memory: 16 << 20 },
}

// Who may sign in to each role.
pub data Staff { volunteers: config.Tokens, producers: config.Tokens }

pub fn handle_connection(edit connection: listener.Connection, staff: Staff) {
  // Everyone who sends `call` rings, and only once.
  claim after requests.parse_greeting(_) returned some(:call) { ring() called }
  claim ring.calls.size <= 1

  // Whoever joins the line or signs in is disconnected, whether this returns or fails.
  claim after ring() returned some(party) { disconnect(party) called }
  claim after sign_in(_) returned some(party) { disconnect(party) called }

  // Nobody else is, so a connection that's refused disconnects nobody.
  claim every party: Party {
    not disconnect(party) called or ring() returned some(party) or sign_in(_) returned some(party)
  }

  // A role takes one of that role's tokens, and a connection only ever acts as its own party.
  claim before sign_in(name) {
    last check_token(_, _, tokens) returned some(owner)
      and owner == name
      and identical(tokens, staff.volunteers)
  }

  // No volunteer can be given a donor until their link is watched.
  claim before sign_in(_) { link.watch called }

  claim before producer.serve_producer(_) {
    last check_token(_, _, tokens) returned some(_) and identical(tokens, staff.producers)
  }

  claim before serve_party(_, presence) {
    (any ring() returned some(party) { party == presence.party })
      or (any sign_in(_) returned some(party) { party == presence.party })
  }

  connection.mark_idle()

  // A bad first line closes the connection, since the client may be speaking some other protocol.
  line = connection.read_line(max_line_size) catch :too_long {
    return connection.send(Problem.bad_greeting.line)
  }

  greeting = requests.parse_greeting(line) else return connection.send(Problem.bad_greeting.line)
  match greeting {
    :call => {
      party = ring() else return connection.send("busy\n")
      serve_party(edit connection, Presence { party })
    }
    :volunteer(token) => {
      name = check_token(edit connection, token, staff.volunteers) else return
      link.watch(connection.socket)
      party = sign_in(name) else return connection.send(Problem.too_many_volunteers.line)
      serve_party(edit connection, Presence { party })
    }
    :producer(token) => {
      if check_token(edit connection, token, staff.producers) is none { return }
      producer.serve_producer(edit connection)
    }
  }
}

fn ring() -> Party? {
  claim any State.ring(_, _, _) returned party { party == result }

  shared_state.change(Shared, (state, tx) => state.ring(edit tx, Clock.monotonic()))
}

fn sign_in(name: Str) -> Party? {
  claim any State.sign_in(_, _, _) returned party { party == result }

  shared_state.change(Shared, (state, tx) => state.sign_in(edit tx, name))
}

// Returns the name of the token's owner, or else tells the client why it was refused.
fn check_token(edit connection: listener.Connection, token: Str, tokens: config.Tokens) -> Text? {
  claim if succeeds and result is some(name) {
    last auth_throttle.verify_token_text(_, tried, known) returned :valid(owner)
      and owner == name
      and tried == token
      and identical(known, tokens)
  }

  match auth_throttle.verify_token_text(connection.socket, token, tokens) {
    :valid(name) => return name
    :invalid => connection.send(Problem.bad_token.line)
    :try_later => connection.send(Problem.try_later.line)
  }

  none
}

// However a connection ends, even in a panic, this is dropped and its party is accounted for.
unique type Presence { party: Party } cleanup disconnect(party)

fn disconnect(party: Party) {
  claim State.disconnect(_, _, party, _) called

  shared_state.change(Shared, (state, tx) => state.disconnect(edit tx, party, Clock.monotonic()))
}

// Sends a caller or a volunteer their mail, and carries out their commands.
fn serve_party(edit connection: listener.Connection, presence: Presence) {
  // Each command that's read is carried out, and only ever for this connection's own party.
  claim after requests.parse_command(_) returned some(command) {
    State.obey(_, _, _, command, _) called
  }

  claim before State.obey(_, _, party, command, _) {
    party == presence.party
      and last requests.parse_command returned some(parsed)
      and parsed == command
  }

  claim before State.obey(_, _, _, _, _, phase) {
    last listener.is_stopping returned answer and answer == (phase is :stopping)
  }

  // The connection only counts as ended once it has no more lines to give.
  claim if fails {
    Link.next_event failed _ or listener.Connection.skip_line failed _
  }

  claim before State.take_outbox(_, party) { party == presence.party }
  claim never uses disconnect

  party = presence.party
  var client = Link(connection.socket)

  // They may wait in silence. A volunteer's dead link is noticed by `link.watch`, and a donor's
  // only by the system's usual keepalive.
  connection.idle_timeout = forever
  loop {
    // While they're behind, their mail stays in the outbox, where there's a limit on it.
    if client.try_to_catch_up(connection) {
      outbox = shared_state.change(Shared, (state, _) => state.take_outbox(party))
      if outbox.is_last { return client.send_last(outbox.text) }
      client.send(connection, outbox.text)
    }

    event = client.next_event(
      edit connection,
      doorbell(party),
      has_mail: () => shared_state.read(Shared, state => state.has_mail(party)),
      is_flooding: () => shared_state.read(Shared, state => state.is_flooding(party)),
    )
    match event {
      :line(line) => obey_line(party, line)
      :too_long => {
        // Nothing is sent until the line ends, but mail can come meanwhile. Refusing first keeps
        // the refusal ahead of that mail, which could end the connection.
        refuse_party(party, :too_long)
        connection.skip_line()
      }
      :time_to_send => {}
    }
  }
}

// A typo doesn't cost a donor their place.
fn obey_line(party: Party, line: [u8]) {
  command = requests.parse_command(line) else return refuse_party(party, :bad_command)
  phase: Phase = if listener.is_stopping() { :stopping } else { :running }
  shared_state.change(
    Shared,
    (state, tx) => state.obey(edit tx, party, command, Clock.monotonic(), phase),
  )
}

// This goes through their outbox, so that it follows any replies that are waiting there.
fn refuse_party(party: Party, problem: Problem) {
  shared_state.change(Shared, (state, tx) => state.refuse(edit tx, party, problem))
}

// This is worked out at build time, so that a goodbye needs no memory.
const closing_line = Notice.closing.line()

// The listener calls this whenever a connection ends, unless handle_connection returned normally.
pub fn send_goodbye(socket: net.Conn, reason: listener.EndReason) {
  match reason {
    :full => _ = Net.write(socket, Problem.overloaded.line)
    :draining => _ = Net.write(socket, closing_line)
    :idle | :too_long | :stopped(_) | :closed | :aborted => {}
  }
}
