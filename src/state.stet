// The state that all connections share: the line, and an outbox for each caller and volunteer. A
// change runs on a draft, so if it panics, the state stays as it was and the others carry on.
import shared_state { SharedState, Table, Tx, Visitor }
import tasks
import ./bookings { Phase }
import ./ids { CallerId, Party }
import ./line { Line }
import ./notices { Mail, Problem, Speech }
import ./requests { Command }

const max_unread_size = 16 << 10
const flooded_size = 2 * max_unread_size
const caller_has_mail = tasks.Notify.new()
const volunteer_has_mail = tasks.Notify.new()

pub shared port Shared = SharedState<State>

// What a client has yet to be sent. If `is_last` is set, its connection ends after that.
pub data Outbox { text: Text = "", is_last: Bool = false }

// Most changes only move mail. The line is frozen so that their drafts don't have to copy it.
pub type State { pub readonly line: Frozen<Line>, outboxes: Table<Party, Outbox> = Table() }
  // A party keeps their outbox until they're disconnected, so `disconnect` can't overlook them.
  claim every method except [disconnect, visit_tables] {
    every party: Party {
      if (old self).outboxes.has(party) { @outboxes.has(party) }
    }
  }

fn State.visit_tables(edit self, edit visitor: Visitor) { @outboxes.visit(edit visitor) }

pub fn new(take line: Line) -> SharedState<State> {
  shared_state.new(State { line: Frozen.of(line) }, State.visit_tables)
}

// Wakes when something is added to this party's outbox.
pub fn doorbell(party: Party) -> tasks.Notify {
  match party {
    :caller(id) => caller_has_mail.derive(Int(id))
    :volunteer(id) => volunteer_has_mail.derive(Int(id))
  }
}

pub fn State.start_appeal(edit self, name: Str) -> Size? {
  @line.edit_value(line => line.start_appeal(name))
}

pub fn State.ring(edit self, edit tx: Tx, now: MonotonicTime) -> Party? {
  claim @line.callers.rung == old @line.callers.rung + 1
  claim (result is none) == (old @line.callers.waiting.size >= old @line.callers.capacity)
  claim if result is some(party) { party is :caller(_) and @outboxes.has(party) }

  var mail = List<Mail>()
  party = Party.caller(try @line.edit_value(line => line.ring(now, edit mail)))
  @outboxes.put(party, Outbox {})
  @deliver(edit tx, mail)
  party
}

pub fn State.sign_in(edit self, edit tx: Tx, name: Str) -> Party? {
  claim if result is some(party) { @outboxes.has(party) }

  var mail = List<Mail>()
  party = Party.volunteer(try @line.edit_value(line => line.sign_in(name, edit mail)))
  @outboxes.put(party, Outbox {})
  @deliver(edit tx, mail)
  party
}

pub fn State.obey(
  edit self,
  edit tx: Tx,
  party: Party,
  command: Command,
  now: MonotonicTime,
  phase: Phase,
) {
  claim if command is :hang_up { @line.is_after_hang_up(old @line, party, now) }
  claim if command is :say(_) { identical(@line.value, old @line.value) }
  claim if command is :say(speech) { @has_passed_on(old self, party, speech) }
  claim if command is :set(availability) and party is :volunteer(id) {
    @line.is_after_asking(old @line, id, availability)
  }

  claim if command is :set(_) { @line.callers.appeals == old @line.callers.appeals }
  claim if command is :set(_) and party is :caller(_) { identical(@line.value, old @line.value) }
  claim if command is :ring_back(number) {
    if party is :caller(id) and number is some(phone) {
      @line.is_after_asking_to_book(old @line, id, phone, now, phase)
    } else {
      identical(@line.value, old @line.value)
    }
  }

  // Once a shutdown has begun, the list may have been sent already, so nothing adds to it.
  claim every id, _ in @line.callers.bookings {
    phase is :running or (old @line).callers.bookings.has(id)
  }

  claim if command is :no_answer {
    match party {
      :volunteer(id) => @line.is_after_no_answer(old @line, id, now)
      :caller(_) => identical(@line.value, old @line.value)
    }
  }

  var mail = List<Mail>()
  match (party, command) {
    (_, :say(speech)) => @say(edit tx, party, speech)
    (_, :hang_up) => @line.edit_value(line => line.hang_up(party, now, edit mail))
    (:volunteer(id), :set(availability)) => {
      @line.edit_value(line => line.set_availability(id, availability, now, edit mail))
    }
    (:caller(id), :ring_back(some(phone))) => {
      @line.edit_value(line => line.book(id, phone, now, phase, edit mail))
    }
    (:caller(_), :ring_back(none)) => mail.push(Mail { to: party, notice: :refused(:bad_number) })
    (:volunteer(id), :no_answer) => @line.edit_value(line => line.no_answer(id, now, edit mail))
    (:caller(_), :set(_) | :no_answer) | (:volunteer(_), :ring_back(_)) => {
      mail.push(Mail { to: party, notice: :refused(:bad_command) })
    }
  }

  @deliver(edit tx, mail)
}

// Refuses a line that isn't a command.
pub fn State.refuse(edit self, edit tx: Tx, party: Party, problem: Problem) {
  @deliver(edit tx, [Mail { to: party, notice: :refused(problem) }])
}

pub fn State.review_reserves(edit self, edit tx: Tx, now: MonotonicTime) {
  var mail = List<Mail>()
  @line.edit_value(line => line.review_reserves(now, edit mail))
  @deliver(edit tx, mail)
}

pub fn State.start_ring_backs(edit self, edit tx: Tx, now: MonotonicTime) {
  var mail = List<Mail>()
  @line.edit_value(line => line.start_ring_backs(now, edit mail))
  @deliver(edit tx, mail)
}

// The speaker's partner has heard this since `before`, unless they had fallen behind or their
// connection was ending.
spec fn State.has_passed_on(self, before: State, speaker: Party, speech: Speech) -> Bool {
  if before.line.partner_of(speaker) is some(partner)
      and before.outboxes.get(partner) is some(was)
      and not was.is_last
      and was.text.size < max_unread_size {
    @outboxes.get(partner) is some(outbox) and outbox.text == "{was.text}heard {speech}\n"
  } else {
    true
  }
}

fn State.say(edit self, edit tx: Tx, speaker: Party, speech: Speech) {
  claim identical(@line.value, old @line.value)
  claim every other: Party {
    other == speaker
      or other == @line.partner_of(speaker)
      or @outboxes.get(other) == (old @outboxes).get(other)
  }

  claim @has_passed_on(old self, speaker, speech)

  @post(edit tx, @relay(speaker, speech))
}

// What a speaker says makes no difference to the line, or to what's sent to anyone but their
// partner. That includes a refusal. Nothing calls this, since it's only here to be proved.
pub fn keeps_words_private(
  state: State,
  edit tx: Tx,
  speaker: Party,
  words: Speech,
  other_words: Speech,
  outsider: Party,
  now: MonotonicTime,
  phase: Phase,
) -> ProofOnly<Bool> fails nothing {
  claim result

  if state.line.partner_of(speaker) == outsider { return proof_only(true) }
  var one = copy state, other = copy state
  one.obey(edit tx, speaker, :say(words), now, phase)
  other.obey(edit tx, speaker, :say(other_words), now, phase)
  proof_only(
    identical(one.line.value, other.line.value)
      and one.outboxes.get(outsider) == other.outboxes.get(outsider)
  )
}

// Returns the speech for the speaker's partner, or else the speaker's refusal. If the listener has
// fallen behind, it's the speaker who is refused. Whether the listener is then dropped depends on
// how long they take nothing for, and link.stet decides that.
fn State.relay(self, speaker: Party, speech: Speech) -> Mail {
  claim if result.notice is :heard(words) {
    words == speech and @line.partner_of(speaker) == result.to
  } else {
    result.notice is :refused(_) and result.to == speaker
  }

  // A ring-back is on the volunteer's own phone.
  if @line.dialed_by(speaker) is not none {
    return Mail { to: speaker, notice: :refused(:not_delivered) }
  }

  partner = @line.partner_of(speaker)
    else return Mail { to: speaker, notice: :refused(:not_in_a_call) }
  if @outboxes.at(partner).text.size >= max_unread_size {
    return Mail { to: speaker, notice: :refused(:not_delivered) }
  }

  Mail { to: partner, notice: :heard(speech) }
}

// It's safe to repeat this, as a cleanup that's interrupted does.
pub fn State.disconnect(edit self, edit tx: Tx, party: Party, now: MonotonicTime) {
  claim if (old @outboxes).has(party) {
    @line.is_after_disconnect(old @line, party, now)
  } else {
    identical(@line.value, old @line.value)
  }

  claim every other: Party {
    @outboxes.has(other) == (other != party and (old @outboxes).has(other))
  }

  // A donor never loses their connection because a volunteer lost theirs.
  claim if party is :volunteer(_) {
    every id: CallerId {
      @outboxes.get(:caller(id))?.is_last == (old @outboxes).get(:caller(id))?.is_last
    }
  }

  if not @outboxes.has(party) { return }
  var mail = List<Mail>()
  @line.edit_value(line => line.disconnect(party, now, edit mail))
  @deliver(edit tx, mail)
  @outboxes.remove(party)
}

pub fn State.has_mail(self, party: Party) -> Bool { @outboxes.at(party).text != "" }

// Speech stops well short of this size, so only replies to a party's own lines can take them to it.
pub fn State.is_flooding(self, party: Party) -> Bool {
  @outboxes.at(party).text.size >= flooded_size
}

pub fn State.take_outbox(edit self, party: Party) -> Outbox {
  claim (old @outboxes).get(party) == result

  replace(edit @outboxes.at_to_edit(party), Outbox {})
}

// Adds each item to its party's outbox. It has to agree with the line as it now stands, so a `call`
// or a `dial` can only reach the volunteer who has it, and no speech can come this way.
fn State.deliver(edit self, edit tx: Tx, mail: [Mail]) {
  proved require every item in mail { @line.agrees_with(item) }
  claim every party: Party { @outboxes.has(party) == (old @outboxes).has(party) }

  spec ends_nothing = every item in mail { item.notice is not :ended | :booked | :closing }
  claim if ends_nothing { @ends_same_connections(old self) }

  // Each item is posted once, in order, and just as it is.
  claim State.post.calls.size == mail.size
  claim before State.post(_, _, item) { item == mail[State.post.calls.size] }

  for item in mail {
    invariant if ends_nothing { @ends_same_connections(old self) }

    @post(edit tx, item)
  }
}

spec fn State.ends_same_connections(self, before: State) -> Bool {
  every party: Party {
    @outboxes.get(party)?.is_last == before.outboxes.get(party)?.is_last
  }
}

fn State.post(edit self, edit tx: Tx, item: Mail) {
  claim every other: Party {
    other == item.to or @outboxes.get(other) == (old @outboxes).get(other)
  }

  Mail { to, notice } = item
  edit outbox = @outboxes.at_to_edit(to)
  if outbox.is_last { return }
  outbox.text.add(notice.line())
  outbox.is_last = to is :caller(_) and notice is :ended | :booked | :closing
  tx.wake_all(doorbell(to))
}
