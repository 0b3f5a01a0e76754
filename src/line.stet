// Pairs callers with volunteers. Nothing here waits or sends. Each method is given the time, and
// adds what has to be sent to `mail`.
import ./bookings { Phase }
import ./callers { Callers, Capacity }
import ./forecast { Outlook }
import ./ids { CallerId, Party, VolunteerId }
import ./notices { Mail }
import ./phone { Phone }
import ./planner { Planner, Policy }
import ./roster { Roster, max_volunteers }

const summons_timeout = 30s
const stand_down_after = 60s

// What a volunteer can ask to do between calls.
pub type Availability = ready | pause | reserve

pub type Line {
  pub readonly callers: Callers,
  pub readonly roster: Roster,
  pub readonly planner: Planner,
}
  // Nobody holds while a volunteer is ready.
  claim @callers.waiting.is_empty()
    or every _, volunteer in @roster.volunteers { volunteer.status is not :ready(_) }

  // A caller and a volunteer always agree that they're talking to each other.
  claim every id, call in @callers.talking { @roster.caller_of(call.volunteer) == id }
  claim every id, volunteer in @roster.volunteers {
    if volunteer.status is :talking(caller) { @callers.talking.get(caller)?.volunteer == id }
  }

  // A booking and a volunteer always agree that one is being dialed by the other. So no donor is
  // with two volunteers, and nobody is dialed who isn't on the list.
  claim every id, booking in @callers.bookings {
    if booking.dialer() is some(volunteer) { @roster.dialed_by(volunteer) == id }
  }
  claim every id, volunteer in @roster.volunteers {
    if volunteer.status is :dialing(donor) { @callers.bookings.get(donor)?.dialer() == id }
  }

  // A call keeps its script and its volunteer until it ends. Its caller only gets a new one if that
  // volunteer has gone.
  claim every method {
    every id, call in (old self).callers.talking {
      if @callers.talking.get(id) is some(same) {
        same == call or not @roster.volunteers.has(call.volunteer)
      }
    }
  }

  // Short of a hang-up, a cut-off or a booking, no caller leaves or is moved, except from the front
  // of the line to a call.
  claim every method except [hang_up, disconnect, release, cut_off, book] {
    @callers.keeps_everyone((old self).callers)
  }

  // Only a volunteer's `hangup` or `no-answer` takes a donor off the list, and they never return.
  claim every method except [hang_up, no_answer] { @callers.keeps_bookings((old self).callers) }
  claim every method {
    every id: CallerId {
      if (old self).callers.has_left(id) { @callers.has_left(id) }
    }
  }

  // A ring-back only starts when nobody is on hold, and for a booking that was due. So one that's
  // under way is never handed to a second volunteer.
  claim every method {
    every id, booking in @callers.bookings {
      was = (old self).callers.bookings.get(id)
      if booking.stage is :dialing(_, since) and was?.stage != booking.stage {
        (old self).callers.waiting.is_empty() and was?.stage is some(:due(at)) and at <= since
      }
    }
  }

  // A reserve never dials.
  claim every _, volunteer in @roster.volunteers {
    if volunteer.status is :dialing(_) { not volunteer.is_reserve }
  }

// `desks` is how many volunteers may be signed in at once.
pub fn Line.new(capacity: Capacity, policy: Policy, desks: Size = max_volunteers) -> Line {
  Line { callers: Callers(capacity), roster: Roster(desks), planner: Planner(policy) }
}

// A `call` notice goes to the volunteer in that call, and has the call's script. A `dial` goes to
// the volunteer who has that booking, and has its number. Only a donor on the list is told
// `booked`. Speech isn't the line's to send.
pub spec fn Line.agrees_with(self, item: Mail) -> Bool {
  match item.notice {
    :call(id, script) => @callers.talking.get(id) is some(call)
      and call.script == script
      and item.to == :volunteer(call.volunteer)
    :dial(id, phone) => @callers.bookings.get(id) is some(booking)
      and booking.phone == phone
      and booking.dialer() is some(volunteer)
      and item.to == :volunteer(volunteer)
    :booked => item.to is :caller(id) and @callers.bookings.has(id)
    :heard(_) => false
    else => true
  }
}

// What was added to the mail starts no call, booking or ring-back, and carries no speech.
spec fn adds_no_call(before: [Mail], mail: [Mail]) -> Bool {
  mail.starts_with(before) and every item in mail[before.size..] {
    item.notice is not :call(_, _) | :dial(_, _) | :booked | :heard(_)
  }
}

// It carries no speech, and any `call` or `dial` is right, and is for a volunteer who had neither.
spec fn Line.adds_only_new_calls(self, was: Line, before: [Mail], mail: [Mail]) -> Bool {
  mail.starts_with(before) and every item in mail[before.size..] {
    @agrees_with(item)
      and if item.notice is :call(_, _) | :dial(_, _) {
        was.partner_of(item.to) is none and was.dialed_by(item.to) is none
      } else {
        true
      }
  }
}

pub fn Line.outlook(self, now: MonotonicTime) -> Outlook {
  @planner.outlook(@callers, @roster, now)
}

pub fn Line.start_appeal(edit self, name: Str) -> Size? { @callers.start_appeal(name) }

// Returns none if the caller is turned away.
pub fn Line.ring(edit self, now: MonotonicTime, edit mail: List<Mail>) -> CallerId? {
  claim @adds_only_new_calls(old self, old mail, mail)

  id = try @callers.ring(now)
  if @roster.next_ready() is some(volunteer) {
    prove @roster.caller_of(volunteer) is none and @roster.dialed_by(volunteer) is none

    connect(edit @callers, edit @roster, @planner, volunteer, now, edit mail)
  } else {
    mail.push(Mail { to: :caller(id), notice: :holding(@callers.waiting.size) })
  }

  id
}

// This caller has booked since `before` if they could, and otherwise nothing has changed.
pub spec fn Line.is_after_asking_to_book(
  self,
  before: Line,
  id: CallerId,
  phone: Phone,
  now: MonotonicTime,
  phase: Phase,
) -> Bool {
  if not before.callers.may_book(id, phone, phase) { return identical(self, before) }
  @callers.is_after_booking(before.callers, id, phone, now)
}

pub fn Line.book(
  edit self,
  id: CallerId,
  phone: Phone,
  now: MonotonicTime,
  phase: Phase,
  edit mail: List<Mail>,
) {
  claim @is_after_asking_to_book(old self, id, phone, now, phase)
  claim @adds_only_new_calls(old self, old mail, mail)

  mail.push(Mail { to: :caller(id), notice: @callers.book(id, phone, now, phase) })
}

// Returns none if there's no room for another volunteer.
pub fn Line.sign_in(edit self, name: Str, edit mail: List<Mail>) -> VolunteerId? {
  claim adds_no_call(old mail, mail)

  id = try @roster.sign_in(name)
  mail.push(Mail { to: :volunteer(id), notice: :paused })
  id
}

// This volunteer's request has been granted since `before`, unless they were in a call or dialing.
// If they asked for a call, they have the donor who was first in line. If there was none, they have
// a ring-back or are ready for the next to ring.
pub spec fn Line.is_after_asking(
  self,
  before: Line,
  id: VolunteerId,
  availability: Availability,
) -> Bool {
  volunteer = @roster.volunteers.get(id) else return false
  status = volunteer.status
  if before.roster.caller_of(id) is some(caller) { return status == :talking(caller) }
  if before.roster.dialed_by(id) is some(donor) { return status == :dialing(donor) }
  match (availability, before.callers.waiting.first()) {
    (:ready, some(first)) => status == :talking(first.id)
    (:ready, none) => status is :ready(_) | :dialing(_)
    (:pause, _) => status is :paused
    (:reserve, _) => status is :standing_by(_)
  }
}

pub fn Line.set_availability(
  edit self,
  id: VolunteerId,
  availability: Availability,
  now: MonotonicTime,
  edit mail: List<Mail>,
) {
  claim @is_after_asking(old self, id, availability)
  claim @adds_only_new_calls(old self, old mail, mail)

  to = Party.volunteer(id)
  if @roster.caller_of(id) is not none or @roster.dialed_by(id) is not none {
    return mail.push(Mail { to, notice: :refused(:in_a_call) })
  }

  // Repeating a request doesn't cost a volunteer their turn.
  status = @roster.volunteers[id].status
  match availability {
    :ready => {
      if status is :wrapping_up(since) { @planner.record_wrap_up(now - since) }
      if status is not :ready(_) { @roster.set_status(id, :ready(now)) }
      if @callers.waiting.is_empty() {
        @start_ring_backs(now, edit mail)
        if @roster.dialed_by(id) is none { mail.push(Mail { to, notice: :ready }) }
        return
      }

      // Someone was holding, so no other volunteer is ready.
      prove every other, volunteer in @roster.volunteers {
        other == id or volunteer.status is not :ready(_)
      }

      connect(edit @callers, edit @roster, @planner, id, now, edit mail)
    }
    :pause => {
      @roster.set_reserve(id, false)
      @roster.set_status(id, :paused)
      mail.push(Mail { to, notice: :paused })
    }
    :reserve => {
      @roster.set_reserve(id, true)
      if status is not :standing_by(_) { @roster.set_status(id, :standing_by(now)) }
      mail.push(Mail { to, notice: :standing_by })
    }
  }
}

// All that has happened since `before` is that volunteers who were ready have begun to dial
// bookings that were due.
spec fn Line.only_starts_ring_backs(self, before: Line, now: MonotonicTime) -> Bool {
  @callers.waiting == before.callers.waiting
    and identical(@callers.talking, before.callers.talking)
    and @callers.appeals == before.callers.appeals
    and every id, booking in @callers.bookings {
      before.callers.bookings.get(id) is some(was)
        and (booking.stage == was.stage
          or (booking.stage is :dialing(_, since) and was.stage is :due(at) and at <= since == now))
    }
    and every id: VolunteerId {
      status = @roster.volunteers.get(id)?.status
      was = before.roster.volunteers.get(id)?.status
      status == was or (was is some(:ready(_)) and status is some(:dialing(_)))
    }
}

// Gives the bookings that are due to the volunteers who have been ready for longest. Call it
// regularly, since time alone makes a booking due.
pub fn Line.start_ring_backs(edit self, now: MonotonicTime, edit mail: List<Mail>) {
  claim @adds_only_new_calls(old self, old mail, mail)
  claim @only_starts_ring_backs(old self, now)

  // No booking is left due while a volunteer who could dial it is ready.
  claim (every _, booking in @callers.bookings {
    if booking.stage is :due(at) { now < at }
  })
    or every _, volunteer in @roster.volunteers {
      volunteer.is_reserve or volunteer.status is not :ready(_)
    }

  loop {
    invariant @adds_only_new_calls(old self, old mail, mail)
    invariant @only_starts_ring_backs(old self, now)

    // Nobody is on hold if a volunteer is ready, and a reserve is only next if no other is.
    volunteer = @roster.next_ready() else return
    if @roster.volunteers[volunteer].is_reserve { return }
    donor = @callers.next_due(now) else return
    mail.push(Mail {
      to: :volunteer(volunteer),
      notice: :dial(donor, @dial(donor, volunteer, now)),
    })
  }
}

fn Line.dial(edit self, donor: CallerId, volunteer: VolunteerId, now: MonotonicTime) -> Phone {
  proved require @roster.volunteers.get(volunteer) is some(dialer)
    and dialer.status is :ready(_)
    and not dialer.is_reserve
  proved require @callers.bookings.get(donor) is some(booking) and booking.is_due(now)

  @roster.set_status(volunteer, :dialing(donor))
  @callers.dial(donor, volunteer, now)
}

// Gives up on reserves who haven't come, stands down those who are idle, and summons those who are
// needed. Call it regularly, since time alone changes the forecast.
pub fn Line.review_reserves(edit self, now: MonotonicTime, edit mail: List<Mail>) {
  claim adds_no_call(old mail, mail)

  // A summons never takes those on their way above the number on hold.
  claim @roster.summoned_count() <= max((old @roster).summoned_count(), @callers.waiting.size)

  for id in @roster.volunteers.keys() {
    invariant @roster.summoned_count() <= (old @roster).summoned_count()

    volunteer = @roster.volunteers[id]
    if volunteer.status is :summoned(since) and now - since >= summons_timeout {
      @roster.set_status(id, :paused)
      mail.push(Mail { to: :volunteer(id), notice: :paused })
    } else if volunteer.is_reserve
        and volunteer.status is :ready(since)
        and now - since >= stand_down_after {
      @roster.set_status(id, :standing_by(now))
      mail.push(Mail { to: :volunteer(id), notice: :standing_by })
    }
  }

  reserves = @roster.standing_by()
  needed = @planner.reserves_needed(@outlook(now), reserves.size, @roster.summoned_count())
  spec on_their_way = @roster.summoned_count()
  for done, id in reserves[..needed] {
    invariant @roster.summoned_count() <= on_their_way + done

    @roster.set_status(id, :summoned(now))
    mail.push(Mail { to: :volunteer(id), notice: :summoned })
  }
}

// The other person in this party's call.
pub fn Line.partner_of(self, party: Party) -> Party? {
  match party {
    :caller(id) => :volunteer((try @callers.talking.get(id)).volunteer)
    :volunteer(id) => :caller(try @roster.caller_of(id))
  }
}

// The booked donor whom this party is dialing.
pub fn Line.dialed_by(self, party: Party) -> CallerId? {
  if party is :volunteer(id) { @roster.dialed_by(id) } else { none }
}

// Partners are mutual, so no third person can speak into a call or hear it.
pub proof fn partners_are_mutual(line: Line, speaker: Party) {
  claim if line.partner_of(speaker) is some(listener) { line.partner_of(listener) == speaker }
}

// This party has hung up since `before`. If they're a caller, or were talking to one, that caller
// has left. If they were dialing, that donor was reached. No other caller has moved.
pub spec fn Line.is_after_hang_up(self, before: Line, party: Party, now: MonotonicTime) -> Bool {
  if before.dialed_by(party) is some(donor) {
    return @callers.is_after_ring_back(before.callers, donor, :reached)
  }

  leaver: CallerId? = match party {
    :caller(id) => id
    :volunteer(id) => before.roster.caller_of(id)
  }

  match leaver {
    some(id) => @callers.is_after_leaving(before.callers, id, now)
    none => identical(@callers, before.callers)
  }
}

pub fn Line.hang_up(edit self, party: Party, now: MonotonicTime, edit mail: List<Mail>) {
  claim @is_after_hang_up(old self, party, now)
  claim adds_no_call(old mail, mail)

  match party {
    :caller(id) => @release(id, now, edit mail)
    :volunteer(id) => {
      if @roster.dialed_by(id) is some(donor) {
        @callers.reach(donor)
        @roster.set_status(id, :wrapping_up(now))
        return mail.push(Mail { to: party, notice: :ended })
      }

      caller = @roster.caller_of(id)
        else return mail.push(Mail { to: party, notice: :refused(:not_in_a_call) })
      @release(caller, now, edit mail)
    }
  }
}

// If this volunteer was dialing, that donor has been missed since `before`. Otherwise nothing has
// changed.
pub spec fn Line.is_after_no_answer(
  self,
  before: Line,
  id: VolunteerId,
  now: MonotonicTime,
) -> Bool {
  donor = before.roster.dialed_by(id) else return identical(self, before)
  @callers.is_after_ring_back(before.callers, donor, :missed(now + before.planner.policy.retry))
}

pub fn Line.no_answer(edit self, id: VolunteerId, now: MonotonicTime, edit mail: List<Mail>) {
  claim @is_after_no_answer(old self, id, now)
  claim adds_no_call(old mail, mail)

  to = Party.volunteer(id)
  donor = @roster.dialed_by(id) else return mail.push(Mail { to, notice: :refused(:not_dialing) })
  @callers.miss(donor, now + @planner.policy.retry)
  @roster.set_status(id, :wrapping_up(now))
  mail.push(Mail { to, notice: :ended })
}

// The end of a connection is a hang-up, except that a volunteer's donor is kept. One who was in a
// call is cut off, and one who was being dialed stays on the list.
pub spec fn Line.is_after_disconnect(self, before: Line, party: Party, now: MonotonicTime) -> Bool {
  if before.partner_of(party) is some(:caller(id)) {
    return @callers.is_after_cut_off(before.callers, id, now)
  }

  donor = before.dialed_by(party) else return @is_after_hang_up(before, party, now)
  @callers.is_after_ring_back(before.callers, donor, :dropped(now + before.planner.policy.retry))
}

// This is `cut-off` for the caller, and then either their place or the start of their new call.
// Nobody else on hold is sent anything.
spec fn Line.is_news_of_cut_off(self, id: CallerId, mail: [Mail]) -> Bool {
  mail.size >= 2
    and mail[0] == Mail { to: :caller(id), notice: :cut_off }
    and mail[1].to == :caller(id)
    and if @callers.talking.get(id) is some(call) {
      mail.size == 3
        and mail[1].notice is :answered(_)
        and mail[2] == Mail { to: :volunteer(call.volunteer), notice: :call(id, call.script) }
    } else {
      mail.size == 2
        and mail[1].notice is :holding(place)
        and place >= 1
        and @callers.waiting.get(place - 1)?.id == id
    }
}

// Accounts for a connection that has ended. It's safe to repeat.
pub fn Line.disconnect(edit self, party: Party, now: MonotonicTime, edit mail: List<Mail>) {
  claim @is_after_disconnect(old self, party, now)
  claim if party is :volunteer(id) { not @roster.volunteers.has(id) }
  claim @adds_only_new_calls(old self, old mail, mail)
  claim if (old self).partner_of(party) is some(:caller(id)) {
    @is_news_of_cut_off(id, mail[old mail.size..])
  } else {
    adds_no_call(old mail, mail)
  }

  // The end of a volunteer's connection sends nothing that would end another.
  claim if party is :volunteer(_) {
    every item in mail[old mail.size..] { item.notice is not :ended | :booked | :closing }
  }

  :volunteer(id) = party else return @hang_up(party, now, edit mail)
  if @roster.caller_of(id) is some(caller) { return @cut_off(id, caller, now, edit mail) }

  // A volunteer who drops while dialing hasn't said that the donor was reached.
  if @roster.dialed_by(id) is some(donor) {
    @callers.reschedule(donor, now + @planner.policy.retry)
  }

  @roster.sign_out(id)
}

// Signs out a volunteer who dropped during a call, and keeps their caller for the next. The call
// was broken off, so its length isn't recorded.
fn Line.cut_off(
  edit self,
  volunteer: VolunteerId,
  caller: CallerId,
  now: MonotonicTime,
  edit mail: List<Mail>,
) {
  proved require @roster.caller_of(volunteer) == caller
  claim @callers.is_after_cut_off(old @callers, caller, now)
  claim @adds_only_new_calls(old self, old mail, mail)
  claim @is_news_of_cut_off(caller, mail[old mail.size..])

  @roster.sign_out(volunteer)
  place = @callers.return_to_hold(caller, now)
  mail.push(Mail { to: :caller(caller), notice: :cut_off })
  if @roster.next_ready() is some(next) {
    // A volunteer was ready, so nobody else is on hold.
    prove (old @callers).waiting.is_empty()
    prove @callers.waiting.size == 1 and @callers.waiting[0].id == caller
    prove next != volunteer and (old @roster).volunteers[next].status is :ready(_)
    prove every id, call in @callers.talking {
      call.volunteer != next and @roster.caller_of(call.volunteer) == id
    }

    connect(edit @callers, edit @roster, @planner, next, now, edit mail)
    prove @callers.waiting.is_empty()
    prove @callers.talking.get(caller)?.volunteer == next
  } else {
    mail.push(Mail { to: :caller(caller), notice: :holding(place) })
  }
}

// Ends a caller's wait or their call. The volunteer gets no other call until they ask for one, so
// that words still on their way to this donor can't reach the next.
fn Line.release(edit self, id: CallerId, now: MonotonicTime, edit mail: List<Mail>) {
  claim @callers.is_after_leaving(old @callers, id, now)
  claim adds_no_call(old mail, mail)

  mail.push(Mail { to: :caller(id), notice: :ended })
  if @callers.talking.get(id) is some(call) {
    @planner.record_talk(call.script, now - call.answered_at)
    @roster.set_status(call.volunteer, :wrapping_up(now))
    mail.push(Mail { to: :volunteer(call.volunteer), notice: :ended })
  }

  @callers.leave(id, now)
}

// Gives the caller at the front of the line to a volunteer who is ready.
fn connect(
  edit callers: Callers,
  edit roster: Roster,
  planner: Planner,
  volunteer: VolunteerId,
  now: MonotonicTime,
  edit mail: List<Mail>,
) {
  require not callers.waiting.is_empty()

  spec first = old callers.waiting[0].id
  spec predicted = planner.losses(planner.outlook(old callers, old roster, now), :long)

  // The script is short exactly when the losses predicted for the line as it stood are over the
  // limit, and it's the one that the volunteer is told.
  claim (callers.talking[first].script is :short) == (predicted > planner.policy.limit)
  claim mail.last()
    == Mail { to: :volunteer(volunteer), notice: :call(first, callers.talking[first].script) }

  claim callers.records_hold(old callers, old callers.waiting[0], now, is_hang_up: false)

  // The two are talking to each other, and nobody else has moved.
  claim callers.waiting == (old callers.waiting)[1..]
  claim callers.talking[first].volunteer == volunteer and roster.caller_of(volunteer) == first
  claim every other: CallerId {
    other == first or callers.talking.get(other) == (old callers.talking).get(other)
  }

  claim every other: VolunteerId {
    other == volunteer or roster.volunteers.get(other) == (old roster.volunteers).get(other)
  }

  script = planner.next_script(planner.outlook(callers, roster, now))
  caller = callers.answer(volunteer, script, now)
  roster.set_status(volunteer, :talking(caller))
  mail.push(Mail { to: :caller(caller), notice: :answered(roster.volunteers[volunteer].name) })
  mail.push(Mail { to: :volunteer(volunteer), notice: :call(caller, script) })
}
