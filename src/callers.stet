// Accounts for everyone who has rung. Other modules can read where a caller is, but only the
// methods here can move one.
import ./bookings { Booking, Outcome, Phase, max_bookings, max_misses }
import ./ids { CallerId, VolunteerId }
import ./notices { Notice }
import ./patience { Curve, Patience }
import ./phone { Phone }
import ./script { Script }

const max_appeals = 1000

// How many callers may be on hold at once.
pub type Capacity = Int where 1 <= it <= 10_000

// A caller belongs to the appeal that was on air when they rang, whenever they leave.
pub data Caller {
  id: CallerId,
  appeal: Size,
  holding_since: MonotonicTime,
  // They've been answered already, so this hold says nothing about patience.
  was_cut_off: Bool = false,
}

pub data Call { appeal: Size, volunteer: VolunteerId, script: Script, answered_at: MonotonicTime }

// How many have rung during an appeal, and what became of those who have left.
pub data Appeal {
  calls: Size = 0,
  finished: Size = 0,
  abandoned: Size = 0,
  turned_away: Size = 0,
  // Those of the finished who were reached by a ring-back.
  won_back: Size = 0,
  // Those of the abandoned who booked and were missed too often, and those who'd been cut off.
  unreached: Size = 0,
  gave_up_after_cut_off: Size = 0,
}

// The callers who have yet to leave. `booked` is how many of the waiting are to be rung back.
pub data Present { waiting: Int, talking: Int, booked: Int }

pub data Counts { present: Present, finished: Int, abandoned: Int, turned_away: Int }

pub type Callers {
  pub readonly capacity: Capacity,
  pub readonly waiting: List<Caller> = [],  // Just those on hold, and not those who have booked.
  pub readonly talking: Map<CallerId, Call> = Map(),
  // Most changes leave these alone, and freezing them spares those drafts a copy.
  pub readonly bookings: Frozen<Map<CallerId, Booking>> = Frozen.of(Map()),
  pub readonly appeals: List<Appeal> = [Appeal {}],
  // These are apart from the counts so that each draft of the line can share them.
  pub readonly appeal_names: Frozen<List<Text>> = Frozen.of(["Before the first appeal"]),
  pub readonly rung: Int = 0,
  pub readonly patience: Patience = Patience(),
}
  // Every caller is counted in exactly one appeal, and exactly once there.
  claim @rung == @appeals.sum(appeal => appeal.calls)
  claim every number, appeal in @appeals {
    appeal.calls
      == @waiting.count(caller => caller.appeal == number)
        + @talking.values().count(call => call.appeal == number)
        + @bookings.values().count(booking => booking.appeal == number)
        + appeal.finished
        + appeal.abandoned
        + appeal.turned_away
  }
  claim @appeals.size == @appeal_names.value.size > 0
  claim every caller in @waiting { caller.appeal < @appeals.size }
  claim every _, call in @talking { call.appeal < @appeals.size }
  claim every _, booking in @bookings { booking.appeal < @appeals.size }

  // The estimate of patience has one hang-up for each caller who abandoned their first hold, and no
  // other. Everyone who was answered or who booked is in it once, as a censored hold.
  claim @patience.hang_ups()
    == @appeals.sum(appeal => appeal.abandoned - appeal.unreached - appeal.gave_up_after_cut_off)
  claim @patience.censored()
    == @talking.size
      + @bookings.size
      + @waiting.count(caller => caller.was_cut_off)
      + @appeals.sum(appeal => appeal.finished + appeal.unreached + appeal.gave_up_after_cut_off)

  // The line is in the order that callers rang, and nobody has been answered ahead of a caller who
  // has yet to be.
  claim every j in 0..@waiting.size {
    every i in 0..j { @waiting[i].id < @waiting[j].id }
  }
  claim every caller in @waiting {
    every id, _ in @talking { caller.was_cut_off or id < caller.id }
  }

  // A caller who was cut off is never behind one who has yet to be answered.
  claim every j in 0..@waiting.size {
    every i in 0..j { @waiting[i].was_cut_off or not @waiting[j].was_cut_off }
  }

  // No caller is in two places.
  claim every caller in @waiting { not @talking.has(caller.id) }
  claim every caller in @waiting { not @bookings.has(caller.id) }
  claim every id, _ in @talking { not @bookings.has(id) }

  // The list has each phone number once at most, and nobody who has been missed three times.
  claim @bookings.size <= 10_000
  claim every id, booking in @bookings {
    booking.missed < 3
      and every other_id, other in @bookings { other_id == id or other.phone != booking.phone }
  }

  // The next caller's number is new.
  claim every caller in @waiting { Int(caller.id) <= @rung }
  claim every id, _ in @talking { Int(id) <= @rung }
  claim every id, _ in @bookings { Int(id) <= @rung }

  // A call keeps its script and its volunteer until it ends.
  claim every method {
    every id, call in (old self).talking {
      if @talking.get(id) is some(same) { same == call }
    }
  }

pub fn Callers.new(capacity: Capacity) -> Callers { Callers { capacity } }

// Returns the new appeal's number, or none if there's no room for another.
pub fn Callers.start_appeal(edit self, name: Str) -> Size? {
  if @appeals.size > max_appeals { return none }
  @appeals.push(Appeal {})
  @appeal_names.edit_value(names => names.push(name))
  @appeals.size - 1
}

pub fn Callers.counts(self, number: Size) -> Counts {
  require number < @appeals.size
  claim result.present.waiting
      + result.present.talking
      + result.finished
      + result.abandoned
      + result.turned_away
    == @appeals[number].calls

  appeal = @appeals[number]
  Counts {
    present: @present_in(other => other == number),
    finished: appeal.finished,
    abandoned: appeal.abandoned,
    turned_away: appeal.turned_away,
  }
}

// Those who have yet to leave, in all of the appeals.
pub fn Callers.present(self) -> Present { @present_in(_ => true) }

// A donor on the list is waiting, or talking while they're dialed.
inline fn Callers.present_in(self, has_appeal: fn(Size) -> Bool) -> Present {
  dialing =
    @bookings.count((_, booking) => has_appeal(booking.appeal) and booking.stage is :dialing(_, _))
  booked = @bookings.count((_, booking) => has_appeal(booking.appeal)) - dialing
  Present {
    waiting: @waiting.count(caller => has_appeal(caller.appeal)) + booked,
    talking: @talking.count((_, call) => has_appeal(call.appeal)) + dialing,
    booked,
  }
}

// How long each caller in line has held, from the front to the back.
pub fn Callers.holds(self, now: MonotonicTime) -> List<Duration> {
  claim result.size == @waiting.size
  claim every place, caller in @waiting { result[place] == now - caller.holding_since }

  @waiting.map(caller => now - caller.holding_since)
}

// The holds that count toward patience, which are of those who have yet to be answered.
pub fn Callers.first_holds(self, now: MonotonicTime) -> List<Duration> {
  claim every second: Int {
    result.count(held => held.seconds() >= second) == @waiting.count(
      caller => not caller.was_cut_off and (now - caller.holding_since).seconds() >= second
    )
  }

  @waiting.filter(caller => not caller.was_cut_off).map(caller => now - caller.holding_since)
}

pub fn Callers.curve(self, now: MonotonicTime) -> Curve {
  claim result.is_estimate_of(@patience, @first_holds(now), fewest: 1)

  @patience.curve(@first_holds(now))
}

// Nobody has finished or abandoned since `before`.
pub spec fn Callers.has_same_leavers(self, before: Callers) -> Bool {
  @appeals.size == before.appeals.size and every number, appeal in @appeals {
    appeal.finished == before.appeals[number].finished
      and appeal.abandoned == before.appeals[number].abandoned
  }
}

// Everyone who was in a call still is, and so is everyone who was on hold, unless they were first
// and have been answered.
pub spec fn Callers.keeps_everyone(self, before: Callers) -> Bool {
  answered = if before.waiting.first() is some(first) and @talking.has(first.id) { 1 } else { 0 }
  @waiting.starts_with(before.waiting[answered..])
    and every id, _ in before.talking { @talking.has(id) }
}

// Everyone who was on the list still is, with the same number and no more misses.
pub spec fn Callers.keeps_bookings(self, before: Callers) -> Bool {
  every id, was in before.bookings {
    @bookings.get(id) is some(booking)
      and booking.phone == was.phone
      and booking.appeal == was.appeal
      and booking.missed == was.missed
  }
}

// This caller has rung, and is no longer on hold, in a call or on the list.
pub spec fn Callers.has_left(self, id: CallerId) -> Bool {
  Int(id) <= @rung
    and not @bookings.has(id)
    and not @talking.has(id)
    and every caller in @waiting { caller.id != id }
}

// This caller's hold has ended since `before`. It's recorded if it was their first, and otherwise
// patience is as it was.
pub spec fn Callers.records_hold(
  self,
  before: Callers,
  caller: Caller,
  now: MonotonicTime,
  is_hang_up: Bool,
) -> Bool {
  if caller.was_cut_off { return @patience.seconds == before.patience.seconds }
  @patience.adds_hold(before.patience, now - caller.holding_since, is_hang_up)
}

// Puts a new caller at the back of the line, or turns them away and returns none if it's full.
pub fn Callers.ring(edit self, now: MonotonicTime) -> CallerId? {
  claim (result is none) == (old @waiting.size >= @capacity)
  claim @patience.seconds == old @patience.seconds

  spec on_air = old @appeals.size - 1
  claim @rung == old @rung + 1 and @appeals[on_air].calls == (old @appeals)[on_air].calls + 1
  claim @talking == old @talking and @has_same_leavers(old self)
  claim if result is some(id) {
    @waiting == old @waiting + [Caller { id, appeal: on_air, holding_since: now }]
  } else {
    @waiting == old @waiting
      and @appeals[on_air].turned_away == (old @appeals)[on_air].turned_away + 1
  }

  appeal = @appeals.size - 1
  @rung += 1
  @appeals[appeal].calls += 1
  if @waiting.size >= @capacity {
    @appeals[appeal].turned_away += 1
    return none
  }

  id = CallerId(@rung)
  @waiting.push(Caller { id, appeal, holding_since: now })
  id
}

// Answers the caller at the front of the line.
pub fn Callers.answer(
  edit self,
  volunteer: VolunteerId,
  script: Script,
  now: MonotonicTime,
) -> CallerId {
  require not @waiting.is_empty()
  claim result == (old @waiting)[0].id and @waiting == (old @waiting)[1..]
  claim @appeals == old @appeals and @rung == old @rung
  claim @talking.get(result)
    == Call { appeal: (old @waiting)[0].appeal, volunteer, script, answered_at: now }
  claim every other: CallerId {
    other == result or @talking.get(other) == (old @talking).get(other)
  }

  // They stay at risk for as long as they first held, and aren't a hang-up.
  claim @records_hold(old self, (old @waiting)[0], now, is_hang_up: false)

  caller = @waiting.remove(0)
  if not caller.was_cut_off { @patience.record_censored(now - caller.holding_since) }
  @talking[caller.id] = Call { appeal: caller.appeal, volunteer, script, answered_at: now }
  caller.id
}

// This caller has been cut off since `before`. They've begun to hold now, in their own appeal, or
// else they have a new call. Everyone else is where they were, and nothing has been counted.
pub spec fn Callers.is_after_cut_off(
  self,
  before: Callers,
  id: CallerId,
  now: MonotonicTime,
) -> Bool {
  broken = before.talking.get(id) else return false
  (if @talking.get(id) is some(call) {
    call.appeal == broken.appeal and call.answered_at == now and @waiting == before.waiting
  } else {
    any place in 0..@waiting.size {
      @waiting[place] == Caller { id, appeal: broken.appeal, holding_since: now, was_cut_off: true }
        and @waiting.without(place) == before.waiting
    }
  })
    and every other: CallerId {
      other == id or @talking.get(other) == before.talking.get(other)
    }
    and identical(@bookings.value, before.bookings.value)
    and @rung == before.rung
    and @appeals == before.appeals
    and @patience.seconds == before.patience.seconds
}

// Puts a caller who was in a call back on hold, and returns their place, counting from 1. They go
// by when they first rang, which puts them ahead of everyone who has yet to be answered.
pub fn Callers.return_to_hold(edit self, id: CallerId, now: MonotonicTime) -> Size {
  claim @is_after_cut_off(old self, id, now) and not @talking.has(id)
  claim @waiting.get(result - 1)?.id == id

  call = @talking.swap_remove(id) else panic("a caller who is cut off was in a call")
  ahead = @waiting.find_where(caller => caller.id > id) else @waiting.size
  @waiting.insert(ahead, Caller { id, appeal: call.appeal, holding_since: now, was_cut_off: true })
  ahead + 1
}

// This caller has left since `before`, and everyone else is where they were. They're counted in
// their own appeal, and they're a hang-up only if they were on hold for the first time.
pub spec fn Callers.is_after_leaving(
  self,
  before: Callers,
  id: CallerId,
  now: MonotonicTime,
) -> Bool {
  place = before.waiting.find_where(caller => caller.id == id)
  held = if place is some(at) { before.waiting.get(at) } else { none }
  call = before.talking.get(id)
  @waiting == (if place is some(at) { before.waiting.without(at) } else { before.waiting })
    and not @talking.has(id)
    and every other: CallerId {
      other == id or @talking.get(other) == before.talking.get(other)
    }
    and identical(@bookings.value, before.bookings.value)
    and @rung == before.rung
    and @appeals.size == before.appeals.size
    and every number, appeal in @appeals {
      was = before.appeals[number]
      appeal.calls == was.calls
        and appeal.turned_away == was.turned_away
        and appeal.won_back == was.won_back
        and appeal.finished == was.finished + (if call?.appeal == number { 1 } else { 0 })
        and appeal.abandoned == was.abandoned + (if held?.appeal == number { 1 } else { 0 })
    }
    and if held is some(caller) {
      @records_hold(before, caller, now, is_hang_up: true)
    } else {
      @patience.seconds == before.patience.seconds
    }
}

// A caller who leaves while on hold has abandoned, and one who is in a call has finished. It does
// nothing for a caller who has already left, or who has booked.
pub fn Callers.leave(edit self, id: CallerId, now: MonotonicTime) {
  claim @is_after_leaving(old self, id, now)

  if @talking.swap_remove(id) is some(call) {
    @appeals[call.appeal].finished += 1
  } else if @waiting.find_where(caller => caller.id == id) is some(place) {
    caller = @waiting.remove(place)
    @appeals[caller.appeal].abandoned += 1
    if caller.was_cut_off {
      @appeals[caller.appeal].gave_up_after_cut_off += 1
    } else {
      @patience.record_hang_up(now - caller.holding_since)
    }
  }
}

// Since `before`, this caller has gone from the line to the list, where they're due at once. Their
// hold ended as an answer would. Everyone else is where they were.
pub spec fn Callers.is_after_booking(
  self,
  before: Callers,
  id: CallerId,
  phone: Phone,
  now: MonotonicTime,
) -> Bool {
  place = before.waiting.find_where(caller => caller.id == id) else return false
  caller = before.waiting.get(place) else return false
  @waiting == before.waiting.without(place)
    and @bookings.get(id) == Booking { appeal: caller.appeal, phone, stage: :due(now) }
    and @has_same_other_bookings(before, id)
    and identical(@talking, before.talking)
    and @appeals == before.appeals
    and @records_hold(before, caller, now, is_hang_up: false)
}

spec fn Callers.has_same_other_bookings(self, before: Callers, id: CallerId) -> Bool {
  every other: CallerId {
    other == id or @bookings.get(other) == before.bookings.get(other)
  }
}

pub spec fn Callers.may_book(self, id: CallerId, phone: Phone, phase: Phase) -> Bool {
  phase is :running
    and @bookings.size < 10_000
    and (any caller in @waiting { caller.id == id })
    and every _, booking in @bookings { booking.phone != phone }
}

// Moves a caller from the line to the list of ring-backs, if it can. Returns what they're to be
// told.
pub fn Callers.book(
  edit self,
  id: CallerId,
  phone: Phone,
  now: MonotonicTime,
  phase: Phase,
) -> Notice {
  claim (result is :booked) == (old self).may_book(id, phone, phase)
  claim if result is :booked {
    @is_after_booking(old self, id, phone, now)
  } else {
    identical(self, old self) and result is :refused(_) | :closing
  }

  place = @waiting.find_where(caller => caller.id == id) else return :refused(:in_a_call)
  if phase is :stopping { return :closing }
  if @bookings.any((_, booking) => booking.phone == phone) { return :refused(:already_booked) }
  if @bookings.size >= max_bookings { return :refused(:too_many_ringbacks) }

  caller = @waiting.remove(place)
  if not caller.was_cut_off { @patience.record_censored(now - caller.holding_since) }
  @bookings.edit_value(list => list[id] = Booking {
    appeal: caller.appeal,
    phone,
    stage: :due(now),
  })

  :booked
}

// Of the bookings that are due, the one whose donor rang first.
pub fn Callers.next_due(self, now: MonotonicTime) -> CallerId? {
  claim if result is some(id) { @bookings.has(id) and @bookings[id].is_due(now) }
  claim every id, booking in @bookings {
    if booking.is_due(now) { result is some(first) and first <= id }
  }

  var first: CallerId? = none
  for id, booking in @bookings {
    if not booking.is_due(now) or (first is some(other) and other < id) { continue }
    first = id
  }

  first
}

// Gives a booking to a volunteer, and returns the number for them to dial.
pub fn Callers.dial(edit self, id: CallerId, volunteer: VolunteerId, now: MonotonicTime) -> Phone {
  @bookings.edit_value(list => list[id].stage = :dialing(volunteer, now))
  @bookings[id].phone
}

// Since `before`, this booking's ring-back has ended this way. No other caller has moved, and
// patience is as it was.
pub spec fn Callers.is_after_ring_back(
  self,
  before: Callers,
  id: CallerId,
  outcome: Outcome,
) -> Bool {
  was = before.bookings.get(id) else return false
  is_won = outcome is :reached
  is_lost = outcome is :missed(_) and was.missed >= 2
  @has_same_other_bookings(before, id)
    and @waiting == before.waiting
    and identical(@talking, before.talking)
    and @patience.seconds == before.patience.seconds
    and @bookings.has(id) == not (is_won or is_lost)
    and (if @bookings.get(id) is some(booking) {
      booking.phone == was.phone and booking.appeal == was.appeal and match outcome {
        :missed(at) => booking.stage == :due(at) and booking.missed == was.missed + 1
        :dropped(at) => booking.stage == :due(at) and booking.missed == was.missed
        :reached => false
      }
    } else {
      true
    })
    and @appeals.size == before.appeals.size
    and every number, appeal in @appeals {
      earlier = before.appeals[number]
      won = if number == was.appeal and is_won { 1 } else { 0 }
      lost = if number == was.appeal and is_lost { 1 } else { 0 }
      appeal.calls == earlier.calls
        and appeal.turned_away == earlier.turned_away
        and appeal.finished == earlier.finished + won
        and appeal.won_back == earlier.won_back + won
        and appeal.abandoned == earlier.abandoned + lost
    }
}

// A donor who was reached has finished.
pub fn Callers.reach(edit self, id: CallerId) {
  claim @is_after_ring_back(old self, id, :reached)

  booking = @bookings.edit_value(list => list.swap_remove(id))
    else panic("a donor who is being dialed is on the list")
  @appeals[booking.appeal].finished += 1
  @appeals[booking.appeal].won_back += 1
}

// A donor who didn't answer is dialed again, or has abandoned if that was their last chance.
pub fn Callers.miss(edit self, id: CallerId, due_at: MonotonicTime) {
  claim @is_after_ring_back(old self, id, :missed(due_at))

  booking = @bookings[id]
  if booking.missed + 1 < max_misses {
    @bookings.edit_value(list => list[id].missed += 1)
    @reschedule(id, due_at)
  } else {
    _ = @bookings.edit_value(list => list.swap_remove(id))
    @appeals[booking.appeal].abandoned += 1
    @appeals[booking.appeal].unreached += 1
  }
}

// Takes a booking back from its volunteer, to be dialed again.
pub fn Callers.reschedule(edit self, id: CallerId, due_at: MonotonicTime) {
  claim @is_after_ring_back(old self, id, :dropped(due_at))

  @bookings.edit_value(list => list[id].stage = :due(due_at))
}
