// The volunteers who are signed in, and what each is doing.
import ./ids { CallerId, VolunteerId }

pub const max_volunteers = 1000

pub type Status =
  | paused
  | ready(since: MonotonicTime)
  | talking(CallerId)
  | dialing(CallerId)
  | wrapping_up(since: MonotonicTime)
  | standing_by(since: MonotonicTime)
  | summoned(since: MonotonicTime)

pub data Volunteer { name: Text, status: Status = :paused, is_reserve: Bool = false }

pub type Roster {
  desks: Size,
  pub readonly volunteers: Map<VolunteerId, Volunteer> = Map(),
  sign_ins: Int = 0,
}
  claim @volunteers.size <= @desks

  // The next volunteer's number is new.
  claim every id, _ in @volunteers { Int(id) <= @sign_ins }

pub fn Roster.new(desks: Size = max_volunteers) -> Roster { Roster { desks } }

// Returns none if the roster is full.
pub fn Roster.sign_in(edit self, name: Str) -> VolunteerId? {
  if @volunteers.size >= @desks { return none }
  @sign_ins += 1
  id = VolunteerId(@sign_ins)
  @volunteers[id] = Volunteer { name }
  id
}

pub fn Roster.sign_out(edit self, id: VolunteerId) { @volunteers.swap_remove(id) }

pub fn Roster.set_status(edit self, id: VolunteerId, status: Status) {
  @volunteers[id].status = status
}

pub fn Roster.set_reserve(edit self, id: VolunteerId, is_reserve: Bool) {
  @volunteers[id].is_reserve = is_reserve
}

// The caller whom this volunteer is talking to.
pub fn Roster.caller_of(self, id: VolunteerId) -> CallerId? {
  if (try @volunteers.get(id)).status is :talking(caller) { caller } else { none }
}

// The booked donor whom this volunteer is dialing.
pub fn Roster.dialed_by(self, id: VolunteerId) -> CallerId? {
  if (try @volunteers.get(id)).status is :dialing(caller) { caller } else { none }
}

// The next call goes to whoever has been ready for longest. Reserves come after the others, so that
// they fall idle and can be stood down.
pub fn Roster.next_ready(self) -> VolunteerId? {
  claim if result is some(id) { @volunteers.has(id) and @volunteers[id].status is :ready(_) }
  claim if result is some(id) and @volunteers[id].is_reserve {
    every _, volunteer in @volunteers { volunteer.is_reserve or volunteer.status is not :ready(_) }
  }

  claim if result is none {
    every _, volunteer in @volunteers { volunteer.status is not :ready(_) }
  }

  var best: (Bool, MonotonicTime, VolunteerId)? = none
  for id, volunteer in @volunteers {
    invariant if best is some(found) { @volunteers.get(found.2)?.is_reserve == found.0 }
    invariant every seen, other in @volunteers {
      if not _rest.has(seen) and other.status is :ready(_) and not other.is_reserve {
        best?.0 == false
      }
    }

    :ready(since) = volunteer.status else continue
    rank = (volunteer.is_reserve, since, id)
    if best is some(other) and other < rank { continue }
    best = rank
  }

  best?.2
}

// The reserves who can be summoned, starting with whoever has stood by for longest.
pub fn Roster.standing_by(self) -> List<VolunteerId> {
  reserves = @volunteers.filter_map((id, volunteer) => {
    if volunteer.status is :standing_by(since) { (since, id) } else { none }
  })

  reserves.sorted().map(((_, id)) => id)
}

pub fn Roster.summoned_count(self) -> Size {
  @volunteers.count((_, volunteer) => volunteer.status is :summoned(_))
}
