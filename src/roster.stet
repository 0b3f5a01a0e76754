// The volunteers who are signed in, and what each is doing.
import ./ids { CallerId, VolunteerId }

pub const max_volunteers = 1000

pub type Status =
  | paused
  | ready(since: MonotonicTime)
  | talking(CallerId)
  | wrapping_up(since: MonotonicTime)

pub data Volunteer { name: Text, status: Status = :paused }

pub type Roster { pub readonly volunteers: Map<VolunteerId, Volunteer> = Map(), sign_ins: Int = 0 }
  // The next volunteer's number is new.
  claim every id, _ in @volunteers { Int(id) <= @sign_ins }

pub fn Roster.new() -> Roster { Roster {} }

// Returns none if the roster is full.
pub fn Roster.sign_in(edit self, name: Str) -> VolunteerId? {
  if @volunteers.size >= max_volunteers { return none }
  @sign_ins += 1
  id = VolunteerId(@sign_ins)
  @volunteers[id] = Volunteer { name }
  id
}

pub fn Roster.sign_out(edit self, id: VolunteerId) { @volunteers.swap_remove(id) }

pub fn Roster.set_status(edit self, id: VolunteerId, status: Status) {
  @volunteers[id].status = status
}

// The caller whom this volunteer is talking to.
pub fn Roster.caller_of(self, id: VolunteerId) -> CallerId? {
  if (try @volunteers.get(id)).status is :talking(caller) { caller } else { none }
}

// The next call goes to whoever has been ready for longest.
pub fn Roster.next_ready(self) -> VolunteerId? {
  var best: (MonotonicTime, VolunteerId)? = none
  for id, volunteer in @volunteers {
    :ready(since) = volunteer.status else continue
    if best is some(other) and other < (since, id) { continue }
    best = (since, id)
  }

  best?.1
}
