// A donor's request to be rung back.
import ./ids { VolunteerId }
import ./phone { Phone }

pub const max_bookings = 10_000

// A donor who has been missed this many times is given up on.
pub const max_misses = 3

// Once the server is stopping, producers may have their last list, so no booking is granted.
pub type Phase = running | stopping

pub type Stage = due(at: MonotonicTime) | dialing(volunteer: VolunteerId, since: MonotonicTime)

pub data Booking { appeal: Size, phone: Phone, stage: Stage, missed: Size = 0 }

// How a ring-back ended. If the booking stays on the list, it's due again at this time.
pub type Outcome = reached | missed(due_at: MonotonicTime) | dropped(due_at: MonotonicTime)

pub fn Booking.is_due(self, now: MonotonicTime) -> Bool { @stage is :due(at) and at <= now }

pub fn Booking.dialer(self) -> VolunteerId? {
  if @stage is :dialing(volunteer, _) { volunteer } else { none }
}
