// A donor's request to be rung back.
import ./phone { Phone }

pub const max_bookings = 10_000

pub data Booking { appeal: Size, phone: Phone }
