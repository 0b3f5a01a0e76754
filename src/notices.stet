// What the server tells callers and volunteers, and the refusals that any client may get.
import ./ids { CallerId, Party }
import ./phone { Phone }
import ./script { Script }

pub type Problem =
  | bad_command
  | too_long
  | in_a_call
  | not_in_a_call
  | not_delivered
  | bad_number
  | already_booked
  | too_many_ringbacks
  | not_dialing
  | too_many_appeals
  // The connection is closed after these.
  | bad_greeting
  | bad_token
  | try_later
  | too_many_volunteers
  | overloaded

// Returns the line to send, without its ending.
pub fn Problem.line(self) -> Text { "error {@name.replace("_", "-")}" }

// Text that one client writes and another reads. With a control character, it could pass for a
// line from the server, or take over the reader's terminal.
pub type Speech = Text where not it.is_empty() and not it.chars.any(c => c.is_unsafe_to_print())

pub type Notice =
  | holding(place: Int)
  | answered(volunteer_name: Text)
  | call(CallerId, Script)
  | dial(CallerId, Phone)
  | heard(Speech)
  | ended
  | cut_off
  | booked
  | closing
  | ready
  | paused
  | standing_by
  | summoned
  | refused(Problem)

pub data Mail { to: Party, notice: Notice }

// Returns the line to send, without its ending.
pub fn Notice.line(self) -> Text {
  match self {
    :holding(place) => "holding {place}"
    :answered(name) => "answered {name}"
    :call(id, script) => "call {Int(id)} {script.name}"
    :dial(id, phone) => "dial {Int(id)} {phone.written()}"
    :heard(speech) => "heard {speech}"
    :ended => "ended"
    :cut_off => "cut-off"
    :booked => "booked"
    :closing => "closing"
    :ready => "ready"
    :paused => "paused"
    :standing_by => "standing-by"
    :summoned => "summoned"
    :refused(problem) => problem.line()
  }
}
