// What the server tells callers and volunteers, and the refusals that any client may get.
import ./ids { CallerId, Party }
import ./phone { Phone }
import ./script { Script }

pub table Problem     | line: Str {
  bad_command         | "error bad-command\n"
  too_long            | "error too-long\n"
  in_a_call           | "error in-a-call\n"
  not_in_a_call       | "error not-in-a-call\n"
  not_delivered       | "error not-delivered\n"
  bad_number          | "error bad-number\n"
  already_booked      | "error already-booked\n"
  too_many_ringbacks  | "error too-many-ringbacks\n"
  not_dialing         | "error not-dialing\n"
  too_many_appeals    | "error too-many-appeals\n"
  // The connection is closed after these.
  bad_greeting        | "error bad-greeting\n"
  bad_token           | "error bad-token\n"
  try_later           | "error try-later\n"
  too_many_volunteers | "error too-many-volunteers\n"
  overloaded          | "error overloaded\n"
}

// Text that one client writes and another reads. With a control character, it could pass for a
// line from the server, or take over the reader's terminal.
pub type Speech = Text where not it.is_empty() and not it.chars.any(c => c.is_unsafe_to_print())

pub type Notice =
  | holding(place: Int)
  | answered(volunteer_name: Text)
  | call(CallerId, Script)
  | dial(CallerId, Phone)
  | heard(Speech)
  | ended
  | cut_off
  | booked
  | closing
  | ready
  | paused
  | standing_by
  | summoned
  | refused(Problem)

pub data Mail { to: Party, notice: Notice }

// Returns the line to send, with its ending.
pub fn Notice.line(self) -> Text {
  match self {
    :holding(place) => "holding {place}\n"
    :answered(name) => "answered {name}\n"
    :call(id, script) => "call {Int(id)} {script.name}\n"
    :dial(id, phone) => "dial {Int(id)} {phone.written()}\n"
    :heard(speech) => "heard {speech}\n"
    :ended => "ended\n"
    :cut_off => "cut-off\n"
    :booked => "booked\n"
    :closing => "closing\n"
    :ready => "ready\n"
    :paused => "paused\n"
    :standing_by => "standing-by\n"
    :summoned => "summoned\n"
    :refused(problem) => problem.line
  }
}
