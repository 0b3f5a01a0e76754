// What the server tells callers and volunteers.
import ./ids { CallerId, Party }

pub type Problem = bad_command | in_a_call | not_in_a_call

pub type Notice =
  | holding(place: Int)
  | answered(volunteer_name: Text)
  | call(CallerId)
  | ended
  | ready
  | paused
  | refused(Problem)

pub data Mail { to: Party, notice: Notice }

// Returns the line to send, without its ending.
pub fn Notice.line(self) -> Text {
  match self {
    :holding(place) => "holding {place}"
    :answered(name) => "answered {name}"
    :call(id) => "call {Int(id)}"
    :ended => "ended"
    :ready => "ready"
    :paused => "paused"
    :refused(problem) => "error {problem.name.replace("_", "-")}"
  }
}
