// Parses the lines that clients send.
import ./line { Availability }
import ./notices { Speech }
import ./phone { Phone }

// A connection's first line says who is there.
pub type Greeting = call | volunteer(token: Text) | producer(token: Text)

// What a caller or a volunteer may send after that. A `ring_back` has none for a bad number, since
// how that's refused depends on who sent it.
pub type Command = say(Speech) | hang_up | set(Availability) | ring_back(Phone?) | no_answer

// What a producer may send.
pub type Order = appeal(name: Speech) | status | report | curve | ringbacks

pub fn parse_greeting(line: [u8]) -> Greeting? {
  match (try line.utf8()).words().list() {
    ["call"] => :call
    ["volunteer", token] => :volunteer(token)
    ["producer", token] => :producer(token)
    else => none
  }
}

pub fn parse_command(line: [u8]) -> Command? {
  match (try line.utf8()).trim().cut(' ') {
    ("say", some(words)) => :say(try Speech.of(words))
    ("hangup", none) => :hang_up
    ("ringback", number) => :ring_back(phone.parse(number else ""))
    ("no-answer", none) => :no_answer
    (word, none) => :set(try Availability.from_name(word))
    else => none
  }
}

pub fn parse_order(line: [u8]) -> Order? {
  match (try line.utf8()).trim().cut(' ') {
    ("appeal", some(name)) => :appeal(try Speech.of(name))
    ("status", none) => :status
    ("report", none) => :report
    ("curve", none) => :curve
    ("ringbacks", none) => :ringbacks
    else => none
  }
}
