// Accounts for everyone who has rung. Other modules can read where a caller is, but only the
// methods here can move one.
import ./ids { CallerId, VolunteerId }

// How many callers may be on hold at once.
pub type Capacity = Int where 1 <= it <= 10_000

pub data Caller { id: CallerId }
pub data Call { volunteer: VolunteerId }

pub type Callers {
  pub readonly capacity: Capacity,
  pub readonly waiting: List<Caller> = [],
  pub readonly talking: Map<CallerId, Call> = Map(),
  pub readonly rung: Int = 0,
  pub readonly finished: Int = 0,
  pub readonly abandoned: Int = 0,
  pub readonly turned_away: Int = 0,
}
  // Every caller is counted exactly once.
  claim @rung == @waiting.size + @talking.size + @finished + @abandoned + @turned_away

  // The line is in the order that callers rang, and nobody has been answered ahead of it. So no
  // caller is in two places.
  claim every j in 0..@waiting.size {
    every i in 0..j { @waiting[i].id < @waiting[j].id }
  }
  claim every caller in @waiting {
    every id, _ in @talking { id < caller.id }
  }

  // The next caller's number is new.
  claim every caller in @waiting { Int(caller.id) <= @rung }
  claim every id, _ in @talking { Int(id) <= @rung }

pub fn Callers.new(capacity: Capacity) -> Callers { Callers { capacity } }

// Puts a new caller at the back of the line, or turns them away and returns none if it's full.
pub fn Callers.ring(edit self) -> CallerId? {
  claim (result is none) == (old @waiting.size >= @capacity)

  @rung += 1
  if @waiting.size >= @capacity {
    @turned_away += 1
    return none
  }

  id = CallerId(@rung)
  @waiting.push(Caller { id })
  id
}

// Answers the caller at the front of the line.
pub fn Callers.answer(edit self, volunteer: VolunteerId) -> CallerId {
  require not @waiting.is_empty()

  caller = @waiting.remove(0)
  @talking[caller.id] = Call { volunteer }
  caller.id
}

// A caller who leaves while on hold has abandoned, and one who was answered has finished. It does
// nothing for a caller who has already left.
pub fn Callers.leave(edit self, id: CallerId) {
  if @talking.swap_remove(id) is not none {
    @finished += 1
  } else if @waiting.find_where(caller => caller.id == id) is some(place) {
    @waiting.remove(place)
    @abandoned += 1
  }
}
