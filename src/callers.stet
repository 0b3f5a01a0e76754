// Accounts for everyone who has rung. Other modules can read where a caller is, but only the
// methods here can move one.

// Callers are numbered from 1, in the order that they rang.
pub type CallerId = distinct Int

// How many callers may be on hold at once.
pub type Capacity = Int where 1 <= it <= 10_000

pub data Caller { id: CallerId }

pub type Callers {
  pub readonly capacity: Capacity,
  pub readonly waiting: List<Caller> = [],
  pub readonly rung: Int = 0,
  pub readonly abandoned: Int = 0,
  pub readonly turned_away: Int = 0,
}
  // Every caller is counted exactly once.
  claim @rung == @waiting.size + @abandoned + @turned_away

pub fn Callers.new(capacity: Capacity) -> Callers { Callers { capacity } }

// Puts a new caller at the back of the line, or turns them away and returns none if it's full.
pub fn Callers.ring(edit self) -> CallerId? {
  claim (result is none) == (old @waiting.size >= @capacity)

  @rung += 1
  if @waiting.size >= @capacity {
    @turned_away += 1
    return none
  }

  id = CallerId(@rung)
  @waiting.push(Caller { id })
  id
}

// Takes a caller out of the line. It does nothing if they aren't on hold.
pub fn Callers.abandon(edit self, id: CallerId) {
  place = @waiting.find_where(caller => caller.id == id) else return
  @waiting.remove(place)
  @abandoned += 1
}
