// Learns how fast the volunteers work, and decides from the forecast what to ask of them.
import ./callers { Callers }
import ./forecast { Losses, Outlook }
import ./roster { Roster, Status }
import ./script { Script }

// A volunteer who hasn't asked for another call this long after their last is taken to be away.
const max_wrap_up = 30s

// How long a reserve is expected to take to answer a summons.
const reserve_delay = 15s

// A guess at a length counts for this many measurements.
const guess_weight = 5

pub type Guess = Duration where 1s <= it <= 1h

// How long a booking waits to be dialed again.
pub type Retry = Duration where 1s <= it <= 1h

// The limit on predicted losses, what to assume until the night's calls show otherwise, and when to
// retry a ring-back.
pub data Policy {
  limit: Losses,
  patience: Guess,
  long_call: Guess,
  short_call: Guess,
  retry: Retry,
}

type Average { total: Duration, count: Int } where count > 0

fn Average.new(guess: Duration) -> Average {
  Average { total: guess * guess_weight, count: guess_weight }
}

fn Average.add(edit self, length: Duration) {
  @total += length
  @count += 1
}

spec fn Average.is_after(self, before: Average, length: Duration, is_counted: Bool) -> Bool {
  if not is_counted { return self == before }
  @total == before.total + length and @count == before.count + 1
}

fn Average.mean(self) -> Duration { @total / @count }

pub type Planner { pub readonly policy: Policy, long: Average, short: Average, wrap_up: Average }
  // However many calls end at once, neither script seems to take under a tenth of its first guess.
  claim @long.total >= @policy.long_call / 10 * @long.count
  claim @short.total >= @policy.short_call / 10 * @short.count

pub fn Planner.new(policy: Policy) -> Planner {
  Planner {
    policy,
    long: Average(policy.long_call),
    short: Average(policy.short_call),
    wrap_up: Average(0s),
  }
}

pub fn Planner.record_talk(edit self, script: Script, length: Duration) {
  // A call counts toward its own script, unless it's shorter than a tenth of that script's guess.
  spec counts_as_long = script is :long and 10 * length.micros() >= (old @policy).long_call.micros()
  spec counts_as_short =
    script is :short and 10 * length.micros() >= (old @policy).short_call.micros()
  claim @long.is_after(old @long, length, counts_as_long)
  claim @short.is_after(old @short, length, counts_as_short)
  claim @wrap_up == old @wrap_up

  match script {
    :long => if is_telling(length, @policy.long_call) { @long.add(length) }
    :short => if is_telling(length, @policy.short_call) { @short.add(length) }
  }
}

// A test call or a wrong number says nothing about how long a script takes.
fn is_telling(length: Duration, guess: Guess) -> Bool { length * 10 >= guess }

fn Planner.talk_length(self, script: Script) -> Duration {
  match script {
    :long => @long.mean()
    :short => @short.mean()
  }
}

// Records how long a volunteer took after a call to ask for the next, unless that was a break.
pub fn Planner.record_wrap_up(edit self, length: Duration) {
  if length <= max_wrap_up { @wrap_up.add(length) }
}

// How long a call takes a volunteer, from answering it to being ready for the next.
pub fn Planner.call_length(self, script: Script) -> Duration {
  @talk_length(script) + @wrap_up.mean()
}

// How many of those on hold would hang up, if every call from now on got this script.
pub fn Planner.losses(self, outlook: Outlook, script: Script) -> Losses {
  forecast.total(outlook.risks(@call_length(script)))
}

pub fn Planner.next_script(self, outlook: Outlook) -> Script {
  script.choose(@losses(outlook, :long), @policy.limit)
}

// How many more reserves to summon: the fewest with whom the short script keeps to the limit, or
// else all who could be of use. The outlook already counts on the `summoned` who are on their way.
pub fn Planner.reserves_needed(self, outlook: Outlook, available: Size, summoned: Size) -> Size {
  claim result <= available
  claim result == 0 or summoned + result <= outlook.holds.size

  // Callers aren't left to hold with nobody on duty, if there's a reserve to summon.
  claim if outlook.free_in.is_empty() and outlook.holds.size > summoned and available > 0 {
    result > 0
  }

  useful = min(available, outlook.holds.size - summoned)
  if useful <= 0 or @is_enough(outlook, 0) { return 0 }
  1 + List
    .filled_by(useful - 1, n => n + 1)
    .partition_point(extra => not @is_enough(outlook, extra))
}

// Whatever the limit, callers aren't left to hold with nobody on duty.
fn Planner.is_enough(self, outlook: Outlook, extra_reserves: Int) -> Bool {
  var helped = copy outlook
  helped.free_in.grow_by(extra_reserves, reserve_delay)
  not helped.free_in.is_empty() and @losses(helped, :short) <= @policy.limit
}

pub fn Planner.outlook(self, callers: Callers, roster: Roster, now: MonotonicTime) -> Outlook {
  claim result.holds == callers.holds(now)
  claim result.curve.is_estimate_of(callers.patience, callers.first_holds(now), fewest: 5)

  // A second that fewer than five callers have reached has no say in the curve or in the average.
  claim every step in result.curve.steps { step.at_risk >= 5 }
  claim result.mean_patience == forecast.mean_patience(result.curve, @policy.patience)

  curve = callers.curve(now).up_to_quorum()
  Outlook {
    mean_patience: forecast.mean_patience(curve, @policy.patience),
    curve,
    holds: callers.holds(now),
    free_in: roster.volunteers.filter_map(
      (_, volunteer) => @free_in(volunteer.status, callers, now)
    ),
  }
}

// How long until a volunteer should be able to take a call, or none if they can't be counted on.
fn Planner.free_in(self, status: Status, callers: Callers, now: MonotonicTime) -> Duration? {
  match status {
    :ready(_) => 0s
    :talking(caller) => {
      call = callers.talking[caller]
      time_left(@talk_length(call.script), now - call.answered_at) + @wrap_up.mean()
    }
    :dialing(caller) => {
      :dialing(_, since) = callers.bookings[caller].stage else panic("the booking is being dialed")
      time_left(@talk_length(:long), now - since) + @wrap_up.mean()
    }
    :wrapping_up(since) if now - since <= max_wrap_up => time_left(@wrap_up.mean(), now - since)
    :summoned(since) => time_left(reserve_delay, now - since)
    :wrapping_up(_) | :paused | :standing_by(_) => none
  }
}

// Something that has run over isn't about to end, so it's always given a quarter of the usual time.
fn time_left(usual: Duration, so_far: Duration) -> Duration { max(usual - so_far, usual / 4) }
