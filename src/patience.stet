// Estimates how long donors will hold, by the Kaplan-Meier method.
//
// A hang-up shows exactly how patient a donor was. One who was answered, booked a ring-back or is
// still holding shows only that they'd hold at least that long. So they count among those at risk
// for as long as they held, and never as a hang-up.

// The curve covers the first hour of a hold. All longer holds are recorded together, after that.
const curve_seconds = 3600

// How many holds have to reach a second before a forecast may go by it.
const quorum = 5

// A share of all donors, in billionths.
pub const everyone = 1_000_000_000
pub type Share = Int where 0 <= it <= everyone

// The holds that ended in one second. Those that didn't end in a hang-up are "censored".
pub data Second { hung_up: Size = 0, censored: Size = 0 }

// Every hold that has ended, indexed by how many whole seconds it lasted.
pub type Patience { pub readonly seconds: List<Second> = [] }
  // The list ends at the longest hold.
  claim if @seconds.last() is some(longest) { longest.hung_up + longest.censored > 0 }

pub fn Patience.new() -> Patience { Patience {} }

pub spec fn Patience.hang_ups(self) -> Int { @seconds.sum(second => second.hung_up) }

pub spec fn Patience.censored(self) -> Int { @seconds.sum(second => second.censored) }

// How many holds lasted until this second began.
pub spec fn Patience.at_risk(self, at: Int) -> Int { at_risk_at(@seconds, at) }

// How many ended in a hang-up during it.
pub spec fn Patience.hung_up(self, at: Int) -> Int { hang_ups_at(@seconds, at) }

// The record has one more hold than `before`. It's at risk for as long as it lasted, and if it
// ended in a hang-up, that's in its last second.
pub spec fn Patience.adds_hold(self, before: Patience, held: Duration, is_hang_up: Bool) -> Bool {
  every at in 0..curve_seconds {
    @at_risk(at) == before.at_risk(at) + (if held.seconds() >= at { 1 } else { 0 })
      and @hung_up(at)
        == before.hung_up(at) + if is_hang_up and held.seconds() == at { 1 } else { 0 }
  }
}

pub fn Patience.record_hang_up(edit self, held: Duration) {
  claim @hang_ups() == (old self).hang_ups() + 1 and @censored() == (old self).censored()
  claim @adds_hold(old self, held, is_hang_up: true)

  at = make_room(edit @seconds, held)
  @seconds[at].hung_up += 1
}

// Records a hold that ended in an answer or a booking.
pub fn Patience.record_censored(edit self, held: Duration) {
  claim @hang_ups() == (old self).hang_ups() and @censored() == (old self).censored() + 1
  claim @adds_hold(old self, held, is_hang_up: false)

  at = make_room(edit @seconds, held)
  @seconds[at].censored += 1
}

// Returns the index for a hold of this length, and grows the list to reach it.
fn make_room(edit seconds: List<Second>, held: Duration) -> Size {
  require held >= 0s
  claim result == min(held.seconds(), curve_seconds)
  claim seconds.size == max(old seconds.size, result + 1)
  claim seconds == old seconds + List.filled(seconds.size - old seconds.size, Second {})
  claim every at in 0..curve_seconds { at_risk_at(seconds, at) == at_risk_at(old seconds, at) }

  at = min(held.seconds(), curve_seconds)
  seconds.grow_to(at + 1, Second {})
  at
}

// One second of the curve. `holding` is the share of donors who would outlast it.
pub data Step { at_risk: Size, hung_up: Size, holding: Share }

// It has a step for each second of holding, from the first.
pub data Curve { steps: List<Step> }

// The curve is the Kaplan-Meier estimate from the holds that have ended and those that haven't. It
// goes on for as long as `fewest` or more are at risk.
pub spec fn Curve.is_estimate_of(
  self,
  ended: Patience,
  still_holding: [Duration],
  fewest: Int,
) -> Bool {
  @steps.size <= curve_seconds and every at in 0..curve_seconds {
    at_risk = ended.at_risk(at) + still_holding.count(held => held.seconds() >= at)
    if at < @steps.size {
      @steps[at].at_risk == at_risk >= fewest
        and @steps[at].hung_up == ended.hung_up(at)
        and follows_formula(@steps[at], share_before(@steps, at))
    } else {
      at_risk < fewest
    }
  }
}

// `still_holding` is how long each caller now in line has held. If they were left out, the first
// few hang-ups of a surge would seem to speak for everyone.
pub fn Patience.curve(self, still_holding: [Duration]) -> Curve {
  claim result.is_estimate_of(self, still_holding, fewest: 1)

  // The curve never rises, and only falls in a second in which a hang-up was recorded.
  claim every at, step in result.steps {
    step.holding <= share_before(result.steps, at)
      and (step.holding == share_before(result.steps, at) or hang_ups_at(@seconds, at) > 0)
  }

  var seconds = copy @seconds
  for done, held in still_holding {
    invariant if seconds.last() is some(longest) { longest.hung_up + longest.censored > 0 }
    invariant every at in 0..curve_seconds {
      at_risk_at(seconds, at)
        == @at_risk(at) + still_holding[..done].count(each => each.seconds() >= at)
    }

    invariant every at in 0..seconds.size { seconds[at].hung_up == hang_ups_at(@seconds, at) }

    at = make_room(edit seconds, held)
    seconds[at].censored += 1
  }

  var steps = kaplan_meier(seconds)
  steps.truncate(curve_seconds)
  Curve { steps }
}

// The part of the curve that a forecast goes by. Further on, a few donors would speak for everyone.
pub fn Curve.up_to_quorum(take self) -> Curve {
  @steps.truncate(@steps.find_where(step => step.at_risk < quorum) else @steps.size)
  self
}

spec fn hang_ups_at(seconds: [Second], at: Int) -> Int { seconds.get(at)?.hung_up else 0 }

spec fn share_before(steps: [Step], at: Int) -> Int { steps.get(at - 1)?.holding else everyone }

spec fn at_risk_at(seconds: [Second], at: Int) -> Int {
  if 0 <= at < seconds.size {
    seconds[at..].sum(second => second.hung_up + second.censored)
  } else {
    0
  }
}

// In each second, the share still holding shrinks by the part of those at risk who hung up.
spec fn follows_formula(step: Step, before: Int) -> Bool {
  step.holding <= before
    and if step.hung_up == 0 {
      step.holding == before
    } else {
      (step.holding - 1) * step.at_risk
        < before * (step.at_risk - step.hung_up)
        <= step.holding * step.at_risk
    }
}

spec fn is_estimate(seconds: [Second], steps: [Step], at: Int) -> Bool {
  if not (0 <= at < steps.size and at < seconds.size) { return false }
  step = steps[at]
  step.at_risk == at_risk_at(seconds, at)
    and step.hung_up == seconds[at].hung_up
    and follows_formula(step, share_before(steps, at))
}

fn kaplan_meier(seconds: [Second]) -> List<Step> {
  claim result.size == seconds.size
  claim every at in 0..seconds.size { is_estimate(seconds, result, at) }

  var steps = List<Step>(), holding: Share = everyone
  var at_risk = seconds.sum(second => second.hung_up + second.censored)
  for done, second in seconds {
    invariant steps.size == done and holding == share_before(steps, done)
    invariant at_risk == seconds[done..].sum(each => each.hung_up + each.censored)
    invariant every at in 0..done { is_estimate(seconds, steps, at) }

    // Rounding up keeps the share above zero for as long as anyone is known to hold.
    if second.hung_up > 0 {
      holding = (holding * (at_risk - second.hung_up)).ceil_div(at_risk)
    }

    steps.push(Step { at_risk, hung_up: second.hung_up, holding })
    at_risk -= second.hung_up + second.censored
  }

  steps
}
