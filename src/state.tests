// Runs generated evenings on both the real state and a plain model of README.md's protocol.
import random
import ./planner { Policy }
import ./reports

const capacity = 3

type Desk = ann | bo | cy
type Recent = Int where 0 <= it <= 3  // A caller, counting back from the latest.
type Who = caller(Recent) | volunteer(Desk)

type Action =
  | ring
  | ready(Desk)
  | pause(Desk)
  | reserve(Desk)
  | say(Who)
  | hang_up(Who)
  | drop(Who)
  | appeal
  | wait(u8)

type Fate = waiting | talking | finished | abandoned | turned_away

// Callers and volunteers are both "people", and each has what they should have been told.
data Person {
  party: Party?,  // This is none once their connection has ended.
  told: Text = "",
  partner: Size? = none,
  // For a caller:
  appeal: Int = 0,
  fate: Fate = :waiting,
  // For a volunteer:
  ready_since: MonotonicTime? = none,
  is_reserve: Bool = false,
}

// The first three people are the volunteers, and the rest are callers in the order that they rang.
data Model {
  people: List<Person>,
  appeal: Int = 0,
  now: MonotonicTime = MonotonicTime.distant_past(),
}

fn Model.callers(self) -> [Person] { @people[3..] }

fn Model.index_of(self, who: Who) -> Size? {
  index = match who {
    :volunteer(desk) => Int(desk)
    :caller(back) => if back < @callers().size { @people.size - 1 - back } else { return none }
  }

  if @people[index].party is none { none } else { index }
}

fn Model.pair_up(edit self) {
  caller = 3 + (@callers().find_where(person => person.fate is :waiting) else return)
  ready =
    [0, 1, 2].filter_map(n => (@people[n].is_reserve, @people[n].ready_since else return none, n))
  (_, _, volunteer) = ready.min() else return
  @people[caller].fate = :talking
  @people[caller].partner = volunteer
  @people[caller].told += "answered {Desk.all[volunteer].name}\n"
  @people[volunteer].ready_since = none
  @people[volunteer].partner = caller
  @people[volunteer].told += "call {caller - 2}\n"
}

fn Model.ring(edit self, party: Party?) {
  ahead = @callers().count(person => person.fate is :waiting)
  expect (party is none) == (ahead == capacity)
  @people.push(Person {
    party,
    appeal: @appeal,
    fate: if ahead == capacity { :turned_away } else { :waiting },
  })

  @pair_up()
  edit caller = @people[@people.size - 1]
  if caller.fate is :waiting { caller.told += "holding {ahead + 1}\n" }
}

fn Model.hang_up(edit self, index: Size) {
  if @people[index].partner is some(partner) {
    @people[max(index, partner)].fate = :finished
    for side in [index, partner] {
      @people[side].partner = none
      @people[side].told += "ended\n"
    }
  } else if index < 3 {
    @people[index].told += "error not-in-a-call\n"
  } else {
    @people[index].fate = :abandoned
    @people[index].told += "ended\n"
  }
}

fn Model.set(edit self, edit state: State, desk: Desk, availability: line.Availability) {
  var tx = Tx.for_test()
  edit person = @people[Int(desk)]
  state.obey(edit tx, person.party else return, :set(availability), @now)
  if person.partner is not none { return person.told.add("error in-a-call\n") }
  person.ready_since = if availability is :ready { person.ready_since else @now } else { none }
  if availability is not :ready { person.is_reserve = availability is :reserve }
  @pair_up()
}

// Takes one action in both the model and the state.
fn Model.act(edit self, edit state: State, action: Action) {
  var tx = Tx.for_test()
  match action {
    :ring => @ring(state.ring(edit tx, @now))
    :ready(desk) => @set(edit state, desk, :ready)
    :pause(desk) => @set(edit state, desk, :pause)
    :reserve(desk) => @set(edit state, desk, :reserve)
    :say(who) => {
      index = @index_of(who) else return
      state.obey(
        edit tx,
        @party(index),
        :say(Speech.of("from {index}") else panic("it's plain")),
        @now,
      )
      match @people[index].partner {
        some(partner) => @people[partner].told += "heard from {index}\n"
        none => @people[index].told += "error not-in-a-call\n"
      }
    }
    :hang_up(who) => {
      index = @index_of(who) else return
      state.obey(edit tx, @party(index), :hang_up, @now)
      @hang_up(index)
    }
    :drop(who) => {
      index = @index_of(who) else return
      for _ in 0..2 { state.disconnect(edit tx, @party(index), @now) }
      @hang_up(index)
      @people[index] = Person { ..@people[index], party: none, ready_since: none }
    }
    :appeal => {
      @appeal += 1
      expect state.start_appeal("next") == @appeal
    }
    :wait(seconds) => {
      @now += Int(seconds) * 1s
      state.review_reserves(edit tx, @now)
      for edit person in @people {
        if person.is_reserve and @now - (person.ready_since else @now) >= 60s {
          person.ready_since = none
        }
      }
    }
  }
}

fn Model.party(self, index: Size) -> Party { @people[index].party else panic("they're connected") }

// The model knows nothing of forecasts, so scripts and a volunteer's status are left out.
fn about_calls(text: Str) -> Text {
  lines = text.lines().filter(line => not ["ready", "paused", "standing-by", "summoned"].has(line))
  lines.map(line => "{line.trim_suffix(" long").trim_suffix(" short")}\n").join("")
}

fn Model.compare(edit self, edit state: State) {
  var tx = Tx.for_test()
  for index, edit person in @people {
    party = person.party else continue
    outbox = state.take_outbox(party)
    expect about_calls(outbox.text) == replace(edit person.told, "")
    expect outbox.is_last == (index >= 3 and person.fate is :finished | :abandoned)
    if outbox.is_last {
      state.disconnect(edit tx, party, @now)
      person.party = none
    }
  }

  expect state.outboxes.size() == @people.count(person => person.party is not none)

  rows = reports.report(state.line, @now).lines().map(row => "{row}")
  for appeal in 0..=@appeal {
    fates = @callers().filter(person => person.appeal == appeal).map(person => person.fate)
    counts =
      Fate.all.map(fate => "{fate.name.replace("_", "-")}={fates.count(other => other == fate)}")
    expect rows[appeal].starts_with("appeal {appeal} calls={fates.size} {counts.join(" ")} ")
  }

  hang_ups = state.line.callers.patience.seconds.sum(second => second.hung_up)
  expect hang_ups == @callers().count(person => person.fate is :abandoned)
}

fn check_against_model(actions: [Action]) {
  policy = Policy { limit: 0.5, patience: 1m, long_call: 1m, short_call: 20s }
  var state = State { line: Frozen.of(Line(capacity, policy)) }

  var tx = Tx.for_test()
  var model = Model { people: [] }
  for desk in Desk.all {
    model.people.push(Person { party: state.sign_in(edit tx, desk.name) })
  }

  for action in actions {
    model.act(edit state, action)
    model.compare(edit state)
  }
}

test "the state agrees with a plain model" (actions: List<Action>) { check_against_model(actions) }

// Volunteers never drop here, since the evening would soon have none left.
fn random_action(edit rng: random.Rng) -> Action {
  desk = Desk.all[rng.below(3)]
  caller = Who.caller(rng.below(4))
  who = if rng.below(3) == 0 { caller } else { :volunteer(desk) }
  match rng.below(20) {
    0..=3 => :ring
    4..=8 => :ready(desk)
    9 => :pause(desk)
    10 => :reserve(desk)
    11..=12 => :say(who)
    13..=16 => :hang_up(who)
    17 => :drop(caller)
    18 => :wait(u8(rng.below(70)))
    else => :appeal
  }
}

// Generated lists are too short to have several volunteers ready at once very often.
test "the state agrees with the model over long evenings" {
  var rng = random.new(u64(each(0..20)))
  check_against_model(List.filled_by(200, _ => random_action(edit rng)))
}
