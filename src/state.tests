// Runs generated evenings on both the real state and a plain model of README.md and NOTES.md. The
// model works out for itself what a forecast goes by. It only borrows the step from an outlook to
// its losses, which forecast.tests checks.
import random
import ./forecast { Losses, Outlook }
import ./patience { Curve, Step, everyone }
import ./phone
import ./planner { Policy }
import ./reports
import ./script { Script }

const capacity = 3

type Desk = ann | bo | cy
type Recent = Int where 0 <= it <= 3  // A caller, counting back from the latest.
type Who = caller(Recent) | volunteer(Desk)

// There are few numbers, so that donors often give the same one. The first is malformed.
const numbers: List<Text> = ["555", "5550101", "+5550101", "05550101", "5550102", "5550103"]
type Number = Int where 0 <= it <= 5

type Action =
  | ring
  | ready(Desk)
  | pause(Desk)
  | reserve(Desk)
  | say(Who)
  | hang_up(Who)
  | drop(Who)
  | come_back(Desk)
  | ring_back(Who, Number)
  | no_answer(Who)
  | appeal
  | wait(u8)
  | start_ring_backs
  | begin_stopping

type Fate = waiting | talking | finished | abandoned | turned_away
type Duty = paused | ready | talking | dialing | wrapping_up | standing_by | summoned

// Callers and volunteers are both "people", and each has what they should have been told.
data Person {
  party: Party?,  // This is none once their connection has ended.
  told: Text = "",
  partner: Size? = none,
  since: MonotonicTime,  // When a caller rang, or a volunteer's duty began.
  // For a caller:
  appeal: Int = 0,
  fate: Fate = :waiting,
  held: Duration? = none,             // This is set when their first hold ends.
  cut_off_at: MonotonicTime? = none,  // The latest time, if there were several.
  phone: Text? = none,                // This is set when they book, and stays set.
  due_at: MonotonicTime = MonotonicTime.distant_past(),
  missed: Int = 0,
  // For a volunteer:
  sign_in: Int = 0,  // A tie goes to whoever signed in first.
  duty: Duty = :paused,
  script: Script = :long,
  is_reserve: Bool = false,
  dialed: Size? = none,
}

// The first three people are the volunteers, and the rest are callers in the order that they rang.
data Model {
  policy: Policy,
  people: List<Person> = [],
  talks: List<(Script, Duration)> = [],
  gaps: List<Duration> = [],
  appeal: Int = 0,
  is_stopping: Bool = false,
  now: MonotonicTime = MonotonicTime.distant_past(),
}

fn Model.callers(self) -> [Person] { @people[3..] }

fn Person.is_on_hold(self) -> Bool { @fate is :waiting and @phone is none }

fn Person.is_booked(self) -> Bool { @fate is :waiting and @phone is not none }

fn Person.is_listed(self) -> Bool { @fate is :waiting | :talking and @phone is not none }

fn Person.hung_up(self) -> Bool {
  @fate is :abandoned and @phone is none and @cut_off_at is none
}

fn Person.end_hold(edit self, now: MonotonicTime) { @held = @held else (now - @since) }

// Those who were cut off come first, and each group is in the order that it rang.
fn Model.queue(self) -> List<Int> {
  List
    .filled_by(@callers().size, n => n + 3)
    .filter(n => @people[n].is_on_hold())
    .sorted_by(n => @people[n].cut_off_at is none)
}

fn Model.waiting(self) -> List<Person> { @queue().map(n => @people[n]) }

fn Model.volunteers_who_are(self, duty: Duty) -> List<Int> {
  [0, 1, 2]
    .filter(n => @people[n].duty == duty)
    .sorted_by(n => (@people[n].since, @people[n].sign_in))
}

fn Model.index_of(self, who: Who) -> Size? {
  index = match who {
    :volunteer(desk) => Int(desk)
    :caller(back) => if back < @callers().size { @people.size - 1 - back } else { return none }
  }

  if @people[index].party is none { none } else { index }
}

// ## The forecast

// As much of the curve as the forecast goes by.
fn Model.curve(self) -> Curve {
  holds = @callers()
    .filter(person => person.fate is not :turned_away)
    .map(person => ((person.held else (@now - person.since)).seconds(), person.hung_up()))
  longest = holds.map(hold => hold.0).max() else -1
  var steps = List<Step>(), holding = everyone
  for second in 0..min(longest + 1, 3600) {
    at_risk = holds.count(hold => hold.0 >= second)
    if at_risk < 5 { break }
    hung_up = holds.count(hold => hold == (second, true))
    holding -= holding * hung_up / at_risk
    steps.push(Step { at_risk, hung_up, holding })
  }

  Curve { steps }
}

fn mean(guess: Duration, lengths: [Duration]) -> Duration {
  (guess * 5 + lengths.sum(length => length.ms()) * 1ms) / (5 + lengths.size)
}

fn Model.mean_talk(self, script: Script) -> Duration {
  guess = if script is :long { @policy.long_call } else { @policy.short_call }
  mean(guess, @talks.filter(talk => talk.0 == script and talk.1 >= guess / 10).map(talk => talk.1))
}

fn Model.call_length(self, script: Script) -> Duration { @mean_talk(script) + mean(0s, @gaps) }

fn Model.free_in(self, volunteer: Person) -> Duration? {
  so_far = @now - volunteer.since
  gap = mean(0s, @gaps)
  (usual, afterward) = match volunteer.duty {
    :ready => (0s, 0s)
    :talking => (@mean_talk(volunteer.script), gap)
    :dialing => (@mean_talk(:long), gap)
    :wrapping_up if so_far <= 30s => (gap, 0s)
    :summoned => (15s, 0s)
    else => return none
  }

  max(usual - so_far, usual / 4) + afterward
}

fn Model.outlook(self) -> Outlook {
  curve = @curve()
  Outlook {
    mean_patience: forecast.mean_patience(curve, @policy.patience),
    curve,
    holds: @waiting().map(person => @now - (person.cut_off_at else person.since)),
    free_in: @people[..3].filter_map(volunteer => @free_in(volunteer)),
  }
}

fn Model.losses(self, outlook: Outlook, script: Script) -> Losses {
  forecast.total(outlook.risks(@call_length(script)))
}

fn Model.next_script(self, outlook: Outlook) -> Script {
  if @losses(outlook, :long) > @policy.limit { :short } else { :long }
}

// ## Actions

fn Model.begin(edit self, volunteer: Int, duty: Duty) {
  if @people[volunteer].duty != duty { @people[volunteer].since = @now }
  @people[volunteer].duty = duty
}

fn Model.announce(edit self, volunteer: Int, duty: Duty) {
  @begin(volunteer, duty)
  @people[volunteer].told += "{duty.name.replace("_", "-")}\n"
}

fn Model.pair_up(edit self) {
  caller = @queue().first() else return
  volunteer = @volunteers_who_are(:ready).sorted_by(n => @people[n].is_reserve).first() else return
  script = @next_script(@outlook())
  @people[caller].end_hold(@now)
  @people[caller].fate = :talking
  @people[caller].partner = volunteer
  @people[caller].told += "answered {Desk.all[volunteer].name}\n"
  @begin(volunteer, :talking)
  @people[volunteer].script = script
  @people[volunteer].partner = caller
  @people[volunteer].told += "call {caller - 2} {script.name}\n"
}

fn Model.ring(edit self, party: Party?) {
  ahead = @waiting().size
  expect (party is none) == (ahead >= capacity)
  @people.push(Person {
    party,
    since: @now,
    appeal: @appeal,
    fate: if ahead >= capacity { :turned_away } else { :waiting },
  })

  @pair_up()
  edit caller = @people[@people.size - 1]
  if caller.fate is :waiting { caller.told += "holding {ahead + 1}\n" }
}

fn Model.cut_off(edit self, volunteer: Size) {
  donor = @people[volunteer].partner.take() else return
  @begin(volunteer, :paused)
  @people[donor] = Person { ..@people[donor], partner: none, fate: :waiting, cut_off_at: @now }
  @people[donor].told += "cut-off\n"
  @pair_up()
  if @queue().find(donor) is some(ahead) { @people[donor].told += "holding {ahead + 1}\n" }
}

fn Model.start_ring_backs(edit self) {
  if not @waiting().is_empty() { return }
  for volunteer in @volunteers_who_are(:ready).filter(n => not @people[n].is_reserve) {
    donor = @people.find_where(person => person.is_booked() and person.due_at <= @now) else return
    @people[donor].fate = :talking
    @begin(volunteer, :dialing)
    @people[volunteer].dialed = donor
    @people[volunteer].told += "dial {donor - 2} {@people[donor].phone else panic("they booked")}\n"
  }
}

fn Model.end_ring_back(edit self, volunteer: Size, fate: Fate) {
  donor = @people[volunteer].dialed.take() else panic("they're dialing")
  @people[donor].fate = fate
  @people[donor].due_at = @now + @policy.retry
  @begin(volunteer, :wrapping_up)
  @people[volunteer].told += "ended\n"
}

fn Model.no_answer(edit self, index: Size) {
  if index >= 3 { return @people[index].told.add("error bad-command\n") }
  donor = @people[index].dialed else return @people[index].told.add("error not-dialing\n")
  @people[donor].missed += 1
  @end_ring_back(index, if @people[donor].missed == 3 { :abandoned } else { :waiting })
}

fn Model.hang_up(edit self, index: Size) {
  if @people[index].duty is :dialing {
    @end_ring_back(index, :finished)
  } else if @people[index].partner is some(partner) {
    volunteer = min(index, partner)
    @talks.push((@people[volunteer].script, @now - @people[volunteer].since))
    @begin(volunteer, :wrapping_up)
    @people[max(index, partner)].fate = :finished
    for side in [index, partner] {
      @people[side].partner = none
      @people[side].told += "ended\n"
    }
  } else if index < 3 {
    @people[index].told += "error not-in-a-call\n"
  } else {
    @people[index].fate = :abandoned
    @people[index].end_hold(@now)
    @people[index].told += "ended\n"
  }
}

fn Model.book(edit self, index: Size, number: Text) {
  is_taken = @callers().any(person => person.is_listed() and person.phone == number)
  edit person = @people[index]
  if index < 3 { return person.told.add("error bad-command\n") }
  if number == numbers[0] { return person.told.add("error bad-number\n") }
  if person.fate is :talking { return person.told.add("error in-a-call\n") }
  if @is_stopping {
    person.fate = :abandoned
    person.end_hold(@now)
    return person.told.add("closing\n")
  }

  if is_taken { return person.told.add("error already-booked\n") }
  person.phone = number
  person.end_hold(@now)
  person.told += "booked\n"
}

fn Model.set(edit self, edit state: State, desk: Desk, availability: line.Availability) {
  var tx = Tx.for_test()
  volunteer = Int(desk)
  person = @people[volunteer]
  state.obey(edit tx, person.party else return, :set(availability), @now, @phase())
  if person.duty is :talking | :dialing { return @people[volunteer].told.add("error in-a-call\n") }
  if availability is not :ready {
    @people[volunteer].is_reserve = availability is :reserve
    return @announce(volunteer, if availability is :reserve { :standing_by } else { :paused })
  }

  gap = @now - person.since
  if person.duty is :wrapping_up and gap <= 30s { @gaps.push(gap) }
  @begin(volunteer, :ready)
  @pair_up()
  @start_ring_backs()
  if @people[volunteer].duty is :ready { @announce(volunteer, :ready) }
}

fn Model.review_reserves(edit self) {
  for n in @volunteers_who_are(:summoned) {
    if @now - @people[n].since >= 30s { @announce(n, :paused) }
  }

  for n in @volunteers_who_are(:ready) {
    if @people[n].is_reserve and @now - @people[n].since >= 60s { @announce(n, :standing_by) }
  }

  // Summon one at a time, until there are enough.
  for n in @volunteers_who_are(:standing_by) {
    if @volunteers_who_are(:summoned).size >= @waiting().size { return }
    outlook = @outlook()
    if not outlook.free_in.is_empty() and @losses(outlook, :short) <= @policy.limit { return }
    @announce(n, :summoned)
  }
}

fn Model.sign_in(self, edit state: State, desk: Desk) -> Person {
  var tx = Tx.for_test()
  sign_in = 1 + (@people.map(person => person.sign_in).max() else 0)
  Person { party: state.sign_in(edit tx, desk.name), told: "paused\n", since: @now, sign_in }
}

// Takes one action in both the model and the state.
fn Model.act(edit self, edit state: State, action: Action) {
  var tx = Tx.for_test()
  match action {
    :ring => @ring(state.ring(edit tx, @now))
    :ready(desk) => @set(edit state, desk, :ready)
    :pause(desk) => @set(edit state, desk, :pause)
    :reserve(desk) => @set(edit state, desk, :reserve)
    :say(who) => {
      index = @index_of(who) else return
      state.obey(
        edit tx,
        @party(index),
        :say(Speech.of("from {index}") else panic("it's plain")),
        @now,
        @phase(),
      )
      match @people[index].partner {
        some(partner) => @people[partner].told += "heard from {index}\n"
        none if @people[index].duty is :dialing => @people[index].told += "error not-delivered\n"
        none => @people[index].told += "error not-in-a-call\n"
      }
    }
    :hang_up(who) => {
      index = @index_of(who) else return
      state.obey(edit tx, @party(index), :hang_up, @now, @phase())
      @hang_up(index)
    }
    :drop(who) => {
      index = @index_of(who) else return
      for _ in 0..2 { state.disconnect(edit tx, @party(index), @now) }
      if @people[index].duty is :dialing {
        @end_ring_back(index, :waiting)
      } else if index < 3 {
        @cut_off(index)
      } else {
        @hang_up(index)
      }

      @people[index] = Person { ..@people[index], party: none, duty: :paused }
    }
    :come_back(desk) => {
      if @people[Int(desk)].party is not none { return }
      @people[Int(desk)] = @sign_in(edit state, desk)
    }
    :ring_back(who, number) => {
      index = @index_of(who) else return
      state.obey(edit tx, @party(index), :ring_back(phone.parse(numbers[number])), @now, @phase())
      @book(index, numbers[number])
    }
    :no_answer(who) => {
      index = @index_of(who) else return
      state.obey(edit tx, @party(index), :no_answer, @now, @phase())
      @no_answer(index)
    }
    :appeal => {
      @appeal += 1
      expect state.start_appeal("Number {@appeal}") == @appeal
    }
    :wait(seconds) => {
      @now += Int(seconds) * 1s
      state.review_reserves(edit tx, @now)
      @review_reserves()
    }
    :start_ring_backs => {
      state.start_ring_backs(edit tx, @now)
      @start_ring_backs()
    }
    :begin_stopping => @is_stopping = true
  }
}

fn Model.phase(self) -> Phase {
  if @is_stopping { :stopping } else { :running }
}

fn Model.party(self, index: Size) -> Party { @people[index].party else panic("they're connected") }

// ## Comparing

fn Model.status(self, outlook: Outlook) -> Text {
  [
    "line waiting={@callers().count(person => person.fate is :waiting)}",
    "talking={@callers().count(person => person.fate is :talking)}",
    "on-duty={outlook.free_in.size} summoned={@volunteers_who_are(:summoned).size}",
    "standing-by={@volunteers_who_are(:standing_by).size}",
    "script={@next_script(outlook).name} limit={@policy.limit}",
    "long-losses={@losses(outlook, :long)} long-seconds={@call_length(:long).seconds()}",
    "short-losses={@losses(outlook, :short)} short-seconds={@call_length(:short).seconds()}",
    "booked={@callers().count(person => person.is_booked())}\nend\n",
  ].join(" ")
}

fn Model.report(self, outlook: Outlook) -> Text {
  risks = outlook.risks(@call_length(@next_script(outlook)))
  waiting = @waiting()
  var rows = ""
  for appeal in 0..=@appeal {
    callers = @callers().filter(person => person.appeal == appeal)
    fates = callers.map(person => person.fate)
    counts =
      Fate.all.map(fate => "{fate.name.replace("_", "-")}={fates.count(other => other == fate)}")
    predicted = forecast.total(List.filled_by(risks.size, n => if waiting[n].appeal == appeal {
      risks[n]
    } else {
      0.0
    }))

    lost = Losses.units(100 * fates.count(fate => fate is :abandoned | :turned_away))
    name = if appeal == 0 { "Before the first appeal" } else { "Number {appeal}" }
    rows += "appeal {appeal} calls={fates.size} {counts.join(" ")} predicted={predicted}"
    rows += " losses={predicted + lost} booked={callers.count(person => person.is_booked())}"
    won_back = callers.count(person => person.fate is :finished and person.phone is not none)
    rows += " won-back={won_back} name={name}\n"
  }

  rows + "end\n"
}

fn Model.ringbacks(self) -> Text {
  var rows = ""
  for n, person in @callers() {
    if not person.is_listed() { continue }
    rows += "ringback {n + 1} appeal={person.appeal} missed={person.missed}"
    rows += " dialing={if person.fate is :talking { "yes" } else { "no" }}"
    rows += " phone={person.phone else panic("they booked")}\n"
  }

  rows + "end\n"
}

fn Model.compare(edit self, edit state: State) {
  var tx = Tx.for_test()
  for index, edit person in @people {
    party = person.party else continue
    outbox = state.take_outbox(party)
    expect outbox.text == replace(edit person.told, "")
    expect outbox.is_last == (person.fate is :finished | :abandoned or person.phone is not none)
    if outbox.is_last {
      state.disconnect(edit tx, party, @now)
      person.party = none
    }
  }

  expect state.outboxes.size() == @people.count(person => person.party is not none)

  outlook = @outlook()
  real = state.line.outlook(@now)
  expect Outlook { ..real, free_in: real.free_in.sorted() }
    == Outlook { ..outlook, free_in: outlook.free_in.sorted() }
  expect reports.status(state.line, @now) == @status(outlook)
  expect reports.report(state.line, @now) == @report(outlook)
  expect reports.ringbacks(state.line) == @ringbacks()

  hang_ups = state.line.callers.patience.seconds.sum(second => second.hung_up)
  expect hang_ups == @callers().count(person => person.hung_up())
}

fn check_against_model(actions: [Action], limit: Losses = 0.5) {
  policy = Policy { limit, patience: 90s, long_call: 1m, short_call: 20s, retry: 20s }
  var state = State { line: Frozen.of(Line(capacity, policy)) }

  var model = Model { policy }
  for desk in Desk.all { model.people.push(model.sign_in(edit state, desk)) }

  for action in actions {
    model.act(edit state, action)
    model.compare(edit state)
  }
}

test "the state agrees with a plain model" (actions: List<Action>) { check_against_model(actions) }

// Volunteers never drop here, since the evening would soon have none left.
fn random_action(edit rng: random.Rng) -> Action {
  desk = Desk.all[rng.below(3)]
  caller = Who.caller(rng.below(4))
  who = if rng.below(3) == 0 { caller } else { :volunteer(desk) }
  match rng.below(20) {
    0..=3 => :ring
    4..=8 => :ready(desk)
    9 => :pause(desk)
    10 => :reserve(desk)
    11..=12 => :say(who)
    13..=16 => :hang_up(who)
    17 => :drop(caller)
    18 => :wait(u8(rng.below(70)))
    else => :appeal
  }
}

// Generated lists are too short to have several volunteers ready at once very often.
test "the state agrees with the model over long evenings" {
  var rng = random.new(u64(each(0..20)))
  check_against_model(List.filled_by(200, _ => random_action(edit rng)))
}

// In the evenings above, time seldom passes and few reserves stand by for long.
test "the state agrees with the model when reserves are needed" {
  var rng = random.new(u64(each(0..4))), actions = List<Action>()
  for _ in 0..60 {
    actions.push(match rng.below(5) {
      0 => :ring
      1 => :reserve(Desk.all[rng.below(3)])
      else => random_action(edit rng)
    })

    actions.push(:wait(u8(rng.below(4) * 5)))
  }

  check_against_model(actions, Losses.units(each(0, 40, 80, 300)))
}

// The evenings above have no bookings, apart from the short generated ones.
test "the state agrees with the model when donors book ring-backs" {
  var rng = random.new(u64(each(0..12))), actions = List<Action>()
  for n in 0..150 {
    if n == 100 or n == 125 { actions.push(:drop(:volunteer(Desk.all[rng.below(3)]))) }
    actions.push(match rng.below(11) {
      0..=1 => :ring
      2..=3 => :ring_back(:caller(rng.below(2)), rng.below(numbers.size))
      4 => :wait(u8(rng.below(4) * 5))
      5 => :start_ring_backs
      else => random_action(edit rng)
    })
  }

  check_against_model(actions)
}

// Of the evenings above, only the short generated ones have a shutdown.
test "the state agrees with the model when donors book during a shutdown" {
  var rng = random.new(u64(each(0..8))), actions = List<Action>()
  for n in 0..60 {
    if n == 20 { actions.push(:begin_stopping) }
    actions.extend([random_action(edit rng), :ring_back(:caller(0), rng.below(numbers.size))])
  }

  check_against_model(actions)
}

// In the evenings above, a donor is seldom missed three times.
test "the state agrees with the model when donors don't answer" {
  var rng = random.new(u64(each(0..8))), actions = List<Action>()
  for _ in 0..150 {
    desk = Desk.all[rng.below(3)]
    actions.extend(match rng.below(8) {
      0 => [:ring, :ring_back(:caller(0), rng.below(numbers.size))]
      1..=3 => [:no_answer(:volunteer(desk)), :ready(desk)]
      4 => [:wait(u8(rng.below(3) * 10)), :start_ring_backs]
      5 => [:wait(u8(rng.below(3) * 10)), :ready(desk)]
      else => [random_action(edit rng), :no_answer(:caller(0))]
    })
  }

  check_against_model(actions)
}

// In the evenings above, a volunteer seldom drops during a call.
test "the state agrees with the model when volunteers are cut off" {
  var rng = random.new(u64(each(0..16))), actions = List<Action>()
  for _ in 0..150 {
    desk = Desk.all[rng.below(3)]
    actions.extend(match rng.below(12) {
      0..=2 => [:drop(:volunteer(desk)), :come_back(desk)]
      3 => [:wait(u8(rng.below(4) * 5))]
      4 => [:ring_back(:caller(rng.below(4)), rng.below(numbers.size))]
      5 => [:hang_up(:caller(rng.below(4)))]
      6 => [:ready(desk)]
      else => [random_action(edit rng)]
    })
  }

  check_against_model(actions)
}

// Generated waits seldom end exactly on a deadline.
test "the state agrees with the model on each side of a deadline" {
  wait = Action.wait(each(29, 30, 31, 59, 60, 61))
  check_against_model([:reserve(:ann), :ready(:ann), wait, :ring])
  check_against_model([:reserve(:ann), :ring, :wait(0), wait])
  check_against_model([:ready(:ann), :ring, :hang_up(:volunteer(:ann)), wait, :ready(:ann)])
}

// The first guesses are 60 s and 20 s, and the second caller makes a limit of 0 choose the short.
test "the state agrees with the model on each side of a tenth of a first guess" {
  call: List<Action> = [:ring, :ring, :ready(:ann), :wait(u8(each(0..8)))]
  end: Action = each(:hang_up(:volunteer(:ann)), :hang_up(:caller(1)), :drop(:caller(1)))
  check_against_model(call + [end, :wait(3), :ready(:ann)], each(0, 9))
}

test "speech is refused once the listener has 16 KB unsent, until they catch up" {
  policy = Policy { limit: 1, patience: 2m, long_call: 2m, short_call: 45s, retry: 20s }
  var state = State { line: Frozen.of(Line(capacity, policy)) }, tx = Tx.for_test()
  now = MonotonicTime.distant_past()
  volunteer = state.sign_in(edit tx, "ann") else panic("there's room")
  state.obey(edit tx, volunteer, :set(:ready), now, :running)
  caller = state.ring(edit tx, now) else panic("there's room")
  for party in [volunteer, caller] { _ = state.take_outbox(party) }

  words = Speech.of("x".repeat(1024 - "heard \n".size)) else panic("it's plain")
  for _ in 0..2 {
    for _ in 0..17 { state.obey(edit tx, caller, :say(words), now, :running) }
    expect state.take_outbox(caller).text == "error not-delivered\n"
    expect state.take_outbox(volunteer).text == "heard {words}\n".repeat(16)
  }
}
