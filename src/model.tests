// A plain model of README.md and NOTES.md, which state.tests compares with the real state. It works
// out for itself what a forecast goes by. It only borrows the step from an outlook to its losses,
// which forecast.tests checks.
import ./forecast { Losses, Outlook }
import ./patience { Curve, Step, everyone }
import ./planner { Policy }
import ./script { Script }

pub const capacity = 3

pub type Desk = ann | bo | cy

// A caller goes by their index in the order that they rang, which is one less than their number.
pub type Person = caller(Size) | volunteer(Desk)

// An action counts back from the latest caller, so that it's likely to find one who's still there.
pub type Recent = Int where 0 <= it <= 3
pub type Who = caller(Recent) | volunteer(Desk)

// There are few numbers, so that donors often give the same one. The first is malformed.
pub const numbers: List<Text> = ["555", "5550101", "+5550101", "05550101", "5550102", "5550103"]
pub type Number = Int where 0 <= it <= 5

pub type Action =
  | ring
  | ready(Desk)
  | pause(Desk)
  | reserve(Desk)
  | say(Who)
  | hang_up(Who)
  | drop(Who)
  | come_back(Desk)
  | ring_back(Who, Number)
  | no_answer(Who)
  | appeal
  | wait(u8)
  | start_ring_backs
  | begin_stopping

type Fate = waiting | talking | finished | abandoned | turned_away

data Caller {
  rang_at: MonotonicTime,
  appeal: Int,
  fate: Fate,
  held: Duration? = none,             // This is set when their first hold ends.
  cut_off_at: MonotonicTime? = none,  // The latest time, if there were several.
  phone: Text? = none,                // This is set when they book, and stays set.
  due_at: MonotonicTime = MonotonicTime.distant_past(),
  missed: Int = 0,
}

fn Caller.is_on_hold(self) -> Bool { @fate is :waiting and @phone is none }

fn Caller.is_booked(self) -> Bool { @fate is :waiting and @phone is not none }

fn Caller.is_listed(self) -> Bool { @fate is :waiting | :talking and @phone is not none }

fn Caller.hung_up(self) -> Bool {
  @fate is :abandoned and @phone is none and @cut_off_at is none
}

fn Caller.end_hold(edit self, now: MonotonicTime) { @held = @held else (now - @rang_at) }

type Duty = paused | ready | talking | dialing | wrapping_up | standing_by | summoned

data Volunteer {
  sign_in: Int,  // A tie goes to whoever signed in first.
  duty: Duty = :paused,
  since: MonotonicTime,  // When that duty began.
  is_reserve: Bool = false,
  partner: Size? = none,  // The caller whom they're talking to.
  script: Script = :long,
  dialed: Size? = none,  // The caller whom they're dialing.
}

pub type Model {
  policy: Policy,
  callers: List<Caller> = [],
  volunteers: Map<Desk, Volunteer> = Map(),
  // Everyone who is connected, with what they should have been told since the last comparison.
  pub told: Map<Person, Text> = Map(),
  talks: List<(Script, Duration)> = [],
  gaps: List<Duration> = [],
  sign_ins: Int = 0,
  appeal: Int = 0,
  is_stopping: Bool = false,
  now: MonotonicTime = MonotonicTime.distant_past(),
}

pub fn Model.new(policy: Policy) -> Model { Model { policy } }

// Those who were cut off come first, and each group is in the order that it rang.
fn Model.queue(self) -> List<Int> {
  List
    .filled_by(@callers.size, n => n)
    .filter(n => @callers[n].is_on_hold())
    .sorted_by(n => @callers[n].cut_off_at is none)
}

fn Model.waiting(self) -> List<Caller> { @queue().map(n => @callers[n]) }

fn Model.volunteers_who_are(self, duty: Duty) -> List<Desk> {
  @volunteers.keys()
    .filter(desk => @volunteers[desk].duty == duty)
    .sorted_by(desk => (@volunteers[desk].since, @volunteers[desk].sign_in))
}

// Returns none unless there's such a person, and they're connected.
pub fn Model.find(self, who: Who) -> Person? {
  person: Person = match who {
    :caller(back) => :caller(try Size.of(@callers.size - 1 - back))
    :volunteer(desk) => :volunteer(desk)
  }

  if @told.has(person) { person } else { none }
}

// The volunteer who is talking to this caller.
fn Model.desk_of(self, caller: Size) -> Desk? {
  @volunteers.keys().first_where(desk => @volunteers[desk].partner == caller)
}

// ## The forecast

// As much of the curve as the forecast goes by.
fn Model.curve(self) -> Curve {
  holds = @callers
    .filter(caller => caller.fate is not :turned_away)
    .map(caller => ((caller.held else (@now - caller.rang_at)).seconds(), caller.hung_up()))
  longest = holds.map(hold => hold.0).max() else -1
  var steps = List<Step>(), holding = everyone
  for second in 0..min(longest + 1, 3600) {
    at_risk = holds.count(hold => hold.0 >= second)
    if at_risk < 5 { break }
    hung_up = holds.count(hold => hold == (second, true))
    holding -= holding * hung_up / at_risk
    steps.push(Step { at_risk, hung_up, holding })
  }

  Curve { steps }
}

fn mean(guess: Duration, lengths: [Duration]) -> Duration {
  (guess * 5 + lengths.sum(length => length.ms()) * 1ms) / (5 + lengths.size)
}

fn Model.mean_talk(self, script: Script) -> Duration {
  guess = if script is :long { @policy.long_call } else { @policy.short_call }
  mean(guess, @talks.filter(talk => talk.0 == script and talk.1 >= guess / 10).map(talk => talk.1))
}

fn Model.call_length(self, script: Script) -> Duration { @mean_talk(script) + mean(0s, @gaps) }

fn Model.free_in(self, volunteer: Volunteer) -> Duration? {
  so_far = @now - volunteer.since
  gap = mean(0s, @gaps)
  (usual, afterward) = match volunteer.duty {
    :ready => (0s, 0s)
    :talking => (@mean_talk(volunteer.script), gap)
    :dialing => (@mean_talk(:long), gap)
    :wrapping_up if so_far <= 30s => (gap, 0s)
    :summoned => (15s, 0s)
    else => return none
  }

  max(usual - so_far, usual / 4) + afterward
}

pub fn Model.outlook(self) -> Outlook {
  curve = @curve()
  Outlook {
    mean_patience: forecast.mean_patience(curve, @policy.patience),
    curve,
    holds: @waiting().map(caller => @now - (caller.cut_off_at else caller.rang_at)),
    free_in: @volunteers.filter_map((_, volunteer) => @free_in(volunteer)),
  }
}

fn Model.losses(self, outlook: Outlook, script: Script) -> Losses {
  forecast.total(outlook.risks(@call_length(script)))
}

fn Model.next_script(self, outlook: Outlook) -> Script {
  if @losses(outlook, :long) > @policy.limit { :short } else { :long }
}

// ## Actions

pub fn Model.act(edit self, action: Action) {
  match action {
    :ring => @ring()
    :ready(desk) => @ask_to_be(desk, :ready)
    :pause(desk) => @ask_to_be(desk, :paused)
    :reserve(desk) => @ask_to_be(desk, :standing_by)
    :say(who) => @say(@find(who) else return)
    :hang_up(who) => @hang_up(@find(who) else return)
    :drop(who) => @drop(@find(who) else return)
    :come_back(desk) => if @find(:volunteer(desk)) is none { @sign_in(desk) }
    :ring_back(who, number) => @book(@find(who) else return, numbers[number])
    :no_answer(who) => @no_answer(@find(who) else return)
    :appeal => @appeal += 1
    :wait(seconds) => {
      @now += Int(seconds) * 1s
      @review_reserves()
    }
    :start_ring_backs => @start_ring_backs()
    :begin_stopping => @is_stopping = true
  }
}

fn Model.tell(edit self, person: Person, line: Str) { @told[person] += "{line}\n" }

fn Model.begin(edit self, desk: Desk, duty: Duty) {
  if @volunteers[desk].duty != duty { @volunteers[desk].since = @now }
  @volunteers[desk].duty = duty
}

fn Model.announce(edit self, desk: Desk, duty: Duty) {
  @begin(desk, duty)
  @tell(:volunteer(desk), duty.name.replace("_", "-"))
}

fn Model.sign_in(edit self, desk: Desk) {
  @sign_ins += 1
  @volunteers[desk] = Volunteer { sign_in: @sign_ins, since: @now }
  @told[:volunteer(desk)] = "paused\n"
}

fn Model.ring(edit self) {
  ahead = @waiting().size
  caller = @callers.size
  fate: Fate = if ahead >= capacity { :turned_away } else { :waiting }
  @callers.push(Caller { rang_at: @now, appeal: @appeal, fate })
  if fate is :turned_away { return }

  @told[:caller(caller)] = ""
  @pair_up()
  if @callers[caller].fate is :waiting { @tell(:caller(caller), "holding {ahead + 1}") }
}

fn Model.ask_to_be(edit self, desk: Desk, duty: Duty) {
  person = @find(:volunteer(desk)) else return
  volunteer = @volunteers[desk]
  if volunteer.duty is :talking | :dialing { return @tell(person, "error in-a-call") }
  if duty is not :ready {
    @volunteers[desk].is_reserve = duty is :standing_by
    return @announce(desk, duty)
  }

  gap = @now - volunteer.since
  if volunteer.duty is :wrapping_up and gap <= 30s { @gaps.push(gap) }
  @begin(desk, :ready)
  @pair_up()
  @start_ring_backs()
  if @volunteers[desk].duty is :ready { @announce(desk, :ready) }
}

fn Model.pair_up(edit self) {
  caller = @queue().first() else return
  desk = @volunteers_who_are(:ready).sorted_by(ready => @volunteers[ready].is_reserve).first()
    else return
  script = @next_script(@outlook())
  @callers[caller].end_hold(@now)
  @callers[caller].fate = :talking
  @tell(:caller(caller), "answered {desk.name}")
  @begin(desk, :talking)
  @volunteers[desk].script = script
  @volunteers[desk].partner = caller
  @tell(:volunteer(desk), "call {caller + 1} {script.name}")
}

// What this person says, so that it's clear who was heard.
pub fn words_of(speaker: Person) -> Text { "from {speaker}" }

fn Model.say(edit self, speaker: Person) {
  heard = "heard {words_of(speaker)}"
  match speaker {
    :caller(caller) if @desk_of(caller) is some(desk) => @tell(:volunteer(desk), heard)
    :volunteer(desk) if @volunteers[desk].partner is some(caller) => @tell(:caller(caller), heard)
    :volunteer(desk) if @volunteers[desk].duty is :dialing => @tell(speaker, "error not-delivered")
    else => @tell(speaker, "error not-in-a-call")
  }
}

fn Model.hang_up(edit self, person: Person) {
  match person {
    :caller(caller) if @desk_of(caller) is some(desk) => @end_call(caller, desk)
    :caller(caller) => @abandon(caller, "ended")
    :volunteer(desk) if @volunteers[desk].partner is some(caller) => @end_call(caller, desk)
    :volunteer(desk) if @volunteers[desk].duty is :dialing => @end_ring_back(desk, :finished)
    :volunteer(_) => @tell(person, "error not-in-a-call")
  }
}

fn Model.end_call(edit self, caller: Size, desk: Desk) {
  @talks.push((@volunteers[desk].script, @now - @volunteers[desk].since))
  @begin(desk, :wrapping_up)
  @volunteers[desk].partner = none
  @callers[caller].fate = :finished
  @tell(:caller(caller), "ended")
  @tell(:volunteer(desk), "ended")
}

fn Model.abandon(edit self, caller: Size, last_line: Str) {
  @callers[caller].fate = :abandoned
  @callers[caller].end_hold(@now)
  @tell(:caller(caller), last_line)
}

fn Model.drop(edit self, person: Person) {
  match person {
    :caller(_) => @hang_up(person)
    :volunteer(desk) => {
      if @volunteers[desk].duty is :dialing { @end_ring_back(desk, :waiting) }
      partner = @volunteers[desk].partner
      @volunteers.swap_remove(desk)
      if partner is some(caller) { @cut_off(caller) }
    }
  }

  @told.swap_remove(person)
}

fn Model.cut_off(edit self, caller: Size) {
  @callers[caller].fate = :waiting
  @callers[caller].cut_off_at = @now
  @tell(:caller(caller), "cut-off")
  @pair_up()
  if @queue().find(caller) is some(ahead) { @tell(:caller(caller), "holding {ahead + 1}") }
}

fn Model.book(edit self, person: Person, number: Text) {
  :caller(caller) = person else return @tell(person, "error bad-command")
  if number == numbers[0] { return @tell(person, "error bad-number") }
  if @callers[caller].fate is :talking { return @tell(person, "error in-a-call") }
  if @is_stopping { return @abandon(caller, "closing") }
  if @callers.any(other => other.is_listed() and other.phone == number) {
    return @tell(person, "error already-booked")
  }

  @callers[caller].phone = number
  @callers[caller].end_hold(@now)
  @tell(person, "booked")
}

fn Model.start_ring_backs(edit self) {
  if not @waiting().is_empty() { return }
  for desk in @volunteers_who_are(:ready).filter(ready => not @volunteers[ready].is_reserve) {
    donor = @callers.find_where(caller => caller.is_booked() and caller.due_at <= @now) else return
    @callers[donor].fate = :talking
    @begin(desk, :dialing)
    @volunteers[desk].dialed = donor
    @tell(:volunteer(desk), "dial {donor + 1} {@callers[donor].phone else panic("they booked")}")
  }
}

fn Model.no_answer(edit self, person: Person) {
  :volunteer(desk) = person else return @tell(person, "error bad-command")
  donor = @volunteers[desk].dialed else return @tell(person, "error not-dialing")
  @callers[donor].missed += 1
  @end_ring_back(desk, if @callers[donor].missed == 3 { :abandoned } else { :waiting })
}

fn Model.end_ring_back(edit self, desk: Desk, fate: Fate) {
  donor = @volunteers[desk].dialed.take() else panic("they're dialing")
  @callers[donor].fate = fate
  @callers[donor].due_at = @now + @policy.retry
  @begin(desk, :wrapping_up)
  @tell(:volunteer(desk), "ended")
}

fn Model.review_reserves(edit self) {
  for desk in @volunteers_who_are(:summoned) {
    if @now - @volunteers[desk].since >= 30s { @announce(desk, :paused) }
  }

  for desk in @volunteers_who_are(:ready) {
    if @volunteers[desk].is_reserve and @now - @volunteers[desk].since >= 60s {
      @announce(desk, :standing_by)
    }
  }

  // Summon one at a time, until there are enough.
  for desk in @volunteers_who_are(:standing_by) {
    if @volunteers_who_are(:summoned).size >= @waiting().size { return }
    outlook = @outlook()
    if not outlook.free_in.is_empty() and @losses(outlook, :short) <= @policy.limit { return }
    @announce(desk, :summoned)
  }
}

// ## What the server should show

// Whether this person's connection should close, once they've been told everything.
pub fn Model.is_done(self, person: Person) -> Bool {
  person is :caller(caller)
    and (@callers[caller].fate is :finished | :abandoned or @callers[caller].phone is not none)
}

pub fn Model.hang_ups(self) -> Int { @callers.count(caller => caller.hung_up()) }

pub fn Model.status(self, outlook: Outlook) -> Text {
  [
    "line waiting={@callers.count(caller => caller.fate is :waiting)}",
    "talking={@callers.count(caller => caller.fate is :talking)}",
    "on-duty={outlook.free_in.size} summoned={@volunteers_who_are(:summoned).size}",
    "standing-by={@volunteers_who_are(:standing_by).size}",
    "script={@next_script(outlook).name} limit={@policy.limit}",
    "long-losses={@losses(outlook, :long)} long-seconds={@call_length(:long).seconds()}",
    "short-losses={@losses(outlook, :short)} short-seconds={@call_length(:short).seconds()}",
    "booked={@callers.count(caller => caller.is_booked())}\nend\n",
  ].join(" ")
}

pub fn Model.report(self, outlook: Outlook) -> Text {
  risks = outlook.risks(@call_length(@next_script(outlook)))
  waiting = @waiting()
  var rows = ""
  for appeal in 0..=@appeal {
    callers = @callers.filter(caller => caller.appeal == appeal)
    fates = callers.map(caller => caller.fate)
    counts =
      Fate.all.map(fate => "{fate.name.replace("_", "-")}={fates.count(other => other == fate)}")
    predicted = forecast.total(List.filled_by(risks.size, n => if waiting[n].appeal == appeal {
      risks[n]
    } else {
      0.0
    }))

    lost = Losses.units(100 * fates.count(fate => fate is :abandoned | :turned_away))
    name = if appeal == 0 { "Before the first appeal" } else { "Number {appeal}" }
    rows += "appeal {appeal} calls={fates.size} {counts.join(" ")} predicted={predicted}"
    rows += " losses={predicted + lost} booked={callers.count(caller => caller.is_booked())}"
    won_back = callers.count(caller => caller.fate is :finished and caller.phone is not none)
    rows += " won-back={won_back} name={name}\n"
  }

  rows + "end\n"
}

pub fn Model.ringbacks(self) -> Text {
  var rows = ""
  for n, caller in @callers {
    if not caller.is_listed() { continue }
    rows += "ringback {n + 1} appeal={caller.appeal} missed={caller.missed}"
    rows += " dialing={if caller.fate is :talking { "yes" } else { "no" }}"
    rows += " phone={caller.phone else panic("they booked")}\n"
  }

  rows + "end\n"
}
