// Runs evenings on both the real state and the plain model in model.tests, and compares them after
// each action.
import random
import ./forecast { Losses, Outlook }
import ./model { Action, Desk, Model, Person, Who, capacity, numbers }
import ./phone
import ./planner { Policy }
import ./reports

// The real state, and what the server keeps beside it.
data Server {
  state: State,
  parties: Map<Person, Party> = Map(),  // Everyone who is connected.
  rung: Size = 0,
  appeals: Size = 0,
  phase: Phase = :running,
  now: MonotonicTime = MonotonicTime.distant_past(),
}

// The model is only asked whom an action means, so it has to take the action after this.
fn Server.act(edit self, action: Action, expected: Model) {
  var tx = Tx.for_test()
  match action {
    :ring => {
      if @state.ring(edit tx, @now) is some(party) { @parties[:caller(@rung)] = party }
      @rung += 1
    }
    :ready(desk) => @obey(:volunteer(desk), :set(:ready))
    :pause(desk) => @obey(:volunteer(desk), :set(:pause))
    :reserve(desk) => @obey(:volunteer(desk), :set(:reserve))
    :say(who) => {
      speaker = expected.find(who) else return
      @obey(speaker, :say(Speech.of(model.words_of(speaker)) else panic("it's plain")))
    }
    :hang_up(who) => @obey(expected.find(who) else return, :hang_up)
    :drop(who) => @disconnect(expected.find(who) else return, times: 2)
    :come_back(desk) => if not @parties.has(:volunteer(desk)) {
      @parties[:volunteer(desk)] = @state.sign_in(edit tx, desk.name) else panic("there's room")
    }
    :ring_back(who, number) => {
      @obey(expected.find(who) else return, :ring_back(phone.parse(numbers[number])))
    }
    :no_answer(who) => @obey(expected.find(who) else return, :no_answer)
    :appeal => {
      @appeals += 1
      expect @state.start_appeal("Number {@appeals}") == @appeals
    }
    :wait(seconds) => {
      @now += Int(seconds) * 1s
      @state.review_reserves(edit tx, @now)
    }
    :start_ring_backs => @state.start_ring_backs(edit tx, @now)
    :begin_stopping => @phase = :stopping
  }
}

fn Server.obey(edit self, person: Person, command: Command) {
  var tx = Tx.for_test()
  @state.obey(edit tx, @parties.get(person) else return, command, @now, @phase)
}

// A cleanup that's interrupted runs again, so this has to be safe to repeat.
fn Server.disconnect(edit self, person: Person, times: Size = 1) {
  var tx = Tx.for_test()
  party = @parties.swap_remove(person) else panic("they're connected")
  for _ in 0..times { @state.disconnect(edit tx, party, @now) }
}

// Sends everyone their mail, and closes the connections that are done.
fn Server.compare_mail(edit self, edit expected: Model) {
  expect Set.of(@parties.keys()) == Set.of(expected.told.keys())
  for person in @parties.keys() {
    outbox = @state.take_outbox(@parties[person])
    expect outbox.text == replace(edit expected.told[person], "")
    expect outbox.is_last == expected.is_done(person)
    if outbox.is_last {
      @disconnect(person)
      expected.told.swap_remove(person)
    }
  }

  expect @state.outboxes.size() == @parties.size
}

fn Server.compare_figures(self, expected: Model) {
  outlook = expected.outlook()
  real = @state.line.outlook(@now)
  expect Outlook { ..real, free_in: real.free_in.sorted() }
    == Outlook { ..outlook, free_in: outlook.free_in.sorted() }
  expect reports.status(@state.line, @now) == expected.status(outlook)
  expect reports.report(@state.line, @now) == expected.report(outlook)
  expect reports.ringbacks(@state.line) == expected.ringbacks()
  expect @state.line.callers.patience.seconds.sum(second => second.hung_up) == expected.hang_ups()
}

// Every volunteer signs in first.
fn check_against_model(actions: [Action], limit: Losses = 0.5) {
  policy = Policy { limit, patience: 90s, long_call: 1m, short_call: 20s, retry: 20s }
  var server = Server { state: State { line: Frozen.of(Line(capacity, policy)) } }
  var expected = Model(policy)
  var evening = Desk.all.map(desk => Action.come_back(desk))
  evening.extend(actions)
  for action in evening {
    server.act(action, expected)
    expected.act(action)
    server.compare_mail(edit expected)
    server.compare_figures(expected)
  }
}

test "the state agrees with a plain model" (actions: List<Action>) { check_against_model(actions) }

// ## Drawn evenings
// A generated list is short and has every action alike, so each of these is long and favors some.

// `draw` is given each step's number, and returns that step's actions.
fn draw_evening(
  seed: Int,
  steps: Size,
  draw: fn(edit random.Rng, Int) -> List<Action>,
) -> List<Action> {
  var rng = random.new(u64(seed)), actions = List<Action>()
  for step in 0..steps { actions.append(draw(edit rng, step)) }
  actions
}

fn any_desk(edit rng: random.Rng) -> Desk { Desk.all[rng.below(3)] }

fn short_wait(edit rng: random.Rng) -> Action { :wait(u8(rng.below(4) * 5)) }

// The usual traffic of calls. An evening adds its own bookings, cut-offs or shutdown to this.
fn usual_action(edit rng: random.Rng) -> Action {
  desk = any_desk(edit rng)
  caller = Who.caller(rng.below(4))
  who = if rng.below(3) == 0 { caller } else { :volunteer(desk) }
  match rng.below(20) {
    0..=3 => :ring
    4..=8 => :ready(desk)
    9 => :pause(desk)
    10 => :reserve(desk)
    11..=12 => :say(who)
    13..=16 => :hang_up(who)
    17 => :drop(caller)
    18 => :wait(u8(rng.below(70)))
    else => :appeal
  }
}

// Several volunteers are often ready at once.
test "the state agrees with the model over long evenings" {
  check_against_model(draw_evening(each(0..20), 200, (rng, _) => [usual_action(edit rng)]))
}

// Time passes at every step, while donors hold and reserves stand by.
test "the state agrees with the model when reserves are needed" {
  evening = draw_evening(each(0..4), 60, (rng, _) => {
    action: Action = match rng.below(5) {
      0 => :ring
      1 => :reserve(any_desk(edit rng))
      else => usual_action(edit rng)
    }

    [action, short_wait(edit rng)]
  })

  check_against_model(evening, Losses.units(each(0, 40, 80, 300)))
}

// Donors often book, and late in the evening the volunteers who would dial them begin to drop.
test "the state agrees with the model when donors book ring-backs" {
  check_against_model(draw_evening(each(0..12), 150, (rng, step) => {
    drops: List<Action> = if step is 100 | 125 {
      [:drop(:volunteer(any_desk(edit rng)))]
    } else {
      []
    }

    action: Action = match rng.below(11) {
      0..=1 => :ring
      2..=3 => :ring_back(:caller(rng.below(2)), rng.below(numbers.size))
      4 => short_wait(edit rng)
      5 => :start_ring_backs
      else => usual_action(edit rng)
    }

    drops + [action]
  }))
}

// The latest donor tries to book at every step, both before the shutdown begins and after.
test "the state agrees with the model when donors book during a shutdown" {
  check_against_model(draw_evening(each(0..8), 60, (rng, step) => {
    signal: List<Action> = if step == 20 { [:begin_stopping] } else { [] }
    signal + [usual_action(edit rng), :ring_back(:caller(0), rng.below(numbers.size))]
  }))
}

// Most ring-backs are missed, and the retry time often passes, so donors reach their third miss.
test "the state agrees with the model when donors don't answer" {
  check_against_model(draw_evening(each(0..8), 150, (rng, _) => {
    desk = any_desk(edit rng)
    match rng.below(8) {
      0 => [:ring, :ring_back(:caller(0), rng.below(numbers.size))]
      1..=3 => [:no_answer(:volunteer(desk)), :ready(desk)]
      4 => [:wait(u8(rng.below(3) * 10)), :start_ring_backs]
      5 => [:wait(u8(rng.below(3) * 10)), :ready(desk)]
      else => [usual_action(edit rng), :no_answer(:caller(0))]
    }
  }))
}

// Volunteers often drop and come straight back, and their donors then hold, book or give up.
test "the state agrees with the model when volunteers are cut off" {
  check_against_model(draw_evening(each(0..16), 150, (rng, _) => {
    desk = any_desk(edit rng)
    match rng.below(12) {
      0..=2 => [:drop(:volunteer(desk)), :come_back(desk)]
      3 => [short_wait(edit rng)]
      4 => [:ring_back(:caller(rng.below(4)), rng.below(numbers.size))]
      5 => [:hang_up(:caller(rng.below(4)))]
      6 => [:ready(desk)]
      else => [usual_action(edit rng)]
    }
  }))
}

// ## Edges

// Generated waits seldom end exactly on a deadline.
test "the state agrees with the model on each side of a deadline" {
  wait = Action.wait(each(29, 30, 31, 59, 60, 61))
  check_against_model([:reserve(:ann), :ready(:ann), wait, :ring])
  check_against_model([:reserve(:ann), :ring, :wait(0), wait])
  check_against_model([:ready(:ann), :ring, :hang_up(:volunteer(:ann)), wait, :ready(:ann)])
}

// The first guesses are 60 s and 20 s, and the second caller makes a limit of 0 choose the short.
test "the state agrees with the model on each side of a tenth of a first guess" {
  call: List<Action> = [:ring, :ring, :ready(:ann), :wait(u8(each(0..8)))]
  end: Action = each(:hang_up(:volunteer(:ann)), :hang_up(:caller(1)), :drop(:caller(1)))
  check_against_model(call + [end, :wait(3), :ready(:ann)], each(0, 9))
}

test "speech is refused once the listener has 16 KB unsent, until they catch up" {
  policy = Policy { limit: 1, patience: 2m, long_call: 2m, short_call: 45s, retry: 20s }
  var state = State { line: Frozen.of(Line(capacity, policy)) }, tx = Tx.for_test()
  now = MonotonicTime.distant_past()
  volunteer = state.sign_in(edit tx, "ann") else panic("there's room")
  state.obey(edit tx, volunteer, :set(:ready), now, :running)
  caller = state.ring(edit tx, now) else panic("there's room")
  for party in [volunteer, caller] { _ = state.take_outbox(party) }

  words = Speech.of("x".repeat(1024 - "heard \n".size)) else panic("it's plain")
  for _ in 0..2 {
    for _ in 0..17 { state.obey(edit tx, caller, :say(words), now, :running) }
    expect state.take_outbox(caller).text == "error not-delivered\n"
    expect state.take_outbox(volunteer).text == "heard {words}\n".repeat(16)
  }
}
