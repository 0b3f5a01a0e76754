// What producers are shown. A listing is some rows, and then a line that says `end`.
import ./forecast { Losses }
import ./line { Line }
import ./patience
import ./script { Script }

// One row about the line as a whole, with the figures that the next script is chosen by.
pub fn status(line: Line, now: MonotonicTime) -> Text {
  outlook = line.outlook(now)
  planner = line.planner
  present = line.callers.present()
  var row = "line waiting={present.waiting} talking={present.talking}"
  row.add(" on-duty={outlook.free_in.size} summoned={line.roster.summoned_count()}")
  row.add(" standing-by={line.roster.standing_by().size}")
  row.add(" script={planner.next_script(outlook).name} limit={planner.policy.limit}")
  for script in Script.all {
    row.add(" {script.name}-losses={planner.losses(outlook, script)}")
    row.add(" {script.name}-seconds={planner.call_length(script).seconds()}")
  }

  row + " booked={present.booked}\nend\n"
}

// One row for each appeal, oldest first. An appeal's estimated losses are the callers it has lost
// already, and those of its callers on hold who are predicted to hang up, under the script
// that the next call would get.
pub fn report(line: Line, now: MonotonicTime) -> Text {
  outlook = line.outlook(now)
  call_length = line.planner.call_length(line.planner.next_script(outlook))
  var risks_by_appeal = List.filled(line.callers.appeals.size, List<F64>())
  for place, risk in outlook.risks(call_length) {
    risks_by_appeal[line.callers.waiting[place].appeal].push(risk)
  }

  var rows = ""
  for number, appeal in line.callers.appeals {
    counts = line.callers.counts(number)
    present = counts.present
    predicted = forecast.total(risks_by_appeal[number])
    losses = predicted + Losses.units(100 * (counts.abandoned + counts.turned_away))
    rows.add("appeal {number} calls={appeal.calls} waiting={present.waiting}")
    rows.add(" talking={present.talking} finished={counts.finished} abandoned={counts.abandoned}")
    rows.add(" turned-away={counts.turned_away} predicted={predicted} losses={losses}")
    rows.add(" booked={present.booked} won-back={appeal.won_back}")
    rows.add(" name={line.callers.appeal_names.value[number]}\n")
  }

  rows + "end\n"
}

// One row for each second of holding in which someone has hung up.
pub fn curve(line: Line, now: MonotonicTime) -> Text {
  var rows = ""
  for second, step in line.callers.curve(now).steps {
    if step.hung_up == 0 { continue }
    holding = F64(step.holding) / F64(patience.everyone)
    rows.add("second {second} at-risk={step.at_risk} hung-up={step.hung_up}")
    rows.add(" holding={holding.to_fixed(3)}\n")
  }

  rows + "end\n"
}

// One row for each booking on the list, by caller's number.
pub fn ringbacks(line: Line) -> Text {
  var rows = ""
  for id in line.callers.bookings.keys().sorted() {
    booking = line.callers.bookings[id]
    dialing = if booking.stage is :dialing(_, _) { "yes" } else { "no" }
    rows.add("ringback {Int(id)} appeal={booking.appeal} missed={booking.missed}")
    rows.add(" dialing={dialing} phone={booking.phone.written()}\n")
  }

  rows + "end\n"
}
