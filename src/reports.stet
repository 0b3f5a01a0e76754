// What producers are shown. A listing is some rows, and then a line that says `end`.
import ./line { Line }
import ./patience

// One row for each appeal, oldest first.
pub fn report(line: Line) -> Text {
  var rows = ""
  for number, appeal in line.callers.appeals {
    counts = line.callers.counts(number)
    rows.add("appeal {number} calls={appeal.calls} waiting={counts.waiting}")
    rows.add(" talking={counts.talking} finished={counts.finished} abandoned={counts.abandoned}")
    rows.add(" turned-away={counts.turned_away} name={appeal.name}\n")
  }

  rows + "end\n"
}

// One row for each second of holding in which someone has hung up.
pub fn curve(line: Line, now: MonotonicTime) -> Text {
  var rows = ""
  for second, step in line.callers.curve(now).steps {
    if step.hung_up == 0 { continue }
    holding = F64(step.holding) / F64(patience.everyone)
    rows.add("second {second} at-risk={step.at_risk} hung-up={step.hung_up}")
    rows.add(" holding={holding.to_fixed(3)}\n")
  }

  rows + "end\n"
}
