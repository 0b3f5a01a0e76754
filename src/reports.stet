// What producers are shown. A listing is some rows, and then a line that says `end`.
import ./line { Line }

// One row for each appeal, oldest first.
pub fn report(line: Line) -> Text {
  var rows = ""
  for number, appeal in line.callers.appeals {
    counts = line.callers.counts(number)
    rows.add("appeal {number} calls={appeal.calls} waiting={counts.waiting}")
    rows.add(" talking={counts.talking} finished={counts.finished} abandoned={counts.abandoned}")
    rows.add(" turned-away={counts.turned_away} name={appeal.name}\n")
  }

  rows + "end\n"
}
