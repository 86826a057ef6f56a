// Draws records that needn't make any sense, under three similar tags, and runs the command on
// them.
import server/scenarios { run_command, write_file }
import ./barn { BarnRow }
import ./helpers { AnyRanges, DrawnEvent }
import ./records { Day, date_text }

pub table Tag | text: Str {
  first       | "12"
  second      | "13"
  third       | "2"
}

pub data Jumble { events: List<(Tag, DrawnEvent)>, chosen: AnyRanges, today: u8 }

pub fn Jumble.rows(self) -> List<BarnRow> {
  var rows = List<BarnRow>(), days = [0; 3]
  for (tag, event) in @events {
    days[Int(tag)] += event.gap.days
    var row = BarnRow {
      day: days[Int(tag)],
      sow: tag.text,
      kind: event.kind,
      piglets: event.piglets % 4,
    }

    if event.kind is :moved_out | :moved_in {
      row.to = Tag.all[(Int(tag) + if event.kind is :moved_out { 1 } else { 2 }) % 3].text
    }

    rows.push(row)
  }

  rows
}

// It's a day up to the last record's for half of the draws.
pub fn Jumble.report_day(self) -> Day {
  last = @rows().map(row => row.day).max() else 0
  if @today % 2 == 0 { last + @today } else { last * @today / 255 }
}

pub fn Jumble.report(self, command: Str, rows: [BarnRow]) -> Text {
  write_file("rows.csv", barn.to_csv(rows))
  write_file("farm.csv", @chosen.ranges().to_csv())
  result = run_command("{command} rows.csv --ranges farm.csv --on {date_text(@report_day())}")
  expect result.exit_code == 0
  result.stdout
}
