// Finds the record that each of the manager's decisions names.
import ./decision_file { Decision }
import ./records { Record }
import ./sheet { BadLine, Unreadable }

// `line` is that of the record, and is none if the decision is unmatched.
pub data Match { decision: Decision, line: Int? }

// The matches are in the order of the decisions file.
pub type Decisions { pub readonly matches: List<Match> }

// Returns the lines of the identical records that each decision names, by what they say.
fn named_lines(decided: [Decision], written: [Record]) -> Map<Record, List<Int>> {
  var lines = Map<Record, List<Int>>()
  for decision in decided { lines[decision.record.content()] = [] }
  for record in written {
    if edit lines.get(record.content()) is some(identical) { identical.push(record.event.line) }
  }

  lines
}

fn Decisions.new(decided: [Decision], written: [Record], edit bad: List<BadLine>) -> Decisions {
  lines = named_lines(decided, written)
  var matches = List<Match>(), takers = Map<Record, Int>()
  for decision in decided {
    content = decision.record.content()
    identical = lines[content]
    turn = if decision.takes_record() { takers.get(content) else 0 } else { 0 }
    if decision.takes_record() { takers[content] = turn + 1 }
    if 0 < identical.size <= turn {
      reason = "every record that it names is already accepted or voided by an earlier row"
      bad.push(BadLine { line: decision.record.event.line, reason })
    }

    matches.push(Match { decision, line: identical.get(turn) })
  }

  Decisions { matches }
}

// Reads a file of decisions about the records, which are in the order of their lines.
pub fn parse(text: Str, written: [Record]) -> Decisions {
  (decided, unread) = decision_file.parse(text)
  var bad = unread
  decisions = Decisions(decided, written, edit bad)
  if not bad.is_empty() { fail Unreadable { lines: bad.sorted_by(each => each.line) } }
  decisions
}
