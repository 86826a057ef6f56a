// Finds the record that each of the manager's decisions names, and reads it as decided.
import ./decision_file { Column, Decision, Verdict }
import ./records { Event, Record }
import ./sheet { BadLine, Unreadable }

// `line` is that of the record, and is none if the decision is unmatched.
pub data Match { decision: Decision, line: Int? }

pub type Decisions {
  pub readonly matches: List<Match>,  // in the order of the decisions file
  taken: Map<Int, Verdict>,           // the accepts and voids, by their records' lines
  rejected: Set<(Record, Text)>,      // what a record says, and a tag that isn't its sow's
}

// Returns the lines of the identical records that each decision names, by what they say.
fn named_lines(decided: [Decision], written: [Record]) -> Map<Record, List<Int>> {
  var lines = Map<Record, List<Int>>()
  for decision in decided { lines[decision.record.content()] = [] }
  for record in written {
    if edit lines.get(record.content()) is some(identical) { identical.push(record.event.line) }
  }

  lines
}

fn Decisions.new(decided: [Decision], written: [Record], edit bad: List<BadLine>) -> Decisions {
  lines = named_lines(decided, written)
  var matches = List<Match>(), takers = Map<Record, Int>()
  for decision in decided {
    content = decision.record.content()
    identical = lines[content]
    turn = if decision.takes_record() { takers.get(content) else 0 } else { 0 }
    if decision.takes_record() { takers[content] = turn + 1 }
    if 0 < identical.size <= turn {
      reason = "every record that it names is already accepted or voided by an earlier row"
      bad.push(BadLine { line: decision.record.event.line, reason })
    }

    matches.push(Match { decision, line: identical.get(turn) })
  }

  var taken = Map<Int, Verdict>(), rejected = Set<(Record, Text)>()
  for each in matches {
    line = each.line else continue
    content = each.decision.record.content()
    match each.decision.verdict {
      :accept(_, _) | :void => taken[line] = each.decision.verdict
      :reject(:sow, tag) => rejected.add((content, tag))
      :reject(:to, tag) => rejected.add((content.other_half(), tag))
    }
  }

  Decisions { matches, taken, rejected }
}

// Reads a file of decisions about the records, which are in the order of their lines.
pub fn parse(text: Str, written: [Record]) -> Decisions {
  (decided, unread) = decision_file.parse(text)
  var bad = unread
  decisions = Decisions(decided, written, edit bad)
  if not bad.is_empty() { fail Unreadable { lines: bad.sorted_by(each => each.line) } }
  decisions
}

// Each half of a transfer has one of its tags as the sow, and the other in its event.
fn corrected(record: Record, column: Column, tag: Str) -> Record {
  if (column is :to) == (record.event.kind is :moved_in) { return Record { ..record, sow: tag } }
  Record { ..record, event: Event { ..record.event, other: tag } }
}

// Returns the records as they would be if their file were edited by hand.
pub fn Decisions.apply(self, written: [Record]) -> List<Record> {
  written.filter_map(record => match @taken.get(record.event.line) {
    some(:accept(column, tag)) => corrected(record, column, tag)
    some(:void) => none
    some(:reject(_, _)) | none => record
  })
}

pub fn Decisions.has_taken(self, line: Int) -> Bool { @taken.has(line) }

// Whether a tag may still be suggested in place of a record's sow.
pub fn Decisions.allows(self, record: Record, tag: Str) -> Bool {
  not (@has_taken(record.event.line) or @rejected.has((record.content(), tag)))
}

pub data Counts { corrected: Int, voided: Int, unmatched: Int }

pub fn Decisions.counts(self) -> Counts {
  Counts {
    corrected: @matches.count(it => it.line is not none and it.decision.verdict is :accept(_, _)),
    voided: @matches.count(it => it.line is not none and it.decision.verdict is :void),
    unmatched: @matches.count(it => it.line is none),
  }
}

// Returns the decisions that were counted, by date and then in the order of their file.
pub fn Decisions.listed(self) -> List<Match> {
  @matches
    .filter(it => it.decision.takes_record() or it.line is none)
    .sorted_by(it => it.decision.record.event.day)
}

// Lists each corrected or voided record under every tag that it has, before or after correction.
pub fn Decisions.by_tag(self) -> Map<Text, List<Match>> {
  var found = Map<Text, List<Match>>()
  for each in @listed() {
    if each.line is none { continue }
    var tags = each.decision.record.tags()
    if each.decision.verdict is :accept(_, tag) { tags.push(tag) }
    for tag in tags { found.get_or_insert(tag, []).push(each) }
  }

  found
}
