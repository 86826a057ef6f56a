// Finds the record that each of the manager's decisions names, and reads it as decided.
import ./decision_file { Column, Decision, Verdict }
import ./records { Event, Record }
import ./sheet { BadLine, Unreadable }

// `line` is that of the record, and is none if the decision is unmatched.
pub data Match { decision: Decision, line: Int? }

pub type Decisions {
  pub readonly matches: List<Match>,  // in the order of the decisions file
  taken: Map<Int, Verdict>,           // the accepts and voids, by their records' lines
  rejected: Set<(Record, Text)>,      // what a record says, and a tag rejected for its sow
}
  claim every line, verdict in @taken {
    any each in @matches { takes(each, line) and each.decision.verdict == verdict }
  }

  claim every each in @matches {
    if each.line is some(line) {
      match each.decision.verdict {
        :accept(_, _) | :void => @taken.has(line)
        :reject(column, tag) => @rejected.has((side(each.decision.record.content(), column), tag))
      }
    }
  }

spec fn takes(found: Match, line: Int) -> Bool {
  found.line == line and found.decision.verdict is :accept(_, _) | :void
}

spec fn names(decision: Decision, record: Record) -> Bool {
  named = decision.record
  named.sow == record.sow
    and named.event.day == record.event.day
    and named.event.kind == record.event.kind
    and named.event.piglets == record.event.piglets
    and named.event.other == record.event.other
}

// A decision is on the line of a record that says just what it does, unless there's no such record.
spec fn is_faithful(found: Match, written: [Record]) -> Bool {
  if found.line is some(line) {
    any record in written { record.event.line == line and names(found.decision, record) }
  } else {
    every record in written { not names(found.decision, record) }
  }
}

// Returns the record of the sow whose tag is in this column of a row.
fn side(record: Record, column: Column) -> Record {
  if column is :to and record.event.is_transfer() { record.other_half() } else { record }
}

// Returns the lines of the identical records that each decision names, by what they say.
fn named_lines(decided: [Decision], written: [Record]) -> Map<Record, List<Int>> {
  claim every decision in decided { result.has(decision.record.content()) }
  claim every content, identical in result {
    identical == written.filter(it => it.content() == content).map(it => it.event.line)
  }

  var lines = Map<Record, List<Int>>()
  for decision in decided { lines[decision.record.content()] = [] }
  for record in written {
    if edit lines.get(record.content()) is some(identical) { identical.push(record.event.line) }
  }

  lines
}

fn Decisions.new(decided: [Decision], written: [Record], edit bad: List<BadLine>) -> Decisions {
  claim bad.size >= (old bad).size
  claim if bad.size == (old bad).size {
    every each in result.matches { is_faithful(each, written) }
  }

  lines = named_lines(decided, written)
  var matches = List<Match>(), takers = Map<Record, Size>()
  for decision in decided {
    content = decision.record.content()
    identical = lines[content]
    turn: Size = if decision.takes_record() { takers.get(content) else 0 } else { 0 }
    if decision.takes_record() { takers[content] = turn + 1 }
    if 0 < identical.size <= turn {
      reason = "every record that it names is already accepted or voided by an earlier row"
      bad.push(BadLine { line: decision.record.event.line, reason })
    }

    matches.push(Match { decision, line: identical.get(turn) })
  }

  var taken = Map<Int, Verdict>(), rejected = Set<(Record, Text)>()
  for each in matches {
    line = each.line else continue
    match each.decision.verdict {
      :accept(_, _) | :void => taken[line] = each.decision.verdict
      :reject(column, tag) => rejected.add((side(each.decision.record.content(), column), tag))
    }
  }

  Decisions { matches, taken, rejected }
}

// Reads a file of decisions about the records, which are in the order of their lines.
pub fn parse(text: Str, written: [Record]) -> Decisions {
  // However the records are sorted or added to, no decision is on one that says something else.
  claim if succeeds {
    every each in result.matches { is_faithful(each, written) }
  }

  (decided, unread) = decision_file.parse(text)
  var bad = unread
  decisions = Decisions(decided, written, edit bad)
  if not bad.is_empty() { fail Unreadable { lines: bad.sorted_by(each => each.line) } }
  decisions
}

// Each half of a transfer has one of its tags as the sow, and the other in its event.
fn corrected(record: Record, column: Column, tag: Str) -> Record {
  claim result.event == Event { ..record.event, other: result.event.other }
  claim (result.sow, result.event.other) == match (column, record.event.kind) {
    (:sow, :moved_in) => (record.sow, tag)
    (:to, :moved_in) => (tag, record.event.other)
    (:sow, _) => (tag, record.event.other)
    (:to, _) => (record.sow, tag)
  }

  if (column is :to) == (record.event.kind is :moved_in) { return Record { ..record, sow: tag } }
  Record { ..record, event: Event { ..record.event, other: tag } }
}

// Returns the records as they would be if their file were edited by hand.
pub fn Decisions.apply(self, written: [Record]) -> List<Record> {
  // A record that nobody accepted or voided is read as it was written.
  claim every record in written {
    result.has(record) or any each in @matches { takes(each, record.event.line) }
  }

  // No record is made up, and only an accept changes one.
  claim result.size <= written.size
  claim every record in result {
    written.has(record) or any original in written {
      any each in @matches {
        each.line == original.event.line
          and each.decision.verdict is :accept(column, tag)
          and record == corrected(original, column, tag)
      }
    }
  }

  written.filter_map(record => match @taken.get(record.event.line) {
    some(:accept(column, tag)) => corrected(record, column, tag)
    some(:void) => none
    some(:reject(_, _)) | none => record
  })
}

pub fn Decisions.has_taken(self, line: Int) -> Bool { @taken.has(line) }

// The row names this record, and rejects the tag for the column that holds its sow.
spec fn rejects(found: Match, record: Record, tag: Str) -> Bool {
  named = found.decision.record
  found.line is not none and match found.decision.verdict {
    :reject(:sow, it) => it == tag and names(found.decision, record)
    :reject(:to, it) => it == tag
      and named.event.kind is :moved_out
      and record.event.kind is :moved_in
      and named.event.other == record.sow
      and named.sow == record.event.other
      and named.event.day == record.event.day
      and named.event.piglets == record.event.piglets
    else => false
  }
}

pub spec fn leave_open(matches: [Match], record: Record, tag: Str) -> Bool {
  every each in matches {
    not takes(each, record.event.line) and not rejects(each, record, tag)
  }
}

// Whether a tag may still be suggested in place of a record's sow.
pub fn Decisions.allows(self, record: Record, tag: Str) -> Bool {
  claim if result { leave_open(@matches, record, tag) }

  not (@has_taken(record.event.line) or @rejected.has((record.content(), tag)))
}

pub data Counts { corrected: Int, voided: Int, unmatched: Int }

pub fn Decisions.counts(self) -> Counts {
  Counts {
    corrected: @matches.count(it => it.line is not none and it.decision.verdict is :accept(_, _)),
    voided: @matches.count(it => it.line is not none and it.decision.verdict is :void),
    unmatched: @matches.count(it => it.line is none),
  }
}

// Returns the decisions that were counted, by date and then in the order of their file.
pub fn Decisions.listed(self) -> List<Match> {
  @matches
    .filter(it => it.decision.takes_record() or it.line is none)
    .sorted_by(it => it.decision.record.event.day)
}

// Lists each corrected or voided record under every tag that it has, before or after correction.
pub fn Decisions.by_tag(self) -> Map<Text, List<Match>> {
  var found = Map<Text, List<Match>>()
  for each in @listed() {
    if each.line is none { continue }
    var tags = each.decision.record.tags()
    if each.decision.verdict is :accept(_, tag) { tags.push(tag) }
    for tag in tags { found.get_or_insert(tag, []).push(each) }
  }

  found
}
