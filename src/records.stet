// The barn records, and how they're read from a file.
import time
import ./sheet { BadRow, Row }

// Days since 1970-01-01.
pub type Day = Int

// An estimate can fall outside the years 0 to 9999, though a record can't.
pub fn date_text(day: Day) -> Text {
  number = time.DayNumber.of(day) else return "(off the calendar)"
  "{time.Date.from_day_number(number)}"
}

// Records have no time of day, so a sow's events of one day are taken in this order. Piglets that
// arrive on the day of a weaning come after it, as they do for a nurse sow.
pub table Kind   | word: Str        | counts_piglets: Bool {
  entry          | "entry"          | false
  birth          | "birth"          | true
  piglet_death   | "piglet-death"   | true
  moved_out      | "transfer"       | true
  part_weaning   | "part-weaning"   | true
  weaning        | "weaning"        | true
  moved_in       | "transfer"       | true
  check_pregnant | "check-pregnant" | false
  check_open     | "check-open"     | false
  abortion       | "abortion"       | false
  mating         | "mating"         | false
  removal        | "removal"        | false
}

// What one line says of one sow. A transfer is an event for each of its two sows.
pub data Event {
  line: Int,
  day: Day,
  kind: Kind,
  piglets: u16 = 0,
  other: Text = "",  // the boar of a mating, or the other sow of a transfer
}

pub data Record { sow: Text, event: Event }

pub fn Event.is_transfer(self) -> Bool { @kind is :moved_out | :moved_in }

// Returns what it says, apart from where in a file it says it.
pub fn Record.content(self) -> Record { Record { sow: @sow, event: Event { ..@event, line: 0 } } }

// Returns the tags of the sows that it names.
pub fn Record.tags(self) -> List<Text> {
  if @event.is_transfer() { [@sow, @event.other] } else { [@sow] }
}

// Returns the same transfer, as the other sow's record.
pub fn Record.other_half(self) -> Record {
  require @event.is_transfer()

  kind: Kind = if @event.kind is :moved_out { :moved_in } else { :moved_out }
  Record { sow: @event.other, event: Event { ..@event, kind, other: @sow } }
}

pub fn normal_tag(written: Str) -> Text { written.upper_ascii() }

fn printable(text: Str, column: Str) -> Str {
  if text.char_list().any(c => c.is_unsafe_to_print()) {
    fail BadRow { reason: "the column '{column}' has a control character" }
  }

  text
}

pub fn read_tag(row: Row, column: Str) -> Text {
  normal_tag(printable(row.required(column), column))
}

fn read_day(row: Row) -> Day {
  text = row.required("date")
  date = time.Date.parse(text)
    else fail BadRow { reason: "'{text}' isn't a date, written as YYYY-MM-DD" }
  date.day_number()
}

fn kind_named(word: Str) -> Kind? { Kind.all.first_where(kind => kind.word == word) }

fn read_kind(row: Row) -> Kind {
  word = row.keyword("event")
  kind_named(word) else {
    known = Kind.all.filter(kind => kind is not :moved_in).map(kind => kind.word).join(", ")
    fail BadRow { reason: "unknown event '{word}' (the events are {known})" }
  }
}

fn looks_like_tag(text: Str) -> Bool {
  text.bytes.any(byte => byte.is_digit()) and not text.has(' ')
}

// A record with a slip still has its event, or else its date and its tag.
pub fn looks_like_record(row: Row) -> Bool {
  if not ["date", "sow", "event"].all(column => row.reaches(column)) { return false }
  has_event = kind_named(sheet.as_keyword(row.cell("event"))) is not none
  has_event or (looks_like_tag(row.cell("sow")) and time.Date.parse(row.cell("date")) is not none)
}

// A transfer is read from the giver's side.
pub fn read_record(row: Row) -> Record {
  day = read_day(row)
  sow = read_tag(row, "sow")
  kind = read_kind(row)
  var event = Event { line: row.line, day, kind }
  if kind.counts_piglets { event.piglets = row.number("piglets") }
  if kind is :mating { event.other = printable(row.cell("boar"), "boar") }
  if kind is :moved_out {
    event.other = read_tag(row, "to")
    if event.other == sow {
      fail BadRow { reason: "a transfer needs two different sows" }
    }
  }

  Record { sow, event }
}

spec fn is_one_row(added: [Record], line: Int) -> Bool {
  match added {
    [one] => one.event.line == line and one.event.kind is not :moved_in | :moved_out
    [taker, giver] => giver.event.line == line
      and giver.event.kind is :moved_out
      and giver.event.other == taker.sow
      and giver.sow != taker.sow
      and taker.event == Event { ..giver.event, kind: :moved_in, other: giver.sow }
    else => false
  }
}

fn read_row(row: Row, edit records: List<Record>) {
  // A row adds one record, or both halves of a transfer.
  claim if succeeds {
    (old records).is_prefix_of(records) and is_one_row(records[(old records).size..], row.line)
  }

  record = read_record(row)
  if record.event.kind is :moved_out { records.push(record.other_half()) }
  records.push(record)
}

pub fn parse(text: Str) -> List<Record> {
  var records = List<Record>()
  sheet.each_row(
    text,
    ["date", "sow", "event"],
    ["piglets", "to", "boar"],
    looks_like_record,
    row => read_row(row, edit records),
  )

  records
}

// By day, and within a day by kind.
pub spec fn is_in_order(events: [Event]) -> Bool {
  every j in 0..events.size {
    every i in 0..j {
      events[i].day < events[j].day
        or (events[i].day == events[j].day and Int(events[i].kind) <= Int(events[j].kind))
    }
  }
}

// The line has no say, so the order in which events were entered changes nothing. Those that are
// otherwise the same stay in the order given.
pub fn sort_events(edit events: List<Event>) {
  claim is_in_order(events) and is_permutation(events, old events)

  events.sort_by(event => (event.day, Int(event.kind), event.piglets, event.other[..]))
}

// Returns the sorted events that are dated from `first` to `last`, both included.
pub fn between(events: [Event], first: Day, last: Day) -> [Event] {
  claim if is_in_order(events) {
    every event in events {
      if first <= event.day <= last { result.has(event) }
    }
  }

  later = events[events.partition_point(event => event.day < first)..]
  later[..later.partition_point(event => event.day <= last)]
}

pub fn Event.is_loss(self) -> Bool { @kind is :check_open | :abortion }

pub fn Event.is_breeding(self) -> Bool { @kind is :mating | :check_pregnant or @is_loss() }

pub fn Event.takes_piglets(self) -> Bool {
  @kind is :piglet_death | :moved_out | :part_weaning | :weaning
}

pub fn Event.changes_litter(self) -> Bool { @takes_piglets() or @kind is :moved_in }
