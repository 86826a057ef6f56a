// Short ways for tests to write a sow's records.
import ./cycles { Farm }
import ./findings { Finding }
import ./ranges { Range, Ranges }
import ./records { Event, Kind }

// Reads events such as "0 mating; 115 birth 12; 116 moved_out 2": a day, a kind and a count of
// piglets. Each one's line is its position, from 1.
pub fn events(script: Str) -> List<Event> {
  var found = List<Event>()
  for part in script.split(';') {
    words = part.words().list()
    [day, kind, ..] = words else continue
    found.push(Event {
      line: found.size + 1,
      day: day.to_int() else panic("a day"),
      kind: Kind.from_name(kind) else panic("a kind"),
      piglets: u16((words.get(2) else "0").to_int() else panic("a count")),
    })
  }

  records.sort_events(edit found)
  found
}

// Describes each finding in a few words, followed by its lines.
pub fn brief(found: [Finding]) -> List<Text> {
  found.map(finding => {
    words = match finding.problem {
      :set_aside(_, misfit) => "{misfit.name}"
      :unrecorded(missing, when) => "unrecorded {missing.name} {when.day}"
      :no_mating_in_range(days) => "nearest mating {days}"
      :two_matings_fit(_) => "two matings"
      :out_of_range(interval, days, _) => "{interval.name} {days}"
      :piglet_difference(difference) => "missing {difference.missing}"
      :stray(_) => "stray"
    }

    "{words} {finding.lines}"
  })
}

// The days from one drawn event to the next. These are the gaps that matter to the rules.
pub table Gap | days: Int {
  same_day    | 0
  next_day    | 1
  week        | 6
  heat        | 21
  check       | 28
  long        | 87
  term        | 115
}

// A list of these is a generated sow, whose events needn't make any sense.
pub data DrawnEvent { gap: Gap, kind: Kind, piglets: u8 }

pub fn events_of(drawn: [DrawnEvent]) -> List<Event> {
  var found = List<Event>(), day = 0
  for at, event in drawn {
    day += event.gap.days
    piglets = if event.kind.counts_piglets { event.piglets % 4 } else { 0 }
    found.push(Event { line: at + 1, day, kind: event.kind, piglets })
  }

  records.sort_events(edit found)
  found
}

// What can happen to some of a litter's piglets before its weaning.
pub table LitterChange | kind: Kind {
  died                 | :piglet_death
  given                | :moved_out
  weaned               | :part_weaning
  received             | :moved_in
}

// The ranges that a farm might have: the defaults, or any that a file can give.
pub type AnyRanges = usual | short(FewDays, FewDays, FewDays, FewDays) | other(Ranges)
pub type FewDays = Int where 0 <= it <= 30

pub fn AnyRanges.ranges(self) -> Ranges {
  match self {
    :usual => Ranges {}
    :short(a, b, c, d) => Ranges {
      heat: Range { min: 0, max: a },
      pregnancy_check: Range { min: b, max: b + a },
      pregnancy: Range { min: c + 1, max: c + 1 + d * 4 },
      nursing: Range { min: d, max: d + b },
    }
    :other(ranges) => ranges
  }
}

// A farm whose records began long ago.
pub fn farm_on(today: Int, ranges: Ranges = Ranges {}) -> Farm {
  Farm { ranges, first_day: -1000, today }
}
