// Short ways for tests to write a sow's records.
import ./findings { Finding }
import ./records { Event, Kind }

// Reads events such as "0 mating; 115 birth 12; 116 moved_out 2": a day, a kind and a count of
// piglets. Each one's line is its position, from 1.
pub fn events(script: Str) -> List<Event> {
  var found = List<Event>()
  for part in script.split(';') {
    words = part.words().list()
    [day, kind, ..] = words else continue
    found.push(Event {
      line: found.size + 1,
      day: day.to_int() else panic("a day"),
      kind: Kind.from_name(kind) else panic("a kind"),
      piglets: u16((words.get(2) else "0").to_int() else panic("a count")),
    })
  }

  records.sort_events(edit found)
  found
}

// Describes each finding in a few words, followed by its lines.
pub fn brief(found: [Finding]) -> List<Text> {
  found.map(finding => {
    words = match finding.problem {
      :set_aside(_, misfit) => "{misfit.name}"
      :unrecorded(missing, when) => "unrecorded {missing.name} {when.day}"
      :no_mating_in_range(days) => "nearest mating {days}"
      :two_matings_fit(_) => "two matings"
      :out_of_range(interval, days, _) => "{interval.name} {days}"
      :piglet_difference(missing) => "missing {missing}"
      :lone_record(_) => "lone"
    }

    "{words} {finding.lines}"
  })
}
