// Sorts the records by tag, and assembles each tag's history. Every report starts from here.
import ./cycles { Farm, History }
import ./ranges { Ranges }
import ./records { Day, Event, Record }

pub type Sow {
  pub readonly tag: Text,
  pub readonly events: List<Event>,
  pub readonly history: History,
}

// Only this module can make or change a Herd, so no suggestion can alter one.
pub type Herd {
  pub readonly farm: Farm,
  pub readonly sows: List<Sow>,
  pub readonly later: List<Record>,  // those dated after the report's day
}

spec fn is_as_written(sow: Sow, all: [Record]) -> Bool {
  every event in sow.events {
    any record in all { record.sow == sow.tag and record.event == event }
  }
}

fn Sow.new(tag: Str, hers: [Record], farm: Farm) -> Sow {
  proved require every record in hers { record.sow == tag }
  claim is_as_written(result, hers)
  claim cycles.is_sound(result.history, result.events, farm.ranges)

  var events = hers.map(record => record.event)
  records.sort_events(edit events)
  Sow { tag, events, history: cycles.assemble(events, farm) }
}

pub fn Herd.new(all: [Record], take ranges: Ranges, today: Day) -> Herd {
  // Each event is under the tag that was written for it.
  claim every sow in result.sows { is_as_written(sow, all) }
  claim every sow in result.sows { cycles.is_sound(sow.history, sow.events, old ranges) }

  first_day = all.map(record => record.event.day).min() else today
  farm = Farm { ranges, first_day, today }
  var sows = List<Sow>()
  for tag, hers in all.filter(record => record.event.day <= today).group_by(record => record.sow) {
    prove every record in hers { all.has(record) }
    sows.push(Sow(tag, hers, farm))
  }

  // Shorter tags come first, which puts numbers in order.
  sows.sort_by(sow => (sow.tag.size, sow.tag[..]))
  Herd { farm, sows, later: all.filter(record => record.event.day > today) }
}

pub fn Herd.find(self, written: Str) -> read Sow? {
  tag = records.normal_tag(written)
  @sows.first_where(sow => sow.tag == tag)
}
