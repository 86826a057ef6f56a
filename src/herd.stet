// Sorts the records by tag, and assembles each tag's history. Every report starts from here.
import ./cycles { Farm, History }
import ./decisions { Decisions }
import ./ranges { Ranges }
import ./records { Day, Event, Record }

pub type Sow {
  pub readonly tag: Text,
  pub readonly events: List<Event>,
  pub readonly history: History,
}
  claim records.is_in_order(@events)

// Only this module can make or change a Herd, so no suggestion can alter one.
pub type Herd {
  pub readonly farm: Farm,
  pub readonly sows: List<Sow>,
  pub readonly later: List<Record>,    // those dated after the report's day
  pub readonly decisions: Decisions?,  // those by which the records were read
}
  claim every sow in @sows { cycles.is_sound(sow.history, sow.events, @farm.ranges) }
  claim every sow in @sows { cycles.drops_nothing(sow.history, sow.events) }
  claim every sow in @sows { cycles.shares_no_mating(sow.history) }
  claim every sow in @sows { cycles.flags_stray(sow.history, sow.events, @farm) }

spec fn is_as_written(sow: Sow, all: [Record]) -> Bool {
  every event in sow.events {
    any record in all { record.sow == sow.tag and record.event == event }
  }
}

// The events that were written under a tag, up to the report's day.
spec fn written_for(tag: Str, all: [Record], today: Day) -> [Event] {
  all
    .filter(record => record.event.day <= today)
    .filter(record => record.sow == tag)
    .map(record => record.event)
}

fn Sow.new(tag: Str, hers: [Record], farm: Farm) -> Sow {
  proved require every record in hers { record.sow == tag }
  claim result.tag == tag and is_as_written(result, hers)
  claim is_permutation(result.events, hers.map(record => record.event))
  claim cycles.is_sound(result.history, result.events, farm.ranges)
    and cycles.shares_no_mating(result.history)
  claim cycles.drops_nothing(result.history, result.events)
  claim cycles.flags_stray(result.history, result.events, farm)

  var events = hers.map(record => record.event)
  records.sort_events(edit events)
  Sow { tag, events, history: cycles.assemble(events, farm) }
}

// Whether the tag is flagged as a stray, and so is taken for a number that no sow wears.
pub fn Sow.is_stray(self, farm: Farm) -> Bool {
  claim result
    == (@events is [only] and match only.kind {
      :entry => false
      :removal => only.day > farm.first_day + farm.ranges.pregnancy.max
      else => farm.today > farm.first_day + farm.ranges.pregnancy.max
    })

  cycles.stray_finding(@events, farm) is not none
}

pub fn Herd.new(
  take written: List<Record>,
  take ranges: Ranges,
  today: Day,
  take decided: Decisions? = none,
) -> Herd {
  spec read_as = if old decided is some(it) { it.apply(old written) } else { old written }

  // Each event is under the tag that was written for it, or that the manager accepted.
  claim every sow in result.sows { is_as_written(sow, read_as) }

  // No record is lost or repeated. It's among the events of the one sow that has its tag, or it's
  // dated after the report's day.
  claim every record in read_as {
    if record.event.day <= today {
      any sow in result.sows { sow.tag == record.sow }
    }
  }

  claim every sow in result.sows {
    is_permutation(sow.events, written_for(sow.tag, read_as, today))
  }

  claim every i, sow in result.sows {
    every j in 0..i { result.sows[j].tag != sow.tag }
  }

  claim result.later == read_as.filter(record => record.event.day > today)

  claim result.farm.ranges == old ranges and result.farm.today == today

  // The herd keeps the decisions, for every report to tell of.
  claim identical(result.decisions, old decided)

  all = if decided is some(it) { it.apply(written) } else { written }
  first_day = all.map(record => record.event.day).min() else today
  farm = Farm { ranges, first_day, today }
  var sows = List<Sow>()
  for tag, hers in all.filter(record => record.event.day <= today).group_by(record => record.sow) {
    prove every record in hers { all.has(record) }
    sows.push(Sow(tag, hers, farm))
  }

  // Shorter tags come first, which puts numbers in order.
  sows.sort_by(sow => (sow.tag.size, sow.tag[..]))
  Herd { farm, sows, later: all.filter(record => record.event.day > today), decisions: decided }
}

// Returns the sows that `overdue` and `idle` count.
pub fn Herd.without_strays(self) -> List<read Sow> {
  claim every sow in @sows { sow.is_stray(@farm) or result.has(sow) }
  claim every sow in result { @sows.has(sow) and not sow.is_stray(@farm) }

  var counted = List<read Sow>()
  for sow in @sows {
    if not sow.is_stray(@farm) { counted.push(sow) }
  }

  counted
}

pub fn Herd.stray_count(self) -> Int { @sows.count(sow => sow.is_stray(@farm)) }

pub fn Herd.find(self, written: Str) -> read Sow? {
  tag = records.normal_tag(written)
  @sows.first_where(sow => sow.tag == tag)
}
