// Splits the records of one tag by animal, since a tag may be used again after its sow has left.
import ./findings { Estimate, Finding, is_set_aside, set_aside, unrecorded }
import ./ranges { Ranges }
import ./records { Day, Event, between }

// One animal's time in the herd.
pub data Life {
  entry: Event? = none,
  events: List<Event> = [],  // all but her entry and her removal
  removal: Event? = none,
  left: Day? = none,  // an estimate, if she has no removal
}

fn Life.last_event(self) -> Event? {
  if @events.last() is some(event) { event } else { @entry }
}

// A sow that's bought pregnant may have been mated and checked before her entry.
fn Life.may_enter(self, day: Day, ranges: Ranges) -> Bool {
  @entry is none
    and @events.all(event => event.is_breeding() and day - event.day <= ranges.pregnancy.max)
}

// One record after a removal is taken to be misfiled, but two show that she's still there. A sow
// may go for a pregnancy without a record, before either of them.
fn has_later_records(removal: Event, events: [Event], ranges: Ranges) -> Bool {
  longest = ranges.pregnancy.max
  soon = between(events, removal.day + 1, removal.day + 2 * longest)
  hers = soon[..soon.find_where(event => event.kind is :entry) else soon.size]
  [first, second, ..] =
    hers.filter(event => not may_follow_removal(event, removal, ranges)) else return false
  first.day - removal.day <= longest and second.day - first.day <= longest
}

// The piglets of a sow that has died still have to be moved or weaned.
fn may_follow_removal(event: Event, removal: Event, ranges: Ranges) -> Bool {
  event.takes_piglets() and event.day - removal.day <= ranges.nursing.max
}

// The later animal has an entry, and it divides her events from those of the earlier one.
spec fn is_before(earlier: Life, later: Life) -> Bool {
  later.entry is some(entry)
    and (every event in earlier.events { event.day < entry.day })
    and every event in later.events { entry.day <= event.day }
}

// One animal had been removed by this day, and the next hadn't entered.
spec fn is_vacant(day: Day, lives: [Life]) -> Bool {
  any at, life in lives {
    life.removal is some(removal)
      and removal.day <= day
      and (at == lives.size - 1 or (lives[at + 1].entry is some(entry) and day < entry.day))
  }
}

// An event that isn't an entry or a removal belongs to an animal, unless none had the tag then.
spec fn is_taken(event: Event, lives: [Life]) -> Bool {
  event.kind is :entry | :removal
    or is_vacant(event.day, lives)
    or any life in lives { life.events.has(event) }
}

spec fn is_from(life: Life, events: [Event]) -> Bool {
  (every event in life.events { events.has(event) })
    and (if life.entry is some(entry) { entry.kind is :entry and events.has(entry) } else { true })
    and if life.removal is some(removal) {
      removal.kind is :removal and events.has(removal)
    } else {
      true
    }
}

// These are the animals that have had a tag with these events, one after another.
pub spec fn are_split(lives: [Life], events: [Event]) -> Bool {
  (every life in lives { is_from(life, events) })
    and (every event in events { is_taken(event, lives) })
    and every j in 0..lives.size {
      every i in 0..j { is_before(lives[i], lives[j]) }
    }
}

pub spec fn is_well_formed(life: Life) -> Bool {
  records.is_in_order(life.events)
    and every event in life.events { event.kind is not :entry | :removal }
}

pub spec fn has(life: Life, event: Event) -> Bool {
  life.entry == event or life.removal == event or life.events.has(event)
}

// `events` are one tag's.
pub fn split(events: [Event], ranges: Ranges, edit found: List<Finding>) -> List<Life> {
  proved require records.is_in_order(events)
  claim are_split(result, events)
  claim every animal in result { is_well_formed(animal) }
  claim every event in events {
    is_set_aside(event, found) or any animal in result { has(animal, event) }
  }

  var lives = List<Life>(), life = Life {}
  for event in events {
    if life.removal is some(removal) {
      if event.kind is :entry {
        lives.push(replace(edit life, Life { entry: event }))
      } else if may_follow_removal(event, removal, ranges) {
        life.events.push(event)
      } else if event.kind is :removal {
        found.push(set_aside(event, :after_removal, [removal]))
      } else {
        found.push(set_aside(event, :after_removal))
      }
    } else if event.kind is :removal {
      if has_later_records(event, events, ranges) {
        found.push(set_aside(event, :still_in_herd))
      } else {
        life.removal = event
        life.left = event.day
      }
    } else if event.kind is not :entry {
      life.events.push(event)
    } else if life.may_enter(event.day, ranges) {
      life.entry = event
    } else {
      last = life.last_event() else panic("a sow with no records may enter")
      if event.day - last.day <= ranges.pregnancy.max {
        found.push(set_aside(event, :already_in_herd, [last]))
      } else {
        when = Estimate { day: last.day, earliest: last.day, latest: event.day }
        found.push(unrecorded(:removal, when, [last, event]))
        life.left = last.day
        lives.push(replace(edit life, Life { entry: event }))
      }
    }
  }

  lives.push(life)
  lives
}
