// Splits the records of one tag by animal, since a tag may be used again after its sow has left.
import ./findings { Estimate, Finding, set_aside, unrecorded }
import ./ranges { Ranges }
import ./records { Day, Event, between }

// One animal's time in the herd.
pub data Life {
  entry: Event? = none,
  events: List<Event> = [],  // all but her entry and her removal
  removal: Event? = none,
  left: Day? = none,  // an estimate, if she has no removal
}

fn Life.last_event(self) -> Event? {
  if @events.last() is some(event) { event } else { @entry }
}

// A sow that's bought pregnant may have been mated and checked before her entry.
fn Life.may_enter(self, day: Day, ranges: Ranges) -> Bool {
  @entry is none
    and @events.all(event => event.is_breeding() and day - event.day <= ranges.pregnancy.max)
}

// One record after a removal is taken to be a stray, but two show that she's still there.
fn has_later_records(removal: Event, events: [Event], ranges: Ranges) -> Bool {
  soon = between(events, removal.day + 1, removal.day + ranges.pregnancy.max)
  hers = soon[..soon.find_where(event => event.kind is :entry) else soon.size]
  hers.count(event => not may_follow_removal(event, removal, ranges)) >= 2
}

// The piglets of a sow that has died still have to be moved or weaned.
fn may_follow_removal(event: Event, removal: Event, ranges: Ranges) -> Bool {
  event.takes_piglets() and event.day - removal.day <= ranges.nursing.max
}

// `events` are one tag's, in order.
pub fn split(events: [Event], ranges: Ranges, edit found: List<Finding>) -> List<Life> {
  claim every animal in result {
    every event in animal.events { events.has(event) }
  }

  var lives = List<Life>(), life = Life {}
  for event in events {
    if life.removal is some(removal) {
      if event.kind is :entry {
        lives.push(replace(edit life, Life { entry: event }))
      } else if may_follow_removal(event, removal, ranges) {
        life.events.push(event)
      } else if event.kind is :removal {
        found.push(set_aside(event, :after_removal, [removal]))
      } else {
        found.push(set_aside(event, :after_removal))
      }
    } else if event.kind is :removal {
      if has_later_records(event, events, ranges) {
        found.push(set_aside(event, :still_in_herd))
      } else {
        life.removal = event
        life.left = event.day
      }
    } else if event.kind is not :entry {
      life.events.push(event)
    } else if life.may_enter(event.day, ranges) {
      life.entry = event
    } else {
      last = life.last_event() else panic("a sow with no records may enter")
      if event.day - last.day <= ranges.pregnancy.max {
        found.push(set_aside(event, :already_in_herd, [last]))
      } else {
        when = Estimate { day: last.day, earliest: last.day, latest: event.day }
        found.push(unrecorded(:removal, when, [last, event]))
        life.left = last.day
        lives.push(replace(edit life, Life { entry: event }))
      }
    }
  }

  lives.push(life)
  lives
}
