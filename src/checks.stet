// Says which pregnancy checks are to be believed.
import ./ranges { Ranges }
import ./records { Day, Event, between }

// A pregnant check overrules an open one if there wasn't time for a new pregnancy between them.
pub fn overrules(later: Event, earlier: Event, ranges: Ranges) -> Bool {
  later.kind is :check_pregnant
    and earlier.kind is :check_open
    and 0 < later.day - earlier.day < ranges.pregnancy_check.min
}

// Returns the day of the first mating in the heat that ended with this one.
pub fn heat_start(last: Event, events: [Event], ranges: Ranges) -> Day {
  between(events, last.day - ranges.heat.max, last.day)
      .first_where(each => each.kind is :mating)?.day
    else panic("the last mating is among them")
}

fn is_too_soon(check: Event, events: [Event], ranges: Ranges) -> Bool {
  soonest = ranges.pregnancy_check.min
  last = between(events, check.day - soonest, check.day - 1)
      .last_where(each => each.kind is :mating)
    else return false
  check.day - heat_start(last, events, ranges) < soonest
}

fn is_overruled(check: Event, events: [Event], ranges: Ranges) -> Bool {
  soon = between(events, check.day, check.day + ranges.pregnancy_check.min)
  soon[..soon.find_where(each => each.kind is :mating) else soon.size].any(
    later => overrules(later, check, ranges)
  )
}

// Whether one of a sow's events shows that she was pregnant, by a check that counts.
pub fn shows_pregnancy(event: Event, events: [Event], ranges: Ranges) -> Bool {
  event.kind is :check_pregnant and not is_too_soon(event, events, ranges)
}

// Of two checks that disagree on one day, the pregnant one stands.
pub fn is_contradicted(event: Event, events: [Event], ranges: Ranges) -> Bool {
  event.kind is :check_open
    and between(events, event.day, event.day).any(other => shows_pregnancy(other, events, ranges))
}

// Whether one of a sow's events shows that her last mating failed.
pub fn shows_loss(event: Event, events: [Event], ranges: Ranges) -> Bool {
  match event.kind {
    :abortion => true
    :check_open => not (is_too_soon(event, events, ranges)
      or is_overruled(event, events, ranges)
      or is_contradicted(event, events, ranges))
    else => false
  }
}
