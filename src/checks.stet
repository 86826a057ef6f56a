// Says which pregnancy checks count. There are three rules: a check may be too soon, and an open
// one may be contradicted or overruled by a pregnant one. Each rule is stated once, at the top.
//
// The rules are then applied at three stages, which know different things and so can disagree: by
// the records alone, within a service, and to date an unrecorded mating. checks.tests has an
// example of each difference.
import ./findings { Finding, set_aside }
import ./ranges { Ranges }
import ./records { Day, Event, between }

// Returns the latest day of a mating whose outcome a check could show.
pub fn latest_mating_day(check: Event, ranges: Ranges) -> Day {
  check.day - ranges.pregnancy_check.min
}

// A check that's sooner after a mating than the farm's range shows nothing.
fn is_too_soon(check: Event, mated: Day, ranges: Ranges) -> Bool {
  mated > latest_mating_day(check, ranges)
}

// Of two checks that disagree on one day, the pregnant one stands.
fn contradicts(pregnant: Event, open: Event) -> Bool {
  pregnant.kind is :check_pregnant and open.kind is :check_open and pregnant.day == open.day
}

// A pregnant check overrules an earlier open one if there wasn't time for a new pregnancy between
// them.
pub fn overrules(pregnant: Event, open_day: Day, ranges: Ranges) -> Bool {
  pregnant.kind is :check_pregnant
    and pregnant.day > open_day
    and is_too_soon(pregnant, open_day, ranges)
}

// By the records alone. Births are chosen first, and only they settle which matings and checks are
// set aside. So at this stage, every one of a sow's `events` has a say in whether a check counts.

// Whether the event shows that she was pregnant.
pub fn shows_pregnancy(event: Event, events: [Event], ranges: Ranges) -> Bool {
  event.kind is :check_pregnant and not is_too_soon_after_last_heat(event, events, ranges)
}

// Whether the event shows that her last mating failed.
pub fn shows_loss(event: Event, events: [Event], ranges: Ranges) -> Bool {
  match event.kind {
    :abortion => true
    :check_open => not (is_too_soon_after_last_heat(event, events, ranges)
      or is_overruled(event, events, ranges)
      or is_contradicted(event, events, ranges))
    else => false
  }
}

// Returns the day of the first mating in the heat that ended with this one. It counts back from the
// last mating, since there's no service yet to say which was the first.
pub fn heat_start(last: Event, events: [Event], ranges: Ranges) -> Day {
  between(events, last.day - ranges.heat.max, last.day)
      .first_where(each => each.kind is :mating)?.day
    else panic("the last mating is among them")
}

fn is_too_soon_after_last_heat(check: Event, events: [Event], ranges: Ranges) -> Bool {
  last = between(events, latest_mating_day(check, ranges), check.day - 1)
      .last_where(each => each.kind is :mating)
    else return false
  is_too_soon(check, heat_start(last, events, ranges), ranges)
}

fn is_contradicted(event: Event, events: [Event], ranges: Ranges) -> Bool {
  between(events, event.day, event.day)
    .any(other => contradicts(other, event) and shows_pregnancy(other, events, ranges))
}

// A pregnant check that follows a new mating is about that one.
fn is_overruled(open: Event, events: [Event], ranges: Ranges) -> Bool {
  soon = between(events, open.day, open.day + ranges.pregnancy_check.min)
  until_mated = soon[..soon.find_where(each => each.kind is :mating) else soon.size]
  until_mated.any(later => overrules(later, open.day, ranges))
}

// Within a service. By now it's known which records stand, so only those have a say. An overruled
// check isn't set aside: it stays in its service, which asks `overrules` whether it has failed.

// Returns the finding that sets a check aside, unless it counts. `standing` are the service's
// events so far, and `mated` is the day of its first mating, if one was recorded.
pub fn objection(check: Event, mated: Day?, standing: [Event], ranges: Ranges) -> Finding? {
  claim if result is some(finding) { finding.problem is :set_aside(it, _) and it == check }

  if mated is some(day) and is_too_soon(check, day, ranges) {
    return set_aside(check, :too_soon_to_check, standing)
  }

  pregnant =
    try between(standing, check.day, check.day).first_where(each => contradicts(each, check))
  set_aside(check, :checked_pregnant, [pregnant])
}

// To date an unrecorded mating. Here a check can't fail a mating or hide a birth. It only moves an
// estimate within the pregnancy range, so less is asked of it.

// Whether the mating behind a birth is to be dated after this event. Unlike `shows_loss`, this
// takes an open check that's too soon or is overruled. Leaving those out would change the dates
// printed.
pub fn delays_estimated_mating(event: Event, events: [Event], ranges: Ranges) -> Bool {
  event.is_loss() and not is_contradicted(event, events, ranges)
}
