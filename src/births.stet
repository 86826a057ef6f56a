// Decides which births a sow had, and links each to its mating. The rest of a cycle is built
// around them.
import ./checks { shows_loss, shows_pregnancy }
import ./findings { Estimate, Finding, estimate, is_set_aside, keeps, set_aside }
import ./ranges { Range, Ranges }
import ./records { Day, Event, between }

pub type Source = recorded(Event) | inferred(Estimate, evidence: Event)

// What the records show of the mating behind a birth.
pub type Mating =
  | linked(Event)     // it's within the pregnancy range
  | near_miss(Event)  // it's just outside, so she's pregnant from it, but it isn't linked
  | unrecorded

pub data Birth { day: Day, source: Source, mating: Mating = :unrecorded }

pub fn Birth.linked_mating(self) -> Event? {
  if @mating is :linked(event) { event } else { none }
}

// The mating whose heat she's counted as pregnant from.
pub fn Birth.pregnant_from(self) -> read Event? {
  match @mating {
    :linked(event) | :near_miss(event) => event
    :unrecorded => none
  }
}

pub fn Birth.record(self) -> Event? {
  if @source is :recorded(event) { event } else { none }
}

// The record that shows that there was a birth.
pub fn Birth.evidence(self) -> Event {
  match @source {
    :recorded(event) => event
    :inferred(_, event) => event
  }
}

pub fn is_mating_for(event: Event, birth_day: Day, pregnancy: Range) -> Bool {
  event.kind is :mating and pregnancy.allows(birth_day - event.day)
}

// Of the matings that fit, prefers one that no loss follows, and then the most typical length.
fn best_mating(events: [Event], day: Day, previous_birth: Day?, ranges: Ranges) -> Event? {
  pregnancy = ranges.pregnancy
  lost = between(events, day - pregnancy.max, day - 1)
    .last_where(event => shows_loss(event, events, ranges))?.day

  // A mating on the day of a birth comes after it.
  events
    .filter(
      event => is_mating_for(event, day, pregnancy) and event.day >= (previous_birth else event.day)
    )
    .min_by(event => (not is_after(event, lost), (day - event.day - pregnancy.typical()).abs()))
}

fn is_after(event: Event, day: Day?) -> Bool { event.day > (day else return true) }

// A birth that's outside the range by this many days or fewer is taken to be early or late.
const longest_miss = 7

// Returns the mating that misses the range by least, or the earlier of two, if it's near enough.
fn nearest_miss(events: [Event], day: Day, previous_birth: Day?, pregnancy: Range) -> Event? {
  earliest = day - pregnancy.max - longest_miss
  latest = min(day - pregnancy.min + longest_miss, day - 1)
  between(events, max(earliest, previous_birth else earliest), latest)
    .filter(event => event.kind is :mating)
    .min_by(event => max(pregnancy.min - (day - event.day), day - event.day - pregnancy.max))
}

// Only a recorded birth can be early or late, since an inferred one's date is itself an estimate.
fn mating_of(birth: Birth, events: [Event], previous_birth: Day?, ranges: Ranges) -> Mating {
  if best_mating(events, birth.day, previous_birth, ranges) is some(best) { return :linked(best) }
  if birth.source is :recorded(_)
      and nearest_miss(events, birth.day, previous_birth, ranges.pregnancy) is some(nearest) {
    return :near_miss(nearest)
  }

  :unrecorded
}

// Counts the things that bear a birth out, with its mating worth more than its weaning.
fn support(birth: Event, events: [Event], ranges: Ranges) -> Int {
  before = between(events, birth.day - ranges.pregnancy.max, birth.day - ranges.pregnancy.min)
  after = between(events, birth.day + ranges.nursing.min, birth.day + ranges.nursing.max)
  mated = if before.any(event => event.kind is :mating) { 2 } else { 0 }
  weaned = if after.any(event => event.kind is :weaning) { 1 } else { 0 }
  mated + weaned
}

spec fn are_in_order(births: [Birth]) -> Bool {
  every j in 0..births.size {
    every i in 0..j { births[i].day <= births[j].day }
  }
}

// Adds a birth in its place by date. If another is less than a pregnancy away, returns that one
// instead.
fn add_unless_near(edit births: List<Birth>, take birth: Birth, pregnancy: Range) -> Event? {
  claim if are_in_order(old births) { are_in_order(births) }
  claim every each in old births { births.has(each) }
  claim every each in births { (old births).has(each) or each == old birth }
  claim if result is none {
    births.has(old birth)
  } else {
    any other in births { (other.day - old birth.day).abs() < pregnancy.min }
  }

  at = births.partition_point(other => other.day < birth.day)
  for other in births[max(at - 1, 0)..].first_items(2) {
    if (other.day - birth.day).abs() < pregnancy.min { return other.evidence() }
  }

  births.insert(at, birth)
  none
}

// A sow with piglets has given birth. That's believed if her last mating fits, or if nothing in
// the last pregnancy's length speaks against it.
fn birth_before_piglets(event: Event, events: [Event], ranges: Ranges) -> Estimate? {
  pregnancy = ranges.pregnancy
  is_weaning = event.kind is :weaning
  earliest = event.day - ranges.nursing.max
  latest = if is_weaning { event.day - ranges.nursing.min } else { event.day }
  last = between(events, earliest - pregnancy.max, event.day - 1)
    .last_where(each => each.kind is :mating or shows_loss(each, events, ranges))
  if last is some(last_mating) and last_mating.kind is :mating {
    mated = checks.heat_start(last_mating, events, ranges)
    fitting = estimate(
      mated + pregnancy.typical(),
      max(earliest, mated + pregnancy.min),
      min(latest, last_mating.day + pregnancy.max),
    )
    if fitting is not none { return fitting }
  }

  likely = if is_weaning { event.day - ranges.nursing.typical() } else { event.day }
  if last is some(objection) and objection.day > likely - pregnancy.min { return none }
  estimate(likely, earliest, latest)
}

// A sow that was checked pregnant, and is next mated a pregnancy and a nursing later, has had a
// litter in between.
fn birth_before_mating(event: Event, events: [Event], ranges: Ranges) -> Estimate? {
  pregnancy = ranges.pregnancy
  earliest = event.day - ranges.weaning_to_mating.max - ranges.nursing.max
  latest = event.day - ranges.weaning_to_mating.min - ranges.nursing.min
  before = between(events, earliest - pregnancy.max, event.day - 1)
  at = try before.find_last_where(each => each.kind is :mating)
  since = before[at..]
  if since.any(each => shows_loss(each, events, ranges)) { return none }
  if not since.any(each => shows_pregnancy(each, events, ranges)) { return none }

  mated = before[at].day
  estimate(
    mated + pregnancy.typical(),
    max(earliest, mated + pregnancy.min),
    min(latest, mated + pregnancy.max),
  )
}

// Adds the births that other records show. Piglets show none while she has been nursing without a
// break since her last birth, which a nurse sow may do for longer than a pregnancy.
fn add_inferred(edit births: List<Birth>, events: [Event], left: Day?, ranges: Ranges) {
  claim if are_in_order(old births) { are_in_order(births) }
  claim every each in old births { births.has(each) }
  claim every each in births { (old births).has(each) or each.source is :inferred(_, _) }

  longest_gap = max(ranges.nursing.max, ranges.weaning_to_mating.max)
  var last_nursed: Day? = none
  for event in events {
    if event.is_breeding() { last_nursed = none }
    if event.kind is :birth and births.any(birth => birth.day == event.day) {
      last_nursed = event.day
    }

    if event.changes_litter() and last_nursed is some(day) and event.day - day <= longest_gap {
      last_nursed = event.day
      continue
    }

    when = if event.changes_litter() {
      birth_before_piglets(event, events, ranges) else continue
    } else if event.kind is :mating {
      birth_before_mating(event, events, ranges) else continue
    } else {
      continue
    }

    in_herd =
      estimate(when.day, when.earliest, min(when.latest, left else when.latest)) else continue
    birth = Birth { day: in_herd.day, source: :inferred(in_herd, event) }
    is_added = add_unless_near(edit births, birth, ranges.pregnancy) is none
    if is_added and event.changes_litter() { last_nursed = event.day }
  }
}

// Returns the days of her births in order, with no matings yet. Of two that are too close
// together, the one with more support stands, and a recorded one always beats an inferred one.
fn choose(events: [Event], left: Day?, ranges: Ranges, edit found: List<Finding>) -> List<Birth> {
  claim are_in_order(result)
  claim are_accounted_for(events, result, found) and keeps(found, old found)
  claim every birth in result { is_as_recorded(birth, events) }
  claim every event in events {
    if event.kind is :birth { has_record_near(result, event.day, ranges.pregnancy) }
  }

  var births = List<Birth>()
  recorded = events.filter(event => event.kind is :birth)
  best_first = recorded.sorted_by(birth => -support(birth, events, ranges))
  for at, event in best_first {
    invariant every birth in births { birth.source is :recorded(_) }
    invariant every done in best_first[..at] { has_record_near(births, done.day, ranges.pregnancy) }

    birth = Birth { day: event.day, source: :recorded(event) }
    if add_unless_near(edit births, birth, ranges.pregnancy) is some(other) {
      found.push(set_aside(event, :near_another_birth, [other]))
    }
  }

  add_inferred(edit births, events, left, ranges)
  births
}

spec fn fits(event: Event, birth_day: Day, pregnancy: Range) -> Bool {
  event.kind is :mating and event.day + pregnancy.min <= birth_day <= event.day + pregnancy.max
}

// A recorded birth is one of her birth records, and is dated by it.
spec fn is_as_recorded(birth: Birth, events: [Event]) -> Bool {
  if birth.source is :recorded(event) {
    event.kind is :birth and event.day == birth.day and events.has(event)
  } else {
    true
  }
}

// One of the recorded births is on this day, or less than a pregnancy from it.
spec fn has_record_near(births: [Birth], day: Day, pregnancy: Range) -> Bool {
  any birth in births {
    birth.source is :recorded(_) and (birth.day - day).abs() < pregnancy.min
  }
}

// A birth's mating is among her events, and is an allowed pregnancy before it. The birth goes
// without one only if all those that fit are from before her previous birth.
spec fn is_rightly_linked(birth: Birth, previous: Day?, events: [Event], pregnancy: Range) -> Bool {
  if birth.mating is :linked(mating) {
    events.has(mating)
      and fits(mating, birth.day, pregnancy)
      and mating.day >= (previous else mating.day)
  } else {
    every event in events {
      not fits(event, birth.day, pregnancy) or event.day < (previous else event.day)
    }
  }
}

// These are the births of an animal with these events. A birth record can be left out only in favor
// of another that's too near it.
pub spec fn are_hers(births: [Birth], events: [Event], pregnancy: Range) -> Bool {
  are_in_order(births)
    and (every birth in births { is_as_recorded(birth, events) })
    and (every event in events {
      event.kind is not :birth or has_record_near(births, event.day, pregnancy)
    })
    and every i, birth in births {
      is_rightly_linked(birth, if i > 0 { births[i - 1].day } else { none }, events, pregnancy)
    }
}

// Each birth record stands, or is set aside.
spec fn are_accounted_for(events: [Event], births: [Birth], found: [Finding]) -> Bool {
  every event in events {
    event.kind is not :birth
      or is_set_aside(event, found)
      or any birth in births { birth.source == :recorded(event) }
  }
}

// Returns one animal's births in order, each with its mating if one fits. `left` is the day on
// which she left the herd.
pub fn find(events: [Event], left: Day?, ranges: Ranges, edit found: List<Finding>) -> List<Birth> {
  claim are_hers(result, events, ranges.pregnancy)
  claim are_accounted_for(events, result, found) and keeps(found, old found)

  var births = List<Birth>()
  chosen = choose(events, left, ranges, edit found)
  for at, birth in chosen {
    invariant births.size == at
    invariant every i in 0..at {
      births[i].day == chosen[i].day and births[i].source == chosen[i].source
    }

    births.push(Birth { ..birth, mating: mating_of(birth, events, births.last()?.day, ranges) })
  }

  births
}
