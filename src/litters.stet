// Follows the piglets that a sow nurses, and balances their numbers.
import ./births { Birth }
import ./checks
import ./findings {
  Difference, Estimate, Finding, estimate, is_set_aside, keeps, set_aside, unrecorded,
}
import ./ranges { Ranges }
import ./records { Day, Event, Kind, between }

pub type End =
  | still_nursing
  | weaned(Day)
  | emptied(Day)  // every piglet died, or was moved or part-weaned
  | sow_left(Day)
  | unrecorded_weaning(Estimate)

// `fostered` is a nurse sow's litter, which she receives after weaning another.
pub type Origin = born(Event) | unrecorded_birth | fostered

pub data Litter { start: Day, origin: Origin, events: List<Event> = [], end: End = :still_nursing }

// This is none while she's still nursing.
pub fn Litter.end_day(self) -> Day? {
  match @end {
    :still_nursing => none
    :weaned(day) | :emptied(day) | :sow_left(day) => day
    :unrecorded_weaning(when) => when.day
  }
}

// This is none if the birth wasn't recorded.
pub fn Litter.born_alive(self) -> Int? {
  match @origin {
    :born(birth) => Int(birth.piglets)
    :unrecorded_birth => none
    :fostered => 0
  }
}

fn Litter.total(self, kind: Kind) -> Int {
  @events.sum(event => if event.kind == kind { Int(event.piglets) } else { 0 })
}

pub fn Litter.received(self) -> Int { @total(:moved_in) }

pub fn Litter.weaned(self) -> Int { @total(:weaning) + @total(:part_weaning) }

pub fn Litter.moved(self) -> Int { @total(:moved_out) }

pub fn Litter.dead(self) -> Int { @total(:piglet_death) }

fn Litter.net_received(self) -> Int { @received() - @weaned() - @moved() - @dead() }

// `missing` is negative if more piglets left her than she had.
pub data Balance { nursing: Int, missing: Int }

spec fn piglets_in(events: [Event], kind: Kind) -> Int {
  events.sum(event => if event.kind == kind { Int(event.piglets) } else { 0 })
}

// Born alive and received, less weaned, moved and dead.
spec fn unspent(born: Int, events: [Event]) -> Int {
  born
    + piglets_in(events, :moved_in)
    - piglets_in(events, :weaning)
    - piglets_in(events, :part_weaning)
    - piglets_in(events, :moved_out)
    - piglets_in(events, :piglet_death)
}

// The piglets that the records don't account for. Only a litter that is still nursing can have any
// left with her. If the number born isn't known, it's the fewest that any number would leave.
pub spec fn unaccounted(litter: Litter) -> Int {
  left_over = match litter.origin {
    :born(birth) => unspent(birth.piglets, litter.events)
    :fostered => unspent(0, litter.events)
    :unrecorded_birth => max(unspent(0, litter.events), 0)
  }

  if litter.end is :still_nursing and left_over > 0 { 0 } else { left_over }
}

// This is none if the number born isn't known.
pub fn Litter.balance(self) -> Balance? {
  claim (result is none) == (@origin is :unrecorded_birth)
  claim if result is some(balance) and @born_alive() is some(born) {
    born + @received() == @weaned() + @moved() + @dead() + balance.nursing + balance.missing
  }

  claim if result is some(balance) {
    balance.missing == unaccounted(self)
      and balance.nursing >= 0
      and (balance.nursing == 0 or @end is :still_nursing)
  }

  left_over = (try @born_alive()) + @net_received()
  nursing = if @end is :still_nursing { max(left_over, 0) } else { 0 }
  Balance { nursing, missing: left_over - nursing }
}

// This is none if the litter's numbers add up. However many she bore, those that she received have
// to have gone somewhere.
pub fn Litter.difference(self) -> Difference? {
  claim (result is none) == (unaccounted(self) == 0)
  claim if result is some(it) {
    it.missing == unaccounted(self) and it.is_exact == (@origin is not :unrecorded_birth)
  }

  if @balance() is some(balance) {
    if balance.missing == 0 { return none }
    return Difference { missing: balance.missing, is_exact: true }
  }

  if @end is :still_nursing or @net_received() <= 0 { return none }
  Difference { missing: @net_received(), is_exact: false }
}

fn Litter.is_empty(self) -> Bool {
  @balance() is some(balance) and balance.nursing + balance.missing <= 0
}

fn Litter.last_day(self) -> Day { @events.last()?.day else @start }

// Returns each time between two of the litter's records in which she had no piglets. If more left
// her than she had, the counts can't tell.
pub fn Litter.empty_spans(self) -> List<(Day, Day)> {
  var count = @born_alive() else return []
  if @difference() is some(it) and it.missing < 0 { return [] }
  var spans = List<(Day, Day)>(), day = @start
  for event in @events {
    if event.day > day and count <= 0 { spans.push((day, event.day)) }
    count += if event.kind is :moved_in { Int(event.piglets) } else { -Int(event.piglets) }
    day = event.day
  }

  spans
}

// The last day on which to wean. Piglets that she has received may be younger than her own.
pub fn Litter.weaning_due(self, ranges: Ranges) -> Day {
  (@events.last_where(event => event.kind is :moved_in)?.day else @start) + ranges.nursing.max
}

fn Litter.lines(self) -> List<Int> {
  var lines = findings.lines_of(@events)
  if @origin is :born(birth) { lines.push(birth.line) }
  lines
}

// The finding gives the litter's difference, and names each of the litter's records.
pub spec fn flags(finding: Finding, litter: Litter) -> Bool {
  finding.problem is :piglet_difference(difference)
    and difference.missing == unaccounted(litter)
    and (every event in litter.events { finding.lines.has(event.line) })
    and if litter.origin is :born(birth) { finding.lines.has(birth.line) } else { true }
}

// Returns the finding for a litter whose numbers don't add up.
pub fn Litter.difference_finding(self) -> Finding? {
  claim (result is none) == (unaccounted(self) == 0)
  claim if result is some(finding) { flags(finding, self) }

  day = @end_day() else @last_day()
  Finding { day, problem: :piglet_difference(try @difference()), lines: @lines() }
}

fn is_bred_between(events: [Event], first: Day, last: Day) -> Bool {
  between(events, first, last).any(event => event.is_breeding())
}

// Once she has been bred again, a litter takes records only while it could still be with her.
// That's until it's due to be weaned, or until a weaning that's late by no more than a sow's rest.
fn Litter.accepts(self, event: Event, events: [Event], ranges: Ranges) -> Bool {
  if @end is :weaned(day) { return event.kind is :weaning and event.day == day }
  if not is_bred_between(events, @last_day(), event.day - 1) { return true }
  due = @weaning_due(ranges)
  in_time = between(events, event.day, due + ranges.weaning_to_mating.max)
  not @is_empty() and (event.day <= due or in_time.any(each => each.kind is :weaning))
}

// A day's deaths and transfers out are sorted before its arrivals, so one of those may be the first
// record of a nurse sow's litter.
fn Litter.is_followed_by_fostering(self, event: Event, events: [Event], ranges: Ranges) -> Bool {
  :weaned(day) = @end else return false
  event.kind is not :weaning
    and between(events, event.day, event.day).any(each => each.kind is :moved_in)
    and event.day - day <= ranges.weaning_to_mating.max
    and not is_bred_between(events, day, event.day - 1)
}

// Returns the latest day on which she can have been mated, if the event shows that she was.
fn mated_by(event: Event, ranges: Ranges) -> Day? {
  match event.kind {
    :mating | :abortion => event.day
    :check_pregnant | :check_open => checks.latest_mating_day(event, ranges)
    else => none
  }
}

// What is known of the time from one birth to the next.
pub data Stretch { birth: Birth, events: [Event], next_birth: Birth?, left: Day? }

// Decides how a litter with no weaning ended, if it has.
fn end_unweaned(
  litter: Litter,
  stretch: Stretch,
  ranges: Ranges,
  edit found: List<Finding>,
) -> End {
  claim keeps(found, old found)

  last = litter.last_day()
  if litter.is_empty() { return :emptied(last) }
  earliest = max(last, stretch.birth.day + ranges.nursing.min)
  due = max(last, litter.weaning_due(ranges))
  for event in stretch.events {
    mated = mated_by(event, ranges) else continue
    when =
      estimate(mated - ranges.weaning_to_mating.typical(), earliest, min(mated, due)) else continue
    return unrecorded_weaning(litter, when, [event], edit found)
  }

  typical = max(last, litter.start + ranges.nursing.typical())
  if stretch.next_birth is some(next) {
    mated = max(last, next.pregnant_from()?.day else (next.day - ranges.pregnancy.typical()))
    latest = min(mated, due)
    when = Estimate { day: min(typical, latest), earliest: min(earliest, latest), latest }
    return unrecorded_weaning(litter, when, [next.evidence()], edit found)
  }

  left = stretch.left else return :still_nursing
  if left <= due { return :sow_left(left) }
  unrecorded_weaning(litter, Estimate { day: typical, earliest, latest: due }, [], edit found)
}

fn unrecorded_weaning(
  litter: Litter,
  when: Estimate,
  evidence: [Event],
  edit found: List<Finding>,
) -> End {
  var finding = unrecorded(:weaning, when, evidence)
  finding.lines += litter.lines()
  found.push(finding)
  :unrecorded_weaning(when)
}

fn Litter.weaning_out_of_range(self, ranges: Ranges) -> Finding? {
  :born(_) = @origin else return none
  :weaned(day) = @end else return none
  days = day - @start
  if days >= ranges.nursing.min and day <= @weaning_due(ranges) { return none }
  Finding { day, problem: :out_of_range(:nursing, days, ranges.nursing), lines: @lines() }
}

// The first litter is the birth's own, and any others were fostered. So only a birth that wasn't
// recorded has a litter that can't be balanced exactly.
pub spec fn are_of_birth(litters: [Litter], birth: Birth) -> Bool {
  litters.size > 0
    and (every i in 1..litters.size { litters[i].origin is :fostered })
    and match birth.source {
      :recorded(event) => litters[0].origin == :born(event)
      :inferred(_, _) => litters[0].origin is :unrecorded_birth
    }
}

// Returns the litter of a birth, and then any that she fostered after weaning it.
pub fn follow(stretch: Stretch, ranges: Ranges, edit found: List<Finding>) -> List<Litter> {
  claim are_of_birth(result, stretch.birth)
  claim every event in stretch.events {
    not event.changes_litter()
      or is_set_aside(event, found)
      or any each in result { each.events.has(event) }
  }

  claim keeps(found, old found)

  origin: Origin = if stretch.birth.record() is some(birth) {
    :born(birth)
  } else {
    :unrecorded_birth
  }

  var litters = List<Litter>(), litter = Litter { start: stretch.birth.day, origin }
  for event in stretch.events {
    if not event.changes_litter() { continue }
    if litter.accepts(event, stretch.events, ranges) {
      litter.events.push(event)
      if event.kind is :weaning { litter.end = :weaned(event.day) }
    } else if litter.is_followed_by_fostering(event, stretch.events, ranges) {
      fostered = Litter { start: event.day, origin: :fostered, events: [event] }
      litters.push(replace(edit litter, fostered))
    } else {
      found.push(set_aside(event, :no_litter, litter.events.filter(each => each.kind is :weaning)))
    }
  }

  if litter.end is :still_nursing {
    litter.end = end_unweaned(litter, stretch, ranges, edit found)
  }

  litters.push(litter)
  if litters[0].weaning_out_of_range(ranges) is some(finding) { found.push(finding) }
  litters
}
