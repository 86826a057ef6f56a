// Groups a cycle's matings and checks into services, and decides how each one ended. A service is
// all the matings of one heat.
import ./births { Birth }
import ./checks
import ./findings {
  Estimate, Finding, Misfit, estimate, is_set_aside, keeps, set_aside, unrecorded,
}
import ./ranges { Ranges }
import ./records { Day, Event, between }

pub type Outcome =
  | pending
  | birth
  | returned(days: Int)  // she was mated again
  | checked_open(Day)
  | aborted(Day)
  | lost      // she was checked pregnant, and then mated again
  | no_birth  // the longest pregnancy has passed
  | sow_left

pub data Service {
  day: Day,
  estimate: Estimate? = none,  // if no mating was recorded
  events: List<Event> = [],
  outcome: Outcome = :pending,
}

// The day of the first mating, unless that's an estimate.
fn Service.recorded_day(self) -> Day? {
  if @estimate is none { @day } else { none }
}

pub fn Service.last_mating_day(self) -> Day {
  @events.last_where(event => event.kind is :mating)?.day else @day
}

pub fn Service.is_checked_pregnant(self) -> Bool {
  @events.any(event => event.kind is :check_pregnant)
}

// What is known of the time up to a birth, or since the last one.
pub data Setting {
  free_from: Day?,  // when she stopped nursing her last litter, if she had one
  birth: Birth?,
  last_day: Day,  // today, or the day on which she left
  has_left: Bool,
}

type Walk {
  setting: Setting,
  ranges: Ranges,
  services: List<Service> = [],
  found: List<Finding> = [],
}

// The event is in a service, or is set aside.
pub spec fn is_placed(event: Event, services: [Service], found: [Finding]) -> Bool {
  is_set_aside(event, found) or any service in services { service.events.has(event) }
}

spec fn Walk.has(self, event: Event) -> Bool { is_placed(event, @services, @found) }

spec fn Walk.keeps(self, earlier: Walk) -> Bool {
  keeps(@found, earlier.found)
    and @services.size >= earlier.services.size
    and every i, service in earlier.services {
      every event in service.events { @services[i].events.has(event) }
    }
}

fn Walk.is_nursing(self, day: Day) -> Bool { @setting.free_from is some(free) and day < free }

fn Walk.is_carrying(self) -> Bool { @services.last() is some(last) and last.outcome is :birth }

fn Walk.current(self) -> edit Service { @services[@services.size - 1] }

fn Walk.reject(edit self, event: Event, misfit: Misfit) { @found.push(set_aside(event, misfit)) }

// A checked pregnancy that has run out of time ended in a birth or a loss.
fn unrecorded_end(service: Service, evidence: [Event], ranges: Ranges) -> Finding? {
  check = try service.events.last_where(event => event.kind is :check_pregnant)
  latest = service.last_mating_day() + ranges.pregnancy.max
  when = Estimate { day: latest, earliest: check.day, latest }
  unrecorded(:birth_or_loss, when, [check] + evidence)
}

// Adds a service, which shows that one that was still pending has failed.
fn Walk.begin(edit self, take service: Service, evidence: Event) {
  claim @keeps(old self) and @services.last() == old service

  if edit @services.last() is some(previous) and previous.outcome is :pending {
    if service.day - previous.last_mating_day() > @ranges.pregnancy.max {
      previous.outcome = :no_birth
      if unrecorded_end(previous, [evidence], @ranges) is some(finding) { @found.push(finding) }
    } else if previous.events.last_where(event => event.kind is :check_pregnant) is some(check) {
      when = Estimate { day: service.day, earliest: check.day, latest: service.day }
      @found.push(unrecorded(:pregnancy_loss, when, [check, evidence]))
      previous.outcome = :lost
    } else {
      previous.outcome = :returned(service.day - previous.day)
    }
  }

  @services.push(service)
}

fn Walk.is_same_heat(self, mating: Event) -> Bool {
  @services.last() is some(last)
    and last.estimate is none
    and last.events.all(event => event.kind is :mating)
    and mating.day - last.day <= @ranges.heat.max
}

fn Walk.add_mating(edit self, mating: Event) {
  claim @keeps(old self) and @has(mating)

  has_taken = @setting.birth?.pregnant_from() is some(taken) and taken.line == mating.line
  if @is_same_heat(mating) {
    @current().events.push(mating)
  } else if @is_carrying() {
    // A later mating that fits the birth too is reported as that, once the walk is over.
    if @fits_birth(mating) {
      @current().events.push(mating)
    } else {
      @reject(mating, :while_pregnant)
    }
  } else if @is_nursing(mating.day) and not @is_borne_out(mating) {
    @reject(mating, :while_nursing)
  } else {
    @begin(Service { day: mating.day, events: [mating] }, mating)
  }

  if has_taken { @current().outcome = :birth }
}

// Whether the birth shows that a mating which begins a service was real, though she was nursing.
fn Walk.is_borne_out(self, mating: Event) -> Bool {
  birth = @setting.birth else return false
  match birth.mating {
    // Earlier matings of its heat stay set aside, which README.md gives as a known limit.
    :linked(linked) => linked.line == mating.line

    // She's pregnant from the start of the heat, and a late birth's near miss is the end of it.
    :near_miss(near) => 0 <= near.day - mating.day <= @ranges.heat.max
    :unrecorded => false
  }
}

fn Walk.fits_birth(self, event: Event) -> Bool {
  @setting.birth is some(birth) and births.is_mating_for(event, birth.day, @ranges.pregnancy)
}

// Puts a check or an abortion in the service that it's about.
fn Walk.add_result(edit self, event: Event) {
  claim @keeps(old self) and @has(event)

  if @is_carrying() and event.is_loss() {
    @reject(event, :disproved_by_birth)
  } else if @services.last() is some(last) and is_about(last, event, @ranges) {
    if event.kind is not :abortion
        and checks.objection(event, last.recorded_day(), last.events, @ranges) is some(finding) {
      @found.push(finding)
    } else {
      @current().add_result(event)
    }
  } else if @is_nursing(event.day) {
    @reject(event, :while_nursing)
  } else if @unrecorded_mating(event) is some(when) {
    @begin(Service { day: when.day, estimate: when }, event)
    @current().add_result(event)
    @found.push(unrecorded(:mating, when, [event]))
  } else {
    @reject(event, :no_time_for_mating)
  }
}

// Whether a check or an abortion belongs to her latest service, and not to a later mating that
// nobody recorded. A service that was checked open takes a pregnant check only if that overrules
// the check that failed it. An abortion that's sooner after another than a check could be is the
// same loss.
fn is_about(service: Service, event: Event, ranges: Ranges) -> Bool {
  if event.kind is :check_open or service.outcome is :birth { return true }
  if event.day - service.last_mating_day() > ranges.pregnancy.max { return false }
  is_abortion = event.kind is :abortion
  match service.outcome {
    :pending => true
    :checked_open(day) => is_abortion or checks.overrules(event, day, ranges)
    :aborted(day) => is_abortion and event.day - day < ranges.pregnancy_check.min
    else => false
  }
}

fn Service.add_result(edit self, event: Event) {
  @events.push(event)
  @outcome = match (event.kind, @outcome) {
    (:check_open, :pending) => :checked_open(event.day)
    (:abortion, :pending | :checked_open(_)) => :aborted(event.day)
    (:check_pregnant, :checked_open(_)) => :pending
    else => @outcome
  }
}

// Estimates the mating behind a check or an abortion that has none.
fn Walk.unrecorded_mating(self, event: Event) -> Estimate? {
  var earliest = event.day - @ranges.pregnancy.max
  var likely = event.day - @ranges.pregnancy_check.typical()
  if @setting.free_from is some(free) {
    earliest = max(earliest, free)
    likely = max(likely, free + @ranges.weaning_to_mating.min)
  }

  if @services.last() is some(previous) {
    standing = previous.events.last_where(each => {
      not (each.kind is :check_open and checks.overrules(event, each.day, @ranges))
    })

    if standing is some(last) { earliest = max(earliest, last.day) }
  }

  latest = if event.kind is :abortion {
    event.day
  } else {
    checks.latest_mating_day(event, @ranges)
  }

  estimate(likely, earliest, latest)
}

// Estimates the mating behind a birth that has none. It's after her weaning and her losses, as far
// as the pregnancy range allows.
fn conception(birth: Birth, events: [Event], free_from: Day?, ranges: Ranges) -> Estimate {
  latest = birth.day - ranges.pregnancy.min
  var earliest = birth.day - ranges.pregnancy.max
  if free_from is some(free) and free <= latest { earliest = max(earliest, free) }
  last_loss = events.last_where(event => {
    event.day < latest and checks.delays_estimated_mating(event, events, ranges)
  })

  if last_loss is some(loss) { earliest = max(earliest, loss.day + 1) }

  estimate(birth.day - ranges.pregnancy.typical(), earliest, latest)
    else panic("earliest never passes latest")
}

fn Walk.begin_unrecorded(edit self, birth: Birth, when: Estimate) {
  claim @keeps(old self)

  @begin(Service { day: when.day, estimate: when, outcome: :birth }, birth.evidence())
  @found.push(unrecorded(:mating, when, [birth.evidence()]))
}

// Returns a mating that's too far out to be a near miss, but may have a wrong date. It's the one
// closest to a typical pregnancy, if that's within a heat cycle, and so wasn't just another heat.
fn possibly_misdated(birth: Birth, events: [Event], ranges: Ranges) -> Event? {
  typical_day = birth.day - ranges.pregnancy.typical()
  closest = try events
    .filter(event => event.kind is :mating)
    .min_by(event => (event.day - typical_day).abs())
  if (closest.day - typical_day).abs() < ranges.return_to_heat.min { closest } else { none }
}

// Shows the manager a mating that's outside the range of a birth that has none linked. A near miss
// is measured from the ends of the range, since it's taken for a real pregnancy that was short or
// long. Any other is measured from the typical day, since that's where a mating is missing.
fn outside_range(birth: Birth, events: [Event], ranges: Ranges) -> Finding? {
  shown = match birth.mating {
    :linked(_) => return none
    :near_miss(mating) => mating
    :unrecorded => try possibly_misdated(birth, events, ranges)
  }

  problem: findings.Problem = :no_mating_in_range(birth.day - shown.day)
  Finding { day: birth.day, problem, lines: [birth.evidence().line, shown.line] }
}

// Reports each mating that fits the birth, but is from another heat than the linked one.
fn Walk.report_rivals(edit self) {
  claim @keeps(old self)

  birth = @setting.birth else return
  :linked(linked) = birth.mating else return
  heat_start = @current().day
  for service in @services {
    for event in service.events {
      if @fits_birth(event) and not (heat_start <= event.day <= heat_start + @ranges.heat.max) {
        lines: List<Int> = [event.line, linked.line]
        @found.push(Finding { day: birth.day, problem: :two_matings_fit(event), lines })
      }
    }
  }
}

fn Walk.settle_last(edit self) {
  edit last = @services.last() else return
  if last.outcome is not :pending { return }
  if @setting.last_day - last.last_mating_day() > @ranges.pregnancy.max {
    last.outcome = :no_birth

    // While she's in the herd, the overdue list has her.
    if @setting.has_left and unrecorded_end(last, [], @ranges) is some(finding) {
      @found.push(finding)
    }
  } else if @setting.has_left {
    last.outcome = :sow_left
  }
}

fn Walk.add_all(edit self, events: [Event]) {
  claim @keeps(old self)
  claim every event in events { not event.is_breeding() or @has(event) }

  for event in events {
    if event.kind is :mating {
      @add_mating(event)
    } else if event.is_breeding() {
      @add_result(event)
    }
  }
}

// Puts each mating, check and abortion in a service, or sets it aside.
fn walk_through(events: [Event], setting: Setting, ranges: Ranges) -> Walk {
  claim every event in events { not event.is_breeding() or result.has(event) }

  var walk = Walk { setting, ranges }, rest = events
  if setting.birth is some(birth) and birth.mating is :unrecorded {
    when = conception(birth, events, setting.free_from, ranges)
    at = events.partition_point(event => event.day < when.day)
    walk.add_all(events[..at])
    walk.begin_unrecorded(birth, when)
    rest = events[at..]
  }

  walk.add_all(rest)
  walk
}

// `events` are those from her last birth to the day before her next, in order.
pub fn find(
  events: [Event],
  setting: Setting,
  ranges: Ranges,
  edit found: List<Finding>,
) -> List<Service> {
  claim every event in events { not event.is_breeding() or is_placed(event, result, found) }
  claim keeps(found, old found)

  var walk = walk_through(events, setting, ranges)
  if setting.birth is some(birth) and outside_range(birth, events, ranges) is some(finding) {
    walk.found.push(finding)
  }

  walk.report_rivals()
  walk.settle_last()
  found += walk.found
  walk.services
}

// Returns the events that `find` would set aside.
pub fn misfits(events: [Event], setting: Setting, ranges: Ranges) -> List<Event> {
  findings.set_aside_events(walk_through(events, setting, ranges).found)
}
