// Assembles one tag's events into breeding cycles.
import ./births { Birth }
import ./findings { Finding, Interval, is_set_aside, keeps, set_aside }
import ./litters { Litter, Stretch }
import ./lives { Life }
import ./ranges { Ranges }
import ./records { Day, Event }
import ./services { Service, Setting }

// `first_day` is the date of the herd's earliest record, and `today` that of the report.
pub data Farm { ranges: Ranges, first_day: Day, today: Day }

// A cycle runs from her entry or her last weaning, through her matings and a birth, to the next
// weaning. Only her last can be without a birth.
pub data Cycle { services: List<Service>, birth: Birth?, litters: List<Litter> }

pub data Animal { life: Life, cycles: List<Cycle> }

// All that's known of one tag. It has several animals only if the tag was used again. The findings
// are in order of their days.
pub data History { animals: List<Animal>, findings: List<Finding> }

pub fn History.has(self, finding: Finding) -> Bool {
  later = @findings[@findings.partition_point(each => each.day < finding.day)..]
  later[..later.partition_point(each => each.day == finding.day)].has(finding)
}

spec fn is_between(event: Event, earlier: Birth?, later: Birth?) -> Bool {
  (if earlier is some(birth) { birth.day <= event.day } else { true })
    and if later is some(birth) { event.day < birth.day } else { true }
}

// Returns the events from the day of one birth to the day before the next.
fn between_births(events: [Event], earlier: Birth?, later: Birth?) -> [Event] {
  claim if records.is_in_order(events) {
    every event in events {
      if is_between(event, earlier, later) { result.has(event) }
    }
  }

  first = earlier?.day else Int.min_value()
  last = if later is some(birth) { birth.day - 1 } else { Int.max_value() }
  records.between(events, first, last)
}

fn early_mating(
  first: Service,
  since: Day?,
  interval: Interval,
  allowed: ranges.Range,
) -> Finding? {
  days = first.day - (try since)
  if first.estimate is not none or days >= allowed.min { return none }
  matings = first.events.filter(event => event.kind is :mating)
  Finding {
    day: first.day,
    problem: :out_of_range(interval, days, allowed),
    lines: findings.lines_of(matings),
  }
}

// Flags a first mating that's sooner than the farm allows. A late one shows as idle days.
fn check_first_mating(first: Service, previous: Cycle?, life: Life, ranges: Ranges) -> Finding? {
  if previous is some(cycle) {
    :weaned(day) = (try cycle.litters.last()).end else return none
    return early_mating(first, day, :weaning_to_mating, ranges.weaning_to_mating)
  }

  entered = try life.entry?.day
  if first.day < entered { return none }  // She arrived pregnant.
  early_mating(first, entered, :entry_to_mating, ranges.entry_to_mating)
}

// `litter` is the last that she nursed before `birth`.
fn setting_after(litter: Litter?, birth: Birth?, life: Life, farm: Farm) -> Setting {
  free_from = litter.map(it => it.end_day() else (farm.today + 1))
  Setting { free_from, birth, last_day: life.left else farm.today, has_left: life.left is not none }
}

// Returns the services that follow the cycle `previous`, and lead up to `birth`.
fn services_after(
  previous: Cycle?,
  birth: Birth?,
  life: Life,
  farm: Farm,
  edit found: List<Finding>,
) -> List<Service> {
  proved require records.is_in_order(life.events)
  claim every event in life.events {
    if event.is_breeding() and is_between(event, previous?.birth, birth) {
      services.is_placed(event, result, found)
    }
  }

  claim keeps(found, old found)

  setting = setting_after(previous?.litters.last(), birth, life, farm)
  events = between_births(life.events, previous?.birth, birth)
  served = services.find(events, setting, farm.ranges, edit found)
  if served.first() is some(first)
      and check_first_mating(first, previous, life, farm.ranges) is some(finding) {
    found.push(finding)
  }

  served
}

// Returns the stretch's events, less the matings and checks that are set aside if `last` is its
// last litter.
fn without_misfits(stretch: Stretch, last: Litter?, life: Life, farm: Farm) -> List<Event> {
  claim every event in stretch.events { event.is_breeding() or result.has(event) }

  setting = setting_after(last, stretch.next_birth, life, farm)
  misfits = Set.of(findings.lines_of(services.misfits(stretch.events, setting, farm.ranges)))
  stretch.events.filter(event => not (event.is_breeding() and misfits.has(event.line)))
}

// A mating or a check that's set aside mustn't cost her a weaning. But which are set aside depends
// on when her litter ended. So if a weaning is lost, this finds them, and tries again without them.
// Her litter may then end later, which sets more aside. It only tries again with fewer events, so
// this ends.
fn follow_litters(
  stretch: Stretch,
  life: Life,
  farm: Farm,
  edit found: List<Finding>,
) -> List<Litter> {
  claim litters.are_of_birth(result, stretch.birth)
  claim every event in stretch.events {
    not event.changes_litter()
      or is_set_aside(event, found)
      or any litter in result { litter.events.has(event) }
  }

  claim keeps(found, old found)
  decreases stretch.events.size

  var of_litters = List<Finding>()
  nursed = litters.follow(stretch, farm.ranges, edit of_litters)
  if findings.set_aside_events(of_litters).any(event => event.kind is :weaning) {
    events = without_misfits(stretch, nursed.last(), life, farm)
    if events.size < stretch.events.size {
      return follow_litters(Stretch { ..stretch, events }, life, farm, edit found)
    }
  }

  found += of_litters
  nursed
}

spec fn has_its_litters(cycle: Cycle) -> Bool {
  if cycle.birth is some(birth) {
    litters.are_of_birth(cycle.litters, birth)
  } else {
    cycle.litters.is_empty()
  }
}

spec fn is_in_cycle(event: Event, cycle: Cycle) -> Bool {
  (cycle.birth is some(birth) and birth.source == :recorded(event))
    or (any service in cycle.services { service.events.has(event) })
    or any litter in cycle.litters { litter.events.has(event) }
}

spec fn is_placed(event: Event, cycles: [Cycle], found: [Finding]) -> Bool {
  is_set_aside(event, found) or any cycle in cycles { is_in_cycle(event, cycle) }
}

fn cycles_of(life: Life, farm: Farm, edit found: List<Finding>) -> List<Cycle> {
  proved require lives.is_well_formed(life)
  claim births.are_hers(births_in(result), life.events, farm.ranges.pregnancy)
  claim every cycle in result { has_its_litters(cycle) }
  claim every event in life.events { is_placed(event, result, found) }
  claim keeps(found, old found)

  all_births = births.find(life.events, life.left, farm.ranges, edit found)
  for event in between_births(life.events, none, all_births.first()) {
    if event.changes_litter() { found.push(set_aside(event, :no_litter)) }
  }

  var cycles = List<Cycle>()
  for at, birth in all_births {
    invariant births_in(cycles) == all_births[..at]
    invariant cycles.size == at and every i in 0..at { cycles[i].birth == all_births[i] }
    invariant every event in life.events {
      if event.is_breeding() and at > 0 and event.day < all_births[at - 1].day {
        is_placed(event, cycles, found)
      }
    }

    invariant every event in life.events {
      if event.changes_litter() and (at == all_births.size or event.day < all_births[at].day) {
        is_placed(event, cycles, found)
      }
    }

    if birth.source is :inferred(when, evidence) {
      found.push(findings.unrecorded(:birth, when, [evidence]))
    }

    served = services_after(cycles.last(), birth, life, farm, edit found)
    next_birth = all_births.get(at + 1)
    events = between_births(life.events, birth, next_birth)
    stretch = Stretch { birth, events, next_birth, left: life.left }
    cycles.push(Cycle {
      services: served,
      birth,
      litters: follow_litters(stretch, life, farm, edit found),
    })
  }

  served = services_after(cycles.last(), none, life, farm, edit found)
  if not served.is_empty() {
    cycles.push(Cycle { services: served, birth: none, litters: [] })
  }

  cycles
}

// Nobody is to blame for an event that may have come before the records began.
fn predates_records(finding: Finding, farm: Farm) -> Bool {
  finding.problem is :unrecorded(:mating | :birth, when) and when.earliest < farm.first_day
}

// A stray is a tag with a single record, which is taken for a slip of the pen. A gilt's entry
// doesn't make one. Nor does any record while the records are young, since every tag then has just
// one, and a sow that left in those days never gets another.
pub fn stray_finding(events: [Event], farm: Farm) -> Finding? {
  [event] = events else return none
  last_day = if event.kind is :removal { event.day } else { farm.today }
  if event.kind is :entry or last_day - farm.first_day <= farm.ranges.pregnancy.max { return none }
  Finding { day: event.day, problem: :stray(event), lines: [event.line] }
}

fn differences(animals: [Animal]) -> List<Finding> {
  claim every animal in animals {
    every cycle in animal.cycles {
      every litter in cycle.litters { is_balanced_or_flagged(litter, result) }
    }
  }

  animals.flat_map(
    animal => animal.cycles.flat_map(
      cycle => cycle.litters.filter_map(litter => litter.difference_finding())
    )
  )
}

spec fn births_in(cycles: [Cycle]) -> [Birth] { cycles.filter_map(cycle => cycle.birth) }

spec fn is_balanced_or_flagged(litter: Litter, found: [Finding]) -> Bool {
  litters.unaccounted(litter) == 0 or any finding in found { litters.flags(finding, litter) }
}

// The tag's events are divided among its animals, each has her births, rightly linked, and every
// litter adds up or is flagged.
pub spec fn is_sound(history: History, events: [Event], ranges: Ranges) -> Bool {
  lives.are_split(history.animals.map(animal => animal.life), events)
    and every animal in history.animals {
      births.are_hers(births_in(animal.cycles), animal.life.events, ranges.pregnancy)
        and every cycle in animal.cycles {
          has_its_litters(cycle)
            and every litter in cycle.litters { is_balanced_or_flagged(litter, history.findings) }
        }
    }
}

spec fn is_mated_earlier(one: Birth, other: Birth) -> Bool {
  if one.mating is :linked(first) and other.mating is :linked(second) {
    first.day < second.day
  } else {
    true
  }
}

// Each birth under the tag has a later mating than all those before it, so no two share one.
pub spec fn shares_no_mating(history: History) -> Bool {
  every at, animal in history.animals {
    every j, birth in births_in(animal.cycles) {
      (every i in 0..j { is_mated_earlier(births_in(animal.cycles)[i], birth) })
        and every before in 0..at {
          every other in births_in(history.animals[before].cycles) {
            is_mated_earlier(other, birth)
          }
        }
    }
  }
}

// Each event is an animal's entry or removal, or is in one of her cycles, or is reported as set
// aside.
pub spec fn drops_nothing(history: History, events: [Event]) -> Bool {
  every event in events {
    is_set_aside(event, history.findings)
      or any animal in history.animals { is_hers(event, animal) }
  }
}

spec fn is_hers(event: Event, animal: Animal) -> Bool {
  animal.life.entry == event
    or animal.life.removal == event
    or any cycle in animal.cycles { is_in_cycle(event, cycle) }
}

pub spec fn flags_stray(history: History, events: [Event], farm: Farm) -> Bool {
  if stray_finding(events, farm) is some(finding) { history.findings.has(finding) } else { true }
}

// `events` are one tag's, and none is after `farm.today`.
pub fn assemble(events: [Event], farm: Farm) -> History {
  proved require records.is_in_order(events)
  claim is_sound(result, events, farm.ranges)
  claim shares_no_mating(result)
  claim drops_nothing(result, events)
  claim flags_stray(result, events, farm)

  var found = List<Finding>(), animals = List<Animal>()
  all_lives = lives.split(events, farm.ranges, edit found)
  spec found_before = found
  for at, life in all_lives {
    invariant keeps(found, found_before)
    invariant every animal in animals {
      every cycle in animal.cycles { has_its_litters(cycle) }
    }

    invariant every animal in animals {
      every event in animal.life.events { is_placed(event, animal.cycles, found) }
    }

    invariant animals.map(animal => animal.life) == all_lives[..at]
    invariant every animal in animals {
      births.are_hers(births_in(animal.cycles), animal.life.events, farm.ranges.pregnancy)
    }

    animals.push(Animal { life, cycles: cycles_of(life, farm, edit found) })
  }

  prove every i, life in all_lives { animals[i].life == life }
  prove every event in events {
    is_set_aside(event, found) or any animal in animals { lives.has(animal.life, event) }
  }

  prove every event in events {
    is_set_aside(event, found) or any animal in animals { is_hers(event, animal) }
  }

  spec unfiltered = found
  found.retain(finding => not predates_records(finding, farm))
  if stray_finding(events, farm) is some(finding) { found.push(finding) }
  found += differences(animals)
  found.sort_by_int(finding => finding.day)
  prove every event in events {
    if is_set_aside(event, unfiltered) { is_set_aside(event, found) }
  }

  History { animals, findings: found }
}
