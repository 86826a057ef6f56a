// Works out what each sow is waiting for, and whether it's late.
import ./cycles { Animal, Farm }
import ./herd { Herd, Sow }
import ./litters { Litter }
import ./ranges { Ranges }
import ./records { Day, Event, Kind }
import ./services { Service }

pub table Task      | words: Str        | since: Str {
  check             | "pregnancy check" | "mated"
  birth             | "birth"           | "mated"
  weaning           | "weaning"         | "litter began"
  first_mating      | "mating"          | "entered"
  mating            | "mating"          | "litter ended"
  mating_after_loss | "mating"          | "found not pregnant"
}

// `due` is the last day that the farm's ranges allow. `since` is an estimate if nobody recorded
// what it dates.
pub data Step { task: Task, since: Day, due: Day, is_estimate: Bool = false }

fn after_litter(litter: Litter, ranges: Ranges) -> Step {
  if litter.end_day() is some(ended) {
    is_estimate = litter.end is :unrecorded_weaning(_)
    Step { task: :mating, since: ended, due: ended + ranges.weaning_to_mating.max, is_estimate }
  } else {
    is_estimate = litter.origin is :unrecorded_birth
    Step { task: :weaning, since: litter.start, due: litter.weaning_due(ranges), is_estimate }
  }
}

fn after_service(service: Service, ranges: Ranges) -> Step {
  mated = service.last_mating_day()
  is_estimate = service.estimate is not none
  if service.outcome is :checked_open(day) | :aborted(day) {
    Step { task: :mating_after_loss, since: day, due: day + ranges.return_to_heat.max }
  } else if service.outcome is :pending and not service.is_checked_pregnant() {
    Step { task: :check, since: mated, due: mated + ranges.pregnancy_check.max, is_estimate }
  } else {
    Step { task: :birth, since: mated, due: mated + ranges.pregnancy.max, is_estimate }
  }
}

// This is none if she has left, or if all her records were set aside.
fn next_step(animal: Animal, ranges: Ranges) -> Step? {
  if animal.life.left is not none { return none }
  cycle = animal.cycles.last() else {
    entered = try animal.life.entry?.day
    return Step { task: :first_mating, since: entered, due: entered + ranges.entry_to_mating.max }
  }

  if cycle.litters.last() is some(litter) { return after_litter(litter, ranges) }
  after_service(cycle.services.last() else panic("a cycle has a litter or a service"), ranges)
}

// She's listed for this task from the day after `due`, and until then for nothing.
spec fn falls_due(listed: Step?, task: Task, due: Int, today: Day) -> Bool {
  if today <= due {
    listed is none
  } else {
    listed is some(step) and step.task == task and step.due == due
  }
}

spec fn last_day_of(events: [Event], kind: Kind) -> Day? {
  events[try events.find_last_where(event => event.kind == kind)].day
}

spec fn is_right_after_litter(listed: Step?, litter: Litter, farm: Farm) -> Bool {
  rest = farm.ranges.weaning_to_mating.max
  match litter.end {
    :still_nursing => {
      youngest = last_day_of(litter.events, :moved_in) else litter.start
      falls_due(listed, :weaning, youngest + farm.ranges.nursing.max, farm.today)
    }
    :weaned(day) | :emptied(day) | :sow_left(day) =>
      falls_due(listed, :mating, day + rest, farm.today)
    :unrecorded_weaning(when) => falls_due(listed, :mating, when.day + rest, farm.today)
  }
}

spec fn is_right_after_service(listed: Step?, service: Service, farm: Farm) -> Bool {
  mated = last_day_of(service.events, :mating) else service.day
  is_unchecked = every event in service.events { event.kind is not :check_pregnant }
  match service.outcome {
    :checked_open(day) | :aborted(day) =>
      falls_due(listed, :mating_after_loss, day + farm.ranges.return_to_heat.max, farm.today)
    :pending if is_unchecked =>
      falls_due(listed, :check, mated + farm.ranges.pregnancy_check.max, farm.today)
    else => falls_due(listed, :birth, mated + farm.ranges.pregnancy.max, farm.today)
  }
}

// Returns her next step, if it's late.
pub fn find(animal: Animal, farm: Farm) -> Step? {
  // Nobody is sent to a sow that has left, or before her time is up.
  claim if result is some(step) { animal.life.left is none and step.due < farm.today }

  // A sow in the herd that has no cycle yet is due for her first mating.
  claim if animal.life.left is none
      and animal.cycles.is_empty()
      and animal.life.entry is some(entry) {
    falls_due(result, :first_mating, entry.day + farm.ranges.entry_to_mating.max, farm.today)
  }

  // With no entry either, nothing is known of her.
  claim if animal.cycles.is_empty() and animal.life.entry is none { result is none }

  // Once she has a cycle, her latest litter or mating decides.
  claim if animal.life.left is none and animal.cycles.last() is some(cycle) {
    if cycle.litters.last() is some(litter) {
      is_right_after_litter(result, litter, farm)
    } else {
      cycle.services.last() is some(service) and is_right_after_service(result, service, farm)
    }
  }

  step = try next_step(animal, farm.ranges)
  if step.due < farm.today { step } else { none }
}

pub data Late { tag: Text, step: Step }

spec fn lists_if_late(listed: [Late], sow: Sow, farm: Farm) -> Bool {
  every animal in sow.history.animals {
    if find(animal, farm) is some(step) { listed.has(Late { tag: sow.tag, step }) }
  }
}

spec fn is_rightly_listed(late: Late, herd: Herd) -> Bool {
  any sow in herd.sows {
    sow.tag == late.tag
      and not sow.is_stray(herd.farm)
      and any animal in sow.history.animals { find(animal, herd.farm) == late.step }
  }
}

// Returns the late steps of every tag but the strays, with the longest overdue first.
pub fn of_herd(herd: Herd) -> List<Late> {
  // A sow that has entered the herd, or has more than one record, is never left off.
  claim every sow in herd.sows {
    every animal in sow.history.animals {
      if (animal.life.entry is not none or sow.events.size > 1)
          and find(animal, herd.farm) is some(step) {
        result.has(Late { tag: sow.tag, step })
      }
    }
  }

  // Nobody is left off without a word: if a late sow isn't listed, her tag is flagged.
  claim every sow in herd.sows {
    every animal in sow.history.animals {
      if find(animal, herd.farm) is some(step) {
        result.has(Late { tag: sow.tag, step })
          or any finding in sow.history.findings { finding.problem is :stray(_) }
      }
    }
  }

  // Every late sow that isn't a stray is listed.
  claim every sow in herd.sows {
    if not sow.is_stray(herd.farm) { lists_if_late(result, sow, herd.farm) }
  }

  // Nobody else is, so no stray is listed.
  claim every late in result { is_rightly_listed(late, herd) }

  var all = List<Late>()
  counted = herd.without_strays()
  for at, sow in counted {
    invariant every done in counted[..at] { lists_if_late(all, done, herd.farm) }

    prove herd.sows.has(sow) and not sow.is_stray(herd.farm)
    for animal in sow.history.animals {
      step = find(animal, herd.farm) else continue
      prove is_rightly_listed(Late { tag: sow.tag, step }, herd)
      all.push(Late { tag: sow.tag, step })
    }
  }

  all.sort_by(late => late.step.due)
  all
}
