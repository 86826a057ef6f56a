// Works out what each sow is waiting for, and whether it's late.
import ./cycles { Animal, Farm }
import ./litters { Litter }
import ./ranges { Ranges }
import ./records { Day }
import ./services { Service }

pub table Task      | words: Str        | since: Str {
  check             | "pregnancy check" | "mated"
  birth             | "birth"           | "mated"
  weaning           | "weaning"         | "litter began"
  first_mating      | "mating"          | "entered"
  mating            | "mating"          | "litter ended"
  mating_after_loss | "mating"          | "found not pregnant"
}

// `due` is the last day that the farm's ranges allow.
pub data Step { task: Task, since: Day, due: Day }

fn after_litter(litter: Litter, ranges: Ranges) -> Step {
  ended = litter.end_day()
    else return Step { task: :weaning, since: litter.start, due: litter.weaning_due(ranges) }
  Step { task: :mating, since: ended, due: ended + ranges.weaning_to_mating.max }
}

fn after_service(service: Service, ranges: Ranges) -> Step {
  mated = service.last_mating_day()
  if service.outcome is :checked_open(day) | :aborted(day) {
    Step { task: :mating_after_loss, since: day, due: day + ranges.return_to_heat.max }
  } else if service.outcome is :pending and not service.is_checked_pregnant() {
    Step { task: :check, since: mated, due: mated + ranges.pregnancy_check.max }
  } else {
    Step { task: :birth, since: mated, due: mated + ranges.pregnancy.max }
  }
}

// This is none if she has left, or if all her records were set aside.
fn next_step(animal: Animal, ranges: Ranges) -> Step? {
  if animal.life.left is not none { return none }
  cycle = animal.cycles.last() else {
    entered = try animal.life.entry?.day
    return Step { task: :first_mating, since: entered, due: entered + ranges.entry_to_mating.max }
  }

  if cycle.litters.last() is some(litter) { return after_litter(litter, ranges) }
  after_service(cycle.services.last() else panic("a cycle has a litter or a service"), ranges)
}

// Returns her next step, if it's late.
pub fn find(animal: Animal, farm: Farm) -> Step? {
  // Nobody is sent to a sow that has left, or before her time is up.
  claim if result is some(step) { animal.life.left is none and step.due < farm.today }

  // A sow in the herd whose latest mating is undecided and unchecked is listed for a check exactly
  // when the farm's last day for one has passed.
  claim if animal.life.left is none
      and animal.cycles.last() is some(cycle)
      and cycle.litters.is_empty()
      and cycle.services.last() is some(service)
      and service.outcome is :pending
      and (every event in service.events { event.kind is not :check_pregnant }) {
    (result is some(step) and step.task is :check)
      == (farm.today - service.last_mating_day() > farm.ranges.pregnancy_check.max)
  }

  step = try next_step(animal, farm.ranges)
  if step.due < farm.today { step } else { none }
}
