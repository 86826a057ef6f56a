// Prints each sow's cycles, event by event.
import ./births { Birth }
import ./cycles { Animal, Cycle, Farm }
import ./decisions { Match }
import ./herd { Sow }
import ./idle
import ./litters { Litter }
import ./records { Day, Event, date_text }
import ./services { Service }
import ./wording

fn recorded(event: Event, remark: Str = "") -> Text {
  "     {date_text(event.day)}  {wording.event(event)}{remark} (line {event.line})\n"
}

fn estimated(day: Day, what: Str) -> Text { "    ~{date_text(day)}  {what}, not recorded\n" }

fn conclusion(words: Str) -> Text { "                 = {words}\n" }

fn outcome(service: Service, farm: Farm) -> Text? {
  match service.outcome {
    :birth => none
    :pending => {
      state = if service.is_checked_pregnant() { "pregnant" } else { "not checked yet" }
      "{state}, {wording.days(farm.today - service.day)} after mating"
    }
    :returned(days) => {
      is_regular = farm.ranges.return_to_heat.allows(days)
      remark = if is_regular { "" } else { ", outside {farm.ranges.return_to_heat.describe()}" }
      "failed: returned to heat after {wording.days(days)}{remark}"
    }
    :checked_open(_) => "failed: not pregnant"
    :aborted(_) => "failed: aborted"
    :lost => "failed: the pregnancy was lost"
    :no_birth => "failed: no birth within {wording.days(farm.ranges.pregnancy.max)}"
    :sow_left => "she left before giving birth"
  }
}

fn add_service(edit text: Text, service: Service, farm: Farm) {
  if service.estimate is not none { text.add(estimated(service.day, "mated")) }
  for event in service.events { text.add(recorded(event)) }
  if outcome(service, farm) is some(words) { text.add(conclusion(words)) }
}

fn add_birth(edit text: Text, birth: Birth) {
  link = birth.linked_mating().map(mating => {
    ", {wording.days(birth.day - mating.day)} after the mating of {date_text(mating.day)}"
  }) else ", linked to no mating"

  text.add(match birth.source {
    :recorded(event) => recorded(event, link)
    :inferred(_, _) => estimated(birth.day, "gave birth{link}")
  })
}

fn piglet_sum(litter: Litter) -> Text {
  gone = "{litter.weaned()} weaned, {litter.moved()} moved, {litter.dead()} dead"
  (some(born), some(balance)) = (litter.born_alive(), litter.balance())
    else return "can't be balanced without the number born: {litter.received()} received; {gone}"
  origin = if litter.origin is :fostered { "as a nurse sow," } else { "{born} born," }
  "{origin} {litter.received()} received; {gone}, {balance.nursing} nursing"
}

fn add_litter(edit text: Text, litter: Litter) {
  for event in litter.events { text.add(recorded(event)) }
  if litter.end is :unrecorded_weaning(when) { text.add(estimated(when.day, "weaned")) }
  difference = litter.difference().map(it => "; {wording.difference(it)}") else ""
  text.add(conclusion("{piglet_sum(litter)}{difference}"))
}

fn add_animal(edit text: Text, animal: Animal, farm: Farm) {
  if animal.life.entry is some(entry) { text.add(recorded(entry)) }
  for at, cycle in animal.cycles {
    text.add("  Cycle {at + 1}\n")
    for service in cycle.services { add_service(edit text, service, farm) }
    if cycle.birth is some(birth) { add_birth(edit text, birth) }
    for litter in cycle.litters { add_litter(edit text, litter) }
  }

  if animal.life.removal is some(removal) {
    text.add(recorded(removal))
  } else if animal.life.left is some(day) {
    text.add(estimated(day, "left the herd"))
  }

  spells = idle.spells(animal, farm, none)
  causes = idle.by_cause(spells).map(cause => "{cause.days} {cause.activity.words}")
  if not causes.is_empty() {
    text.add("  Idle for {wording.days(idle.idle_days(spells))}: {causes.join("; ")}\n")
  }
}

pub fn of_sow(sow: Sow, farm: Farm, decided: [Match] = []) -> Text {
  var text = ""
  animals = sow.history.animals
  for at, animal in animals {
    which = if animals.size == 1 {
      ""
    } else {
      " (animal {at + 1} of {animals.size} with this tag)"
    }

    text.add("Sow {sow.tag}{which}\n")
    add_animal(edit text, animal, farm)
  }

  if not sow.history.findings.is_empty() { text.add("  Problems\n") }
  for finding in sow.history.findings {
    date = wording.finding_date(finding, sow)
    text.add("{date.pad_start(15)}  {wording.finding(finding, farm.ranges)}\n")
  }

  if not decided.is_empty() { text.add("  Decisions\n") }
  for each in decided {
    date = date_text(each.decision.record.event.day)
    text.add("{date.pad_start(15)}  {wording.decision(each)}\n")
  }

  text
}
