// Counts each of a sow's days in the herd as pregnant, as nursing, or as idle for one cause.
import ./cycles { Animal, Cycle, Farm }
import ./herd { Herd }
import ./litters { Litter }
import ./records { Day }
import ./services { Outcome }

pub table Activity | is_idle: Bool | words: Str {
  pregnant         | false         | "pregnant, or presumed so"
  nursing          | false         | "nursing"
  after_entry      | true          | "entry to first mating"
  after_weaning    | true          | "weaning to mating"
  returned         | true          | "returned to heat"
  checked_open     | true          | "checked not pregnant"
  lost             | true          | "aborted or lost the pregnancy"
  no_birth         | true          | "mated, but no birth"
  left_mated       | true          | "mated, but left before the birth"
  before_removal   | true          | "not mated, until she left"
  weaning_overdue  | true          | "weaning overdue"
}

// What she's doing from one mating until the next, or until she gives birth or leaves.
table after_mating(outcome: Outcome) -> Activity {
  :pending or :birth   => :pregnant
  :returned(_)         => :returned
  :checked_open(_)     => :checked_open
  :aborted(_) or :lost => :lost
  :no_birth            => :no_birth
  :sow_left            => :left_mated
}

// From this day on, she's doing this.
data Change { day: Day, activity: Activity }

fn add_litter(edit changes: List<Change>, litter: Litter, farm: Farm) {
  changes.push(Change { day: litter.start, activity: :nursing })
  for (from, until) in litter.empty_spans() {
    changes.push(Change { day: from, activity: :after_weaning })
    changes.push(Change { day: until, activity: :nursing })
  }

  changes.push(
    if litter.end_day() is some(day) {
      Change { day, activity: :after_weaning }
    } else {
      Change { day: litter.weaning_due(farm.ranges), activity: :weaning_overdue }
    }
  )
}

fn changes_of(animal: Animal, farm: Farm) -> List<Change> {
  var changes = List<Change>()
  for cycle in animal.cycles {
    for service in cycle.services {
      changes.push(Change { day: service.day, activity: after_mating(service.outcome) })
    }

    for litter in cycle.litters { add_litter(edit changes, litter, farm) }
  }

  changes
}

pub data Spell { activity: Activity, days: Int }

// Divides the days from `first` up to `end` among the changes. Where two overlap, as when she's
// mated while nursing, the days stay with the earlier one.
fn divide(changes: [Change], first: Day, end: Day) -> List<Spell> {
  claim result.sum(spell => spell.days) == max(end - first, 0)
  claim every spell in result { spell.days > 0 }

  var spells = List<Spell>(), day = first, activity = Activity.after_entry
  for change in changes {
    invariant first <= day <= max(first, end) and spells.sum(spell => spell.days) == day - first

    until = min(change.day, end)
    if until > day {
      spells.push(Spell { activity, days: until - day })
      day = until
    }

    activity = change.activity
  }

  if end > day { spells.push(Spell { activity, days: end - day }) }
  spells
}

fn first_record_day(cycle: Cycle) -> Day? {
  for service in cycle.services {
    if service.events.first() is some(event) { return event.day }
  }

  cycle.birth?.evidence().day
}

// Her days count from her entry, or else from the first record that's in a cycle.
pub fn first_day(animal: Animal) -> Day? {
  claim if animal.life.entry is some(entry) { result == entry.day }

  animal.life.entry?.day else first_record_day(try animal.cycles.first())
}

// Returns how she spent her days, from `from` until she left or until today. The last of those
// days isn't counted, so a sow that's weaned on Thursday and mated on Monday is idle for four.
pub fn spells(animal: Animal, farm: Farm, from: Day?) -> List<Spell> {
  claim every spell in result { spell.days > 0 }
  claim result.sum(spell => spell.days)
    == if first_day(animal) is some(day) {
      max((animal.life.left else farm.today) - max(day, from else day), 0)
    } else {
      0
    }

  entered = first_day(animal) else return []
  var changes = changes_of(animal, farm)
  if animal.life.left is not none {
    if edit changes.last() is some(last) {
      if last.activity is :after_weaning { last.activity = :before_removal }
    } else {
      changes.push(Change { day: entered, activity: :before_removal })
    }
  }

  divide(changes, max(entered, from else entered), animal.life.left else farm.today)
}

pub fn days_of(all: [Spell], activity: Activity) -> Int {
  all.sum(spell => if spell.activity == activity { spell.days } else { 0 })
}

pub fn idle_days(all: [Spell]) -> Int {
  // Every day that isn't pregnant or nursing is idle.
  claim result
    == all.sum(spell => if spell.activity is :pregnant | :nursing { 0 } else { spell.days })

  all.sum(spell => if spell.activity.is_idle { spell.days } else { 0 })
}

// Returns each cause that has any days, with the largest first.
pub fn by_cause(all: [Spell]) -> List<Spell> {
  Activity.all
    .filter(activity => activity.is_idle)
    .map(activity => Spell { activity, days: days_of(all, activity) })
    .filter(total => total.days > 0)
    .sorted_by(total => -total.days)
}

// How a whole herd spent its days.
pub type HerdDays {
  pub readonly spells: List<Spell>,
  sow_counts: List<Int>,  // in the order of the activities
}

pub fn HerdDays.sows_idle_for(self, cause: Activity) -> Int { @sow_counts[Int(cause)] }

// Adds up the days of every tag but the strays.
pub fn of_herd(herd: Herd, from: Day?) -> HerdDays {
  var days = HerdDays { spells: [], sow_counts: List.filled(Activity.all.size, 0) }
  for sow in herd.without_strays() {
    for animal in sow.history.animals {
      hers = spells(animal, herd.farm, from)
      for cause in by_cause(hers) { days.sow_counts[Int(cause.activity)] += 1 }
      days.spells += hers
    }
  }

  days
}
