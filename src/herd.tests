// Runs a made-up farm whose true story is known, and compares what is rebuilt from its records.
import random
import ./idle { Activity }
import ./mix_ups
import ./records { Kind }
import ./similar
import ./tables

const last_day = 600

type Barn {
  rng: random.Rng,
  records: List<Record> = [],
  links: List<(Text, Day, Day)> = [],  // each birth's sow, mating day and birth day
  days: Map<Activity, Int> = Map(),
}

fn Barn.roll(edit self, low: Int, high: Int) -> Int { low + @rng.below(high - low + 1) }

fn Barn.write(edit self, sow: Str, day: Day, kind: Kind, piglets: Int = 0) {
  @records.push(Record {
    sow,
    event: Event { line: @records.size + 1, day, kind, piglets: u16(piglets) },
  })
}

// Returns the day on which the spell ends.
fn Barn.spend(edit self, activity: Activity, from: Day, days: Int) -> Day {
  @days.get_or_insert(activity, 0) += days
  from + days
}

// Mates her until she's pregnant, and returns the day of that mating.
fn Barn.breed(edit self, sow: Str, first: Day) -> Day {
  var day = first
  loop {
    @write(sow, day, :mating)
    luck = @roll(1, 20)
    if luck <= 2 {
      day = @spend(:returned, day, @roll(18, 24))
    } else if luck == 3 {
      @write(sow, day + @roll(21, 35), :check_open)
      day = @spend(:checked_open, day, @roll(38, 45))
    } else {
      @write(sow, day + @roll(21, 35), :check_pregnant)
      if luck > 4 { return day }
      @write(sow, day + @roll(40, 60), :abortion)
      day = @spend(:lost, day, @roll(65, 80))
    }
  }
}

// Returns the day of the weaning.
fn Barn.nurse(edit self, sow: Str, born: Day) -> Day {
  var piglets = @roll(8, 16)
  @write(sow, born, :birth, piglets)
  for (kind, sign) in [(Kind.piglet_death, -1), (Kind.moved_out, -1), (Kind.moved_in, 1)] {
    if @roll(1, 3) > 1 { continue }
    count = @roll(1, 3)
    @write(sow, born + @roll(0, 3), kind, count)
    piglets += sign * count
  }

  weaned = @spend(:nursing, born, @roll(18, 35))
  @write(sow, weaned, :weaning, piglets)
  weaned
}

fn Barn.live(edit self, sow: Str) {
  var day = @roll(0, 150), waiting = Activity.after_entry
  @write(sow, day, :entry)
  while day < last_day {
    mated = @breed(sow, @spend(waiting, day, @roll(3, 10)))
    born = @spend(:pregnant, mated, @roll(110, 120))
    @links.push((sow, mated, born))
    day = @nurse(sow, born)
    waiting = :after_weaning
  }

  @write(sow, @spend(:before_removal, day, @roll(1, 9)), :removal)
}

// The tags are consecutive, so each is similar to many others.
fn barn_of(seed: u64, sows: Int) -> Barn {
  var barn = Barn { rng: random.new(seed) }
  for number in 0..sows { barn.live("{100 + number}") }
  barn
}

fn herd_of(all: [Record]) -> Herd { Herd(all, Ranges {}, 5000) }

test "complete records give back the true story, with nothing flagged" (seed: u64) {
  barn = barn_of(seed, 4)
  herd = herd_of(barn.records)
  var links = List<(Text, Day, Day)>(), spells = List<idle.Spell>()
  for sow in herd.sows {
    expect sow.history.findings.is_empty()
    [animal] = sow.history.animals else panic("no tag is used twice")
    spells += idle.spells(animal, herd.farm, none)
    for cycle in animal.cycles {
      birth = cycle.birth else panic("every cycle has a birth")
      links.push((sow.tag, birth.mating?.day else -1, birth.day))
    }
  }

  expect links == barn.links
  for activity in Activity.all {
    expect idle.days_of(spells, activity) == (barn.days.get(activity) else 0)
  }

  expect mix_ups.suggest(herd).is_empty()
}

test "complete records have nothing flagged on any day along the way" (seed: u64, today: u8) {
  herd = Herd(barn_of(seed, 4).records, Ranges {}, Int(today) * 3)
  expect herd.sows.all(sow => sow.history.findings.is_empty())
}

test "a birth or a weaning that's left out is noticed" (seed: u64, pick: u16) {
  var all = barn_of(seed, 1).records
  lines = all.filter(record => record.event.kind is :birth).map(record => record.event.line)
    + all.filter(record => record.event.kind is :weaning).map(record => record.event.line)
  dropped = all.remove(lines[pick % lines.size] - 1).event
  expect herd_of(all).sows[0].history.findings.any(finding => match finding.problem {
    :unrecorded(:birth, when) =>
      dropped.kind is :birth and when.earliest <= dropped.day <= when.latest
    :unrecorded(:weaning, when) =>
      dropped.kind is :weaning and when.earliest <= dropped.day <= when.latest
    :piglet_difference(_) => dropped.kind is :weaning
    else => false
  })
}

// Writes about one record in `odds` under a similar tag, and returns the true tag of each by line.
fn Barn.mix_up(edit self, odds: Int) -> Map<Int, Text> {
  tags = Set.of(@records.map(record => record.sow)).keys()
  var truth = Map<Int, Text>()
  for at in 0..@records.size {
    if @roll(1, odds) > 1 { continue }
    right = @records[at].sow
    truth[at + 1] = right
    @records[at].sow = @rng.choice(tags.filter(tag => similar.is_similar(tag, right)))
      else panic("the tags are consecutive")
  }

  truth
}

test "the order in which records were entered changes no report" (seed: u64) {
  var barn = barn_of(seed, 4)
  _ = barn.mix_up(5)
  in_order = herd_of(barn.records)
  barn.rng.shuffle(edit barn.records)
  for at, edit record in barn.records { record.event.line = at + 1 }
  late = herd_of(barn.records)
  expect tables.of_litters(late, none) == tables.of_litters(in_order, none)
  expect tables.of_idle_days(late, none) == tables.of_idle_days(in_order, none)
  expect tables.of_overdue(late) == tables.of_overdue(in_order)
  expect without_lines(late) == without_lines(in_order)
}

fn without_lines(herd: Herd) -> List<Text> {
  found = herd.sows.flat_map(sow => sow.history.findings.map(finding => "{sow.tag} {finding.day}"))
  suggested =
    mix_ups.suggest(herd).map(it => "{it.written} {it.suggested} {it.event.day} {it.event.kind}")
  found + suggested.sorted()
}

// Some can't be found: a stray check of a sow that is pregnant too looks like a second check, and
// nothing tells which of two entries in the same month is hers.
test "with one tag in a hundred wrong, most are found, and most suggestions are right" {
  var barn = barn_of(1, 400)
  truth = barn.mix_up(100)
  suggestions = mix_ups.suggest(herd_of(barn.records))
  right = suggestions.count(it => truth.get(it.event.line) == it.suggested)
  expect right * 100 >= truth.size * 75
  expect right * 100 >= suggestions.size * 85
}
