import server/scenarios { run_command, write_file }
import ./helpers { AnyRanges, DrawnEvent, LitterChange, brief, events, events_of, farm_on }
import ./main { printed_lines, with_tool }
import ./ranges { Range }
import ./records { Kind }

test "two cycles, the first with a failed mating" {
  history = assemble(
    events("0 entry; 20 mating; 41 mating; 156 birth 11; 180 weaning 11; 185 mating"),
    farm_on(200),
  )
  cycles = history.animals[0].cycles
  expect cycles.map(cycle => cycle.services.map(service => service.outcome))
    == [[:returned(21), :birth], [:pending]]
  expect cycles[0].birth?.linked_mating()?.day == 41
  expect history.findings.is_empty()
}

fn findings_of(script: Str, farm: Farm = farm_on(400)) -> List<Text> {
  brief(assemble(events(script), farm).findings)
}

test "a cycle with only its matings and its check recorded" {
  expect findings_of("0 mating; 28 check_pregnant; 145 mating")
    == ["unrecorded birth 115 [3]", "unrecorded weaning 139 [3]"]
}

test "a birth with no weaning and no mating after it, before the next birth" {
  expect findings_of("0 mating; 115 birth 9; 260 birth 8", farm_on(261))
    == ["unrecorded weaning 141 [3, 2]", "missing 9 [2]", "unrecorded mating 145 [3]"]
}

test "an unrecorded weaning is put before a mating that just misses the range" {
  expect findings_of("-115 mating; 0 birth 9; 10 mating; 135 birth 9")
    == ["unrecorded weaning 10 [4, 2]", "missing 9 [2]", "nearest mating 125 [4, 3]"]
}

test "what came before the first record isn't missed" {
  farm = Farm { ..farm_on(400), first_day: 0 }
  expect findings_of("10 weaning 9", Farm { ..farm, today: 120 }).is_empty()
  expect findings_of("10 weaning 9", Farm { ..farm, today: 121 }) == ["stray [1]"]
  expect findings_of("120 removal", farm).is_empty()
  expect findings_of("119 birth 9; 140 weaning 9", farm).is_empty()
  expect findings_of("120 birth 9; 140 weaning 9", farm) == ["unrecorded mating 5 [1]"]
}

test "a tag's only record is flagged, unless it's an entry" {
  expect findings_of("0 mating") == ["stray [1]"]
  expect findings_of("0 entry").is_empty()
}

test "a mating too soon after weaning is flagged" {
  expect findings_of("0 mating; 115 birth 9; 140 weaning 9; 142 mating")
    == ["weaning_to_mating 2 [4]"]
  expect findings_of("0 mating; 115 birth 9; 140 weaning 9; 143 mating").is_empty()
}

pub fn set_aside_in(history: History) -> List<Event> {
  history.findings.filter_map(finding => if finding.problem is :set_aside(event, _) {
    event
  } else {
    none
  })
}

fn placed_lines(history: History) -> List<Int> {
  var placed = set_aside_in(history)
  for animal in history.animals {
    if animal.life.entry is some(entry) { placed.push(entry) }
    if animal.life.removal is some(removal) { placed.push(removal) }
    for cycle in animal.cycles {
      for service in cycle.services { placed += service.events }
      if cycle.birth?.record() is some(birth) { placed.push(birth) }
      for litter in cycle.litters { placed += litter.events }
    }
  }

  findings.lines_of(placed).sorted()
}

test "every record is in one cycle or is reported, and each birth has one service" (
  drawn: List<DrawnEvent>,
  chosen: AnyRanges,
  wait: u8,
) {
  all = events_of(drawn)
  history = assemble(all, farm_on((all.last()?.day else 0) + wait, chosen.ranges()))
  expect placed_lines(history) == findings.lines_of(all).sorted()
  var linked = Set<Int>()
  for cycle in history.animals.flat_map(animal => animal.cycles) {
    fruitful = cycle.services.filter(service => service.outcome is :birth)
    expect fruitful.size == if cycle.birth is none { 0 } else { 1 }
    if cycle.birth?.linked_mating() is some(mating) {
      expect fruitful[0].events.has(mating) and not linked.has(mating.line)
      linked.add(mating.line)
    }
  }
}

test "whatever shows a pregnancy is put with a mating that could have begun it" (
  drawn: List<DrawnEvent>,
  chosen: AnyRanges,
) {
  all = events_of(drawn)
  ranges = chosen.ranges()
  history = assemble(all, farm_on(all.last()?.day else 0, ranges))
  for cycle in history.animals.flat_map(animal => animal.cycles) {
    for service in cycle.services {
      signs = service.events.filter(event => event.kind is :check_pregnant | :abortion)
      is_near_miss = service.outcome is :birth and cycle.birth?.mating is some(:near_miss(_))
      longest = ranges.pregnancy.max + if is_near_miss { 7 } else { 0 }
      expect signs.all(sign => sign.day - service.last_mating_day() <= longest)

      // Once the pregnancy is lost, all that can follow is another record of that loss.
      lost = signs.first_where(sign => sign.kind is :abortion)?.day else continue
      for sign in signs.filter(each => each.day > lost) {
        expect sign.kind is :abortion and sign.day - lost < ranges.pregnancy_check.min
      }
    }
  }
}

test "a late weaning isn't lost to a mating or a check that came while she was nursing"
    with scenarios {
  with_tool(() => {
    write_file(
      "x",
      """
        date,sow,event,piglets
        2026-01-01,11,mating,
        2026-04-26,11,birth,10
        2026-05-29,11,mating,
        2026-06-01,11,weaning,10
        """,
    )
    expect run_command("problems x --on 2026-06-05") == printed_lines("""
      Problems in the records, as of 2026-06-05, by the default ranges

      Sow        Date  Problem
      11   2026-05-29  'mated' was set aside: she was still nursing (line 4)
      11   2026-06-01  weaned 36 days after the birth, outside 18 to 35 days (lines 3, 5)
      """)

    write_file(
      "x",
      """
        date,sow,event,piglets
        2026-01-01,11,mating,
        2026-04-26,11,birth,10
        2026-05-29,11,mating,
        2026-06-05,11,piglet-death,1
        2026-06-10,11,weaning,9
        2026-01-01,22,mating,
        2026-04-26,22,birth,10
        2026-05-29,22,mating,
        2026-06-11,22,weaning,10
        2026-01-01,33,mating,
        2026-04-26,33,birth,10
        2026-05-06,33,check-pregnant,
        2026-06-15,33,weaning,10
        """,
    )
    expect run_command("litters x --on 2026-06-20") == printed_lines("""
      Litters, as of 2026-06-20, by the default ranges

      Sow       Began  Born  Received  Weaned  Moved  Dead  Nursing  Notes
      11   2026-04-26    10         0       9      0     1        0
      22   2026-04-26    10         0       0      0     0        0  weaning not recorded; ! 10 piglets unaccounted for
      33   2026-04-26    10         0      10      0     0        0
      """)
  })
}

table Breeding   | kind: Kind {
  mating         | :mating
  check_pregnant | :check_pregnant
  check_open     | :check_open
  abortion       | :abortion
}

// A sow bears 9 on day 0. These are her records of the next months, and perhaps her next birth.
data Nursing { bred: List<(u8, Breeding)>, changes: Changes, next_birth: u8? }

// Each is of one piglet, so she never runs out.
type Changes = List<(u8, LitterChange)> where it.size <= 8

// Puts all but the next birth before the day `end`.
fn Nursing.script(self, end: Int) -> Text {
  var parts: List<Text> = ["0 birth 9"]
  for (day, breeding) in @bred { parts.push("{day % end} {breeding.kind.name}") }
  for (day, change) in @changes { parts.push("{day % end} {change.kind.name} 1") }
  if @next_birth is some(day) { parts.push("{110 + day % 70} birth 9") }
  parts.join("; ")
}

test "a weaning that's at most a rest late counts with all before it, whatever breeding came first" (
  nursing: Nursing,
  early: u8,
  is_organic: Bool,
) {
  ranges = if is_organic {
    Ranges { nursing: Range { min: 42, max: 56 }, weaning_to_mating: Range { min: 4, max: 14 } }
  } else {
    Ranges {}
  }

  day = ranges.nursing.max + ranges.weaning_to_mating.max - early % 30
  weaned = 9 + nursing.changes.sum(((_, change)) => if change is :received { 1 } else { -1 })
  all = events("{nursing.script(day)}; {day} weaning {weaned}")
  litter = assemble(all, farm_on(200, ranges)).animals[0].cycles[0].litters[0]
  expect litter.events == all.filter(event => event.changes_litter())
  expect litter.end == :weaned(day) and litter.difference() is none
}

test "a later weaning is lost only to a record that stands" {
  bore = "-115 mating; 0 birth 9"
  expect findings_of("{bore}; 10 mating; 90 weaning 9")
    == ["while_nursing [3]", "nursing 90 [4, 2]"]
  expect findings_of("{bore}; 40 check_pregnant; 46 weaning 9").has("no_litter [4]")
  expect findings_of("{bore}; 10 check_open; 40 piglet_death 1; 42 check_pregnant; 60 weaning 8")
    == ["while_nursing [3]", "while_nursing [5]", "nursing 60 [4, 6, 2]"]
  expect findings_of("{bore}; 21 weaning 9; 22 check_pregnant; 23 moved_in 8; 45 weaning 8")
    == ["while_nursing [4]"]
}

test "a litter that has no piglets left takes no weaning once she's mated" {
  expect findings_of("-115 mating; 0 birth 9; 2 moved_out 9; 8 mating; 40 weaning 9")
    == ["no_litter [5]"]
}

// Without the open check, she takes in a piglet and loses it, and the pregnant check ends that
// litter.
test "a record that's set aside doesn't decide which records go with a lost weaning" {
  nursed = "0 birth 9; 0 weaning 9; 2 piglet_death 1; 2 moved_in 1; 30 weaning 1"
  all = events("{nursed}; 1 check_open; 2 check_pregnant; 110 birth 9")
  expect set_aside_in(assemble(all, farm_on(200))).map(event => event.kind)
    == [:check_open, :weaning]
}

// The second weaning may be of piglets that she took in as a nurse sow.
test "a weaning that's set aside would be without the other records that are" (
  nursing: Nursing,
  weanings: [u8; 2],
) {
  all = events(
    "{nursing.script(60)}; {weanings[0] % 70} weaning 9; {30 + weanings[1] % 70} weaning 1"
  )
  misfits = set_aside_in(assemble(all, farm_on(200)))
  lost = misfits.filter(event => event.kind is :weaning)
  others = misfits.filter(event => event.kind is not :weaning)
  for dropped in others.chunks(1).map(one => copy one) + [others] {
    without = assemble(all.filter(event => not dropped.has(event)), farm_on(200))
    still_lost = set_aside_in(without)
    expect lost.all(weaning => still_lost.has(weaning))
  }
}

test "a recorded birth gets an estimated mating only if none of hers is within a week of the range" (
  drawn: List<DrawnEvent>,
  chosen: AnyRanges,
) {
  all = events_of(drawn)
  ranges = chosen.ranges()
  history = assemble(all, farm_on(all.last()?.day else 0, ranges))
  for animal in history.animals {
    var previous = Int.min_value()
    for cycle in animal.cycles {
      birth = cycle.birth else continue
      matings = animal.life.events.filter(
        event => event.kind is :mating and previous <= event.day < birth.day
      )
      previous = birth.day
      if birth.record() is none { continue }

      misses = matings.map(mating => {
        days = birth.day - mating.day
        max(max(ranges.pregnancy.min - days, days - ranges.pregnancy.max), 0)
      })

      service = cycle.services.last() else panic("a birth has a service")
      least = misses.min() else 8
      expect (service.estimate is none) == (least <= 7)
        and (birth.linked_mating() is none) == (least > 0)
      if 1 <= least <= 7 {
        nearest = matings[misses.find(least) else panic("it's one of them")]
        expect service.outcome is :birth and service.events.has(nearest)
        expect history.findings.any(finding => {
          finding.problem == :no_mating_in_range(birth.day - nearest.day)
            and finding.lines == [birth.evidence().line, nearest.line]
        })
      }
    }
  }
}
