// Compares what is rebuilt from the made-up farm's records with its true story.
import ./barn { Barn, Draw, BarnRow, TrueLitter, TrueSow, line_of, long_after, to_csv }
import ./cycles { Animal }
import ./history_report
import ./idle { Activity }
import ./mix_ups
import ./ranges { Range }
import ./records { Kind, date_text }
import ./similar
import ./tables
import ./wording

pub fn barn_on(today: Day, draw: Draw, sows: Int = 6) -> Barn {
  var barn = Barn(draw, sows)
  barn.run_until(today)
  barn
}

// Any day from the first entry until most sows have left.
pub fn some_day(pick: u16) -> Day { Int(pick) * 37 % 800 }

// Returns the rows below a table's heading, with single spaces between their words.
pub fn rows_of(report: Str) -> List<Text> {
  (_, table) = report.cut_text("\n\n")
  (table else panic("a report has a heading")).lines()[1..].map(row => row.words().list().join(" "))
}

fn expect_true_days(animal: Animal, farm: Farm, barn: Barn, truth: TrueSow) {
  spells = idle.spells(animal, farm, none)
  for activity in Activity.all {
    expect idle.days_of(spells, activity) == barn.days_of(truth, activity)
  }
}

test "complete records give back the true story, with nothing flagged" (draw: Draw) {
  barn = barn_on(long_after, draw)
  herd = barn.herd()
  expect herd.sows.map(sow => sow.tag) == barn.sows.map(sow => sow.tag)
  for at, sow in herd.sows {
    expect sow.history.findings.is_empty()
    [animal] = sow.history.animals else panic("no tag is used twice")
    expect_true_days(animal, herd.farm, barn, barn.sows[at])

    expect animal.cycles.size == barn.sows[at].births.size
    for number, truth in barn.sows[at].births {
      birth = animal.cycles[number].birth else panic("every cycle has a birth")
      expect birth.day == truth.day
      expect birth.linked_mating() is some(mating) and truth.heat.has(mating.day)
    }
  }

  expect mix_ups.suggest(herd).is_empty()
}

test "complete records have nothing flagged on any day along the way" (draw: Draw, pick: u16) {
  var barn = barn_on(long_after, draw)
  barn.today = some_day(pick)
  expect barn.herd().sows.all(sow => sow.history.findings.is_empty())
}

// One day's transfers are listed by their size, and the story has them in any order.
fn with_sorted_notes(row: Str) -> Text {
  words = row.replace(";", "").words().list().map(word => "{word}")
  (words[..8] + words[8..].chunks(3).map(note => note.join(" ")).sorted()).join(" ")
}

fn true_row(tag: Str, litter: TrueLitter) -> Text {
  received = litter.received.sum(((count, _)) => count)
  moved = litter.moved.sum(((count, _)) => count)
  var notes = litter.received.map(((count, other)) => "{count} from {other}")
    + litter.moved.map(((count, other)) => "{count} to {other}")
  if litter.is_fostered { notes.push("nurse sow") }
  gone = "{litter.weaned} {moved} {litter.dead}"
  "{tag} {date_text(litter.start)} {litter.born} {received} {gone} {litter.nursing} {notes.join("; ")}"
}

test "the litters report follows each transfer from one litter into the other" (
  draw: Draw,
  pick: u16,
) {
  barn = barn_on(some_day(pick), draw)
  truth = barn.sows.flat_map(sow => sow.litters.map(litter => true_row(sow.tag, litter)))
  expect rows_of(tables.of_litters(barn.herd(), none)).map(row => with_sorted_notes(row))
    == truth.map(row => with_sorted_notes(row))
}

// A litter whose rows don't add up, with the words for its difference and its rows' lines.
data TrueDifference { tag: Text, words: Text, lines: List<Int> }

// Adds up the rows of each true litter.
fn true_differences(barn: Barn) -> List<TrueDifference> {
  var found = List<TrueDifference>()
  for sow in barn.sows {
    for litter in sow.litters {
      left_over = litter.rows.sum(at => {
        row = barn.rows[at]
        if row.kind is :birth or row.to == sow.tag { row.piglets } else { -row.piglets }
      })

      if left_over == 0 or (left_over > 0 and litter.nursing > 0) { continue }
      count = left_over.abs().with_noun("piglet", "piglets")
      words = if left_over > 0 { "{count} unaccounted for" } else { "{count} more than she had" }
      found.push(TrueDifference { tag: sow.tag, words, lines: litter.rows.map(at => line_of(at)) })
    }
  }

  found
}

fn is_flagged(row: Str) -> Bool {
  row.contains("unaccounted for") or row.contains("than she had")
}

// Each of the three reports has to show these differences, and no others.
fn expect_differences(herd: Herd, truth: [TrueDifference]) {
  litters = rows_of(tables.of_litters(herd, none)).filter(row => is_flagged(row))
  problems = rows_of(tables.of_problems(herd, none)).filter(row => is_flagged(row))
  var sums = List<Text>()
  for sow in herd.sows {
    for row in history_report.of_sow(sow, herd.farm).lines() {
      if row.trim().starts_with("= ") and is_flagged(row) { sums.push("{sow.tag} {row}") }
    }
  }

  expect [litters.size, problems.size, sums.size] == [truth.size; 3]
  for at, wrong in truth {
    expect [litters[at], problems[at], sums[at]].all(row => row.starts_with("{wrong.tag} "))
    expect litters[at].ends_with("! {wrong.words}")
    expect sums[at].ends_with("; {wrong.words}")
    expect problems[at].ends_with(" {wrong.words} ({wording.lines(wrong.lines)})")
  }
}

test "each miscount shows in the reports, and a miscounted transfer in both litters" (draw: Draw) {
  var barn = barn_on(long_after, draw)
  for at in 0..barn.rows.size {
    if barn.rows[at].kind.counts_piglets and barn.roll(1, 8) == 1 {
      barn.rows[at].piglets = barn.roll(0, 16)
    }
  }

  expect_differences(barn.herd(), true_differences(barn))
}

test "more deaths than she had piglets show at once, though she's still nursing" (
  draw: Draw,
  pick: u16,
) {
  var barn = barn_on(some_day(pick), draw)
  for edit row in barn.rows {
    if row.kind is :piglet_death { row.piglets += 10 }
  }

  expect_differences(barn.herd(), true_differences(barn))
}

pub fn true_overdue(barn: Barn, day: Day) -> List<Text> {
  barn.late_on(day).map(((tag, wait)) => {
    since = "{wait.task.since} {date_text(wait.since)}"
    "{tag} {wait.task.words} {day - wait.due} {date_text(wait.due)} {since}"
  })
}

test "the overdue list is the true one, day after day, whatever is recorded later" (
  draw: Draw,
  pick: u16,
) {
  all = records.parse(to_csv(barn_on(long_after, draw).rows))
  var barn = barn_on(some_day(pick), draw)
  for _ in 0..20 {
    expect rows_of(tables.of_overdue(Herd(all, barn.ranges, barn.today)))
      == true_overdue(barn, barn.today)
    barn.run_until(barn.today + 1)
  }
}

test "if the work stops, each sow is listed from the day after her limit" (draw: Draw, pick: u16) {
  barn = barn_on(some_day(pick), draw)
  all = records.parse(to_csv(barn.rows))
  for (_, wait) in barn.late_on(barn.today + 60) + barn.late_on(long_after) {
    for day in max(wait.due, barn.today)..=wait.due + 1 {
      expect rows_of(tables.of_overdue(Herd(all, barn.ranges, day))) == true_overdue(barn, day)
    }
  }
}

pub fn without_share(row: Str) -> Text {
  row.words().filter(word => not word.ends_with("%")).join(" ")
}

pub fn true_idle_rows(barn: Barn, from: Day) -> List<Text> {
  var rows: List<Text> = [""], idle_days = 0, all_days = 0
  for activity in Activity.all {
    each_sow = barn.sows.map(sow => barn.days_of(sow, activity, from))
    days = each_sow.sum()
    all_days += days
    if activity is :pregnant | :nursing {
      rows.push("{activity.words} {days.with_commas()}")
    } else if days > 0 {
      rows.push("{activity.words} {days.with_commas()} {each_sow.count(hers => hers > 0)}")
      idle_days += days
    }
  }

  if all_days == 0 { return [] }
  rows + ["idle in all {idle_days.with_commas()}", "in the herd {all_days.with_commas()}"]
}

test "the idle report has the true days of any period" (draw: Draw, pick: u16, from_pick: u16) {
  barn = barn_on(some_day(pick), draw)
  from = some_day(from_pick) % (barn.today + 1)
  printed = rows_of(tables.of_idle_days(barn.herd(), from)).map(row => without_share(row))
  expect printed.sorted() == true_idle_rows(barn, from).sorted()
}

test "a birth or a weaning that's left out is noticed" (draw: Draw, pick: u16) {
  var barn = barn_on(long_after, draw, sows: 3)
  choices = barn.rows.filter(row => row.kind is :birth | :weaning)
  dropped = choices[pick % choices.size]
  barn.rows.retain(row => row != dropped)
  herd = barn.herd()
  sow = herd.find(dropped.sow) else panic("she has other records")
  expect sow.history.findings.any(finding => match finding.problem {
    :unrecorded(:birth, when) =>
      dropped.kind is :birth and when.earliest <= dropped.day <= when.latest
    :unrecorded(:weaning, when) =>
      dropped.kind is :weaning and when.earliest <= dropped.day <= when.latest
    :piglet_difference(_) => dropped.kind is :weaning
    else => false
  })
}

test "every checked pregnancy whose end isn't recorded is flagged" (draw: Draw) {
  var barn = barn_on(long_after, draw, sows: 3)
  ends = barn.rows.filter(row => row.kind is :birth | :abortion)
  barn.rows.retain(row => not (row.kind.counts_piglets or row.kind is :abortion))
  herd = barn.herd()
  for end in ends {
    sow = herd.find(end.sow) else panic("she has other records")
    checked = sow.events.last_where(event => event.kind is :check_pregnant and event.day < end.day)
      else panic("the farm checks every pregnancy")
    next = sow.events.first_where(event => event.day > checked.day) else panic("every sow leaves")

    // For all that the records show, a sow that leaves within a pregnancy left pregnant.
    mated = sow.events.last_where(event => event.kind is :mating and event.day < checked.day)
      else panic("she was mated")
    if next.kind is :removal and next.day - mated.day <= barn.ranges.pregnancy.max { continue }
    expect sow.history.findings.any(finding => {
      finding.problem is :unrecorded(missing, _)
        and missing is not :mating | :weaning | :removal
        and checked.day <= finding.day <= next.day
    })
  }
}

// Each birth's day, and its mating's.
fn links(herd: Herd) -> List<(Day?, Day?)> {
  herd.sows
    .flat_map(sow => sow.history.animals)
    .flat_map(animal => animal.cycles)
    .map(cycle => (cycle.birth?.day, cycle.birth?.linked_mating()?.day))
}

test "an open check that's too soon or is overruled changes no birth, recorded or not" (
  draw: Draw,
) {
  var barn = barn_on(long_after, draw, sows: 3)
  for row in take replace(edit barn.rows, []) {
    if not row.kind.counts_piglets or barn.roll(1, 2) == 1 { barn.rows.push(row) }
  }

  without = links(barn.herd())
  for check in barn.rows.filter(row => row.kind is :check_pregnant) {
    day = check.day - barn.roll(1, barn.ranges.pregnancy_check.min - 1)
    barn.rows.push(BarnRow { ..check, day, kind: :check_open })
  }

  expect links(barn.herd()) == without
}

// The pregnancy range is cut down to its middle day, which the true pregnancies miss by up to six.
test "births just outside the range are flagged and not linked, and the true story stands" (
  draw: Draw,
) {
  var barn = barn_on(long_after, draw)
  length = barn.ranges.pregnancy.typical()
  barn.ranges.pregnancy = Range { min: length, max: length }
  herd = barn.herd()
  for at, sow in herd.sows {
    // Of two births less than a pregnancy apart, only one stands.
    days = barn.sows[at].births.map(birth => birth.day)
    if days.any(one => days.any(other => 0 < other - one < length)) { continue }

    [animal] = sow.history.animals else panic("no tag is used twice")
    expect_true_days(animal, herd.farm, barn, barn.sows[at])

    outside = barn.sows[at].births
      .filter(birth => not birth.heat.has(birth.day - length))
      .map(birth => birth.day)
    births = animal.cycles.filter_map(cycle => cycle.birth)
    expect births.filter(birth => birth.linked_mating() is none).map(birth => birth.day) == outside
    expect sow.history.findings.map(finding => finding.day) == outside
    expect sow.history.findings.all(finding => finding.problem is :no_mating_in_range(_))
  }
}

// Writes about one record in `odds` under a similar tag, and returns the true tag of each by line.
fn mix_up(edit barn: Barn, odds: Int) -> Map<Int, Text> {
  tags = barn.sows.map(sow => sow.tag)
  var truth = Map<Int, Text>()
  for at in 0..barn.rows.size {
    if barn.roll(1, odds) > 1 { continue }
    row = barn.rows[at]
    truth[line_of(at)] = row.sow
    wrong = tags.filter(tag => similar.is_similar(tag, row.sow) and tag != row.to)
    barn.rows[at].sow = barn.rng.choice(wrong) else panic("the tags are consecutive")
  }

  truth
}

// The day of each of her records is tried, since the longest waits for the next ones begin there.
test "a misfiled removal before her last birth costs a sow no birth" (draw: Draw) {
  var barn = barn_on(long_after, draw, sows: 1)
  without = links(barn.herd())
  last_birth = barn.sows[0].births.last()?.day else panic("a sow only leaves after a litter")
  for row in barn.rows.filter(each => each.day < last_birth) {
    barn.rows.push(BarnRow { day: row.day, sow: row.sow, kind: :removal })
    expect links(barn.herd()) == without
    _ = barn.rows.pop()
  }
}

// An entry is all that a new sow has, so nothing shows that one is wrong.
test "any other record under a tag that no sow has is flagged, wherever it is" (
  draw: Draw,
  pick: u16,
) {
  var barn = barn_on(long_after, draw, sows: 2)
  at = pick % barn.rows.size
  if barn.rows[at].kind is :entry { return }
  barn.rows[at].sow += "0"
  problems = rows_of(tables.of_problems(barn.herd(), none))
  expect problems.any(
    row => row.starts_with("{barn.rows[at].sow} ") and row.ends_with("(line {line_of(at)})")
  )
}

test "the order in which records were entered changes no report" (draw: Draw) {
  var barn = barn_on(long_after, draw, sows: 4)
  _ = mix_up(edit barn, 5)
  in_order = barn.herd()
  barn.rng.shuffle(edit barn.rows)
  late = barn.herd()
  expect tables.of_litters(late, none) == tables.of_litters(in_order, none)
  expect tables.of_idle_days(late, none) == tables.of_idle_days(in_order, none)
  expect tables.of_overdue(late) == tables.of_overdue(in_order)
  expect without_lines(late) == without_lines(in_order)
}

fn without_lines(herd: Herd) -> List<Text> {
  found = herd.sows.flat_map(sow => sow.history.findings.map(finding => "{sow.tag} {finding.day}"))
  suggested =
    mix_ups.suggest(herd).map(it => "{it.written} {it.suggested} {it.event.day} {it.event.kind}")
  found + suggested.sorted()
}

// The kinds of the records that were under a wrong tag, and of those that were rightly suggested.
data Score { wrong: List<Kind> = [], found: List<Kind> = [], suggestions: Int = 0 }

// Adds up four farms, since one has too few wrong tags for a steady share.
fn score_suggestions(is_simple: Bool) -> Score {
  var score = Score {}
  for seed in 1..=4 {
    var barn = barn_on(long_after, Draw { seed: u64(seed), is_simple }, sows: 400)
    truth = mix_up(edit barn, 100)
    score.wrong += truth.map((line, _) => barn.rows[line - line_of(0)].kind)
    for it in mix_ups.suggest(barn.herd()) {
      score.suggestions += 1
      if truth.get(it.event.line) == it.suggested { score.found.push(it.event.kind) }
    }
  }

  score
}

// Some can't be found: a misfiled check of a sow that is pregnant too looks like a second check,
// and nothing tells which of two entries in the same month is hers.
test "with one tag in a hundred wrong, most are found, and most suggestions are right" {
  set_time_limit(120s)
  score = score_suggestions(is_simple: true)
  expect score.found.size * 100 >= score.wrong.size * 75
  expect score.found.size * 100 >= score.suggestions * 85
}

// One of a heat's several matings leaves no gap where it belongs, so fewer matings are found here.
test "on a less simple farm, two in three are found, and nine in ten of those that count piglets" {
  set_time_limit(120s)
  score = score_suggestions(is_simple: false)
  expect score.found.size * 3 >= score.wrong.size * 2
  expect score.found.size * 100 >= score.suggestions * 85
  expect score.found.count(kind => kind.counts_piglets) * 10
    >= score.wrong.count(kind => kind.counts_piglets) * 9
}
