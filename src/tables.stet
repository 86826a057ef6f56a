// The reports that are tables of the whole herd.
import unicode
import ./decision_file
import ./decisions { Match }
import ./findings { Finding }
import ./herd { Herd, Sow }
import ./idle { Activity }
import ./litters { Litter }
import ./mix_ups { Suggestion }
import ./overdue { Late }
import ./records { Day, Kind, Record, date_text }
import ./wording

fn is_since(day: Day, from: Day?) -> Bool { day >= (from else return true) }

// Says where a litter's piglets came from or went, as in "3 to 421".
fn transfers(litter: Litter, kind: Kind, direction: Str) -> List<Text> {
  litter.events
    .filter(event => event.kind == kind)
    .map(event => "{event.piglets} {direction} {event.other}")
}

fn litter_row(tag: Str, litter: Litter) -> List<Text> {
  var notes = transfers(litter, :moved_in, "from") + transfers(litter, :moved_out, "to")
  if litter.origin is :fostered { notes.push("nurse sow") }
  if litter.origin is :unrecorded_birth { notes.push("birth not recorded") }
  if litter.end is :unrecorded_weaning(_) { notes.push("weaning not recorded") }
  if litter.difference() is some(it) { notes.push("! {wording.difference(it)}") }

  [
    tag,
    wording.date(litter.start, litter.origin is :unrecorded_birth),
    litter.born_alive().map(born => "{born}") else "?",
    "{litter.received()}",
    "{litter.weaned()}",
    "{litter.moved()}",
    "{litter.dead()}",
    litter.balance().map(known => "{known.nursing}") else "?",
    notes.join("; "),
  ]
}

pub fn of_litters(herd: Herd, from: Day?) -> Text {
  var rows: List<List<Text>> = [
    ["Sow", "Began", "Born", "Received", "Weaned", "Moved", "Dead", "Nursing", "Notes"],
  ]
  for sow in herd.sows {
    for cycle in sow.history.animals.flat_map(animal => animal.cycles) {
      for litter in cycle.litters {
        if is_since(litter.start, from) { rows.push(litter_row(sow.tag, litter)) }
      }
    }
  }

  title = wording.heading("Litters", herd, from)
  if rows.size == 1 { return "{title}There are no litters.\n" }
  title
    + unicode.format_table(rows, [:left, :right, :right, :right, :right, :right, :right, :right])
}

fn problem_row(sow: Sow, finding: Finding, herd: Herd) -> List<Text> {
  [sow.tag, wording.finding_date(finding, sow), wording.finding(finding, herd.farm.ranges)]
}

fn decision_row(found: Match) -> List<Text> {
  record = found.decision.record
  [record.sow, date_text(record.event.day), wording.decision(found)]
}

fn of_decisions(herd: Herd, from: Day?) -> Text {
  all = herd.decisions?.listed() else return ""
  listed = all.filter(each => is_since(each.decision.record.event.day, from))
  if listed.is_empty() { return "" }
  header: List<Text> = ["Sow", "Date", "Decision"]
  "\n" + unicode.format_table([header] + listed.map(each => decision_row(each)), [:left, :right])
}

fn suggestion_row(suggestion: Suggestion) -> List<Text> {
  event = suggestion.event
  [
    "{event.line}",
    if event.kind is :moved_in { "to" } else { "sow" },
    suggestion.written,
    suggestion.suggested,
    suggestion.strength.name,
    "{date_text(event.day)}, {wording.event(event)}",
  ]
}

fn of_mix_ups(herd: Herd, from: Day?) -> Text {
  suggestions = mix_ups.suggest(herd).filter(suggestion => is_since(suggestion.event.day, from))
  if suggestions.is_empty() { return "" }
  header: List<Text> = ["Line", "Column", "Written", "Suggested", "Fit", "Record"]
  "\nSuggested tag corrections. None has been applied: to accept one, change its line.\n\n"
    + unicode.format_table([header] + suggestions.map(each => suggestion_row(each)), [:right])
}

pub fn of_problems(herd: Herd, from: Day?) -> Text {
  var rows: List<List<Text>> = [["Sow", "Date", "Problem"]]
  for sow in herd.sows {
    for finding in sow.history.findings {
      if is_since(finding.day, from) { rows.push(problem_row(sow, finding, herd)) }
    }
  }

  title = wording.heading("Problems in the records", herd, from)
  problems = if rows.size == 1 {
    "There are no problems.\n"
  } else {
    unicode.format_table(rows, [:left, :right])
  }

  title + problems + of_decisions(herd, from) + of_mix_ups(herd, from)
}

// Returns a file of the decisions so far, followed by the suggestions that are still to be decided.
pub fn to_decide(herd: Herd) -> Text {
  decided = herd.decisions.map(all => all.matches.map(each => each.decision.cells)) else []
  proposed = mix_ups.suggest(herd).map(it => {
    decision_file.proposal(
      Record { sow: it.written, event: it.event },
      it.suggested,
      it.strength.name,
    )
  })

  decision_file.to_csv(decided + proposed)
}

pub fn of_overdue(herd: Herd) -> Text {
  late = overdue.of_herd(herd)
  title = wording.heading("Overdue", herd, omits_strays: true)
  if late.is_empty() { return "{title}No sow is overdue.\n" }
  var rows: List<List<Text>> = [["Sow", "Overdue for", "Days late", "Due by", "Since"]]
  for Late { tag, step } in late {
    since = "{step.task.since} {wording.date(step.since, step.is_estimate)}"
    rows.push([tag, step.task.words, "{herd.farm.today - step.due}", date_text(step.due), since])
  }

  title + unicode.format_table(rows, [:left, :left, :right])
}

fn days_row(words: Str, days: Int, total: Int) -> List<Text> {
  [words, days.with_commas(), "{(F64(days) * 100.0 / F64(total)).to_fixed(1)}%"]
}

pub fn of_idle_days(herd: Herd, from: Day?) -> Text {
  days = idle.of_herd(herd, from)
  title = wording.heading("Idle days", herd, from, omits_strays: true)
  total = days.spells.sum(spell => spell.days)
  if total == 0 { return "{title}There are no days to count.\n" }
  var rows: List<List<Text>> = [["Cause", "Days", "Share", "Sows"]]
  for cause in idle.by_cause(days.spells) {
    row = days_row(cause.activity.words, cause.days, total)
    rows.push(row + [days.sows_idle_for(cause.activity).with_commas()])
  }

  rows.push([])
  rows.push(days_row("idle in all", idle.idle_days(days.spells), total))
  for activity in Activity.all {
    if not activity.is_idle {
      rows.push(days_row(activity.words, idle.days_of(days.spells, activity), total))
    }
  }

  rows.push(days_row("in the herd", total, total))
  title + unicode.format_table(rows, [:left, :right, :right, :right])
}
