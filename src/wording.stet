// Words that several reports share.
import ./decisions { Match }
import ./findings { Difference, Estimate, Finding, Interval, Missing }
import ./herd { Herd, Sow }
import ./ranges { Ranges }
import ./records { Day, Event, between, date_text }

pub fn days(count: Int) -> Text { count.with_noun("day", "days") }

pub fn piglets(count: Int) -> Text { count.with_noun("piglet", "piglets") }

pub fn lines(numbers: [Int]) -> Text {
  noun = if numbers.size == 1 { "line" } else { "lines" }
  "{noun} {numbers.sorted().map(number => "{number}").join(", ")}"
}

pub fn event(what: Event) -> Text {
  count = piglets(what.piglets)
  match what.kind {
    :entry => "entered the herd"
    :mating => if what.other.is_empty() { "mated" } else { "mated to {what.other}" }
    :check_pregnant => "checked pregnant"
    :check_open => "checked not pregnant"
    :abortion => "aborted"
    :birth => "{count} born alive"
    :piglet_death => "{count} died"
    :moved_out => "{count} moved to {what.other}"
    :moved_in => "{count} received from {what.other}"
    :part_weaning => "{count} weaned ahead of the rest"
    :weaning => "{count} weaned"
    :removal => "left the herd"
  }
}

pub fn difference(it: Difference) -> Text {
  if it.missing < 0 { return "{piglets(-it.missing)} more than she had" }
  bound = if it.is_exact { "" } else { "at least " }
  "{bound}{piglets(it.missing)} unaccounted for"
}

table missing_event(missing: Missing) -> Str {
  :mating         => "mating"
  :pregnancy_loss => "loss of a checked pregnancy"
  :birth_or_loss  => "birth or loss of a checked pregnancy"
  :birth          => "birth"
  :weaning        => "weaning"
  :removal        => "removal before the tag was used again"
}

fn span(when: Estimate) -> Text {
  if when.earliest == when.latest { return "on {date_text(when.day)}" }
  "between {date_text(when.earliest)} and {date_text(when.latest)}"
}

fn interval(which: Interval, count: Int) -> Text {
  match which {
    :entry_to_mating => "mated {days(count)} after her entry"
    :nursing => "weaned {days(count)} after the birth"
    :weaning_to_mating if count < 0 => "mated {days(-count)} before the weaning"
    :weaning_to_mating => "mated {days(count)} after the weaning"
  }
}

pub fn finding(found: Finding, ranges: Ranges) -> Text {
  words = match found.problem {
    :set_aside(what, misfit) => "'{event(what)}' was set aside: {misfit.reason}"
    :unrecorded(missing, when) => "unrecorded {missing_event(missing)}, {span(when)}"
    :no_mating_in_range(nearest) =>
      "born {days(nearest)} after the nearest mating, outside {ranges.pregnancy.describe()}"
    :two_matings_fit(rival) => "the mating of {date_text(rival.day)} fits this birth too"
    :out_of_range(which, count, allowed) => "{interval(which, count)}, outside {allowed.describe()}"
    :piglet_difference(it) => difference(it)
    :stray(what) => "'{event(what)}' is the only record under this tag"
  }

  if found.lines.is_empty() { words } else { "{words} ({lines(found.lines)})" }
}

pub fn decision(found: Match) -> Text {
  record = found.decision.record
  what = "'{event(record.event)}'"
  line = found.line else return "{what} matches no record (decisions line {record.event.line})"
  match found.decision.verdict {
    :accept(:sow, tag) => "{what} corrected from {record.sow} to {tag} (line {line})"
    :accept(:to, tag) => "{what} corrected from {record.event.other} to {tag} (line {line})"
    :void => "{what} voided (line {line})"
    :reject(_, _) => panic("a reject is only listed if it's unmatched")
  }
}

pub fn date(day: Day, is_estimate: Bool) -> Text {
  if is_estimate { "~{date_text(day)}" } else { date_text(day) }
}

// A finding on a day when she has no record is dated by an event that nobody recorded.
pub fn finding_date(found: Finding, sow: Sow) -> Text {
  has_record = not between(sow.events, found.day, found.day).is_empty()
  date(found.day, found.problem is :unrecorded(_, _) or not has_record)
}

// Opens a report with what it rests on, and what it leaves out.
pub fn heading(title: Str, herd: Herd, from: Day? = none, omits_strays: Bool = false) -> Text {
  period = from.map(day => " from {date_text(day)}") else ""
  source = if herd.farm.ranges == Ranges {} { "the default" } else { "the farm's" }
  var text = "{title}{period}, as of {date_text(herd.farm.today)}, by {source} ranges\n"
  if herd.later.first() is some(first) {
    count = herd.later.count(record => record.event.kind is not :moved_in)
    left_out = count.with_noun("record", "records")
    text.add("Left out: {left_out} with a later date, the first on line {first.event.line}\n")
  }

  strays = if omits_strays { herd.stray_count() } else { 0 }
  if strays > 0 {
    text.add("Not counted: {strays.with_noun("tag", "tags")} with a single record\n")
  }

  if herd.decisions?.counts() is some(it) {
    text.add("Decisions: {it.corrected} corrected, {it.voided} voided, {it.unmatched} unmatched\n")
  }

  text + "\n"
}
