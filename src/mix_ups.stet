// Suggests records that may be under the wrong ear tag. Each doubtful record is tried under every
// similar tag, on copies of the two sows' events, to see whether both histories make more sense.
import ./cycles { Farm, History }
import ./decisions
import ./findings { Problem }
import ./herd { Herd, Sow }
import ./overdue
import ./records { Day, Event, Record }
import ./services { Service }
import ./similar

// `likely` fills a gap in the other sow's history. `possible` only fits her, and no similar tag
// else.
pub type Strength = likely | possible

pub data Suggestion { event: Event, written: Text, suggested: Text, strength: Strength }

// The weights only have to put the signs of a wrong record in order. A missing or misplaced event
// says more than a piglet or two, which says more than the ordinary mishaps of a herd.
const problem_weight = 4
const mishap_weight = 1

fn weight(problem: Problem) -> Int {
  match problem {
    :piglet_difference(it) => min(mishap_weight + it.missing.abs(), problem_weight)
    :stray(_) => 0  // Any second record would end it, which shows nothing.
    else => problem_weight
  }
}

fn mishaps(service: Service, farm: Farm) -> Int {
  is_unchecked = service.outcome is :birth | :no_birth and not service.is_checked_pregnant()
  has_failed = service.outcome is not :birth | :pending | :sow_left
  [is_unchecked, has_failed, is_odd_return(service, farm)].count(it_is => it_is)
}

fn is_odd_return(service: Service, farm: Farm) -> Bool {
  service.outcome is :returned(days) and not farm.ranges.return_to_heat.allows(days)
}

// Measures how much is amiss in a history.
fn doubt(history: History, farm: Farm) -> Int {
  var count = 0
  for animal in history.animals {
    if overdue.find(animal, farm) is not none { count += 1 }
    for cycle in animal.cycles {
      count += cycle.services.sum(service => mishaps(service, farm))
    }
  }

  count * mishap_weight + history.findings.sum(finding => weight(finding.problem))
}

// Returns the records that a finding rests on, and the matings on each side of a return to heat
// that's out of range.
fn suspects(sow: Sow, farm: Farm) -> List<Event> {
  var lines = Set.of(sow.history.findings.flat_map(finding => finding.lines))
  for animal in sow.history.animals {
    for cycle in animal.cycles {
      for at, service in cycle.services {
        if not is_odd_return(service, farm) { continue }
        for each in cycle.services[at..at + 2] { lines.extend(findings.lines_of(each.events)) }
      }
    }
  }

  sow.events.filter(event => lines.has(event.line))
}

// Identifies a finding among those of the whole herd.
data FindingKey { tag: Text, day: Day, lines: List<Int> }

// How much less is amiss with a sow after a change, and which of her findings it would explain.
data Effect { gain: Int, explained: List<FindingKey> }

fn effect(sow: Sow, changed: History, farm: Farm) -> Effect {
  explained = sow.history.findings
    .filter(finding => not changed.has(finding))
    .map(finding => FindingKey { tag: sow.tag, day: finding.day, lines: finding.lines })
  Effect { gain: doubt(sow.history, farm) - doubt(changed, farm), explained }
}

// Returns none unless a sow's history is better without the event.
fn try_without(sow: Sow, event: Event, farm: Farm) -> Effect? {
  rest = sow.events.filter(each => each.line != event.line)
  removed = effect(sow, cycles.assemble(rest, farm), farm)
  if rest.is_empty() { return Effect { ..removed, gain: problem_weight } }
  if removed.gain > 0 { removed } else { none }
}

// Returns none unless the event fits into a sow's history.
fn try_with(sow: Sow, event: Event, farm: Farm) -> Effect? {
  // She's the other sow of this transfer.
  if event.changes_litter() and event.other == sow.tag { return none }

  // It comes after any of her own that are just like it, whatever their lines.
  var events = sow.events + [event]
  records.sort_events(edit events)
  history = cycles.assemble(events, farm)
  doubts = history.findings.filter(finding => finding.lines.has(event.line))
  if doubts.any(finding => finding.problem is :set_aside(it, _) and it.line == event.line) {
    return none
  }

  added = effect(sow, history, farm)
  if added.gain > 0 or (added.gain == 0 and doubts.is_empty()) { added } else { none }
}

data Candidate { suggestion: Suggestion, effect: Effect }

// Which of a sow's identical events is doubted depends on their order, so those that were accepted
// count as coming last. Returns the one that's then in this event's place, unless it was accepted.
fn open_twin(event: Event, sow: Sow, herd: Herd) -> Event? {
  decided = herd.decisions else return event
  twins = records.between(sow.events, event.day, event.day)
    .filter(each => Event { ..each, line: event.line } == event)
  place = twins.find(event) else panic("it's one of her events")
  twins.filter(each => not decided.has_taken(each.line)).get(place)
}

fn is_allowed(suggested: Str, sow: Sow, event: Event, herd: Herd) -> Bool {
  herd.decisions?.allows(Record { sow: sow.tag, event }, suggested) else true
}

// Returns the neighbors that an event fits best, of those that the manager hasn't ruled out.
fn candidates(sow: Sow, event: Event, neighbors: [Int], herd: Herd) -> List<Candidate> {
  claim every each in result { is_open(each.suggestion, herd) }

  open = open_twin(event, sow, herd) else return []
  removed = try_without(sow, event, herd.farm) else return []
  var fits = List<Candidate>()
  for at in neighbors {
    invariant every each in fits { is_open(each.suggestion, herd) }

    other = herd.sows[at]
    if not is_allowed(other.tag, sow, open, herd) { continue }
    added = try_with(other, event, herd.farm) else continue
    strength: Strength = if added.gain > 0 { :likely } else { :possible }
    fits.push(Candidate {
      suggestion: Suggestion { event: open, written: sow.tag, suggested: other.tag, strength },
      effect: Effect {
        gain: removed.gain + added.gain,
        explained: removed.explained + added.explained,
      },
    })
  }

  best = fits.map(fit => fit.effect.gain).max() else return []
  if best == removed.gain and fits.size > 1 { return [] }
  fits.filter(fit => fit.effect.gain == best)
}

// Where several corrections would explain the same finding, keeps only the best.
fn best_explanations(all: [Candidate]) -> List<Suggestion> {
  claim every it in result {
    any each in all { each.suggestion == it }
  }

  var best_gain = Map<FindingKey, Int>(), kept = List<Suggestion>()
  for candidate in all.sorted_by(each => -each.effect.gain) {
    gain = candidate.effect.gain
    if candidate.effect.explained.any(key => best_gain.get(key) is some(best) and best > gain) {
      continue
    }

    for key in candidate.effect.explained { best_gain[key] = gain }
    kept.push(candidate.suggestion)
  }

  kept
}

spec fn is_open(it: Suggestion, herd: Herd) -> Bool {
  if herd.decisions is some(decided) {
    decisions.leave_open(decided.matches, Record { sow: it.written, event: it.event }, it.suggested)
  } else {
    true
  }
}

// Returns the suggestions in the order of their lines.
pub fn suggest(herd: Herd) -> List<Suggestion> {
  // None is for an accepted record, or of a tag that was rejected for it.
  claim every it in result { is_open(it, herd) }

  index = similar.Index(herd.sows.map(sow => sow.tag))
  var all = List<Candidate>()
  for sow in herd.sows {
    invariant every each in all { is_open(each.suggestion, herd) }

    neighbors = index.near(sow.tag)
    if neighbors.is_empty() { continue }
    for event in suspects(sow, herd.farm) { all += candidates(sow, event, neighbors, herd) }
  }

  best_explanations(all).sorted_by(suggestion => suggestion.event.line)
}
