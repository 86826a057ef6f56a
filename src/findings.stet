// What can be wrong with a sow's records.
import ./ranges { Range }
import ./records { Day, Event }

// When an event that nobody recorded probably happened, and when it could have.
pub data Estimate { day: Day, earliest: Day, latest: Day }

// Returns the day nearest to `likely` in a span, or none if the span is empty.
pub fn estimate(likely: Day, earliest: Day, latest: Day) -> Estimate? {
  if earliest > latest { return none }
  Estimate { day: likely.clamp(earliest, latest), earliest, latest }
}

// Why an event has no place in any cycle.
pub table Misfit     | reason: Str {
  already_in_herd    | "she was already in the herd"
  still_in_herd      | "her records go on after it"
  after_removal      | "she had left the herd (if her tag was used again, add an entry)"
  near_another_birth | "she has another birth less than a pregnancy away"
  no_litter          | "she had no litter then"
  while_nursing      | "she was still nursing"
  while_pregnant     | "she was already carrying the litter that was born next"
  disproved_by_birth | "she went on to give birth"
  checked_pregnant   | "she was checked pregnant that day"
  too_soon_to_check  | "it's too soon after her mating"
  no_time_for_mating | "she can't have been mated in time for it"
}

pub type Missing = mating | pregnancy_loss | birth_or_loss | birth | weaning | removal

pub type Interval = entry_to_mating | nursing | weaning_to_mating

// `missing` is negative if more piglets left her than she had. It isn't exact if the number born
// isn't known, and then more may be missing.
pub data Difference { missing: Int, is_exact: Bool }

pub type Problem =
  | set_aside(Event, Misfit)
  | unrecorded(Missing, Estimate)
  | no_mating_in_range(nearest_days: Int)
  | two_matings_fit(rival: Event)
  | out_of_range(Interval, days: Int, allowed: Range)
  | piglet_difference(Difference)
  | stray(only_record: Event)

// `lines` are the records that it rests on, any of which may be the wrong one.
pub data Finding { day: Day, problem: Problem, lines: List<Int> }

pub fn lines_of(events: [Event]) -> List<Int> { events.map(event => event.line) }

pub fn set_aside(event: Event, misfit: Misfit, against: [Event] = []) -> Finding {
  Finding {
    day: event.day,
    problem: :set_aside(event, misfit),
    lines: lines_of([event]) + lines_of(against),
  }
}

pub fn unrecorded(missing: Missing, when: Estimate, evidence: [Event]) -> Finding {
  Finding { day: when.day, problem: :unrecorded(missing, when), lines: lines_of(evidence) }
}

pub fn set_aside_events(found: [Finding]) -> List<Event> {
  found.filter_map(finding => if finding.problem is :set_aside(event, _) { event } else { none })
}

pub spec fn is_set_aside(event: Event, found: [Finding]) -> Bool {
  any finding in found { finding.problem is :set_aside(it, _) and it == event }
}

// No finding has been lost.
pub spec fn keeps(found: [Finding], earlier: [Finding]) -> Bool {
  every finding in earlier { found.has(finding) }
}
