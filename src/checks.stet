// Says which pregnancy checks are to be believed.
import ./ranges { Ranges }
import ./records { Event }

// A pregnant check overrules an open one if there wasn't time for a new pregnancy between them.
pub fn overrules(later: Event, earlier: Event, ranges: Ranges) -> Bool {
  later.kind is :check_pregnant
    and earlier.kind is :check_open
    and 0 < later.day - earlier.day < ranges.pregnancy_check.min
}
