// The days that one form for a campaign can cover.
import time { Date }

pub const max_span = 180

// The days from `first` to `last`, with both, or none if there aren't any or there are too many.
pub fn span(first: Date, last: Date) -> List<Date>? {
  if 0 <= time.days_between(first, last) < max_span { first.through(last) } else { none }
}
