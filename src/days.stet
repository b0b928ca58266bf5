// The days for which a resident has chosen a standing neighbor.
import time { Date }
import zone { Zone }
import server/store

// Whole days, from `first` through `last`. An end that's none is open. The moments are saved too,
// since `State.rules` has to judge a hand-over, and can't ask for the server's time zone.
pub type Days {
  pub readonly first: Date?,
  pub readonly last: Date?,
  pub readonly starts_at: Moment?,
  pub readonly ends_at: Moment?,
}

pub Days is store.Row

pub fn Days.new(first: Date?, last: Date?, local: Zone) -> Days {
  claim result.first == first and result.last == last
  claim (result.starts_at is none) == (first is none)
  claim if last is none { result.ends_at is none }

  // They begin at the first moment of the first day, and end at that of the day after the last.
  claim if first is some(day) and 0 < day.year < 9999 {
    result.starts_at is some(start) and is_first_moment(start, day, local)
  }

  claim if last?.plus_days(1) is some(day) and 0 < day.year < 9999 {
    result.ends_at is some(end) and is_first_moment(end, day, local)
  }

  // No day follows the calendar's last, so that one never ends.
  day_after = last?.plus_days(1)
  Days {
    first,
    last,
    starts_at: first.map(day => local.start_of_day(day)),
    ends_at: day_after.map(day => local.start_of_day(day)),
  }
}

spec fn is_first_moment(moment: Moment, day: Date, local: Zone) -> Bool {
  not local.to_local(moment).date.is_before(day) and every earlier: Moment {
    if earlier < moment { local.to_local(earlier).date.is_before(day) }
  }
}

pub fn Days.have_begun(self, now: Moment) -> Bool { @starts_at is not some(start) or start <= now }

pub fn Days.have_ended(self, now: Moment) -> Bool { @ends_at is some(end) and end <= now }

pub fn Days.include(self, now: Moment) -> Bool { @have_begun(now) and not @have_ended(now) }
