// The times that decide how an attempt is treated, which come from the clock and the options.
import time

// The attempted list may lack any work since the day this long ago.
const max_list_lag = 24h * 14

// Clocks differ a little, so a try is only called "in the future" if it's further ahead than this.
const max_clock_lead = 24h

pub data Cutoffs {
  since: Moment,          // when the recent work begins
  fresh_start: Moment?,   // the tries before this are set aside
  is_shortened: Bool,     // whether the fresh start made the recent work begin later
  listed_before: Moment,  // the attempted list may lag behind the work since this
  future_after: Moment,   // the tries after this are in the future
}

pub fn Cutoffs.new(now: Moment, length: Duration, from: time.Date? = none) -> Cutoffs {
  // The brief prints only a day, so all of that day has to be recent.
  claim result.since == time.date(result.since).start_of_day()

  // No option makes the attempted list be trusted for recent work, or that of the last 14 days.
  claim result.listed_before == min(result.since, time.date(now - 24h * 14).start_of_day())

  spec midnight = time.date(now - length).start_of_day()
  claim if result.fresh_start is some(start) and start > midnight {
    result.since == start and result.is_shortened
  } else {
    result.since == midnight and not result.is_shortened
  }

  claim result.fresh_start == from?.start_of_day()
  claim result.future_after == now + 24h

  fresh_start = from?.start_of_day()
  usual = time.date(now - length).start_of_day()
  since = max(usual, fresh_start else usual)
  Cutoffs {
    since,
    fresh_start,
    is_shortened: since > usual,
    listed_before: min(since, time.date(now - max_list_lag).start_of_day()),
    future_after: now + max_clock_lead,
  }
}
