// The stretch of a student's past that a brief is about.

// Work that's set aside is taken to be on the attempted list once it's this old, which is when any
// work is by default.
const max_list_lag = 24h * 14

pub data Period {
  since: Moment,          // when the recent work begins
  fresh_start: Moment?,   // the attempts before this are set aside
  is_shortened: Bool,     // whether the fresh start made the recent work begin later
  listed_before: Moment,  // the attempted list may lag behind the work since this
}

pub fn Period.new(now: Moment, length: Duration, fresh_start: Moment? = none) -> Period {
  usual = now - length
  since = max(usual, fresh_start else usual)
  Period {
    since,
    fresh_start,
    is_shortened: since > usual,
    listed_before: min(since, max(usual, now - max_list_lag)),
  }
}
