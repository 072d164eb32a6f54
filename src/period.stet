// The stretch of a student's past that a brief is about.

pub data Period {
  since: Moment,         // when the recent work begins
  fresh_start: Moment?,  // the attempts before this are set aside
  is_shortened: Bool,    // whether the fresh start made the recent work begin later
}

pub fn Period.new(now: Moment, length: Duration, fresh_start: Moment? = none) -> Period {
  usual = now - length
  since = max(usual, fresh_start else usual)
  Period { since, fresh_start, is_shortened: since > usual }
}
