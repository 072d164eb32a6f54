import ./samples { days, now }

test "a fresh start shortens the period only if it's later than the period would begin" {
  midnight = time.date(now()).start_of_day()
  usual = midnight - days(14)
  kept = Period(midnight, days(14), time.date(usual - days(each(0, 1, 9999))))
  expect kept.since == usual and not kept.is_shortened

  later = usual + days(each(1, 9999))
  shortened = Period(midnight, days(14), time.date(later))
  expect shortened.since == later and shortened.is_shortened
}
