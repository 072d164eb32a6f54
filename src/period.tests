import ./samples { days, now }

test "a fresh start shortens the period only if it's later than the period would begin" {
  usual = now() - days(14)
  kept = Period(now(), days(14), usual - each(0s, 1us, days(9999)))
  expect kept.since == usual and not kept.is_shortened

  later = usual + each(1us, days(9999))
  shortened = Period(now(), days(14), later)
  expect shortened.since == later and shortened.is_shortened
}
