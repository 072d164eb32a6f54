import ./samples { days, now, since_midnight }

test "a fresh start shortens the period only if it's later than the period would begin" {
  usual = now() - since_midnight(14)
  kept = Cutoffs(now(), days(14), time.date(usual - days(each(0, 1, 9999))))
  expect kept.since == usual and not kept.is_shortened

  later = usual + days(each(1, 9999))
  shortened = Cutoffs(now(), days(14), time.date(later))
  expect shortened.since == later and shortened.is_shortened
}
