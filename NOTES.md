# Notes

## Open questions
- **What do the real services look like?** SPEC.md gives no API, so README.md defines one.
- **Are the numbers right?** SPEC.md gives none. Recent is 14 days, a skill needs 3 exercises, a
  hinted answer earns half credit, and a skill is weak below 60%.
- **Which of several tries counts?** We take the worst try of the last sitting. Guessing until the
  answer is right earns nothing, but coming back another day and solving it does.
- **Whose fault is a mistake on an exercise with several skills?** It counts against each of them.
- **Does voiding one try void the whole exercise?** We say no, so an earlier graded try still counts.
  Looking for one can mean reading the whole history, if the skill has too little other evidence.
  The voided try's hints still discount a later answer in that sitting.
- **Is the service's attempted list really full?** SPEC.md says so, and we trust it for old work. If
  it omits an old exercise, rules 3 and 8 can fail: a weak skill may be called untested, and that
  exercise suggested. The alternative is to read the whole history on nearly every run.
- **Should it be an error if the curriculum knows none of the recent exercises?** We print a brief of
  "0 exercises" that names them as left out, and exit with 0. A wrong path in `CURRICULUM_URL` looks
  just like that, but so does a student whose only recent exercise has been retired.
- **If a skill's list and an exercise's own record disagree, which is right?** We use both for recent
  work, and just the list for older work and suggestions. So an old mistake on an unlisted exercise
  is missed, an exercise that can't be looked up may be suggested, and a mistake can count against a
  gap that isn't said to explain it. Going by the records would take a call for each older exercise.

## Rules that must always hold
1. However often my student tries one exercise, it's one piece of evidence.
2. A skill with too few exercises behind it is called untested, and never weak.
3. I'm never told to set an exercise that my student has attempted, however long ago.
4. A regraded answer counts by its latest grade, and an answer that follows a hint in its sitting
   never earns full credit.
5. A likely gap is a weak skill behind a recent mistake, with no weak skill before it.
6. Old attempts are fetched and counted only for skills that have too little recent evidence.
7. If a service fails, I'm told so. I never get a brief that's built on half of the data.
8. The brief is the same whatever size the practice service's pages are.
9. An exercise that the brief says is left out counts toward no skill.

## Other rules
- Only the skills behind a recent mistake are judged, so a student with none gets just the summary.
  The attempted list is fetched even then.
- Attempts are read up to 12 hours past the oldest one that's needed, so that no sitting is cut short.
- Paging back for a skill stops once the attempted list shows that there's nothing more to find.
  An exercise with only voided tries so far is still to be found.
- A weak skill is still the gap if a solid or untested one lies between it and the mistake.
- Skills in a cycle of prerequisites are equally early.
- Gaps are ranked by how many recent mistakes they could explain, and then by id.
- The brief details 3 gaps and 3 untested skills. Any other list shows 6 names, and counts the rest.
- An answer, prompt, name or id is shown on one line, and is cut off with "…" after 500 bytes.
- A gap gets up to 3 exercises and an untested skill gets 1, beginning with those of fewest skills.
- Of two regrades at the same time, the one that's listed last stands.
- A recent exercise that the curriculum doesn't know (a 404 or a 410) is named and left out, even if
  a skill lists it. An unknown skill is an error.
- Other recent work counts for each skill that its exercise names, or that lists it. Older exercises
  aren't looked up, so they count just for the skills that list them.
- An example shows the day of its answer. A "since" date goes by each exercise's latest graded try, so
  an example can be from the day before.
- An attempt that's dated in the future is recent. Dates are printed in UTC.
- A call gets up to 3 tries of 10 seconds each, and fetching gives up after the tutor's 5 minutes.
  A response of more than 16 MiB is a failure.
- `--days` is at most 36,500.
