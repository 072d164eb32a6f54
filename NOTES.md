# Notes

## Open questions
None.

## Rules that must always hold
1. However often my student tries one exercise, it's one piece of evidence.
2. A regraded answer counts by its latest grade, and an answer that follows a hint in its sitting
   never earns full credit.
3. These never count for or against a skill, even in a second look: an exercise that the brief says is
   left out, an exercise with no graded try on or after the `--from` day, and a try that's dated more
   than 24 hours ahead.
4. A skill with too few exercises behind it is called untested, and never weak.
5. A second look can clear a skill, but never makes one weak or untested. Older work never clears a
   skill whose only two recent exercises were both missed.
6. A likely gap is a weak skill behind a recent mistake, with no weak skill before it.
7. The "Since" line covers all of the day that it prints.
8. I'm never told to set an exercise that my student has attempted, however long ago. For the last 14
   days, that holds whatever the options, the page size or the attempted list.
9. Old attempts are counted only for skills that have too little recent evidence, and are fetched only
   for those skills or for the 14 days of rule 8. No page is fetched for a second look unless a skill
   gets one and still needs more evidence.
10. The brief is the same whatever size the practice service's pages are.
11. If a service fails, I'm told so. I never get a brief that's built on half of the data.

## Other rules

### Evidence
- A mistake on an exercise with several skills counts against each of them.
- Of two regrades at the same time, the one that's listed last stands.
- A void touches just its own try, so an earlier graded try still counts.
- A try is set aside by `--from`, or is in the future, by its own date and never by a regrade's. The 24
  hours count from when the run began.
- A try that's voided, set aside or in the future isn't counted among a sitting's tries. But its exercise
  was attempted, and its hints discount a later answer in that sitting.

### The curriculum
- A recent exercise that the curriculum doesn't know (a 404 or a 410) is named and left out, even if
  a skill lists it. An unknown skill is an error.
- Other recent work counts for each skill that its exercise names, or that lists it.

### Gaps
- Only the skills behind a recent mistake are judged, so a student with none gets just the summary.
- A weak skill is still the gap if a solid or untested one lies between it and the mistake.
- A cleared skill counts as solid. One that stays weak is reported on its second look's evidence.
- Skills in a cycle of prerequisites are equally early.
- A recent mistake with no weak skill behind it is shown as not explained by a gap.
- Gaps are ranked by how many recent mistakes they could explain, and then by id.
- A detailed gap with weak skills built on it ends with the earliest of them, as the one to try next. Of
  equally early ones, it's the first as gaps are ranked.

### The brief
- With `--from`, the third line is "Work before DATE is set aside." DATE may be in the future. If it
  shortens the recent period, the brief doesn't say to raise `--days`.
- "Tries dated in the future aren't counted" ends the summary, if there are any that `--from` doesn't
  set aside. It names each exercise once, whatever its grade, in the service's order.
- The brief details 3 gaps and 3 untested skills. Any other list shows 6 names, and counts the rest.
- A gap gets up to 3 exercises and an untested skill or one to try next gets 1, beginning with those
  of fewest skills.
- Cleared skills are listed with their scores just before "Looks solid", and not in it.
- A detailed gap that's judged on no recent exercise says when it was last practiced.
- An example shows the day of its answer. A "since" or "Last practiced" date goes by each exercise's
  latest graded try, so an example can be from the day before.
- An answer, prompt, name or id is shown on one line, and is cut off with "…" after 500 bytes.
- Dates are printed in UTC, and percentages round down.

### Paging
- The attempted list is fetched even if there's no recent mistake. For work that's older than 14 days,
  rules 8 and 10 rest on it, though it may lack any work that's recent.
- For rule 8, attempts are read back to 00:00 UTC 14 days ago, even if they're set aside, but only if a
  skill behind a mistake has an exercise that isn't on that list. Reading them doesn't make them recent.
- Attempts are read up to 12 hours past the oldest one that's needed, so that no sitting is cut short.
- Paging back for a skill stops once the attempted list shows that there's nothing more to find, or at
  the first attempt that `--from` sets aside. It goes past that only for the hints in an unaided
  answer's sitting.
- An exercise with only voided tries so far is still to be found. That can mean reading the whole
  history, or back to the `--from` day, if the skill or its second look has too little other evidence.

### Options and calls
- The message for a wrong `--evidence` gives its range, and the one for a `--from` that isn't a real day
  gives the form YYYY-MM-DD.
- It's a failure if pages go round in a circle, or if the curriculum answers about another id.
- Each try of a call gets 10 seconds, and one that gets a 429 isn't among the call's 3. A response of
  more than 16 MiB is a failure.
- The pause after a call's first 429 is a quarter of a second, and grows by that much each time, unless
  `Retry-After` asks for more.
- Once a call has had a 429, it's given up on as soon as its next try would begin more than 60 seconds
  after its first, even after another kind of failure. No new call begins until it has ended.
