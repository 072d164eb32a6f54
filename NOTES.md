# Notes

## Open questions
None.

## Rules that must always hold
1. However often my student tries one exercise, it's one piece of evidence.
2. A skill with too few exercises behind it is called untested, and never weak.
3. I'm never told to set an exercise that my student has attempted, however long ago.
4. A regraded answer counts by its latest grade, and an answer that follows a hint in its sitting
   never earns full credit.
5. A likely gap is a weak skill behind a recent mistake, with no weak skill before it.
6. Old attempts are counted only for skills that have too little recent evidence, and are fetched only
   for those skills or for rule 16.
7. If a service fails, I'm told so. I never get a brief that's built on half of the data.
8. The brief is the same whatever size the practice service's pages are.
9. An exercise that the brief says is left out counts toward no skill.
10. A second look can clear a skill, but never makes one weak or untested.
11. Older work never clears a skill whose only two recent exercises were both missed.
12. No page of attempts is fetched for a second look unless a skill gets one and still needs more
    evidence.
13. An exercise with no graded try on or after the `--from` day never counts for or against a skill,
    even in a second look.
14. Without `--from`, nothing is set aside, and the option has no effect on the brief or on the pages
    that are fetched.
15. The "Since" line covers all of the day that it prints.
16. I'm never told to set an exercise that was attempted in the last 14 days, whatever the options, the
    page size or the attempted list.
17. A try that's dated more than 24 hours ahead never counts for or against a skill.

## Other rules
- The services' forms are those in README.md. So are the numbers: recent is 14 days, a skill needs 3
  exercises, a hinted answer earns half credit, and a skill is weak below 60%.
- Of several tries, the worst one of the last sitting counts. Guessing until the answer is right earns
  nothing, but coming back another day and solving it does.
- A mistake on an exercise with several skills counts against each of them.
- A void touches just its own try, so an earlier graded try still counts. Looking for one can mean
  reading the whole history, or back to the `--from` day, if the skill or its second look has too
  little other evidence. The voided try's hints still discount a later answer in that sitting.
- `--from DATE` sets aside the attempts that were made before 00:00 UTC on that day, whenever they were
  regraded. Such a try is like a voided one: it isn't evidence and isn't counted among a sitting's
  tries, but its exercise was attempted, and its hints discount a later answer in that sitting.
- DATE is a real day, written as YYYY-MM-DD, and may be in the future. Anything else exits with 2 and
  gives that form.
- With `--from`, the brief's third line is "Work before DATE is set aside." If that day begins later
  than the recent period would, the period begins with it, and the brief doesn't say to raise `--days`.
- The search for evidence ends at the first attempt that's set aside. Paging goes past it only for the
  hints in an unaided answer's sitting, and for the work that the attempted list may lag behind. The
  latter is read only if a skill behind a mistake has an exercise that isn't on that list.
- The service's attempted list is trusted for old work, and rules 3 and 8 rest on it. It may lack
  recent work, and any since 00:00 UTC 14 days ago. Reading that work doesn't make it recent.
- A skill's list of exercises decides its older work and its suggestions.
- If the curriculum knows none of the recent exercises, the brief has "0 exercises" and names them as
  left out, and the exit code is 0.
- A weak skill with fewer than 3 recent exercises gets a second look, unless it has two and both were
  missed. That judges it on its recent exercises and its newest older ones, up to `--evidence` in all.
  Below 60% it stays weak, and its score, tally, date and examples come from that evidence. Otherwise
  it's cleared, and counts as solid.
- `--evidence` is from 3 to 50, and 10 by default. Any other value exits with 2 and gives the range.
- Cleared skills are listed with their scores just before "Looks solid", and not in it.
- A detailed gap that's judged on no recent exercise says when its latest graded try was.
- A detailed gap with weak skills built on it ends with one to try next, and an exercise for that. Of
  those skills that have no other of them before them, it's the first as gaps are ranked.
- Only the skills behind a recent mistake are judged, so a student with none gets just the summary.
  The attempted list is fetched even then.
- Attempts are read up to 12 hours past the oldest one that's needed, so that no sitting is cut short.
- Paging back for a skill stops once the attempted list shows that there's nothing more to find.
  An exercise with only voided tries so far is still to be found.
- A weak skill is still the gap if a solid or untested one lies between it and the mistake.
- Skills in a cycle of prerequisites are equally early.
- Gaps are ranked by how many recent mistakes they could explain, and then by id.
- The brief details 3 gaps and 3 untested skills. Any other list shows 6 names, and counts the rest.
- An answer, prompt, name or id is shown on one line, and is cut off with "…" after 500 bytes.
- A gap gets up to 3 exercises and an untested skill or one to try next gets 1, beginning with those
  of fewest skills.
- Of two regrades at the same time, the one that's listed last stands.
- A recent exercise that the curriculum doesn't know (a 404 or a 410) is named and left out, even if
  a skill lists it. An unknown skill is an error.
- Other recent work counts for each skill that its exercise names, or that lists it. Older exercises
  aren't looked up, so they count just for the skills that list them.
- An example shows the day of its answer. A "since" date goes by each exercise's latest graded try, so
  an example can be from the day before.
- "Tries dated in the future aren't counted" ends the summary, if there are any that `--from` doesn't
  set aside. It names each exercise once, whatever its grade, in the service's order.
- Dates are printed in UTC, and percentages round down.
- A call gets up to 3 tries of 10 seconds each, not counting those that get a 429, and fetching gives up
  after the tutor's 5 minutes. A response of more than 16 MiB is a failure.
- The pause after a call's first 429 is a quarter of a second, and grows by that much each time, unless
  `Retry-After` asks for more. Once a call has had a 429, its 60 seconds also limit the tries that
  follow other failures, and no new call begins until it has ended.
- `--days` is at most 36,500.
