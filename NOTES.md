# Notes

## Open questions
- **What do the real services look like?** SPEC.md gives no API, so README.md defines one.
- **Are the numbers right?** SPEC.md gives none. Recent is 14 days, a skill needs 3 exercises, a
  hinted answer earns half credit, and a skill is weak below 60%.
- **Which of several tries counts?** We take the worst try of the last sitting. Guessing until the
  answer is right earns nothing, but coming back another day and solving it does.
- **Whose fault is a mistake on an exercise with several skills?** It counts against each of them.

## Rules that must always hold
1. However often my student tries one exercise, it's one piece of evidence.
2. A skill with too few exercises behind it is called untested, and never weak.
3. I'm never told to set an exercise that my student has attempted, however long ago.
4. A regraded answer counts by its latest grade, and a hint never makes an answer worth more.
5. A likely gap is a weak skill behind a recent mistake, with no weak skill before it.
6. Old attempts are fetched and counted only for skills that have too little recent evidence.
7. If a service fails, I'm told so. I never get a brief that's built on half of the data.
