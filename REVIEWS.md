# Reviews

## 2027-01-08, after the fresh start (fb659c7)
**No bug was found.** These were tried on the built program, against stand-in services:
- 1,500 random worlds, at page sizes 1, 3 and 1,000, against a model written for this review. They had
  ties, voids, regrades, cycles, time zones, a lagging list, and tries at the edges of a sitting and of
  the `--from` day. Verdicts and scores agreed, and nothing attempted was suggested.
- 500 worlds without `--from`, whose briefs and requests matched the build from before that option.
- Odd dates and options, ids and cursors with `/ ? # %`, and answers with control characters.
- Ten kinds of bad answer to each of the four calls, and replies that were cut, dropped or late. A slow
  service was given up on at 5 minutes.
- 100,000 attempts on a chain of 1,000 skills: 1.4 s, or 17 s and 1.9 GB with `--days 36500`.

### For the owner to decide
README.md or NOTES.md allows each of these, but each could hurt a tutor. All were seen. In the examples,
Factoring (f1 to f15) comes before Limits (l1 to l6), and l4 to l6 were missed in the last three days.

1. **Should a short attempted list go unnoticed?** l3 was right 20 days ago, and f1 to f3 were missed 40
   to 42 days ago but aren't on the list. At page size 50 the gap is Factoring. At size 1 it's Limits,
   and f1 is suggested, with no warning. `--from` adds a case: f9 was right 15 days ago, and f1 was
   missed 20 days ago and isn't listed yet. At size 1, `--days 30` rules f1 out, but adding a `--from`
   of 5 days ago suggests it.
2. **Should a rate limit cost the whole brief?** With 30 recent exercises and a curriculum that answers
   429 past 10 calls a second, the three tries are used up in 0.2 s, and it exits with 1. At 5 calls a
   second with `Retry-After: 1`, it does so in 2 s. Each failed five runs of five. The tutor is told,
   but a few more seconds of waiting would have given a brief.
3. **Should a set-aside hint decide the gap?** In the ticket's case 6, give the 23:50 try at f6 a hint.
   Factoring goes from solid to the gap, at 50%, though the brief says that the earlier work is set
   aside. This is the first open question in NOTES.md.
4. **Should a wrong curriculum address exit with 0?** With a wrong path, the brief has "0 exercises",
   and says that l4 to l6 "aren't in the curriculum". A stray 404 for l5 alone names it as left out,
   and turns the gap in Limits into "No likely gap".
5. **Should the brief warn when a skill's list and an exercise disagree?** Three old misses that
   Factoring doesn't list leave it untested, with 0 exercises. A recent miss that it lists, but that
   names another skill, is shown both as the gap's example and under "Not explained by a gap". A listed
   exercise that can't be looked up is still suggested.
6. **Can the real service's pages shift, or come out of order?** If cursors are offsets and the student
   answers during a run, one new attempt made a single try read "2 tries in that sitting", and two made
   it exit with 1. Order is only checked as far as is read: a list sent oldest first, at page size 1,
   gave "No graded attempts" and exit code 0.
7. **Should one voided try mean reading the whole history?** With f1 only voided and no other work on
   Factoring, all 991 pages were fetched. A slow service would run out of the 5 minutes.
8. **Should a student who needs hints for everything get a gap?** Five recent Limits exercises, all right
   after hints, score 50%. Since none was missed, the brief is just the summary.
