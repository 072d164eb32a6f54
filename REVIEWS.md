# Reviews
The owner has since settled questions 1 to 16. The program changed for 2, 9, 13, 14 and 15, and stays
as it was for the others.

## 2027-01-08, after the fresh start (fb659c7)
**No bug was found.** These were tried on the built program, against stand-in services:
- 1,500 random worlds, at page sizes 1, 3 and 1,000, against a model written for this review. They had
  ties, voids, regrades, cycles, time zones, a lagging list, and tries at the edges of a sitting and of
  the `--from` day. Verdicts and scores agreed, and nothing attempted was suggested.
- 500 worlds without `--from`, whose briefs and requests matched the build from before that option.
- Odd dates and options, ids and cursors with `/ ? # %`, and answers with control characters.
- Ten kinds of bad answer to each of the four calls, and replies that were cut, dropped or late. A slow
  service was given up on at 5 minutes.
- 100,000 attempts on a chain of 1,000 skills: 1.4 s, or 17 s and 1.9 GB with `--days 36500`.

### For the owner to decide
README.md or NOTES.md allows each of these, but each could hurt a tutor. All were seen. In the examples,
Factoring (f1 to f15) comes before Limits (l1 to l6), and l4 to l6 were missed in the last three days.

1. **Should a short attempted list go unnoticed?** l3 was right 20 days ago, and f1 to f3 were missed 40
   to 42 days ago but aren't on the list. At page size 50 the gap is Factoring. At size 1 it's Limits,
   and f1 is suggested, with no warning. `--from` adds a case: f9 was right 15 days ago, and f1 was
   missed 20 days ago and isn't listed yet. At size 1, `--days 30` rules f1 out, but adding a `--from`
   of 5 days ago suggests it.
2. **Should a rate limit cost the whole brief?** With 30 recent exercises and a curriculum that answers
   429 past 10 calls a second, the three tries are used up in 0.2 s, and it exits with 1. At 5 calls a
   second with `Retry-After: 1`, it does so in 2 s. Each failed five runs of five. The tutor is told,
   but a few more seconds of waiting would have given a brief.
3. **Should a set-aside hint decide the gap?** In the ticket's case 6, give the 23:50 try at f6 a hint.
   Factoring goes from solid to the gap, at 50%, though the brief says that the earlier work is set
   aside. This is the first open question in NOTES.md.
4. **Should a wrong curriculum address exit with 0?** With a wrong path, the brief has "0 exercises",
   and says that l4 to l6 "aren't in the curriculum". A stray 404 for l5 alone names it as left out,
   and turns the gap in Limits into "No likely gap".
5. **Should the brief warn when a skill's list and an exercise disagree?** Three old misses that
   Factoring doesn't list leave it untested, with 0 exercises. A recent miss that it lists, but that
   names another skill, is shown both as the gap's example and under "Not explained by a gap". A listed
   exercise that can't be looked up is still suggested.
6. **Can the real service's pages shift, or come out of order?** If cursors are offsets and the student
   answers during a run, one new attempt made a single try read "2 tries in that sitting", and two made
   it exit with 1. Order is only checked as far as is read: a list sent oldest first, at page size 1,
   gave "No graded attempts" and exit code 0.
7. **Should one voided try mean reading the whole history?** With f1 only voided and no other work on
   Factoring, all 991 pages were fetched. A slow service would run out of the 5 minutes.
8. **Should a student who needs hints for everything get a gap?** Five recent Limits exercises, all right
   after hints, score 50%. Since none was missed, the brief is just the summary.

## 2027-01-08, a second review of the same code (ccff3d2)
**No bug was found.** This one looked where the first didn't, again on the built program:
- The brief's whole text, with its ranking, examples, suggestions and skill to try next. It matched a
  new model in 2,000 random worlds at page sizes 1, 7 and 500. They had exercises with no skill or
  several, and ones that were unlisted, listed twice or unknown.
- HTTPS with a good, an untrusted and a misnamed certificate. Tokens, addresses with a path or a query,
  HTTP/1.0, gzip, chunks, redirects, closed connections, a dripping reply and pages that never end.
- Null, extra and mistyped JSON fields, years from 0 to 9999, odd student ids, and a full or closed output.
- Other large shapes, each done in about 3 s or less: 19,000 recent misses in one skill, 500 skills that
  each need all before them, 100,000 tries at one exercise, and a page on either side of 16 MiB.

### For the owner to decide
All were seen, and only 13 ends in an error. The examples use the same Factoring and Limits as above.

9. **Should the recent period begin at midnight?** It begins at the time of day of the run, but the
   brief prints only the date. At 01:16 UTC on 2027-01-08, three misses at 00:05 on 2026-12-25 gave "No
   graded attempts since 2026-12-25". With `--from 2026-12-25` the next line says that only the work
   before that day is set aside, and they're still left out. `--days 15` finds the gap in Limits.
10. **Should shared mistakes outweigh a skill's own exercises?** f1 to f12 were unaided 15 to 16 days ago,
    and Factoring looks solid. If l4 to l6 also name Factoring, it's the gap, at 0%. Those three count
    as its recent work, so it gets no second look, and the twelve right answers aren't mentioned.
11. **Should doing it again the next morning erase a mistake?** l4 to l6 were missed after hints, and
    then answered right. If that's 11.9 hours later, Limits is the gap, at 0%. If it's 12.1 hours later,
    the whole brief is "3 exercises (0 missed, 0 hinted, 3 unaided)".
12. **Should very old work be the gap, behind a solid skill?** Put Arithmetic before Factoring, with three
    hinted right answers 700 days ago. Ten Factoring exercises were unaided 5 days ago. The gap is
    Arithmetic, where nothing was ever missed, and Limits comes after it. The brief does give the date.
13. **Should one bad record that isn't needed cost the brief?** l3 was right 20 days ago, and an unrelated
    attempt from 500 days ago has `"answer": null`. At page size 1 there's a brief. At size 50 it exits
    with 1, even if `--from` sets that attempt aside. The record breaks README.md's form, but a skipped
    question could well look like that.
14. **Should a small `--days` trust the attempted list sooner?** This adds to question 1. The list lags by
    3 days, l4 to l6 were missed today, l3 was right 2 days ago, and f1 was missed 3 days ago. By default
    f1 is ruled out. With `--days 1` at page size 1, it's suggested.
15. **Should an attempt from the far future count?** Right answers to l4 to l6 that are dated in 2035, as
    from a wrong clock, hide this week's three misses. The brief is just "0 missed, 0 hinted, 3 unaided".
16. **Should a missing `next` mean the last page?** If the service calls it `next_cursor`, only the first
    page of each list is read. With f1 to f3 missed 40 days ago and a page size of 2, the gap in
    Factoring became "No likely gap", f3 was suggested, and the exit code was 0.
