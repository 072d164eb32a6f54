# Before the Calculus Lesson
A command that prints a short lesson brief for a tutor. It joins a student's recent attempts to a map
of prerequisite skills, and names the earliest weak skills that could explain the mistakes, with
examples and unseen exercises to check them.

## Running it
Build it, and try it on the sample student that test/services.py serves:

    stet build
    python3 test/services.py tmp/main ann

It prints a brief like this:

    Lesson brief for ann
    Since 2026-12-25: 6 exercises (2 missed, 1 hinted, 3 unaided).

    Likely gap 1: Chain rule
      Scored 33% on 3 exercises since 2027-01-05 (2 missed, 0 hinted, 1 unaided).
      Could explain 2 recent mistakes.
      Example mistakes:
        [chain-1] d/dx √(3x+1)
          answered "(3/2)√(3x+1)" on 2027-01-07 (2 tries in that sitting)
        [chain-2] d/dx 1/(x²+1)
          answered "1/(2x)" on 2027-01-06
      No unseen exercise is left to check it with.

    Untested (fewer than 3 graded exercises):
      Composing functions: 0 exercises, needed in 2 recent mistakes
        Check with [compose-1] Write sin(x²) as f(g(x))

    Cleared by a second look: Exponent laws (62% on 4 exercises)

    Looks solid: Power rule

Add `--evidence 3`, and Exponent laws is the gap. The brief then says when it was last practiced, and
names Chain rule as the skill to try next if it checks out.

For your own services, set `PRACTICE_URL` and `CURRICULUM_URL`, and run
`tmp/main STUDENT [--days N] [--evidence N] [--from DATE]`. If they need bearer tokens, set
`PRACTICE_TOKEN` and `CURRICULUM_TOKEN`. It exits with 0 after a brief, 1 if a service failed, 2 for a
wrong option or setting, and 3 if the brief couldn't be written.

If a service answers 429, the call is tried again with growing pauses, and never sooner than a
`Retry-After` asks. The command gives up when the next try would begin more than 60 seconds after the
call's first. Other failures get 3 tries, and the whole run 5 minutes.

If the curriculum knows none of the recent exercises, the brief has "0 exercises" and names them as
left out, and the exit code is still 0. **A wrong curriculum address looks like that** when its server
answers 404, so check `CURRICULUM_URL` if you see it.

## How it judges
- **Each exercise is one piece of evidence:** the worst try in its last sitting, which is the 12 hours
  up to its latest graded try. It's recent if that try was at or after 00:00 UTC on the day 14 days
  ago, or `--days` ago.
- **A right answer earns** 100%, or 50% after a hint in the same sitting. The latest regrade replaces
  the first grade. A voided try isn't evidence, but its hints still count against later answers, and
  its exercise still counts as attempted.
- **A try from a wrong clock,** dated more than 24 hours after the run began, is like a voided one, and
  the summary names its exercise. That goes by the try's date, and never a regrade's.
- **A skill is judged** on all of its recent exercises. If there are fewer than 3, the command pages
  back for older ones to make up the number. With fewer than 3 in all it's untested. Otherwise it's
  weak below 60%.
- **A weak skill gets a second look** if it has fewer than 3 recent exercises, unless it has two and
  both were missed. Its newest older exercises then make up `--evidence` (3 to 50, and 10 by default),
  or as many as there are. Below 60% it stays weak, and is reported on that evidence. Otherwise it's
  cleared, and counts as solid.
- **A likely gap** is a weak skill that a recent mistake needs, directly or through prerequisites,
  and that has no weak skill before it. If it's judged on no recent exercise, the brief says when it
  was last practiced. If weak skills are built on it, the earliest of them is named to try next.

## A fresh start
For a student who retakes the course, `--from 2026-09-01` sets aside the attempts that were made before
00:00 UTC on that day, and the brief says so. They aren't evidence, even in a second look, and the
command doesn't page through them to find any. If that day begins later than the recent period would,
the period begins with it.

The earlier work still matters in two ways:
- **Its exercises are never suggested.** The attempted list may lag, so set-aside attempts from the last
  14 days are still read when there's an exercise to suggest.
- **Its hints still count within a sitting.** After a hint at 23:50, a right answer at 00:10 earns 50%.
  So the 12 hours before an unaided answer are still read.

## What the services have to offer
| Service | GET | Answer |
|-|-|-|
| practice | `/students/ID/attempts` | a page of attempts, newest first |
| practice | `/students/ID/exercises` | a page of the ids of all exercises ever attempted |
| curriculum | `/exercises/ID` | `{"id": "exp-1", "prompt": "…", "skills": ["exp"]}` |
| curriculum | `/skills/ID` | `{"id": "power", "name": "…", "prerequisites": ["exp"], "exercises": […]}`, with whole exercises as above |

A page is `{"items": […], "next": "CURSOR"}`. The next one is at `?cursor=CURSOR`, and on the last
one `next` is null or missing. In an attempt, a grade is `correct`, `wrong` or `void`, `hints` counts
those shown before the answer, and `regrades` may be left out. A null or missing `answer` is an empty
one, which counts by its grade:

    {"exercise": "exp-1", "at": "2027-01-05T16:20:00Z", "answer": "x^-3", "grade": "wrong", "hints": 0,
     "regrades": [{"at": "2027-01-06T08:00:00Z", "grade": "correct"}]}

The command relies on two of these lists, and can't tell if they're wrong:
- **The attempted list** is trusted to be full, though it may lack any work since 00:00 UTC 14 days
  ago, whatever the options. So the attempts are read back that far if a skill behind a mistake has an
  exercise that isn't on it. If it omits an older exercise, that exercise may be suggested, and paging
  may stop before it's found. A weak skill can then be called untested, a second look can go by too
  little, and the brief can depend on the page size.
- **A skill's list of exercises** decides its older work and its suggestions, since only recent
  exercises are looked up. So old work on an exercise that it doesn't list is missed, and one that
  it lists may be suggested though it can't be looked up. If it lists a recent exercise that doesn't
  name the skill, a mistake there can count against a gap that isn't said to explain it.

Paging has three more limits:
- **A page without `next` is the last,** even if it has a cursor under another name.
- **Pages that shift during a run** can overcount an exercise's tries, or fail the run.
- **Whether a malformed old record is met can depend on the page size.** Any such record on a page
  that's fetched is a failure, even if the brief doesn't need it.

## What's proved, and what's only tested
The proofs start from the data that the command has taken in, and end at its verdicts. So every rule
below rests on these jobs, which are only tested:
- **Reading the options,** so that `--days`, `--from` and `--evidence` take effect.
- **Reading the services' answers:** taking in each attempt on a page, telling which page is the last,
  and keeping the curriculum's lists of skills, prerequisites and exercises as they were sent.
- **Leaving out a recent exercise only if the curriculum doesn't know it.** Below, a "recent mistake"
  is one that wasn't left out.
- **Writing the brief,** with its percentages, counts and dates, and its list of tries from the future.

**Evidence.** These are proved:
- Trying an exercise again never adds a second piece of evidence, and no skill counts one twice.
- An attempt counts by its latest regrade.
- An exercise counts by the worst graded try of its last sitting, with that try's answer and date.
- The fresh start sets aside just the attempts that were made before it. An exercise with no graded try
  since then counts for no skill, even in a second look.
- The recent period begins at 00:00 UTC on its first day, which is the fresh start if that's later.
- A try that's dated more than 24 hours ahead counts for no skill, even in a second look.
- A right answer earns less after a hint in its sitting, even one on a voided or set-aside try.
- A skill is judged on all of the recent work on its exercises, and on its newest older work only to
  make up 3, or the size of a second look. It's untested exactly when that's fewer than 3, and
  otherwise weak exactly below 60%.
- A skill gets a second look exactly as described above, and is cleared exactly if it passes. That
  never makes a skill weak or untested, and a second look at just 3 exercises changes nothing.
- A skill whose only two recent exercises were both missed is weak or untested, whatever came before.
- A recent exercise that's named as left out counts for no skill. Any other counts for each judged
  skill that it names.

**Paging.** These are proved:
- Paging stops before the last page only when no older attempts could change the recent work, or the
  evidence that any skill is judged on. For the skills, this assumes that the attempted list has all
  of the work that's neither recent nor from the last 14 days. Nothing checks that.
- Once the recent work is read, a page is fetched for evidence only when a skill needs it. A skill with
  3 recent exercises never does. One with 3 in all needs more only for a second look, or to reach the
  start of a sitting.
- A skill needs no more pages once the fresh start is passed, except to look for hints in the 12 hours
  before an unaided answer.
- If there's an exercise to suggest, paging goes back to 00:00 UTC 14 days ago, whatever the options, in
  case the attempted list lags. That takes no page if there's none, or if the recent period covers it.

Only tested: that no other page of attempts is fetched needlessly, and that the brief is the same at any
page size.

**Gaps.** These are proved:
- The gaps are exactly the weak skills that lie behind a recent mistake and have no weak skill before
  them. Skills in a cycle of prerequisites are equally early.
- Every skill behind a recent mistake is fetched and judged, however long the chain of prerequisites.
- A recent mistake is called unexplained exactly when no weak skill lies behind it. If a weak skill lies
  behind any of them, there's a gap.
- The attempted list is read to its last page, and no exercise that's chosen to check a skill is on it.
  Fewer are found than were wanted only if the skill has no more unseen ones.

Only tested: the ranking, the example mistakes, which gap a later weak skill is shown under, and which
one to try next. It's also only tested that the unseen exercises reach the brief, and that none is an
attempted one from the last 14 days that isn't on the list yet.

**Failures.** It's proved that no brief is written once the code that fetches pages, exercises or skills
reports a failure. That it reports every failed call, and doesn't take one for an empty page or an
unknown exercise, is only tested. So are the retries, the waits for a rate limit, the time limits and
the error messages.

Every run checks that attempts come newest first, that pages don't go round in a circle, and that the
curriculum answers about the id that it was asked for. An attempt that's out of order on a page that's
never fetched goes unnoticed.

**The tests** compare the whole brief, and the number of pages of attempts that were fetched, with
those of a plain model, which sees the full history at once. Their generated worlds have up to 16
skills, page sizes from 1 to 1,000, voided and regraded tries, cycles, and exercises that are unlisted
or unknown. Those of mostly old work are run with `--evidence` from 3 to 50. Many are run with `--from`
too, on days that cut sittings in two, or with `--days` from 1 to 30, a wrong clock or an attempted list
that lags. A test checks that the worlds reach each part of the brief and overflow each list, but for
the cleared skills and the future's tries, whose lists have tests of their own. Other tests check each
example and suggestion against the service's records, run at any time of day, regrade all of the
set-aside work, send very long texts and spoiled fields, mix 429s with other failures, simulate network
faults, and run the built program on up to 150,000 attempts.
