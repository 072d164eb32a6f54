# Before the Calculus Lesson
A command that prints a short lesson brief for a tutor. It joins a student's recent attempts to a map
of prerequisite skills, and names the earliest weak skills that could explain the mistakes, with
examples and unseen exercises to check them.

## Running it
Build it, and try it on the sample student that test/services.py serves:

    stet build
    python3 test/services.py tmp/main ann

The brief begins like this:

    Lesson brief for ann
    Since 2026-12-24: 6 exercises (2 missed, 1 hinted, 3 unaided).

    Likely gap 1: Exponent laws
      Scored 50% on 3 exercises since 2026-11-26 (1 missed, 1 hinted, 1 unaided).
      Could explain 2 recent mistakes.
      Also weak, and built on it: Chain rule
      Example mistakes:
        [exp-1] Write 1/x³ as a power
          answered "x^(1/3)" on 2026-11-28
      Mistakes in later skills:
        [chain-1] d/dx √(3x+1)
          answered "(3/2)√(3x+1)" on 2027-01-06 (2 tries in that sitting)
        [chain-2] d/dx 1/(x²+1)
          answered "1/(2x)" on 2027-01-05
      Check with [exp-5] Write 1/√x as a power
      Check with [exp-6] Simplify x⁻²·x⁵

For your own services, set `PRACTICE_URL` and `CURRICULUM_URL`, and run `tmp/main STUDENT [--days N]`.
If they need bearer tokens, set `PRACTICE_TOKEN` and `CURRICULUM_TOKEN`. It exits with 0 after a
brief, 1 if a service failed, 2 for a wrong option or setting, and 3 if the brief couldn't be written.

## How it judges
- **Each exercise is one piece of evidence:** the worst try in its last sitting, which is the 12 hours
  up to its latest graded try. It's recent if that try was in the last 14 days, or `--days`.
- **A right answer earns** 100%, or 50% after a hint in the same sitting. The latest regrade replaces
  the first grade. A voided try isn't evidence, but its hints still count against later answers, and
  its exercise still counts as attempted.
- **A skill is judged** on all of its recent exercises. If there are fewer than 3, the command pages
  back for older ones to make up the number. With fewer than 3 in all it's untested. Otherwise it's
  weak below 60%.
- **A likely gap** is a weak skill that a recent mistake needs, directly or through prerequisites,
  and that has no weak skill before it.

## What the services have to offer
| Service | GET | Answer |
|-|-|-|
| practice | `/students/ID/attempts` | a page of attempts, newest first |
| practice | `/students/ID/exercises` | a page of the ids of all exercises ever attempted |
| curriculum | `/exercises/ID` | `{"id": "exp-1", "prompt": "…", "skills": ["exp"]}` |
| curriculum | `/skills/ID` | `{"id": "power", "name": "…", "prerequisites": ["exp"], "exercises": […]}`, with whole exercises as above |

A page is `{"items": […], "next": "CURSOR"}`. The next one is at `?cursor=CURSOR`, and on the last
one `next` is null or missing. In an attempt, a grade is `correct`, `wrong` or `void`, `hints` counts
those shown before the answer, and `regrades` may be left out:

    {"exercise": "exp-1", "at": "2027-01-05T16:20:00Z", "answer": "x^-3", "grade": "wrong", "hints": 0,
     "regrades": [{"at": "2027-01-06T08:00:00Z", "grade": "correct"}]}

## What's proved, and what's only tested
The proofs cover whatever has been read from the services, and end at the diagnosis. Reading the
services' JSON and writing the brief's text are only tested.

**Evidence.** These are proved:
- Trying an exercise again never adds a second piece of evidence, and no skill counts one twice.
- An attempt counts by its latest regrade. As each one is read, it stands for its exercise exactly if
  it's the latest graded try, or the worst so far in that sitting, with its own answer and date.
- A right answer earns less after a hint in its sitting, even one on a voided try.
- A skill is judged on all of the recent work on its exercises, and on its newest older work only to
  make up 3. It's untested exactly when that's fewer than 3, and otherwise weak exactly below 60%.
- A recent exercise that's named as left out counts for no skill. Any other counts for each judged
  skill that it names.

Only tested: that each attempt on a page is read, the count of tries, where the recent period begins,
and that a skill's list of exercises is otherwise just as the curriculum sent it.

**Paging.** These are proved:
- Paging stops before the last page only when no older attempts could change the recent work, or the
  evidence that any skill is judged on. For the skills, this assumes that the service's attempted
  list has every exercise whose graded attempts are all older than the recent period. Nothing checks
  that. The list may lag behind the recent work.
- Paging back for the skills fetches a page only when one of them asks for it. A skill with 3 recent
  exercises never does.

Only tested: telling which page is the last, that no other page of attempts is fetched needlessly,
and that the brief's text is the same at any page size.

**Gaps.** These are proved:
- The gaps are exactly the weak skills that lie behind a recent mistake and have no weak skill before
  them. Each other skill behind a mistake is found to be weak, untested or solid, by its evidence.
- Every skill behind a recent mistake is fetched, however long the chain of prerequisites.
- A recent mistake is unexplained exactly when no weak skill lies behind it, and there's no gap only
  if that's so of every one. That holds even if prerequisites form a cycle.
- The student's list of attempted exercises is read to its last page, and no exercise that's chosen
  to check a skill is on it. The search for them falls short only if the skill has no more unseen ones.

Only tested: how many mistakes a skill could explain, the ranking, the example mistakes, which gap a
later weak skill is shown under, and that the unseen exercises which were found reach the brief.

**Failures.** It's proved that no brief is written after a failure to get a page, an exercise or a
skill. Which answers count as failures, the retries, the time limit and the error messages are only
tested. That attempts come newest first, that pages don't go round in a circle, and that the
curriculum answers about the id that it was asked for, is checked on every run.

**The tests** compare the whole brief, and the number of pages of attempts that were fetched, with
those of a plain model, which sees the full history at once. Their generated worlds have up to 16
skills, page sizes from 1 to 1,000, voided and regraded tries, cycles, and exercises that are unlisted
or unknown. A test checks that they reach each part of the brief, and overflow each list. Other tests
check each example against the service's records, send very long texts, simulate network faults, and
run the built program on 100,000 attempts.
