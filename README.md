# Before the Calculus Lesson
This command helps a tutor who has five minutes to prepare for a student. It reads the student's
attempts from a practice service, and their skills and prerequisites from a curriculum service. It then
prints a short brief, which names the earliest weak skills that could explain the recent mistakes, with
examples and unseen exercises to check them.

## How it judges
Each exercise counts once, by the worst try in its last **sitting**, which is the 12 hours up to its
latest graded try. A right answer earns 100%, or 50% after a hint in that sitting. The latest regrade
replaces the first grade. A voided try doesn't count, and nor does one that a wrong clock has dated more
than 24 hours in the future.

A skill is judged on its recent exercises, which by default are those of the last 14 days. If there are
fewer than 3, its newest older ones make up the number. With fewer than 3 in all, it's called untested.
Otherwise it's weak if it scores below 60%.

A weak skill with fewer than 3 recent exercises gets a **second look**, which judges it again with more
of its older work. If it then reaches 60%, it's cleared. There's no second look if it has just two
recent exercises and both were missed.

A likely gap is a weak skill that a recent mistake needs, directly or through prerequisites, and that
has no weak skill before it. To check it, the brief suggests exercises that aren't on the **attempted
list**, which is the practice service's list of every exercise that the student has ever tried.

## Getting a brief
Build the command, and try it on the sample student that test/services.py serves:

    stet build
    python3 test/services.py tmp/main ann

The sample's dates move with today's. On 2027-01-08, it printed this:

    Lesson brief for ann
    Since 2026-12-25: 6 exercises (2 missed, 1 hinted, 3 unaided).

    Likely gap 1: Chain rule
      Scored 33% on 3 exercises since 2027-01-05 (2 missed, 0 hinted, 1 unaided).
      Could explain 2 recent mistakes.
      Example mistakes:
        [chain-1] d/dx √(3x+1)
          answered "(3/2)√(3x+1)" on 2027-01-07 (2 tries in that sitting)
        [chain-2] d/dx 1/(x²+1)
          answered "1/(2x)" on 2027-01-06
      No unseen exercise is left to check it with.

    Untested (fewer than 3 graded exercises):
      Composing functions: 0 exercises, needed in 2 recent mistakes
        Check with [compose-1] Write sin(x²) as f(g(x))

    Cleared by a second look: Exponent laws (62% on 4 exercises)

    Looks solid: Power rule

For your own students, set `PRACTICE_URL` and `CURRICULUM_URL`, and run `tmp/main STUDENT`. If the
services need bearer tokens, set `PRACTICE_TOKEN` and `CURRICULUM_TOKEN` too. There are three options:
- **`--days N` says what's recent.** The recent period begins at 00:00 UTC on the day N days ago. N is
  from 1 to 36,500, and is 14 by default.
- **`--evidence N` says how many exercises a second look uses,** if there are that many. N is from 3 to
  50, and is 10 by default. Add `--evidence 3` to the example, and Exponent laws becomes the gap.
- **`--from YYYY-MM-DD` gives a fresh start** to a student who retakes the course. Attempts from before
  00:00 UTC on that day are set aside, and the recent period begins no earlier. Their exercises are
  still never suggested, and a hint at 23:50 still discounts an answer at 00:10.

The command exits with 0 after a brief, 1 if a service failed, 2 for a wrong option or setting, and 3 if
the brief couldn't be written. A call that fails gets up to 3 tries, and one that meets a rate limit (a
429) is tried for up to 60 seconds. The whole run gives up after 5 minutes.

## What the services have to offer
| Service | GET | Answer |
|-|-|-|
| practice | `/students/ID/attempts` | a page of attempts, newest first |
| practice | `/students/ID/exercises` | a page of the attempted list, as exercise ids |
| curriculum | `/exercises/ID` | `{"id": "exp-1", "prompt": "…", "skills": ["exp"]}` |
| curriculum | `/skills/ID` | `{"id": "power", "name": "…", "prerequisites": ["exp"], "exercises": […]}`, with whole exercises as above |

A page is `{"items": […], "next": "CURSOR"}`. The next one is at `?cursor=CURSOR`, and on the last
one `next` is null or missing. In an attempt, a grade is `correct`, `wrong` or `void`, `hints` counts
those shown before the answer, and `regrades` may be left out. A null or missing `answer` is an empty
one, which counts by its grade:

    {"exercise": "exp-1", "at": "2027-01-05T16:20:00Z", "answer": "x^-3", "grade": "wrong", "hints": 0,
     "regrades": [{"at": "2027-01-06T08:00:00Z", "grade": "correct"}]}

## Limits to know
- **A wrong curriculum address can still give a brief.** A recent exercise that the curriculum doesn't
  know is named and left out. So if the brief has "0 exercises" and leaves them all out, check
  `CURRICULUM_URL`, even though the exit code is 0.
- **The attempted list is trusted for work from before the last 14 days.** If it omits such an exercise,
  that one may be suggested, or never be found. A weak skill can then be called untested, a second look
  can go by too little, and the brief can depend on the page size.
- **A skill's list of exercises is trusted too,** since only recent exercises are looked up. Old work on
  an exercise that it doesn't list is missed, and one that it lists may be suggested though it can't be
  looked up. If it lists a recent exercise that doesn't name the skill, a mistake there can count
  against a gap that isn't said to explain it.
- **A page without `next` is the last,** even if it has a cursor under another name.
- **Pages that shift during a run** can overcount an exercise's tries, or fail the run.
- **A record that's malformed or out of order fails the run** if its page is fetched, even if the brief
  doesn't need it. Otherwise it goes unnoticed, so this can depend on the page size.

## What's proved, and what's only tested
The proofs start from the data that the command has taken in, and end at its verdicts. Within those
bounds, these are proved:
- An exercise counts once, by the worst try of its last sitting and by its latest regrade. A hint in
  that sitting lowers a right answer's credit, though the figure of 50% is only tested.
- Work that's set aside, left out or dated in the future is never evidence for a skill.
- A skill is untested, weak or cleared exactly as "How it judges" says.
- The likely gaps are exactly the skills described there, however long the chain of prerequisites.
- No exercise that's chosen to check a skill is on the attempted list.
- The command stops reading attempts only when older ones couldn't change any verdict. This assumes
  that the attempted list lacks only work that's recent or from the last 14 days.
- No brief is written once the code that fetches attempts, exercises or skills reports a failure.

What lies on either side is only tested. That includes reading the options and the services' answers,
noticing a failed call or an unknown exercise, the retries and time limits, and sending each token to
its own service. It also includes writing the brief, with its numbers, dates, ranking, examples and
suggestions. It's only tested, too, that the brief is the same at any page size, that no needless page is
fetched, and that work from the last 14 days is never suggested when the attempted list lacks it.

The tests compare whole briefs for generated students with those of a slow, plain model. They also
simulate failing services, and run the built program on up to 150,000 attempts. Most of those that run
the whole command are in src/scenes/, with a file for each subject. To check everything, run
`stet prove --thorough`, and then `stet test --thorough --scripts`.
