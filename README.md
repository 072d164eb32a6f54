# Before the Calculus Lesson
A command that prints a short lesson brief for a tutor. It joins a student's recent attempts to a map
of prerequisite skills, and names the earliest weak skills that could explain the mistakes, with
examples and unseen exercises to check them.

## Running it
Build it, and try it on the sample student that test/services.py serves:

    stet build
    python3 test/services.py tmp/main ann

The brief begins like this:

    Lesson brief for ann
    Since 2026-12-24: 6 exercises (2 missed, 1 hinted, 3 unaided).

    Likely gap 1: Exponent laws
      Scored 50% on 3 exercises since 2026-11-26 (1 missed, 1 hinted, 1 unaided).
      Could explain 2 recent mistakes.
      Also weak, and built on it: Chain rule
      Example mistakes:
        [exp-1] Write 1/x³ as a power
          answered "x^(1/3)" on 2026-11-28
      Mistakes in later skills:
        [chain-1] d/dx √(3x+1)
          answered "(3/2)√(3x+1)" on 2027-01-06 (2 tries in that sitting)
        [chain-2] d/dx 1/(x²+1)
          answered "1/(2x)" on 2027-01-05
      Check with [exp-5] Write 1/√x as a power
      Check with [exp-6] Simplify x⁻²·x⁵

For your own services, set `PRACTICE_URL` and `CURRICULUM_URL`, and run `tmp/main STUDENT [--days N]`.
If they need bearer tokens, set `PRACTICE_TOKEN` and `CURRICULUM_TOKEN`. It exits with 0 after a
brief, 1 if a service failed, 2 for a wrong option or setting, and 3 if the brief couldn't be written.

## How it judges
- **Each exercise is one piece of evidence:** the worst try in its last sitting, which is the 12 hours
  up to its latest try. It's recent if that latest try was in the last 14 days, or `--days`.
- **A right answer earns** 100%, or 50% after a hint. The latest regrade replaces the first grade. A
  voided question isn't evidence, but it still counts as attempted.
- **A skill is judged** on all of its recent exercises. If there are fewer than 3, the command pages
  back for older ones to make up the number. With fewer than 3 in all it's untested. Otherwise it's
  weak below 60%.
- **A likely gap** is a weak skill that a recent mistake needs, directly or through prerequisites,
  and that has no weak skill before it.

## What the services have to offer
| Service | GET | Answer |
|-|-|-|
| practice | `/students/ID/attempts` | a page of attempts, newest first |
| practice | `/students/ID/exercises` | a page of the ids of all exercises ever attempted |
| curriculum | `/exercises/ID` | `{"id": "exp-1", "prompt": "…", "skills": ["exp"]}` |
| curriculum | `/skills/ID` | `{"id": "power", "name": "…", "prerequisites": ["exp"], "exercises": […]}`, with whole exercises as above |

A page is `{"items": […], "next": "CURSOR"}`. The next one is at `?cursor=CURSOR`, and on the last
one `next` is null or missing. In an attempt, a grade is `correct`, `wrong` or `void`, `hints` counts
those shown before the answer, and `regrades` may be left out:

    {"exercise": "exp-1", "at": "2027-01-05T16:20:00Z", "answer": "x^-3", "grade": "wrong", "hints": 0,
     "regrades": [{"at": "2027-01-06T08:00:00Z", "grade": "correct"}]}

## What's proved, and what's only tested
These are proved, for whatever has been read from the services:
- Trying an exercise again never adds a piece of evidence, and no skill counts an exercise twice.
- A skill is untested exactly when it has fewer than 3 graded exercises. One that's found to be weak
  rests on at least 3 different exercises of that skill, from the student's own history.
- No recent exercise that a skill lists is left out of its judgment.
- No exercise that's chosen to check a skill is in the student's list of attempted exercises.
- An attempt counts by its latest regrade, and hints never make it worth more.

These are only tested: reading the attempted list to its end, how far it pages back, which try
stands for a sitting, finding and ranking the earliest weak skills, that an unseen exercise is
suggested if there is one, the brief's text, and that a failing service leads to an error and no
brief. The tests compare the whole command with a plain model on generated histories, simulate
network faults, and run the built program on 100,000 attempts.

That attempts come newest first, and that pages don't go round in a circle, is checked on every run.
