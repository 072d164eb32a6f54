#!/usr/bin/env python3
"""Runs the built program over real sockets, on the sample student and on a huge history."""
import os
import subprocess
import time

import services


def brief(*options, **world):
    command = [os.environ["PROGRAM"], "ann", *options]
    return services.run(command, check=True, stdout=subprocess.PIPE, encoding="utf-8", **world).stdout


sample = brief("--evidence", "3")
assert "Likely gap 1: Exponent laws\n  Scored 50% on 3 exercises" in sample, sample
assert 'answered "(3/2)√(3x+1)"' in sample, sample
assert "Check with [exp-5]" in sample and "[exp-4]" not in sample, sample
assert sample.endswith("Looks solid: Power rule\n"), sample

# A second look finds a fourth exercise, which clears the old skill.
sample = brief()
assert "Likely gap 1: Chain rule\n" in sample and "Likely gap 2" not in sample, sample
assert "\nCleared by a second look: Exponent laws (62% on 4 exercises)\n" in sample, sample

# Every lookup of an exercise gets a 429 for a second, which outlasts three tries.
first_tries = {}


def is_limited(path):
    now = time.monotonic()
    return path.startswith("/exercises/") and now - first_tries.setdefault(path, now) < 1


assert brief(is_limited=is_limited) == sample

# A chain of 1,000 skills, and 100,000 mistakes in about a year. The work on the first skill is the
# oldest, so every page has to be read.
skills = [
    services.skill(f"s{n}", f"Skill {n}", [f"s{n - 1}"] if n else [], ["Solve it"] * 60)
    for n in range(1000)
]
attempts = [
    services.attempt(f"s{999 - n // 100}-{n % 50 + 1}", n / 250, "0", "wrong")
    for n in range(100_000)
]
huge = brief(skills=skills, attempts=attempts, page_size=100)
assert "Likely gap 1: Skill 0\n" in huge and "Likely gap 2" not in huge, huge
assert "Check with [s0-51]" in huge and len(huge.splitlines()) < 30, huge

# The largest second look, at nearly every one of those skills.
huge = brief("--evidence", "50", skills=skills, attempts=attempts, page_size=100)
assert "Likely gap 1: Skill 0\n  Scored 0% on 50 exercises" in huge, huge
assert huge.endswith("try next: Skill 1 (0% on 50 exercises)\n    Check with [s1-51] Solve it\n"), huge

# A fresh start some 200 days ago, which sets aside the work on the first half of those skills. The
# gap is the first that still has 3 exercises.
day = attempts[50_000]["at"][:10]
kept = sum(each["at"] >= day for each in attempts)
first = 999 - (kept - 3) // 100
huge = brief("--from", day, "--evidence", "50", skills=skills, attempts=attempts, page_size=100)
assert huge.splitlines()[2] == f"Work before {day} is set aside.", huge
assert f"Likely gap 1: Skill {first}\n" in huge and "Likely gap 2" not in huge, huge
assert "  Skill 0: 0 exercises," in huge and "Check with [s0-51]" in huge, huge

# The newest half of that history again, with a clock that's ten years ahead and with no answers.
ahead = services.attempt("", -3650, None, "correct")
future = [{**ahead, "exercise": each["exercise"]} for each in attempts[:50_000]]
huge = brief("--days", "1", skills=skills, attempts=future + attempts, page_size=100)
assert huge.splitlines()[2].startswith("Tries dated in the future aren't counted: s999-1, "), huge
assert huge.splitlines()[2].endswith(" and 24994 more"), huge
assert "Likely gap 1: Skill 0\n" in huge and "Looks solid" not in huge, huge
