import ./samples { marked, skill_of, survey_of }

fn ids(findings: [Finding]) -> Text { findings.map(finding => finding.id[..]).join(" ") }

// The skill c builds on b, which builds on a.
fn chain(a: Str, b: Str, c: Str) -> Diagnosis {
  map = [skill_of("c", ["b"]), skill_of("b", ["a"]), skill_of("a")]
  diagnose(survey_of(map, marked("c", c) + marked("b", b) + marked("a", a)))
}

test "the gap is the earliest weak skill, whatever lies between" {
  found = chain("xx+", each("", "+++"), "xxx")
  expect ids(found.gaps) == "a" and ids(found.also_weak) == "c"
  expect ids(chain("+++", "hhh", "xxx").gaps) == "b"
}

test "an untested prerequisite is neither a gap nor a reason to pass over one" {
  found = chain("xx", "xxx", "x++")
  expect (ids(found.gaps), ids(found.untested), ids(found.solid)) == ("b", "a", "c")
}

test "a weak skill that no mistake needs isn't a gap" {
  found = chain("x++", "+++", "hhh")
  expect found.gaps.is_empty() and found.also_weak.is_empty()
}

test "a gap comes with its own mistakes, later ones and unseen exercises" {
  gap = chain("+xxx", "+++", "x").gaps[0]
  expect gap.explains == 4
  expect gap.own_mistakes.map(work => work.exercise.id) == ["a2", "a3"]
  expect gap.later_mistakes.map(work => work.exercise.id) == ["c1"]
  expect gap.checks.map(exercise => exercise.id) == ["a5", "a6"]
}

test "separate gaps are ranked by the mistakes that they explain, and then by id" {
  map = [skill_of("c"), skill_of("b"), skill_of("a")]
  tries = marked("c", "xx+") + marked("b", "xxx") + marked("a", "xx+")
  expect ids(diagnose(survey_of(map, tries)).gaps) == "b a c"
}

test "weak skills that require each other, or themselves, are still gaps" {
  map = [skill_of("a", ["b"]), skill_of("b", ["a"]), skill_of("c", ["c"])]
  tries = marked("a", "xxx") + marked("b", "xxx") + marked("c", "xxx")
  expect ids(diagnose(survey_of(map, tries)).gaps) == "a b c"
}
