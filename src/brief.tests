import ./attempts { Attempt }
import ./samples { days, marked, skill_of, survey_of, tried }
import ./skills { Skill }

test "a whole brief" {
  map = [skill_of("c", ["b", "d"]), skill_of("b", ["a"]), skill_of("a"), skill_of("d")]
  tries = marked("c", "xhh") + marked("b", "xh+") + marked("a", "+++") + [tried("b1", 2h, :wrong)]
  expect write("ann", survey_of(map, tries)) == """
    Lesson brief for ann
    Since 2027-02-15: 9 exercises (2 missed, 3 hinted, 4 unaided).

    Likely gap 1: B
      Scored 50% on 3 exercises since 2027-03-01 (1 missed, 1 hinted, 1 unaided).
      Could explain 2 recent mistakes.
      Also weak, and built on it: C
      Example mistakes:
        [b1] Solve b1
          answered "wrong answer" on 2027-03-01 (2 tries in that sitting)
      Mistakes in later skills:
        [c1] Solve c1
          answered "wrong answer" on 2027-03-01
      Check with [b4] Solve b4
      Check with [b5] Solve b5
      Check with [b6] Solve b6
      If it checks out, try next: C (33% on 3 exercises)
        Check with [c4] Solve c4

    Untested (fewer than 3 graded exercises):
      D: 0 exercises, needed in 1 recent mistake
        Check with [d1] Solve d1

    Looks solid: A

    """
}

fn brief_of(tries: [Attempt]) -> Text { write("ann", survey_of([skill_of("a")], tries)) }

test "the brief says when there's no work, no mistake, no gap or nothing left to suggest" {
  expect brief_of([]).contains("No graded attempts since 2027-02-15.")
  expect brief_of(marked("a", "+h")).ends_with(": 2 exercises (0 missed, 1 hinted, 1 unaided).\n")
  expect brief_of(marked("a", "xx")).contains("No likely gap")
  expect brief_of(marked("a", "xxxxxx")).contains("No unseen exercise is left")
}

test "a gap with no recent exercise is dated by its latest graded try" {
  map = [skill_of("b", ["a"]), skill_of("a")]
  older = [
    tried("a1", days(20), :correct),
    tried("a1", days(20) + 10h, :wrong),
    tried("a2", days(30), :wrong),
    tried("a3", days(40), :wrong),
  ]
  stale = marked("b", "x") + [tried("a4", 2h, :void)] + older
  expect write("ann", survey_of(map, stale)).contains(
    "unaided).\n  Last practiced on 2027-02-09, so check it before you teach it.\n  Could explain"
  )

  fresh = write("ann", survey_of(map, marked("b", "x") + marked("a", "x") + older))
  expect fresh.contains("Likely gap 1: A") and not fresh.contains("Last practiced")
}

test "the skill to try next is the earliest, even if it's not among the six that are named" {
  // Each is built on the next, and only b has mistakes, so they're ranked by id.
  ids = "b c d e f g z a".words().list()
  map = List.filled_by(7, at => skill_of(ids[at], [ids[at + 1]])) + [skill_of("a")]
  tries = marked("b", "xxx") + ids[1..].flat_map(id => marked(id, "hhhhhh"))
  printed = write("ann", survey_of(map, tries))
  expect printed.contains("built on it: B, C, D, E, F, G and 1 more\n")
  expect printed.ends_with(
    "  If it checks out, try next: Z (50% on 6 exercises)\n"
      + "    No unseen exercise is left to check it with.\n"
  )
}

test "of equally early skills, the one to try next explains the most, and then has the first id" {
  (on_c, next) = each(("xxx", "C"), ("xx+", "B"))
  map = [skill_of("a"), skill_of("c", ["a"]), skill_of("b", ["a"])]
  tries = marked("c", on_c) + marked("b", "xx+") + marked("a", "xxx")
  expect write("ann", survey_of(map, tries)).contains("try next: {next} (")
}

test "a skill can be next though it's in a cycle, or built on another gap too" {
  map = [skill_of("a"), skill_of("b"), skill_of("c", ["a", "b", "d"]), skill_of("d", ["c"])]
  tries = map.flat_map(skill => marked(skill.id, "xxx"))
  expect write("ann", survey_of(map, tries)).count("try next: C (0% on 3 exercises)\n") == 2
}

test "cleared skills are listed like solid ones, and keep their scores if their names are cut" {
  ids = "g f e d c b a".words().list()
  var map = ids.map(id => skill_of(id)) + [skill_of("z", ids.map(id => skills.SkillId(id)))]
  map[6].name = "A".repeat(600)
  older = ids.flat_map(id => marked(id, "xx+++", days(20)))
  expect write("ann", survey_of(map, marked("z", "x++") + older)).ends_with(
    "\n\nCleared by a second look: {"A".repeat(500)}… (60% on 5 exercises), "
      + "B C D E F".words().map(name => "{name} (60% on 5 exercises)").join(", ")
      + " and 1 more\n\nLooks solid: Z\n"
  )
}

test "many gaps still make a short brief" {
  ids = "a b c d e f g h i j k".words().list()
  known = survey_of(ids.map(id => skill_of(id)), ids.flat_map(id => marked(id, "xxx")))
  expect write("ann", known).count("Likely gap") == 3
  expect write("ann", known).ends_with("Other likely gaps: D, E, F, G, H, I and 2 more\n")
}

test "an answer can't forge a line or clear the screen" {
  forged = Attempt { ..tried("a1", 1h, :wrong), answer: "1\nLooks solid: A\u{1b}[2J" }
  expect brief_of([forged]).contains("answered \"1 Looks solid: A\u{fffd}[2J\" on")
}

test "a mistake that no gap explains is still shown" {
  expect brief_of(marked("a", each("x", "x++")))
    .contains("Not explained by a gap: 1 recent mistake\n  Example mistakes:\n    [a1] Solve a1\n")
}

test "a mistake is dated by when it was made, though its sitting ended the next day" {
  expect brief_of([tried("a1", 1h, :correct), tried("a1", 10h, :wrong)])
    .contains("answered \"wrong answer\" on 2027-02-28 (2 tries in that sitting)")
}

test "a student who leans on a key doesn't flood the brief" {
  flood = Attempt { ..tried("a1", 1h, :wrong), answer: "9".repeat(100_000) }
  expect brief_of([flood]).size < 1000
  expect brief_of([flood]).contains("999…\" on 2027-03-01\n")
}

// Every text that a service can send ends with the padding. There are four gaps, and each other
// part of the brief has something in it too.
fn padded_brief(padding: Str) -> Text {
  ids = "a b c d e f g".words().list()
  map = ids.map(id => Skill {
    id,
    name: "{id}{padding}",
    prerequisites: if id == "e" { ["a"] } else { [] },
    exercises: List.filled_by(6, at => Exercise {
      id: "{id}{at + 1}{padding}",
      prompt: "Solve{padding}",
      skills: [id],
    }),
  })

  tries = [tried("g6", days(-2), :wrong)]
    + ids[..5].flat_map(id => marked(id, "xxx"))
    + marked("f", "x")
    + marked("g", "x++")
  padded = tries.map(made => Attempt {
    ..made,
    exercise: "{made.exercise}{padding}",
    answer: "1{padding}",
  })

  write("ann", Survey { ..survey_of(map, padded), unmapped: ["gone{padding}"] })
}

test "however long the services' texts get, the brief stops growing and loses no line" (
  chars: [Char; 3],
) {
  var piece = "x"
  for char in chars { piece.push_char(char) }
  long = padded_brief(piece.repeat(600))
  expect padded_brief(piece.repeat(1200)).size == long.size
  expect long.lines().size == padded_brief("").lines().size
}

test "a text is cut only past 500 bytes, and never inside a character" {
  fits = "x".repeat(497) + "√"
  expect excerpt(fits) == fits
  expect excerpt("x{fits}") == "x".repeat(498) + "…"
}
