import ./attempts { Attempt }
import ./samples { daily, days, history_of, marked, now, skill_of, tried }

fn since() -> Moment { now() - days(14) }

fn assessed(tries: [Attempt], look_size: LookSize = 10) -> Assessment {
  assess(skill_of("a"), history_of(tries), since(), look_size)
}

test "a skill is weak below 60%, on at least three exercises" {
  expect assessed(marked("a", each("", "x", "xx", "++"))).standing == :untested
  expect assessed(marked("a", each("xxx", "xx+", "xh+", "hhh", "xx++"))).standing == :weak
  expect assessed(marked("a", each("x++", "hh+", "xx+++"))).standing == :solid
  expect assessed(marked("a", "x++")).percent() == 66
}

test "fifty misses at two exercises leave a skill untested" {
  misses = List.filled_by(50, at => tried("a{at % 2 + 1}", 5h * at, :wrong))
  expect assessed(misses).standing == :untested
}

test "an exercise that a skill lists three times counts once" {
  skill = Skill { ..skill_of("a"), exercises: List.filled(3, samples.exercise_on("a1", ["a"])) }
  expect assess(skill, history_of(marked("a", "x")), since(), 10).standing == :untested
}

test "old work only makes up the number, newest first" {
  older = [
    tried("a6", days(20), :wrong),
    tried("a4", days(30), :wrong),
    tried("a5", days(30), :wrong),
  ]
  expect assessed(marked("a", "+") + older, look_size: 3).evidence.keys() == ["a1", "a6", "a4"]
  expect assessed(marked("a", "+++") + older).evidence.keys() == ["a1", "a2", "a3"]
}

// The marks before the slash are recent. Each of the others is a day older than the one before.
fn story(marks: Str) -> List<Attempt> {
  (recent, older) = marks.cut('/')
  marked("a", recent) + daily("a", older else "", 15 + recent.size, first: recent.size + 1)
}

fn verdict(marks: Str, look_size: LookSize = 10) -> (Standing, Int) {
  found = assessed(story(marks), look_size)
  (found.standing, found.evidence.size)
}

test "a second look goes by as much of the newest work as it's asked for" {
  expect verdict("/xx+++x", 3) == (:weak, 3)
  expect verdict("/xx+++x", 4) == (:weak, 4)
  expect verdict("/xx+++x", 5) == (:cleared, 5)
  expect verdict("/xx+++x", each(6, 50)) == (:weak, 6)
}

test "a weak skill with fewer than three recent exercises can be cleared" {
  expect verdict(each("/xx++++", "x/x++++", "xh/++++", "+x/x+++", "hh/h+++")) == (:cleared, 6)
}

test "there's no second look after three recent exercises, or two that were both missed" {
  expect verdict(each("xx+/+++", "xx/++++")) == (:weak, 3)
}

test "there's no second look at a solid or untested skill" {
  expect verdict("/++xxxx") == (:solid, 3)
  expect verdict("/xx") == (:untested, 2)
}

// The history has been read back to 20 days ago.
fn needs_older(tries: List<Attempt>, attempted: [ExerciseId]) -> Bool {
  past = history_of(tries + [tried("other", days(20), :correct)])
  needs_older_attempts(skill_of("a"), past, since(), 10, Set.of(attempted))
}

test "older attempts are needed only if there's too little evidence, and more to find" {
  expect needs_older(marked("a", "xx"), ["a1", "a2", "a6"])
  expect not needs_older(marked("a", "xx"), ["a1", "a2", "b1"])
  expect not needs_older(marked("a", "xxx"), ["a1", "a2", "a3", "a6"])
}

test "an exercise with only voided tries so far may still have an older graded one" {
  voided = tried("a4", 2h, :void)
  expect needs_older([voided], ["a4"])
  expect not needs_older([voided, tried("a4", 3h, :wrong)], ["a4"])
  expect not needs_older(marked("a", "xxx") + [voided], ["a1", "a2", "a3", "a4"])
}

test "an old exercise that makes up the number is read to the start of its sitting" {
  expect needs_older(marked("a", "x+") + [tried("a3", days(20), :correct)], ["a1", "a2", "a3"])
  expect not needs_older(marked("a", "x+") + [tried("a3", days(19), :correct)], ["a1", "a2", "a3"])
}

test "older attempts are needed for a second look only if the skill gets one" {
  attempted: [ExerciseId] = ["a1", "a2", "a3", "a4"]
  expect needs_older(story("x/x+"), attempted)
  expect not needs_older(story(each("xx/+", "xx+/", "x/++", "x/x++")), attempted)
}
