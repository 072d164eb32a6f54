import ./attempts { Attempt }
import ./samples { days, history_of, marked, now, skill_of, tried }

fn since() -> Moment { now() - days(14) }

fn assessed(tries: [Attempt]) -> Assessment { assess(skill_of("a"), history_of(tries), since()) }

test "a skill is weak below 60%, on at least three exercises" {
  expect assessed(marked("a", each("", "x", "xx", "++"))).standing == :untested
  expect assessed(marked("a", each("xxx", "xx+", "xh+", "hhh", "xx++"))).standing == :weak
  expect assessed(marked("a", each("x++", "hh+", "xx+++"))).standing == :solid
  expect assessed(marked("a", "x++")).percent() == 66
}

test "fifty misses at two exercises leave a skill untested" {
  misses = List.filled_by(50, at => tried("a{at % 2 + 1}", 5h * at, :wrong))
  expect assessed(misses).standing == :untested
}

test "an exercise that a skill lists three times counts once" {
  skill = Skill { ..skill_of("a"), exercises: List.filled(3, samples.exercise_on("a1", ["a"])) }
  expect assess(skill, history_of(marked("a", "x")), since()).standing == :untested
}

test "old work only makes up the number, newest first" {
  older = [
    tried("a6", days(20), :wrong),
    tried("a4", days(30), :wrong),
    tried("a5", days(30), :wrong),
  ]
  expect assessed(marked("a", "+") + older).evidence.keys() == ["a1", "a6", "a4"]
  expect assessed(marked("a", "+++") + older).evidence.keys() == ["a1", "a2", "a3"]
}

// The history has been read back to 20 days ago.
fn needs_older(tries: List<Attempt>, attempted: [ExerciseId]) -> Bool {
  past = history_of(tries + [tried("other", days(20), :correct)])
  needs_older_attempts(skill_of("a"), past, since(), Set.of(attempted))
}

test "older attempts are needed only if there's too little evidence, and more to find" {
  expect needs_older(marked("a", "xx"), ["a1", "a2", "a6"])
  expect not needs_older(marked("a", "xx"), ["a1", "a2", "b1"])
  expect not needs_older(marked("a", "xxx"), ["a1", "a2", "a3", "a6"])
}

test "an exercise with only voided tries so far may still have an older graded one" {
  voided = tried("a4", 2h, :void)
  expect needs_older([voided], ["a4"])
  expect not needs_older([voided, tried("a4", 3h, :wrong)], ["a4"])
  expect not needs_older(marked("a", "xxx") + [voided], ["a1", "a2", "a3", "a4"])
}

test "an old exercise that makes up the number is read to the start of its sitting" {
  expect needs_older(marked("a", "x+") + [tried("a3", days(20), :correct)], ["a1", "a2", "a3"])
  expect not needs_older(marked("a", "x+") + [tried("a3", days(19), :correct)], ["a1", "a2", "a3"])
}
