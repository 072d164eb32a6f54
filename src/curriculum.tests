import json
import ./samples { exercise_on, skill_of }
import ./service { ServiceFailure }

fn course() -> Curriculum {
  Curriculum { api: service.client("https://curriculum.example", none) }
}

fn serving(map: [Skill]) -> web.FakeHttp {
  web.FakeHttp { replies: map.map(skill => web.reply(200, json.encode(skill))) }
}

test "each skill is asked for once, even in a cycle" {
  var http = serving([skill_of("c", ["b", "b"]), skill_of("b", ["a"]), skill_of("a", ["c"])])
  with Http = edit http {
    expect course().skills_behind(["c", "c"]).keys() == ["c", "b", "a"]
  }

  expect http.sent.size == 3
}

test "an exercise may be missing, but a skill may not" {
  with Http = web.FakeHttp { replies: [web.reply(404), web.reply(404), web.reply(403)] } {
    expect course().exercises(["gone"]) == [none]
    expect course().skills_behind(["gone"]) fails ServiceFailure { .. }
    expect course().exercises(["forbidden"]) fails ServiceFailure { .. }
  }
}

test "an answer about something else is refused" {
  with Http = serving([skill_of("b")]) {
    expect course().skills_behind(["a"]) fails ServiceFailure {
      message: "can't get the skill a from the curriculum service: it sent b instead",
    }
  }

  with Http = web.FakeHttp { replies: [web.reply(200, json.encode(exercise_on("b1", [])))] } {
    expect course().exercises(["a1"]) fails ServiceFailure {
      message: "can't get the exercise a1 from the curriculum service: it sent b1 instead",
    }
  }
}
