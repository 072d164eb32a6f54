import ./samples { days, history_of, tried, usual_cutoffs }

fn ann() -> Practice {
  Practice { api: service.client("https://practice.example", none), student: "ann" }
}

fn serving(bodies: [Str]) -> web.FakeHttp {
  web.FakeHttp { replies: bodies.map(body => web.reply(200, body)) }
}

fn page_of(exercise: Str, day: Int) -> Text {
  """
    \{"next": "before {day}", "items": [\{"exercise": "{exercise}", "at": "2027-02-{day}T10:00:00+01:00",
      "answer": "2", "grade": "wrong", "hints": 1,
      "regrades": [\{"at": "2027-02-28T00:00:00.123456789Z", "grade": "correct"}]}]}
    """
}

test "the attempted list is read to its end, even past an empty page" {
  var http = serving([
    `{"items": ["a"], "next": "x&y"}`,
    `{"items": [], "next": "z"}`,
    `{"items": ["b"], "next": null}`,
  ])
  with Http = edit http { expect ann().attempted().keys() == ["a", "b"] }
}

test "pages that go round in a circle are refused" {
  with Http = serving([
    `{"items": [], "next": "x"}`,
    `{"items": [], "next": "y"}`,
    `{"items": [], "next": "x"}`,
  ]) {
    expect ann().attempted() fails ServiceFailure {
      message: "can't get the exercises of ann from the practice service: its pages go round in a circle",
    }
  }
}

test "attempts are read only while they're needed, and reading can resume" {
  var http = serving([page_of("a", 20), page_of("b", 19), page_of("c", 18)])
  var feed = Feed(usual_cutoffs())
  with Http = edit http {
    feed.read_while(ann(), past => not past.seen.has("a"))
    feed.read_while(ann(), past => not past.seen.has("b"))
  }

  expect http.sent.size == 2
  expect feed.past.evidence["b"].outcome == :hinted
}

test "attempts that get newer are refused" {
  var feed = Feed(usual_cutoffs())
  with Http = serving([page_of("a", 19), page_of("b", 20)]) {
    expect feed.read_while(ann(), _ => true) fails ServiceFailure {
      message: "can't get the attempts of ann from the practice service: they aren't listed newest first",
    }
  }
}

test "a page of more than 16 MiB is refused, even if what fits could be read" {
  with Http = serving([`{"items": []}` + " ".repeat(16 << 20)]) {
    reason = {
      _ = ann().attempted()
      ""
    } catch ServiceFailure(e) {
      e.message
    }

    expect reason.contains("too large")
  }
}

table Field | valid: Str {
  exercise  | `"a"`
  at        | `"2027-02-20T10:00:00Z"`
  answer    | `"2"`
  grade     | `"wrong"`
  hints     | "0"
}

// A page with one attempt, in which this field has another value, or is missing.
fn page_with(changed: Field, value: Str?, grade: attempts.Grade) -> Text {
  members = Field.all.filter_map(field => {
    "\"{field.name}\": {if field == changed { try value } else { field.valid }}"
  })

  "\{\"items\": [\{{members.join(", ").replace("wrong", grade.name)}}]}"
}

test "of all the ways to spoil a field, only a null or missing answer is taken, and counts by its grade" {
  field = each(Field.all)
  value: Str? = each(none, "null", "-1", "true", "[]", `{}`)
  grade = each(attempts.Grade.all)
  var feed = Feed(usual_cutoffs())
  with Http = serving([page_with(field, value, grade)]) {
    if field == :answer and (value is none or value == "null") {
      feed.read_while(ann(), _ => true)
      empty = Attempt { ..tried("a", days(9) - 1h, grade), answer: "" }
      expect feed.past.evidence == history_of([empty]).evidence and feed.past.seen.has("a")
    } else {
      expect feed.read_while(ann(), _ => true) fails ServiceFailure { .. }
    }
  }
}
