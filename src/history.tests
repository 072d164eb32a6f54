import ./samples { days, history_of, now, tried }

test "guessing until the answer is right is one mistake, shown by its first answer" {
  first = Attempt { ..tried("a", 3m, :wrong), answer: "first" }
  expect history_of([tried("a", 1m, :correct), tried("a", 2m, :wrong), first]).evidence.values()
    == [
      Evidence {
        exercise: "a",
        last_tried: now() - 1m,
        tries: 3,
        outcome: :missed,
        answer: "first",
        answered_at: now() - 3m,
      },
    ]
}

test "answering again doesn't wash out a hint" {
  past = history_of([tried("a", 1m, :correct), tried("a", 2m, :correct, hints: 1)])
  expect past.evidence["a"].outcome == :hinted
}

test "voiding a try doesn't wash out its hint, for the answers after it in that sitting" {
  solved = tried("a", 1h, :correct)
  expect history_of([solved, tried("a", each(61m, 13h), :void, hints: 3)]).evidence["a"].outcome
    == :hinted
  expect history_of([solved, tried("a", 13h + 1s, :void, hints: 3)]).evidence["a"].outcome
    == :unaided
  expect history_of([tried("a", 1m, :void, hints: 3), solved]).evidence["a"].outcome == :unaided
}

test "only the last sitting counts" {
  solved = tried("a", 1h, :correct)
  expect history_of([solved, tried("a", 13h, :wrong)]).evidence["a"].outcome == :missed
  expect history_of([solved, tried("a", 13h + 1s, :wrong)]).evidence["a"].outcome == :unaided
}

test "a voided question was seen, but isn't evidence" {
  past = history_of([tried("a", 1h, :void)])
  expect past.evidence.is_empty() and past.seen.has("a")
}

test "attempts may tie, but not get newer" {
  var past = history_of([tried("a", 2h, :wrong), tried("b", 2h, :wrong)])
  expect past.add(tried("c", 1h, :wrong)) fails OutOfOrder {}
}

test "a sitting isn't whole until something before its start has been read" {
  expect not history_of([]).has_sittings_since(now())
  expect not history_of([tried("a", 12h, :wrong)]).has_sittings_since(now())
  expect history_of([tried("a", 12h + 1s, :void)]).has_sittings_since(now())
}

test "recent work includes the very start of the period, and dates up to a day ahead" {
  past = history_of([
    tried("future", each(days(-9999), days(-1) - 1us), :wrong),
    tried("tomorrow", days(-1), :wrong),
    tried("edge", days(14), :wrong),
    tried("old", days(14) + 1s, :wrong),
  ])
  expect past.recent(now() - days(14)).map(piece => piece.exercise) == ["tomorrow", "edge"]
}

test "a try is in the future by its own date, and never by a regrade's" {
  past = history_of([
    Attempt {
      ..tried("a", days(-2), :wrong),
      regrades: [attempts.Regrade { at: now(), grade: :correct }],
    },
    Attempt {
      ..tried("b", 1h, :wrong),
      regrades: [attempts.Regrade { at: now() + days(9999), grade: :correct }],
    },
  ])
  expect past.tried_in_future.keys() == ["a"]
  expect past.evidence.keys() == ["b"] and past.evidence["b"].outcome == :unaided
}

// ## A fresh start

fn fresh_since_yesterday(tries: [Attempt]) -> History { history_of(tries, now() - 24h) }

test "a try from before a fresh start was seen, but isn't evidence, whenever it was regraded" {
  regrades: List<attempts.Regrade> = [attempts.Regrade { at: now(), grade: :correct }]
  earlier = tried("earlier", 24h + 1us, :wrong)
  past = fresh_since_yesterday([
    tried("edge", 24h, :wrong),
    each(earlier, Attempt { ..earlier, regrades }),
  ])
  expect past.evidence.keys() == ["edge"] and past.seen.has("earlier")
}

test "a miss from before a fresh start is no part of the sitting that follows it" {
  later = tried("a", 23h, each(attempts.Grade.correct, attempts.Grade.wrong))
  expect fresh_since_yesterday([later, tried("a", 25h, :wrong)]).evidence
    == history_of([later]).evidence
}

test "a fresh start doesn't wash out a hint, for the answers after it in that sitting" {
  (ago, outcome) = each((25h, Outcome.hinted), (35h, Outcome.hinted), (35h + 1s, Outcome.unaided))
  helped = tried("a", ago, each(attempts.Grade.all), hints: 1)
  piece = fresh_since_yesterday([tried("a", 23h, :correct), helped]).evidence["a"]
  expect piece.outcome == outcome and piece.tries == 1
}
