import ./samples { now, tried }

fn regraded(first: Grade, regrades: [(Duration, Grade)], hints: Size = 0) -> Outcome? {
  Attempt {
    ..tried("a", 9h, first, hints),
    regrades: regrades.map(((ago, grade)) => Regrade { at: now() - ago, grade }),
  }.outcome()
}

test "a right answer after a hint earns half, and a wrong one is still a mistake" {
  expect tried("a", 1h, :correct).outcome()?.credit == 100
  expect tried("a", 1h, :correct, hints: each(1, 5)).outcome()?.credit == 50
  expect tried("a", 1h, :wrong, hints: each(0, 1)).outcome()?.credit == 0
}

test "a regrade replaces the grade, but not the hints" {
  expect regraded(:wrong, [(1h, :correct)]) == :unaided
  expect regraded(:wrong, [(1h, :correct)], hints: 1) == :hinted
  expect regraded(:correct, [(1h, :wrong)]) == :missed
  expect regraded(:wrong, [(1h, :void)]) is none
}

test "the latest regrade stands, and in a tie the last listed" {
  expect regraded(:wrong, [(3h, :void), (1h, :correct), (2h, :wrong)]) == :unaided
  expect regraded(:wrong, [(1h, :void), (1h, :correct)]) == :unaided
}
