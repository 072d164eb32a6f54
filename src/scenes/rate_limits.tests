// Waiting out a service that answers 429.
import server/scenarios {
  Behavior, CommandResult, FakeResponse, Peers, run_command, set_peer_behavior,
}
import /src/fake_services { Faults, Services, Trouble, World, too_many_requests }
import /src/main { expect_refusal, run_on, suggested, with_world }
import /src/model
import /src/samples { days, marked, skill_of }
import ./common { calculus, filler, old_gap, world_of }

with scenarios
with Peers = Services {}

test "a rate limit is waited out, and the brief is the same" {
  world = calculus(marked("f", "x".repeat(12), days(4)))
  printed = run_on(world, "ann", Faults { calls_a_second: 5, retry_after: each(none, 1) }).brief
  expect printed == run_on(world).brief
  expect printed.contains("Likely gap 1: Factoring\n  Scored 0% on 12 exercises")
  expect suggested(printed) == ["f13", "f14", "f15", "l1"]
}

test "a rate limit that never lifts is given up on within a minute, or at once if it asks for longer" {
  (retry_after, least, most) = each(("", 50s, 61s), ("1", 50s, 61s), ("600", 0s, 1s))
  peer = each("practice", "curriculum")
  headers: List<(Text, Text)> = if retry_after == "" { [] } else { [("Retry-After", retry_after)] }
  with_world(old_gap(), () => {
    set_peer_behavior(peer, Behavior { response: :status(429), headers })
    began = Clock.monotonic()
    expect_refusal("ann", "from the {peer} service")
    expect least <= Clock.monotonic() - began <= most
  })
}

test "waiting out rate limits still ends with the tutor's five minutes" {
  with_world(world_of(filler(100, 1h)), Faults { calls_a_second: 1, retry_after: 45 }, () => {
    began = Clock.monotonic()
    expect_refusal("ann", "gave up after 5 minutes")
    expect Clock.monotonic() - began < 5m + 1s
  })
}

// Eight calls are made at a time, and all of them together take well over a minute.
test "a call that's waiting out a rate limit isn't crowded out by the calls that come after it" {
  set_time_limit(120s)
  (count, calls_a_second) = each((80, 1), (400, 5))
  world = World {
    skills: [skill_of("factoring", count: count)],
    attempts: marked("f", "x".repeat(count)),
    page_size: 1000,
  }

  with_world(world, Faults { calls_a_second, retry_after: each(none, 1) }, () => {
    expect run_command("ann") == CommandResult { stdout: model.expected_brief(world) }
  })
}

// ## Mixed with other failures

type Seconds = Int where 0 <= it <= 70
type Times = Int where 1 <= it <= 12
type Setback = limited(Times, retry_after: Seconds?) | broken | dropped | stalled

fn Setback.answers(self) -> List<FakeResponse> {
  match self {
    :limited(times, retry_after) => List.filled(times, too_many_requests(retry_after))
    :broken => [FakeResponse { status: 500 }]
    :dropped => [FakeResponse { status: 0 }]
    :stalled => [FakeResponse { status: 500, delay_ms: 11_000 }]
  }
}

fn asked_for(answer: FakeResponse) -> Duration {
  (_, seconds) = answer.headers.first() else return 0s
  1s * (seconds.to_int() else panic("the fake sends a number"))
}

// How the path of each kind of call ends.
type Call = attempts | exercises | b2 | a

test "whatever a call meets, it's tried as often as the rules allow, and no sooner" (
  call: Call,
  setbacks: List<Setback>,
) {
  answers = setbacks.flat_map(setback => setback.answers())
  world = World { ..old_gap(), page_size: 1000 }
  with_world(world, Faults { trouble: Trouble { name: call.name, answers } }, () => {
    run = run_command("ann")
    times = Peers.troubled_tries
    met = answers.first_items(times.size)
    spent = times[times.size - 1] - times[0]
    expect spent <= 60s + 2ms  // A try that has to connect again arrives that long after it began.

    var last_pause = 0s
    for at, answer in met.first_items(times.size - 1) {
      pause = times[at + 1] - times[at]
      expect pause >= asked_for(answer)
      if answer == too_many_requests(none) {
        expect pause > last_pause
        last_pause = pause
      }
    }

    other_failures = met.count(answer => answer.status != 429)
    if times.size > answers.size {
      expect other_failures < 3
      expect run.exit_code == 0 and run.stdout == model.expected_brief(world)
    } else {
      // The command's own pauses are all under 6 seconds.
      last = met[met.size - 1]
      is_late = spent + 1ms * last.delay_ms + max(asked_for(last), 6s) > 59.9s
      expect (other_failures == 3 and last.status != 429) or (other_failures < 3 and is_late)
      expect run.exit_code == 1 and run.stdout == ""
    }
  })
}
