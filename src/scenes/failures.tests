// What the tutor is told when a service fails.
import server/scenarios { Behavior, Peers, checkpoint, run_command, set_peer, set_peer_behavior }
import /src/fake_services { Services, World }
import /src/main { expect_refusal, with_world }
import ./common { filler, old_gap, world_of }

with scenarios
with Peers = Services {}

test "whatever fails, the tutor gets the whole brief or is told why not" {
  with_world(World { ..old_gap(), page_size: 3 }, () => {
    whole = run_command("ann").stdout
    run = simulate(() => run_command("ann"))
    if run.stderr.contains("can't get") {
      expect run.exit_code == 1 and run.stdout == ""
    } else if run.stderr.contains("the brief is incomplete: \"standard output\"") {
      expect run.exit_code == 3 and whole.starts_with(run.stdout)
    } else if run.exit_code == 137 {  // The simulation killed it.
      expect run.stdout == "" or run.stdout == whole
    } else {
      expect run.exit_code == 0 and run.stdout == whole
    }
  })
}

test "a call that fails, or whose answer can't be read, is named" {
  (peer, path, wanted) = each(
    ("practice", "/students/ann/attempts", "the attempts of ann"),
    ("practice", "/students/ann/exercises", "the exercises of ann"),
    ("curriculum", "/exercises/b2", "the exercise b2"),
    ("curriculum", "/skills/a", "the skill a"),
  )
  behavior = each(
    Behavior { path, response: :status(500) },
    Behavior { path, response: :stall },
    Behavior { path, body: "\{}" },
  )
  with_world(old_gap(), () => {
    set_peer_behavior(peer, behavior)
    expect_refusal("ann", "can't get {wanted} from the {peer} service")
  })
}

test "a busy service is tried three times" {
  with_world(old_gap(), () => {
    set_peer("practice", :status(503))
    calls = checkpoint()
    expect_refusal("ann", "503")
    expect calls.outgoing_calls("GET").size == 3
  })
}

test "an unknown student is an error, and not an empty brief" {
  with_world(old_gap(), () => expect_refusal("bob", "404"))
}

test "a slow service is given up on when the tutor's five minutes are over" {
  with_world(world_of(filler(100, 1h)), () => {
    set_peer("practice", :slow(9s))
    expect_refusal("ann", "gave up after 5 minutes")
  })
}
