// How far back the attempts are read to find a skill's evidence.
import server/scenarios { CommandResult, Peers, checkpoint, run_command }
import /src/fake_services { Services, World }
import /src/main { with_world }
import /src/samples { days, marked, tried }
import ./common { filler, old_gap, world_of }

with scenarios
with Peers = Services {}

test "paging goes just far enough to find an old gap, and no older attempted work is suggested" {
  with_world(old_gap(), () => {
    calls = checkpoint()
    expect run_command("ann --evidence 3") == CommandResult {
      stdout: """
        Lesson brief for ann
        Since 2027-02-15: 3 exercises (2 missed, 0 hinted, 1 unaided).

        Likely gap 1: A
          Scored 33% on 3 exercises since 2027-01-28 (2 missed, 0 hinted, 1 unaided).
          Last practiced on 2027-01-30, so check it before you teach it.
          Could explain 2 recent mistakes.
          Also weak, and built on it: B
          Example mistakes:
            [a1] Solve a1
              answered "wrong answer" on 2027-01-30
            [a3] Solve a3
              answered "wrong answer" on 2027-01-28 (2 tries in that sitting)
          Mistakes in later skills:
            [b1] Solve b1
              answered "wrong answer" on 2027-03-01
            [b2] Solve b2
              answered "wrong answer" on 2027-03-01
          Check with [a5] Solve a5
          Check with [a6] Solve a6
          If it checks out, try next: B (33% on 3 exercises)
            Check with [b4] Solve b4

        """,
    }

    expect calls.outgoing_calls("GET /students/ann/attempts").size == 4
  })
}

test "no older page is fetched for a skill that's well tested, never practiced or beside the point" {
  recent = marked("b", "xxx") + marked("a", each("", "+++")) + [tried("z2", 1h, :correct)]
  older = List.filled(30, tried("b4", days(40), :correct)) + filler(1, days(50))
  with_world(World { ..world_of(recent + older), page_size: 10 }, () => {
    calls = checkpoint()
    expect run_command("ann").stdout.contains("Likely gap 1: B\n  Scored 0% on 3 exercises")
    expect calls.outgoing_calls("GET /students/ann/attempts").size == 1
  })
}

test "a voided try doesn't hide an older graded one, at any page size" {
  older = filler(5, days(20)) + [tried("a3", days(30), :wrong)]
  tries = marked("a", "xx") + [tried("a3", 2h, :void)] + older
  with_world(World { ..world_of(tries), page_size: each(1, 4, 100) }, () => {
    expect run_command("ann").stdout.contains("Likely gap 1: A\n  Scored 0% on 3 exercises")
  })
}
