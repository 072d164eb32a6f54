// lesson-brief STUDENT [--days N] [--evidence N] [--from DATE]
//
// PRACTICE_URL and CURRICULUM_URL say where the two services are. PRACTICE_TOKEN and
// CURRICULUM_TOKEN are their bearer tokens, if they need any.
import cli
import error
import io
import settings
import system
import tasks
import time
import web
import ./assessment { LookSize, max_look_size, min_look_size }
import ./brief
import ./curriculum { Curriculum }
import ./cutoffs { Cutoffs }
import ./gather { gather }
import ./practice { Practice }
import ./service { ServiceFailure }
import ./survey { Survey }

const max_minutes = 5  // That's all the time that the tutor has.

// Prints a student's likely gaps, with example mistakes and unseen exercises to check them. Set
// PRACTICE_URL and CURRICULUM_URL, and if they're needed, PRACTICE_TOKEN and CURRICULUM_TOKEN.
data Options {
  student: Student,         // the student's id in the practice service
  days: Days = 14,          // how many days count as recent
  evidence: LookSize = 10,  // how many exercises a second look at a weak skill uses
  from: time.Date?,         // set aside the work before this day, given as YYYY-MM-DD
}

Options is cli.Cli { student as "STUDENT", from as "--from DATE" }

type Student = Text where not it.is_empty(), "can't be empty"

// A century keeps the recent period's start a printable date.
pub type Days = Int where 1 <= it <= 36_500

// By itself, cli only gives the range for a value that it can read as a number, and never gives a
// date's form.
fn report_usage(e: cli.Error) -> u8 {
  message: LogLine = match "{e.name}" {
    "--evidence" => "--evidence must be a whole number from {min_look_size} to {max_look_size}"
    "--from" => "--from must be a real day, written as YYYY-MM-DD"
    else => return cli.report(e)
  }

  cli.report(cli.invalid("lesson-brief", message))
}

// The token is tied to this address, so it can't be sent to the other service.
fn client_from(url_setting: Literal, token_setting: Literal) -> web.Client {
  url = settings.url(url_setting) else fail error.bad_request("{url_setting} isn't set")
  auth = if settings.has(token_setting) { web.bearer_from_env(token_setting, url) } else { none }
  service.client(url, auth)
}

fn gather_in_time(
  source: Practice,
  course: Curriculum,
  cutoffs: Cutoffs,
  look_size: LookSize,
) -> Survey {
  tasks.limit_waits(1m * max_minutes, () => gather(source, course, cutoffs, look_size) catch e {
    if not tasks.is_canceled() { fail e }
    fail ServiceFailure { message: "gave up after {max_minutes} minutes: {e.message}" }
  })
}

fn main() -> u8 {
  // A brief is written only once all of its data has come.
  claim before io.write_stdout(_) { gather returned _ }

  options = cli.read<Options>("lesson-brief") catch e { return report_usage(e) }
  (source, course) = (
    Practice { api: client_from("PRACTICE_URL", "PRACTICE_TOKEN"), student: options.student },
    Curriculum { api: client_from("CURRICULUM_URL", "CURRICULUM_TOKEN") },
  ) catch e {
    return io.report(2, "lesson-brief: {e}")
  }

  cutoffs = Cutoffs(Clock.now(), 24h * options.days, options.from)
  known = gather_in_time(source, course, cutoffs, options.evidence) catch e {
    return io.report(1, "lesson-brief: {system.unquoted_line(e.message)}")
  }

  io.write_stdout(brief.write(options.student, known)) catch e {
    return io.report(3, "lesson-brief: the brief is incomplete: {e}")
  }

  0
}
