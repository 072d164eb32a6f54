// What the calls to both services have in common.
import json { Json }
import tasks
import web

// After a 429, no try begins later than this after the call's first.
const patience = 60s

// Each pause is this much longer than the one before. Doubling would leave up to half of the
// patience unused.
const pause_step = 250ms

// A service didn't give what was asked of it. The message is for the tutor.
pub data ServiceFailure { message: Text }

pub fn failure(wanted: Str, reason: Str) -> ServiceFailure {
  ServiceFailure { message: "can't get {wanted}: {reason}" }
}

pub fn client(url: Url, take auth: web.Auth?) -> web.Client {
  web.Client { site: web.site(url), auth }
}

// Waits out a rate limit, and allows three tries for the other failures, wherever they come.
pub fn get_json<T: Json + Owned>(api: web.Client, path: Url) -> T {
  // Truncating keeps the Retry-After of an answer whose body broke off.
  request = web.Request {
    headers: [("accept", "application/json")],
    decompress: true,
    truncate_body: true,
  }

  // Every call only reads, so it's safe to repeat even after a 500.
  retry = web.Retry { max_attempts: 3, statuses: [500, 502, 503, 504], retry_truncated: true }

  // If this wait is canceled, so is the call, which reports it.
  _ = backlog_shrank.wait_until(() => Backlog.is_empty())
  var limit = RateLimit { last_start: Clock.monotonic() + patience }
  var sent = web.with_retries(request, retry, () => limit.wait_out(() => api.send(path, request)))
  if sent is :response(response) and response.ok() and response.truncated {
    sent = :too_large(response.status, :body)
  }

  sent.require_success(request).parse_json<T>()
}

// What one call has met of a service's rate limit.
type RateLimit {
  last_start: MonotonicTime,
  refusal: web.SendResult? = none,  // the latest 429
  pause: Duration = 0s,
  place: BacklogPlace? = none,
}

// Returns the first result that isn't a 429, or the latest 429 once it's too late for another try.
fn RateLimit.wait_out(edit self, send: fn() -> web.SendResult) -> web.SendResult {
  loop {
    if @refusal is some(refusal) and Clock.monotonic() > @last_start { return refusal }

    sent = send()
    if sent.status() != 429 { return sent }

    if @place is none { @place = Backlog.join() }
    @pause += pause_step
    wait = max(@pause, web.retry_wait(sent))
    if Clock.monotonic() + wait > @last_start or tasks.sleep(wait) is not :woke { return sent }
    @refusal = sent
  }
}

// The calls that have had a 429, and haven't ended. No new call begins while there are any, or the
// new ones would use up all that the service allows, until the waiting ones ran out of time.
shared port Backlog = WaitingCalls { join, leave, is_empty }

default Backlog = WaitingCalls {}

const backlog_shrank = tasks.Notify.new()

type WaitingCalls { count: Size = 0 }

unique type BacklogPlace {} cleanup Backlog.leave()

fn WaitingCalls.join(edit self) -> BacklogPlace {
  @count += 1
  BacklogPlace {}
}

fn WaitingCalls.leave(edit self) {
  @count -= 1
  backlog_shrank.wake_all()
}

fn WaitingCalls.is_empty(self) -> Bool { @count == 0 }
