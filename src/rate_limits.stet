// Waits out a service's rate limit, which it reports by answering 429.
import tasks
import web

// After a 429, no try begins later than this after the call's first.
const patience = 60s

// Each pause is this much longer than the one before. Doubling would leave up to half of the
// patience unused.
const pause_step = 250ms

// Like web.with_retries, but a 429 is waited out, and uses up none of the tries in `retry`. The
// library has one count for all failures, so the 429s are handled inside each of its tries.
pub fn with_retries(
  request: web.Request,
  retry: web.Retry,
  send: fn() -> web.SendResult,
) -> web.SendResult {
  // If this wait is canceled, so is the call, which reports it.
  _ = count_fell.wait_until(() => LimitedCalls.is_zero())

  var call = Call { deadline: Clock.monotonic() + patience }
  sent = web.with_retries(request, retry, () => call.wait_out_refusals(send))
  if call.refusals > 0 { LimitedCalls.decrement() }  // This lets the other calls go on.
  sent
}

type Call {
  deadline: MonotonicTime,  // once there's been a 429, no try begins after this
  refusals: Size = 0,       // how many 429s there have been
  latest_refusal: web.SendResult? = none,
}

// Returns the first result that isn't a 429, or the latest 429 once it's too late for another try.
fn Call.wait_out_refusals(edit self, send: fn() -> web.SendResult) -> web.SendResult {
  loop {
    // A pause may end late, and the library's own pauses know nothing of the deadline.
    if @latest_refusal is some(refusal) and Clock.monotonic() > @deadline { return refusal }

    sent = send()
    if sent.status() != 429 { return sent }

    if @refusals == 0 { LimitedCalls.increment() }
    @refusals += 1
    pause = max(pause_step * @refusals, web.retry_wait(sent))
    if Clock.monotonic() + pause > @deadline or tasks.sleep(pause) is not :woke { return sent }
    @latest_refusal = sent
  }
}

// The calls that have had a 429, and haven't ended. No new call begins while there are any, or the
// new ones would use up all that the service allows, until the waiting ones ran out of time.
shared port LimitedCalls = Counter { increment, decrement, is_zero }

default LimitedCalls = Counter {}

const count_fell = tasks.Notify.new()

type Counter { count: Size = 0 }

fn Counter.increment(edit self) { @count += 1 }

fn Counter.decrement(edit self) {
  @count -= 1
  count_fell.wake_all()
}

fn Counter.is_zero(self) -> Bool { @count == 0 }
