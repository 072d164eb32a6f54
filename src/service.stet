// What the calls to both services have in common.
import json { Json }
import web
import ./rate_limits

const max_tries = 3
const max_try_time = 10s
const max_response_bytes = 16 << 20  // That's 16 MiB.

const json_request = web.Request {
  headers: [("accept", "application/json")],
  decompress: true,
  timeout: max_try_time,
  max_body: max_response_bytes,

  // This keeps the Retry-After of an error whose body broke off, or was too large.
  truncate_body: true,
}

// Every call only reads, so it's safe to repeat even after a 500, or a body that broke off. A 429
// isn't listed, since rate_limits handles it.
const retry = web.Retry {
  max_attempts: max_tries,
  statuses: [500, 502, 503, 504],
  retry_truncated: true,
}

// A service didn't give what was asked of it. The message is for the tutor.
pub data ServiceFailure { message: Text }

pub fn failure(wanted: Str, reason: Str) -> ServiceFailure {
  ServiceFailure { message: "can't get {wanted}: {reason}" }
}

pub fn client(url: Url, take auth: web.Auth?) -> web.Client {
  web.Client { site: web.site(url), auth }
}

pub fn get_json<T: Json + Owned>(api: web.Client, path: Url) -> T {
  sent = rate_limits.with_retries(json_request, retry, () => api.send(path, json_request))
  refuse_oversized(sent).require_success(json_request).parse_json<T>()
}

// `truncate_body` is meant for errors, but it also cuts a success down to `max_body`. That's only a
// part of the answer, so it's reported as too large, just as it would be without that option.
fn refuse_oversized(take sent: web.SendResult) -> web.SendResult {
  if sent is :response(response) and response.ok() and response.truncated {
    return :too_large(response.status, :body)
  }

  sent
}
