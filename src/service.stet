// What the calls to both services have in common.
import web

// A service didn't give what was asked of it. The message is for the tutor.
pub data ServiceFailure { message: Text }

pub fn failure(wanted: Str, reason: Str) -> ServiceFailure {
  ServiceFailure { message: "can't get {wanted}: {reason}" }
}

// Every call only reads, so it's safe to repeat even after a 500.
pub fn client(url: Url, take auth: web.Auth?) -> web.Client {
  retry = web.Retry { max_attempts: 3, statuses: [429, 500, 502, 503, 504] }
  web.Client { site: web.site(url), auth, retry }
}
