import error
import sim

test "a try may begin just 60 seconds after the first, but no later" {
  sim.set_max_delay(0ms)
  (seconds, tries, waited) = each(("60", 2, 60s), ("61", 1, 0s))
  var http = web.FakeHttp {
    replies: List.filled(3, web.reply(429, "", [("retry-after", seconds)])),
  }

  api = client("https://practice.example", none)
  began = Clock.monotonic()
  with Http = edit http {
    expect get_json<Int>(api, "/") fails error.Error { code: "429", .. }
  }

  expect http.sent.size == tries and Clock.monotonic() - began == waited
}
