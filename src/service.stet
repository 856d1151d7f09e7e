// How either server is asked for JSON, and waited for if it has a rate limit.
import error
import tasks
import web
import server/slots

// How long a request that gets 429 may take in all, so that a run can end within five minutes.
const patience = 250s

// The wait after a 429, unless Retry-After asks for a longer one.
const least_wait = 1s

pub type Service { api: web.Client }

pub fn at(url: Url) -> Service {
  retry = web.Retry { statuses: [502, 503, 504] }  // A 429 is left to `get`.
  Service { api: web.Client { site: web.site(url), timeout: 60s, retry } }
}

// Requests that get 429 take turns to try again, and new ones wait behind them. If they competed,
// one could lose every time, however much the server allowed.
pub fn Service.get(self, path: Url) -> web.Response {
  in_turn(() => {})
  began = Clock.monotonic()
  @ask(path) catch e {
    if not is_rate_limit(e) { fail e }
    refused_at = Clock.monotonic()

    // Its wait for a turn doesn't count, since the server is answering the others.
    time_left = patience - (refused_at - began)
    in_turn(() => tasks.limit_waits(time_left, () => @ask_again(path, e, refused_at)))
  }
}

// Asks until the answer isn't 429, or the task's time runs out.
fn Service.ask_again(self, path: Url, first: error.Error, first_at: MonotonicTime) -> web.Response {
  var refusal = first, refused_at = first_at
  loop {
    due = refused_at + max(refusal.wait(), least_wait)
    wait = max(due - Clock.monotonic(), 0s)
    if wait > tasks.deadline_left() or tasks.sleep(wait) is not :woke { fail refusal }

    return @ask(path) catch e {
      if tasks.is_canceled() { fail refusal }
      if not is_rate_limit(e) { fail e }
      refusal = e
      refused_at = Clock.monotonic()
      continue
    }
  }
}

// This asks as `get_json` does, but keeps the body, so that the feed can say what's wrong in it.
fn Service.ask(self, path: Url) -> web.Response {
  request = web.Request {
    headers: [("accept", "application/json")],
    decompress: true,
    allow_close_delimited: true,
  }

  @api.request(path, request)
}

fn is_rate_limit(failure: error.Error) -> Bool { failure.code == "429" }

// A run asks one server at a time, so one line serves for both.
fn in_turn<T>(work: fn() -> T fails error.Error) -> T {
  slots.run_when_free("requests", () => 1, forever, work) else fail error.other("it was canceled")
}
