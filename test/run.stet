// Runs the built server on real sockets and files, with the longest interval, the largest batches
// and the longest replay, and kills it partway.
import exec
import json { Json }
import settings
import time { Timestamp }
import web

data Login is Json { name: Text, password: Text }
data Joined is Json { token: Text }
data NewDatabase is Json { name: Text, size: Text, overdraft: Bool }
data Database is Json { id: Text, reported_until: Timestamp?, charged_cents: Int = 0 }
data Interval { start: Timestamp, end: Timestamp, cpu: Int, disk: Int }
data Report is Json { intervals: List<Interval> }
data Outcome { charged_cents: Int }
data Comparison is Json { recommended: Text, sizes: List<Outcome> }

const host_token = "a-token-for-this-script-only"
const day = 86_400

// Starts the server, and waits until it says that it's ready.
fn start() -> exec.Child {
  program = settings.program("PROGRAM") else panic("PROGRAM isn't set")
  options = exec.Start {
    output: :pipe,
    error: :inherit,
    settings: [exec.EnvVar { name: "HOST_TOKENS", value: "rack1:a-token-for-this-script-only" }],
    overrides: exec.any_environment(),
  }

  :started(server) = exec.start(program, options) else panic("the server didn't start")
  if Exec.stream(server, :output)?.next() is none { panic("the server didn't start") }
  server
}

fn interval(from: Int, seconds: Int, cpu: Int) -> Interval {
  Interval {
    start: Timestamp.of(Moment.from_seconds(from)),
    end: Timestamp.of(Moment.from_seconds(from + seconds)),
    cpu,
    disk: 50,
  }
}

fn report(host: web.Client, id: Str, take intervals: List<Interval>) {
  _ = host.post_json<Database>("/host/databases/{id}/reports", json.encode(Report { intervals }))
}

fn register(customer: web.Client, name: Str) -> Text {
  new = NewDatabase { name, size: "nano", overdraft: true }
  customer.post_json<Database>("/databases", json.encode(new)).id
}

fn main() {
  url = settings.url("URL") else panic("URL isn't set")
  var customer = web.Client { site: web.site(url) }, host = web.Client { site: web.site(url) }
  var server = start()
  login = Login { name: "ann", password: "a long password" }
  token = customer.post_json<Joined>("/join", json.encode(login)).token
  customer.auth = web.bearer_from_secret(copy token, url)
  host.auth = web.bearer_from_secret(host_token, url)

  // Both get the same 89 days of load: one in a single interval, and one a minute at a time.
  (whole, split) = (register(customer, "whole"), register(customer, "split"))
  (first, minutes) = (Clock.now().seconds() - 89 * day - 3_600, 89 * 24 * 60)
  report(host, whole, [interval(first, minutes * 60, 300)])
  for done in 0..minutes by 1_000 {
    batch =
      List.filled_by(min(minutes - done, 1_000), i => interval(first + (done + i) * 60, 60, 300))
    report(host, split, batch)
  }

  _ = exec.stop(server, :kill, 0s)
  server = start()

  expected = customer.get_json<Database>("/databases/{whole}")
  actual = customer.get_json<Database>("/databases/{split}")
  if expected.charged_cents < 86 * 72 { panic("charges are lost") }
  if actual.reported_until != expected.reported_until { panic("reports are lost") }
  if actual.charged_cents != expected.charged_cents { panic("splitting changed the charges") }

  comparison = customer.get_json<Comparison>("/databases/{split}/replay?days=90")
  if comparison.sizes[0].charged_cents != actual.charged_cents { panic("the replay differs") }

  // With its overdraft, micro costs 48 + 36 cents a day. Nano and small each cost 96.
  if comparison.recommended != "micro" { panic("the wrong size is recommended") }

  if exec.stop(server, :term, 10s) is not :exited(0) { panic("the server didn't stop cleanly") }
}
