// Starts the built server for a script, and calls it.
import exec
import json { Json }
import settings
import time { Timestamp }
import web

data Login is Json { name: Text, password: Text }
data Joined is Json { token: Text }
data NewDatabase is Json { name: Text, size: Text, overdraft: Bool }
pub data Database { id: Text, reported_until: Timestamp?, charged_cents: Int = 0 }
pub Database is Json
pub data Interval { start: Timestamp, end: Timestamp, cpu: Int, disk: Int }
pub data Report { intervals: List<Interval> }
pub Report is Json

const host_token = "a-token-for-these-scripts-only"

// Starts the server, and waits until it says that it's ready.
pub fn start(options: exec.Start) -> exec.Child {
  program = settings.program("PROGRAM") else panic("PROGRAM isn't set")
  tokens = exec.EnvVar { name: "HOST_TOKENS", value: "rack1:a-token-for-these-scripts-only" }
  with_tokens = exec.Start {
    ..options,
    output: :pipe,
    settings: options.settings + [tokens],
    overrides: exec.any_environment(),
  }

  :started(server) = exec.start(program, with_tokens) else panic("the server didn't start")
  if Exec.stream(server, :output)?.next() is none { panic("the server didn't start") }
  server
}

pub fn host() -> web.Client {
  url = settings.url("URL") else panic("URL isn't set")
  web.Client { site: web.site(url), auth: web.bearer_from_secret(host_token, url) }
}

pub fn join(name: Str) -> web.Client { enter("/join", name) }

pub fn log_in(name: Str) -> web.Client { enter("/login", name) }

fn enter(route: Url, name: Str) -> web.Client {
  url = settings.url("URL") else panic("URL isn't set")
  var customer = web.Client { site: web.site(url) }
  login = Login { name, password: "a long password" }
  token = customer.post_json<Joined>(route, json.encode(login)).token
  customer.auth = web.bearer_from_secret(copy token, url)
  customer
}

pub fn register(customer: web.Client, name: Str) -> Text {
  new = NewDatabase { name, size: "nano", overdraft: true }
  customer.post_json<Database>("/databases", json.encode(new)).id
}

pub fn interval(from: Int, seconds: Int, cpu: Int) -> Interval {
  Interval {
    start: Timestamp.of(Moment.from_seconds(from)),
    end: Timestamp.of(Moment.from_seconds(from + seconds)),
    cpu,
    disk: 50,
  }
}

pub fn report(host: web.Client, id: Str, take intervals: List<Interval>) {
  _ = host.post_json<Database>("/host/databases/{id}/reports", json.encode(Report { intervals }))
}
