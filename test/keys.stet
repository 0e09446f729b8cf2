// A host uses up a day's idempotency keys. README.md gives that limit, and says that reports with
// no key are still taken.
import exec
import json
import tasks
import web
import ./support/built { interval, register, report }

const keys_a_day = 100_000

fn with_key(key: Int) -> web.Client {
  web.Client { ..built.host(), headers: [("idempotency-key", "report-{key}")] }
}

fn main() {
  server = built.start(exec.Start {})
  id = register(built.join("ann"), "shop")
  start = Clock.now().seconds() - 3_600
  _ = tasks.map_index(keys_a_day, max_tasks: 32, key => {
    report(with_key(key), id, [interval(start, 60, 300)])
  })

  next = interval(start + 60, 60, 300)
  body = json.encode(built.Report { intervals: [next] })
  request = web.Request { method: "POST", body: :json(body) }
  if with_key(keys_a_day).send("/host/databases/{id}/reports", request).status() != 429 {
    panic("a key past the limit doesn't get 429")
  }

  report(built.host(), id, [next])
  if exec.stop(server, :term, 10s) is not :exited(0) { panic("the server didn't stop cleanly") }
}
