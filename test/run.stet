// Runs the built server on real sockets and files, with the longest interval, the largest batches
// and the longest replay, and kills it partway.
import exec
import json { Json }
import ./support/built { Database, interval, register, report }

data Outcome { charged_cents: Int }
data Comparison is Json { recommended: Text, sizes: List<Outcome> }

const day = 86_400

fn start() -> exec.Child { built.start(exec.Start { error: :inherit }) }

fn main() {
  var server = start()
  (customer, host) = (built.join("ann"), built.host())

  // Both get the same 89 days of load: one in a single interval, and one a minute at a time.
  (whole, split) = (register(customer, "whole"), register(customer, "split"))
  (first, minutes) = (Clock.now().seconds() - 89 * day - 3_600, 89 * 24 * 60)
  report(host, whole, [interval(first, minutes * 60, 300)])
  for done in 0..minutes by 1_000 {
    batch =
      List.filled_by(min(minutes - done, 1_000), i => interval(first + (done + i) * 60, 60, 300))
    report(host, split, batch)
  }

  _ = exec.stop(server, :kill, 0s)
  server = start()

  expected = customer.get_json<Database>("/databases/{whole}")
  actual = customer.get_json<Database>("/databases/{split}")
  if expected.charged_cents < 86 * 72 { panic("charges are lost") }
  if actual.reported_until != expected.reported_until { panic("reports are lost") }
  if actual.charged_cents != expected.charged_cents { panic("splitting changed the charges") }

  comparison = customer.get_json<Comparison>("/databases/{split}/replay?days=90")
  if comparison.sizes[0].charged_cents != actual.charged_cents { panic("the replay differs") }

  // With its overdraft, micro costs 48 + 36 cents a day. Nano and small each cost 96.
  if comparison.recommended != "micro" { panic("the wrong size is recommended") }

  if exec.stop(server, :term, 10s) is not :exited(0) { panic("the server didn't stop cleanly") }
}
