// Asks the built server for the longest replay that there can be, with a different load in every
// second. It takes five minutes and 600 MB of disk, so the gate doesn't run it. To run it:
//
//     stet build && stet build slow/longest_replay.stet -o tmp/longest_replay
//     export PROGRAM=$PWD/tmp/main PORT=8080 URL=http://127.0.0.1:8080
//     (script=$PWD/tmp/longest_replay; cd "$(mktemp -d)" && $script)
import exec
import io
import json { Json }
import time { Timestamp }
import ../test/support/built { Database, interval, report }

data Listed is Json { databases: List<Database> }
data Comparison is Json { from: Timestamp, recommended: Text }

// Reports reach back only 90 days before a database is registered. In this store, Ann has a nano
// with an overdraft and both budgets, whose reports may start as early as February 2026.
const registered_long_ago = embed "registered-long-ago/"

const day = 86_400

// The 90 days start in the last second of August 2026, so each size is run from 25 July.
const september = 1_788_220_800
const first = september - 39 * day
const until = september - 1 + 90 * day

fn main() {
  io.make_folders("data")
  for (name, contents) in registered_long_ago { io.save("data/{name}", contents) }

  server = built.start(exec.Start { error: :inherit })
  (ann, host) = (built.log_in("ann"), built.host())
  id = ann.get_json<Listed>("/databases").databases[0].id
  for start in first..until by 1_000 {
    report(host, id, List.filled_by(min(until - start, 1_000), i => {
      interval(start + i, 1, (start + i) % 300)
    }))
  }

  asked_at = Clock.monotonic()
  comparison = ann.get_json<Comparison>("/databases/{id}/replay?days=90")
  Console.print("the longest replay took {Clock.monotonic() - asked_at}")
  if comparison.from.to_parts().0 != september - 1 { panic("the wrong days are replayed") }

  // Nano's overdraft would cost 18 cents a day, and its budget allows that.
  if comparison.recommended != "nano" { panic("the wrong size is recommended") }

  if exec.stop(server, :term, 10s) is not :exited(0) { panic("the server didn't stop cleanly") }
}
