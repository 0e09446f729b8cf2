// Anyone may sign up, so strangers store more than fits in the built server's memory. A customer
// and their host have to be served as usual afterward.
import exec
import tasks
import ./support/built { Database, interval, register, report }

const day = 86_400
const strangers = 4
const databases_each = 10_000
const longest_name = "🐘".repeat(100)

fn main() {
  memory = exec.EnvVar { name: "STET_MEMORY", value: "32M" }
  server = built.start(exec.Start { settings: [memory] })

  crowd = List.filled_by(strangers, i => built.join("stranger{i}"))
  _ = tasks.map_index(strangers * databases_each, max_tasks: 32, i => {
    _ = register(crowd[i % strangers], longest_name)
  })

  ann = built.join("ann")
  id = register(ann, "shop")
  report(built.host(), id, [interval(Clock.now().seconds() - 4 * day, 3 * day, 300)])
  if ann.get_json<Database>("/databases/{id}").charged_cents == 0 { panic("the report is lost") }

  if exec.stop(server, :term, 10s) is not :exited(0) { panic("the server didn't stop cleanly") }
}
