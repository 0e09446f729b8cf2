import ./history { Interval }
import ./reports

test "the average load counts up to the database's own peak, even if its size's has been edited" {
  var database = Database { name: "shop", ledger: ledger.earlier_nano() }, past = History.new()
  busy = Interval { start: 0, end: 100, load: Load { cpu: 900, disk: 700 } }
  reports.apply(edit database.ledger, edit past, "db", busy)
  shown = for_database("db", database, past)
  expect shown.cpu.at_average_load.load == 500 and shown.disk.at_average_load.load == 500
}
