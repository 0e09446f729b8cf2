// Who may send each request, and see what. The server's other tests are in scenes/, by subject.
import server/access_test
import server/request_search
import server/scenarios { anonymous }
import server/two_worlds
import ./calendar { day }
import ./scenes/helpers {
  borrowing_nano, host, interval, micro, register, report, set_up_customer, sign_up, with_database,
  with_server,
}

with scenarios

test "only a host reports, and only a customer has databases" {
  with_database(micro, (ann, id) => {
    body = `{"intervals":[` + interval(0, 60, 0, 0) + "]}"
    expect ann.post("/host/databases/{id}/reports", body).status() == 403
    expect anonymous().post("/host/databases/{id}/reports", body).status() == 401
    expect host().post("/databases", `{"name":"shop","size":"micro"}`).status() == 403
    expect host().get("/host/databases").text_at("databases.0.id") == id
  })
}

// The next tests find each route by themselves.
test "each route keeps customers apart" {
  set_time_limit(5m)
  access_test.run(with_server, set_up_customer)
}

test "no sequence of requests breaks a rule" (seed: request_search.Seed) {
  request_search.run(with_server, seed, set_up_customer)
}

test "nobody else can tell that Ann has a database" {
  set_time_limit(5m)
  two_worlds.run(with_server, worlds => {
    (ann, bo) = (sign_up("ann"), set_up_customer("bo").people[0])
    _ = worlds.secretly(
      owner: ann,
      outsiders: [bo, anonymous()],
      () => ann.post("/databases", `{"name":"shop","size":"micro"}`),
    )
  })
}

test "nobody else can tell what Ann's database has run, been charged or been changed to" {
  set_time_limit(5m)
  two_worlds.run(with_server, worlds => {
    (ann, bo) = (sign_up("ann"), set_up_customer("bo").people[0])
    id = register(ann, borrowing_nano)
    _ = worlds.secretly(owner: ann, outsiders: [bo, anonymous()], () => {
      expect report(id, 24 * day, 28 * day, 700, 900).status() == 200
      expect ann.patch("/databases/{id}", `{"name":"secret","size":"large"}`).status() == 200
      ann.delete("/databases/{id}")
    })

    worlds.also_get(["/databases?limit=1", "/databases/{id}/replay?days=1&overdraft=false"])
  })
}
