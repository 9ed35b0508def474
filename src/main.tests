// These tests run the real server on a simulated network, disk and clock. Each scene begins on
// Monday 2027-03-01, just after 09:00 UTC.
import server/access_test { Customer }
import server/request_search
import server/scenarios { Reply, TestClient, anonymous, as_user, kill, start }

with scenarios

fn with_server(scene: fn()) { scenarios.run(main, scene) }

fn sign_up(name: Str) -> TestClient {
  as_user(name).with_login(anonymous().post("/join", "name={name}&password={name}+password", :form))
}

fn log_in(name: Str) -> TestClient {
  as_user(name)
    .with_login(anonymous().post("/login", "name={name}&password={name}+password", :form))
}

// ## Sites

test "a site needs a name and a real time zone" {
  with_server(() => {
    ann = sign_up("ann")
    expect ann.post("/sites", `{"name":"Mill","time_zone":"Europe/London"}`).status() == 201
    expect ann.post("/sites", `{"name":" ","time_zone":"Europe/London"}`).status() == 400
    expect ann.post("/sites", `{"name":"Mill","time_zone":"Europe/Nowhere"}`).status() == 400
    expect anonymous().post("/sites", `{"name":"Mill","time_zone":"UTC"}`).status() == 401
  })
}

// ## Every route

fn set_up_customer(name: Str) -> Customer {
  (owner, spare) = (sign_up(name), log_in(name))
  _ = owner.post("/sites", `{"name":"Mill","time_zone":"UTC"}`.replace("Mill", name))
  Customer { people: [owner], leavers: [(spare, spare.new_request("POST", "/logout", ""))] }
}

test "each route keeps customers apart" {
  set_time_limit(10m)
  access_test.run(with_server, set_up_customer)
}

test "no sequence of requests breaks a rule" (seed: request_search.Seed) {
  request_search.run(with_server, seed, set_up_customer)
}
