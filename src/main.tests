// These tests run the real server on a simulated network, disk and clock. Each scene begins on
// Monday 2027-03-01, just after 09:00 UTC.
import json
import server/access_test { Customer }
import server/request_search
import server/scenarios { Reply, TestClient, anonymous, as_user, kill, start }

with scenarios

fn with_server(scene: fn()) { scenarios.run(main, scene) }

fn sign_up(name: Str) -> TestClient {
  as_user(name).with_login(anonymous().post("/join", "name={name}&password={name}+password", :form))
}

fn log_in(name: Str) -> TestClient {
  as_user(name)
    .with_login(anonymous().post("/login", "name={name}&password={name}+password", :form))
}

// Returns the new site's path.
fn add_site(manager: TestClient, time_zone: Str = "UTC") -> Text {
  body = json.object().put("name", "{manager.name} mill").put("time_zone", time_zone).finish()
  "/sites/{manager.post("/sites", body).text_at("id")}"
}

fn supply_form(manager: TestClient, limit: Int) -> Text {
  json.object().put("name", "{manager.name} feeder").put("limit_watts", limit).finish()
}

// Returns the new supply's id.
fn add_supply(manager: TestClient, site: Str, limit: Int) -> Text {
  manager.post("{site}/supplies", supply_form(manager, limit)).text_at("id")
}

data ZoneForm is json.Json {
  name: Text = "Shop",
  target_c: Int = 20,
  heater_watts: Int = 10_000,
  holding_watts: Int = 2000,
  default_warmup_minutes: Int = 180,
  supply: Text? = none,
}

data TestZone { id: Text, path: Text }

fn add_zone(manager: TestClient, site: Str, form: ZoneForm = ZoneForm {}) -> TestZone {
  id = manager.post("{site}/zones", json.encode(form)).text_at("id")
  TestZone { id, path: "{site}/zones/{id}" }
}

// ## Sites

test "a site needs a name and a real time zone" {
  with_server(() => {
    ann = sign_up("ann")
    expect ann.post("/sites", `{"name":"Mill","time_zone":"Europe/London"}`).status() == 201
    expect ann.post("/sites", `{"name":" ","time_zone":"Europe/London"}`).status() == 400
    expect ann.post("/sites", `{"name":"Mill","time_zone":"Europe/Nowhere"}`).status() == 400
    expect anonymous().post("/sites", `{"name":"Mill","time_zone":"UTC"}`).status() == 401
  })
}

test "a site outlasts a crash, and only its people see or delete it" {
  with_server(() => {
    (ann, bo) = (sign_up("ann"), sign_up("bo"))
    site = add_site(ann)
    kill()
    start([])
    expect ann.get("/sites").text_at("sites.0.name") == "ann mill"
    expect bo.get("/sites").int_at("sites.size") == 0
    expect bo.get(site).status() == 404 and bo.delete(site).status() == 404
    expect ann.get(site).text_at("time_zone") == "UTC"
    expect ann.delete(site).status() == 204
    expect ann.get("/sites").int_at("sites.size") == 0
  })
}

test "a manager adds, changes and deletes a supply" {
  with_server(() => {
    ann = sign_up("ann")
    site = add_site(ann)
    supply = "{site}/supplies/{add_supply(ann, site, 15_000)}"
    expect ann.put(supply, supply_form(ann, -1)).status() == 400
    expect ann.put(supply, supply_form(ann, 20_000)).status() == 200
    expect ann.get("{site}/supplies").int_at("supplies.0.limit_watts") == 20_000
    expect ann.delete(supply).status() == 204
    expect ann.put(supply, supply_form(ann, 20_000)).status() == 404
  })
}

// ## Zones

test "a zone's settings have to make sense" {
  with_server(() => {
    ann = sign_up("ann")
    site = add_site(ann)
    zone = add_zone(ann, site)
    bad_forms = [
      ZoneForm { target_c: 70 },
      ZoneForm { heater_watts: 0, holding_watts: 0 },
      ZoneForm { holding_watts: 10_001 },
      ZoneForm { default_warmup_minutes: 0 },
      ZoneForm { supply: add_supply(ann, add_site(ann), 15_000) },
    ]

    for form in bad_forms {
      expect ann.post("{site}/zones", json.encode(form)).status() == 400
      expect ann.put(zone.path, json.encode(form)).status() == 400
    }

    expect ann.put(zone.path, json.encode(ZoneForm { target_c: 18 })).status() == 200
    expect ann.get("{site}/zones").json_at("zones.0.target_c") == "18.0"
  })
}

test "a supply or a site can't be deleted while a zone uses it" {
  with_server(() => {
    ann = sign_up("ann")
    site = add_site(ann)
    supply = add_supply(ann, site, 15_000)
    zone = add_zone(ann, site, ZoneForm { supply })
    expect ann.delete("{site}/supplies/{supply}").status() == 409
    expect ann.delete(site).status() == 409
    expect ann.delete(zone.path).status() == 204
    expect ann.delete("{site}/supplies/{supply}").status() == 204
    expect ann.delete(site).status() == 204
  })
}

// ## Every route

fn set_up_customer(name: Str) -> Customer {
  (owner, spare) = (sign_up(name), log_in(name))
  site = add_site(owner)
  supply = add_supply(owner, site, 15_000)
  _ = add_zone(owner, site, ZoneForm { name: "{name} shop", supply })
  Customer { people: [owner], leavers: [(spare, spare.new_request("POST", "/logout", ""))] }
}

test "each route keeps customers apart" {
  set_time_limit(10m)
  access_test.run(with_server, set_up_customer)
}

test "no sequence of requests breaks a rule" (seed: request_search.Seed) {
  request_search.run(with_server, seed, set_up_customer)
}
