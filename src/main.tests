// How a scene is run, and the tests that find every route by themselves. The other scenes are in
// scenes/, by subject. Each runs the real server on a simulated network, disk and clock, from
// Monday 2027-03-01, just after 09:00 UTC.
import json
import server/access_test { Customer }
import server/request_search
import server/scenarios
import ./samples { Sample }
import ./scenes/actions {
  add_controller, add_script, add_shop, add_site, add_supply, add_zone, choose, forecast_of, let_to,
  log_in, on_weekdays, report, seat_of, sign_up, ZoneForm,
}
import ./scenes/days { midnight }

with scenarios

pub fn with_server(scene: fn()) { scenarios.run(main, scene) }

pub fn with_join_code(code: Str, scene: fn()) {
  scenarios.run(main, settings: ["JOIN_CODE={code}"], scene)
}

// ## Every route

// A tenant has to be refused by every other route of their site, including any that's added later.
const for_tenants: List<Text> = [
  "/sites/:site",
  "/sites/:site/zones",
  "/sites/:site/zones/:zone/hours",
  "/sites/:site/zones/:zone/mornings",
  "/sites/:site/zones/:zone/start",
]

fn set_up_customer(name: Str) -> Customer {
  (owner, spare) = (sign_up(name), log_in(name))
  site = add_site(owner)
  supply = add_supply(owner, site, 15_000)
  zone = add_zone(owner, site, ZoneForm { name: "{name} shop", supply })
  (tenant, leaver) = (sign_up("{name}-tenant"), sign_up("{name}-leaver"))
  loft = add_zone(owner, site, ZoneForm { name: "{name} loft", supply })
  both = json.object().put("role", "tenant").put("zones", [zone.id, loft.id]).finish()
  _ = owner.put(seat_of(tenant, site), both)
  holidays = `{"special_days":[{"date":"2027-03-08"},{"date":"2027-03-09"}]}`
  _ = tenant.put("{loft.path}/hours", holidays)
  _ = tenant.put("{zone.path}/hours", on_weekdays)
  controller = add_controller(owner, zone)
  _ = report(controller, Sample { midnight: midnight(0), heats_from: 8h }.readings()[31..33])
  _ = choose(owner, zone, 0, counts: false)
  _ = controller.post("/controller/start?day=today", "")
  (script, frost) = (add_script(owner, site), forecast_of(-4.5, midnight(0) + 9h, 2).json())
  _ = owner.put("{site}/forecast", frost)
  _ = script.put("/forecast", frost)
  removal = owner.new_request("DELETE", let_to(owner, site, leaver, zone), "")
  Customer {
    people: [owner, tenant, controller, script],
    refused: [
      (tenant, "/sites/:site/* except {for_tenants.join(" ")}"),
      (tenant, "POST PUT DELETE /sites/:site"),
      (tenant, "POST PUT DELETE /sites/:site/zones"),
      (script, "/* except /forecast /join /login /healthz"),
      (controller, "/forecast"),
    ],
    leavers: [(spare, spare.new_request("POST", "/logout", "")), (leaver, removal)],
  }
}

// `access_test` can't recognize a leak of hours or mornings, since they hold no names.
test "a zone's hours, mornings and start are hidden from strangers and from other tenants" {
  with_server(() => {
    (ann, bo, tom) = (sign_up("ann"), sign_up("bo"), sign_up("tom"))
    (site, other_site) = (add_site(ann), add_site(bo))
    (shop, _) = add_shop(ann, site)
    _ = let_to(ann, site, tom, add_zone(ann, site))
    for page in ["hours", "mornings", "start"] {
      expect ann.get("{shop.path}/{page}").status() == 200
      expect tom.get("{shop.path}/{page}").status() == 403
      expect bo.get("{shop.path}/{page}").status() == 404
      expect bo.get("{other_site}/zones/{shop.id}/{page}").status() == 404
    }
  })
}

test "each route keeps customers apart" {
  set_time_limit(10m)

  // A member hands their id to a manager in order to be added, so it works for whoever has it.
  access_test.run(with_server, set_up_customer, [
    :shared_input("PUT /sites/:site/people/:person", "person"),
  ])
}

test "no sequence of requests breaks a rule" (seed: request_search.Seed) {
  set_time_limit(120s)
  request_search.run(with_server, seed, set_up_customer)
}
