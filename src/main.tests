// These tests run the real server on a simulated network, disk and clock. Each scene begins on
// Monday 2027-03-01, just after 09:00 UTC.
import json
import time
import server/access_test { Customer }
import server/request_search
import server/scenarios { move_clock, wait, Reply, TestClient }
import server/two_worlds
import ./mornings { Reading }
import ./rooms { traced, Followed, Room }
import ./samples { Sample }
import ./scenes/actions {
  add_controller, add_script, add_shop, add_site, add_supply, add_zone, choose, collect, daily,
  evening_site, forecast_of, leave_out, let_to, log_in, new_site, on_weekdays, report, seat_of,
  set_hours, sign_up, teach, weekdays, TestZone, ZoneForm,
}
import ./scenes/days { evening, is_on, midnight, office_on, sample_on, shop_days, ten_days }
import ./scenes/replies {
  listed_in, minutes_in_time, moment_at, start_of, verdict_of, warmup_minutes,
}

with scenarios

pub fn with_server(scene: fn()) { scenarios.run(main, scene) }

pub fn with_join_code(code: Str, scene: fn()) {
  scenarios.run(main, settings: ["JOIN_CODE={code}"], scene)
}

// ## Following starts for weeks

fn minute_of(given: Reply, day: Int) -> Int {
  (moment_at(given, "heating.start_at") - midnight(day)).seconds() / 60
}

// From the scene's first evening, each controller asks for its start, and heats from then. Returns
// how all of their mornings went, day by day.
fn follow(zones: [(TestZone, TestClient)], room: Room, days: Size) -> List<Followed> {
  var followed = List<Followed>()
  for day in 1..=days {
    starts = zones.map(((_, controller)) => collect(controller))
    move_clock(24h)
    for i, (_, controller) in zones {
      readings = room.day(midnight(day), minute_of(starts[i], day))
      expect report(controller, readings).status() == 204
      followed.push(Followed {
        minutes: warmup_minutes(starts[i]),
        is_late: starts[i].json_at("late") == "true",
        missed_comfort: room.opens_cold(minute_of(starts[i], day)),
      })
    }
  }

  followed
}

test "an office whose target is lowered is soon warm in time again" {
  with_server(() => {
    (ann, site) = evening_site()
    before = Room { evening: 20.0, night: 18.0, minutes_per_degree: 35.0 }
    (office, controller) = add_shop(ann, site, daily, ten_days(before))
    expect ann.put(office.path, json.encode(ZoneForm { target_c: 18 })).status() == 200

    after = Room { ..before, target: 18, evening: 18.0, night: 16.0 }
    followed = follow([(office, controller)], after, 30)
    expect followed.count(morning => morning.missed_comfort) <= 2
    expect 70 <= followed[29].minutes <= 90
  })
}

test "a morning with no warm-up shows how cold a lowered zone gets, unless it's spoiled or left out" {
  with_server(() => {
    (ann, site) = evening_site()
    (shop, controller) = add_shop(ann, site, daily, ten_days(Room {}))
    expect ann.put(shop.path, json.encode(ZoneForm { target_c: 17 })).status() == 200
    guessed = warmup_minutes(start_of(ann, shop))
    expect 100 <= guessed <= 120

    move_clock(24h)
    var readings = Room { target: 17 }.day(midnight(1), 6 * 60)
    verdict = each("no_warmup", "overridden", "missing_readings", "left_out")
    if verdict == "overridden" { readings[70].is_overridden = true }
    if verdict == "missing_readings" { readings[70].indoor = none }
    if verdict == "left_out" {
      expect report(controller, readings[100..]).status() == 204
      leave_out(ann, shop, [1])
    }

    expect report(controller, readings).status() == 204
    expect verdict_of(ann, shop, 1) == verdict
    given = warmup_minutes(start_of(ann, shop))
    expect if verdict == "no_warmup" { 25 <= given <= 30 } else { given == guessed }
  })
}

fn minutes_after_ten(manager: TestClient, site: Str, room: Room, starts: Int) -> Int {
  minutes_in_time(manager, add_shop(manager, site, daily, ten_days(room, starts)).0)
}

test "an early start lengthens a warm-up only if the zone was still cooling" {
  with_server(() => {
    (ann, site) = evening_site()
    expect 100 <= minutes_after_ten(ann, site, Room {}, each(6 * 60 + 20, 60)) <= 120
    falling = Room { evening: 16.5, night: 16.5, cools_per_hour: 0.5 }
    expect 150 <= minutes_after_ten(ann, site, falling, 60) <= 210
  })
}

test "a six-hour zone doesn't creep back to midnight" {
  with_server(() => {
    (ann, site) = evening_site()
    hall = add_shop(ann, site, daily, form: ZoneForm { default_warmup_minutes: 360 })
    followed = follow([hall], Room { minutes_per_degree: 90.0 }, 30)
    expect followed.all(morning => 360 <= morning.minutes <= 420 and not morning.is_late)
  })
}

test "a zone that's started at midnight goes by the evening before, in whatever order that comes" {
  with_server(() => {
    (ann, site) = evening_site()
    readings = ten_days(Room { minutes_per_degree: 90.0 }, 0)
    (hall, _) = add_shop(ann, site, daily, each(readings, readings.reversed()))
    expect 360 <= warmup_minutes(start_of(ann, hall)) <= 420
  })
}

test "three zones that fit their supply go on fitting it" {
  with_server(() => {
    (ann, site) = evening_site()
    form = ZoneForm { default_warmup_minutes: 135, supply: add_supply(ann, site, 14_000) }
    shops = List.filled_by(3, _ => add_shop(ann, site, daily, form: form))
    followed = follow(shops, Room { minutes_per_degree: 30.0 }, 30)
    expect followed.all(it => it.minutes <= 150 and not it.is_late and not it.missed_comfort)
  })
}

// ## Pauses and holds

// Ten mornings that each went through these minutes and temperatures.
fn ten_through(points: [(Int, F64)], last_day: Int = 0) -> List<Reading> {
  List.filled_by(10, i => traced(midnight(last_day + i - 9), points)).join([])
}

test "a zone that cools in a pause is given the whole time that it takes, with or without readings" {
  with_server(() => {
    (ann, site) = evening_site()
    points = [(360, 16.0), (390, 18.0), (420, each(16.5, 16.0)), (480, 20.0)]
    (shop, _) = add_shop(ann, site, daily, ten_through(points))
    expect 120 <= minutes_in_time(ann, shop) <= 150

    form = ZoneForm { default_warmup_minutes: 60 }
    (silent, _) = add_shop(ann, site, daily, ten_through(points, last_day: -2), form)
    expect 120 <= minutes_in_time(ann, silent, "no_recent_readings") <= 150
  })
}

test "of a thermostat that cycles all night, just the last cycle may be counted" {
  with_server(() => {
    (ann, site) = evening_site()
    (low, high) = each((15.5, 16.5), (15.0, 17.0))
    cycles = List.filled_by(13, i => (30 * i, if i % 2 == 0 { low } else { high }))
    (shop, _) = add_shop(ann, site, daily, ten_through(cycles + [(480, 20.0)]))
    expect 120 <= minutes_in_time(ann, shop) <= 215
  })
}

const levelling = Room { levels_off_at: 19.4 }

test "holding a temperature isn't warm-up, though the heating never goes off" {
  with_server(() => {
    (ann, site) = evening_site()
    (room, starts) = each((Room { has_valve: true }, 6 * 60 + 20), (levelling, 5 * 60))
    expect 100 <= minutes_after_ten(ann, site, room, starts) <= 135
  })
}

test "a zone that levels off short of its target doesn't creep back to midnight" {
  with_server(() => {
    (ann, site) = evening_site()
    followed = follow([add_shop(ann, site, daily)], levelling, 30)
    expect followed[5..].all(morning => 100 <= morning.minutes <= 135)
  })
}

// ## Failing heaters

const failing = Room { minutes_per_degree: 150.0 }

test "a failing heater is given longer within a week, and is called slower and late" {
  with_server(() => {
    (ann, site) = evening_site()
    (shop, controller) = add_shop(ann, site, daily, ten_days(Room {}))
    _ = follow([(shop, controller)], failing, 7)
    expect start_of(ann, shop).text_at("local_start") == "00:00"
    expect listed_in(ann, site, "slower_zones").has(shop.id)
    expect listed_in(ann, site, "predicted_late").has(shop.id)
  })
}

test "a failing heater isn't found out from mornings that each had an override" {
  with_server(() => {
    (ann, site) = evening_site()
    (shop, controller) = add_shop(ann, site, daily, ten_days(Room {}))
    for day in 1..=7 {
      var readings = failing.day(midnight(day), minute_of(collect(controller), day))
      for edit reading in readings { reading.is_overridden = reading.at == midnight(day) + 1h }
      move_clock(24h)
      expect report(controller, readings).status() == 204
    }

    expect 100 <= minutes_in_time(ann, shop) <= 120
    expect listed_in(ann, site, "slower_zones").is_empty()
    expect listed_in(ann, site, "predicted_late").is_empty()
  })
}

test "one morning with a dead heater doesn't lengthen starts" {
  with_server(() => {
    (ann, site) = evening_site()
    var dead = traced(midnight(-2), [(0, 16.0)])
    for edit reading in dead { reading.is_heating = reading.at >= midnight(-2) + 6h }
    usual = shop_days(-12, evening).filter(reading => not is_on(reading, -2))
    expect 100 <= minutes_in_time(ann, add_shop(ann, site, daily, usual + dead).0) <= 120
  })
}

// ## Alerts

test "a zone that's doing well has no alerts, until its controller goes quiet" {
  with_server(() => {
    (ann, site) = new_site()
    teach(add_shop(ann, site).1)
    for kind in [
      "predicted_late", "missed_comfort", "forgotten_overrides", "slower_zones",
      "silent_controllers", "failed_sensors", "unheated_hours", "forecast_late",
      "uncovered_mornings",
    ] {
      expect ann.get("{site}/alerts").int_at("{kind}.size") == 0
    }

    wait(1h)
    expect ann.get("{site}/alerts").int_at("silent_controllers.size") == 1
  })
}

test "managers see missed comfort and slower warming, and tenants don't see alerts" {
  with_server(() => {
    (ann, tom) = (sign_up("ann"), sign_up("tom"))
    site = add_site(ann)
    (zone, controller) = add_shop(ann, site)
    _ = let_to(ann, site, tom, zone)
    for days in [-20, -19, -18] { _ = report(controller, sample_on(days).readings()) }
    for days in [-11, -10, -7, -6, 0] {
      _ = report(controller, Sample { ..sample_on(days), minutes_per_degree: 30.0 }.readings())
    }

    alerts = ann.get("{site}/alerts")
    expect alerts.int_at("slower_zones.0.percent_slower") == 50
    expect alerts.int_at("missed_comfort.size") == 2
    expect alerts.text_at("missed_comfort.1.date") == "2027-03-01"
    expect alerts.json_at("missed_comfort.1.indoor_c") == "18.0"
    expect ann.get("{site}/alerts?days=31").int_at("missed_comfort.size") == 5
    expect tom.get("{site}/alerts").status() == 403
  })
}

test "a zone isn't called slower for mornings after a day off that are as slow as ever" {
  with_server(() => {
    (ann, site) = new_site()
    (zone, controller) = add_shop(ann, site)
    four_days = on_weekdays.replace(`"wednesday":{"opens":"08:00","closes":"18:00"},`, "")
    set_hours(ann, zone, four_days)
    for days in -20..=0 {
      like = if days.floor_mod(7) is 0 | 3 { office_on(0) } else { office_on(1) }
      expect report(controller, like.morning(midnight(days))).status() == 204
    }

    expect ann.get("{site}/alerts").int_at("slower_zones.size") == 0
  })
}

test "a zone that's still warming hasn't missed comfort before it opens" {
  with_server(() => {
    (ann, site) = new_site()
    (_, controller) = add_shop(ann, site)
    readings = sample_on(1).readings()
    wait(22h + 45m)
    expect report(controller, readings[..32]).status() == 204  // It's 19.2 °C at 07:45.
    expect ann.get("{site}/alerts").int_at("missed_comfort.size") == 0

    wait(15m)
    expect report(controller, readings[32..33]).status() == 204
    expect ann.get("{site}/alerts").int_at("missed_comfort.size") == 0
  })
}

test "an override is forgotten once the zone closes, and until it's switched off" {
  with_server(() => {
    (ann, site) = new_site()
    (_, controller) = add_shop(ann, site)
    on = Reading { ..sample_on(0).readings()[36], is_overridden: true }
    _ = report(controller, [on])
    wait(8h)
    expect ann.get("{site}/alerts").int_at("forgotten_overrides.size") == 0
    wait(1h)
    expect ann.get("{site}/alerts").int_at("forgotten_overrides.size") == 1

    wait(15h)
    _ = report(controller, [Reading { ..on, at: on.at + 23h }])
    expect ann.get("{site}/alerts").text_at("forgotten_overrides.0.since") == time.format(on.at)
    _ = report(controller, [Reading { ..on, at: on.at + 24h, is_overridden: false }])
    expect ann.get("{site}/alerts").int_at("forgotten_overrides.size") == 0
  })
}

test "predicted lateness is an alert until the zone opens" {
  with_server(() => {
    (ann, site) = new_site()
    (_, controller) = add_shop(ann, site, form: ZoneForm { default_warmup_minutes: 500 })
    _ = add_shop(ann, site, form: ZoneForm { supply: add_supply(ann, site, 9000) })
    alerts = ann.get("{site}/alerts")
    expect alerts.int_at("predicted_late.size") == 2
    expect alerts.int_at("predicted_late.0.late_minutes") == 20

    wait(9h)
    _ = collect(controller)
    wait(13h)
    expect ann.get("{site}/alerts").int_at("predicted_late.size") == 4
    wait(1h)
    expect ann.get("{site}/alerts").int_at("predicted_late.size") == 2
  })
}

// ## What a tenant can tell of other zones

// Tom rents a shop in Ann's site. The loft is someone else's.
data Neighbors {
  ann: TestClient,
  site: Text,
  tom: TestClient,
  shop: TestZone,
  controller: TestClient,
  loft: TestZone,
  loft_controller: TestClient,
}

fn add_neighbors(
  ann: TestClient,
  site: Str,
  shop_form: ZoneForm,
  loft_form: ZoneForm,
) -> Neighbors {
  tom = sign_up("tom")
  (shop, controller) = add_shop(ann, site, form: shop_form)
  (loft, loft_controller) = add_shop(ann, site, form: loft_form)
  _ = let_to(ann, site, tom, shop)
  Neighbors { ann, site, tom, shop, controller, loft, loft_controller }
}

// Changes all that can be changed about the loft, and makes its start final.
fn Neighbors.upset_loft(self, supply: Text?) -> Reply {
  form = ZoneForm { name: "Attic", target_c: 22, heater_watts: 11_000, supply }
  expect @ann.put(@loft.path, json.encode(form)).status() == 200
  set_hours(@ann, @loft, weekdays("01:00"))
  expect report(@loft_controller, sample_on(0).readings()[32..33]).status() == 204
  expect choose(@ann, @loft, 0, counts: false).status() == 200
  collect(@loft_controller)
}

// What two_worlds makes up for a path with three inputs is more than one test can hold, so the
// outsiders send this write in the scene, where their replies are compared too.
const sent_by_hand: List<Text> = ["PUT /sites/:site/zones/:zone/mornings/:date"]

fn Neighbors.try_choosing(self) {
  for outsider in [@tom, @controller] {
    for (zone, day) in [(@shop, 0), (@shop, -1), (@loft, 0), (@loft, -1)] {
      for counts in [true, false] { _ = choose(outsider, zone, day, counts) }
    }
  }
}

test "a tenant and their controller learn nothing of a zone that shares no supply with theirs" {
  set_time_limit(120s)
  are_on_supplies = each(true, false)
  two_worlds.run(with_server, worlds => {
    (ann, site) = new_site()
    supplies: List<Text?> =
      List.filled_by(2, _ => if are_on_supplies { add_supply(ann, site, 12_000) } else { none })
    it = add_neighbors(
      ann,
      site,
      ZoneForm { supply: supplies[0] },
      ZoneForm { supply: supplies[1] },
    )
    wait(9h)
    _ = worlds.secretly(
      owner: ann,
      outsiders: [it.tom, it.controller],
      () => it.upset_loft(supplies[1]),
    )

    it.try_choosing()
    worlds.also_get(["{it.shop.path}/start?day=today"])
  }, except: sent_by_hand)
}

// Both lofts draw 10 kW from 05:00 to 08:00, and then 3 kW until 18:00, so the shop goes first.
test "of a zone on their supply, a tenant and their controller learn only the room that it leaves" {
  set_time_limit(120s)
  two_worlds.run(with_server, worlds => {
    (ann, site) = new_site()
    supply = add_supply(ann, site, 12_000)
    loft = ZoneForm { supply, holding_watts: 3000 }
    it = add_neighbors(ann, site, ZoneForm { supply }, loft)
    _ = worlds.secretly_either(
      owner: ann,
      outsiders: [it.tom, it.controller],
      () => ann.get(site),
      () => {
        form = ZoneForm { ..loft, name: "Attic", target_c: 22, default_warmup_minutes: 170 }
        _ = ann.put(it.loft.path, json.encode(form))
        set_hours(ann, it.loft, weekdays("07:55", "17:50"))
        report(it.loft_controller, [Reading { ..sample_on(0).readings()[9], is_overridden: true }])
      },
    )

    it.try_choosing()
    expect collect(it.controller).int_at("heating.brought_forward_minutes") == 180
  }, except: sent_by_hand)
}

// ## Every route

// A tenant has to be refused by every other route of their site, including any that's added later.
const for_tenants: List<Text> = [
  "/sites/:site",
  "/sites/:site/zones",
  "/sites/:site/zones/:zone/hours",
  "/sites/:site/zones/:zone/mornings",
  "/sites/:site/zones/:zone/start",
]

fn set_up_customer(name: Str) -> Customer {
  (owner, spare) = (sign_up(name), log_in(name))
  site = add_site(owner)
  supply = add_supply(owner, site, 15_000)
  zone = add_zone(owner, site, ZoneForm { name: "{name} shop", supply })
  (tenant, leaver) = (sign_up("{name}-tenant"), sign_up("{name}-leaver"))
  loft = add_zone(owner, site, ZoneForm { name: "{name} loft", supply })
  both = json.object().put("role", "tenant").put("zones", [zone.id, loft.id]).finish()
  _ = owner.put(seat_of(tenant, site), both)
  holidays = `{"special_days":[{"date":"2027-03-08"},{"date":"2027-03-09"}]}`
  _ = tenant.put("{loft.path}/hours", holidays)
  _ = tenant.put("{zone.path}/hours", on_weekdays)
  controller = add_controller(owner, zone)
  _ = report(controller, Sample { midnight: midnight(0), heats_from: 8h }.readings()[31..33])
  _ = choose(owner, zone, 0, counts: false)
  _ = controller.post("/controller/start?day=today", "")
  (script, frost) = (add_script(owner, site), forecast_of(-4.5, midnight(0) + 9h, 2).json())
  _ = owner.put("{site}/forecast", frost)
  _ = script.put("/forecast", frost)
  removal = owner.new_request("DELETE", let_to(owner, site, leaver, zone), "")
  Customer {
    people: [owner, tenant, controller, script],
    refused: [
      (tenant, "/sites/:site/* except {for_tenants.join(" ")}"),
      (tenant, "POST PUT DELETE /sites/:site"),
      (tenant, "POST PUT DELETE /sites/:site/zones"),
      (script, "/* except /forecast /join /login /healthz"),
      (controller, "/forecast"),
    ],
    leavers: [(spare, spare.new_request("POST", "/logout", "")), (leaver, removal)],
  }
}

// `access_test` can't recognize a leak of hours or mornings, since they hold no names.
test "a zone's hours, mornings and start are hidden from strangers and from other tenants" {
  with_server(() => {
    (ann, bo, tom) = (sign_up("ann"), sign_up("bo"), sign_up("tom"))
    (site, other_site) = (add_site(ann), add_site(bo))
    (shop, _) = add_shop(ann, site)
    _ = let_to(ann, site, tom, add_zone(ann, site))
    for page in ["hours", "mornings", "start"] {
      expect ann.get("{shop.path}/{page}").status() == 200
      expect tom.get("{shop.path}/{page}").status() == 403
      expect bo.get("{shop.path}/{page}").status() == 404
      expect bo.get("{other_site}/zones/{shop.id}/{page}").status() == 404
    }
  })
}

test "each route keeps customers apart" {
  set_time_limit(10m)

  // A member hands their id to a manager in order to be added, so it works for whoever has it.
  access_test.run(with_server, set_up_customer, [
    :shared_input("PUT /sites/:site/people/:person", "person"),
  ])
}

test "no sequence of requests breaks a rule" (seed: request_search.Seed) {
  set_time_limit(120s)
  request_search.run(with_server, seed, set_up_customer)
}
