// Scenes in which a site is sent forecasts.
import json
import tasks
import time
import server/api_keys
import server/private_rows
import server/saved_state
import server/scenarios { anonymous, kill, power_loss, start, wait, TestClient }
import ../main { with_server }
import ../mornings { Reading }
import ../rooms { Room }
import ../state { database }
import ../weather
import ./actions {
  add_script, add_shop, add_site, add_supply, add_zone, collect, daily, evening_site, every_day,
  forecast_of, from_monday, let_to, put_on, report, send, set_hours, sign_up, Sent, SentPoint,
  TestZone,
}
import ./days {
  days_like, evening, hall_room, held_at, losing, midnight, shop_cooled_to, shop_days,
  shop_mornings, Indoor,
}
import ./replies { failed_sensors, moment_at, start_of, summary, warmup_minutes, warning, Listed }

with scenarios

// ## Sending a forecast

fn stored_forecast(manager: TestClient, site: Str) -> Sent {
  json.decode_strict<Sent>(manager.get("{site}/forecast").body)
}

test "a forecast is kept in order and to 0.1 °C, through a power failure, until it's deleted" {
  with_server(() => {
    (ann, site) = evening_site()
    expect ann.get("{site}/forecast").status() == 404
    send(ann, site, Sent {
      issued_at: evening,
      points: forecast_of(-4.46, hours: 400).points.reversed(),
    })

    power_loss()
    start([])
    expect stored_forecast(ann, site) == forecast_of(-4.5, hours: 400)
    expect ann.delete("{site}/forecast").status() == 204
    expect ann.get("{site}/forecast").status() == 404
  })
}

test "a forecast that's malformed or older is refused, and leaves the stored one" {
  with_server(() => {
    (ann, site) = evening_site()
    send(ann, site, forecast_of(-10.0))
    mild = forecast_of(15.0)
    for bad in [
      forecast_of(15.0, hours: 0),
      forecast_of(15.0, hours: 401),
      Sent { ..mild, points: mild.points + [mild.points[3]] },
      Sent { ..mild, points: mild.points + [SentPoint { ..mild.points[3], outdoor_c: 2.0 }] },
      forecast_of(100.1),
      forecast_of(-100.1),
      forecast_of(15.0, evening + 1h),
      forecast_of(15.0, evening + 6m),
    ] {
      expect ann.put("{site}/forecast", bad.json()).status() == 400
    }

    older = ann.put("{site}/forecast", forecast_of(15.0, evening - 1m).json())
    expect older.status() == 409 and older.text_at("error") == "older_forecast"
    expect stored_forecast(ann, site) == forecast_of(-10.0)

    for newer in [forecast_of(100.0, hours: 1), forecast_of(-100.0, evening + 5m)] {
      send(ann, site, newer)
      expect stored_forecast(ann, site) == newer
    }
  })
}

test "a tenant or a stranger can't read, send or delete a forecast, or touch its key" {
  with_server(() => {
    (ann, site) = evening_site()
    (tom, bo) = (sign_up("tom"), sign_up("bo"))
    _ = let_to(ann, site, tom, add_zone(ann, site))
    send(ann, site, forecast_of(-10.0))
    for (person, refusal) in [(tom, 403), (bo, 404)] {
      expect person.get("{site}/forecast").status() == refusal
      expect person.put("{site}/forecast", forecast_of(15.0).json()).status() == refusal
      expect person.delete("{site}/forecast").status() == refusal
      expect person.post("{site}/forecast/key", "\{}").status() == refusal
      expect person.delete("{site}/forecast/key").status() == refusal
    }

    expect stored_forecast(ann, site) == forecast_of(-10.0)
  })
}

test "whatever fails, of forecasts that are sent at once and retried, the newest is kept" {
  with_server(() => {
    (ann, site) = evening_site()
    sent = List.filled_by(3, i => forecast_of(F64(i), evening - 1m * i, 2))
    replies = simulate(() => tasks.map_index(3, i => ann.put("{site}/forecast", sent[i].json())))
    if replies[0].end is not :status(200) { send(ann, site, sent[0]) }
    expect stored_forecast(ann, site) == sent[0]
  })
}

// ## Planning for a forecast

test "a frost that's forecast is planned for like one that was read, until it's deleted" {
  with_server(() => {
    (ann, site) = evening_site()
    (shop, _) = add_shop(ann, site, daily, shop_cooled_to(16.0))
    (hall, _) =
      add_shop(ann, site, daily, days_like(Room { ..hall_room, evening: 14.0 }, -14, evening))
    (newcomer, _) = add_shop(ann, site, daily, shop_days(-3, evening))
    var frosty = shop_cooled_to(16.0)
    for edit reading in frosty {
      if reading.at == evening - 2h { reading.outdoor = -10.0 }
    }

    (twin, _) = add_shop(ann, add_site(ann), daily, frosty)
    learned = ann.get("{shop.path}/mornings").body
    expect summary(start_of(ann, shop)) == "06:00 learned 5.0 readings"

    send(ann, site, forecast_of(-10.0))
    for _ in 0..2 {
      expect summary(start_of(ann, shop)) == "04:00 learned -10.0 forecast"
      expect summary(start_of(ann, twin)) == "04:00 learned -10.0 readings"
      expect warmup_minutes(start_of(ann, shop)) == warmup_minutes(start_of(ann, twin))
      expect start_of(ann, hall).text_at("local_start") == "00:00"
      expect start_of(ann, hall).int_at("heating.late_minutes") > 90
      expect ann.get("{site}/alerts").text_at("predicted_late.0.zone") == hall.id
      expect summary(start_of(ann, newcomer)) == "05:00 too_little_history - -"
      expect warmup_minutes(start_of(ann, newcomer)) == 180
      expect ann.get("{shop.path}/mornings").body == learned
      kill()
      start([])
    }

    expect ann.delete("{site}/forecast").status() == 204
    expect summary(start_of(ann, shop)) == "06:00 learned 5.0 readings"
    expect ann.get("{shop.path}/mornings").body == learned
  })
}

test "a mild forecast is trusted halfway, and a cold reading still counts" {
  with_server(() => {
    (ann, site) = evening_site()
    (warm, _) = add_shop(ann, site, daily, shop_cooled_to(20.0))
    (cold, _) = add_shop(ann, site, daily, shop_cooled_to(8.0))
    send(ann, site, forecast_of(15.0))
    expect summary(start_of(ann, warm)) == "06:45 learned 10.0 forecast"
    expect 300 <= warmup_minutes(start_of(ann, cold)) <= 360
    send(ann, site, forecast_of(5.1))
    expect summary(start_of(ann, warm)) == "06:00 learned 5.0 forecast"
  })
}

// It's 0 °C at `first`, -10 °C at 06:00 and -20 °C at 09:00.
fn deepening_frost(first: Duration, issued_at: Moment) -> Sent {
  points = [(first, 0.0), (6h, -10.0), (9h, -20.0)]
  Sent {
    issued_at,
    points: points.list()
      .map(((after, outdoor_c)) => SentPoint { at: midnight(1) + after, outdoor_c }),
  }
}

data Uncovered is json.Json { zone: Text, name: Text, date: time.Date }

fn are_uncovered(manager: TestClient, site: Str, zones: [TestZone], days: Int = 1) -> Bool {
  listed = manager.get("{site}/alerts").json_at("uncovered_mornings")
  json.decode_strict<List<Uncovered>>(listed)
    == zones.map(zone => Uncovered { zone: zone.id, name: "Shop", date: time.date(midnight(days)) })
}

test "each zone goes by the forecast up to its own opening, or is listed as uncovered" {
  with_server(() => {
    (ann, site) = evening_site()
    shops = ["08:00", "09:00", "12:01"].map(opens => {
      (shop, _) = add_shop(ann, site, daily, shop_cooled_to(16.0))
      set_hours(ann, shop, every_day(opens))
      shop
    })

    closed_tomorrow = add_zone(ann, site)
    set_hours(ann, closed_tomorrow, from_monday(1, "20:00", "23:00"))
    expect are_uncovered(ann, site, [])

    for stale in [deepening_frost(3h, evening - 25h), deepening_frost(3h + 1m, evening)] {
      send(ann, site, stale)
      expect shops.all(shop => summary(start_of(ann, shop)).ends_with(" 5.0 readings"))
      expect are_uncovered(ann, site, shops)
    }

    send(ann, site, deepening_frost(3h, evening))
    expect summary(start_of(ann, shops[0])).ends_with(" -10.0 forecast")
    expect summary(start_of(ann, shops[1])).ends_with(" -20.0 forecast")
    expect summary(start_of(ann, shops[2])).ends_with(" 5.0 readings")
    expect are_uncovered(ann, site, [shops[2]])
  })
}

test "a day after the script dies, tomorrow is uncovered, however far its last forecast ran" {
  with_server(() => {
    (ann, site) = evening_site()
    (shop, _) = add_shop(ann, site)
    send(ann, site, forecast_of(-10.0, hours: 400))
    wait(23h + 59m)
    expect are_uncovered(ann, site, [])
    wait(2m)
    expect are_uncovered(ann, site, [shop], days: 2)
    expect ann.delete("{site}/forecast").status() == 204
    expect are_uncovered(ann, site, [])
  })
}

test "the stretch of a forecast that counts begins at the site's own midnight" {
  with_server(() => {
    (ann, _) = evening_site()
    site = add_site(ann, "Europe/Berlin")
    (shop, _) =
      add_shop(ann, site, daily, shop_cooled_to(16.0).map(it => Reading { ..it, at: it.at - 1h }))
    var sent = forecast_of(0.0)
    sent.points.push(SentPoint { at: midnight(1) - 1h, outdoor_c: -10.0 })
    sent.points.push(SentPoint { at: midnight(1) - 61m, outdoor_c: -20.0 })
    send(ann, site, sent)
    expect summary(start_of(ann, shop)) == "04:00 learned -10.0 forecast"
  })
}

test "in a frost, zones that share a supply still take turns" {
  with_server(() => {
    (ann, site) = evening_site()
    supply = add_supply(ann, site, 12_000)
    for _ in 0..2 {
      expect put_on(ann, add_shop(ann, site, daily, shop_cooled_to(16.0)).0, supply).status() == 200
    }

    usual = ann.get("{site}/plan")
    expect [0, 1].map(i => usual.text_at("starts.{i}.local_start")).sorted() == ["04:00", "06:00"]
    send(ann, site, forecast_of(-10.0))
    plan = ann.get("{site}/plan")
    expect [0, 1].map(i => plan.text_at("starts.{i}.local_start")).sorted() == ["00:00", "04:00"]
    expect [0, 1].all(i => plan.json_at("starts.{i}.late") == "false")
    expect plan.int_at("supplies.0.peak_watts") == 12_000
  })
}

test "a zone with a dead sensor gets longer if the forecast calls for it, and never less" {
  with_server(() => {
    (ann, site) = evening_site()
    sensor = each("indoor", "outdoor")
    (shop, _) = add_shop(ann, site, daily, losing(sensor, Room {}))
    expect summary(start_of(ann, shop)) == "05:00 no_recent_readings - -"
    expect warmup_minutes(start_of(ann, shop)) == 180

    send(ann, site, forecast_of(15.0))
    expect summary(start_of(ann, shop)) == "05:00 no_recent_readings 15.0 forecast"
    expect warmup_minutes(start_of(ann, shop)) == 180

    send(ann, site, forecast_of(-10.0))
    expect summary(start_of(ann, shop)) == "04:00 no_recent_readings -10.0 forecast"
    expect 230 <= warmup_minutes(start_of(ann, shop)) <= 240
    expect failed_sensors(ann.get("{site}/alerts"))
      == [Listed { zone: shop.id, name: "Shop", sensor }]
  })
}

test "with no outdoor sensor, a cold reading counts only on a covered morning" {
  with_server(() => {
    (ann, site) = evening_site()
    (shop, _) = add_shop(ann, site, daily, losing("outdoor", Room { evening: 8.0 }))
    expect warmup_minutes(start_of(ann, shop)) == 180

    send(ann, site, forecast_of(5.0))
    expect 300 <= warmup_minutes(start_of(ann, shop)) <= 360
    expect start_of(ann, shop).text_at("heating.basis") == "no_recent_readings"
    expect ann.get("{site}/alerts").text_at("failed_sensors.0.zone") == shop.id
  })
}

// ## Forecast keys

test "a forecast key sends its own site's forecast, and can do nothing else" {
  with_server(() => {
    (ann, site) = evening_site()
    other_site = add_site(ann)
    (shop, controller) = add_shop(ann, site, daily, shop_cooled_to(16.0))
    (other_shop, _) = add_shop(ann, other_site, daily, shop_cooled_to(16.0))
    script = add_script(ann, site)
    expect script.put("/forecast", forecast_of(-10.0).json()).status() == 200
    expect script.put("/forecast", forecast_of(15.0, evening - 1m).json()).status() == 409
    expect script.put("/forecast", forecast_of(15.0, evening + 1h).json()).status() == 400

    for path in ["{site}/plan", "{site}/alerts", "{site}/forecast", "/me", "/controller/zone"] {
      expect script.get(path).status() == 401
    }

    expect collect(script).status() == 401 and report(script, []).status() == 401
    expect script.put("{site}/forecast", forecast_of(15.0).json()).status() == 401
    expect script.delete("{site}/forecast").status() == 401
    for sender in [controller, ann, anonymous()] {
      expect sender.put("/forecast", forecast_of(15.0).json()).status() == 401
    }

    expect start_of(ann, shop).text_at("local_start") == "04:00"
    expect start_of(ann, other_shop).text_at("local_start") == "06:00"
    expect ann.get("{other_site}/forecast").status() == 404
  })
}

test "a forecast key works until it's replaced, revoked or its site goes, whatever other keys do" {
  with_server(() => {
    (ann, site) = evening_site()
    (shop, controller) = add_shop(ann, site)
    frost = forecast_of(-10.0).json()
    (first, second) = (add_script(ann, site), add_script(ann, site))
    expect first.put("/forecast", frost).status() == 401
    expect controller.get("/controller/zone").status() == 200

    for gone in ["{shop.path}/key", shop.path, "{site}/forecast"] {
      expect ann.delete(gone).status() == 204
      expect second.put("/forecast", frost).status() == 200
    }

    expect ann.delete(each("{site}/forecast/key", site)).status() == 204
    expect second.put("/forecast", frost).status() == 401
  })
}

test "whatever fails, a forecast that's sent as its key is revoked is saved only if it came first" {
  with_server(() => {
    (ann, site) = evening_site()
    (_, controller) = add_shop(ann, site)
    script = add_script(ann, site)
    frost = forecast_of(-10.0, hours: 2).json()
    replies = simulate(() => tasks.map_index(2, i => {
      if i == 0 { script.put("/forecast", frost) } else { ann.delete("{site}/forecast/key") }
    }))

    if replies[0].end is :status(200) { expect ann.get("{site}/forecast").status() == 200 }
    if replies[0].end is :status(401) { expect ann.get("{site}/forecast").status() == 404 }
    if replies[1].end is :status(204) { expect script.put("/forecast", frost).status() == 401 }
    expect controller.get("/controller/zone").status() == 200
  })
}

// state.tests can't make a real key, so this takes one from the stopped server's store.
test "the store's rules let a forecast key save its site's forecast, and no history" {
  with_server(() => {
    (ann, path) = evening_site()
    (shop, _) = add_shop(ann, path, daily, held_at(20.0, evening, evening))
    expect add_script(ann, path).put("/forecast", forecast_of(-10.0).json()).status() == 200
    other: Text = add_site(ann).trim_prefix("/sites/")
    site: Text = path.trim_prefix("/sites/")
    kill()
    with saved_state.Store = database.open() {
      before = database.state().into_owned()
      key = api_keys.list(database.members(), :team(site))[0]
      attempt = each("send", "send elsewhere", "delete", "forget readings")
      var after = copy before, tx = saved_state.fake_tx("key:{key.id}", evening)
      tx.members = database.members().into_owned()
      empty = weather.Forecast { issued_at: evening, points: [] }
      match attempt {
        "send" => after.forecasts.put(site, private_rows.Private(site, empty))
        "send elsewhere" => after.forecasts.put(other, private_rows.Private(other, empty))
        "delete" => after.forecasts.remove(site)
        else => after.logs.remove((site, shop.id, time.date(evening)))
      }

      saved_state.run_rules(before, after, edit tx)
      expect (tx.broken_rule is none) == (attempt == "send")
    }
  })
}

// ## Final starts and forecasts

test "a final start stands in a frost, and everyone is told how late that makes it" {
  with_server(() => {
    (ann, site) = evening_site()
    tom = sign_up("tom")
    (shop, controller) = add_shop(ann, site, daily, shop_cooled_to(16.0))
    _ = let_to(ann, site, tom, shop)
    before = collect(controller)
    expect summary(before) == "06:00 learned 5.0 readings" and before.json_at("final") == "true"
    expect warning(ann, site, shop, controller) is none

    send(ann, site, forecast_of(-10.0))
    given = collect(controller)
    expect given.json_at("heating") == before.json_at("heating")
      and given.json_at("late") == "false"
    expect warning(ann, site, shop, controller) is some(minutes) and 110 <= minutes <= 120
    expect start_of(tom, shop).body == given.body

    send(ann, site, forecast_of(each(4.5, 15.0), evening + 1m))
    expect warning(ann, site, shop, controller) is none and collect(controller).body == before.body
  })
}

test "a start that was made final for a frost stays early if it turns mild" {
  with_server(() => {
    (ann, site) = evening_site()
    (shop, controller) = add_shop(ann, site, daily, shop_cooled_to(16.0))
    send(ann, site, forecast_of(-10.0))
    expect collect(controller).json_at("final") == "true"
    send(ann, site, forecast_of(15.0, evening + 1m))
    kill()
    start([])
    expect summary(collect(controller)) == "04:00 learned -10.0 forecast"
    expect warning(ann, site, shop, controller) is none
  })
}

test "a frost's warning goes on after midnight, until the zone opens or is closed for the day" {
  with_server(() => {
    (ann, site) = evening_site()
    (shop, controller) = add_shop(ann, site, daily, shop_cooled_to(16.0))
    _ = collect(controller)
    send(ann, site, forecast_of(-10.0))
    wait(12h + 59m)
    expect report(controller, held_at(16.0, midnight(1), midnight(1) + 6h)).status() == 204
    expect warning(ann, site, shop, controller, "today") == some(114)
    if each(true, false) { wait(1m) } else { set_hours(ann, shop, "\{}") }
    expect warning(ann, site, shop, controller, "today") is none
  })
}

test "only a forecast that's colder than was planned for has a start worked out afresh" {
  with_server(() => {
    (ann, site) = evening_site()
    (shop, controller) = add_shop(ann, site, daily, shop_cooled_to(16.0))
    _ = collect(controller)
    wait(5m)
    expect report(controller, held_at(8.0, evening + 5m, evening + 5m)).status() == 204
    for quiet in [deepening_frost(3h + 1m, evening), forecast_of(5.0)] {
      send(ann, site, quiet)
      expect warning(ann, site, shop, controller) is none
    }

    send(ann, site, forecast_of(4.9))
    expect warning(ann, site, shop, controller) is some(minutes) and 180 <= minutes <= 240
  })
}

test "a final start that's late already is warned of only if a frost makes it later still" {
  with_server(() => {
    (ann, site) = evening_site()
    (shop, controller) = add_shop(ann, site, daily, shop_cooled_to(-2.0))
    late = collect(controller).int_at("heating.late_minutes")
    send(ann, site, forecast_of(-10.0))  // It has read colder than even that would leave it.
    expect late > 0 and warning(ann, site, shop, controller) is none
    send(ann, site, forecast_of(-60.0))
    expect warning(ann, site, shop, controller) is some(minutes) and minutes > late
  })
}

test "a frost is warned of for a final start with no outdoor_c, unless it had too little history" {
  with_server(() => {
    (ann, site) = evening_site()
    has_history = each(true, false)
    (shop, controller) =
      add_shop(ann, site, daily, shop_days(if has_history { -16 } else { -5 }, evening - 48h))
    expect summary(collect(controller)).ends_with(" - -")
    send(ann, site, forecast_of(15.0))
    expect warning(ann, site, shop, controller) is none

    // The missing mornings arrive, so that both zones could now be planned for the frost.
    expect report(controller, shop_days(-16, evening - 48h)).status() == 204
    send(ann, site, forecast_of(-10.0))
    expect warning(ann, site, shop, controller) == if has_history { some(54) } else { none }
    expect summary(collect(controller)).ends_with(" - -")
  })
}

test "a final start with no outdoor_c is worked out afresh only if a forecast covers its morning" {
  with_server(() => {
    (ann, site) = evening_site()
    (shop, controller) = add_shop(ann, site, daily, shop_days(-16, evening - 48h))
    expect summary(collect(controller)) == "05:00 no_recent_readings - -"
    expect report(controller, held_at(8.0, midnight(0), evening)).status() == 204
    expect warning(ann, site, shop, controller) is none
    send(ann, site, deepening_frost(3h + 1m, evening))
    expect warning(ann, site, shop, controller) is none
    send(ann, site, forecast_of(5.0))
    expect warning(ann, site, shop, controller) is not none
  })
}

type Outdoor = Int where -30 <= it <= 30

// The twin's start isn't final, so it shows what the shop's would be if it were planned now.
test "whatever forecast follows another, a final start stands, and is warned of if it's too late" (
  first: Outdoor?,
  second: Outdoor,
  indoor: Indoor,
) {
  set_time_limit(120s)
  with_server(() => {
    (ann, site) = evening_site()
    readings = shop_mornings([-4, -3, -2, -1, 0]) + held_at(F64(indoor), evening, evening)
    (shop, controller) = add_shop(ann, site, daily, readings)
    (twin, _) = add_shop(ann, site, daily, readings)
    if first is some(outdoor) { send(ann, site, forecast_of(F64(outdoor))) }
    before = collect(controller)
    send(ann, site, forecast_of(F64(second)))
    expect collect(controller).json_at("heating") == before.json_at("heating")

    ends = moment_at(before, "heating.start_at") + 1m * warmup_minutes(start_of(ann, twin))
    is_too_late = ends > max(midnight(1) + 8h, moment_at(before, "heating.warm_at"))
    is_colder = F64(second) < json.decode<F64>(before.json_at("heating.outdoor_c"))
    expect warning(ann, site, shop, controller)
      == if is_too_late and is_colder {
        some((ends - (midnight(1) + 8h)).seconds() / 60)
      } else {
        none
      }
  })
}

test "whatever fails, a frost that's sent as a start is made final is planned for or warned of" {
  with_server(() => {
    (ann, site) = evening_site()
    readings = shop_mornings([-4, -3, -2, -1, 0])
    (shop, controller) = add_shop(ann, site, daily, readings)
    script = add_script(ann, site)
    frost = forecast_of(-10.0, hours: 9).json()
    replies = simulate(() => tasks.map_index(2, i => {
      if i == 0 { script.put("/forecast", frost) } else { collect(controller) }
    }))

    if replies[0].end is not :status(200) { expect script.put("/forecast", frost).status() == 200 }
    given = collect(controller)
    if replies[1].end is :status(200) {
      expect given.json_at("heating") == replies[1].json_at("heating")
    }

    expect match warning(ann, site, shop, controller) {
      some(minutes) => minutes == 114 and summary(given) == "06:00 learned 5.0 readings"
      none => summary(given) == "04:00 learned -10.0 forecast"
    }
  })
}
