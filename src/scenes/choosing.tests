// Scenes in which a manager chooses which mornings a zone learns from.
import tasks
import server/saved_state
import server/scenarios { anonymous, kill, move_clock, power_loss, start, wait, TestClient }
import ../main { with_server }
import ../mornings { Reading }
import ../rooms { Room }
import ../state { database }
import ./actions {
  add_script, add_shop, add_site, choose, collect, daily, evening_site, forecast_of, leave_out,
  let_to, log_in, report, send, sign_up, verdict_after, TestZone,
}
import ./days {
  date_of, days_like, evening, is_on, midnight, sample_on, shop_days, shop_mornings, shop_with,
  slow_room, sunday,
}
import ./replies { listed_in, morning_of, start_of, summary, verdict_of, warmup_minutes, warning }

with scenarios

// ## Choosing mornings

// It holds 20 °C all day, and so has no warm-up.
const warm_room = Room { evening: 20.0, night: 20.0 }

test "a choice that's refused saves nothing" {
  with_server(() => {
    (ann, site) = evening_site()
    (shop, controller) = add_shop(ann, site)  // It's closed at weekends.
    expect report(controller, shop_with(warm_room, [-3])).status() == 204
    before = ann.get("{shop.path}/mornings").body
    for counts in [false, true] {
      refusal = choose(ann, shop, -3, counts)
      expect refusal.status() == 409 and refusal.text_at("error") == "no_warmup"
      for day in [1, -1, -17] { expect choose(ann, shop, day, counts).status() == 404 }
    }

    for date in ["2027-02-30", "0000-01-01", "9999-12-31", "today"] {
      expect ann.put("{shop.path}/mornings/{date}", `{"counts":false}`).status() == 404
    }

    for body in [`{}`, `{"counts":"no"}`, `{"counts":null}`, `{"counts":0}`, ""] {
      expect ann.put("{shop.path}/mornings/{date_of(0)}", body).status() == 400
    }

    expect ann.get("{shop.path}/mornings").body == before
  })
}

test "a morning can't be chosen until its zone has opened" {
  with_server(() => {
    ann = sign_up("ann")
    (shop, controller) = add_shop(ann, add_site(ann))
    wait(22h + 45m)
    expect report(controller, sample_on(1).readings()[..32]).status() == 204
    expect choose(ann, shop, 1, counts: false).status() == 404
    wait(15m)
    expect verdict_of(ann, shop, 1) == "missing_readings"
    expect verdict_after(ann, shop, 1, counts: false) == "left_out"
  })
}

test "a tenant sees a choice, only a manager makes one, and it's of just that zone's morning" {
  with_server(() => {
    (ann, site) = evening_site()
    (tom, bo) = (sign_up("tom"), sign_up("bo"))
    (shop, controller) = add_shop(ann, site, daily, shop_days(-2, evening))
    (loft, _) = add_shop(ann, site, daily, shop_days(-2, evening))
    _ = let_to(ann, site, tom, shop)
    (script, via_own_site) =
      (add_script(ann, site), TestZone { ..shop, path: "{add_site(bo)}/zones/{shop.id}" })
    expect verdict_after(ann, shop, -1, counts: false) == "left_out"
    for (day, counts) in [(-1, true), (-1, false), (-2, true), (-2, false)] {
      statuses = [tom, bo, controller, script, anonymous()].map(
        caller => choose(caller, shop, day, counts).status()
      )
      expect statuses == [403, 404, 401, 401, 401]
      expect choose(bo, via_own_site, day, counts).status() == 404
      expect [-2, -1, 0].map(it => verdict_of(tom, shop, it)) == ["learned", "left_out", "learned"]
    }

    expect verdict_of(ann, loft, -1) == "learned"
  })
}

test "a spoiled morning can be left out, and is as spoiled once it counts again" {
  with_server(() => {
    (ann, site) = evening_site()
    spoiled = each("overridden", "missing_readings")
    var readings = shop_days(-4, evening)
    if spoiled == "overridden" {
      readings[3].is_overridden = true
    } else {
      readings[3].indoor = none
    }

    (zone, _) = add_shop(ann, site, daily, readings)
    for counts in [true, false, true] {
      expect verdict_after(ann, zone, -4, counts) == if counts { spoiled } else { "left_out" }
      expect start_of(ann, zone).text_at("heating.basis") == "too_little_history"
    }
  })
}

test "a late override spoils a morning that was chosen to count" {
  with_server(() => {
    (ann, site) = evening_site()
    readings = shop_days(-4, evening)
    (zone, controller) = add_shop(ann, site, daily, readings)
    expect verdict_after(ann, zone, -4, counts: true) == "learned"
    late = Reading { ..readings[0], at: midnight(-4) + 2m, is_overridden: true }
    expect report(controller, [late]).status() == 204
    expect verdict_of(ann, zone, -4) == "overridden"
    expect start_of(ann, zone).text_at("heating.basis") == "too_little_history"
  })
}

test "a morning stays left out though late readings show no warm-up, until it's chosen again" {
  with_server(() => {
    (ann, site) = evening_site()
    readings = days_like(warm_room, 0, evening)
    (zone, controller) = add_shop(ann, site, daily, readings[10..])
    expect verdict_after(ann, zone, 0, counts: false) == "left_out"
    expect report(controller, readings).status() == 204
    expect verdict_of(ann, zone, 0) == "left_out"
    expect verdict_after(ann, zone, 0, counts: false) == "left_out"
    expect verdict_after(ann, zone, 0, counts: true) == "no_warmup"
    expect choose(ann, zone, 0, counts: false).status() == 409
  })
}

test "a choice outlasts its morning's readings, and can still be changed" {
  with_server(() => {
    (ann, site) = evening_site()
    (zone, controller) = add_shop(ann, site, daily, shop_days(-27, evening))
    leave_out(ann, zone, [-27])
    for week in 0..5 {
      move_clock(24h * 7)
      readings = shop_days(7 * week, evening + 24h * 7 * (week + 1))
      expect report(controller, readings).status() == 204
    }

    manager = log_in("ann")
    leave_out(manager, zone, [35])
    expect verdict_of(manager, zone, -27) == "left_out"
    expect verdict_after(manager, zone, -27, counts: true) == "learned"
  })
}

test "the choices of forgotten mornings and deleted zones don't stay in the store" {
  with_server(() => {
    (ann, site) = evening_site()
    shops = List.filled_by(2, _ => add_shop(ann, site, daily, shop_days(-1, evening)))
    for (zone, _) in shops { leave_out(ann, zone, [-1, 0]) }
    expect ann.delete(shops[0].0.path).status() == 204

    move_clock(24h * 400)
    (manager, (zone, controller)) = (log_in("ann"), shops[1])
    expect report(controller, shop_days(400, evening + 24h * 400)).status() == 204
    expect choose(manager, zone, -1, counts: true).status() == 404
    leave_out(manager, zone, [400])
    kill()
    with saved_state.Store = database.open() {
      kept = database.state().choices.all().keys().map(key => (key.1, key.2))
      expect kept == [(zone.id, date_of(0)), (zone.id, date_of(400))]
    }
  })
}

// ## Learning from the mornings that count

const slow_days = [-2, -3, -4]

// As in "02:30 slower", for a zone that's in `slower_zones`.
fn standing(manager: TestClient, site: Str, zone: TestZone) -> Text {
  begins = start_of(manager, zone).text_at("local_start")
  if listed_in(manager, site, "slower_zones").has(zone.id) { "{begins} slower" } else { begins }
}

test "as slow mornings are left out, a zone is planned like a twin that never had them" {
  with_server(() => {
    (ann, site) = evening_site()
    var readings = shop_with(slow_room, slow_days)
    (shop, _) = add_shop(ann, site, daily, readings)
    expect standing(ann, site, shop) == "02:30 slower"
    for (day, expected) in [(-2, "02:30"), (-3, "05:45"), (-4, "06:00")] {
      leave_out(ann, shop, [day])
      expect standing(ann, site, shop) == expected
      readings.retain(reading => not is_on(reading, day))
      (twin, _) = add_shop(ann, site, daily, readings)
      expect start_of(ann, shop).json_at("heating") == start_of(ann, twin).json_at("heating")
    }

    listed = ann.get("{shop.path}/mornings")
    expect listed.int_at("mornings.size") == 15 and listed.body.count("left_out") == 3
  })
}

test "a choice outlasts a restart and late readings, until it's taken back" {
  with_server(() => {
    (ann, site) = evening_site()
    readings = shop_with(slow_room, slow_days)
    (shop, controller) = add_shop(ann, site, daily, readings)
    leave_out(ann, shop, slow_days)
    power_loss()
    start([])
    for day in slow_days {
      again = readings.filter(reading => is_on(reading, day))
      new = Reading { ..again[0], at: midnight(day) + 2m }
      expect report(controller, again + [new]).status() == 204
    }

    expect slow_days.all(day => verdict_of(ann, shop, day) == "left_out")
    expect standing(ann, site, shop) == "06:00"
    for day in slow_days {
      for _ in 0..2 {
        expect verdict_after(ann, shop, day, counts: true) == "learned"
      }
    }

    expect standing(ann, site, shop) == "02:30 slower"
  })
}

test "a morning that's left out isn't one of the five that a zone needs" {
  with_server(() => {
    (ann, site) = evening_site()
    (zone, _) = add_shop(ann, site, daily, shop_days(-4, evening))
    expect summary(start_of(ann, zone)) == "06:00 learned 5.0 readings"
    leave_out(ann, zone, [-1])
    default = start_of(ann, zone)
    expect warmup_minutes(default) == 180 and summary(default) == "05:00 too_little_history - -"
    expect verdict_after(ann, zone, -1, counts: true) == "learned"
    expect summary(start_of(ann, zone)) == "06:00 learned 5.0 readings"
  })
}

test "a morning that's left out isn't one of the last 20, so an older one takes its place" {
  with_server(() => {
    (ann, site) = evening_site()
    oldest = slow_room.whole_day(midnight(-20))
    (zone, _) = add_shop(ann, site, daily, oldest + shop_days(-19, evening))
    expect standing(ann, site, zone) == "06:00"
    leave_out(ann, zone, [-7])
    expect standing(ann, site, zone) == "05:45"
  })
}

test "once a slow Monday is left out, Mondays start as they used to" {
  with_server(() => {
    (ann, site) = evening_site()
    (shop, controller) = add_shop(ann, site)
    wait(24h * sunday)
    door_open = slow_room.whole_day(midnight(-7))
    usual = shop_days(-21, evening + 24h * sunday).filter(it => not is_on(it, -7))
    expect report(controller, usual + door_open).status() == 204
    expect standing(ann, site, shop) == "02:30"
    leave_out(ann, shop, [-7])
    expect standing(ann, site, shop) == "06:00"
  })
}

test "a zone with a dead sensor isn't given what a morning that's left out needed" {
  with_server(() => {
    (ann, site) = evening_site()
    readings = shop_with(slow_room, [-3]).filter(reading => reading.at < midnight(-1))
    (zone, _) = add_shop(ann, site, daily, readings)
    expect summary(start_of(ann, zone)) == "02:30 no_recent_readings - -"
    leave_out(ann, zone, [-3])
    expect summary(start_of(ann, zone)) == "05:00 no_recent_readings - -"
  })
}

test "a final start stands when mornings are left out, but a frost is judged without them" {
  with_server(() => {
    (ann, site) = evening_site()
    (shop, controller) = add_shop(ann, site, daily, shop_with(slow_room, slow_days))
    before = collect(controller)
    expect before.text_at("local_start") == "02:30" and before.json_at("final") == "true"
    leave_out(ann, shop, slow_days)
    expect collect(controller).body == before.body

    send(ann, site, forecast_of(-10.0))
    expect warning(ann, site, shop, controller) is none
    for day in slow_days {
      expect verdict_after(ann, shop, day, counts: true) == "learned"
    }

    expect warning(ann, site, shop, controller) is not none
  })
}

test "a morning that's left out keeps its other fields, and its missed comfort" {
  with_server(() => {
    (ann, site) = evening_site()
    var readings = shop_with(Room { minutes_per_degree: 150.0 }, [-2], starts: 3 * 60)
    is_overridden = each(false, true)
    readings[readings.size - 288].is_overridden = is_overridden  // That's at the day's midnight.
    (zone, _) = add_shop(ann, site, daily, readings)
    before = morning_of(ann, zone, -2)
    expect before.contains(`"indoor_at_opening_c":18.0,"missed_comfort":true`)

    leave_out(ann, zone, [-2])
    expect standing(ann, site, zone) == "06:00"
    expect morning_of(ann, zone, -2)
      == before.replace(if is_overridden { "overridden" } else { "learned" }, "left_out")
    alerts = ann.get("{site}/alerts")
    expect alerts.text_at("missed_comfort.0.date") == "{date_of(-2)}"
    expect alerts.json_at("missed_comfort.0.overridden") == "{is_overridden}"
  })
}

type PastDay = Int where -8 <= it <= -1
type Event = chosen(PastDay, Bool) | late_reading(PastDay) | late_override(PastDay) | restart

test "whatever is chosen or sent late, a zone is like a twin with just the mornings that count" (
  events: List<Event>,
) {
  set_time_limit(120s)
  with_server(() => {
    (ann, site) = evening_site()
    readings = shop_with(slow_room, slow_days).filter(reading => {
      reading.at >= midnight(-8) and (reading.at - midnight(-8)).seconds() % 900 == 0
    })

    (shop, controller) = add_shop(ann, site, daily, readings)
    var left_out = Set<Int>(), overridden = Set<Int>()
    for event in events {
      match event {
        :chosen(day, counts) => {
          expect choose(ann, shop, day, counts).status() == 200
          if counts { _ = left_out.swap_remove(day) } else { left_out.add(day) }
        }
        :late_reading(day) => {
          late = Reading { ..readings[0], at: midnight(day) + 2m }
          expect report(controller, [late]).status() == 204
        }
        :late_override(day) => {
          late = Reading { ..readings[0], at: midnight(day) + 3m, is_overridden: true }
          expect report(controller, [late]).status() == 204
          overridden.add(day)
        }
        :restart => {
          power_loss()
          start([])
        }
      }
    }

    var counted = copy readings
    for day in -8..=0 {
      verdict = if left_out.has(day) {
        "left_out"
      } else if overridden.has(day) {
        "overridden"
      } else {
        "learned"
      }

      expect verdict_of(ann, shop, day) == verdict
      if verdict != "learned" { counted.retain(reading => not is_on(reading, day)) }
    }

    (twin, _) = add_shop(ann, site, daily, counted)
    expect start_of(ann, shop).json_at("heating") == start_of(ann, twin).json_at("heating")
    expect standing(ann, site, shop) == standing(ann, site, twin)
  })
}

test "whatever fails, a choice that races a late reading and a final start undoes neither" {
  with_server(() => {
    (ann, site) = evening_site()
    readings = shop_mornings([-4, -3, -2, -1, 0])
    (zone, controller) = add_shop(ann, site, daily, readings)
    late = Reading { ..readings[0], at: midnight(-4) + 2m }
    replies = simulate(() => tasks.map_index(3, i => match i {
      0 => choose(ann, zone, -4, counts: false)
      1 => report(controller, [late])
      else => collect(controller)
    }))

    is_left_out = verdict_of(ann, zone, -4) == "left_out"
    if replies[0].end is :status(200) { expect is_left_out }
    if replies[1].end is :status(204) {
      expect report(controller, [Reading { ..late, is_overridden: true }]).status() == 409
    }

    given = collect(controller)
    if replies[2].end is :status(200) { expect given.body == replies[2].body }
    if not is_left_out { expect given.text_at("heating.basis") == "learned" }
  })
}
