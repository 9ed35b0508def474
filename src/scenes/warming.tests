// Scenes of zones that warm in different ways, and whose controllers follow their starts.
import json
import server/scenarios { move_clock, Reply, TestClient }
import ../main { with_server }
import ../mornings { Reading }
import ../rooms { traced, Followed, Room }
import ./actions {
  add_shop, add_supply, collect, daily, evening_site, leave_out, report, TestZone, ZoneForm,
}
import ./days { evening, is_on, midnight, shop_days, ten_days }
import ./replies {
  alerts_of, count_learned, listed_in, minutes_in_time, moment_at, start_of, verdict_of,
  warmup_minutes,
}

with scenarios

// ## Following starts for weeks

fn minute_of(given: Reply, day: Int) -> Int {
  (moment_at(given, "heating.start_at") - midnight(day)).seconds() / 60
}

// From the scene's first evening, each controller asks for its start, and heats from then. Returns
// how all of their mornings went, day by day.
fn follow(zones: [(TestZone, TestClient)], room: Room, days: Size) -> List<Followed> {
  var followed = List<Followed>()
  for day in 1..=days {
    starts = zones.map(((_, controller)) => collect(controller))
    move_clock(24h)
    for i, (_, controller) in zones {
      readings = room.day(midnight(day), minute_of(starts[i], day))
      expect report(controller, readings).status() == 204
      followed.push(Followed {
        minutes: warmup_minutes(starts[i]),
        is_late: starts[i].json_at("late") == "true",
        missed_comfort: room.opens_cold(minute_of(starts[i], day)),
      })
    }
  }

  followed
}

test "an office whose target is lowered is soon warm in time again" {
  with_server(() => {
    (ann, site) = evening_site()
    before = Room { evening: 20.0, night: 18.0, minutes_per_degree: 35.0 }
    (office, controller) = add_shop(ann, site, daily, ten_days(before))
    expect ann.put(office.path, json.encode(ZoneForm { target_c: 18 })).status() == 200

    after = Room { ..before, target: 18, evening: 18.0, night: 16.0 }
    followed = follow([(office, controller)], after, 30)
    expect followed.count(morning => morning.missed_comfort) <= 2
    expect 70 <= followed[29].minutes <= 90
  })
}

test "a morning with no warm-up shows how cold a lowered zone gets, unless it's spoiled or left out" {
  with_server(() => {
    (ann, site) = evening_site()
    (shop, controller) = add_shop(ann, site, daily, ten_days(Room {}))
    expect ann.put(shop.path, json.encode(ZoneForm { target_c: 17 })).status() == 200
    guessed = warmup_minutes(start_of(ann, shop))
    expect 100 <= guessed <= 120

    move_clock(24h)
    var readings = Room { target: 17 }.day(midnight(1), 6 * 60)
    verdict = each("no_warmup", "overridden", "missing_readings", "left_out")
    if verdict == "overridden" { readings[70].is_overridden = true }
    if verdict == "missing_readings" { readings[70].indoor = none }
    if verdict == "left_out" {
      expect report(controller, readings[100..]).status() == 204
      leave_out(ann, shop, [1])
    }

    expect report(controller, readings).status() == 204
    expect verdict_of(ann, shop, 1) == verdict
    given = warmup_minutes(start_of(ann, shop))
    expect if verdict == "no_warmup" { 25 <= given <= 30 } else { given == guessed }
  })
}

fn minutes_after_ten(manager: TestClient, site: Str, room: Room, starts: Int) -> Int {
  minutes_in_time(manager, add_shop(manager, site, daily, ten_days(room, starts)).0)
}

test "an early start lengthens a warm-up only if the zone was still cooling" {
  with_server(() => {
    (ann, site) = evening_site()
    expect 100 <= minutes_after_ten(ann, site, Room {}, each(6 * 60 + 20, 60)) <= 120
    falling = Room { evening: 16.5, night: 16.5, cools_per_hour: 0.5 }
    expect 150 <= minutes_after_ten(ann, site, falling, 60) <= 210
  })
}

test "a six-hour zone doesn't creep back to midnight" {
  with_server(() => {
    (ann, site) = evening_site()
    hall = add_shop(ann, site, daily, form: ZoneForm { default_warmup_minutes: 360 })
    followed = follow([hall], Room { minutes_per_degree: 90.0 }, 30)
    expect followed.all(morning => 360 <= morning.minutes <= 420 and not morning.is_late)
  })
}

test "a zone that's started at midnight goes by the evening before, in whatever order that comes" {
  with_server(() => {
    (ann, site) = evening_site()
    readings = ten_days(Room { minutes_per_degree: 90.0 }, 0)
    (hall, _) = add_shop(ann, site, daily, each(readings, readings.reversed()))
    expect 360 <= warmup_minutes(start_of(ann, hall)) <= 420
  })
}

test "three zones that fit their supply go on fitting it" {
  with_server(() => {
    (ann, site) = evening_site()
    form = ZoneForm { default_warmup_minutes: 135, supply: add_supply(ann, site, 14_000) }
    shops = List.filled_by(3, _ => add_shop(ann, site, daily, form: form))
    followed = follow(shops, Room { minutes_per_degree: 30.0 }, 30)
    expect followed.all(it => it.minutes <= 150 and not it.is_late and not it.missed_comfort)
  })
}

// ## Pauses and holds

// Ten mornings that each went through these minutes and temperatures.
fn ten_through(points: [(Int, F64)], last_day: Int = 0) -> List<Reading> {
  List.filled_by(10, i => traced(midnight(last_day + i - 9), points)).join([])
}

test "a zone that cools in a pause is given the whole time that it takes, with or without readings" {
  with_server(() => {
    (ann, site) = evening_site()
    points = [(360, 16.0), (390, 18.0), (420, each(16.5, 16.0)), (480, 20.0)]
    (shop, _) = add_shop(ann, site, daily, ten_through(points))
    expect 120 <= minutes_in_time(ann, shop) <= 150

    form = ZoneForm { default_warmup_minutes: 60 }
    (silent, _) = add_shop(ann, site, daily, ten_through(points, last_day: -2), form)
    expect 120 <= minutes_in_time(ann, silent, "no_recent_readings") <= 150
  })
}

test "of a thermostat that cycles all night, just the last cycle may be counted" {
  with_server(() => {
    (ann, site) = evening_site()
    (low, high) = each((15.5, 16.5), (15.0, 17.0))
    cycles = List.filled_by(13, i => (30 * i, if i % 2 == 0 { low } else { high }))
    (shop, _) = add_shop(ann, site, daily, ten_through(cycles + [(480, 20.0)]))
    expect 120 <= minutes_in_time(ann, shop) <= 215
  })
}

const levelling = Room { levels_off_at: 19.4 }

test "holding a temperature isn't warm-up, though the heating never goes off" {
  with_server(() => {
    (ann, site) = evening_site()
    (room, starts) = each((Room { has_valve: true }, 6 * 60 + 20), (levelling, 5 * 60))
    expect 100 <= minutes_after_ten(ann, site, room, starts) <= 135
  })
}

test "a zone that levels off short of its target doesn't creep back to midnight" {
  with_server(() => {
    (ann, site) = evening_site()
    followed = follow([add_shop(ann, site, daily)], levelling, 30)
    expect followed[5..].all(morning => 100 <= morning.minutes <= 135)
  })
}

test "a zone that levels off well short of its target has missed comfort, and isn't late" {
  with_server(() => {
    (ann, site) = evening_site()
    (shop, _) = add_shop(ann, site, daily, ten_days(Room { levels_off_at: 18.0 }, 6 * 60))
    given = start_of(ann, shop)
    expect count_learned(ann, shop) == 10
    expect given.text_at("local_start") == "06:00" and given.json_at("late") == "false"
    expect alerts_of(ann, site, shop) == ["missed_comfort"]
  })
}

// ## Failing heaters

const failing = Room { minutes_per_degree: 150.0 }

test "a failing heater is given longer within a week, and is called slower and late" {
  with_server(() => {
    (ann, site) = evening_site()
    (shop, controller) = add_shop(ann, site, daily, ten_days(Room {}))
    _ = follow([(shop, controller)], failing, 7)
    expect start_of(ann, shop).text_at("local_start") == "00:00"
    expect listed_in(ann, site, "slower_zones").has(shop.id)
    expect listed_in(ann, site, "predicted_late").has(shop.id)
  })
}

test "a failing heater isn't found out from mornings that each had an override" {
  with_server(() => {
    (ann, site) = evening_site()
    (shop, controller) = add_shop(ann, site, daily, ten_days(Room {}))
    for day in 1..=7 {
      var readings = failing.day(midnight(day), minute_of(collect(controller), day))
      for edit reading in readings { reading.is_overridden = reading.at == midnight(day) + 1h }
      move_clock(24h)
      expect report(controller, readings).status() == 204
    }

    expect 100 <= minutes_in_time(ann, shop) <= 120
    expect listed_in(ann, site, "slower_zones").is_empty()
    expect listed_in(ann, site, "predicted_late").is_empty()
  })
}

test "one morning with a dead heater doesn't lengthen starts" {
  with_server(() => {
    (ann, site) = evening_site()
    var dead = traced(midnight(-2), [(0, 16.0)])
    for edit reading in dead { reading.is_heating = reading.at >= midnight(-2) + 6h }
    usual = shop_days(-12, evening).filter(reading => not is_on(reading, -2))
    expect 100 <= minutes_in_time(ann, add_shop(ann, site, daily, usual + dead).0) <= 120
  })
}

// Ten usual mornings, one that gains 0.8 °C from 06:00 to 08:00, and two more usual ones.
fn with_one_faint_morning(last_day: Int) -> List<Reading> {
  faint = Room { ..failing, levels_off_at: 16.8 }
  days = List.filled_by(13, i => {
    begins = midnight(last_day - 12 + i)
    if i == 10 { faint.day(begins, 6 * 60) } else { Room {}.day(begins) }
  })

  days.join([])
}

test "one faint morning doesn't lengthen a learned start, but a silent zone allows for it" {
  with_server(() => {
    (ann, site) = evening_site()
    (shop, _) = add_shop(ann, site, daily, with_one_faint_morning(0))
    expect count_learned(ann, shop) == 13
    expect start_of(ann, shop).text_at("local_start") == "06:00"

    (twin, _) = add_shop(ann, site, daily, with_one_faint_morning(-2))
    given = start_of(ann, twin)
    expect warmup_minutes(given) == 660 and given.text_at("heating.basis") == "no_recent_readings"
    expect given.text_at("local_start") == "00:00" and given.json_at("late") == "true"
  })
}
