// Scenes in which a zone is given a start for what it has reported.
import time
import server/scenarios { move_clock, wait }
import ../main { with_server }
import ../mornings { Reading }
import ../rooms { Room }
import ../samples { Sample }
import ./actions {
  add_shop, add_site, add_supply, add_zone, collect, daily, evening_site, every_day, new_site,
  on_weekdays, report, set_hours, sign_up, teach, weekdays, ZoneForm,
}
import ./days {
  days_like, evening, hall_room, held_at, losing, midnight, office_on, past_week, sample_on,
  shop_cooled_to, shop_days, shop_mornings, sunday, ten_days, without, Indoor,
}
import ./replies { count_learned, failed_sensors, start_of, warmup_minutes, Listed }

with scenarios

// ## Start times

test "a zone has its default start until five mornings have taught it a later one" {
  with_server(() => {
    ann = sign_up("ann")
    (zone, controller) = add_shop(ann, add_site(ann))
    for days in past_week {
      default = start_of(ann, zone)
      expect default.text_at("heating.start_at") == "2027-03-02T05:00:00.000Z"
      expect default.text_at("heating.basis") == "too_little_history"
      _ = report(controller, sample_on(days).readings())
    }

    learned = start_of(ann, zone)
    expect learned.text_at("local_start") == "05:45" and learned.json_at("late") == "false"
    expect learned.text_at("heating.basis") == "learned"

    wait(24h)
    expect start_of(ann, zone).text_at("heating.basis") == "no_recent_readings"
  })
}

test "a spoiled morning changes nothing, however slow it was, and doesn't count as history" {
  with_server(() => {
    ann = sign_up("ann")
    (zone, controller) = add_shop(ann, add_site(ann))
    teach(controller)
    before = start_of(ann, zone).body
    for days in [-13, -12, -11, -10] {
      var slow =
        Sample { midnight: midnight(days), indoor: 2.0, minutes_per_degree: 90.0 }.readings()
      if days % 2 == 0 { slow[3].is_overridden = true } else { _ = slow.remove(20) }
      expect report(controller, slow).status() == 204
    }

    expect start_of(ann, zone).body == before

    first = sample_on(-6).readings()[0]
    _ = report(controller, [Reading { ..first, at: first.at + 1m, is_overridden: true }])
    expect start_of(ann, zone).text_at("heating.basis") == "too_little_history"
  })
}

test "an override that ends by midnight doesn't spoil the next morning" {
  with_server(() => {
    (ann, site) = evening_site()
    var readings = ten_days(Room {})
    for edit reading in readings {
      reading.is_overridden = time.time_of_day(reading.at).hour >= 20
    }

    (shop, _) = add_shop(ann, site, daily, readings)
    expect count_learned(ann, shop) == 10 and start_of(ann, shop).text_at("local_start") == "06:00"
  })
}

test "a zone learns from its latest 20 mornings, and not from those before" {
  with_server(() => {
    ann = sign_up("ann")
    (zone, controller) = add_shop(ann, add_site(ann))
    slow = Sample { midnight: midnight(-27), minutes_per_degree: 70.0, heats_from: 1h }
    _ = report(controller, slow.readings())
    for days in -26..=0 { _ = report(controller, sample_on(days).readings()) }
    expect ann.get("{zone.path}/mornings").int_at("mornings.size") == 20
    expect warmup_minutes(start_of(ann, zone)) > 140

    wait(24h)
    _ = report(controller, sample_on(1).readings())
    expect warmup_minutes(start_of(ann, zone)) == 132
  })
}

test "a zone whose heater pauses as it warms is given the whole time that it takes" {
  with_server(() => {
    ann = sign_up("ann")
    (zone, controller) = add_shop(ann, add_site(ann))

    // It heats from 03:45, stops for a quarter of an hour at 05:15, and reaches 20 °C at 08:00.
    for days in past_week {
      before = Sample {
        midnight: midnight(days),
        indoor: 12.0,
        minutes_per_degree: 30.0,
        heats_from: 3h + 45m,
      }

      after = Sample { ..before, heats_from: 4h }
      var readings = before.readings()[..22] + after.readings()[22..]
      readings[21].is_heating = false
      expect report(controller, readings).status() == 204
    }

    given = start_of(ann, zone)
    expect given.text_at("heating.basis") == "learned" and 255 <= warmup_minutes(given) <= 300
  })
}

test "zones that share a supply take turns, and one that has no room is reported late" {
  with_server(() => {
    (ann, site) = new_site()
    supply = add_supply(ann, site, 12_000)
    forms = [
      ZoneForm { supply },
      ZoneForm { supply },
      ZoneForm { supply, heater_watts: 13_000 },
      ZoneForm {},
    ]
    for form in forms { _ = add_shop(ann, site, form: form) }
    _ = add_zone(ann, site, ZoneForm { supply })

    plan = ann.get("{site}/plan")
    expect [0, 1].map(i => plan.text_at("starts.{i}.local_start")).sorted() == ["02:00", "05:00"]
    expect plan.text_at("starts.2.status") == "no_room" and plan.json_at("starts.2.late") == "true"
    expect plan.text_at("starts.3.local_start") == "05:00"
    expect plan.text_at("starts.4.status") == "closed" and plan.json_at("starts.4.late") == "false"
    expect plan.int_at("supplies.size") == 1 and plan.int_at("supplies.0.peak_watts") == 12_000
  })
}

test "on the night that the clocks go forward, a warm-up keeps its length" {
  with_server(() => {
    move_clock(24h * 26)
    ann = sign_up("ann")
    site = add_site(ann, "Europe/London")
    zone = add_zone(ann, site, ZoneForm { supply: add_supply(ann, site, 10_000) })
    set_hours(ann, zone, `{"sunday":{"opens":"04:00","closes":"23:59"}}`)
    plan = ann.get("{site}/plan")
    expect plan.text_at("starts.0.local_start") == "00:00"
      and plan.json_at("starts.0.late") == "false"
    expect plan.int_at("supplies.0.demand_watts.size") == 92
  })
}

// ## Mornings after a day off

const office_form = ZoneForm { default_warmup_minutes: 420 }

// The 28 days until 19:00 on the day `today`.
fn four_weeks(today: Int, room_on: fn(Int) -> Room) -> List<Reading> {
  days = List.filled_by(28, i => room_on(today - 27 + i).whole_day(midnight(today - 27 + i)))
  days.join([]).filter(reading => reading.at <= midnight(today) + 19h)
}

test "a Monday is given as long as Mondays take, and is reported late if that doesn't fit" {
  with_server(() => {
    (ann, site) = evening_site(sunday)
    (office, _) = add_shop(ann, site, on_weekdays, four_weeks(sunday, office_on), office_form)
    usual = start_of(ann, office)
    expect usual.text_at("heating.basis") == "learned" and usual.json_at("late") == "false"
    expect 320 <= warmup_minutes(usual) <= 380

    hours = on_weekdays.replace(`"monday":{"opens":"08:00"`, `"monday":{"opens":"05:00"`)
    set_hours(ann, office, hours)
    early = start_of(ann, office)
    expect early.text_at("local_start") == "00:00" and early.json_at("late") == "true"
    expect early.int_at("heating.late_minutes") == warmup_minutes(early) - 300
    expect ann.get("{site}/alerts").text_at("predicted_late.0.zone") == office.id
  })
}

test "other mornings don't pay for slow Mondays" {
  with_server(() => {
    today = each(0, 2)
    (ann, site) = evening_site(today)
    (office, _) = add_shop(ann, site, on_weekdays, four_weeks(today, office_on), office_form)
    given = start_of(ann, office)
    expect given.text_at("heating.basis") == "learned" and 80 <= warmup_minutes(given) <= 100
  })
}

test "a slow Thursday and Friday lengthen Monday's warm-up" {
  with_server(() => {
    (ann, site) = evening_site(sunday)
    readings = four_weeks(sunday, day => {
      usual = office_on(day)
      if day is 3 | 4 { Room { ..usual, minutes_per_degree: 30.0 } } else { usual }
    })

    (office, _) = add_shop(ann, site, on_weekdays, readings, office_form)
    expect warmup_minutes(start_of(ann, office)) > 380  // the most that a usual Monday may get
  })
}

test "a zone whose Mondays were all overridden has its default on Monday" {
  with_server(() => {
    (ann, site) = evening_site(sunday)
    var readings = four_weeks(sunday, office_on)
    for edit reading in readings {
      reading.is_overridden = [-21, -14, -7, 0].any(monday => reading.at == midnight(monday) + 1h)
    }

    (office, _) = add_shop(ann, site, on_weekdays, readings, office_form)
    given = start_of(ann, office)
    expect given.text_at("heating.basis") == "too_little_history"
    expect given.text_at("local_start") == "01:00"
  })
}

// ## Cold zones

test "a zone that's colder than usual is given longer, and a warmer one no less" {
  with_server(() => {
    (ann, site) = evening_site()
    cold = start_of(ann, add_shop(ann, site, daily, shop_cooled_to(8.0)).0)
    expect 300 <= warmup_minutes(cold) <= 360
    expect cold.text_at("heating.basis") == "learned" and cold.json_at("late") == "false"
    for indoor in [16.0, 20.0] {
      (shop, _) = add_shop(ann, site, daily, shop_cooled_to(indoor))
      expect start_of(ann, shop).text_at("local_start") == "06:00"
    }
  })
}

test "a zone that's too cold to be warm in time is late, unless its start was final before" {
  with_server(() => {
    (ann, site) = evening_site()
    (frozen, _) = add_shop(ann, site, daily, shop_cooled_to(-2.0))
    given = start_of(ann, frozen)
    expect given.text_at("local_start") == "00:00" and given.json_at("late") == "true"
    expect given.int_at("heating.late_minutes") >= 70
    expect ann.get("{site}/alerts").text_at("predicted_late.0.zone") == frozen.id

    (_, controller) = add_shop(ann, site, daily, shop_cooled_to(16.0))
    expect collect(controller).json_at("final") == "true"
    wait(1h)
    expect report(controller, held_at(-2.0, evening + 5m, evening + 1h)).status() == 204
    expect collect(controller).text_at("local_start") == "06:00"
  })
}

test "a cold night lengthens today's warm-up, and not tomorrow's" {
  with_server(() => {
    wait(15h + 20m)
    ann = sign_up("ann")
    night = held_at(8.0, midnight(1), midnight(1) + 20m)
    (shop, _) = add_shop(ann, add_site(ann), daily, shop_days(-14, midnight(1) - 5m) + night)
    expect 300 <= warmup_minutes(start_of(ann, shop, "today")) <= 360
    expect start_of(ann, shop).text_at("local_start") == "06:00"
  })
}

type Hour = Int where 0 <= it <= 23
type Weekday = Int where 0 <= it <= 6  // from Monday

test "at any hour, a warm-up allows for the latest reading, unless the zone will open before" (
  weekday: Weekday,
  hour: Hour,
  opens: Hour,
  earlier: Indoor,
  latest: Indoor,
) {
  set_time_limit(120s)
  with_server(() => {
    now = midnight(7 + weekday) + 1h * hour
    move_clock(now - (midnight(0) + 9h))
    ann = sign_up("ann")
    (shop, controller) = add_shop(ann, add_site(ann))
    readings = shop_mornings(past_week)
      + held_at(F64(earlier), now - 24h, now - 5m)
      + held_at(F64(latest), now, now)
    expect report(controller, readings).status() == 204
    hours = weekdays("{opens.zero_pad(2)}:00", "23:59")
    set_hours(ann, shop, hours)

    for ahead, day in ["today", "tomorrow"] {
      if (weekday + ahead) % 7 >= 5 { continue }
      opens_before = day == "tomorrow" and weekday < 5 and hour < opens
      degrees = 20 - if opens_before { 16 } else { min(latest, 16) }
      expect 25 * degrees <= warmup_minutes(start_of(ann, shop, day)) <= 30 * degrees
    }
  })
}

// ## Dead sensors

test "a zone with a dead sensor gets the longer of its default and what its mornings needed" {
  with_server(() => {
    (ann, site) = evening_site()
    sensor = each("indoor", "outdoor")
    given = [hall_room, Room {}].map(room => {
      start_of(ann, add_shop(ann, site, daily, losing(sensor, room)).0)
    })

    expect 300 <= warmup_minutes(given[0]) <= 360 and warmup_minutes(given[1]) == 180
    expect given.all(reply => reply.text_at("heating.basis") == "no_recent_readings")
    expect given.all(reply => reply.json_at("late") == "false")
  })
}

test "a silent zone gets what its mornings needed, unless it has too few of them" {
  with_server(() => {
    (ann, site) = evening_site()
    (hall, _) = add_shop(ann, site, daily, days_like(hall_room, -16, evening - 48h))
    given = start_of(ann, hall)
    expect 300 <= warmup_minutes(given) <= 360

    set_hours(ann, hall, every_day("04:00"))
    late = ann.get("{site}/alerts").int_at("predicted_late.0.late_minutes")
    expect late == warmup_minutes(given) - 240

    (newcomer, _) = add_shop(ann, site, daily, days_like(hall_room, -5, evening - 48h))
    default = start_of(ann, newcomer)
    expect warmup_minutes(default) == 180
    expect default.text_at("heating.basis") == "too_little_history"
  })
}

test "a dead sensor is an alert until one reading has it, and a silent controller is only silent" {
  with_server(() => {
    (ann, site) = evening_site()
    sensor = each("indoor", "outdoor")
    zones = [hall_room, Room {}].map(room => add_shop(ann, site, daily, losing(sensor, room)))
    (silent, _) = add_shop(ann, site, daily, days_like(hall_room, -16, evening - 48h))
    listed = zones.map(((zone, _)) => Listed { zone: zone.id, name: "Shop", sensor })
    alerts = ann.get("{site}/alerts")
    expect failed_sensors(alerts) == listed.list()
    expect alerts.int_at("silent_controllers.size") == 1
    expect alerts.text_at("silent_controllers.0.zone") == silent.id

    wait(5m)
    expect report(zones[0].1, held_at(20.0, evening + 5m, evening + 5m)).status() == 204
    expect failed_sensors(ann.get("{site}/alerts")) == [listed[1]]
  })
}

data Sensors { has_indoor: Bool, has_outdoor: Bool }
type PastMidnight = Int where 0 <= it <= 100  // minutes

test "whichever temperatures the last hour lacks, a manager is told of just those, or of silence" (
  minutes: PastMidnight,
  sent: [Sensors?; 6],
) {
  set_time_limit(120s)
  with_server(() => {
    wait(15h + 1m * minutes)
    (ann, site) = new_site()
    var readings = List<Reading>()
    for i, age in [90m, 61m, 59m, 30m, 1m, -4m] {
      sensors = sent[i] else continue
      var reading = Sample { midnight: midnight(1) + 1m * minutes - age }.reading_at(0s)
      if not sensors.has_indoor { reading = without("indoor", reading) }
      if not sensors.has_outdoor { reading = without("outdoor", reading) }
      readings.push(reading)
    }

    _ = add_shop(ann, site, daily, readings)
    alerts = ann.get("{site}/alerts")
    failed = failed_sensors(alerts).map(alert => alert.sensor)
    last_hour = sent[2..].filter_map(sensors => sensors)
    is_silent = last_hour.is_empty()
    expect (alerts.int_at("silent_controllers.size") == 1) == is_silent
    expect failed.has("indoor") == not (is_silent or last_hour.any(it => it.has_indoor))
    expect failed.has("outdoor") == not (is_silent or last_hour.any(it => it.has_outdoor))
    expect Set.of(failed).size == failed.size
  })
}
