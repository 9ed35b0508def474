// Scenes in which starts are made final, and then hours, limits or supplies change.
import json
import tasks
import time
import server/scenarios { move_clock, power_loss, start, wait, TestClient }
import ../main { with_server }
import ../rooms { Room }
import ./actions {
  add_controller, add_shop, add_site, add_supply, add_zone, collect, daily, evening_site, every_day,
  let_to, new_site, put_on, set_hours, sign_up, supply_form, weekdays, TestZone, ZoneForm,
}
import ./days { evening, midnight, shop_cooled_to, ten_days }
import ./replies { alerts_of, drawn_at, listed_in, moment_at, start_of }

with scenarios

// ## Final starts

test "a start is final from six in the evening, and later changes don't move it" {
  with_server(() => {
    (ann, site) = new_site()
    supply = add_supply(ann, site, 12_000)
    (shop, controller) = add_shop(ann, site, form: ZoneForm { supply })
    wait(8h + 59m)
    expect collect(controller).json_at("final") == "false"
    wait(1m)
    expect collect(controller).json_at("final") == "true"

    set_hours(ann, shop, weekdays("07:00"))
    expect collect(controller).text_at("local_start") == "05:00"
    expect collect(controller).int_at("heating.late_minutes") == 60

    (_, latecomer) = add_shop(ann, site, form: ZoneForm { supply })
    expect collect(latecomer).text_at("local_start") == "02:00"

    power_loss()
    start([])
    wait(7h)
    expect collect(controller, "today").text_at("local_start") == "05:00"
    expect collect(controller).json_at("late") == "false"  // The next day has the new hours.
    wait(48h)
    expect collect(controller, "today").json_at("final") == "true"
  })
}

test "a controller that missed the evening starts as soon as it can, and is told it's late" {
  with_server(() => {
    ann = sign_up("ann")
    (_, controller) = add_shop(ann, add_site(ann))
    wait(21h)
    given = collect(controller, "today")
    expect given.text_at("local_start") == "06:15" and given.json_at("final") == "true"
    expect given.int_at("heating.late_minutes") == 75 and given.json_at("late") == "true"
  })
}

test "a zone is late if its new hours begin after its final heating has ended" {
  with_server(() => {
    (ann, site) = new_site()
    (shop, controller) = add_shop(ann, site)
    wait(9h)
    expect collect(controller).text_at("heating.hold_until") == "2027-03-02T18:00:00.000Z"
    set_hours(ann, shop, weekdays("18:00", "23:00"))
    expect collect(controller).json_at("late") == "false"

    set_hours(ann, shop, weekdays("21:00", "23:00"))
    expect collect(controller).json_at("late") == "true"
    alert = ann.get("{site}/alerts").json_at("predicted_late.1")  // The first is for tonight.
    expect alert.contains("2027-03-02") and not alert.contains("late_minutes")
  })
}

test "a zone that's moved keeps its final start, and its new supply leaves room for it" {
  with_server(() => {
    (ann, site) = new_site()
    supply = add_supply(ann, site, 12_000)
    (moved, first) = add_shop(ann, site)
    (_, second) = add_shop(ann, site, form: ZoneForm { supply })
    wait(9h)
    _ = collect(first)
    expect ann.put(moved.path, json.encode(ZoneForm { supply })).status() == 200
    expect collect(second).text_at("local_start") == "02:00"
    expect collect(first).text_at("local_start") == "05:00"
  })
}

test "a controller makes final the starts on its own supply, and no others" {
  with_server(() => {
    (ann, site) = new_site()
    supply = add_supply(ann, site, 20_000)
    supplies: [Text?; 4] = [supply, supply, none, none]
    shops = supplies.map(on => add_shop(ann, site, form: ZoneForm { supply: on }))
    wait(9h)
    for i in [0, 2] { _ = collect(shops[i].1) }
    plan = ann.get("{site}/plan")
    expect [0, 1, 2, 3].map(i => plan.json_at("starts.{i}.final"))
      == ["true", "true", "true", "false"]
  })
}

test "a controller whose zone is closed or has no room makes nothing final" {
  with_server(() => {
    (ann, site) = evening_site()
    form = ZoneForm { supply: add_supply(ann, site, 12_000) }
    closed = add_controller(ann, add_zone(ann, site, form))
    (_, too_large) = add_shop(ann, site, daily, form: ZoneForm { ..form, heater_watts: 13_000 })
    (shop, controller) = add_shop(ann, site, daily, form: form)
    expect collect(closed).text_at("status") == "closed"
    expect collect(too_large).text_at("status") == "no_room"
    expect start_of(ann, shop).json_at("final") == "false"

    given = collect(controller)
    expect given.text_at("local_start") == "05:00" and given.json_at("final") == "true"
  })
}

test "a higher target or a holiday leaves a final start's heating as it was, and raises no alert" {
  with_server(() => {
    (ann, site) = evening_site()
    (shop, controller) = add_shop(ann, site, daily, ten_days(Room {}))
    before = collect(controller)
    expect before.text_at("local_start") == "06:00" and before.json_at("final") == "true"
    expect ann.put(shop.path, json.encode(ZoneForm { target_c: 24 })).status() == 200
    expect collect(controller).body == before.body and alerts_of(ann, site, shop).is_empty()

    holiday = `{"special_days":[{"date":"2027-03-02"}],`
    set_hours(ann, shop, holiday + daily.trim_prefix("\{"))
    given = collect(controller)
    expect given.text_at("status") == "planned"
    expect given.json_at("heating") == before.json_at("heating")
    expect not given.contains("opens_at") and given.json_at("late") == "false"
    expect alerts_of(ann, site, shop).is_empty()
  })
}

test "a manager chooses when starts become final" {
  with_server(() => {
    ann = sign_up("ann")
    site = add_site(ann, "Asia/Kathmandu")  // where it's 14:45
    (_, controller) = add_shop(ann, site)
    expect collect(controller).json_at("final") == "false"
    expect ann.put(site, `{"name":"Mill","starts_final_at":"14:30"}`).status() == 200
    expect collect(controller).json_at("final") == "true"
  })
}

test "a lower limit says when it applies, if final starts need the old one" {
  with_server(() => {
    (ann, site) = new_site()
    supply = add_supply(ann, site, 30_000)
    (_, controller) = add_shop(ann, site, form: ZoneForm { supply })
    _ = add_shop(ann, site, form: ZoneForm { supply })
    wait(9h)
    _ = collect(controller)
    path = "{site}/supplies/{supply}"
    expect not ann.put(path, supply_form(ann, 20_000)).contains("applies_from")
    expect ann.get("{site}/plan").int_at("supplies.0.limit_watts") == 20_000
    expect ann.put(path, supply_form(ann, 12_000)).text_at("applies_from") == "2027-03-03"

    wait(24h)
    expect collect(controller).text_at("date") == "2027-03-03"
    expect ann.get("{site}/plan").int_at("supplies.0.peak_watts") == 12_000
  })
}

test "a lower limit that a final start exceeds leaves no room for another zone that day" {
  with_server(() => {
    (ann, site) = evening_site()
    supply = add_supply(ann, site, 12_000)
    given = collect(add_shop(ann, site, daily, form: ZoneForm { supply }).1)
    expect given.text_at("local_start") == "05:00" and given.json_at("final") == "true"
    lowered = ann.put("{site}/supplies/{supply}", supply_form(ann, 9000))
    expect lowered.text_at("applies_from") == "2027-03-03"

    small = ZoneForm { supply, heater_watts: 3000, holding_watts: 1000 }
    (cafe, _) = add_shop(ann, site, every_day("14:00"), form: small)
    expect start_of(ann, cafe).text_at("status") == "no_room"
    expect listed_in(ann, site, "predicted_late").has(cafe.id)
  })
}

test "the plan shows a supply's new limit, though no zone is left on it" {
  with_server(() => {
    (ann, site) = new_site()
    supply = add_supply(ann, site, 30_000)
    (shop, controller) = add_shop(ann, site, form: ZoneForm { supply })
    wait(9h)
    _ = collect(controller)
    expect put_on(ann, shop, none).status() == 200
    (path, limit) = ("{site}/supplies/{supply}", each(10_000, 12_000, 40_000))
    expect not ann.put(path, supply_form(ann, limit)).contains("applies_from")
    expect ann.get("{site}/plan").int_at("supplies.0.limit_watts") == limit

    // The start is still shown once the supply has gone.
    expect ann.delete(path).status() == 204
    expect ann.get("{site}/plan").int_at("supplies.0.peak_watts") == 10_000
    expect collect(controller).text_at("local_start") == "05:00"
  })
}

test "whatever fails, controllers that ask while the hours change never overload their supply" {
  with_server(() => {
    (ann, site) = new_site()
    form = ZoneForm { supply: add_supply(ann, site, 14_000), default_warmup_minutes: 60 }
    shops = List.filled_by(3, _ => add_shop(ann, site, form: form))
    wait(9h)
    replies = simulate(() => tasks.map_index(4, i => {
      if i == 3 {
        ann.put("{shops[0].0.path}/hours", weekdays("07:00"))
      } else {
        collect(shops[i].1)
      }
    }))

    told = shops.map(((_, controller)) => collect(controller))
    for i, reply in told {
      expect reply.json_at("final") == "true"
      if replies[i].end is :status(200) {
        expect replies[i].text_at("heating.start_at") == reply.text_at("heating.start_at")
      }
    }

    for quarter in 0..96 { expect drawn_at(midnight(1) + 15m * quarter, told) <= 14_000 }
  })
}

// ## Unheated hours

data Gap is json.Json { zone: Text, name: Text, date: time.Date, from: Moment, until: Moment }

fn unheated_hours(manager: TestClient, site: Str) -> List<Gap> {
  json.decode_strict<List<Gap>>(manager.get("{site}/alerts").json_at("unheated_hours"))
}

fn gap(zone: TestZone, from: Moment, until: Moment) -> Gap {
  Gap { zone: zone.id, name: "Shop", date: time.date(from), from, until }
}

test "everyone is told if new hours run past a final start's heating" {
  with_server(() => {
    (ann, site) = evening_site()
    tom = sign_up("tom")
    (shop, controller) = add_shop(ann, site, daily, shop_cooled_to(20.0))
    _ = let_to(ann, site, tom, shop)
    heating = collect(controller).json_at("heating")

    for (opens, from, late) in [
      ("08:00", 18h, false),
      ("18:00", 18h, false),
      ("19:00", 19h, true),
    ] {
      set_hours(tom, shop, every_day(opens, "23:00"))
      given = collect(controller)
      expect given.json_at("heating") == heating and given.json_at("late") == "{late}"
      expect moment_at(given, "unheated_from") == midnight(1) + from
      expect start_of(tom, shop).body == given.body
      expect ann.get("{site}/plan").json_at("starts.0") == given.body
      expect unheated_hours(ann, site) == [gap(shop, midnight(1) + from, midnight(1) + 23h)]
    }

    set_hours(tom, shop, each(daily, "\{}"))
    expect not collect(controller).contains("unheated_from")
    expect unheated_hours(ann, site).is_empty()
  })
}

test "today's unheated hours are an alert until closing, and a zone with no room isn't listed" {
  with_server(() => {
    wait(16h)
    (ann, site) = new_site()
    (shop, controller) = add_shop(ann, site)
    _ = add_shop(ann, site, form: ZoneForm { supply: add_supply(ann, site, 9000) })
    expect collect(controller, "today").json_at("final") == "true"
    expect not ann.get("{site}/plan?day=today").contains("unheated_from")

    set_hours(ann, shop, weekdays("08:00", "23:00"))
    wait(18h)
    expect unheated_hours(ann, site) == [gap(shop, midnight(1) + 18h, midnight(1) + 23h)]
    set_hours(ann, shop, weekdays("08:00", "18:30"))
    expect unheated_hours(ann, site).is_empty()
    expect moment_at(collect(controller, "today"), "unheated_from") == midnight(1) + 18h
  })
}

type Minute = Int where 0 <= it < 1440  // of the day
data OpenMinutes { opens: Minute, closes: Minute } where opens < closes

fn OpenMinutes.on_tuesday(self) -> Text {
  (opens, closes) = (clock_time(@opens), clock_time(@closes))
  json.object().object("tuesday", json.object().put("opens", opens).put("closes", closes)).finish()
}

fn clock_time(minute: Minute) -> Text { "{(minute / 60).zero_pad(2)}:{(minute % 60).zero_pad(2)}" }

test "however the hours change, those after the heating ends are shown, and listed until closing" (
  booked: OpenMinutes,
  changed: OpenMinutes,
  asked_at: Minute?,
) {
  set_time_limit(120s)
  with_server(() => {
    (ann, site) = evening_site()
    (shop, controller) = add_shop(ann, site)
    set_hours(ann, shop, booked.on_tuesday())
    given = collect(controller)
    expect given.json_at("final") == "true" and not given.contains("unheated_from")
    set_hours(ann, shop, changed.on_tuesday())

    now = if asked_at is some(minute) { midnight(1) + 1m * minute } else { evening }
    move_clock(now - evening)
    shown = collect(controller, if asked_at is none { "tomorrow" } else { "today" })
    open =
      List.filled_by(changed.closes - changed.opens, i => midnight(1) + 1m * (changed.opens + i))
    ends = moment_at(given, "heating.hold_until")
    if open.first_where(moment => moment >= ends) is some(from) {
      closes = midnight(1) + 1m * changed.closes
      expect moment_at(shown, "unheated_from") == from
      expect unheated_hours(ann, site) == [gap(shop, from, closes)].filter(_ => now < closes)
    } else {
      expect not shown.contains("unheated_from") and unheated_hours(ann, site).is_empty()
    }
  })
}
