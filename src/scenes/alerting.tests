// Scenes in which a manager looks at the alerts.
import time
import server/scenarios { wait }
import ../main { with_server }
import ../mornings { Reading }
import ../samples { Sample }
import ./actions {
  add_shop, add_site, add_supply, collect, let_to, new_site, on_weekdays, report, set_hours,
  sign_up, teach, ZoneForm,
}
import ./days { midnight, office_on, sample_on }
import ./replies { alert_kinds }

with scenarios

test "a zone that's doing well has no alerts, until its controller goes quiet" {
  with_server(() => {
    (ann, site) = new_site()
    teach(add_shop(ann, site).1)
    for kind in alert_kinds { expect ann.get("{site}/alerts").int_at("{kind}.size") == 0 }

    wait(1h)
    expect ann.get("{site}/alerts").int_at("silent_controllers.size") == 1
  })
}

test "managers see missed comfort and slower warming, and tenants don't see alerts" {
  with_server(() => {
    (ann, tom) = (sign_up("ann"), sign_up("tom"))
    site = add_site(ann)
    (zone, controller) = add_shop(ann, site)
    _ = let_to(ann, site, tom, zone)
    for days in [-20, -19, -18] { _ = report(controller, sample_on(days).readings()) }
    for days in [-11, -10, -7, -6, 0] {
      _ = report(controller, Sample { ..sample_on(days), minutes_per_degree: 30.0 }.readings())
    }

    alerts = ann.get("{site}/alerts")
    expect alerts.int_at("slower_zones.0.percent_slower") == 50
    expect alerts.int_at("missed_comfort.size") == 2
    expect alerts.text_at("missed_comfort.1.date") == "2027-03-01"
    expect alerts.json_at("missed_comfort.1.indoor_c") == "18.0"
    expect ann.get("{site}/alerts?days=31").int_at("missed_comfort.size") == 5
    expect tom.get("{site}/alerts").status() == 403
  })
}

test "a zone isn't called slower for mornings after a day off that are as slow as ever" {
  with_server(() => {
    (ann, site) = new_site()
    (zone, controller) = add_shop(ann, site)
    four_days = on_weekdays.replace(`"wednesday":{"opens":"08:00","closes":"18:00"},`, "")
    set_hours(ann, zone, four_days)
    for days in -20..=0 {
      like = if days.floor_mod(7) is 0 | 3 { office_on(0) } else { office_on(1) }
      expect report(controller, like.morning(midnight(days))).status() == 204
    }

    expect ann.get("{site}/alerts").int_at("slower_zones.size") == 0
  })
}

test "a zone that's still warming hasn't missed comfort before it opens" {
  with_server(() => {
    (ann, site) = new_site()
    (_, controller) = add_shop(ann, site)
    readings = sample_on(1).readings()
    wait(22h + 45m)
    expect report(controller, readings[..32]).status() == 204  // It's 19.2 °C at 07:45.
    expect ann.get("{site}/alerts").int_at("missed_comfort.size") == 0

    wait(15m)
    expect report(controller, readings[32..33]).status() == 204
    expect ann.get("{site}/alerts").int_at("missed_comfort.size") == 0
  })
}

test "an override is forgotten once the zone closes, and until it's switched off" {
  with_server(() => {
    (ann, site) = new_site()
    (_, controller) = add_shop(ann, site)
    on = Reading { ..sample_on(0).readings()[36], is_overridden: true }
    _ = report(controller, [on])
    wait(8h)
    expect ann.get("{site}/alerts").int_at("forgotten_overrides.size") == 0
    wait(1h)
    expect ann.get("{site}/alerts").int_at("forgotten_overrides.size") == 1

    wait(15h)
    _ = report(controller, [Reading { ..on, at: on.at + 23h }])
    expect ann.get("{site}/alerts").text_at("forgotten_overrides.0.since") == time.format(on.at)
    _ = report(controller, [Reading { ..on, at: on.at + 24h, is_overridden: false }])
    expect ann.get("{site}/alerts").int_at("forgotten_overrides.size") == 0
  })
}

test "predicted lateness is an alert until the zone opens" {
  with_server(() => {
    (ann, site) = new_site()
    (_, controller) = add_shop(ann, site, form: ZoneForm { default_warmup_minutes: 500 })
    _ = add_shop(ann, site, form: ZoneForm { supply: add_supply(ann, site, 9000) })
    alerts = ann.get("{site}/alerts")
    expect alerts.int_at("predicted_late.size") == 2
    expect alerts.int_at("predicted_late.0.late_minutes") == 20

    wait(9h)
    _ = collect(controller)
    wait(13h)
    expect ann.get("{site}/alerts").int_at("predicted_late.size") == 4
    wait(1h)
    expect ann.get("{site}/alerts").int_at("predicted_late.size") == 2
  })
}
