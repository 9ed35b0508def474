// Scenes in which controllers report, and their mornings are judged.
import tasks
import server/scenarios { move_clock }
import ../main { with_server }
import ../mornings { Reading }
import ../samples { Sample }
import ./actions { add_shop, add_site, log_in, new_site, report, sign_up }
import ./days { midnight, sample_on }

with scenarios

test "a morning is judged again as its late readings arrive" {
  with_server(() => {
    ann = sign_up("ann")
    (zone, controller) = add_shop(ann, add_site(ann))
    readings = Sample { midnight: midnight(0) }.readings()
    expect report(controller, readings[10..]).status() == 204
    expect ann.get("{zone.path}/mornings").text_at("mornings.0.verdict") == "missing_readings"
    expect report(controller, readings).status() == 204
    expect ann.get("{zone.path}/mornings").text_at("mornings.0.verdict") == "learned"

    override = Reading { ..readings[20], at: readings[20].at + 1m, is_overridden: true }
    expect report(controller, [override]).status() == 204
    expect report(controller, [Reading { ..override, is_overridden: false }]).status() == 409
    expect ann.get("{zone.path}/mornings").text_at("mornings.0.verdict") == "overridden"
  })
}

test "a report with one bad reading saves none of them" {
  with_server(() => {
    ann = sign_up("ann")
    (zone, controller) = add_shop(ann, add_site(ann))
    readings = Sample { midnight: midnight(0) }.readings()
    for at in [midnight(-30) - 1s, midnight(0) + 10h, midnight(2_900_000)] {
      expect report(controller, readings + [Reading { ..readings[0], at }]).status() == 400
    }

    too_hot =
      `{"readings":[{"at":"2027-03-01T08:00:00Z","indoor_c":850,"heating":true,"override":false}]}`
    expect controller.post("/controller/readings", too_hot).status() == 400
    expect ann.get("{zone.path}/mornings").int_at("mornings.size") == 0
  })
}

test "a morning is the site's local one, and a day off has none" {
  with_server(() => {
    ann = sign_up("ann")
    (zone, controller) = add_shop(ann, add_site(ann, "Asia/Tokyo"))
    for days in -1..=0 {
      _ = report(controller, Sample { midnight: midnight(days) - 9h }.readings())
    }

    listed = ann.get("{zone.path}/mornings")
    expect listed.int_at("mornings.size") == 1 and listed.text_at("mornings.0.date") == "2027-03-01"
    expect listed.text_at("mornings.0.verdict") == "learned"
  })
}

test "a morning outlasts its readings, and is forgotten after 400 days" {
  with_server(() => {
    ann = sign_up("ann")
    (zone, controller) = add_shop(ann, add_site(ann))
    _ = report(controller, Sample { midnight: midnight(0) }.readings())
    days = each(400, 401)
    move_clock(24h * days)
    expect report(controller, []).status() == 204
    expect log_in("ann").get("{zone.path}/mornings").int_at("mornings.size") == 401 - days
  })
}

test "a report forgets only its own zone's old readings and mornings" {
  with_server(() => {
    (ann, site) = new_site()
    shops = List.filled_by(3, _ => add_shop(ann, site))
    for (_, controller) in shops { _ = report(controller, sample_on(0).readings()) }
    move_clock(24h * 401)
    expect report(shops[1].1, []).status() == 204
    manager = log_in("ann")
    expect shops.map(((zone, _)) => manager.get("{zone.path}/mornings").int_at("mornings.size"))
      == [1, 0, 1]
    alerts = manager.get("{site}/alerts")
    expect [0, 1, 2].map(i => alerts.json_at("silent_controllers.{i}").contains("last_reading_at"))
      == [true, false, true]
  })
}

test "whatever fails, reports that are sent at once and retried make one whole morning" {
  with_server(() => {
    ann = sign_up("ann")
    (zone, controller) = add_shop(ann, add_site(ann))
    parts = Sample { midnight: midnight(0) }.readings().chunks(13).map(part => copy part)
    replies = simulate(() => tasks.map_index(3, i => report(controller, parts[i])))
    for i, reply in replies {
      if reply.end is not :status(204) { expect report(controller, parts[i]).status() == 204 }
    }

    expect ann.get("{zone.path}/mornings").text_at("mornings.0.verdict") == "learned"
  })
}
