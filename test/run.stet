// Runs the built server on real sockets and files, with the largest site that it allows: 200 zones
// on one tight supply, each with a month of readings sent in one report and a choice of each
// morning, and the longest forecast. PROGRAM is its path, and URL is its address.
import exec
import json { Json }
import settings
import time
import unix
import web

data Joined is Json { token: Text }
data Made is Json { id: Text }
data Issued is Json { key: Text }
data Heating is Json { start_at: Moment, basis: Text, brought_forward_minutes: Int }
data Start is Json { final: Bool, late: Bool, heating: Heating }
data Load is Json { peak_watts: Int }
data Plan is Json { starts: List<Start>, supplies: List<Load> }
data Morning is Json { date: time.Date, verdict: Text }
data Mornings is Json { mornings: List<Morning> }
data Alert is Json { zone: Text }
data Alerts is Json { forecast_late: List<Alert>, uncovered_mornings: List<Alert> }

const limit = 900_000
const login = `{"name":"ann","password":"a long password"}`

// Starts the server, and waits until it says that it's ready.
fn start() -> exec.Child {
  program = settings.program("PROGRAM") else panic("PROGRAM isn't set")
  options = exec.Start { output: :pipe, error: :inherit, overrides: exec.any_environment() }
  :started(server) = exec.start(program, options) else panic("the server didn't start")
  if Exec.stream(server, :output)?.next() is none { panic("the server didn't start") }
  server
}

// One every five minutes. Each day the zone warms by 6 degrees from 06:00 to 08:00.
fn month_of_readings(now: Moment) -> Text {
  var readings = List<Text>(), at = time.date(now).start_of_day() - 24h * 29
  while at <= now {
    heated = time.time_of_day(at).ms_since_midnight() / 60_000 - 360
    reading = json.object()
      .put("at", at)
      .put("indoor_c", 14.0 + F64(heated.clamp(0, 120)) / 20.0)
      .put("outdoor_c", 5)
      .put("heating", heated >= 0)
      .put("override", false)
    readings.push(reading.finish())
    at += 5m
  }

  `{"readings":[` + readings.join(",") + "]}"
}

// It has 400 points, a minute apart from tomorrow's midnight.
fn forecast(now: Moment, outdoor_c: Int) -> Text {
  midnight = time.date(now).start_of_day() + 24h
  points = List.filled_by(400, i => {
    json.object().put("at", midnight + 1m * i).put("outdoor_c", outdoor_c).finish()
  })

  `{"issued_at":"` + time.format(now) + `","points":[` + points.join(",") + "]}"
}

fn every_day() -> Text {
  var hours = json.object()
  for day in "monday tuesday wednesday thursday friday saturday sunday".words() {
    hours = hours.object(day, json.object().put("opens", "08:00").put("closes", "18:00"))
  }

  hours.finish()
}

fn zone_form(number: Int, supply: Str) -> Text {
  json.object()
    .put("name", "Zone {number}")
    .put("target_c", 20)
    .put("heater_watts", 3000 + 50 * number)
    .put("holding_watts", 500)
    .put("default_warmup_minutes", 240)
    .put("supply", supply)
    .finish()
}

// Makes a choice of each of the zone's mornings, and leaves out those of odd dates.
fn choose_mornings(manager: web.Client, site: Str, zone: Str) {
  for morning in manager.get_json<Mornings>("/sites/{site}/zones/{zone}/mornings").mornings {
    choice = json.object().put("counts", morning.date.day % 2 == 0).finish()
    request = web.Request { method: "PUT", body: :json(choice) }
    _ = manager.request("/sites/{site}/zones/{zone}/mornings/{morning.date}", request)
  }
}

fn main() {
  url = settings.url("URL") else panic("URL isn't set")
  var ann = web.Client { site: web.site(url) }, server = start()
  ann.auth = web.bearer_from_secret(ann.post_json<Joined>("/join", login).token, url)
  new_site = `{"name":"Campus","time_zone":"UTC","starts_final_at":"00:00"}`
  site = ann.post_json<Made>("/sites", new_site).id
  new_supply = json.object().put("name", "Feeder").put("limit_watts", limit).finish()
  supply = ann.post_json<Made>("/sites/{site}/supplies", new_supply).id

  began = Clock.now()
  readings = month_of_readings(began)
  var zones = List<Text>(), controllers = List<web.Client>()
  for number in 0..200 {
    zone = ann.post_json<Made>("/sites/{site}/zones", zone_form(number, supply)).id
    hours = web.Request { method: "PUT", body: :json(every_day()) }
    _ = ann.request("/sites/{site}/zones/{zone}/hours", hours)
    var controller = web.Client { site: web.site(url) }
    key = ann.post_json<Issued>("/sites/{site}/zones/{zone}/key", "\{}").key
    controller.auth = web.bearer_from_secret(key, url)
    _ = controller.request("/controller/readings", web.Request {
      method: "POST",
      body: :json(readings),
    })

    choose_mornings(ann, site, zone)
    zones.push(zone)
    controllers.push(controller)
  }

  one_more = web.Request { method: "POST", body: :json(zone_form(200, supply)) }
  if ann.send("/sites/{site}/zones", one_more).status() != some(409) {
    panic("the site took a 201st zone")
  }

  var script = web.Client { site: web.site(url) }
  forecast_key = ann.post_json<Issued>("/sites/{site}/forecast/key", "\{}").key
  script.auth = web.bearer_from_secret(forecast_key, url)
  _ = script.request("/forecast", web.Request { method: "PUT", body: :json(forecast(began, 5)) })

  var told = List<Start>()
  for controller in controllers {
    told.push(controller.post_json<Start>("/controller/start", "\{}"))
  }

  if not told.all(it => it.final and not it.late and it.heating.basis == "learned") {
    panic("a zone has no learned start that's in time")
  }

  if not told.any(it => it.heating.brought_forward_minutes > 0) { panic("the supply wasn't tight") }

  // A second supply of the same size has just the room for all of those starts.
  spare = ann.post_json<Made>("/sites/{site}/supplies", new_supply).id
  for number, zone in zones {
    move = web.Request { method: "PUT", body: :json(zone_form(number, spare)) }
    _ = ann.request("/sites/{site}/zones/{zone}", move)
  }

  _ = script.request("/forecast", web.Request { method: "PUT", body: :json(forecast(began, -60)) })

  // The starts, the choices and the forecast are really on the disk.
  _ = exec.stop(server, :kill, 0s)
  server = start()
  plan = ann.get_json<Plan>("/sites/{site}/plan")
  alerts = ann.get_json<Alerts>("/sites/{site}/alerts?days=31")
  if plan.supplies.any(it => it.peak_watts > limit) { panic("the plan is over the limit") }

  for zone in zones {
    // The newest may have opened since the choices were made.
    chosen = ann.get_json<Mornings>("/sites/{site}/zones/{zone}/mornings").mornings[1..]
    if chosen.size < 28 or chosen.any(it => (it.verdict == "learned") != (it.date.day % 2 == 0)) {
      panic("a choice was lost")
    }
  }

  // If midnight has passed meanwhile, "tomorrow" is another day.
  if time.date(Clock.now()) == time.date(began) {
    if plan.starts != told { panic("a start was lost") }
    if plan.supplies[1] != plan.supplies[0] { panic("a moved zone wasn't counted") }
    if alerts.forecast_late.size != 200 { panic("a zone wasn't warned of the frost") }
    if not alerts.uncovered_mornings.is_empty() { panic("a morning wasn't covered") }
  }

  // On Windows, :term is a kill.
  stopped = exec.stop(server, :term, 10s)
  if stopped is not :exited(0) and Process.system() is not :windows {
    panic("the server didn't stop cleanly")
  }
}
