// What scenes read in the server's replies.
import json
import time
import server/scenarios { Reply, TestClient }
import ./actions { collect, TestZone }
import ./days { date_of, midnight }

// ## Starts

// Unlike a controller's `collect`, this never makes it final. With no `day`, it's tomorrow's.
pub fn start_of(person: TestClient, zone: TestZone, day: Str? = none) -> Reply {
  person.get("{zone.path}/start" + (day.map(it => "?day={it}") else ""))
}

pub fn moment_at(reply: Reply, path: Str) -> Moment {
  time.parse(reply.text_at(path)) else panic("that's a time")
}

pub fn warmup_minutes(given: Reply) -> Int {
  (moment_at(given, "heating.warm_at") - moment_at(given, "heating.start_at")).seconds() / 60
}

pub fn minutes_in_time(manager: TestClient, zone: TestZone, basis: Str = "learned") -> Int {
  given = start_of(manager, zone)
  expect given.text_at("heating.basis") == basis and given.json_at("late") == "false"
  warmup_minutes(given)
}

// As in "06:00 learned 5.0 readings".
pub fn summary(given: Reply) -> Text {
  heating = json.parse(given.json_at("heating"))
  outdoor = heating.at("outdoor_c").opt_float().map(degrees => degrees.to_fixed(1)) else "-"
  weather = heating.at("weather").opt_text() else "-"
  "{given.text_at("local_start")} {given.text_at("heating.basis")} {outdoor} {weather}"
}

pub data Told is json.Json {
  start_at: Moment,
  full_power_until: Moment,
  hold_until: Moment,
  heater_watts: Int,
  holding_watts: Int,
}

pub fn Told.drawn_at(self, moment: Moment) -> Int {
  if moment < @start_at or moment >= @hold_until { return 0 }
  if moment < @full_power_until { @heater_watts } else { @holding_watts }
}

// What the controllers would draw together at this moment, going only by what they were told.
pub fn drawn_at(moment: Moment, told: [Reply]) -> Int {
  told.sum(reply => json.decode<Told>(reply.json_at("heating")).drawn_at(moment))
}

// ## Mornings

// Returns the morning as the zone's list shows it.
pub fn morning_of(person: TestClient, zone: TestZone, day: Int) -> Text {
  listed = person.get("{zone.path}/mornings")
  all = List.filled_by(listed.int_at("mornings.size"), i => listed.json_at("mornings.{i}"))
  all.first_where(it => it.contains(`"date":"` + "{date_of(day)}")) else panic("it isn't listed")
}

pub fn verdict_of(person: TestClient, zone: TestZone, day: Int) -> Text {
  json.parse(morning_of(person, zone, day)).at("verdict").text()
}

pub fn count_learned(person: TestClient, zone: TestZone) -> Int {
  person.get("{zone.path}/mornings").body.count(`"verdict":"learned"`)
}

// ## Alerts

data Named is json.Json { zone: Text }

// The zones that an alert lists.
pub fn listed_in(manager: TestClient, site: Str, alert: Str) -> Set<Text> {
  Set.of(json.decode<List<Named>>(manager.get("{site}/alerts").json_at(alert)).map(it => it.zone))
}

pub const alert_kinds = [
  "predicted_late", "missed_comfort", "forgotten_overrides", "slower_zones", "silent_controllers",
  "failed_sensors", "unheated_hours", "forecast_late", "uncovered_mornings",
]

// The alerts that list a zone.
pub fn alerts_of(manager: TestClient, site: Str, zone: TestZone) -> List<Str> {
  alert_kinds.filter(kind => listed_in(manager, site, kind).has(zone.id))
}

pub data Listed is json.Json { zone: Text, name: Text, sensor: Text }

pub fn failed_sensors(alerts: Reply) -> List<Listed> {
  json.decode_strict<List<Listed>>(alerts.json_at("failed_sensors"))
}

data Warning is json.Json { zone: Text, name: Text, date: time.Date, late_minutes: Int }

data Warned is json.Json { forecast_late_minutes: Int? }

// Returns the `forecast_late_minutes` of a site's only zone, which every route has to agree on.
pub fn warning(
  manager: TestClient,
  site: Str,
  zone: TestZone,
  controller: TestClient,
  day: Str = "tomorrow",
) -> Int? {
  given = collect(controller, day)
  expect start_of(manager, zone, day).body == given.body
  expect manager.get("{site}/plan?day={day}").json_at("starts.0") == given.body
  minutes = json.decode<Warned>(given.body).forecast_late_minutes
  listed = json.decode_strict<List<Warning>>(manager.get("{site}/alerts").json_at("forecast_late"))
  expect listed == [minutes].filter_map(late => {
    Warning { zone: zone.id, name: "Shop", date: time.date(midnight(1)), late_minutes: try late }
  })

  minutes
}
