// What people, controllers and weather scripts do in a scene.
import json
import server/scenarios { anonymous, as_user, move_clock, wait, Reply, TestClient }
import ../mornings { Reading }
import ./days { date_of, evening, midnight, past_week, sample_on }
import ./replies { morning_of }

// ## Sites and people

pub fn sign_up(name: Str) -> TestClient {
  as_user(name).with_login(anonymous().post("/join", "name={name}&password={name}+password", :form))
}

pub fn log_in(name: Str) -> TestClient {
  as_user(name)
    .with_login(anonymous().post("/login", "name={name}&password={name}+password", :form))
}

// Returns the new site's path.
pub fn add_site(manager: TestClient, time_zone: Str = "UTC") -> Text {
  body = json.object().put("name", "{manager.name} mill").put("time_zone", time_zone).finish()
  "/sites/{manager.post("/sites", body).text_at("id")}"
}

// Returns a manager and her site.
pub fn new_site() -> (TestClient, Text) {
  ann = sign_up("ann")
  (ann, add_site(ann))
}

// Moves on to 19:00 on this day first.
pub fn evening_site(day: Int = 0) -> (TestClient, Text) {
  if day > 0 { move_clock(24h * day) }
  wait(10h)
  new_site()
}

pub fn seat_of(person: TestClient, site: Str) -> Text {
  "{site}/people/{person.get("/me").text_at("id")}"
}

// Makes this person a tenant of one zone, and returns the path that removes them.
pub fn let_to(manager: TestClient, site: Str, person: TestClient, zone: TestZone) -> Text {
  seat = seat_of(person, site)
  form = json.object().put("role", "tenant").put("zones", [zone.id]).finish()
  expect manager.put(seat, form).status() == 200
  seat
}

pub fn supply_form(manager: TestClient, limit: Int) -> Text {
  json.object().put("name", "{manager.name} feeder").put("limit_watts", limit).finish()
}

// Returns the new supply's id.
pub fn add_supply(manager: TestClient, site: Str, limit: Int) -> Text {
  manager.post("{site}/supplies", supply_form(manager, limit)).text_at("id")
}

// ## Zones

pub data ZoneForm is json.Json {
  name: Text = "Shop",
  target_c: Int = 20,
  heater_watts: Int = 10_000,
  holding_watts: Int = 2000,
  default_warmup_minutes: Int = 180,
  supply: Text? = none,
}

pub data TestZone { id: Text, path: Text }

pub fn add_zone(manager: TestClient, site: Str, form: ZoneForm = ZoneForm {}) -> TestZone {
  id = manager.post("{site}/zones", json.encode(form)).text_at("id")
  TestZone { id, path: "{site}/zones/{id}" }
}

pub fn put_on(manager: TestClient, zone: TestZone, supply: Text?) -> Reply {
  manager.put(zone.path, json.encode(ZoneForm { supply }))
}

pub fn set_hours(person: TestClient, zone: TestZone, hours: Str) {
  expect person.put("{zone.path}/hours", hours).status() == 200
}

// The same hours from Monday to Friday.
pub fn weekdays(opens: Str, closes: Str = "18:00") -> Text { from_monday(5, opens, closes) }

pub fn every_day(opens: Str, closes: Str = "18:00") -> Text { from_monday(7, opens, closes) }

pub fn from_monday(count: Size, opens: Str, closes: Str) -> Text {
  names = ["monday", "tuesday", "wednesday", "thursday", "friday", "saturday", "sunday"]
  var hours = json.object()
  for name in names[..count] {
    hours = hours.object(name, json.object().put("opens", opens).put("closes", closes))
  }

  hours.finish()
}

pub const on_weekdays = weekdays("08:00")
pub const daily = every_day("08:00")

// A zone with these hours, and its controller, which has sent these readings.
pub fn add_shop(
  manager: TestClient,
  site: Str,
  hours: Str = on_weekdays,
  readings: [Reading] = [],
  form: ZoneForm = ZoneForm {},
) -> (TestZone, TestClient) {
  zone = add_zone(manager, site, form)
  set_hours(manager, zone, hours)
  controller = add_controller(manager, zone)
  if not readings.is_empty() { expect report(controller, readings).status() == 204 }
  (zone, controller)
}

// ## Controllers

pub fn add_controller(manager: TestClient, zone: TestZone) -> TestClient {
  password = json.object().put("password", "{manager.name} password").finish()
  key = manager.post("{zone.path}/key", password).text_at("key")
  as_user("{manager.name}-controller").with_header("authorization", "Bearer {key}")
}

pub fn report(controller: TestClient, readings: [Reading]) -> Reply {
  forms = readings.map(reading => {
    json.object()
      .put("at", reading.at)
      .put("indoor_c", reading.indoor)
      .put("outdoor_c", reading.outdoor)
      .put("heating", reading.is_heating)
      .put("override", reading.is_overridden)
      .finish()
  })

  controller.post("/controller/readings", `{"readings":[` + forms.join(",") + "]}")
}

pub fn teach(controller: TestClient) {
  for days in past_week {
    expect report(controller, sample_on(days).readings()).status() == 204
  }
}

pub fn collect(controller: TestClient, day: Str = "tomorrow") -> Reply {
  controller.post("/controller/start?day={day}", "")
}

// ## Forecasts

pub data SentPoint is json.Json { at: Moment, outdoor_c: F64 }

pub data Sent is json.Json { issued_at: Moment, points: List<SentPoint> }

pub fn Sent.json(self) -> Text { json.encode(self) }

// One temperature on each of this many hours, from the scene's second midnight.
pub fn forecast_of(outdoor_c: F64, issued_at: Moment = evening, hours: Size = 24) -> Sent {
  points = List.filled_by(hours, hour => SentPoint { at: midnight(1) + 1h * hour, outdoor_c })
  Sent { issued_at, points }
}

pub fn send(manager: TestClient, site: Str, forecast: Sent) {
  expect manager.put("{site}/forecast", forecast.json()).status() == 200
}

pub fn add_script(manager: TestClient, site: Str) -> TestClient {
  password = json.object().put("password", "{manager.name} password").finish()
  key = manager.post("{site}/forecast/key", password).text_at("key")
  as_user("{manager.name}-script").with_header("authorization", "Bearer {key}")
}

// ## Choosing mornings

pub fn choose(person: TestClient, zone: TestZone, day: Int, counts: Bool) -> Reply {
  person.put("{zone.path}/mornings/{date_of(day)}", json.object().put("counts", counts).finish())
}

// Makes a choice, and returns the morning's verdict, which the reply and the list have to agree on.
pub fn verdict_after(manager: TestClient, zone: TestZone, day: Int, counts: Bool) -> Text {
  reply = choose(manager, zone, day, counts)
  expect reply.status() == 200 and reply.body == morning_of(manager, zone, day)
  reply.text_at("verdict")
}

pub fn leave_out(manager: TestClient, zone: TestZone, days: [Int]) {
  for day in days {
    expect verdict_after(manager, zone, day, counts: false) == "left_out"
  }
}
