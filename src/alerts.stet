// The route that tells managers what needs their attention. Alerts aren't stored, so each goes by
// itself once its cause has.
import json { Json }
import time { Date }
import zone as time_zones
import server/http { Request, SignedIn }
import server/verbs { Verbs }
import ./access { Pass }
import ./calendar
import ./history
import ./planning
import ./site_days { Which }
import ./start_replies { Start }
import ./state { database, State }
import ./symptoms { Sensor }
import ./units { Celsius }
import ./weather { Forecast }

pub fn add_routes(edit router: http.Router<Text>) { router.read("GET /sites/:site/alerts", list) }

// `late_minutes` is none if the zone has no start at all, or its heating ends before it opens.
data Late { zone: Text, name: Text, date: Date, late_minutes: Int? }

data ForecastLate { zone: Text, name: Text, date: Date, late_minutes: Int }
data Uncovered { zone: Text, name: Text, date: Date }
data Unheated { zone: Text, name: Text, date: Date, from: Moment, until: Moment }

data Missed {
  zone: Text,
  name: Text,
  date: Date,
  target_c: Celsius,
  indoor_c: Celsius?,
  overridden: Bool,
}

data Override { zone: Text, name: Text, since: Moment }
data Slower { zone: Text, name: Text, percent_slower: Int }
data Silent { zone: Text, name: Text, last_reading_at: Moment? }
data Failed { zone: Text, name: Text, sensor: Sensor }

data Alerts is Json {
  predicted_late: List<Late> = [],
  missed_comfort: List<Missed> = [],
  forgotten_overrides: List<Override> = [],
  slower_zones: List<Slower> = [],
  silent_controllers: List<Silent> = [],
  failed_sensors: List<Failed> = [],
  unheated_hours: List<Unheated> = [],
  forecast_late: List<ForecastLate> = [],
  uncovered_mornings: List<Uncovered> = [],
}

type Days = Int where 1 <= it <= 31

// How many days of missed comfort to show, counting today.
data Wanted is http.Query { days: Days = 7 }

// Otherwise a zone whose controller or sensor had died would look like one that's fine.
const max_silence = 1h

fn list(caller: SignedIn<Text>, request: Request, site: Str, wanted: Wanted) -> Alerts {
  now = Clock.now()
  database.read(request, state => {
    pass = access.enter(state, caller.id, site, :manage)
    alerts_for(state, pass, wanted.days, now)
  })
}

// Whether the alerts have each start that's late, for a zone that has yet to open.
spec fn lists_late(alerts: [Late], starts: [Start], now: Moment) -> Bool {
  every start in starts {
    if start.late and start.opens_at is some(opens) and now < opens {
      any alert in alerts { alert.zone == start.zone and alert.date == start.date }
    }
  }
}

// Whether the alerts have each start whose heating ends early, for a zone that has yet to close.
spec fn lists_unheated(alerts: [Unheated], starts: [Start], now: Moment) -> Bool {
  every start in starts {
    if start.heating is some(told)
        and start.closes_at is some(closes)
        and told.hold_until < closes
        and now < closes {
      any alert in alerts {
        alert.zone == start.zone
          and alert.date == start.date
          and some(alert.from) == start.unheated_from
          and alert.until == closes
      }
    }
  }
}

// Whether the alerts have each final start that the forecast makes late.
spec fn lists_forecast_late(alerts: [ForecastLate], starts: [Start]) -> Bool {
  every start in starts {
    if start.forecast_late_minutes is some(minutes) {
      any alert in alerts {
        alert.zone == start.zone and alert.date == start.date and alert.late_minutes == minutes
      }
    }
  }
}

// Whether each alert is for a morning that has opened, and was cold.
spec fn were_missed(alerts: [Missed], state: State, pass: Pass, now: Moment) -> Bool {
  every alert in alerts {
    pass.morning_at(state, alert.zone, alert.date) is some(morning)
      and morning.goal.opens <= now
      and morning.missed_comfort()
  }
}

fn alerts_for(state: State, pass: Pass, days: Days, now: Moment) -> Alerts {
  proved require pass.reaches_all()
  claim if succeeds {
    lists_late(result.predicted_late, starts_on(state, pass, :today, now), now)
      and lists_late(result.predicted_late, starts_on(state, pass, :tomorrow, now), now)
  }

  claim if succeeds {
    lists_unheated(result.unheated_hours, starts_on(state, pass, :today, now), now)
      and lists_unheated(result.unheated_hours, starts_on(state, pass, :tomorrow, now), now)
  }

  claim if succeeds {
    lists_forecast_late(result.forecast_late, starts_on(state, pass, :today, now))
      and lists_forecast_late(result.forecast_late, starts_on(state, pass, :tomorrow, now))
  }

  claim if succeeds { were_missed(result.missed_comfort, state, pass, now) }

  since = calendar.shifted(site_days.day_of(state, pass, :today, now).date, 1 - days)
  tomorrow = starts_on(state, pass, :tomorrow, now)
  starts = starts_on(state, pass, :today, now) + tomorrow
  var alerts = Alerts {
    predicted_late: predicted_late(starts, now),
    unheated_hours: unheated_hours(starts, now),
    forecast_late: forecast_late(starts),
  }

  if pass.forecast(state) is some(forecast) {
    midnight = site_days.day_of(state, pass, :tomorrow, now).begins
    alerts.uncovered_mornings = uncovered_mornings(tomorrow, forecast, midnight, now)
  }

  clocks = pass.site(state).clocks()
  for (zone, settings) in pass.zones(state) {
    alerts.add_from_mornings(state, pass, zone, settings.name, since, now)
    alerts.add_from_readings(state, pass, clocks, zone, settings.name, now)
  }

  alerts
}

fn starts_on(state: State, pass: Pass, which: Which, now: Moment) -> List<Start> {
  proved require pass.reaches_all()
  claim if succeeds {
    every zone: Text {
      pass.zone_at(state, zone) is none or any start in result { start.zone == zone }
    }
  }

  day = site_days.day_of(state, pass, which, now)
  planning.plans_for(state, pass, day, pass.zones(state), now).starts
}

// Once a zone has opened, its readings say how it went.
fn predicted_late(starts: [Start], now: Moment) -> List<Late> {
  claim lists_late(result, starts, now)
  claim every alert in result {
    any start in starts {
      start.late and start.zone == alert.zone and start.date == alert.date
    }
  }

  late = starts.filter(start => start.late and start.opens_at is some(opens) and now < opens)
  late.map(start => {
    minutes = start.heating?.late_minutes
    Late {
      zone: start.zone,
      name: start.name,
      date: start.date,
      late_minutes: if minutes == some(0) { none } else { minutes },
    }
  })
}

fn unheated_hours(starts: [Start], now: Moment) -> List<Unheated> {
  claim lists_unheated(result, starts, now)

  starts.filter_map(start => {
    (from, until) = (try start.unheated_from, try start.closes_at)
    if now >= until { return none }
    Unheated { zone: start.zone, name: start.name, date: start.date, from, until }
  })
}

fn forecast_late(starts: [Start]) -> List<ForecastLate> {
  claim lists_forecast_late(result, starts)

  starts.filter_map(start => {
    late_minutes = try start.forecast_late_minutes
    ForecastLate { zone: start.zone, name: start.name, date: start.date, late_minutes }
  })
}

// Otherwise a forecast script could die unnoticed. `starts` are for the day from `midnight`.
fn uncovered_mornings(
  starts: [Start],
  forecast: Forecast,
  midnight: Moment,
  now: Moment,
) -> List<Uncovered> {
  starts.filter_map(start => {
    if forecast.temperature_for(midnight, try start.opens_at, now) is not none { return none }
    Uncovered { zone: start.zone, name: start.name, date: start.date }
  })
}

fn Alerts.add_from_mornings(
  edit self,
  state: State,
  pass: Pass,
  zone: Str,
  name: Str,
  since: Date,
  now: Moment,
) {
  proved require pass.reaches(zone) and were_missed(@missed_comfort, state, pass, now)
  claim were_missed(@missed_comfort, state, pass, now)
  claim before symptoms.slowdown_percent(judged) { pass.are_usable(state, zone, judged) }

  for (date, morning) in pass.past_mornings(state, zone, now, since) {
    if morning.missed_comfort() {
      @missed_comfort.push(Missed {
        zone,
        name,
        date,
        target_c: morning.goal.target,
        indoor_c: morning.indoor_at_opening,
        overridden: morning.verdict is :overridden,
      })
    }
  }

  warmups = history.past_warmups(state, pass, zone, now)
  if symptoms.slowdown_percent(warmups) is some(percent_slower) {
    @slower_zones.push(Slower { zone, name, percent_slower })
  }
}

fn Alerts.add_from_readings(
  edit self,
  state: State,
  pass: Pass,
  clocks: time_zones.Zone,
  zone: Str,
  name: Str,
  now: Moment,
) {
  proved require pass.reaches(zone)

  last_reading_at = pass.latest_log(state, zone)?.readings.last()?.at
  if not (last_reading_at is some(at) and now - at <= max_silence) {
    @silent_controllers.push(Silent { zone, name, last_reading_at })
  }

  readings = pass.readings_since(state, zone, clocks.to_local(now - max_silence).date)
  for sensor in symptoms.failed_sensors(readings, now - max_silence) {
    @failed_sensors.push(Failed { zone, name, sensor })
  }

  since = override_since(state, pass, zone) else return
  today = site_days.day_of(state, pass, :today, now)
  opening = pass.hours(state, zone).opening(clocks, today)
  is_open = opening is some(open) and open.opens <= now < open.closes
  if symptoms.is_forgotten(now - since, is_open) {
    @forgotten_overrides.push(Override { zone, name, since })
  }
}

// Follows the zone's present override back through as many days as it has lasted.
fn override_since(state: State, pass: Pass, zone: Str) -> Moment? {
  proved require pass.reaches(zone)

  var since: Moment? = none
  pass.each_log_back(state, zone, log => {
    since = symptoms.override_since(log.readings) else return false
    since == log.readings.first()?.at
  })

  since
}
