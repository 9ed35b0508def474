// The route by which controllers report. It files their readings, and has each morning judged.
import error
import json { Json }
import time { Date }
import zone as time_zones
import server/http { Request, Response, SignedIn }
import server/verbs { Verbs }
import ./access { Pass }
import ./calendar
import ./keys
import ./logs { DayLog }
import ./mornings { Goal, Reading }
import ./state { database, is_unspoiled, State }
import ./units { max_clock_error, rounded, Measured }

// A reading is accepted only while the rest of its day is kept, so that its morning is always
// judged on all that was sent.
const days_of_readings = 30

// Over a year, so that a winter can be compared with the one before.
const days_of_mornings = 400

pub fn add_routes(edit router: http.Router<Text>) {
  router.with(http.Options { ..keys.only, max_body: 1 << 20 }, group => {
    group.write("POST /controller/readings", report)
  })
}

data ReadingForm is Json {
  at: Moment,
  indoor_c: Measured?,
  outdoor_c: Measured?,
  heating: Bool,
  override: Bool,
}

data Report is Json { readings: List<ReadingForm> }

fn ReadingForm.reading(self) -> Reading {
  Reading {
    at: @at,
    indoor: @indoor_c.map(value => rounded(value)),
    outdoor: @outdoor_c.map(value => rounded(value)),
    is_heating: @heating,
    is_overridden: @override,
  }
}

fn report(caller: SignedIn<Text>, request: Request, sent: Report) -> Response {
  readings = sent.readings.map(form => form.reading())
  database.write(request, caller, (state, tx) => {
    (pass, zone) = access.enter_by_key(tx.members, caller)
    clocks = pass.site(state).clocks()
    today = clocks.to_local(tx.now).date
    since = clocks.start_of_day(calendar.shifted(today, -days_of_readings))
    error.check(
      readings.all(reading => reading.at >= since),
      "a reading is over 30 days old",
      code: "too_old",
    )
    error.check(
      readings.all(reading => reading.at <= tx.now + max_clock_error),
      "a reading is in the future",
      code: "in_future",
    )

    forget_old(edit state, pass.site_id(), zone, today)
    file(edit state, pass, zone, readings, tx.now)
    http.empty(204)
  })
}

fn forget_old(edit state: State, site: Str, zone: Str, today: Date) {
  claim every key: (Text, Text, Date) {
    (state.logs.row(key) is none or identical(state.logs.row(key), (old state).logs.row(key)))
      and (state.mornings.row(key) is none
        or identical(state.mornings.row(key), (old state).mornings.row(key)))
  }

  oldest = (site, zone, calendar.shifted(today, -days_of_readings))
  for key in state.logs.all().under((site, zone)).before(oldest).keys() { state.logs.remove(key) }

  forgotten = (site, zone, calendar.shifted(today, -days_of_mornings))
  for key in state.mornings.all().under((site, zone)).before(forgotten).keys() {
    state.mornings.remove(key)
  }
}

spec fn is_filed(state: State, pass: Pass, zone: Str, date: Date, reading: Reading) -> Bool {
  pass.log_at(state, zone, date) is some(log) and log.readings.has(reading)
}

// What `State.rules` needs to know of a change to the history. It's only to this zone's.
spec fn history_follows(
  before: State,
  after: State,
  pass: Pass,
  clocks: time_zones.Zone,
  zone: Str,
) -> Bool {
  every key: (Text, Text, Date) {
    (identical(after.logs.row(key), before.logs.row(key))
        and identical(after.mornings.row(key), before.mornings.row(key)))
      or (key.0 == pass.site_id() and key.1 == zone and is_judged(after, pass, clocks, zone, key.2))
  }
}

spec fn is_judged(
  state: State,
  pass: Pass,
  clocks: time_zones.Zone,
  zone: Str,
  date: Date,
) -> Bool {
  pass.log_at(state, zone, date) is some(log)
    and (state.mornings.row((pass.site_id(), zone, date)) is none
      or (pass.morning_at(state, zone, date) is some(morning)
        and if morning.verdict is :usable(_) {
          is_unspoiled(clocks.start_of_day(date), morning.goal.opens, log.readings)
        }))
}

fn file(edit state: State, pass: Pass, zone: Str, readings: [Reading], now: Moment) {
  proved require pass.reaches(zone)
  claim if succeeds {
    history_follows(old state, state, pass, pass.site(old state).clocks(), zone)
  }

  // Each reading goes under its local date, and none that was there is lost.
  claim if succeeds {
    every reading in readings {
      is_filed(state, pass, zone, pass.site(old state).clocks().to_local(reading.at).date, reading)
    }
  }

  claim every date: Date {
    every reading: Reading {
      if is_filed(old state, pass, zone, date, reading) {
        is_filed(state, pass, zone, date, reading)
      }
    }
  }

  clocks = pass.site(state).clocks()
  by_date = readings.group_by(reading => clocks.to_local(reading.at).date)
  prove every reading in readings {
    by_date.get(clocks.to_local(reading.at).date) is some(group) and group.has(reading)
  }

  for date, of_day in by_date {
    invariant history_follows(old state, state, pass, clocks, zone)
    invariant every done, group in by_date {
      _rest.has(done) or every reading in group { is_filed(state, pass, zone, done, reading) }
    }

    log = extended_log(state, pass, clocks, zone, date, of_day, now)
    save_log(edit state, pass, clocks, zone, date, log)

    // The next morning looks back at this evening, and its readings may have come first.
    next = calendar.shifted(date, 1)
    if pass.log(state, zone, next) is not none {
      next_log = extended_log(state, pass, clocks, zone, next, [], now)
      save_log(edit state, pass, clocks, zone, next, next_log)
    }
  }
}

// Returns the day's log with the new readings in it.
fn extended_log(
  state: State,
  pass: Pass,
  clocks: time_zones.Zone,
  zone: Str,
  date: Date,
  new: [Reading],
  now: Moment,
) -> DayLog {
  proved require pass.reaches(zone)
  claim if succeeds { result.is_in_order() }
  claim if succeeds {
    every reading: Reading {
      result.readings.has(reading)
        == (new.has(reading) or is_filed(state, pass, zone, date, reading))
    }
  }

  target = pass.zone(state, zone).target
  opening = pass.hours(state, zone).opening(clocks, calendar.day_of(clocks, date))
  goal = opening.map(it => Goal { opens: it.opens, target, follows_day_off: it.follows_day_off })
  var log = pass.log(state, zone, date) else DayLog { goal }
  log.aim_at(goal, now)
  log.add(new) catch e {
    fail match e {
      :contradicts(at) => error.conflict("two readings at {at} differ", code: "contradiction")
      :too_many => error.conflict("a day has too many readings", code: "too_many_readings")
    }
  }

  log
}

// The morning is judged again each time, since a late reading may complete it or spoil it.
fn save_log(
  edit state: State,
  pass: Pass,
  clocks: time_zones.Zone,
  zone: Str,
  date: Date,
  log: DayLog,
) {
  proved require pass.reaches(zone) and log.is_in_order()
  claim state.logs.differs_only_at(old state.logs, (pass.site_id(), zone, date))
  claim state.mornings.differs_only_at(old state.mornings, (pass.site_id(), zone, date))
  claim pass.log_at(state, zone, date) == some(log) and is_judged(state, pass, clocks, zone, date)
  claim if log.goal is some(goal) {
    pass.morning_at(state, zone, date) == some(
      mornings.judge(
        clocks.start_of_day(date),
        goal,
        log.readings,
        evening_before(old state, pass, zone, date),
      )
    )
  }

  key: (Text, Text, Date) = (pass.site_id(), zone, date)
  if log.goal is some(goal) {
    midnight = clocks.start_of_day(date)
    morning = mornings.judge(midnight, goal, log.readings, evening_before(state, pass, zone, date))
    prove every j in 0..log.readings.size {
      every i in 0..j { log.readings[i].at < log.readings[j].at }
    }

    prove if morning.verdict is :usable(_) { is_unspoiled(midnight, goal.opens, log.readings) }
    state.mornings.put(key, pass.seal(morning))
  } else {
    state.mornings.remove(key)
  }

  state.logs.put(key, pass.seal(log))
}

fn evening_before(state: State, pass: Pass, zone: Str, date: Date) -> List<Reading> {
  proved require pass.reaches(zone)

  log = pass.log(state, zone, calendar.shifted(date, -1)) else return []
  copy log.after_morning()
}
