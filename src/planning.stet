// Works out a day's plans from what a site has stored.
import error
import json { Json }
import time { Date }
import ./access { Pass }
import ./calendar { Day, Opening }
import ./model { Outlook }
import ./mornings { Goal }
import ./plans { Booking, Heating, Load, Plan, Wish }
import ./schedule { Run }
import ./state { no_supply, State, Zone }
import ./units

pub type Which = today | tomorrow

pub fn day_of(state: State, pass: Pass, which: Which, now: Moment) -> Day {
  clocks = pass.site(state).clocks()
  today = clocks.to_local(now).date
  calendar.day_of(clocks, if which is :today { today } else { calendar.shifted(today, 1) })
}

fn supply_of(zone: Zone) -> Text { zone.supply else no_supply }

fn limit_of(state: State, pass: Pass, supply: Str) -> Size {
  proved require pass.reaches_all()

  if supply == no_supply { return units.max_watts * 1_000_000 }  // more than any site can draw
  pass.supply(state, supply).limit
}

// Returns the load of each supply that has final starts on this day. A start counts on the supply
// that it was booked on, and on the one that its zone is on now.
fn final_loads(state: State, pass: Pass, day: Day, now: Moment) -> Map<Text, Load> {
  proved require pass.reaches_all()

  saved = pass.saved_plans(state, day.date)
  var loads = Map<Text, Load>(), moved = Map<Text, List<Run>>()
  for supply, plan in saved {
    if not plan.bookings.is_empty() { loads[supply] = Load(plan, [], now) }
  }

  for (id, zone) in pass.zones(state) {
    (booked_on, booking) = booking_in(loads, id) else continue
    if booked_on != supply_of(zone) { moved.get_or_insert(supply_of(zone), []).push(booking.run) }
  }

  for supply, runs in moved {
    loads[supply] = Load(saved.get(supply) else Plan(day, limit_of(state, pass, supply)), runs, now)
  }

  // A limit may have changed since its plan was saved. A deleted supply keeps the one that it had.
  for (id, supply) in pass.supplies(state) {
    if edit loads.get(id) is some(load) { _ = load.adopt(supply.limit) }
  }

  loads
}

// Returns the supply's load for the day: the starts that are final, and the best for its other
// zones. Zones on no supply have nothing to do with each other, so just the `wanted` are planned.
fn draft(
  state: State,
  pass: Pass,
  finals: Map<Text, Load>,
  day: Day,
  supply: Str,
  wanted: [(Text, Zone)],
  now: Moment,
) -> Load {
  proved require pass.reaches_all()

  clocks = pass.site(state).clocks()
  var wishes = List<Wish>()
  zones = if supply == no_supply { copy wanted } else { pass.zones(state) }
  for (id, zone) in zones {
    if supply_of(zone) != supply or booking_in(finals, id) is not none { continue }
    opening = pass.hours(state, id).opening(clocks, day) else continue
    goal = Goal {
      opens: opening.opens,
      target: zone.target,
      follows_day_off: opening.follows_day_off,
    }

    history = pass.latest_warmups(state, id, model.max_warmups)
    outlook =
      Outlook.of(pass.readings_since(state, id, clocks.to_local(now - 24h).date), clocks, now)
    estimate = model.estimate(history, outlook, goal, zone.default_minutes)
    wishes.push(Wish { zone: id, opening, estimate, heater: zone.heater, holding: zone.holding })
  }

  limit = limit_of(state, pass, supply)
  var load = finals.get(supply) else Load(Plan(day, limit), [], now)
  load.extend(limit, wishes, now)
  load
}

pub type Status = planned | closed | no_room

// A zone's start, as every route shows it.
pub data Start is Json {
  zone: Text,
  name: Text,
  date: Date,
  status: Status,
  final: Bool,
  late: Bool,
  opens_at: Moment?,
  local_start: Text?,
  heating: Heating?,
}

// The loads that some zones are part of, by supply, and those zones' starts.
pub data DayPlans { by_supply: Map<Text, Load>, starts: List<Start> }

pub fn plans_for(
  state: State,
  pass: Pass,
  day: Day,
  zones: [(Text, Zone)],
  now: Moment,
) -> DayPlans {
  proved require pass.reaches_all()

  clocks = pass.site(state).clocks()
  finals = final_loads(state, pass, day, now)
  var by_supply = copy finals, drafted = Set<Text>(), starts = List<Start>()
  for (id, zone) in zones {
    opening = pass.hours(state, id).opening(clocks, day)
    supply = supply_of(zone)
    if opening is not none and not drafted.has(supply) {
      drafted.add(supply)
      by_supply[supply] = draft(state, pass, finals, day, supply, zones, now)
    }

    booking = booking_in(by_supply, id)?.1
    var start = start_for(id, zone, day, opening, booking)
    start.final = booking_in(finals, id) is not none
    start.local_start = start.heating.map(heating => clocks.format("%H:%M", heating.start_at))
    starts.push(start)
  }

  DayPlans { by_supply, starts }
}

pub fn start_of(state: State, pass: Pass, day: Day, zone: Str, now: Moment) -> Start {
  proved require pass.reaches(zone)

  plans_for(state, pass.for_planning(), day, [(zone, pass.zone(state, zone))], now).starts[0]
}

// Until then, a tenant's new hours and the day's weather can still be taken in.
pub fn is_time_to_settle(state: State, pass: Pass, day: Day, now: Moment) -> Bool {
  site = pass.site(state)
  now >= day.begins or site.clocks().to_local(now).time >= site.starts_final_at
}

// Makes final the starts of all the zones on this zone's supply. Their controllers ask at different
// times, and would overload it if each acted on a different draft.
pub fn settle(edit state: State, own: Pass, day: Day, zone: Str, now: Moment) {
  proved require own.reaches(zone)

  pass = own.for_planning()
  settings = pass.zone(state, zone)
  (site, supply) = (pass.site_id(), supply_of(settings))
  finals = final_loads(state, pass, day, now)
  plan = draft(state, pass, finals, day, supply, [(zone, settings)], now).plan
  if plan.bookings.size > (finals.get(supply)?.plan.bookings.size else 0) {
    state.plans.put((site, day.date, supply), pass.seal(plan))
  }

  today = day_of(state, pass, :today, now).date
  for key in state.plans.all().under(site).before((site, today)).keys() { state.plans.remove(key) }
}

// Call this in the change that puts a zone on a supply. It fails if there's no room there for the
// zone's final starts.
pub fn admit(edit state: State, pass: Pass, zone: Str, supply: Str, now: Moment) {
  proved require pass.reaches_all()

  limit = limit_of(state, pass, supply)
  for which in Which.all {
    day = day_of(state, pass, which, now)
    finals = final_loads(state, pass, day, now)
    (_, booking) = booking_in(finals, zone) else continue
    var load = copy finals.get(supply) else panic("a final start counts on its zone's supply")
    if load.is_over_during(booking.run, limit, now) { fail over_limit(day.date) }

    // The plan records the limit that the start was let in under, in case it's lowered later.
    if load.adopt(limit) {
      state.plans.put((pass.site_id(), day.date, supply), pass.seal(load.plan))
    }
  }
}

// A message may hold numbers but no Date or text, so this pads the month and the day by digit.
fn over_limit(date: Date) -> error.Error {
  Date { year, month, day } = date
  on: error.Sentence = "{year}-{month / 10}{month % 10}-{day / 10}{day % 10}"
  error.conflict("the zone's final start on {on} would overload the supply", code: "over_limit")
}

// Returns the first date of each supply's limit that isn't in force yet. It isn't while controllers
// hold final starts that were made under a higher one and need it.
pub fn limits_apply_from(state: State, pass: Pass, now: Moment) -> Map<Text, Date> {
  proved require pass.reaches_all()

  var dates = Map<Text, Date>()
  for which in Which.all {
    day = day_of(state, pass, which, now)
    finals = final_loads(state, pass, day, now)
    for (id, supply) in pass.supplies(state) {
      if finals.get(id) is some(load) and not load.is_within(supply.limit) {
        dates[id] = calendar.shifted(day.date, 1)
      }
    }
  }

  dates
}

// Returns the zone's booking, and the supply that it was made on.
fn booking_in(by_supply: Map<Text, Load>, zone: Str) -> (Text, Booking)? {
  for supply, load in by_supply {
    if load.plan.bookings.first_where(booking => booking.zone == zone) is some(found) {
      return (supply, found)
    }
  }

  none
}

fn start_for(id: Str, zone: Zone, day: Day, opening: Opening?, booking: Booking?) -> Start {
  // A zone that opens is called late unless it has a start that leaves its whole warm-up time, and
  // is kept warm from then until it opens.
  claim result.late
    == (opening is some(open)
      and not (booking is some(booked)
        and day.begins + 15m * booked.run.start + 1m * booked.estimate.minutes <= open.opens
        and open.opens <= day.begins + 15m * booked.run.ends))

  heating = booking.map(booked => booked.heating(day, opening))
  Start {
    zone: id,
    name: zone.name,
    date: day.date,
    status: if booking is not none {
      :planned
    } else if opening is none {
      :closed
    } else {
      :no_room
    },
    final: false,
    late: opening is some(open) and not (heating is some(told) and told.is_warm_at(open.opens)),
    opens_at: opening?.opens,
    local_start: none,
    heating,
  }
}
