// Works out a day's plans from what a site has stored.
import error
import json { Json }
import time { Date }
import zone as time_zones
import ./access { Pass }
import ./calendar { Day, Opening }
import ./drafts { known, limit_of }
import ./finals { booking_in, Finals }
import ./history
import ./plans { Booking, Heating, Load, Plan, Wish }
import ./state { no_supply, Leftover, State, Zone }

pub type Which = today | tomorrow

pub fn day_of(state: State, pass: Pass, which: Which, now: Moment) -> Day {
  clocks = pass.site(state).clocks()
  today = clocks.to_local(now).date
  calendar.day_of(clocks, if which is :today { today } else { calendar.shifted(today, 1) })
}

pub type Status = planned | closed | no_room

// A zone's start, as every route shows it.
pub type Start {
  pub readonly zone: Text,
  pub readonly name: Text,
  pub readonly date: Date,
  pub readonly status: Status,
  pub readonly final: Bool,
  pub readonly late: Bool,
  pub readonly opens_at: Moment?,
  pub readonly closes_at: Moment?,
  pub readonly local_start: Text?,
  pub readonly heating: Heating?,
  pub readonly unheated_from: Moment?,
  pub readonly forecast_late_minutes: Int?,
}
  // A zone that opens is called late unless it's warm by then, and is still being kept warm.
  claim @late
    == (@opens_at is some(opens)
      and not (@heating is some(told) and told.warm_at <= opens <= told.hold_until))
  // If its heating ends before it closes, it says from when it's open and unheated.
  claim if @heating is some(told) and @closes_at is some(closes) and told.hold_until < closes {
    @opens_at is some(opens) and @unheated_from == some(max(told.hold_until, opens))
  } else {
    @unheated_from is none
  }

pub Start is Json { skip closes_at }

spec fn Start.has_hours(self, opening: Opening?) -> Bool {
  @opens_at == opening?.opens and @closes_at == opening?.closes
}

// Whether the start tells a controller to draw just what was booked.
spec fn Start.tells(self, booking: Booking, day: Day) -> Bool {
  @heating is some(told)
    and told.start_at == day.begins + 15m * booking.run.start
    and told.full_power_until == day.begins + 15m * booking.run.holds
    and told.hold_until == day.begins + 15m * booking.run.ends
    and told.heater_watts == booking.run.heater
    and told.holding_watts == booking.run.holding
    and told.warm_at == told.start_at + 1m * booking.estimate.minutes
    and told.basis == booking.estimate.basis
    and told.outdoor_c == booking.estimate.weather?.outdoor
    and told.weather == booking.estimate.weather?.source
}

// A final start is the one that's saved. Any other allows the zone its default warm-up, unless it
// has enough history.
spec fn Start.is_right(self, state: State, pass: Pass, finals: Finals) -> Bool {
  @date == finals.day.date
    and if booking_in(finals.plans, @zone) is some((_, booking)) {
      @final and @tells(booking, finals.day)
    } else {
      not @final
        and if @heating is some(told) and not history.is_enough(state, pass, @zone) {
          pass.zone_at(state, @zone) is some(settings)
            and told.warm_at == told.start_at + 1m * settings.default_minutes
            and told.basis is :too_little_history
        }
    }
}

// Only a final start is made late by a forecast, since any other is planned again.
spec fn Start.is_warned(
  self,
  state: State,
  pass: Pass,
  clocks: time_zones.Zone,
  finals: Finals,
  zone: Zone,
  now: Moment,
) -> Bool {
  require pass.reaches_all()

  if booking_in(finals.plans, @zone) is some((_, booking)) {
    @forecast_late_minutes == forecast_lateness(state, pass, clocks, finals.day, zone, booking, now)
  } else {
    @forecast_late_minutes is none
  }
}

// The loads that some zones are part of, by supply, and those zones' starts.
pub data DayPlans { by_supply: Map<Text, Load>, starts: List<Start> }

pub fn plans_for(
  state: State,
  pass: Pass,
  day: Day,
  zones: [(Text, Zone)],
  now: Moment,
) -> DayPlans {
  proved require pass.reaches_all() and pass.are_stored(state, zones)
  claim if succeeds {
    result.starts.size == zones.size and every i, start in result.starts {
      start.zone == zones[i].0
        and start.has_hours(pass.hours(state, start.zone).opening(pass.site(state).clocks(), day))
        and start.is_right(state, pass, Finals.of(state, pass, day))
        and start.is_warned(
          state,
          pass,
          pass.site(state).clocks(),
          Finals.of(state, pass, day),
          zones[i].1,
          now,
        )
    }
  }

  claim if succeeds {
    drafts.are_sound(state, pass, Finals.of(state, pass, day), result.by_supply, now)
  }

  clocks = pass.site(state).clocks()
  finals = Finals.of(state, pass, day)
  by_supply = drafts.loads_for(state, pass, clocks, finals, zones, now)
  var starts = List<Start>()
  for done, (id, zone) in zones {
    invariant starts.size == done and every i, start in starts {
      start.zone == zones[i].0
        and start.has_hours(pass.hours(state, start.zone).opening(clocks, day))
        and start.is_right(state, pass, finals)
        and start.is_warned(state, pass, clocks, finals, zones[i].1, now)
    }

    opening = pass.hours(state, id).opening(clocks, day)
    final = booking_in(finals.plans, id)?.1
    drafted = by_supply.get(zone.supply_id())?.plan.booking_for(id)
    var start = start_for(id, zone, day, opening, final else drafted)
    start.final = final is not none
    start.local_start = start.heating.map(heating => clocks.format("%H:%M", heating.start_at))
    if final is some(booking) {
      start.forecast_late_minutes = forecast_lateness(state, pass, clocks, day, zone, booking, now)
    }

    starts.push(start)
  }

  DayPlans { by_supply, starts }
}

// Returns how long after opening a final start's zone will be warm, if the forecast is colder than
// it allowed for, and that makes it late, or later than it was.
fn forecast_lateness(
  state: State,
  pass: Pass,
  clocks: time_zones.Zone,
  day: Day,
  zone: Zone,
  booking: Booking,
  now: Moment,
) -> Int? {
  proved require pass.reaches_all()
  claim if drafts.wish_of(state, pass, clocks, day, booking.zone, zone, now) is some(fresh)
      and now < fresh.opening.opens
      and pass.forecast(state)?.temperature_for(day.begins, fresh.opening.opens, now)
        is some(outdoor)
      and booking.estimate.basis is not :too_little_history
      and not (booking.estimate.weather is some(planned) and planned.outdoor <= outdoor) {
    result == booking.later_for(fresh, day)
  } else {
    result is none
  }

  forecast = try pass.forecast(state)
  opens = (try pass.hours(state, booking.zone).opening(clocks, day)).opens
  if now >= opens or booking.estimate.basis is :too_little_history { return none }
  outdoor = try forecast.temperature_for(day.begins, opens, now)
  if booking.estimate.weather is some(planned) and outdoor >= planned.outdoor { return none }

  fresh = drafts.wish_of(state, pass, clocks, day, booking.zone, zone, now) else panic("it opens")
  booking.later_for(fresh, day)
}

pub fn start_of(state: State, own: Pass, day: Day, zone: Str, now: Moment) -> Start {
  proved require own.reaches(zone)
  claim if succeeds { result.zone == zone }

  plans_for(state, own.for_planning(), day, [(zone, own.zone(state, zone))], now).starts[0]
}

// Until then, a tenant's new hours and the day's weather can still be taken in.
pub fn is_time_to_settle(state: State, pass: Pass, day: Day, now: Moment) -> Bool {
  site = pass.site(state)
  now >= day.begins or site.clocks().to_local(now).time >= site.starts_final_at
}

// Whether `plan` may be saved for this date and supply: it has the supply's limit, keeps the
// starts that are there, and adds none for a zone that has one.
spec fn may_save(state: State, pass: Pass, date: Date, supply: Str, plan: Plan) -> Bool {
  (supply == no_supply
      or (pass.supply_at(state, supply) is some(stored) and stored.limit == plan.limit))
    and if pass.plan_at(state, date, supply) is some(was) {
      plan.day == was.day and was.bookings.is_prefix_of(plan.bookings)
    }
    and every other: Text {
      if pass.plan_at(state, date, other) is some(saved) {
        every i, booking in plan.bookings {
          i < (pass.plan_at(state, date, supply)?.bookings.size else 0)
            or not saved.has_booking_for(booking.zone)
        }
      }
    }
}

// What `State.rules` needs to know of a change to the plans. One goes only once its day is over.
spec fn plans_follow(before: State, after: State, pass: Pass, now: Moment) -> Bool {
  every key: (Text, Date, Text) {
    identical(after.plans.row(key), before.plans.row(key))
      or (key.0 == pass.site_id()
        and if after.plans.row(key) is none {
          if pass.plan_at(before, key.1, key.2) is some(was) { was.day.ends <= now }
        } else {
          pass.plan_at(after, key.1, key.2) is some(plan)
            and may_save(before, pass, key.1, key.2, plan)
        })
  }
}

// Makes final the starts of all the zones on this zone's supply. Their controllers ask at different
// times, and would overload it if each acted on a different draft.
pub fn settle(edit state: State, own: Pass, day: Day, zone: Str, now: Moment) {
  proved require own.reaches(zone)
  claim plans_follow(old state, state, own, now)

  pass = own.for_planning()
  if settled_plan(state, pass, day, zone, now) is some((supply, plan)) {
    state.plans.put((pass.site_id(), day.date, supply), pass.seal(plan))
  }

  prove plans_follow(old state, state, pass, now)
  forget_past(edit state, pass, now)
}

// Returns the zone's supply and its plan, unless that has no new starts.
fn settled_plan(state: State, pass: Pass, day: Day, zone: Str, now: Moment) -> (Text, Plan)? {
  proved require pass.reaches_all()
  claim if succeeds and result is some((supply, plan)) {
    may_save(state, pass, day.date, supply, plan)
      and Finals.of(state, pass, day).leave_room_for(supply, plan, now)
  }

  settings = pass.zone(state, zone)
  (clocks, supply) = (pass.site(state).clocks(), settings.supply_id())
  finals = Finals.of(state, pass, day)
  plan = drafts.draft(state, pass, clocks, finals, supply, [(zone, settings)], now).plan
  if plan.bookings.size == (finals.plans.get(supply)?.bookings.size else 0) { return none }
  (supply, plan)
}

fn forget_past(edit state: State, pass: Pass, now: Moment) {
  proved require pass.reaches_all()
  claim every key: (Text, Date, Text) {
    identical(state.plans.row(key), (old state).plans.row(key))
      or (key.0 == pass.site_id()
        and state.plans.row(key) is none
        and pass.plan_at(old state, key.1, key.2) is some(was)
        and was.day.ends <= now)
  }

  (site, today) = (pass.site_id(), day_of(state, pass, :today, now).date)
  for (_, date, supply) in state.plans.all().under(site).before((site, today)).keys() {
    if pass.plan(state, date, supply) is some(past) and past.day.ends <= now {
      state.plans.remove((site, date, supply))
    }
  }
}

// Saves a zone's new settings, and fails if they put it on a supply that has no room for its final
// starts.
pub fn change_zone(edit state: State, pass: Pass, id: Str, settings: Zone, now: Moment) {
  proved require pass.reaches_all()
  claim if succeeds { pass.zone_at(state, id) == some(settings) }
  claim plans_follow(old state, state, pass, now)
  claim state.zones.differs_only_at(old state.zones, (pass.site_id(), id)) or fails
  claim if succeeds
      and settings.supply is some(supply)
      and pass.zone_at(old state, id)?.supply != settings.supply {
    limit_of(state, pass, supply) is some(limit)
      and Held.of(state, pass, now).overload_by(id, supply, limit, now) is none
  }

  before = pass.zone(state, id)
  state.zones.put((pass.site_id(), id), pass.seal(settings))
  if settings.supply == before.supply { return }
  supply = settings.supply else return
  note_limit(edit state, pass, day_of(state, pass, :today, now), id, supply, now)
  note_limit(edit state, pass, day_of(state, pass, :tomorrow, now), id, supply, now)
  limit = known(limit_of(state, pass, supply))
  if Held.of(state, pass, now).overload_by(id, supply, limit, now) is some(date) {
    fail over_limit(date)
  }
}

// A plan records the limit that a moved start was let in under, in case it's lowered later.
fn note_limit(edit state: State, pass: Pass, day: Day, zone: Str, supply: Str, now: Moment) {
  proved require pass.reaches_all()
  claim state.plans.differs_only_at(old state.plans, (pass.site_id(), day.date, supply))
  claim identical(state.plans, old state.plans)
    or (pass.plan_at(state, day.date, supply) is some(plan)
      and plan.bookings.size == (pass.plan_at(old state, day.date, supply)?.bookings.size else 0)
      and may_save(old state, pass, day.date, supply, plan))

  finals = Finals.of(state, pass, day)
  if booking_in(finals.plans, zone) is none { return }
  limit = known(limit_of(state, pass, supply))
  plan = finals.load(supply, limit, now).plan
  if plan.limit == limit {
    state.plans.put((pass.site_id(), day.date, supply), pass.seal(plan))
  }
}

// What `State.rules` needs to know of a change to the leftovers. It's only to this site's.
spec fn leftovers_follow(before: State, after: State, pass: Pass) -> Bool {
  every key: (Text, Date, Text) {
    identical(after.leftovers.row(key), before.leftovers.row(key))
      or (key.0 == pass.site_id()
        and (after.leftovers.row(key) is none or pass.leftover_at(after, key.1, key.2) is not none))
  }
}

// Removes a zone's settings. Its controller can't be told, so its final starts go on counting on
// its supply.
pub fn delete_zone(edit state: State, pass: Pass, id: Str, now: Moment) {
  proved require pass.reaches_all()
  claim leftovers_follow(old state, state, pass)
  claim state.zones.differs_only_at(old state.zones, (pass.site_id(), id))
  claim if succeeds { state.zones.row((pass.site_id(), id)) is none }
  claim if succeeds {
    is_left_over(state, pass, Held.of(old state, pass, now).today, id)
      and is_left_over(state, pass, Held.of(old state, pass, now).tomorrow, id)
  }

  held = Held.of(state, pass, now)
  prove held.today.day.date != held.tomorrow.day.date
  forget_leftovers(edit state, pass, held.today.day.date)
  keep_move(edit state, pass, held.today, id)
  keep_move(edit state, pass, held.tomorrow, id)
  state.zones.remove((pass.site_id(), id))
}

// Whether the zone's final start, if it had been moved, is saved where `Finals.of` counts it.
spec fn is_left_over(state: State, pass: Pass, finals: Finals, zone: Str) -> Bool {
  every move in finals.moves {
    if move.zone == zone {
      pass.leftover_at(state, finals.day.date, zone)
        == some(Leftover { supply: move.onto, run: move.run })
    }
  }
}

fn keep_move(edit state: State, pass: Pass, finals: Finals, zone: Str) {
  claim state.leftovers.differs_only_at(
    old state.leftovers,
    (pass.site_id(), finals.day.date, zone),
  )
  claim leftovers_follow(old state, state, pass)
  claim if finals.moves.all_distinct(move => move.zone) { is_left_over(state, pass, finals, zone) }

  move = finals.moves.first_where(it => it.zone == zone) else return
  left = Leftover { supply: move.onto, run: move.run }
  state.leftovers.put((pass.site_id(), finals.day.date, zone), pass.seal(left))
}

fn forget_leftovers(edit state: State, pass: Pass, today: Date) {
  claim every key: (Text, Date, Text) {
    identical(state.leftovers.row(key), (old state).leftovers.row(key))
      or (key.0 == pass.site_id() and key.1 < today and state.leftovers.row(key) is none)
  }

  for key in state.leftovers.keys_in(:under(pass.site_id())) {
    if key.1 < today { state.leftovers.remove(key) }
  }
}

// A message may hold numbers but no Date or text, so this pads the month and the day by digit.
fn over_limit(date: Date) -> error.Error {
  Date { year, month, day } = date
  on: error.Sentence = "{year}-{month / 10}{month % 10}-{day / 10}{day % 10}"
  error.conflict("the zone's final start on {on} would overload the supply", code: "over_limit")
}

// The starts that are final, for the two days that can have any.
pub data Held { today: Finals, tomorrow: Finals }

pub fn Held.of(state: State, pass: Pass, now: Moment) -> Held {
  proved require pass.reaches_all()

  Held {
    today: Finals.of(state, pass, day_of(state, pass, :today, now)),
    tomorrow: Finals.of(state, pass, day_of(state, pass, :tomorrow, now)),
  }
}

// Returns the first date on which the zone's final start is too much for the supply.
fn Held.overload_by(self, zone: Str, supply: Str, limit: Size, now: Moment) -> Date? {
  claim (result is none)
    == not (@today.is_overloaded_by(zone, supply, limit, now)
      or @tomorrow.is_overloaded_by(zone, supply, limit, now))

  if @today.is_overloaded_by(zone, supply, limit, now) { return @today.day.date }
  if @tomorrow.is_overloaded_by(zone, supply, limit, now) { return @tomorrow.day.date }
  none
}

// Returns the first date of a supply's limit, if it isn't in force yet. It isn't while controllers
// hold final starts that need a higher one.
pub fn Held.applies_from(self, supply: Str, limit: Size, now: Moment) -> Date? {
  claim if not @tomorrow.fit(supply, limit, now) {
    result == some(calendar.shifted(@tomorrow.day.date, 1))
  } else if not @today.fit(supply, limit, now) {
    result == some(calendar.shifted(@today.day.date, 1))
  } else {
    result is none
  }

  if not @tomorrow.load(supply, limit, now).is_within(limit) {
    return calendar.shifted(@tomorrow.day.date, 1)
  }

  if not @today.load(supply, limit, now).is_within(limit) {
    return calendar.shifted(@today.day.date, 1)
  }

  none
}

fn start_for(id: Str, zone: Zone, day: Day, opening: Opening?, booking: Booking?) -> Start {
  // A zone that opens is called late unless it has a start that leaves its whole warm-up time, and
  // is kept warm from then until it opens.
  claim result.late
    == (opening is some(open)
      and not (booking is some(booked)
        and day.begins + 15m * booked.run.start + 1m * booked.estimate.minutes <= open.opens
        and open.opens <= day.begins + 15m * booked.run.ends))

  claim result.zone == id and result.date == day.date and result.has_hours(opening)
  claim if booking is some(booked) { result.tells(booked, day) } else { result.heating is none }

  heating = booking.map(booked => booked.heating(day, opening))
  Start {
    zone: id,
    name: zone.name,
    date: day.date,
    status: if booking is not none {
      :planned
    } else if opening is none {
      :closed
    } else {
      :no_room
    },
    final: false,
    late: opening is some(open) and not (heating is some(told) and told.is_warm_at(open.opens)),
    opens_at: opening?.opens,
    closes_at: opening?.closes,
    local_start: none,
    heating,
    unheated_from: if opening is some(open) { heating?.unheated_from(open) } else { none },
    forecast_late_minutes: none,
  }
}
