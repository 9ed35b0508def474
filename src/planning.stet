// Works out a day's plans from what a site has stored.
import json { Json }
import time { Date }
import zone as time_zones
import ./access { Pass }
import ./calendar { Day, Opening }
import ./drafts
import ./finals { booking_in, Finals }
import ./history
import ./plans { Booking, Heating, Load }
import ./state { State, Zone }

pub type Status = planned | closed | no_room

// A zone's start, as every route shows it.
pub type Start {
  pub readonly zone: Text,
  pub readonly name: Text,
  pub readonly date: Date,
  pub readonly status: Status,
  pub readonly final: Bool,
  pub readonly late: Bool,
  pub readonly opens_at: Moment?,
  pub readonly closes_at: Moment?,
  pub readonly local_start: Text?,
  pub readonly heating: Heating?,
  pub readonly unheated_from: Moment?,
  pub readonly forecast_late_minutes: Int?,
}
  // A zone that opens is called late unless it's warm by then, and is still being kept warm.
  claim @late
    == (@opens_at is some(opens)
      and not (@heating is some(told) and told.warm_at <= opens <= told.hold_until))
  // If its heating ends before it closes, it says from when it's open and unheated.
  claim if @heating is some(told) and @closes_at is some(closes) and told.hold_until < closes {
    @opens_at is some(opens) and @unheated_from == some(max(told.hold_until, opens))
  } else {
    @unheated_from is none
  }

pub Start is Json { skip closes_at }

spec fn Start.has_hours(self, opening: Opening?) -> Bool {
  @opens_at == opening?.opens and @closes_at == opening?.closes
}

// Whether the start tells a controller to draw just what was booked.
spec fn Start.tells(self, booking: Booking, day: Day) -> Bool {
  @heating is some(told)
    and told.start_at == day.begins + 15m * booking.run.start
    and told.full_power_until == day.begins + 15m * booking.run.holds
    and told.hold_until == day.begins + 15m * booking.run.ends
    and told.heater_watts == booking.run.heater
    and told.holding_watts == booking.run.holding
    and told.warm_at == told.start_at + 1m * booking.estimate.minutes
    and told.basis == booking.estimate.basis
    and told.outdoor_c == booking.estimate.weather?.outdoor
    and told.weather == booking.estimate.weather?.source
}

// A final start is the one that's saved. Any other allows the zone its default warm-up, unless it
// has enough history.
spec fn Start.is_right(self, state: State, pass: Pass, finals: Finals) -> Bool {
  @date == finals.day.date
    and if booking_in(finals.plans, @zone) is some((_, booking)) {
      @final and @tells(booking, finals.day)
    } else {
      not @final
        and if @heating is some(told) and not history.is_enough(state, pass, @zone) {
          pass.zone_at(state, @zone) is some(settings)
            and told.warm_at == told.start_at + 1m * settings.default_minutes
            and told.basis is :too_little_history
        }
    }
}

// Only a final start is made late by a forecast, since any other is planned again.
spec fn Start.is_warned(
  self,
  state: State,
  pass: Pass,
  clocks: time_zones.Zone,
  finals: Finals,
  zone: Zone,
  now: Moment,
) -> Bool {
  require pass.reaches_all()

  if booking_in(finals.plans, @zone) is some((_, booking)) {
    @forecast_late_minutes == forecast_lateness(state, pass, clocks, finals.day, zone, booking, now)
  } else {
    @forecast_late_minutes is none
  }
}

// The loads that some zones are part of, by supply, and those zones' starts.
pub data DayPlans { by_supply: Map<Text, Load>, starts: List<Start> }

pub fn plans_for(
  state: State,
  pass: Pass,
  day: Day,
  zones: [(Text, Zone)],
  now: Moment,
) -> DayPlans {
  proved require pass.reaches_all() and pass.are_stored(state, zones)
  claim if succeeds {
    result.starts.size == zones.size and every i, start in result.starts {
      start.zone == zones[i].0
        and start.has_hours(pass.hours(state, start.zone).opening(pass.site(state).clocks(), day))
        and start.is_right(state, pass, Finals.of(state, pass, day))
        and start.is_warned(
          state,
          pass,
          pass.site(state).clocks(),
          Finals.of(state, pass, day),
          zones[i].1,
          now,
        )
    }
  }

  claim if succeeds {
    drafts.are_sound(state, pass, Finals.of(state, pass, day), result.by_supply, now)
  }

  clocks = pass.site(state).clocks()
  finals = Finals.of(state, pass, day)
  by_supply = drafts.loads_for(state, pass, clocks, finals, zones, now)
  var starts = List<Start>()
  for done, (id, zone) in zones {
    invariant starts.size == done and every i, start in starts {
      start.zone == zones[i].0
        and start.has_hours(pass.hours(state, start.zone).opening(clocks, day))
        and start.is_right(state, pass, finals)
        and start.is_warned(state, pass, clocks, finals, zones[i].1, now)
    }

    opening = pass.hours(state, id).opening(clocks, day)
    final = booking_in(finals.plans, id)?.1
    drafted = by_supply.get(zone.supply_id())?.plan.booking_for(id)
    var start = start_for(id, zone, day, opening, final else drafted)
    start.final = final is not none
    start.local_start = start.heating.map(heating => clocks.format("%H:%M", heating.start_at))
    if final is some(booking) {
      start.forecast_late_minutes = forecast_lateness(state, pass, clocks, day, zone, booking, now)
    }

    starts.push(start)
  }

  DayPlans { by_supply, starts }
}

// Returns how long after opening a final start's zone will be warm, if the forecast is colder than
// it allowed for, and that makes it late, or later than it was.
fn forecast_lateness(
  state: State,
  pass: Pass,
  clocks: time_zones.Zone,
  day: Day,
  zone: Zone,
  booking: Booking,
  now: Moment,
) -> Int? {
  proved require pass.reaches_all()
  claim if drafts.wish_of(state, pass, clocks, day, booking.zone, zone, now) is some(fresh)
      and now < fresh.opening.opens
      and pass.forecast(state)?.temperature_for(day.begins, fresh.opening.opens, now)
        is some(outdoor)
      and booking.estimate.basis is not :too_little_history
      and not (booking.estimate.weather is some(planned) and planned.outdoor <= outdoor) {
    result == booking.later_for(fresh, day)
  } else {
    result is none
  }

  forecast = try pass.forecast(state)
  opens = (try pass.hours(state, booking.zone).opening(clocks, day)).opens
  if now >= opens or booking.estimate.basis is :too_little_history { return none }
  outdoor = try forecast.temperature_for(day.begins, opens, now)
  if booking.estimate.weather is some(planned) and outdoor >= planned.outdoor { return none }

  fresh = drafts.wish_of(state, pass, clocks, day, booking.zone, zone, now) else panic("it opens")
  booking.later_for(fresh, day)
}

pub fn start_of(state: State, own: Pass, day: Day, zone: Str, now: Moment) -> Start {
  proved require own.reaches(zone)
  claim if succeeds { result.zone == zone }

  plans_for(state, own.for_planning(), day, [(zone, own.zone(state, zone))], now).starts[0]
}

fn start_for(id: Str, zone: Zone, day: Day, opening: Opening?, booking: Booking?) -> Start {
  // A zone that opens is called late unless it has a start that leaves its whole warm-up time, and
  // is kept warm from then until it opens.
  claim result.late
    == (opening is some(open)
      and not (booking is some(booked)
        and day.begins + 15m * booked.run.start + 1m * booked.estimate.minutes <= open.opens
        and open.opens <= day.begins + 15m * booked.run.ends))

  claim result.zone == id and result.date == day.date and result.has_hours(opening)
  claim if booking is some(booked) { result.tells(booked, day) } else { result.heating is none }

  heating = booking.map(booked => booked.heating(day, opening))
  Start {
    zone: id,
    name: zone.name,
    date: day.date,
    status: if booking is not none {
      :planned
    } else if opening is none {
      :closed
    } else {
      :no_room
    },
    final: false,
    late: opening is some(open) and not (heating is some(told) and told.is_warm_at(open.opens)),
    opens_at: opening?.opens,
    closes_at: opening?.closes,
    local_start: none,
    heating,
    unheated_from: if opening is some(open) { heating?.unheated_from(open) } else { none },
    forecast_late_minutes: none,
  }
}
