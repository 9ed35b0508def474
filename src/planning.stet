// Works out a day's plans from what a site has stored.
import zone as time_zones
import ./access { Pass }
import ./calendar { Day }
import ./drafts
import ./finals { booking_in, Finals }
import ./history
import ./plans { Booking, Load }
import ./start_replies { Standing, Start }
import ./state { State, Zone }

// A final start is the one that's saved. Any other allows the zone its default warm-up, unless it
// has enough history.
spec fn is_right(start: Start, state: State, pass: Pass, finals: Finals) -> Bool {
  start.date == finals.day.date
    and if booking_in(finals.plans, start.zone) is some((_, booking)) {
      start.final and start.tells(booking, finals.day)
    } else {
      not start.final
        and if start.heating is some(told) and not history.is_enough(state, pass, start.zone) {
          pass.zone_at(state, start.zone) is some(settings)
            and told.warm_at == told.start_at + 1m * settings.default_minutes
            and told.basis is :too_little_history
        }
    }
}

// Only a final start is made late by a forecast, since any other is planned again.
spec fn is_warned(
  start: Start,
  state: State,
  pass: Pass,
  clocks: time_zones.Zone,
  finals: Finals,
  zone: Zone,
  now: Moment,
) -> Bool {
  require pass.reaches_all()

  if booking_in(finals.plans, start.zone) is some((_, booking)) {
    start.forecast_late_minutes
      == forecast_lateness(state, pass, clocks, finals.day, zone, booking, now)
  } else {
    start.forecast_late_minutes is none
  }
}

// The loads that some zones are part of, by supply, and those zones' starts.
pub data DayPlans { by_supply: Map<Text, Load>, starts: List<Start> }

pub fn plans_for(
  state: State,
  pass: Pass,
  day: Day,
  zones: [(Text, Zone)],
  now: Moment,
) -> DayPlans {
  proved require pass.reaches_all() and pass.are_stored(state, zones)
  claim if succeeds {
    result.starts.size == zones.size and every i, start in result.starts {
      start.zone == zones[i].0
        and start.has_hours(pass.hours(state, start.zone).opening(pass.site(state).clocks(), day))
        and is_right(start, state, pass, Finals.of(state, pass, day))
        and is_warned(
          start,
          state,
          pass,
          pass.site(state).clocks(),
          Finals.of(state, pass, day),
          zones[i].1,
          now,
        )
    }
  }

  claim if succeeds {
    drafts.are_sound(state, pass, Finals.of(state, pass, day), result.by_supply, now)
  }

  clocks = pass.site(state).clocks()
  finals = Finals.of(state, pass, day)
  by_supply = drafts.loads_for(state, pass, clocks, finals, zones, now)
  var starts = List<Start>()
  for done, (id, zone) in zones {
    invariant starts.size == done and every i, start in starts {
      start.zone == zones[i].0
        and start.has_hours(pass.hours(state, start.zone).opening(clocks, day))
        and is_right(start, state, pass, finals)
        and is_warned(start, state, pass, clocks, finals, zones[i].1, now)
    }

    opening = pass.hours(state, id).opening(clocks, day)
    standing: Standing = if booking_in(finals.plans, id) is some((_, booking)) {
      :final(booking, forecast_lateness(state, pass, clocks, day, zone, booking, now))
    } else if by_supply.get(zone.supply_id())?.plan.booking_for(id) is some(booking) {
      :drafted(booking)
    } else {
      :unbooked
    }

    starts.push(Start.of(id, zone.name, clocks, day, opening, standing))
  }

  DayPlans { by_supply, starts }
}

// Returns how long after opening a final start's zone will be warm, if the forecast is colder than
// it allowed for, and that makes it late, or later than it was.
fn forecast_lateness(
  state: State,
  pass: Pass,
  clocks: time_zones.Zone,
  day: Day,
  zone: Zone,
  booking: Booking,
  now: Moment,
) -> Int? {
  proved require pass.reaches_all()
  claim if drafts.wish_of(state, pass, clocks, day, booking.zone, zone, now) is some(fresh)
      and now < fresh.opening.opens
      and pass.forecast(state)?.temperature_for(day.begins, fresh.opening.opens, now)
        is some(outdoor)
      and booking.estimate.basis is not :too_little_history
      and not (booking.estimate.weather is some(planned) and planned.outdoor <= outdoor) {
    result == booking.later_for(fresh, day)
  } else {
    result is none
  }

  forecast = try pass.forecast(state)
  opens = (try pass.hours(state, booking.zone).opening(clocks, day)).opens
  if now >= opens or booking.estimate.basis is :too_little_history { return none }
  outdoor = try forecast.temperature_for(day.begins, opens, now)
  if booking.estimate.weather is some(planned) and outdoor >= planned.outdoor { return none }

  fresh = drafts.wish_of(state, pass, clocks, day, booking.zone, zone, now) else panic("it opens")
  booking.later_for(fresh, day)
}

pub fn start_of(state: State, own: Pass, day: Day, zone: Str, now: Moment) -> Start {
  proved require own.reaches(zone)
  claim if succeeds { result.zone == zone }

  plans_for(state, own.for_planning(), day, [(zone, own.zone(state, zone))], now).starts[0]
}
