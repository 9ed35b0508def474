// Adds to a day's final starts the best ones for the zones that have none yet.
import zone as time_zones
import ./access { Pass }
import ./calendar { Day }
import ./finals { booking_in, Finals }
import ./history
import ./model { Estimate, Outlook }
import ./mornings { Goal }
import ./plans { Booking, Load, Wish }
import ./schedule { max_quarters }
import ./state { no_supply, State, Zone }
import ./units

const unlimited = units.max_watts * 1_000_000  // more than any site can draw

// Returns none if the supply has been deleted.
pub fn limit_of(state: State, pass: Pass, supply: Str) -> Size? {
  proved require pass.reaches_all()
  claim if supply != no_supply {
    if pass.supply_at(state, supply) is some(stored) {
      result is some(limit) and limit == stored.limit
    } else {
      result is none
    }
  }

  if supply == no_supply { unlimited } else { (try pass.find_supply(state, supply)).limit }
}

pub fn known(limit: Size?) -> Size {
  limit else panic("a supply can't be deleted while it has zones")
}

// A zone with too little history is given its default warm-up.
pub spec fn is_cautious(state: State, pass: Pass, id: Str, estimate: Estimate) -> Bool {
  history.is_enough(state, pass, id)
    or (pass.zone_at(state, id) is some(zone)
      and estimate.minutes == zone.default_minutes
      and estimate.basis is :too_little_history)
}

// Returns none if the zone is closed that day.
pub fn wish_of(
  state: State,
  pass: Pass,
  clocks: time_zones.Zone,
  day: Day,
  id: Str,
  zone: Zone,
  now: Moment,
) -> Wish? {
  proved require pass.reaches_all()
  claim result?.opening == pass.hours(state, id).opening(clocks, day)
  claim if result is some(wish) {
    wish.zone == id and wish.heater == zone.heater and wish.holding == zone.holding
  }

  claim if result is some(wish) and pass.zone_at(state, id) == some(zone) {
    is_cautious(state, pass, id, wish.estimate)
  }

  claim before model.estimate(taught, _, _, _, _) {
    pass.are_usable(state, id, taught.warmups)
      and if taught.last_morning is some(morning) { pass.is_trusted(state, id, morning) }
  }

  hours = pass.hours(state, id)
  opening = try hours.opening(clocks, day)
  goal = Goal {
    opens: opening.opens,
    target: zone.target,
    follows_day_off: opening.follows_day_off,
  }

  past = history.for_model(state, pass, id, goal)
  readings = pass.readings_since(state, id, clocks.to_local(now - 24h).date)
  outlook = Outlook.of(readings, clocks, now, hours.opens_before(clocks, day, now))
  forecast = pass.forecast(state)?.temperature_for(day.begins, opening.opens, now)
  estimate = model.estimate(past, outlook, goal, zone.default_minutes, forecast)
  Wish { zone: id, opening, estimate, heater: zone.heater, holding: zone.holding }
}

// Whether this is the wish of a zone on the supply that has no final start.
spec fn is_waiting(
  state: State,
  pass: Pass,
  clocks: time_zones.Zone,
  finals: Finals,
  supply: Str,
  wish: Wish,
  now: Moment,
) -> Bool {
  require pass.reaches_all()

  not finals.has_start_for(wish.zone)
    and is_cautious(state, pass, wish.zone, wish.estimate)
    and pass.zone_at(state, wish.zone) is some(zone)
    and zone.supply_id() == supply
    and wish_of(state, pass, clocks, finals.day, wish.zone, zone, now) == some(wish)
}

fn wishes_on(
  state: State,
  pass: Pass,
  clocks: time_zones.Zone,
  finals: Finals,
  supply: Str,
  zones: [(Text, Zone)],
  now: Moment,
) -> List<Wish> {
  proved require pass.reaches_all() and pass.are_stored(state, zones)
  claim every wish in result { is_waiting(state, pass, clocks, finals, supply, wish, now) }
  claim every (id, zone) in zones {
    if zone.supply_id() == supply
        and not finals.has_start_for(id)
        and wish_of(state, pass, clocks, finals.day, id, zone, now) is some(wish) {
      result.has(wish)
    }
  }

  var wishes = List<Wish>()
  for done, (id, zone) in zones {
    invariant every (seen, settings) in zones[..done] {
      if settings.supply_id() == supply
          and not finals.has_start_for(seen)
          and wish_of(state, pass, clocks, finals.day, seen, settings, now) is some(wish) {
        wishes.has(wish)
      }
    }

    if zone.supply_id() != supply or booking_in(finals.plans, id) is not none { continue }
    wishes.push(wish_of(state, pass, clocks, finals.day, id, zone, now) else continue)
  }

  wishes
}

// What holds of a supply's load, whether or not any starts have been added to its final ones.
pub spec fn is_sound(
  state: State,
  pass: Pass,
  finals: Finals,
  supply: Str,
  load: Load,
  now: Moment,
) -> Bool {
  // It has all that the final starts draw.
  every quarter in 0..max_quarters { load.draw(quarter) >= finals.draw(supply, quarter, now) }
    // It has the supply's own limit, unless those need more.
    and (supply == no_supply
      or if pass.supply_at(state, supply) is some(stored) {
        (load.plan.limit == stored.limit) == finals.fit(supply, stored.limit, now)
      })
    and every booking in load.plan.bookings {
      finals.has_start_for(booking.zone) or is_cautious(state, pass, booking.zone, booking.estimate)
    }
}

// Returns the supply's load for the day: the starts that are final, and the best for its other
// zones. Zones on no supply have nothing to do with each other, so just the `wanted` are planned.
pub fn draft(
  state: State,
  pass: Pass,
  clocks: time_zones.Zone,
  finals: Finals,
  supply: Str,
  wanted: [(Text, Zone)],
  now: Moment,
) -> Load {
  proved require pass.reaches_all() and pass.are_stored(state, wanted)
  claim is_sound(state, pass, finals, supply, result, now)
  claim result.plan.day == finals.day_on(supply)
  claim finals.bookings_on(supply).is_prefix_of(result.plan.bookings)
  claim result.plan.bookings.size == finals.bookings_on(supply).size
    or limit_of(state, pass, supply) == some(result.plan.limit)

  claim finals.leave_room_for(supply, result.plan, now)

  // Each new start is for a zone on this supply that had none, and is the latest that's in time.
  claim every booking in result.plan.bookings[finals.bookings_on(supply).size..] {
    not finals.has_start_for(booking.zone)
      and pass.zone_at(state, booking.zone) is some(zone)
      and zone.supply_id() == supply
      and wish_of(state, pass, clocks, finals.day, booking.zone, zone, now) is some(wish)
      and booking.grants(wish, result.plan.day, now)
      and result.is_latest(wish, booking.run, now)
  }

  // An open zone is left out only if there's no room for it to be in time.
  claim every (id, zone) in wanted {
    if zone.supply_id() == supply
        and not finals.has_start_for(id)
        and limit_of(state, pass, supply) == some(result.plan.limit)
        and wish_of(state, pass, clocks, finals.day, id, zone, now) is some(wish) {
      result.plan.has_booking_for(id) or result.is_latest(wish, none, now)
    }
  }

  zones = if supply == no_supply { copy wanted } else { pass.zones(state) }
  prove every entry in wanted { zones.has(entry) }
  wishes = wishes_on(state, pass, clocks, finals, supply, zones, now)
  limit = known(limit_of(state, pass, supply))
  var load = finals.load(supply, limit, now)
  load.extend(limit, wishes, now)
  prove every wish in wishes {
    load.plan.limit != limit
      or load.plan.has_booking_for(wish.zone)
      or load.is_latest(wish, none, now)
  }

  load
}

// There's also a load for each supply that a final start counts on.
pub spec fn are_sound(
  state: State,
  pass: Pass,
  finals: Finals,
  loads: Map<Text, Load>,
  now: Moment,
) -> Bool {
  every supply, load in loads { is_sound(state, pass, finals, supply, load, now) }
    and every supply, plan in finals.plans { plan.bookings.is_empty() or loads.has(supply) }
    and every move in finals.moves { loads.has(move.onto) }
}

// Returns, by supply, the loads that have final starts or an open zone among the `wanted`.
pub fn loads_for(
  state: State,
  pass: Pass,
  clocks: time_zones.Zone,
  finals: Finals,
  wanted: [(Text, Zone)],
  now: Moment,
) -> Map<Text, Load> {
  proved require pass.reaches_all() and pass.are_stored(state, wanted)
  claim are_sound(state, pass, finals, result, now)

  var loads = Map<Text, Load>(), drafted = Set<Text>()
  supplies = finals.supplies()
  for supply in supplies {
    // A deleted supply keeps the limit that its plan has. With no plan, it's shown with what the
    // starts that were moved to it need.
    limit = limit_of(state, pass, supply) else finals.plans.get(supply)?.limit else 0
    loads[supply] = finals.load(supply, limit, now)
  }

  for (id, zone) in wanted {
    invariant every supply, load in loads { is_sound(state, pass, finals, supply, load, now) }

    supply = zone.supply_id()
    if not drafted.has(supply) and pass.hours(state, id).opening(clocks, finals.day) is not none {
      drafted.add(supply)
      loads[supply] = draft(state, pass, clocks, finals, supply, wanted, now)
    }
  }

  loads
}
