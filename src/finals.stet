// The starts that are final on one day, and what they draw from each supply. A start counts on the
// supply that it was booked on, and on the one that its zone is on now, or was on when it was
// deleted.
import time { Date }
import ./access { Pass }
import ./calendar { Day }
import ./plans { Booking, Load, Plan }
import ./schedule { max_quarters, Run }
import ./site_days
import ./state { Leftover, State }

// The final start of a zone that has since been put on another supply.
pub data Move { zone: Text, onto: Text, run: Run }

// `plans` is by supply.
pub type Finals {
  pub readonly day: Day,
  pub readonly plans: Map<Text, Plan>,
  pub readonly moves: List<Move>,
}

pub fn Finals.of(state: State, pass: Pass, day: Day) -> Finals {
  proved require pass.reaches_all()
  claim result.day == day
  claim every supply: Text {
    result.plans.get(supply) == pass.plan_at(state, day.date, supply)
  }

  // Every zone that's been moved is counted, on its present supply, and only once.
  claim every id: Text {
    if pass.zone_at(state, id) is some(zone)
        and booking_in(result.plans, id) is some((on, booking))
        and on != zone.supply_id() {
      result.moves.has(Move { zone: id, onto: zone.supply_id(), run: booking.run })
    }
  }

  claim every id: Text {
    if pass.zone_at(state, id) is none and pass.leftover_at(state, day.date, id) is some(left) {
      result.moves.has(Move { zone: id, onto: left.supply, run: left.run })
    }
  }

  claim every move in result.moves {
    if pass.zone_at(state, move.zone) is some(zone) {
      zone.supply_id() == move.onto
        and booking_in(result.plans, move.zone) is some((on, booking))
        and on != move.onto
        and booking.run == move.run
    } else {
      pass.leftover_at(state, day.date, move.zone)
        == some(Leftover { supply: move.onto, run: move.run })
    }
  }

  claim result.moves.all_distinct(move => move.zone)

  plans = pass.saved_plans(state, day.date)
  moves = pass.zones(state).filter_map(((id, zone)) => {
    (booked_on, booking) = try booking_in(plans, id)
    if booked_on == zone.supply_id() { return none }
    Move { zone: id, onto: zone.supply_id(), run: booking.run }
  })

  left_behind = pass.leftovers(state, day.date).map((id, left) => {
    if pass.find_zone(state, id) is not none { panic("a leftover's zone has been deleted") }
    Move { zone: id, onto: left.supply, run: left.run }
  })

  Finals { day, plans, moves: moves + left_behind }
}

// Returns the zone's booking, and the supply that it was made on.
pub fn booking_in(plans: Map<Text, Plan>, zone: Str) -> (Text, Booking)? {
  claim if result is some((supply, booking)) {
    booking.zone == zone and plans.get(supply) is some(plan) and plan.bookings.has(booking)
  } else {
    every _, plan in plans { not plan.has_booking_for(zone) }
  }

  for supply, plan in plans {
    if plan.booking_for(zone) is some(found) { return (supply, found) }
  }

  none
}

pub spec fn Finals.has_start_for(self, zone: Str) -> Bool {
  any _, plan in @plans { plan.has_booking_for(zone) }
}

pub spec fn Finals.bookings_on(self, supply: Str) -> [Booking] {
  if @plans.get(supply) is some(plan) { plan.bookings } else { [] }
}

pub spec fn Finals.day_on(self, supply: Str) -> Day { @plans.get(supply)?.day else @day }

// What's drawn from a supply in a quarter hour. A moved start counts only in those that aren't
// over.
pub spec fn Finals.draw(self, supply: Str, quarter: Int, now: Moment) -> Int {
  booked = @bookings_on(supply).sum(booking => booking.run.draw(quarter))
  if @is_past(supply, quarter, now) { return booked }
  booked + @moves.filter(move => move.onto == supply).sum(move => move.run.draw(quarter))
}

pub spec fn Finals.is_past(self, supply: Str, quarter: Int, now: Moment) -> Bool {
  now - @day_on(supply).begins >= 15m * (quarter + 1)
}

pub spec fn Finals.fit(self, supply: Str, limit: Int, now: Moment) -> Bool {
  every quarter in 0..max_quarters { @draw(supply, quarter, now) <= limit }
}

// The load has the supply's present `limit`, unless the final starts need more.
pub fn Finals.load(self, supply: Str, limit: Size, now: Moment) -> Load {
  claim every quarter in 0..max_quarters { result.draw(quarter) == @draw(supply, quarter, now) }
  claim (result.plan.limit == limit) == @fit(supply, limit, now)
  claim result.plan.day == @day_on(supply) and result.plan.bookings == @bookings_on(supply)

  moved_here = @moves.filter(move => move.onto == supply).map(move => move.run)
  var load = Load(@plans.get(supply) else Plan(@day, limit), moved_here, now)
  _ = load.adopt(limit)
  load
}

// The supplies that a final start counts on.
pub fn Finals.supplies(self) -> Set<Text> {
  claim every supply, plan in @plans { plan.bookings.is_empty() or result.has(supply) }
  claim every move in @moves { result.has(move.onto) }

  var found = Set<Text>()
  for supply, plan in @plans {
    if not plan.bookings.is_empty() { found.add(supply) }
  }

  for move in @moves { found.add(move.onto) }

  found
}

// Whether the supply is over `limit` in a quarter hour that the zone has yet to heat in.
pub fn Finals.is_overloaded_by(self, zone: Str, supply: Str, limit: Size, now: Moment) -> Bool {
  claim result
    == (booking_in(@plans, zone) is some((_, booking)) and any quarter in 0..max_quarters {
      not @is_past(supply, quarter, now)
        and booking.run.draw(quarter) > 0
        and @draw(supply, quarter, now) > limit
    })

  (_, booking) = booking_in(@plans, zone) else return false
  @load(supply, limit, now).is_over_during(booking.run, limit, now)
}

// Whether the starts that `plan` adds fit its limit, beside all the final ones, moved or not.
pub spec fn Finals.leave_room_for(self, supply: Str, plan: Plan, now: Moment) -> Bool {
  count = @bookings_on(supply).size
  count <= plan.bookings.size and every quarter in 0..max_quarters {
    @draw(supply, quarter, now) + plan.draw_after(count, quarter) <= plan.limit
  }
}

// ## Today and tomorrow

// The starts that are final, for the two days that can have any.
pub data FinalDays { today: Finals, tomorrow: Finals }

pub fn FinalDays.of(state: State, pass: Pass, now: Moment) -> FinalDays {
  proved require pass.reaches_all()

  FinalDays {
    today: Finals.of(state, pass, site_days.day_of(state, pass, :today, now)),
    tomorrow: Finals.of(state, pass, site_days.day_of(state, pass, :tomorrow, now)),
  }
}

// Returns the first date on which the zone's final start is too much for the supply.
pub fn FinalDays.overload_by(self, zone: Str, supply: Str, limit: Size, now: Moment) -> Date? {
  claim (result is none)
    == not (@today.is_overloaded_by(zone, supply, limit, now)
      or @tomorrow.is_overloaded_by(zone, supply, limit, now))

  if @today.is_overloaded_by(zone, supply, limit, now) { return @today.day.date }
  if @tomorrow.is_overloaded_by(zone, supply, limit, now) { return @tomorrow.day.date }
  none
}

// Returns the first date of a supply's limit, if it isn't in force yet. It isn't while controllers
// hold final starts that need a higher one.
pub fn FinalDays.applies_from(self, supply: Str, limit: Size, now: Moment) -> Date? {
  claim if not @tomorrow.fit(supply, limit, now) {
    result == some(calendar.shifted(@tomorrow.day.date, 1))
  } else if not @today.fit(supply, limit, now) {
    result == some(calendar.shifted(@today.day.date, 1))
  } else {
    result is none
  }

  if not @tomorrow.load(supply, limit, now).is_within(limit) {
    return calendar.shifted(@tomorrow.day.date, 1)
  }

  if not @today.load(supply, limit, now).is_within(limit) {
    return calendar.shifted(@today.day.date, 1)
  }

  none
}
