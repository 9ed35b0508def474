// One supply's plan for one day, and what it means for each zone.
import json { Json }
import server/store
import ./calendar { Day, Opening }
import ./model { Basis, Estimate }
import ./schedule { max_quarters, Job, Quarter, Run }
import ./units { Watts }

// A zone that's open on the plan's day, and needs a start.
pub data Wish { zone: Text, opening: Opening, estimate: Estimate, heater: Watts, holding: Watts }

// `ideal` is the start that the zone would have had on a supply of its own.
pub data Booking { zone: Text, run: Run, estimate: Estimate, ideal: Int }

pub type Plan {
  pub readonly day: Day,
  pub readonly limit: Size,
  pub readonly bookings: List<Booking>,
}
  // Only this module can make or change a plan, so this holds for all that are saved or sent.
  claim every quarter in 0..max_quarters {
    @bookings.sum(booking => booking.run.draw(quarter)) <= @limit
  }

pub Plan is store.Row, Equal

pub fn Plan.new(day: Day, limit: Size) -> Plan { Plan { day, limit, bookings: [] } }

// The watts drawn in each quarter hour of the day.
pub fn Plan.demand(self) -> List<Int> {
  List.filled_by(quarters_until(@day, @day.ends), quarter => @demand_in(quarter))
}

fn Plan.demand_in(self, quarter: Int) -> Int { @bookings.sum(booking => booking.run.draw(quarter)) }

pub fn Plan.is_within(self, limit: Size) -> Bool {
  claim result == every quarter in 0..max_quarters {
    @bookings.sum(booking => booking.run.draw(quarter)) <= limit
  }

  for quarter in 0..max_quarters {
    if @demand_in(quarter) > limit { return false }
  }

  true
}

// Books as many of the wishes as there's room for under the supply's present `limit`, around the
// bookings that it has. `moved_here` is the heating of zones that were booked on another supply
// before they were put on this one.
pub fn Plan.extend(edit self, limit: Size, wishes: [Wish], moved_here: [Run], now: Moment) {
  claim @limit == limit or identical(self, old self)
  claim @bookings.size >= (old @bookings).size
    and @bookings[..(old @bookings).size] == old @bookings

  if not @is_within(limit) { return }
  @limit = limit
  var room = List<Int>()
  for quarter, demand in @demand() {
    room.push(max(limit - demand - moved_here.sum(run => run.draw(quarter)), 0))
  }

  jobs = wishes.map(wish => wish.job(@day))
  for i, chosen in schedule.arrange(jobs, quarters_until(@day, now), room) {
    start = chosen else continue
    Wish { zone, estimate, .. } = wishes[i]
    @book(Booking { zone, run: jobs[i].run(start), estimate, ideal: jobs[i].ideal })
  }
}

// The scheduler only proposes, and this is what holds it to the limit.
fn Plan.book(edit self, booking: Booking) {
  claim @bookings == old @bookings + [booking] and @limit == old @limit

  for quarter in 0..max_quarters {
    if @demand_in(quarter) + booking.run.draw(quarter) > @limit {
      panic("the scheduler went over a supply's limit")
    }
  }

  @bookings.push(booking)
}

fn Wish.job(self, day: Day) -> Job {
  Job {
    ideal: (@opening.opens - 1m * @estimate.minutes - day.begins).micros().floor_div(15m.micros()),
    length: @estimate.minutes.ceil_div(15),
    closes: quarters_until(day, @opening.closes),
    heater: @heater,
    holding: @holding,
    first_pick: @estimate.basis is not :learned,
  }
}

// Returns the first quarter hour of the day that begins at or after `moment`.
fn quarters_until(day: Day, moment: Moment) -> Quarter {
  require moment <= day.ends

  max(moment - day.begins, 0s).micros().ceil_div(15m.micros())
}

pub fn time_of(day: Day, quarter: Int) -> Moment { day.begins + 15m * quarter }

// What a zone's controller is told, and what's expected to come of it.
pub data Heating is Json {
  start_at: Moment,
  full_power_until: Moment,
  hold_until: Moment,
  heater_watts: Int,
  holding_watts: Int,
  basis: Basis,
  warm_at: Moment,
  late_minutes: Int,
  brought_forward_minutes: Int,
}

// `opening` is by the zone's present hours, which may have changed since it was booked.
pub fn Booking.heating(self, day: Day, opening: Opening?) -> Heating {
  claim result.warm_at == result.start_at + 1m * @estimate.minutes
  claim if opening is some(open) {
    (result.late_minutes > 0) == (result.warm_at > open.opens)
      and open.opens + 1m * result.late_minutes >= result.warm_at
  }

  start_at = time_of(day, @run.start)
  warm_at = start_at + 1m * @estimate.minutes
  lateness = if opening is some(open) { max(warm_at - open.opens, 0s) } else { 0s }
  Heating {
    start_at,
    full_power_until: time_of(day, @run.holds),
    hold_until: time_of(day, @run.ends),
    heater_watts: @run.heater,
    holding_watts: @run.holding,
    basis: @estimate.basis,
    warm_at,
    late_minutes: lateness.micros().ceil_div(1m.micros()),
    brought_forward_minutes: 15 * max(@ideal - @run.start, 0),
  }
}
