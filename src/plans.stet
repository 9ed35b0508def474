// One supply's plan for one day, and what it means for each zone.
import json { Json }
import server/store
import ./calendar { Day, Opening }
import ./model { Basis, Estimate, Source }
import ./schedule { max_quarters, Job, Quarter, Run }
import ./units { Celsius, Watts }

// A zone that's open on the plan's day, and needs a start.
pub data Wish { zone: Text, opening: Opening, estimate: Estimate, heater: Watts, holding: Watts }

// `ideal` is the start that the zone would have had on a supply of its own.
pub data Booking { zone: Text, run: Run, estimate: Estimate, ideal: Int }

pub type Plan {
  pub readonly day: Day,
  pub readonly limit: Size,
  pub readonly bookings: List<Booking>,
}
  // Only this module can make or change a plan, so this holds for all that are saved or sent.
  claim every quarter in 0..max_quarters {
    @bookings.sum(booking => booking.run.draw(quarter)) <= @limit
  }

pub Plan is store.Row, Equal

pub fn Plan.new(day: Day, limit: Size) -> Plan { Plan { day, limit, bookings: [] } }

pub spec fn Plan.has_booking_for(self, zone: Str) -> Bool {
  any booking in @bookings { booking.zone == zone }
}

// What the bookings after the first `count` draw.
pub spec fn Plan.draw_after(self, count: Int, quarter: Int) -> Int {
  require 0 <= count <= @bookings.size
  claim result >= 0

  @bookings[count..].sum(booking => booking.run.draw(quarter))
}

pub fn Plan.booking_for(self, zone: Str) -> Booking? {
  @bookings.first_where(booking => booking.zone == zone)
}

fn Plan.demand_in(self, quarter: Int) -> Int { @bookings.sum(booking => booking.run.draw(quarter)) }

// All that's counted on a supply for one day: its plan, and what's left of the final starts of
// zones that were booked elsewhere before they were put on it. Those stay in their own plans.
pub type Load { pub readonly plan: Plan, moved_here: List<Run> }
  claim every quarter in 0..max_quarters { total_draw(@plan, @moved_here, quarter) <= @plan.limit }

spec fn total_draw(plan: Plan, moved_here: [Run], quarter: Int) -> Int {
  plan.bookings.sum(booking => booking.run.draw(quarter)) + moved_here.sum(run => run.draw(quarter))
}

pub spec fn Load.draw(self, quarter: Int) -> Int { total_draw(@plan, @moved_here, quarter) }

spec fn Load.fits(self, limit: Int) -> Bool {
  every quarter in 0..max_quarters { @draw(quarter) <= limit }
}

// Final starts stand even if they need more than the plan's limit, as those of a move that was
// never checked may. The limit is then what they need, as if it had been lowered since.
pub fn Load.new(take plan: Plan, moved_here: [Run], now: Moment) -> Load {
  claim result.plan.bookings == plan.bookings and result.plan.day == plan.day
  claim every quarter in 0..max_quarters {
    result.draw(quarter)
      == plan.bookings.sum(booking => booking.run.draw(quarter))
        + if now - plan.day.begins < 15m * (quarter + 1) {
          moved_here.sum(run => run.draw(quarter))
        } else {
          0
        }
  }

  claim result.plan.limit == plan.limit
    or any quarter in 0..max_quarters { total_draw(plan, result.moved_here, quarter) > plan.limit }

  left = moved_here.map(run => left_of(run, plan.day, now))
  var limit = plan.limit
  for quarter in 0..max_quarters {
    invariant limit == plan.limit
      or any earlier in 0..quarter { total_draw(plan, left, earlier) > plan.limit }

    limit = max(limit, plan.demand_in(quarter) + left.sum(run => run.draw(quarter)))
  }

  Load { plan: Plan { ..plan, limit }, moved_here: left }
}

// The part of a run that's in quarter hours that aren't over.
fn left_of(run: Run, day: Day, now: Moment) -> Run {
  claim every quarter in 0..max_quarters {
    result.draw(quarter)
      == if now - day.begins < 15m * (quarter + 1) { run.draw(quarter) } else { 0 }
  }

  Run { ..run, start: max(run.start, (now - day.begins).micros().floor_div(15m.micros())) }
}

// The watts drawn in each quarter hour of the day.
pub fn Load.demand(self) -> List<Int> {
  claim result.all(watts => watts <= @plan.limit)
  claim 15m * result.size >= @plan.day.ends - @plan.day.begins and result.size <= max_quarters
  claim every quarter, watts in result { watts == @draw(quarter) }

  List.filled_by(quarters_until(@plan.day, @plan.day.ends), quarter => @demand_in(quarter))
}

fn Load.demand_in(self, quarter: Int) -> Int {
  @plan.demand_in(quarter) + @moved_here.sum(run => run.draw(quarter))
}

pub fn Load.is_within(self, limit: Size) -> Bool {
  claim result
    == every quarter in 0..max_quarters { total_draw(@plan, @moved_here, quarter) <= limit }

  for quarter in 0..max_quarters {
    if @demand_in(quarter) > limit { return false }
  }

  true
}

// Whether the load is over `limit` in a quarter hour that `run` has yet to heat in.
pub fn Load.is_over_during(self, run: Run, limit: Size, now: Moment) -> Bool {
  claim result == any quarter in 0..max_quarters {
    now - @plan.day.begins < 15m * (quarter + 1)
      and run.draw(quarter) > 0
      and total_draw(@plan, @moved_here, quarter) > limit
  }

  left = left_of(run, @plan.day, now)
  for quarter in 0..max_quarters {
    if left.draw(quarter) > 0 and @demand_in(quarter) > limit { return true }
  }

  false
}

// Takes on the supply's present `limit`, and returns false if the final starts need more.
pub fn Load.adopt(edit self, limit: Size) -> Bool {
  claim if result { @plan.limit == limit } else { identical(self, old self) }
  claim @plan.bookings == old @plan.bookings
  claim result == (old self).fits(limit)
    and @plan.day == old @plan.day
    and @moved_here == old @moved_here

  if not @is_within(limit) { return false }
  @plan.limit = limit
  true
}

// What the zone would draw in `quarter`, if it began in `start`.
spec fn Wish.draw(self, day: Day, start: Quarter, quarter: Int) -> Int {
  if quarter < start or 15m * quarter >= @opening.closes - day.begins { return 0 }
  if 15 * (quarter - start) < @estimate.minutes { @heater } else { @holding }
}

spec fn Wish.is_in_time(self, day: Day, start: Quarter) -> Bool {
  15m * start + 1m * @estimate.minutes <= @opening.opens - day.begins
    and @opening.opens < @opening.closes
}

// Whether the booking heats the zone for its whole warm-up and holds it until closing.
pub spec fn Booking.grants(self, wish: Wish, day: Day, now: Moment) -> Bool {
  @zone == wish.zone
    and @estimate == wish.estimate
    and 15m * @run.start >= now - day.begins
    and every quarter in 0..max_quarters {
      @run.draw(quarter) == wish.draw(day, @run.start, quarter)
    }
}

// Whether the zone could begin in `start` in place of its `own` run, and leave the rest as they
// are.
spec fn Load.has_room(self, wish: Wish, own: Run?, start: Quarter, now: Moment) -> Bool {
  15m * start >= now - @plan.day.begins and every quarter in 0..max_quarters {
    @draw(quarter)
        - (if own is some(run) { run.draw(quarter) } else { 0 })
        + wish.draw(@plan.day, start, quarter)
      <= @plan.limit
  }
}

// If there's room for a start that's in time, then the zone has one, and there's none for a later.
pub spec fn Load.is_latest(self, wish: Wish, own: Run?, now: Moment) -> Bool {
  every start in 0..max_quarters {
    if wish.is_in_time(@plan.day, start) and @has_room(wish, own, start, now) {
      own is some(run) and run.start >= start and wish.is_in_time(@plan.day, run.start)
    }
  }
}

// Books as many of the wishes as there's room for under the supply's present `limit`, around the
// starts that are counted already.
pub fn Load.extend(edit self, limit: Size, wishes: [Wish], now: Moment) {
  claim if (old self).fits(limit) { @plan.limit == limit } else { identical(self, old self) }
  claim @plan.day == old @plan.day
  claim @plan.bookings.size >= (old @plan.bookings).size
    and @plan.bookings[..(old @plan.bookings).size] == old @plan.bookings

  claim every quarter in 0..max_quarters {
    @draw(quarter)
      == (old self).draw(quarter) + @plan.draw_after((old @plan.bookings).size, quarter)
  }

  // Each new start is the latest that's in time for its zone's estimate, among those that have
  // room.
  claim every booking in @plan.bookings[(old @plan.bookings).size..] {
    any wish in wishes {
      booking.grants(wish, @plan.day, now) and @is_latest(wish, booking.run, now)
    }
  }

  // A zone is left out only if there's no room for it to be in time.
  claim every wish in wishes {
    @plan.limit != limit or @is_latest(wish, none, now) or @plan.has_booking_for(wish.zone)
  }

  if not @adopt(limit) { return }
  room = @demand().map(demand => limit - demand)
  jobs = wishes.map(wish => wish.job(@plan.day))
  earliest = quarters_until(@plan.day, now)
  starts = schedule.arrange(jobs, earliest, room)
  spec before = self
  spec count = @plan.bookings.size
  for i, chosen in starts {
    invariant every quarter in 0..max_quarters {
      @draw(quarter) == before.draw(quarter) + schedule.demand(jobs, starts, i, quarter)
    }

    invariant every booking in @plan.bookings[count..] {
      any j in 0..i {
        starts[j] is some(start)
          and booking.run == jobs[j].run(start)
          and booking.zone == wishes[j].zone
          and booking.estimate == wishes[j].estimate
      }
    }

    invariant every j in 0..i {
      starts[j] is none or any booking in @plan.bookings { booking.zone == wishes[j].zone }
    }

    start = chosen else continue
    Wish { zone, estimate, .. } = wishes[i]
    prove every quarter in 0..max_quarters {
      schedule.demand(jobs, starts, i, quarter) + jobs[i].run(start).draw(quarter)
        <= schedule.demand(jobs, starts, jobs.size, quarter)
    }

    @book(Booking { zone, run: jobs[i].run(start), estimate, ideal: jobs[i].ideal })
  }

  spec left = schedule.room_left(jobs, starts, room)
  prove every quarter, free in left { free == limit - @draw(quarter) }
  prove every i, wish in wishes {
    if starts[i] is some(start) {
      @is_latest(wish, jobs[i].run(start), now)
    } else {
      @is_latest(wish, none, now)
    }
  } by {
    best_is_latest(self, wish, jobs[i], starts[i], earliest, left, now)
  }
}

// Turns the scheduler's quarter hours back into times.
proof fn best_is_latest(
  load: Load,
  wish: Wish,
  job: Job,
  start: Quarter?,
  earliest: Quarter,
  left: [Int],
  now: Moment,
) {
  require stands_for(job, wish, load.plan.day) and is_first_from(load.plan.day, now, earliest)
  require job.closes <= left.size <= max_quarters and job.cannot_do_better(start, earliest, left)
  require every quarter, free in left { free == load.plan.limit - load.draw(quarter) }
  claim if start is some(at) {
    load.is_latest(wish, job.run(at), now)
  } else {
    load.is_latest(wish, none, now)
  }
}

// The scheduler is proved to keep to the limit, and this checks it too.
fn Load.book(edit self, booking: Booking) {
  proved require every quarter in 0..max_quarters {
    @draw(quarter) + booking.run.draw(quarter) <= @plan.limit
  }

  claim @plan.bookings == old @plan.bookings + [booking] and @plan.limit == old @plan.limit
  claim @plan.day == old @plan.day and @moved_here == old @moved_here

  for quarter in 0..max_quarters {
    if @demand_in(quarter) + booking.run.draw(quarter) > @plan.limit {
      panic("the scheduler went over a supply's limit")
    }
  }

  @plan.bookings.push(booking)
}

spec fn stands_for(job: Job, wish: Wish, day: Day) -> Bool {
  job.ideal == (wish.opening.opens - day.begins - 1m * wish.estimate.minutes).micros()
      .floor_div(15m.micros())
    and 15 * (job.length - 1) < wish.estimate.minutes <= 15 * job.length
    and is_first_from(day, wish.opening.closes, job.closes)
    and job.heater == wish.heater
    and job.holding == wish.holding
}

spec fn is_first_from(day: Day, moment: Moment, quarter: Quarter) -> Bool {
  15m * quarter >= moment - day.begins
    and (quarter == 0 or 15m * (quarter - 1) < moment - day.begins)
}

fn Wish.job(self, day: Day) -> Job {
  claim stands_for(result, self, day)

  Job {
    ideal: (@opening.opens - day.begins - 1m * @estimate.minutes).micros().floor_div(15m.micros()),
    length: @estimate.minutes.ceil_div(15),
    closes: quarters_until(day, @opening.closes),
    heater: @heater,
    holding: @holding,
    first_pick: @estimate.basis is not :learned,
  }
}

// Returns the first quarter hour of the day that begins at or after `moment`.
fn quarters_until(day: Day, moment: Moment) -> Quarter {
  require moment <= day.ends
  claim is_first_from(day, moment, result)

  max(moment - day.begins, 0s).micros().ceil_div(15m.micros())
}

pub fn time_of(day: Day, quarter: Int) -> Moment { day.begins + 15m * quarter }

// What a zone's controller is told, and what's expected to come of it.
pub data Heating is Json {
  start_at: Moment,
  full_power_until: Moment,
  hold_until: Moment,
  heater_watts: Int,
  holding_watts: Int,
  basis: Basis,
  outdoor_c: Celsius?,
  weather: Source?,
  warm_at: Moment,
  late_minutes: Int,
  brought_forward_minutes: Int,
}

// `opening` is by the zone's present hours, which may have changed since it was booked.
pub fn Booking.heating(self, day: Day, opening: Opening?) -> Heating {
  claim result.warm_at == result.start_at + 1m * @estimate.minutes
  claim if opening is some(open) {
    (result.late_minutes > 0) == (result.warm_at > open.opens)
      and open.opens + 1m * result.late_minutes >= result.warm_at
  }

  start_at = time_of(day, @run.start)
  warm_at = start_at + 1m * @estimate.minutes
  lateness = if opening is some(open) { max(warm_at - open.opens, 0s) } else { 0s }
  Heating {
    start_at,
    full_power_until: time_of(day, @run.holds),
    hold_until: time_of(day, @run.ends),
    heater_watts: @run.heater,
    holding_watts: @run.holding,
    basis: @estimate.basis,
    outdoor_c: @estimate.weather?.outdoor,
    weather: @estimate.weather?.source,
    warm_at,
    late_minutes: lateness.micros().ceil_div(1m.micros()),
    brought_forward_minutes: 15 * max(@ideal - @run.start, 0),
  }
}

// Returns how many minutes after opening the `fresh` warm-up would end, from this booking's start.
// It's none if that's in time, or no later than the booking's own.
pub fn Booking.later_for(self, fresh: Wish, day: Day) -> Int? {
  spec overrun = 15m * @run.start + 1m * fresh.estimate.minutes - (fresh.opening.opens - day.begins)
  claim (result is not none) == (overrun > 0s and fresh.estimate.minutes > @estimate.minutes)
  claim if result is some(minutes) { 1m * (minutes - 1) < overrun <= 1m * minutes }

  time_left = fresh.opening.opens - day.begins - 15m * @run.start
  lateness = 1m * fresh.estimate.minutes - time_left
  if lateness <= 0s or fresh.estimate.minutes <= @estimate.minutes { return none }
  lateness.micros().ceil_div(1m.micros())
}

// New hours may begin after a final start's heating has ended, and the zone has cooled again.
pub fn Heating.is_warm_at(self, moment: Moment) -> Bool { @warm_at <= moment <= @hold_until }

// Or they may go on after it has ended. Returns none if the zone is heated until it closes.
pub fn Heating.unheated_from(self, opening: Opening) -> Moment? {
  if @hold_until < opening.closes { max(@hold_until, opening.opens) } else { none }
}
