// Judges one morning's readings: whether the zone was warm in time, and whether its warm-up can be
// learned from. A morning runs from local midnight to the first reading at or after opening.
import server/store
import ./rises
import ./units { Celsius, Degrees }

// Controllers report at least every quarter hour, and this allows for one that runs a little late.
pub const max_gap = 20m

// A zone counts as warm this close to its target, since a thermostat may settle just below it.
const warm_enough: Degrees = 0.5

// A smaller rise is largely the sensor's noise, so it counts only if the zone opened cold.
pub const min_rise: Degrees = 1.0

// A temperature is none if its sensor failed.
pub data Reading {
  at: Moment,
  indoor: Celsius?,
  outdoor: Celsius?,
  is_heating: Bool,
  is_overridden: Bool,
}

pub data Goal { opens: Moment, target: Celsius, follows_day_off: Bool }

pub fn Goal.is_warm(self, indoor: Celsius) -> Bool { indoor + warm_enough >= @target }

// This is false if nobody knows how warm the zone was.
fn Goal.was_missed(self, indoor_at_opening: Celsius?) -> Bool {
  indoor_at_opening is some(indoor) and not @is_warm(indoor)
}

// The only thing that a model is fitted to. Other modules can't make one, so it always comes from
// `judge`.
pub type Warmup {
  pub readonly started: Moment,
  pub readonly ended: Moment,
  pub readonly first_indoor: Celsius,
  pub readonly last_indoor: Celsius,  // the warmest that it got
  pub readonly outdoor: Celsius,      // the average while it lasted
  pub readonly goal: Goal,
  // How far the zone fell in the hour before. It's none if the readings don't say, or an older
  // build judged them.
  pub readonly hourly_fall: Degrees? = none,
}

pub Warmup is store.Row, Equal

pub fn Warmup.rise(self) -> Degrees { @last_indoor - @first_indoor }

pub fn Warmup.is_faint(self) -> Bool { @rise() < min_rise }

pub fn Warmup.minutes(self) -> F64 { (@ended - @started).float_seconds() / 60.0 }

pub fn Warmup.minutes_per_degree(self) -> F64 { @minutes() / to_float(@rise()) }

// A warm-up ends a little below its target, or well below if the zone opened cold, so this carries
// it on at the same pace. It gets no credit for overshooting, or for a lower target, which may only
// let the zone begin that much colder.
pub fn Warmup.time_to_reach(self, target: Celsius) -> Duration {
  claim result >= min(@ended - @started, 48h)

  gained = min(@last_indoor, @goal.target) - @first_indoor
  if gained <= 0 or @ended < @started { panic("a warm-up rises from below its target") }
  (@ended - @started) * (max(target, @goal.target) - @first_indoor).units / gained.units
}

pub fn to_float(degrees: Degrees) -> F64 { F64(degrees.units) / 10.0 }

pub type Verdict = usable(Warmup) | overridden | missing_readings | no_warmup

// `coldest` is its lowest indoor reading before opening. Older builds didn't save that.
pub data Morning {
  goal: Goal,
  indoor_at_opening: Celsius?,
  verdict: Verdict,
  coldest: Celsius? = none,
}

// Whether it had neither an override nor missing readings.
pub fn Morning.is_unspoiled(self) -> Bool { @verdict is :usable(_) | :no_warmup }

pub fn Morning.missed_comfort(self) -> Bool { @goal.was_missed(@indoor_at_opening) }

// `readings` are the day's, in order of time. Those of the `evening` before only show whether the
// zone was still cooling.
pub fn judge(
  midnight: Moment,
  goal: Goal,
  readings: [Reading],
  evening: [Reading] = [],
) -> Morning {
  claim result.goal == goal

  // Nothing is learned if anyone had taken over, or a sensor had failed, by opening time.
  claim if result.is_unspoiled() {
    every reading in readings {
      if reading.at <= goal.opens {
        not reading.is_overridden and reading.indoor is not none and reading.outdoor is not none
      }
    }
  }

  // That goes for the first reading at or after opening too.
  claim if result.is_unspoiled() {
    every i, reading in readings {
      if readings[..i].all(earlier => earlier.at < goal.opens) {
        not reading.is_overridden and reading.indoor is not none and reading.outdoor is not none
      }
    }
  }

  // Nor if the controller was ever silent for over 20 minutes, from midnight until opening time.
  claim if result.is_unspoiled() {
    readings.size > 0
      and readings[0].at - midnight <= 20m
      and readings.any(reading => reading.at >= goal.opens)
      and every i in 1..readings.size {
        if readings[..i].all(reading => reading.at < goal.opens) {
          readings[i].at - readings[i - 1].at <= 20m
        }
      }
  }

  indoor_at_opening = indoor_near(goal.opens, readings)
  Morning {
    goal,
    indoor_at_opening,
    verdict: verdict_on(midnight, goal, readings, evening, goal.was_missed(indoor_at_opening)),
    coldest: readings.filter(it => it.at <= goal.opens).filter_map(it => it.indoor).min(),
  }
}

fn indoor_near(moment: Moment, readings: [Reading]) -> Celsius? {
  distance = readings.filter_map(
    reading => (max(reading.at - moment, moment - reading.at), try reading.indoor)
  )
  (gap, indoor) = try distance.min()
  if gap <= max_gap { indoor } else { none }
}

fn verdict_on(
  midnight: Moment,
  goal: Goal,
  readings: [Reading],
  evening: [Reading],
  missed_comfort: Bool,
) -> Verdict {
  last = readings.find_where(reading => reading.at >= goal.opens)
  until = if last is some(i) { readings[i].at } else { goal.opens }
  if readings.any(reading => reading.at <= until and reading.is_overridden) { return :overridden }
  if readings.any(reading => reading.at <= until and has_failed_sensor(reading)) {
    return :missing_readings
  }

  morning = readings[..(last else return :missing_readings) + 1]
  if has_gap(midnight, morning) { return :missing_readings }
  rise = rises.find(goal, morning, missed_comfort) else return :no_warmup
  :usable(Warmup {
    started: rise.started,
    ended: rise.ended,
    first_indoor: rise.first_indoor,
    last_indoor: rise.warmest,
    outdoor: rise.outdoor,
    goal,
    hourly_fall: rises.fall_before(rise, evening + morning),
  })
}

fn has_failed_sensor(reading: Reading) -> Bool { reading.indoor is none or reading.outdoor is none }

fn has_gap(midnight: Moment, morning: [Reading]) -> Bool {
  if morning[0].at - midnight > max_gap { return true }
  for i in 1..morning.size {
    if morning[i].at - morning[i - 1].at > max_gap { return true }
  }

  false
}
