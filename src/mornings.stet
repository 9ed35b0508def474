// What's saved of a zone's mornings. A morning runs from local midnight to the first reading at or
// after opening.
part verdicts

import server/store
import ./rises
import ./units { Celsius, Degrees }

// A zone counts as warm this close to its target, since a thermostat may settle just below it.
const warm_enough: Degrees = 0.5

// A smaller rise is largely the sensor's noise, so it counts only if the zone opened cold.
pub const min_rise: Degrees = 1.0

// A temperature is none if its sensor failed.
pub data Reading {
  at: Moment,
  indoor: Celsius?,
  outdoor: Celsius?,
  is_heating: Bool,
  is_overridden: Bool,
}

pub data Goal { opens: Moment, target: Celsius, follows_day_off: Bool }

pub fn Goal.is_warm(self, indoor: Celsius) -> Bool { indoor + warm_enough >= @target }

// This is false if nobody knows how warm the zone was.
fn Goal.was_missed(self, indoor_at_opening: Celsius?) -> Bool {
  indoor_at_opening is some(indoor) and not @is_warm(indoor)
}

// The only thing that a model is fitted to. Other modules can't make one, so it always comes from
// `judge`.
pub type Warmup {
  pub readonly started: Moment,
  pub readonly ended: Moment,
  pub readonly first_indoor: Celsius,
  pub readonly last_indoor: Celsius,  // the warmest that it got
  pub readonly outdoor: Celsius,      // the average while it lasted
  pub readonly goal: Goal,
  // How far the zone fell in the hour before. It's none if the readings don't say, or an older
  // build judged them.
  pub readonly hourly_fall: Degrees? = none,
}

pub Warmup is store.Row, Equal

pub fn Warmup.rise(self) -> Degrees { @last_indoor - @first_indoor }

pub fn Warmup.is_faint(self) -> Bool { @rise() < min_rise }

pub fn Warmup.minutes(self) -> F64 { (@ended - @started).float_seconds() / 60.0 }

pub fn Warmup.minutes_per_degree(self) -> F64 { @minutes() / to_float(@rise()) }

// A warm-up ends a little below its target, or well below if the zone opened cold, so this carries
// it on at the same pace. It gets no credit for overshooting, or for a lower target, which may only
// let the zone begin that much colder.
pub fn Warmup.time_to_reach(self, target: Celsius) -> Duration {
  claim result >= min(@ended - @started, 48h)

  gained = min(@last_indoor, @goal.target) - @first_indoor
  if gained <= 0 or @ended < @started { panic("a warm-up rises from below its target") }
  (@ended - @started) * (max(target, @goal.target) - @first_indoor).units / gained.units
}

pub fn to_float(degrees: Degrees) -> F64 { F64(degrees.units) / 10.0 }

pub type Verdict = usable(Warmup) | overridden | missing_readings | no_warmup

// `coldest` is its lowest indoor reading before opening. Older builds didn't save that.
pub data Morning {
  goal: Goal,
  indoor_at_opening: Celsius?,
  verdict: Verdict,
  coldest: Celsius? = none,
}

pub fn Morning.warmup(self) -> Warmup? {
  if @verdict is :usable(warmup) { warmup } else { none }
}

// Whether it had neither an override nor missing readings.
pub fn Morning.is_unspoiled(self) -> Bool { @verdict is :usable(_) | :no_warmup }

pub fn Morning.missed_comfort(self) -> Bool { @goal.was_missed(@indoor_at_opening) }
