// The warming model. It fits two straight lines against the outdoor temperature: how cold the zone
// is when its heating starts, and how many minutes each degree then takes. Mornings that follow a
// day off have lines of their own, since the zone's walls have cooled too.
import json { Json }
import zone
import ./mornings { to_float, Goal, Morning, Reading, Warmup }
import ./units { Celsius }

const min_warmups = 5

// Older ones are left out, so that the model follows the building as it changes.
pub const max_warmups = 20

const safety_margin = 1.1

// No plan can fit in more than a day, so beyond two it's enough to know that the zone will be late.
const max_minutes = 2880

pub type Minutes = Int where 1 <= it <= max_minutes

// What a zone learns from. `warmups` are oldest first. `last_morning` is its latest unspoiled one
// of the kind that's being planned, and is needed only if its target `was_lowered`.
pub data History { warmups: List<Warmup>, last_morning: Morning? = none }

// The latest indoor temperature, and the outdoor one that the readings suggest for the morning.
// Each is none if the last 24 hours don't say. If the zone `opens_before` that morning, it will
// have been heated again by then.
pub data Outlook { indoor: Celsius? = none, outdoor: Celsius? = none, opens_before: Bool = false }

// Expects the morning to be as cold as the last 24 hours were at their coldest. That takes a
// night's reading, since an afternoon's would be too mild. `readings` are in order.
pub fn Outlook.of(
  readings: [Reading],
  clocks: zone.Zone,
  now: Moment,
  opens_before: Bool,
) -> Outlook {
  recent = readings.filter(reading => reading.at >= now - 24h)
  has_night =
    recent.any(reading => reading.outdoor is not none and clocks.to_local(reading.at).time.hour < 9)
  Outlook {
    indoor: recent.filter_map(reading => reading.indoor).last(),
    outdoor: if has_night { recent.filter_map(reading => reading.outdoor).min() } else { none },
    opens_before,
  }
}

pub type Basis = learned | too_little_history | no_recent_readings
pub Basis is Json

pub type Source = readings | forecast
pub Source is Json

// The outdoor temperature that a warm-up is planned for.
pub data Weather { outdoor: Celsius, source: Source }

// `weather` is none if the warm-up doesn't depend on it, or was saved before there were forecasts.
pub data Estimate { minutes: Minutes, basis: Basis, weather: Weather? = none }

// Returns how long the zone needs to reach its goal. `forecast` is the morning's forecast
// temperature, if it's covered.
pub fn estimate(
  history: History,
  outlook: Outlook,
  goal: Goal,
  default_minutes: Minutes,
  forecast: Celsius? = none,
) -> Estimate {
  claim if history.warmups.size < 5 { result.basis is :too_little_history }
  claim if outlook.indoor is none or outlook.outdoor is none { result.basis is not :learned }
  claim if result.basis is :too_little_history {
    result.minutes == default_minutes and result.weather is none
  }

  // A learned warm-up is never planned for milder weather than is forecast.
  claim if result.basis is :learned {
    result.weather is some(planned)
      and if forecast is some(outdoor) {
        planned.source is :forecast and planned.outdoor <= outdoor
      } else {
        planned.source is :readings and some(planned.outdoor) == outlook.outdoor
      }
  }

  claim if result.basis is :no_recent_readings {
    result.weather == forecast.map(outdoor => Weather { outdoor, source: :forecast })
  }

  // Losing a sensor never leaves less than the default, or than a recent morning of this kind took.
  claim if result.basis is :no_recent_readings {
    result.minutes >= default_minutes and every warmup in history.warmups.last_items(20) {
      if warmup.goal.follows_day_off == goal.follows_day_off {
        1m * result.minutes >= min(warmup.ended - warmup.started, 48h)
      }
    }
  }

  // A morning after a day off can't be guessed from the others, since the zone has cooled for
  // longer.
  recent = history.warmups.last_items(max_warmups)
  alike = of_kind(recent, goal.follows_day_off)
  if recent.size < min_warmups or alike.is_empty() {
    return Estimate { minutes: default_minutes, basis: :too_little_history }
  }

  if outlook.indoor is not none and outlook.outdoor is some(from_readings) {
    weather = expected_weather(from_readings, forecast)
    minutes = learned_minutes(history, outlook, goal, weather.outdoor)
    return Estimate { minutes, basis: :learned, weather }
  }

  blind = max(default_minutes, longest_needed(alike, goal.target))
  outdoor = forecast else return Estimate { minutes: blind, basis: :no_recent_readings }
  Estimate {
    minutes: max(blind, learned_minutes(history, outlook, goal, outdoor)),
    basis: :no_recent_readings,
    weather: Weather { outdoor, source: :forecast },
  }
}

fn learned_minutes(history: History, outlook: Outlook, goal: Goal, outdoor: Celsius) -> Minutes {
  recent = believed(history.warmups.last_items(max_warmups))
  alike = of_kind(recent, goal.follows_day_off)
  usual = if was_lowered(alike, goal.target) {
    indoor_after_lowering(alike, history.last_morning, goal.target, outdoor)
  } else {
    fitted_indoor(alike, outdoor, indoor_if_on_time)
  }

  rise = to_float(goal.target) - starting_indoor(usual, outlook)
  rounded_up(rise * cautious_pace(recent, goal.follows_day_off, outdoor))
}

// A zone whose heater was dead for a morning may still have drifted up a little, at a pace that
// would swamp the rest. So a faint warm-up waits for a second, unless it's the only one of its
// kind.
fn believed(warmups: [Warmup]) -> List<Warmup> {
  if warmups.filter(warmup => warmup.is_faint()) is [lone]
      and of_kind(warmups, lone.goal.follows_day_off).size > 1 {
    warmups.filter(warmup => not warmup.is_faint())
  } else {
    copy warmups
  }
}

// A frost is believed at once, and a mild spell only halfway.
fn expected_weather(from_readings: Celsius, forecast: Celsius?) -> Weather {
  outdoor = forecast else return Weather { outdoor: from_readings, source: :readings }
  Weather { outdoor: min(outdoor, (from_readings + outdoor).div(2, :floor)), source: :forecast }
}

fn rounded_up(minutes: F64) -> Minutes { minutes.ceil().to_int_clamped(1, max_minutes) }

fn longest_needed(alike: [Warmup], target: Celsius) -> Minutes {
  claim every warmup in alike { 1m * result >= min(warmup.ended - warmup.started, 48h) }

  longest = alike.map(warmup => warmup.time_to_reach(target)).max() else panic("there are warm-ups")
  with_margin(longest)
}

fn with_margin(needed: Duration) -> Minutes {
  claim 1m * result >= min(needed, 48h)

  rounded_up(needed.float_seconds() / 60.0 * safety_margin)
}

fn of_kind(warmups: [Warmup], follows_day_off: Bool) -> List<Warmup> {
  warmups.filter(warmup => warmup.goal.follows_day_off == follows_day_off)
}

// ## How cold the zone is when its heating starts

// After a long holiday or a day without heat, it may already be colder than it usually gets.
fn starting_indoor(usual: F64, outlook: Outlook) -> F64 {
  if not outlook.opens_before and outlook.indoor is some(latest) {
    min(usual, to_float(latest))
  } else {
    usual
  }
}

fn fitted_indoor(alike: [Warmup], outdoor: Celsius, indoor_of: fn(Warmup) -> F64) -> F64 {
  points = alike.map(warmup => (to_float(warmup.outdoor), indoor_of(warmup)))
  fit(points, Slopes { lowest: 0.0, usual: 0.3, highest: 1.0 }).at(to_float(outdoor))
}

// A warm-up that began early, as a default one does, may have caught the zone before it had
// finished cooling. This carries that on through the time that it had to spare, no faster than if
// its drop had built up over eight hours. After a day off, most of the cooling is long over.
fn indoor_if_on_time(warmup: Warmup) -> F64 {
  spare_hours = max((warmup.goal.opens - warmup.ended).float_seconds(), 0.0) / 3600.0
  fastest = if warmup.goal.follows_day_off { 0.0 } else { to_float(warmup.rise()) / 8.0 }
  per_hour = if warmup.hourly_fall is some(fall) { min(to_float(fall), fastest) } else { fastest }
  to_float(warmup.first_indoor) - per_hour * spare_hours
}

// ## A lowered target

pub fn was_lowered(warmups: [Warmup], target: Celsius) -> Bool {
  warmups.any(warmup => warmup.goal.target > target)
}

// The zone is taken to cool as far below a lowered target as it did below the old one. If it
// doesn't, it may never again warm by enough to be learned from. So a `last_morning` with no
// warm-up can take that guess back.
fn indoor_after_lowering(
  alike: [Warmup],
  last_morning: Morning?,
  target: Celsius,
  outdoor: Celsius,
) -> F64 {
  guess = fitted_indoor(alike, outdoor, warmup => {
    indoor_if_on_time(warmup) - to_float(max(warmup.goal.target - target, 0))
  })

  last = last_morning else return guess
  if last.verdict is not :no_warmup or last.goal.target > target { return guess }
  coldest = last.coldest else return guess
  max(guess, min(fitted_indoor(alike, outdoor, indoor_if_on_time), to_float(coldest)))
}

// ## How many minutes each degree takes

// Returns minutes per degree.
fn cautious_pace(recent: [Warmup], follows_day_off: Bool, outdoor: Celsius) -> F64 {
  (after_days_off, others) = (of_kind(recent, true), of_kind(recent, false))
  pace = if follows_day_off {
    pace_after_day_off(after_days_off, others, outdoor)
  } else {
    usual_pace(others, outdoor)
  }

  // One slow morning may be an open window, but two of the last five are believed at once.
  var overruns = recent.last_items(5).map(warmup => overrun(warmup, after_days_off, others))
  overruns.sort_by(ratio => -ratio)
  pace * max(overruns[1], 1.0) * safety_margin
}

// The few mornings after a day off say little about the weather, so this also takes the other
// mornings' pace, and stretches it by as much as the worst of those few did.
fn pace_after_day_off(after_days_off: [Warmup], others: [Warmup], outdoor: Celsius) -> F64 {
  own = usual_pace(after_days_off, outdoor)
  if others.is_empty() { return own }
  worst = after_days_off.map(it => slowness(it, others)).max() else panic("there are warm-ups")
  max(own, usual_pace(others, outdoor) * max(worst, 1.0))
}

// How slow a morning was for its kind. Those after a day off are so few that a slow one would drag
// their pace along, so each is measured against the rest.
fn overrun(warmup: Warmup, after_days_off: [Warmup], others: [Warmup]) -> F64 {
  if not warmup.goal.follows_day_off { return slowness(warmup, others) }
  rest = after_days_off.filter(other => other != warmup)
  if rest.is_empty() { 1.0 } else { slowness(warmup, rest) }
}

// How many times as long each degree took as it would for `peers` in the same weather.
fn slowness(warmup: Warmup, peers: [Warmup]) -> F64 {
  warmup.minutes_per_degree() / usual_pace(peers, warmup.outdoor)
}

fn usual_pace(warmups: [Warmup], outdoor: Celsius) -> F64 {
  points = warmups.map(warmup => (to_float(warmup.outdoor), warmup.minutes_per_degree()))

  // Cold never speeds a zone up, and no mild spell is trusted to beat its best morning.
  line = fit(points, Slopes { lowest: -F64.infinity(), usual: 0.0, highest: 0.0 })
  (_, fastest) = points.min_by(((_, pace)) => pace) else panic("there are warm-ups")
  max(line.at(to_float(outdoor)), fastest)
}

// ## Fitting a line

data Line { x: F64, y: F64, slope: F64 }

fn Line.at(self, x: F64) -> F64 { @y + @slope * (x - @x) }

data Slopes { lowest: F64, usual: F64, highest: F64 }

// How strongly a slope is pulled toward the usual one, in squared degrees. Mornings that all had
// much the same weather say little about a slope.
const pull = 10.0

// Least squares, through the points' mean.
fn fit(points: [(F64, F64)], slopes: Slopes) -> Line {
  mean_x = points.sum(((x, _)) => x) / F64(points.size)
  mean_y = points.sum(((_, y)) => y) / F64(points.size)
  spread = points.sum(((x, _)) => (x - mean_x) * (x - mean_x))
  covariance = points.sum(((x, y)) => (x - mean_x) * (y - mean_y))
  slope = (covariance + pull * slopes.usual) / (spread + pull)
  Line { x: mean_x, y: mean_y, slope: slope.clamp(slopes.lowest, slopes.highest) }
}
