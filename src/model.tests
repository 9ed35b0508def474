import random
import ./samples { celsius, Sample }

const usual = Sample { heats_from: 6h }
const slow_monday = Sample { minutes_per_degree: 40.0, heats_from: 2h, follows_day_off: true }
const mild = Outlook { indoor: 20.0, outdoor: 5.0 }

fn repeated(count: Size, sample: Sample) -> List<Warmup> { List.filled(count, sample.warmup()) }

fn taught(warmups: [Warmup], last_morning: Morning? = none) -> History {
  History { warmups, last_morning }
}

fn minutes(history: [Warmup], outlook: Outlook = mild, like: Sample = usual) -> Int {
  learned = estimate(taught(history), outlook, like.goal(), 600)
  expect learned.basis is :learned
  learned.minutes
}

test "it takes five mornings to leave the default" {
  expect estimate(taught(repeated(each(0..5), usual)), mild, usual.goal(), 600)
    == Estimate { minutes: 600, basis: :too_little_history }
  expect minutes(repeated(5, usual)) == 132  // 6 degrees at 20 minutes each, and a tenth more
}

test "a zone that was started early would have been colder by the right time, if it was cooling" {
  early = Sample { heats_from: 2h }
  for (at_one, expected) in [(14.0, 132), (14.5, 176), (17.0, 198)] {  // at most half as far again
    var readings = early.readings()
    for i in 4..8 {
      readings[i].indoor = celsius(14.0 + (at_one - 14.0) * F64(8 - i) / 4.0)
    }

    :usable(warmup) =
      mornings.judge(early.midnight, early.goal(), readings).verdict else panic("it's usable")
    expect minutes(List.filled(5, warmup)) == expected
  }

  // With no readings from an hour before, it's taken to have been cooling.
  expect minutes(repeated(5, Sample { heats_from: 0s })) == 231
}

test "a zone that has gone quiet gets its default, if that's enough" {
  expect estimate(taught(repeated(5, usual)), Outlook {}, usual.goal(), 600)
    == Estimate { minutes: 600, basis: :no_recent_readings }
}

test "a morning after a day off is learned from others like it" {
  monday = Sample { indoor: 11.0, follows_day_off: true }
  expect estimate(taught(repeated(9, usual)), mild, monday.goal(), 600).basis is :too_little_history
  history = repeated(19, usual) + [monday.warmup()]
  expect 190 <= minutes(history, mild, monday) <= 205 and 128 <= minutes(history) <= 136
  expect 255 <= minutes(history, Outlook { ..mild, indoor: 8.0 }, monday) <= 270
}

test "one slow morning moves the estimate a little, and two move it all the way" {
  slow = Sample { minutes_per_degree: 30.0, heats_from: 5h }
  expect minutes(repeated(19, usual) + repeated(1, slow)) < 140
  expect minutes(repeated(18, usual) + repeated(2, slow)) >= 198
  expect minutes(repeated(30, slow) + repeated(20, usual)) == 132
}

// Four weeks that end on a Friday, each with a Monday at one of these paces.
fn four_weeks(monday_paces: [F64; 4]) -> List<Warmup> {
  var history = List<Warmup>()
  for week, pace in monday_paces {
    midnight = Moment.epoch() + 24h * 7 * week
    history.push(Sample { ..slow_monday, midnight, minutes_per_degree: pace }.warmup())
    history.append(repeated(4, usual))
  }

  history
}

test "a Monday counts as a slow morning only if it's slow for a Monday" {
  slow = Sample { minutes_per_degree: 30.0, heats_from: 5h }
  expect minutes(four_weeks([40.0; 4])[..19] + repeated(1, slow)) < 140
  expect minutes(four_weeks([40.0, 40.0, 40.0, 60.0])) == 132
  expect minutes(four_weeks([40.0, 40.0, 40.0, 60.0])[..19] + repeated(1, slow)) >= 198
}

test "a Monday is allowed the slowest recent Monday's pace, and at least the other mornings'" {
  expect 390 <= minutes(four_weeks([60.0, 40.0, 40.0, 40.0]), mild, slow_monday) <= 405
  expect minutes(four_weeks([10.0; 4]), mild, slow_monday) == 132
}

test "a Monday in a frost is slowed as the other mornings are, though no Monday has seen one" {
  frosty = Sample { outdoor: -5.0, minutes_per_degree: 30.0, heats_from: 5h }
  history = repeated(8, frosty) + repeated(8, usual) + repeated(4, slow_monday)
  frost = Outlook { ..mild, outdoor: -5.0 }
  expect minutes(history, frost, slow_monday) >= 9 * 60  // from 11 degrees, at 60 minutes each
}

test "the outlook takes the last day's coldest reading, and needs one from its night" {
  var readings = usual.readings()
  readings[4].outdoor = -3.0
  utc = zone.Zone.new_utc()
  frost = Outlook { ..mild, outdoor: -3.0 }
  expect Outlook.of(readings, utc, usual.midnight + 25h, false) == frost
  expect Outlook.of(readings, utc, usual.midnight + 26h, false) == mild
  expect Outlook.of(readings, utc, usual.midnight + 33h, false) == Outlook { indoor: 20.0 }
}

test "a colder forecast is believed, and a milder one halfway, rounded down" {
  cases: [(Celsius, Celsius, Celsius); 6] = [
    (5.0, -10.0, -10.0),
    (5.0, 4.9, 4.9),
    (5.0, 5.1, 5.0),
    (5.0, 15.0, 10.0),
    (-5.0, -4.9, -5.0),
    (100.0, 100.0, 100.0),
  ]

  for (outdoor, forecast, planned) in cases {
    given =
      estimate(taught(repeated(5, usual)), Outlook { ..mild, outdoor }, usual.goal(), 600, forecast)
    expect given.weather == some(Weather { outdoor: planned, source: :forecast })
    expect given.minutes == minutes(repeated(5, usual), Outlook { ..mild, outdoor: planned })
  }
}

type Seen = Int where -30 <= it <= 18

test "colder weather never shortens a warm-up" (
  days: [(Seen, Seen, u8, Bool); 6],
  a: Celsius,
  b: Celsius,
) {
  history = days.map(((indoor, outdoor, pace, follows_day_off)) => {
    Sample {
      indoor: F64(indoor),
      outdoor: F64(outdoor),
      minutes_per_degree: F64(pace / 2) + 1.0,
      follows_day_off,
    }.warmup()
  })

  like = Sample { follows_day_off: days[0].3 }
  expect minutes(history, Outlook { ..mild, outdoor: min(a, b) }, like)
    >= minutes(history, Outlook { ..mild, outdoor: max(a, b) }, like)
}

type Pace = Int where 10 <= it <= 100  // minutes per degree
type Mornings = List<(Bool, Seen, Seen, Pace)> where 4 <= it.size <= 24

// Its heating starts just in time for 08:00, or at midnight if it needs longer.
fn timely(follows_day_off: Bool, indoor: Seen, outdoor: Seen, pace: Pace) -> Sample {
  Sample {
    indoor: F64(indoor),
    outdoor: F64(outdoor),
    minutes_per_degree: F64(pace),
    heats_from: max(8h - 1m * (20 - indoor) * pace, 0s),
    follows_day_off,
  }
}

fn in_weather_of(sample: Sample) -> Outlook { Outlook { ..mild, outdoor: celsius(sample.outdoor) } }

test "mornings of a kind that all went alike get the time they took, however the others went" (
  follows_day_off: Bool,
  indoor: Seen,
  outdoor: Seen,
  pace: Pace,
  earlier: Mornings,
) {
  steady = timely(follows_day_off, indoor, outdoor, pace)
  history = earlier.map(((kind, other_indoor, other_outdoor, other_pace)) => {
    other = timely(kind, other_indoor, other_outdoor, other_pace)
    if kind == follows_day_off { steady.warmup() } else { other.warmup() }
  })

  given = minutes(history + [steady.warmup()], in_weather_of(steady), steady)
  expect given >= min((20 - indoor) * pace, 2880)  // Two days is reported late, whatever the hours.
}

test "whatever its history, a zone has time to warm from its latest reading" (
  days: Mornings,
  last: (Bool, Seen, Seen, Pace),
  indoor: Seen,
  outdoor: Celsius,
) {
  history = (days + [last]).map(day => timely(day.0, day.1, day.2, day.3).warmup())
  like = Sample { follows_day_off: last.0 }
  given = minutes(history, Outlook { indoor: celsius(F64(indoor)), outdoor }, like)
  expect given >= minutes(history, Outlook { indoor: 35.0, outdoor }, like)

  paces = (days + [last]).filter(day => day.0 == last.0).map(day => day.3)
  expect given >= min((20 - indoor) * (paces.min() else panic("one is of that kind")), 2880)
}

type Target = Int where 19 <= it <= 24

// Some of these mornings were still cold at opening, and the target may have changed since.
test "with no readings, a zone gets its default or what its slowest morning of that kind needed" (
  days: Mornings,
  last: (Bool, Seen, Seen, Pace),
  target: Target,
  default_minutes: Minutes,
) {
  history = (days + [last]).map(day => timely(day.0, day.1, day.2, day.3).warmup())
  goal = Goal { ..usual.goal(), target: celsius(F64(target)), follows_day_off: last.0 }
  given = estimate(taught(history), Outlook {}, goal, default_minutes)
  expect given.basis is :no_recent_readings

  alike = (days + [last]).last_items(20).filter(day => day.0 == last.0)
  needed =
    alike.map(day => (max(target, 20) - day.1) * day.3).max() else panic("one is of that kind")
  expect given.minutes >= max(default_minutes, min(needed, 2880))
  expect given.minutes <= max(default_minutes, needed * 6 / 5)
}

type Forecasted = Int where -400 <= it <= 400  // tenths of a degree
type Colder = Int where 1 <= it <= 200

test "whatever the history and the sensors, a colder forecast never shortens a warm-up" (
  days: Mornings,
  follows_day_off: Bool,
  last_morning: Morning?,
  outlook: Outlook,
  target: Target,
  default_minutes: Minutes,
  tenths: Forecasted,
  colder_by: Colder,
) {
  history = taught(days.map(day => timely(day.0, day.1, day.2, day.3).warmup()), last_morning)
  goal = Goal { ..usual.goal(), target: celsius(F64(target)), follows_day_off }
  given = [tenths, tenths - 1, tenths - colder_by].map(forecast => {
    estimate(history, outlook, goal, default_minutes, celsius(F64(forecast) / 10.0))
  })

  expect given[0].minutes <= given[1].minutes <= given[2].minutes
  expect given.all(it => it.basis == estimate(history, outlook, goal, default_minutes).basis)
}

test "with a dead sensor, a forecast lengthens a warm-up to the learned one, and never shortens it" (
  days: Mornings,
  last: (Bool, Seen, Seen, Pace),
  last_morning: Morning?,
  outlook: Outlook,
  default_minutes: Minutes,
  forecast: Celsius,
) {
  warmups = (days + [last]).map(day => timely(day.0, day.1, day.2, day.3).warmup())
  history = taught(warmups, last_morning)
  like = Sample { follows_day_off: last.0 }
  for partial in [Outlook { ..outlook, indoor: none }, Outlook { ..outlook, outdoor: none }] {
    blind = estimate(history, partial, like.goal(), default_minutes)
    twin = Outlook { ..partial, indoor: partial.indoor else 100.0, outdoor: forecast }
    given = estimate(history, partial, like.goal(), default_minutes, forecast)
    expect given.basis is :no_recent_readings

    expect given.minutes == max(blind.minutes, minutes(warmups, twin, like))
  }
}

type Cold = Int where 9 <= it <= 14
type SlowPace = Int where 20 <= it <= 35
type SpellMinutes = Int where 35 <= it <= 200  // The zone keeps over half a degree of each spell.
type PauseMinutes = Int where 0 <= it <= 30

table Reporting | minutes: Int {
  each_minute   | 1
  each_five     | 5
  each_quarter  | 15
}

test "wherever the heater pauses, mornings that all went alike get the whole time they took" (
  cold: Cold,
  pace: SlowPace,
  pauses: [(SpellMinutes, PauseMinutes); 2],
  cools: Bool,
  reporting: Reporting,
) {
  begins = (455 - (20 - cold) * pace - pauses.sum(((_, rest)) => rest)).clamp(0, 480) / 15 * 15
  var is_on = List.filled(begins, false)
  for (spell, rest) in pauses { is_on += List.filled(spell, true) + List.filled(rest, false) }
  is_on.grow_to(541, true)

  var readings = List<Reading>(), indoor = F64(cold)
  for minute, is_heating in is_on {
    if minute % reporting.minutes == 0 {
      readings.push(Reading {
        ..usual.reading_at(1m * minute),
        indoor: celsius(indoor),
        is_heating,
      })
    }

    if is_heating { indoor += 1.0 / F64(pace) } else if cools { indoor -= 0.01 }
    indoor = indoor.clamp(F64(cold), 20.0)
  }

  warm = readings.first_where(it => it.indoor is some(now) and now >= 19.5) else panic("it warms")
  verdict = mornings.judge(usual.midnight, usual.goal(), readings).verdict
  :usable(warmup) = verdict else panic("one of three spells gains a degree")
  expect warmup.started == usual.midnight + 1m * begins and warmup.ended == warm.at
  expect 1m * minutes(List.filled(5, warmup)) >= warm.at - usual.midnight - 1m * begins
}

test "steady Mondays cost the other mornings nothing, however slow or frequent they are" (
  indoors: (Seen, Seen),
  paces: (Pace, Pace),
  outdoor: Seen,
  kinds: [Bool; 12],
) {
  monday = timely(true, indoors.0, outdoor, paces.0)
  other = timely(false, indoors.1, outdoor, paces.1)
  history =
    kinds.map(follows_day_off => if follows_day_off { monday.warmup() } else { other.warmup() })
  without_mondays = minutes(repeated(5, other), in_weather_of(other))
  expect (minutes(repeated(1, other) + history, in_weather_of(other)) - without_mondays).abs() <= 1
}

// A building that obeys Newton's law of cooling, which the model knows nothing of. Its air may also
// trade heat with heavy walls, which take `wall_hours` to follow it.
data Building { cooling_hours: F64, degrees_per_hour: F64, wall_hours: F64? = none }

// How a morning with a learned start went. One that hardly needed heating has no `minutes_early`.
data Outcome { follows_day_off: Bool, was_cold: Bool, was_warned: Bool, minutes_early: F64? }

// Each morning the heating starts when the model says, from the day before's weather.
fn winter(building: Building, seed: u64, default_minutes: Minutes) -> List<Outcome> {
  var rng = random.new(seed), history = List<Warmup>(), outcomes = List<Outcome>()
  var indoor = 18.0, walls = 18.0, outdoor = 6.0
  for day in 0..140 {
    midnight = Moment.epoch() + 24h * day
    goal = Goal { opens: midnight + 8h, target: 20.0, follows_day_off: day % 7 == 0 }
    outlook = Outlook { indoor: celsius(indoor), outdoor: celsius(outdoor) }
    planned = estimate(taught(history), outlook, goal, default_minutes)
    outdoor += 0.1 * (4.0 - outdoor) + 4.0 * (rng.float() - 0.5)
    starts = max(480 - planned.minutes, 0) / 15 * 15
    var readings = List<Reading>()
    for minute in 0..1440 by 5 {
      is_heating = day % 7 < 5 and starts <= minute < 1080 and indoor < 20.0
      readings.push(Reading {
        at: midnight + 1m * minute,
        indoor: celsius(indoor),
        outdoor: celsius(outdoor),
        is_heating,
        is_overridden: false,
      })

      var heat = if is_heating { building.degrees_per_hour } else { 0.0 }
      if building.wall_hours is some(hours) {
        heat -= indoor - walls
        walls += (indoor - walls) / hours / 12.0
      }

      indoor += (heat - (indoor - outdoor) / building.cooling_hours) / 12.0
    }

    if day % 7 >= 5 { continue }
    morning = mornings.judge(midnight, goal, readings)
    warmup = if morning.verdict is :usable(it) { some(it) } else { none }
    if warmup is some(usable) { history.push(usable) }
    if planned.basis is :learned {
      outcomes.push(Outcome {
        follows_day_off: goal.follows_day_off,
        was_cold: morning.missed_comfort(),
        was_warned: planned.minutes > 480,
        minutes_early: warmup.map(it => (goal.opens - it.ended).float_seconds() / 60.0),
      })
    }
  }

  outcomes
}

fn mean_minutes_early(outcomes: [Outcome]) -> F64 {
  known = outcomes.filter_map(outcome => outcome.minutes_early)
  known.sum() / F64(known.size)
}

test "through a simulated winter, a building is nearly always warm in time, and seldom much early" {
  (cooling_hours, degrees_per_hour) = each((20.0, 3.5), (40.0, 2.5), (90.0, 2.0))
  default_minutes = each(300, 480)
  learned = winter(Building { cooling_hours, degrees_per_hour }, each(1, 2, 3), default_minutes)

  // Heated from midnight, the best insulated one seldom cools enough to be learned from.
  expect learned.size >= 84 or (cooling_hours == 90.0 and default_minutes == 480)
  expect learned.count(outcome => outcome.was_cold) <= 1
  expect mean_minutes_early(learned) <= 60.0
}

// The weather isn't forecast, and such a building's pace depends on it a lot, so some are missed.
test "with heavy walls, four Mondays in five are warm in time or known to be late" {
  heavy = Building { cooling_hours: 15.0, degrees_per_hour: 5.0, wall_hours: 8.0 }
  learned = [1, 2, 3, 4, 5, 6].flat_map(seed => winter(heavy, u64(seed), 420))
  mondays = learned.filter(outcome => outcome.follows_day_off)
  others = learned.filter(outcome => not outcome.follows_day_off)
  expect mondays.size >= 100 and mean_minutes_early(mondays) <= 120.0
  expect mondays.count(outcome => outcome.was_cold and not outcome.was_warned) <= mondays.size / 5
  expect others.count(outcome => outcome.was_cold) <= others.size / 50
  expect mean_minutes_early(others) <= 30.0
}
