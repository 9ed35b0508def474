// Judges one morning's readings: whether the zone was warm in time, and whether its warm-up can be
// learned from. A morning runs from local midnight to the first reading at or after opening.
import server/store
import ./units { Celsius, Degrees }

// Controllers report at least every quarter hour, and this allows for one that runs a little late.
pub const max_gap = 20m

// A zone counts as warm this close to its target, since a thermostat may settle just below it.
const tolerance: Degrees = 0.5

// Two readings of a steady temperature may be this far apart.
const noise: Degrees = 0.2

// A smaller rise is largely the sensor's noise, so it counts only if the zone opened cold.
const min_rise: Degrees = 1.0

// A heater may stop on the way up, as to defrost. This is two readings, though both run late.
const max_pause = 40m

// A zone that's this far below its target isn't being held there by its thermostat.
const far_to_go: Degrees = 2.0

// A temperature is none if its sensor failed.
pub data Reading {
  at: Moment,
  indoor: Celsius?,
  outdoor: Celsius?,
  is_heating: Bool,
  is_overridden: Bool,
}

pub data Goal { opens: Moment, target: Celsius, follows_day_off: Bool }

// The only thing that a model is fitted to. Other modules can't make one, so it always comes from
// `judge`.
pub type Warmup {
  pub readonly started: Moment,
  pub readonly ended: Moment,
  pub readonly first_indoor: Celsius,
  pub readonly last_indoor: Celsius,  // the warmest that it got
  pub readonly outdoor: Celsius,      // the average while it lasted
  pub readonly goal: Goal,
  // How far the zone fell in the hour before. It's none if the readings don't say, or an older
  // build judged them.
  pub readonly hourly_fall: Degrees? = none,
}

pub Warmup is store.Row, Equal

pub fn Warmup.rise(self) -> Degrees { @last_indoor - @first_indoor }

pub fn Warmup.is_faint(self) -> Bool { @rise() < min_rise }

pub fn Warmup.minutes(self) -> F64 { (@ended - @started).float_seconds() / 60.0 }

pub fn Warmup.minutes_per_degree(self) -> F64 { @minutes() / to_float(@rise()) }

// A warm-up ends a little below its target, or well below if the zone opened cold, so this carries
// it on at the same pace. It gets no credit for overshooting, or for a lower target, which may only
// let the zone begin that much colder.
pub fn Warmup.time_to_reach(self, target: Celsius) -> Duration {
  claim result >= min(@ended - @started, 48h)

  gained = min(@last_indoor, @goal.target) - @first_indoor
  if gained <= 0 or @ended < @started { panic("a warm-up rises from below its target") }
  (@ended - @started) * (max(target, @goal.target) - @first_indoor).units / gained.units
}

pub fn to_float(degrees: Degrees) -> F64 { F64(degrees.units) / 10.0 }

pub type Verdict = usable(Warmup) | overridden | missing_readings | no_warmup

// `coldest` is its lowest indoor reading before opening. Older builds didn't save that.
pub data Morning {
  goal: Goal,
  indoor_at_opening: Celsius?,
  verdict: Verdict,
  coldest: Celsius? = none,
}

// Whether it had neither an override nor missing readings.
pub fn Morning.is_unspoiled(self) -> Bool { @verdict is :usable(_) | :no_warmup }

// This is false if nobody knows how warm the zone was.
pub fn Morning.missed_comfort(self) -> Bool {
  @indoor_at_opening is some(indoor) and not is_warm(indoor, @goal)
}

fn is_warm(indoor: Celsius, goal: Goal) -> Bool { indoor + tolerance >= goal.target }

// `readings` are the day's, in order of time. Those of the `evening` before only show whether the
// zone was still cooling.
pub fn judge(
  midnight: Moment,
  goal: Goal,
  readings: [Reading],
  evening: [Reading] = [],
) -> Morning {
  claim result.goal == goal

  // Nothing is learned if anyone had taken over, or a sensor had failed, by opening time.
  claim if result.is_unspoiled() {
    every reading in readings {
      if reading.at <= goal.opens {
        not reading.is_overridden and reading.indoor is not none and reading.outdoor is not none
      }
    }
  }

  // That goes for the first reading at or after opening too.
  claim if result.is_unspoiled() {
    every i, reading in readings {
      if readings[..i].all(earlier => earlier.at < goal.opens) {
        not reading.is_overridden and reading.indoor is not none and reading.outdoor is not none
      }
    }
  }

  // Nor if the controller was ever silent for over 20 minutes, from midnight until opening time.
  claim if result.is_unspoiled() {
    readings.size > 0
      and readings[0].at - midnight <= 20m
      and readings.any(reading => reading.at >= goal.opens)
      and every i in 1..readings.size {
        if readings[..i].all(reading => reading.at < goal.opens) {
          readings[i].at - readings[i - 1].at <= 20m
        }
      }
  }

  Morning {
    goal,
    indoor_at_opening: indoor_near(goal.opens, readings),
    verdict: verdict_on(midnight, goal, readings, evening),
    coldest: readings.filter(it => it.at <= goal.opens).filter_map(it => it.indoor).min(),
  }
}

fn indoor_near(moment: Moment, readings: [Reading]) -> Celsius? {
  distance = readings.filter_map(
    reading => (max(reading.at - moment, moment - reading.at), try reading.indoor)
  )
  (gap, indoor) = try distance.min()
  if gap <= max_gap { indoor } else { none }
}

fn verdict_on(midnight: Moment, goal: Goal, readings: [Reading], evening: [Reading]) -> Verdict {
  last = readings.find_where(reading => reading.at >= goal.opens)
  until = if last is some(i) { readings[i].at } else { goal.opens }
  if readings.any(reading => reading.at <= until and reading.is_overridden) { return :overridden }
  if readings.any(reading => reading.at <= until and has_failed_sensor(reading)) {
    return :missing_readings
  }

  morning = readings[..(last else return :missing_readings) + 1]
  if has_gap(midnight, morning) { return :missing_readings }
  warmup = main_warmup(goal, morning) else return :no_warmup
  :usable(Warmup { ..warmup, hourly_fall: warmup.fall_before(evening + morning) })
}

fn has_failed_sensor(reading: Reading) -> Bool { reading.indoor is none or reading.outdoor is none }

fn has_gap(midnight: Moment, morning: [Reading]) -> Bool {
  if morning[0].at - midnight > max_gap { return true }
  for i in 1..morning.size {
    if morning[i].at - morning[i - 1].at > max_gap { return true }
  }

  false
}

// The heater may also have run briefly in the night, as against frost, so this finds the spell that
// raised the temperature most. One that fell short of the target counts too, or the model would
// never learn from the mornings that it got wrong.
fn main_warmup(goal: Goal, morning: [Reading]) -> Warmup? {
  spells = spells_in(goal, morning)
  main = try spells.find_max_by(spell => spell.rise())
  is_faint = spells[main].is_faint()
  opened_cold = indoor_near(goal.opens, morning) is some(indoor) and not is_warm(indoor, goal)
  if is_faint and not opened_cold { return none }

  // The spells on either side belong to it, if the heater only paused between them.
  var first = main, last = main
  while first > 0 and spells[first - 1].is_resumed_by(spells[first]) { first -= 1 }
  while last + 1 < spells.size and spells[last].is_resumed_by(spells[last + 1]) { last += 1 }

  // A failing heater's whole rise may be within a thermostat's swing, but it doesn't keep falling.
  swing = if is_faint and count_falls(spells[first..last + 1]) < 3 { 0 } else { tolerance }
  began = start_of_rise(spells[first..main + 1], morning, swing)
  var ended = end_of_rise(spells[main..last + 1], morning, swing)
  if is_faint and has_stalled(goal, morning.filter(reading => reading.at >= ended)) {
    ended = morning[morning.size - 1].at
  }

  whole = warmup_over(morning.filter(reading => began <= reading.at <= ended), goal)
  if whole.gained_over(tolerance, morning) { whole.with_lead_in(morning) } else { none }
}

// Each runs from a reading with the heating on to the first that has it off, or is warm, or from
// which the zone was only held.
fn spells_in(goal: Goal, morning: [Reading]) -> List<Warmup> {
  var spells = List<Warmup>(), first = 0
  for i, reading in morning {
    goes_on = reading.is_heating and not is_warm(known(reading.indoor), goal)
    if goes_on and i + 1 < morning.size { continue }
    if morning[first].is_heating {
      // A long hold makes the zone look slow, and so may hide a shorter one until a second look.
      parts = between_holds(morning[first..i + 1]).flat_map(part => between_holds(part))
      spells += parts.map(part => warmup_over(part, goal))
    }

    first = i + 1
  }

  spells
}

// A valve may stay open just to hold a temperature, and that counts as a pause. It shows once the
// zone has been heated for a while, and is as cold as at any time in that while. The hold began
// when it was warmest.
fn between_holds(heated: [Reading]) -> List<List<Reading>> {
  indoors = heated.map(reading => known(reading.indoor))
  coldest = indoors.min() else panic("it has readings")
  range = (indoors.max() else panic("it has readings")) - coldest

  // A weak heater's readings stand still for long stretches, so it has the time that half a degree
  // took it on average.
  half_degree =
    (heated[heated.size - 1].at - heated[0].at) * tolerance.units / max(range, tolerance).units
  patience = max(half_degree, max_pause)

  var parts = List<List<Reading>>(), first = 0, since = 0
  for i in 1..heated.size - 1 {
    while heated[i].at - heated[since + 1].at > patience { since += 1 }
    if heated[i].at - heated[since].at <= patience { continue }

    // A zone slows as it warms, so in the upper half of its rise, any gain at all may be real.
    slack = if 2 * (indoors[i] - coldest) <= range { noise } else { 0 }
    stretch = indoors[since..i + 1]
    if stretch.any(indoor => indoor + slack < indoors[i]) { continue }
    held_from = since + (stretch.find_max_by(indoor => indoor) else panic("it has readings"))
    if held_from == i { continue }
    if held_from > first { parts.push(copy heated[first..held_from + 1]) }
    first = i
  }

  parts.push(copy heated[first..])
  parts
}

fn Warmup.is_resumed_by(self, next: Warmup) -> Bool {
  not is_warm(@last_indoor, @goal) and next.started - @ended <= max_pause
}

fn count_falls(spells: [Warmup]) -> Int {
  var falls = 0
  for i in 1..spells.size {
    if spells[i].first_indoor + noise < spells[i - 1].last_indoor { falls += 1 }
  }

  falls
}

// A heater that runs on with this far to go isn't holding the zone there. It can do no more.
fn has_stalled(goal: Goal, readings: [Reading]) -> Bool {
  readings.all(reading => reading.is_heating and known(reading.indoor) + far_to_go <= goal.target)
}

// A thermostat may have cycled all night at a setback temperature, so this is the last spell to
// begin at about the coldest, unless the zone had only fallen back there in a pause.
fn start_of_rise(spells: [Warmup], morning: [Reading], swing: Degrees) -> Moment {
  coldest = spells.map(spell => spell.first_indoor).min() else panic("there's a spell")
  var opener = spells.find_last_where(spell => spell.first_indoor <= coldest + swing)
    else panic("one is the coldest")
  while opener > 0 {
    has_gained = spells[opener - 1].gained_over(min_rise, morning)
    if not has_gained or ends_in_cycles(spells[..opener + 1], morning[0].at) { break }
    opener -= 1
  }

  spells[opener].started
}

// Whether the last of these spells got no further than those before it. One that ran until opening
// might have. It takes three to show a cycle, or two from midnight that went alike.
fn ends_in_cycles(spells: [Warmup], midnight: Moment) -> Bool {
  (first, last) = (spells.last_items(3)[0], spells[spells.size - 1])
  went_alike = (last.first_indoor - first.first_indoor).abs() <= tolerance
    and (last.last_indoor - first.last_indoor).abs() <= tolerance
  (spells.size >= 3 or (went_alike and first.started - midnight <= max_pause))
    and last.ended < last.goal.opens
    and last.last_indoor <= first.last_indoor + tolerance
}

// Or it may cycle until opening, short of the target. So unless the zone got warm, this is when the
// first spell to end at about the warmest levelled off. But if the heater then stopped just once or
// twice, with far to go, it was only interrupted.
fn end_of_rise(spells: [Warmup], morning: [Reading], swing: Degrees) -> Moment {
  warmest = spells.max_by(spell => spell.last_indoor) else panic("there's a spell")
  if is_warm(warmest.last_indoor, warmest.goal) { return warmest.ended }
  at = spells.find_where(spell => spell.last_indoor + swing >= warmest.last_indoor)
    else panic("one is the warmest")
  (closer, last) = (spells[at], spells[spells.size - 1])
  was_interrupted = spells[at + 1..].size <= 2
    and last.first_indoor + far_to_go <= last.goal.target
    and morning.any(reading => closer.ended <= reading.at < last.started and not reading.is_heating)
  if was_interrupted { last.ended } else { closer.levelled_off(morning) }
}

// When it had made all but a twentieth of its rise. The rest may be the sensor's noise.
fn Warmup.levelled_off(self, morning: [Reading]) -> Moment {
  level = @last_indoor - @rise().div(20, :floor)
  peak = morning.first_where(reading => reading.at >= @started and known(reading.indoor) >= level)
  (peak else panic("one of its readings is the warmest")).at
}

fn Warmup.gained_over(self, least: Degrees, morning: [Reading]) -> Bool {
  @rise() > 0 and @with_lead_in(morning).rise() > least
}

// The heater may have come on at any time since the reading before. What the zone had gained by
// the next is counted too, at the pace of the rest.
fn Warmup.with_lead_in(self, morning: [Reading]) -> Warmup {
  before = morning.last_where(reading => reading.at < @started) else return self
  first_indoor = min(known(before.indoor), @first_indoor)
  lead_in = (@ended - @started) * (@first_indoor - first_indoor).units / @rise().units
  Warmup { ..self, started: max(@started - lead_in, before.at), first_indoor }
}

fn Warmup.fall_before(self, readings: [Reading]) -> Degrees? {
  earlier = readings.filter(reading => @started - 3h <= reading.at < @started)
  if earlier.any(reading => reading.is_overridden) { return none }

  // A thermostat that holds the zone here lets it fall too, between its cycles.
  heated_at = earlier.filter(reading => reading.is_heating).filter_map(reading => reading.indoor)
  if heated_at.any(indoor => indoor <= @first_indoor + tolerance) { return 0 }

  // A quick fall would show in the last quarter hour, if it was still going on.
  fall = try @fall_over(1h, earlier)
  if fall > tolerance and @fall_over(15m, earlier) == some(0) { 0 } else { fall }
}

fn Warmup.fall_over(self, span: Duration, earlier: [Reading]) -> Degrees? {
  from = try earlier.last_where(reading => reading.at <= @started - span)?.indoor
  max(from - @first_indoor, 0)
}

fn warmup_over(spell: [Reading], goal: Goal) -> Warmup {
  (first, last) = (spell[0], spell[spell.size - 1])
  total: Degrees = spell.sum(reading => known(reading.outdoor))
  Warmup {
    started: first.at,
    ended: last.at,
    first_indoor: known(first.indoor),
    last_indoor: spell.map(reading => known(reading.indoor)).max() else panic("it has readings"),
    outdoor: total.div(spell.size, :half_even),
    goal,
  }
}

fn known(temperature: Celsius?) -> Celsius {
  temperature else panic("a morning with a failed sensor has no warm-up")
}
