// Cuts a morning into spells of heating, which is the first step in finding its warm-up.
import ./mornings { Goal, Reading }
import ./units { Celsius, Degrees }

// Two readings of a steady temperature may be this far apart.
pub const noise: Degrees = 0.2

// Heating has to gain more than this to have had a clear effect.
pub const least_gain: Degrees = 0.5

// A heater may stop on the way up, as to defrost. This is two readings, though both run late.
pub const max_pause = 40m

// A stretch of a morning, which may have gained nothing. `outdoor` is the average while it lasted.
pub data Spell {
  started: Moment,
  ended: Moment,
  first_indoor: Celsius,
  warmest: Celsius,
  outdoor: Celsius,
}

pub fn Spell.over(readings: [Reading]) -> Spell {
  (first, last) = (readings[0], readings[readings.size - 1])
  total: Degrees = readings.sum(reading => known(reading.outdoor))
  Spell {
    started: first.at,
    ended: last.at,
    first_indoor: known(first.indoor),
    warmest: readings.map(reading => known(reading.indoor)).max() else panic("it has readings"),
    outdoor: total.div(readings.size, :half_even),
  }
}

pub fn Spell.rise(self) -> Degrees { @warmest - @first_indoor }

// Each runs from a reading with the heating on to the first that has it off, or is warm, or from
// which the zone was only held.
pub fn of_morning(goal: Goal, morning: [Reading]) -> List<Spell> {
  var spells = List<Spell>(), first = 0
  for i, reading in morning {
    goes_on = reading.is_heating and not goal.is_warm(known(reading.indoor))
    if goes_on and i + 1 < morning.size { continue }
    if morning[first].is_heating {
      // A long hold makes the zone look slow, and so may hide a shorter one until a second look.
      parts = between_holds(morning[first..i + 1]).flat_map(part => between_holds(part))
      spells += parts.map(part => Spell.over(part))
    }

    first = i + 1
  }

  spells
}

// A valve may stay open just to hold a temperature, and that counts as a pause. It shows once the
// zone has been heated for a while, and is as cold as at any time in that while. The hold began
// when it was warmest.
fn between_holds(heated: [Reading]) -> List<List<Reading>> {
  indoors = heated.map(reading => known(reading.indoor))
  coldest = indoors.min() else panic("it has readings")
  range = (indoors.max() else panic("it has readings")) - coldest

  // A weak heater's readings stand still for long stretches, so it has the time that the least gain
  // took it on average.
  time_to_gain =
    (heated[heated.size - 1].at - heated[0].at) * least_gain.units / max(range, least_gain).units
  patience = max(time_to_gain, max_pause)

  var parts = List<List<Reading>>(), first = 0, since = 0
  for i in 1..heated.size - 1 {
    while heated[i].at - heated[since + 1].at > patience { since += 1 }
    if heated[i].at - heated[since].at <= patience { continue }

    // A zone slows as it warms, so in the upper half of its rise, any gain at all may be real.
    slack = if 2 * (indoors[i] - coldest) <= range { noise } else { 0 }
    stretch = indoors[since..i + 1]
    if stretch.any(indoor => indoor + slack < indoors[i]) { continue }
    held_from = since + (stretch.find_max_by(indoor => indoor) else panic("it has readings"))
    if held_from == i { continue }
    if held_from > first { parts.push(copy heated[first..held_from + 1]) }
    first = i
  }

  parts.push(copy heated[first..])
  parts
}

pub fn known(temperature: Celsius?) -> Celsius {
  temperature else panic("a morning with a failed sensor has no warm-up")
}
