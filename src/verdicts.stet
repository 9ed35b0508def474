// Judges one morning's readings: whether the zone was warm in time, and whether its warm-up can be
// learned from. It's a part of mornings.stet so that nothing else can make a Warmup.
part of mornings

// Controllers report at least every quarter hour, and this allows for one that runs a little late.
const max_gap = 20m

// `readings` are the day's, in order of time. Those of the `evening` before only show whether the
// zone was still cooling.
pub fn judge(
  midnight: Moment,
  goal: Goal,
  readings: [Reading],
  evening: [Reading] = [],
) -> Morning {
  claim result.goal == goal

  // Nothing is learned if anyone had taken over, or a sensor had failed, by opening time.
  claim if result.is_unspoiled() {
    every reading in readings {
      if reading.at <= goal.opens {
        not reading.is_overridden and reading.indoor is not none and reading.outdoor is not none
      }
    }
  }

  // That goes for the first reading at or after opening too.
  claim if result.is_unspoiled() {
    every i, reading in readings {
      if readings[..i].all(earlier => earlier.at < goal.opens) {
        not reading.is_overridden and reading.indoor is not none and reading.outdoor is not none
      }
    }
  }

  // Nor if the controller was ever silent for over 20 minutes, from midnight until opening time.
  claim if result.is_unspoiled() {
    readings.size > 0
      and readings[0].at - midnight <= 20m
      and readings.any(reading => reading.at >= goal.opens)
      and every i in 1..readings.size {
        if readings[..i].all(reading => reading.at < goal.opens) {
          readings[i].at - readings[i - 1].at <= 20m
        }
      }
  }

  indoor_at_opening = indoor_near(goal.opens, readings)
  Morning {
    goal,
    indoor_at_opening,
    verdict: verdict_on(midnight, goal, readings, evening, goal.was_missed(indoor_at_opening)),
    coldest: readings.filter(it => it.at <= goal.opens).filter_map(it => it.indoor).min(),
  }
}

fn indoor_near(moment: Moment, readings: [Reading]) -> Celsius? {
  distance = readings.filter_map(
    reading => (max(reading.at - moment, moment - reading.at), try reading.indoor)
  )
  (gap, indoor) = try distance.min()
  if gap <= max_gap { indoor } else { none }
}

fn verdict_on(
  midnight: Moment,
  goal: Goal,
  readings: [Reading],
  evening: [Reading],
  missed_comfort: Bool,
) -> Verdict {
  last = readings.find_where(reading => reading.at >= goal.opens)
  until = if last is some(i) { readings[i].at } else { goal.opens }
  if readings.any(reading => reading.at <= until and reading.is_overridden) { return :overridden }
  if readings.any(reading => reading.at <= until and has_failed_sensor(reading)) {
    return :missing_readings
  }

  morning = readings[..(last else return :missing_readings) + 1]
  if has_gap(midnight, morning) { return :missing_readings }
  rise = rises.find(goal, morning, missed_comfort) else return :no_warmup
  :usable(Warmup {
    started: rise.started,
    ended: rise.ended,
    first_indoor: rise.first_indoor,
    last_indoor: rise.warmest,
    outdoor: rise.outdoor,
    goal,
    hourly_fall: rises.fall_before(rise, evening + morning),
  })
}

fn has_failed_sensor(reading: Reading) -> Bool { reading.indoor is none or reading.outdoor is none }

fn has_gap(midnight: Moment, morning: [Reading]) -> Bool {
  if morning[0].at - midnight > max_gap { return true }
  for i in 1..morning.size {
    if morning[i].at - morning[i - 1].at > max_gap { return true }
  }

  false
}
