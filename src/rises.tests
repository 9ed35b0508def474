// Each step of finding a warm-up, as it shows in a morning's verdict.
import ./mornings { judge, judged, usual, warmup_in }
import ./rooms { traced }
import ./samples { Sample }

// ## 1. Spells

test "a short spell in the night isn't the warm-up" {
  var readings = usual.readings()
  readings[4] = Reading { ..readings[4], indoor: 12.5, is_heating: true }
  expect warmup_in(readings).started == usual.midnight + 4h
}

fn with_heating_on(readings: [Reading]) -> List<Reading> {
  readings.map(reading => Reading { ..reading, is_heating: true })
}

test "with the heating always on, a hold ends a warm-up as a pause would, and a short dip doesn't" {
  stepped = [(0, 14.0), (50, 16.0), (380, 16.0), (480, 20.0)]
  expect warmup_in(with_heating_on(traced(usual.midnight, stepped))).minutes() == 90.0
  dipping = [(360, 16.0), (390, 18.0), (420, each(16.5, 16.0)), (480, 20.0)]
  expect warmup_in(with_heating_on(traced(usual.midnight, dipping))).minutes() == 115.0
}

test "a heater that only just reaches its target isn't taken to be holding as it slows" {
  points = List.filled_by(61, i => (180 + 5 * i, 19.8 - 3.8 * (-F64(5 * i) / 130.0).exp()))
  expect warmup_in(traced(usual.midnight, points)).minutes() >= 250.0
}

// ## 2. Pauses

test "a warm-up goes on through a short pause, but not through a long one" {
  off = each(1, 2, 3)
  var readings = usual.readings()[..18] + Sample { heats_from: 4h + 15m * off }.readings()[18..]
  for i in 18..18 + off {
    readings[i] = Reading { ..readings[i], indoor: 15.5, is_heating: false }
  }

  warmup = warmup_in(readings)
  expect warmup.started == usual.midnight + if off < 3 { 4h } else { 5h + 15m }
  expect warmup.ended == usual.midnight + 6h + 15m * off
}

test "a warm-up that's cut short after a pause counts the pause, though it hasn't made up the fall" {
  warmup = warmup_in(traced(usual.midnight, [(405, 16.0), (435, 18.0), (465, 16.5), (480, 17.5)]))
  expect warmup.minutes() == 75.0 and warmup.rise() == 2.0
}

test "a warm-up that's cut short after two pauses counts them both" {
  points = [(375, 14.0), (405, 16.0), (420, 13.6), (440, 14.9), (450, 14.5), (480, 16.5)]
  expect warmup_in(traced(usual.midnight, points)).minutes() == 105.0
}

// ## 3. The start

test "a thermostat that cycles at a setback all night isn't warming the zone up" {
  var readings = usual.readings()
  for i in 0..16 {
    readings[i].is_heating = i % 2 == 0
    readings[i].indoor = if i % 2 == 0 { 13.7 } else { 14.5 }
  }

  // If it dips well below where the warm-up begins, just its last cycle is counted.
  dips = each(true, false)
  if dips { readings[2].indoor = 13.4 }
  expect warmup_in(readings).started == usual.midnight + if dips { 3h + 30m } else { 4h }
}

test "spells that get further each time aren't a thermostat's, though the zone falls back" {
  points = [(300, 14.0), (330, 15.2), (335, 15.2), (380, 17.0), (405, 14.5), (480, 17.5)]
  expect warmup_in(traced(usual.midnight, points)).minutes() == 180.0
}

test "three spells aren't a thermostat's if the last is still under way at opening" {
  points = [(315, 14.0), (350, 15.5), (385, 14.4), (425, 16.0), (430, 13.9), (480, 16.0)]
  expect warmup_in(traced(usual.midnight, points)).minutes() == 165.0
}

test "two spells that get no further both count, unless they go back to midnight" {
  (from, minutes) = each((0, 180.0), (60, 240.0))
  points = [(0, 15.0), (30, 17.0), (60, 15.0), (90, 17.0), (120, 15.0), (240, 19.5)]
  readings = traced(usual.midnight, points.map(((minute, indoor)) => (from + minute, indoor)))
  expect warmup_in(readings).minutes() == minutes
}

test "one wild reading in a warm-up isn't where it began" {
  var readings = traced(usual.midnight, [(380, 16.0), (480, 20.0)])
  readings[each(77..93)].indoor = 0.0
  expect warmup_in(readings).first_indoor == 16.0 and warmup_in(readings).minutes() == 90.0
}

// ## 4. The end

test "a thermostat that cycles short of the target until opening isn't warming the zone up" {
  var readings = usual.readings()
  for i in 23..37 {
    readings[i].is_heating = i % 2 == 0
    readings[i].indoor = if i % 2 == 0 { 18.6 } else if i == 29 { 19.4 } else { 19.2 }
  }

  expect warmup_in(readings).ended == usual.midnight + 5h + 45m
}

// ## 5. A faint rise

test "a rise of under a degree counts only if it's over half of one, and the zone opened cold" {
  for (from, until, counts) in [(16.0, 16.6, true), (16.0, 16.5, false), (18.9, 19.6, false)] {
    verdict = judged(traced(usual.midnight, [(360, from), (480, until)])).verdict
    expect if counts { verdict is :usable(_) } else { verdict is :no_warmup }
  }
}

test "a faint rise that stalls far short of the target took all the time that it had" {
  (from, minutes) = each((16.0, 120.0), (18.6, 20.0))
  readings = with_heating_on(traced(usual.midnight, [(360, from), (380, from + 0.8)]))
  expect warmup_in(readings).minutes() == minutes
}

test "a night of faint, uneven cycles isn't taken for a failing heater" {
  var cycles = List.filled_by(17, i => (30 * i, if i % 2 == 0 { 15.7 } else { 16.4 }))
  (cycles[2].1, cycles[9].1) = (15.6, 16.6)
  expect warmup_in(traced(usual.midnight, cycles)).minutes() == 30.0
}

// ## 6. The lead-in

test "a warm-up that began between two readings is counted from then" {
  sample = Sample { indoor: 16.0, minutes_per_degree: 10.0, heats_from: 7h + 5m }
  warmup = warmup_in(sample.readings())
  expect warmup.first_indoor == 16.0 and warmup.started == sample.midnight + 7h + 5m
  expect warmup.minutes_per_degree() == 10.0
}

test "a warm-up never begins before the last reading that had the heating off" {
  var readings = usual.readings()
  readings[15].indoor = 11.0
  expect warmup_in(readings).started == readings[15].at
}

// ## 7. Cooling

test "the fall before a warm-up is its last hour's, unless it had stopped or a thermostat held it" {
  var readings = usual.readings()
  expect warmup_in(readings).hourly_fall == some(0.0)
  readings[12].indoor = 14.6
  expect warmup_in(readings).hourly_fall == some(0.0)
  readings[15].indoor = 14.1
  expect warmup_in(readings).hourly_fall == some(0.6)
  readings[8].is_heating = true
  expect warmup_in(readings).hourly_fall == some(0.0)
}

test "a warm-up from midnight goes by the evening before, unless that has an override" {
  var evening = [Reading { ..usual.reading_at(-1h), indoor: 14.2 }, usual.reading_at(-15m)]
  is_overridden = each(true, false)
  evening[1].is_overridden = is_overridden
  verdict =
    judge(usual.midnight, usual.goal(), Sample { heats_from: 0s }.readings(), evening).verdict
  :usable(warmup) = verdict else panic("the evening doesn't spoil it")
  expect warmup.hourly_fall == if is_overridden { none } else { some(0.2) }
}
