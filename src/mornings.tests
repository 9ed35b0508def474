import ./samples { celsius, Sample }

pub const usual = Sample {}

pub fn judged(readings: [Reading]) -> Morning { judge(usual.midnight, usual.goal(), readings) }

pub fn warmup_in(readings: [Reading]) -> Warmup {
  :usable(warmup) = judged(readings).verdict else panic("the morning isn't usable")
  warmup
}

test "a warm-up runs from the heater's start until the zone is warm" {
  warmup = warmup_in(usual.readings())
  expect warmup.started == usual.midnight + 4h and warmup.ended == usual.midnight + 6h
  expect warmup.minutes_per_degree() == 20.0 and warmup.outdoor == 5.0
  expect not judged(usual.readings()).missed_comfort()
}

test "a warm-up that falls short misses comfort, and is learned from" {
  readings = Sample { heats_from: 7h }.readings()
  expect judged(readings).missed_comfort() and judged(readings).indoor_at_opening == 17.0
  expect warmup_in(readings).minutes_per_degree() == 20.0
}

test "half a degree short is warm enough" {
  var readings = usual.readings()
  readings[32].indoor = 19.5
  expect not judged(readings).missed_comfort()
  readings[32].indoor = 19.4
  expect judged(readings).missed_comfort()
}

test "an override, a failed sensor or a lost reading spoils a morning only up to opening time" {
  at = each(0..37)
  var overridden = usual.readings(), blind = usual.readings(), silent = usual.readings()
  overridden[at].is_overridden = true
  if each(true, false) { blind[at].indoor = none } else { blind[at].outdoor = none }
  _ = silent.remove(at)
  expect (judged(overridden).verdict is :overridden) == (at <= 32)
  expect (judged(blind).verdict is :missing_readings) == (at <= 32)
  expect (judged(silent).verdict is :missing_readings) == (1 <= at <= 32)
}

test "readings that start late, stop early or never come are missing" {
  expect judged(usual.readings()[2..]).verdict is :missing_readings
  expect judged(usual.readings()[..32]).verdict is :missing_readings
  expect judged([]).verdict is :missing_readings
  expect judged(usual.readings()[..30]).indoor_at_opening is none
}

test "there's nothing to learn if the zone stayed warm, or never warmed" {
  expect judged(Sample { indoor: 19.8 }.readings()).verdict is :no_warmup
  broken = judged(Sample { minutes_per_degree: 1000.0 }.readings())
  expect broken.verdict is :no_warmup and broken.missed_comfort()
}

type Step = Int where -15 <= it <= 15   // tenths of a degree
type Stretch = Int where 1 <= it <= 12  // readings

test "however the temperature and the heating go, a warm-up takes time and gains over half a degree" (
  stretches: List<(Step, Stretch, Bool)>,
) {
  var steps = stretches.flat_map(((step, count, is_on)) => List.filled(count, (step, is_on)))
  steps.grow_to(97, (0, true))
  var readings = List<Reading>(), indoor = 16.0
  for i, (step, is_heating) in steps[..97] {
    indoor = (indoor + F64(step) / 10.0).clamp(10.0, 22.0)
    readings.push(Reading { ..usual.reading_at(5m * i), indoor: celsius(indoor), is_heating })
  }

  if judged(readings).verdict is :usable(warmup) {
    expect usual.midnight <= warmup.started < warmup.ended <= warmup.goal.opens
    expect warmup.rise() > 0.5 and warmup.time_to_reach(20.0) >= warmup.ended - warmup.started
  }
}
