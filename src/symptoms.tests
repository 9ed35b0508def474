import ./samples { Sample }

fn at_pace(count: Size, minutes_per_degree: F64, outdoor: F64 = 5.0) -> List<Warmup> {
  List.filled(count, Sample { minutes_per_degree, outdoor }.warmup())
}

test "a zone is slower once three of its last five mornings were slow" {
  expect slowdown_percent(at_pace(10, 20.0) + at_pace(2, 30.0)) is none
  expect slowdown_percent(at_pace(10, 20.0) + at_pace(3, 30.0)) == some(50)
  expect slowdown_percent(at_pace(10, 20.0) + at_pace(5, 24.0)) is none
  expect slowdown_percent(at_pace(10, 20.0) + at_pace(5, 30.0) + at_pace(3, 20.0)) is none
}

test "a zone with a short history isn't called slower" {
  expect slowdown_percent([]) is none
  expect slowdown_percent(at_pace(2, 20.0) + at_pace(5, 30.0)) is none
}

test "colder weather isn't a fault" {
  autumn = at_pace(20, 15.0, 10.0)
  expect slowdown_percent(autumn + at_pace(each(5, 20), 30.0, -5.0)) is none
  expect slowdown_percent(autumn + at_pace(5, 30.0, 7.0)) == some(100)
}

test "a gradual decline is noticed" {
  history = List.filled_by(200, day => at_pace(1, 20.0 + F64(day) / 20.0)[0])
  expect slowdown_percent(history[..60]) is none and slowdown_percent(history) is not none
}

type Pace = Int where 10 <= it <= 100  // minutes per degree

test "whichever mornings follow a day off, a zone is called slower just if it has slowed" (
  paces: (Pace, Pace),
  earlier: List<Bool>,
  recent: [Bool; 5],
  has_slowed: Bool,
) {
  kinds = earlier + [true, true, true, false, false, false] + recent.list()
  var history = List<Warmup>()
  for i, follows_day_off in kinds {
    usual = F64(if follows_day_off { paces.0 } else { paces.1 })
    minutes_per_degree = if has_slowed and i >= kinds.size - 5 { 1.5 * usual } else { usual }

    // It's still warming at opening, so the pace isn't blurred by when it stopped.
    indoor = 19.0 - 480.0 / minutes_per_degree
    history.push(Sample { indoor, minutes_per_degree, heats_from: 0s, follows_day_off }.warmup())
  }

  percent = slowdown_percent(history)
  expect if has_slowed { percent is some(45..=55) } else { percent is none }
}

test "a reading that's just an hour old still speaks for its sensors" {
  reading = Reading { ..Sample {}.reading_at(0s), outdoor: none }
  expect failed_sensors([reading], reading.at) == [:outdoor]
  expect failed_sensors([reading], reading.at + 1us).is_empty()
}

test "an override dates from the start of its unbroken run" {
  var readings = Sample {}.readings()
  expect override_since([]) is none and override_since(readings) is none
  for i in [3, 34, 35, 36] { readings[i].is_overridden = true }
  expect override_since(readings) == some(readings[34].at)
  expect override_since(readings[35..]) == some(readings[35].at)
  expect override_since(readings[..5]) is none
}

expect is_forgotten(2h, false) and not is_forgotten(119m, false)
expect is_forgotten(12h, true) and not is_forgotten(11h, true)
