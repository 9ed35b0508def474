import ./samples { Sample }

const usual = Sample {}

test "the order of readings, and repeats of them, make no difference" (picks: List<u8>) {
  readings = usual.readings()
  var log = DayLog { goal: none }
  for pick in picks { log.add([readings[Int(pick) % readings.size]]) }
  log.add(readings.reversed())
  expect log.readings == readings
}

test "a reading that contradicts an earlier one is refused" {
  first = usual.readings()[3]
  var log = DayLog { goal: none, readings: [Reading { ..first, is_overridden: true }] }
  expect log.add(usual.readings()) fails :contradicts(_)
  expect log.readings.size == 1
}

test "a day holds 1,600 readings" {
  first = usual.readings()[0]
  var log = DayLog { goal: none }
  log.add(List.filled_by(1600, i => Reading { ..first, at: first.at + 1s * i }))
  expect log.add([Reading { ..first, at: first.at + 1h }]) fails :too_many
}

test "new hours don't rewrite a morning that's over" {
  later = Goal { ..usual.goal(), opens: usual.midnight + 10h }
  hour = each(7, 9)
  var log = DayLog { goal: usual.goal() }, day_off = DayLog { goal: none }
  log.aim_at(later, usual.midnight + 1h * hour)
  day_off.aim_at(usual.goal(), usual.midnight + 1h * hour)
  expect log.goal == some(if hour == 7 { later } else { usual.goal() })
  expect (day_off.goal is none) == (hour == 9)
}

test "what the next morning may look back at has none of this morning's readings" {
  (goal, readings) = (Sample {}.goal(), Sample {}.readings())
  expect DayLog { goal, readings }.after_morning() == readings[33..]
  expect DayLog { goal, readings: readings[..32] }.after_morning().is_empty()
  expect DayLog { goal: none, readings }.after_morning() == readings
}
