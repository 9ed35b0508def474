const midnight = Moment.epoch() + 48h
const evening = midnight - 5h

// The points' times are from midnight.
fn issued(issued_at: Moment, points: [(Duration, Celsius)]) -> Forecast {
  Forecast {
    issued_at,
    points: points.map(((after, outdoor)) => Point { at: midnight + after, outdoor }),
  }
}

test "a forecast's points count from midnight through the opening, and no others do" {
  frost = issued(evening, [(-1s, -30.0), (0h, -2.0), (3h, 0.0), (6h, -10.0), (6h + 1s, -20.0)])
  expect frost.temperature_for(midnight, midnight + 5h, evening) == some(-2.0)
  expect frost.temperature_for(midnight, midnight + 6h, evening) == some(-10.0)
}

test "a forecast covers nothing once it's over 24 hours old" {
  frost = issued(evening, [(3h, -5.0)])
  expect frost.temperature_for(midnight, midnight + 6h, evening + 24h) == some(-5.0)
  expect frost.temperature_for(midnight, midnight + 6h, evening + 24h + 1us) is none
}

test "a forecast that's issued in the night needs points only from then on" {
  now = midnight + 4h
  frost = issued(now, [(1h, -20.0), (7h, -5.0)])
  expect frost.temperature_for(midnight, midnight + 8h, now) == some(-5.0)
  expect frost.temperature_for(midnight, midnight + 6h, now) is none
  expect frost.temperature_for(midnight, midnight + 1h, now) is none
}

type Hour = Int where -3 <= it < 13  // from midnight

// Every point is on the hour, so a part of over three hours lacks one just if three whole hours in
// a row do, between the ends.
test "a morning is covered just if it has a point, and no part of over three hours lacks one" (
  hourly: [Celsius?; 16],
  dropped: [Bool; 16],
  issued_hour: Hour,
  opens: Hour,
) {
  var points = List<(Duration, Celsius)>(), in_stretch = Map<Int, Celsius>()
  from = max(issued_hour, 0)
  for i, temperature in hourly {
    if dropped[i] { continue }
    (hour, outdoor) = (i - 3, temperature else continue)
    points.push((1h * hour, outdoor))
    if from <= hour <= opens { in_stretch[hour] = outdoor }
  }

  var lacks_one = false
  for hour in from..opens - 3 {
    if [1, 2, 3].all(later => not in_stretch.has(hour + later)) { lacks_one = true }
  }

  now = midnight + 1h * issued_hour
  expect issued(now, points).temperature_for(midnight, midnight + 1h * opens, now)
    == if lacks_one { none } else { in_stretch.values().min() }
}
