// Signs in a zone's history that a manager should look into.
import json { Json }
import ./mornings { Reading, Warmup }
import ./units { Celsius, Degrees }

// ## Slower warming

const recent_count = 5
const similar_weather: Degrees = 3.0
const min_references = 3
const max_references = 10
const slower_ratio = 1.25

// Returns by how many percent the zone warms more slowly than it used to, if three of its last five
// usable mornings were at least a quarter slower. `history` is oldest first.
pub fn slowdown_percent(history: [Warmup]) -> Int? {
  recent = history.last_items(recent_count)
  earlier = history[..history.size - recent.size]
  ratios =
    recent.filter_map(warmup => warmup.minutes_per_degree() / try former_pace(earlier, warmup))
  slow = ratios.filter(ratio => ratio >= slower_ratio)
  if 2 * slow.size <= recent_count { return none }
  ((median(slow) - 1.0) * 100.0).round().to_int() else panic("a pace is finite and more than 0")
}

// Only mornings of the same kind and in similar weather are compared, so that neither a day off nor
// winter is taken for a fault. And they're the oldest such, so that a slow decline can't drag its
// own yardstick along.
fn former_pace(earlier: [Warmup], like: Warmup) -> F64? {
  similar = earlier.filter(warmup => {
    warmup.goal.follows_day_off == like.goal.follows_day_off
      and (warmup.outdoor - like.outdoor).abs() <= similar_weather
  })

  if similar.size < min_references { return none }
  median(similar.first_items(max_references).map(warmup => warmup.minutes_per_degree()))
}

fn median(values: [F64]) -> F64 { values.sorted_by(value => value)[values.size / 2] }

// ## Failed sensors

pub type Sensor = indoor | outdoor
pub Sensor is Json

// Returns the sensors that none of the readings from `since` on has a temperature from. If there
// are no such readings, the fault is the controller's.
pub fn failed_sensors(readings: [Reading], since: Moment) -> List<Sensor> {
  recent = readings.filter(reading => reading.at >= since)
  if recent.is_empty() { return [] }
  Sensor.all.filter(sensor => recent.all(reading => sensor.temperature_in(reading) is none))
}

fn Sensor.temperature_in(self, reading: Reading) -> Celsius? {
  match self {
    :indoor => reading.indoor
    :outdoor => reading.outdoor
  }
}

// ## Forgotten overrides

// Returns when the override that's on at the last reading began. `readings` are in order.
pub fn override_since(readings: [Reading]) -> Moment? {
  first = (readings.find_last_where(reading => not reading.is_overridden) else -1) + 1
  readings.get(first)?.at
}

// Someone may want the heating their own way all day, but not in an empty building or overnight.
pub fn is_forgotten(lasted: Duration, is_open: Bool) -> Bool {
  lasted >= if is_open { 12h } else { 2h }
}
