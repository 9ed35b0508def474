// A made-up zone that cools and warms the same way every day, for tests that need whole days.
import ./mornings { Reading }
import ./samples { celsius }

// It's open from 08:00 to 18:00, and it's always 5 °C outside. Times are minutes from midnight. By
// default it's the usual shop, which takes 100 minutes to warm from 16 °C to 20 °C.
pub data Room {
  target: Int = 20,
  evening: F64 = 16.0,        // from closing until midnight
  night: F64 = 16.0,          // from midnight until its heating starts
  cools_per_hour: F64 = 0.0,  // If it's still cooling, those two are what it reads at midnight.
  minutes_per_degree: F64 = 25.0,
  levels_off_at: F64? = none,  // short of its target, with the heating still on
  has_valve: Bool = false,     // If so, its heating is on from midnight, just to hold it.
  lag: Int = 0,                // how long its heating is on before it begins to warm
  pauses: List<Pause> = [],
  noise: [Noise; 7] = [0; 7],  // what its sensor adds, in turn
  swing: F64 = 0.0,  // From midnight, a thermostat takes it up by this much and back, each hour.
}

pub type Noise = Int where -1 <= it <= 1  // tenths of a degree

// The heater stops `after` this many minutes of heating.
pub data Pause { after: Int, minutes: Int, falls: F64 }

// Its readings for the 24 hours until 19:00, if its controller begins to heat at `starts`. With
// none, it's warm just as it opens.
pub fn Room.day(self, midnight: Moment, starts: Int? = none) -> List<Reading> {
  @readings_at(List.filled_by(288, i => 5 * i - 295), midnight, starts else @latest_start())
}

// The same, from midnight to midnight.
pub fn Room.whole_day(self, midnight: Moment, starts: Int? = none) -> List<Reading> {
  @readings_at(List.filled_by(288, i => 5 * i), midnight, starts else @latest_start())
}

// For slow tests, just a reading every quarter hour, from midnight to 09:00.
pub fn Room.morning(self, midnight: Moment) -> List<Reading> {
  @readings_at(List.filled_by(37, i => 15 * i), midnight, @latest_start())
}

fn Room.latest_start(self) -> Int { 8 * 60 - @minutes_needed() }

fn Room.readings_at(self, minutes: [Int], midnight: Moment, starts: Int) -> List<Reading> {
  List.filled_by(minutes.size, i => {
    minute = minutes[i]
    (indoor, is_heating) = @state_at(minute, starts)
    Reading {
      at: midnight + 1m * minute,
      indoor: celsius(indoor + F64(@noise[i % 7]) / 10.0),
      outdoor: 5.0,
      is_heating,
      is_overridden: false,
    }
  })
}

// Returns its temperature, and whether its heating is on.
fn Room.state_at(self, minute: Int, starts: Int) -> (F64, Bool) {
  if minute >= 18 * 60 { return @state_at(minute - 24 * 60, starts) }
  if minute < starts {
    return (
      @unheated_at(minute),
      minute >= 0 and (@has_valve or (@swing > 0.0 and minute % 60 < 30)),
    )
  }

  var indoor = @unheated_at(starts), left = max(minute - starts - @lag, 0)
  for pause in @pauses {
    if left < pause.after { break }
    indoor += F64(pause.after) / @minutes_per_degree
    left -= pause.after
    if left < pause.minutes {
      return (indoor - pause.falls * F64(left) / F64(pause.minutes), false)
    }

    indoor -= pause.falls
    left -= pause.minutes
  }

  heated = indoor + F64(left) / @minutes_per_degree
  top = max(F64(@target), @night)
  if @levels_off_at is some(level) {
    (min(heated, level), true)
  } else {
    (min(heated, top), heated < top)
  }
}

fn Room.unheated_at(self, minute: Int) -> F64 {
  cycling = @swing * F64(30 - (minute % 60 - 30).abs()) / 30.0
  (if minute < 0 { @evening } else { @night + cycling }) - @cools_per_hour * F64(minute) / 60.0
}

pub fn Room.opens_cold(self, starts: Int) -> Bool {
  celsius(@state_at(8 * 60, starts).0) < celsius(F64(@target) - 0.5)
}

// How long before opening its heating has to start, for it to be at its target by then.
pub fn Room.minutes_needed(self) -> Int {
  var minutes = 0
  while @state_at(8 * 60, 8 * 60 - minutes).0 < F64(@target) { minutes += 1 }
  minutes
}

// A reading every five minutes from midnight to 19:00, along straight lines through these minutes
// and temperatures. The heating is on just while it rises, and from 18:00 it's back where it began.
pub fn traced(midnight: Moment, points: [(Int, F64)]) -> List<Reading> {
  List.filled_by(229, i => {
    indoor = if 5 * i >= 18 * 60 { points[0].1 } else { along(points, 5 * i) }
    Reading {
      at: midnight + 5m * i,
      indoor: celsius(indoor),
      outdoor: 5.0,
      is_heating: along(points, 5 * i + 1) > along(points, 5 * i),
      is_overridden: false,
    }
  })
}

fn along(points: [(Int, F64)], minute: Int) -> F64 {
  next = points.find_where(((at, _)) => at > minute) else return points[points.size - 1].1
  if next == 0 { return points[0].1 }
  ((from, first), (until, last)) = (points[next - 1], points[next])
  first + (last - first) * F64(minute - from) / F64(until - from)
}

// How a morning went, for a controller that followed its start.
pub data Followed { minutes: Int, is_late: Bool, missed_comfort: Bool }
