// Made-up mornings, for the tests of several modules.
import ./mornings { Goal, Reading, Warmup }
import ./units { Celsius, Degrees }

// A night at one indoor temperature, and then a steady warm-up to 20 °C, for opening at 08:00.
pub data Sample {
  midnight: Moment = Moment.epoch(),
  indoor: F64 = 14.0,
  outdoor: F64 = 5.0,
  minutes_per_degree: F64 = 20.0,
  heats_from: Duration = 4h,
  follows_day_off: Bool = false,
}

pub fn celsius(value: F64) -> Celsius {
  Degrees.from_float(value, :half_even) else panic("not a temperature")
}

pub fn Sample.goal(self) -> Goal {
  Goal { opens: @midnight + 8h, target: 20.0, follows_day_off: @follows_day_off }
}

pub fn Sample.reading_at(self, since_midnight: Duration) -> Reading {
  heated = max((since_midnight - @heats_from).float_seconds(), 0.0) / 60.0
  Reading {
    at: @midnight + since_midnight,
    indoor: celsius(min(@indoor + heated / @minutes_per_degree, 20.0)),
    outdoor: celsius(@outdoor),
    is_heating: since_midnight >= @heats_from,
    is_overridden: false,
  }
}

// One every quarter hour, from midnight to 09:00.
pub fn Sample.readings(self) -> List<Reading> { List.filled_by(37, i => @reading_at(15m * i)) }

pub fn Sample.warmup(self) -> Warmup {
  verdict = mornings.judge(@midnight, @goal(), @readings()).verdict
  :usable(warmup) = verdict else panic("the sample isn't usable")
  warmup
}
