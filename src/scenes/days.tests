// The days of a scene, and made-up readings for them. Day 0 is its first, Monday 2027-03-01.
import time
import ../mornings { Reading }
import ../samples { Sample }

// Midnight UTC, this many days after the scene's first.
pub fn midnight(days: Int) -> Moment {
  (time.parse("2027-03-01T00:00:00Z") else panic("that's a time")) + 24h * days
}

pub fn date_of(day: Int) -> time.Date { time.date(midnight(day)) }

pub const evening = midnight(0) + 19h

pub const sunday = 6

pub fn is_on(reading: Reading, day: Int) -> Bool { midnight(day) <= reading.at < midnight(day + 1) }

// Each weekday from last Tuesday to today, the zone takes two hours to warm.
pub const past_week = [-6, -5, -4, -3, 0]

pub fn sample_on(days: Int) -> Sample { Sample { midnight: midnight(days), heats_from: 6h } }

// These reach 20 °C at 08:00, in 100 and 300 minutes.
pub const shop_day = Sample { indoor: 16.0, minutes_per_degree: 25.0, heats_from: 6h + 20m }

pub const hall_day = Sample { indoor: 14.0, minutes_per_degree: 50.0, heats_from: 3h }

// An office with heavy walls, which takes 320 minutes to warm on Mondays and 80 on other weekdays.
pub fn office_on(days: Int) -> Sample {
  day = Sample { midnight: midnight(days), indoor: 12.0 }
  match days.floor_mod(7) {
    0 => Sample { ..day, minutes_per_degree: 40.0, heats_from: 2h + 40m }
    1..=4 => Sample { ..day, indoor: 16.0, minutes_per_degree: 20.0, heats_from: 6h + 40m }
    else => Sample { ..day, heats_from: 24h }
  }
}

// A reading every five minutes, all day.
pub fn whole_day(sample: Sample) -> List<Reading> {
  List.filled_by(288, i => sample.reading_at(5m * i))
}

// A reading every five minutes, from the first of these days until `last`.
pub fn days_like(usual: Sample, first_day: Int, last: Moment) -> List<Reading> {
  days = List.filled_by((last - midnight(first_day)).seconds() / 86_400 + 1, i => Sample {
    ..usual,
    midnight: midnight(first_day + i),
  })

  days.flat_map(day => whole_day(day)).filter(reading => reading.at <= last)
}

pub fn held_at(indoor: F64, from: Moment, until: Moment) -> List<Reading> {
  unheated = Sample { midnight: from, indoor, heats_from: 24h }
  whole_day(unheated)
    .filter(reading => reading.at <= until)
    .map(reading => { Reading { ..reading, indoor: samples.celsius(indoor) } })
}

// Fifteen of the shop's days, until it has read `indoor` from 18:00 to 19:00.
pub fn shop_cooled_to(indoor: F64) -> List<Reading> {
  days_like(shop_day, -14, evening - 65m) + held_at(indoor, evening - 1h, evening)
}

pub fn without(sensor: Str, reading: Reading) -> Reading {
  match sensor {
    "indoor" => Reading { ..reading, indoor: none }
    "outdoor" => Reading { ..reading, outdoor: none }
    else => panic("there's no such sensor")
  }
}

// Fifteen such days, and then yesterday and today without one of the temperatures.
pub fn losing(sensor: Str, usual: Sample) -> List<Reading> {
  days_like(usual, -16, midnight(-1) - 5m)
    + days_like(usual, -1, evening).map(reading => without(sensor, reading))
}

pub type Indoor = Int where -10 <= it <= 25
