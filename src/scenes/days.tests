// The days of a scene, and made-up readings for them. Day 0 is its first, Monday 2027-03-01.
import time
import ../mornings { Reading }
import ../rooms { Room }
import ../samples { celsius, Sample }

// In UTC.
pub fn midnight(day: Int) -> Moment {
  (time.parse("2027-03-01T00:00:00Z") else panic("that's a time")) + 24h * day
}

pub fn date_of(day: Int) -> time.Date { time.date(midnight(day)) }

pub const evening = midnight(0) + 19h
pub const sunday = 6

// Each weekday from last Tuesday to today.
pub const past_week = [-6, -5, -4, -3, 0]

pub fn is_on(reading: Reading, day: Int) -> Bool { midnight(day) <= reading.at < midnight(day + 1) }

// A morning that takes two hours to warm, and is warm just as it opens.
pub fn sample_on(day: Int) -> Sample { Sample { midnight: midnight(day), heats_from: 6h } }

// ## Whole days

// The usual shop is `Room {}`. These two take 300 minutes, and stay warm until midnight.
pub const hall_room = Room { evening: 20.0, night: 14.0, minutes_per_degree: 50.0 }
pub const slow_room = Room { evening: 20.0, minutes_per_degree: 75.0 }

// From the midnight of `first_day` until `last`. Each morning is warm just as it opens.
pub fn days_like(room: Room, first_day: Int, last: Moment) -> List<Reading> {
  count = (last - midnight(first_day)).seconds() / 86_400 + 1
  days = List.filled_by(count, i => room.whole_day(midnight(first_day + i)))
  days.join([]).filter(reading => reading.at <= last)
}

// Its evenings are warm, so that its start comes of its mornings, and not of its latest reading.
pub fn shop_days(first_day: Int, last: Moment) -> List<Reading> {
  days_like(Room { evening: 20.0 }, first_day, last)
}

// Fifteen of the shop's days, until it has read `indoor` from 18:00 to 19:00.
pub fn shop_cooled_to(indoor: F64) -> List<Reading> {
  days_like(Room { evening: indoor }, -14, evening)
}

pub fn shop_mornings(days: [Int]) -> List<Reading> {
  days.flat_map(day => Room {}.morning(midnight(day)))
}

// Ten mornings until this evening, on each of which its heating began at the minute `starts`.
pub fn ten_days(room: Room, starts: Int? = none) -> List<Reading> {
  List.filled_by(10, i => room.day(midnight(i - 9), starts)).join([])
}

// The shop's fifteen days, of which some went another way.
pub fn shop_with(odd: Room, days: [Int], starts: Int? = none) -> List<Reading> {
  usual = shop_cooled_to(16.0).filter(reading => not days.any(day => is_on(reading, day)))
  usual + days.flat_map(day => odd.whole_day(midnight(day), starts))
}

// An office with heavy walls, which takes 320 minutes to warm on Mondays and 80 on other weekdays.
pub fn office_on(day: Int) -> Room {
  match day.floor_mod(7) {
    0 => Room { evening: 20.0, night: 12.0, minutes_per_degree: 40.0 }
    1..=4 => Room { evening: 20.0, minutes_per_degree: 20.0 }
    else => Room { target: 12, evening: 12.0, night: 12.0 }
  }
}

// ## Odd readings

pub type Indoor = Int where -10 <= it <= 25

// A reading every five minutes, with the heating off.
pub fn held_at(indoor: F64, from: Moment, until: Moment) -> List<Reading> {
  List.filled_by((until - from).seconds() / 300 + 1, i => Reading {
    at: from + 5m * i,
    indoor: celsius(indoor),
    outdoor: 5.0,
    is_heating: false,
    is_overridden: false,
  })
}

pub fn without(sensor: Str, reading: Reading) -> Reading {
  match sensor {
    "indoor" => Reading { ..reading, indoor: none }
    "outdoor" => Reading { ..reading, outdoor: none }
    else => panic("there's no such sensor")
  }
}

// Fifteen of the room's days, and then yesterday and today without one of the temperatures.
pub fn losing(sensor: Str, room: Room) -> List<Reading> {
  days_like(room, -16, midnight(-1) - 5m)
    + days_like(room, -1, evening).map(reading => without(sensor, reading))
}
