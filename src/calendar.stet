// Local days, and the hours that a zone is open on each.
import json { Json }
import time { Date, TimeOfDay }
import zone

// One date in a site's time zone. It isn't 24 hours long if the clocks change.
pub data Day { date: Date, begins: Moment, ends: Moment }

pub fn day_of(clocks: zone.Zone, date: Date) -> Day {
  Day { date, begins: clocks.start_of_day(date), ends: clocks.start_of_day(shifted(date, 1)) }
}

// Only for dates near the present.
pub fn shifted(date: Date, days: Int) -> Date {
  date.plus_days(days) else panic("the date is at an end of the calendar")
}

pub data Span is Json { opens: TimeOfDay, closes: TimeOfDay }
  where opens < closes, "must close after it opens, on the same day"

// A holiday, or a date with hours of its own.
pub data SpecialDay is Json { date: Date, open: Span? }

pub type SpecialDays = List<SpecialDay>
  where it.size <= 400 and Set.of(it.map(day => day.date)).size == it.size,
    "must be at most 400 different dates"

// The zone is closed on a day that has none.
pub data Hours is Json {
  monday: Span? = none,
  tuesday: Span? = none,
  wednesday: Span? = none,
  thursday: Span? = none,
  friday: Span? = none,
  saturday: Span? = none,
  sunday: Span? = none,
  special_days: SpecialDays = [],
}

fn Hours.span_on(self, date: Date) -> Span? {
  if @special_days.first_where(day => day.date == date) is some(special) { return special.open }
  week = [@monday, @tuesday, @wednesday, @thursday, @friday, @saturday, @sunday]
  week[date.weekday() - 1]
}

// A zone has had longer to cool if it follows a day off.
pub data Opening { opens: Moment, closes: Moment, follows_day_off: Bool }

// Returns none if the zone is closed that day. Where a change of the clocks leaves a time in doubt,
// the zone opens at the earlier reading and closes at the later, so that nobody is left cold.
pub fn Hours.opening(self, clocks: zone.Zone, day: Day) -> Opening? {
  span = try @span_on(day.date)
  (opens, _) = earliest_and_latest(clocks, day.date, span.opens)
  (_, closes) = earliest_and_latest(clocks, day.date, span.closes)
  Opening {
    opens: max(opens, day.begins),
    closes: min(closes, day.ends),
    follows_day_off: @span_on(shifted(day.date, -1)) is none,
  }
}

// Whether the zone has yet to open on the day before this one.
pub fn Hours.opens_before(self, clocks: zone.Zone, day: Day, now: Moment) -> Bool {
  @opening(clocks, day_of(clocks, shifted(day.date, -1))) is some(eve) and now < eve.opens
}

fn earliest_and_latest(clocks: zone.Zone, date: Date, shown: TimeOfDay) -> (Moment, Moment) {
  match clocks.to_moment(zone.LocalTime { date, time: shown }) {
    :unique(moment) => (moment, moment)
    :ambiguous(first, last) | :skipped(first, last) => (first, last)
  }
}
