// The reply that tells anyone a zone's start.
import json { Json }
import time { Date }
import zone as time_zones
import ./calendar { Day, Opening }
import ./plans { Booking, Heating }

pub type Status = planned | closed | no_room

// A zone's start, as every route shows it.
pub type Start {
  pub readonly zone: Text,
  pub readonly name: Text,
  pub readonly date: Date,
  pub readonly status: Status,
  pub readonly final: Bool,
  pub readonly late: Bool,
  pub readonly opens_at: Moment?,
  pub readonly closes_at: Moment?,
  pub readonly local_start: Text?,
  pub readonly heating: Heating?,
  pub readonly unheated_from: Moment?,
  pub readonly forecast_late_minutes: Int?,
}
  // A zone that opens is called late unless it's warm by then, and is still being kept warm.
  claim @late
    == (@opens_at is some(opens)
      and not (@heating is some(told) and told.warm_at <= opens <= told.hold_until))
  // If its heating ends before it closes, it says from when it's open and unheated.
  claim if @heating is some(told) and @closes_at is some(closes) and told.hold_until < closes {
    @opens_at is some(opens) and @unheated_from == some(max(told.hold_until, opens))
  } else {
    @unheated_from is none
  }

pub Start is Json { skip closes_at }

pub spec fn Start.has_hours(self, opening: Opening?) -> Bool {
  @opens_at == opening?.opens and @closes_at == opening?.closes
}

// Whether the start tells a controller to draw just what was booked.
pub spec fn Start.tells(self, booking: Booking, day: Day) -> Bool {
  @heating is some(told)
    and told.start_at == day.begins + 15m * booking.run.start
    and told.full_power_until == day.begins + 15m * booking.run.holds
    and told.hold_until == day.begins + 15m * booking.run.ends
    and told.heater_watts == booking.run.heater
    and told.holding_watts == booking.run.holding
    and told.warm_at == told.start_at + 1m * booking.estimate.minutes
    and told.basis == booking.estimate.basis
    and told.outdoor_c == booking.estimate.weather?.outdoor
    and told.weather == booking.estimate.weather?.source
}

// Where a zone stands in its day's plan.
pub type Standing = unbooked | drafted(Booking) | final(Booking, forecast_late_minutes: Int?)

fn Standing.booking(self) -> Booking? {
  match self {
    :unbooked => none
    :drafted(booking) | :final(booking, _) => booking
  }
}

pub fn Start.of(
  id: Str,
  name: Str,
  clocks: time_zones.Zone,
  day: Day,
  opening: Opening?,
  standing: Standing,
) -> Start {
  // A zone that opens is called late unless it has a start that leaves its whole warm-up time, and
  // is kept warm from then until it opens.
  claim result.late
    == (opening is some(open)
      and not (standing.booking() is some(booked)
        and day.begins + 15m * booked.run.start + 1m * booked.estimate.minutes <= open.opens
        and open.opens <= day.begins + 15m * booked.run.ends))

  claim result.zone == id and result.date == day.date and result.has_hours(opening)
  claim if standing.booking() is some(booked) {
    result.tells(booked, day)
  } else {
    result.heating is none
  }

  booking = standing.booking()
  heating = booking.map(booked => booked.heating(day, opening))
  Start {
    zone: id,
    name,
    date: day.date,
    status: if booking is not none {
      :planned
    } else if opening is none {
      :closed
    } else {
      :no_room
    },
    final: standing is :final(_, _),
    late: opening is some(open) and not (heating is some(told) and told.is_warm_at(open.opens)),
    opens_at: opening?.opens,
    closes_at: opening?.closes,
    local_start: heating.map(told => clocks.format("%H:%M", told.start_at)),
    heating,
    unheated_from: if opening is some(open) { heating?.unheated_from(open) } else { none },
    forecast_late_minutes: if standing is :final(_, minutes) { minutes } else { none },
  }
}
