import time

const midnight = Moment.epoch() + 24h
const today = Day { date: time.date(midnight), begins: midnight, ends: midnight + 24h }
const evening = midnight - 6h

fn open_at(opens: Duration) -> Opening {
  Opening { opens: midnight + opens, closes: midnight + 18h, follows_day_off: false }
}

fn wish(zone: Str, opens: Duration = 8h, minutes: model.Minutes = 60) -> Wish {
  estimate = Estimate { minutes, basis: :learned }
  Wish { zone, opening: open_at(opens), estimate, heater: 10_000, holding: 2000 }
}

fn planned(limit: Size, wishes: [Wish], now: Moment = evening) -> Plan {
  var plan = Plan(today, limit)
  plan.extend(limit, wishes, [], now)
  plan
}

fn alone(wanted: Wish, now: Moment = evening) -> Heating {
  planned(10_000, [wanted], now).bookings[0].heating(today, wanted.opening)
}

test "a start is the last quarter hour that's in time" {
  wanted = wish("shop", 7h + 1m * each(0..16), each(1, 14, 15, 16, 200))
  heating = alone(wanted)
  expect heating.warm_at <= wanted.opening.opens < heating.warm_at + 15m
  expect heating.warm_at <= heating.full_power_until < heating.warm_at + 15m
  expect heating.late_minutes == 0 and heating.brought_forward_minutes == 0
}

test "no start is before midnight or in the past, and the lateness is reported" {
  expect alone(wish("shop", 2h, 200)).start_at == midnight
  expect alone(wish("shop", 2h, 200)).late_minutes == 80
  expect alone(wish("shop"), midnight + 7h + 1s).late_minutes == 15
  expect alone(wish("shop", 8h, 2880)).full_power_until == midnight + 18h
}

test "lateness follows the hours as they are now" {
  booking = planned(10_000, [wish("shop")]).bookings[0]
  expect booking.heating(today, open_at(7h + 30m)).late_minutes == 30
  expect booking.heating(today, none).late_minutes == 0
}

test "a latecomer is fitted around the bookings that are there" {
  var plan = planned(12_000, [wish("shop")])
  plan.extend(12_000, [wish("loft")], [], evening)
  expect plan.bookings.map(booking => booking.run.start) == [28, 24]
  expect plan.bookings[1].heating(today, open_at(8h)).brought_forward_minutes == 60
  expect plan.demand()[23..33]
    == [0, 10_000, 10_000, 10_000, 10_000, 12_000, 12_000, 12_000, 12_000, 4000]
}

test "room is left for a zone that was booked on another supply" {
  var plan = Plan(today, 12_000)
  plan.extend(12_000, [wish("loft")], [planned(10_000, [wish("shop")]).bookings[0].run], evening)
  expect plan.bookings[0].run.start == 24
}

test "a plan takes on a lower limit only if it's within it, and otherwise books no more" {
  var plan = planned(30_000, [wish("shop"), wish("loft")])
  plan.extend(19_999, [wish("barn", 12h)], [], evening)
  expect plan.limit == 30_000 and plan.bookings.size == 2
  plan.extend(20_000, [wish("barn", 12h)], [], evening)
  expect plan.limit == 20_000 and plan.bookings.size == 3
}
