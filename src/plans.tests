import time

const midnight = Moment.epoch() + 24h
const today = Day { date: time.date(midnight), begins: midnight, ends: midnight + 24h }
const evening = midnight - 6h

fn open_at(opens: Duration) -> Opening {
  Opening { opens: midnight + opens, closes: midnight + 18h, follows_day_off: false }
}

fn wish(zone: Str, opens: Duration = 8h, minutes: model.Minutes = 60) -> Wish {
  estimate = Estimate { minutes, basis: :learned }
  Wish { zone, opening: open_at(opens), estimate, heater: 10_000, holding: 2000 }
}

fn planned(limit: Size, wishes: [Wish], now: Moment = evening) -> Load {
  var load = Load(Plan(today, limit), [], now)
  load.extend(limit, wishes, now)
  load
}

fn alone(wanted: Wish, now: Moment = evening) -> Heating {
  planned(10_000, [wanted], now).plan.bookings[0].heating(today, wanted.opening)
}

test "a start is the last quarter hour that's in time" {
  wanted = wish("shop", 7h + 1m * each(0..16), each(1, 14, 15, 16, 200))
  heating = alone(wanted)
  expect heating.warm_at <= wanted.opening.opens < heating.warm_at + 15m
  expect heating.warm_at <= heating.full_power_until < heating.warm_at + 15m
  expect heating.late_minutes == 0 and heating.brought_forward_minutes == 0
}

test "no start is before midnight or in the past, and the lateness is reported" {
  expect alone(wish("shop", 2h, 200)).start_at == midnight
  expect alone(wish("shop", 2h, 200)).late_minutes == 80
  expect alone(wish("shop"), midnight + 7h + 1s).late_minutes == 15
  expect alone(wish("shop", 8h, 2880)).full_power_until == midnight + 18h
}

test "lateness follows the hours as they are now" {
  booking = planned(10_000, [wish("shop")]).plan.bookings[0]
  expect booking.heating(today, open_at(7h + 30m)).late_minutes == 30
  expect booking.heating(today, none).late_minutes == 0
}

test "a latecomer is fitted around the bookings that are there" {
  var load = planned(12_000, [wish("shop")])
  load.extend(12_000, [wish("loft")], evening)
  expect load.plan.bookings.map(booking => booking.run.start) == [28, 24]
  expect load.plan.bookings[1].heating(today, open_at(8h)).brought_forward_minutes == 60
  expect load.demand()[23..33]
    == [0, 10_000, 10_000, 10_000, 10_000, 12_000, 12_000, 12_000, 12_000, 4000]
}

// It's at full power from 07:00 to 08:00.
fn shop_run() -> Run { planned(10_000, [wish("shop")]).plan.bookings[0].run }

test "room is left for a zone that was booked on another supply" {
  var load = Load(Plan(today, 12_000), [shop_run()], evening)
  load.extend(12_000, [wish("loft")], evening)
  expect load.plan.bookings[0].run.start == 24
}

test "a moved zone counts in a quarter hour until that's over" {
  plan = planned(12_000, [wish("loft")]).plan
  now = midnight + 8h - each(1us, 0s)
  load = Load(plan, [shop_run()], now)
  is_warming = now < midnight + 8h
  expect load.is_over_during(shop_run(), 12_000, now) == is_warming
  expect load.demand()[30..33] == [10_000, if is_warming { 20_000 } else { 10_000 }, 4000]
}

test "only the quarter hours that a moved zone heats in can keep it out" {
  run = Run { ..shop_run(), holding: each(0, 1) }
  load = Load(planned(20_000, [wish("loft", 12h), wish("barn", 12h)]).plan, [run], evening)
  expect load.is_over_during(run, 12_000, evening) == (run.holding > 0)
}

test "a move that was never checked is shown in full, and stops more being booked" {
  var load = Load(planned(12_000, [wish("loft")]).plan, [shop_run()], evening)
  load.extend(12_000, [wish("barn", 12h)], evening)
  expect load.demand().max() == some(20_000) and load.plan.limit == 20_000
  expect not load.is_within(12_000) and load.plan.bookings.size == 1
}

test "a plan takes on a lower limit only if it's within it, and otherwise books no more" {
  var load = planned(30_000, [wish("shop"), wish("loft")])
  load.extend(19_999, [wish("barn", 12h)], evening)
  expect load.plan.limit == 30_000 and load.plan.bookings.size == 2
  load.extend(20_000, [wish("barn", 12h)], evening)
  expect load.plan.limit == 20_000 and load.plan.bookings.size == 3
}
