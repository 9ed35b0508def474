// These tests break each rule in `State.rules` on purpose. The routes never do, so nothing else
// would notice if a rule were weakened or removed.

import ./model
import ./mornings { judge }
import ./samples { Sample }

const mill = Site {
  name: "Mill",
  time_zone: "UTC",
  founder: "ann",
  starts_final_at: time.time_of_day(Moment.epoch()),
}

const feeder = Supply { name: "Feeder", limit: 10_000 }

const shop = Zone {
  name: "Shop",
  target: 20.0,
  heater: 8000,
  holding: 1000,
  default_minutes: 180,
  supply: "feeder",
}

const today = calendar.day_of(time_zones.Zone.new_utc(), time.date(Moment.epoch()))
const plan_key: (Text, Date, Text) = ("mill", today.date, "feeder")

// Books these zones one after another.
fn plan_of(limit: Size, zones: [Text]) -> Private<Plan> {
  opening = calendar.Opening {
    opens: today.begins + 8h,
    closes: today.ends,
    follows_day_off: false,
  }

  estimate = model.Estimate { minutes: 60, basis: :learned }
  var load = plans.Load(Plan(today, limit), [], today.begins)
  for zone in zones {
    wish = plans.Wish { zone, opening, estimate, heater: 8000, holding: 1000 }
    load.extend(limit, [wish], today.begins)
  }

  Private("mill", load.plan)
}

// A site that Ann manages, and where Tom rents the shop.
fn mill_state() -> State {
  var before = State {}
  before.sites.put("mill", Private("mill", mill))
  before.seats.put(("mill", "ann"), :manager)
  before.seats.put(("mill", "tom"), :tenant(["shop"]))
  before.supplies.put(("mill", "feeder"), Private("mill", feeder))
  for zone in ["shop", "loft"] { before.zones.put(("mill", zone), Private("mill", shop)) }
  before.plans.put(plan_key, plan_of(10_000, ["shop"]))
  before
}

// Returns whether the rules let `user_id` make this edit.
fn is_allowed(user_id: Str, make_edit: fn(edit State)) -> Bool {
  is_allowed_from(mill_state(), user_id, make_edit)
}

fn is_allowed_from(before: State, user_id: Str, make_edit: fn(edit State)) -> Bool {
  var after = copy before, tx = saved_state.fake_tx(user_id, Moment.epoch())
  make_edit(edit after)
  saved_state.run_rules(before, after, edit tx)
  tx.broken_rule is none
}

test "a row belongs to the site in its key" {
  expect is_allowed("ann", state => state.sites.put("barn", Private("barn", mill)))
  expect not is_allowed("ann", state => state.sites.put("barn", Private("mill", mill)))
}

test "only its managers set a site up" {
  user = each("ann", "tom", "stranger", "")
  expect is_allowed(user, state => state.sites.remove("mill")) == (user == "ann")
  expect is_allowed(user, state => state.zones.remove(("mill", "shop"))) == (user == "ann")
  expect is_allowed(user, state => state.seats.put(("mill", "tom"), :manager)) == (user == "ann")
  expect is_allowed(user, state => state.supplies.put(("mill", "b"), Private("mill", feeder)))
    == (user == "ann")
}

test "only a manager records what a deleted zone still draws, and only in its own site" {
  (user, owner) = (each("ann", "tom", "key:1"), each("mill", "barn"))
  run = Run { start: 20, holds: 32, ends: 72, heater: 8000, holding: 1000 }
  left = Private(owner, Leftover { supply: "feeder", run })
  expect is_allowed(user, state => state.leftovers.put(("mill", today.date, "hut"), left))
    == (user == "ann" and owner == "mill")
}

test "a forecast belongs to its site, and no tenant, stranger or other key changes it" {
  (user, owner) = (each("ann", "tom", "stranger", "key:1"), each("mill", "barn"))
  frost = Forecast {
    issued_at: today.begins,
    points: [weather.Point { at: today.ends, outdoor: -4.5 }],
  }

  expect is_allowed(user, state => state.forecasts.put("mill", Private(owner, frost)))
    == (user == "ann" and owner == "mill")
}

test "a tenant may leave, but not take another zone" {
  expect is_allowed("tom", state => state.seats.remove(("mill", "tom")))
  expect not is_allowed("tom", state => state.seats.put(("mill", "tom"), :tenant(["loft"])))
}

test "a site has a manager" {
  expect not is_allowed("ann", state => state.seats.remove(("mill", "ann")))
  expect is_allowed("ann", state => state.seats.remove(("mill", "tom")))
}

test "only a zone's tenants and managers set its hours" {
  (user, zone) = (each("ann", "tom", "stranger"), each("shop", "loft"))
  expect is_allowed(user, state => state.hours.put(("mill", zone), Private("mill", Hours {})))
    == (user == "ann" or (user == "tom" and zone == "shop"))
}

test "only a controller changes a zone's history" {
  user = each("ann", "tom", "key:1")
  key: (Text, Text, Date) = ("mill", "shop", time.date(Moment.epoch()))
  expect is_allowed(user, state => state.logs.put(key, Private("mill", DayLog { goal: none })))
    == (user == "key:1")
}

test "only its managers make, change or remove a choice of a site's mornings" {
  (user, owner) = (each("ann", "tom", "stranger", "key:1", ""), each("mill", "barn"))
  key: (Text, Text, Date) = ("mill", "shop", today.date)
  choice = Private(owner, Choice { counts: true })
  var chosen = mill_state()
  chosen.choices.put(key, Private("mill", Choice { counts: false }))
  for before in [mill_state(), copy chosen] {
    expect is_allowed_from(before, user, state => state.choices.put(key, choice))
      == (user == "ann" and owner == "mill")
  }

  expect is_allowed_from(chosen, user, state => state.choices.remove(key)) == (user == "ann")
}

test "nothing is learned from a spoiled morning" {
  key: (Text, Text, Date) = ("mill", "shop", today.date)
  (goal, whole) = (Sample {}.goal(), Sample {}.readings())
  morning = Private("mill", judge(today.begins, goal, whole))
  expect not is_allowed("key:1", state => state.mornings.put(key, morning))

  at = each(1, 32, 33)  // The zone opens at reading 32.
  var readings = copy whole
  match each("override", "indoor", "outdoor", "silence") {
    "override" => readings[at].is_overridden = true
    "indoor" => readings[at].indoor = none
    "outdoor" => readings[at].outdoor = none
    else => _ = readings.remove(at)
  }

  is_saved = is_allowed("key:1", state => {
    state.mornings.put(key, morning)
    state.logs.put(key, Private("mill", DayLog { goal, readings }))
  })

  expect is_saved == (at == 33)
}

test "a late reading can't be saved without judging its morning again" {
  key: (Text, Text, Date) = ("mill", "shop", today.date)
  var log = DayLog { goal: Sample {}.goal(), readings: Sample {}.readings() }, before = mill_state()
  before.mornings.put(key, Private("mill", judge(today.begins, Sample {}.goal(), log.readings)))
  before.logs.put(key, Private("mill", log))
  is_overridden = each(true, false)
  log.add([Reading { ..log.readings[3], at: log.readings[3].at + 1m, is_overridden }])
  expect is_allowed_from(before, "key:1", state => state.logs.put(key, Private("mill", log)))
    == not is_overridden
  expect is_allowed_from(before, "key:1", state => state.logs.remove(key))
}

test "a plan is made under its supply's limit" {
  limit = each(10_000, 10_001)
  expect is_allowed("key:1", state => state.plans.put(plan_key, plan_of(limit, ["shop", "loft"])))
    == (limit == 10_000)
}

test "a final start never changes" {
  expect not is_allowed("key:1", state => state.plans.put(plan_key, plan_of(10_000, [
    "loft", "shop",
  ])))
  expect not is_allowed("key:1", state => state.plans.put(plan_key, plan_of(10_000, [])))
  expect not is_allowed("ann", state => state.plans.remove(plan_key))
}

test "a zone that has a final start gets no other" {
  zone: Text = each("shop", "loft")
  key: (Text, Date, Text) = ("mill", today.date, no_supply)
  expect is_allowed("key:1", state => state.plans.put(key, plan_of(10_000, [zone])))
    == (zone == "loft")
  expect is_allowed("key:1", state => state.plans.put(plan_key, plan_of(10_000, ["shop", zone])))
    == (zone == "loft")
}

test "a site's time zone never changes" {
  time_zone = each("UTC", "Asia/Tokyo")
  renamed = Private("mill", Site { ..mill, name: "Barn", time_zone })
  expect is_allowed("ann", state => state.sites.put("mill", renamed)) == (time_zone == "UTC")
}
