// Scenes in which zones that have final starts are put on other supplies, or deleted.
import json
import tasks
import time
import server/scenarios { kill, start, wait, Reply, TestClient }
import ../main { with_server }
import ./actions {
  add_shop, add_supply, collect, new_site, put_on, set_hours, supply_form, weekdays, TestZone,
  ZoneForm,
}
import ./days { midnight }
import ./replies { drawn_at, start_of, Told }

with scenarios

// Two shops on these supplies, whose controllers are both told at 19:00 to start at 05:00.
fn add_final_shops(manager: TestClient, site: Str, supplies: [Text?; 2]) -> List<TestZone> {
  shops = supplies.map(supply => add_shop(manager, site, form: ZoneForm { supply }))
  wait(10h)
  for (_, controller) in shops {
    given = collect(controller)
    expect given.text_at("local_start") == "05:00" and given.json_at("final") == "true"
  }

  shops.map(((zone, _)) => zone)
}

test "a zone can't be put on a supply that its final start would overload, until that's over" {
  with_server(() => {
    (ann, site) = new_site()
    supply = add_supply(ann, site, 12_000)
    b = add_final_shops(ann, site, [supply, none])[1]
    renamed = json.encode(ZoneForm { name: "Loft", supply })
    refused = ann.put(b.path, renamed)
    expect refused.status() == 409 and refused.text_at("error") == "over_limit"
    expect refused.text_at("message").contains("2027-03-02")
    kept = ann.get("{site}/zones")
    expect kept.text_at("zones.1.name") == "Shop" and not kept.json_at("zones.1").contains(supply)

    wait(12h + 59m)
    expect ann.put(b.path, renamed).status() == 409
    wait(each(1m, 2h + 1m))
    expect ann.put(b.path, renamed).status() == 200
    today = ann.get("{site}/plan?day=today")
    for quarter in 40..72 {
      expect today.int_at("supplies.0.demand_watts.{quarter}") == 4000
    }

    expect today.int_at("supplies.0.peak_watts") <= today.int_at("supplies.0.limit_watts")
    tomorrow = ann.get("{site}/plan")
    expect [0, 1].map(i => tomorrow.text_at("starts.{i}.local_start")).sorted()
      == ["02:00", "05:00"]
  })
}

test "a zone that just fits is counted once on its new supply, and holds back a lower limit" {
  with_server(() => {
    (ann, site) = new_site()
    supply = add_supply(ann, site, 20_000)
    shops = add_final_shops(ann, site, [supply, none])
    expect put_on(ann, shops[1], supply).status() == 200
    plan = ann.get("{site}/plan")
    expect [0, 1].all(i => plan.text_at("starts.{i}.local_start") == "05:00")
    expect plan.int_at("supplies.0.peak_watts") == 20_000

    expect put_on(ann, shops[0], none).status() == 200
    expect put_on(ann, shops[0], supply).status() == 200
    expect ann.get("{site}/plan").int_at("supplies.0.peak_watts") == 20_000

    lowered = ann.put("{site}/supplies/{supply}", supply_form(ann, 12_000))
    expect lowered.text_at("applies_from") == "2027-03-03"
    expect ann.get("{site}/plan").int_at("supplies.0.limit_watts") == 20_000
    expect put_on(ann, shops[1], supply).status() == 200  // It's there already.
  })
}

test "a new supply counts the zones that are put on it" {
  with_server(() => {
    (ann, site) = new_site()
    shops = add_final_shops(ann, site, [none, none])
    supply = add_supply(ann, site, 12_000)
    expect put_on(ann, shops[0], supply).status() == 200
    expect ann.get("{site}/plan").int_at("supplies.0.peak_watts") == 10_000
    refused = put_on(ann, shops[1], supply)
    expect refused.status() == 409 and refused.text_at("error") == "over_limit"
  })
}

test "a moved zone that's deleted still counts on its supply, for as long as it was told to heat" {
  with_server(() => {
    (ann, site) = new_site()
    moved = add_final_shops(ann, site, [none, none])
    supply = add_supply(ann, site, 12_000)
    expect put_on(ann, moved[0], supply).status() == 200
    expect ann.delete(moved[0].path).status() == 204
    kill()
    start([])
    expect put_on(ann, moved[1], supply).status() == 409
    (_, newcomer) = add_shop(ann, site, form: ZoneForm { supply })
    expect collect(newcomer).text_at("local_start") == "02:00"
    expect ann.get("{site}/plan").int_at("supplies.0.peak_watts") == 12_000

    wait(24h)
    expect collect(newcomer).text_at("local_start") == "05:00"
  })
}

test "a supply and a site can be deleted while a deleted zone's start still counts" {
  with_server(() => {
    (ann, site) = new_site()
    shops = add_final_shops(ann, site, [none, none])
    supply = add_supply(ann, site, 12_000)
    expect put_on(ann, shops[0], supply).status() == 200
    for shop in shops { expect ann.delete(shop.path).status() == 204 }
    expect ann.delete("{site}/supplies/{supply}").status() == 204
    expect ann.get("{site}/plan").int_at("supplies.0.peak_watts") == 10_000
    expect ann.delete(site).status() == 204
  })
}

test "after a limit is lowered, the plan shows the one that moved zones were let in under" {
  with_server(() => {
    (ann, site) = new_site()
    shops = add_final_shops(ann, site, [none, none])
    supply = add_supply(ann, site, 30_000)
    for shop in shops { expect put_on(ann, shop, supply).status() == 200 }
    lowered = ann.put("{site}/supplies/{supply}", supply_form(ann, 12_000))
    expect lowered.text_at("applies_from") == "2027-03-03"
    plan = ann.get("{site}/plan")
    expect plan.int_at("supplies.0.peak_watts") == 20_000
    expect plan.int_at("supplies.0.limit_watts") == 30_000
  })
}

test "whatever fails, moves and a start that race for a supply's room never overload it" {
  with_server(() => {
    (ann, site) = new_site()
    moved = add_final_shops(ann, site, [none, none])
    supply = add_supply(ann, site, 12_000)
    (resident, controller) = add_shop(ann, site, form: ZoneForm { supply })
    replies = simulate(() => tasks.map_index(3, i => {
      if i == 2 { collect(controller) } else { put_on(ann, moved[i], supply) }
    }))

    expect replies[..2].count(reply => reply.end is :status(200)) <= 1
    expect collect(controller).json_at("final") == "true"
    zones = ann.get("{site}/zones")
    var told = List<Reply>()
    for i, zone in moved + [resident] {
      if zones.json_at("zones.{i}").contains(supply) { told.push(start_of(ann, zone)) }
    }

    for quarter in 0..96 { expect drawn_at(midnight(1) + 15m * quarter, told) <= 12_000 }
  })
}

data ShownStart is json.Json { zone: Text, final: Bool, heating: Told? }

data ShownLoad is json.Json {
  supply: Text,
  limit_watts: Int,
  peak_watts: Int,
  demand_watts: List<Int>,
}

data ShownPlan is json.Json {
  begins_at: Moment,
  starts: List<ShownStart>,
  supplies: List<ShownLoad>,
}

data ShownSupply is json.Json { applies_from: time.Date? }

type ShopNumber = Int where 0 <= it <= 3
type SupplyNumber = Int where 0 <= it <= 1

table Rating | watts: Int {
  for_one    | 10_000
  in_turns   | 12_000
  for_two    | 20_000
  for_all    | 30_000
}

table Heater | watts: Int | holding: Int {
  usual      | 10_000     | 2000
  small      | 4000       | 0
  large      | 18_000     | 6000
}

table Pause | length: Duration {
  minutes   | 10m
  hours     | 3h
  overnight | 13h
}

data Shop { zone: TestZone, controller: TestClient, supply: SupplyNumber?, heater: Heater = :usual }

// A final start, and the supply that its zone was on when it was made.
data FinalStart { zone: Text, told: Told, booked_on: SupplyNumber? }

// A site with two supplies and up to four shops, and what a manager could write down about it.
type Ledger {
  manager: TestClient,
  site: Text,
  supplies: List<Text>,
  limits: List<Int>,
  shops: List<Shop> = [],
  deleted: List<Shop> = [],
  finals: List<FinalStart> = [],
  now: Moment = midnight(0) + 9h,
}

// Deleting a zone neither unplugs its heater nor tells its controller to stop.
fn Ledger.is_on(self, zone: Str, supply: SupplyNumber) -> Bool {
  (@shops + @deleted).any(shop => shop.zone.id == zone and shop.supply == some(supply))
}

// The final starts of the zones that are on the supply, or were booked on it.
fn Ledger.counted_at(self, supply: SupplyNumber, moment: Moment) -> Int {
  @finals
    .filter(start => @is_on(start.zone, supply) or start.booked_on == some(supply))
    .sum(start => start.told.drawn_at(moment))
}

// When each quarter hour of this day begins, if it isn't over.
fn Ledger.quarters_left(self, day_begins: Moment) -> List<Moment> {
  List.filled_by(96, i => day_begins + 15m * i).filter(begins => begins + 15m > @now)
}

fn Ledger.form(self, supply: SupplyNumber?, heater: Heater) -> ZoneForm {
  ZoneForm {
    supply: supply.map(number => @supplies[number]),
    heater_watts: heater.watts,
    holding_watts: heater.holding,
  }
}

fn Ledger.add(edit self, supply: SupplyNumber?, heater: Heater) {
  (zone, controller) = add_shop(@manager, @site, form: @form(supply, heater))
  @shops.push(Shop { zone, controller, supply, heater })
}

fn Ledger.change(edit self, shop: Int, to: SupplyNumber?, heater: Heater) {
  before = @shops[shop]
  reply = @manager.put(before.zone.path, json.encode(@form(to, heater)))
  @shops[shop] = Shop { ..before, supply: to, heater }
  today = time.date(@now).start_of_day()
  if to != before.supply and to is some(supply) {
    for moment in @quarters_left(today) + @quarters_left(today + 24h) {
      heats = @finals.any(start => start.zone == before.zone.id and start.told.drawn_at(moment) > 0)
      if heats and @counted_at(supply, moment) > @limits[supply] {
        expect reply.status() == 409 and reply.text_at("message").contains("{time.date(moment)}")
        @shops[shop] = before
        return
      }
    }
  }

  expect reply.status() == 200
}

// The controller is told just what the plan then shows.
fn Ledger.ask(self, shop: Int, day: Str) {
  told = collect(@shops[shop].controller, day)
  expect told.status() == 200
  expect told.body == @manager.get("{@site}/plan?day={day}").json_at("starts.{shop}")
}

// Takes note of new final starts, and returns the drafts with their supplies.
fn Ledger.note_starts(edit self, plan: ShownPlan) -> List<(SupplyNumber?, Told)> {
  expect plan.starts.map(start => start.zone) == @shops.map(shop => shop.zone.id)
  var drafts = List<(SupplyNumber?, Told)>()
  for i, start in plan.starts {
    known = @finals.find_where(it => {
      it.zone == start.zone and time.date(it.told.start_at) == time.date(plan.begins_at)
    })

    if known is some(at) {
      expect start.final and start.heating == some(@finals[at].told)
    } else if start.heating is some(told) {
      Shop { supply, heater, .. } = @shops[i]
      expect told.heater_watts == heater.watts and told.holding_watts == heater.holding
      if start.final {
        @finals.push(FinalStart { zone: start.zone, told, booked_on: supply })
      } else {
        drafts.push((supply, told))
      }
    }
  }

  drafts
}

// Expects the plan to show all that will be drawn, and a limit to be put off only for an overload.
fn Ledger.check_plans(edit self) {
  var applies_from: [time.Date?; 2] = [none, none]
  for day in ["today", "tomorrow"] {
    plan = json.decode<ShownPlan>(@manager.get("{@site}/plan?day={day}").body)
    drafts = @note_starts(plan)
    for supply, id in @supplies {
      load = plan.supplies.first_where(it => it.supply == id)
      if load is some(shown) {
        expect shown.demand_watts.max() == some(shown.peak_watts)
        expect shown.peak_watts <= shown.limit_watts
        if shown.peak_watts <= @limits[supply] {
          expect shown.limit_watts == @limits[supply]
        } else {
          expect not drafts.any(((on, _)) => on == some(supply))
          applies_from[supply] = time.date(plan.begins_at + 24h)
        }
      }

      drafted = drafts.filter(((on, _)) => on == some(supply))
      for moment in @quarters_left(plan.begins_at) {
        watts = @counted_at(supply, moment) + drafted.sum(((_, it)) => it.drawn_at(moment))
        quarter = (moment - plan.begins_at).seconds() / 900
        expect (load.map(shown => shown.demand_watts[quarter]) else 0) == watts
      }
    }
  }

  listed = json.decode<List<ShownSupply>>(@manager.get("{@site}/supplies").json_at("supplies"))
  expect listed.map(supply => supply.applies_from) == applies_from.list()
}

type Step =
  | add(SupplyNumber?, Heater)
  | delete(ShopNumber)
  | move(ShopNumber, SupplyNumber?)
  | set_heater(ShopNumber, Heater)
  | move_with_heater(ShopNumber, SupplyNumber?, Heater)
  | ask(ShopNumber, is_for_today: Bool)
  | set_limit(SupplyNumber, Rating)
  | set_hours(ShopNumber, is_open: Bool)
  | pause(Pause)

type Steps = List<Step> where it.size <= 20

// A step for a shop that the site doesn't have is left out.
fn Ledger.take_step(edit self, step: Step) {
  match step {
    :add(supply, heater) => if @shops.size < 4 { @add(supply, heater) }
    :delete(shop) => {
      expect @manager.delete((@shops.get(shop) else return).zone.path).status() == 204
      @deleted.push(@shops.remove(shop))
    }
    :move(shop, to) => @change(shop, to, (@shops.get(shop) else return).heater)
    :set_heater(shop, heater) => @change(shop, (@shops.get(shop) else return).supply, heater)
    :move_with_heater(shop, to, heater) => if shop < @shops.size { @change(shop, to, heater) }
    :ask(shop, is_for_today) => if shop < @shops.size {
      @ask(shop, if is_for_today { "today" } else { "tomorrow" })
    }
    :set_limit(supply, rating) => {
      form = supply_form(@manager, rating.watts)
      expect @manager.put("{@site}/supplies/{@supplies[supply]}", form).status() == 200
      @limits[supply] = rating.watts
    }
    :set_hours(shop, is_open) => {
      zone = (@shops.get(shop) else return).zone
      hours = if is_open { weekdays("12:00", "23:00") } else { "\{}" }
      set_hours(@manager, zone, hours)
    }
    :pause(pause) => {
      wait(pause.length)
      @now += pause.length
    }
  }

  @check_plans()
}

test "however zones come, go and move, only an overload is refused, and the plan shows all of it" (
  ratings: [Rating; 2],
  wiring: [SupplyNumber?; 3],
  steps: Steps,
) {
  set_time_limit(120s)
  with_server(() => {
    (manager, site) = new_site()
    limits = ratings.map(rating => rating.watts)
    supplies = limits.map(limit => add_supply(manager, site, limit))
    var ledger = Ledger { manager, site, supplies, limits }
    for supply in wiring { ledger.add(supply, :usual) }
    ledger.take_step(:pause(:overnight))
    for shop in 0..2 { ledger.take_step(:ask(shop, false)) }
    for step in steps { ledger.take_step(step) }
  })
}
