// Scenes that show what a tenant or a controller can tell of other zones.
import json
import server/scenarios { wait, Reply, TestClient }
import server/two_worlds
import ../main { with_server }
import ../mornings { Reading }
import ./actions {
  add_shop, add_supply, choose, collect, let_to, new_site, report, set_hours, sign_up, weekdays,
  TestZone, ZoneForm,
}
import ./days { sample_on }

with scenarios

// Tom rents a shop in Ann's site. The loft is someone else's.
data Neighbors {
  ann: TestClient,
  site: Text,
  tom: TestClient,
  shop: TestZone,
  controller: TestClient,
  loft: TestZone,
  loft_controller: TestClient,
}

fn add_neighbors(
  ann: TestClient,
  site: Str,
  shop_form: ZoneForm,
  loft_form: ZoneForm,
) -> Neighbors {
  tom = sign_up("tom")
  (shop, controller) = add_shop(ann, site, form: shop_form)
  (loft, loft_controller) = add_shop(ann, site, form: loft_form)
  _ = let_to(ann, site, tom, shop)
  Neighbors { ann, site, tom, shop, controller, loft, loft_controller }
}

// Changes all that can be changed about the loft, and makes its start final.
fn Neighbors.upset_loft(self, supply: Text?) -> Reply {
  form = ZoneForm { name: "Attic", target_c: 22, heater_watts: 11_000, supply }
  expect @ann.put(@loft.path, json.encode(form)).status() == 200
  set_hours(@ann, @loft, weekdays("01:00"))
  expect report(@loft_controller, sample_on(0).readings()[32..33]).status() == 204
  expect choose(@ann, @loft, 0, counts: false).status() == 200
  collect(@loft_controller)
}

// What two_worlds makes up for a path with three inputs is more than one test can hold, so the
// outsiders send this write in the scene, where their replies are compared too.
const sent_by_hand: List<Text> = ["PUT /sites/:site/zones/:zone/mornings/:date"]

fn Neighbors.try_choosing(self) {
  for outsider in [@tom, @controller] {
    for (zone, day) in [(@shop, 0), (@shop, -1), (@loft, 0), (@loft, -1)] {
      for counts in [true, false] { _ = choose(outsider, zone, day, counts) }
    }
  }
}

test "a tenant and their controller learn nothing of a zone that shares no supply with theirs" {
  set_time_limit(120s)
  are_on_supplies = each(true, false)
  two_worlds.run(with_server, worlds => {
    (ann, site) = new_site()
    supplies: List<Text?> =
      List.filled_by(2, _ => if are_on_supplies { add_supply(ann, site, 12_000) } else { none })
    it = add_neighbors(
      ann,
      site,
      ZoneForm { supply: supplies[0] },
      ZoneForm { supply: supplies[1] },
    )
    wait(9h)
    _ = worlds.secretly(
      owner: ann,
      outsiders: [it.tom, it.controller],
      () => it.upset_loft(supplies[1]),
    )

    it.try_choosing()
    worlds.also_get(["{it.shop.path}/start?day=today"])
  }, except: sent_by_hand)
}

// Both lofts draw 10 kW from 05:00 to 08:00, and then 3 kW until 18:00, so the shop goes first.
test "of a zone on their supply, a tenant and their controller learn only the room that it leaves" {
  set_time_limit(120s)
  two_worlds.run(with_server, worlds => {
    (ann, site) = new_site()
    supply = add_supply(ann, site, 12_000)
    loft = ZoneForm { supply, holding_watts: 3000 }
    it = add_neighbors(ann, site, ZoneForm { supply }, loft)
    _ = worlds.secretly_either(
      owner: ann,
      outsiders: [it.tom, it.controller],
      () => ann.get(site),
      () => {
        form = ZoneForm { ..loft, name: "Attic", target_c: 22, default_warmup_minutes: 170 }
        _ = ann.put(it.loft.path, json.encode(form))
        set_hours(ann, it.loft, weekdays("07:55", "17:50"))
        report(it.loft_controller, [Reading { ..sample_on(0).readings()[9], is_overridden: true }])
      },
    )

    it.try_choosing()
    expect collect(it.controller).int_at("heating.brought_forward_minutes") == 180
  }, except: sent_by_hand)
}
