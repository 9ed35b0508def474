// Scenes in which people join, and set up a site.
import json
import tasks
import server/scenarios { anonymous, as_user, kill, start, Reply, TestClient }
import ../main { with_join_code, with_server }
import ./actions {
  add_controller, add_site, add_supply, add_zone, let_to, new_site, on_weekdays, seat_of, sign_up,
  supply_form, weekdays, ZoneForm,
}

with scenarios

// ## Joining

const eve = `{"name":"eve","password":"a long password"}`

fn with_code(code: Str) -> TestClient { anonymous().with_header("Join-Code", code) }

fn is_bad_code(reply: Reply) -> Bool {
  reply.status() == 403 and reply.text_at("error") == "bad_join_code"
}

test "joining needs the code if the server has one, and logging in doesn't" {
  with_join_code("open-sesame", () => {
    for stranger in [
      anonymous(),
      with_code("open-barley"),
      with_code("a").with_header("join-code", "b"),
    ] {
      expect is_bad_code(stranger.post("/join", eve))
      expect anonymous().post("/login", eve).status() == 401
    }

    expect with_code("open-sesame").post("/join", eve).status() == 200
    expect as_user("eve").with_login(anonymous().post("/login", eve)).get("/me").status() == 200
  })
}

type Attempt = new_name | taken_name | not_json

// A guess is some of the right code, and then anything that a header can hold.
type Kept = Int where 0 <= it <= 11
type Printable = u8 where '!' <= it <= '~'

test "no wrong join code makes an account, or tells a stranger which names are taken" (
  kept: Kept,
  rest: List<Printable>,
  attempt: Attempt,
) {
  with_join_code("open-sesame", () => {
    ann = eve.replace("eve", "ann")
    expect with_code("open-sesame").post("/join", ann).status() == 200
    guess = "open-sesame"[..kept] + rest.map(byte => "{Char(byte)}").join("")
    body = match attempt {
      :new_name => eve
      :taken_name => ann
      :not_json => "eve"
    }

    is_right = guess == "open-sesame"
    expect is_bad_code(with_code(guess).post("/join", body)) == not is_right
    expect anonymous().post("/login", eve).status()
      == if is_right and attempt is :new_name { 200 } else { 401 }
  })
}

test "anyone may join if the code is empty" {
  with_join_code("", () => {
    expect each(anonymous(), with_code("open-sesame")).post("/join", eve).status() == 200
  })
}

// ## Sites

test "a site needs a name and a real time zone" {
  with_server(() => {
    ann = sign_up("ann")
    expect ann.post("/sites", `{"name":"Mill","time_zone":"Europe/London"}`).status() == 201
    expect ann.post("/sites", `{"name":" ","time_zone":"Europe/London"}`).status() == 400
    expect ann.post("/sites", `{"name":"Mill","time_zone":"Europe/Nowhere"}`).status() == 400
    expect anonymous().post("/sites", `{"name":"Mill","time_zone":"UTC"}`).status() == 401
  })
}

test "a site outlasts a crash, and only its people see or delete it" {
  with_server(() => {
    (ann, bo) = (sign_up("ann"), sign_up("bo"))
    site = add_site(ann)
    kill()
    start([])
    expect ann.get("/sites").text_at("sites.0.name") == "ann mill"
    expect bo.get("/sites").int_at("sites.size") == 0
    expect bo.get(site).status() == 404 and bo.delete(site).status() == 404
    expect ann.get(site).text_at("time_zone") == "UTC"
    expect ann.delete(site).status() == 204
    expect ann.get("/sites").int_at("sites.size") == 0
  })
}

test "a manager adds, changes and deletes a supply" {
  with_server(() => {
    (ann, site) = new_site()
    supply = "{site}/supplies/{add_supply(ann, site, 15_000)}"
    expect ann.put(supply, supply_form(ann, -1)).status() == 400
    expect ann.put(supply, supply_form(ann, 20_000)).status() == 200
    expect ann.get("{site}/supplies").int_at("supplies.0.limit_watts") == 20_000
    expect ann.delete(supply).status() == 204
    expect ann.put(supply, supply_form(ann, 20_000)).status() == 404
  })
}

test "a site has at most 200 supplies" {
  with_server(() => {
    (ann, site) = new_site()
    for _ in 0..200 { _ = add_supply(ann, site, 15_000) }
    refused = ann.post("{site}/supplies", supply_form(ann, 15_000))
    expect refused.status() == 409 and refused.text_at("error") == "too_many_supplies"
    expect ann.get("{site}/supplies").int_at("supplies.size") == 200
  })
}

// ## Zones

test "a zone's settings have to make sense" {
  with_server(() => {
    (ann, site) = new_site()
    zone = add_zone(ann, site)
    bad_forms = [
      ZoneForm { target_c: 70 },
      ZoneForm { heater_watts: 0, holding_watts: 0 },
      ZoneForm { holding_watts: 10_001 },
      ZoneForm { default_warmup_minutes: 0 },
      ZoneForm { supply: add_supply(ann, add_site(ann), 15_000) },
    ]

    for form in bad_forms {
      expect ann.post("{site}/zones", json.encode(form)).status() == 400
      expect ann.put(zone.path, json.encode(form)).status() == 400
    }

    expect ann.put(zone.path, json.encode(ZoneForm { target_c: 18 })).status() == 200
    expect ann.get("{site}/zones").json_at("zones.0.target_c") == "18.0"
  })
}

test "a supply or a site can't be deleted while a zone uses it" {
  with_server(() => {
    (ann, site) = new_site()
    supply = add_supply(ann, site, 15_000)
    zone = add_zone(ann, site, ZoneForm { supply })
    expect ann.delete("{site}/supplies/{supply}").status() == 409
    expect ann.delete(site).status() == 409
    expect ann.delete(zone.path).status() == 204
    expect ann.delete("{site}/supplies/{supply}").status() == 204
    expect ann.delete(site).status() == 204
  })
}

// ## People

test "a tenant sees only their own zones, manages nothing, and can be removed" {
  with_server(() => {
    (ann, tom) = (sign_up("ann"), sign_up("tom"))
    site = add_site(ann)
    (shop, _) = (add_zone(ann, site), add_zone(ann, site))
    seat = let_to(ann, site, tom, shop)
    expect tom.get("{site}/zones").int_at("zones.size") == 1
    expect tom.get("{site}/zones").text_at("zones.0.id") == shop.id
    expect tom.put(shop.path, json.encode(ZoneForm {})).status() == 403
    expect tom.put(seat, `{"role":"manager"}`).status() == 403

    expect tom.delete(seat_of(ann, site)).status() == 403

    expect ann.delete(shop.path).status() == 204
    expect not ann.get("{site}/people").contains(shop.id)
    expect ann.delete(seat).status() == 204
    expect tom.get("{site}/zones").status() == 404
  })
}

test "a tenant can leave" {
  with_server(() => {
    (ann, tom) = (sign_up("ann"), sign_up("tom"))
    site = add_site(ann)
    expect tom.delete(let_to(ann, site, tom, add_zone(ann, site))).status() == 204
    expect tom.get(site).status() == 404
  })
}

test "when both managers step down at once, one of them has to stay" {
  with_server(() => {
    managers = [sign_up("ann"), sign_up("bo")]
    site = add_site(managers[0])
    seats = managers.map(manager => seat_of(manager, site))
    expect managers[0].put(seats[1], `{"role":"manager"}`).status() == 200
    statuses = simulate(only: [], () => tasks.map_index(2, i => {
      managers[i].put(seats[i], `{"role":"tenant"}`).status()
    }))

    expect statuses.has(200) and statuses.has(409)
  })
}

// ## Opening hours

test "a tenant enters the hours of their own zone" {
  with_server(() => {
    (ann, tom) = (sign_up("ann"), sign_up("tom"))
    site = add_site(ann)
    (shop, loft) = (add_zone(ann, site), add_zone(ann, site))
    _ = let_to(ann, site, tom, shop)
    expect tom.put("{shop.path}/hours", on_weekdays).status() == 200
    expect ann.get("{shop.path}/hours").text_at("friday.opens") == "08:00:00"
    expect tom.put("{loft.path}/hours", on_weekdays).status() == 403
    expect tom.get("{loft.path}/hours").status() == 403

    expect tom.put("{shop.path}/hours", weekdays("18:00", "02:00")).status() == 400
    twice = `{"special_days":[{"date":"2027-03-08"},{"date":"2027-03-08"}]}`
    expect tom.put("{shop.path}/hours", twice).status() == 400
  })
}

// ## Controllers

test "a key works only on a controller's routes, until it's replaced, revoked or its zone goes" {
  with_server(() => {
    (ann, tom) = (sign_up("ann"), sign_up("tom"))
    site = add_site(ann)
    zone = add_zone(ann, site)
    _ = let_to(ann, site, tom, zone)
    first = add_controller(ann, zone)
    expect first.get("/controller/zone").text_at("id") == zone.id
    expect first.get("{site}/zones").status() == 401
    expect ann.get("/controller/zone").status() == 401
    expect tom.post("{zone.path}/key", "\{}").status() == 403

    second = add_controller(ann, zone)
    expect first.get("/controller/zone").status() == 401
    expect second.get("/controller/zone").status() == 200
    ending = each("{zone.path}/key", zone.path)
    expect ann.delete(ending).status() == 204
    expect second.get("/controller/zone").status() == 401
  })
}

test "a new key's reply names its zone, or its site if it's a forecast key" {
  with_server(() => {
    (ann, site) = new_site()
    zone = add_zone(ann, site)
    for_zone = ann.post("{zone.path}/key", "\{}")
    expect for_zone.text_at("zone") == zone.id and not for_zone.body.contains(`"site"`)
    for_site = ann.post("{site}/forecast/key", "\{}")
    expect "/sites/{for_site.text_at("site")}" == site and not for_site.body.contains(`"zone"`)
    expect ann.post("{site}/zones/nowhere/key", "\{}").status() == 404
  })
}
