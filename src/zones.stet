// The routes for zones, their settings and their opening hours.
import error
import json { Json }
import server/api_keys
import server/http { Created, Reply, Request, Response, SignedIn }
import server/verbs { Verbs }
import ./access { Pass }
import ./calendar { Hours }
import ./keys
import ./moves
import ./state { database, DefaultMinutes, Name, State, Target, Zone }
import ./units { Watts }

const max_zones_per_site = 200

pub fn add_routes(edit router: http.Router<Text>) {
  router.write("POST /sites/:site/zones", create)
  router.read("GET /sites/:site/zones", list)
  router.write("PUT /sites/:site/zones/:zone", change)
  router.write("DELETE /sites/:site/zones/:zone", delete)
  router.read("GET /sites/:site/zones/:zone/hours", show_hours)

  // allow(mass-assignment): every field of Hours is the tenant's to set.
  router.write("PUT /sites/:site/zones/:zone/hours", set_hours)
  router.with(keys.only, group => group.read("GET /controller/zone", show_own))
}

data ZoneForm is Json {
  name: Name,
  target_c: Target,
  heater_watts: Watts,
  holding_watts: Watts,
  default_warmup_minutes: DefaultMinutes,
  supply: Text?,
}

data ZoneView is Json {
  id: Text,
  name: Text,
  target_c: Target,
  heater_watts: Int,
  holding_watts: Int,
  default_warmup_minutes: Int,
  supply: Text?,
}

data Zones is Json { zones: List<ZoneView> }

fn ZoneForm.zone(self, state: State, pass: Pass) -> Zone {
  error.check(@heater_watts > 0, "heater_watts must be more than 0")
  error.check(@holding_watts <= @heater_watts, "holding_watts can't be more than heater_watts")
  if @supply is some(id) {
    error.check(state.supplies.has((pass.site_id(), id)), "this site has no such supply")
  }

  Zone {
    name: @name,
    target: @target_c,
    heater: @heater_watts,
    holding: @holding_watts,
    default_minutes: @default_warmup_minutes,
    supply: @supply,
  }
}

fn view(id: Str, zone: Zone) -> ZoneView {
  ZoneView {
    id,
    name: zone.name,
    target_c: zone.target,
    heater_watts: zone.heater,
    holding_watts: zone.holding,
    default_warmup_minutes: zone.default_minutes,
    supply: zone.supply,
  }
}

fn create(caller: SignedIn<Text>, request: Request, site: Str, form: ZoneForm) -> Response {
  database.write(request, caller, (state, tx) => {
    pass = access.enter(state, tx.user_id, site, :manage)
    if state.zones.count_under(site) >= max_zones_per_site {
      fail error.conflict("this site has too many zones", code: "too_many_zones")
    }

    (id, settings) = (tx.new_id(), form.zone(state, pass))
    state.zones.insert((site, id), pass.seal(settings))
    Created(view(id, settings)).respond()
  })
}

fn list(caller: SignedIn<Text>, request: Request, site: Str) -> Zones {
  database.read(request, state => {
    pass = access.enter(state, caller.id, site, :see_site)
    Zones { zones: pass.own_zones(state).map(((id, zone)) => view(id, zone)) }
  })
}

fn show_own(caller: SignedIn<Text>, request: Request) -> ZoneView {
  everyone = database.members()
  database.read(request, state => {
    (pass, zone) = access.enter_by_key(everyone, caller)
    view(zone, pass.zone(state, zone))
  })
}

fn change(
  caller: SignedIn<Text>,
  request: Request,
  site: Str,
  zone: Str,
  form: ZoneForm,
) -> Response {
  database.write(request, caller, (state, tx) => {
    pass = access.enter(state, tx.user_id, site, :manage)
    _ = pass.zone(state, zone)
    settings = form.zone(state, pass)
    moves.change_zone(edit state, pass, zone, settings, tx.now)
    http.json_of(200, view(zone, settings))
  })
}

fn delete(caller: SignedIn<Text>, request: Request, site: Str, zone: Str) -> Response {
  database.write(request, caller, (state, tx) => {
    pass = access.enter(state, tx.user_id, site, :manage)
    _ = pass.zone(state, zone)
    moves.delete_zone(edit state, pass, zone, tx.now)
    state.hours.remove((site, zone))
    _ = state.logs.remove_range(:under((site, zone)))
    _ = state.mornings.remove_range(:under((site, zone)))
    _ = state.choices.remove_range(:under((site, zone)))
    api_keys.revoke_team_keys(edit tx, access.key_team(site, zone))
    end_tenancies(edit state, site, zone)
    http.empty(204)
  })
}

fn end_tenancies(edit state: State, site: Str, zone: Str) {
  claim every key: (Text, Text) {
    key.0 == site or identical(state.seats.row(key), (old state).seats.row(key))
  }

  for (key, role) in state.seats.all().under(site).to_list() {
    if role is :tenant(rented) and rented.has(zone) {
      state.seats.put(key, :tenant(rented.filter(other => other != zone)))
    }
  }
}

fn show_hours(caller: SignedIn<Text>, request: Request, site: Str, zone: Str) -> Hours {
  database.read(request, state => {
    pass = access.enter(state, caller.id, site, :use_zone(zone))
    _ = pass.zone(state, zone)
    pass.hours(state, zone)
  })
}

fn set_hours(
  caller: SignedIn<Text>,
  request: Request,
  site: Str,
  zone: Str,
  hours: Hours,
) -> Response {
  database.write(request, caller, (state, tx) => {
    pass = access.enter(state, tx.user_id, site, :use_zone(zone))
    _ = pass.zone(state, zone)
    state.hours.put((site, zone), pass.seal(hours))
    http.json_of(200, hours)
  })
}
