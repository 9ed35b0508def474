// The routes for sites.
import error
import json { Json }
import time { TimeOfDay }
import server/api_keys
import server/http { Created, Reply, Request, Response, SignedIn }
import server/private_rows { Private }
import server/verbs { Verbs }
import ./access
import ./state { database, Name, Site, TimeZoneName }

const max_sites_per_founder = 200
const six_pm = TimeOfDay { hour: 18, minute: 0, second: 0, ms: 0 }

pub fn add_routes(edit router: http.Router<Text>) {
  router.write("POST /sites", create)
  router.read("GET /sites", list)
  router.read("GET /sites/:site", show)
  router.write("PUT /sites/:site", change)
  router.write("DELETE /sites/:site", delete)
}

data NewSite is Json { name: Name, time_zone: TimeZoneName, starts_final_at: TimeOfDay = six_pm }
data SiteView is Json { id: Text, name: Text, time_zone: Text, starts_final_at: TimeOfDay }

fn view(id: Str, site: Site) -> SiteView {
  SiteView { id, name: site.name, time_zone: site.time_zone, starts_final_at: site.starts_final_at }
}

fn create(caller: SignedIn<Text>, request: Request, new: NewSite) -> Response {
  database.write(request, caller, (state, tx) => {
    if tx.user_id == "" { panic("a caller who is signed in has an id") }
    if state.sites.count_by(it => it.founder, tx.user_id) >= max_sites_per_founder {
      fail error.conflict("you have too many sites", code: "too_many_sites")
    }

    id = tx.new_id()
    site = Site {
      name: new.name,
      time_zone: new.time_zone,
      founder: tx.user_id,
      starts_final_at: new.starts_final_at,
    }

    state.sites.insert(id, Private(id, site))
    state.seats.insert((id, tx.user_id), :manager)
    Created(view(id, site)).respond()
  })
}

data Wanted is http.Query { from: Text = "" }
data Sites is Json { sites: List<SiteView>, next: Text? }

fn list(caller: SignedIn<Text>, request: Request, wanted: Wanted) -> Sites {
  database.read(request, state => {
    seats = state.seats.all_with_key(it => it.member, caller.id)
    page = seats.page(wanted.from, 200, ((site, _), _) => site)
    var sites = List<SiteView>()
    for site in page.items {
      sites.push(view(site, access.enter(state, caller.id, site, :see_site).site(state)))
    }

    Sites { sites, next: page.next }
  })
}

fn show(caller: SignedIn<Text>, request: Request, site: Str) -> SiteView {
  database.read(request, state => {
    view(site, access.enter(state, caller.id, site, :see_site).site(state))
  })
}

data SiteChange is Json { name: Name, starts_final_at: TimeOfDay }

fn change(caller: SignedIn<Text>, request: Request, site: Str, form: SiteChange) -> Response {
  database.write(request, caller, (state, tx) => {
    pass = access.enter(state, tx.user_id, site, :manage)
    changed = Site { ..pass.site(state), name: form.name, starts_final_at: form.starts_final_at }
    state.sites.put(site, pass.seal(changed))
    http.json_of(200, view(site, changed))
  })
}

fn delete(caller: SignedIn<Text>, request: Request, site: Str) -> Response {
  database.write(request, caller, (state, tx) => {
    _ = access.enter(state, tx.user_id, site, :manage)
    if state.zones.count_under(site) > 0 {
      fail error.conflict("delete this site's zones first", code: "in_use")
    }

    state.sites.remove(site)
    _ = state.seats.remove_range(:under(site))
    _ = state.supplies.remove_range(:under(site))
    _ = state.plans.remove_range(:under(site))
    _ = state.leftovers.remove_range(:under(site))
    state.forecasts.remove(site)
    api_keys.revoke_team_keys(edit tx, site)
    http.empty(204)
  })
}
