// The routes for sites.
import error
import json { Json }
import server/http { Created, Reply, Request, Response, SignedIn }
import server/private_rows { Private }
import server/verbs { Verbs }
import ./state { database, Name, Site, TimeZoneName }

const max_sites_per_founder = 200

pub fn add_routes(edit router: http.Router<Text>) { router.write("POST /sites", create) }

data NewSite is Json { name: Name, time_zone: TimeZoneName }
data SiteView is Json { id: Text, name: Text, time_zone: Text }

fn view(id: Str, site: Site) -> SiteView {
  SiteView { id, name: site.name, time_zone: site.time_zone }
}

fn create(caller: SignedIn<Text>, request: Request, new: NewSite) -> Response {
  database.write(request, caller, (state, tx) => {
    if state.sites.count_by(it => it.founder, tx.user_id) >= max_sites_per_founder {
      fail error.conflict("you have too many sites", code: "too_many_sites")
    }

    id = tx.new_id()
    site = Site { name: new.name, time_zone: new.time_zone, founder: tx.user_id }
    state.sites.insert(id, Private(id, site))
    Created(view(id, site)).respond()
  })
}
