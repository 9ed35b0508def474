// The routes that say who manages a site, and who rents its zones.
import error
import json { Json }
import server/http { Request, Response, SignedIn }
import server/verbs { Verbs }
import ./access
import ./state { database, Role }

const max_people_per_site = 1000

pub fn add_routes(edit router: http.Router<Text>) {
  router.write("PUT /sites/:site/people/:person", give_role)
  router.read("GET /sites/:site/people", list)
  router.write("DELETE /sites/:site/people/:person", remove)
}

type RoleName = manager | tenant

data PersonForm is Json { role: RoleName, zones: List<Text> = [] }
data PersonView is Json { id: Text, name: Text, role: RoleName, zones: List<Text> }
data People is Json { people: List<PersonView> }

fn view(id: Str, name: Str, role: Role) -> PersonView {
  match role {
    :manager => PersonView { id, name, role: :manager, zones: [] }
    :tenant(zones) => PersonView { id, name, role: :tenant, zones }
  }
}

// Adds a member to the site, or replaces the role that they have there. It takes their id, which
// they hand over themselves, since a stranger could guess their name.
fn give_role(
  caller: SignedIn<Text>,
  request: Request,
  site: Str,
  person: Str,
  form: PersonForm,
) -> Response {
  database.write(request, caller, (state, tx) => {
    _ = access.enter(state, tx.user_id, site, :manage)
    member = error.found(tx.members.get(person))
    error.check(form.zones.all(zone => state.zones.has((site, zone))), "this site has no such zone")
    error.check(form.role is :tenant or form.zones.is_empty(), "only a tenant has zones")
    role: Role = if form.role is :manager { :manager } else { :tenant(Set.of(form.zones).keys()) }
    state.seats.put((site, member.id), role)
    if state.seats.count_under(site) > max_people_per_site {
      fail error.conflict("this site has too many people", code: "too_many_people")
    }

    tx.withhold_stored_responses(member.id)
    http.json_of(200, view(member.id, member.name, role))
  })
}

fn list(caller: SignedIn<Text>, request: Request, site: Str) -> People {
  everyone = database.members()
  database.read(request, state => {
    seated = access.enter(state, caller.id, site, :manage).people(state)
    people = seated.filter_map(((id, role)) => view(id, (try everyone.get(id)).name, role))
    People { people }
  })
}

fn remove(caller: SignedIn<Text>, request: Request, site: Str, person: Str) -> Response {
  database.write(request, caller, (state, tx) => {
    _ = access.enter(state, tx.user_id, site, :remove_person(person))
    _ = error.found(state.seats.get((site, person)))
    state.seats.remove((site, person))
    tx.withhold_stored_responses(person)
    http.empty(204)
  })
}
