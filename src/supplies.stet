// The routes for the electrical supplies that zones share.
import error
import json { Json }
import time { Date }
import server/http { Created, Reply, Request, Response, SignedIn }
import server/verbs { Verbs }
import ./access
import ./finals { FinalDays }
import ./state { database, Name, Supply }
import ./units { Watts }

const max_supplies_per_site = 200

pub fn add_routes(edit router: http.Router<Text>) {
  router.write("POST /sites/:site/supplies", create)
  router.read("GET /sites/:site/supplies", list)
  router.write("PUT /sites/:site/supplies/:supply", change)
  router.write("DELETE /sites/:site/supplies/:supply", delete)
}

data SupplyForm is Json { name: Name, limit_watts: Watts }
data SupplyView is Json { id: Text, name: Text, limit_watts: Int, applies_from: Date? }
data Supplies is Json { supplies: List<SupplyView> }

fn SupplyForm.supply(self) -> Supply { Supply { name: @name, limit: @limit_watts } }

fn view(id: Str, supply: Supply, applies_from: Date?) -> SupplyView {
  SupplyView { id, name: supply.name, limit_watts: supply.limit, applies_from }
}

fn create(caller: SignedIn<Text>, request: Request, site: Str, form: SupplyForm) -> Response {
  database.write(request, caller, (state, tx) => {
    pass = access.enter(state, tx.user_id, site, :manage)
    if state.supplies.count_under(site) >= max_supplies_per_site {
      fail error.conflict("this site has too many supplies", code: "too_many_supplies")
    }

    id = tx.new_id()
    state.supplies.insert((site, id), pass.seal(form.supply()))
    Created(view(id, form.supply(), none)).respond()
  })
}

fn list(caller: SignedIn<Text>, request: Request, site: Str) -> Supplies {
  now = Clock.now()
  database.read(request, state => {
    pass = access.enter(state, caller.id, site, :manage)
    final_days = FinalDays.of(state, pass, now)
    Supplies {
      supplies: pass.supplies(state)
        .map(((id, it)) => view(id, it, final_days.applies_from(id, it.limit, now))),
    }
  })
}

fn change(
  caller: SignedIn<Text>,
  request: Request,
  site: Str,
  supply: Str,
  form: SupplyForm,
) -> Response {
  database.write(request, caller, (state, tx) => {
    pass = access.enter(state, tx.user_id, site, :manage)
    _ = pass.supply(state, supply)
    state.supplies.put((site, supply), pass.seal(form.supply()))
    applies_from = FinalDays.of(state, pass, tx.now).applies_from(supply, form.limit_watts, tx.now)
    http.json_of(200, view(supply, form.supply(), applies_from))
  })
}

fn delete(caller: SignedIn<Text>, request: Request, site: Str, supply: Str) -> Response {
  database.write(request, caller, (state, tx) => {
    pass = access.enter(state, tx.user_id, site, :manage)
    _ = pass.supply(state, supply)
    if pass.zones(state).any(((_, zone)) => zone.supply is some(id) and id == supply) {
      fail error.conflict("a zone is on this supply", code: "in_use")
    }

    state.supplies.remove((site, supply))
    http.empty(204)
  })
}
