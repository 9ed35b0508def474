// The routes that give out start times.
import json { Json }
import time { Date }
import server/http { Request, Response, SignedIn }
import server/verbs { Verbs }
import ./access
import ./controllers
import ./planning { Start, Which }
import ./plans { Load }
import ./state { database, no_supply }

pub fn add_routes(edit router: http.Router<Text>) {
  router.read("GET /sites/:site/plan", show_plan)
  router.read("GET /sites/:site/zones/:zone/start", show_start)
  router.with(controllers.only, group => group.write("POST /controller/start", collect))
}

data Wanted is http.Query { day: Which = :tomorrow }

fn show_start(
  caller: SignedIn<Text>,
  request: Request,
  site: Str,
  zone: Str,
  wanted: Wanted,
) -> Start {
  now = Clock.now()
  database.read(request, state => {
    pass = access.enter(state, caller.id, site, :use_zone(zone))
    day = planning.day_of(state, pass, wanted.day, now)
    planning.start_of(state, pass, day, zone, now)
  })
}

// Most calls have nothing to save, so this looks first, without holding up other writers.
fn collect(caller: SignedIn<Text>, request: Request, wanted: Wanted) -> Response {
  (everyone, now) = (database.members(), Clock.now())
  (start, is_due) = database.read(request, state => {
    (pass, zone) = access.enter_by_key(everyone, caller)
    day = planning.day_of(state, pass, wanted.day, now)
    (
      planning.start_of(state, pass, day, zone, now),
      planning.is_time_to_settle(state, pass, day, now),
    )
  })

  if start.final or start.status is not :planned or not is_due { return http.json_of(200, start) }
  database.write(request, caller, (state, tx) => {
    (pass, zone) = access.enter_by_key(tx.members, caller)
    day = planning.day_of(state, pass, wanted.day, tx.now)
    if planning.is_time_to_settle(state, pass, day, tx.now) {
      planning.settle(edit state, pass, day, zone, tx.now)
    }

    http.json_of(200, planning.start_of(state, pass, day, zone, tx.now))
  })
}

// `demand_watts` has a number for each quarter hour from `PlanView.begins_at`.
data SupplyLoad is Json { supply: Text, limit_watts: Int, peak_watts: Int, demand_watts: List<Int> }

data PlanView is Json {
  date: Date,
  begins_at: Moment,
  starts: List<Start>,
  supplies: List<SupplyLoad>,
}

fn load_on(supply: Str, load: Load) -> SupplyLoad {
  claim result.peak_watts <= result.limit_watts

  demand_watts = load.demand()
  SupplyLoad {
    supply,
    limit_watts: load.plan.limit,
    peak_watts: demand_watts.max() else 0,
    demand_watts,
  }
}

fn show_plan(caller: SignedIn<Text>, request: Request, site: Str, wanted: Wanted) -> PlanView {
  now = Clock.now()
  database.read(request, state => {
    pass = access.enter(state, caller.id, site, :manage)
    day = planning.day_of(state, pass, wanted.day, now)
    planned = planning.plans_for(state, pass, day, pass.zones(state), now)
    supplies = planned.by_supply.filter_map((supply, load) => {
      if supply == no_supply { none } else { load_on(supply, load) }
    })

    PlanView { date: day.date, begins_at: day.begins, starts: planned.starts, supplies }
  })
}
