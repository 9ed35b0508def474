// The routes that give out start times.
import json { Json }
import time { Date }
import server/http { Request, Response, SignedIn }
import server/verbs { Verbs }
import ./access { Pass }
import ./calendar { Day }
import ./finalizing
import ./finals { Finals }
import ./keys
import ./planning
import ./plans { Load }
import ./schedule
import ./site_days { Which }
import ./start_replies { Start }
import ./state { database, no_supply, State }

pub fn add_routes(edit router: http.Router<Text>) {
  router.read("GET /sites/:site/plan", show_plan)
  router.read("GET /sites/:site/zones/:zone/start", show_start)
  router.with(keys.only, group => group.write("POST /controller/start", collect))
}

data Wanted is http.Query { day: Which = :tomorrow }

fn show_start(
  caller: SignedIn<Text>,
  request: Request,
  site: Str,
  zone: Str,
  wanted: Wanted,
) -> Start {
  now = Clock.now()
  database.read(request, state => {
    pass = access.enter(state, caller.id, site, :use_zone(zone))
    day = site_days.day_of(state, pass, wanted.day, now)
    planning.start_of(state, pass, day, zone, now)
  })
}

// Most calls have nothing to save, so this looks first, without holding up other writers.
fn collect(caller: SignedIn<Text>, request: Request, wanted: Wanted) -> Response {
  (everyone, now) = (database.members(), Clock.now())
  (start, is_due) = database.read(request, state => {
    (pass, zone) = access.enter_by_key(everyone, caller)
    day = site_days.day_of(state, pass, wanted.day, now)
    (planning.start_of(state, pass, day, zone, now), finalizing.is_due(state, pass, day, now))
  })

  if start.final or start.status is not :planned or not is_due { return http.json_of(200, start) }
  database.write(request, caller, (state, tx) => {
    (pass, zone) = access.enter_by_key(tx.members, caller)
    day = site_days.day_of(state, pass, wanted.day, tx.now)
    if finalizing.is_due(state, pass, day, tx.now) {
      finalizing.make_final(edit state, pass, day, zone, tx.now)
    }

    http.json_of(200, planning.start_of(state, pass, day, zone, tx.now))
  })
}

// `demand_watts` has a number for each quarter hour from `PlanView.begins_at`.
data SupplyLoad is Json { supply: Text, limit_watts: Int, peak_watts: Int, demand_watts: List<Int> }

data PlanView is Json {
  date: Date,
  begins_at: Moment,
  starts: List<Start>,
  supplies: List<SupplyLoad>,
}

fn load_on(supply: Str, load: Load) -> SupplyLoad {
  claim result.peak_watts <= result.limit_watts
  claim result.supply == supply and result.limit_watts == load.plan.limit
  claim result.demand_watts.size <= schedule.max_quarters
  claim every quarter, watts in result.demand_watts {
    watts == load.draw(quarter) and watts <= result.peak_watts
  }

  demand_watts = load.demand()
  SupplyLoad {
    supply,
    limit_watts: load.plan.limit,
    peak_watts: demand_watts.max() else 0,
    demand_watts,
  }
}

fn show_plan(caller: SignedIn<Text>, request: Request, site: Str, wanted: Wanted) -> PlanView {
  now = Clock.now()
  database.read(request, state => {
    pass = access.enter(state, caller.id, site, :manage)
    day = site_days.day_of(state, pass, wanted.day, now)
    plan_view(state, pass, day, now)
  })
}

fn plan_view(state: State, pass: Pass, day: Day, now: Moment) -> PlanView {
  proved require pass.reaches_all()

  // A supply's peak is within the limit that's shown, which is its own unless final starts need
  // more.
  claim if succeeds {
    every shown in result.supplies {
      shown.peak_watts <= shown.limit_watts
        and if pass.supply_at(state, shown.supply) is some(stored) {
          (shown.limit_watts == stored.limit)
            == Finals.of(state, pass, day).fit(shown.supply, stored.limit, now)
        }
    }
  }

  // Its demand is never less than the final starts draw.
  claim if succeeds {
    every shown in result.supplies {
      every quarter, watts in shown.demand_watts {
        Finals.of(state, pass, day).draw(shown.supply, quarter, now) <= watts <= shown.peak_watts
      }
    }
  }

  planned = planning.plans_for(state, pass, day, pass.zones(state), now)
  supplies = planned.by_supply.filter_map((supply, load) => {
    if supply == no_supply { none } else { load_on(supply, load) }
  })

  PlanView { date: day.date, begins_at: day.begins, starts: planned.starts, supplies }
}
