// Makes a day's starts final, once a controller asks after the site's cutoff.
import time { Date }
import ./access { Pass }
import ./calendar { Day }
import ./drafts
import ./finals { Finals }
import ./plans { Plan }
import ./site_days
import ./state { no_supply, State }

// Until then, a tenant's new hours and the day's weather can still be taken in.
pub fn is_due(state: State, pass: Pass, day: Day, now: Moment) -> Bool {
  site = pass.site(state)
  now >= day.begins or site.clocks().to_local(now).time >= site.starts_final_at
}

// Whether `plan` may be saved for this date and supply: it has the supply's limit, keeps the
// starts that are there, and adds none for a zone that has one.
pub spec fn may_save(state: State, pass: Pass, date: Date, supply: Str, plan: Plan) -> Bool {
  (supply == no_supply
      or (pass.supply_at(state, supply) is some(stored) and stored.limit == plan.limit))
    and if pass.plan_at(state, date, supply) is some(was) {
      plan.day == was.day and was.bookings.is_prefix_of(plan.bookings)
    }
    and every other: Text {
      if pass.plan_at(state, date, other) is some(saved) {
        every i, booking in plan.bookings {
          i < (pass.plan_at(state, date, supply)?.bookings.size else 0)
            or not saved.has_booking_for(booking.zone)
        }
      }
    }
}

// What `State.rules` needs to know of a change to the plans. One goes only once its day is over.
pub spec fn plans_follow(before: State, after: State, pass: Pass, now: Moment) -> Bool {
  every key: (Text, Date, Text) {
    identical(after.plans.row(key), before.plans.row(key))
      or (key.0 == pass.site_id()
        and if after.plans.row(key) is none {
          if pass.plan_at(before, key.1, key.2) is some(was) { was.day.ends <= now }
        } else {
          pass.plan_at(after, key.1, key.2) is some(plan)
            and may_save(before, pass, key.1, key.2, plan)
        })
  }
}

// Makes final the starts of all the zones on this zone's supply. Their controllers ask at different
// times, and would overload it if each acted on a different draft.
pub fn make_final(edit state: State, own: Pass, day: Day, zone: Str, now: Moment) {
  proved require own.reaches(zone)
  claim plans_follow(old state, state, own, now)

  pass = own.for_planning()
  if plan_to_save(state, pass, day, zone, now) is some((supply, plan)) {
    state.plans.put((pass.site_id(), day.date, supply), pass.seal(plan))
  }

  prove plans_follow(old state, state, pass, now)
  forget_past(edit state, pass, now)
}

// Returns the zone's supply and its plan, unless that has no new starts.
fn plan_to_save(state: State, pass: Pass, day: Day, zone: Str, now: Moment) -> (Text, Plan)? {
  proved require pass.reaches_all()
  claim if succeeds and result is some((supply, plan)) {
    may_save(state, pass, day.date, supply, plan)
      and Finals.of(state, pass, day).leave_room_for(supply, plan, now)
  }

  settings = pass.zone(state, zone)
  (clocks, supply) = (pass.site(state).clocks(), settings.supply_id())
  finals = Finals.of(state, pass, day)
  plan = drafts.draft(state, pass, clocks, finals, supply, [(zone, settings)], now).plan
  if plan.bookings.size == (finals.plans.get(supply)?.bookings.size else 0) { return none }
  (supply, plan)
}

fn forget_past(edit state: State, pass: Pass, now: Moment) {
  proved require pass.reaches_all()
  claim every key: (Text, Date, Text) {
    identical(state.plans.row(key), (old state).plans.row(key))
      or (key.0 == pass.site_id()
        and state.plans.row(key) is none
        and pass.plan_at(old state, key.1, key.2) is some(was)
        and was.day.ends <= now)
  }

  (site, today) = (pass.site_id(), site_days.day_of(state, pass, :today, now).date)
  for (_, date, supply) in state.plans.all().under(site).before((site, today)).keys() {
    if pass.plan(state, date, supply) is some(past) and past.day.ends <= now {
      state.plans.remove((site, date, supply))
    }
  }
}
