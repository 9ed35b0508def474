// Changes or deletes a zone, and sees that its final starts go on counting on the right supply.
import error
import time { Date }
import ./access { Pass }
import ./calendar { Day }
import ./drafts { known, limit_of }
import ./finalizing { may_save, plans_follow }
import ./finals { booking_in, FinalDays, Finals }
import ./site_days
import ./state { Leftover, State, Zone }

// ## Moving a zone

// Saves a zone's new settings, and fails if they put it on a supply that has no room for its final
// starts.
pub fn change_zone(edit state: State, pass: Pass, id: Str, settings: Zone, now: Moment) {
  proved require pass.reaches_all()
  claim if succeeds { pass.zone_at(state, id) == some(settings) }
  claim plans_follow(old state, state, pass, now)
  claim state.zones.differs_only_at(old state.zones, (pass.site_id(), id)) or fails
  claim if succeeds
      and settings.supply is some(supply)
      and pass.zone_at(old state, id)?.supply != settings.supply {
    limit_of(state, pass, supply) is some(limit)
      and FinalDays.of(state, pass, now).overload_by(id, supply, limit, now) is none
  }

  before = pass.zone(state, id)
  state.zones.put((pass.site_id(), id), pass.seal(settings))
  if settings.supply == before.supply { return }
  supply = settings.supply else return
  note_limit(edit state, pass, site_days.day_of(state, pass, :today, now), id, supply, now)
  note_limit(edit state, pass, site_days.day_of(state, pass, :tomorrow, now), id, supply, now)
  limit = known(limit_of(state, pass, supply))
  if FinalDays.of(state, pass, now).overload_by(id, supply, limit, now) is some(date) {
    fail over_limit(date)
  }
}

// A plan records the limit that a moved start was let in under, in case it's lowered later.
fn note_limit(edit state: State, pass: Pass, day: Day, zone: Str, supply: Str, now: Moment) {
  proved require pass.reaches_all()
  claim state.plans.differs_only_at(old state.plans, (pass.site_id(), day.date, supply))
  claim identical(state.plans, old state.plans)
    or (pass.plan_at(state, day.date, supply) is some(plan)
      and plan.bookings.size == (pass.plan_at(old state, day.date, supply)?.bookings.size else 0)
      and may_save(old state, pass, day.date, supply, plan))

  finals = Finals.of(state, pass, day)
  if booking_in(finals.plans, zone) is none { return }
  limit = known(limit_of(state, pass, supply))
  plan = finals.load(supply, limit, now).plan
  if plan.limit == limit {
    state.plans.put((pass.site_id(), day.date, supply), pass.seal(plan))
  }
}

// A message may hold numbers but no Date or text, so this pads the month and the day by digit.
fn over_limit(date: Date) -> error.Error {
  Date { year, month, day } = date
  on: error.Sentence = "{year}-{month / 10}{month % 10}-{day / 10}{day % 10}"
  error.conflict("the zone's final start on {on} would overload the supply", code: "over_limit")
}

// ## Deleting a zone

// What `State.rules` needs to know of a change to the leftovers. It's only to this site's.
spec fn leftovers_follow(before: State, after: State, pass: Pass) -> Bool {
  every key: (Text, Date, Text) {
    identical(after.leftovers.row(key), before.leftovers.row(key))
      or (key.0 == pass.site_id()
        and (after.leftovers.row(key) is none or pass.leftover_at(after, key.1, key.2) is not none))
  }
}

// Removes a zone's settings. Its controller can't be told, so its final starts go on counting on
// its supply.
pub fn delete_zone(edit state: State, pass: Pass, id: Str, now: Moment) {
  proved require pass.reaches_all()
  claim leftovers_follow(old state, state, pass)
  claim state.zones.differs_only_at(old state.zones, (pass.site_id(), id))
  claim if succeeds { state.zones.row((pass.site_id(), id)) is none }
  claim if succeeds {
    is_left_over(state, pass, FinalDays.of(old state, pass, now).today, id)
      and is_left_over(state, pass, FinalDays.of(old state, pass, now).tomorrow, id)
  }

  final_days = FinalDays.of(state, pass, now)
  prove final_days.today.day.date != final_days.tomorrow.day.date
  forget_leftovers(edit state, pass, final_days.today.day.date)
  keep_move(edit state, pass, final_days.today, id)
  keep_move(edit state, pass, final_days.tomorrow, id)
  state.zones.remove((pass.site_id(), id))
}

// Whether the zone's final start, if it had been moved, is saved where `Finals.of` counts it.
spec fn is_left_over(state: State, pass: Pass, finals: Finals, zone: Str) -> Bool {
  every move in finals.moves {
    if move.zone == zone {
      pass.leftover_at(state, finals.day.date, zone)
        == some(Leftover { supply: move.onto, run: move.run })
    }
  }
}

fn keep_move(edit state: State, pass: Pass, finals: Finals, zone: Str) {
  claim state.leftovers.differs_only_at(
    old state.leftovers,
    (pass.site_id(), finals.day.date, zone),
  )
  claim leftovers_follow(old state, state, pass)
  claim if finals.moves.all_distinct(move => move.zone) { is_left_over(state, pass, finals, zone) }

  move = finals.moves.first_where(it => it.zone == zone) else return
  left = Leftover { supply: move.onto, run: move.run }
  state.leftovers.put((pass.site_id(), finals.day.date, zone), pass.seal(left))
}

fn forget_leftovers(edit state: State, pass: Pass, today: Date) {
  claim every key: (Text, Date, Text) {
    identical(state.leftovers.row(key), (old state).leftovers.row(key))
      or (key.0 == pass.site_id() and key.1 < today and state.leftovers.row(key) is none)
  }

  for key in state.leftovers.keys_in(:under(pass.site_id())) {
    if key.1 < today { state.leftovers.remove(key) }
  }
}
