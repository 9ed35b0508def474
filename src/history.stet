// Decides which of a zone's mornings it learns from. None of them has been left out, since they all
// come from `Pass.counted_mornings`.
import time { Date }
import ./access { Pass }
import ./model { History }
import ./mornings { Goal, Morning, Warmup }
import ./state { State }

// Whether the zone has usable mornings on five different dates.
pub spec fn is_enough(state: State, pass: Pass, zone: Str) -> Bool {
  any dates: List<Date> {
    dates.size >= 5
      and dates.all_distinct(date => date)
      and every date in dates { pass.warmup_at(state, zone, date) is not none }
  }
}

// What the model is given, to plan the zone's warm-up for this goal.
pub fn for_model(state: State, pass: Pass, zone: Str, goal: Goal) -> History {
  proved require pass.reaches(zone)
  claim pass.are_usable(state, zone, result.warmups)
  claim if result.warmups.size >= 5 { is_enough(state, pass, zone) }
  claim if result.last_morning is some(morning) { pass.is_trusted(state, zone, morning) }

  latest = pass.counted_mornings(state, zone, model.max_warmups, morning => morning.warmup())
  spec dates = latest.map(((date, _)) => date)
  prove dates.all_distinct(date => date)

  warmups = latest.reversed().map(((_, warmup)) => warmup)
  if not model.was_lowered(warmups, goal.target) { return History { warmups } }
  History { warmups, last_morning: last_unspoiled(state, pass, zone, goal.follows_day_off) }
}

fn last_unspoiled(state: State, pass: Pass, zone: Str, follows_day_off: Bool) -> Morning? {
  proved require pass.reaches(zone)
  claim if result is some(morning) { pass.is_trusted(state, zone, morning) }

  last = pass.counted_mornings(state, zone, 1, it => {
    if it.is_unspoiled() and it.goal.follows_day_off == follows_day_off { some(it) } else { none }
  })

  last.first()?.1
}

// What shows whether the zone has become slower: all of its warm-ups that are over, oldest first.
pub fn past_warmups(state: State, pass: Pass, zone: Str, now: Moment) -> List<Warmup> {
  proved require pass.reaches(zone)
  claim pass.are_usable(state, zone, result)

  past = pass.counted_mornings(state, zone, none, morning => {
    if morning.goal.opens <= now { morning.warmup() } else { none }
  })

  past.reversed().map(((_, warmup)) => warmup)
}
