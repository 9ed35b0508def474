// One zone's readings for one local day. They may arrive late, twice or out of order.
import ./mornings { Goal, Reading }

// Enough for one a minute on the longest day.
const max_readings = 1600

// `goal` is none on a day when the zone is closed. The readings are in order of time.
pub data DayLog { goal: Goal?, readings: List<Reading> = [] }

pub spec fn DayLog.is_in_order(self) -> Bool {
  every i in 1..@readings.size { @readings[i - 1].at < @readings[i].at }
}

pub type Refusal = contradicts(Moment) | too_many

// A reading is never replaced, so that an override can't be written out of a morning.
pub fn DayLog.add(edit self, new: [Reading]) {
  claim @goal == old @goal
  claim if succeeds {
    every reading: Reading {
      @readings.has(reading) == ((old @readings).has(reading) or new.has(reading))
    }
  }

  claim if succeeds { @is_in_order() }

  var all = copy @readings
  all.extend(new)
  all.sort_by(reading => reading.at)
  all.dedup()
  for i in 1..all.size {
    if all[i].at == all[i - 1].at { fail Refusal.contradicts(all[i].at) }
  }

  if all.size > max_readings { fail Refusal.too_many }
  @readings = all
}

// The readings that follow its morning, which may be spoiled or left out.
pub fn DayLog.after_morning(self) -> [Reading] {
  goal = @goal else return @readings
  last = @readings.find_where(reading => reading.at >= goal.opens) else return []
  @readings[last + 1..]
}

// Takes up a change of hours or target, unless the morning is already over by either account.
pub fn DayLog.aim_at(edit self, goal: Goal?, now: Moment) {
  if is_ahead(@goal, now) and is_ahead(goal, now) { @goal = goal }
}

fn is_ahead(goal: Goal?, now: Moment) -> Bool {
  if goal is some(open) { now < open.opens } else { true }
}
