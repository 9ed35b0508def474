// Fits the warm-ups of one day into what a supply has room for. Times here are quarter hours,
// counted from local midnight, and `room` has the watts that are free in each.
//
// Finding the very best schedule is a packing problem, so this tries a few good orders and keeps
// the best that they give.
import ./units { Watts }

pub const max_quarters = 104  // A day has up to 26 hours.

pub type Quarter = Int where 0 <= it <= max_quarters

// A zone's heating for the day: full power from `start`, holding power from `holds`, and none from
// `ends`.
pub data Run { start: Quarter, holds: Quarter, ends: Quarter, heater: Watts, holding: Watts }

pub fn Run.draw(self, quarter: Int) -> Watts {
  claim if quarter < @start or quarter >= @ends { result == 0 }
  claim if @start <= quarter < @ends {
    result == if quarter < @holds { @heater } else { @holding }
  }

  if not (@start <= quarter < @ends) { 0 } else if quarter < @holds { @heater } else { @holding }
}

pub type Length = Int where 1 <= it <= 192

// `ideal` is the latest start that's in time, which may be before midnight. A zone on its default
// start has `first_pick`.
pub data Job {
  ideal: Int,
  length: Length,
  closes: Quarter,
  heater: Watts,
  holding: Watts,
  first_pick: Bool = false,
}

pub fn Job.run(self, start: Quarter) -> Run {
  Run {
    start,
    holds: min(start + @length, @closes),
    ends: @closes,
    heater: @heater,
    holding: @holding,
  }
}

fn fits(run: Run, room: [Int]) -> Bool {
  require run.ends <= room.size
  claim result == every quarter in run.start..run.ends { run.draw(quarter) <= room[quarter] }

  for quarter in run.start..run.ends {
    if run.draw(quarter) > room[quarter] { return false }
  }

  true
}

// A start has to leave time to get warm before closing, unless even the earliest doesn't.
fn Job.can_start(self, start: Int, earliest: Quarter, room: [Int]) -> Bool {
  require @closes <= room.size

  earliest <= start < @closes
    and (start == earliest or start + @length <= @closes)
    and fits(@run(start), room)
}

// Returns the latest start that's in time, or failing that, the one that's least late.
fn Job.best_start(self, earliest: Quarter, room: [Int]) -> Quarter? {
  require @closes <= room.size
  claim if result is some(start) { @can_start(start, earliest, room) }
  claim every other in 0..max_quarters {
    if @can_start(other, earliest, room) {
      result is some(start)
        and if other <= @ideal { other <= start <= @ideal } else { start <= other }
    }
  }

  first_late = @ideal.clamp(earliest - 1, max_quarters - 1) + 1
  for start in reverse earliest..first_late {
    if @can_start(start, earliest, room) { return start }
  }

  @first_start(first_late, earliest, room)
}

fn Job.first_start(self, from: Quarter, earliest: Quarter, room: [Int]) -> Quarter? {
  require @closes <= room.size

  for start in from..@closes {
    if @can_start(start, earliest, room) { return start }
  }

  none
}

// Returns each job's start, or none for one that has no room at all.
pub fn arrange(jobs: [Job], earliest: Quarter, room: [Int]) -> List<Quarter?> {
  require jobs.all(job => job.closes <= room.size)

  everyone = List.filled_by(jobs.size, i => i)
  empty = Draft { starts: List.filled(jobs.size, none), room: copy room }

  // Letting each take its best start is enough where the supply is roomy.
  var best = copy empty
  best.settle(jobs, everyone, earliest)
  if everyone.all(i => best.starts[i] == Quarter.of(jobs[i].ideal) and best.starts[i] is not none) {
    return best.starts
  }

  // Otherwise those who choose first can fill the last hour, and leave the others no room even to
  // stay warm through it. So pack them all from the front, and then let them slide back.
  orders = [
    everyone.sorted_by(i => (jobs[i].due(), -jobs[i].surge())),
    everyone.sorted_by(i => (-jobs[i].surge(), jobs[i].due())),
    everyone.sorted_by(i => (jobs[i].due(), jobs[i].length)),
  ]

  for order in orders {
    var draft = copy empty
    for i in order {
      draft.place(jobs, i, jobs[i].first_start(earliest, earliest, draft.room))
    }

    draft.settle(jobs, order.reversed(), earliest)
    if draft.cost(jobs) < best.cost(jobs) { best = draft }
  }

  best.starts
}

fn Job.due(self) -> Int { @ideal + @length }

// A big surge is easiest to fit in before the others are holding.
fn Job.surge(self) -> Int { @heater - @holding }

// `room` is what's left by the jobs that have a start.
type Draft { starts: List<Quarter?>, room: List<Int> }

fn Draft.place(edit self, jobs: [Job], i: Int, start: Quarter?) {
  if @starts[i] is some(before) { add_draw(edit @room, jobs[i].run(before), 1) }
  if start is some(after) { add_draw(edit @room, jobs[i].run(after), -1) }
  @starts[i] = start
}

fn add_draw(edit room: [Int], run: Run, sign: Int) {
  for quarter in run.start..run.ends { room[quarter] += sign * run.draw(quarter) }
}

// Moves each job to its best start until none can do better. That ends, since a job can always stay
// where it is, and so only ever moves to a start that it prefers.
fn Draft.settle(edit self, jobs: [Job], order: [Int], earliest: Quarter) {
  turns = order.sorted_by(i => not jobs[i].first_pick)
  loop {
    before = copy @starts
    for i in turns {
      if @starts[i] is some(start) and start == jobs[i].ideal { continue }
      @place(jobs, i, none)
      @place(jobs, i, jobs[i].best_start(earliest, @room))
    }

    if @starts == before { return }
  }
}

// What matters most comes first: zones left unheated, lateness, default starts that were moved, and
// energy spent on holding a zone that was warm early.
fn Draft.cost(self, jobs: [Job]) -> (Int, Int, Int, Int) {
  var unheated = 0, late = 0, moved = 0, wasted = 0
  for i, job in jobs {
    start = @starts[i] else {
      unheated += 1
      continue
    }

    late += max(start - job.ideal, 0)
    wasted += max(job.ideal - start, 0) * job.holding
    if job.first_pick and start != job.ideal { moved += 1 }
  }

  (unheated, late, moved, wasted)
}
