// Fits the warm-ups of one day into what a supply has room for. Times here are quarter hours,
// counted from local midnight, and `room` has the watts that are free in each.
//
// Finding the very best schedule is a packing problem, so this tries a few good orders and keeps
// the best that they give.
import ./units { Watts }

pub const max_quarters = 104  // A day has up to 26 hours.

pub type Quarter = Int where 0 <= it <= max_quarters

// A zone's heating for the day: full power from `start`, holding power from `holds`, and none from
// `ends`.
pub data Run { start: Quarter, holds: Quarter, ends: Quarter, heater: Watts, holding: Watts }

pub fn Run.draw(self, quarter: Int) -> Watts {
  claim if quarter < @start or quarter >= @ends { result == 0 }
  claim if @start <= quarter < @ends {
    result == if quarter < @holds { @heater } else { @holding }
  }

  if not (@start <= quarter < @ends) { 0 } else if quarter < @holds { @heater } else { @holding }
}

pub type Length = Int where 1 <= it <= 192

// `ideal` is the latest start that's in time, which may be before midnight. A zone whose warm-up
// isn't learned has `first_pick`.
pub data Job {
  ideal: Int,
  length: Length,
  closes: Quarter,
  heater: Watts,
  holding: Watts,
  first_pick: Bool = false,
}

pub fn Job.run(self, start: Quarter) -> Run {
  Run {
    start,
    holds: min(start + @length, @closes),
    ends: @closes,
    heater: @heater,
    holding: @holding,
  }
}

fn fits(run: Run, room: [Int]) -> Bool {
  require run.ends <= room.size
  claim result == every quarter in run.start..run.ends { run.draw(quarter) <= room[quarter] }

  for quarter in run.start..run.ends {
    if run.draw(quarter) > room[quarter] { return false }
  }

  true
}

// A start has to leave time to get warm before closing, unless even the earliest doesn't.
fn Job.can_start(self, start: Int, earliest: Quarter, room: [Int]) -> Bool {
  require @closes <= room.size

  earliest <= start < @closes
    and (start == earliest or start + @length <= @closes)
    and fits(@run(start), room)
}

// Returns the latest start that's in time, or failing that, the one that's least late.
fn Job.best_start(self, earliest: Quarter, room: [Int]) -> Quarter? {
  require @closes <= room.size
  claim if result is some(start) { @can_start(start, earliest, room) }
  claim every other in 0..max_quarters {
    if @can_start(other, earliest, room) {
      result is some(start)
        and if other <= @ideal { other <= start <= @ideal } else { start <= other }
    }
  }

  first_late = @ideal.clamp(earliest - 1, max_quarters - 1) + 1
  for start in reverse earliest..first_late {
    if @can_start(start, earliest, room) { return start }
  }

  @first_start(first_late, earliest, room)
}

fn Job.first_start(self, from: Quarter, earliest: Quarter, room: [Int]) -> Quarter? {
  require @closes <= room.size

  for start in from..@closes {
    if @can_start(start, earliest, room) { return start }
  }

  none
}

pub spec fn Job.draw_from(self, start: Quarter?, quarter: Int) -> Int {
  if start is some(at) { @run(at).draw(quarter) } else { 0 }
}

// What the first `count` jobs draw together.
pub spec fn demand(jobs: [Job], starts: [Quarter?], count: Int, quarter: Int) -> Int {
  require 0 <= count <= jobs.size and jobs.size == starts.size

  range_list(0, count).sum(i => jobs[i].draw_from(starts[i], quarter))
}

pub spec fn room_left(jobs: [Job], starts: [Quarter?], room: [Int]) -> [Int] {
  require jobs.size == starts.size

  range_list(0, room.size).map(quarter => room[quarter] - demand(jobs, starts, jobs.size, quarter))
}

// Whether the job could give up `start` for `other`, where all the starts together leave `left`.
pub spec fn Job.could_move(
  self,
  start: Quarter?,
  other: Quarter,
  earliest: Quarter,
  left: [Int],
) -> Bool {
  earliest <= other < @closes
    and @closes <= left.size
    and (other == earliest or other + @length <= @closes)
    and every quarter in other..@closes {
      @run(other).draw(quarter) <= left[quarter] + @draw_from(start, quarter)
    }
}

// Of two starts that are in time the later is better, and otherwise the earlier.
pub spec fn Job.cannot_do_better(self, start: Quarter?, earliest: Quarter, left: [Int]) -> Bool {
  every other in 0..max_quarters {
    if @could_move(start, other, earliest, left) {
      start is some(at) and if other <= @ideal { other <= at <= @ideal } else { at <= other }
    }
  }
}

// Returns each job's start, or none for one that has no room at all.
pub fn arrange(jobs: [Job], earliest: Quarter, room: [Int]) -> List<Quarter?> {
  require jobs.all(job => job.closes <= room.size)
  claim result.size == jobs.size and every start in result { (start else earliest) >= earliest }

  // It takes no more than the room that there is.
  claim every quarter, free in room { demand(jobs, result, jobs.size, quarter) <= max(free, 0) }

  // No job could do better by moving alone.
  claim every i, job in jobs {
    job.cannot_do_better(result[i], earliest, room_left(jobs, result, room))
  }

  everyone = List.filled_by(jobs.size, i => i)
  empty = Draft {
    jobs,
    earliest,
    whole: room,
    starts: List.filled(jobs.size, none),
    room: copy room,
  }

  // Letting each take its best start is enough where the supply is roomy.
  var best = copy empty
  best.settle(everyone)
  if everyone.all(i => best.starts[i] == Quarter.of(jobs[i].ideal) and best.starts[i] is not none) {
    return best.starts
  }

  // Otherwise those who choose first can fill the last hour, and leave the others no room even to
  // stay warm through it. So pack them all from the front, and then let them slide back.
  orders = [
    everyone.sorted_by(i => (jobs[i].due(), -jobs[i].surge())),
    everyone.sorted_by(i => (-jobs[i].surge(), jobs[i].due())),
    everyone.sorted_by(i => (jobs[i].due(), jobs[i].length)),
  ]

  for order in orders {
    var draft = copy empty
    for i in order {
      draft.place(i, jobs[i].first_start(earliest, earliest, draft.room))
    }

    draft.settle(order.reversed())
    if draft.cost() < best.cost() { best = draft }
  }

  best.starts
}

fn Job.due(self) -> Int { @ideal + @length }

// A big surge is easiest to fit in before the others are holding.
fn Job.surge(self) -> Int { @heater - @holding }

// `room` is what's left of `whole` by the jobs that have a start.
type Draft { jobs: [Job], earliest: Quarter, whole: [Int], starts: List<Quarter?>, room: List<Int> }
  claim @starts.size == @jobs.size and @room == room_left(@jobs, @starts, @whole)
  claim every quarter, free in @whole { @room[quarter] >= min(free, 0) }
  claim every start in @starts { (start else @earliest) >= @earliest }

spec fn Draft.is_like(self, other: Draft) -> Bool {
  @jobs == other.jobs and @earliest == other.earliest and @whole == other.whole
}

spec fn Draft.is_settled_at(self, i: Int) -> Bool {
  0 <= i < @jobs.size and @jobs[i].cannot_do_better(@starts[i], @earliest, @room)
}

spec fn Draft.is_settled(self) -> Bool {
  every i in 0..@jobs.size { @is_settled_at(i) }
}

fn Draft.place(edit self, i: Int, start: Quarter?) {
  require 0 <= i < @jobs.size
  proved require if start is some(at) { @jobs[i].could_move(@starts[i], at, @earliest, @room) }
  claim @is_like(old self) and @starts == (old @starts).with_item_at(i, start)
  claim every quarter in 0..@room.size {
    @room[quarter] + @jobs[i].draw_from(start, quarter)
      == (old @room)[quarter] + @jobs[i].draw_from((old @starts)[i], quarter)
  }

  prove every quarter in 0..@room.size {
    demand(@jobs, @starts.with_item_at(i, start), @jobs.size, quarter)
      == demand(@jobs, @starts, @jobs.size, quarter)
        - @jobs[i].draw_from(@starts[i], quarter)
        + @jobs[i].draw_from(start, quarter)
  } by {
    one_start_moves(@jobs, @starts, i, start, quarter)
  }

  if @starts[i] is some(before) { add_draw(edit @room, @jobs[i].run(before), 1) }
  if start is some(after) { add_draw(edit @room, @jobs[i].run(after), -1) }
  @starts[i] = start
}

proof fn one_start_moves(jobs: [Job], starts: [Quarter?], i: Int, start: Quarter?, quarter: Int) {
  require 0 <= i < jobs.size and jobs.size == starts.size
  claim every count in 0..=jobs.size {
    demand(jobs, starts.with_item_at(i, start), count, quarter)
      == demand(jobs, starts, count, quarter)
        + if i < count {
          jobs[i].draw_from(start, quarter) - jobs[i].draw_from(starts[i], quarter)
        } else {
          0
        }
  }
}

fn add_draw(edit room: [Int], run: Run, sign: Int) {
  claim every quarter in 0..room.size {
    room[quarter] == (old room)[quarter] + sign * run.draw(quarter)
  }

  for quarter in run.start..run.ends { room[quarter] += sign * run.draw(quarter) }
}

// Moves each job to its best start until none can do better. That ends, since a job can always stay
// where it is, and so only ever moves to a start that it prefers.
fn Draft.settle(edit self, order: [Int]) {
  proved require every i in 0..@jobs.size { order.has(i) }
  claim @is_like(old self) and @is_settled()

  turns = order.sorted_by(i => not @jobs[i].first_pick)
  loop {
    var has_moved = false
    for done, i in turns {
      invariant has_moved or every earlier in turns[..done] { @is_settled_at(earlier) }

      if @improve(i) { has_moved = true }
    }

    if not has_moved { return }
  }
}

// Moves one job to its best start, and returns false if it was there already.
fn Draft.improve(edit self, i: Int) -> Bool {
  require 0 <= i < @jobs.size
  claim @is_like(old self) and @is_settled_at(i)
  claim result or (@starts == old @starts and @room == old @room)

  before = @starts[i]
  if before is some(start) and start == @jobs[i].ideal { return false }
  @place(i, none)
  best = @jobs[i].best_start(@earliest, @room)
  @place(i, best)
  best != before
}

// What matters most comes first: zones left unheated, lateness, default starts that were moved, and
// energy spent on holding a zone that was warm early.
fn Draft.cost(self) -> (Int, Int, Int, Int) {
  var unheated = 0, late = 0, moved = 0, wasted = 0
  for i, job in @jobs {
    start = @starts[i] else {
      unheated += 1
      continue
    }

    late += max(start - job.ideal, 0)
    wasted += max(job.ideal - start, 0) * job.holding
    if job.first_pick and start != job.ideal { moved += 1 }
  }

  (unheated, late, moved, wasted)
}
