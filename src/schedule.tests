// An hour's warm-up at 10 kW for 08:00, and then 2 kW until 18:00.
const shop = Job { ideal: 28, length: 4, closes: 72, heater: 10_000, holding: 2000 }

fn starts(jobs: [Job], limit: Int, earliest: Quarter = 0) -> List<Int> {
  arrange(jobs, earliest, List.filled(96, limit)).map(start => start else -1)
}

test "zones are brought forward only when the supply is short" {
  expect starts([], 0).is_empty()
  expect starts([shop, shop], 20_000) == [28, 28]
  expect starts([shop, shop], 19_999).sorted() == [24, 28]
  expect starts([shop, shop], 12_000).sorted() == [24, 28]
}

test "a zone that can't be fitted in has no start" {
  expect starts([shop], 9999) == [-1]
  expect starts([shop, shop], 11_999).sorted() == [-1, 28]
  expect starts([shop], 10_000, earliest: 72) == [-1]
}

test "the last hour keeps room for those that are already warm" {
  expect starts(List.filled(10, shop), 40_000).sorted() == [16, 16, 20, 20, 20, 24, 24, 24, 28, 28]
}

test "a big heater goes before a small one that would block it" {
  big = Job { ..shop, holding: 1000 }
  small = Job { ..shop, heater: 5000, holding: 3000 }
  expect starts([small, big], 11_000) == [28, 24] and starts([big, small], 11_000) == [24, 28]
}

test "a default start is the last to be moved" {
  new = Job { ..shop, ideal: 20, length: 12, first_pick: true }
  expect starts([shop, new], 12_000) == [16, 20] and starts([new, shop], 12_000) == [20, 16]
}

test "with too little night, a zone is as little late as it can be" {
  expect starts([shop, shop], 12_000, earliest: 26).sorted() == [26, 30]
  expect starts([Job { ..shop, ideal: -160, length: 192 }], 10_000) == [0]
}

type Small = Int where 0 <= it <= 12

data Drawn { opens: Small, length: Small, stays: Small, holding: Small, surge: Small, is_new: Bool }

fn Drawn.job(self) -> Job {
  length = @length / 2 + 1
  Job {
    ideal: 2 * @opens - length,
    length,
    closes: 2 * @opens + @stays + 1,
    heater: @holding / 3 + @surge,
    holding: @holding / 3,
    first_pick: @is_new,
  }
}

// Written from the spec's words, without the scheduler's helpers.
fn stays_within(jobs: [Job], chosen: [Int?], room: [Int]) -> Bool {
  for quarter, free in room {
    var total = 0
    for i, job in jobs {
      start = chosen[i] else continue
      if start <= quarter < job.closes {
        total += if quarter < start + job.length { job.heater } else { job.holding }
      }
    }

    if total > free { return false }
  }

  true
}

test "every schedule fits, and no zone could do better by moving alone" (
  drawn: List<Drawn>,
  earliest: Small,
  limit: Small,
  dips: [Small; 5],
) {
  jobs = drawn.map(each_one => each_one.job())
  room = List.filled_by(40, quarter => max(3 * limit - dips[quarter / 8] / 2, 0))
  chosen: List<Int?> = arrange(jobs, earliest, room).map(start => start.map(at => Int(at)))
  expect stays_within(jobs, chosen, room)
  expect chosen.all(start => (start else earliest) >= earliest)

  ideals: List<Int?> = jobs.map(job => some(job.ideal))
  if jobs.all(job => job.ideal >= earliest) and stays_within(jobs, ideals, room) {
    expect chosen == ideals
  }

  for i, job in jobs {
    for other in earliest..job.closes - job.length + 1 {
      is_better = match chosen[i] {
        none => true
        some(start) => if start <= job.ideal { start < other <= job.ideal } else { other < start }
      }

      var moved = copy chosen
      moved[i] = other
      expect not (is_better and stays_within(jobs, moved, room))
    }
  }
}
