// What zones are given over weeks, when each start shapes the morning that the next is learned
// from.
import zone
import ./model { Estimate, History, Outlook }
import ./mornings { Goal, Morning, Reading, Warmup }
import ./rooms { Followed, Noise, Pause, Room }
import ./samples { celsius }
import ./symptoms

// A zone and its controller, without the server around them. `readings` are the last day's.
type Follower {
  default_minutes: model.Minutes = 480,
  past: List<Morning> = [],
  readings: List<Reading> = [],
}

fn Follower.next_midnight(self) -> Moment { Moment.epoch() + 24h * @past.size }

fn Follower.goal(self, room: Room) -> Goal {
  Goal { opens: @next_midnight() + 8h, target: celsius(F64(room.target)), follows_day_off: false }
}

fn Follower.warmups(self) -> List<Warmup> { @past.filter_map(morning => morning.warmup()) }

fn Follower.estimate(self, room: Room, readings: [Reading]) -> Estimate {
  outlook = Outlook.of(readings, zone.Zone.new_utc(), @next_midnight() - 5h, false)
  history = History { warmups: @warmups(), last_morning: @past.last() }
  model.estimate(history, outlook, @goal(room), @default_minutes)
}

// A shared supply may have each start brought forward by some minutes.
fn Follower.follow(edit self, room: Room, days: Size, forward: Int = 0) -> List<Followed> {
  var followed = List<Followed>()
  for _ in 0..days {
    minutes = @estimate(room, @readings).minutes
    starts = max(480 - minutes - forward, 0) / 15 * 15
    midnight = @next_midnight()
    @readings = room.day(midnight, starts)
    of_day = @readings.filter(reading => reading.at >= midnight)
    evening = @readings.filter(reading => reading.at < midnight)
    @past.push(mornings.judge(midnight, @goal(room), of_day, evening))
    followed.push(Followed {
      minutes,
      is_late: minutes > 480,
      missed_comfort: room.opens_cold(starts),
    })
  }

  followed
}

// The model adds a tenth, and readings are only to 0.1 °C.
fn is_near_need(given: Followed, room: Room) -> Bool {
  needed = F64(room.minutes_needed())
  needed <= F64(given.minutes) <= needed * 1.2 + 5.0
}

type Pace = Int where 15 <= it <= 70  // minutes per degree
type Drop = Int where 20 <= it <= 60  // tenths of a degree
type Lowering = Int where 1 <= it <= 8

// It cools by `drop` each night, but a setback may stop it at the temperature that it used to
// reach.
test "however far its target is lowered, a zone misses two mornings at most, and then settles" (
  pace: Pace,
  drop: Drop,
  lowering: Lowering,
  has_setback: Bool,
) {
  before = Room { evening: 20.0, night: 20.0 - F64(drop) / 10.0, minutes_per_degree: F64(pace) }
  night = if has_setback { before.night } else { before.night - F64(lowering) }
  after = Room { ..before, target: 20 - lowering, evening: max(20.0 - F64(lowering), night), night }

  var follower = Follower { default_minutes: before.minutes_needed() }
  _ = follower.follow(before, 10)
  followed = follower.follow(after, 30)
  expect followed.count(morning => morning.missed_comfort) <= 2
  expect is_near_need(followed[29], after)
}

test "a zone whose target is lowered once its sensors have died still has the time that it needs" (
  pace: Pace,
  drop: Drop,
  lowering: Lowering,
) {
  before = Room { evening: 20.0, night: 20.0 - F64(drop) / 10.0, minutes_per_degree: F64(pace) }
  var follower = Follower {}
  _ = follower.follow(before, 10)
  follower.default_minutes = 1
  expect follower.estimate(Room { ..before, target: 20 - lowering }, []).minutes >= drop * pace / 10
}

type Forward = Int where 0 <= it <= 480  // minutes

test "however early it's started, a zone that has stopped cooling is given just what it needs" (
  pace: Pace,
  drop: Drop,
  weeks: [Forward; 4],
) {
  night = 20.0 - F64(drop) / 10.0
  room = Room { evening: night, night, minutes_per_degree: F64(pace) }
  var follower = Follower {}
  _ = follower.follow(room, 5)
  for forward in weeks {
    expect follower.follow(room, 7, forward).all(morning => is_near_need(morning, room))
  }
}

type Cooling = Int where 1 <= it <= 40  // hundredths of a degree an hour
type QuickPace = Int where 15 <= it <= 45

test "a zone that's still cooling is warm in time from its first early starts on, and settles" (
  pace: QuickPace,
  cooling: Cooling,
) {
  room = Room { minutes_per_degree: F64(pace), cools_per_hour: F64(cooling) / 100.0 }
  var follower = Follower {}
  followed = follower.follow(room, 30)
  expect followed.all(morning => not morning.missed_comfort) and is_near_need(followed[29], room)
}

type Gain = Int where 12 <= it <= 20  // tenths of a degree
type Fall = Int where 0 <= it <= 25   // tenths of a degree
type Rest = Int where 1 <= it <= 7    // readings, five minutes apart
type Pauses = List<(Gain, Rest, Fall)> where 1 <= it.size <= 2
type DefaultMinutes = Int where 60 <= it <= 480

fn pausing(pace: Int, pauses: Pauses) -> Room {
  Room {
    evening: 14.0,
    night: 14.0,
    minutes_per_degree: F64(pace),
    pauses: pauses.map(((gain, rest, fall)) => Pause {
      after: (gain * pace).ceil_div(50) * 5,
      minutes: 5 * rest,
      falls: F64(fall) / 10.0,
    }),
  }
}

type BriskPace = Int where 15 <= it <= 25

test "however far a zone falls in its pauses, it settles near the whole time that it takes" (
  pace: BriskPace,
  pauses: Pauses,
  default_minutes: DefaultMinutes,
) {
  room = pausing(pace, pauses)
  var follower = Follower { default_minutes }
  expect follower.follow(room, 80).last_items(10).all(morning => is_near_need(morning, room))
}

type Swing = Int where 1 <= it <= 20  // tenths of a degree

// A start may also come up to 30 minutes into a cycle, whose heating then runs on into the warm-up.
test "however far a thermostat swings all night, a zone is warm in time, and one cycle early at most" (
  pace: BriskPace,
  swing: Swing,
) {
  // With a valve, it says that the heating is always on.
  for has_valve in [false, true] {
    room = Room { minutes_per_degree: F64(pace), swing: F64(swing) / 10.0, has_valve }
    var follower = Follower { default_minutes: 180 }
    for morning in follower.follow(room, 40)[5..] {
      expect not morning.missed_comfort and morning.minutes <= (4 * pace + 60 + 30) * 5 / 4
    }
  }
}

type Level = Int where 180 <= it <= 193  // tenths of a degree
type Creep = Int where -30 <= it <= 5    // hundredths of a degree an hour

// It needs what it would if it went on to its target. The end of its rise may be read 5 minutes
// late, and noise may hide 35 of holding at each end. That's doubled for a zone that only gets
// halfway. Noise may also cost it the half degree that still counts as warm.
test "however a zone is held before its rise or after it, it settles near the time of the rise" (
  pace: QuickPace,
  valve: Creep?,
  level: Level?,
  noise: [Noise; 7],
  forward: Forward,
) {
  rising = Room {
    evening: if valve is some(1..=5) { 16.5 } else { 16.0 },  // so that its night is the coldest
    minutes_per_degree: F64(pace),
    cools_per_hour: F64(-(valve else 0)) / 100.0,
  }

  room = Room {
    ..rising,
    has_valve: valve is not none,
    levels_off_at: level.map(tenths => F64(tenths) / 10.0),
    noise,
  }

  var follower = Follower { default_minutes: 300 }
  _ = follower.follow(room, 5, forward: min(forward, 120))
  needed = rising.minutes_needed()
  (short, long) = if noise == [0; 7] { (0, 10) } else { (pace / 2, 150) }
  for morning in follower.follow(room, 30).last_items(10) {
    expect needed - short <= morning.minutes <= needed * 5 / 4 + long
  }
}

type Lag = Int where 0 <= it <= 30  // minutes

test "a heater that's slow to get going isn't taken to be holding" (pace: Pace, lag: Lag) {
  room = Room { evening: 14.0, night: 14.0, minutes_per_degree: F64(pace), lag }
  var follower = Follower {}
  expect follower.follow(room, 30)[5..].all(morning => is_near_need(morning, room))
}

type Weak = Int where 6 <= it <= 12  // tenths of a degree that it gains in the time allowed
type Habit = plain | valve | pausing

test "a heater that gains over half a degree is given what it needs within a week, and called slower" (
  pace: Pace,
  weak: Weak,
  habit: Habit,
) {
  sound = Room { minutes_per_degree: F64(pace), has_valve: habit is :valve }
  var follower = Follower { default_minutes: 4 * pace }
  allowed = follower.follow(sound, 10)[9].minutes.round_up(15)
  pauses = if habit is :pausing {
    [Pause { after: 30, minutes: 10, falls: 0.0 }].list()
  } else {
    []
  }

  heating = allowed - pauses.sum(pause => pause.minutes)
  failing = Room { ..sound, minutes_per_degree: F64(heating) * 10.0 / F64(weak), pauses }

  eighth = follower.follow(failing, 8)[7]
  expect eighth.minutes >= min(failing.minutes_needed(), 481)
  expect symptoms.slowdown_percent(follower.warmups()) is not none
}

type Drift = Int where 0 <= it <= 9  // tenths of a degree

// The sun, or the rooms around it, may warm the zone a little all the same.
test "one morning with a dead heater leaves the next starts as they were" (
  pace: Pace,
  drift: Drift,
) {
  room = Room { minutes_per_degree: F64(pace) }
  var follower = Follower {}
  allowed = follower.follow(room, 10)[9].minutes.round_up(15)
  _ = follower.follow(Room { minutes_per_degree: F64(allowed) * 10.0 / (F64(drift) + 0.01) }, 1)
  expect follower.follow(room, 25).all(morning => is_near_need(morning, room))
}
