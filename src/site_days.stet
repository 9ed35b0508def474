// Today and tomorrow, by a site's own clocks. No other day has starts.
import ./access { Pass }
import ./calendar { Day }
import ./state { State }

pub type Which = today | tomorrow

pub fn day_of(state: State, pass: Pass, which: Which, now: Moment) -> Day {
  clocks = pass.site(state).clocks()
  today = clocks.to_local(now).date
  calendar.day_of(clocks, if which is :today { today } else { calendar.shifted(today, 1) })
}
