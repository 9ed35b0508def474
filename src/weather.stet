// A site's weather forecast, and the mornings that it covers.
import ./units { Celsius }

const max_age = 24h
const max_gap = 3h

pub data Point { at: Moment, outdoor: Celsius }

// The points are in order of time.
pub data Forecast { issued_at: Moment, points: List<Point> }

// Returns the lowest temperature before a zone `opens`, or none if that morning isn't covered.
pub fn Forecast.temperature_for(self, midnight: Moment, opens: Moment, now: Moment) -> Celsius? {
  // It's from a fresh forecast, and no frost that's forecast before the opening is overlooked.
  claim if result is some(lowest) {
    now - @issued_at <= 24h
      and any point in @points {
        @bears_on(point, midnight, opens) and point.outdoor == lowest
      }
      and every point in @points {
        if @bears_on(point, midnight, opens) { lowest <= point.outdoor }
      }
  }

  if now - @issued_at > max_age { return none }
  from = max(midnight, @issued_at)
  stretch = @points.filter(point => from <= point.at <= opens)
  var last = from
  for point in stretch {
    if point.at - last > max_gap { return none }
    last = point.at
  }

  if opens - last > max_gap { return none }
  stretch.map(point => point.outdoor).min()
}

spec fn Forecast.bears_on(self, point: Point, midnight: Moment, opens: Moment) -> Bool {
  point.at >= midnight and point.at >= @issued_at and point.at <= opens
}
