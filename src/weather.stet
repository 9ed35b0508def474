// A site's weather forecast.
import ./units { Celsius }

pub data Point { at: Moment, outdoor: Celsius }

// The points are in order of time.
pub data Forecast { issued_at: Moment, points: List<Point> }
