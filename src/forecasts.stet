// The routes for a site's weather forecast.
import error
import json { Json }
import server/http { Request, Response, SignedIn }
import server/verbs { Verbs }
import ./access { Pass }
import ./keys
import ./state { database, State }
import ./units { max_clock_error, rounded, Celsius, Measured }
import ./weather { Forecast, Point }

pub fn add_routes(edit router: http.Router<Text>) {
  router.write("PUT /sites/:site/forecast", send)
  router.read("GET /sites/:site/forecast", show)
  router.write("DELETE /sites/:site/forecast", delete)
  router.with(keys.only, group => group.write("PUT /forecast", send_by_key))
}

data PointForm is Json { at: Moment, outdoor_c: Measured }

type PointForms = List<PointForm>
  where 1 <= it.size <= 400 and Set.of(it.map(point => point.at)).size == it.size,
    "must be 1 to 400 points, at different instants"

data ForecastForm is Json { issued_at: Moment, points: PointForms }

fn ForecastForm.forecast(self) -> Forecast {
  points = @points.map(form => Point { at: form.at, outdoor: rounded(form.outdoor_c) })
  Forecast { issued_at: @issued_at, points: points.sorted_by(point => point.at) }
}

data PointView is Json { at: Moment, outdoor_c: Celsius }
data ForecastView is Json { issued_at: Moment, points: List<PointView> }

fn view(forecast: Forecast) -> ForecastView {
  ForecastView {
    issued_at: forecast.issued_at,
    points: forecast.points.map(point => PointView { at: point.at, outdoor_c: point.outdoor }),
  }
}

fn send(caller: SignedIn<Text>, request: Request, site: Str, form: ForecastForm) -> Response {
  forecast = form.forecast()
  database.write(request, caller, (state, tx) => {
    save(edit state, access.enter(state, tx.user_id, site, :manage), forecast, tx.now)
    http.json_of(200, view(forecast))
  })
}

pub fn send_by_key(caller: SignedIn<Text>, request: Request, form: ForecastForm) -> Response {
  forecast = form.forecast()
  database.write(request, caller, (state, tx) => {
    save(edit state, access.enter_by_forecast_key(tx.members, caller), forecast, tx.now)
    http.json_of(200, view(forecast))
  })
}

fn save(edit state: State, pass: Pass, forecast: Forecast, now: Moment) {
  // No morning or start changes, and no other site's forecast.
  claim identical(state, State { ..old state, forecasts: state.forecasts })
  claim state.forecasts.differs_only_at(old state.forecasts, pass.site_id())

  error.check(
    forecast.issued_at <= now + max_clock_error,
    "issued_at is in the future",
    code: "in_future",
  )

  if pass.forecast_issued_at(state) is some(stored) and forecast.issued_at < stored {
    fail error.conflict("the stored forecast was issued later", code: "older_forecast")
  }

  state.forecasts.put(pass.site_id(), pass.seal(forecast))
}

fn show(caller: SignedIn<Text>, request: Request, site: Str) -> ForecastView {
  database.read(request, state => {
    view(error.found(access.enter(state, caller.id, site, :manage).forecast(state)))
  })
}

fn delete(caller: SignedIn<Text>, request: Request, site: Str) -> Response {
  database.write(request, caller, (state, tx) => {
    _ = access.enter(state, tx.user_id, site, :manage)
    state.forecasts.remove(site)
    http.empty(204)
  })
}
