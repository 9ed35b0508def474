// A service that learns how quickly each heating zone warms, and tells its controller when to
// start. NOTES.md lists what must never happen, and README.md says what stops it.

import cores
import settings
import system
import server/account
import server/auth
import server/config
import server/http
import server/members
import server/private_rows
import server/saved_state
import ./access
import ./accounts
import ./alerts
import ./choices
import ./finalizing
import ./forecasts
import ./keys
import ./people
import ./planning
import ./readings
import ./sites
import ./starts
import ./state { database }
import ./supplies
import ./zones

// A site's rows can only be read by someone whom access.stet has let in, or by the store's rules.
claim never uses private_rows.read_as except [
  access.enter,
  access.enter_by_key,
  access.enter_by_forecast_key,
  access.Pass.for_planning,
  state.State.rules,
]

// A tenant's or a controller's request looks at other zones only to work out its own start.
claim never uses access.Pass.for_planning except [planning.start_of, finalizing.make_final]

// A forecast key is let in by just one route.
claim never uses access.enter_by_forecast_key except [forecasts.send_by_key]

// Only the route that checks the join code signs anyone up with a password.
claim never uses account.sign_up_with_rules except [accounts.join]

fn add_routes(edit router: http.Router<Text>) {
  accounts.add_routes(edit router)
  sites.add_routes(edit router)
  supplies.add_routes(edit router)
  zones.add_routes(edit router)
  people.add_routes(edit router)
  keys.add_routes(edit router)
  readings.add_routes(edit router)
  choices.add_routes(edit router)
  forecasts.add_routes(edit router)
  starts.add_routes(edit router)
  alerts.add_routes(edit router)
  router.health("/healthz", () => true)
}

fn sign_in(request: http.SignInRequest) -> auth.SignIn<Text> {
  members.identify_caller(request, database.members())
}

fn main() {
  system.private_file_modes()  // so that this machine's other users can't read what it saves
  host = settings.host("HOST") else "127.0.0.1"
  port = settings.port("PORT") else 8080
  http_config = http.Config { max_body: 65_536 }

  // Check the settings first, since opening the data may upgrade it, and that can't be undone.
  http_config.validate(host)
  with settings.Given = settings.give(accounts.Door.from_env()),
      saved_state.Store = database.open() {
    cores.each(config.core_count(port), _ => {
      http.serve(
        host,
        port,
        http_config,
        sign_in,
        http.coded_errors,
        add_routes,
        store: database.upkeep(),
      )
    })
  }
}
