// The keys that machines sign in with. Each zone has at most one for its controller, and each site
// at most one for sending its forecast.
import json { Json }
import server/account
import server/api_keys
import server/http { Request, Response, SignedIn }
import server/members
import server/verbs { Verbs }
import ./access
import ./state { database, State }

// Routes that are added with these options take a key, and no other routes do. access.stet tells a
// controller's from a forecast key.
pub const only = http.Options { caller_kinds: ["team_key"] }

pub fn add_routes(edit router: http.Router<Text>) {
  router.with(members.slow, group => {
    group.write("POST /sites/:site/zones/:zone/key", issue_for_zone)
    group.write("POST /sites/:site/forecast/key", issue_for_forecast)
  })

  router.write("DELETE /sites/:site/zones/:zone/key", revoke_for_zone)
  router.write("DELETE /sites/:site/forecast/key", revoke_for_forecast)
}

fn issue_for_zone(caller: SignedIn<Text>, request: Request, site: Str, zone: Str) -> Response {
  issue(caller, request, site, :controller(zone))
}

fn issue_for_forecast(caller: SignedIn<Text>, request: Request, site: Str) -> Response {
  issue(caller, request, site, :forecast)
}

fn revoke_for_zone(caller: SignedIn<Text>, request: Request, site: Str, zone: Str) -> Response {
  revoke(caller, request, site, :controller(zone))
}

fn revoke_for_forecast(caller: SignedIn<Text>, request: Request, site: Str) -> Response {
  revoke(caller, request, site, :forecast)
}

type Kind = controller(zone: Str) | forecast

// What the library calls the key's owner.
fn Kind.team(self, site: Str) -> Text {
  match self {
    :controller(zone) => access.key_team(site, zone)
    :forecast => site
  }
}

// Fails unless the member manages the site, and it has the key's zone.
fn Kind.admit(self, state: State, member: Str, site: Str) {
  pass = access.enter(state, member, site, :manage)
  if self is :controller(zone) { _ = pass.zone(state, zone) }
}

// It names what the key is for. The library adds the key itself.
data Issued is Json { zone: Text? = none, site: Text? = none }

// A key outlasts a session, so ten minutes after logging in, this needs the password again.
fn issue(caller: SignedIn<Text>, request: Request, site: Str, kind: Kind) -> Response {
  team = kind.team(site)
  (label, issued) = match kind {
    :controller(zone) => ("controller", Issued { zone })
    :forecast => ("forecast", Issued { site })
  }

  api_keys.create(
    request,
    caller,
    account.password_if_sent(request),
    label,
    database,
    password_grace: 10m,
    (state, tx, key) => {
      claim if succeeds { state.seats.row((site, tx.user_id)) is some(:manager) }

      kind.admit(state, tx.user_id, site)
      for other in api_keys.list(tx.members, :team(team)) {
        if other.id != key.id { api_keys.revoke(edit tx, :team(team), other.id) }
      }

      http.json_of(201, issued)
    },
    rights: :team(team),
  )
}

fn revoke(caller: SignedIn<Text>, request: Request, site: Str, kind: Kind) -> Response {
  database.write(request, caller, (state, tx) => {
    claim if succeeds { state.seats.row((site, tx.user_id)) is some(:manager) }

    kind.admit(state, tx.user_id, site)
    api_keys.revoke_team_keys(edit tx, kind.team(site))
    http.empty(204)
  })
}
