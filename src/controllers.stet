// The keys that heating controllers sign in with. Each zone has at most one.
import json { Json }
import server/account
import server/api_keys
import server/http { Request, Response, SignedIn }
import server/members
import server/saved_state { Tx }
import server/verbs { Verbs }
import ./access
import ./state { database }

// Routes that are added with these options take a key, and no other routes do. access.stet tells a
// controller's from a forecast key.
pub const only = http.Options { caller_kinds: ["team_key"] }

pub fn add_routes(edit router: http.Router<Text>) {
  router.with(members.slow, group => group.write("POST /sites/:site/zones/:zone/key", issue_key))
  router.write("DELETE /sites/:site/zones/:zone/key", revoke_key)
}

data Issued is Json { zone: Text }

// A key outlasts a session, so ten minutes after logging in, this needs the password again.
fn issue_key(caller: SignedIn<Text>, request: Request, site: Str, zone: Str) -> Response {
  team = access.key_team(site, zone)
  api_keys.create(
    request,
    caller,
    account.password_if_sent(request),
    "controller",
    database,
    password_grace: 10m,
    (state, tx, key) => {
      claim if succeeds { state.seats.row((site, tx.user_id)) is some(:manager) }

      _ = access.enter(state, tx.user_id, site, :manage).zone(state, zone)
      revoke_others(edit tx, team, key)
      http.json_of(201, Issued { zone })
    },
    rights: :team(team),
  )
}

pub fn revoke_others(edit tx: Tx, team: Str, kept: api_keys.Key) {
  for other in api_keys.list(tx.members, :team(team)) {
    if other.id != kept.id { api_keys.revoke(edit tx, :team(team), other.id) }
  }
}

fn revoke_key(caller: SignedIn<Text>, request: Request, site: Str, zone: Str) -> Response {
  database.write(request, caller, (state, tx) => {
    claim if succeeds { state.seats.row((site, tx.user_id)) is some(:manager) }

    _ = access.enter(state, tx.user_id, site, :manage).zone(state, zone)
    api_keys.revoke_team_keys(edit tx, access.key_team(site, zone))
    http.empty(204)
  })
}
