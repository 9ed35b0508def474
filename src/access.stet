// Who may do what. Handlers look inside rows only with a Pass from here, and don't test the caller
// themselves.
import error
import time { Date }
import server/api_keys
import server/http
import server/members
import server/private_rows { Private, Reader }
import ./calendar { Hours }
import ./logs { DayLog }
import ./mornings { Morning, Reading, Warmup }
import ./plans { Plan }
import ./state { Site, State, Supply, Zone }

// The right to read one site's rows, for one request.
pub check Pass { reader: Reader }

// What a route wants to do in a site.
pub type Need = see_site | use_zone(Str) | remove_person(Str) | manage

pub fn may(state: State, member: Str, site: Str, need: Need) -> Bool {
  role = state.seats.get((site, member)) else return false
  match role {
    :manager => true
    :tenant(zones) => match need {
      :see_site => true
      :use_zone(zone) => zones.any(rented => rented == zone)
      :remove_person(person) => person == member
      :manage => false
    }
  }
}

// A stranger gets 404, as if the site didn't exist.
pub fn enter(state: State, member: Str, site: Str, need: Need) -> Pass {
  claim if succeeds {
    result.reader.owner == site and state.seats.row((site, member)) is not none
  }

  claim if succeeds and state.seats.row((site, member)) is some(:tenant(zones)) {
    need is :see_site
      or (need is :remove_person(person) and person == member)
      or (need is :use_zone(zone) and zones.any(rented => rented == zone))
  }

  if not state.seats.has((site, member)) { fail error.not_found() }
  if not may(state, member, site, need) { fail error.forbidden(code: "not_allowed") }
  Pass { reader: private_rows.read_as(site) }
}

// What the library calls the owner of a zone's key. Ids are generated, and have no slash.
pub fn key_team(site: Str, zone: Str) -> Text { "{site}/{zone}" }

// Returns a Pass for the controller's site, and the id of its zone. Both come from its key, so it
// can't name another.
pub fn enter_by_key(everyone: members.Members, caller: http.SignedIn<Text>) -> (Pass, Text) {
  team = api_keys.team_of(everyone, caller) else fail error.new(401, code: "key_revoked")
  (site, zone) = team.cut('/')
  (Pass { reader: private_rows.read_as(site) }, zone else panic("a key names its zone"))
}

pub fn Pass.site_id(self) -> Str { @reader.owner }

pub fn Pass.open<T: Copy>(self, stored: Private<T>) -> T {
  stored.read(@reader) else panic("a row was looked up under another site's id")
}

pub fn Pass.seal<T>(self, take row: T) -> Private<T> { Private(@site_id(), row) }

pub fn Pass.site(self, state: State) -> Site { @open(error.found(state.sites.get(@site_id()))) }

pub fn Pass.supply(self, state: State, id: Str) -> Supply {
  @open(error.found(state.supplies.get((@site_id(), id))))
}

pub fn Pass.supplies(self, state: State) -> List<(Text, Supply)> {
  state.supplies.all().under(@site_id()).to_list().map(((key, stored)) => (key.1, @open(stored)))
}

pub fn Pass.zone(self, state: State, id: Str) -> Zone {
  @open(error.found(state.zones.get((@site_id(), id))))
}

pub fn Pass.zones(self, state: State) -> List<(Text, Zone)> {
  state.zones.all().under(@site_id()).to_list().map(((key, stored)) => (key.1, @open(stored)))
}

// A zone is always closed until someone enters its hours.
pub fn Pass.hours(self, state: State, zone: Str) -> Hours {
  @open(state.hours.get((@site_id(), zone)) else return Hours {})
}

// Oldest first.
pub fn Pass.mornings(self, state: State, zone: Str) -> List<(Date, Morning)> {
  state.mornings.all().under((@site_id(), zone)).map(row => (row.key().2, @open(row.value())))
}

// The warm-ups of the zone's last `count` usable mornings, oldest first.
pub fn Pass.latest_warmups(self, state: State, zone: Str, count: Size) -> List<Warmup> {
  var found = List<Warmup>()
  for row in state.mornings.all().under((@site_id(), zone)).reversed() {
    if found.size == count { break }
    if @open(row.value()).verdict is :usable(warmup) { found.push(warmup) }
  }

  found.reversed()
}

// Oldest first.
pub fn Pass.readings_since(self, state: State, zone: Str, first: Date) -> List<Reading> {
  var found = List<Reading>()
  for row in state.logs.all().under((@site_id(), zone)).from((@site_id(), zone, first)) {
    found.append(@open(row.value()).readings)
  }

  found
}

// The starts that are final on this date, by supply.
pub fn Pass.saved_plans(self, state: State, date: Date) -> Map<Text, Plan> {
  rows = state.plans.all().under((@site_id(), date))
  Map.of_pairs(rows.map(row => (row.key().2, @open(row.value()))))
}

pub fn Pass.latest_log(self, state: State, zone: Str) -> DayLog? {
  @open(try state.logs.all().under((@site_id(), zone)).reversed().limit(1).values().first())
}
