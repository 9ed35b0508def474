// Who may do what. Handlers look inside rows only with a Pass from here, and don't test the caller
// themselves.
import error
import time { Date }
import server/api_keys
import server/http
import server/members
import server/private_rows { Private, Reader }
import ./calendar { Hours }
import ./logs { DayLog }
import ./mornings { Morning, Reading, Warmup }
import ./plans { Plan }
import ./state { Choice, Leftover, Role, Site, State, Supply, Zone }
import ./weather { Forecast }

// The right to read some of one site's rows, for one request. Each way to read says below what it
// takes, and every route is proved to have that.
pub check Pass { reader: Reader, role: Role }

pub spec fn Pass.reaches_all(self) -> Bool { @role is :manager }

pub spec fn Pass.reaches(self, zone: Str) -> Bool { lets_use(@role, zone) }

spec fn lets_use(role: Role, zone: Str) -> Bool {
  if role is :tenant(zones) { zones.any(rented => rented == zone) } else { true }
}

// What a route wants to do in a site.
pub type Need = see_site | use_zone(Str) | remove_person(Str) | manage

fn may(role: Role, member: Str, need: Need) -> Bool {
  match need {
    :see_site => true
    :use_zone(zone) => may_use(role, zone)
    :remove_person(person) => role is :manager or person == member
    :manage => role is :manager
  }
}

fn may_use(role: Role, zone: Str) -> Bool {
  match role {
    :manager => true
    :tenant(zones) => zones.any(rented => rented == zone)
  }
}

// A stranger gets 404, as if the site didn't exist.
pub fn enter(state: State, member: Str, site: Str, need: Need) -> Pass {
  claim if succeeds {
    result.site_id() == site and state.seats.row((site, member)) == some(result.role)
  }

  claim if succeeds and state.seats.row((site, member)) is some(:tenant(zones)) {
    need is :see_site
      or (need is :remove_person(person) and person == member)
      or (need is :use_zone(zone) and zones.any(rented => rented == zone))
  }

  role = state.seats.get((site, member)) else fail error.not_found()
  if not may(role, member, need) { fail error.forbidden(code: "not_allowed") }
  Pass { reader: private_rows.read_as(site), role }
}

// What the library calls the owner of a zone's key. Ids are generated, and have no slash.
pub fn key_team(site: Str, zone: Str) -> Text { "{site}/{zone}" }

// Returns a Pass for the controller's site, and the id of its zone. Both come from its key, so it
// can't name another.
pub fn enter_by_key(everyone: members.Members, caller: http.SignedIn<Text>) -> (Pass, Text) {
  claim if succeeds {
    api_keys.team_of(everyone, caller) is some(team)
      and team.bytes == result.0.site_id().bytes + ['/'] + result.1.bytes
      and result.0.role is :tenant(zones)
      and zones == [result.1]
  }

  team = api_keys.team_of(everyone, caller) else fail error.new(401, code: "key_revoked")
  (site, rest) = team.cut('/')
  zone: Text = rest else fail wrong_kind_of_key()
  (Pass { reader: private_rows.read_as(site), role: :tenant([zone]) }, zone)
}

// A forecast key's owner is just its site's id. Its Pass reaches no zone.
pub fn enter_by_forecast_key(everyone: members.Members, caller: http.SignedIn<Text>) -> Pass {
  claim if succeeds {
    api_keys.team_of(everyone, caller) is some(team)
      and team == result.site_id()
      and not team.bytes.has('/')
      and result.role is :tenant(zones)
      and zones.is_empty()
  }

  team = api_keys.team_of(everyone, caller) else fail error.new(401, code: "key_revoked")
  if team.has('/') { fail wrong_kind_of_key() }
  Pass { reader: private_rows.read_as(team), role: :tenant([]) }
}

fn wrong_kind_of_key() -> error.Error { error.new(401, code: "wrong_kind_of_key") }

// One zone's start depends on the others on its supply. main.stet lists who may look at those.
pub fn Pass.for_planning(self) -> Pass {
  Pass { reader: private_rows.read_as(@site_id()), role: :manager }
}

pub fn Pass.site_id(self) -> Str { @reader.owner }

fn Pass.open<T: Copy>(self, stored: Private<T>) -> T {
  stored.read(@reader) else panic("a row was looked up under another site's id")
}

pub fn Pass.seal<T>(self, take row: T) -> Private<T> { Private(@site_id(), row) }

// These are for claims, which may speak of any row.
spec fn Pass.inside<T: Copy>(self, stored: Private<T>?) -> T? { (try stored).read(@reader) }

pub spec fn Pass.supply_at(self, state: State, id: Str) -> Supply? {
  @inside(state.supplies.row((@reader.owner, id)))
}

pub spec fn Pass.zone_at(self, state: State, id: Str) -> Zone? {
  @inside(state.zones.row((@reader.owner, id)))
}

pub spec fn Pass.are_stored(self, state: State, zones: [(Text, Zone)]) -> Bool {
  every (id, zone) in zones { @zone_at(state, id) == some(zone) }
}

pub spec fn Pass.log_at(self, state: State, zone: Str, date: Date) -> DayLog? {
  @inside(state.logs.row((@reader.owner, zone, date)))
}

pub spec fn Pass.morning_at(self, state: State, zone: Str, date: Date) -> Morning? {
  @inside(state.mornings.row((@reader.owner, zone, date)))
}

pub spec fn Pass.choice_at(self, state: State, zone: Str, date: Date) -> Choice? {
  @inside(state.choices.row((@reader.owner, zone, date)))
}

// What may be learned from the zone's morning on this date.
pub spec fn Pass.warmup_at(self, state: State, zone: Str, date: Date) -> Warmup? {
  morning = try @morning_at(state, zone, date)
  if @choice_at(state, zone, date) is some(choice) and not choice.counts { return none }
  if morning.verdict is :usable(warmup) { warmup } else { none }
}

// Whether each of these is the warm-up of one of the zone's usable mornings.
pub spec fn Pass.are_usable(self, state: State, zone: Str, warmups: [Warmup]) -> Bool {
  every warmup in warmups {
    any date: Date { @warmup_at(state, zone, date) == some(warmup) }
  }
}

// Whether this is one of the zone's mornings, and is neither spoiled nor left out.
pub spec fn Pass.is_trusted(self, state: State, zone: Str, morning: Morning) -> Bool {
  morning.is_unspoiled() and any date: Date {
    @morning_at(state, zone, date) == some(morning)
      and @choice_at(state, zone, date)?.counts != some(false)
  }
}

pub spec fn Pass.plan_at(self, state: State, date: Date, supply: Str) -> Plan? {
  @inside(state.plans.row((@reader.owner, date, supply)))
}

pub spec fn Pass.leftover_at(self, state: State, date: Date, zone: Str) -> Leftover? {
  @inside(state.leftovers.row((@reader.owner, date, zone)))
}

pub fn Pass.site(self, state: State) -> Site { @open(error.found(state.sites.get(@site_id()))) }

pub fn Pass.forecast(self, state: State) -> Forecast? {
  proved require @reaches_all()

  @open(try state.forecasts.get(@site_id()))
}

pub fn Pass.forecast_issued_at(self, state: State) -> Moment? {
  @open(try state.forecasts.get(@site_id())).issued_at
}

pub fn Pass.supply(self, state: State, id: Str) -> Supply {
  proved require @reaches_all()

  error.found(@find_supply(state, id))
}

pub fn Pass.find_supply(self, state: State, id: Str) -> Supply? {
  proved require @reaches_all()
  claim result == @supply_at(state, id)

  @open(try state.supplies.get((@site_id(), id)))
}

pub fn Pass.supplies(self, state: State) -> List<(Text, Supply)> {
  proved require @reaches_all()
  claim every (id, supply) in result { @supply_at(state, id) == some(supply) }
  claim every id: Text {
    if @supply_at(state, id) is some(supply) { result.has((id, supply)) }
  }

  state.supplies.all().under(@site_id()).to_list().map(((key, stored)) => (key.1, @open(stored)))
}

pub fn Pass.zone(self, state: State, id: Str) -> Zone {
  proved require @reaches(id)
  claim if succeeds { @zone_at(state, id) == some(result) }

  @open(error.found(state.zones.get((@site_id(), id))))
}

pub fn Pass.find_zone(self, state: State, id: Str) -> Zone? {
  proved require @reaches(id)
  claim result == @zone_at(state, id)

  @open(try state.zones.get((@site_id(), id)))
}

pub fn Pass.zones(self, state: State) -> List<(Text, Zone)> {
  proved require @reaches_all()
  claim @are_stored(state, result)
  claim every id: Text {
    if @zone_at(state, id) is some(zone) { result.has((id, zone)) }
  }

  claim result.all_distinct(((id, _)) => id)

  state.zones.all().under(@site_id()).to_list().map(((key, stored)) => (key.1, @open(stored)))
}

pub fn Pass.own_zones(self, state: State) -> List<(Text, Zone)> {
  claim every (id, _) in result { @reaches(id) }

  rows = state.zones.all().under(@site_id()).to_list()
  rows.filter(((key, _)) => may_use(@role, key.1)).map(((key, stored)) => (key.1, @open(stored)))
}

// Each member's id and role.
pub fn Pass.people(self, state: State) -> List<(Text, Role)> {
  proved require @reaches_all()

  state.seats.all().under(@site_id()).to_list().map(((key, role)) => (key.1, role))
}

// A zone is always closed until someone enters its hours.
pub fn Pass.hours(self, state: State, zone: Str) -> Hours {
  proved require @reaches(zone)

  @open(state.hours.get((@site_id(), zone)) else return Hours {})
}

// Oldest first. A morning is saved from its first reading, but until the zone opens, it's too soon
// to say how it went.
pub fn Pass.past_mornings(
  self,
  state: State,
  zone: Str,
  now: Moment,
  since: Date? = none,
) -> List<(Date, Morning)> {
  proved require @reaches(zone)
  claim every (date, morning) in result {
    @morning_at(state, zone, date) == some(morning) and morning.goal.opens <= now
  }

  var rows = state.mornings.all().under((@site_id(), zone)), found = List<(Date, Morning)>()
  if since is some(first) { rows = rows.from((@site_id(), zone, first)) }
  for row in take rows {
    invariant every (date, morning) in found {
      @morning_at(state, zone, date) == some(morning) and morning.goal.opens <= now
    }

    (_, of_zone, date) = row.key()
    if of_zone != zone { panic("the walk is of one zone's mornings") }
    morning = @open(row.value())
    if morning.goal.opens <= now { found.push((date, morning)) }
  }

  found
}

// The dates of the zone's mornings that a manager has left out.
pub fn Pass.left_out(self, state: State, zone: Str) -> Set<Date> {
  proved require @reaches(zone)
  claim every date: Date {
    result.has(date) == (@choice_at(state, zone, date) is some(choice) and not choice.counts)
  }

  var found = Set<Date>()
  for row in state.choices.all().under((@site_id(), zone)) {
    invariant every date: Date {
      found.has(date)
        == (@choice_at(state, zone, date) is some(choice)
          and not choice.counts
          and not _rest.rows_left().has((@reader.owner, zone, date)))
    }

    (_, of_zone, date) = row.key()
    if of_zone != zone { panic("the walk is of one zone's choices") }
    if not @open(row.value()).counts { found.add(date) }
  }

  found
}

// Returns what `pick` finds in the zone's mornings that aren't left out, newest first. It stops
// once it has the `most` that are wanted.
pub fn Pass.counted_mornings<T: Copy + Equal>(
  self,
  state: State,
  zone: Str,
  most: Size?,
  pick: pure fn(Morning) -> T?,
) -> List<(Date, T)> {
  proved require @reaches(zone)
  claim every (date, picked) in result {
    @morning_at(state, zone, date) is some(morning) and pick(morning) == some(picked)
  }

  claim result.all_distinct(((date, _)) => date)

  // Nothing is learned from a morning while it's left out.
  claim every (date, _) in result { @choice_at(state, zone, date)?.counts != some(false) }

  left_out = @left_out(state, zone)
  var found = List<(Date, T)>()
  for row in state.mornings.all().under((@site_id(), zone)).reversed() {
    invariant every (date, picked) in found {
      @morning_at(state, zone, date) is some(morning)
        and pick(morning) == some(picked)
        and not left_out.has(date)
        and not _rest.rows_left().has((@reader.owner, zone, date))
    }

    invariant found.all_distinct(((date, _)) => date)

    if most == some(found.size) { break }
    (_, of_zone, date) = row.key()
    if of_zone != zone { panic("the walk is of one zone's mornings") }
    if left_out.has(date) { continue }
    if pick(@open(row.value())) is some(picked) { found.push((date, picked)) }
  }

  found
}

// Oldest first.
pub fn Pass.readings_since(self, state: State, zone: Str, first: Date) -> List<Reading> {
  proved require @reaches(zone)

  var found = List<Reading>()
  for row in state.logs.all().under((@site_id(), zone)).from((@site_id(), zone, first)) {
    found.append(@open(row.value()).readings)
  }

  found
}

// The starts that are final on this date, by supply.
pub fn Pass.saved_plans(self, state: State, date: Date) -> Map<Text, Plan> {
  proved require @reaches_all()
  claim every supply: Text { result.get(supply) == @plan_at(state, date, supply) }

  var found = Map<Text, Plan>()
  keys = state.plans.keys_in(:under(@site_id()))
  for done, key in keys {
    invariant every supply, plan in found { @plan_at(state, date, supply) == some(plan) }
    invariant every earlier in keys[..done] { earlier.1 != date or found.has(earlier.2) }

    if key.1 == date and state.plans.get(key) is some(stored) { found[key.2] = @open(stored) }
  }

  found
}

pub fn Pass.plan(self, state: State, date: Date, supply: Str) -> Plan? {
  proved require @reaches_all()
  claim result == @plan_at(state, date, supply)

  @open(try state.plans.get((@site_id(), date, supply)))
}

// The starts that deleted zones have left on this date, by zone.
pub fn Pass.leftovers(self, state: State, date: Date) -> Map<Text, Leftover> {
  proved require @reaches_all()
  claim every zone: Text { result.get(zone) == @leftover_at(state, date, zone) }

  var found = Map<Text, Leftover>()
  keys = state.leftovers.keys_in(:under(@site_id()))
  for done, key in keys {
    invariant every zone, left in found { @leftover_at(state, date, zone) == some(left) }
    invariant every earlier in keys[..done] { earlier.1 != date or found.has(earlier.2) }

    if key.1 == date and state.leftovers.get(key) is some(stored) { found[key.2] = @open(stored) }
  }

  found
}

pub fn Pass.log(self, state: State, zone: Str, date: Date) -> DayLog? {
  proved require @reaches(zone)
  claim result == @log_at(state, zone, date)

  @open(try state.logs.get((@site_id(), zone, date)))
}

pub fn Pass.latest_log(self, state: State, zone: Str) -> DayLog? {
  proved require @reaches(zone)

  @open(try state.logs.all().under((@site_id(), zone)).reversed().limit(1).values().first())
}

// Visits the zone's logs from the latest back, until `visit` returns false.
pub fn Pass.each_log_back(self, state: State, zone: Str, visit: fn(DayLog) -> Bool) {
  proved require @reaches(zone)

  for row in state.logs.all().under((@site_id(), zone)).reversed() {
    if not visit(@open(row.value())) { return }
  }
}
