// The stored data, and the rules that every change to it follows.
import time { Date, TimeOfDay }
import tzdata
import zone as time_zones
import server/api_keys
import server/private_rows { Private }
import server/saved_state { Tx }
import server/store
import ./calendar { Hours }
import ./logs { DayLog }
import ./mornings { Morning, Reading }
import ./plans { Booking, Plan }
import ./schedule { Run }
import ./units { Celsius, Watts }
import ./weather { Forecast }

pub type Name = Text
  where not it.is_blank() and it.char_count() <= 100, "must have 1 to 100 characters"

pub type TimeZoneName = Text
  where tzdata.load(it) is not none, "must be a time zone's name, such as Europe/London"

// A building, or several that share supplies. Its time zone never changes, so its days never
// overlap. From `starts_final_at` each day, controllers are given tomorrow's starts for good.
pub data Site { name: Name, time_zone: Text, founder: Text, starts_final_at: TimeOfDay }

pub fn Site.clocks(self) -> time_zones.Zone {
  tzdata.load(@time_zone) else panic("a site's time zone was checked when it was made")
}

pub data SiteIndexes { founder: store.Index<Text> }

pub SiteIndexes is store.Indexes<Text, Private<Site>> {
  fn add_keys(edit self, _id: Text, stored: Private<Site>) {
    @founder.add(stored.read_for_index(@founder).founder)
  }
}

pub type Role = manager | tenant(zones: List<Text>)

pub data SeatIndexes { member: store.Index<Text> }

pub SeatIndexes is store.Indexes<(Text, Text), Role> {
  fn add_keys(edit self, key: (Text, Text), _role: Role) { @member.add(key.1) }
}

// `limit` is what the heaters of its zones may draw together.
pub data Supply { name: Name, limit: Watts }

// The starts of zones that are on no supply are saved together under this id.
pub const no_supply = ""

pub type Target = Celsius where 5 <= it <= 35
pub type DefaultMinutes = Int where 1 <= it <= 1440

// An area with one controller. It draws `heater` as it warms up, and `holding` once it's warm.
// Until it has a model, its warm-up is taken to need `default_minutes`.
pub data Zone {
  name: Name,
  target: Target,
  heater: Watts,
  holding: Watts,
  default_minutes: DefaultMinutes,
  supply: Text?,
}

pub fn Zone.supply_id(self) -> Text { @supply else no_supply }

// The final start of a zone that was put on `supply` and then deleted. Its controller may still
// follow it.
pub data Leftover { supply: Text, run: Run }

// What a manager last said of a morning. It's kept apart from the morning, which each late reading
// has judged again.
pub data Choice { counts: Bool }

// Every key begins with a site's id, and that site owns the row.
pub type State {
  pub sites: store.Table<Text, Private<Site>, store.InMemory, SiteIndexes> = store.Table(),
  // By site and member. These decide who may read the other rows, so they can't be Private too.
  pub seats: store.Table<(Text, Text), Role, store.InMemory, SeatIndexes> = store.Table(),
  pub supplies: store.Table<(Text, Text), Private<Supply>> = store.Table(),
  pub zones: store.Table<(Text, Text), Private<Zone>> = store.Table(),
  pub hours: store.Table<(Text, Text), Private<Hours>> = store.Table(),  // by site and zone
  // These three are by site, zone and local date.
  pub logs: store.Table<(Text, Text, Date), Private<DayLog>> = store.Table(),
  pub mornings: store.Table<(Text, Text, Date), Private<Morning>> = store.Table(),
  pub choices: store.Table<(Text, Text, Date), Private<Choice>> = store.Table(),
  // The starts that are final, by site, local date and supply.
  pub plans: store.Table<(Text, Date, Text), Private<Plan>> = store.Table(),
  // By site, local date and deleted zone.
  pub leftovers: store.Table<(Text, Date, Text), Private<Leftover>> = store.Table(),
  pub forecasts: store.Table<Text, Private<Forecast>> = store.Table(),  // by site
}

pub State is store.Tables

pub const database = saved_state.Database<State>.new()

pub State is saved_state.Stored {
  keeps_members = true

  fn rules(before: State, after: State, edit tx: Tx) {
    // A new table won't compile until it's listed here.
    State {
      sites,
      seats,
      supplies,
      zones,
      hours,
      logs,
      mornings,
      choices,
      plans,
      leftovers,
      forecasts,
    } = after

    is_owned = sites.all_changes(before.sites, (site, _, row) => is_owned_by(row, site))
      and supplies.all_changes(before.supplies, ((site, _), _, row) => is_owned_by(row, site))
      and zones.all_changes(before.zones, ((site, _), _, row) => is_owned_by(row, site))
      and hours.all_changes(before.hours, ((site, _), _, row) => is_owned_by(row, site))
      and logs.all_changes(before.logs, ((site, _, _), _, row) => is_owned_by(row, site))
      and mornings.all_changes(before.mornings, ((site, _, _), _, row) => is_owned_by(row, site))
      and choices.all_changes(before.choices, ((site, _, _), _, row) => is_owned_by(row, site))
      and plans.all_changes(before.plans, ((site, _, _), _, row) => is_owned_by(row, site))
      and leftovers.all_changes(before.leftovers, ((site, _, _), _, row) => is_owned_by(row, site))
      and forecasts.all_changes(before.forecasts, (site, _, row) => is_owned_by(row, site))
    kept_is_owned = tx.keeps_rule("a row belongs to the site in its key", is_owned)
    proved require kept_is_owned

    by_manager = sites.all_changes(before.sites, (site, _, _) => before.lets_manage(tx, site))
      and seats.all_changes(before.seats, ((site, member), _, role) => {
        before.lets_manage(tx, site) or (member == tx.user_id and role is none)
      })
      and supplies.all_changes(before.supplies, ((site, _), _, _) => before.lets_manage(tx, site))
      and zones.all_changes(before.zones, ((site, _), _, _) => before.lets_manage(tx, site))
      and leftovers.all_changes(
        before.leftovers,
        ((site, _, _), _, _) => before.lets_manage(tx, site),
      )
    kept_by_manager = tx.keeps_rule("only its managers set a site up", by_manager)
    proved require kept_by_manager

    by_tenant = hours.all_changes(before.hours, ((site, zone), _, _) => {
      before.lets_manage(tx, site)
        or (before.seats.get((site, tx.user_id)) is some(:tenant(rented)) and rented.has(zone))
    })

    kept_by_tenant = tx.keeps_rule("only a zone's tenants and managers set its hours", by_tenant)
    proved require kept_by_tenant

    by_controller = logs.all_changes(before.logs, (key, _, _) => after.lets_record(tx, key))
      and mornings.all_changes(before.mornings, (key, _, _) => after.lets_record(tx, key))
    tx.guard_rule("only a controller changes a zone's history", by_controller)

    by_chooser =
      choices.all_changes(before.choices, ((site, _, _), _, _) => before.lets_manage(tx, site))
    kept_by_chooser = tx.keeps_rule("only its managers choose a site's mornings", by_chooser)
    proved require kept_by_chooser

    by_forecaster = forecasts.all_changes(before.forecasts, (site, _, row) => {
      before.lets_manage(tx, site) or (is_forecast_key(tx, site) and row is not none)
    })

    tx.guard_rule("only a site's managers and its key change its forecast", by_forecaster)

    is_sound = mornings.all_changes(before.mornings, (key, _, _) => after.learns_safely(key))
      and logs.all_changes(before.logs, (key, _, row) => row is none or after.learns_safely(key))
    kept_is_sound = tx.keeps_rule("nothing is learned from a spoiled morning", is_sound)
    proved require kept_is_sound

    // A Plan is always within its own limit, so it's enough that this is the supply's.
    has_true_limit = plans.all_changes(before.plans, ((site, _, supply), _, row) => {
      plan = row?.read(private_rows.read_as(site)) else return true
      if supply == no_supply { return true }
      stored = supplies.get((site, supply)) else return false
      stored.read(private_rows.read_as(site))?.limit == some(plan.limit)
    })

    kept_has_true_limit = tx.keeps_rule("a plan is made under its supply's limit", has_true_limit)
    proved require kept_has_true_limit

    is_final = plans.all_changes(before.plans, ((site, _, _), old_row, new_row) => {
      was = old_row?.read(private_rows.read_as(site)) else return true
      match new_row?.read(private_rows.read_as(site)) {
        some(plan) =>
          plan.day == was.day and plan.bookings.first_items(was.bookings.size) == was.bookings
        none => was.day.ends <= tx.now or not sites.has(site)
      }
    })

    kept_is_final = tx.keeps_rule("a final start never changes", is_final)
    proved require kept_is_final

    // A second start, on another supply, could be told in place of the first.
    is_booked_once = plans.all_changes(before.plans, ((site, date, _), old_row, new_row) => {
      plan = new_row?.read(private_rows.read_as(site)) else return true
      count = old_row?.read(private_rows.read_as(site))?.bookings.size else 0
      before.has_none_of(site, date, plan.bookings[min(count, plan.bookings.size)..])
    })

    kept_is_booked_once =
      tx.keeps_rule("a zone that has a final start gets no other", is_booked_once)
    proved require kept_is_booked_once

    // Starts are saved as quarter hours from local midnight.
    has_same_clocks = sites.all_changes(before.sites, (id, old_row, new_row) => {
      was = old_row?.read(private_rows.read_as(id)) else return true
      site = new_row?.read(private_rows.read_as(id)) else return true
      site.time_zone == was.time_zone
    })

    kept_has_same_clocks = tx.keeps_rule("a site's time zone never changes", has_same_clocks)
    proved require kept_has_same_clocks

    has_manager = seats.all_changes(before.seats, ((site, _), old_role, _) => {
      old_role is not some(:manager)
        or not sites.has(site)
        or seats.all().under(site).values().has(:manager)
    })

    tx.guard_rule("a site has a manager", has_manager, message: "a site has to keep a manager")
  }
}

// A morning may be usable only if all the readings that are saved for its day bear that out.
fn State.learns_safely(self, key: (Text, Text, Date)) -> Bool {
  (site, _, date) = key
  reader = private_rows.read_as(site)
  (stored_morning, stored_log, stored_site) = (@mornings.get(key), @logs.get(key), @sites.get(site))
  morning = stored_morning?.read(reader) else return true
  if morning.verdict is not :usable(_) { return true }
  log = stored_log?.read(reader) else return false
  midnight = (stored_site?.read(reader) else return false).clocks().start_of_day(date)
  is_unspoiled(midnight, morning.goal.opens, log.readings)
}

// Whether there's no override, failed sensor or silence of over 20 minutes, from midnight through
// the first reading at or after opening. It's written apart from `mornings.judge`, which it checks.
pub fn is_unspoiled(midnight: Moment, opens: Moment, readings: [Reading]) -> Bool {
  readings.any(reading => reading.at >= opens) and every i, reading in readings {
    (i > 0 and readings[i - 1].at >= opens)
      or (reading.at - (if i == 0 { midnight } else { readings[i - 1].at }) <= 20m
        and not reading.is_overridden
        and reading.indoor is not none
        and reading.outdoor is not none)
  }
}

// Whether none of these bookings' zones has a final start on this date.
fn State.has_none_of(self, site: Str, date: Date, new: [Booking]) -> Bool {
  claim result == every supply: Text {
    if @plans.row((site, date, supply))?.read(private_rows.read_as(site)) is some(plan) {
      every booking in new { not plan.has_booking_for(booking.zone) }
    }
  }

  keys = @plans.keys_in(:under(site))
  for done, key in keys {
    invariant every earlier in keys[..done] {
      if earlier.1 == date and @plans.row(earlier)?.read(private_rows.read_as(site)) is some(plan) {
        every booking in new { not plan.has_booking_for(booking.zone) }
      }
    }

    if key.1 != date { continue }
    stored = @plans.get(key)
    plan = stored?.read(private_rows.read_as(site)) else continue
    if new.any(booking => plan.booking_for(booking.zone) is not none) { return false }
  }

  true
}

// The library gives every key, and nobody else, an id that begins this way.
const key_prefix = "key:"

fn is_forecast_key(tx: Tx, site: Str) -> Bool {
  api_keys.list(tx.members, :team(site)).any(key => tx.user_id == key_prefix + key.id)
}

// A deleted zone's history goes with it.
fn State.lets_record(self, tx: Tx, key: (Text, Text, Date)) -> Bool {
  (site, zone, _) = key
  (tx.user_id.starts_with(key_prefix) and not is_forecast_key(tx, site))
    or not @zones.has((site, zone))
}

// Anyone may found a site.
fn State.lets_manage(self, tx: Tx, site: Str) -> Bool {
  @seats.get((site, tx.user_id)) is some(:manager) or (tx.user_id != "" and not @sites.has(site))
}

fn is_owned_by<T>(row: Private<T>?, site: Str) -> Bool {
  if row is some(stored) { stored.owner == site } else { true }
}
