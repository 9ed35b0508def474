// Finds the part of a morning in which the zone was warming up. The steps are numbered as in
// NOTES.md, and the first is in spells.stet.
import ./cycles
import ./mornings { min_rise, Goal, Reading }
import ./spells { known, least_gain, max_pause, Spell }
import ./units { Degrees }

// A zone that's this far below its target isn't being held there by its thermostat.
const far_to_go: Degrees = 2.0

// A rise that fell short of the target counts too, or the model would never learn from the mornings
// that it got wrong.
pub fn find(goal: Goal, morning: [Reading], missed_comfort: Bool) -> Spell? {
  heated = spells.of_morning(goal, morning)
  chain = try Chain.of(heated, goal)
  (began, ended) = if chain.main_spell().rise() >= min_rise {
    (start_of_rise(chain, morning, cycles.swing), end_of_rise(chain, morning, cycles.swing))
  } else if missed_comfort {
    faint_rise(chain, morning)
  } else {
    return none
  }

  whole = Spell.over(morning.filter(reading => began <= reading.at <= ended))
  if gained_over(least_gain, whole, morning) { with_lead_in(whole, morning) } else { none }
}

// ## 2. Pauses

// The spell that gained most, and those on either side that only pauses part from it. The heater
// may also have run at other times in the night, as against frost.
type Chain { goal: Goal, spells: [Spell], main: Int }

fn Chain.of(heated: [Spell], goal: Goal) -> Chain? {
  main = try heated.find_max_by(spell => spell.rise())
  var first = main, last = main
  while first > 0 and only_paused(heated[first - 1], heated[first], goal) { first -= 1 }
  while last + 1 < heated.size and only_paused(heated[last], heated[last + 1], goal) { last += 1 }
  Chain { goal, spells: heated[first..last + 1], main: main - first }
}

fn Chain.main_spell(self) -> Spell { @spells[@main] }

fn only_paused(spell: Spell, next: Spell, goal: Goal) -> Bool {
  not goal.is_warm(spell.warmest) and next.started - spell.ended <= max_pause
}

// ## 3. The start

// A thermostat may have cycled all night at a setback temperature, so this is the last spell to
// begin within `swing` of the coldest, unless the zone had only fallen back there in a pause.
fn start_of_rise(chain: Chain, morning: [Reading], swing: Degrees) -> Moment {
  leading = chain.spells[..chain.main + 1]
  coldest = leading.map(spell => spell.first_indoor).min() else panic("there's a spell")
  var opener = leading.find_last_where(spell => spell.first_indoor <= coldest + swing)
    else panic("one is the coldest")
  while opener > 0
      and gained_over(min_rise, leading[opener - 1], morning)
      and not cycles.get_no_further(leading[..opener + 1], chain.goal, morning[0].at) {
    opener -= 1
  }

  leading[opener].started
}

// ## 4. The end

// A thermostat may cycle until opening, short of the target. So unless the zone got warm, this is
// when the first spell to end within `swing` of the warmest levelled off. But if the heater then
// stopped too seldom for that, with far to go, it was only interrupted.
fn end_of_rise(chain: Chain, morning: [Reading], swing: Degrees) -> Moment {
  trailing = chain.spells[chain.main..]
  best = trailing.max_by(spell => spell.warmest) else panic("there's a spell")
  if chain.goal.is_warm(best.warmest) { return best.ended }
  at = trailing.find_where(spell => spell.warmest + swing >= best.warmest)
    else panic("one is the warmest")
  (closer, last) = (trailing[at], trailing[trailing.size - 1])
  was_interrupted = cycles.are_too_few(trailing[at + 1..])
    and last.first_indoor + far_to_go <= chain.goal.target
    and morning.any(reading => closer.ended <= reading.at < last.started and not reading.is_heating)
  if was_interrupted { last.ended } else { levelled_off(closer, morning) }
}

// When it had made all but a twentieth of its rise. The rest may be the sensor's noise.
fn levelled_off(spell: Spell, morning: [Reading]) -> Moment {
  level = spell.warmest - spell.rise().div(20, :floor)
  peak = morning.first_where(it => it.at >= spell.started and known(it.indoor) >= level)
  (peak else panic("one of its readings is the warmest")).at
}

// ## 5. A faint rise

// Returns when a failing heater's rise began and ended. All of it may be within a thermostat's
// swing, so none is allowed for, unless the zone kept falling back.
fn faint_rise(chain: Chain, morning: [Reading]) -> (Moment, Moment) {
  swing = if cycles.keep_falling_back(chain.spells) { cycles.swing } else { 0 }
  (began, ended) = (start_of_rise(chain, morning, swing), end_of_rise(chain, morning, swing))
  rest = morning.filter(reading => reading.at >= ended)
  (began, if has_stalled(chain.goal, rest) { morning[morning.size - 1].at } else { ended })
}

// A heater that runs on with this far to go isn't holding the zone there. It can do no more.
fn has_stalled(goal: Goal, readings: [Reading]) -> Bool {
  readings.all(reading => reading.is_heating and known(reading.indoor) + far_to_go <= goal.target)
}

// ## 6. The lead-in

// The heater may have come on at any time since the reading before. What the zone had gained by
// the next is counted too, at the pace of the rest.
fn with_lead_in(spell: Spell, morning: [Reading]) -> Spell {
  before = morning.last_where(reading => reading.at < spell.started) else return spell
  first_indoor = min(known(before.indoor), spell.first_indoor)
  gained = spell.first_indoor - first_indoor
  lead_in = (spell.ended - spell.started) * gained.units / spell.rise().units
  Spell { ..spell, started: max(spell.started - lead_in, before.at), first_indoor }
}

fn gained_over(least: Degrees, spell: Spell, morning: [Reading]) -> Bool {
  spell.rise() > 0 and with_lead_in(spell, morning).rise() > least
}

// ## 7. Cooling

// An hour's fall of more than this would show in its last quarter, if it was still going on.
const quick_fall: Degrees = 0.5

// How far the zone fell in the hour before its rise, or none if the readings don't say.
pub fn fall_before(rise: Spell, readings: [Reading]) -> Degrees? {
  earlier = readings.filter(reading => rise.started - 3h <= reading.at < rise.started)
  if earlier.any(reading => reading.is_overridden) { return none }

  // A thermostat that holds the zone here lets it fall too, between its cycles.
  heated_at = earlier.filter(reading => reading.is_heating).filter_map(reading => reading.indoor)
  if heated_at.any(indoor => indoor <= rise.first_indoor + cycles.swing) { return 0 }

  fall = try fall_over(1h, rise, earlier)
  if fall > quick_fall and fall_over(15m, rise, earlier) == some(0) { 0 } else { fall }
}

fn fall_over(span: Duration, rise: Spell, earlier: [Reading]) -> Degrees? {
  from = try earlier.last_where(reading => reading.at <= rise.started - span)?.indoor
  max(from - rise.first_indoor, 0)
}
