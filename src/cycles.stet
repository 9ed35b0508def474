// Tells a thermostat's cycles, which only keep a zone where it is, from a heater's pauses on the
// way up.
import ./mornings { Goal }
import ./spells { max_pause, noise, Spell }
import ./units { Degrees }

// How far a thermostat lets a zone wander from the temperature that it's keeping.
pub const swing: Degrees = 0.5

// A heater may well be interrupted once or twice, so it takes this many to show a thermostat.
const min_cycles = 3

pub fn are_too_few(spells: [Spell]) -> Bool { spells.size < min_cycles }

// Whether the zone fell back between these spells as often as under a thermostat.
pub fn keep_falling_back(spells: [Spell]) -> Bool {
  var falls = 0
  for i in 1..spells.size {
    if spells[i].first_indoor + noise < spells[i - 1].warmest { falls += 1 }
  }

  falls >= min_cycles
}

// Whether the last of these spells got no further than those before it. One that ran until opening
// might have. Fewer than usual will do if they went alike from the start of the morning.
pub fn get_no_further(spells: [Spell], goal: Goal, morning_began: Moment) -> Bool {
  (first, last) = (spells.last_items(min_cycles)[0], spells[spells.size - 1])
  went_alike = (last.first_indoor - first.first_indoor).abs() <= swing
    and (last.warmest - first.warmest).abs() <= swing
  (not are_too_few(spells) or (went_alike and first.started - morning_began <= max_pause))
    and last.ended < goal.opens
    and last.warmest <= first.warmest + swing
}
