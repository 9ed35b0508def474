# Notes

README.md explains the terms that are used here.

## Rules that must always hold

1. Nothing is learned about my zone from a morning with a manual override or missing readings, or
   from one while it's left out. Only a manager of my site chooses which of its mornings count. No
   choice makes a spoiled morning `learned`, even if the override is reported after the choice.
2. The heating planned for a supply never exceeds its limit in any quarter hour. No change of a
   zone's supply makes the starts that controllers hold exceed a limit, and the plan never shows
   less than they were told to draw from now on.
3. A zone with too little history gets its conservative default start.
4. I'm told if my zone isn't expected to be warm when it opens, if its heating will end before it
   closes, or if a forecast makes its final start too late.
5. A zone doesn't start earlier than its warm-up and its supply call for.
6. Once my controller has been given a final start, that start never changes, whatever is forecast.
7. Nobody outside my site sees or changes it. A tenant or a controller reaches only its own zones,
   and a forecast key can do nothing but send its own site's forecast.
8. If my zone's usable mornings of one kind have all gone alike, then when the same weather is
   expected it's given at least the time that they took, or I'm told it's late. The exceptions are a
   zone with too little history, as in rule 3, and mornings whose heating pauses, or gains nothing,
   for over 40 minutes, since that ends a warm-up.
9. A learned warm-up never assumes that my zone is warmer than it last read, unless it has yet to
   open on an earlier day.
10. Losing a sensor never gives my zone less time than its default, or than the mornings of that
    kind among its last 20 usable ones needed. That's once its basis is `no_recent_readings`, so
    rule 3 comes first.
11. If the server has a `JOIN_CODE`, nobody gets an account without it.
12. A forecast never changes what's learned, and a colder one never gives my zone a shorter warm-up
    than a milder one.
13. If my zone cools and warms the same way every day, and its controller follows each start, its
    learned warm-up settles near the time that it needs. After its target is lowered, it misses
    comfort on two mornings at most. Both hold only within the [limits](README.md#limits) that
    README.md gives for pauses, holds, thermostats, weak heaters, short defaults and night setbacks.

## Other rules

**Finding a morning's warm-up,** in the steps that src/rises.stet takes
1. *Spells.* A spell of heating lasts until the heating is off, or the zone is warm or only held.
   It was held if it ends a stretch as cold as at any time in it, give or take 0.2 °C in the lower
   half of its rise. The stretch has to last over 40 minutes, and longer than half a degree took on
   average. From its warmest reading on, the hold counts as a pause.
2. *Pauses.* The spell that gained most is joined to those on either side, across pauses of up to
   40 minutes. Nothing is joined on after the zone is warm.
3. *The start.* The warm-up begins with the last of those spells, up to the main one, that began
   within 0.5 °C of the coldest. Heating that gained over 1 °C just before counts too, however far
   the zone then fell, unless it was a thermostat's cycle. Three spells in a row, or two from
   midnight that went alike, are cycles if the last ends before opening, no more than 0.5 °C further
   than the first.
4. *The end.* If the zone never got warm, the warm-up ends with the first spell to get within 0.5 °C
   of its warmest, once that has made all but a twentieth of its rise. If the heating then went off,
   and just one or two spells follow, they count too, so long as the last began 2 °C or more below
   the target.
5. *A faint rise.* If no spell gained 1 °C, there's a warm-up only if the morning missed comfort. It
   runs from the coldest to the warmest, unless the zone fell back three times, as under a
   thermostat. If it stalls 2 °C or more below the target, with the heating still on, it's timed
   until opening.
6. *The lead-in.* What the zone gained just before its first reading with the heating on is counted
   too. The whole warm-up has to gain over 0.5 °C.
7. *Cooling.* Whether the zone was still cooling goes by the hour before, even if that's before
   midnight. It isn't known if those readings are missing, or the last three hours have an override.
   A fall of over 0.5 °C in that hour had stopped if there was none in its last 15 minutes. A
   thermostat was holding the zone if, in those three hours, the heating was on within 0.5 °C of
   where the warm-up began, or below.

**Learning**
- A morning keeps the hours and target that it was judged by. So enter a zone's hours before sending
  its past readings.
- Besides five usable mornings, a zone needs one of the same kind among the last 20, or it has too
  little history.
- A zone has `no_recent_readings` if the last 24 hours have no indoor reading, or no outdoor one
  from before 09:00. Until then it's `learned`, and may get less than its default. What its mornings
  needed is worked out for its present target, or their own if that was higher, each at its own
  pace, even if it opened cold.
- A cold indoor reading lengthens only a learned warm-up, which includes the one that a zone with
  `no_recent_readings` is allowed on a covered morning.
- Two slow mornings among the last five lengthen the next warm-up at once, whichever kind it is.
  Each is judged against its own kind, so the only one after a day off among the last 20 never
  counts as slow.
- A morning after a day off is never allowed less time per degree than the other mornings.

**Choosing mornings**
- Today's morning can be chosen once the zone has opened, since it isn't in the list until then.
- A morning that's left out shows `left_out`, whatever its readings say or come to say, so it can
  always be chosen again. One that's chosen to count goes by its readings, including late ones.
- A left-out morning's readings still count as the zone's latest temperatures, for their 24 hours.

**Forecasts**
- Halfway to a milder forecast is rounded down to 0.1 °C.
- On a covered morning, the `outdoor_c` of a zone with `no_recent_readings` is the forecast
  temperature, even if its default or its mornings set the length.
- When a final start is worked out afresh for `forecast_late`, that goes by the zone's present
  readings, target and hours, and the mornings that count now.
- `uncovered_mornings` goes by tomorrow's hours alone, so it also lists a zone whose start is final,
  or that has too little history or no room.
- A forecast is shown in order of time, and is kept, however old, until it's replaced or deleted.
  Once it's deleted, one issued earlier is accepted. A body of over 64 KiB gets 413.

**Starts**
- Starts are never before local midnight or in the past. A zone that needs longer is reported late.
- A zone opens and closes once a day at most. Where the clocks change, a doubtful opening is the
  earlier time, and a doubtful closing the later.
- A zone that never closes never learns. Nor does one that opens after its day's last reading.
- A zone's `holding_watts` is counted from the end of its warm-up until it closes. Controllers are
  trusted to keep to it.
- A supply's limit wins over a default start, which is moved like any other if there's no room for
  it. When a supply is short, schedules are ranked by zones left unheated, then total lateness, then
  default starts moved, then energy spent holding. A start with `no_recent_readings` is ranked as a
  default one, even if it's longer.
- A late start is offered only if it's the earliest that's left, or the zone would be warm by
  closing. Otherwise the zone has `no_room`.
- The first controller to be given a `planned` start after the cutoff makes final the starts of all
  zones on its supply. One whose zone is `closed` or has `no_room` makes nothing final. Zones that
  open or are added later are fitted around the final starts. A zone on no supply is made final only
  by its own controller.
- A final start's lateness is reported against the zone's present hours. If those begin after its
  heating has ended, the zone is `late`, its start's `late_minutes` is 0, and its alert has none.
- A lowered limit applies from the first day that the final starts allow, which the supply shows as
  `applies_from`. On a day that exceeds it, the plan shows the limit that the starts were accepted
  under, or what they need if that's more. A zone that's put on the supply is judged against the
  lowered limit.
- A final start keeps counting on the supply that it was booked on, even once its zone is taken off.
  On a supply that the zone is put on later, it counts only in quarter hours that aren't over. Both
  go on if the zone is deleted, since its controller may still follow the start.

**Alerts**
- Missed comfort goes by the reading nearest opening. With none within 20 minutes it's unknown, and
  isn't listed. The alert's `overridden` goes by the readings, even if the morning is left out.
- An override is forgotten after 2 hours if the zone is closed now, and after 12 if it's open.
- A zone is slower if three of its last five usable mornings took at least a quarter longer per
  degree than its oldest mornings of the same kind, in weather within 3 °C. It takes three such to
  compare with.
- `failed_sensors` names the `indoor` or the `outdoor` sensor, or has an entry for each. A silent
  controller is listed only as silent.
- A zone with `no_room` has no start, so it's listed as late, and not in `unheated_hours`.

**Readings and sizes**
- A report is saved whole or not at all. It's refused if it's over 1 MiB, or a reading is over 30
  days old, over 5 minutes ahead, beyond ±100 °C, or differs from another at the same instant.
- Temperatures are kept to 0.1 °C. Readings are kept for 30 days, and mornings for 400. Older ones
  go at their zone's next report. A choice stands for as long as its morning is kept.
- A member may found 200 sites. A site may have 200 supplies and 1,000 people. A zone may have 1,600
  readings a day and 400 special days. Targets are 5 to 35 °C.

**People**
- Anyone but a site's last manager may leave it. Accounts can't be deleted.
- Of the other zones on their supply, a tenant or a controller can tell how much room those leave,
  and that one's controller has made the starts final.
- A key gets 401 on a route that's for the other kind. Deleting a forecast leaves its key working,
  and revoking the key leaves the forecast.
- A site or a supply can't be deleted while it has zones.
