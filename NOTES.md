# Notes

## Open questions about the spec

- **Should a zone that levels off well short of its target be called late?** Holding after a rise
  isn't warm-up, so one that gains 1 °C or more and then sticks at 18 °C is timed as if it went on,
  and shows only as missed comfort. One that gains less is taken for a failing heater, and is late.

## Rules that must always hold

1. A morning with a manual override or missing readings never shapes what is learned about my zone.
2. The heating planned for a supply never exceeds its limit in any quarter hour.
3. A zone with too little history gets its conservative default start.
4. If a zone isn't expected to be warm when it opens, I'm told.
5. A zone doesn't start earlier than its warm-up and its supply call for.
6. Once my controller has been given a final start, that start never changes.
7. Nobody outside my site sees or changes it. A tenant or a controller reaches only its own zones.
8. If my zone's usable mornings of one kind, after a day off or after an open day, have all gone
   alike, then when the same weather is expected it's given at least the time that they took, or I'm
   told it's late. A zone with too little history, as in rule 3, is the only exception. The rule
   doesn't cover mornings whose heating pauses, or gains nothing, for over 40 minutes, since that
   ends a warm-up.
9. No change of a zone's supply makes the starts that controllers hold exceed a supply's limit, and
   the plan never shows less than they were told to draw from now on.
10. A learned warm-up never assumes that my zone is warmer than it last read, unless it has yet to
    open on an earlier day.
11. Losing a sensor never gives my zone less time than its default, or than its recent mornings of
    that kind needed. Those are among its last 20 usable ones, so none is spoiled or left out. That's
    once its basis is `no_recent_readings`, so rule 3 comes first.
12. If my zone's heating will end before it closes, I'm told.
13. If the server has a `JOIN_CODE`, nobody gets an account without it.
14. A colder forecast never gives my zone a shorter warm-up than a milder one.
15. A forecast never changes what's learned or a final start, and I'm told if it makes that start
    too late.
16. A forecast key can do nothing but send its own site's forecast.
17. Nothing is learned from a morning while I've left it out.
18. Only a manager of my site chooses which of its mornings count. No choice makes an overridden or
    incomplete morning `learned`, and a late override still spoils one that was chosen to count.
19. If my zone cools and warms the same way every day, and its controller follows each start, its
    learned warm-up settles near the time that it needs. After its target is lowered, it misses
    comfort on two mornings at most.

## Other rules

**Learning**
- A morning runs from local midnight to the first reading at or after opening. An override outside
  that, even late the evening before, doesn't spoil it.
- A morning teaches something only if one spell of heating raised the temperature by 1 °C or more,
  or if it missed comfort and its warm-up gained over 0.5 °C. What the zone gained just before its
  first reading with the heating on is then counted too.
- A rise of under 1 °C that stalls 2 °C or more below the target, with the heating still on, is
  timed until opening. It isn't taken for holding. If no spell gained 1 °C, the warm-up runs from
  the coldest to the warmest, unless the zone fell back three times, as under a thermostat.
- A warm-up goes on through pauses in the heating of up to 40 minutes. What came before a longer
  pause isn't counted, or what came after it, whichever gained less. Nor is heating that only held a
  temperature, to within 0.5 °C, before the rise or after it.
- A pause runs from the first reading with the heating off to the next with it on.
- A zone that's heated without a break was only held if it ends a stretch as cold as at any time in
  it, give or take 0.2 °C in the lower half of its rise. The stretch has to last over 40 minutes,
  and longer than half a degree took on average. From its warmest reading on, it counts as a pause.
- Heating that gained over 1 °C just before a pause counts, however far the zone then fell. But
  three spells in a row, or two from midnight that went alike, are a thermostat's cycles if the last
  ends before opening, no more than 0.5 °C further than the first. Only that one may be counted.
- If a zone never got warm, its warm-up ends with the first spell to get within 0.5 °C of its
  warmest. It's timed until that spell has made all but a twentieth of its rise. If the heating then
  went off, and just one or two spells follow, they count too, so long as the last began 2 °C or
  more below the target.
- Whether a zone was still cooling goes by the hour before its warm-up, even if that's before
  midnight. It isn't known if those readings are missing, or the last three hours have an override.
  A fall of over 0.5 °C in that hour had stopped if there was none in its last 15 minutes. A
  thermostat was holding the zone if, in those three hours, the heating was on within 0.5 °C of
  where the warm-up began, or below.
- Too little history is fewer than five usable mornings. A morning after a day off also needs one
  like it among the last 20, and so does a morning after an open day.
- A morning that no forecast covers is taken to be as cold as the coldest outdoor reading of the
  last day, so a sudden frost isn't foreseen.
- A zone has `no_recent_readings` if the last 24 hours have no indoor reading, or no outdoor one
  from before 09:00. What its mornings needed is then worked out for its present target, or their own
  if that was higher, each at its own pace, even if it opened cold.
- So a dead sensor's first 24 hours are still `learned`. The zone goes by its last readings, and may
  get less than its default.
- A cold indoor reading lengthens only a learned warm-up, which includes the one that a zone with
  `no_recent_readings` is allowed on a covered morning.
- Two slow mornings among the last five lengthen the next warm-up at once, whichever kind it is.
  Each is judged against its own kind, so the only Monday among the last 20 never counts as slow.
- A Monday is never allowed less time per degree than the other mornings.
- A morning keeps the hours and target that it was judged by. So enter a zone's hours before sending
  its past readings.

**Choosing mornings**
- The last choice stands for as long as its morning is kept. Today's morning can be chosen once the
  zone has opened, since it isn't in the list until then.
- A morning that's left out shows `left_out`, whatever its readings say or come to say. So it can
  always be chosen again, even if late readings have left it with no warm-up. If it was overridden,
  its missed comfort still says so.
- A `missing_readings` morning that's chosen to count is `learned` once late readings complete it,
  if they show a warm-up.
- A left-out morning's readings still count as the zone's latest temperatures, for their 24 hours.

**Forecasts**
- A forecast covers a zone's morning if it was issued within the last 24 hours, and has a point, and
  no gap of over three hours, from midnight, or `issued_at` if that's later, through the opening.
  The lowest of those points is the forecast temperature.
- A learned warm-up is for the forecast temperature if that's colder than the readings suggest, and
  otherwise for the mean of the two, rounded down to 0.1 °C.
- On a covered morning, a zone with `no_recent_readings` gets at least a learned warm-up for the
  forecast temperature. That's its `outdoor_c`, even if its default or its mornings set the length.
- Only a forecast that covers its morning makes a final start `forecast_late`.
- A final start is worked out afresh if its morning is covered, and it has no `outdoor_c` or the
  forecast is below that, unless its basis is `too_little_history`. That goes by the zone's present
  readings, target and hours, and the mornings that count now. It's `forecast_late` if it would then
  end after both the opening and `warm_at`, until the zone opens.
- `uncovered_mornings` goes by tomorrow's hours alone, so it also lists a zone whose start is final,
  or that has too little history or no room.
- A forecast is shown in order of time, and is kept, however old, until it's replaced or deleted.
  Once it's deleted, one issued earlier is accepted. A body of over 64 KiB gets 413.

**Starts**
- Starts fall on quarter hours, and never before local midnight or in the past. A zone that needs
  longer is reported late.
- A zone opens and closes once a day at most, and can't stay open past midnight. Where the clocks
  change, a doubtful opening is the earlier time, and a doubtful closing the later.
- Heating doesn't run across midnight, so a zone that never closes is late every day, and never
  learns. Nor does a zone learn if it opens after its day's last reading.
- A zone's `holding_watts` is counted from the end of its warm-up until it closes. Controllers are
  trusted to keep to it.
- A supply's limit wins over a default start. A zone with too little history gets its default start
  if the supply has room then, and is otherwise moved like any other zone. A start with
  `no_recent_readings` is ranked as a default one, even if it's longer.
- The first controller to ask after the cutoff makes final the starts of all zones on its supply.
  Zones that open or are added later are fitted around those. A zone on no supply is made final only
  by its own controller.
- New hours, settings, supplies, readings and choices of mornings don't alter a final start or its
  predicted warm-up. Lateness is still reported against the new hours. If those begin after its
  heating has ended, the zone is `late` too. Its start's `late_minutes` is then 0, and its alert has
  none.
- Final starts stand when a limit is lowered, and it applies from the first day that they allow.
  Until then the supply shows `applies_from`, and no more zones are booked on a day that exceeds it.
- On such a day, the plan shows the limit that the starts were accepted under, or what they need if
  that's more. A zone that's put on the supply is judged against the lowered limit.
- A final start keeps counting on the supply that it was booked on, even once its zone is taken off.
  On a supply that the zone is put on later, it counts only in quarter hours that aren't over.
- A deleted zone's final starts count as they did, since its controller may still follow them.
- A late start is offered only if it's the earliest that's left, or the zone would be warm by
  closing. Otherwise the zone has `no_room`.
- When a supply is short, schedules are ranked by zones left unheated, then total lateness, then
  default starts moved, then energy spent holding.

**Alerts**
- Comfort is missed if the reading nearest opening is over 0.5 °C below target. With none within 20
  minutes it's unknown, and isn't listed as missed. Nor is it before the zone opens.
- An override is forgotten after 2 hours if the zone is closed now, and after 12 if it's open.
- A zone is slower if three of its last five usable mornings took at least a quarter longer per
  degree than its oldest mornings of the same kind, in weather within 3 °C. It takes three such to
  compare with.
- A controller is silent after an hour. Predicted lateness is listed until the zone opens.
- `failed_sensors` lists a zone's `indoor` or `outdoor` sensor, or both, if none of the last hour's
  readings has that temperature. A silent controller is listed only as silent.
- `unheated_hours` lists each start of today and tomorrow that has `unheated_from`, until its zone
  closes. A zone with `no_room` has no start, so it's reported only as late.

**Readings and limits**
- A report is saved whole or not at all. It's refused if it's over 1 MiB, or a reading is over 30
  days old, over 5 minutes ahead, beyond ±100 °C, or differs from another at the same instant.
- Temperatures are kept to 0.1 °C. Readings are kept for 30 days, and mornings for 400. Older ones
  go at their zone's next report.
- A member may found 200 sites. A site may have 200 zones, 200 supplies and 1,000 people. A zone may
  have 1,600 readings a day and 400 special days. Targets are 5 to 35 °C.

**People**
- A site always keeps a manager. Anyone else may leave it. Accounts can't be deleted.
- Of the other zones on their supply, a tenant or a controller can tell how much room those leave,
  and that one's controller has made the starts final.
- A controller's key belongs to its zone, and a forecast key to its site. Each outlasts the manager
  who made it, so any that a departing manager saw has to be replaced.
- A key gets 401 on a route that's for the other kind. Deleting a forecast leaves its key working,
  and revoking the key leaves the forecast.
- A site's time zone can't change. A site or a supply can't be deleted while it has zones.
