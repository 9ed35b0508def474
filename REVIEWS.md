# Reviews

## 2027-01-07, of 44e7fe1

I ran the built server with made-up mornings, controllers that follow its starts for 29 days, odd
times, hours, names and bodies, repeated choices, and each kind of caller on a sample of the routes.
I also tried 200 controllers, 16 at a time, on one tight supply while hours changed, and then a kill
and a restart. Eight clock changes ran in a scratch test, which looked just for failures.

None of that panicked, lost data, let the wrong caller in or overloaded a supply, and I found no
fault in choosing mornings. Of 3,794 random plans of four zones that could all be in time, 35 left a
zone late, which is what README.md says. Some were late by three hours.

Unless it says otherwise, a zone below opens 08:00 to 18:00 every day, has a target of 20 °C and a
default of 180 minutes, and reports every five minutes. It's always 5 °C outside. The zone has ten
mornings that went alike, and reads 16 °C now, just after 19:00. Starts are tomorrow's.

### Bugs

**1. A zone that cools in a short pause gets too little time, and opens cold with no warning.**
- *Input:* each morning it heats from 16 °C at 06:00 to 18 °C at 06:30. The heating is then off for
  30 minutes, and it falls to 16.5 °C. From 07:00 it heats to 20 °C at 08:00.
- *Right:* at least the two hours that it took, or `late`, by rule 8. The pause is under 40 minutes,
  and the first spell gained 2 °C, so it wasn't just holding a temperature.
- *Seen:* 76 minutes, from 06:30, as `learned`, not late and in no alert. The same morning begun at
  06:30 opens at 18.2 °C. If it falls only to 16.6 °C, the zone gets 139 minutes.
- It breaks rule 11 too. With a default of 60, and no readings today or yesterday, it gets 67 minutes.

**2. Heating that only holds a temperature counts as warm-up, if `heating` stays true.** NOTES.md
says that it isn't counted, "before the rise or after it", and rule 5 forbids the early start.
- *Input, before the rise:* the zone is held at 16 °C from midnight with `heating` true, as by a
  modulating valve. It rises from 06:20 to 20 °C at 08:00.
- *Right:* 06:00, which it gets if `heating` is false, or goes on and off, until 06:20.
- *Seen:* 586 minutes, from 00:00. It's also called 106 minutes late, and is in `predicted_late`.
- *Input, after the rise:* it rises from 16 °C at 05:00 to 19.4 °C at 06:25, and stays there with
  `heating` true.
- *Right:* 129 minutes, from 05:45, which it gets if `heating` is false from 06:25.
- *Seen:* 233 minutes, from 04:00, and it feeds on itself. A controller that followed each day's
  start was told 05:00 five times, then 04:00, 03:45, 02:45, 02:30, 01:00 and 00:45, and then 00:00
  on all 18 days that were left. A twin that levels off at 19.5 °C stays at 05:45.

**3. A pause of 35 minutes ends the warm-up, if the controller reports every 15.**
- *Input:* it heats from 16 °C at 06:00 to 17.8 °C at 06:29, rests there until 07:04, and reaches
  20 °C at 08:00. It reports on each quarter hour, as README.md allows.
- *Right:* at least two hours, or `late`. Rule 8 leaves out only pauses of over 40 minutes. These
  readings can't show whether this one was, so the owner may prefer to reword the rule.
- *Seen:* 80 minutes, from 06:30, not late and in no alert. Reporting every five minutes, it gets 137.

### For the owner to decide

Each of these follows NOTES.md, but could hurt a user. I saw each one. The limits that earlier
tickets accepted aren't repeated.

- **A zone gets less time after a holiday than on a normal day.** One that needs five hours is given
  351 minutes. After its first day off, reading 12 °C, it gets its default of 180, with no warning,
  since none of its last 20 mornings followed a day off. Should it get at least the usual time?
- **Only a forecast or new hours can make a final start late.** With a start final at 06:00, I raised
  the target to 24 °C, for which a twin starts at 04:15. Another such zone read 8 °C indoors and
  -10 °C outside. Neither was late or in any alert, though rule 4 reads as if I'd be told.
- **A newer forecast of the same frost can end the warning.** A zone opens at 08:30, and the points
  are -10 °C every three hours from midnight. Its final start is `forecast_late` by 116 minutes. The
  same points, issued at 06:05, leave the alerts empty. `uncovered_mornings` is only for tomorrow.
- **A zone that opens after the cutoff can have its start made final without its cold reading.** A
  bar that opens at 20:00 reads 8 °C, and needs 331 minutes today. Tomorrow's is final at 113.
- **A lowered limit that one final start exceeds can leave another zone unheated all day.** A start
  from 05:00 to 08:00 draws 10 kW and then holds on 2 kW, and the limit is lowered to 9 kW. A 3 kW
  zone that opens at 14:00 gets `no_room`, though it would fit.
- **A holiday that's entered after the cutoff is still heated** until the old closing, and no alert
  says so.
- **A heater that cycles may never be learned from.** One that runs 20 minutes in 30, and gains
  0.5 °C each time, from 16 °C at 04:00 to 20 °C at 08:00, is `no_warmup` every day. It keeps its
  default of 180 minutes, though it takes 240, and isn't called late.
- **An override from 20:00 to midnight doesn't spoil the next morning,** whatever heat it leaves.
- **`{"counts": true}` leaves an overridden morning `overridden`.** That's the open question in
  NOTES.md. I think that it's right, since SPEC.md says that such mornings never shape the model.

## 2027-01-07, of a8b7bd8

This one looked where the last didn't: at what happens over weeks when controllers follow their
starts, on a shared supply and after a change of target. I ran that on the built server with past
readings, and again for 70 days on a simulated clock, with each start made final the evening before.

I found no fault in the rest. That was upgrading data from each of the three older layouts, a journal
cut short, a second server on the same data, repeats with an `Idempotency-Key`, misspelt fields, 130
replacements of a key, paging through 254 sites, override and sensor alerts in six time zones, and
200 unlike zones on one supply under seven limits. Starts on 11 days when the clocks change, in six
time zones, matched times that I worked out separately.

Zones are as in the last review, unless it says otherwise. `heating` is true only while the
temperature rises, and never pauses, so these aren't that review's bugs.

### Bugs

**1. After its target is lowered, a zone can open cold every day, and never learn better.**
- *Input:* it cools by 2 °C each night, and warms from 18 °C at 06:50 to 20 °C at 08:00, so it
  starts at 06:30. It reads 20 °C now. The manager lowers its target to 18 °C. From then on it cools
  to 16 °C each night, warms at its old pace, and its controller follows each start.
- *Right:* about 06:30 again, at least after a few cold mornings, or else `late`. A twin that always
  had 18 °C gets 78 minutes, from 06:30. SPEC.md promises a sensible start that's learned, and a
  careful default where there's too little to go on.
- *Seen:* 2 minutes, from 07:45, as `learned` and not late. It opens at 16.4 °C, and the morning is
  `no_warmup`, so the next day is the same. On the simulated clock it was still told 07:45 after 60
  days. Only `missed_comfort` shows it. `{"counts": true}` gets 409 for those mornings. Leaving out
  every older morning does bring back its default.
- It needs no sharp corners. A simulated building that cools with a time constant of 90 hours, and
  whose heater adds 2 °C an hour, went from 21 °C to 19 °C. It got 8 minutes on all 19 days that
  followed, and opened at 17.5 °C from the second. Lowered by just 1 °C, it recovered.

**2. A zone that's started early is taken to need longer, so it's started earlier still.** This
hits zones that stay at one temperature overnight, as on a setback thermostat. It can leave one cold.
- *Input, on a supply:* three new zones share 14 kW. Each draws 10 kW, holds on 2 kW, and has a
  default of 135 minutes. Each stays at 16 °C until its start, and then takes two hours to reach
  20 °C. Their controllers follow their starts.
- *Right:* 01:15, 03:30 and 05:45, as on their first five days, when all were warm in time. By
  README.md's model each needs two hours and a tenth, which is 132 minutes, and that still fits.
- *Seen:* on the sixth day they get 140, 172 and 205 minutes, from 00:00, 02:30 and 05:30, and the
  last is called 55 minutes late. On the 70th the first gets 223 minutes, and the last starts at
  06:45 and opens at 18.5 °C, though the supply has room for all three.
- *Input, alone:* such a zone takes six hours from 16 °C to 20 °C, and has a default of 360.
- *Right:* about 396 minutes, from 01:15, and not late. Rule 5 forbids an earlier start.
- *Seen:* 429 minutes on the sixth day, and 515 on the 30th. By the 13th it starts at 00:00 and is
  at 20 °C by 06:00, yet on the 30th it's called 35 minutes late. A hall that opens at
  18:00, takes seven hours and has a default of 480 was started at 06:15 on the 30th day.
- *Shortest input:* ten mornings that rose from 16 °C to 20 °C in 100 minutes get 113 minutes if
  they began at 06:20, and 179 if they began at 01:00. A test in src/model.tests expects some such
  allowance, for a zone that would have gone on cooling, but neither README.md nor NOTES.md has it.
  These zones' readings show that they weren't cooling.

### For the owner to decide

I saw each of these, and none is in the last review's list.

- **A heater that has nearly failed is never called slower or late.** A zone that took 100 minutes
  now takes 600, so it gains under 1 °C from its start, and each morning is `no_warmup`. After two
  weeks it still gets 113 minutes, and opens at 16.8 °C. Only `missed_comfort` shows it.
- **`slower_zones` can drop a zone that's as slow as ever.** After five mornings of 100 minutes, all
  take 300. It's listed after the third slow one, and no longer after the tenth, since slow ones are
  by then half of the "oldest mornings" that it's compared with.
- **Colder nights indoors take weeks to learn.** A zone's night setback is lowered from 18 °C to
  14 °C, and it still reads 20 °C each evening. It opens at 16.4 °C, and misses comfort on 15
  mornings in a row. Two slow mornings are believed at once. Should two cold ones be?
- **One wild reading is believed.** A single -40 °C outdoors, last night, moves a 06:00 start to
  00:00, and the zone is called late. A single 0 °C indoors, as one of its ten warm-ups began, adds
  44 minutes.
- **A zone with `holding_watts` of 0 is still brought forward.** One was to be warm at 05:00, get no
  power after that, and open at 08:00. It wasn't late, or in `unheated_hours`.
- **The first controller to ask after the cutoff makes nothing final if its zone is `closed` or has
  `no_room`.** NOTES.md says that it does. I saw no harm in it, so I'd reword the note.
