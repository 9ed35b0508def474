# Notes

## Open questions about the spec

- **What does a zone draw once it's warm?** Starting early only lowers a peak if an early zone then
  draws less. The spec doesn't say, so the manager gives each zone a `holding_watts`, which is
  counted from the end of its warm-up until it closes. Controllers are trusted to keep to it.
- **Which wins, a default start or a supply's limit?** The limit. A zone with too little history
  gets its default start if the supply has room then. Otherwise it's moved like any other zone.
- **What if a limit is lowered after controllers were given their starts?** A controller may not ask
  again, so those starts stand, and the new limit applies from the first day that they allow.
- **Where does tomorrow's weather come from?** The spec names no forecast, so tomorrow morning is
  taken to be as cold as the coldest outdoor reading of the last day. A sudden frost isn't foreseen.

## Rules that must always hold

1. A morning with a manual override or missing readings never shapes what is learned about my zone.
2. The heating planned for a supply never exceeds its limit in any quarter hour.
3. A zone with too little history gets its conservative default start.
4. If a zone isn't expected to be warm when it opens, I'm told.
5. A zone doesn't start earlier than its warm-up and its supply call for.
6. Once my controller has been given a final start, that start never changes.
7. Nobody outside my site sees or changes it. A tenant or a controller reaches only its own zones.
