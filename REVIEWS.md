# Reviews

## 2027-01-07, of dcdc21d
**No bug was found.** These were tried on the built program, with one replica and with two:
- README.md's examples, a weight at its limit and 1 kg over, empty stacks and stows, odd names and
  numbers, and fields that are misspelled, missing or given twice.
- 360 random stacks and 180 entries of advice, against the same model worked out another way. All agreed.
- The routes as a stranger, the feed, a planner and an admin. Removed accounts, revoked keys, changed
  passwords and repeated writes.
- The same stow, version, name or change of route from 40 callers at once, and forecasts for 1,000
  voyages while planners were stowing them.
- 32 of the largest rechecks, while one replica was killed, the database's connections were cut and the
  other was restarted. Each had one result, and the higher version's was shown.
- The largest stow and forecast, with the longest names. A recheck or advice took under 5 seconds. Of 32
  requests for that advice at once, 15 got the 503 at 30 seconds, and a small voyage wasn't held up.
- Going back and forth between routes with the same version numbers, paging through the ties, passes
  going stale, and breaking the database's rules by hand.

Builds from before an upgrade weren't tried.

### Gaps for the owner to decide
Each was seen, and none breaks a written rule. The first five can show `passes` for a ship that's over
its limits. The stow is README.md's, whose corner post's limit is 848 kN. A storm is 9 m, 12 s and 90°,
and a calm is the same at 1 m.

1. **A waypoint that was passed on the old route hides a storm on the new one.** Both routes have points
   `wp1` and `wp2`, and only the new route's `wp1` is a storm. List `wp1` as passed, and change route. The
   voyage `passes` at 397 kN, and its advice leaves out `wp1`. With the passage cleared it's `flagged` at
   1018. The ticket says to keep the passage, and README.md warns of this, but no reply does. Any feed
   that numbers its waypoints would meet it. Should a change of route stop `passed` from applying?
2. **Nothing says which side a wave heading of 90 comes from, and the advised turn depends on it.** README.md
   gives only 0 and 180. The program takes 90 as from port. In a storm at 90 it advises 30 degrees to
   starboard, and the voyage then `passes` at 846 kN. If the feed meant a sea from starboard, which the
   program calls 270, that same turn gives 945 kN and a lift of 268, both over. Which does the feed
   mean? README.md should then say so.
3. **A pass holds only at the speed that was checked, and slowing down can break it.** At 9 m, 9 s and 0°,
   a stow at 22 knots `passes` at 808 kN. At 18 knots it's `flagged` at 1893. README.md warns of this for
   orders, but here there are none. Should a pass cover a range of speeds? Also, any order earns a pass:
   in a storm the 18-knot ship `passes` with a turn of 45 at 50 knots, or at 0.
4. **A version that's numbered too high hides later storms.** Post a calm as version 20270107, and then a
   storm as version 2. Its receipt gives the higher `newest_version`, and it's rechecked, but the voyage
   still `passes` at 397 kN, until the calm goes stale. Should a version be able to be withdrawn?
5. **A version that leaves out a waypoint clears its flag.** Version 1 has a storm at `a` and a calm at
   `b`, and the voyage is `flagged`. Version 2 has only `b`, and it `passes`, though `a` isn't passed.
   That's right only if the feed always sends the whole route.
6. **A removed admin's feed key still posts forecasts** (201) until it's revoked, so they could replace a
   storm with a calm. README.md warns of it. Should removing an admin revoke their keys?
7. **Hold stacks aren't checked,** though SPEC.md says "every bay's stacks". One with `base_m` -5 gets 400
   for the whole stow. README.md says so at its top.
8. **A result with no stacks, written into the database by hand, shows as `passes`** in a storm. README.md
   says so. No request can do it.
