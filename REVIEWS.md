# Reviews

## 2027-01-07, of dcdc21d
**No bug was found.** These were tried on the built program, with one replica and with two:
- README.md's examples, a weight at its limit and 1 kg over, empty stacks and stows, odd names and
  numbers, and fields that are misspelled, missing or given twice.
- 360 random stacks and 180 entries of advice, against the same model worked out another way. All agreed.
- The routes as a stranger, the feed, a planner and an admin. Removed accounts, revoked keys, changed
  passwords and repeated writes.
- The same stow, version, name or change of route from 40 callers at once, and forecasts for 1,000
  voyages while planners were stowing them.
- 32 of the largest rechecks, while one replica was killed, the database's connections were cut and the
  other was restarted. Each had one result, and the higher version's was shown.
- The largest stow and forecast, with the longest names. A recheck or advice took under 5 seconds. Of 32
  requests for that advice at once, 15 got the 503 at 30 seconds, and a small voyage wasn't held up.
- Going back and forth between routes with the same version numbers, paging through the ties, passes
  going stale, and breaking the database's rules by hand.

Builds from before an upgrade weren't tried.

### Gaps for the owner to decide
Each was seen, and none breaks a written rule. The first five can show `passes` for a ship that's over
its limits. The stow is README.md's, whose corner post's limit is 848 kN. A storm is 9 m, 12 s and 90°,
and a calm is the same at 1 m.

1. **A waypoint that was passed on the old route hides a storm on the new one.** Both routes have points
   `wp1` and `wp2`, and only the new route's `wp1` is a storm. List `wp1` as passed, and change route. The
   voyage `passes` at 397 kN, and its advice leaves out `wp1`. With the passage cleared it's `flagged` at
   1018. The ticket says to keep the passage, and README.md warns of this, but no reply does. Any feed
   that numbers its waypoints would meet it. Should a change of route stop `passed` from applying?
2. **Nothing says which side a wave heading of 90 comes from, and the advised turn depends on it.** README.md
   gives only 0 and 180. The program takes 90 as from port. In a storm at 90 it advises 30 degrees to
   starboard, and the voyage then `passes` at 846 kN. If the feed meant a sea from starboard, which the
   program calls 270, that same turn gives 945 kN and a lift of 268, both over. Which does the feed
   mean? README.md should then say so.
3. **A pass holds only at the speed that was checked, and slowing down can break it.** At 9 m, 9 s and 0°,
   a stow at 22 knots `passes` at 808 kN. At 18 knots it's `flagged` at 1893. README.md warns of this for
   orders, but here there are none. Should a pass cover a range of speeds? Also, any order earns a pass:
   in a storm the 18-knot ship `passes` with a turn of 45 at 50 knots, or at 0.
4. **A version that's numbered too high hides later storms.** Post a calm as version 20270107, and then a
   storm as version 2. Its receipt gives the higher `newest_version`, and it's rechecked, but the voyage
   still `passes` at 397 kN, until the calm goes stale. Should a version be able to be withdrawn?
5. **A version that leaves out a waypoint clears its flag.** Version 1 has a storm at `a` and a calm at
   `b`, and the voyage is `flagged`. Version 2 has only `b`, and it `passes`, though `a` isn't passed.
   That's right only if the feed always sends the whole route.
6. **A removed admin's feed key still posts forecasts** (201) until it's revoked, so they could replace a
   storm with a calm. README.md warns of it. Should removing an admin revoke their keys?
7. **Hold stacks aren't checked,** though SPEC.md says "every bay's stacks". One with `base_m` -5 gets 400
   for the whole stow. README.md says so at its top.
8. **A result with no stacks, written into the database by hand, shows as `passes`** in a storm. README.md
   says so. No request can do it.

## 2027-01-07, of bbfbbd2
**No bug was found.** This review looked where the one above didn't, on the built program:
- Upgrades from real builds from before lift (5e59d83), passages (1211137) and changes of route (823b759),
  each left running beside this one. The oldest was also killed with six of the largest rechecks due,
  which this one finished. Old stows and results read back, and none of the three would start again.
- A replica frozen in mid-recheck until another took over, and then woken. A SIGTERM while busy, a database
  that went silent for a minute, and a dump and restore. No result was lost or changed.
- A history of 10,000 voyages, 100,000 forecasts and a million rechecks, written in by hand. Each request
  that was timed took under 0.1 seconds, and paging gave every voyage once.
- Up to 32 of the largest stows, passages or flags at once, and large stows while the feed kept posting.
- Text and numbers that a database might alter: NUL, half a surrogate pair, combining marks, -0 and 5e-324.
  Each was refused, or was saved and known again as a repeat. The ends of the ranges gave no panic.
- Another list's `after`, revisions at the ends of 64 bits, an `idempotency-key` reused for another voyage,
  and a planner's name in `ADMIN_NAME`, which didn't make them an admin.
- Advice on 600 unlike stacks at 40 points, for a 50-knot ship. It took 0.13 seconds.

### More gaps for the owner to decide
Each was seen, and none breaks a written rule. The first five can show `passes` for a ship that's over its
limits. The stow, the storm and the calm are as above.

9. **A late repeat of a change of route undoes a colleague's.** One planner changes to a calm route, and
   another then to a stormy one, where it's `flagged` at 1018 kN. The first request is sent again, gets 204,
   and the voyage `passes`, on the calm route. An `idempotency-key` prevents that, but is optional. A stow
   guards against it by its revision. Should a change name the route that it expects to leave?
10. **An old forecast that's delivered late counts as fresh.** A voyage is `stale` under a calm. The same
    points come as the next version, and it `passes` for the whole allowed age. So a feed that clears a
    backlog, or renumbers its last forecast, renews every pass. The age runs from receipt, as the ticket
    asked, and a forecast can't say when it was issued (`issued_at` gets 400). Should it?
11. **A storm that's posted under a misspelled route gets 201,** and the voyage still `passes` on its last
    calm until that's stale. Only the receipt's `rechecks_scheduled: 0` shows it. Does the feed read that?
12. **A pass from before lift was checked stands after the upgrade.** Ten boxes of 5,000 kg with no lashings,
    at 9 m, 14 s and 45°, still `passes`, while its advice says 1 flagged. The next revision flags a lift of
    412 against 250. The ticket asked for this, but README.md's steps for upgrading don't mention it. Should
    they say to post a new version for each route?
13. **An old replica that's left running gives wrong answers.** README.md says to stop them, but nothing
    enforces it.
    - One from before changes of route shows `passes` for a voyage moved from a calm `south-pacific` to a
      stormy `north-pacific`, both at version 1. This build shows `flagged`. README.md warns of that.
    - One from before passages shows a pass without the orders that it rests on. It also answers 204 to a
      stow with no passage, under a revision that was saved with one, and saves nothing. This build gives
      409. README.md warns of neither.
14. **`GET /healthz` says 200 while the database is unreachable,** and other requests get 503. So a load
    balancer would keep sending the feed to a replica that's cut off. Should it check the database?
15. **Under heavy load a stow can get 503, and a recheck can wait behind superseded ones.** Of 8 of the largest
    stows sent at once, while their route got several versions a second, 1 to 3 got 503. Sent again later,
    one that was refused got 201. After 20 versions at once for 20 ships of 600 stacks, a one-stack voyage on
    another route was `rechecking` for 3 seconds in one run, and 20 in another. Should newest versions go first?
