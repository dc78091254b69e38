# Notes

## Rules that must always hold
1. Each stow is rechecked exactly once per forecast version, even after retries or a replica's crash.
   Each route has its own versions, so two routes' version 1 are two versions.
2. A result for an older version never replaces one for a newer version of the same route.
3. A stack's reported weight equals the sum of its boxes' weights.
4. No stack passes whose weight, or any force on it, exceeds its limit. That includes the lift at a
   corner, in every new recheck.
5. Every flagged stack names the force and the limit that it broke, and is shown with the forecast
   that produced it.
6. A voyage never looks as if it had passed unless its stow has been checked against the newest forecast of
   the route that it's now on. Nor is it `passes` if that forecast was issued or received longer ago than
   the allowed age.
7. Only the shore feed posts forecasts, and only planners see or change stows.
8. There's always an admin left, even when two remove each other at once.
9. If every waypoint of the advice has a `best`, then saving those as the orders, with the same points
   counting, flags no stack under that version.
10. No point of a forecast is left out of a recheck unless that stow's passage lists it as passed.
11. A voyage's route changes only while it's open, on the route that the planner named, and has no passage
    that names a waypoint, even when requests overlap. The change alters no stow, and no other voyage.

## Other rules

### Accounts and the service
- All planners share all voyages. An admin is a planner too, and no request can make one.
- Any feed key may post for any route. Its receipt counts the open, stowed voyages on that route. Rule 7
  covers what's in a stow, and its results, but not that count.
- `GET /healthz` gives the database 4 seconds to answer a read. It doesn't try a write.
- An empty `FORECAST_MAX_AGE_S` stops the service from starting. A whole number may be written as
  `60.0` or `6e1`.
- Clearing out old stows, forecasts or results takes a migration that drops the rule which keeps them.

### Voyages, stows and passages
- A voyage's name and a waypoint's have 1 to 100 characters, and are compared exactly. Two open voyages
  can't have one name, but "Aurora", "aurora" and "Aurora " can all be open at once.
- A route is named in 1 to 100 lower-case letters, digits and hyphens, and needn't be registered. So a
  voyage whose route is misspelled stays at `no_forecast` until that's changed.
- Tiers count from 1 at the bottom of each stack, and not from 82 as on a bay plan. Boxes are listed
  in that order, with no gaps.
- A stow has at most 100 bays of 40 stacks, each with 15 boxes and 8 lashings. A stack or a stow may be
  empty. A stow is refused if a stack's foot is below the waterline.
- A `lift_kn`, a passage or a list in one that's left out, or sent as null, reads back as left out. So the
  same revision sent again with a `lift_kn` of 250, or with `[]` for such a list, is another plan, and gets 409.
- A passage belongs to one revision. A whole stow that's saved without one has none, whatever the last had.
- If a passage is sent alone and there's no revision just before the one that it names, its 409 is
  `voyage_closed`, `wrong_revision` or `no_stow`, the first that applies.
- A passage's waypoint that the forecast lacks does nothing, until a version has it.
- An order's turn is subtracted from the wave's heading. An order may be faster than the ship's own speed,
  or too slow to steer.

### Forecasts
- A forecast has 1 to 200 points, each at a different waypoint.
- The feed numbers the versions, and none can be withdrawn. One that arrives late is still rechecked, though
  a higher one stays the one shown. So under one that's numbered too high a pass ends in `stale`, unless the
  feed carries on from that number. After the highest, 2^53 - 1, it can't, and the voyages have to be changed
  to a new route.
- Only a new highest version starts a forecast's age again. The age is by the database's clock, and one
  that equals the allowed age still passes.
- An `issued_at` is kept and compared to the microsecond, and is shown in UTC, where its year has to be from 0
  to 9999. A space for its `T`, or an offset such as `+0900` or `+09`, gets 400.

### Rechecks and flags
- After a new stow or a change of route, the latest stow is checked at once under the route's newest forecast,
  and not under those already superseded. A voyage that goes back to a route gets back that stow's results
  there, and none is run again.
- A voyage's flags are only ever its latest stow's on its present route, and are null until it has a result
  there. While a newer forecast is being checked, the last such result stays in view, under `rechecking`.
- A recheck that's been scheduled runs even if its stow is replaced, or its voyage is closed or changes
  route. One that fails is tried again without end, and one whose replica dies is taken over in about
  20 seconds.
- A voyage's rechecks are listed by revision and then by version, highest first, whatever their routes.
  Of two that tie, the one that was scheduled later comes first.
- Breaches are listed as weight, racking, corner post, lift and lashings, each where it's worst. Of tiers that
  tie, a breach names the lowest, and of waypoints, the first.
- A result that was saved before lift was checked isn't run again, and has no `lift_kn`. If it passed,
  it still does, and the stow's lift is first checked at its next version or revision.

### Forces and advice
- The model leaves out wind, parametric roll and green water. It treats every stack as standing free on
  deck, with no cell guides.
- A force or a weight that equals its limit passes. One racking limit serves a box's ends and its sides.
- The lift at the foot of a tier, at each end, is the tipping force that the corner post takes, less a
  quarter of the downward load of that box and those above it. There the ship's vertical motion
  lightens the boxes by as much as it weighs them down for the corner post, and the rods' downward
  pull doesn't count.
- Advice tries the ship's own speed and each whole knot below it, down to 6, with turns of 0, 15 and 30
  degrees to either side. Of those that make equal way, the best has the smaller turn, and then starboard.
- Advice's 30 seconds count from when the caller has been signed in. Its 503 never has a part of the answer.
