# Notes

## Open questions about the spec
- Should a passage name its route? One that's meant for the old route, and arrives just after a colleague's
  change, is saved and applies to the new one, where it can hide a storm. The ticket on `has_passage` says
  that it gets 201, so it does, and README.md warns of it.

## Rules that must always hold
1. Each stow is rechecked exactly once per forecast version, even after retries or a replica's crash.
   Each route has its own versions, so two routes' version 1 are two versions.
2. A result for an older version never replaces one for a newer version of the same route.
3. A stack's reported weight equals the sum of its boxes' weights.
4. No stack passes whose weight, or any force on it, exceeds its limit. That includes the lift at a
   corner, in every new recheck.
5. Every flagged stack names the force and the limit that it broke, and is shown with the forecast
   that produced it.
6. A stow that hasn't been checked against the newest forecast of the route that its voyage is now on
   never looks as if it had passed.
7. Only the shore feed posts forecasts, and only planners see or change stows.
8. There's always an admin left, even when two remove each other at once.
9. No voyage is `passes` on a forecast that was issued or received longer ago than the allowed age.
10. If every waypoint of the advice has a `best`, then saving those as the orders, with the same points
    counting, flags no stack under that version.
11. No point of a forecast is left out of a recheck unless that stow's passage lists it as passed.
12. Changing a voyage's route alters no stow, and no other voyage.
13. A closed voyage's route never changes.
14. A voyage's route changes only from the route that the planner named, and never while its passage
    names a waypoint, even when requests overlap.

## Other rules
- All planners share all voyages. An admin is a planner too. Admins come only from `ADMIN_NAME` and
  `ADMIN_PASSWORD`.
- An admin may remove any other admin, but not themselves. A start with a removed admin's name in
  `ADMIN_NAME` doesn't bring them back.
- Any feed key may post for any route, and works until it's revoked.
- The forces come from a simple model of the service's own, which leaves out wind, parametric roll
  and green water.
- Every stack is treated as standing free on deck. Cell guides aren't modelled, and a stow is refused
  if a stack's foot is below the waterline.
- A forecast affects the latest stow of each open voyage on its route. Every point of it counts,
  but those that the stow's passage lists as passed. If that would leave none, they all count.
- At an ordered waypoint, the order's speed replaces the ship's, and its turn is subtracted from the
  wave's heading. An order may be faster than the ship's own speed, or too slow to steer.
- A passage's waypoints have 1 to 100 characters, as a forecast's do, and are compared exactly. One that
  the forecast lacks does nothing, until a version has it.
- A passage belongs to one revision. A whole stow that's saved without one has none, whatever the last had.
- A passage, or a list in one, that's sent as null reads back as left out. An empty one stays, so the same
  revision sent again with `[]` for a list that was left out is another plan, and gets 409.
- A passage that's sent alone is saved with the stow of the revision just before the one that it names.
  If there's none, its 409 is `voyage_closed`, `wrong_revision` or `no_stow`, the first that applies.
- Advice tries the ship's own speed and each whole knot below it, down to 6, with turns of 0, 15 and 30
  degrees to either side. The best makes most way. Of equals it has the smaller turn, and then starboard.
- Advice that can't be finished in 30 seconds gets 503, and never a part of the answer. The seconds count from
  when the caller has been signed in.
- A stow never changes. An edit is a new stow, with the next revision.
- A version that arrives late is still rechecked, though a higher one stays the one shown.
- The feed numbers the versions, and none can be withdrawn. One that's numbered too high hides all
  lower ones, so a pass under it ends in `stale`, unless the feed carries on from that number. After
  the highest, 2^53 - 1, it can't, and the voyages have to be changed to a new route.
- The feed's receipt counts the rechecks that it caused, and so the open, stowed voyages on the route.
  Rule 7 covers what's in a stow, and its results, but not that count.
- Two open voyages can't have one name. Names are compared exactly, so "Aurora", "aurora" and "Aurora "
  can all be open at once. Closing a voyage is final.
- A route is named in lower-case letters, digits and hyphens, and needn't be registered. So a
  voyage whose route is misspelled stays at `no_forecast` until that's changed, and a forecast whose
  route is misspelled gets `rechecks_scheduled: 0`.
- A change of route has the latest stow checked at once under that route's newest forecast, and not under
  those already superseded. Another route's results are never shown as the voyage's flags, so those are
  null until it has a result on this one.
- A voyage that goes back to a route gets back its latest stow's results there, and none is run again.
- A voyage's rechecks are listed by revision and then by version, highest first, whatever their routes.
  Of two that tie, the one that was scheduled later comes first.
- A new stow is checked at once under its route's newest forecast, and not under those already
  superseded. An earlier stow's results are never shown as the voyage's flags.
- Only a new highest version starts a forecast's age again. A repeat, a late lower version, a new
  stow or a change of route doesn't. The age is by the database's clock, and one that equals the allowed
  age still passes.
- An `issued_at` is kept and compared to the microsecond, and is shown in UTC, where its year has to be from 0
  to 9999. A space for its `T`, or an offset such as `+0900` or `+09`, gets 400.
- `GET /healthz` gives the database 4 seconds to answer a read. It doesn't try a write.
- An empty `FORECAST_MAX_AGE_S` stops the service from starting. A whole number may be written as
  `60.0` or `6e1`.
- While a newer forecast is being checked, the last result on that route stays in view, under `rechecking`.
- A recheck that's been scheduled runs even if its stow is replaced, or its voyage is closed or changes
  route. One that fails is tried again without end, and one whose replica dies is taken over in about
  20 seconds.
- Forces are rounded up to a whole kN, and a force or a weight that equals its limit passes. A flag
  gives each force once, where it's worst. One racking limit serves a box's ends and its sides.
- The lift at the foot of a tier, at each end, is the tipping force that the corner post takes, less a
  quarter of the downward load of that box and those above it. There the ship's vertical motion
  lightens the boxes by as much as it weighs them down for the corner post, and the rods' downward
  pull doesn't count. It's never reported below 0.
- A result that was saved before lift was checked isn't run again, and has no `lift_kn`. If it passed,
  it still does, and the stow's lift is first checked at its next version or revision.
- A stow reads back without `lift_kn` if it was sent with none, or with null. So the same revision
  sent again with a `lift_kn` of 250 is another plan, and gets 409.
- Breaches are listed as weight, racking, corner post, lift and lashings. Of tiers that tie, a breach
  names the lowest, and of waypoints, the first.
- Tiers count from 1 at the bottom of each stack, and not from 82 as on a bay plan. Boxes are listed
  in that order, with no gaps. A stack or a stow may be empty.
- A stow has at most 100 bays of 40 stacks, each with 15 boxes and 8 lashings. A forecast has 1 to 200
  points, each at a different waypoint.
- Stows, forecasts and results are kept for good. The database refuses to delete one even by hand, so
  clearing out old ones takes a migration that drops that rule.
