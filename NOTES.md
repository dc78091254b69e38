# Notes

## Open questions about the spec
- **Which formulas?** The spec names no class society's rules. The service uses a simple model of its
  own, which leaves out wind, parametric roll, green water and corner lift-off. A naval architect
  should judge it before anyone sails on its word.
- **Should a corner that lifts be flagged?** Only the push on a corner post is checked, so a tall,
  light stack can pass with nothing but its twistlocks holding it down. On the README's ship, ten
  5-tonne boxes with no lashings pass in a 9 m, 14 s sea at 45 degrees, though the model's own loads
  lift a corner with over 300 kN. Checking that would take a new limit on every stack.
- **How long does a pass last?** For now, until a higher version is accepted for the route. So a voyage
  stays at `passes` if the feed goes quiet, misspells the route, or has a forecast refused for one bad
  point, such as a calm with a period of 0. A new voyage can pass on a forecast that's months old.
  Only `received_at` shows that, and the list of voyages doesn't have it. The alternative is a `stale`
  standing, after an age that the owner chooses.
- **What is a wave's heading measured from?** We take it from the ship's course, as seakeeping tables
  do: 0 is a following sea, 90 a beam sea and 180 a head sea. A feed that has compass bearings has to
  convert them.
- **Which stows does a forecast affect?** We take it to be the latest stow of each open voyage on the
  forecast's route. Every point of the forecast counts, even one that the ship has passed.
- **May a stow change once it has been rechecked?** A change would leave its results out of date, and
  a second recheck would break "exactly once". So a change is a new stow, with the next revision.
- **Is a version that arrives late still rechecked?** Yes, though a higher one stays the one shown.
- **Can a wrong version be withdrawn?** No. One that the feed numbers too high hides all lower ones, so
  a calm one keeps a voyage at `passes` through a later gale, until the feed carries on from that
  number. After the highest, 2^53 - 1, it can't, and the voyages have to be made again on a new route.
  Revoking a stolen key doesn't undo that. The alternative is to let an admin withdraw a version,
  which would be an exception to rule 2.
- **May the feed know how many voyages are stowed?** Its receipt counts the rechecks that it caused,
  and so the open, stowed voyages on the route. We take rule 7 to cover what's in a stow, and its
  results, but not that count.
- **Are stacks in the hold covered?** Every stack is treated as standing free on deck. Cell guides
  aren't modelled, and a stow is refused if a stack's foot is below the waterline. If a planner leaves
  such stacks out, their weights aren't checked.
- **What if an admin leaves?** No route removes an admin, even for another admin, so they can go on
  changing stows and issuing feed keys. The alternative is a higher role that may remove them.
- **Are names that look alike the same?** Voyages' names are compared exactly, so "Aurora", "aurora"
  and "Aurora " can all be open at once, as can two encodings of "Málaga". The alternative is to
  ignore case, spacing and encoding.

## Rules that must always hold
1. Each stow is rechecked exactly once per forecast version, even after retries or a replica's crash.
2. A result for an older version never replaces one for a newer version.
3. A stack's reported weight equals the sum of its boxes' weights.
4. No stack passes whose weight, or any force on it, exceeds its limit.
5. Every flagged stack names the force and the limit that it broke, and is shown with the forecast
   that produced it.
6. A stow that hasn't been checked against its newest forecast never looks as if it had passed.
7. Only the shore feed posts forecasts, and only planners see or change stows.

## Other rules
- All planners share all voyages. An admin is a planner too. Admins come only from `ADMIN_NAME` and
  `ADMIN_PASSWORD`.
- Any feed key may post for any route, and works until it's revoked.
- Two open voyages can't have one name. A voyage's route can't be changed, and closing it is final.
- A route is named in lower-case letters, digits and hyphens, and needn't be registered. So a
  voyage whose route is misspelled stays at `no_forecast`, and a forecast whose route is misspelled
  gets `rechecks_scheduled: 0`.
- A new stow is checked at once under its route's newest forecast, and not under those already
  superseded. An earlier stow's results are never shown as the voyage's flags.
- While a newer forecast is being checked, the last result stays in view, under `rechecking`.
- A recheck that's been scheduled runs even if its stow is replaced or its voyage is closed. One that
  fails is tried again without end, and one whose replica dies is taken over in about 20 seconds.
- Forces are rounded up to a whole kN, and a force or a weight that equals its limit passes. A flag
  gives each force once, where it's worst. One racking limit serves a box's ends and its sides.
- Tiers count from 1 at the bottom of each stack, and not from 82 as on a bay plan. Boxes are listed
  in that order, with no gaps. A stack or a stow may be empty.
- A stow has at most 100 bays of 40 stacks, each with 15 boxes and 8 lashings. A forecast has 1 to 200
  points, each at a different waypoint.
- Stows, forecasts and results are kept for good. The database refuses to delete one even by hand, so
  clearing out old ones takes a migration that drops that rule.
