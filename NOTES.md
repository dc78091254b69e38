# Notes

## Open questions about the spec
- **Which formulas?** The spec names no class society's rules. The service uses a simple model of its
  own, which leaves out wind, parametric roll, green water and corner lift-off. A naval architect
  should judge it before anyone sails on its word.
- **What is a wave's heading measured from?** We take it from the ship's course, as seakeeping tables
  do: 0 is a following sea, 90 a beam sea and 180 a head sea. A feed that has compass bearings has to
  convert them.
- **Which stows does a forecast affect?** We take it to be the latest stow of each open voyage on the
  forecast's route. Every point of the forecast counts, even one that the ship has passed.
- **May a stow change once it has been rechecked?** A change would leave its results out of date, and
  a second recheck would break "exactly once". So a change is a new stow, with the next revision.
- **Is a version that arrives late still rechecked?** Yes, though a higher one stays the one shown.
  The feed numbers the versions, so one that it numbers too high by mistake hides all lower ones,
  until it carries on from that number.
- **Are stacks in the hold covered?** Every stack is treated as standing free on deck. Cell guides
  aren't modelled.

## Rules that must always hold
1. Each stow is rechecked exactly once per forecast version, even after retries or a replica's crash.
2. A result for an older version never replaces one for a newer version.
3. A stack's reported weight equals the sum of its boxes' weights.
4. No stack passes whose weight, or any force on it, exceeds its limit.
5. Every flagged stack names the force and the limit that it broke, and is shown with the forecast
   that produced it.
6. A stow that hasn't been checked against its newest forecast never looks as if it had passed.
7. Only the shore feed posts forecasts, and only planners see or change stows.
