# Forecast Lashing Rechecks

This service tells the planners of a container ship which of its stacks would be overloaded in the seas
ahead. A planner saves a voyage's *stow*, which is its stacks of boxes and the lashings that hold them.
The shore office's *feed* posts numbered versions of each route's wave forecast. For each version, the
service *rechecks* the latest stow of every open voyage on that route, and flags the stacks that exceed
their limits. It also advises on the speed and the course that would clear them. It speaks HTTP, and
keeps its data in Postgres.

**Only stacks on deck are covered.** Nothing in the hold is checked, not even its weight.

The forces come from a simple model, which src/motion.stet and src/forces.stet describe. **No class
society has approved it.** NOTES.md says what it leaves out.

## Checking a stow
You need Stet, Postgres 14 or later, curl 7.82 or later, and jq. This starts the service on 127.0.0.1:8080,
with a development database of its own and a first admin:

```sh
ADMIN_NAME=admin ADMIN_PASSWORD='choose a long one' stet run
```

Once it's listening, use another terminal to log in, issue the feed a key, stow a voyage, post a forecast,
and see what it flags:

```sh
url=127.0.0.1:8080
token=$(curl -s $url/login --json '{"name": "admin", "password": "choose a long one"}' | jq -r .token)
planner="Authorization: Bearer $token"
key=$(curl -s $url/feed-keys -H "$planner" --json '{"label": "shore", "password": "choose a long one"}' | jq -r .key)

id=$(curl -s $url/voyages -H "$planner" --json '{"name": "Aurora 12W", "route": "north-pacific"}' | jq .id)
curl -s -X PUT $url/voyages/$id/stows/1 -H "$planner" --json '{
  "ship": {"length_m": 330, "beam_m": 48, "gm_m": 2.5, "speed_knots": 18},
  "bays": [{"number": 14, "forward_m": 100, "stacks": [{
    "row": 2, "starboard_m": 10, "base_m": 18,
    "limits": {"weight_kg": 150000, "racking_kn": 150, "corner_post_kn": 848},
    "boxes": [
      {"tier": 1, "weight_kg": 30000, "height_m": 2.59},
      {"tier": 2, "weight_kg": 28000, "height_m": 2.59},
      {"tier": 3, "weight_kg": 26000, "height_m": 2.59},
      {"tier": 4, "weight_kg": 24000, "height_m": 2.9},
      {"tier": 5, "weight_kg": 22000, "height_m": 2.9}],
    "lashings": [{"tier": 1, "angle_deg": 45, "stiffness_kn_per_mm": 14, "limit_kn": 245}]}]}]}'

curl -s $url/forecasts -H "Authorization: Bearer $key" --json '{
  "route": "north-pacific", "version": 1,
  "points": [{"waypoint": "aleutians", "wave_height_m": 9, "wave_period_s": 12, "wave_heading_deg": 90}]}' | jq -c

sleep 2
curl -s $url/voyages/$id/flags -H "$planner" | jq -c '.standing, .flags.stacks[].breaches'
```

That prints the feed's receipt, the voyage's standing, and the forces and the limits that the stack broke:

    {"version":1,"newest_version":1,"rechecks_scheduled":1}
    "flagged"
    [{"force":"corner_post","value":1018,"limit":848,"unit":"kn","tier":1,"waypoint":"aleutians"},{"force":"lift","value":329,"limit":250,"unit":"kn","tier":1,"waypoint":"aleutians"}]

A stack's place is in metres forward of midships, to starboard of the centreline and above the waterline.
A lashing is a crossed pair of rods at each end of the stack, which hold the top of the box in its
`tier`. Lift is the pull on the twistlock at the corner that a stack tips away from. Its limit is 250 kN,
unless the stack's `limits` give a `lift_kn`, from 1 to 10,000. src/plan.stet has each number's range.

A stow never changes, so to edit one, save the next revision. A stow's request may be 16 MiB at most, and a
larger one gets 413.

A voyage's standing is `no_stow`, `no_forecast`, `rechecking`, `flagged`, `stale`, `passes` or `closed`.
Beside it are the route's `newest_version`, which is its highest, and that version's `newest_issued_at`
and `newest_received_at`. Each is null if there's none. A voyage that would pass is `stale` once that
version is over the allowed age, which is usually 24 hours. Its result stays in view.

## Slowing down or turning
At sea the boxes can't be moved. So ask for advice, and save its best speeds and turns as the orders in a
*passage*, which says how far the ship has got and how it will sail the rest:

```sh
advice=$(curl -s $url/voyages/$id/advice -H "$planner")
echo "$advice" | jq -c '.waypoints[]'

passage=$(echo "$advice" | jq '{orders: [.waypoints[] | {waypoint} + .best]}')
curl -s -X PUT $url/voyages/$id/passages/2 -H "$planner" --json "$passage"

sleep 2
curl -s $url/voyages/$id/flags -H "$planner" | jq -c '.standing, .flags.passage'
```

A turn of 30 degrees to starboard clears the flag:

    {"waypoint":"aleutians","flagged_count":1,"best":{"speed_knots":18,"turn_deg":30}}
    "passes"
    {"orders":[{"waypoint":"aleutians","speed_knots":18,"turn_deg":30}]}

**Such a pass holds only if the ship keeps to its orders.** The service can't tell whether it does, or
whether it has really passed a waypoint. A pass that rests on a passage has the same standing as any
other, so look at the `passage` in the voyage's flags.

A passage has `passed`, the names of the waypoints that are astern, and `orders`. Either may be left
out, each has at most 200 entries, and no waypoint may be named twice. An order's speed is from 0 to 50
knots, and its turn is a whole number of degrees from -45 to 45, positive to starboard. A recheck leaves
out the passed points, unless that would leave none. A new passage replaces the last one whole, so send
`passed` again with new orders. A whole stow may also have one, as its `passage`.

Advice has an entry for each point that counts. `flagged_count` is how many stacks would be flagged at
that point alone, under the present passage. `best` makes most way of the speeds and turns at which every
stack passes there, whatever the present order is, and is null if there's none. NOTES.md lists those that
are tried. Beside `waypoints` are the stow's `revision`, the forecast's `version`, and `is_stale`, which
says whether that version is over the allowed age.

If every point is passed, they all count and get advice. But a waypoint that's both passed and ordered
gets 400, so take those waypoints off `passed` to give them orders. Take them all off to follow all of
the advice, since any that are left on then stop counting.

## Changing a voyage's route
If the route was misspelled, or the ship is sent another way, it takes up to three steps. Nothing tells
whether a waypoint's name is the same place on two routes, so a passage can't be taken along.

1. If the latest stow's passage names any waypoint, as passed or ordered, save an empty passage.
2. Change the route, naming the one that the voyage leaves.
3. Look at its flags and advice there, and save a passage for the new route if it needs one.

```sh
curl -s -X PUT $url/voyages/$id/passages/3 -H "$planner" --json '{}'
curl -s -X PUT $url/voyages/$id/route -H "$planner" --json '{"from": "north-pacific", "route": "south-pacific"}'
```

The voyage keeps its id, name, stows and rechecks. Its standing, flags and advice go by the new route's
forecasts, beginning with the newest one that's already there. **A passage doesn't name its route.** It
applies to whichever one the voyage is on when it arrives, where it can hide a storm. So if a colleague
may be changing that, look at the route afterward.

The first of these that applies is the answer to a change, and only the last changes anything:

| Answer | When |
|-|-|
| 400 | Either name is bad or missing |
| 404, or 409 `voyage_closed` | The voyage is unknown, or closed |
| 204 | It's already on `route` |
| 409 `wrong_route` | It isn't on `from`. The message names the route that it's on |
| 409 `has_passage` | Its latest stow's passage names a waypoint |
| 204 | Otherwise |

So a request that's sent again late doesn't undo a colleague's change. **But if the voyage has since gone
back to `from`, only an `idempotency-key` can tell a repeat,** and without one the change is made again.

## Sending forecasts
A forecast has a point for each waypoint, with the waves' significant height, their period and their
heading. src/sea.stet has each number's range.

**Each version has to cover the whole route ahead,** since a waypoint that's left out loses its flag.

**The feed should read its receipt.** If `newest_version` is higher than the version that it sent, or a new
version's `rechecks_scheduled` is 0, then no voyage goes by what it sent. An earlier version may have been
numbered too high, or the route may be misspelled.

**A wave's heading is 0 from astern, 90 from port, 180 from ahead and 270 from starboard.** A feed that
swaps the sides gets the ship advised to turn the wrong way, and shown a pass for it. To convert, take the
compass bearing that the waves come from, plus 180, less the ship's course, modulo 360. So for a ship that
steers 090, waves from 000 have a heading of 90, and waves from 180 have 270. Use the course before any
ordered turn, since the service allows for that itself.

A forecast may give `issued_at`, an RFC 3339 time with its offset, such as `2027-01-07T15:00:00+09:00`, and
is shown with it. Its age runs from the earlier of that and its receipt. **With none, the age runs from
receipt, so an old forecast that's delivered late counts as fresh.** That goes for those saved by earlier
builds too. A repeat has to give the same instant, or none if the first gave none.

## Deploying it
`stet release` builds out/main, which makes its own tables and its first admin. Any number of replicas can
share the database.

    export DATABASE_URL=postgres://app@localhost/lashings
    ADMIN_NAME=admin ADMIN_PASSWORD='choose a long one' out/main

It listens on 127.0.0.1:8080, unless you set `HOST` or `PORT`. Set `HOSTS` to the names that clients call
it by. To change a forecast's allowed age, set `FORECAST_MAX_AGE_S` to a whole number of seconds, at
least 1, and give every replica the same one.

**To upgrade, stop every older replica, start the new ones, and post a new version for each route.**
Nothing stops an older replica that's left running, and it can show a pass that this build wouldn't. So
don't go back to an older build either. The new versions are needed because a saved result is never run
again, even if its build checked less. An upgrade doesn't clear a passage that a voyage has already taken
to a new route, so look at any of those yourself.

**Feed keys that a removed admin issued work until they're revoked,** and the planners whom they added
stay too. So check `GET /feed-keys`, where a key's `creator` is its admin's id. To add an admin, start
the service with a new `ADMIN_NAME` and `ADMIN_PASSWORD`. A removed one's name adds nobody.

## Routes
| Who | Route | |
|-|-|-|
| Anyone | `POST /login` | Takes `name` and `password`, and gives a token |
| | `GET /healthz` | 503 while this replica can't reach its database, and 200 again once it can |
| Feed | `POST /forecasts` | 201 for a new version, 200 for a repeat, and 409 `version_taken` if its points or its `issued_at` differ |
| Planner | `POST /voyages`, `POST /voyages/:id/close` | A closed voyage gets no more rechecks |
| | `PUT /voyages/:id/route` | Takes `from` and `route`, and gets 204, or a refusal as above. The voyage then goes by that route's forecasts |
| | `PUT /voyages/:id/stows/:revision` | 201 for the next revision, 204 for a repeat, and otherwise 409. `GET` reads it back |
| | `PUT /voyages/:id/passages/:revision` | The same, for the previous revision's stow with this passage. 409 if there's no such stow |
| | `GET /voyages/:id/advice` | For its latest stow and its route's highest version. 409 `voyage_closed`, `no_stow` or `no_forecast`, and 503 after 30 seconds |
| | `GET /voyages` | Each voyage's standing, newest first. It takes `is_open=true` |
| | `GET /voyages/:id/flags` | Its standing, and its latest result's flagged stacks, forecast and passage |
| | `GET /voyages/:id/rechecks` | All of its rechecks |
| | `GET /rechecks/:id` | One recheck's forecast, passage and every stack, flagged or not |
| | `POST /password`, `POST /logout` | The first takes `old_password` and `new_password` |
| Admin | `POST /planners`, `GET /planners`, `DELETE /planners/:id` | The first takes `name` and `password`. The last removes a planner or another admin, and gives 403 for oneself |
| | `POST /feed-keys`, `GET /feed-keys`, `DELETE /feed-keys/:id` | A key is shown once |

The lists of voyages and rechecks come in pages, which take `limit`, and the last page's `next` as
`after`.

If a write to voyages, planners or feed keys gets no reply, send it again under the same
`idempotency-key` header. It's done once, and the repeat gets the first reply, or 409 `already_done`
if the request had a password. A stow, a passage or a forecast needs no such header.

## What's proved, and what's only tested
`stet prove --thorough` checks the proofs, and `stet test --thorough --scripts` runs the tests.

The proofs stop at the SQL and the JSON. They don't show that the right rows are found or saved, or that
a recheck ever ends. Nor do they show that the model's formulas are right, so a force here is the one that
the model gives, at the one speed and turn that were checked. Going slower can make it larger.

### Proved
**A recheck judges every stack, in any stow under any forecast.** It checks every point but those that
the passage lists as passed, or all of them if it lists them all. Each is checked at its order's speed
and turn, or else at the ship's own speed with no turn. Every stack gets a report, whose weight is the
sum of its boxes' weights, and no force is reported lower than it is in any tier at any of those points.
A stack passes just when its weight and all of its forces are within their limits, and lift is always one
of them, with the stack's own limit or else 250 kN. A recheck that's cut short fails, and never gives
just some of the reports.

**A flag says what broke.** It names every force that's over its limit, once, with that limit, and names
no other. A force is in kN, rounded up, with a waypoint that counts and a tier where the stack meets it.
A lashing's tier is its own. A weight is in kg, with no place.

**Advice can be followed.** It has an entry for each point that counts, in the forecast's order, whose
`flagged_count` is 0 just when every stack is within its limits there, under the present passage. Its
`best` is the first speed and turn that's tried at which they all are, and is null just when there's
none. If every entry has a `best`, then with those as its orders, and the same points counting, a recheck
flags no stack of that stow under that forecast. Which speeds and turns are tried, and that those which
make most way come first, is only tested.

**A standing follows the result.** A voyage is `passes`, `stale` or `flagged` just when it's open and
stowed, and its latest result is for its newest forecast. It's then `flagged` if that result's flagged
count isn't 0. Otherwise it's `stale` if the forecast was issued or received longer ago than the allowed
age, and `passes` if not. The flags shown are all of that same result's stacks that failed, and none that
passed. Finding the newest forecast and the latest result is only tested. So is that advice's `is_stale`
gives the same judgment of age, for the right version.

**A change of route alters no stow.** Nor does it alter a voyage unless it has found the one that it
names open, and on the route in `from`. That it alters only that one is only tested.

**Every request but `POST /login` and `GET /healthz` is marked as needing a sign-in.** That the server
library then asks for one is only tested.

### Checked by the database
The database checks the rules in src/rules.stet on every write, whichever program sends it.

A stow has at most one recheck for each version of each route, and one is only added for an open voyage's
latest stow, on its own route. A forecast, a stow or a change of route is only saved with the rechecks
that it calls for. A stow, a forecast or a recheck is never deleted, and is only altered to save a
recheck's result, once. So no result replaces another.

A voyage's revision is that of its latest stow, and never goes back. Its route doesn't change while that
stow's passage names a waypoint. Once it's closed, it isn't reopened, given a later stow or sent another
way. The last admin is never deleted.

A new result has to give each stack's lift and, if its stow has a passage, be marked as coming from a
build that knows of passages. Its flagged count has to be the number of its stacks that failed. The
database doesn't compare those stacks with the stow's, so a result with none, written by hand, would show
as a pass.

### Only tested
The tests compare the server with a plain version of it, on generated requests. That shows that valid
requests are accepted, that each gets the right answer, and that rechecks, standings and advice use the
right stow, passage, route, version and times. Requests that overlap end as if they had come one at a
time, and a write that's sent twice is done once. The setting for the allowed age, and the reading of
stows and results from older builds, have tests of their own.

That each recheck is finished and saved despite retries and crashes is simulated, and also run on two
real replicas with the largest stow and forecast. On the built program, advice on 600 stacks at 40 points
takes under 5 seconds, other requests are answered meanwhile, and it gets 503 when its time runs out.
`GET /healthz` follows a database that's cut off, silent or back within 15 seconds, and stays at 200
under the largest rechecks and advice.

The model's accelerations are compared with cases that were worked out separately, and its forces with
plain statics, which includes that a lift is never below 0. Advice is compared with running a recheck at
every speed and turn. Other tests show that an order alters the ship's motion as it should, and agrees
with the conversion of bearings above.

Which of the feed, a planner and an admin may call each route is tested, and so is that neither the feed
nor a stranger can tell what's in a stow. Of two admins who remove each other at once just one succeeds,
also on two real replicas, and a removed admin stays out.
