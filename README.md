# Forecast Lashing Rechecks

An HTTP service on Postgres that stores voyages' stows. Whenever the shore feed posts a new version
of a route's sea-state forecast, it rechecks the stow of each open voyage on that route, and flags the
stacks that exceed their limits. Any number of replicas can share the database.

The forces come from a simple model, which src/motion.stet and src/forces.stet describe. **No class
society has approved it.** NOTES.md says what it leaves out.

## Running it
Build it with `stet release`, which writes out/main. It needs Postgres 14 or later, and makes its own
tables and its first admin. It listens on 127.0.0.1:8080, unless you set `HOST` or `PORT`. Set `HOSTS`
to the names that clients call it by.

    export DATABASE_URL=postgres://app@localhost/lashings
    ADMIN_NAME=admin ADMIN_PASSWORD='choose a long one' out/main

Log in, issue the feed a key, stow a voyage, post a forecast, and see what it flags:

```sh
url=127.0.0.1:8080
token=$(curl -s $url/login --json '{"name": "admin", "password": "choose a long one"}' | jq -r .token)
planner="Authorization: Bearer $token"
key=$(curl -s $url/feed-keys -H "$planner" --json '{"label": "shore", "password": "choose a long one"}' | jq -r .key)

id=$(curl -s $url/voyages -H "$planner" --json '{"name": "Aurora 12W", "route": "north-pacific"}' | jq .id)
curl -s -X PUT $url/voyages/$id/stows/1 -H "$planner" --json '{
  "ship": {"length_m": 330, "beam_m": 48, "gm_m": 2.5, "speed_knots": 18},
  "bays": [{"number": 14, "forward_m": 100, "stacks": [{
    "row": 2, "starboard_m": 10, "base_m": 18,
    "limits": {"weight_kg": 150000, "racking_kn": 150, "corner_post_kn": 848},
    "boxes": [
      {"tier": 1, "weight_kg": 30000, "height_m": 2.59},
      {"tier": 2, "weight_kg": 28000, "height_m": 2.59},
      {"tier": 3, "weight_kg": 26000, "height_m": 2.59},
      {"tier": 4, "weight_kg": 24000, "height_m": 2.9},
      {"tier": 5, "weight_kg": 22000, "height_m": 2.9}],
    "lashings": [{"tier": 1, "angle_deg": 45, "stiffness_kn_per_mm": 14, "limit_kn": 245}]}]}]}'

curl -s $url/forecasts -H "Authorization: Bearer $key" --json '{
  "route": "north-pacific", "version": 1,
  "points": [{"waypoint": "aleutians", "wave_height_m": 9, "wave_period_s": 12, "wave_heading_deg": 90}]}' | jq -c

sleep 2
curl -s $url/voyages/$id/flags -H "$planner" | jq -c '.standing, .flags.stacks[].breaches'
```

That prints the feed's receipt, the voyage's standing, and the force and the limit that the stack broke:

    {"version":1,"newest_version":1,"rechecks_scheduled":1}
    "flagged"
    [{"force":"corner_post","value":1018,"limit":848,"unit":"kn","tier":1,"waypoint":"aleutians"}]

A stack's place is in metres forward of midships, to starboard of the centreline and above the
waterline. A lashing is a crossed pair of rods at each end of the stack, which hold the top of the box
in its `tier`. A wave's height is the significant one, and its heading is 0 from astern and 180 from
ahead. src/plan.stet and src/sea.stet have each number's range.

## Routes
| Who | Route | |
|-|-|-|
| Anyone | `POST /login`, `GET /healthz` | |
| Feed | `POST /forecasts` | 201 for a new version, 200 for a repeat, and 409 if its points differ |
| Planner | `POST /voyages`, `POST /voyages/:id/close` | A closed voyage gets no more rechecks |
| | `PUT /voyages/:id/stows/:revision` | 201 for the next revision, 204 for a repeat, and otherwise 409. `GET` reads it back |
| | `GET /voyages` | Each voyage's standing, newest first. It takes `is_open=true` |
| | `GET /voyages/:id/flags` | Its standing, and its latest result's flagged stacks and forecast |
| | `GET /voyages/:id/rechecks` | All of its rechecks |
| | `GET /rechecks/:id` | One recheck's forecast and every stack, flagged or not |
| | `POST /password`, `POST /logout` | The first takes `old_password` and `new_password` |
| Admin | `POST /planners`, `GET /planners`, `DELETE /planners/:id` | The first takes `name` and `password` |
| | `POST /feed-keys`, `GET /feed-keys`, `DELETE /feed-keys/:id` | A key is shown once |

A standing is `no_stow`, `no_forecast`, `rechecking`, `flagged`, `passes` or `closed`. The lists of
voyages and rechecks come in pages, which take `limit`, and the last page's `next` as `after`.

## What's proved, and what isn't
**Proved,** of the reports that a recheck computes, for any stow and forecast:
- Every stack has a report, whose weight is the sum of its boxes' weights.
- A stack passes if and only if its weight and its reported forces are all within their limits. No
  reported force is lower than the model's at any point of the forecast.
- A flagged stack names every force that's over its limit, with that limit, and names no other.

It's also proved that a voyage's standing is `passes` only if the result that was found for it has no
flags, and is for the newest version that was found. Finding those two is only tested.

**Checked by the database, on every write:** a stow has at most one recheck for each version, and a
stow, a forecast or a saved result is never altered.

**Only tested:**
- That each recheck is scheduled, and is finished and saved despite retries, races and crashes. That's
  simulated, and also run on two real replicas with the largest stow and forecast.
- That the result shown is the highest version's, with its own forecast and all of its flagged stacks.
- The model's accelerations and forces, against cases worked out separately and a balance of forces,
  and the tier and the waypoint that a flag names.
- Who may call each route.
