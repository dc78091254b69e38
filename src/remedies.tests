import ./plan { Forward, Limits, Order, Passage }
import ./samples {
  StackParts, fitted_stack, order, plan_of, readme_plan, readme_stack, safe_passage, three_points,
}

// Each is the waypoint, its flagged count, and its best as speed/turn.
fn advice(stow: Plan, points: Points = three_points()) -> List<Text> {
  for_stow(stow, points).map(remedy => {
    best = remedy.best.map(helm => "{helm.speed_knots}/{helm.turn_deg}") else "none"
    "{remedy.waypoint} {remedy.flagged_count} {best}"
  })
}

fn at_speed(speed_knots: Speed, take stow: Plan = readme_plan()) -> Plan {
  Plan { ..stow, ship: Ship { ..samples.ship, speed_knots } }
}

test "README.md's ship has to slow in a following sea, and turn from a beam sea" {
  expect advice(readme_plan()) == ["kuril 1 16/0", "aleutians 1 18/30", "gulf 0 18/0"]
  expect advice(at_speed(18.5)) == ["kuril 1 16/0", "aleutians 1 18/30", "gulf 0 18.5/0"]
  expect advice(at_speed(4.0)) == ["kuril 0 4/0", "aleutians 1 4/30", "gulf 0 4/0"]
}

test "the present orders decide the count, and play no part in the best" {
  expect advice(readme_plan(safe_passage())) == ["kuril 0 16/0", "aleutians 0 18/30", "gulf 0 18/0"]
  expect advice(readme_plan(Passage { orders: [order("gulf", 7.0, -45)] }))[2] == "gulf 0 18/0"

  var backed = three_points()
  backed[1].wave_heading_deg = 270.0
  expect advice(readme_plan(safe_passage()), backed)[1] == "aleutians 1 18/-30"
}

test "only the points that count get advice" {
  expect advice(readme_plan(Passage { passed: ["kuril"] })) == ["aleutians 1 18/30", "gulf 0 18/0"]
  expect advice(readme_plan(Passage { passed: ["kuril", "aleutians", "gulf"] }))
    == advice(readme_plan())
}

test "nothing helps in too high a sea, or anywhere with an overweight stack" {
  var worse = three_points()
  worse[0] = Point { ..samples.point(20.0, 12.0, 90.0), waypoint: "kuril" }
  expect advice(readme_plan(), worse) == ["kuril 1 none", "aleutians 1 18/30", "gulf 0 18/0"]

  overweight = Stack { ..readme_stack(), limits: Limits { ..samples.limits, weight_kg: 129_999 } }
  expect advice(plan_of([overweight])) == ["kuril 1 none", "aleutians 1 none", "gulf 1 none"]
  full = Stack { ..readme_stack(), limits: Limits { ..samples.limits, weight_kg: 130_000 } }
  expect advice(plan_of([full])) == advice(readme_plan())
}

test "a ship with no stacks keeps its speed and its course, even if it has stopped" {
  speed = each(0.0, 5.5, 6.0, 50.0)
  expect advice(at_speed(speed, plan_of([])))[0] == "kuril 0 {speed}/0"
}

fn tried_at(speed_knots: Speed) -> List<Text> {
  helms_to_try(Ship { ..samples.ship, speed_knots })
    .map(helm => "{helm.speed_knots}/{helm.turn_deg}")
}

test "helms are tried by their way, then the smaller turn, and then starboard, down to 6 knots" {
  expect tried_at(0.0) == ["0/0", "0/15", "0/-15", "0/30", "0/-30"]
  expect tried_at(6.0) == ["6/0", "6/15", "6/-15", "6/30", "6/-30"]
  expect tried_at(6.5)
    == ["6.5/0", "6.5/15", "6.5/-15", "6/0", "6/15", "6/-15", "6.5/30", "6.5/-30", "6/30", "6/-30"]
  expect tried_at(50.0).size == 45 * 5
}

// ## A plain version, from the ticket's words
// It knows nothing of passages. It alters the ship and the sea itself, and runs a whole recheck.

fn plain_flagged_count(stow: Plan, point: Point, speed_knots: Speed, turn_deg: Int) -> Int {
  var heading: F64 = point.wave_heading_deg - F64(turn_deg)
  while heading < 0.0 { heading += 360.0 }
  while heading > 360.0 { heading -= 360.0 }
  slowed = Plan { ship: Ship { ..stow.ship, speed_knots }, bays: stow.bays }
  report.check_stow(slowed, [Point { ..point, wave_heading_deg: heading }])
    .count(stack => not stack.passes)
}

fn plain_best(stow: Plan, point: Point) -> Helm? {
  var speeds: List<Speed> = [stow.ship.speed_knots]
  for knots in 6..=50 {
    if F64(knots) < stow.ship.speed_knots { speeds.push(F64(knots)) }
  }

  // Of equals, the one that's met first stays.
  var best: Helm? = none, most_way = -1.0
  for turn_deg in [0, 15, -15, 30, -30] {
    for speed_knots in speeds {
      made = speed_knots * F64(turn_deg).to_radians().cos()
      if made > most_way and plain_flagged_count(stow, point, speed_knots, turn_deg) == 0 {
        (best, most_way) = (some(Helm { speed_knots, turn_deg }), made)
      }
    }
  }

  best
}

// Generated limits are seldom near a stack's forces. These are just what it meets at a helm of its
// own, so that each stack passes at some helms and fails at others.
data Marginal { parts: StackParts, forward_m: Forward, holds_at: Helm, spare_kn: u8 }
type Marginals = List<Marginal> where it.size <= 4

fn marginal_bay(number: Int, given: Marginal, ship: Ship, point: Point) -> Bay {
  var stack = fitted_stack(1, given.parts)
  met = forces.in_stack(given.forward_m, stack, passage.motion_under(given.holds_at, ship, point))
  spare = Int(given.spare_kn) % 8
  stack.limits = Limits {
    weight_kg: 2_000_000,
    racking_kn: (met.racking.kn + spare).clamp(1, 10_000),
    corner_post_kn: (met.corner_post.kn + spare).clamp(1, 10_000),
    lift_kn: (met.lift.kn + spare).clamp(1, 10_000),
  }

  for at, kn in met.lashings_kn { stack.lashings[at].limit_kn = (kn + spare).clamp(1, 10_000) }
  Bay { number, forward_m: given.forward_m, stacks: [stack] }
}

test "advice agrees with trying every helm, and following it flags no stack" (
  given: Marginals,
  ship: Ship,
  one: Point,
  other: Point,
  present: Helm,
) {
  points: Points = [
    Point { ..one, waypoint: "a" },
    Point { ..samples.point(30.0, 12.0, 90.0), waypoint: "astern" },
    Point { ..other, waypoint: "b", wave_height_m: other.wave_height_m / 8.0 },
  ]

  bays = List.filled_by(given.size, at => marginal_bay(at, given[at], ship, points[0]))
  orders = [order("a", present.speed_knots, present.turn_deg)]
  stow = Plan { ship, bays, passage: Passage { passed: ["astern"], orders } }
  found = for_stow(stow, points)
  expect found == [
    Remedy {
      waypoint: "a",
      flagged_count: plain_flagged_count(stow, points[0], present.speed_knots, present.turn_deg),
      best: plain_best(stow, points[0]),
    },
    Remedy {
      waypoint: "b",
      flagged_count: plain_flagged_count(stow, points[2], ship.speed_knots, 0),
      best: plain_best(stow, points[2]),
    },
  ]

  advised = found.filter_map(remedy => {
    best = try remedy.best
    order(remedy.waypoint, best.speed_knots, best.turn_deg)
  })

  followed = Plan { ..stow, passage: Passage { passed: ["astern"], orders: advised } }
  expect report.check_stow(followed, points).all(stack => stack.passes) == (advised.size == 2)
}

// Generated stows seldom have one stack after another be the one that rules out the next helm.
test "advice agrees with trying every helm, when each stack needs a lower speed than the last" {
  point = samples.point(6.0, each(8.0, 12.0, 16.0), F64(each(0..8)) * 45.0)
  ship = Ship { ..samples.ship, speed_knots: 24.0 }
  bays = List.filled_by(8, at => {
    heavy = samples.stack(1, List.filled(8 - at, 30_000))
    parts = StackParts {
      starboard_m: 0.0,
      base_m: 18.0,
      limits: heavy.limits,
      boxes: heavy.boxes,
      lashings: [],
    }

    holds_at = Helm { speed_knots: F64(22 - 2 * at), turn_deg: 0 }
    marginal_bay(at, Marginal { parts, forward_m: 250.0, holds_at, spare_kn: 0 }, ship, point)
  })

  stow = Plan { ship, bays }
  expect for_stow(stow, [point])[0].best == plain_best(stow, point)
}
