import ./plan { Lashing, Limits, Ship }
import ./samples {
  StackParts, fitted_stack, lashing, light_stack, plan_of, point, readme_stack, stack, two_stacks,
}
import ./sea { Point }

fn check_one(tower: Stack, points: Points) -> StackReport {
  [only] = check_stow(plan_of([tower]), points) else panic("one stack has one report")
  copy only
}

fn gale() -> Point { Point { ..point(9.0, 12.0, 90.0), waypoint: "aleutians" } }

test "a heavy stack passes in a moderate sea, and is flagged in a gale" {
  expect check_stow(two_stacks(), [point(2.0, 12.0, 90.0)]).map(found => found.passes)
    == [true, true]
  expect check_stow(two_stacks(), [gale()]).map(found => found.passes) == [true, false]
}

test "a stack may weigh its limit, but not a kilogram more, even in a calm" {
  calm: Points = [point(0.0, 10.0, 0.0)]
  expect check_one(stack(1, [75_000, 75_000]), calm).passes

  over = check_one(stack(1, [75_000, 75_001]), calm)
  expect not over.passes and over.weight_kg == 150_001
  expect over.breaches == [Reading { force: :weight, value: 150_001, limit: 150_000, unit: :kg }]
}

test "each force may reach its limit, and is named once it's over" {
  tower = stack(1, [20_000, 20_000, 20_000], [lashing(1), lashing(2)])
  found = check_one(tower, [gale()])
  over_by = each(0, 1)
  tight = Stack {
    ..copy tower,
    limits: Limits {
      weight_kg: 60_000,
      racking_kn: found.racking_kn - over_by,
      corner_post_kn: found.corner_post_kn - over_by,
      lift_kn: (found.lift_kn else panic("a new report has a lift")) - over_by,
    },
    lashings: [lashing(1), Lashing { ..lashing(2), limit_kn: found.lashings_kn[1] - over_by }],
  }

  breaches = check_one(tight, [gale()]).breaches
  expect breaches.map(breach => breach.force)
    == if over_by == 0 { [] } else { [:racking, :corner_post, :lift, :lashing] }
  if breaches.last() is some(rod) { expect rod.lashing == some(1) and rod.tier == some(2) }
}

test "a breach names the waypoint where it's worst, wherever that is on the route" {
  var points: List<Point> = [
    point(8.0, 12.0, 90.0),
    Point { ..point(1.0, 8.0, 0.0), waypoint: "port" },
  ]
  points.insert(each(0..=2), gale())
  found = check_one(two_stacks().bays[0].stacks[1], points)
  expect found == check_one(two_stacks().bays[0].stacks[1], [gale()])
  expect not found.passes and found.breaches.all(breach => breach.waypoint == some("aleutians"))
}

test "an empty stack passes, and an empty plan has nothing to report" {
  expect check_one(stack(1, []), [gale()]).passes
  expect check_stow(plan_of([]), [gale()]).is_empty()
}

test "a stack passes a route just when it passes each point" (
  parts: StackParts,
  ship: Ship,
  one: Point,
  other: Point,
) {
  stow = Plan { ..plan_of([fitted_stack(1, parts)]), ship }
  (a, b) = (Point { ..one, waypoint: "a" }, Point { ..other, waypoint: "b" })
  passes_each = check_stow(stow, [a])[0].passes and check_stow(stow, [b])[0].passes
  expect check_stow(stow, [a, b])[0].passes == passes_each
}

fn places(found: StackReport) -> List<Text> {
  found.breaches.map(breach => {
    "{breach.force} {breach.tier else 0} {breach.waypoint else ""} {breach.unit}"
  })
}

test "each force is flagged at its own tier and waypoint" {
  rigid = Lashing { ..lashing(1), stiffness_kn_per_mm: 1000.0, limit_kn: 1 }
  tower = Stack {
    ..stack(1, [20_000, 20_000, 20_000], [rigid]),
    limits: Limits { weight_kg: 60_000, racking_kn: 1, corner_post_kn: 1 },
  }

  // The rod holds tier 1 as the ship rolls, but it can't help the side walls as the ship pitches.
  rolling = Point { ..point(8.0, 14.0, 45.0), waypoint: "kurils" }
  pitching = Point { ..point(14.0, 11.0, 180.0), waypoint: "dateline" }
  expect places(check_one(tower, [rolling]))
    == ["racking 2 kurils kn", "corner_post 1 kurils kn", "lashing 1 kurils kn"]
  expect places(check_one(tower, [pitching, rolling]))
    == ["racking 1 dateline kn", "corner_post 1 dateline kn", "lashing 1 kurils kn"]
}

test "README.md's stack is flagged for its corner post, and then for lift" {
  found = check_one(readme_stack(), [gale()])
  expect places(found) == ["corner_post 1 aleutians kn", "lift 1 aleutians kn"]
  expect found.breaches.map(breach => (breach.value, breach.limit)) == [(1018, 848), (329, 250)]
}

test "a lashing eases the lift by holding the stack sideways, but not by its downward pull" {
  found = check_one(light_stack([lashing(2)]), [point(9.0, 14.0, 45.0)])
  expect found.lift_kn == some(333) and found.lashings_kn == [81]
  expect places(found) == ["lift 1 dateline kn"]
}

test "above a stiff lashing and a heavy box, the next tier lifts most" {
  rigid = Lashing { ..lashing(1), stiffness_kn_per_mm: 1000.0, limit_kn: 10_000 }
  tower = Stack {
    ..stack(1, [100_000, 20_000, 20_000, 20_000, 20_000, 20_000], [rigid]),
    limits: Limits { weight_kg: 200_000, racking_kn: 10_000, corner_post_kn: 10_000 },
  }

  expect places(check_one(tower, [point(9.0, 14.0, 45.0)])) == ["lift 2 dateline kn"]
}

// The generated test in forces.tests found this one, while lift went unchecked.
test "even one box lifts, on a small ship in a steep sea" {
  ship = Ship { length_m: 40.0, beam_m: 5.0, gm_m: 1.0, speed_knots: 0.0 }
  box = plan.Container { tier: 1, weight_kg: 25_915, height_m: 4.087367456453119 }
  tower = Stack { ..stack(1, []), starboard_m: 0.0, base_m: 0.0, boxes: [box] }
  found = check_stow(Plan { ..plan_of([tower]), ship }, [point(12.0, 1.0, 0.0)])[0]
  expect places(found).has("lift 1 dateline kn")
}

test "of waypoints that tie, the corner post and the lift both name the first" {
  expect places(check_one(readme_stack(), [gale(), Point { ..gale(), waypoint: "kurils" }]))
    == ["corner_post 1 aleutians kn", "lift 1 aleutians kn"]
}
