import ./motion { Swing }
import ./plan { Container, Plan, Ship }
import ./report
import ./sea
import ./samples { StackParts, fitted_stack, is_near, lashing, plan_of, stack }

// Every box feels gravity and this much more, wherever it is.
fn steady(along: F64, across: F64) -> Motion {
  still = Swing { angle: 0.0, acceleration: 0.0 }
  Motion { roll: still, pitch: still, drift: Vec3 { x: along, y: across, z: 0.0 } }
}

test "an empty stack has no forces" {
  nothing = Largest { kn: 0, tier: 0 }
  expect in_stack(0.0, stack(1, []), steady(1.0, 4.0))
    == Forces { racking: nothing, corner_post: nothing, lift: nothing, lashings_kn: [] }
}

test "at rest, each post carries a quarter of the weight" {
  found = in_stack(0.0, stack(1, [20_000, 10_000], [lashing(1)]), steady(0.0, 0.0))
  expect found.corner_post == Largest { kn: 74, tier: 1 }  // 30 × 9.81 / 4 is 73.6
  expect found.racking.kn == 0 and found.lift.kn == 0 and found.lashings_kn == [0]
}

// The boxes push with 82 and 41 kN, at 1.3 and 3.9 m. That's 266.5 kNm, which two ends share.
test "a stack with no lashings, worked by hand" {
  across = in_stack(0.0, stack(1, [20_000, 10_000]), steady(0.0, 4.1))
  expect across.racking == Largest { kn: 41, tier: 1 }       // 82 / 4 + 41 / 2
  expect across.corner_post == Largest { kn: 133, tier: 1 }  // 73.6 + 133.25 / 2.26

  along = in_stack(0.0, stack(1, [20_000, 10_000]), steady(4.1, 0.0))
  expect along.racking == Largest { kn: 41, tier: 1 }
  expect along.corner_post == Largest { kn: 97, tier: 1 }  // 73.6 + 133.25 / 5.85
}

// 41 kN reaches the top of tier 1, where the rod holds with 7 kN/mm beside the frame's own.
test "a lashing shares the load by stiffness, worked by hand" {
  found = in_stack(0.0, stack(1, [20_000, 10_000], [lashing(1)]), steady(0.0, 4.1))
  expect found.lashings_kn == [38]                     // 41 × 7 / (7 + 3.7) / cos 45°
  expect found.racking == Largest { kn: 29, tier: 1 }  // 41 × 15.7 / (7 + 15.7)
  expect found.corner_post.kn == 131                   // 73.6 + (28.4 + 10.25) × 2.6 / 2.26 + 12.6
}

// At 10 m/s² the two boxes tip with 325 / 2.26, or 143.8 kN.
test "a corner lifts by the tipping, less a quarter of the lightened weight, worked by hand" {
  tower = stack(1, [20_000, 10_000])
  expect in_stack(0.0, tower, steady(0.0, 10.0)).lift == Largest { kn: 71, tier: 1 }  // less 73.6

  heaving = Motion { ..steady(0.0, 0.0), drift: Vec3 { x: 0.0, y: 10.0, z: 2.0 } }
  expect in_stack(0.0, tower, heaving).lift.kn == 86  // less 30 × (9.81 - 2) / 4

  // A deck that drops faster than the boxes can fall pulls them down by their twistlocks.
  dropping = Motion { ..steady(0.0, 0.0), drift: Vec3 { x: 0.0, y: 0.0, z: 12.0 } }
  expect in_stack(0.0, tower, dropping).lift.kn == 17  // 30 × (12 - 9.81) / 4
}

test "above a stiff lashing, the next tier racks most" {
  rigid = Lashing { ..lashing(1), stiffness_kn_per_mm: 1000.0 }
  found = in_stack(0.0, stack(1, [20_000, 10_000], [rigid]), steady(0.0, 4.1))
  expect found.racking == Largest { kn: 11, tier: 2 }  // 41 / 4
}

test "a higher box swings further" {
  rolling = Motion { ..steady(0.0, 0.0), roll: Swing { angle: 0.0, acceleration: 0.1 } }
  loads = box_loads(0.0, stack(1, [10_000, 10_000]), rolling)
  expect is_near(loads[0].y, 19.3) and is_near(loads[1].y, 21.9)
}

// The springs have only one position in which this holds, so it checks all of `sway`.
test "the forces on each level balance" (parts: StackParts, ship: Ship, point: sea.Point) {
  tower = fitted_stack(1, parts)
  loads = box_loads(50.0, tower, motion.in_sea(ship, point))
  for frame in [door_end_stiffness, closed_end_stiffness] {
    (moved, tensions) = (sway(tower, loads, frame), at_one_end(tower, loads, frame).lashings)
    for at, load in loads {
      var held = frame * (moved[at + 1] - moved[at])
      for rod, rods in tower.lashings {
        if rods.tier > at { held += tensions[rod] * rods.angle_deg.to_radians().cos() }
      }

      expect is_near(held, load.y / 4.0 + loads[at + 1..].sum(higher => higher.y) / 2.0)
    }
  }
}

// Returns the height of the top of a tier above the foot of the stack.
fn top_m(tower: Stack, tier: Int) -> F64 { tower.boxes[..tier].sum(box => box.height_m) }

test "each box is loaded by its own weight, at its own centre" (
  parts: StackParts,
  forward_m: Forward,
  ship: Ship,
  point: sea.Point,
) {
  (tower, moving) = (fitted_stack(1, parts), motion.in_sea(ship, point))
  loads = box_loads(forward_m, tower, moving)
  expect loads.size == tower.boxes.size
  for at, box in tower.boxes {
    z = tower.base_m + (top_m(tower, at) + top_m(tower, at + 1)) / 2.0
    felt = moving.acceleration_at(Vec3 { x: forward_m, y: tower.starboard_m, z })
    tonnes = F64(box.weight_kg) / 1000.0
    expect is_near(loads[at].x, felt.x * tonnes)
      and is_near(loads[at].y, felt.y * tonnes)
      and is_near(loads[at].z, felt.z * tonnes)
  }
}

// In kN, at one end of the stack. `pressing` is the load on each post before it tips.
data Cut { racking: F64, pressing: F64, tipping: F64 }

// The code adds up shears from the top down. This cuts the stack at the foot of a tier, counted
// from 0, and takes moments of all that acts above the cut. The rods' tensions are checked by the
// balance above.
fn cut_through(tower: Stack, loads: [Vec3], tensions: [F64], cut: Int) -> Cut {
  var down = 0.0, end_shear = 0.0, side_shear = 0.0, end_moment = 0.0, side_moment = 0.0
  for at in cut..loads.size {
    lever_m = (top_m(tower, at) + top_m(tower, at + 1)) / 2.0 - top_m(tower, cut)
    share = if at == cut { 0.25 } else { 0.5 }  // Half of a box's own load goes in at its foot.
    down += loads[at].z / 4.0
    end_shear += loads[at].y * share
    side_shear += loads[at].x * share
    end_moment += loads[at].y / 2.0 * lever_m
    side_moment += loads[at].x / 2.0 * lever_m
  }

  for rod, rods in tower.lashings {
    if rods.tier <= cut { continue }
    across = tensions[rod] * rods.angle_deg.to_radians().cos()
    down += tensions[rod] * rods.angle_deg.to_radians().sin()
    end_shear -= across
    end_moment -= across * (top_m(tower, rods.tier) - top_m(tower, cut))
  }

  Cut {
    racking: max(end_shear.abs(), side_shear),
    pressing: down,
    tipping: end_moment.abs() / 2.26 + side_moment / 5.85,
  }
}

test "each tier's racking and corner post agree with plain statics" (
  parts: StackParts,
  ship: Ship,
  point: sea.Point,
) {
  tower = fitted_stack(1, parts)
  loads = box_loads(50.0, tower, motion.in_sea(ship, point))
  found = at_one_end(tower, loads, each(door_end_stiffness, closed_end_stiffness))
  expect found.racking.size == loads.size and found.corner_post.size == loads.size
  for cut in 0..loads.size {
    expected = cut_through(tower, loads, found.lashings, cut)
    expect is_near(found.racking[cut], expected.racking)
    expect is_near(found.corner_post[cut], expected.pressing + expected.tipping)
  }
}

// Returns the hardest pull on any twistlock, at either end of any tier, or 0 if none is pulled.
fn hardest_pull(forward_m: Forward, tower: Stack, moving: Motion) -> F64 {
  loads = box_loads(forward_m, tower, moving)
  var hardest = 0.0
  for frame in [door_end_stiffness, closed_end_stiffness] {
    tensions = at_one_end(tower, loads, frame).lashings
    for cut in 0..loads.size {
      var holding = 0.0
      for at in cut..loads.size {
        at_rest = 9.81 * F64(tower.boxes[at].weight_kg) / 1000.0
        from_motion = loads[at].z - at_rest
        holding += (at_rest - from_motion) / 4.0
      }

      hardest = max(hardest, cut_through(tower, loads, tensions, cut).tipping - holding)
    }
  }

  hardest
}

// It starts from the loads, and not from the forces that the code chooses to report.
test "a stack is flagged for lift just when a twistlock is pulled past its rating on the route" (
  parts: StackParts,
  ship: Ship,
  one: sea.Point,
  other: sea.Point,
) {
  tower = fitted_stack(1, parts)
  stow = Plan { ..plan_of([tower]), ship }
  points: sea.Points = [sea.Point { ..one, waypoint: "a" }, sea.Point { ..other, waypoint: "b" }]
  pulls = points.map(point => {
    hardest_pull(stow.bays[0].forward_m, tower, motion.in_sea(ship, point))
  })

  pull = max(pulls[0], pulls[1])
  found = report.check_stow(stow, points)[0]
  rating = F64(tower.limits.lift_kn else 250)
  expect not found.passes or pull <= rating
  expect found.breaches.any(breach => breach.force == :lift) == (pull > rating)
  expect found.lift_kn is some(kn) and (F64(kn) == pull.ceil() or is_near(F64(kn), pull))
}

test "the largest stack in the worst sea still has forces that are numbers" {
  ship = Ship { length_m: 30.0, beam_m: 5.0, gm_m: each(0.05, 30.0), speed_knots: each(0.0, 50.0) }
  tower = Stack {
    ..stack(1, []),
    starboard_m: -50.0,
    base_m: 100.0,
    boxes: List.filled_by(15, at => Container { tier: at + 1, weight_kg: 100_000, height_m: 5.0 }),
    lashings: [lashing(15)],
  }

  point = samples.point(30.0, each(1.0, 2.7, 30.0), each(0.0, 90.0, 180.0))
  expect in_stack(300.0, tower, motion.in_sea(ship, point)).corner_post.kn > 3_678
}
