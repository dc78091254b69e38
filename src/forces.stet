// The forces in one stack as the ship moves.
//
// Each end of the stack is a column of frames that shear like springs, and each lashing is a spring
// from the top of its box to the deck. They share the load by their stiffness. A box's mass is at
// its centre, so each of its corners carries an eighth.
//
// A stack that tips presses on one corner post, and lifts the opposite one off its twistlock.
import ./motion { Motion, Vec3, gravity }
import ./plan { Forward, Lashing, Stack }

// The largest force of one kind, and the tier that it's in, which is 0 if the stack is empty.
pub data Largest { kn: Int, tier: Int }

// Each is rounded up to a whole kN. `lashings_kn` is in the order of the stack's lashings.
pub data Forces { racking: Largest, corner_post: Largest, lift: Largest, lashings_kn: List<Int> }

// A force is never placed in a tier that the stack doesn't have.
pub spec fn Forces.fits(self, stack: Stack) -> Bool {
  (@racking.kn == 0 or 1 <= @racking.tier <= stack.boxes.size)
    and (@corner_post.kn == 0 or 1 <= @corner_post.tier <= stack.boxes.size)
    and (@lift.kn == 0 or 1 <= @lift.tier <= stack.boxes.size)
}

// In kN/mm. The door end gives more, so it loads its lashings most. The closed end racks most.
const door_end_stiffness = 3.7
const closed_end_stiffness = 15.7

// Between a box's corner posts. The length is a 20-foot box's, which is the worse for tipping.
const post_width_m = 2.26
const post_length_m = 5.85

// Returns the force on each box, in kN.
fn box_loads(forward_m: Forward, stack: Stack, moving: Motion) -> List<Vec3> {
  var loads = List<Vec3>(), foot_m: F64 = stack.base_m
  for box in stack.boxes {
    centre = Vec3 { x: forward_m, y: stack.starboard_m, z: foot_m + box.height_m / 2.0 }
    loads.push(moving.acceleration_at(centre) * (F64(box.weight_kg) / 1000.0))
    foot_m += box.height_m
  }

  loads
}

// A rod's tension, in kN, for each mm that its box moves sideways.
fn tension_per_mm(lashing: Lashing) -> F64 {
  lashing.stiffness_kn_per_mm * lashing.angle_deg.to_radians().cos()
}

// Returns how far each level of one end moves sideways, in mm. Level 0 is the deck, and level n is
// the top of tier n.
fn sway(stack: Stack, loads: [Vec3], frame_stiffness: F64) -> List<F64> {
  levels = loads.size + 1
  var push = List.filled(levels, 0.0), hold = List.filled(levels, 0.0)
  for at, load in loads {
    push[at] += load.y / 4.0
    push[at + 1] += load.y / 4.0
  }

  for lashing in stack.lashings {
    hold[lashing.tier] += tension_per_mm(lashing) * lashing.angle_deg.to_radians().cos()
  }

  // From the top down, all that's above a level becomes one more push and one more spring on it.
  for level in reverse 1..levels {
    passed_down = frame_stiffness / (frame_stiffness + hold[level])
    push[level - 1] += push[level] * passed_down
    hold[level - 1] += hold[level] * passed_down
  }

  var moved = List.filled(levels, 0.0)
  for level in 1..levels {
    moved[level] =
      (push[level] + frame_stiffness * moved[level - 1]) / (frame_stiffness + hold[level])
  }

  moved
}

// In kN, for each tier and each lashing.
data EndForces { racking: List<F64>, corner_post: List<F64>, lift: List<F64>, lashings: List<F64> }

fn at_one_end(stack: Stack, loads: [Vec3], frame_stiffness: F64) -> EndForces {
  moved = sway(stack, loads, frame_stiffness)
  lashings = stack.lashings.map(lashing => tension_per_mm(lashing) * moved[lashing.tier])

  // A rod pulls down on the same post that the stack leans on.
  var pull_down = List.filled(loads.size, 0.0)
  for at, lashing in stack.lashings {
    pull_down[lashing.tier - 1] += lashings[at] * lashing.angle_deg.to_radians().sin()
  }

  var racking = List.filled(loads.size, 0.0), corner_post = List.filled(loads.size, 0.0)
  var lift = List.filled(loads.size, 0.0), lightened = 0.0
  var above = Vec3 { x: 0.0, y: 0.0, z: 0.0 }, pulled = 0.0, end_moment = 0.0, side_moment = 0.0
  for at, load in reverse loads {
    end_shear = frame_stiffness * (moved[at + 1] - moved[at])
    side_shear = above.x / 2.0 + load.x / 4.0  // No lashing helps a side wall.
    racking[at] = max(end_shear.abs(), side_shear)

    above += load
    pulled += pull_down[at]
    end_moment += end_shear * stack.boxes[at].height_m
    side_moment += side_shear * stack.boxes[at].height_m
    tipping = end_moment.abs() / post_width_m + side_moment / post_length_m
    corner_post[at] = above.z / 4.0 + pulled + tipping

    // For the post that lifts, the ship's motion takes as much off a box's weight as it added.
    weight = gravity * F64(stack.boxes[at].weight_kg) / 1000.0
    lightened += weight - (load.z - weight)
    lift[at] = max(tipping - lightened / 4.0, 0.0)
  }

  EndForces { racking, corner_post, lift, lashings }
}

// Limits are whole numbers, so rounding up never changes whether a force is over one.
fn worse_end(door_kn: F64, closed_kn: F64) -> Int {
  claim door_kn <= F64(result) and closed_kn <= F64(result)
  claim F64(result) == door_kn.ceil() or F64(result) == closed_kn.ceil()

  max(round_up(door_kn), round_up(closed_kn))
}

fn round_up(kn: F64) -> Int {
  kn.ceil().to_int() else panic("the ranges of a plan and a forecast keep each force finite")
}

// The tier that's named has just that force, and no tier has more.
spec fn is_largest(found: Largest, door: [F64], closed: [F64]) -> Bool {
  if door.is_empty() { return found.kn == 0 and found.tier == 0 }
  1 <= found.tier <= door.size
    and door.size == closed.size
    and found.kn == worse_end(door[found.tier - 1], closed[found.tier - 1])
    and every at in 0..door.size { worse_end(door[at], closed[at]) <= found.kn }
}

// Of tiers that tie, it gives the lowest.
fn largest(door: [F64], closed: [F64]) -> Largest {
  require door.size == closed.size
  claim is_largest(result, door, closed)

  var found = Largest { kn: 0, tier: 0 }
  for at, door_kn in door {
    invariant is_largest(found, door[..at], closed[..at])

    kn = worse_end(door_kn, closed[at])
    if at == 0 or kn > found.kn { found = Largest { kn, tier: at + 1 } }
  }

  found
}

pub fn in_stack(forward_m: Forward, stack: Stack, moving: Motion) -> Forces {
  spec at_door = at_one_end(stack, box_loads(forward_m, stack, moving), door_end_stiffness)
  spec at_closed = at_one_end(stack, box_loads(forward_m, stack, moving), closed_end_stiffness)
  claim result.fits(stack)
  claim at_door.racking.size == stack.boxes.size and at_door.corner_post.size == stack.boxes.size
  claim at_door.lift.size == stack.boxes.size
  claim is_largest(result.racking, at_door.racking, at_closed.racking)
  claim is_largest(result.corner_post, at_door.corner_post, at_closed.corner_post)
  claim is_largest(result.lift, at_door.lift, at_closed.lift)
  claim result.lashings_kn.size == stack.lashings.size
  claim every at, kn in result.lashings_kn {
    kn == worse_end(at_door.lashings[at], at_closed.lashings[at])
  }

  loads = box_loads(forward_m, stack, moving)
  door = at_one_end(stack, loads, door_end_stiffness)
  closed = at_one_end(stack, loads, closed_end_stiffness)
  Forces {
    racking: largest(door.racking, closed.racking),
    corner_post: largest(door.corner_post, closed.corner_post),
    lift: largest(door.lift, closed.lift),
    lashings_kn: List.filled_by(stack.lashings.size, at => {
      worse_end(door.lashings[at], closed.lashings[at])
    }),
  }
}
