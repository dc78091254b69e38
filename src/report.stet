// Judges each stack of a stow against its limits, at every point of a forecast.
import json { Json }
import ./forces { Forces }
import ./motion
import ./plan { Bay, Plan, Stack }
import ./sea { Points }

pub type Force = weight | racking | corner_post | lashing
pub type Unit = kg | kn

// A force beside its limit, with the place in the stack and on the route where it's largest.
// `lashing` is a position in the stack's list, from 0. A weight has no place.
pub data Reading {
  force: Force,
  value: Int,
  limit: Int,
  unit: Unit,
  tier: Int? = none,
  lashing: Int? = none,
  waypoint: Text? = none,
}

// Each force is the largest on the route. `breaches` has those that are over their limits.
pub data StackReport {
  bay: Int,
  row: Int,
  passes: Bool,
  weight_kg: Int,
  racking_kn: Int,
  corner_post_kn: Int,
  lashings_kn: List<Int>,
  breaches: List<Reading>,
}

pub StackReport is Json { is_saved = true }

// Returns a report for each stack, in the plan's order.
pub fn check_stow(stow: Plan, points: Points) -> List<StackReport> {
  motions = points.map(point => motion.in_sea(stow.ship, point))
  stow.bays.flat_map(bay => bay.stacks.map(stack => {
    route = List.filled_by(points.size, at => Waypoint {
      name: points[at].waypoint,
      forces: forces.in_stack(bay.forward_m, stack, motions[at]),
    })

    judge(bay.number, stack, route)
  }))
}

// The forces in one stack at one point of the route.
data Waypoint { name: Text, forces: Forces }

fn judge(bay: Int, stack: Stack, route: [Waypoint]) -> StackReport {
  weight = weight_reading(stack)
  racking = racking_reading(stack, route)
  corner_post = corner_post_reading(stack, route)
  lashings = List.filled_by(stack.lashings.size, at => lashing_reading(stack, at, route))

  var readings: List<Reading> = [weight, racking, corner_post]
  readings.extend(lashings)
  breaches = readings.filter(reading => reading.value > reading.limit)
  StackReport {
    bay,
    row: stack.row,
    passes: breaches.is_empty(),
    weight_kg: weight.value,
    racking_kn: racking.value,
    corner_post_kn: corner_post.value,
    lashings_kn: lashings.map(reading => reading.value),
    breaches,
  }
}

fn weight_reading(stack: Stack) -> Reading {
  value = stack.boxes.sum(box => Int(box.weight_kg))
  Reading { force: :weight, value, limit: stack.limits.weight_kg, unit: :kg }
}

fn racking_reading(stack: Stack, route: [Waypoint]) -> Reading {
  worst = route.max_by(at => at.forces.racking.kn) else panic("a forecast has a point")
  Reading {
    force: :racking,
    value: worst.forces.racking.kn,
    limit: stack.limits.racking_kn,
    unit: :kn,
    tier: worst.forces.racking.tier,
    waypoint: worst.name,
  }
}

fn corner_post_reading(stack: Stack, route: [Waypoint]) -> Reading {
  worst = route.max_by(at => at.forces.corner_post.kn) else panic("a forecast has a point")
  Reading {
    force: :corner_post,
    value: worst.forces.corner_post.kn,
    limit: stack.limits.corner_post_kn,
    unit: :kn,
    tier: worst.forces.corner_post.tier,
    waypoint: worst.name,
  }
}

fn lashing_reading(stack: Stack, lashing: Int, route: [Waypoint]) -> Reading {
  worst = route.max_by(at => at.forces.lashings_kn[lashing]) else panic("a forecast has a point")
  Reading {
    force: :lashing,
    value: worst.forces.lashings_kn[lashing],
    limit: stack.lashings[lashing].limit_kn,
    unit: :kn,
    tier: stack.lashings[lashing].tier,
    lashing,
    waypoint: worst.name,
  }
}
