// Judges each stack of a stow against its limits, at every point of a forecast that counts.
import json { Json }
import ./forces { Forces, Largest }
import ./passage
import ./plan { Bay, Plan, Stack }
import ./sea { Points }

pub type Force = weight | racking | corner_post | lift | lashing
pub type Unit = kg | kn

// A force beside its limit, with the place in the stack and on the route where it's largest.
// `lashing` is a position in the stack's list, from 0. A weight has no place.
pub data Reading {
  force: Force,
  value: Int,
  limit: Int,
  unit: Unit,
  tier: Int? = none,
  lashing: Int? = none,
  waypoint: Text? = none,
}

// Each force is the largest on the route. `breaches` has those that are over their limits. Only a
// report that was saved before lift was checked has no `lift_kn`.
pub data StackReport {
  bay: Int,
  row: Int,
  passes: Bool,
  weight_kg: Int,
  racking_kn: Int,
  corner_post_kn: Int,
  lift_kn: Int?,
  lashings_kn: List<Int>,
  breaches: List<Reading>,
}

pub StackReport is Json { is_saved = true }

// ## What makes a report true of a stack

spec fn total_weight(stack: Stack) -> Int { stack.boxes.sum(box => box.weight_kg) }

spec fn lift_limit(stack: Stack) -> Int { stack.limits.lift_kn else 250 }

spec fn lift_is_within_limit(report: StackReport, stack: Stack) -> Bool {
  report.lift_kn is some(kn) and kn <= lift_limit(stack)
}

spec fn is_within_limits(report: StackReport, stack: Stack) -> Bool {
  total_weight(stack) <= stack.limits.weight_kg
    and report.racking_kn <= stack.limits.racking_kn
    and report.corner_post_kn <= stack.limits.corner_post_kn
    and lift_is_within_limit(report, stack)
    and report.lashings_kn.size == stack.lashings.size
    and every at, lashing in stack.lashings { report.lashings_kn[at] <= lashing.limit_kn }
}

// The breach gives one of the stack's forces and that force's own limit, which it's over.
spec fn is_real(breach: Reading, report: StackReport, stack: Stack) -> Bool {
  breach.value > breach.limit and match breach.force {
    :weight => breach.value == total_weight(stack) and breach.limit == stack.limits.weight_kg
    :racking => breach.value == report.racking_kn and breach.limit == stack.limits.racking_kn
    :corner_post =>
      breach.value == report.corner_post_kn and breach.limit == stack.limits.corner_post_kn
    :lift => some(breach.value) == report.lift_kn and breach.limit == lift_limit(stack)
    :lashing => breach.lashing is some(at)
      and 0 <= at < stack.lashings.size
      and report.lashings_kn.get(at) == some(breach.value)
      and breach.limit == stack.lashings[at].limit_kn
  }
}

// A weight is in kg and has no place. A force is in kN, and is at a tier that has a box.
spec fn is_well_placed(breach: Reading, stack: Stack) -> Bool {
  if breach.force == :weight {
    return breach.unit == :kg
      and breach.tier is none
      and breach.lashing is none
      and breach.waypoint is none
  }

  breach.unit == :kn
    and breach.tier is some(tier)
    and 1 <= tier <= stack.boxes.size
    and match breach.lashing {
      some(at) => breach.force == :lashing
        and 0 <= at < stack.lashings.size
        and tier == stack.lashings[at].tier
      none => breach.force != :lashing
    }
}

spec fn names(report: StackReport, force: Force, lashing: Int?) -> Bool {
  any breach in report.breaches { breach.force == force and breach.lashing == lashing }
}

spec fn names_each_broken_limit(report: StackReport, stack: Stack) -> Bool {
  (total_weight(stack) <= stack.limits.weight_kg or names(report, :weight, none))
    and (report.racking_kn <= stack.limits.racking_kn or names(report, :racking, none))
    and (report.corner_post_kn <= stack.limits.corner_post_kn or names(report, :corner_post, none))
    and (lift_is_within_limit(report, stack) or names(report, :lift, none))
    and report.lashings_kn.size == stack.lashings.size
    and every at, lashing in stack.lashings {
      report.lashings_kn[at] <= lashing.limit_kn or names(report, :lashing, at)
    }
}

spec fn names_each_limit_once(report: StackReport) -> Bool {
  every at, breach in report.breaches {
    every before in 0..at {
      report.breaches[before].force != breach.force
        or report.breaches[before].lashing != breach.lashing
    }
  }
}

spec fn is_true_of(report: StackReport, bay: Int, stack: Stack) -> Bool {
  report.bay == bay
    and report.row == stack.row
    and report.weight_kg == total_weight(stack)
    and report.passes == is_within_limits(report, stack)
    and report.passes == report.breaches.is_empty()
    and names_each_broken_limit(report, stack)
    and every breach in report.breaches {
      is_real(breach, report, stack) and is_well_placed(breach, stack)
    }
    and names_each_limit_once(report)
}

// The report understates none of these forces.
spec fn covers(report: StackReport, found: Forces) -> Bool {
  found.racking.kn <= report.racking_kn
    and found.corner_post.kn <= report.corner_post_kn
    and report.lift_kn is some(lift_kn)
    and found.lift.kn <= lift_kn
    and found.lashings_kn.size == report.lashings_kn.size
    and every at, kn in found.lashings_kn { kn <= report.lashings_kn[at] }
}

// The breach names this waypoint, where the stack meets just that force, in just that tier.
spec fn is_met_at(breach: Reading, waypoint: Text, found: Forces) -> Bool {
  breach.waypoint == some(waypoint) and match breach.force {
    :weight => false
    :racking => breach.value == found.racking.kn and breach.tier == some(found.racking.tier)
    :corner_post =>
      breach.value == found.corner_post.kn and breach.tier == some(found.corner_post.tier)
    :lift => breach.value == found.lift.kn and breach.tier == some(found.lift.tier)
    :lashing => breach.lashing is some(at) and found.lashings_kn.get(at) == some(breach.value)
  }
}

// Neither the stack's weight nor any of these forces is over its limit.
pub spec fn withstands(stack: Stack, found: Forces) -> Bool {
  total_weight(stack) <= stack.limits.weight_kg
    and found.racking.kn <= stack.limits.racking_kn
    and found.corner_post.kn <= stack.limits.corner_post_kn
    and found.lift.kn <= lift_limit(stack)
    and found.lashings_kn.size == stack.lashings.size
    and every at, lashing in stack.lashings { found.lashings_kn[at] <= lashing.limit_kn }
}

// ## Checking

// Returns the most by which the stack is over a limit, in that limit's unit. It passes at 0 or
// less.
pub fn excess(stack: Stack, found: Forces) -> Int {
  require found.lashings_kn.size == stack.lashings.size
  claim (result <= 0) == withstands(stack, found)

  weight = weight_reading(stack)
  var most = weight.value - weight.limit
  most = max(most, found.racking.kn - stack.limits.racking_kn)
  most = max(most, found.corner_post.kn - stack.limits.corner_post_kn)
  most = max(most, found.lift.kn - stack.limits.lift_kn_or_usual())
  for at, lashing in stack.lashings { most = max(most, found.lashings_kn[at] - lashing.limit_kn) }
  most
}

// Returns a report for each stack, in the plan's order.
pub fn check_stow(stow: Plan, points: Points) -> List<StackReport> {
  claim result.size == stow.bays.sum(bay => bay.stacks.size)
  claim every bay in stow.bays {
    every stack in bay.stacks {
      any report in result { is_true_of(report, bay.number, stack) }
    }
  }

  // With `is_true_of`, this says that no stack which passes is overloaded at a point that counts.
  claim every report in result {
    any bay in stow.bays {
      any stack in bay.stacks {
        is_true_of(report, bay.number, stack) and every point in points {
          not passage.counts(stow, points, point)
            or covers(report, forces.in_stack(bay.forward_m, stack, passage.motion_at(stow, point)))
        }
      }
    }
  }

  // A flag sends a planner to the waypoint and the tier where the force is met.
  claim every report in result {
    any bay in stow.bays {
      any stack in bay.stacks {
        is_true_of(report, bay.number, stack) and every breach in report.breaches {
          breach.force == :weight or any point in points {
            passage.counts(stow, points, point)
              and is_met_at(
                breach,
                point.waypoint,
                forces.in_stack(bay.forward_m, stack, passage.motion_at(stow, point)),
              )
          }
        }
      }
    }
  }

  counted = passage.counted_points(stow, points)
  motions = counted.map(point => passage.motion_at(stow, point))
  stow.bays.flat_map(bay => bay.stacks.map(stack => {
    by_point = List.filled_by(counted.size, at => PointForces {
      waypoint: counted[at].waypoint,
      forces: forces.in_stack(bay.forward_m, stack, motions[at]),
    })

    report = judge(bay.number, stack, by_point)
    prove every breach in report.breaches {
      breach.force == :weight or any point in points {
        passage.counts(stow, points, point)
          and is_met_at(
            breach,
            point.waypoint,
            forces.in_stack(bay.forward_m, stack, passage.motion_at(stow, point)),
          )
      }
    }

    report
  }))
}

// A recheck flags nothing if each stack would pass at each point that counts, taken alone.
pub proof fn flags_need_an_overload(stow: Plan, points: Points) {
  require every bay in stow.bays {
    every stack in bay.stacks {
      every point in points {
        not passage.counts(stow, points, point)
          or withstands(
            stack,
            forces.in_stack(bay.forward_m, stack, passage.motion_at(stow, point)),
          )
      }
    }
  }

  claim every report in check_stow(stow, points) { report.passes }
}

// The forces in one stack at one point of the forecast.
data PointForces { waypoint: Text, forces: Forces }

fn judge(bay: Int, stack: Stack, by_point: [PointForces]) -> StackReport {
  require every point in by_point { point.forces.lashings_kn.size == stack.lashings.size }
  proved require every point in by_point { point.forces.fits(stack) }
  claim is_true_of(result, bay, stack)
  claim every point in by_point { covers(result, point.forces) }

  claim every breach in result.breaches {
    breach.force == :weight
      or any point in by_point { is_met_at(breach, point.waypoint, point.forces) }
  }

  // No force is reported that the stack doesn't meet somewhere on the route.
  claim any point in by_point { point.forces.racking.kn == result.racking_kn }
  claim any point in by_point { point.forces.corner_post.kn == result.corner_post_kn }
  claim any point in by_point { some(point.forces.lift.kn) == result.lift_kn }
  claim every at, kn in result.lashings_kn {
    any point in by_point { point.forces.lashings_kn.get(at) == some(kn) }
  }

  limits = stack.limits
  weight = weight_reading(stack)
  racking = worst_reading(:racking, limits.racking_kn, by_point, found => found.racking)
  corner_post =
    worst_reading(:corner_post, limits.corner_post_kn, by_point, found => found.corner_post)
  lift = worst_reading(:lift, limits.lift_kn_or_usual(), by_point, found => found.lift)
  lashings = List.filled_by(stack.lashings.size, at => lashing_reading(stack, at, by_point))

  var readings: List<Reading> = [weight, racking, corner_post, lift]
  readings.extend(lashings)
  breaches = readings.filter(reading => reading.value > reading.limit)
  StackReport {
    bay,
    row: stack.row,
    passes: breaches.is_empty(),
    weight_kg: weight.value,
    racking_kn: racking.value,
    corner_post_kn: corner_post.value,
    lift_kn: lift.value,
    lashings_kn: lashings.map(reading => reading.value),
    breaches,
  }
}

fn weight_reading(stack: Stack) -> Reading {
  value = stack.boxes.sum(box => Int(box.weight_kg))
  Reading { force: :weight, value, limit: stack.limits.weight_kg, unit: :kg }
}

// Reads one force where it's worst. Of points that tie, that's the first.
fn worst_reading(
  force: Force,
  limit: Int,
  by_point: [PointForces],
  pick: fn(Forces) -> Largest,
) -> Reading {
  worst = by_point.max_by(point => pick(point.forces).kn) else panic("a forecast has a point")
  Largest { kn, tier } = pick(worst.forces)
  Reading { force, value: kn, limit, unit: :kn, tier, waypoint: worst.waypoint }
}

fn lashing_reading(stack: Stack, at: Int, by_point: [PointForces]) -> Reading {
  lashing = stack.lashings[at]
  worst = worst_reading(:lashing, lashing.limit_kn, by_point, found => Largest {
    kn: found.lashings_kn[at],
    tier: lashing.tier,
  })

  Reading { ..worst, lashing: at }
}
