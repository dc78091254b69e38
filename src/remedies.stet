// At sea the boxes can't be moved. This finds the speed and the turn, at each point of a forecast,
// that make most way while every stack passes.
import json { Json }
import ./forces
import ./motion { Motion }
import ./passage { Helm }
import ./plan { Forward, Plan, Ship, Speed, Stack, Turn }
import ./report
import ./sea { Point, Points }

// `flagged_count` is for this point alone, under the present passage. `best` ignores that passage.
pub data Remedy { waypoint: Text, flagged_count: Int, best: Helm? }
pub Remedy is Json { writes_null = true }

// Returns one for each point that counts, in the forecast's order.
pub fn for_stow(stow: Plan, points: Points) -> List<Remedy> {
  stacks =
    stow.bays.flat_map(bay => bay.stacks.map(stack => Placed { forward_m: bay.forward_m, stack }))
  helms = helms_to_try(stow.ship)
  passage.counted_points(stow, points).map(point => {
    moving = passage.motion_at(stow, point)
    Remedy {
      waypoint: point.waypoint,
      flagged_count: stacks.count(placed => placed.excess(moving) > 0),
      best: first_safe(helms, stacks, stow.ship, point),
    }
  })
}

// ## What's tried

// A ship that's any slower can't steer.
const steerage_knots = 6

const turns: [Turn] = [0, 15, -15, 30, -30]

// The best comes first. That's the one that makes most way, and of equals the smaller turn, and
// then starboard.
fn helms_to_try(ship: Ship) -> List<Helm> {
  own_knots = ship.speed_knots.ceil().to_int() else panic("a speed is from 0 to 50")
  var speeds: List<Speed> = [ship.speed_knots]
  for knots in steerage_knots..own_knots { speeds.push(F64(knots)) }
  speeds
    .flat_map(speed_knots => turns.map(turn_deg => Helm { speed_knots, turn_deg }))
    .sorted_by(helm => (-way(helm), helm.turn_deg.abs(), -helm.turn_deg))
}

fn way(helm: Helm) -> F64 {
  helm.speed_knots * F64(helm.turn_deg.abs()).to_radians().cos()
}

// ## Searching

data Placed { forward_m: Forward, stack: Stack }

fn Placed.excess(self, moving: Motion) -> Int {
  report.excess(@stack, forces.in_stack(@forward_m, @stack, moving))
}

// Slower isn't always safer, so no helm can be skipped. But the stack that's furthest over a limit
// at one helm usually rules out the next ones too, and so only a few need every stack worked out.
fn first_safe(helms: [Helm], stacks: [Placed], ship: Ship, point: Point) -> Helm? {
  var suspects = List<Int>()
  for helm in helms {
    moving = passage.motion_under(helm, ship, point)
    if suspects.any(at => stacks[at].excess(moving) > 0) { continue }

    excesses = stacks.map(placed => placed.excess(moving))
    worst = excesses.find_max_by(excess => excess) else return helm
    if excesses[worst] <= 0 { return helm }
    suspects.push(worst)
  }

  none
}
