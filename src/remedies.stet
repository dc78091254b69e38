// At sea the boxes can't be moved. This finds the speed and the turn, at each point of a forecast,
// that make most way while every stack passes.
import json { Json }
import ./forces
import ./motion { Motion }
import ./passage { Helm }
import ./plan { Bay, Plan, Ship, Speed, Stack, Turn }
import ./report
import ./sea { Point, Points }

// `flagged_count` is for this point alone, under the present passage. `best` ignores that passage.
pub data Remedy { waypoint: Text, flagged_count: Int, best: Helm? }
pub Remedy is Json { writes_null = true }

// Every stack of the stow is within its limits while the ship moves like that.
spec fn is_safe(stow: Plan, moving: Motion) -> Bool {
  every bay in stow.bays {
    every stack in bay.stacks {
      report.withstands(stack, forces.in_stack(bay.forward_m, stack, moving))
    }
  }
}

// `best` is the first of the helms that's safe at the point, or none if none is.
spec fn is_first_safe(best: Helm?, helms: [Helm], stow: Plan, point: Point) -> Bool {
  match best {
    some(found) => is_safe(stow, passage.motion_under(found, stow.ship, point))
      and any at, helm in helms {
        identical(helm, found) and every earlier in helms[..at] {
          not is_safe(stow, passage.motion_under(earlier, stow.ship, point))
        }
      }
    none => every helm in helms {
      not is_safe(stow, passage.motion_under(helm, stow.ship, point))
    }
  }
}

// Returns one for each point that counts, in the forecast's order.
pub fn for_stow(stow: Plan, points: Points) -> List<Remedy> {
  spec counted = passage.counted_points(stow, points)
  claim result.size == counted.size
  claim every at, point in counted {
    result[at].waypoint == point.waypoint
      and (result[at].flagged_count == 0) == is_safe(stow, passage.motion_at(stow, point))
      and is_first_safe(result[at].best, helms_to_try(stow.ship), stow, point)
  }

  helms = helms_to_try(stow.ship)
  passage.counted_points(stow, points).map(point => Remedy {
    waypoint: point.waypoint,
    flagged_count: flagged_count(stow, passage.motion_at(stow, point)),
    best: first_safe(helms, stow, point),
  })
}

// ## What's tried

// A ship that's any slower can't steer.
const steerage_knots = 6

const turns: [Turn] = [0, 15, -15, 30, -30]

// The best comes first. That's the one that makes most way, and of equals the smaller turn, and
// then starboard.
fn helms_to_try(ship: Ship) -> List<Helm> {
  own_knots = ship.speed_knots.ceil().to_int() else panic("a speed is from 0 to 50")
  var speeds: List<Speed> = [ship.speed_knots]
  for knots in steerage_knots..own_knots { speeds.push(F64(knots)) }
  speeds
    .flat_map(speed_knots => turns.map(turn_deg => Helm { speed_knots, turn_deg }))
    .sorted_by(helm => (-way(helm), helm.turn_deg.abs(), -helm.turn_deg))
}

fn way(helm: Helm) -> F64 {
  helm.speed_knots * F64(helm.turn_deg.abs()).to_radians().cos()
}

// ## Searching

// A stack, by its positions in a stow's lists.
data Place { bay: Int, stack: Int }

spec fn Place.is_in(self, stow: Plan) -> Bool {
  0 <= @bay < stow.bays.size and 0 <= @stack < stow.bays[@bay].stacks.size
}

fn excess(bay: Bay, stack: Stack, moving: Motion) -> Int {
  claim (result <= 0) == report.withstands(stack, forces.in_stack(bay.forward_m, stack, moving))

  report.excess(stack, forces.in_stack(bay.forward_m, stack, moving))
}

fn flagged_count(stow: Plan, moving: Motion) -> Int {
  claim (result == 0) == is_safe(stow, moving)

  stow.bays.sum(bay => bay.stacks.count(stack => excess(bay, stack, moving) > 0))
}

// Returns the stack that's furthest over a limit, or none if they all pass.
fn most_overloaded(stow: Plan, moving: Motion) -> Place? {
  claim (result is none) == is_safe(stow, moving)
  claim if result is some(place) { place.is_in(stow) }

  var worst: Place? = none, most = 0
  for bay_at, bay in stow.bays {
    invariant most >= 0 and (worst is none) == (most == 0)
    invariant if worst is some(place) {
      place.is_in(stow) and not is_safe(stow, moving)
    } else {
      every done in stow.bays[..bay_at] {
        every stack in done.stacks {
          report.withstands(stack, forces.in_stack(done.forward_m, stack, moving))
        }
      }
    }

    for at, stack in bay.stacks {
      invariant if worst is some(place) {
        place.is_in(stow) and not is_safe(stow, moving)
      } else {
        (every done in stow.bays[..bay_at] {
          every other in done.stacks {
            report.withstands(other, forces.in_stack(done.forward_m, other, moving))
          }
        })
          and every other in bay.stacks[..at] {
            report.withstands(other, forces.in_stack(bay.forward_m, other, moving))
          }
      }

      over_by = excess(bay, stack, moving)
      if over_by > most {
        (worst, most) = (some(Place { bay: bay_at, stack: at }), over_by)
      }
    }
  }

  worst
}

// Slower isn't always safer, so no helm can be skipped. But the stack that's furthest over a limit
// at one helm usually rules out the next ones too, and so only a few need every stack worked out.
fn first_safe(helms: [Helm], stow: Plan, point: Point) -> Helm? {
  claim is_first_safe(result, helms, stow, point)

  var suspects = List<Place>()
  for tried, helm in helms {
    invariant every place in suspects { place.is_in(stow) }
    invariant every earlier in helms[..tried] {
      not is_safe(stow, passage.motion_under(earlier, stow.ship, point))
    }

    moving = passage.motion_under(helm, stow.ship, point)
    is_ruled_out = suspects.any(place => {
      bay = stow.bays[place.bay]
      excess(bay, bay.stacks[place.stack], moving) > 0
    })

    if not is_ruled_out {
      suspects.push(most_overloaded(stow, moving) else return helm)
    }
  }

  none
}

// ## Following the advice

// The stow has an order for the waypoint, and it's this helm.
spec fn is_ordered(stow: Plan, waypoint: Text, helm: Helm) -> Bool {
  (any order in passage.orders_of(stow) { order.waypoint == waypoint })
    and every order in passage.orders_of(stow) { order.waypoint != waypoint or helm.obeys(order) }
}

// `followed` is the same stow with another passage, in which the same points count, and each best
// is an order. No stack of it is flagged.
pub proof fn following_flags_nothing(stow: Plan, points: Points, followed: Plan) {
  require identical(followed.ship, stow.ship) and identical(followed.bays, stow.bays)
  require every point in points {
    passage.counts(followed, points, point) == passage.counts(stow, points, point)
  }

  require every remedy in for_stow(stow, points) {
    remedy.best is some(best) and is_ordered(followed, remedy.waypoint, best)
  }

  claim every found in report.check_stow(followed, points) { found.passes }

  (advice, counted) = (for_stow(stow, points), passage.counted_points(stow, points))
  prove every at, point in counted { is_safe(followed, passage.motion_at(followed, point)) } by {
    if advice[at].best is some(best) { order_is_safe(stow, followed, point, best) }
  }

  prove every point in points {
    not passage.counts(followed, points, point)
      or is_safe(followed, passage.motion_at(followed, point))
  }

  report.flags_need_an_overload(followed, points)
}

proof fn order_is_safe(stow: Plan, followed: Plan, point: Point, helm: Helm) {
  require identical(followed.ship, stow.ship) and identical(followed.bays, stow.bays)
  require is_ordered(followed, point.waypoint, helm)
  require is_safe(stow, passage.motion_under(helm, stow.ship, point))
  claim is_safe(followed, passage.motion_at(followed, point))

  prove identical(passage.motion_at(followed, point), passage.motion_under(helm, stow.ship, point))
}
