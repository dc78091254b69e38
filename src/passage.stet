// What a stow's passage makes of a forecast: which points count, and how the ship meets each.
import ./motion { Motion }
import ./plan { Order, Plan, Ship, Speed, Turn }
import ./sea { Heading, Point, Points }

// ## Which points count

pub spec fn is_listed_as_passed(stow: Plan, point: Point) -> Bool {
  stow.passage is some(passage)
    and passage.passed is some(names)
    and any name in names { name == point.waypoint }
}

pub spec fn counts(stow: Plan, points: [Point], point: Point) -> Bool {
  not is_listed_as_passed(stow, point) or every other in points { is_listed_as_passed(stow, other) }
}

// If every point is passed they all count, so that a stow never passes for want of a sea.
pub fn counted_points(stow: Plan, points: Points) -> List<Point> {
  claim identical(result, points.filter(point => counts(stow, points, point)))
  claim not result.is_empty()

  ahead = points.filter(point => not has_passed(stow, point))
  if ahead.is_empty() { copy points } else { ahead }
}

fn has_passed(stow: Plan, point: Point) -> Bool {
  stow.passage is some(passage) and passage.passed is some(names) and names.has(point.waypoint)
}

// ## How the ship meets a point

// The speed that the ship makes, and how far it has turned off its course.
pub data Helm { speed_knots: Speed, turn_deg: Turn }

pub spec fn orders_of(stow: Plan) -> [Order] {
  if stow.passage is some(passage) and passage.orders is some(orders) { orders } else { [] }
}

pub spec fn Helm.obeys(self, order: Order) -> Bool {
  identical(@speed_knots, order.speed_knots) and @turn_deg == order.turn_deg
}

pub fn helm_at(stow: Plan, point: Point) -> Helm {
  // It's the point's order, or else the ship's own speed with no turn.
  claim if any order in orders_of(stow) { order.waypoint == point.waypoint } {
    any order in orders_of(stow) { order.waypoint == point.waypoint and result.obeys(order) }
  } else {
    identical(result.speed_knots, stow.ship.speed_knots) and result.turn_deg == 0
  }

  if stow.passage is some(passage)
      and passage.orders is some(orders)
      and orders.first_where(order => order.waypoint == point.waypoint) is some(order) {
    return Helm { speed_knots: order.speed_knots, turn_deg: order.turn_deg }
  }

  Helm { speed_knots: stow.ship.speed_knots, turn_deg: 0 }
}

fn turned(heading_deg: Heading, turn_deg: Turn) -> Heading {
  claim never panics

  degrees = heading_deg - F64(turn_deg)
  if degrees < 0.0 { degrees + 360.0 } else if degrees > 360.0 { degrees - 360.0 } else { degrees }
}

pub fn motion_under(helm: Helm, ship: Ship, point: Point) -> Motion {
  motion.in_sea(
    Ship { ..ship, speed_knots: helm.speed_knots },
    Point { ..point, wave_heading_deg: turned(point.wave_heading_deg, helm.turn_deg) },
  )
}

// How the ship moves there if it keeps to the stow's passage.
pub fn motion_at(stow: Plan, point: Point) -> Motion {
  motion_under(helm_at(stow, point), stow.ship, point)
}
