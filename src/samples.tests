// A ship, stacks, plans and seas for the tests to start from.
import json
import ./plan {
  Bay, BoxWeight, Container, Lashing, Limits, Order, Passage, Plan, RowNumber, Ship, Speed, Stack,
  Tier, Turn,
}
import ./sea { Heading, Point, WaveHeight, WavePeriod }

pub const ship: Ship = Ship { length_m: 330.0, beam_m: 48.0, gm_m: 2.5, speed_knots: 18.0 }

pub const limits: Limits = Limits { weight_kg: 150_000, racking_kn: 150, corner_post_kn: 848 }

pub fn lashing(tier: Tier) -> Lashing {
  Lashing { tier, angle_deg: 45.0, stiffness_kn_per_mm: 14.0, limit_kn: 245 }
}

// The weights go from the bottom up.
pub fn stack(row: RowNumber, weights_kg: [BoxWeight], take lashings: List<Lashing> = []) -> Stack {
  boxes = List.filled_by(weights_kg.size, at => Container {
    tier: at + 1,
    weight_kg: weights_kg[at],
    height_m: 2.6,
  })

  Stack { row, starboard_m: 10.0, base_m: 18.0, limits, boxes, lashings }
}

// The one in README.md's example.
pub fn readme_stack() -> Stack {
  tower = stack(2, [30_000, 28_000, 26_000, 24_000, 22_000], [lashing(1)])
  boxes =
    tower.boxes.map(box => Container { ..box, height_m: if box.tier <= 3 { 2.59 } else { 2.9 } })
  Stack { ..tower, boxes }
}

// Ten boxes of 5 tonnes, which are well within the limits on weight, racking and the corner post.
pub fn light_stack(take lashings: List<Lashing> = []) -> Stack {
  boxes = List.filled_by(10, at => Container { tier: at + 1, weight_kg: 5_000, height_m: 2.59 })
  Stack { ..stack(2, []), boxes, lashings }
}

pub fn plan_of(take stacks: List<Stack>) -> Plan {
  Plan { ship, bays: [Bay { number: 14, forward_m: 100.0, stacks }] }
}

// Row 1 is light, and holds in any sea that the tests forecast. Row 2 only holds in a moderate one.
pub fn two_stacks() -> Plan {
  plan_of([
    stack(1, [8_000, 4_000]),
    stack(2, [30_000, 28_000, 26_000, 24_000, 22_000], [lashing(1)]),
  ])
}

pub fn point(height_m: WaveHeight, period_s: WavePeriod, heading_deg: Heading) -> Point {
  Point {
    waypoint: "dateline",
    wave_height_m: height_m,
    wave_period_s: period_s,
    wave_heading_deg: heading_deg,
  }
}

// A whole forecast, of a sea from port at one waypoint.
pub fn beam_sea(height_m: WaveHeight, waypoint: Str = "dateline") -> List<Point> {
  [Point { ..point(height_m, 12.0, 90.0), waypoint }]
}

// README.md's conversion, for waves that come from a compass bearing.
pub fn heading_of(bearing_deg: Int, course_deg: Int) -> Heading {
  F64((bearing_deg + 180 - course_deg).floor_mod(360))
}

// README.md's stack is flagged at the first two, unless the ship slows or turns.
pub fn three_points() -> List<Point> {
  [
    Point { ..point(6.0, 12.0, 0.0), waypoint: "kuril" },
    Point { ..point(9.0, 12.0, 90.0), waypoint: "aleutians" },
    Point { ..point(2.0, 10.0, 180.0), waypoint: "gulf" },
  ]
}

pub fn order(waypoint: Str, speed_knots: Speed, turn_deg: Turn) -> Order {
  Order { waypoint, speed_knots, turn_deg }
}

// It takes README.md's stack through `three_points`.
pub fn safe_passage() -> Passage {
  Passage { orders: [order("kuril", 16.0, 0), order("aleutians", 18.0, 30)] }
}

pub fn readme_plan(take passage: Passage? = none) -> Plan {
  Plan { ..plan_of([readme_stack()]), passage }
}

// Adds a `lift_kn` to a stow's JSON, even one that no Plan would write. None is written as null.
pub fn with_lift_limit(stow: Str, kn: Int?) -> Text {
  stow.replace(`"corner_post_kn":848`, "\"corner_post_kn\":848,\"lift_kn\":{json.encode(kn)}")
}

pub fn is_near(found: F64, expected: F64) -> Bool {
  (found - expected).abs() <= 1e-6 * (1.0 + expected.abs())
}

// Makes a valid stack from generated parts, which seldom fit together by chance.
pub fn fitted_stack(row: RowNumber, parts: StackParts) -> Stack {
  boxes = parts.boxes.first_items(15)
  Stack {
    row,
    starboard_m: parts.starboard_m,
    base_m: parts.base_m,
    limits: parts.limits,
    boxes: List.filled_by(boxes.size, at => Container { ..boxes[at], tier: at + 1 }),
    lashings: parts.lashings.first_items(if boxes.is_empty() { 0 } else { 8 })
      .map(rods => { Lashing { ..rods, tier: (rods.tier - 1) % boxes.size + 1 } }),
  }
}

pub data StackParts {
  starboard_m: plan.Starboard,
  base_m: plan.Elevation,
  limits: Limits,
  boxes: List<Container>,
  lashings: List<Lashing>,
}
