// A stow's plan: the ship, and every bay's stacks with their boxes and lashings. The ranges are
// well beyond any real ship's, and are there to catch a number that's given in the wrong unit.
import json { Json }
import ./names { Label }

pub data Plan { ship: Ship, bays: Bays, passage: Passage? = none }
pub Plan is Json { is_saved = true }

// ## The ship

pub type Length = F64 where 30.0 <= it <= 600.0
pub type Beam = F64 where 5.0 <= it <= 100.0
pub type MetacentricHeight = F64 where 0.05 <= it <= 30.0
pub type Speed = F64 where 0.0 <= it <= 50.0

pub data Ship { length_m: Length, beam_m: Beam, gm_m: MetacentricHeight, speed_knots: Speed }

// ## Bays and stacks
// Distances are forward of midships, to starboard of the centreline, and above the waterline.

pub type BayNumber = Int where 0 <= it <= 999
pub type RowNumber = Int where 0 <= it <= 99
pub type Forward = F64 where -300.0 <= it <= 300.0
pub type Starboard = F64 where -50.0 <= it <= 50.0
pub type Elevation = F64 where 0.0 <= it <= 100.0

pub type Bays = List<Bay>
  where it.size <= 100 and Set.of(it.map(bay => bay.number)).size == it.size,
    "must have at most 100 bays, each with a different number"

pub data Bay { number: BayNumber, forward_m: Forward, stacks: Stacks }

pub type Stacks = List<Stack>
  where it.size <= 40 and Set.of(it.map(stack => stack.row)).size == it.size,
    "must have at most 40 stacks, each in a different row"

pub data Stack {
  row: RowNumber,
  starboard_m: Starboard,
  base_m: Elevation,
  limits: Limits,
  boxes: Boxes,
  lashings: Lashings,
} where lashings.all(lashing => lashing.tier <= boxes.size), "has a lashing on a tier with no box"

pub type WeightLimit = Int where 1 <= it <= 2_000_000
pub type ForceLimit = Int where 1 <= it <= 10_000

// The first three are required, since a guess that was too high would pass an unsafe stack. Lift
// has a usual limit, so `lift_kn` may be left out. It then stays out, and the stow reads back as
// sent.
pub data Limits {
  weight_kg: WeightLimit,
  racking_kn: ForceLimit,
  corner_post_kn: ForceLimit,
  lift_kn: ForceLimit? = none,
}

// The usual rating of a twistlock, for a stack that gives no `lift_kn`.
const usual_lift_kn = 250

pub fn Limits.lift_kn_or_usual(self) -> ForceLimit { @lift_kn else usual_lift_kn }

// ## Boxes and lashings

pub type Tier = Int where 1 <= it <= 15
pub type BoxWeight = Int where 100 <= it <= 100_000
pub type BoxHeight = F64 where 0.1 <= it <= 5.0

pub data Container { tier: Tier, weight_kg: BoxWeight, height_m: BoxHeight }

pub type Boxes = List<Container>
  where it.size <= 15 and every at, box in it { box.tier == at + 1 },
    "must have at most 15 boxes, listed by tier from 1 at the bottom with no gaps"

pub type RodAngle = F64 where 5.0 <= it <= 85.0
pub type RodStiffness = F64 where 0.1 <= it <= 1_000.0

// A crossed pair of rods at each end of the stack, which hold the top of the box in `tier`. The
// angle is from the deck, and the stiffness and the limit are one rod's.
pub data Lashing {
  tier: Tier,
  angle_deg: RodAngle,
  stiffness_kn_per_mm: RodStiffness,
  limit_kn: ForceLimit,
}

pub type Lashings = List<Lashing> where it.size <= 8, "must have at most 8 lashings"

// ## The passage
// How far along its route the ship is, and how it will sail the rest.

// In degrees. Headings run clockwise, so a turn to starboard is positive.
pub type Turn = Int where -45 <= it <= 45

pub data Order { waypoint: Label, speed_knots: Speed, turn_deg: Turn }

pub type Passed = List<Label> where it.size <= 200, "must have at most 200 waypoints"
pub type Orders = List<Order> where it.size <= 200, "must have at most 200 orders"

// A list that's left out stays out, so that a passage reads back as it was sent.
pub data Passage { passed: Passed? = none, orders: Orders? = none }
  where names_each_once(passed, orders), "names a waypoint twice"

pub Passage is Json

pub fn Passage.names_a_waypoint(self) -> Bool { not waypoints_in(@passed, @orders).is_empty() }

fn names_each_once(passed: Passed?, orders: Orders?) -> Bool {
  named = waypoints_in(passed, orders)
  Set.of(named).size == named.size
}

fn waypoints_in(passed: Passed?, orders: Orders?) -> List<Label> {
  var named = List<Label>()
  if passed is some(waypoints) { named.extend(waypoints) }
  if orders is some(given) { named.extend(given.map(order => order.waypoint)) }
  named
}
