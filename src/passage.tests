import ./names { Label }
import ./plan { Passage }
import ./report
import ./samples { is_near, order, readme_plan, safe_passage, three_points }

fn breaches(passage: Passage?, points: Points = three_points()) -> List<Text> {
  report.check_stow(readme_plan(passage), points)[0].breaches
    .map(breach => "{breach.force} {breach.value} {breach.waypoint else ""}")
}

const at_kuril: List<Text> = ["racking 181 kuril", "corner_post 1117 kuril", "lift 405 kuril"]

test "a storm that's astern loses its flags" {
  expect breaches(none) == at_kuril
  expect breaches(Passage { passed: ["kuril"] })
    == ["corner_post 1018 aleutians", "lift 329 aleutians"]

  [found] = report.check_stow(
    readme_plan(Passage { passed: ["kuril", "aleutians"] }),
    three_points(),
  ) else panic("one stack has one report")
  expect found.passes and found.corner_post_kn == 419
}

test "if every point is passed, they all count" {
  expect breaches(Passage { passed: ["gulf", "kuril", "aleutians"] }) == at_kuril
  expect breaches(Passage { passed: ["gulf", "kuril", "aleutians", "bering"] }) == at_kuril
}

test "a name that the forecast lacks does nothing, until a version has it" {
  misspelled = each(
    Passage { passed: ["Kuril", "aleutians"] },
    Passage { passed: ["aleutians"], orders: [order("Kuril", 16.0, 0)] },
  )

  expect breaches(misspelled) == at_kuril
  var renamed = three_points()
  renamed[0].waypoint = "Kuril"
  expect breaches(misspelled, renamed).is_empty()
}

test "orders clear the flags, but a turn only helps against a sea from one side" {
  [found] = report.check_stow(readme_plan(safe_passage()), three_points())
    else panic("one stack has one report")
  expect found.passes and (found.racking_kn, found.corner_post_kn) == (109, 846)
  expect found.lift_kn == some(167) and found.lashings_kn == [134]

  var backed = three_points()
  backed[1].wave_heading_deg = 270.0
  expect breaches(safe_passage(), backed) == ["corner_post 945 aleutians", "lift 268 aleutians"]
}

test "a turn is subtracted from the wave's heading, through north" {
  expect turned(90.0, 30) == 60.0 and turned(90.0, -30) == 120.0
  expect turned(10.0, 45) == 325.0 and turned(350.5, -45) == 35.5
  expect turned(0.0, 0) == 0.0 and turned(360.0, 0) == 360.0
}

test "a turn gives a heading that points the same way" (heading: Heading, turn: Turn) {
  (found, expected) = (turned(heading, turn).to_radians(), (heading - F64(turn)).to_radians())
  expect is_near(found.sin(), expected.sin()) and is_near(found.cos(), expected.cos())
}

type Compass = Int where 0 <= it < 360

test "an ordered turn meets the waves as a ship does that steers that much further to starboard" (
  bearing: Compass,
  course: Compass,
  turn: Turn,
) {
  ordered = turned(samples.heading_of(bearing, course), turn).to_radians()
  steered = samples.heading_of(bearing, course + turn).to_radians()
  expect is_near(ordered.sin(), steered.sin()) and is_near(ordered.cos(), steered.cos())
}

test "a point with no order is met as if there were no passage" (ship: Ship, one: Point) {
  passage = Passage { orders: [order("elsewhere", 3.0, 45)] }
  point = Point { ..one, waypoint: "here" }
  stow = Plan { ..readme_plan(each(none, some(Passage {}), some(passage))), ship }
  expect motion_at(stow, point) == motion.in_sea(ship, point)
}

test "the points that count keep the forecast's order" {
  passed: List<Label> = ["aleutians"]
  expect counted_points(readme_plan(Passage { passed }), three_points())
      .map(point => point.waypoint)
    == ["kuril", "gulf"]
}
