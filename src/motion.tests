import ./samples { is_near, point }

const high_on_the_bow: Vec3 = Vec3 { x: 100.0, y: -20.0, z: 30.0 }

// The expected numbers were worked out separately, from the waves' length and speed.
test "a ship rolls in a beam sea, and pitches in a head sea" {
  beam = in_sea(samples.ship, point(6.0, 12.0, 90.0))
  expect is_near(beam.roll.angle, 0.041367) and is_near(beam.roll.acceleration, 0.011341)
  expect is_near(beam.pitch.angle, 0.033358) and is_near(beam.pitch.acceleration, 0.009145)
  expect is_near(beam.drift.z, 1.463100)

  head = in_sea(samples.ship, point(6.0, 12.0, 180.0))
  expect is_near(head.roll.angle, 0.009130) and is_near(head.roll.acceleration, 0.005589)
  expect is_near(head.pitch.angle, 0.045214) and is_near(head.pitch.acceleration, 0.027677)
  expect is_near(head.drift.z, 1.082825)
}

test "a quartering sea that meets the ship near its own period rolls it hard" {
  expect is_near(in_sea(samples.ship, point(8.0, 14.0, 45.0)).roll.angle, 0.197116)
}

test "each motion adds to the acceleration by its lever" {
  motion = Motion {
    roll: Swing { angle: 0.2, acceleration: 0.03 },
    pitch: Swing { angle: 0.1, acceleration: 0.02 },
    drift: Vec3 { x: 0.0, y: 0.5, z: 1.0 },
  }

  felt = motion.acceleration_at(high_on_the_bow)
  expect is_near(felt.x, 0.981 + 0.6)
  expect is_near(felt.y, 1.962 + 0.9 + 0.5)
  expect is_near(felt.z, 9.81 + 0.6 + 2.0 + 1.0)
}

test "in a flat calm there's only gravity" (ship: Ship, any_sea: sea.Point) {
  motion = in_sea(ship, sea.Point { ..any_sea, wave_height_m: 0.0 })
  expect motion.acceleration_at(high_on_the_bow) == Vec3 { x: 0.0, y: 0.0, z: gravity }
}

test "a sea from port does what one from starboard does" (ship: Ship, one: sea.Point) {
  other = sea.Point { ..copy one, wave_heading_deg: 360.0 - one.wave_heading_deg }
  a = in_sea(ship, one).acceleration_at(high_on_the_bow)
  b = in_sea(ship, other).acceleration_at(high_on_the_bow)
  expect is_near(a.x, b.x) and is_near(a.y, b.y) and is_near(a.z, b.z)
}

test "a box aft or to port feels what one forward or to starboard does" (
  ship: Ship,
  one: sea.Point,
) {
  motion = in_sea(ship, one)
  mirrored = Vec3 { x: each(100.0, -100.0), y: each(20.0, -20.0), z: 30.0 }
  expect motion.acceleration_at(mirrored) == motion.acceleration_at(high_on_the_bow)
}

test "higher waves never accelerate a box less" (
  ship: Ship,
  low: sea.Point,
  height: sea.WaveHeight,
) {
  high = sea.Point { ..copy low, wave_height_m: max(height, low.wave_height_m) }
  rise = in_sea(ship, high).acceleration_at(high_on_the_bow)
    - in_sea(ship, low).acceleration_at(high_on_the_bow)
  expect rise.x >= 0.0 and rise.y >= 0.0 and rise.z >= 0.0
}
