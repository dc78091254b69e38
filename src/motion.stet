// How a ship moves in a sea, and so how a box on it is accelerated.
//
// The sea is stood in for by one regular wave, as high as the highest of a thousand. The ship
// follows it as a damped oscillator in roll and in pitch, and rides it in sway and heave. All of
// the peaks are taken to come at once, so every number here is an amplitude, and none is negative.
import math { tau }
import ./plan { Ship }
import ./sea

// x is along the ship, y is across it and z is vertical.
pub data Vec3 { x: F64, y: F64, z: F64 }
pub Vec3 is vector

// In radians, and radians per second squared.
pub data Swing { angle: F64, acceleration: F64 }

// `drift` is the acceleration of the whole hull, in m/s².
pub data Motion { roll: Swing, pitch: Swing, drift: Vec3 }

pub const gravity = 9.81
const knot = 1852.0 / 3600.0

// The highest of a thousand waves is 1.86 times the significant height.
const amplitude_per_height = 0.93

// As fractions of critical damping.
const roll_damping = 0.1
const pitch_damping = 0.4

// The Intact Stability Code's rule of thumb, in seconds.
fn roll_period(ship: Ship) -> F64 { 0.8 * ship.beam_m / ship.gm_m.sqrt() }

fn pitch_period(ship: Ship) -> F64 { 0.5 * ship.length_m.sqrt() }

// `slope` is what tilts the hull, and `frequency` is how often, in radians per second.
fn swing(slope: F64, frequency: F64, natural_period: F64, damping: F64) -> Swing {
  tuning = frequency * natural_period / tau
  angle = slope / (1.0 - tuning * tuning).hypot(2.0 * damping * tuning)
  Swing { angle, acceleration: angle * frequency * frequency }
}

// The share of a wave that a hull feels. It spans the waves that are shorter than itself.
fn felt_share(span_m: F64, wavelength_m: F64) -> F64 {
  1.0 / (1.0 + (span_m / wavelength_m).powi(2))
}

pub fn in_sea(ship: Ship, point: sea.Point) -> Motion {
  frequency = tau / point.wave_period_s
  wave_number = frequency * frequency / gravity
  wavelength = tau / wave_number
  amplitude = amplitude_per_height * point.wave_height_m
  slope = wave_number * amplitude

  heading = point.wave_heading_deg.to_radians()
  encounter = (frequency - wave_number * ship.speed_knots * knot * heading.cos()).abs()

  // A real sea spreads to both sides of its heading, so even a head sea rolls the ship.
  across = (1.0 + 2.0 * heading.sin().powi(2)).sqrt() / 2.0
  along = (1.0 + 2.0 * heading.cos().powi(2)).sqrt() / 2.0

  roll_slope = slope * across * felt_share(ship.beam_m, wavelength)
  pitch_slope = slope * along * felt_share(ship.length_m, wavelength)
  span = ship.length_m * heading.cos().abs() + ship.beam_m * heading.sin().abs()
  heave = amplitude * encounter * encounter * felt_share(span, wavelength)
  Motion {
    roll: swing(roll_slope, encounter, roll_period(ship), roll_damping),
    pitch: swing(pitch_slope, encounter, pitch_period(ship), pitch_damping),
    drift: Vec3 { x: 0.0, y: heave * across, z: heave },
  }
}

// What a mass feels, gravity included, in m/s². `place` is in metres from midships at the
// waterline. A tilt counts by its angle and not its sine, which errs high and keeps growing with
// the sea.
pub fn Motion.acceleration_at(self, place: Vec3) -> Vec3 {
  from_roll = Vec3 { x: 0.0, y: place.z, z: place.y.abs() } * @roll.acceleration
  from_pitch = Vec3 { x: place.z, y: 0.0, z: place.x.abs() } * @pitch.acceleration
  from_gravity = Vec3 { x: @pitch.angle, y: @roll.angle, z: 1.0 } * gravity
  from_gravity + from_roll + from_pitch + @drift
}
