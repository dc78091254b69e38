// The sea along a route, as the shore feed forecasts it.
import json { Json }
import ./names { Label }

pub type WaveHeight = F64 where 0.0 <= it <= 30.0
pub type WavePeriod = F64 where 1.0 <= it <= 30.0
pub type Heading = F64 where 0.0 <= it <= 360.0

// The height is the significant one. The heading is the waves' direction of travel, measured from
// the ship's course, clockwise. So 0 is a sea from astern, 90 from port, 180 from ahead and 270
// from starboard.
pub data Point {
  waypoint: Label,
  wave_height_m: WaveHeight,
  wave_period_s: WavePeriod,
  wave_heading_deg: Heading,
}

pub Point is Json { is_saved = true }

// A flag says where on the route a force peaks, so each point has a name of its own.
pub type Points = List<Point>
  where 1 <= it.size <= 200 and Set.of(it.map(point => point.waypoint)).size == it.size,
    "must have 1 to 200 points, each at a different waypoint"
