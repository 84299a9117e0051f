// Looking at the tent from one side. There's no perspective, so a meter of pole is the same size
// wherever it stands.
import ../rules/lawn { Point, Slope }
import ../rules/rig { Rig }

pub const width = 1200.0
pub const height = 780.0

// Where the grass under the middle of the tent is drawn, if the lawn is level.
const origin = Point { x: 600.0, y: 500.0 }

// How far from there the rigging may be drawn, which leaves room for its markers.
const room_beside = 560.0
const room_above = 450.0
const room_below = 275.0

// A tent is drawn no larger than one of this radius.
const least_radius = 800.0

// In degrees. At a `turn` of 0 the viewer stands at the bottom of the plan, and `tilt` is how far
// down they look.
pub data Angle { turn: F64 = -14.0, tilt: F64 = 15.0 }

pub fn Angle.moved_by(self, turn: F64, tilt: F64) -> Angle {
  Angle { turn: (@turn + turn).floor_mod(360.0), tilt: (@tilt + tilt).clamp(4.0, 32.0) }
}

// `right` and `near` are directions on the lawn. `rise` is how many units of the picture a
// centimeter of height takes.
pub type Camera {
  middle: Point,
  right: Point,
  near: Point,
  scale: F64,
  flattening: F64,
  pub readonly rise: F64,
}

// The picture is scaled so that every support fits from any side.
pub fn Camera.new(rig: Rig, slope: Slope, angle: Angle) -> Camera {
  middle = rig.middle()
  (turn, tilt) = (angle.turn.to_radians(), angle.tilt.to_radians())
  supports = rig.ties.map(tie => (tie.spot.point(), F64(tie.height)))
    + rig.poles.map(pole => (pole.spot.point(), F64(pole.height)))

  var cm_per_unit = least_radius / room_beside
  for (point, length) in supports {
    (radius, ground) = ((point - middle).length(), slope.ground_at(point))
    above = radius * tilt.sin() + (ground + length) * tilt.cos()
    below = radius * tilt.sin() - ground * tilt.cos()
    needed = max(radius / room_beside, max(above / room_above, below / room_below))
    cm_per_unit = max(cm_per_unit, needed)
  }

  scale = 1.0 / cm_per_unit
  Camera {
    middle,
    right: Point { x: turn.cos(), y: -turn.sin() },
    near: Point { x: turn.sin(), y: turn.cos() },
    scale,
    flattening: tilt.sin(),
    rise: scale * tilt.cos(),
  }
}

pub fn Camera.nearness(self, point: Point) -> F64 { (point - @middle).dot(@near) }

// Where a point is drawn if it's at this level.
pub fn Camera.see(self, point: Point, level: F64) -> Point {
  origin + Point {
    x: (point - @middle).dot(@right) * @scale,
    y: @nearness(point) * @scale * @flattening - level * @rise,
  }
}
