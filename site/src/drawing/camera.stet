// Looking at the tent from one side. There's no perspective, so a meter of pole is the same size
// wherever it stands.
import ../rules/lawn { Point }
import ../rules/rig { Rig }

pub const width = 1200.0
pub const height = 780.0

// Where the grass under the middle of the tent is drawn.
const origin = Point { x: 600.0, y: 500.0 }

// In degrees. At a `turn` of 0 the viewer stands at the bottom of the plan, and `tilt` is how far
// down they look.
pub data Angle { turn: F64 = -14.0, tilt: F64 = 15.0 }

pub fn Angle.moved_by(self, turn: F64, tilt: F64) -> Angle {
  Angle { turn: (@turn + turn).floor_mod(360.0), tilt: (@tilt + tilt).clamp(4.0, 32.0) }
}

// `right` and `near` are directions on the lawn. `rise` is how many units of the picture a
// centimeter of height takes.
pub type Camera {
  middle: Point,
  right: Point,
  near: Point,
  scale: F64,
  flattening: F64,
  pub readonly rise: F64,
}

// The picture is scaled so that the tent fits from any side.
pub fn Camera.new(rig: Rig, angle: Angle) -> Camera {
  middle = rig.middle()
  radius = rig.ties.map(tie => (tie.spot.point() - middle).length()).max() else 0.0
  scale = 560.0 / max(radius, 800.0)
  (turn, tilt) = (angle.turn.to_radians(), angle.tilt.to_radians())
  Camera {
    middle,
    right: Point { x: turn.cos(), y: -turn.sin() },
    near: Point { x: turn.sin(), y: turn.cos() },
    scale,
    flattening: tilt.sin(),
    rise: scale * tilt.cos(),
  }
}

pub fn Camera.nearness(self, point: Point) -> F64 { (point - @middle).dot(@near) }

// Where a point is drawn if it's at this level.
pub fn Camera.see(self, point: Point, level: F64) -> Point {
  origin + Point {
    x: (point - @middle).dot(@right) * @scale,
    y: @nearness(point) * @scale * @flattening - level * @rise,
  }
}
