// The fabric's shape as it's seen from above: its light and shade, and its lines of equal height.
import ../rules/fabric { Fabric }
import ../rules/lawn { Point, Slope }
import ../rules/terrain
import ./contours { Field }
import ./paths

const shade_steps = 24
const contour_step = 25.0

// How much light each cell gets from a sun at the top left, from 0 to 1. Level fabric gets a half.
// Gentle slopes are exaggerated, since they're what decides where a puddle forms.
pub fn light_on(fabric: Fabric, levels: [F64]) -> List<F64> {
  fabric.mesh.cells.map(cell => {
    downhill = terrain.downhill_at(fabric.mesh, levels, cell)
    0.5 - 0.35 * (downhill.x + downhill.y) / (0.3 + downhill.length())
  })
}

// The lightness of the cloth in that much light, as a percentage for `hsl`.
pub fn lightness(light: F64) -> F64 { (58.0 + 60.0 * light - 19.0 * light * light).round_to(1) }

// A part of the fabric that has at least this much light.
pub data Highlight { light: F64, path: Text }

// They're in order from dark to light, to be painted one over another.
pub fn highlights(fabric: Fabric, slope: Slope) -> List<Highlight> {
  field = Field(fabric.mesh, light_on(fabric, terrain.levels_of(fabric, slope)))
  List.filled_by(shade_steps, step => {
    light = F64(step) / F64(shade_steps)
    Highlight { light, path: paths.rings(field.loops_above(light)) }
  })
}

// These follow true level, and not the grass, so water crosses them squarely.
pub fn contour_lines(fabric: Fabric, slope: Slope) -> Text {
  levels = terrain.levels_of(fabric, slope)
  field = Field(fabric.mesh, levels)
  var level = ((levels.min() else 0.0) / contour_step).ceil() * contour_step
  var loops = List<List<Point>>()
  highest = levels.max() else 0.0
  while level < highest {
    loops.append(field.loops_above(level))
    level += contour_step
  }

  paths.rings(loops)
}
