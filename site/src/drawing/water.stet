// The shapes of the water on a canopy, and of the places that are too low to stand.
import ../rules/fabric { Fabric }
import ../rules/lawn { Point }
import ../rules/survey { Drip, Puddle, Survey }
import ../rules/terrain
import ./contours { Field }

// The shore of a full puddle.
pub fn shore_of(puddle: Puddle, survey: Survey) -> List<List<Point>> {
  // Fabric beyond the puddle's lip may be lower than its water, but is still dry.
  var depths =
    survey.drainage.places.map(place => min(puddle.level - terrain.to_cm(place.height), -0.01))
  for node in puddle.nodes {
    depths[node] = puddle.level - terrain.to_cm(survey.drainage.places[node].height)
  }

  Field(survey.fabric.mesh, depths).loops_above(0.0)
}

pub fn low_places(fabric: Fabric, standing_height: Int) -> List<List<Point>> {
  Field(fabric.mesh, fabric.heights.map(height => -height)).loops_above(-F64(standing_height))
}

// The courses of a scattering of raindrops, about a meter apart, as far as a puddle's shore.
pub fn sample_courses(survey: Survey) -> List<List<Size>> {
  under_water = Set.of(survey.puddles.flat_map(puddle => puddle.nodes))
  var courses = List<List<Size>>()
  for node, cell in survey.fabric.mesh.cells {
    if (cell.column + 7 * cell.row * cell.row) % 19 != 0 or under_water.has(node) { continue }
    var course = survey.drainage.course_from(node)
    if course.find_where(at => under_water.has(at)) is some(shore) { course.truncate(shore + 1) }
    courses.push(course)
  }

  courses
}

// Rounds off the steps from cell to cell, and leaves the ends where they are.
pub fn smoothed(points: [Point]) -> List<Point> {
  List.filled_by(points.size, i => {
    reach = min(3, min(i, points.size - 1 - i))
    lawn.average(points[i - reach..=i + reach])
  })
}

pub fn trace_of(course: [Size], survey: Survey) -> List<Point> {
  smoothed(course.map(node => survey.fabric.mesh.point_of(node)))
}

// A drip is drawn with an area that grows with its flow.
pub fn radius_of(drip: Drip) -> F64 { (6.0 + 1.1 * F64(drip.cells).sqrt()).round() }
