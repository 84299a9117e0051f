// SVG path data, to the nearest unit.
import ../rules/lawn { Point }

pub fn line(points: [Point]) -> Text {
  var path = ""
  for i, point in points {
    path.add(if i == 0 { "M" } else { "L" })
    path.add("{point.x.round().to_int_clamped()} {point.y.round().to_int_clamped()}")
  }

  path
}

pub fn ring(points: [Point]) -> Text {
  if points.is_empty() { "" } else { line(points) + "Z" }
}

pub fn lines(all: [List<Point>]) -> Text { all.map(points => line(points)).join("") }

pub fn rings(all: [List<Point>]) -> Text { all.map(points => ring(points)).join("") }

expect ring([Point { x: 1.4, y: -2.6 }, Point { x: 30.0, y: 4.0 }]) == "M1 -3L30 4Z"
expect ring([]) == ""
