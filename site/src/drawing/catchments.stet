// The mesh's cells, grouped by where their rain goes.
import ../rules/fates { Fate }
import ../rules/lawn { Point }
import ../rules/survey { Survey }

// `path` has a square for each cell, and `label_at` is the center of one near the middle.
pub data Patch { fate: Fate, cells: Size, hue: Int, path: Text, label_at: Point }

pub fn patches_of(survey: Survey) -> List<Patch> {
  var centers = Map<Fate, List<Point>>()
  for node, fate in survey.fates {
    centers.get_or_insert(fate, []).push(survey.fabric.mesh.cells[node].center())
  }

  centers.map((fate, points) => Patch {
    fate,
    cells: points.size,
    hue: hue_of(fate),
    path: points.map(center => square_round(center)).join(""),
    label_at: most_central(points),
  })
}

// It's a little small, which leaves a line between neighbors.
fn square_round(center: Point) -> Text { "M{center.x - 11.5} {center.y - 11.5}h23v23h-23z" }

fn most_central(points: [Point]) -> Point {
  middle = lawn.average(points)
  points.min_by(point => (point - middle).length()) else middle
}

// Puddles are blue. Outlets take turns at the other hues, in order round the edge.
fn hue_of(fate: Fate) -> Int {
  hues = [35, 150, 345, 85, 285, 10, 175, 55, 315]
  match fate {
    :puddle(index) => 210 + index % 3 * 14
    :outlet(:tie(index)) => hues[2 * index % hues.size]
    :outlet(:span(index)) => hues[(2 * index + 1) % hues.size]
  }
}
