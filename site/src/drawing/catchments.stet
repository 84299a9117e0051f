// The mesh's cells, grouped by where their rain goes.
import ../rules/fates { Fate }
import ../rules/lawn { Point }
import ../rules/survey { Survey }

// `path` has a square for each cell, and `label_at` is the center of one near the middle.
pub data Patch { fate: Fate, cells: Size, hue: Int, path: Text, label_at: Point }

pub fn patches_of(survey: Survey) -> List<Patch> {
  var centers = Map<Fate, List<Point>>()
  for node, fate in survey.fates {
    centers.get_or_insert(fate, []).push(survey.fabric.mesh.cells[node].center())
  }

  borders = borders_of(survey)
  var patches = List<Patch>()
  for fate, points in centers {
    taken = patches.filter_map(it => if borders.has((fate, it.fate)) { some(it.hue) } else { none })
    hue = hues_for(fate).min_by(hue => taken.count(other => other == hue))
      else panic("a fate has hues")
    path = points.map(center => square_round(center)).join("")
    patches.push(Patch { fate, cells: points.size, hue, path, label_at: most_central(points) })
  }

  patches
}

// It's a little small, which leaves a line between neighbors.
fn square_round(center: Point) -> Text { "M{center.x - 11.5} {center.y - 11.5}h23v23h-23z" }

fn most_central(points: [Point]) -> Point {
  middle = lawn.average(points)
  points.min_by(point => (point - middle).length()) else middle
}

// Each pair of fates whose cells touch, in both orders.
fn borders_of(survey: Survey) -> Set<(Fate, Fate)> {
  var borders = Set<(Fate, Fate)>()
  for cell, fate in survey.fates {
    for way in survey.drainage.places[cell].ways {
      if survey.fates.get(way.to) is some(other) and other != fate { borders.add((fate, other)) }
    }
  }

  borders
}

// A fate's hues, with its first choice first. Puddles are blue. Outlets take turns at the other
// hues, in order round the hem.
fn hues_for(fate: Fate) -> List<Int> {
  blues: List<Int> = [210, 224, 238, 196, 252]
  others: List<Int> = [35, 150, 345, 85, 285, 10, 175, 55, 315]
  (hues, first) = match fate {
    :puddle(index) => (blues, Int(index))
    :outlet(:near_tie(index)) => (others, 2 * index)
    :outlet(:mid_edge(index)) => (others, 2 * index + 1)
  }

  List.filled_by(hues.size, i => hues[(first + i) % hues.size])
}
