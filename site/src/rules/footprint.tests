import ./lawn { Spot }
import ./layouts { Layout }
import ./samples { tie }

fn ties_at(spots: [(Int, Int)]) -> List<Tie> { spots.map(((x, y)) => tie(x, y)) }

fn size_of(ties: [Tie]) -> (Int, Int) { (measure(ties).length, measure(ties).width) }

fn slanted() -> List<Tie> { ties_at([(700, 200), (1500, 800), (1200, 1200), (400, 600)]) }

test "a pitch is measured along its narrowest strip, at whatever angle" {
  expect size_of(Layout.peaks.plan().rig.ties) == (1950, 1100)
  expect size_of(Layout.garden.plan().rig.ties) == (1793, 1193)
  expect size_of(slanted()) == (1000, 500)
}

test "the strip's side can join tie-downs that aren't neighbors" {
  expect size_of(ties_at([(100, 100), (300, 600), (1300, 1000), (100, 850)])) == (1500, 600)
}

test "of two strips that tie, the shorter counts, whichever tie-down is first" {
  // Their other strips are just as wide, and 12.40 m and 12.52 m long.
  (ties, size) = each(
    (ties_at([(0, 0), (0, 400), (800, 1000), (800, 0)]), (1000, 800)),
    (ties_at([(0, 0), (0, 600), (800, 1000), (400, 200)]), (1163, 537)),
  )
  for first in 0..4 {
    turned = ties[first..] + ties[..first]
    expect size_of(turned) == size and size_of(turned.reversed()) == size
  }
}

test "tie-downs in a line or on one spot have a size too, and so does the whole lawn" {
  expect size_of(ties_at([(0, 0), (300, 400), (600, 800)])) == (1000, 0)
  expect size_of(ties_at([(50, 50), (50, 50), (50, 50)])) == (0, 0)
  expect size_of(ties_at([(0, 0), (2200, 1500), (2200, 0), (0, 1500)])) == (2200, 1500)
}

// How far the spots reach in a direction.
fn spread(spots: [Spot], direction: Point) -> F64 {
  var least = 1e9, most = -1e9
  for spot in spots {
    distance = spot.point().dot(direction)
    (least, most) = (min(least, distance), max(most, distance))
  }

  most - least
}

test "the footprint just holds every tie-down, and no strip at any angle is narrower" (
  three: [Spot; 3],
  more: List<Spot>,
) {
  spots = three[..] + more[..min(more.size, 13)]
  found = measure(spots.map(spot => tie(spot.x, spot.y)))
  across = Point { x: found.along.y, y: -found.along.x }
  expect found.along.length().is_near(1.0, 1e-9)
  expect spread(spots, found.along).is_near(F64(found.length), 0.5001)
  expect spread(spots, across).is_near(F64(found.width), 0.5001)
  for spot in spots {
    offset = spot.point() - found.middle
    expect 2.0 * offset.dot(found.along).abs() <= spread(spots, found.along) + 1e-6
    expect 2.0 * offset.dot(across).abs() <= spread(spots, across) + 1e-6
  }

  for step in 0..720 {
    angle = (F64(step) / 4.0).to_radians()
    expect spread(spots, Point { x: angle.cos(), y: angle.sin() }) >= spread(spots, across) - 1e-6
  }
}

test "a sheet fits from 90% to 110% each way, ends included" {
  (length, width) = (each(1799, 1800, 2200, 2201), each(899, 900, 1100, 1101))
  pitch = Footprint { length, width, middle: Point {}, along: Point { x: 1.0 } }
  expect pitch.fits(Sheet { longer: 2000, shorter: 1000 })
    == (length is 1800 | 2200 and width is 900 | 1100)
}

test "a sheet of the pitch's own size has a corner on each tie-down" {
  corners = measure(slanted()).corners_of(Sheet { longer: 1000, shorter: 500 })
  expect slanted().all(it => corners.any(corner => corner.nearest_spot() == it.spot))
}
