// The size of a pitch as it's seen from above, and whether a sheet fits it.
import ./kit { Sheet }
import ./lawn { Point }
import ./rig { Tie }

// The narrowest strip that holds every tie-down, cut to where they reach. `along` is one centimeter
// in the direction of its length.
pub data Footprint { length: Int, width: Int, middle: Point, along: Point }

// A direction, as the step from one tie-down to another.
data Step { x: Int, y: Int }

// The least and the most of the tie-downs' distances in some direction, times that step's length.
// They're whole numbers, so that strips that tie are seen to tie exactly.
data Reach { least: Int, most: Int }

data Strip { step: Step, along: Reach, across: Reach }

// The narrowest strip always has two tie-downs on one of its sides, so it tries every pair.
pub fn measure(ties: [Tie]) -> Footprint {
  var best = strip_along(Step { x: 1, y: 0 }, ties)
  for i, from in ties {
    for to in ties[..i] {
      if to.spot == from.spot { continue }
      strip = strip_along(Step { x: to.spot.x - from.spot.x, y: to.spot.y - from.spot.y }, ties)
      if strip.sizes_beside(best) < best.sizes_beside(strip) { best = strip }
    }
  }

  scale = F64(best.step.squared_length()).sqrt()
  along = Point { x: F64(best.step.x), y: F64(best.step.y) } / scale
  Footprint {
    length: (F64(best.along.size()) / scale).round().to_int_clamped(),
    width: (F64(best.across.size()) / scale).round().to_int_clamped(),
    middle: (along * best.along.middle() + square_to(along) * best.across.middle()) / scale,
    along,
  }
}

fn strip_along(step: Step, ties: [Tie]) -> Strip {
  Strip {
    step,
    along: reach_of(ties, step),
    across: reach_of(ties, Step { x: -step.y, y: step.x }),
  }
}

fn reach_of(ties: [Tie], step: Step) -> Reach {
  distances = ties.map(tie => tie.spot.x * step.x + tie.spot.y * step.y)
  Reach {
    least: distances.min() else panic("a rig has tie-downs"),
    most: distances.max() else panic("a rig has tie-downs"),
  }
}

// Its width and its length, squared, and brought to a scale that it shares with the other strip.
fn Strip.sizes_beside(self, other: Strip) -> (i128, i128) {
  (width, length) = (i128(@across.size()), i128(@along.size()))
  scale = i128(other.step.squared_length())
  (width * width * scale, length * length * scale)
}

fn Step.squared_length(self) -> Int { @x * @x + @y * @y }

fn Reach.size(self) -> Int { @most - @least }

fn Reach.middle(self) -> F64 { F64(@least + @most) / 2.0 }

fn square_to(direction: Point) -> Point { Point { x: -direction.y, y: direction.x } }

// The least and the most that a side of a sheet can make.
pub fn stretch_of(side: kit.Side) -> (Int, Int) { (side * 9 / 10, side * 11 / 10) }

pub fn Footprint.fits(self, sheet: Sheet) -> Bool {
  claim result
    == (90 * sheet.longer <= 100 * @length <= 110 * sheet.longer
      and 90 * sheet.shorter <= 100 * @width <= 110 * sheet.shorter)

  (shortest, longest) = stretch_of(sheet.longer)
  (narrowest, widest) = stretch_of(sheet.shorter)
  shortest <= @length <= longest and narrowest <= @width <= widest
}

// The sheet's corners, if it's centered on the pitch and lined up with it.
pub fn Footprint.corners_of(self, sheet: Sheet) -> List<Point> {
  to_end = @along * (F64(sheet.longer) / 2.0)
  to_side = square_to(@along) * (F64(sheet.shorter) / 2.0)
  [
    @middle - to_end - to_side, @middle + to_end - to_side,
    @middle + to_end + to_side, @middle - to_end + to_side,
  ]
}
