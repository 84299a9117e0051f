// Short ways to write the rigs, the plans and the ground that tests use.
import ./drainage { Place, Way }
import ./fabric { Fabric }
import ./kit { PoleRow }
import ./lawn { Point, Slope, Spot }
import ./plan { Plan }
import ./rig { Pole, PoleHeight, Rig, Tension, Tie, TieHeight }
import ./survey { Survey }

pub fn tie(x: Int, y: Int, height: Int = 200) -> Tie { Tie { spot: Spot { x, y }, height } }

pub fn pole(x: Int, y: Int, height: Int) -> Pole { Pole { spot: Spot { x, y }, height } }

pub fn with_table_at(take plan: Plan, name: Str, x: Int, y: Int) -> Plan {
  index = plan.tables.find_where(table => table.name == name) else panic("there's no such table")
  plan.tables[index].spot = Spot { x, y }
  plan
}

// `row_of(2, 100, 400)` is two that adjust from 1 to 4 m, and `row_of(2, 400)` is two fixed ones.
pub fn row_of(count: Int, shortest: Int, longest: Int? = none) -> PoleRow {
  PoleRow { shortest, longest: longest else shortest, count }
}

// "Three peaks" can't be made with these as it stands.
pub fn peaks_rows() -> List<PoleRow> {
  [
    row_of(2, 400), row_of(1, 450), row_of(1, 500), row_of(3, 200, 300), row_of(2, 150),
    row_of(1, 100),
  ]
}

type Rung = Int where 0 <= it <= 5
type Few = Int where 1 <= it <= 2

// A row for a test to draw. There are few heights and few poles, so that supports compete for them.
pub data Stock { one_end: Rung, other_end: Rung, count: Few }

pub fn Stock.row(self) -> PoleRow {
  row_of(@count, 100 + 50 * min(@one_end, @other_end), 100 + 50 * max(@one_end, @other_end))
}

// A slow model, which tries every way to give each height a pole.
pub fn can_all_have_poles(heights: [Int], rows: [PoleRow]) -> Bool {
  height = heights.first() else return true
  for i, row in rows {
    if height < row.shortest or height > row.longest { continue }
    var left: List<PoleRow> = rows
    if row.count == 1 { _ = left.remove(i) } else { left[i].count -= 1 }
    if can_all_have_poles(heights[1..], left) { return true }
  }

  false
}

pub fn served_slowly(heights: [Int], rows: [PoleRow]) -> List<Bool> {
  var served = List<Int>(), answers = List<Bool>()
  for height in heights {
    is_served = can_all_have_poles(served + [height], rows)
    if is_served { served.push(height) }
    answers.push(is_served)
  }

  answers
}

// Ten meters each way, with its middle at (1000, 700).
pub fn square_rig(poles: List<Pole> = []) -> Rig {
  Rig { ties: [tie(500, 200), tie(1500, 200), tie(1500, 1200), tie(500, 1200)], poles }
}

// Its hem crosses itself, so it can't be pitched.
pub fn crossed_rig() -> Rig {
  Rig { ties: [tie(250, 225), tie(1950, 1300), tie(1950, 225), tie(275, 1275)] }
}

// Fifteen meters by ten, with a pole in the middle and a puddle on each side of it.
pub fn two_puddle_rig() -> Rig {
  spots = [
    (350, 250), (1100, 250), (1850, 250), (1850, 750),
    (1850, 1250), (1100, 1250), (350, 1250), (350, 750),
  ]
  Rig { ties: spots[..].map(((x, y)) => tie(x, y, 220)), poles: [pole(1100, 750, 400)] }
}

// Twenty meters by ten. It holds 19 L near its low corner, and a pole there dams the way out.
pub fn oblong_rig() -> Rig {
  ties = [
    tie(100, 250, 220), tie(1100, 250, 260), tie(2100, 250, 100),
    tie(2100, 1250, 260), tie(1100, 1250, 260), tie(100, 1250, 220),
  ]
  Rig { ties, poles: [pole(2000, 450, 450)] }
}

// Sixteen tie-downs, 3 m high and 7 m from (1100, 750).
pub fn round_rig() -> Rig {
  ties = List.filled_by(16, i => {
    angle = (F64(i) * 22.5).to_radians()
    spot = Point { x: 1100.0 + 700.0 * angle.cos(), y: 750.0 + 700.0 * angle.sin() }.nearest_spot()
    Tie { spot, height: 300 }
  })

  Rig { ties }
}

// A tent round three sides of a courtyard, which is open from this far down the plan.
pub fn courtyard(back: Int = 600, left: Int = 700, right: Int = 1500) -> Plan {
  ties = [
    tie(100, 50), tie(2100, 50), tie(2100, 1400), tie(right, 1400),
    tie(right, back), tie(left, back), tie(left, 1400), tie(100, 1400),
  ]
  Plan { rig: Rig { ties, tension: :tight }, slope: Slope { to_front: 10 } }
}

pub type Nudge = Int where -4 <= it <= 4
pub data Corner { right: Nudge, down: Nudge, lift: Nudge }

// A rig for a test to draw. It's small, so that it settles quickly, and its tie-downs are nearly
// level, so that it often holds water.
pub data Sketch { corners: [Corner; 6], pole: Corner, tension: Tension, is_reversed: Bool }

pub fn Sketch.rig(self) -> Rig {
  homes = [(300, 300), (800, 300), (1300, 300), (1300, 900), (800, 900), (300, 900)]
  var ties = List.filled_by(homes.size, i => {
    corner = @corners[i]
    tie(homes[i].0 + 25 * corner.right, homes[i].1 + 25 * corner.down, 220 + 2 * corner.lift)
  })

  if @is_reversed { ties.reverse() }
  middle = pole(800 + 50 * @pole.right, 600 + 25 * @pole.down, 240 + 10 * @pole.lift)
  Rig { ties, poles: [middle], tension: @tension }
}

// Up to 2 m either way, in squares.
type Stray = Int where -8 <= it <= 8

// A wilder rig for a test to draw. Its supports stray further than a Sketch's and can be of any
// height, so it may be steep, or tangled.
pub data Scrawl { ties: [(Stray, Stray, TieHeight); 5], poles: [(Stray, Stray, PoleHeight); 2] }

pub fn Scrawl.rig(self) -> Rig {
  homes = [(400, 400), (1000, 400), (1000, 1000), (700, 800), (400, 1000)]
  ties = List.filled_by(homes.size, i => {
    (right, down, height) = @ties[i]
    tie(homes[i].0 + 25 * right, homes[i].1 + 25 * down, height)
  })

  poles = @poles.map(((right, down, height)) => pole(700 + 25 * right, 600 + 25 * down, height))
  Rig { ties, poles }
}

pub fn settled(rig: Rig) -> Fabric {
  var fabric = Fabric(rig) catch _ { panic("the rig is tangled") }
  while fabric.is_relaxing() { fabric.relax(100) }

  if not fabric.is_settled() { panic("the fabric didn't settle") }
  fabric
}

pub fn survey_of(plan: Plan) -> Survey {
  Survey.of(settled(plan.rig), plan.slope) else panic("it has settled")
}

// Places in a row, whose two ends are the rim.
pub fn gutter(heights: [Int]) -> List<Place> {
  List.filled_by(heights.size, at => {
    if at == 0 or at == heights.size - 1 { return Place { height: heights[at], ways: [] } }
    ways = [
      Way { to: at - 1, aim: -F64(heights[at - 1]) },
      Way { to: at + 1, aim: -F64(heights[at + 1]) },
    ]
    Place { height: heights[at], ways }
  })
}
