import ./rig { Tension }
import ./samples { Sketch, pole, round_rig, settled, square_rig, tie }

fn height_at(fabric: Fabric, x: F64, y: F64) -> F64 {
  fabric.headroom_at(Point { x, y }) else panic("there's no fabric there")
}

test "a round canopy sags as the textbook says" {
  // A round membrane's middle is sag × radius² / 4 below its rim. The tie-downs are 7 m from the
  // middle, and the hem curves in to 6.7 m.
  tension = each(Tension.all)
  dip = 300.0 - height_at(settled(Rig { ..round_rig(), tension }), 1100.0, 750.0)
  expect tension.sag * 6.7 * 6.7 / 4.0 < dip / 100.0 < tension.sag * 7.1 * 7.1 / 4.0
}

test "the fabric meets each tie-down and the top of a pole, and falls away from the pole" {
  ties = [tie(500, 200, 0), tie(1500, 200, 250), tie(1500, 1200, 100), tie(500, 1200, 400)]
  fabric = settled(Rig { ties, poles: [pole(1000, 700, 450)] })
  expect [0, 40, 80, 120].map(knot => fabric.heights[fabric.mesh.knot_node(knot)])
    == [0.0, 250.0, 100.0, 400.0]
  expect height_at(fabric, 1010.0, 710.0) == 450.0
  expect 450.0 > height_at(fabric, 1060.0, 710.0) > height_at(fabric, 1210.0, 710.0)
}

test "a pole is too short if the fabric passes over it, and outside if there's none above it" {
  poles = [pole(1000, 700, 400), pole(1100, 700, 200), pole(100, 100, 400)]
  fabric = settled(square_rig(poles))
  expect poles.map(it => fabric.contact_of(it)) == [Contact.holds_fabric, :too_short, :outside]
}

test "fabric that's staked flat lies on the grass, and not under it" {
  fabric = settled(Rig { ties: square_rig().ties.map(it => tie(it.spot.x, it.spot.y, 0)) })
  expect fabric.heights.all(height => height == 0.0)
}

test "relaxing a little at a time ends in the very same shape" {
  rig = square_rig([pole(900, 600, 380)])
  var fabric = Fabric(rig)
  expect not fabric.is_settled()
  while fabric.is_relaxing() { fabric.relax(7) }

  expect fabric.heights == settled(rig).heights
}

test "the largest and slackest canopy settles, to within 2 cm of its final shape" {
  ties = [tie(0, 0, 400), tie(2200, 0, 400), tie(2200, 1500, 400), tie(0, 1500, 400)]
  fabric = settled(Rig { ties, tension: each(Tension.tight, Tension.slack) })
  expect fabric.sweeps < most_sweeps / 4

  var later = copy fabric.heights
  for _ in 0..1500 { net.sweep(fabric.nodes, edit later) }

  for i, height in fabric.heights { expect height.is_near(later[i], 2.0) }
}

test "a pole holds up the four cells round it, and a shorter one in the same place changes nothing" {
  (tall, short) = (pole(1000, 700, 450), pole(1000, 700, 300))
  fabric = settled(square_rig(each([tall, short], [short, tall])[..]))
  cells = forces.cells_on(tall, fabric.mesh).map(node => fabric.mesh.cells[node])
  expect cells.map(cell => (cell.column, cell.row)) == [(39, 27), (40, 27), (39, 28), (40, 28)]
  expect fabric.heights == settled(square_rig([tall])).heights
  expect fabric.heights.count(height => height == 450.0) == 4
}

test "each tension gives its own sag" {
  // These are sag × 6.8² / 4, plus the few centimeters by which the hem dips.
  dips = Tension.all.map(
    tension => 300.0 - height_at(settled(Rig { ..round_rig(), tension }), 1100.0, 750.0)
  )
  expect dips[0].is_near(24.0, 1.0) and dips[1].is_near(60.0, 2.0) and dips[2].is_near(107.0, 3.0)
}

test "the hem's rope is as taut as its curve says, and carries the fabric's weight to the tie-downs" {
  // The rope's tension is its radius, 1000 / (8 × 0.06). The fabric weighs 0.0005 × 850,000, and
  // each of the eight ends of rope takes an eighth, so it leaves its tie-down at a slope of 2.55%.
  fabric = settled(square_rig())
  first_knot = fabric.heights[fabric.mesh.knot_node(each(1, 39, 41, -1))]
  expect ((200.0 - first_knot) / 25.0).is_near(0.0255, 0.001)
}

test "each cell hangs from points that balance round it, so that flat fabric has no kink at the hem" (
  sketch: Sketch,
) {
  fabric = Fabric(sketch.rig()) catch _ { return }
  for node, cell in fabric.mesh.cells {
    // A cell that's almost on the hem has a weaker spring than would balance.
    if fabric.mesh.sides_of(cell).any(side => side.gap() < 2.5) { continue }
    var balance = Point {}
    for pull in fabric.nodes[node].pulls { balance += fabric.mesh.point_of(pull.from) * pull.share }

    expect (balance - cell.center()).length() < 0.001
  }
}

test "a pole holds the fabric as soon as its cap touches any of it" {
  // Beside a tall pole the fabric is steep, so a cap there touches only its lowest cells.
  tall = pole(1000, 700, 500)
  fabric = settled(square_rig([tall]))
  lowest = height_at(fabric, 1110.0, 710.0).to_int_clamped()
  for (height, contact) in [(lowest - 1, Contact.too_short), (lowest + 1, Contact.holds_fabric)] {
    beside = pole(1100, 700, height)
    expect settled(square_rig([tall, beside])).contact_of(beside) == contact
  }
}

test "a fabric that runs out of sweeps is given up on, and doesn't pass for settled" {
  var fabric = Fabric(square_rig())
  fabric.sweeps = 4990
  fabric.relax(100)
  expect fabric.sweeps == 5000 and not fabric.is_relaxing() and not fabric.is_settled()
}
