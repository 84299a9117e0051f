import ./furniture { Kind }
import ./lawn { Spot }
import ./layouts { Layout }
import ./rig { Rig }
import ./samples { pole, settled, square_rig, two_puddle_rig }

fn threats_under(rig: Rig, kind: Kind, x: Int, y: Int, is_turned: Bool = false) -> Threats {
  survey = Survey.of(settled(rig), lawn.Slope {}) else panic("it has settled")
  threats_to(Table { name: "Test", kind, spot: Spot { x, y }, is_turned }, survey, Plan { rig })
}

test "a table is flagged under either of two puddles, and not between them" {
  found = [650, 1100, 1550].map(x => threats_under(two_puddle_rig(), :cake, x, 750))
  expect found.map(it => it.is_flagged()) == [true, false, true]
  expect found[0].puddles == [0] and found[2].puddles == [1]
}

test "a puddle and low fabric are found over the very end of a long table" {
  rig = Layout.garden.plan().rig
  lengthwise = threats_under(rig, :buffet, 1200, 850)
  expect lengthwise.puddles == [0] and 200.0 <= (lengthwise.headroom else 0.0) < 210.0
  turned = threats_under(rig, :buffet, 1200, 850, is_turned: true)
  expect not turned.is_flagged() and (turned.headroom else 0.0) >= 210.0
}

test "the cells over a table are those whose centers are within half a square of it" {
  // The buffet runs from 850 to 1150 across, and from 655 to 745 down. The cells just off its left
  // end are taken to be 12 cm away and those off its right end 13, and the next rows are 17 and 18.
  mesh = Mesh(square_rig())
  buffet = Table { name: "Buffet", kind: :buffet, spot: Spot { x: 1000, y: 700 } }
  cells = cells_above(buffet, mesh).map(node => mesh.cells[node])
  expect cells.size == 14 * 4 and cells.all(it => 33 <= it.column <= 46 and 26 <= it.row <= 29)
  turned = cells_above(Table { ..buffet, is_turned: true }, mesh).map(node => mesh.cells[node])
  expect turned.size == 4 * 14 and turned.all(it => 38 <= it.column <= 41 and 21 <= it.row <= 34)
  expect cells_above(Table { ..buffet, spot: Spot { x: 999, y: 700 } }, mesh).size == 13 * 4
}

test "a pole on a table's very edge is in it, even if it's too short to hold anything up" {
  // The buffet runs from 850 to 1150 across, and from 655 to 745 down.
  poles = [pole(1150, 745, 150), pole(1151, 700, 150), pole(1000, 654, 150), pole(900, 700, 500)]
  rig = square_rig(poles[..])
  found = threats_under(rig, :buffet, 1000, 700)
  expect settled(rig).contact_of(poles[0]) == :too_short
  expect found.poles == [0, 3] and found.status() == :no_room and not found.is_low
}
