import test_tabs { BrowserTab, css }
import ../rules/layouts { Layout }
import ../rules/plan { Plan }
import ../rules/samples { pole, square_rig }
import ../steps { height_slider, handle, open_settled, open_with }

with test_tabs

fn top_of(tab: BrowserTab, name: Str) -> (F64, F64) {
  transform = tab.attribute(css("[aria-label='Top of {name}']"), "transform") else ""
  (x, y) = transform.replace("translate(", "").replace(")", "").cut(' ')
  (x.to_float() else panic("it has no x"), y?.to_float() else panic("it has no y"))
}

test "a pole's top follows the pointer up, and stops at the tallest pole" {
  tab = open_settled()
  (x, y) = top_of(tab, "Pole 1")
  tab.point_at(css("#tops"), x, y - 25.0)
  tab.pointer_down()
  tab.point_at(css("#tops"), x + 80.0, y - 65.0)
  expect top_of(tab, "Pole 1").0 == x and top_of(tab, "Pole 1").1.is_near(y - 40.0, 3.0)
  tab.point_at(css("#tops"), x, 1.0)
  tab.pointer_up()
  expect tab.has_text(handle("Pole 1"), "6.00 m")
  tab.click("Undo")
  expect tab.value(height_slider()) == "460" and tab.is_disabled("Undo")
}

test "dragging the lawn turns the view with the pointer, and changes nothing in the plan" {
  tab = open_settled()
  (near, far) = (top_of(tab, "Tie-down F").0, top_of(tab, "Tie-down B").0)
  tab.point_at(css("#tops"), 600.0, 660.0)
  tab.pointer_down()
  tab.point_at(css("#tops"), 800.0, 660.0)
  tab.pointer_up()
  expect top_of(tab, "Tie-down F").0 > near and top_of(tab, "Tie-down B").0 < far
  expect tab.is_disabled("Undo")
}

test "walking round to the left moves a near marker right, and changes nothing in the plan" {
  set_time_limit(2m)
  tab = open_settled()
  before = top_of(tab, "Tie-down F")
  tab.click("Walk round to the left")
  expect top_of(tab, "Tie-down F").0 > before.0
  tab.click("Walk round to the right")
  expect top_of(tab, "Tie-down F") == before and tab.is_disabled("Undo")
}

test "the fabric is repainted up to the top of a pole when that's raised" {
  tab = open_settled()
  (x, y) = top_of(tab, "Pole 1")
  scale = tab.bounding_box(css("#cloth")).width / 1200.0
  expect tab.color_at(css("#cloth"), x * scale, (y - 50.0) * scale).a == 0
  tab.focus(handle("Pole 1"))
  tab.type(height_slider(), "600")
  expect tab.color_at(css("#cloth"), x * scale, (y - 50.0) * scale).a > 200
}

test "a tie-down on the downhill side of a sloping lawn is drawn lower" {
  tab = open_settled()
  (left, right) = (top_of(tab, "Tie-down H").1, top_of(tab, "Tie-down D").1)
  tab.type("Lawn, across", "10")

  // Each is 9 m from the lawn's middle, so it moves 90 cm, and a centimeter is about half a unit.
  expect (left - top_of(tab, "Tie-down H").1).is_near(47.0, 4.0)
  expect (top_of(tab, "Tie-down D").1 - right).is_near(47.0, 4.0)
}

test "on a phone, a marker isn't thrown off when the panels above it change height" {
  tab = open_settled()
  tab.resize(390, 1500)
  (x, y) = top_of(tab, "Pole 1")
  before = tab.bounding_box(css("#tops"))
  tab.point_at(css("#tops"), x, y - 25.0)
  tab.pointer_down()

  // The pointer moves a little to the side, and stays as high in the window as it was.
  shift = (tab.bounding_box(css("#tops")).y - before.y) * 1200.0 / before.width
  tab.point_at(css("#tops"), x + 20.0, y - 25.0 - shift)
  expect shift != 0.0 and tab.has_text(handle("Pole 1"), "4.60 m")
}

test "the table that's drawn red is the threatened one" {
  // Of these two, the buffet is to the left and gets splashed.
  var plan = Layout.garden.plan()
  plan.tables.truncate(2)
  tab = open_with(plan)
  wet = tab.bounding_box(css(".side-view .furniture.flagged"))
  dry = tab.bounding_box(css(".side-view .furniture:not(.flagged)"))
  expect wet.x + wet.width < dry.x
}

test "a tall pole at the back of a small tent keeps its marker in the picture" {
  tab = open_with(Plan { rig: square_rig([pole(1000, 300, 600)]) })
  tab.type("Lawn, down", "10")
  marker = tab.bounding_box(css("[aria-label='Top of Pole 1'] .body"))
  expect marker.y >= tab.bounding_box(css("#tops")).y
}

test "a wall hangs between its own tie-downs, from the hem to the grass" {
  rig = square_rig([pole(1000, 700, 400)])
  tab = open_with(Plan { rig, walls: [2] })
  view = tab.bounding_box(css("#tops"))
  scale = 1200.0 / view.width
  wall = tab.bounding_box(css(".side-view .wall-cloth"))
  (c, d) = (top_of(tab, "Tie-down C"), top_of(tab, "Tie-down D"))
  expect ((wall.x - view.x) * scale).is_near(d.0, 5.0)
  expect ((wall.x + wall.width - view.x) * scale).is_near(c.0, 5.0)

  // D is the nearer, so its foot is lowest. It's 2 m high, and a centimeter is 0.676 units.
  expect ((wall.y + wall.height - view.y) * scale).is_near(d.1 + 135.0, 5.0)
  expect ((wall.y - view.y) * scale).is_near(c.1, 5.0)
}

test "a far wall is behind the tables and a near one in front, and the fabric hides no outline" {
  tab = open_with(Plan { ..Layout.sail.plan(), walls: [0, 2] })
  expect tab.count(css(".side-view .wall:has(~ .furniture)")) == 1
  expect tab.count(css(".side-view .furniture ~ .wall")) == 1
  (far, near) = (css(".side-view .wall:has(~ .furniture)"), css(".side-view .furniture ~ .wall"))
  expect tab.bounding_box(far).y < tab.bounding_box(near).y
  expect tab.count(css("#tops .wall-outline")) == 2
}

test "both drawings show a wall while the hem is tangled" {
  var plan = Plan { ..Layout.sail.plan(), walls: [0, 1] }
  plan.rig.ties[1].spot = plan.rig.ties[0].spot
  tab = open_with(plan)
  expect tab.is_visible("No verdict: this can't be pitched")
  expect tab.count(css(".side-view .wall")) == 2 and tab.count(css(".board .wall")) == 2
}
