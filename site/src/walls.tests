// Side walls, as a person hangs them on the page.
import test_tabs { BrowserTab, css }
import ./rules/kit { Kit }
import ./rules/layouts { Layout }
import ./rules/samples { row_of }
import ./steps {
  choose_file, column_of, handle, headline, listed_walls, open_with, open_with_kit, select,
  start_from, switch_wall, wait_for_verdict,
}

with test_tabs

test "a tie-down's box is for the edge that it starts, and each tick is one step to undo" {
  tab = open_with(Layout.peaks.plan())
  expect tab.count(css(".lists .walls")) == 0
  switch_wall(tab, "B", "C")
  expect tab.is_checked("Wall to C") and listed_walls(tab) == "Walls: B–C."
  select(tab, "Tie-down C")
  expect not tab.is_checked("Wall to D")

  switch_wall(tab, "B", "C")
  expect not tab.is_checked("Wall to C") and tab.count(css(".lists .walls")) == 0
  tab.press("ctrl+z")
  expect tab.is_checked("Wall to C") and listed_walls(tab) == "Walls: B–C."
  tab.click("Undo")
  expect not tab.is_checked("Wall to C") and tab.is_disabled("Undo")
}

test "walls are listed in order, and follow the tie-downs as those come and go" {
  set_time_limit(2m)
  tab = open_with(Layout.peaks.plan())
  switch_wall(tab, "H", "A")
  switch_wall(tab, "B", "C")
  expect listed_walls(tab) == "Walls: B–C and H–A."
  tab.click("Add a tie-down")
  expect listed_walls(tab) == "Walls: B–C, C–D and I–A."
  select(tab, "Tie-down C")
  tab.click("Remove")
  expect listed_walls(tab) == "Walls: B–C and H–A."
  select(tab, "Tie-down B")
  tab.click("Remove")
  expect listed_walls(tab) == "Walls: G–A."
  tab.click("Undo")
  expect listed_walls(tab) == "Walls: B–C and H–A."
}

test "the walls print, even with no verdict" {
  var plan = Layout.sail.plan()
  plan.rig.ties.swap(0, 1)
  tab = open_with(plan)
  switch_wall(tab, "D", "A")
  expect headline(tab) == "No verdict: this can't be pitched"
  tab.set_printing(true)
  expect tab.is_visible("Walls: D–A.")
}

test "a wall is work to keep, so it outlasts a reload, is saved, and isn't replaced unasked" {
  tab = open_with(Layout.sail.plan())
  switch_wall(tab, "D", "A")
  tab.reload()
  expect listed_walls(tab) == "Walls: D–A."
  tab.click("Save as a file")
  [file] = tab.downloads() else panic("there should be one download")

  start_from(tab, "Drinks sail")
  expect tab.texts(css("dialog h2")) == ["Replace “Drinks sail”?"]
  tab.click("Replace")
  expect listed_walls(tab) == ""
  choose_file(tab, file.text())
  expect listed_walls(tab) == "Walls: D–A."
}

// "Drinks sail" with its Cake by the hem, as the page saved it before there were walls.
const older_file = """
  \{"title":"Drinks sail","rig":\{"ties":[\{"spot":\{"x":550,"y":250},"height":400},
  \{"spot":\{"x":1650,"y":300},"height":120},\{"spot":\{"x":1700,"y":1250},"height":400},
  \{"spot":\{"x":500,"y":1200},"height":120}],"poles":[],"tension":"tight"},"tables":[
  \{"name":"Bar","kind":"bar","spot":\{"x":1000,"y":625},"is_turned":false},
  \{"name":"Cake","kind":"cake","spot":\{"x":675,"y":900},"is_turned":false}],
  "slope":\{"to_right":0,"to_front":0},"rain":"steady","wind":"breezy","standing_height":200}
  """

test "an older file opens with no walls, and with the verdicts that it had" {
  tab = open_with(Layout.sail.plan())
  switch_wall(tab, "D", "A")
  choose_file(tab, older_file)
  tab.click("Replace")
  wait_for_verdict(tab)
  expect listed_walls(tab) == "" and column_of(tab, "tables", 1) == ["Cake", "Bar"]
  expect column_of(tab, "tables", 3)
    == ["Splashed from edge D–A, 4 L an hour. Only 1.9 m of headroom.", "Stays dry."]
}

test "a wall needs nothing from the kit" {
  tab = open_with_kit(Layout.sail.plan(), Kit { rows: [row_of(2, 400), row_of(2, 120)] })
  switch_wall(tab, "D", "A")
  expect tab.count(css(".banner.good")) == 1 and column_of(tab, "loading", 3) == ["2", "2"]
}

test "the box has room in the inspector, which stays the same height" {
  tab = open_with(Layout.sail.plan())
  before = tab.bounding_box(css(".inspector")).height
  select(tab, "Tie-down A")
  expect tab.bounding_box(css(".inspector")).height == before
}
