// Side walls, as a person hangs them on the page.
import json
import random
import test_tabs { BoundingBox, BrowserTab, css }
import ./rules/kit { Kit }
import ./rules/layouts { Layout }
import ./rules/plan { Plan }
import ./rules/samples { row_of, square_rig, with_table_at }
import ./steps {
  boxes_of, choose_file, column_of, detail, distance, headline, is_green, listed_walls, open_with,
  open_with_kit, question, select, spot_of, start_from, switch_wall, table_rows, wait_for_verdict,
}

with test_tabs

test "a tie-down's box is for the edge that it starts, and each tick is one step to undo" {
  tab = open_with(Layout.peaks.plan())
  expect tab.count(css(".lists .walls")) == 0
  switch_wall(tab, "B", "C")
  expect tab.is_checked("Wall to C") and listed_walls(tab) == "Walls: B–C."
  select(tab, "Tie-down C")
  expect not tab.is_checked("Wall to D")

  switch_wall(tab, "B", "C")
  expect not tab.is_checked("Wall to C") and tab.count(css(".lists .walls")) == 0
  tab.press("ctrl+z")
  expect tab.is_checked("Wall to C") and listed_walls(tab) == "Walls: B–C."
  tab.click("Undo")
  expect not tab.is_checked("Wall to C") and tab.is_disabled("Undo")
}

test "walls are listed in order, and follow the tie-downs as those come and go" {
  set_time_limit(2m)
  tab = open_with(Layout.peaks.plan())
  switch_wall(tab, "H", "A")
  switch_wall(tab, "B", "C")
  expect listed_walls(tab) == "Walls: B–C and H–A."
  tab.click("Add a tie-down")
  expect listed_walls(tab) == "Walls: B–C, C–D and I–A."
  select(tab, "Tie-down C")
  tab.click("Remove")
  expect listed_walls(tab) == "Walls: B–C and H–A."
  select(tab, "Tie-down B")
  tab.click("Remove")
  expect listed_walls(tab) == "Walls: G–A."
  tab.click("Undo")
  expect listed_walls(tab) == "Walls: B–C and H–A."
}

test "the walls print, even with no verdict" {
  var plan = Layout.sail.plan()
  plan.rig.ties.swap(0, 1)
  tab = open_with(plan)
  switch_wall(tab, "D", "A")
  expect headline(tab) == "No verdict: this can't be pitched"
  tab.set_printing(true)
  expect tab.is_visible("Walls: D–A.")
}

test "a wall is work to keep, so it outlasts a reload, is saved, and isn't replaced unasked" {
  tab = open_with(Layout.sail.plan())
  switch_wall(tab, "D", "A")
  tab.reload()
  expect listed_walls(tab) == "Walls: D–A."
  tab.click("Save as a file")
  [file] = tab.downloads() else panic("there should be one download")

  start_from(tab, "Drinks sail")
  expect question(tab) == "Replace “Drinks sail”?"
  tab.click("Replace")
  expect listed_walls(tab) == ""
  choose_file(tab, file.text())
  expect listed_walls(tab) == "Walls: D–A."
}

// "Drinks sail" with its Cake by the hem, as the page saved it before there were walls.
const older_file = """
  \{"title":"Drinks sail","rig":\{"ties":[\{"spot":\{"x":550,"y":250},"height":400},
  \{"spot":\{"x":1650,"y":300},"height":120},\{"spot":\{"x":1700,"y":1250},"height":400},
  \{"spot":\{"x":500,"y":1200},"height":120}],"poles":[],"tension":"tight"},"tables":[
  \{"name":"Bar","kind":"bar","spot":\{"x":1000,"y":625},"is_turned":false},
  \{"name":"Cake","kind":"cake","spot":\{"x":675,"y":900},"is_turned":false}],
  "slope":\{"to_right":0,"to_front":0},"rain":"steady","wind":"breezy","standing_height":200}
  """

test "an older file opens with no walls, and with the verdicts that it had" {
  tab = open_with(Layout.sail.plan())
  switch_wall(tab, "D", "A")
  choose_file(tab, older_file)
  tab.click("Replace")
  wait_for_verdict(tab)
  expect listed_walls(tab) == "" and column_of(tab, "tables", 1) == ["Cake", "Bar"]
  expect column_of(tab, "tables", 3)
    == ["Splashed from edge D–A, 4 L an hour. Only 1.9 m of headroom.", "Stays dry."]
}

// A layout's text, as if its list of walls had been edited by hand.
fn edited(layout: Layout, list: Str) -> Text {
  json.encode(layout.plan()).replace(`"walls":[]`, `"walls":` + list)
}

fn drawn_walls(tab: BrowserTab) -> List<BoundingBox> {
  tab.bounding_boxes(css(":is(.board, .side-view) .wall"))
}

test "a file that repeats its walls, out of order, opens with each hung once" {
  set_time_limit(2m)
  tab = open_with(Plan { ..Layout.peaks.plan(), walls: [1, 7] })
  drawn = drawn_walls(tab)
  start_from(tab, "Drinks sail")
  tab.click("Replace")
  choose_file(tab, edited(:peaks, "[7,1,1,7]"))
  wait_for_verdict(tab)
  expect listed_walls(tab) == "Walls: B–C and H–A." and drawn_walls(tab) == drawn
  tab.click("Save as a file")
  expect tab.downloads().map(file => file.text()) == [edited(:peaks, "[1,7]")]
  switch_wall(tab, "B", "C")
  expect listed_walls(tab) == "Walls: H–A."
}

type Arrival = in_a_file | kept | from_another_tab

test "however a plan arrives and its walls are written, it's the plan with each of them hung once" {
  set_time_limit(2m)
  arrival = each(Arrival.all)
  tab = open_with(Layout.sail.plan())
  var rng = random.new(Int(arrival))
  for _ in 0..6 {
    written = List.filled_by(2 + rng.below(5), _ => rng.below(4))
    text = edited(:sail, json.encode(written))
    tab.store(:local, "plan", json.encode(Layout.sail.plan()))
    if arrival == :in_a_file {
      choose_file(tab, text)
    } else {
      tab.store(:local, "plan", text, is_heard: arrival == :from_another_tab)
      if arrival == :kept { tab.reload() }
    }

    tab.click("Save as a file")
    hung = [0, 1, 2, 3].filter(edge => written.has(edge))
    expect tab.downloads().last()?.text() == edited(:sail, json.encode(hung))
    expect tab.count(css(".board .wall")) == hung.size and tab.count(css(".toast")) == 0
  }
}

test "a wall needs nothing from the kit" {
  tab = open_with_kit(Layout.sail.plan(), Kit { rows: [row_of(2, 400), row_of(2, 120)] })
  switch_wall(tab, "D", "A")
  expect is_green(tab) and column_of(tab, "loading", 3) == ["2", "2"]
}

test "the box has room in the inspector, which stays the same height" {
  tab = open_with(Layout.sail.plan())
  before = tab.bounding_box(css(".inspector")).height
  select(tab, "Tie-down A")
  expect tab.bounding_box(css(".inspector")).height == before
}

test "a wall keeps the buffet behind it dry, and the rain goes where it went" {
  tab = open_with(with_table_at(Layout.peaks.plan(), "Buffet", 950, 350))
  expect table_rows(tab).has("Buffet: Threatened: Splashed from edge B–C, 69 L an hour.")
  rain = tab.texts(css(".list-of-rain"))

  switch_wall(tab, "B", "C")
  expect table_rows(tab).has("Buffet: Dry: Stays dry.") and is_green(tab)
  expect listed_walls(tab) == "Walls: B–C." and tab.texts(css(".list-of-rain")) == rain
  tab.click("Undo")
  expect table_rows(tab).has("Buffet: Threatened: Splashed from edge B–C, 69 L an hour.")
  expect listed_walls(tab) == "" and not is_green(tab)
}

test "a gust blows rain in round the end of a wall, until the next edge has one too" {
  tab = open_with(with_table_at(Layout.peaks.plan(), "Buffet", 950, 350))
  switch_wall(tab, "B", "C")
  tab.type("Wind", "Gusty")
  expect table_rows(tab).has("Buffet: Threatened: So near the edge that rain blows in.")
  switch_wall(tab, "A", "B")
  expect is_green(tab)
}

test "a wall makes no headroom, and a table's liters leave out just the wall's water" {
  tab = open_with(Layout.garden.plan())
  switch_wall(tab, "F", "G")
  expect table_rows(tab).has("Buffet: No room: Stays dry. Only 1.4 m of headroom.")
  expect headline(tab) == "Cake is threatened"
  tab.type("Wind", "Gusty")
  expect table_rows(tab).has(
    "Buffet: Threatened: Splashed from tie-down G and edge G–H, 77 L an hour. Only 1.4 m of headroom."
  )
}

test "a tie-down's water is kept out by the wall on the side where it leaves the hem" {
  set_time_limit(2m)
  tab = open_with(Plan { ..with_table_at(Layout.garden.plan(), "Cake", 1825, 1175), wind: :gusty })
  unsheltered = "Threatened: Splashed from tie-down E, 27 L an hour. "
    + "Splashed from tie-down E once a puddle overflows. Under puddle 1."
  expect table_rows(tab).has("Cake: {unsheltered}")

  for (from, to, expected) in [
    ("D", "E", unsheltered),
    ("E", "F", "Threatened: Under puddle 1."),
    ("D", "E", "Threatened: Splashed from tie-down E, 2 L an hour. Under puddle 1."),
  ] {
    switch_wall(tab, from, to)
    expect table_rows(tab).has("Cake: {expected}") and detail(tab).contains("holding 587 L.")
  }
}

test "finding dry spots uses the places behind a wall" {
  tab = open_with(with_table_at(Layout.peaks.plan(), "Cake", 1950, 375))
  tab.click("Find dry spots")
  expect spot_of(tab, "Cake") == "1900 400"
  tab.click("Undo")
  switch_wall(tab, "C", "D")
  expect table_rows(tab).any(row => row.starts_with("Cake: Threatened"))
  tab.click("Find dry spots")
  expect spot_of(tab, "Cake") == "1900 375" and table_rows(tab).has("Cake: Dry: Stays dry.")
}

test "the plan draws each wall along its own edge, with a key, however the fabric is colored" {
  tab = open_with(Plan { rig: square_rig() })
  expect tab.count(css(".board .wall")) == 0 and not tab.has_text(css(".legend"), "Wall")
  switch_wall(tab, "D", "A")
  switch_wall(tab, "A", "B")
  for layer in ["Catchments", "Headroom", "Rain"] {
    tab.click(css(".segmented button", text: layer))
    [top, left] = boxes_of(tab, ".board .wall") else panic("there should be two")

    // Each edge is 10 m long, and curves in by 60 cm.
    expect distance(top, 1000.0, 230.0) < 5.0 and top.width > 995.0
    expect distance(left, 530.0, 700.0) < 5.0 and left.height > 995.0
    expect tab.has_text(css(".legend"), "Wall")
  }
}
