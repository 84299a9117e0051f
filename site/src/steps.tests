// What page tests do and read again and again.
import json
import test_tabs { BoundingBox, BrowserTab, becomes_true, css, open_blank_tab, open_tab, role }
import ./rules/kit { Kit }
import ./rules/lawn { Point }
import ./rules/plan { Plan }

pub fn open_settled() -> BrowserTab {
  tab = open_tab("/")
  wait_for_verdict(tab)
  tab
}

pub fn open_with(plan: Plan) -> BrowserTab {
  tab = open_tab("/")
  tab.store(:local, "plan", json.encode(plan))
  wait_for_verdict(tab)
  tab
}

pub fn open_with_kit(plan: Plan, kit: Kit) -> BrowserTab {
  tab = open_with(plan)
  keep_kit(tab, kit)
  tab
}

pub data Screen { width: Int = 1280, height: Int = 800, is_touched: Bool = false }

pub fn open_on(screen: Screen) -> BrowserTab {
  tab = open_blank_tab()
  if screen.is_touched { tab.add_touch_screen() }
  tab.resize(screen.width, screen.height)
  tab.visit("/")
  wait_for_verdict(tab)
  tab
}

pub fn keep_kit(tab: BrowserTab, kit: Kit) { tab.store(:local, "kit", json.encode(kit)) }

pub fn wait_for_verdict(tab: BrowserTab) {
  if not becomes_true(5s, () => not tab.is_visible("No verdict yet")) { panic("it never settled") }
}

pub fn headline(tab: BrowserTab) -> Text { tab.texts(css(".banner h2")).join("") }

pub fn detail(tab: BrowserTab) -> Text { tab.texts(css(".banner p")).join("") }

pub fn is_green(tab: BrowserTab) -> Bool { tab.count(css(".banner.good")) == 1 }

// The target for a piece on the plan.
pub fn handle(name: Str) -> Text { css("#pieces [aria-label='{name}']") }

pub fn select(tab: BrowserTab, name: Str) { tab.focus(handle(name)) }

// Moves a piece one square to the right.
pub fn nudge(tab: BrowserTab, name: Str) {
  select(tab, name)
  tab.press("right")
}

// Where a piece is drawn, in centimeters, as in "575 1150".
pub fn spot_of(tab: BrowserTab, name: Str) -> Text {
  transform = tab.attribute(handle(name), "transform") else panic("the piece isn't placed")
  transform.replace("translate(", "").replace(")", "")
}

// Puts the pointer over a place on the lawn, given in centimeters.
pub fn point_at_lawn(tab: BrowserTab, x: F64, y: F64) { tab.point_at(css("#pieces"), x, y) }

// The box round each shape that's drawn, in centimeters on the lawn.
pub fn boxes_of(tab: BrowserTab, selector: Str) -> List<BoundingBox> {
  board = tab.bounding_box(css("#pieces"))
  scale = 2200.0 / board.width
  tab.bounding_boxes(css(selector)).map(box => BoundingBox {
    x: (box.x - board.x) * scale,
    y: (box.y - board.y) * scale,
    width: box.width * scale,
    height: box.height * scale,
  })
}

pub fn distance(box: BoundingBox, x: F64, y: F64) -> F64 {
  Point { x: box.x + box.width / 2.0 - x, y: box.y + box.height / 2.0 - y }.length()
}

// The cells of one column of a list, counting from 1.
pub fn column_of(tab: BrowserTab, list: Str, column: Int) -> List<Text> {
  tab.texts(css(".list-of-{list} tbody tr > :nth-child({column})"))
}

// The name, the verdict and the reasons in each row of the list of tables.
pub fn table_rows(tab: BrowserTab) -> List<Text> {
  (names, verdicts, notes) =
    (column_of(tab, "tables", 1), column_of(tab, "tables", 2), column_of(tab, "tables", 3))
  List.filled_by(names.size, i => "{names[i]}: {verdicts[i]}: {notes[i]}")
}

// The supports that the list gives "No pole". The plan has to mark just the same ones.
pub fn without_poles(tab: BrowserTab) -> List<Text> {
  names = tab.texts(css(".list-of-supports tbody tr:has(.badge) > :first-child"))
  expect tab.texts(css("#pieces .no-pole")) == List.filled(names.size, Text("No pole"))
  expect names.all(name => tab.has_text(handle(name), "No pole"))
  names
}

// Ticks or unticks the wall on the edge from one tie-down to the next.
pub fn switch_wall(tab: BrowserTab, from: Str, to: Str) {
  select(tab, "Tie-down {from}")
  tab.click("Wall to {to}")
}

pub fn listed_walls(tab: BrowserTab) -> Text { tab.texts(css(".lists .walls")).join("") }

pub fn height_slider() -> Text { css(".inspector input[type=range]") }

pub fn choose_file(tab: BrowserTab, text: Str) {
  tab.add_file("lawn.json", "application/json", text.bytes)
  tab.type(css("input[type=file]"), "lawn.json")
}

pub fn start_from(tab: BrowserTab, layout: Str) {
  tab.click("Start from a layout")
  tab.click(role(:menuitem, layout))
}

// The title of the question that comes before a plan is replaced, if it's being asked.
pub fn question(tab: BrowserTab) -> Text { tab.texts(css("dialog h2")).join("") }

// These two need "My kit" to be open.
pub fn enter_sheet(tab: BrowserTab, one_side: Str, other_side: Str) {
  tab.type("One side (m)", one_side)
  tab.type("Other side (m)", other_side)
  tab.press("enter")
}

pub fn enter_row(tab: BrowserTab, count: Str, shortest: Str, longest: Str) {
  tab.type("Shortest (m)", shortest)
  tab.type("Longest (m)", longest)
  tab.type("Count", count)
  tab.press("enter")
}
