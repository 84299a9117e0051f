// These use only the keys that a person has. `tab.focus` would jump to where they may never get.
import test_tabs { BrowserTab, css, open_tab }
import ./steps { handle, open_settled, point_at_lawn }

with test_tabs

fn has_focus(tab: BrowserTab, target: Str) -> Bool {
  tab.count(target) == 1 and tab.is_focused(target)
}

// Presses Tab until the target has the focus, and returns false if it never does.
fn tab_to(tab: BrowserTab, target: Str) -> Bool {
  for _ in 0..50 {
    if has_focus(tab, target) { return true }
    tab.press("tab")
  }

  false
}

test "a table can be renamed with the keyboard alone" {
  tab = open_tab("/")
  expect tab_to(tab, handle("Cake"))
  tab.press("enter")
  expect tab_to(tab, css(".table-controls input"))
  tab.type("Name", "Cheese")
  expect tab.attribute(css("#table-5"), "aria-label") == "Cheese"
}

test "Enter leads from every piece to its own controls, and Escape leads back" {
  set_time_limit(2m)
  tab = open_settled()
  expect tab_to(tab, handle("Buffet"))
  for _ in 0..tab.count(css("#pieces .handle")) {
    name = tab.attribute(css(".handle:focus"), "aria-label") else panic("a piece has a name")
    tab.press("enter")
    expect tab.count(css(".inspector :focus")) == 1 and tab.texts(css(".inspector h2")) == [name]
    tab.press("escape")
    expect tab.is_focused(handle(name)) and tab.attribute(handle(name), "aria-pressed") == "true"
    tab.press("tab")
  }
}

test "a raindrop can be followed with the keyboard alone" {
  tab = open_settled()
  expect tab_to(tab, css(".board > svg:first-child"))
  for _ in 0..16 { tab.press("right") }

  expect tab.has_text(
    css(".readout"),
    "2.0 m of headroom. Rain that lands here runs into puddle 1.",
  )
  tab.press("tab")
  expect tab.count(css(".raindrop")) == 0
}

test "the arrow keys find out just what the pointer would, wherever they go" {
  set_time_limit(2m)
  tab = open_settled()
  expect tab_to(tab, css(".board > svg:first-child"))

  // The drop starts on the square at the lawn's middle. This walk leaves the fabric, runs into the
  // lawn's edge and comes back.
  var column = 44, row = 30
  var readings = List<(Int, Int, List<Text>, Text?)>()
  for (key, right, down, steps) in [
    ("left", -1, 0, 14), ("up", 0, -1, 33), ("down", 0, 1, 20), ("right", 1, 0, 9),
  ] {
    for _ in 0..steps { tab.press(key) }

    (column, row) = (column + right * steps, max(row + down * steps, 0))
    readings.push((column, row, tab.texts(css(".readout")), course(tab)))
  }

  for (x, y, readout, path) in readings {
    point_at_lawn(tab, F64(x) * 25.0 + 12.5, F64(y) * 25.0 + 12.5)
    expect tab.texts(css(".readout")) == readout and course(tab) == path
  }
}

fn course(tab: BrowserTab) -> Text? {
  if tab.count(css(".course")) == 0 { none } else { tab.attribute(css(".course"), "d") }
}

test "the side view can be tilted with the keyboard alone" {
  tab = open_settled()
  marker = css("[aria-label='Top of Tie-down F']")
  before = tab.attribute(marker, "transform")
  expect tab_to(tab, css("[aria-label='Look from higher up']"))
  tab.press("enter")
  expect tab.attribute(marker, "transform") != before
  tab.press("tab")
  tab.press("enter")
  expect tab.attribute(marker, "transform") == before
}
