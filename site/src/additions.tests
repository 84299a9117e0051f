import test_tabs { css }
import ./rules/layouts { Layout }
import ./rules/plan { Plan }
import ./rules/samples { oblong_rig }
import ./steps { handle, headline, height_slider, open_settled, open_with, select, spot_of }

with test_tabs

test "the toolbar adds a pole even where none helps" {
  tab = open_with(Plan { rig: oblong_rig() })
  tab.click("Add a pole")
  expect tab.is_focused(handle("Pole 2")) and tab.count(css(".toast")) == 0
}

test "a new tie-down follows the selected one, and the later letters move up" {
  set_time_limit(2m)
  tab = open_settled()
  select(tab, "Tie-down C")
  tab.click("Add a tie-down")
  expect spot_of(tab, "Tie-down D") == "1975 500" and spot_of(tab, "Tie-down E") == "2000 750"
  expect tab.texts(css(".inspector h2")) == ["Tie-down D"]
  tab.click("Undo")
  expect tab.is_visible("Pick something up")
}

test "with nothing selected, a new tie-down splits the longest edge" {
  set_time_limit(2m)
  tab = open_with(Layout.sail.plan())
  tab.click("Add a tie-down")
  expect tab.texts(css(".inspector h2")) == ["Tie-down D"] and tab.value(height_slider()) == "260"
  expect spot_of(tab, "Tie-down D") == "1100 1225" and spot_of(tab, "Tie-down E") == "500 1200"
  expect headline(tab) == "Every table stays dry"
}

test "a new table is selected, and the arrow keys move it" {
  tab = open_settled()
  tab.click("Add a table")
  tab.click("Bar, 2.00 m by 0.80 m")
  expect tab.value("Name") == "Bar 2"
  before = spot_of(tab, "Bar 2")
  tab.press("left")
  expect spot_of(tab, "Bar 2") != before
}

test "poles can be added up to the limit" {
  set_time_limit(2m)
  tab = open_settled()
  for _ in 0..11 { tab.click("Add a pole") }

  expect tab.count(css("#pieces .pole")) == 12 and tab.is_disabled("Add a pole")
}
