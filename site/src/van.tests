import test_tabs { css }
import ./rules/layouts { Layout }
import ./rules/plan { Plan }
import ./rules/rig { Rig }
import ./rules/samples { peaks_rows, row_of, tie }
import ./steps {
  column_of, enter_row, headline, height_slider, open_with, open_with_kit, select, without_poles,
}

with test_tabs

test "with no rows, no support lacks a pole, and there's no loading list" {
  tab = open_with(Layout.peaks.plan())
  expect without_poles(tab) == [] and column_of(tab, "supports", 6) == []
  expect not tab.is_visible("Loading list")
}

test "the sail's tall corners get the fixed poles, and with one fewer only its last corner has none" {
  tab = open_with_kit(Layout.sail.plan(), Kit { rows: [row_of(2, 100, 400), row_of(2, 400)] })
  (adjustable, fixed) = ("Row 1, 1.00–4.00 m", "Row 2, 4.00 m")
  expect column_of(tab, "supports", 6) == [fixed, adjustable, fixed, adjustable]
  expect without_poles(tab) == [] and tab.is_visible("Loading list")

  tab.click("My kit")
  tab.click("Change row 2")
  enter_row(tab, "1", "4", "4")
  tab.click("Close")
  expect without_poles(tab) == ["Tie-down D"] and column_of(tab, "supports", 6)[3] == "No pole"

  select(tab, "Tie-down D")
  tab.type(height_slider(), "0")
  expect without_poles(tab) == [] and column_of(tab, "supports", 6)[3] == "None needed"
}

test "poles are served before tie-downs, and the loading list has every row" {
  tab = open_with_kit(Layout.peaks.plan(), Kit { rows: peaks_rows() })
  expect without_poles(tab) == ["Pole 2", "Tie-down A", "Tie-down E", "Tie-down H"]
  expect column_of(tab, "loading", 2)[2..5] == ["5.00 m", "2.00–3.00 m", "1.50 m"]
  expect column_of(tab, "loading", 3) == ["2", "0", "0", "3", "2", "0"]
  expect column_of(tab, "loading", 4) == ["2", "1", "1", "3", "2", "1"]
}

test "with no verdict the lists still check the poles, on the screen and on paper" {
  ties = [tie(250, 225), tie(1950, 1300), tie(1950, 225), tie(275, 1275)]
  tab = open_with_kit(Plan { rig: Rig { ties } }, Kit { rows: [row_of(3, 200)] })
  for is_printing in [false, true] {
    tab.resize(if is_printing { 700 } else { 1280 }, 1000)
    tab.set_printing(is_printing)
    expect headline(tab) == "No verdict: this can't be pitched"
    expect without_poles(tab) == ["Tie-down D"] and column_of(tab, "loading", 3) == ["3"]
    expect tab.is_visible(css(".list-of-supports .badge")) and tab.is_visible(css(".no-pole"))
    expect tab.is_visible(css(".list-of-loading tbody b"))
  }
}
