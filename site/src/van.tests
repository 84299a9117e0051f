import test_tabs { BrowserTab, css }
import ./rules/layouts { Layout }
import ./rules/plan { Plan }
import ./rules/rig { Rig }
import ./rules/samples { crossed_rig, peaks_rows, row_of, tie }
import ./steps {
  column_of, enter_row, enter_sheet, headline, height_slider, open_with, open_with_kit,
  point_at_lawn, select, without_poles,
}
import ./rules/lawn

with test_tabs

test "with no rows, no support lacks a pole, and there's no loading list" {
  tab = open_with(Layout.peaks.plan())
  expect without_poles(tab) == [] and column_of(tab, "supports", 6) == []
  expect not tab.is_visible("Loading list")
}

test "the sail's tall corners get the fixed poles, and with one fewer only its last corner has none" {
  set_time_limit(2m)
  tab = open_with_kit(Layout.sail.plan(), Kit { rows: [row_of(2, 100, 400), row_of(2, 400)] })
  (adjustable, fixed) = ("Row 1, 1.00–4.00 m", "Row 2, 4.00 m")
  expect column_of(tab, "supports", 6) == [fixed, adjustable, fixed, adjustable]
  expect without_poles(tab) == [] and tab.is_visible("Loading list")

  tab.click("My kit")
  tab.click("Change row 2")
  enter_row(tab, "1", "4", "4")
  tab.click("Close")
  expect without_poles(tab) == ["Tie-down D"] and column_of(tab, "supports", 6)[3] == "No pole"

  select(tab, "Tie-down D")
  tab.type(height_slider(), "0")
  expect without_poles(tab) == [] and column_of(tab, "supports", 6)[3] == "None needed"
}

test "poles are served before tie-downs, and the loading list has every row" {
  tab = open_with_kit(Layout.peaks.plan(), Kit { rows: peaks_rows() })
  expect without_poles(tab) == ["Pole 2", "Tie-down A", "Tie-down E", "Tie-down H"]
  expect column_of(tab, "loading", 2)[2..5] == ["5.00 m", "2.00–3.00 m", "1.50 m"]
  expect column_of(tab, "loading", 3) == ["2", "0", "0", "3", "2", "0"]
  expect column_of(tab, "loading", 4) == ["2", "1", "1", "3", "2", "1"]
}

test "with no verdict the lists still check the poles, on the screen and on paper" {
  tab = open_with_kit(Plan { rig: crossed_rig() }, Kit { rows: [row_of(3, 200)] })
  for is_printing in [false, true] {
    tab.resize(if is_printing { 700 } else { 1280 }, 1000)
    tab.set_printing(is_printing)
    expect headline(tab) == "No verdict: this can't be pitched"
    expect without_poles(tab) == ["Tie-down D"] and column_of(tab, "loading", 3) == ["3"]
    expect tab.is_visible(css(".list-of-supports .badge")) and tab.is_visible(css(".no-pole"))
    expect tab.is_visible(css(".list-of-loading tbody b"))
  }
}

test "a table can be picked up through a sign for no pole" {
  var plan = Layout.garden.plan()
  plan.tables[5].spot = lawn.Spot { x: 900, y: 775 }
  tab = open_with_kit(plan, Kit { rows: [row_of(1, 100)] })
  point_at_lawn(tab, 900.0, 775.0)
  tab.pointer_down()
  expect tab.texts(css(".inspector h2")) == ["Cake"]
}

fn sheet_list(tab: BrowserTab) -> List<Text> { tab.texts(css(".list-of-sheet p")) }

test "the lists give the pitch's size and whether the sheet fits, and the plan outlines a misfit" {
  set_time_limit(2m)
  ties = [tie(700, 200, 300), tie(1500, 800, 100), tie(1200, 1200, 300), tie(400, 600, 100)]
  tab = open_with(Plan { rig: Rig { ties } })
  expect sheet_list(tab)
    == ["The pitch is 10.00 m by 5.00 m.", "Your kit has no sheet, so any pitch fits."]

  tab.click("My kit")
  for (one_side, other_side, does_fit) in [
    ("5", "10", true), ("11", "5.5", true), ("9", "5", false), ("15", "10", false),
  ] {
    enter_sheet(tab, one_side, other_side)
    expect tab.texts(css(".list-of-sheet .badge"))
      == [if does_fit { "Fits" } else { "Doesn't fit" }]
    expect tab.count(css(".sheet-outline")) == if does_fit { 0 } else { 1 }
  }

  tab.click("Close")
  expect sheet_list(tab)[0]
    == "The pitch is 10.00 m by 5.00 m, and your sheet makes 13.50–16.50 m by 9.00–11.00 m."

  // From the middle at (950, 700), that's 7.5 m each way along the pitch and 5 m across it.
  expect tab.attribute(css(".sheet-outline .dashes"), "d") == "M1250 1550L50 650L650 -150L1850 750Z"
  expect tab.texts(css(".sheet-key")) == ["Your sheet, 15.00 m by 10.00 m"]
}

test "with no verdict the sheet is still checked and outlined, on paper too" {
  ties = [tie(200, 200), tie(1900, 1300), tie(1900, 200), tie(200, 1300)]
  kit = Kit { sheet: Sheet { longer: 1500, shorter: 1000 } }
  tab = open_with_kit(Plan { rig: Rig { ties } }, kit)
  tab.set_printing(true)
  expect headline(tab) == "No verdict: this can't be pitched"
  expect sheet_list(tab)[0].starts_with("The pitch is 17.00 m by 11.00 m, and")
  expect tab.is_visible("Doesn't fit") and tab.is_visible(css(".sheet-outline"))
}
