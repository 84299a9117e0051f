import test_tabs { css, open_tab }
import ./steps { choose_file, nudge, open_settled, question, spot_of }

with test_tabs

test "a plan that's saved as a file opens again" {
  set_time_limit(2m)
  tab = open_settled()
  tab.type("Name of this plan", "Old Rectory")
  nudge(tab, "Cake")
  tab.click("Save as a file")
  [file] = tab.downloads() else panic("there should be one download")
  expect file.name == "Old Rectory.json"
  tab.click("Start from a layout")
  tab.click("Drinks sail")
  tab.click("Replace")
  choose_file(tab, file.text())
  expect spot_of(tab, "Cake") == "1600 775" and tab.value("Name of this plan") == "Old Rectory"
}

test "a file is named without the spaces round its plan's name, or else is called a tent plan" {
  (title, expected) = each(("  ", "Tent plan.json"), (" Mine ", "Mine.json"))
  tab = open_tab("/")
  tab.type("Name of this plan", title)
  tab.click("Save as a file")
  expect tab.downloads().map(file => file.name) == [expected]
}

test "a file that isn't a whole plan is refused, and changes nothing" {
  tab = open_settled()
  choose_file(tab, each("guest list", `{"rig":{"ties":[{"spot":{"x":1,"y":1},"height":0}]}}`))
  expect tab.has_text(css(".toast"), "That file isn't a plan") and tab.is_disabled("Undo")
}

test "a file that isn't a plan is refused with no question, even if there's work to lose" {
  tab = open_tab("/")
  tab.type("Name of this plan", "Old Rectory")
  choose_file(tab, "guest list")
  expect tab.has_text(css(".toast"), "That file isn't a plan") and question(tab) == ""
}
