// The one plan that all of a browser's tabs share.
import test_tabs { open_tab }
import ./steps { handle, nudge, open_settled, point_at_lawn, question, select, spot_of, start_from }

with test_tabs

test "a change in another tab shows here, ends a drag, and can't be undone from here" {
  set_time_limit(2m)
  tab = open_settled()
  nudge(tab, "Bar")
  other = open_tab("/")
  point_at_lawn(tab, 775.0, 775.0)
  tab.pointer_down()
  select(other, "Pole 1")
  other.press("delete")
  point_at_lawn(tab, 900.0, 900.0)
  tab.pointer_up()
  expect tab.count(handle("Pole 1")) == 0 and tab.is_disabled("Undo")
  expect spot_of(tab, "Bar") == "1300 375"
}

test "if another tab changes the plan meanwhile, the question and the file are about its work" {
  tab = open_tab("/")
  tab.type("Name of this plan", "Old Rectory")
  start_from(tab, "Drinks sail")
  open_tab("/").type("Name of this plan", "New Rectory")
  expect question(tab) == "Replace “New Rectory”?"
  tab.click("Save as a file and replace")
  expect tab.downloads().map(file => file.name) == ["New Rectory.json"]
}
