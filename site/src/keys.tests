// These use only the keys that a person has. `tab.focus` would jump to where they may never get.
import test_tabs { BrowserTab, css, open_tab }
import ./steps { handle }

with test_tabs

fn has_focus(tab: BrowserTab, target: Str) -> Bool {
  tab.count(target) == 1 and tab.is_focused(target)
}

// Presses Tab until the target has the focus, and returns false if it never does.
fn tab_to(tab: BrowserTab, target: Str) -> Bool {
  for _ in 0..50 {
    if has_focus(tab, target) { return true }
    tab.press("tab")
  }

  false
}

test "a table can be renamed with the keyboard alone" {
  tab = open_tab("/")
  expect tab_to(tab, handle("Cake"))
  tab.press("enter")
  expect tab_to(tab, css(".table-controls input"))
  tab.type("Name", "Cheese")
  expect tab.attribute(css("#table-5"), "aria-label") == "Cheese"
}
