import test_tabs { BrowserTab, css, open_tab }
import ../rules/layouts { Layout }
import ../steps {
  open_with, height_slider, handle, headline, open_settled, select, spot_of, wait_for_verdict,
}

with test_tabs

fn note(tab: BrowserTab) -> Text { tab.texts(css(".inspector .note")).join("") }

test "lowering a tie-down drains the puddle" {
  tab = open_settled()
  select(tab, "Tie-down E")
  expect tab.is_visible("19.25 m across, 13.00 m down")
  tab.type(height_slider(), "0")
  expect note(tab) == "Staked to the ground." and tab.count(css(".puddle")) == 0
  expect tab.has_text(handle("Tie-down E"), "0.00 m")
  tab.click("Undo")
  expect tab.value(height_slider()) == "200" and tab.count(css(".puddle")) == 1
}

test "a pole that's lowered far enough stops touching the fabric" {
  tab = open_settled()
  for name in ["Tie-down A", "Tie-down G"] {
    select(tab, name)
    tab.type(height_slider(), "300")
  }

  select(tab, "Pole 1")
  expect note(tab) == "Holds up the fabric." and tab.count(css(".pole.idle")) == 0
  tab.type(height_slider(), "150")
  expect note(tab) == "Too short to reach the fabric." and tab.count(css(".pole.idle")) == 1
}

test "a table says what threatens it" {
  tab = open_settled()
  select(tab, "Cake")
  expect note(tab) == "Under puddle 1."
  select(tab, "Bar")
  expect note(tab) == "Stays dry."
}

test "a table can be renamed, but not to nothing" {
  tab = open_settled()
  select(tab, "Cake")
  tab.type("Name", " Cheese ")
  tab.press("enter")
  expect headline(tab) == "Buffet and Cheese are threatened"
  tab.type("Name", "  ")
  tab.press("tab")
  expect tab.value("Name") == "Cheese" and headline(tab) == "Buffet and Cheese are threatened"
}

test "a name that's half typed stays with its table when another is picked up" {
  tab = open_settled()
  select(tab, "Cake")
  tab.type("Name", "Cheese")
  tab.click(handle("Bar"))
  expect headline(tab) == "Buffet and Cheese are threatened" and tab.value("Name") == "Bar"
}

test "a name is one step to undo, however many keys it took, and Escape doesn't lose it" {
  field = each("Name", "Name of this plan")
  tab = open_tab("/")
  select(tab, "Cake")
  before = tab.value(field)
  tab.type(field, "Top table")
  tab.press("escape")
  tab.focus(css("#table-5"))
  expect tab.value(field) == "Top table"
  tab.click("Undo")
  expect tab.value(field) == before and tab.is_disabled("Undo")
}

test "a name that's rubbed out a letter at a time comes back whole" {
  tab = open_tab("/")
  select(tab, "Cake")
  for rest in ["Cak", "Ca", "C", ""] { tab.type("Name", rest) }

  expect tab.value("Name") == ""
  tab.reload()
  expect tab.count(handle("Cake")) == 1
}

test "turning a table swaps its length and its breadth" {
  tab = open_settled()
  select(tab, "Bar")
  tab.click("Turn")
  body = css("#pieces [aria-label='Bar'] .body")
  expect tab.attribute(body, "width") == "80" and tab.attribute(body, "height") == "200"
}

test "tie-downs can be removed until there are three" {
  set_time_limit(2m)
  tab = open_settled()
  for letter in ["H", "F", "D", "C", "B"] {
    select(tab, "Tie-down {letter}")
    tab.click("Remove")
  }

  select(tab, "Tie-down A")
  expect tab.is_disabled("Remove")
  tab.press("delete")
  expect tab.count(css("#pieces .tie")) == 3
}

test "the keys move, raise and remove the piece that has the focus, and undo that" {
  tab = open_settled()
  select(tab, "Pole 1")
  for key in ["right", "right", "up", "shift+up"] { tab.press(key) }

  expect spot_of(tab, "Pole 1") == "825 750" and tab.value(height_slider()) == "465"
  tab.press("delete")
  expect tab.count(css("#pieces .pole")) == 0 and tab.is_visible("Pick something up")
  tab.press("ctrl+z")
  expect spot_of(tab, "Pole 1") == "825 750"
}

test "R turns a bar but not a cake, and the other keys remove, undo, redo and lower" {
  set_time_limit(2m)
  tab = open_with(Layout.sail.plan())
  bar = css("#pieces [aria-label='Bar'] .body")
  tab.press_in(handle("Bar"), "r")
  expect tab.attribute(bar, "width") == "80"
  kept = tab.stored(:local, "plan")
  tab.press_in(handle("Cake"), "r")
  expect tab.stored(:local, "plan") == kept
  tab.press("backspace")
  expect tab.count(handle("Cake")) == 0

  tab.press("ctrl+z")
  expect tab.count(handle("Cake")) == 1 and tab.attribute(bar, "width") == "80"
  tab.press("ctrl+z")
  expect tab.attribute(bar, "width") == "200" and tab.is_disabled("Undo")
  tab.press("ctrl+shift+z")
  expect tab.attribute(bar, "width") == "80"

  tab.press_in(handle("Tie-down B"), "shift+down")
  expect tab.texts(css("#tie-1 .height")) == ["1.15 m"]
}

test "holding Delete removes one table, and not the next ones too" {
  tab = open_settled()
  select(tab, "Buffet")
  tab.key_down("delete")
  tab.key_repeat("delete")
  tab.key_up("delete")
  tab.press("delete")
  expect tab.count(css("#pieces .furniture")) == 5
}

test "Backspace in a table's name doesn't remove the table" {
  tab = open_settled()
  select(tab, "Bar")
  tab.press_in("Name", "backspace")
  expect tab.count(css("#pieces .furniture")) == 6
}

test "Escape in the middle of a slide puts the height back" {
  tab = open_settled()
  select(tab, "Pole 1")
  tab.point_at(height_slider(), 20.0, 8.0)
  tab.pointer_down()
  expect not tab.has_text(handle("Pole 1"), "4.60 m")
  tab.press("escape")
  tab.pointer_up()
  expect tab.has_text(handle("Pole 1"), "4.60 m") and tab.is_disabled("Undo")
}

test "lowering the last of several poles changes the fabric, and only that pole's note" {
  tab = open_with(Layout.peaks.plan())
  select(tab, "Pole 3")
  tab.type(height_slider(), "150")
  wait_for_verdict(tab)
  expect note(tab) == "Too short to reach the fabric." and tab.count(css(".pole.idle")) == 1
  select(tab, "Pole 1")
  expect note(tab) == "Holds up the fabric."
}

test "a table has no verdict while the fabric is settling" {
  tab = open_tab("/")
  select(tab, "Bar")
  expect note(tab) == "No verdict." and tab.count(css(".dry, .flagged")) == 0
  wait_for_verdict(tab)
  expect note(tab) == "Stays dry."
}
