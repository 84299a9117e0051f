// The plan that the browser keeps, so that no work is lost in a reload.
import test_tabs { css, open_tab }
import ./steps {
  Screen, handle, headline, height_slider, nudge, open_on, open_settled, select, spot_of,
}

with test_tabs

test "a change is still there after a reload, and so is its undoing" {
  set_time_limit(2m)
  tab = open_settled()
  nudge(tab, "Pole 1")
  nudge(tab, "Pole 1")
  tab.reload()
  expect spot_of(tab, "Pole 1") == "825 775"
  nudge(tab, "Pole 1")
  tab.click("Undo")
  tab.reload()
  expect spot_of(tab, "Pole 1") == "825 775"
}

test "the page says so if the plan that it kept can't be read" {
  tab = open_tab("/")
  expect tab.count(css(".toast")) == 0
  tab.store(:local, "plan", "damaged", is_heard: false)
  tab.reload()
  expect tab.has_text(css(".toast"), "couldn't be read") and spot_of(tab, "Pole 1") == "775 775"
}

test "a plan's name is kept if the page is reloaded straight after it's typed" {
  tab = open_settled()
  tab.type("Name of this plan", "Old Rectory")
  tab.reload()
  expect tab.value("Name of this plan") == "Old Rectory"
}

test "a table's name is kept if a finger then taps another table" {
  tab = open_on(Screen { is_touched: true })
  tab.tap(handle("Cake"))
  tab.type("Name", "Cheese")
  tab.tap(handle("Bar"))
  expect headline(tab) == "Buffet and Cheese are threatened"
}

// Each field that shows while this piece is selected, with something new to put in it.
fn entries_with(piece: Str) -> List<(Text, Text)> {
  [
    ("Name of this plan", "Old Rectory"),
    ("Fabric", "Slack"),
    ("Rainfall", "Drizzle"),
    ("Wind", "Gusty"),
    ("Lawn, across", "3"),
    ("Lawn, down", "-2"),
    ("Room to stand", "180"),
    if piece == "#table-0" { ("Name", "Top table") } else { (height_slider(), "300") },
  ]
}

test "whatever is put in any field is kept, even if the field is never left" {
  set_time_limit(3m)
  piece = each("#table-0", "#pole-0")
  tab = open_tab("/")
  tab.focus(css(piece))

  // A field that's added later has to be tried too. The lists' own selects aren't part of the plan.
  fields = tab.count(css("input:not([type=file]), select, textarea"))
  expect fields - tab.count(css(".lists select")) == entries_with(piece).size
  for (field, entry) in entries_with(piece) {
    before = tab.value(field)
    tab.type(field, entry)
    entered = tab.value(field)
    tab.reload()
    tab.focus(css(piece))
    expect entered != before and tab.value(field) == entered
  }
}
