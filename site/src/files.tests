import json
import test_tabs { BrowserTab, css, open_tab, wait }
import ./rules/kit { Kit }
import ./rules/layouts { Layout }
import ./rules/plan { Plan }
import ./rules/samples
import ./steps {
  Screen, choose_file, handle, headline, height_slider, keep_kit, open_on, open_settled,
  point_at_lawn, select, spot_of, start_from, wait_for_verdict,
}

with test_tabs

fn nudge(tab: BrowserTab, name: Str) {
  select(tab, name)
  tab.press("right")
}

test "a change is still there after a reload, and so is its undoing" {
  tab = open_settled()
  nudge(tab, "Pole 1")
  nudge(tab, "Pole 1")
  tab.reload()
  expect spot_of(tab, "Pole 1") == "825 775"
  nudge(tab, "Pole 1")
  tab.click("Undo")
  tab.reload()
  expect spot_of(tab, "Pole 1") == "825 775"
}

test "another layout gets no verdict until it has settled, and can be undone" {
  tab = open_settled()
  select(tab, "Pole 1")
  tab.click("Start from a layout")
  tab.click("Three peaks")
  expect headline(tab) == "No verdict yet" and tab.is_visible("Pick something up")
  wait_for_verdict(tab)
  expect headline(tab) == "Every table stays dry"
    and tab.value("Name of this plan") == "Three peaks"
  tab.click("Undo")
  expect headline(tab) == "Buffet and Cake are threatened"
}

test "a plan that's saved as a file opens again" {
  tab = open_settled()
  tab.type("Name of this plan", "Old Rectory")
  nudge(tab, "Cake")
  tab.click("Save as a file")
  [file] = tab.downloads() else panic("there should be one download")
  expect file.name == "Old Rectory.json"
  tab.click("Start from a layout")
  tab.click("Drinks sail")
  tab.click("Replace")
  choose_file(tab, file.text())
  expect spot_of(tab, "Cake") == "1600 775" and tab.value("Name of this plan") == "Old Rectory"
}

test "a file is named without the spaces round its plan's name, or else is called a tent plan" {
  (title, expected) = each(("  ", "Tent plan.json"), (" Mine ", "Mine.json"))
  tab = open_tab("/")
  tab.type("Name of this plan", title)
  tab.click("Save as a file")
  expect tab.downloads().map(file => file.name) == [expected]
}

test "a file that isn't a whole plan is refused, and changes nothing" {
  tab = open_settled()
  choose_file(tab, each("guest list", `{"rig":{"ties":[{"spot":{"x":1,"y":1},"height":0}]}}`))
  expect tab.has_text(css(".toast"), "That file isn't a plan") and tab.is_disabled("Undo")
}

test "a change in another tab shows here, ends a drag, and can't be undone from here" {
  tab = open_settled()
  nudge(tab, "Bar")
  other = open_tab("/")
  point_at_lawn(tab, 775.0, 775.0)
  tab.pointer_down()
  select(other, "Pole 1")
  other.press("delete")
  point_at_lawn(tab, 900.0, 900.0)
  tab.pointer_up()
  expect tab.count(handle("Pole 1")) == 0 and tab.is_disabled("Undo")
  expect spot_of(tab, "Bar") == "1300 375"
}

test "the page says so if the plan that it kept can't be read" {
  tab = open_tab("/")
  expect tab.count(css(".toast")) == 0
  tab.store(:local, "plan", "damaged", is_heard: false)
  tab.reload()
  expect tab.has_text(css(".toast"), "couldn't be read") and spot_of(tab, "Pole 1") == "775 775"
}

test "a plan's name is kept if the page is reloaded straight after it's typed" {
  tab = open_settled()
  tab.type("Name of this plan", "Old Rectory")
  tab.reload()
  expect tab.value("Name of this plan") == "Old Rectory"
}

test "a table's name is kept if a finger then taps another table" {
  tab = open_on(Screen { is_touched: true })
  tab.tap(handle("Cake"))
  tab.type("Name", "Cheese")
  tab.tap(handle("Bar"))
  expect headline(tab) == "Buffet and Cheese are threatened"
}

// Each field that shows while this piece is selected, with something new to put in it.
fn entries_with(piece: Str) -> List<(Text, Text)> {
  [
    ("Name of this plan", "Old Rectory"),
    ("Fabric", "Slack"),
    ("Rainfall", "Drizzle"),
    ("Wind", "Gusty"),
    ("Lawn, across", "3"),
    ("Lawn, down", "-2"),
    ("Room to stand", "180"),
    if piece == "#table-0" { ("Name", "Top table") } else { (height_slider(), "300") },
  ]
}

test "whatever is put in any field is kept, even if the field is never left" {
  set_time_limit(3m)
  piece = each("#table-0", "#pole-0")
  tab = open_tab("/")
  tab.focus(css(piece))

  // A field that's added later has to be tried too. The lists' own selects aren't part of the plan.
  fields = tab.count(css("input:not([type=file]), select, textarea"))
  expect fields - tab.count(css(".lists select")) == entries_with(piece).size
  for (field, entry) in entries_with(piece) {
    before = tab.value(field)
    tab.type(field, entry)
    entered = tab.value(field)
    tab.reload()
    tab.focus(css(piece))
    expect entered != before and tab.value(field) == entered
  }
}

test "a named plan outlasts a slip on the menu of layouts, and a reload" {
  tab = open_tab("/")
  tab.type("Name of this plan", "Old Rectory")
  start_from(tab, "Three peaks")
  tab.reload()
  expect tab.value("Name of this plan") == "Old Rectory"
}

// A layout, with one small change to each part of it in turn.
fn least_work_on(layout: Layout) -> List<Plan> {
  var plans = List.filled(10, layout.plan())
  plans[0].title = ""
  plans[1].rig.ties[0].height -= 5
  plans[2].rig.poles.push(samples.pole(1000, 700, 150))
  plans[3].rig.tension = :slack
  plans[4].tables[0].is_turned = true
  plans[5].tables.clear()
  plans[6].slope.to_right = 1
  plans[7].rain = :drizzle
  plans[8].wind = :still
  plans[9].standing_height = 190
  plans
}

test "however little work a plan has in it, no layout or file replaces it unasked" {
  set_time_limit(3m)
  layout = each(Layout.all)
  tab = open_tab("/")
  for i, plan in least_work_on(layout) {
    tab.store(:local, "plan", json.encode(plan))
    if (i + Int(layout)) % 2 == 0 {
      start_from(tab, Layout.all[i % 4].label)
    } else {
      choose_file(tab, json.encode(Layout.all[i % 4].plan()))
    }

    expect tab.stored(:local, "plan") == json.encode(plan)
    expect tab.is_visible(css("dialog"))
    tab.press("escape")
  }
}

fn question(tab: BrowserTab) -> Text { tab.texts(css("dialog h2")).join("") }

test "a ready-made layout is replaced with no question, even if it was changed and changed back" {
  tab = open_tab("/")
  for layout in Layout.all.reversed() {
    nudge(tab, "Cake")
    tab.press("left")
    start_from(tab, layout.label)
    expect question(tab) == "" and tab.value("Name of this plan") == layout.label
  }

  choose_file(tab, json.encode(Plan { ..Layout.sail.plan(), title: "Old Rectory" }))
  expect question(tab) == "" and tab.value("Name of this plan") == "Old Rectory"
}

test "a named plan can be kept, or saved as a file and replaced, and Undo brings it back" {
  old_rectory = Plan { ..Layout.peaks.plan(), title: "Old Rectory" }
  tab = open_tab("/")
  start_from(tab, "Three peaks")
  tab.type("Name of this plan", "Old Rectory")
  tab.reload()
  start_from(tab, "Drinks sail")
  expect question(tab) == "Replace “Old Rectory”?"
  expect tab.texts(css("dialog button")) == ["Save as a file and replace", "Replace", "Cancel"]
  tab.click("Cancel")
  tab.reload()
  expect tab.value("Name of this plan") == "Old Rectory"

  start_from(tab, "Drinks sail")
  tab.click("Save as a file and replace")
  [file] = tab.downloads() else panic("there should be one download")
  expect file.name == "Old Rectory.json" and json.try_decode<Plan>(file.text()) == old_rectory
  expect question(tab) == "" and tab.stored(:local, "plan") == json.encode(Layout.sail.plan())
  tab.click("Undo")
  expect tab.stored(:local, "plan") == json.encode(old_rectory) and tab.is_disabled("Undo")
}

test "Cancel and Escape change nothing, and the same file can then be opened after all" {
  sail = json.encode(Layout.sail.plan())
  tab = open_tab("/")
  tab.type("Name of this plan", " ")
  nudge(tab, "Cake")
  tab.press("ctrl+z")
  kept = tab.stored(:local, "plan")
  choose_file(tab, sail)
  expect question(tab) == "Replace your unnamed plan?" and tab.is_focused("Cancel")
  tab.press("ctrl+z")
  if each(true, false) { tab.click("Cancel") } else { tab.press("escape") }
  expect question(tab) == "" and tab.stored(:local, "plan") == kept
  expect tab.texts(css(".inspector h2")) == ["Cake"] and tab.is_enabled("Redo")

  choose_file(tab, sail)
  tab.click("Replace")
  expect tab.stored(:local, "plan") == sail and tab.downloads().is_empty()
}

test "a file that isn't a plan is refused with no question, even if there's work to lose" {
  tab = open_tab("/")
  tab.type("Name of this plan", "Old Rectory")
  choose_file(tab, "guest list")
  expect tab.has_text(css(".toast"), "That file isn't a plan") and question(tab) == ""
}

test "if another tab changes the plan meanwhile, the question and the file are about its work" {
  tab = open_tab("/")
  tab.type("Name of this plan", "Old Rectory")
  start_from(tab, "Drinks sail")
  open_tab("/").type("Name of this plan", "New Rectory")
  expect question(tab) == "Replace “New Rectory”?"
  tab.click("Save as a file and replace")
  expect tab.downloads().map(file => file.name) == ["New Rectory.json"]
}

test "the question fits a phone, and gives the focus back to the menu's button" {
  tab = open_tab("/")
  tab.resize(360, 740)
  tab.type("Name of this plan", "W".repeat(60))
  start_from(tab, "Drinks sail")
  for box in tab.bounding_boxes(css("dialog :is(h2, button)")) {
    expect box.x >= 0.0 and box.x + box.width <= 360.0
  }

  expect not tab.overflows_horizontally(css("dialog"))
  tab.press("escape")
  expect tab.is_focused("Start from a layout")
}

fn warning(tab: BrowserTab) -> Text { tab.texts(css("dialog p")).join("") }

fn ask_to_replace_mine() -> BrowserTab {
  tab = open_tab("/")
  tab.type("Name of this plan", "Mine")
  start_from(tab, "Drinks sail")
  tab
}

test "the question says to save the plan, and when Undo won't bring it back" {
  tab = ask_to_replace_mine()
  expect warning(tab)
    == "This browser keeps only one plan, so save this one as a file to be sure of it. "
      + "Undo can't bring it back after a reload, a change in another tab or 200 more changes."
  expect tab.texts(css("dialog button")) == ["Save as a file and replace", "Replace", "Cancel"]
}

// Presses Undo until it has led back to "Mine" or is disabled, and gives the plan's name then.
fn undo_to_mine(tab: BrowserTab) -> Text {
  while tab.is_enabled("Undo") and tab.value("Name of this plan") != "Mine" { tab.click("Undo") }

  tab.value("Name of this plan")
}

type Meanwhile = reload | change_elsewhere | look_elsewhere | hide | change_kit | open_another

test "Undo brings back a replaced plan after anything that the question doesn't warn of" {
  set_time_limit(2m)
  tab = ask_to_replace_mine()
  said = warning(tab)
  tab.click("Replace")
  is_warned_of = match each(Meanwhile.all) {
    :reload => {
      tab.reload()
      said.contains("a reload")
    }
    :change_elsewhere => {
      nudge(open_tab("/"), "Cake")
      said.contains("a change in another tab")
    }
    :look_elsewhere => {
      select(open_tab("/"), "Cake")
      false
    }
    :hide => {
      tab.hide()
      wait(1h)
      tab.show()
      false
    }
    :change_kit => {
      keep_kit(tab, Kit { rows: [samples.row_of(1, 400)] })
      false
    }
    :open_another => {
      start_from(tab, "Three peaks")
      false
    }
  }

  expect undo_to_mine(tab) == if is_warned_of { "Drinks sail" } else { "Mine" }
}

test "Undo reaches a replaced plan until just the number of changes that the question gives" {
  set_time_limit(5m)
  tab = ask_to_replace_mine()
  limit = warning(tab).words().list().filter_map(word => word.to_int()).first()
    else panic("the question gives no limit")
  tab.click("Replace")
  moves = each(limit - 1, limit)
  select(tab, "Cake")
  for move in 0..moves {
    tab.press(if move % 2 == 0 { "right" } else { "left" })
  }

  expect undo_to_mine(tab) == if moves < limit { "Mine" } else { "Drinks sail" }
}
