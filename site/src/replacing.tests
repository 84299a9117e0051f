// Replacing the whole plan with a layout or a file, and the question that comes first.
import json
import test_tabs { BrowserTab, css, open_tab, wait }
import ./rules/kit { Kit }
import ./rules/layouts { Layout }
import ./rules/plan { Plan }
import ./rules/samples
import ./steps {
  choose_file, headline, keep_kit, nudge, open_settled, question, select, start_from,
  wait_for_verdict,
}

with test_tabs

test "another layout gets no verdict until it has settled, and can be undone" {
  set_time_limit(2m)
  tab = open_settled()
  select(tab, "Pole 1")
  tab.click("Start from a layout")
  tab.click("Three peaks")
  expect headline(tab) == "No verdict yet" and tab.is_visible("Pick something up")
  wait_for_verdict(tab)
  expect headline(tab) == "Every table stays dry"
    and tab.value("Name of this plan") == "Three peaks"
  tab.click("Undo")
  expect headline(tab) == "Buffet and Cake are threatened"
}

test "a named plan outlasts a slip on the menu of layouts, and a reload" {
  tab = open_tab("/")
  tab.type("Name of this plan", "Old Rectory")
  start_from(tab, "Three peaks")
  tab.reload()
  expect tab.value("Name of this plan") == "Old Rectory"
}

// A layout, with one small change to each part of it in turn.
fn least_work_on(layout: Layout) -> List<Plan> {
  var plans = List.filled(10, layout.plan())
  plans[0].title = ""
  plans[1].rig.ties[0].height -= 5
  plans[2].rig.poles.push(samples.pole(1000, 700, 150))
  plans[3].rig.tension = :slack
  plans[4].tables[0].is_turned = true
  plans[5].tables.clear()
  plans[6].slope.to_right = 1
  plans[7].rain = :drizzle
  plans[8].wind = :still
  plans[9].standing_height = 190
  plans
}

test "however little work a plan has in it, no layout or file replaces it unasked" {
  set_time_limit(3m)
  layout = each(Layout.all)
  tab = open_tab("/")
  for i, plan in least_work_on(layout) {
    tab.store(:local, "plan", json.encode(plan))
    if (i + Int(layout)) % 2 == 0 {
      start_from(tab, Layout.all[i % 4].label)
    } else {
      choose_file(tab, json.encode(Layout.all[i % 4].plan()))
    }

    expect tab.stored(:local, "plan") == json.encode(plan)
    expect tab.is_visible(css("dialog"))
    tab.press("escape")
  }
}

test "a ready-made layout is replaced with no question, even if it was changed and changed back" {
  set_time_limit(2m)
  tab = open_tab("/")
  for layout in Layout.all.reversed() {
    nudge(tab, "Cake")
    tab.press("left")
    start_from(tab, layout.label)
    expect question(tab) == "" and tab.value("Name of this plan") == layout.label
  }

  choose_file(tab, json.encode(Plan { ..Layout.sail.plan(), title: "Old Rectory" }))
  expect question(tab) == "" and tab.value("Name of this plan") == "Old Rectory"
}

test "a named plan can be kept, or saved as a file and replaced, and Undo brings it back" {
  set_time_limit(2m)
  old_rectory = Plan { ..Layout.peaks.plan(), title: "Old Rectory" }
  tab = open_tab("/")
  start_from(tab, "Three peaks")
  tab.type("Name of this plan", "Old Rectory")
  tab.reload()
  start_from(tab, "Drinks sail")
  expect question(tab) == "Replace “Old Rectory”?"
  expect tab.texts(css("dialog button")) == ["Save as a file and replace", "Replace", "Cancel"]
  tab.click("Cancel")
  tab.reload()
  expect tab.value("Name of this plan") == "Old Rectory"

  start_from(tab, "Drinks sail")
  tab.click("Save as a file and replace")
  [file] = tab.downloads() else panic("there should be one download")
  expect file.name == "Old Rectory.json" and json.try_decode<Plan>(file.text()) == old_rectory
  expect question(tab) == "" and tab.stored(:local, "plan") == json.encode(Layout.sail.plan())
  tab.click("Undo")
  expect tab.stored(:local, "plan") == json.encode(old_rectory) and tab.is_disabled("Undo")
}

test "Cancel and Escape change nothing, and the same file can then be opened after all" {
  sail = json.encode(Layout.sail.plan())
  tab = open_tab("/")
  tab.type("Name of this plan", " ")
  nudge(tab, "Cake")
  tab.press("ctrl+z")
  kept = tab.stored(:local, "plan")
  choose_file(tab, sail)
  expect question(tab) == "Replace your unnamed plan?" and tab.is_focused("Cancel")
  tab.press("ctrl+z")
  if each(true, false) { tab.click("Cancel") } else { tab.press("escape") }
  expect question(tab) == "" and tab.stored(:local, "plan") == kept
  expect tab.texts(css(".inspector h2")) == ["Cake"] and tab.is_enabled("Redo")

  choose_file(tab, sail)
  tab.click("Replace")
  expect tab.stored(:local, "plan") == sail and tab.downloads().is_empty()
}

test "the question fits a phone, and gives the focus back to the menu's button" {
  tab = open_tab("/")
  tab.resize(360, 740)
  tab.type("Name of this plan", "W".repeat(60))
  start_from(tab, "Drinks sail")
  for box in tab.bounding_boxes(css("dialog :is(h2, button)")) {
    expect box.x >= 0.0 and box.x + box.width <= 360.0
  }

  expect not tab.overflows_horizontally(css("dialog"))
  tab.press("escape")
  expect tab.is_focused("Start from a layout")
}

fn warning(tab: BrowserTab) -> Text { tab.texts(css("dialog p")).join("") }

fn ask_to_replace_mine() -> BrowserTab {
  tab = open_tab("/")
  tab.type("Name of this plan", "Mine")
  start_from(tab, "Drinks sail")
  tab
}

test "the question says to save the plan, and when Undo won't bring it back" {
  tab = ask_to_replace_mine()
  expect warning(tab)
    == "This browser keeps only one plan, so save this one as a file to be sure of it. "
      + "Undo can't bring it back after a reload, a change in another tab or 200 more changes."
  expect tab.texts(css("dialog button")) == ["Save as a file and replace", "Replace", "Cancel"]
}

// Presses Undo until it has led back to "Mine" or is disabled, and gives the plan's name then.
fn undo_to_mine(tab: BrowserTab) -> Text {
  while tab.is_enabled("Undo") and tab.value("Name of this plan") != "Mine" { tab.click("Undo") }

  tab.value("Name of this plan")
}

type Meanwhile = reload | change_elsewhere | look_elsewhere | hide | change_kit | open_another

test "Undo brings back a replaced plan after anything that the question doesn't warn of" {
  set_time_limit(2m)
  tab = ask_to_replace_mine()
  said = warning(tab)
  tab.click("Replace")
  is_warned_of = match each(Meanwhile.all) {
    :reload => {
      tab.reload()
      said.contains("a reload")
    }
    :change_elsewhere => {
      nudge(open_tab("/"), "Cake")
      said.contains("a change in another tab")
    }
    :look_elsewhere => {
      select(open_tab("/"), "Cake")
      false
    }
    :hide => {
      tab.hide()
      wait(1h)
      tab.show()
      false
    }
    :change_kit => {
      keep_kit(tab, Kit { rows: [samples.row_of(1, 400)] })
      false
    }
    :open_another => {
      start_from(tab, "Three peaks")
      false
    }
  }

  expect undo_to_mine(tab) == if is_warned_of { "Drinks sail" } else { "Mine" }
}

test "Undo reaches a replaced plan until just the number of changes that the question gives" {
  set_time_limit(5m)
  tab = ask_to_replace_mine()
  limit = warning(tab).words().list().filter_map(word => word.to_int()).first()
    else panic("the question gives no limit")
  tab.click("Replace")
  moves = each(limit - 1, limit)
  select(tab, "Cake")
  for move in 0..moves {
    tab.press(if move % 2 == 0 { "right" } else { "left" })
  }

  expect undo_to_mine(tab) == if moves < limit { "Mine" } else { "Drinks sail" }
}
