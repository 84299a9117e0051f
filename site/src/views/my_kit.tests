import json
import random
import test_tabs { BrowserTab, css, open_tab, wait }
import ../rules/kit { Kit, PoleRow, Sheet }
import ../rules/samples { row_of }
import ../steps { Screen, choose_file, enter_row, enter_sheet, keep_kit, open_on, start_from }

with test_tabs

fn open_kit() -> BrowserTab {
  tab = open_tab("/")
  tab.click("My kit")
  tab
}

// Each is worded as in "2 of 1.00–4.00 m".
fn rows(tab: BrowserTab) -> List<Text> {
  heights = tab.texts(css(".my-kit tbody tr > :nth-child(2)"))
  counts = tab.texts(css(".my-kit tbody tr > :nth-child(3)"))
  List.filled_by(counts.size, i => "{counts[i]} of {heights[i]}")
}

fn refusal(tab: BrowserTab) -> Text { tab.texts(css(".my-kit [role=alert]")).join("") }

test "a sheet can be entered, changed and removed" {
  set_time_limit(2m)
  tab = open_kit()
  expect tab.texts(css(".kept-sheet")) == ["Your kit has no sheet, so any pitch fits."]
  enter_sheet(tab, "5.5", "11")
  expect tab.texts(css(".kept-sheet")) == ["Your sheet is 11.00 m by 5.50 m."]

  tab.reload()
  tab.click("My kit")
  tab.type("Other side (m)", "6")
  tab.click("Save the sheet")
  expect tab.texts(css(".kept-sheet")) == ["Your sheet is 11.00 m by 6.00 m."]
  tab.click("Remove the sheet")
  expect tab.texts(css(".kept-sheet")) == ["Your kit has no sheet, so any pitch fits."]
}

test "a row can be added, changed in its place and removed" {
  set_time_limit(2m)
  tab = open_kit()
  for count in ["1", "2", "3"] { enter_row(tab, count, "1", "4") }

  tab.click("Change row 2")
  expect tab.is_focused("Shortest (m)") and tab.value("Longest (m)") == "4.00"
  tab.type("Shortest (m)", "4")
  tab.click("Save row 2")
  expect rows(tab) == ["1 of 1.00–4.00 m", "2 of 4.00 m", "3 of 1.00–4.00 m"]
  expect tab.is_focused("Shortest (m)") and tab.value("Shortest (m)") == ""

  tab.click("Change row 3")
  tab.type("Count", "9")
  tab.click("Cancel")
  tab.click("Remove row 1")
  expect rows(tab) == ["2 of 4.00 m", "3 of 1.00–4.00 m"]
}

test "each bad entry is refused with its reason, and changes nothing" {
  set_time_limit(2m)
  tab = open_kit()
  enter_row(tab, "2", "1.00", "4.00")
  enter_row(tab, "2", "4.00", "4.00")
  kept = tab.stored(:local, "kit")
  if each(false, true) { tab.click("Change row 1") }

  enter_row(tab, "1", "3.00", "2.00")
  expect refusal(tab) == "The shortest height can't be more than the longest."
  enter_row(tab, "0", "2.00", "3.00")
  expect refusal(tab) == "The count must be a whole number from 1 to 30."
  enter_row(tab, "1", "2.03", "3.00")
  expect refusal(tab) == "Each height must be from 0.05 to 6.00 m, in steps of 0.05 m."
  enter_sheet(tab, "10", "2.5")
  expect refusal(tab).starts_with("Each side must be from 3 to 30 m, in steps of 0.5 m.")
  expect rows(tab) == ["2 of 1.00–4.00 m", "2 of 4.00 m"] and tab.stored(:local, "kit") == kept

  enter_sheet(tab, "10", "3")
  enter_row(tab, "1", "2.05", "3.00")
  expect refusal(tab) == ""
}

test "an eleventh row is refused, but any of the ten can still be changed, on a phone too" {
  set_time_limit(2m)
  tab = open_kit()
  tab.store(:local, "kit", json.encode(Kit { rows: List.filled(10, row_of(30, 5, 600)) }))
  tab.resize(360, 740)
  enter_row(tab, "1", "2", "2")
  expect refusal(tab) == "A kit can have up to 10 rows of poles." and rows(tab).size == 10
  expect not tab.overflows_horizontally(css("dialog"))
  (frame, reason) = (tab.bounding_box(css("dialog")), tab.bounding_box(css(".row-form .danger")))
  expect frame.y <= reason.y and reason.y + reason.height <= frame.y + frame.height
  tab.click("Change row 10")
  enter_row(tab, "1", "2", "2")
  expect rows(tab)[8..] == ["30 of 0.05–6.00 m", "1 of 2.00 m"]
}

// As the page saved it before there was a kit.
const old_file = `{"title":"Old Rectory","rig":{"ties":[{"spot":{"x":500,"y":200},"height":400},`
  + `{"spot":{"x":1500,"y":200},"height":120},{"spot":{"x":1000,"y":1200},"height":0}],`
  + `"poles":[],"tension":"firm"},"tables":[],"slope":{"to_right":0,"to_front":0},`
  + `"rain":"steady","wind":"breezy","standing_height":200}`

test "the kit is no part of the plan, so a layout, Undo, a reload and a file all leave it alone" {
  set_time_limit(2m)
  tab = open_kit()
  enter_row(tab, "2", "1.00", "4.00")
  enter_row(tab, "2", "4.00", "4.00")
  tab.click("Close")
  expect tab.is_disabled("Undo")

  for step, title in ["Three peaks", "Garden wedding", "Garden wedding", "Old Rectory"] {
    match step {
      0 => start_from(tab, "Three peaks")
      1 => tab.click("Undo")
      2 => tab.reload()
      else => choose_file(tab, old_file)
    }

    expect tab.value("Name of this plan") == title and not tab.is_visible(css("dialog"))
    tab.click("My kit")
    expect rows(tab) == ["2 of 1.00–4.00 m", "2 of 4.00 m"]
    tab.press("escape")
  }

  // The file gains the plan's empty list of walls, and nothing from the kit.
  tab.click("Save as a file")
  expect tab.downloads().map(file => file.text())
    == [old_file.replace(`"tables"`, `"walls":[],"tables"`)]
}

test "two tabs share the kit, and a row that moves in one isn't overwritten from the other" {
  set_time_limit(2m)
  (tab, other) = (open_kit(), open_kit())
  enter_row(tab, "1", "1", "1")
  enter_row(other, "2", "2", "2")
  tab.click("Change row 1")
  other.click("Remove row 1")
  expect tab.is_visible("Add a row") and tab.value("Count") == ""
  enter_sheet(other, "20", "10")
  enter_row(tab, "3", "3", "3")
  expect rows(other) == ["2 of 2.00 m", "3 of 3.00 m"] and rows(tab) == rows(other)
  expect tab.texts(css(".kept-sheet")) == ["Your sheet is 20.00 m by 10.00 m."]
}

test "the page says so if the kit that it kept can't be read" {
  tab = open_tab("/")
  tab.store(:local, "kit", "damaged", is_heard: false)
  tab.reload()
  expect tab.has_text(css(".toast"), "The kit that was kept in this browser couldn't be read")
}

const phone = Screen { width: 390, height: 800, is_touched: true }
const short_window = Screen { width: 1280, height: 600 }

fn open_kit_on(screen: Screen, kit: Kit) -> BrowserTab {
  tab = open_on(screen)
  keep_kit(tab, kit)
  tab.click("My kit")
  wait(1s)
  tab
}

// Presses the middle of a button, and after a pause, whatever is then at that point of the screen.
fn press_twice(tab: BrowserTab, screen: Screen, button: Str, pause: Duration) {
  tab.hover(button)
  box = tab.bounding_box(button)
  for wait_after in [pause, 1s] {
    frame = tab.bounding_box(css("dialog"))
    (x, y) = (box.x + box.width / 2.0 - frame.x, box.y + box.height / 2.0 - frame.y)
    if screen.is_touched {
      tab.finger_down(css("dialog"), x, y)
      tab.finger_up()
    } else {
      tab.point_at(css("dialog"), x, y)
      tab.pointer_down()
      tab.pointer_up()
    }

    wait(wait_after)
  }
}

test "a double tap or click removes one row, and a press a second later removes another" {
  set_time_limit(2m)
  screen = each(phone, short_window)
  kit = Kit { rows: [row_of(2, 400), row_of(1, 450), row_of(1, 500), row_of(4, 260)] }
  tab = open_kit_on(screen, kit)
  if screen.is_touched {
    press_twice(tab, screen, "Remove row 2", 150ms)
  } else {
    tab.double_click("Remove row 2")
    wait(1s)
  }

  expect rows(tab) == ["2 of 4.00 m", "1 of 5.00 m", "4 of 2.60 m"]
  if each(false, true) {
    tab.reload()
    tab.click("My kit")
    expect rows(tab) == ["2 of 4.00 m", "1 of 5.00 m", "4 of 2.60 m"]
  }

  tab.click("Remove row 2")
  expect rows(tab) == ["2 of 4.00 m", "4 of 2.60 m"]
}

test "two quick clicks remove one row, even if the browser doesn't count them as a double click" {
  screen = Screen { width: 1366, height: 650 }
  owned = List.filled_by(5, i => row_of(i + 1, 100))
  tab = open_kit_on(screen, Kit { sheet: Sheet { longer: 1000, shorter: 500 }, rows: owned })
  press_twice(tab, screen, "Remove row 1", 3ms)
  expect rows(tab) == ["2 of 1.00 m", "3 of 1.00 m", "4 of 1.00 m", "5 of 1.00 m"]
}

const screens = [
  phone,
  short_window,
  Screen { width: 360, height: 640, is_touched: true },
  Screen { width: 820, height: 1180, is_touched: true },
  Screen { width: 1366, height: 650 },
]

type Button = remove_row | change_row | add_row | remove_sheet

// Opening a tab is slow, so each one gets a run of drawn kits. Their rows are often alike.
test "whichever button is pressed twice, on any screen, no row goes but the one that was chosen" {
  set_time_limit(3m)
  screen = each(screens)
  tab = open_kit_on(screen, Kit {})
  var rng = random.new(screen.height)
  for button in Button.all + List.filled(6, Button.remove_row) {
    owned =
      List.filled_by(1 + rng.below(10), _ => row_of(1 + rng.below(2), 100 + 50 * rng.below(3)))
    keep_kit(tab, Kit { sheet: Sheet { longer: 1000, shorter: 500 }, rows: owned })
    chosen = 1 + rng.below(owned.size)
    var expected = rows(tab)
    label: Text = match button {
      :remove_row => {
        _ = expected.remove(chosen - 1)
        "Remove row {chosen}"
      }
      :change_row => "Change row {chosen}"
      :add_row => {
        for field in ["Shortest (m)", "Longest (m)", "Count"] { tab.type(field, "6") }
        if expected.size < 10 { expected.push("6 of 6.00 m") }
        "Add a row"
      }
      :remove_sheet => "Remove the sheet"
    }

    press_twice(tab, screen, label, Duration.from_ms(rng.below(401)))
    expect tab.is_visible(css(".my-kit")) and rows(tab) == expected
  }
}

type Edit = save_sheet | add_row | change_row | remove_row

test "a tab that has missed a change to the kit takes no row but the one that was chosen" {
  set_time_limit(2m)
  (first, chosen, unseen) = (row_of(1, 100), row_of(2, 200), row_of(3, 300))
  newest = each([first, chosen, unseen][..], [chosen, unseen][..], [chosen][..])
  tab = open_kit()
  for edit_made in Edit.all {
    keep_kit(tab, Kit { rows: [first, chosen] })
    if edit_made == :change_row { tab.click("Change row 2") }
    tab.store(:local, "kit", json.encode(Kit { rows: newest }), is_heard: false)
    match edit_made {
      :save_sheet => enter_sheet(tab, "10", "5")
      :add_row | :change_row => enter_row(tab, "4", "4", "4")
      :remove_row => tab.click("Remove row 2")
    }

    // If the chosen row has moved, the tab just catches up.
    expected: List<PoleRow> = match edit_made {
      :add_row => newest + [row_of(4, 400)]
      :change_row if newest[0] == first => [first, row_of(4, 400), unseen]
      :remove_row if newest[0] == first => [first, unseen]
      else => newest
    }

    expect json.try_decode<Kit>(tab.stored(:local, "kit") else "")?.rows == expected
    expect rows(tab).size == expected.size and tab.is_visible("Add a row")
  }
}
