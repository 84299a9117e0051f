import test_tabs { BrowserTab, becomes_true, css, open_tab }
import ./steps { Screen, handle, headline, open_on, open_settled, point_at_lawn, spot_of }

with test_tabs

test "there's no verdict and no water until the fabric has settled" {
  tab = open_tab("/")
  expect tab.is_visible("No verdict yet") and tab.count(css(".drip, .puddle, .low")) == 0
  expect becomes_true(3s, () => tab.is_visible("Buffet and Cake are threatened"))
  expect tab.count(css(".puddle")) == 1 and tab.count(css(".drip.overflow")) == 1
}

fn pick_up(tab: BrowserTab, x: F64, y: F64) {
  point_at_lawn(tab, x, y)
  tab.pointer_down()
}

test "dragging the buffet out of the drips clears it, and the whole drag is one step to undo" {
  tab = open_settled()
  pick_up(tab, 675.0, 1150.0)
  point_at_lawn(tab, 900.0, 600.0)
  point_at_lawn(tab, 1755.0, 445.0)
  expect headline(tab) == "Cake is threatened"
  tab.pointer_up()
  point_at_lawn(tab, 100.0, 100.0)
  expect spot_of(tab, "Buffet") == "1650 450"

  tab.click("Undo")
  expect spot_of(tab, "Buffet") == "575 1150" and tab.is_disabled("Undo")
  expect headline(tab) == "Buffet and Cake are threatened"
  tab.click("Redo")
  expect spot_of(tab, "Buffet") == "1650 450" and tab.is_disabled("Redo")
}

test "the verdict follows a pole while it's still being dragged" {
  tab = open_settled()
  pick_up(tab, 775.0, 775.0)
  point_at_lawn(tab, 1400.0, 775.0)
  expect spot_of(tab, "Pole 1") == "1400 775"
  expect headline(tab) == "Buffet is threatened"
}

test "a piece can be dragged straight after the plan is named, and each is a step to undo" {
  set_time_limit(2m)
  tab = open_settled()
  tab.type("Name of this plan", "Old Rectory")
  pick_up(tab, 775.0, 775.0)
  point_at_lawn(tab, 1400.0, 775.0)
  tab.pointer_up()
  expect spot_of(tab, "Pole 1") == "1400 775"
  tab.click("Undo")
  expect spot_of(tab, "Pole 1") == "775 775" and tab.value("Name of this plan") == "Old Rectory"
}

test "a press that moves nothing selects the piece, and leaves nothing to undo" {
  tab = open_settled()
  pick_up(tab, 775.0, 775.0)
  tab.pointer_up()
  expect tab.attribute(handle("Pole 1"), "aria-pressed") == "true" and tab.is_disabled("Undo")
  pick_up(tab, 60.0, 60.0)
  expect tab.attribute(handle("Pole 1"), "aria-pressed") == "false"
}

test "a tie-down can't be dragged off the lawn" {
  tab = open_settled()
  pick_up(tab, 250.0, 225.0)
  point_at_lawn(tab, -30.0, 100.0)
  expect spot_of(tab, "Tie-down A") == "0 100"
}

test "a crossed hem gets no verdict until it's uncrossed" {
  tab = open_settled()
  pick_up(tab, 1100.0, 150.0)
  point_at_lawn(tab, 700.0, 1475.0)
  expect headline(tab) == "No verdict: this can't be pitched"
  expect tab.count(css(".drip, .puddle, .low, .flagged, .dry")) == 0
  point_at_lawn(tab, 1100.0, 150.0)
  expect headline(tab) == "Buffet and Cake are threatened"
}

test "a second finger doesn't steal a drag, and a canceled touch puts the piece back" {
  tab = open_on(Screen { is_touched: true })
  tab.finger_down(css("#pieces"), 1275.0, 375.0)
  tab.finger_down(css("#pieces"), 1575.0, 775.0, finger: 2)
  tab.finger_move(css("#pieces"), 50.0, 50.0, finger: 2)
  tab.finger_up(finger: 2)
  expect spot_of(tab, "Cake") == "1575 775" and spot_of(tab, "Bar") == "1275 375"
  tab.finger_move(css("#pieces"), 300.0, 300.0)
  expect spot_of(tab, "Bar") != "1275 375"
  tab.cancel_touch()
  expect spot_of(tab, "Bar") == "1275 375" and tab.is_disabled("Undo")
}

test "Escape cancels a drag, and Delete is ignored during one" {
  tab = open_settled()
  pick_up(tab, 775.0, 775.0)
  point_at_lawn(tab, 1400.0, 775.0)
  tab.press("delete")
  tab.press("escape")
  point_at_lawn(tab, 1500.0, 500.0)
  tab.pointer_up()
  expect spot_of(tab, "Pole 1") == "775 775" and tab.is_disabled("Undo")
}

test "the page fits a phone" {
  tab = open_settled()
  tab.resize(360, 740)
  tab.click(handle("Buffet"))
  expect not tab.overflows_horizontally(css("html"))
}

test "random use never breaks the page" {
  set_time_limit(3m)
  open_settled().run_random_steps(60)
}

test "the help opens and closes" {
  tab = open_tab("/")
  tab.click("Help")
  expect tab.is_visible("Turn a table")
  tab.click("Close")
  expect not tab.is_visible("Turn a table")
}
