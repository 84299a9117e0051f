import test_tabs { BrowserTab, css }
import ../rules/furniture { Table }
import ../rules/lawn { Spot }
import ../rules/layouts { Layout }
import ../rules/plan { Plan }
import ../steps { column_of, handle, headline, open_with }

with test_tabs

fn is_green(tab: BrowserTab) -> Bool { tab.count(css(".banner.good")) == 1 }

fn moved(take plan: Plan, name: Str, x: Int, y: Int) -> Plan {
  index = plan.tables.find_where(table => table.name == name) else panic("there's no such table")
  plan.tables[index].spot = Spot { x, y }
  plan
}

fn peaks_with_cake_at(x: Int, y: Int) -> Plan { moved(Layout.peaks.plan(), "Cake", x, y) }

test "the banner isn't green with the cake under 1.2 m of headroom, or a pole through the buffet" {
  plan = each(peaks_with_cake_at(325, 425), moved(Layout.peaks.plan(), "Buffet", 1100, 750))
  expect not is_green(open_with(plan))
}

// The name, the verdict and the reasons in each row of the list of tables.
fn rows(tab: BrowserTab) -> List<Text> {
  (names, verdicts, notes) =
    (column_of(tab, "tables", 1), column_of(tab, "tables", 2), column_of(tab, "tables", 3))
  List.filled_by(names.size, i => "{names[i]}: {verdicts[i]}: {notes[i]}")
}

test "a table under low fabric has no room, and is listed before the dry ones" {
  tab = open_with(peaks_with_cake_at(325, 425))
  expect rows(tab)[..2]
    == ["Cake: No room: Stays dry. Only 1.2 m of headroom.", "Buffet: Dry: Stays dry."]
}

test "a table with a pole in it has no room, and one beside a pole is dry" {
  tab = open_with(peaks_with_cake_at(1675, 750))
  expect rows(tab)[0] == "Cake: No room: Stays dry. Pole 3 stands in it."
  tab.press_in(handle("Cake"), "right")
  expect rows(tab)[3] == "Cake: Dry: Stays dry." and is_green(tab)
}

test "a table has room once its headroom is enough to stand in" {
  tab = open_with(peaks_with_cake_at(1425, 400))
  expect rows(tab)[0] == "Cake: No room: Stays dry. Only 1.9 m of headroom." and not is_green(tab)
  tab.type("Room to stand", "190")
  expect rows(tab)[3] == "Cake: Dry: Stays dry." and is_green(tab)
}

test "a threatened table stays so if it has no room, and is listed before those that only lack room" {
  set_time_limit(2m)
  tab = open_with(moved(Layout.garden.plan(), "Table 2", 775, 775))
  expect rows(tab)[..4] == [
    "Buffet: Threatened: Splashed from edge F–G and tie-down G, 160 L an hour. Only 1.4 m of headroom.",
    "Cake: Threatened: Under puddle 1.",
    "Table 2: No room: Stays dry. Pole 1 stands in it.",
    "Bar: Dry: Stays dry.",
  ]
}

fn detail(tab: BrowserTab) -> Text { tab.texts(css(".banner p")).join("") }

test "if no table is threatened, the headline says which have no room" {
  tab = open_with(peaks_with_cake_at(1675, 750))
  expect headline(tab) == "Cake has no room" and detail(tab).starts_with("All the rain runs off.")
  both = open_with(moved(peaks_with_cake_at(1675, 750), "Buffet", 1100, 750))
  expect headline(both) == "Buffet and Cake have no room"
}

// The garden's tables, and then this many more that are on its pole.
fn garden_with_guests(count: Size) -> Plan {
  var plan = Layout.garden.plan()
  for name in ["Ann", "Bo", "Cy", "Di"][..count] {
    plan.tables.push(Table { name, kind: :cake, spot: Spot { x: 775, y: 775 } })
  }

  plan
}

test "the headline counts the tables with no room from four up, even if there's a puddle too" {
  set_time_limit(2m)
  (count, expected) =
    each((3, "Ann, Bo and Cy have no room"), (4, "4 of the 8 tables have no room"))
  var plan = garden_with_guests(count)
  plan.tables.retain(table => table.name is not "Buffet" | "Cake")
  tab = open_with(plan)
  expect headline(tab) == expected and detail(tab).starts_with("Rain pools in 1 puddle")
}

test "under a headline about threats, the text names each table that only lacks room" {
  set_time_limit(2m)

  // The buffet is too low to stand at as well, but its verdict is "Threatened".
  (plan, start) = each(
    (Layout.garden.plan(), "Rain pools"),
    (moved(Layout.garden.plan(), "Table 2", 775, 775), "Table 2 has no room. Rain pools"),
    (garden_with_guests(4), "Ann, Bo, Cy and Di have no room. Rain pools"),
  )
  tab = open_with(plan)
  expect headline(tab) == "Buffet and Cake are threatened" and detail(tab).starts_with(start)
}

test "on the plan, each verdict has a sign of its own, and not just a color" {
  tab = open_with(moved(Layout.garden.plan(), "Table 2", 775, 775))
  expect tab.texts(css("#pieces .cramped .name")) == ["Table 2"]
  expect tab.texts(css("#pieces .cramped .alarm")) == ["×"]
  expect tab.texts(css("#pieces .flagged .alarm")) == ["!", "!"]
  expect tab.texts(css("#pieces .dry .name")) == ["Bar", "Table 1", "Table 3"]
  expect tab.count(css("#pieces .dry .alarm")) == 0
}
