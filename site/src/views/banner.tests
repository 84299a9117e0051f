import test_tabs { BrowserTab, css }
import ../rules/furniture { Table }
import ../rules/kit { Kit, Sheet }
import ../rules/lawn { Spot }
import ../rules/layouts { Layout }
import ../rules/plan { Plan }
import ../rules/samples { crossed_rig, peaks_rows, row_of, tie, with_table_at }
import ../steps {
  column_of, detail, handle, headline, is_green, keep_kit, open_with, open_with_kit, select,
  spot_of, table_rows, wait_for_verdict,
}

with test_tabs

fn peaks_with_cake_at(x: Int, y: Int) -> Plan { with_table_at(Layout.peaks.plan(), "Cake", x, y) }

test "the banner isn't green with the cake under 1.2 m of headroom, or a pole through the buffet" {
  plan = each(peaks_with_cake_at(325, 425), with_table_at(Layout.peaks.plan(), "Buffet", 1100, 750))
  expect not is_green(open_with(plan))
}

test "a table under low fabric has no room, and is listed before the dry ones" {
  tab = open_with(peaks_with_cake_at(325, 425))
  expect table_rows(tab)[..2]
    == ["Cake: No room: Stays dry. Only 1.2 m of headroom.", "Buffet: Dry: Stays dry."]
}

test "a table with a pole in it has no room, and one beside a pole is dry" {
  tab = open_with(peaks_with_cake_at(1675, 750))
  expect table_rows(tab)[0] == "Cake: No room: Stays dry. Pole 3 stands in it."
  tab.press_in(handle("Cake"), "right")
  expect table_rows(tab)[3] == "Cake: Dry: Stays dry." and is_green(tab)
}

test "a table has room once its headroom is enough to stand in" {
  tab = open_with(peaks_with_cake_at(1425, 400))
  expect table_rows(tab)[0] == "Cake: No room: Stays dry. Only 1.9 m of headroom."
    and not is_green(tab)
  tab.type("Room to stand", "190")
  expect table_rows(tab)[3] == "Cake: Dry: Stays dry." and is_green(tab)
}

test "a threatened table stays so if it has no room, and is listed before those that only lack room" {
  set_time_limit(2m)
  tab = open_with(with_table_at(Layout.garden.plan(), "Table 2", 775, 775))
  expect table_rows(tab)[..4] == [
    "Buffet: Threatened: Splashed from edge F–G and tie-down G, 160 L an hour. Only 1.4 m of headroom.",
    "Cake: Threatened: Under puddle 1.",
    "Table 2: No room: Stays dry. Pole 1 stands in it.",
    "Bar: Dry: Stays dry.",
  ]
}

test "if no table is threatened, the headline says which have no room" {
  tab = open_with(peaks_with_cake_at(1675, 750))
  expect headline(tab) == "Cake has no room" and detail(tab).starts_with("All the rain runs off.")
  both = open_with(with_table_at(peaks_with_cake_at(1675, 750), "Buffet", 1100, 750))
  expect headline(both) == "Buffet and Cake have no room"
}

// The garden's tables, and then this many more that are on its pole.
fn garden_with_guests(count: Size) -> Plan {
  var plan = Layout.garden.plan()
  for name in ["Ann", "Bo", "Cy", "Di"][..count] {
    plan.tables.push(Table { name, kind: :cake, spot: Spot { x: 775, y: 775 } })
  }

  plan
}

test "the headline counts the tables with no room from four up, even if there's a puddle too" {
  set_time_limit(2m)
  (count, expected) =
    each((3, "Ann, Bo and Cy have no room"), (4, "4 of the 8 tables have no room"))
  var plan = garden_with_guests(count)
  plan.tables.retain(table => table.name is not "Buffet" | "Cake")
  tab = open_with(plan)
  expect headline(tab) == expected and detail(tab).starts_with("Rain pools in 1 puddle")
}

test "under a headline about threats, the text names each table that only lacks room" {
  set_time_limit(2m)

  // The buffet is too low to stand at as well, but its verdict is "Threatened".
  (plan, start) = each(
    (Layout.garden.plan(), "Rain pools"),
    (with_table_at(Layout.garden.plan(), "Table 2", 775, 775), "Table 2 has no room. Rain pools"),
    (garden_with_guests(4), "Ann, Bo, Cy and Di have no room. Rain pools"),
  )
  tab = open_with(plan)
  expect headline(tab) == "Buffet and Cake are threatened" and detail(tab).starts_with(start)
}

test "on the plan, each verdict has a sign of its own, and not just a color" {
  tab = open_with(with_table_at(Layout.garden.plan(), "Table 2", 775, 775))
  expect tab.texts(css("#pieces .no-room .name")) == ["Table 2"]
  expect tab.texts(css("#pieces .no-room .alarm")) == ["×"]
  expect tab.texts(css("#pieces .flagged .alarm")) == ["!", "!"]
  expect tab.texts(css("#pieces .dry .name")) == ["Bar", "Table 1", "Table 3"]
  expect tab.count(css("#pieces .dry .alarm")) == 0
}

test "a pitch that outgrows the sheet loses its green banner, until the sheet is removed" {
  tab = open_with_kit(Layout.peaks.plan(), Kit { sheet: Sheet { longer: 2000, shorter: 1000 } })
  expect is_green(tab) and tab.has_text(css(".list-of-sheet"), "The pitch is 19.50 m by 11.00 m")
  expect not detail(tab).contains("The pitch") and tab.count(css(".sheet-outline")) == 0

  tab.press_in(handle("Tie-down B"), "up")
  expect column_of(tab, "tables", 2) == ["Dry", "Dry", "Dry", "Dry"]
  expect tab.count(css(".sheet-outline")) == 1
  expect headline(tab) == "Your kit can't make this pitch" and not is_green(tab)
  expect detail(tab).starts_with(
    "The pitch is 19.87 m by 11.24 m, and your sheet makes 18.00–22.00 m by 9.00–11.00 m."
  )

  tab.click("My kit")
  tab.click("Remove the sheet")
  tab.click("Close")
  expect is_green(tab) and headline(tab) == "Every table stays dry"
}

test "the banner names each support that has no pole, even if there are no tables" {
  var plan = Layout.sail.plan()
  if each(false, true) { plan.tables.clear() }
  tab = open_with_kit(plan, Kit { rows: [row_of(2, 100, 400), row_of(2, 400)] })
  expect is_green(tab) and not detail(tab).contains("No pole")
  keep_kit(tab, Kit { rows: [row_of(2, 100, 400), row_of(1, 400)] })
  expect headline(tab) == "Your kit can't make this pitch" and not is_green(tab)
  expect detail(tab).starts_with("No pole for Tie-down D. All the rain runs off.")
}

test "the banner gives both reasons if poles are short and the sheet doesn't fit" {
  kit = Kit { sheet: Sheet { longer: 3000, shorter: 3000 }, rows: peaks_rows() }
  expect detail(open_with_kit(Layout.peaks.plan(), kit)).starts_with(
    "No pole for Pole 2, Tie-down A, Tie-down E and Tie-down H. The pitch is 19.50 m by 11.00 m"
  )
}

test "a threat keeps the headline, and the kit changes neither the fabric, the rain nor a table" {
  tab = open_with(Layout.garden.plan())
  figures = css(":is(.list-of-tables, .list-of-rain) tbody tr")
  (before, contours) = (tab.texts(figures), tab.attribute(css(".contours"), "d"))
  keep_kit(tab, Kit { sheet: Sheet { longer: 1500, shorter: 1000 }, rows: [row_of(1, 100)] })
  expect headline(tab) == "Buffet and Cake are threatened"
  expect detail(tab).contains(
    "The pitch is 17.93 m by 11.93 m, and your sheet makes 13.50–16.50 m by 9.00–11.00 m."
  )

  expect before.size > 10 and tab.texts(figures) == before
  expect contours is not none and tab.attribute(css(".contours"), "d") == contours
}

test "with no verdict, the banner says nothing of the kit" {
  kit = Kit { sheet: Sheet { longer: 300, shorter: 300 }, rows: [row_of(3, 200)] }
  tab = open_with_kit(Plan { rig: crossed_rig() }, kit)
  expect headline(tab) == "No verdict: this can't be pitched"
  expect detail(tab) == "The fabric's edge crosses itself. Drag the tie-downs apart."
  expect tab.count(css(".banner button")) == 0
}

test "with no tables the headline says so, and the banner is only green if there's no puddle" {
  set_time_limit(2m)
  layout = each(Layout.sail, Layout.garden)
  tab = open_with(layout.plan())
  for table in layout.plan().tables {
    select(tab, table.name)
    tab.click("Remove")
  }

  expect headline(tab) == "There are no tables to keep dry yet"
  expect tab.is_visible("Add a table to see whether it stays dry.")
  if layout == :sail {
    expect is_green(tab) and tab.count(css(".banner button")) == 0
  } else {
    expect not is_green(tab) and tab.texts(css(".banner button")) == ["Prop up a puddle"]
  }
}

// An icon has no name on the page, so each is known by how its drawing starts.
table Picture | start: Str {
  rain_cloud  | "M4 14.899A7 7"
  umbrella    | "M12 13v7a2 2"
  triangle    | "M21.73 18l-8-14"
}

fn picture(tab: BrowserTab) -> Picture? {
  drawing = try tab.attribute(css(".banner > svg > path"), "d")
  Picture.all.first_where(it => drawing.starts_with(it.start))
}

test "the icon is a cloud if anything is wet, a triangle for any other fault, or else an umbrella" {
  set_time_limit(2m)
  huge = Kit { sheet: Sheet { longer: 3000, shorter: 3000 } }
  (plan, kit, expected) = each(
    (Layout.garden.plan(), Kit {}, Picture.rain_cloud),
    (Layout.peaks.plan(), Kit {}, Picture.umbrella),
    (peaks_with_cake_at(1675, 750), Kit {}, Picture.triangle),
    (Layout.peaks.plan(), huge, Picture.triangle),
    (Layout.garden.plan(), huge, Picture.rain_cloud),
  )
  expect picture(open_with_kit(plan, kit)) == expected
}

test "tie-downs that are under a meter apart get no verdict, and those just a meter apart get one" {
  set_time_limit(2m)
  var plan = Layout.sail.plan()
  plan.rig.ties[3].spot = Spot { x: 550, y: 325 }
  tab = open_with(plan)
  expect headline(tab) == "No verdict: this can't be pitched"
  expect detail(tab) == "Tie-downs D and A are less than a meter apart."

  tab.press_in(handle("Tie-down D"), "down")
  wait_for_verdict(tab)
  expect spot_of(tab, "Tie-down D") == "550 350" and headline(tab) == "Bar and Cake are threatened"
}
