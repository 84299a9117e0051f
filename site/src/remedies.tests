import json
import test_tabs { BrowserTab, css }
import ./rules/furniture { Kind, Table }
import ./rules/kit { Kit }
import ./rules/lawn { Slope, Spot }
import ./rules/layouts { Layout }
import ./rules/placing/new_tie
import ./rules/plan { Plan, most_tables }
import ./rules/rig { Rig }
import ./rules/samples { crossed_rig, oblong_rig, peaks_rows, pole, row_of, tie, with_table_at }
import ./steps {
  column_of, detail, handle, headline, height_slider, is_green, keep_kit, open_settled, open_with,
  open_with_kit, select, spot_of, without_poles,
}

with test_tabs

// This is README.md's example.
test "propping up the puddle and moving the buffet leaves everything dry" {
  set_time_limit(2m)
  tab = open_settled()
  expect headline(tab) == "Buffet and Cake are threatened"
  expect detail(tab).starts_with("Rain pools in 1 puddle, holding 587 L.")
  tab.click("Prop up a puddle")
  expect headline(tab) == "Buffet is threatened" and tab.is_focused(handle("Pole 2"))
  expect detail(tab).starts_with("All the rain runs off.") and tab.value(height_slider()) == "350"
  tab.click("Find dry spots")
  expect headline(tab) == "Every table stays dry" and is_green(tab)
  expect not tab.is_visible("Find dry spots") and not tab.is_visible("Prop up a puddle")
}

test "if no pole helps, propping up says so, and leaves the plan, the selection and Undo alone" {
  tab = open_with(Plan { rig: oblong_rig() })
  select(tab, "Tie-down B")
  tab.press("right")
  tab.click("Undo")
  kept = tab.stored(:local, "plan")
  expect detail(tab).contains("holding 19 L.")

  tab.click("Prop up a puddle")
  expect detail(tab).contains("holding 19 L.")
  expect tab.has_text(css(".toast"), "No pole was found that helps. Try lowering a tie-down.")
  expect tab.count(css("#pieces .pole")) == 1 and tab.stored(:local, "plan") == kept
  expect tab.texts(css(".inspector h2")) == ["Tie-down B"]
  expect tab.is_disabled("Undo") and tab.is_enabled("Redo")
}

test "propping up needs a spare pole, and the toolbar doesn't" {
  rows = [row_of(8, 100, 300), row_of(1, 460)][..]
  tab = open_with_kit(Layout.garden.plan(), Kit { rows })
  tab.click("Prop up a puddle")
  expect tab.has_text(css(".toast"), "There's no spare pole in your kit.")
  expect detail(tab).contains("holding 587 L.") and tab.is_disabled("Undo")

  keep_kit(tab, Kit { rows: rows + [row_of(1, 400)] })
  tab.click("Prop up a puddle")
  expect column_of(tab, "supports", 1)[1] == "Pole 2"
    and column_of(tab, "supports", 2)[1] == "4.00 m"
  expect detail(tab).contains("All the rain runs off.") and without_poles(tab) == []
  tab.click("Add a pole")
  expect tab.is_focused(handle("Pole 3")) and without_poles(tab).size == 1
}

test "a spare pole that wouldn't reach the fabric isn't added" {
  spare = row_of(1, each(150, 50))
  rows = [row_of(1, 460), row_of(6, 200, 300), row_of(2, 100, 120), spare]
  tab = open_with_kit(Layout.garden.plan(), Kit { rows })
  tab.click("Prop up a puddle")
  expect tab.has_text(css(".toast"), "No pole was found that helps. Try lowering a tie-down.")
  expect tab.is_disabled("Undo")
}

test "finding dry spots moves only the threatened tables, as one step" {
  tab = open_settled()
  tab.click("Find dry spots")
  expect headline(tab) == "No table is threatened, but the fabric holds water"
  expect spot_of(tab, "Bar") == "1275 375"
  tab.click("Undo")
  expect headline(tab) == "Buffet and Cake are threatened" and tab.is_disabled("Undo")
}

test "finding dry spots moves a table that has no room, and no dry one" {
  // The cake is under low fabric or on a pole. The buffet is dry, but nearer to a pole than any
  // spot that would be found for it.
  var plan = Layout.peaks.plan()
  plan.tables[0].spot = Spot { x: 1100, y: 700 }
  plan.tables[3].spot = each(Spot { x: 325, y: 425 }, Spot { x: 1675, y: 750 })
  tab = open_with(plan)
  expect headline(tab) == "Cake has no room"
  tab.click("Find dry spots")
  expect headline(tab) == "Every table stays dry" and is_green(tab)
  expect plan.tables[..3].all(table => spot_of(tab, table.name) == "{table.spot.x} {table.spot.y}")
  expect not tab.is_visible("Find dry spots")
  tab.click("Undo")
  expect headline(tab) == "Cake has no room" and tab.is_disabled("Undo")
}

test "the page says so if there's no dry spot" {
  set_time_limit(2m)
  tab = open_settled()
  for letter in ["B", "C", "D", "E", "F", "H"] {
    select(tab, "Tie-down {letter}")
    tab.type(height_slider(), "100")
  }

  tab.click("Find dry spots")
  expect tab.has_text(css(".toast"), "There's no free, dry spot with room to stand for Buffet")
}

// Each table as it's kept, as in "Bar 1450 825 turned".
fn kept_tables(tab: BrowserTab) -> List<Text> {
  plan = json.try_decode<Plan>(tab.stored(:local, "plan") else "") else panic("no plan is kept")
  plan.tables.map(
    it => "{it.name} {it.spot.x} {it.spot.y}{if it.is_turned { " turned" } else { "" }}"
  )
}

fn messages(tab: BrowserTab) -> List<Text> {
  tab.texts(css(".toast")).map(it => it.replace(" ×", ""))
}

test "a table takes a spot that a later one has left, so a second press changes nothing" {
  plan = Plan { ..with_table_at(Layout.garden.plan(), "Buffet", 1300, 425), standing_height: 230 }
  tab = open_with(plan)
  for _ in 0..2 {
    tab.click("Find dry spots")
    expect kept_tables(tab) == [
      "Buffet 1125 325", "Bar 975 725", "Table 1 625 725", "Table 2 900 525", "Table 3 925 950",
      "Cake 1575 775",
    ]
    expect column_of(tab, "tables", 1)[0] == "Cake"
    expect column_of(tab, "tables", 2)[1..] == List.filled(5, Text("Dry"))
    expect Set.of(messages(tab))
      == Set.of([Text("There's no free, dry spot with room to stand for Cake.")])
  }

  tab.click("Undo")
  expect tab.stored(:local, "plan") == json.encode(plan) and tab.is_disabled("Undo")
}

// "Drinks sail", with tie-down A lowered to 1.10 m.
fn low_sail() -> Plan {
  var plan = Layout.sail.plan()
  plan.rig.ties[0].height = 110
  plan
}

test "a bar that has no spot the way that it lies is turned, in the same step to undo" {
  tab = open_with(low_sail())
  tab.click("Find dry spots")
  expect kept_tables(tab) == ["Bar 1450 825 turned", "Cake 1275 900"] and messages(tab) == []
  expect column_of(tab, "tables", 2) == ["Dry", "Dry"] and is_green(tab)
  tab.click("Undo")
  expect kept_tables(tab) == ["Bar 1000 625", "Cake 1275 900"] and tab.is_disabled("Undo")
}

test "a bar isn't turned into the spot that a later table can take as it is" {
  tab = open_with(Plan { ..low_sail(), standing_height: 250 })
  tab.click("Find dry spots")
  expect kept_tables(tab) == ["Bar 1000 625", "Cake 1400 1000"]
  expect column_of(tab, "tables", 1)[1] == "Cake" and column_of(tab, "tables", 2)[1] == "Dry"
  expect messages(tab) == ["There's no free, dry spot with room to stand for Bar."]
}

test "a buffet that has a spot the way that it lies isn't turned" {
  tab = open_with(with_table_at(Layout.peaks.plan(), "Buffet", 950, 350))
  tab.click("Find dry spots")
  expect kept_tables(tab)[0] == "Buffet 950 375"
}

test "two tables that are wet in the same place aren't sent to the same dry spot" {
  var plan = Layout.garden.plan()
  plan.tables = [plan.tables[5], plan.tables[5]]
  plan.tables[1].name = "Cheese"
  tab = open_with(plan)
  tab.click("Find dry spots")
  expect headline(tab) == "No table is threatened, but the fabric holds water"
  expect spot_of(tab, "Cake") != spot_of(tab, "Cheese")
}

test "using my poles sets the heights that it can, names the rest, and is one step to undo" {
  tab = open_with_kit(Layout.peaks.plan(), Kit { rows: peaks_rows() })
  before = column_of(tab, "supports", 2)
  tab.click(css(".banner button", text: "Use my poles"))
  expect column_of(tab, "supports", 2).join(" ").replace(" m", "")
    == "4.00 5.00 4.00 1.00 2.60 1.50 2.60 0.60 2.60 1.50 2.60"
  expect tab.has_text(
    css(".toast"),
    "No spare pole is near the height of Tie-down E and Tie-down H.",
  )
  expect column_of(tab, "loading", 3) == ["2", "0", "1", "3", "2", "1"]

  // A second press finds nothing to change, so it isn't a step.
  tab.click(css(".banner button", text: "Use my poles"))
  tab.click("Undo")
  expect column_of(tab, "supports", 2) == before and tab.is_disabled("Undo")
}

test "using my poles is offered with no verdict too, and only until every support has a pole" {
  tab = open_with_kit(Plan { rig: crossed_rig() }, Kit { rows: [row_of(3, 200), row_of(1, 250)] })
  tab.click("Use my poles")
  expect column_of(tab, "supports", 2) == ["2.00 m", "2.00 m", "2.00 m", "2.50 m"]
  expect without_poles(tab) == [] and tab.count(css(".toast")) == 0
  expect not tab.is_visible("Use my poles")
}

// The largest tent, which is nearly all puddle.
fn lawn_sized_rig() -> Rig {
  spots = [
    (0, 0), (1100, 0), (2200, 0), (2200, 750), (2200, 1500), (1100, 1500), (0, 1500), (0, 750),
  ]
  Rig { ties: spots[..].map(((x, y)) => tie(x, y, 400)) }
}

test "finding that there's no dry spot for forty tables doesn't freeze the page" {
  // The limit is what's tested. It allows each search 10 s, which leaves room for a busy machine.
  set_time_limit(60s)
  table = Table { name: "Guests", kind: :dining, spot: Spot { x: 0, y: 0 } }
  tab = open_with(Plan {
    rig: lawn_sized_rig(),
    tables: List.filled(most_tables, table),
    wind: :gusty,
  })

  for _ in 0..6 { tab.click("Find dry spots") }

  expect headline(tab) == "40 of the 40 tables are threatened" and tab.is_disabled("Undo")
}

test "no remedy freezes the largest plan, whatever is wrong with it" {
  // The tent is all puddle, has a ring of puddles, or is dry but too crowded.
  set_time_limit(60s)
  rig = each(
    lawn_sized_rig(),
    Rig { ..lawn_sized_rig(), poles: [pole(1100, 750, 450)] },
    Rig { ..lawn_sized_rig(), poles: [pole(700, 750, 600), pole(1500, 750, 600)], tension: :tight },
  )
  tables = List.filled_by(most_tables, i => {
    Table { name: "Guests", kind: Kind.all[i % 4], spot: Spot { x: 0, y: 0 }, is_turned: i % 8 < 2 }
  })

  tab = open_with(Plan { rig, tables, wind: :gusty })
  for _ in 0..8 { tab.click("Find dry spots") }

  tab.click("Add a pole")
  expect tab.count(css("#pieces .pole")) == rig.poles.size + 1
}

test "as many bars are turned as will fit, on the largest plan" {
  // This tent is a comb, whose teeth are too narrow for a bar to lie across.
  set_time_limit(4m)
  spots = [
    (0, 0), (2200, 0), (2200, 1500), (1850, 1500), (1850, 150), (1600, 150), (1600, 1500),
    (1200, 1500), (1200, 150), (1000, 150), (1000, 1500), (600, 1500), (600, 150), (400, 150),
    (400, 1500), (0, 1500),
  ]
  tab = open_with(Plan {
    rig: Rig { ties: spots[..].map(((x, y)) => tie(x, y, 400)), tension: :tight },
    tables: List.filled(most_tables, Table { name: "Bar", kind: :bar, spot: Spot { x: 0, y: 0 } }),
    slope: Slope { to_front: 10 },
  })

  tab.click("Find dry spots")
  expect kept_tables(tab).count(it => it.ends_with("turned")) == 11
  expect headline(tab) == "29 of the 40 tables are threatened"
}

// It has as many supports as a plan can take with a prop, and is nearly all puddle.
fn crowded_rig() -> Rig {
  var plan = Plan { rig: lawn_sized_rig() }
  for edge in 0..8 { plan = new_tie.with_tie(plan, 2 * edge) }

  Rig { ..plan.rig, poles: List.filled_by(11, i => pole(100 + 200 * i, 300, 150 + 5 * i)) }
}

test "neither remedy freezes the largest plan with the largest kit" {
  set_time_limit(2m)
  rows = List.filled_by(10, i => row_of(30, 150 + 35 * i, 180 + 35 * i))
  tab = open_with_kit(Plan { rig: crowded_rig() }, Kit { rows })
  tab.click("Prop up a puddle")
  expect tab.count(css("#pieces .pole")) == 12 and without_poles(tab) == []

  keep_kit(tab, Kit { rows: List.filled_by(10, i => row_of(1, 310 + 5 * i, 350 + 5 * i)) })
  tab.click(css(".banner button", text: "Use my poles"))
  expect column_of(tab, "loading", 3) == List.filled(10, Text("1"))
}
