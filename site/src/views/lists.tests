import json
import test_tabs { BrowserTab, css, open_tab }
import ../rules/furniture { Table }
import ../rules/lawn { Slope, Spot }
import ../rules/layouts { Layout }
import ../rules/plan { Plan, Wind }
import ../rules/rig { Rig }
import ../rules/samples { crossed_rig, pole, round_rig, square_rig, tie, two_puddle_rig }
import ../steps {
  column_of, detail, headline, height_slider, is_green, open_settled, open_with, select,
}

with test_tabs

test "every pole and tie-down is listed with its height and its place" {
  set_time_limit(2m)
  tab = open_settled()
  select(tab, "Tie-down G")
  tab.type(height_slider(), "0")
  expect column_of(tab, "supports", 1).join(", ").replace("Tie-down ", "")
    == "Pole 1, A, B, C, D, E, F, G, H"
  expect column_of(tab, "supports", 2).join(" ").replace(" m", "")
    == "4.60 1.20 2.80 2.20 2.60 2.00 2.60 0.00 2.40"
  expect column_of(tab, "supports", 3)[..3] == ["7.75 m", "2.50 m", "11.00 m"]
  expect column_of(tab, "supports", 4)[..3] == ["7.75 m", "2.25 m", "1.50 m"]
  expect column_of(tab, "supports", 5)[6..8] == ["On an edge pole.", "Staked to the ground."]
}

test "the threatened tables are listed first, and are the ones marked on the plan" {
  tab = open_settled()
  expect column_of(tab, "tables", 1) == ["Buffet", "Cake", "Bar", "Table 1", "Table 2", "Table 3"]
  expect column_of(tab, "tables", 2) == ["Threatened", "Threatened", "Dry", "Dry", "Dry", "Dry"]
  expect column_of(tab, "tables", 3)[0].starts_with("Splashed from edge F–G and tie-down G, ")
  expect column_of(tab, "tables", 3)[1] == "Under puddle 1."
  expect tab.texts(css("#pieces .flagged .name")) == ["Buffet", "Cake"]
  expect tab.texts(css("#pieces .dry .name")) == ["Bar", "Table 1", "Table 2", "Table 3"]
  expect tab.count(css(".side-view .flagged")) == 2
}

test "the tables can be put in order of headroom" {
  set_time_limit(2m)
  tab = open_settled()
  tab.click(css(".list-of-tables th button", text: "Headroom"))
  expect column_of(tab, "tables", 1) == ["Buffet", "Cake", "Table 1", "Bar", "Table 3", "Table 2"]
}

fn numbers_in(tab: BrowserTab, column: Int) -> List<F64> {
  column_of(tab, "rain", column).map(text => {
    text.replace(",", "").cut(' ').0.to_float() else panic("it isn't a number")
  })
}

test "the rows of rain add up to the whole canopy, and their areas and flows follow from their cells" {
  tab = open_settled()
  tab.type("Rainfall", "Downpour")
  (cells, areas, flows) = (numbers_in(tab, 2), numbers_in(tab, 3), numbers_in(tab, 4))
  expect cells.size > 5 and cells.sum() == 2884.0
  expect tab.is_visible(
    "That's 2,884 of the mesh's 2,884 cells, and 5,768 L an hour in 32 mm of rain."
  )

  // There are 16 cells to a square meter, so each gets 2 L an hour.
  for i, count in cells {
    expect areas[i].is_near(count / 16.0, 0.051) and flows[i] == 2.0 * count
  }
}

test "until the fabric settles, only the supports are listed" {
  tab = open_tab("/")
  expect column_of(tab, "tables", 1).is_empty() and column_of(tab, "rain", 1).is_empty()
  expect column_of(tab, "supports", 5)[0] == "No verdict."
}

fn cake(name: Str, x: Int, y: Int) -> Table { Table { name, kind: :cake, spot: Spot { x, y } } }

// The number that follows a phrase in a sentence.
fn number_after(sentence: Str, phrase: Str) -> F64 {
  rest = sentence.cut_text(phrase).1 else panic("the phrase isn't there")
  rest.replace(",", "").cut(' ').0.to_float() else panic("no number follows it")
}

test "a round canopy's figures match the textbook's" {
  // The hem encloses 145.2 m², as a circle of radius 6.8 m would. So the fabric is a bowl that's
  // 0.05 × 6.8² / 4 = 58 cm deep, and holds half of its area times that, which is 42,000 L.
  tab = open_with(Plan { rig: round_rig(), tables: [cake("Cake", 1100, 750)] })
  (summary, puddle) = (detail(tab), column_of(tab, "rain", 1)[0])
  expect number_after(summary, "the canopy's ").is_near(145.2, 1.0)
  expect number_after(summary, "stand under ") == number_after(summary, "the canopy's ")
  expect number_after(summary, "holding ").is_near(42_000.0, 2000.0)
  expect number_after(puddle, "Holds ") == number_after(summary, "holding ")
  expect number_after(puddle, " L, ").is_near(58.0, 2.0)

  // The hem dips 3 cm between tie-downs, so the bottom of the bowl is just under 2.42 m.
  expect column_of(tab, "tables", 4)[0] is "2.3 m" | "2.4 m"
}

test "a table under the one low corner gets most of the rain, and the others say why they're flagged" {
  // There are 1,360 cells, or 85 m², which catch 680 L an hour.
  rig = Rig { ties: square_rig().ties[..2] + [tie(1500, 1200, 0)] + square_rig().ties[3..] }
  tables = [
    cake("Under", 1475, 1175), cake("Outside", 2000, 300), cake("Edge", 900, 350),
    cake("Inside", 800, 600),
  ]
  tab = open_with(Plan { rig, tables, standing_height: 150 })
  notes = column_of(tab, "tables", 3)
  expect headline(tab) == "Under, Outside and Edge are threatened"
  expect notes[0].starts_with("Not fully under the canopy. Splashed from tie-down C")
  expect 600.0 < number_after(notes[0], ", ") <= 680.0
  expect notes[1..] == [
    "Not fully under the canopy.",
    "So near the edge that rain blows in.",
    "Stays dry. Only 1.3 m of headroom.",
  ]
  expect column_of(tab, "tables", 4)[1] == "Open sky"
  expect tab.is_visible(
    "That's 1,360 of the mesh's 1,360 cells, and 680 L an hour in 8 mm of rain."
  )
}

test "the most tables that a plan can have are all listed" {
  tables = List.filled_by(40, i => cake("Cake", 100 + 50 * i, 100))
  tab = open_with(Plan { rig: square_rig(), tables })
  expect column_of(tab, "tables", 2).size == 40 and tab.is_disabled("Add a table")
  expect headline(tab) == "40 of the 40 tables are threatened"
}

test "each of several poles is listed with its own height, place and note" {
  poles = [pole(900, 600, 420), pole(950, 600, 150), pole(100, 125, 305)]
  tab = open_with(Plan { rig: square_rig(poles[..]) })
  expect column_of(tab, "supports", 1)[..4] == ["Pole 1", "Pole 2", "Pole 3", "Tie-down A"]
  expect column_of(tab, "supports", 2)[..4] == ["4.20 m", "1.50 m", "3.05 m", "2.00 m"]
  expect column_of(tab, "supports", 3)[..4] == ["9.00 m", "9.50 m", "1.00 m", "5.00 m"]
  expect column_of(tab, "supports", 4)[..4] == ["6.00 m", "6.00 m", "1.25 m", "2.00 m"]
  expect column_of(tab, "supports", 5)[..3]
    == ["Holds up the fabric.", "Too short to reach the fabric.", "Not under the fabric."]
}

test "each of two puddles has its own row and its own label, and threatens the table under it" {
  // The pole is left of the middle, so the puddle on the right is much the larger. The lawn falls
  // to the front, so both overflow there: the right one between E and F, and the left between F and
  // G.
  rig = Rig { ..two_puddle_rig(), poles: [pole(1000, 750, 400)] }
  tables = [cake("Left", 550, 1000), cake("Middle", 1000, 625), cake("Right", 1550, 900)]
  tab = open_with(Plan { rig, tables, slope: Slope { to_front: 1 } })
  expect headline(tab) == "Left and Right are threatened"
  expect column_of(tab, "tables", 3) == ["Under puddle 2.", "Under puddle 1.", "Stays dry."]
  expect tab.texts(css(".list-of-rain tbody b"))[..2] == ["Into puddle 1", "Into puddle 2"]
  expect column_of(tab, "rain", 2)[..2] == ["1,230", "832"]
  expect tab.texts(css(".list-of-rain small")) == [
    "Holds 1,520 L, 10 cm deep, then overflows at edge E–F.",
    "Holds 131 L, 3 cm deep, then overflows at edge F–G.",
  ]
  expect detail(tab).contains("Rain pools in 2 puddles, holding 1,651 L.")
  expect tab.count(css(".puddle")) == 2 and tab.count(css(".drip.overflow")) == 2
  expect tab.texts(css(".puddle-name[x='1563'][y='913']")) == ["Puddle 1"]
  expect tab.texts(css(".puddle-name[x='538'][y='1063']")) == ["Puddle 2"]
}

test "a buffet with only its end under the puddle is threatened, and has that end's headroom" {
  buffet = Table { name: "Buffet", kind: :buffet, spot: Spot { x: 1200, y: 850 } }
  tab = open_with(Plan { ..Layout.garden.plan(), tables: [buffet] })
  expect column_of(tab, "tables", 3) == ["Under puddle 1."]
    and column_of(tab, "tables", 4) == ["2.0 m"]
  expect tab.is_visible(
    "Fabric: firm. Lawn: level. Wind: breezy, which carries water 0.75 m. {no_judge_of_safety}"
  )
}

test "the banner is only green if there's no puddle, no table is threatened and each has room" {
  (height, x) = (each(150, 500), each(1000, 1100, 2000))
  tab = open_with(Plan {
    rig: square_rig([pole(1000, 700, height)]),
    tables: [cake("Cake", x, 700)],
  })

  is_clear = height == 500 and x == 1100
  expect tab.count(css(if is_clear { ".banner.good" } else { ".banner.bad" })) == 1
}

test "a cake under the second puddle is threatened, and its headroom of 2.09 m is rounded down" {
  tab = open_with(Plan { rig: two_puddle_rig(), tables: [cake("Cake", 1550, 750)] })
  expect headline(tab) == "Cake is threatened"
  expect column_of(tab, "tables", 3) == ["Under puddle 2."]
    and column_of(tab, "tables", 4) == ["2.0 m"]
}

test "the printout has the whole of the plan's name" {
  title = "The Old Rectory, Smith and Jones, north lawn, plan B"
  tab = open_with(Plan { ..Layout.garden.plan(), title })
  tab.resize(700, 1000)
  tab.set_printing(true)
  expect tab.is_visible(title)
}

test "nothing is cut off the printout, even with the longest names" {
  letter = each("W", "i ")
  var plan = Plan { ..Layout.garden.plan(), title: letter.repeat(60 / letter.size) }
  for edit table in plan.tables { table.name = letter.repeat(24 / letter.size) }

  tab = open_with(plan)
  tab.resize(700, 1000)
  tab.set_printing(true)

  // Paper can't scroll, as a field or a list can.
  expect not tab.is_visible(css("input, textarea")) and not tab.overflows_horizontally(css("html"))
  for box in tab.bounding_boxes(css("h1, h2, p, td")) { expect box.x + box.width <= 700.0 }
}

// What the lists of tables and of rain say in place of their rows.
fn excuses(tab: BrowserTab) -> List<Text> {
  tab.texts(css(":is(.list-of-tables, .list-of-rain) > h2 + p"))
}

test "if the hem crosses itself, the lists of tables and of rain say so, and give no verdict" {
  tab = open_with(Plan { ..Layout.garden.plan(), rig: crossed_rig() })
  reason = "The fabric's edge crosses itself. Drag the tie-downs apart."
  expect excuses(tab) == [reason, reason]
  expect column_of(tab, "tables", 1).is_empty() and column_of(tab, "rain", 1).is_empty()
}

test "the lists only say to wait while the banner does, and otherwise give the banner's reason" {
  tab = open_tab("/")
  waiting = "There's no verdict until the fabric has settled."
  expect headline(tab) == "No verdict yet" and excuses(tab) == [waiting, waiting]

  // Each tie-down in turn is put beside the next one, and then beyond the far side of the tent.
  for i, corner in square_rig().ties {
    (next, opposite) = (square_rig().ties[(i + 1) % 4].spot, square_rig().ties[(i + 2) % 4].spot)
    beyond = Spot {
      x: opposite.x + (next.x - corner.spot.x) / 4,
      y: opposite.y + (next.y - corner.spot.y) / 8,
    }

    for spot in [Spot { ..next, x: next.x + 25 }, beyond] {
      var rig = square_rig()
      rig.ties[i].spot = spot
      tab.store(:local, "plan", json.encode(Plan { rig }))
      reason = detail(tab)
      expect headline(tab) == "No verdict: this can't be pitched"
        and excuses(tab) == [reason, reason]
    }
  }
}

const no_judge_of_safety = "This plan doesn't say whether the tent is safe in wind."

fn conditions_line(tab: BrowserTab) -> Text {
  tab.texts(css(".list-of-tables .footnote", showing: "Wind:")).join("")
}

test "a green plan for a walled tent in a gust doesn't read as if the tent were safe" {
  tab = open_with(Plan { ..Layout.sail.plan(), walls: [0, 1, 2, 3], wind: :gusty })
  for is_printing in [false, true] {
    tab.set_printing(is_printing)
    expect is_green(tab)
    expect conditions_line(tab)
      == "Fabric: drum tight. Lawn: level. Wind: gusty, which carries water 1.50 m. "
        + no_judge_of_safety
  }
}

test "the wind is never given without that warning, on the screen or on paper, whatever the plan" {
  set_time_limit(2m)
  (width, is_printing) = each((1280, false), (360, false), (700, true))
  tab = open_tab("/")
  tab.resize(width, 1000)
  tab.set_printing(is_printing)
  expect headline(tab) == "No verdict yet" and conditions_line(tab).ends_with(no_judge_of_safety)

  var tangled = Layout.sail.plan()
  tangled.rig.ties.swap(0, 1)
  for plan in [Layout.sail.plan(), Layout.terrace.plan(), Plan { rig: square_rig() }, tangled] {
    for wind in Wind.all {
      walls: List<Size> = if wind == :breezy { [0, 1, 2, 3] } else { [] }
      tab.store(:local, "plan", json.encode(Plan { ..plan, wind, walls }))
      expect conditions_line(tab).contains("Wind: {wind.name}")
        and conditions_line(tab).ends_with(". {no_judge_of_safety}")
      expect not tab.overflows_horizontally(css(".list-of-tables > p"))
    }
  }
}
