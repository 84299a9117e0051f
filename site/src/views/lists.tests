import test_tabs { BrowserTab, css, open_tab }
import ../steps { height_slider, column_of, open_settled, select }

with test_tabs

test "every pole and tie-down is listed with its height and its place" {
  tab = open_settled()
  select(tab, "Tie-down G")
  tab.type(height_slider(), "0")
  expect column_of(tab, "supports", 1).join(", ").replace("Tie-down ", "")
    == "Pole 1, A, B, C, D, E, F, G, H"
  expect column_of(tab, "supports", 2).join(" ").replace(" m", "")
    == "4.60 1.20 2.80 2.20 2.60 2.00 2.60 0.00 2.40"
  expect column_of(tab, "supports", 3)[..3] == ["7.75 m", "2.50 m", "11.00 m"]
  expect column_of(tab, "supports", 4)[..3] == ["7.75 m", "2.25 m", "1.50 m"]
  expect column_of(tab, "supports", 5)[6..8] == ["On an edge pole.", "Staked to the ground."]
}

test "the threatened tables are listed first, and are the ones marked on the plan" {
  tab = open_settled()
  expect column_of(tab, "tables", 1) == ["Buffet", "Cake", "Bar", "Table 1", "Table 2", "Table 3"]
  expect column_of(tab, "tables", 2) == ["Threatened", "Threatened", "Dry", "Dry", "Dry", "Dry"]
  expect column_of(tab, "tables", 3)[0].starts_with("Splashed from edge F–G and tie-down G, ")
  expect column_of(tab, "tables", 3)[1] == "Under puddle 1."
  expect tab.texts(css("#pieces .flagged .name")) == ["Buffet", "Cake"]
  expect tab.count(css(".side-view .flagged")) == 2
}

fn numbers_in(tab: BrowserTab, column: Int) -> List<F64> {
  column_of(tab, "rain", column).map(text => {
    text.replace(",", "").cut(' ').0.to_float() else panic("it isn't a number")
  })
}

test "the rows of rain add up to the whole canopy, and their areas and flows follow from their cells" {
  tab = open_settled()
  tab.type("Rainfall", "Downpour")
  (cells, areas, flows) = (numbers_in(tab, 2), numbers_in(tab, 3), numbers_in(tab, 4))
  expect cells.size > 5 and cells.sum() == 2884.0
  expect tab.is_visible(
    "That's 2,884 of the mesh's 2,884 cells, and 5,768 L an hour in 32 mm of rain."
  )

  // There are 16 cells to a square meter, so each gets 2 L an hour.
  for i, count in cells {
    expect areas[i].is_near(count / 16.0, 0.051) and flows[i] == 2.0 * count
  }
}

test "until the fabric settles, only the supports are listed" {
  tab = open_tab("/")
  expect column_of(tab, "tables", 1).is_empty() and column_of(tab, "rain", 1).is_empty()
  expect column_of(tab, "supports", 5)[0] == "No verdict."
}
