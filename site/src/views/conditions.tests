import test_tabs { css }
import ../steps { detail, headline, open_settled, table_rows }

with test_tabs

test "pulling the fabric tight empties the puddle" {
  tab = open_settled()
  tab.type("Fabric", "Drum tight")
  expect detail(tab).starts_with("All the rain runs off.")
    and headline(tab) == "Buffet is threatened"
}

test "in still air the drips fall short of the buffet" {
  tab = open_settled()
  expect tab.attribute(css(".splashes circle:first-child"), "r") == "75"
  tab.type("Wind", "Still")
  expect tab.attribute(css(".splashes circle:first-child"), "r") == "30"
  expect headline(tab) == "Cake is threatened"
}

test "a sloping lawn sends the water to the side that its label names" {
  tab = open_settled()
  tab.type("Lawn, across", "10")
  expect tab.is_visible("10% to right") and tab.count(css(".puddle")) == 0
  tab.type("Lawn, across", "0")
  tab.type("Lawn, down", "-10")
  expect tab.is_visible("10% to top") and tab.count(css(".puddle")) == 0
  board = tab.bounding_box(css("#pieces"))
  drips = tab.bounding_boxes(css(".drip"))
  expect 2 * drips.count(drip => drip.y < board.y + board.height / 2.0) > drips.size
}

test "asking for more room to stand leaves less of it" {
  tab = open_settled()
  expect detail(tab).ends_with("under 155.8 m² of the canopy's 180.3 m².")
  low_before = tab.attribute(css(".low"), "d")
  tab.type("Room to stand", "250")
  (_, rest) = detail(tab).cut_text("under ")
  expect ((rest else "").cut(' ').0.to_float() else 999.0) < 60.0
  expect tab.attribute(css(".low"), "d") != low_before
}

test "a drizzle changes the liters an hour, but not what a puddle holds" {
  set_time_limit(2m)
  tab = open_settled()
  tab.type("Rainfall", "Drizzle")
  expect table_rows(tab)[0]
    == "Buffet: Threatened: Splashed from edge F–G and tie-down G, 20 L an hour. Only 1.4 m of headroom."
  expect detail(tab).starts_with("Rain pools in 1 puddle, holding 587 L.")
  expect tab.texts(css(".list-of-rain > :last-child"))
    == ["That's 2,884 of the mesh's 2,884 cells, and 180 L an hour in 1 mm of rain."]
}
