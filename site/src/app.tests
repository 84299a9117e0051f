import test_tabs { becomes_true, css, open_tab }

test "there's no verdict and no water until the fabric has settled" with test_tabs {
  tab = open_tab("/")
  expect tab.is_visible("No verdict yet") and tab.count(css(".drip, .puddle, .low")) == 0
  expect becomes_true(3s, () => tab.is_visible("Buffet and Cake are threatened"))
  expect tab.count(css(".puddle")) == 1 and tab.count(css(".drip.overflow")) == 1
}
