import test_tabs { becomes_true, open_tab }

test "the fabric settles soon after the page opens" with test_tabs {
  tab = open_tab("/")
  expect tab.is_visible("The fabric is settling")
  expect becomes_true(3s, () => tab.is_visible("Settled"))
}
