import test_tabs { css, open_tab }

test "the building has one sandwich in it, and a strand for each layer" with test_tabs {
  tab = open_tab("/")
  expect tab.count(css(".layer")) == 4 and tab.count(css(".strand")) == 4
}
