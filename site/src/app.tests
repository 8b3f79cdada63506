import test_tabs { css, open_tab }

test "a century-old shell has a hundred bands on each plate, round the one it hatched with"
    with test_tabs {
  tab = open_tab("/")
  expect tab.count(css(".plate")) == 35 and tab.count(css(".plate .ring")) == 35 * 101
}
