import test_tabs { css, open_tab }

test "the page draws the first pattern" with test_tabs {
  tab = open_tab("/")
  expect tab.attribute(css("svg"), "aria-label") == "Kingfisher at noon"
  expect tab.count(css(".cartoon path")) > tab.count(css(".pane")) > 0
}
