import test_tabs { css, open_tab }

test "the chart shows each link's cost and load on an ordinary day" with test_tabs {
  tab = open_tab("/")
  expect tab.texts(css(".tag .cost"))
    == ["10", "25", "10", "20", "10", "10", "20", "10", "10", "20", "30", "40", "40"]
  expect tab.texts(css(".tag .reading"))
    == ["65%", "0%", "37%", "23%", "35%", "70%", "0%", "73%", "45%", "0%", "0%", "30%", "50%"]
}
