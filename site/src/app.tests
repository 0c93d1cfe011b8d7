import test_tabs { css, open_tab }

with test_tabs

test "the stem is drawn over a ruler" {
  tab = open_tab("/")
  expect tab.count(css(".wood")) == 1
  expect tab.texts(css(".ruler text"))[..3] == ["0 m", "1 m", "2 m"]
}
