import test_tabs { css, open_tab }

with test_tabs

test "the first visit draws the first lesson" {
  tab = open_tab("/")
  expect tab.count(css(".tile")) == 16 and tab.count(css(".building")) == 6
  expect tab.count(css("[data-cell='14'] .station")) == 1
  expect tab.attribute(css("[data-cell='14']"), "transform") == "translate(250 350)"
  expect tab.texts(css(".tile .person text")) == ["0", "3"]
}
