import test_tabs { css, open_tab }

with test_tabs

test "the close-up gives the figures for Soot's wings, and each feather's story" {
  tab = open_tab("/")
  expect tab.texts(css(".figures b")) == ["92%", "100%", "4.0 : 1"]
  expect tab.texts(css(".figures small")) == ["0 weak", "level", "it thinks 4.6"]
  tab.click("Right leg 2")
  expect tab.is_visible("Right leg 2: sound, 90% long. Meals: enough, enough, enough.")
}
