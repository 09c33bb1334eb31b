import test_tabs { BrowserTab, css, open_tab }
import ../playing { point, press_at }

with test_tabs

// The tree of each perch, and then its height and its food.
fn perches(tab: BrowserTab) -> List<Text> { tab.texts(css(".hung h3, .hung .yield")) }

const first_perches: List<Text> = ["Yew", "12 m · 13 food", "Plum pine", "8 m · 6 food"]

test "a click on a trunk hangs the spare perch, and one on the sky doesn't" {
  tab = open_tab("/")
  press_at(tab, 52.0, 12.0)
  tab.pointer_up()
  expect perches(tab) == first_perches

  press_at(tab, 69.0, 12.0)
  tab.pointer_up()
  expect perches(tab) == first_perches + ["Larch", "12 m · 9 food"]
}

test "a perch can be dragged past another, and stops at the top of its new tree" {
  tab = open_tab("/")
  press_at(tab, 12.0, 12.0)
  point(tab, 35.0, 14.0)
  point(tab, 46.0, 28.0)
  tab.pointer_up()
  expect perches(tab) == ["Plum pine", "8 m · 6 food", "Redwood", "23 m · 14 food"]
}

test "Escape puts a held perch back" {
  tab = open_tab("/")
  press_at(tab, 12.0, 12.0)
  point(tab, 23.0, 16.0)
  expect perches(tab)[0] == "Ginkgo"
  tab.press("escape")
  point(tab, 23.0, 10.0)
  tab.pointer_up()
  expect perches(tab) == first_perches
}

test "perches can be hung, raised and taken down without a pointer" {
  tab = open_tab("/")
  tab.click("Hang a perch on the Cypress")
  expect tab.is_disabled("Hang a perch on the Larch")
  tab.type("Cypress perch height", "16")
  tab.click("Take down the Yew perch")
  expect perches(tab) == ["Plum pine", "8 m · 6 food", "Cypress", "16 m · 14 food"]
  expect tab.texts(css("[aria-label=Cypress] li span")) == ["7", "4", "6", "9"]
}
