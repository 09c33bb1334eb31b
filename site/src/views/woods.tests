import test_tabs { BrowserTab, css }
import ../playing { open_game, point, press_at }
import ../rules/game { Game }

with test_tabs

// The tree of each perch, and then its height and its food.
fn perches(tab: BrowserTab) -> List<Text> { tab.texts(css(".hung h3, .hung .yield")) }

fn open_perches() -> BrowserTab {
  tab = open_game(Game(1))
  tab.click("Perches")
  tab
}

const first_perches: List<Text> = ["Ginkgo", "12 m · 7 food", "Redwood", "10 m · 6 food"]

test "a click on a trunk hangs the spare perch, and one on the sky doesn't" {
  tab = open_perches()
  press_at(tab, 52.0, 12.0)
  tab.pointer_up()
  expect perches(tab) == first_perches

  press_at(tab, 69.0, 12.0)
  tab.pointer_up()
  expect perches(tab) == first_perches + ["Larch", "12 m · 9 food"]
}

test "a perch can be dragged past another, and stops at the top of its new tree" {
  tab = open_perches()
  press_at(tab, 23.0, 12.0)
  point(tab, 46.0, 14.0)
  point(tab, 58.0, 28.0)
  tab.pointer_up()
  expect perches(tab) == ["Redwood", "10 m · 6 food", "Cypress", "18 m · 15 food"]
}

test "Escape puts a held perch back" {
  tab = open_perches()
  press_at(tab, 23.0, 12.0)
  point(tab, 12.0, 16.0)
  expect perches(tab)[0] == "Yew"
  tab.press("escape")
  point(tab, 23.0, 10.0)
  tab.pointer_up()
  expect perches(tab) == first_perches
}

test "perches can be hung, raised and taken down without a pointer" {
  tab = open_perches()
  tab.click("Hang a perch on the Cypress")
  expect tab.is_disabled("Hang a perch on the Larch")
  tab.type("Cypress perch height", "16")
  tab.click("Take down the Ginkgo perch")
  expect perches(tab) == ["Redwood", "10 m · 6 food", "Cypress", "16 m · 14 food"]
  expect tab.texts(css("[aria-label=Cypress] li span")) == ["7", "4", "6", "9"]
}
