import test_tabs { css }
import ../playing { Screen, open_game, open_perches, perch_cards, saved_game }
import ../rules/game { Game }

with test_tabs

test "perches can be hung, raised and taken down without a pointer" {
  tab = open_perches()
  tab.click("Hang a perch on the Cypress")
  expect tab.is_disabled("Hang a perch on the Larch")
  tab.type("Cypress perch height", "16")
  tab.click("Take down the Ginkgo perch")
  expect perch_cards(tab) == ["Redwood", "10 m · 6 food", "Cypress", "16 m · 14 food"]
  expect tab.texts(css("[aria-label=Cypress] li span")) == ["7", "4", "6", "9"]
}

test "a swipe up from a perch's slider only scrolls, and one along it sets the height" {
  set_time_limit(120s)
  tab = open_game(Game(1), screen: Screen(:touch_screen, 390, 800))
  tab.click("Perches")
  slider = "Ginkgo perch height"
  for (x, y, height) in [(4.0, -80.0, 12), (200.0, 10.0, 21), (4.0, -80.0, 21)] {
    tab.finger_down(slider, 4.0, 10.0)
    tab.finger_move(slider, x, y)
    tab.finger_up()
    expect saved_game(tab).perches.all()[0].height == height and tab.value(slider) == "{height}"
  }
}
