import test_tabs { BrowserTab, css }
import ../playing { open_game, point }
import ../rules/game { Game }

with test_tabs

fn perch_labels(tab: BrowserTab) -> List<Text> { tab.texts(css(".perch-label span")) }

test "every tree is named, and each perch has a label, as does one that's aimed at" {
  tab = open_game(Game(1))
  expect tab.texts(css(".names span"))
    == ["Roost", "Yew", "Ginkgo", "Plum pine", "Redwood", "Cypress", "Larch", "Nutmeg", "Roost"]
  expect perch_labels(tab) == ["12 m", "7 food", "10 m", "6 food"]
  point(tab, 69.0, 12.0)
  expect perch_labels(tab) == ["12 m", "7 food", "10 m", "6 food", "12 m", "9 food"]
  point(tab, 23.0, 16.0)
  expect perch_labels(tab) == ["12 m", "7 food", "10 m", "6 food"]
}
