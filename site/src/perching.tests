import json
import test_tabs { css, open_tab }
import ./playing {
  advice_lines, click_trunk, date, first_cards, fly_weeks, larder_line, open_game, open_perches,
  perch_cards, point, press_at,
}
import ./rules/game { Game }
import ./samples { easy_round }

with test_tabs

test "a perch can be dragged past another, and stops at the top of its new tree" {
  tab = open_perches()
  press_at(tab, 23.0, 12.0)
  point(tab, 46.0, 14.0)
  point(tab, 58.0, 28.0)
  tab.pointer_up()
  expect perch_cards(tab) == ["Redwood", "10 m · 6 food", "Cypress", "18 m · 15 food"]
}

test "Escape puts a held perch back" {
  tab = open_perches()
  press_at(tab, 23.0, 12.0)
  point(tab, 12.0, 16.0)
  expect perch_cards(tab)[0] == "Yew"
  tab.press("escape")
  point(tab, 23.0, 10.0)
  tab.pointer_up()
  expect perch_cards(tab) == first_cards
}

test "with none to spare, a press takes the nearest perch, and Escape gives it back" {
  tab = open_perches()
  click_trunk(tab, :larch, 10)
  press_at(tab, 35.0, 10.0)
  tab.press("escape")
  tab.pointer_up()
  expect perch_cards(tab) == first_cards + ["Larch", "10 m · 7 food"]

  click_trunk(tab, :plum_pine, 10)
  expect tab.texts(css(".hung h3")) == ["Ginkgo", "Plum pine", "Larch"]
  expect larder_line(tab) == "+21 gathered, −16 eaten, 29 left"
  expect advice_lines(tab) == ["Plum and Fern will touch the ground. Lower the Larch perch to 6 m."]
}

test "a perch that's taken down while another is held stays down" {
  tab = open_perches()
  press_at(tab, 23.0, 14.0)
  tab.press_in("Take down the Redwood perch", "enter")
  tab.pointer_up()
  expect perch_cards(tab) == ["Ginkgo", "14 m · 8 food"]
}

// The week is flown with whatever the forest shows, and Fern gets round only by the larch.
test "a key does the same to the game whether a perch is still held or has been let go" {
  set_time_limit(180s)
  (across, control, key) = each(
    (69.0, "Fly the week", "enter"),
    (69.0, "Fly the season", "enter"),
    (23.0, "Take down the Ginkgo perch", "enter"),
    (69.0, "Redwood perch height", "right"),
    (23.0, "Hang a perch on the Yew", "enter"),
  )

  var games = List<Text?>(), shown = List<List<Text>>()
  for is_held in [true, false] {
    tab = open_perches()
    press_at(tab, across, 14.0)
    if not is_held { tab.pointer_up() }
    tab.press_in(control, key)
    if is_held { tab.pointer_up() }
    games.push(tab.stored(:local, "game"))
    shown.push(perch_cards(tab))
    tab.close()
  }

  expect games[0] == games[1] and games[0] != json.encode(Game(1))
  expect shown[0] == shown[1]
}

test "perches can't be moved in mid-flight" {
  tab = open_game(easy_round(8))
  tab.click("Fly the week")
  click_trunk(tab, :redwood, 20)
  tab.click("Skip")
  expect tab.has_text(css(".larder"), "+16 gathered")
}

test "two tabs play one game, and a change in one drops the other's drag" {
  set_time_limit(120s)
  one = open_game(easy_round(8))
  other = open_tab("/")
  press_at(one, 46.0, 20.0)
  other.click("Fly the week")
  one.pointer_up()
  fly_weeks(one, 1)
  for tab in [one, other] {
    expect date(tab) == "Year 1 · Spring 3" and tab.has_text(css(".larder"), "+16 gathered")
  }
}
