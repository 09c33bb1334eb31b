import test_tabs { BrowserTab, css, wait }
import ./playing {
  Device, Screen, click_trunk, first_labels, open_game, perch_labels, pixel_of, save_elsewhere,
  saved_game,
}
import ./rules/forest { Tree }
import ./rules/game { Game }
import ./rules/nest
import ./samples { easy_round }

with test_tabs

test "a double click on Wait or Molt hangs no perch, and a click a second later does" {
  set_time_limit(120s)
  tab = open_game(Game(1), screen: Screen(:mouse, 1536, 730))
  for (answer, larder) in [("Wait", 24), ("Molt", 18)] {
    tab.click("Molt now")
    wait(1s)
    tab.double_click(answer)
    expect perch_labels(tab) == first_labels and tab.is_visible("Larder {larder} of 40")
  }

  wait(1s)
  click_trunk(tab, :larch, 10)
  expect perch_labels(tab) == first_labels + ["10 m", "7 food"]
}

// A second tap comes a little later than the first, and not quite in the same place.
fn press_twice(tab: BrowserTab, device: Device, target: Str) {
  if device == :mouse { return tab.double_click(target) }
  tab.hover(target)
  (button, page) = (tab.bounding_box(target), tab.bounding_box(css(".page")))
  tab.tap(target)
  wait(250ms)
  tab.finger_down(
    css(".page"),
    button.x + button.width / 2.0 - page.x - 8.0,
    button.y + button.height / 2.0 - page.y + 5.0,
  )
  tab.finger_up()
}

// What a stray press could change, besides the game: the tab, the picked feather and the dialogs.
fn surroundings(tab: BrowserTab) -> List<Text> {
  tab.texts(css("[role=tab][aria-selected=true], .molt [aria-pressed=true], dialog"))
}

// Between them, these put the buttons over the forest, the close-up and the Perches tab.
const screens = [
  Screen(:mouse, 1536, 730),
  Screen(:mouse, 1920, 1000),
  Screen(:touch_screen, 1536, 730),
  Screen(:touch_screen, 844, 390),
  Screen(:touch_screen, 390, 800),
]

test "a double press on any dialog's button does what one press does, and nothing else" {
  set_time_limit(300s)
  screen = screens[each(0..screens.size)]
  start = easy_round(12)
  tab = open_game(start, screen: screen)
  tab.click("Perches")
  before = surroundings(tab)
  for (question, answer) in [
    ("Molt now", "Wait"),
    ("Molt now", "Molt"),
    ("Release Soot", "Keep"),
    ("Release Soot", "Release"),
    ("New game", "Cancel"),
    ("New game", "Start over"),
    ("How to play", "Back to the forest"),
    ("", "Keep flying"),
  ] {
    var game = if question == "" { Game { ..start, goals_met: [:year_aloft] } } else { copy start }
    save_elsewhere(tab, game)
    if question != "" { tab.click(question) }
    wait(1s)
    press_twice(tab, screen.device, answer)
    match answer {
      "Molt" => game.start_molt(0)
      "Release" => nest.release(edit game, 0)
      "Start over" => game = Game(saved_game(tab).seed)
      else => {}
    }

    expect saved_game(tab) == game and surroundings(tab) == before
    wait(1s)
  }
}

test "a double click beside a dialog only closes it" {
  tab = open_game(Game(1), screen: Screen(:mouse, 1536, 730))
  (forest, (x, y)) = (tab.bounding_box(css("#forest")), pixel_of(tab, 12.0, 10.0))
  tab.click("How to play")
  wait(1s)
  guide = tab.bounding_box(css(".guide"))
  tab.point_at(css(".guide"), forest.x + x - guide.x, forest.y + y - guide.y)
  tab.double_click(css(".guide"))
  expect tab.count(css("dialog")) == 0 and perch_labels(tab) == first_labels
}

// A slider moves as soon as it's touched, with no click.
test "a double tap that closes a dialog leaves a slider under it alone" {
  tab = open_game(Game(1), screen: Screen(:touch_screen, 1900, 1200))
  tab.click("Perches")
  (slider, page) = (tab.bounding_box("Ginkgo perch height"), tab.bounding_box(css(".page")))
  (x, y) = (slider.x + 4.0, slider.y + slider.height / 2.0)
  tab.click("How to play")
  wait(1s)
  guide = tab.bounding_box(css(".guide"))
  tab.finger_down(css(".guide"), x - guide.x, y - guide.y)
  tab.finger_up()
  wait(250ms)
  tab.finger_down(css(".page"), x - page.x, y - page.y)
  tab.finger_up()
  expect tab.count(css("dialog")) == 0 and perch_labels(tab) == first_labels
}

// The forest moves up into the notice's place.
test "a double tap that dismisses a notice hangs no perch" {
  tab = open_game(Game(1), screen: Screen(:touch_screen, 390, 800))
  tab.store(:local, "game", "spoiled")
  tab.reload()
  press_twice(tab, :touch_screen, "Dismiss")
  expect not tab.is_visible("Dismiss") and perch_labels(tab) == first_labels
}

test "a click elsewhere works straight after an answer, and one in the same place a second later" {
  set_time_limit(120s)
  tab = open_game(Game(1), screen: Screen(:mouse, 1536, 730))
  for (tree, height, pause) in [(Tree.larch, 10, 0s), (Tree.nutmeg, 6, 1s)] {
    tab.click("Molt now")
    wait(1s)
    tab.click("Wait")
    wait(pause)
    click_trunk(tab, tree, height)
    expect perch_labels(tab)[4] == "{height} m"
  }
}
