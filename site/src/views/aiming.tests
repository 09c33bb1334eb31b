import test_tabs { BrowserTab, css }
import ../playing {
  Device, Screen, click_trunk, first_cards, first_labels, open_game, open_perches, perch_cards,
  perch_labels, pixel_of, point, press_at, save_elsewhere, saved_game, slide,
}
import ../rules/forest { Tree }
import ../rules/game { Game }
import ../samples { easy_round, perches_at }

with test_tabs

test "a click on a trunk hangs the spare perch, and one on the sky doesn't" {
  tab = open_perches()
  press_at(tab, 52.0, 12.0)
  tab.pointer_up()
  expect perch_cards(tab) == first_cards

  click_trunk(tab, :larch, 12)
  expect perch_cards(tab) == first_cards + ["Larch", "12 m · 9 food"]
}

test "a right click on a trunk hangs no perch" {
  tab = open_perches()
  point(tab, 69.0, 10.0)
  tab.right_click(css("#forest"))
  expect perch_cards(tab) == first_cards
}

test "a swipe up from a trunk scrolls the page, and hangs no perch" {
  set_time_limit(120s)
  (width, height) = each((844, 390), (390, 800))
  tab = open_game(Game(1), screen: Screen(:touch_screen, width, height))
  scrolled = slide(tab, pixel_of(tab, 35.0, 9.0), 0.0, -150.0)
  expect perch_labels(tab) == first_labels and tab.has_text(css(".larder"), "+13 gathered")
  expect scrolled > 100.0
  tab.reload()
  expect perch_labels(tab) == first_labels and tab.has_text(css(".larder"), "+13 gathered")
}

test "a tap hangs a perch, and a finger on a perch drags it without scrolling" {
  set_time_limit(120s)
  tab = open_game(Game(1), screen: Screen(:touch_screen, 844, 390))
  expect slide(tab, pixel_of(tab, 69.0, 10.0), 0.0, 0.0) == 0.0
  expect perch_labels(tab) == first_labels + ["10 m", "7 food"]

  (from, to) = (pixel_of(tab, 23.0, 12.0), pixel_of(tab, 23.0, 8.0))
  expect slide(tab, from, 0.0, to.1 - from.1) == 0.0
  expect perch_labels(tab) == ["8 m", "5 food", "10 m", "6 food", "10 m", "7 food"]
}

// The larch is 11 m from both the cypress and the nutmeg. Which of those gives up its perch goes by
// the order in which they're saved.
test "a tap saves the same game as a click, so the same perch is nearest in a tie" {
  set_time_limit(120s)
  device = each(Device.mouse, :touch_screen)
  tab = open_game(Game(1), screen: Screen(device, 1024, 600))
  for (tree, height) in [(Tree.nutmeg, 6), (:cypress, 6), (:larch, 6)] {
    if device == :mouse {
      click_trunk(tab, tree, height)
    } else {
      _ = slide(tab, pixel_of(tab, F64(tree.x), F64(height)), 0.0, 0.0)
    }
  }

  expect saved_game(tab).perches == perches_at([(:ginkgo, 12), (:cypress, 6), (:larch, 6)])
}

const touch_screens = [
  Screen(:touch_screen, 390, 800),
  Screen(:touch_screen, 844, 390),
  Screen(:touch_screen, 1024, 600),
]

fn saved_perches(tab: BrowserTab) -> List<Perch> { saved_game(tab).perches.all() }

// Every trunk is swiped at its foot, its middle and its top, straight and aslant, a long way and
// hardly at all. With three perches hung, a stray one would be taken from another tree.
test "a swipe up or down that begins away from the perches changes nothing" {
  set_time_limit(300s)
  screen = touch_screens[each(0..touch_screens.size)]
  game = each(Game(1), easy_round(17))
  tab = open_game(game, screen: screen)
  swipes = [(0.0, -60.0), (0.0, 60.0), (25.0, -50.0), (-25.0, 50.0), (0.0, -14.0)]
  var count = 0
  for tree in Tree.all {
    for up in [5, 11, tree.top] {
      if game.perches.on(tree) is some(perch) and (perch.height - up).abs() < 5 { continue }
      (right, down) = swipes[count % swipes.size]
      count += 1
      scrolled = slide(tab, pixel_of(tab, F64(tree.x), F64(up)), right, down)
      expect saved_perches(tab) == game.perches.all()
      expect tab.count(css(".perch-label")) == game.perches.all().size
      if down < -20.0 { expect scrolled > 20.0 }
      tab.scroll_by(css("#forest"), 0.0, -500.0)
    }
  }
}

test "a finger that begins within 16 px of a perch drags it, and one 24 px above or below doesn't" {
  set_time_limit(300s)
  screen = touch_screens[each(0..touch_screens.size)]
  tab = open_game(Game(1), screen: screen)
  for (right, down) in [
    (0.0, 15.0), (0.0, -15.0), (15.0, 0.0), (-10.0, 10.0), (0.0, 24.0), (0.0, -24.0),
  ] {
    save_elsewhere(tab, Game(1))
    ((x, y), (_, goal)) = (pixel_of(tab, 23.0, 12.0), pixel_of(tab, 23.0, 20.0))
    scrolled = slide(tab, (x + right, y + down), 0.0, goal - y - down)
    if down.abs() < 16.0 {
      expect saved_perches(tab)[0] == Perch { tree: :ginkgo, height: 20 } and scrolled == 0.0
    } else {
      expect saved_perches(tab) == Game(1).perches.all()
    }
  }
}

test "a tap hangs a perch where it was aimed, even if the finger slips" {
  set_time_limit(300s)
  screen = touch_screens[each(0..touch_screens.size)]
  tab = open_game(Game(1), screen: screen)
  slips = [(0.0, 0.0), (0.0, 2.0), (0.0, -2.0), (2.0, 0.0), (-1.0, 1.0)]
  for i, tree in Tree.all {
    // The second tap is close enough to the first's perch to take hold of it on a phone.
    for up in [6 + i, 8 + i] {
      (right, down) = slips[(i + up) % slips.size]
      _ = slide(tab, pixel_of(tab, F64(tree.x), F64(up)), right, down)
      expect saved_perches(tab).has(Perch { tree, height: up })
    }
  }
}

test "a finger that slides sideways from a trunk carries a perch, unless it's interrupted" {
  set_time_limit(120s)
  tab = open_game(Game(1), screen: Screen(:touch_screen, 390, 800))
  ((x, y), (goal, _)) = (pixel_of(tab, 58.0, 10.0), pixel_of(tab, 69.0, 10.0))
  tab.finger_down(css("#forest"), x, y)
  tab.finger_move(css("#forest"), goal, y)
  tab.cancel_touch()
  expect perch_labels(tab) == first_labels

  _ = slide(tab, (x, y), goal - x, 0.0)
  expect saved_perches(tab) == Game(1).perches.all() + [Perch { tree: :larch, height: 10 }]
}

test "two fingers on the trunks hang nothing, and a second doesn't disturb a drag" {
  set_time_limit(120s)
  tab = open_game(Game(1), screen: Screen(:touch_screen, 390, 800))
  (forest, yew, larch) = (css("#forest"), pixel_of(tab, 12.0, 10.0), pixel_of(tab, 69.0, 10.0))
  tab.finger_down(forest, yew.0, yew.1)
  tab.finger_down(forest, larch.0, larch.1, finger: 2)
  tab.finger_up()
  tab.finger_up(finger: 2)
  expect perch_labels(tab) == first_labels

  (from, to) = (pixel_of(tab, 23.0, 12.0), pixel_of(tab, 23.0, 8.0))
  tab.finger_down(forest, from.0, from.1)
  tab.finger_down(forest, larch.0, larch.1, finger: 2)
  tab.finger_move(forest, larch.0, larch.1 - 40.0, finger: 2)
  tab.finger_up(finger: 2)
  tab.finger_move(forest, to.0, to.1)
  tab.finger_up()
  expect perch_labels(tab) == ["8 m", "5 food", "10 m", "6 food"]
}
