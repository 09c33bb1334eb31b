import json
import test_tabs { BrowserTab, TestColor, css, wait }
import ../paint/gusts
import ../paint/motion { Move }
import ../paint/shapes { Point }
import ../paint/stage
import ../playing {
  Device, Screen, advice_lines, click_trunk, first_labels, fly_weeks, larder_line, open_game,
  perch_labels, pixel_of, point, press_at, save_elsewhere, saved_game, slide,
}
import ../rules/forest { Perch, Perches, Tree }
import ../rules/game { Game }
import ../samples {
  add_chick, east_breeze, easy_round, lopsided_soot, perches_at, spring_in, west_gale,
}

with test_tabs

// The tree of each perch, and then its height and its food.
fn perches(tab: BrowserTab) -> List<Text> { tab.texts(css(".hung h3, .hung .yield")) }

fn open_perches() -> BrowserTab {
  tab = open_game(Game(1))
  tab.click("Perches")
  tab
}

const first_perches: List<Text> = ["Ginkgo", "12 m · 7 food", "Redwood", "10 m · 6 food"]

test "a click on a trunk hangs the spare perch, and one on the sky doesn't" {
  tab = open_perches()
  press_at(tab, 52.0, 12.0)
  tab.pointer_up()
  expect perches(tab) == first_perches

  click_trunk(tab, :larch, 12)
  expect perches(tab) == first_perches + ["Larch", "12 m · 9 food"]
}

test "a perch can be dragged past another, and stops at the top of its new tree" {
  tab = open_perches()
  press_at(tab, 23.0, 12.0)
  point(tab, 46.0, 14.0)
  point(tab, 58.0, 28.0)
  tab.pointer_up()
  expect perches(tab) == ["Redwood", "10 m · 6 food", "Cypress", "18 m · 15 food"]
}

test "Escape puts a held perch back" {
  tab = open_perches()
  press_at(tab, 23.0, 12.0)
  point(tab, 12.0, 16.0)
  expect perches(tab)[0] == "Yew"
  tab.press("escape")
  point(tab, 23.0, 10.0)
  tab.pointer_up()
  expect perches(tab) == first_perches
}

test "with none to spare, a press takes the nearest perch, and Escape gives it back" {
  tab = open_perches()
  click_trunk(tab, :larch, 10)
  press_at(tab, 35.0, 10.0)
  tab.press("escape")
  tab.pointer_up()
  expect perches(tab) == first_perches + ["Larch", "10 m · 7 food"]

  click_trunk(tab, :plum_pine, 10)
  expect tab.texts(css(".hung h3")) == ["Ginkgo", "Plum pine", "Larch"]
  expect larder_line(tab) == "+21 gathered, −16 eaten, 29 left"
  expect advice_lines(tab) == ["Plum and Fern will touch the ground. Lower the Larch perch to 6 m."]
}

test "a right click on a trunk hangs no perch" {
  tab = open_perches()
  point(tab, 69.0, 10.0)
  tab.right_click(css("#forest"))
  expect perches(tab) == first_perches
}

test "perches can be hung, raised and taken down without a pointer" {
  tab = open_perches()
  tab.click("Hang a perch on the Cypress")
  expect tab.is_disabled("Hang a perch on the Larch")
  tab.type("Cypress perch height", "16")
  tab.click("Take down the Ginkgo perch")
  expect perches(tab) == ["Redwood", "10 m · 6 food", "Cypress", "16 m · 14 food"]
  expect tab.texts(css("[aria-label=Cypress] li span")) == ["7", "4", "6", "9"]
}

test "a swipe up from a trunk scrolls the page, and hangs no perch" {
  set_time_limit(120s)
  (width, height) = each((844, 390), (390, 800))
  tab = open_game(Game(1), screen: Screen(:touch_screen, width, height))
  scrolled = slide(tab, pixel_of(tab, 35.0, 9.0), 0.0, -150.0)
  expect perch_labels(tab) == first_labels and tab.has_text(css(".larder"), "+13 gathered")
  expect scrolled > 100.0
  tab.reload()
  expect perch_labels(tab) == first_labels and tab.has_text(css(".larder"), "+13 gathered")
}

test "a tap hangs a perch, and a finger on a perch drags it without scrolling" {
  set_time_limit(120s)
  tab = open_game(Game(1), screen: Screen(:touch_screen, 844, 390))
  expect slide(tab, pixel_of(tab, 69.0, 10.0), 0.0, 0.0) == 0.0
  expect perch_labels(tab) == first_labels + ["10 m", "7 food"]

  (from, to) = (pixel_of(tab, 23.0, 12.0), pixel_of(tab, 23.0, 8.0))
  expect slide(tab, from, 0.0, to.1 - from.1) == 0.0
  expect perch_labels(tab) == ["8 m", "5 food", "10 m", "6 food", "10 m", "7 food"]
}

// The larch is 11 m from both the cypress and the nutmeg. Which of those gives up its perch goes by
// the order in which they're saved.
test "a tap saves the same game as a click, so the same perch is nearest in a tie" {
  set_time_limit(120s)
  device = each(Device.mouse, :touch_screen)
  tab = open_game(Game(1), screen: Screen(device, 1024, 600))
  for (tree, height) in [(Tree.nutmeg, 6), (:cypress, 6), (:larch, 6)] {
    if device == :mouse {
      click_trunk(tab, tree, height)
    } else {
      _ = slide(tab, pixel_of(tab, F64(tree.x), F64(height)), 0.0, 0.0)
    }
  }

  expect saved_game(tab).perches == perches_at([(:ginkgo, 12), (:cypress, 6), (:larch, 6)])
}

const touch_screens = [
  Screen(:touch_screen, 390, 800),
  Screen(:touch_screen, 844, 390),
  Screen(:touch_screen, 1024, 600),
]

fn saved_perches(tab: BrowserTab) -> List<Perch> { saved_game(tab).perches.all() }

// Every trunk is swiped at its foot, its middle and its top, straight and aslant, a long way and
// hardly at all. With three perches hung, a stray one would be taken from another tree.
test "a swipe up or down that begins away from the perches changes nothing" {
  set_time_limit(300s)
  screen = touch_screens[each(0..touch_screens.size)]
  game = each(Game(1), easy_round(17))
  tab = open_game(game, screen: screen)
  swipes = [(0.0, -60.0), (0.0, 60.0), (25.0, -50.0), (-25.0, 50.0), (0.0, -14.0)]
  var count = 0
  for tree in Tree.all {
    for up in [5, 11, tree.top] {
      if game.perches.on(tree) is some(perch) and (perch.height - up).abs() < 5 { continue }
      (right, down) = swipes[count % swipes.size]
      count += 1
      scrolled = slide(tab, pixel_of(tab, F64(tree.x), F64(up)), right, down)
      expect saved_perches(tab) == game.perches.all()
      expect tab.count(css(".perch-label")) == game.perches.all().size
      if down < -20.0 { expect scrolled > 20.0 }
      tab.scroll_by(css("#forest"), 0.0, -500.0)
    }
  }
}

test "a finger that begins within 16 px of a perch drags it, and one 24 px above or below doesn't" {
  set_time_limit(300s)
  screen = touch_screens[each(0..touch_screens.size)]
  tab = open_game(Game(1), screen: screen)
  for (right, down) in [
    (0.0, 15.0), (0.0, -15.0), (15.0, 0.0), (-10.0, 10.0), (0.0, 24.0), (0.0, -24.0),
  ] {
    save_elsewhere(tab, Game(1))
    ((x, y), (_, goal)) = (pixel_of(tab, 23.0, 12.0), pixel_of(tab, 23.0, 20.0))
    scrolled = slide(tab, (x + right, y + down), 0.0, goal - y - down)
    if down.abs() < 16.0 {
      expect saved_perches(tab)[0] == Perch { tree: :ginkgo, height: 20 } and scrolled == 0.0
    } else {
      expect saved_perches(tab) == Game(1).perches.all()
    }
  }
}

test "a tap hangs a perch where it was aimed, even if the finger slips" {
  set_time_limit(300s)
  screen = touch_screens[each(0..touch_screens.size)]
  tab = open_game(Game(1), screen: screen)
  slips = [(0.0, 0.0), (0.0, 2.0), (0.0, -2.0), (2.0, 0.0), (-1.0, 1.0)]
  for i, tree in Tree.all {
    // The second tap is close enough to the first's perch to take hold of it on a phone.
    for up in [6 + i, 8 + i] {
      (right, down) = slips[(i + up) % slips.size]
      _ = slide(tab, pixel_of(tab, F64(tree.x), F64(up)), right, down)
      expect saved_perches(tab).has(Perch { tree, height: up })
    }
  }
}

test "a finger that slides sideways from a trunk carries a perch, unless it's interrupted" {
  set_time_limit(120s)
  tab = open_game(Game(1), screen: Screen(:touch_screen, 390, 800))
  ((x, y), (goal, _)) = (pixel_of(tab, 58.0, 10.0), pixel_of(tab, 69.0, 10.0))
  tab.finger_down(css("#forest"), x, y)
  tab.finger_move(css("#forest"), goal, y)
  tab.cancel_touch()
  expect perch_labels(tab) == first_labels

  _ = slide(tab, (x, y), goal - x, 0.0)
  expect saved_perches(tab) == Game(1).perches.all() + [Perch { tree: :larch, height: 10 }]
}

test "two fingers on the trunks hang nothing, and a second doesn't disturb a drag" {
  set_time_limit(120s)
  tab = open_game(Game(1), screen: Screen(:touch_screen, 390, 800))
  (forest, yew, larch) = (css("#forest"), pixel_of(tab, 12.0, 10.0), pixel_of(tab, 69.0, 10.0))
  tab.finger_down(forest, yew.0, yew.1)
  tab.finger_down(forest, larch.0, larch.1, finger: 2)
  tab.finger_up()
  tab.finger_up(finger: 2)
  expect perch_labels(tab) == first_labels

  (from, to) = (pixel_of(tab, 23.0, 12.0), pixel_of(tab, 23.0, 8.0))
  tab.finger_down(forest, from.0, from.1)
  tab.finger_down(forest, larch.0, larch.1, finger: 2)
  tab.finger_move(forest, larch.0, larch.1 - 40.0, finger: 2)
  tab.finger_up(finger: 2)
  tab.finger_move(forest, to.0, to.1)
  tab.finger_up()
  expect perch_labels(tab) == ["8 m", "5 food", "10 m", "6 food"]
}

test "a swipe up from a perch's slider only scrolls, and one along it sets the height" {
  set_time_limit(120s)
  tab = open_game(Game(1), screen: Screen(:touch_screen, 390, 800))
  tab.click("Perches")
  slider = "Ginkgo perch height"
  for (x, y, height) in [(4.0, -80.0, 12), (200.0, 10.0, 21), (4.0, -80.0, 21)] {
    tab.finger_down(slider, 4.0, 10.0)
    tab.finger_move(slider, x, y)
    tab.finger_up()
    expect saved_perches(tab)[0].height == height and tab.value(slider) == "{height}"
  }
}

test "the four canvases lie one on top of another" {
  tab = open_game(spring_in(east_breeze, []))
  expect tab.bounding_boxes(css(".woods canvas")) == [tab.bounding_box(css(".woods")); 4]
}

fn plan_color(tab: BrowserTab, across: F64, up: F64) -> TestColor {
  (x, y) = pixel_of(tab, across, up)
  tab.color_at(css("#plans"), x, y)
}

fn is_ground_marked(tab: BrowserTab) -> Bool {
  [70.0, 70.3, 70.6, 70.9].any(across => plan_color(tab, across, 0.0).r > 200)
}

// Soot leaps at 16.96 m and arrives at 11.26 m, and its path sags by a quarter of that drop.
test "the paths that are drawn are the ones that will be taken" {
  tab = open_game(Game(1))
  expect plan_color(tab, 11.5, 12.69).a == 255 and plan_color(tab, 11.5, 11.5).a == 0
  expect is_ground_marked(tab)
  press_at(tab, 69.0, 12.0)
  expect not is_ground_marked(tab)
}

fn opacity(tab: BrowserTab, canvas: Str, x: F64, y: F64) -> Int {
  scale = tab.bounding_box(css(canvas)).width / 1200.0
  tab.color_at(css(canvas), x * scale, y * scale).a
}

// How far out Soot's and Plum's wingtips are looked for, in pixels. Plum's feathers are shorter.
const reaches = [44.0, 38.0]

// Whether a glider's left and right wingtips are painted. Soot wobbles by 0.3 radians either way.
fn wingtips(tab: BrowserTab, canvas: Str, move: Move, share: F64, reach: F64) -> List<Bool> {
  (at, ahead) = (move.point_at(share), move.point_at(share + 0.01))
  heading = (ahead.y - at.y).atan2(ahead.x - at.x)
  least_opacity = if canvas == "#plans" { 100 } else { 200 }
  [-reach, reach].map(across => [-0.3, -0.2, -0.1, 0.0, 0.1, 0.2, 0.3].any(wobble => {
    angle = heading + wobble
    opacity(tab, canvas, at.x - across * angle.sin(), at.y + across * angle.cos()) > least_opacity
  }))
}

// Soot's left wingtip has molted. Plum's wings are whole, and it sets off half a second later.
test "an animal in the air has the same gaps as its close-up" {
  set_time_limit(120s)
  (rank, seconds, painted) = each((0, 3.25, [false, true]), (1, 2.75, [true, true]))
  game = lopsided_soot()
  tab = open_game(game)
  tab.click("Fly the week")
  wait(3250ms)
  journey = game.flock[rank].journey(game.perches, game.wind()) else panic("a founder has fledged")
  (move, share) =
    motion.progress(motion.trip(journey, rank), seconds) else panic("it isn't home yet")
  expect move.gait == :gliding
  expect wingtips(tab, "#forest", move, share, reaches[rank]) == painted
}

test "the faint likeness on a path has the gaps of the animal that's selected" {
  set_time_limit(120s)
  game = lopsided_soot()
  tab = open_game(game)
  for rank, painted in [[false, true], [true, true]] {
    tab.click("Look at {game.flock[rank].name}")
    journey =
      game.flock[rank].journey(game.perches, game.wind()) else panic("a founder has fledged")
    glide = motion.moves(journey).first_where(move => move.gait == :gliding) else panic("it glides")
    expect wingtips(tab, "#plans", glide, 0.28, reaches[rank]) == painted
  }
}

// The same for an animal at rest, whose folded wingtips are this many pixels from its spine.
fn folded_wingtips(tab: BrowserTab, at: Point, reach: F64) -> List<Bool> {
  [-reach, reach].map(
    across => [-4.0, -2.0, 0.0].any(
      down => opacity(tab, "#forest", at.x + across, at.y + down) > 100
    )
  )
}

test "animals at the roost have their own gaps, and a hatchling has no feathers" {
  set_time_limit(120s)
  var game = lopsided_soot()
  add_chick(edit game, 0, 1)
  tab = open_game(game)
  wait(250ms)
  expect folded_wingtips(tab, motion.resting_place(0, 0), 13.0) == [false, true]
  in_nest = stage.at(0.5, 10.6)
  expect folded_wingtips(tab, in_nest, 7.0) == [false, false]

  for _ in 0..2 { game.fly_week() }
  later = open_game(game)
  wait(250ms)
  expect folded_wingtips(later, in_nest, 7.0) == [true, true]
}

test "a perch that's taken down while another is held stays down" {
  tab = open_perches()
  press_at(tab, 23.0, 14.0)
  tab.press_in("Take down the Redwood perch", "enter")
  tab.pointer_up()
  expect perches(tab) == ["Ginkgo", "14 m · 8 food"]
}

// The week is flown with whatever the forest shows, and Fern gets round only by the larch.
test "a key does the same to the game whether a perch is still held or has been let go" {
  set_time_limit(180s)
  (across, control, key) = each(
    (69.0, "Fly the week", "enter"),
    (69.0, "Fly the season", "enter"),
    (23.0, "Take down the Ginkgo perch", "enter"),
    (69.0, "Redwood perch height", "right"),
    (23.0, "Hang a perch on the Yew", "enter"),
  )

  var games = List<Text?>(), shown = List<List<Text>>()
  for is_held in [true, false] {
    tab = open_perches()
    press_at(tab, across, 14.0)
    if not is_held { tab.pointer_up() }
    tab.press_in(control, key)
    if is_held { tab.pointer_up() }
    games.push(tab.stored(:local, "game"))
    shown.push(perches(tab))
    tab.close()
  }

  expect games[0] == games[1] and games[0] != json.encode(Game(1))
  expect shown[0] == shown[1]
}

// With reduced motion, the picture stays as it is at time 0. A barb trails behind each tip.
test "the arrows over each half point the way that its air moves, until the wind drops" {
  set_time_limit(180s)
  (wind, out, home) = each((east_breeze, -1.0, 1.0), (west_gale, 1.0, -1.0))
  tab = open_game(spring_in(wind, [(:redwood, 10)]))
  tab.set_reduced_motion(true)
  tab.reload()
  wait(500ms)
  plain = gusts.all(wind, 0.0).filter(gust => gust.opacity == 1.0)
  expect plain.any(gust => gust.tip.x < 600.0) and plain.any(gust => gust.tip.x > 600.0)
  for gust in plain {
    heading = if gust.tip.x < 600.0 { out } else { home }
    expect opacity(tab, "#air", gust.tip.x - heading * 10.3, gust.tip.y - 6.0) > 150
  }

  // Only a gale darkens the sky.
  expect (opacity(tab, "#air", 450.0, 20.0) > 0) == (wind == west_gale)
  fly_weeks(tab, 1)
  expect tab.count(css("#air")) == 0
}
