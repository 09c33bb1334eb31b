import test_tabs { BrowserTab, TestColor, css, wait }
import ../paint/motion
import ../playing { open_game, point, press_at }
import ../rules/game { Game }

with test_tabs

// The tree of each perch, and then its height and its food.
fn perches(tab: BrowserTab) -> List<Text> { tab.texts(css(".hung h3, .hung .yield")) }

fn open_perches() -> BrowserTab {
  tab = open_game(Game(1))
  tab.click("Perches")
  tab
}

const first_perches: List<Text> = ["Ginkgo", "12 m · 7 food", "Redwood", "10 m · 6 food"]

test "a click on a trunk hangs the spare perch, and one on the sky doesn't" {
  tab = open_perches()
  press_at(tab, 52.0, 12.0)
  tab.pointer_up()
  expect perches(tab) == first_perches

  press_at(tab, 69.0, 12.0)
  tab.pointer_up()
  expect perches(tab) == first_perches + ["Larch", "12 m · 9 food"]
}

test "a perch can be dragged past another, and stops at the top of its new tree" {
  tab = open_perches()
  press_at(tab, 23.0, 12.0)
  point(tab, 46.0, 14.0)
  point(tab, 58.0, 28.0)
  tab.pointer_up()
  expect perches(tab) == ["Redwood", "10 m · 6 food", "Cypress", "18 m · 15 food"]
}

test "Escape puts a held perch back" {
  tab = open_perches()
  press_at(tab, 23.0, 12.0)
  point(tab, 12.0, 16.0)
  expect perches(tab)[0] == "Yew"
  tab.press("escape")
  point(tab, 23.0, 10.0)
  tab.pointer_up()
  expect perches(tab) == first_perches
}

test "perches can be hung, raised and taken down without a pointer" {
  tab = open_perches()
  tab.click("Hang a perch on the Cypress")
  expect tab.is_disabled("Hang a perch on the Larch")
  tab.type("Cypress perch height", "16")
  tab.click("Take down the Ginkgo perch")
  expect perches(tab) == ["Redwood", "10 m · 6 food", "Cypress", "16 m · 14 food"]
  expect tab.texts(css("[aria-label=Cypress] li span")) == ["7", "4", "6", "9"]
}

fn plan_color(tab: BrowserTab, across: F64, up: F64) -> TestColor {
  (x, y) = playing.pixel_of(tab, across, up)
  tab.color_at(css("#plans"), x, y)
}

fn is_ground_marked(tab: BrowserTab) -> Bool {
  [70.0, 70.3, 70.6, 70.9].any(across => plan_color(tab, across, 0.0).r > 200)
}

// Soot leaps at 16.96 m and arrives at 11.26 m, and its path sags by a quarter of that drop.
test "the paths that are drawn are the ones that will be taken" {
  tab = open_game(Game(1))
  expect plan_color(tab, 11.5, 12.69).a == 255 and plan_color(tab, 11.5, 11.5).a == 0
  expect is_ground_marked(tab)
  press_at(tab, 69.0, 12.0)
  expect not is_ground_marked(tab)
}

test "an animal in the air has the same gaps as its close-up" {
  set_time_limit(120s)
  game = playing.lopsided_soot()
  tab = open_game(game)
  tab.click("Fly the week")
  wait(3250ms)
  journey = game.flock[0].journey(game.perches) else panic("Soot has fledged")
  (move, share) = motion.progress(motion.trip(journey, 0), 3.25) else panic("Soot isn't home yet")
  expect move.gait == :gliding

  // It's heading right and down, so its right wingtip trails below it. Its left one has molted.
  at = move.point_at(share)
  scale = tab.bounding_box(css("#forest")).width / 1200.0
  painted = [-1.0, 1.0].map(side => [2.1, 2.2, 2.3, 2.4, 2.5, 2.6, 2.7].any(angle => {
    (x, y) = (at.x + side * 44.0 * angle.cos(), at.y + side * 44.0 * angle.sin())
    tab.color_at(css("#forest"), x * scale, y * scale).a > 200
  }))

  expect painted == [false, true]
}
