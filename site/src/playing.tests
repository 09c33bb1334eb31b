// Steps that the page tests share. The games that they start from are in samples.tests.
import json
import test_tabs { BrowserTab, css, open_blank_tab }
import ./rules/feather { Meal }
import ./rules/forest { Tree }
import ./rules/game { Game }

pub type Device = mouse | touch_screen

pub data Screen { device: Device, width: Int, height: Int }

pub fn Screen.new(device: Device, width: Int, height: Int) -> Screen {
  Screen { device, width, height }
}

const laptop = Screen(:mouse, 1280, 800)

// Loads the page with this text as its saved game.
pub fn open_saved(text: Str, screen: Screen = laptop) -> BrowserTab {
  tab = open_blank_tab()
  if screen.device == :touch_screen { tab.add_touch_screen() }
  tab.resize(screen.width, screen.height)
  tab.store(:local, "game", text)
  tab.set_frame_rate(4)
  tab.visit("/")
  tab
}

pub fn open_game(game: Game, screen: Screen = laptop) -> BrowserTab {
  open_saved(json.encode(game), screen: screen)
}

pub const unread_notice = "Your saved game couldn't be read, so this is a new one."

// The page hears of this as another tab's move.
pub fn save_elsewhere(tab: BrowserTab, game: Game) { tab.store(:local, "game", json.encode(game)) }

// The game as it's saved, which is what a reload would show.
pub fn saved_game(tab: BrowserTab) -> Game {
  json.decode<Game>(tab.stored(:local, "game") else panic("the test saved a game"))
}

// The canvas's pixel for a place in the forest, which is given in meters.
pub fn pixel_of(tab: BrowserTab, across: F64, up: F64) -> (F64, F64) {
  scale = tab.bounding_box(css("#forest")).width / 1200.0
  ((48.0 + across * 12.0) * scale, (480.0 - up * 16.0) * scale)
}

pub fn point(tab: BrowserTab, across: F64, up: F64) {
  (x, y) = pixel_of(tab, across, up)
  tab.point_at(css("#forest"), x, y)
}

pub fn press_at(tab: BrowserTab, across: F64, up: F64) {
  point(tab, across, up)
  tab.pointer_down()
}

pub fn click_trunk(tab: BrowserTab, tree: Tree, height: Int) {
  press_at(tab, F64(tree.x), F64(height))
  tab.pointer_up()
}

// Puts a finger on a pixel of the forest, slides it by so many pixels and lifts it. Returns how
// far down that scrolled the page.
pub fn slide(tab: BrowserTab, from: (F64, F64), right: F64, down: F64) -> F64 {
  (x, y) = from
  tab.finger_down(css("#forest"), x, y)
  top = forest_top(tab)
  if right != 0.0 or down != 0.0 { tab.finger_move(css("#forest"), x + right, y + down) }
  tab.finger_up()
  top - forest_top(tab)
}

pub fn forest_top(tab: BrowserTab) -> F64 { tab.bounding_box(css("#forest")).y }

// The height and the food of each perch, leaving out the faint one that a mouse is aiming at.
pub fn perch_labels(tab: BrowserTab) -> List<Text> {
  tab.texts(css(".perch-label:not(.faint) span"))
}

pub const first_labels: List<Text> = ["12 m", "7 food", "10 m", "6 food"]

// A new game, with the Perches tab open.
pub fn open_perches() -> BrowserTab {
  tab = open_game(Game(1))
  tab.click("Perches")
  tab
}

// What that tab says of each perch: its tree, and then its height and its food.
pub fn perch_cards(tab: BrowserTab) -> List<Text> { tab.texts(css(".hung h3, .hung .yield")) }

pub const first_cards: List<Text> = ["Ginkgo", "12 m · 7 food", "Redwood", "10 m · 6 food"]

pub fn fly_weeks(tab: BrowserTab, weeks: Int) {
  for _ in 0..weeks {
    tab.click("Fly the week")
    tab.click("Skip")
  }
}

pub fn larder(tab: BrowserTab) -> Text { tab.texts(css(".larder b"))[0] }

pub fn larder_line(tab: BrowserTab) -> Text { tab.texts(css(".larder small"))[0] }

pub fn advice_lines(tab: BrowserTab) -> List<Text> { tab.texts(css(".advice p")) }

pub fn date(tab: BrowserTab) -> Text { tab.texts(css(".date"))[0] }

pub fn wind_report(tab: BrowserTab) -> Text { tab.texts(css(".wind"))[0] }

pub fn serve(tab: BrowserTab, name: Str, meal: Meal) {
  tab.click(css("[aria-label=\"{name}'s meal\"] button:nth-child({Int(meal) + 1})"))
}

pub fn start_molt(tab: BrowserTab, name: Str) {
  tab.click("Look at {name}")
  tab.click("Molt now")
  tab.click("Molt")
}

// Lays a clutch from the pair that the Nest tab shows. Its eggs are numbered from 1.
pub fn lay_and_hatch(tab: BrowserTab, egg: Int) {
  tab.click("Nest")
  tab.click("Lay a clutch for 12 food")
  tab.click("Hatch egg {egg}")
}

// An attribute of each that matches in a row of 24, such as a year's bars or a molt's sockets.
pub fn attributes(tab: BrowserTab, selector: Str, name: Str) -> List<Text> {
  var found = List<Text>()
  for place in 1..=24 {
    item = css("{selector}:nth-child({place})")
    if tab.count(item) == 1 and tab.attribute(item, name) is some(text) { found.push(text) }
  }

  found
}
