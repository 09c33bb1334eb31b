import json
import test_tabs { BrowserTab, css, open_tab }
import ./playing { date, fly_weeks, open_game, open_saved, serve, wind_report }
import ./samples { easy_round }

with test_tabs

test "the close-up gives the figures for Soot's wings, and each feather's story" {
  tab = open_tab("/")
  expect tab.texts(css(".figures b")) == ["92%", "100%", "4.0 : 1"]
  expect tab.texts(css(".figures small")) == ["0 weak", "level", "it thinks 4.6"]
  tab.click("Right leg 2")
  expect tab.is_visible("Right leg 2: sound, 90% long. Meals: enough, enough, enough.")
}

test "every tab fits a phone, a tablet and a small laptop" {
  set_time_limit(120s)
  tab = open_game(easy_round(8))
  for width in [390, 768, 1110] {
    tab.resize(width, 800)
    for topic in ["Perches", "Nest", "Goals", "Flock"] {
      tab.click(topic)
      expect not tab.overflows_horizontally(css("html"))
      expect not tab.overflows_horizontally(css(".desk"))
    }

    expect not tab.overflows_horizontally(css(".flock"))
  }
}

fn focused_tip(tab: BrowserTab) -> Text? {
  if tab.count(css(":focus")) == 1 { tab.attribute(css(":focus"), "data-tip") } else { none }
}

// Tabs down the page as far as the close-up's last button, and goes right from each tooltip for as
// long as that finds another.
fn tips_within_reach(tab: BrowserTab) -> Int {
  var reached = 0
  tab.focus("How to play")
  while not tab.is_focused("Release Soot") {
    var seen = Set<Text>()
    while focused_tip(tab) is some(tip) and not seen.has(tip) {
      seen.add(tip)
      tab.press("right")
    }

    reached += seen.size
    tab.press("tab")
  }

  reached
}

test "the keyboard reaches everything that has a tooltip" {
  set_time_limit(180s)
  var game = easy_round(8)
  nest.lay(edit game, 0, 1)
  tab = open_game(game)
  tab.click(each("Flock", "Perches", "Nest", "Goals"))
  expect tips_within_reach(tab) == tab.count(css("[data-tip], [title]"))
}

test "random play doesn't break the page" {
  set_time_limit(300s)
  tab = open_game(easy_round(8))
  expect tab.run_random_steps(60) succeeds
}

const notice = "Your saved game couldn't be read, so this is a new one."

test "a save that can't be read gets a notice, which lasts through a week but not a reload" {
  set_time_limit(120s)
  tab = open_saved(`{"week": 7`)
  expect date(tab) == "Year 1 · Spring 1" and tab.is_visible(notice)
  fly_weeks(tab, 1)
  expect tab.is_visible(notice)
  tab.click("Download the old save")
  expect tab.downloads().map(file => file.text()) == [`{"week": 7`]
  tab.reload()
  expect date(tab) == "Year 1 · Spring 2" and not tab.is_visible(notice)
}

fn later_game() -> Text { json.encode(Game { ..easy_round(8), week: 30 }) }

// Each text is either played on from, or handed back exactly as it was.
test "no saved text gives way to a new game without a notice, and no other text gets one" {
  set_time_limit(180s)
  whole = later_game()
  (text, is_readable) = each(
    (whole, true),
    (whole.replace(`"clear_weeks":0,`, ""), true),
    (whole.replace(`"week":30`, `"week":30,"from_a_later_version":1`), true),
    (Text(whole[..whole.size - 1]), false),
    (whole.replace(`"larder":24`, `"larder":41`), false),
    (whole.replace("ginkgo", "oak"), false),
    ("", false),
    ("null", false),
    ("\u{feff} <b>Fougère</b> 🪶\r\n\0\n", false),
  )

  tab = open_saved(text)
  expect date(tab) == (if is_readable { "Year 2 · Summer 1" } else { "Year 1 · Spring 1" })
  expect tab.is_visible(notice) == not is_readable
  if is_readable { return }

  serve(tab, "Soot", :feast)
  tab.click("Download the old save")
  expect tab.downloads().map(file => file.body) == [text.bytes]
}

// A page that already has a game goes on with it, so it has no new one to explain.
test "a save that's spoiled while the page is open gets a notice if the game on show is new" {
  set_time_limit(120s)
  has_game = each(true, false)
  tab = if has_game { open_saved(later_game()) } else { open_tab("/") }
  tab.store(:local, "game", "spoiled")
  serve(tab, "Soot", :feast)
  expect date(tab) == (if has_game { "Year 2 · Summer 1" } else { "Year 1 · Spring 1" })
  expect tab.is_visible(notice) == not has_game
}

test "only Dismiss takes the notice away, and a first visit has none" {
  set_time_limit(120s)
  expect not open_tab("/", browser: "new").is_visible(notice)

  tab = open_saved("spoiled")
  tab.click("Download the old save")
  tab.press("escape")
  tab.click("New game")
  tab.click("Start over")
  tab.store(:local, "game", later_game())
  tab.click("Download the old save")
  expect tab.is_visible(notice) and tab.downloads().map(file => file.text()) == ["spoiled"; 2]

  tab.click("Dismiss")
  fly_weeks(tab, 1)
  expect not tab.is_visible(notice) and not tab.is_visible("Download the old save")
}

// Nothing is saved under "game" until the first move, so the new game's luck has to be kept apart.
test "a new game's wind is the same after a reload and in another tab, even before any move" {
  set_time_limit(180s)
  is_spoiled = each(false, true)
  tab = if is_spoiled { open_saved("spoiled") } else { open_tab("/") }
  foretold = wind_report(tab)
  expect foretold.starts_with("Calm. ") and foretold.contains(" breeze in 2")
  for _ in 0..4 {
    tab.reload()
    expect wind_report(tab) == foretold and tab.is_visible(notice) == is_spoiled
  }

  expect wind_report(open_tab("/")) == foretold
  serve(tab, "Soot", :feast)
  tab.reload()
  expect wind_report(tab) == foretold
}

test "starting over draws new winds, and a reload keeps them" {
  set_time_limit(180s)
  tab = open_tab("/")
  var reports = Set<Text>()
  for _ in 0..4 {
    tab.click("New game")
    tab.click("Start over")
    foretold = wind_report(tab)
    tab.reload()
    expect wind_report(tab) == foretold
    reports.add(foretold)
  }

  expect reports.size > 1
}
