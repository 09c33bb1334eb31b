import json
import test_tabs { open_tab }
import ../playing { date, fly_weeks, open_saved, serve, unread_notice }
import ../rules/game { Game }
import ../samples { easy_round }

with test_tabs

test "a save that can't be read gets a notice, which lasts through a week but not a reload" {
  set_time_limit(120s)
  tab = open_saved(`{"week": 7`)
  expect date(tab) == "Year 1 · Spring 1" and tab.is_visible(unread_notice)
  fly_weeks(tab, 1)
  expect tab.is_visible(unread_notice)
  tab.click("Download the old save")
  expect tab.downloads().map(file => file.text()) == [`{"week": 7`]
  tab.reload()
  expect date(tab) == "Year 1 · Spring 2" and not tab.is_visible(unread_notice)
}

fn later_game() -> Text { json.encode(Game { ..easy_round(8), week: 30 }) }

// Each text is either played on from, or handed back exactly as it was.
test "no saved text gives way to a new game without a notice, and no other text gets one" {
  set_time_limit(180s)
  whole = later_game()
  (text, is_readable) = each(
    (whole, true),
    (whole.replace(`"clear_weeks":0,`, ""), true),
    (whole.replace(`"week":30`, `"week":30,"from_a_later_version":1`), true),
    (Text(whole[..whole.size - 1]), false),
    (whole.replace(`"larder":24`, `"larder":41`), false),
    (whole.replace("ginkgo", "oak"), false),
    (`{"week": -1}`, false),
    ("", false),
    ("null", false),
    ("\u{feff} <b>Fougère</b> 🪶\r\n\0\n", false),
  )

  tab = open_saved(text)
  expect date(tab) == (if is_readable { "Year 2 · Summer 1" } else { "Year 1 · Spring 1" })
  expect tab.is_visible(unread_notice) == not is_readable
  if is_readable { return }

  serve(tab, "Soot", :feast)
  tab.click("Download the old save")
  expect tab.downloads().map(file => file.body) == [text.bytes]
}

// A page that already has a game goes on with it, so it has no new one to explain.
test "a save that's spoiled while the page is open gets a notice if the game on show is new" {
  set_time_limit(120s)
  has_game = each(true, false)
  tab = if has_game { open_saved(later_game()) } else { open_tab("/") }
  tab.store(:local, "game", "spoiled")
  serve(tab, "Soot", :feast)
  expect date(tab) == (if has_game { "Year 2 · Summer 1" } else { "Year 1 · Spring 1" })
  expect tab.is_visible(unread_notice) == not has_game
}

test "only Dismiss takes the notice away, and a first visit has none" {
  set_time_limit(120s)
  expect not open_tab("/", browser: "new").is_visible(unread_notice)

  tab = open_saved("spoiled")
  tab.click("Download the old save")
  tab.press("escape")
  tab.click("New game")
  tab.click("Start over")
  tab.store(:local, "game", later_game())
  tab.click("Download the old save")
  expect tab.is_visible(unread_notice)
    and tab.downloads().map(file => file.text()) == ["spoiled"; 2]

  tab.click("Dismiss")
  fly_weeks(tab, 1)
  expect not tab.is_visible(unread_notice) and not tab.is_visible("Download the old save")
}
