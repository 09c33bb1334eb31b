import json
import test_tabs { css, open_tab }
import ./playing { date, open_saved, serve, unread_notice, wind_report }
import ./samples { easy_round, rider }

with test_tabs

// Nothing is saved under "game" until the first move, so the new game's luck has to be kept apart.
test "a new game's wind is the same after a reload and in another tab, even before any move" {
  set_time_limit(180s)
  is_spoiled = each(false, true)
  tab = if is_spoiled { open_saved("spoiled") } else { open_tab("/") }
  foretold = wind_report(tab)
  expect foretold.starts_with("Calm. ") and foretold.contains(" breeze in 2")
  for _ in 0..4 {
    tab.reload()
    expect wind_report(tab) == foretold and tab.is_visible(unread_notice) == is_spoiled
  }

  expect wind_report(open_tab("/")) == foretold
  serve(tab, "Soot", :feast)
  tab.reload()
  expect wind_report(tab) == foretold
}

test "starting over draws new winds, and a reload keeps them" {
  set_time_limit(180s)
  tab = open_tab("/")
  var reports = Set<Text>()
  for _ in 0..4 {
    tab.click("New game")
    tab.click("Start over")
    foretold = wind_report(tab)
    tab.reload()
    expect wind_report(tab) == foretold
    reports.add(foretold)
  }

  expect reports.size > 1
}

test "a game that was won before there was wind opens as it was, with every count at 0" {
  set_time_limit(120s)
  flock = List.filled_by(4, id => rider(id, 60, 0))
  won = Game { ..easy_round(8), week: 100, flock, goals_met: [:week_aloft, :chick, :year_aloft] }
  old_save = json.encode(won).replace(`,"gale_weeks":0`, "")
  expect not old_save.contains("gale") and json.try_decode<Game>(old_save) == won

  tab = open_saved(old_save)
  var winds = Set<(Text, Int, Int)>()
  for _ in 0..3 {
    expect date(tab) == "Year 5 · Spring 5" and tab.count(css(".alert, dialog")) == 0
    expect tab.texts(css(".aloft")) == ["60 wk"; 4] and tab.is_visible("Next: Storm riders")
    expect tab.texts(css(".family small")) == ["Pip 0", "Wisp 0", "Flint 0", "Moss 0"]
    expect tab.count(css(".year .east, .year .west")) >= 4 * 6
    winds.add((wind_report(tab), tab.count(css(".year .east")), tab.count(css(".year .west"))))
    tab.reload()
  }

  expect winds.size == 1
  tab.click("Goals")
  expect tab.texts(css(".met b")) == ["Off the ground", "Something hatched", "Airborne all year"]
}
