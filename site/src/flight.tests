import test_tabs { css, wait }
import ./playing { advice_lines, date, fly_weeks, open_game, wind_report }
import ./samples { easy_round }

with test_tabs

// The trees give 5, 5 and 6. Soot climbs under 24 m and needs 4, and the others climb more and
// need 5.
test "a week plays out, and leaves the larder as forecast" {
  set_time_limit(120s)
  tab = open_game(easy_round(8))
  expect tab.texts(css(".larder > *")) == ["Larder 24 of 40", "+16 gathered, −14 eaten, 26 left"]
  tab.click("Fly the week")
  wait(2s)
  expect date(tab) == "Year 1 · Spring 1"
  wait(10s)
  expect date(tab) == "Year 1 · Spring 2" and tab.is_visible("Larder 26 of 40")
}

test "a reload in mid-flight counts the week once" {
  tab = open_game(easy_round(8))
  tab.click("Fly the week")
  tab.reload()
  expect date(tab) == "Year 1 · Spring 2" and not tab.is_visible("Skip")
}

test "flying the season stops for a molt, and at the season's end" {
  set_time_limit(120s)
  tab = open_game(easy_round(8))
  tab.click("Fly the season")
  wait(15s)
  expect date(tab) == "Year 1 · Spring 2"
    and tab.has_text(css(".advice"), "A molt has begun for Fern.")
  fly_weeks(tab, 1)
  tab.click("Fly the season")
  wait(25s)
  expect date(tab) == "Year 1 · Summer 1" and not tab.is_visible("Skip")
}

// Seed 1 has an east breeze in Autumn 3 and 4 of Year 2. Nobody molts in the weeks before it.
test "flying the season stops before a spell, and flies it only when pressed again" {
  set_time_limit(180s)
  tab = open_game(Game { ..easy_round(8), week: 36, goals_met: [:week_aloft] })
  expect wind_report(tab) == "Calm. East breeze in 2 weeks"
  tab.click("Fly the season")
  wait(15s)
  expect date(tab) == "Year 2 · Autumn 3" and not tab.is_visible("Skip")
  expect wind_report(tab) == "East breeze"
  expect advice_lines(tab) == ["An east breeze is against them on the way out."]

  tab.click("Fly the season")
  wait(20s)
  expect date(tab) == "Year 2 · Winter 1" and wind_report(tab) == "East breeze"
}

test "a double click flies one week, and Skip ends a season's flight" {
  set_time_limit(120s)
  tab = open_game(Game { ..easy_round(8), week: 12 })
  tab.double_click("Fly the week")
  tab.click("Skip")
  expect date(tab) == "Year 1 · Autumn 2"
  tab.click("Fly the season")
  tab.click("Skip")
  wait(5s)
  expect date(tab) == "Year 1 · Autumn 3"
}

test "the wind that's shown during a flight is the one that's being flown" {
  tab = open_game(Game { ..easy_round(8), week: 27 })
  tab.click("Fly the week")
  expect wind_report(tab) == "West breeze"
  tab.click("Skip")
  expect wind_report(tab) == "Calm. West breeze in 6 weeks"
}
