import test_tabs { BrowserTab, css }
import ./playing { open_game }
import ./samples { easy_round }

with test_tabs

test "every tab fits a phone, a tablet and a small laptop" {
  set_time_limit(120s)
  tab = open_game(easy_round(8))
  for width in [390, 768, 1110] {
    tab.resize(width, 800)
    for topic in ["Perches", "Nest", "Goals", "Flock"] {
      tab.click(topic)
      expect not tab.overflows_horizontally(css("html"))
      expect not tab.overflows_horizontally(css(".desk"))
    }

    expect not tab.overflows_horizontally(css(".flock"))
  }
}

fn focused_tip(tab: BrowserTab) -> Text? {
  if tab.count(css(":focus")) == 1 { tab.attribute(css(":focus"), "data-tip") } else { none }
}

// Tabs down the page as far as the close-up's last button, and goes right from each tooltip for as
// long as that finds another.
fn tips_within_reach(tab: BrowserTab) -> Int {
  var reached = 0
  tab.focus("How to play")
  while not tab.is_focused("Release Soot") {
    var seen = Set<Text>()
    while focused_tip(tab) is some(tip) and not seen.has(tip) {
      seen.add(tip)
      tab.press("right")
    }

    reached += seen.size
    tab.press("tab")
  }

  reached
}

test "the keyboard reaches everything that has a tooltip" {
  set_time_limit(180s)
  var game = easy_round(8)
  nest.lay(edit game, 0, 1)
  tab = open_game(game)
  tab.click(each("Flock", "Perches", "Nest", "Goals"))
  expect tips_within_reach(tab) == tab.count(css("[data-tip], [title]"))
}

test "random play doesn't break the page" {
  set_time_limit(300s)
  tab = open_game(easy_round(8))
  expect tab.run_random_steps(60) succeeds
}
