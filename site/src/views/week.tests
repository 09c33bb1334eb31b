import test_tabs { BoundingBox, css, open_tab, wait }
import ../playing {
  advice_lines, click_trunk, date, first_labels, fly_weeks, larder, larder_line, open_game,
  perch_labels, point, press_at,
}
import ../rules/forest { Tree }
import ../rules/game { Game }
import ../samples { easy_round }

with test_tabs

test "the first screen says what to do, and doing it clears the warning" {
  tab = open_game(Game(1))
  expect advice_lines(tab)
    == ["Fern will touch the ground. Click a trunk between Redwood and Roost to hang a perch."]
  click_trunk(tab, :larch, 12)
  expect tab.has_text(css(".advice"), "All clear")
}

test "a first week goes as README.md shows it" {
  set_time_limit(120s)
  tab = open_tab("/")
  tab.set_frame_rate(4)
  expect larder(tab) == "Larder 24 of 40" and perch_labels(tab) == first_labels
  expect advice_lines(tab)
    == ["Fern will touch the ground. Click a trunk between Redwood and Roost to hang a perch."]

  click_trunk(tab, :larch, 10)
  expect advice_lines(tab)[0].starts_with("All clear")
  expect larder_line(tab) == "+20 gathered, −14 eaten, 30 left"

  fly_weeks(tab, 1)
  expect date(tab) == "Year 1 · Spring 2" and larder(tab) == "Larder 30 of 40"
  expect tab.texts(css(".aloft")) == ["1 wk"; 3]
  expect advice_lines(tab) == ["A molt has begun for Fern. Feasts now grow the longest feathers."]
}

test "the advice follows a perch as it's dragged, and moves on to the next gap" {
  tab = open_game(Game(1))
  press_at(tab, 23.0, 12.0)
  point(tab, 23.0, 21.0)
  expect advice_lines(tab)[0]
    == "Soot, Plum and Fern will touch the ground. Lower the Ginkgo perch to 14 m."
  point(tab, 23.0, 14.0)
  tab.pointer_up()
  expect advice_lines(tab)[0]
    == "Fern will touch the ground. Click a trunk between Redwood and Roost to hang a perch."
}

test "raising a gap's near perch as the advice says clears the warning" {
  tab = open_game(Game(1))
  for (tree, height) in [(Tree.redwood, 5), (:larch, 8), (:yew, 8)] {
    click_trunk(tab, tree, height)
  }

  expect advice_lines(tab) == ["Soot will touch the ground. Raise the Yew perch to 13 m."]
  click_trunk(tab, :yew, 13)
  expect tab.has_text(css(".advice"), "All clear") and tab.has_text(css(".larder"), "+23 gathered")
}

// The next week's warnings take two more lines than this week's advice.
test "a press on Skip that comes too late doesn't fly another week on a phone" {
  set_time_limit(120s)
  tab = open_game(easy_round(13))
  tab.resize(390, 800)
  tab.click("Fly the week")
  skip = tab.bounding_box("Skip")
  wait(12s)
  expect not tab.is_visible("Skip") and date(tab) == "Year 1 · Spring 2"

  tab.point_at(css(".page"), skip.x + skip.width * 0.75, skip.y + skip.height / 2.0)
  tab.pointer_down()
  tab.pointer_up()
  tab.reload()
  expect date(tab) == "Year 1 · Spring 2"
}

// The advice can take any number of lines, so only a column of its own keeps Skip's place free.
test "at every width, the buttons that fly stay out of Skip's column" {
  set_time_limit(180s)
  widths = List.filled_by(45, step => 320 + 20 * step)
  tab = open_game(easy_round(13))
  tab.click("Fly the week")
  var skips = List<BoundingBox>()
  for width in widths {
    tab.resize(width, 800)
    skip = tab.bounding_box("Skip")
    expect skip.x >= tab.bounding_box(css(".flight-bar")).x
    expect not tab.overflows_horizontally(css(".flight-bar"))
    skips.push(skip)
  }

  tab.click("Skip")
  var crowded = List<Int>()
  for i, skip in skips {
    tab.resize(widths[i], 800)
    buttons = tab.bounding_boxes(css(".flight-bar button"))
    expect buttons.size == 2
    if buttons.any(button => button.x < skip.x + skip.width) { crowded.push(widths[i]) }
  }

  expect crowded.is_empty()
}

test "at every width from a phone's up, the wind is beside the date" {
  set_time_limit(180s)
  tab = open_game(Game(1))
  for width in List.filled_by(12, step => 390 + 80 * step) {
    tab.resize(width, 800)
    (day, wind) = (tab.bounding_box(css(".date")), tab.bounding_box(css(".wind")))
    expect wind.x >= day.x + day.width and wind.y < day.y + day.height
    expect not tab.overflows_horizontally(css("html"))
  }
}
