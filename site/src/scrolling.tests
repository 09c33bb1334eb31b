import test_tabs { BoundingBox, css }
import ./playing {
  Device, Screen, forest_top, larder_line, open_game, perch_labels, pixel_of, save_elsewhere,
}
import ./rules/forest { Perch, Perches }
import ./rules/game { Game }
import ./samples { all_at, easy_round, lopsided_soot, perches_at }

with test_tabs

test "a press at 10 m hangs the perch at 10 m, as the larder's line gains a digit" {
  set_time_limit(120s)
  (device, width) = each((Device.mouse, 428), (:mouse, 550), (:touch_screen, 470))
  tab = open_game(Game(1), screen: Screen(device, width, 900))
  forest = tab.bounding_box(css("#forest"))

  // The pointer is aimed by the page's pixels, so that it can't follow the forest.
  page = css(".page")
  for (up, slip) in [(6.0, 0.0), (10.0, 1.0)] {
    (across, down) = pixel_of(tab, 23.0, up)
    (x, y) = (forest.x + across, forest.y + down)
    if device == :mouse {
      tab.point_at(page, x, y)
      tab.pointer_down()
      tab.point_at(page, x + slip, y)
      tab.pointer_up()
    } else {
      tab.finger_down(page, x, y)
      tab.finger_move(page, x + slip, y)
      tab.finger_up()
    }

    expect forest_top(tab) == forest.y
  }

  expect perch_labels(tab) == ["10 m", "6 food", "10 m", "6 food"]
  expect tab.has_text(css(".larder"), "+12 gathered")
}

test "at every width, the forest is in the same place with the shortest figures and the longest" {
  set_time_limit(300s)
  tab = open_game(Game(1), screen: Screen(each(Device.mouse, :touch_screen), 390, 900))
  widths = List.filled_by(92, step => 390 + 10 * step)
  perches = perches_at(all_at(5, [:yew, :ginkgo, :plum_pine]))
  var places = List<List<(Int, BoundingBox)>>()
  for (game, line) in [
    (Game { ..Game(1), week: 18, larder: 4, perches }, "+3 gathered, −7 eaten, 0 left"),
    (easy_round(8), "+16 gathered, −14 eaten, 26 left"),
  ] {
    save_elsewhere(tab, game)
    expect larder_line(tab) == line
    places.push(widths.map(width => {
      tab.resize(width, 900)
      expect not tab.overflows_horizontally(css("html, .larder"))
      (width, tab.bounding_box(css("#forest")))
    }))
  }

  for i, place in places[0] { expect place == places[1][i] }
}

// A page that's scrolled to its end has to scroll back if it gets shorter, as it would here when
// the warnings go.
test "with the page scrolled to its end, the forest stays still as a perch is moved" {
  set_time_limit(300s)
  width = each(390, 700, 1200, 1536)
  is_dragged = each(true, false)
  var game = Game { ..lopsided_soot(), larder: 0 }
  game.perches.place(Perch { tree: :ginkgo, height: 5 })
  tab = open_game(game, screen: Screen(:mouse, width, 600))
  if not is_dragged { tab.click("Perches") }
  tab.resize(width, tab.bounding_box(css(".page")).height.to_int_clamped() - 60)
  tab.scroll_by(css(".desk"), 0.0, 5000.0)
  (forest, page) = (tab.bounding_box(css("#forest")), tab.bounding_box(css(".page")))
  expect page.y < 0.0

  var advice_heights = Set<Int>()
  for i, up in [9, 14, 21, 5, 12] {
    if is_dragged {
      (x, y) = pixel_of(tab, 23.0, F64(up))
      tab.point_at(css(".page"), forest.x + x - page.x, forest.y + y - page.y)
      if i == 0 { tab.pointer_down() }
      if i == 4 { tab.pointer_up() }
    } else {
      tab.type("Ginkgo perch height", "{up}")
    }

    expect tab.bounding_box(css("#forest")) == forest and perch_labels(tab)[0] == "{up} m"
    advice_heights.add(tab.bounding_box(css(".advice")).height.to_int_clamped())
  }

  expect advice_heights.size > 1
}
