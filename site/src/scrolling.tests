import test_tabs { css }
import ./playing { Device, forest_top, open_on, perch_labels, pixel_of }

with test_tabs

test "a press at 10 m hangs the perch at 10 m, as the larder's line gains a digit" {
  set_time_limit(120s)
  (device, width) = each((Device.mouse, 428), (:mouse, 550), (:touch_screen, 470))
  tab = open_on(device, width, 900)
  forest = tab.bounding_box(css("#forest"))

  // The pointer is aimed by the page's pixels, so that it can't follow the forest.
  page = css(".page")
  for (up, slip) in [(6.0, 0.0), (10.0, 1.0)] {
    (across, down) = pixel_of(tab, 23.0, up)
    (x, y) = (forest.x + across, forest.y + down)
    if device == :mouse {
      tab.point_at(page, x, y)
      tab.pointer_down()
      tab.point_at(page, x + slip, y)
      tab.pointer_up()
    } else {
      tab.finger_down(page, x, y)
      tab.finger_move(page, x + slip, y)
      tab.finger_up()
    }

    expect forest_top(tab) == forest.y
  }

  expect perch_labels(tab) == ["10 m", "6 food", "10 m", "6 food"]
  expect tab.has_text(css(".larder"), "+12 gathered")
}
