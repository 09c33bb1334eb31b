import test_tabs { wait }
import ./playing { first_labels, open_on, perch_labels, press_at }

with test_tabs

test "a double click on Wait or Molt hangs no perch, and a click a second later does" {
  set_time_limit(120s)
  tab = open_on(:mouse, 1536, 730)
  for (answer, larder) in [("Wait", 24), ("Molt", 18)] {
    tab.click("Molt now")
    wait(1s)
    tab.double_click(answer)
    expect perch_labels(tab) == first_labels and tab.is_visible("Larder {larder} of 40")
  }

  wait(1s)
  press_at(tab, 69.0, 10.0)
  tab.pointer_up()
  expect perch_labels(tab) == first_labels + ["10 m", "7 food"]
}
