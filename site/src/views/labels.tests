import test_tabs { BoundingBox, BrowserTab, css }
import ../playing { first_labels, fly_weeks, open_game, perch_labels, point }
import ../rules/game { Game }
import ../samples {
  all_at, east_breeze, east_gale, spring_in, west_breeze, west_gale, with_perches,
}

with test_tabs

test "every tree is named, and each perch has a label, as does one that's aimed at" {
  tab = open_game(Game(1))
  expect tab.texts(css(".names span"))
    == ["Roost", "Yew", "Ginkgo", "Plum pine", "Redwood", "Cypress", "Larch", "Nutmeg", "Roost"]
  faint = css(".perch-label.faint span")
  expect perch_labels(tab) == first_labels and tab.count(faint) == 0
  point(tab, 69.0, 12.0)
  expect perch_labels(tab) == first_labels and tab.texts(faint) == ["12 m", "9 food"]
  point(tab, 23.0, 16.0)
  expect perch_labels(tab) == first_labels and tab.count(faint) == 0
}

fn is_inside(inner: BoundingBox, outer: BoundingBox) -> Bool {
  outer.x <= inner.x
    and inner.x + inner.width <= outer.x + outer.width
    and outer.y <= inner.y
    and inner.y + inner.height <= outer.y + outer.height
}

// Each span is one line with no leading, so its height is the size of its type.
fn expect_legible(tab: BrowserTab, wind_labels: Int = 0) {
  words = tab.bounding_boxes(css(".names span, .perch-label span, .wind-label span"))
  expect words.size == 9 + 3 * 2 + wind_labels
  for word in words { expect word.height >= 10.0 }

  woods = tab.bounding_box(css(".woods"))
  labels = tab.bounding_boxes(css(".names span, .perch-label, .wind-label"))
  for boxes in [words, labels] {
    for i, one in boxes {
      expect is_inside(one, woods)
      for other in boxes[..i] { expect not one.overlaps(other) }
    }
  }

  // The whole forest is in view, and has kept its shape.
  picture = tab.bounding_box(css("#forest"))
  expect is_inside(picture, woods)
    and (picture.width / picture.height - 1200.0 / 520.0).abs() < 0.01
  expect not tab.overflows_horizontally(css("html, .forest"))
}

test "on a phone, three low perches side by side can be read, and so can every tree's name" {
  tab = open_game(with_perches(all_at(5, [:yew, :ginkgo, :plum_pine])))
  tab.resize(390, 800)
  expect perch_labels(tab) == ["5 m", "5 food", "5 m", "3 food", "5 m", "3 food"]
  expect_legible(tab)
}

const widths: List<Int> = List.filled_by(19, step => 390 + 40 * step) + [1200, 1300, 1700]

// Neighbors at one height are the most crowded. The lowest perches are nearest to the names, and
// high ones in a tree's best season have the longest labels.
test "at every width from a phone's up, each label can be read, and is on its own tree" {
  set_time_limit(180s)
  game = each(
    with_perches(all_at(5, [:cypress, :larch, :nutmeg])),
    with_perches(all_at(17, [:yew, :ginkgo, :plum_pine])),
    Game { ..with_perches(all_at(18, [:plum_pine, :redwood, :cypress])), week: 6 },
    Game { ..with_perches(all_at(17, [:cypress, :larch, :nutmeg])), week: 12 },
  )

  tab = open_game(game)
  for width in widths {
    tab.resize(width, 800)
    expect_legible(tab)

    forest = tab.bounding_box(css("#forest"))
    trunks =
      [0] + Tree.all.map(tree => tree.x) + [92] + game.perches.all().map(perch => perch.tree.x)
    for i, label in tab.bounding_boxes(css(".names span, .perch-label")) {
      trunk = forest.x + forest.width * (4.0 + F64(trunks[i])) / 100.0
      expect (label.x + label.width / 2.0 - trunk).abs() < 4.0
    }
  }
}

test "the halves are labeled by the wind, until it drops" {
  set_time_limit(120s)
  (wind, out, home) = each(
    (east_breeze, "Headwind", "Tailwind"),
    (west_breeze, "Tailwind", "Headwind"),
    (east_gale, "Headwind", "Tailwind"),
    (west_gale, "Tailwind", "Headwind"),
  )

  tab = open_game(spring_in(wind, [(:redwood, 10)]))
  expect tab.texts(css(".wind-label span")) == [out, home]
  fly_weeks(tab, 1)
  expect tab.count(css(".wind-label")) == 0
}

// The perches are as high as they go, and two of them are right under the wind's labels.
test "at every width, the wind's labels can be read, and each is over its own half" {
  set_time_limit(180s)
  tab = open_game(spring_in(east_gale, [(:ginkgo, 21), (:redwood, 23), (:larch, 22)]))
  for width in widths {
    tab.resize(width, 800)
    expect_legible(tab, wind_labels: 2)

    forest = tab.bounding_box(css("#forest"))
    redwood = forest.x + forest.width / 2.0
    labels = tab.bounding_boxes(css(".wind-label"))
    expect labels[0].x + labels[0].width < redwood < labels[1].x
  }
}
