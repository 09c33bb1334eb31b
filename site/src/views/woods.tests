import test_tabs { BrowserTab, TestColor, css, wait }
import ../paint/motion { Move }
import ../paint/shapes { Point }
import ../playing { fly_weeks, open_game, pixel_of, press_at }
import ../rules/game { Game }
import ../samples { add_chick, east_breeze, lopsided_soot, spring_in, west_gale }

with test_tabs

test "the four canvases lie one on top of another" {
  tab = open_game(spring_in(east_breeze, []))
  expect tab.bounding_boxes(css(".woods canvas")) == [tab.bounding_box(css(".woods")); 4]
}

fn plan_color(tab: BrowserTab, across: F64, up: F64) -> TestColor {
  (x, y) = pixel_of(tab, across, up)
  tab.color_at(css("#plans"), x, y)
}

fn is_ground_marked(tab: BrowserTab) -> Bool {
  [70.0, 70.3, 70.6, 70.9].any(across => plan_color(tab, across, 0.0).r > 200)
}

// Soot leaps at 16.96 m and arrives at 11.26 m, and its path sags by a quarter of that drop.
test "the paths that are drawn are the ones that will be taken" {
  tab = open_game(Game(1))
  expect plan_color(tab, 11.5, 12.69).a == 255 and plan_color(tab, 11.5, 11.5).a == 0
  expect is_ground_marked(tab)
  press_at(tab, 69.0, 12.0)
  expect not is_ground_marked(tab)
}

fn opacity(tab: BrowserTab, canvas: Str, x: F64, y: F64) -> Int {
  scale = tab.bounding_box(css(canvas)).width / 1200.0
  tab.color_at(css(canvas), x * scale, y * scale).a
}

// How far out Soot's and Plum's wingtips are looked for, in pixels. Plum's feathers are shorter.
const reaches = [44.0, 38.0]

// Whether a glider's left and right wingtips are painted. Soot wobbles by 0.3 radians either way.
fn wingtips(tab: BrowserTab, canvas: Str, move: Move, share: F64, reach: F64) -> List<Bool> {
  (at, ahead) = (move.point_at(share), move.point_at(share + 0.01))
  heading = (ahead.y - at.y).atan2(ahead.x - at.x)
  least_opacity = if canvas == "#plans" { 100 } else { 200 }
  [-reach, reach].map(across => [-0.3, -0.2, -0.1, 0.0, 0.1, 0.2, 0.3].any(wobble => {
    angle = heading + wobble
    opacity(tab, canvas, at.x - across * angle.sin(), at.y + across * angle.cos()) > least_opacity
  }))
}

// Soot's left wingtip has molted. Plum's wings are whole, and it sets off half a second later.
test "an animal in the air has the same gaps as its close-up" {
  set_time_limit(120s)
  (rank, seconds, painted) = each((0, 3.25, [false, true]), (1, 2.75, [true, true]))
  game = lopsided_soot()
  tab = open_game(game)
  tab.click("Fly the week")
  wait(3250ms)
  journey = game.flock[rank].journey(game.perches, game.wind()) else panic("a founder has fledged")
  (move, share) =
    motion.progress(motion.trip(journey, rank), seconds) else panic("it isn't home yet")
  expect move.gait == :gliding
  expect wingtips(tab, "#forest", move, share, reaches[rank]) == painted
}

test "the faint likeness on a path has the gaps of the animal that's selected" {
  set_time_limit(120s)
  game = lopsided_soot()
  tab = open_game(game)
  for rank, painted in [[false, true], [true, true]] {
    tab.click("Look at {game.flock[rank].name}")
    journey =
      game.flock[rank].journey(game.perches, game.wind()) else panic("a founder has fledged")
    glide = motion.moves(journey).first_where(move => move.gait == :gliding) else panic("it glides")
    expect wingtips(tab, "#plans", glide, 0.28, reaches[rank]) == painted
  }
}

// The same for an animal at rest, whose folded wingtips are this many pixels from its spine.
fn folded_wingtips(tab: BrowserTab, at: Point, reach: F64) -> List<Bool> {
  [-reach, reach].map(
    across => [-4.0, -2.0, 0.0].any(
      down => opacity(tab, "#forest", at.x + across, at.y + down) > 100
    )
  )
}

test "animals at the roost have their own gaps, and a hatchling has no feathers" {
  set_time_limit(120s)
  var game = lopsided_soot()
  add_chick(edit game, 0, 1)
  tab = open_game(game)
  wait(250ms)
  expect folded_wingtips(tab, motion.resting_place(0, 0), 13.0) == [false, true]
  in_nest = stage.at(0.5, 10.6)
  expect folded_wingtips(tab, in_nest, 7.0) == [false, false]

  for _ in 0..2 { game.fly_week() }
  later = open_game(game)
  wait(250ms)
  expect folded_wingtips(later, in_nest, 7.0) == [true, true]
}

// With reduced motion, the picture stays as it is at time 0. A barb trails behind each tip.
test "the arrows over each half point the way that its air moves, until the wind drops" {
  set_time_limit(180s)
  (wind, out, home) = each((east_breeze, -1.0, 1.0), (west_gale, 1.0, -1.0))
  tab = open_game(spring_in(wind, [(:redwood, 10)]))
  tab.set_reduced_motion(true)
  tab.reload()
  wait(500ms)
  plain = gusts.all(wind, 0.0).filter(gust => gust.opacity == 1.0)
  expect plain.any(gust => gust.tip.x < 600.0) and plain.any(gust => gust.tip.x > 600.0)
  for gust in plain {
    heading = if gust.tip.x < 600.0 { out } else { home }
    expect opacity(tab, "#air", gust.tip.x - heading * 10.3, gust.tip.y - 6.0) > 150
  }

  // Only a gale darkens the sky.
  expect (opacity(tab, "#air", 450.0, 20.0) > 0) == (wind == west_gale)
  fly_weeks(tab, 1)
  expect tab.count(css("#air")) == 0
}
