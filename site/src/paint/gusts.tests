import ../samples { east_breeze, east_gale, west_breeze, west_gale }

// How far the air moves in half a second, over the way out and over the way home.
fn drifts(wind: Wind) -> List<F64> { [300.0, 900.0].map(x => carried(wind, x, 0.5) - x) }

test "the air moves against the flock in one half and with it in the other, and faster in a gale" {
  expect drifts(east_breeze) == [-30.0, 30.0] and drifts(west_breeze) == [30.0, -30.0]
  expect drifts(east_gale) == [-130.0, 130.0] and drifts(west_gale) == [130.0, -130.0]
}

test "nothing is carried past the redwood" (wind: Wind, seconds: u16) {
  expect 0.0 <= carried(wind, 590.0, F64(seconds) / 7.0) <= 600.0
  expect 600.0 <= carried(wind, 610.0, F64(seconds) / 7.0) <= 1200.0
}

// How many gusts can be seen plainly over the way out and over the way home.
fn in_view(wind: Wind, clock: F64) -> List<Int> {
  plain = all(wind, clock).filter(gust => gust.opacity > 0.5)
  [plain.count(gust => gust.tip.x < 600.0), plain.count(gust => gust.tip.x > 600.0)]
}

test "each half has gusts in view, and a gale has more of them" {
  for second in 0..60 {
    (breeze, gale) = (in_view(east_breeze, F64(second)), in_view(west_gale, F64(second)))
    expect breeze[0] > 0 and breeze[1] > 0 and gale.sum() > breeze.sum()
  }
}
