fn winds_of_year(seed: u32, year: Int) -> List<Wind?> {
  List.filled_by(24, week => wind_in(seed, (year - 1) * 24 + week))
}

test "Year 1 is calm, Year 2 has 8 weeks of breeze, and later years have 8 of gale" (seed: u32) {
  expect winds_of_year(seed, 1).all(wind => wind is none)
  for (year, strength) in [(2, Strength.breeze), (3, :gale), (100, :gale)] {
    expect winds_of_year(seed, year).filter_map(wind => wind?.strength) == [strength; 8]
  }
}

test "each season's wind blows one way, for two weeks in a row" (seed: u32, years_on: u8) {
  for season in winds_of_year(seed, 2 + Int(years_on)).chunks(6) {
    first = season.find_where(wind => wind is not none) else panic("every season has a spell")
    expect season.count(wind => wind is not none) == 2 and season[first + 1] == season[first]
  }
}

test "a spell can start in any of five weeks and blow either way, by the game and by the season" {
  by_game = List.filled_by(200, seed => spell_in(u32(seed), 4))
  by_season = List.filled_by(200, later => spell_in(1, 4 + later))
  for spells in [by_game, by_season] {
    expect Set.of(spells.map(spell => (spell.first_week % 6, spell.wind.from))).size == 10
  }
}

// A saved game has only its seed, so a change here would change the winds that it has been shown.
test "a seed's winds stay the same from one version to the next" {
  spells = List.filled_by(8, later => spell_in(1, 4 + later))
  expect spells.map(spell => (spell.first_week, spell.wind.from)) == [
    (26, Direction.west),
    (34, :west),
    (38, :east),
    (42, :east),
    (49, :east),
    (57, :east),
    (64, :east),
    (67, :west),
  ]
}
