// Weeks are counted from 0 at the start of the game.

pub const weeks_in_season = 6
pub const weeks_in_year = 24

pub type WeekOfYear = Int where 0 <= it < weeks_in_year

pub table Season | label: Str {
  spring         | "Spring"
  summer         | "Summer"
  autumn         | "Autumn"
  winter         | "Winter"
}

pub fn season_of(week: Size) -> Season { Season.all[week % weeks_in_year / weeks_in_season] }

pub fn year_of(week: Size) -> Int { week / weeks_in_year + 1 }

pub fn name_of(week: Size) -> Text { "{season_of(week).label} {week % weeks_in_season + 1}" }

expect name_of(0) == "Spring 1" and name_of(6) == "Summer 1" and name_of(47) == "Winter 6"
expect year_of(23) == 1 and year_of(24) == 2
