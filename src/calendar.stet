// The village's days, weeks and seasons.

pub const weeks_per_season = 5
pub const weeks_per_year = 4 * weeks_per_season

// Weeks are counted from the newcomer's arrival, in the first week of spring.
pub type Week = Int where it >= 1

// Nobody works on Sunday.
pub table Day | title: Str  | short: Str {
  monday      | "Monday"    | "Mon"
  tuesday     | "Tuesday"   | "Tue"
  wednesday   | "Wednesday" | "Wed"
  thursday    | "Thursday"  | "Thu"
  friday      | "Friday"    | "Fri"
  saturday    | "Saturday"  | "Sat"
}

pub type Season = spring | summer | autumn | winter

pub fn Season.next(self) -> Season { Season.all[(Int(self) + 1) % Season.all.size] }

pub fn season_of(week: Week) -> Season {
  Season.all[(week - 1) % weeks_per_year / weeks_per_season]
}

pub fn year_of(week: Week) -> Int { (week - 1) / weeks_per_year + 1 }

pub fn is_new_year(week: Week) -> Bool { (week - 1) % weeks_per_year == 0 }

// This counts the given week too.
pub fn weeks_left_in_season(week: Week) -> Int { weeks_per_season - (week - 1) % weeks_per_season }

expect season_of(5) == :spring and season_of(6) == :summer and season_of(20) == :winter
expect season_of(21) == :spring and year_of(20) == 1 and year_of(21) == 2
expect weeks_left_in_season(1) == 5 and weeks_left_in_season(10) == 1
