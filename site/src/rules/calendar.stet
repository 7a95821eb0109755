// A tree's calendar is a count of seasons, which starts in spring.

pub const seasons_a_year = 4

pub table Season | label: Str {
  spring         | "Spring"
  summer         | "Summer"
  autumn         | "Autumn"
  winter         | "Winter"
}

pub fn season_of(count: Size) -> Season {
  claim (result == :spring) == (count % 4 == 0) and (result == :summer) == (count % 4 == 1)
  claim (result == :autumn) == (count % 4 == 2) and (result == :winter) == (count % 4 == 3)

  Season.all[count % seasons_a_year]
}

pub fn Season.is_growing(self) -> Bool { self is :spring | :summer }

expect Season.all.filter(it => it.is_growing()) == [:spring, :summer]

// Such as "Summer, year 7".
pub fn date_of(count: Size) -> Text {
  "{season_of(count).label}, year {count / seasons_a_year + 1}"
}

// Such as "2 years and 1 season".
pub fn span_of(seasons: Size) -> Text {
  years = (seasons / seasons_a_year).with_noun("year", "years")
  rest = (seasons % seasons_a_year).with_noun("season", "seasons")
  if seasons < seasons_a_year { return rest }
  if seasons % seasons_a_year == 0 { years } else { "{years} and {rest}" }
}

expect [3, 4, 9].map(n => span_of(n)) == ["3 seasons", "1 year", "2 years and 1 season"]
expect date_of(0) == "Spring, year 1" and date_of(7) == "Winter, year 2"
