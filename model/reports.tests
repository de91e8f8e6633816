// What several modules' tests use to read a report.

import ./rating { Comfort, Rating }

pub fn year_of(rating: Rating) -> Comfort {
  :rated(year) = rating else panic("the spot has no rating")
  year
}
