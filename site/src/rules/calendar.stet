// Weeks are counted from 0, across all of the school years.
import random

pub const weeks_a_year = 12

// A week's recesses are on these days, from the first on.
pub const days: [Str] = ["Monday", "Tuesday", "Wednesday", "Thursday", "Friday"]

pub table Term | label: Str {
  autumn       | "Autumn"
  winter       | "Winter"
  spring       | "Spring"
}

// What sets a week apart. `gifts` is how many extra allowances each child gets, and `zeal` is how
// much keener it leaves them.
pub table Outlook | label: Str                   | detail: Str                        | recesses: Int | gifts: Int | zeal: Int {
  ordinary        | "An ordinary week"           | "There will be four recesses."     | 4             | 0          | 0
  rain            | "Rain"                       | "There will be only two recesses." | 2             | 0          | -1
  sunshine        | "Sunshine"                   | "There will be a fifth recess."    | 5             | 0          | 1
  visitors        | "Grandparents visit"         | "Each child gets their usual allowance, and one more in full, however much they've saved." | 4 | 1 | 0
  rope_team       | "The jump rope team visits"  | "Marbles will lose some shine."    | 4             | 0          | -9
  newspaper       | "Marbles make the newspaper" | "Everyone will be a bit keener."   | 4             | 0          | 6
}

pub fn year_of(week: Size) -> Int { week / weeks_a_year + 1 }

pub fn week_in_year(week: Size) -> Int { week % weeks_a_year + 1 }

pub fn term_of(week: Size) -> Term { Term.all[week % weeks_a_year / 4] }

pub fn is_before_summer(week: Size) -> Bool { week_in_year(week) == weeks_a_year }

// The outlook depends only on the seed and the week, so the shopkeeper can know it beforehand.
pub fn outlook(seed: Int, week: Size) -> Outlook {
  var rng = random.stream(i128(seed) + 1, week)
  if week < 2 { return :ordinary }
  Outlook.all.get(rng.below(12)) else :ordinary
}

expect (year_of(11), week_in_year(11), term_of(11)) == (1, 12, Term.spring)
expect (year_of(12), week_in_year(12), term_of(12)) == (2, 1, Term.autumn)
expect is_before_summer(23) and not is_before_summer(24) and term_of(4) == :winter
