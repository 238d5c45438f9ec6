// How a referee knew the candidate, and how they rate their work.

pub table Relationship | label: Str {
  boss                 | "Boss"
  colleague            | "Colleague"
}

pub type Rating = Int where 1 <= it <= 5, "Choose a rating from 1 to 5."

// Two ratings that are this far apart disagree sharply.
pub const sharp_difference = 2

pub table rating_label(rating: Rating) -> Str {
  1 => "Poor"
  2 => "Weak"
  3 => "Adequate"
  4 => "Strong"
  5 => "Outstanding"
}
