// Caps on how slow a chain may be.
import ./micros { Micros }

// The most that the worst age and the worst reaction may be. Either is none if it has no cap.
pub data Limits { age: Micros? = none, reaction: Micros? = none }

// Takes the lower cap for each measure, or the only one.
pub fn Limits.tighter(self, other: Limits) -> Limits {
  Limits { age: lower(@age, other.age), reaction: lower(@reaction, other.reaction) }
}

fn lower(first: Micros?, second: Micros?) -> Micros? {
  if (first, second) is (some(a), some(b)) { min(a, b) } else { first else second }
}

// Adds up the amounts by which the two measures exceed their caps. Room to spare in one doesn't
// make up for the other.
pub fn Limits.excess(self, age: Micros, reaction: Micros) -> Size {
  claim (result == 0) == @allows(age, reaction)

  amount_over(@age, age) + amount_over(@reaction, reaction)
}

fn amount_over(cap: Micros?, time: Micros) -> Micros {
  if cap is some(most) and time > most { time - most } else { 0 }
}

pub spec fn Limits.allows(self, age: Int, reaction: Int) -> Bool {
  not (@age is some(most_age) and age > most_age)
    and not (@reaction is some(most_reaction) and reaction > most_reaction)
}
