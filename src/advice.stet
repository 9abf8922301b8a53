// Chooses the question to suggest.
import ./field { Field, Reply }
import ./key { Key }
import ./scoring { mean, only_separating_narrows, score, total_left }
import ./separation { can_separate, separating }

pub type Advice =
  // This question is expected to leave the fewest matches.
  | narrow(column: Size)
  // No open question separates the matches, but this one best narrows both groups together.
  | double_check(column: Size)
  // No open question separates any of the species that remain.
  | exhausted

spec fn is_worth_asking(key: Key, replies: [Reply], rows: [Size], column: Int) -> Bool {
  0 <= column < replies.size and replies[column] is :open and can_separate(key, rows, column)
}

// No open question is expected to leave fewer of these species, and no earlier one that's worth
// asking is as good.
spec fn is_best(key: Key, replies: [Reply], rows: [Size], best: Int) -> Bool {
  is_worth_asking(key, replies, rows, best)
    and (every other in 0..replies.size {
      if replies[other] is :open { total_left(key, rows, best) <= total_left(key, rows, other) }
    })
    and every earlier in 0..best {
      if is_worth_asking(key, replies, rows, earlier) {
        total_left(key, rows, best) < total_left(key, rows, earlier)
      }
    }
}

pub fn Advice.of(key: Key, replies: [Reply], field: Field) -> Advice {
  require replies.size == key.traits.size
  require field.rows().all(row => row < key.species.size)

  claim (result is :narrow(_))
    == any column in 0..replies.size { is_worth_asking(key, replies, field.matches, column) }
  claim (result is :exhausted)
    == every column in 0..replies.size { not is_worth_asking(key, replies, field.rows(), column) }
  claim if result is :narrow(column) { is_best(key, replies, field.matches, column) }
  claim if result is :double_check(column) { is_best(key, replies, field.rows(), column) }

  if best_question(key, replies, field.matches) is some(column) { return :narrow(column) }
  if best_question(key, replies, field.rows()) is some(column) { return :double_check(column) }
  :exhausted
}

pub fn Advice.column(self) -> Size? {
  claim (result is none) == (self is :exhausted)
  claim if self is :narrow(column) | :double_check(column) { result == column }

  match self {
    :narrow(column) | :double_check(column) => column
    :exhausted => none
  }
}

// A tie goes to the trait that comes first in the table.
fn best_question(key: Key, replies: [Reply], rows: [Size]) -> Size? {
  require replies.size == key.traits.size, rows.all(row => row < key.species.size)

  claim (result is none)
    == every column in 0..replies.size { not is_worth_asking(key, replies, rows, column) }
  claim if result is some(best) { is_best(key, replies, rows, best) }

  prove every column in 0..replies.size {
    total_left(key, rows, column) <= rows.size * mean(rows.size, 1)
      and (can_separate(key, rows, column)
        or total_left(key, rows, column) == rows.size * mean(rows.size, 1))
  } by {
    only_separating_narrows(key, rows, column)
  }

  separating(key, replies, rows, :open).min_by(column => score(key, rows, column))
}
