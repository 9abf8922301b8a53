// Finds the questions that were skipped, or answered with a "not", and could still help.
import ./field { Field, Reply }
import ./key { Key }
import ./separation { a_choice_can_separate, can_separate, choosing_separates, separating }

// Returns the skipped questions that can separate the matches, or if there are none, both groups
// together.
pub fn useful_skips(key: Key, replies: [Reply], field: Field) -> List<Size> {
  require replies.size == key.traits.size
  require field.rows().all(row => row < key.species.size)

  spec any_for_matches = any column in 0..replies.size {
    replies[column] is :skipped and can_separate(key, field.matches, column)
  }

  claim every column in 0..replies.size {
    result.has(column)
      == (replies[column] is :skipped
        and if any_for_matches {
          can_separate(key, field.matches, column)
        } else {
          can_separate(key, field.rows(), column)
        })
  }

  for_matches = separating(key, replies, field.matches, :skipped)
  prove if for_matches.size > 0 { for_matches.has(for_matches[0]) and any_for_matches }
  if for_matches.is_empty() {
    separating(key, replies, field.rows(), :skipped)
  } else {
    for_matches
  }
}

// This trait was answered with a "not", and one of its other choices would count against one of
// these species and not against another.
spec fn is_worth_answering_plainly(key: Key, replies: [Reply], rows: [Size], column: Int) -> Bool {
  0 <= column < min(replies.size, key.traits.size)
    and replies[column] is :excluded(excluded)
    and a_choice_can_separate(key, rows, column, except: excluded)
}

// Returns the first question whose "not" leaves a plain answer that can separate these species.
pub fn first_to_answer_plainly(key: Key, replies: [Reply], rows: [Size]) -> Size? {
  require replies.size == key.traits.size, rows.all(row => row < key.species.size)

  claim if result is some(column) { is_worth_answering_plainly(key, replies, rows, column) }
  claim every column in 0..(result else replies.size) {
    not is_worth_answering_plainly(key, replies, rows, column)
  }

  for column, reply in replies {
    if reply is :excluded(choice) and choosing_separates(key, rows, column, except: choice) {
      return column
    }
  }

  none
}
