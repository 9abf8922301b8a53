import random
import ./practice
import ./samples { key_of, replies_of }

test "undo steps back through answers, skips, corrections and a fresh start" {
  var inquiry = Inquiry.new(key_of(["a a", "b b"]))
  inquiry.reply(1, :chose(0))
  inquiry.reply(0, :skipped)
  inquiry.reply(1, :chose(1))
  inquiry.reply(1, :chose(1))  // This changes nothing, so it isn't a step.
  inquiry.start_over()
  for letters in ["..", "sb", "sa", ".a"] {
    expect inquiry.replies == replies_of(letters)
    expect inquiry.undo() is not none
  }

  expect inquiry.undo() is none and inquiry.field.matches == [0, 1]
}

test "shuffled answers give the same result" (seed: u64) {
  var rng = random.new(seed), in_order = Inquiry.new(practice.key()), shuffled = copy in_order
  var replies = List<(Size, Reply)>()
  for column in 0..4 {
    reply = Reply.chose(rng.below(in_order.key.traits[column].choices.size))
    in_order.reply(column, reply)
    replies.push((column, reply))
  }

  rng.shuffle(edit replies)
  for (column, reply) in replies { shuffled.reply(column, reply) }
  expect shuffled.has_same_result(in_order)
}

test "following the suggestions with one wrong answer keeps every practice species" {
  start = Inquiry.new(practice.key())
  for row, species in start.key.species {
    for wrong in 0..species.cells.size {
      var inquiry = copy start
      while inquiry.advice.column() is some(column) {
        truth = species.cells[column].choices().first() else 0  // A blank may show anything.
        choices = start.key.traits[column].choices.size
        inquiry.reply(column, :chose(if column == wrong { (truth + 1) % choices } else { truth }))
        expect inquiry.field.rows().has(row)
      }
    }
  }
}
