import random
import ./key_file
import ./model { Said, Sheet }
import ./samples { key_of, measured }

test "the traits that tell two species apart come first" {
  key = key_of(["a - ab a -", "a b bc bc -"])
  expect contrasts(key, 0, 1)
    == [(3, :apart), (2, :overlapping), (1, :unknown), (4, :unknown), (0, :same)]
  expect traits_apart(key, 0, 1) == 1
}

test "species that remain come before closer ones that don't" {
  var inquiry =
    Inquiry.new(key_of(["b b a a a", "b a a a a", "a a b b b", "a a a a a", "a a a b -"]))
  expect of(inquiry, 3) == [1, 4, 0, 2]
  inquiry.reply(0, :chose(0))
  inquiry.reply(1, :chose(0))
  expect of(inquiry, 3) == [4, 2, 1, 0]
}

test "every other species is a lookalike once, in a plain model's order" (seed: u64) {
  var rng = random.new(seed)
  sheet = Sheet.random_with_measurements(edit rng)
  var inquiry = Inquiry.new(key_file.parse(sheet.csv())), said = List<Said>()
  for column in 0..sheet.traits.size {
    first = sheet.choices(column).first()
    if first is some(value) {
      inquiry.reply(column, if sheet.has_unit(column) { measured(value) } else { :chose(0) })
    }

    said.push(if first is some(value) { :value(value) } else { :nothing })
  }

  for row in 0..sheet.species.size { expect of(inquiry, row) == sheet.lookalikes(said, row) }
}
