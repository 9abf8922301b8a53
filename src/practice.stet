// The built-in table. Each species has "(invented)" in its name, so that a copy of the file is
// labeled too.
import ./key { Key }
import ./key_file

const file: [u8] = embed "invented-practice-set.csv"

pub fn key() -> Key {
  text = file.utf8() else panic("the practice set isn't UTF-8")
  key_file.parse(text) catch e { panic("the practice set can't be read: {e}") }
}

test "every practice species says that it's invented" {
  species = key().species
  expect species.size == 24 and species.all(one => one.name.ends_with("(invented)"))
}
