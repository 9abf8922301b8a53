// Compares two species, trait by trait.
import ./field { Standing, standing }
import ./inquiry { Inquiry }
import ./key { Cell, Key }

// How two cells compare, with the most telling first.
pub table Contrast | mark: Str {
  apart            | "≠"
  overlapping      | "~"
  unknown          | "?"
  same             | "="
}

// A blank never tells two species apart, and nor does a trait in which they share a value.
spec fn tells_apart(a: Cell, b: Cell) -> Bool {
  a is :listed(ours) and b is :listed(theirs) and every choice in ours { not theirs.has(choice) }
}

pub fn contrast(a: Cell, b: Cell) -> Contrast {
  claim (result is :apart) == tells_apart(a, b)
  claim (result is :unknown) == (a is :blank or b is :blank)
  claim (result is :same) == (a is not :blank and a == b)

  if a is :blank or b is :blank { return :unknown }
  if not a.choices().any(choice => b.choices().has(choice)) { return :apart }
  if a == b { :same } else { :overlapping }
}

// Returns each trait's column with its contrast, the most telling first.
pub fn contrasts(key: Key, one: Size, other: Size) -> List<(Size, Contrast)> {
  var found = List<(Size, Contrast)>()
  for column, cell in key.species[one].cells {
    found.push((column, contrast(cell, key.species[other].cells[column])))
  }

  found.sort_by_int(pair => Int(pair.1))
  found
}

pub fn traits_apart(key: Key, one: Size, other: Size) -> Int {
  require one < key.species.size, other < key.species.size
  claim result == range_list(0, key.traits.size).count(column => {
    0 <= column < key.traits.size
      and tells_apart(key.species[one].cells[column], key.species[other].cells[column])
  })

  var count = 0
  for column, cell in key.species[one].cells {
    if contrast(cell, key.species[other].cells[column]) is :apart { count += 1 }
  }

  count
}

// Returns every other species: the matches, then the near misses and then those ruled out, each
// with the most alike first.
pub fn of(inquiry: Inquiry, row: Size) -> List<Size> {
  var ranked = List<(Int, Int, Size)>()
  for other, species in inquiry.key.species {
    if other == row { continue }
    group = group_order(standing(species, inquiry.replies))
    ranked.push((group, traits_apart(inquiry.key.value, row, other), other))
  }

  ranked.sort()
  ranked.map(entry => entry.2)
}

table group_order(place: Standing) -> Int {
  :matches      => 0
  :near_miss(_) => 1
  :ruled_out    => 2
}
