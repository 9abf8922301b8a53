// Compares two species, trait by trait.
import ./field { Standing, standing }
import ./inquiry { Inquiry }
import ./key { Cell, Key }
import ./measure { share_a_number }

// How two cells compare, with the most telling first.
pub table Contrast | mark: Str {
  apart            | "≠"
  overlapping      | "~"
  unknown          | "?"
  same             | "="
}

// A blank never tells two species apart, and nor does a trait in which they share a value.
spec fn tells_apart(a: Cell, b: Cell) -> Bool {
  match (a, b) {
    (:listed(ours), :listed(theirs)) => every choice in ours { not theirs.has(choice) }
    (:measured(ours, _), :measured(theirs, _)) => not share_a_number(ours, theirs)
    else => false
  }
}

// Measurements are the same if both ends are, however they're written.
spec fn is_same(a: Cell, b: Cell) -> Bool {
  match (a, b) {
    (:listed(ours), :listed(theirs)) => ours == theirs
    (:measured(ours, _), :measured(theirs, _)) =>
      ours.low == theirs.low and ours.high == theirs.high
    else => false
  }
}

// The cells are of one trait, so they're of one kind unless either is blank.
pub fn contrast(a: Cell, b: Cell) -> Contrast {
  claim (result is :apart) == tells_apart(a, b)
  claim (result is :unknown) == (a is :blank or b is :blank)
  claim (result is :same) == is_same(a, b)

  match (a, b) {
    (:blank, _) | (_, :blank) => :unknown
    (:listed(ours), :listed(theirs)) => {
      if not ours.any(choice => theirs.has(choice)) { return :apart }
      if ours == theirs { :same } else { :overlapping }
    }
    (:measured(ours, _), :measured(theirs, _)) => {
      if not ours.overlaps(theirs) { return :apart }
      if ours == theirs { :same } else { :overlapping }
    }
    else => panic("a trait has both choices and measurements")
  }
}

// Returns each trait's column with its contrast, the most telling first.
pub fn contrasts(key: Key, one: Size, other: Size) -> List<(Size, Contrast)> {
  var found = List<(Size, Contrast)>()
  for column, cell in key.species[one].cells {
    found.push((column, contrast(cell, key.species[other].cells[column])))
  }

  found.sort_by_int(pair => Int(pair.1))
  found
}

pub fn traits_apart(key: Key, one: Size, other: Size) -> Int {
  require one < key.species.size, other < key.species.size
  claim result == range_list(0, key.traits.size).count(column => {
    0 <= column < key.traits.size
      and tells_apart(key.species[one].cells[column], key.species[other].cells[column])
  })

  var count = 0
  for column, cell in key.species[one].cells {
    if contrast(cell, key.species[other].cells[column]) is :apart { count += 1 }
  }

  count
}

// Returns every other species: the matches, then the near misses and then those ruled out, each
// with the most alike first.
pub fn of(inquiry: Inquiry, row: Size) -> List<Size> {
  var ranked = List<(Int, Int, Size)>()
  for other, species in inquiry.key.species {
    if other == row { continue }
    group = group_order(standing(species, inquiry.replies))
    ranked.push((group, traits_apart(inquiry.key.value, row, other), other))
  }

  ranked.sort()
  ranked.map(entry => entry.2)
}

table group_order(place: Standing) -> Int {
  :matches      => 0
  :near_miss(_) => 1
  :ruled_out    => 2
}
