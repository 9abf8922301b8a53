// A table of species and traits. Other modules name a species, a trait or one of a trait's choices
// by its position here.
import ./measure { Span, share_a_number }

// A measured trait has an `extent` in place of choices, from the least number that the table
// records for it to the greatest. A trait that's blank throughout has neither.
pub data Trait { name: Text, explanation: Text, choices: List<Text>, extent: Span? = none }
  where extent is none or choices.is_empty()

// A unit in the heading isn't enough: the table must also record a number for some species.
pub fn Trait.has_measurements(self) -> Bool { @extent is not none }

// Some of a trait's choices, in rising order.
pub type Listed = List<Size> where it.size > 0 and every at in 1..it.size { it[at - 1] < it[at] }

// What a species may show for one trait.
pub type Cell = blank | listed(Listed) | measured(Span, written: Text)

pub fn Cell.choices(self) -> [Size] {
  if self is :listed(choices) { choices } else { [] }
}

pub fn Cell.span(self) -> Span? {
  if self is :measured(span, _) { span } else { none }
}

// `cells` has one cell for each trait.
pub data Species { name: Text, notes: Text = "", cells: List<Cell> }

pub data Key { traits: List<Trait>, species: List<Species> }
  where every one in species {
    one.cells.size == traits.size
      and every column in 0..traits.size { one.cells[column].belongs_to(traits[column]) }
  }

pub fn Cell.belongs_to(self, owner: Trait) -> Bool {
  match self {
    :blank => true
    :listed(choices) => choices.all(choice => choice < owner.choices.size)
    :measured(span, _) => owner.extent is some(extent) and extent.covers(span)
  }
}

pub fn allows(cell: Cell, choice: Int) -> Bool {
  // A blank never counts against a species.
  claim if cell is :blank { result }
  claim if cell is :listed(choices) {
    result == any listed in choices { listed == choice }
  }

  :listed(choices) = cell else return true
  choices.any(listed => listed == choice)
}

// A species that varies may show another of its values, so "not" that choice can be true of it.
pub fn allows_other_than(cell: Cell, choice: Int) -> Bool {
  claim if cell is :blank { result }

  :listed(choices) = cell else return true
  choices.any(listed => listed != choice)
}

pub fn allows_measurement(cell: Cell, answer: Span) -> Bool {
  claim if cell is :blank { result }
  claim if cell is :measured(span, _) { result == share_a_number(span, answer) }

  :measured(span, _) = cell else return true
  span.overlaps(answer)
}
