// A table of species and traits. Other modules name a species, a trait or one of a trait's choices
// by its position here.

pub data Trait { name: Text, explanation: Text, choices: List<Text> }

// The choices that a species may show for one trait, in rising order. A blank cell is empty.
pub type Cell = List<Size> where every at in 1..it.size { it[at - 1] < it[at] }

// `cells` has one cell for each trait.
pub data Species { name: Text, notes: Text = "", cells: List<Cell> }

pub data Key { traits: List<Trait>, species: List<Species> }
  where every one in species {
    one.cells.size == traits.size and every column in 0..traits.size {
      every choice in one.cells[column] { choice < traits[column].choices.size }
    }
  }

pub fn allows(cell: [Size], choice: Int) -> Bool {
  // A blank never counts against a species.
  claim if cell.is_empty() { result }
  claim if not cell.is_empty() {
    result == any listed in cell { listed == choice }
  }

  cell.is_empty() or cell.any(listed => listed == choice)
}
