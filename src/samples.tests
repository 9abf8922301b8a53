// Small tables for the tests of other modules.
import ./field { Reply }
import ./key { Cell, Key, Species, Trait }
import ./measure

pub const spores = """
  Species,Form,Spore length [µm],Lobe width [mm]
  Explanation,Its shape.,Measure a ripe spore.,Measure near the tip.
  Alpha,leafy,10-15,0.5-1.1
  Beta,leafy,12–18,"1,1 - 3"
  Gamma,leafy,(14-)16-20(-22),0.5-1.10
  Delta,crusty,30,
  Epsilon,crusty,about 9?,
  """

pub const colors = """
  Species,Color,Form,Spore length [µm],Pegs
  Explanation,The color when dry.,Its shape.,Measure a ripe spore.,Look with a lens.
  Alpha,orange,leafy,10-15,yes
  Beta,gray,leafy,(8)10-15(18),
  Gamma,green,crusty,10-16,
  Delta,orange,crusty,12-18,
  Epsilon,,leafy,(9-)12-16(17),
  """

pub const septa = """
  Species,Color,Form,Septa
  Explanation,When dry.,Its shape.,Count them.
  Alpha,gray,leafy,3
  Beta,green,leafy,1
  Gamma,orange,crusty,2
  """

// Builds a key from rows such as "a ab -", which have a word for each trait. Every trait has the
// choices a, b and c, and a dash is a blank.
pub fn key_of(rows: [Str]) -> Key {
  var species = List<Species>()
  for row, words in rows {
    species.push(Species { name: "species {row}", cells: words.words().map(word => cell_of(word)) })
  }

  traits = List.filled_by(species[0].cells.size, column => Trait {
    name: "trait {column}",
    explanation: "Look at part {column}.",
    choices: ["a", "b", "c"],
  })

  Key { traits, species }
}

fn cell_of(word: Str) -> Cell {
  if word == "-" { :blank } else { :listed(word.bytes.map(c => Size(c - 'a'))) }
}

// Reads a letter for each trait: a choice, its capital to rule it out, a dot if it's open, or s if
// it's skipped.
pub fn replies_of(letters: Str) -> List<Reply> {
  letters.bytes.map(letter => match letter {
    '.' => Reply.open
    's' => Reply.skipped
    'A'..='C' => Reply.excluded(Size(letter - 'A'))
    else => Reply.chose(Size(letter - 'a'))
  })
}

pub fn measured(text: Str) -> Reply {
  :measured(measure.parse(text) else panic("it isn't a measurement"))
}
