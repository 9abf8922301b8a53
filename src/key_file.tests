import random
import ./field { Field, Reply }
import ./model { Sheet }
import ./samples { septa, spores }

const top = "Species,Color,Surface\nExplanation,When dry.,What it grows on.\n"
const measured_top = "Species;Spores [µm]\nExplanation;Ripe.\n"

fn cells_of(rows: Str) -> List<List<Cell>> { parse("{top}{rows}").species.map(one => one.cells) }

test "a table is read with its explanations and notes" {
  text = "Species,Color,Notes,Surface\nExplanation,\"Dry,\n in daylight.\",,Under it.\n"
    + "One,gray,Common.,bark\nTwo,orange|gray,,\n"
  expect parse(text) == Key {
    traits: [
      Trait { name: "Color", explanation: "Dry, in daylight.", choices: ["gray", "orange"] },
      Trait { name: "Surface", explanation: "Under it.", choices: ["bark"] },
    ],
    species: [
      Species { name: "One", notes: "Common.", cells: [:listed([0]), :listed([0])] },
      Species { name: "Two", cells: [:listed([0, 1]), :blank] },
    ],
  }
}

test "case, spaces and repeats don't make a new choice" {
  key = parse("{top}One,Pale gray,bark\nTwo, pale\u{a0} GRAY | pale gray ,Bark\n")
  expect key.traits[0].choices == ["Pale gray"]
    and key.species[1].cells == [:listed([0]), :listed([0])]
}

test "spaces and question marks are blanks" {
  expect cells_of("One,{each("", " ", "\u{a0}", "?", "|", "gray|?")},bark")
    == [[:blank, :listed([0])]]
}

test "no answer counts against a cell with a question mark in it" (before: Text, after: Text) {
  var writer = csv.Writer.for_programs(',')
  writer.write_row(["One", "{before}?{after}", "bark"])
  key = parse("{top}{writer.take_text()}Two,gray|green,bark")
  for choice, name in key.traits[0].choices {
    expect not name.contains("?")
    expect Field.of(key, [Reply.chose(choice), Reply.open]).matches.has(0)
  }
}

test "the results of spot tests stay apart" {
  expect parse("{top}One,K+,-\nTwo,K-,+\n").traits.map(one => one.choices)
    == [["K+", "K-"], ["-", "+"]]
}

test "what a spreadsheet adds is ignored" {
  plain = "{top}One,gray|green,bark\n"
  saved = "\u{feff}{plain},,\n".replace("\n", ",\r\n").replace(",", each(",", ";", "\t"))
  expect parse(saved) == parse(plain)
}

test "the second row's label may be plural, or in capitals" {
  expect parse(septa.replace("Explanation", "EXPLANATIONS")) == parse(septa)
}

test "a table may start in a spreadsheet's second column" {
  expect parse(",Species,Color\n,Explanation,Dry.\n,One,gray")
    == parse("Species,Color\nExplanation,Dry.\nOne,gray")
}

test "a comma in the first heading doesn't hide the separator" {
  text = "{each("Genus, species", "\"Genus, species\"")};Color\nExplanation;Dry.\nOne;gray"
  expect parse(text.replace(";", each(";", "\t")))
    == parse("Species,Color\nExplanation,Dry.\nOne,gray")
}

test "a table that could be misread is refused" {
  expect parse(each("", "Species\nExplanation\nOne", "Species,Notes")) fails Problem.no_traits
  expect parse(each("Species,Color", "Species,Color\nOne,gray")) fails Problem.no_explanations
  expect parse(top) fails Problem.no_species
  expect parse("Species,,Color\nExplanation,a,b") fails Problem.unnamed_trait(2)
  expect parse("Species,Color,color") fails Problem.repeated_trait("color")
  expect parse("Species,Color\nExplanation,\nOne,gray") fails Problem.unexplained_trait("Color")
  expect parse("{top}\nOne,bark") fails Problem.wrong_width(4, 2, 3)
  expect parse("{top}One,gray,green,bark") fails Problem.wrong_width(3, 4, 3)
  expect parse("{top},gray,bark") fails Problem.unnamed_species(3)
  expect parse("{top}One,,\none,,") fails Problem.repeated_species(4, "one")
  expect parse("{top}\"One,,") fails csv.ParseError { kind: :unclosed_quote, .. }
}

test "a table's mistake is named, whichever separator it has" {
  separator = each(",", ";", "\t")
  expect parse("Species,Color\nOne,gray".replace(",", separator)) fails Problem.no_explanations
  expect parse("{top}One,bark".replace(",", separator)) fails Problem.wrong_width(3, 2, 3)
}

type Color = gray | orange | green

test "each cell reads back as the values that were written in it" (written: List<List<Color>>) {
  var rows = "Blank,,\n"
  for row, colors in written {
    rows.add("S{row},{colors.map(color => color.name).join("|")},\n")
  }

  key = parse("{top}{rows}")
  for row, colors in written {
    found = key.species[row + 1].cells[0].choices().map(choice => key.traits[0].choices[choice])
    expect Set.of(found) == Set.of(colors.map(color => "{color.name}"))
  }
}

// A soft hyphen, a zero-width space, two joiners, a direction mark, a byte-order mark and a
// variation selector.
const invisibles = "\u{ad}\u{200b}\u{200d}\u{2060}\u{200e}\u{feff}\u{fe0f}"

fn with_invisibles(edit rng: random.Rng, text: Str) -> Text {
  var mixed = ""
  unseen = invisibles.char_list()
  for c in text.chars {
    while rng.below(4) == 0 { mixed.push_char(unseen[rng.below(unseen.size)]) }
    mixed.push_char(c)
  }

  mixed
}

fn as_seen(text: Str) -> Text {
  var seen = ""
  for c in text.chars {
    if not invisibles.contains("{c}") { seen.push_char(c) }
  }

  seen.words().list().join(" ")
}

// Returns all that a user can see of a table, or of the reason that it's refused.
fn outcome(text: Str) -> Text {
  key = parse(text) catch e {
    // A message spells out a name's invisible characters, so the name itself is compared.
    return match e {
      Problem(:unexplained_trait(name)) => "{as_seen(name)} isn't explained"
      else => "{e}"
    }
  }

  traits = key.traits.map(one => {
    (as_seen(one.name), as_seen(one.explanation), one.choices.map(choice => as_seen(choice)))
  })

  species = key.species.map(one => (as_seen(one.name), as_seen(one.notes), copy one.cells))
  "{traits} {species}"
}

test "two tables that look the same are read the same" (seed: u64) {
  var rng = random.new(seed)
  text = [
    Sheet.random(edit rng).csv(),
    "Species,Color,,Notes\nExplanation,Dry.,,\n , ,,\nA, pale  gray | ,,\nB,?,,Rare.\nC,Pale gray,,",
    "{top}One,gray,\n,gray,\n",
    "Species,Color\nExplanation, \nOne,gray",
  ][rng.below(4)]
  expect outcome(with_invisibles(edit rng, text)) == outcome(text)
}

test "a name that only differs invisibly is a repeat" {
  expect parse("{top}One,,\nOn\u{ad}e,,") fails Problem.repeated_species(4, _)
  expect parse("Species,Color,Color\u{200b}") fails Problem.repeated_trait(_)
}

// Saves these rows as a spreadsheet might, with empty rows and columns anywhere.
fn as_saved(edit rng: random.Rng, take rows: List<List<Text>>) -> Text {
  for _ in 0..rng.below(4) {
    at = rng.below(rows[0].size + 1)
    for edit row in rows { row.insert(at, "") }
  }

  for _ in 0..rng.below(4) {
    rows.insert(rng.below(rows.size + 1), List.filled(rows[0].size, ""))
  }

  allowed: List<csv.Separator> = [',', ';', '\t']
  line_ending: csv.LineEnding = if rng.below(2) == 0 { :lf } else { :crlf }
  var writer = csv.Writer.for_programs(allowed[rng.below(3)], line_ending)
  for row in rows { writer.write_row(row) }
  ["", "\u{feff}"][rng.below(2)] + writer.take_text()
}

test "a table is read the same however a spreadsheet saves it" (seed: u64) {
  var rng = random.new(seed)
  plain = Sheet.random(edit rng).csv()
  expect parse(as_saved(edit rng, csv.rows(plain, ','))) == parse(plain)
}

test "any cell may have a separator or a quote in it" (seed: u64) {
  var rng = random.new(seed)
  var rows = csv.rows(Sheet.random(edit rng).csv(), ',')
  marks = ["", "", ", a", "; b", "\tc", " \"d\"", "\ne"]
  for edit row in rows {
    for edit cell in row {
      if cell != "Explanation" { cell.add(marks[rng.below(marks.size)]) }
    }
  }

  saved = as_saved(edit rng, rows)

  // The first heading isn't part of the key, and with a plain one the separator is in no doubt.
  rows[0][0] = "Species"
  var plain = csv.Writer.for_programs(',')
  for row in rows { plain.write_row(row) }
  expect parse(saved) == parse(plain.take_text())
}

test "no text causes a panic" (text: Text) {
  _ = parse(text) catch _ {}
  _ = parse("{top}{text}") catch _ {}
  _ = parse("{measured_top}One;{text}") catch _ {}
}

test "a measured trait has an extent in place of choices, and its cells are kept as written" {
  key = parse(spores)
  expect key.traits.map(one => one.extent)
    == [none, Span { low: 1000, high: 3000 }, Span { low: 50, high: 300 }]
  expect key.traits[1].choices.is_empty()
  expect key.species[2].cells[1] == :measured(Span { low: 1400, high: 2200 }, "(14-)16-20(-22)")
}

test "a trait is measured just when its name ends with a unit in square brackets" {
  for name in ["Spores[mm]", "Spores [dry] [ mm ] ", "Spores [mm]\u{200b}", "Notes [mm]"] {
    expect parse("Species,{name}\nExplanation,Ripe.\nOne,1-2").traits[0].has_measurements()
  }

  for name in ["Spores (mm)", "Spores [mm] dry", "Spores []", "Spores [ ]", "mm]", "Spores [mm"] {
    expect parse("Species,{name}\nExplanation,Ripe.\nOne,1-2").traits[0].choices == ["1-2"]
  }
}

test "a measured cell is blank or in doubt just as any other is" {
  key = parse("{measured_top}One;{each("", " ", "\u{200b}", "|", "?", "15-10?", "8|16 (?)")}")
  expect key.species[0].cells == [:blank] and not key.traits[0].has_measurements()
}

test "no-break spaces and invisible characters don't change a measurement" {
  expect parse("{measured_top}One;\u{200b}1\u{2060}0\u{a0}–\u{2009}15").traits[0].extent
    == Span { low: 1000, high: 1500 }
}
