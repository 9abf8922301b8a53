// Reads a key from CSV, as a spreadsheet saves it. README.md describes the format.
import csv
import unicode
import ./key { Cell, Key, Species, Trait }
import ./measure { Span }

pub type Problem =
  | no_traits
  | no_explanations
  | no_species
  | unnamed_trait(column: Int)
  | repeated_trait(name: Text)
  | unexplained_trait(name: Text)
  | wrong_width(line: Int, found: Int, expected: Int)
  | unnamed_species(line: Int)
  | repeated_species(line: Int, name: Text)
  | bad_measurement(line: Int, name: Text, cell: Text)

pub Problem is Shown {
  fn text(self) -> LogLine {
    match self {
      :no_traits => "the first row should be Species, followed by the name of each trait"
      :no_explanations => "the second row should be Explanation, followed by one for each trait"
      :no_species => "the table has no species"
      :unnamed_trait(column) => "column {column} has no name in the first row"
      :repeated_trait(name) => "two columns are called {name}"
      :unexplained_trait(name) => "the trait {name} has no explanation in the second row"
      :wrong_width(line, found, expected) =>
        "line {line}: the number of cells is {found}, but the first row has {expected}"
      :unnamed_species(line) => "line {line}: the species has no name"
      :repeated_species(line, name) => "line {line}: the species {name} is listed twice"
      :bad_measurement(line, name, cell) =>
        "line {line}: {cell} under {name} isn't a number or a rising range, from 0.00 to 9999.99"
    }
  }
}

type Row { line: Int, cells: List<Text> }

// Which of the file's columns hold the species' names, the traits and the notes.
type Layout { names: Size, traits: List<Size>, notes: Size? }

// The values that one trait has had so far. Those with the same `spelling` are one choice.
type Values {
  heading: Text,
  has_unit: Bool,
  choices: List<Text> = [],
  positions: Map<Text, Size> = Map(),
  extent: Span? = none,
}

pub fn parse(saved: Str) -> Key {
  // A soft hyphen would be drawn in a column that wrapping doesn't count, and push text over the
  // edge.
  text = saved.replace("\u{ad}", "")
  rows = read_rows(text, separator_of(text))
  header = rows.first() else fail Problem.no_traits
  layout = layout_of(header, rows)
  explanations = rows.get(1) else fail Problem.no_explanations
  if not says_explanation(explanations.cells[layout.names]) { fail Problem.no_explanations }

  if layout.traits.first_where(at => explanations.cells[at].is_empty()) is some(at) {
    fail Problem.unexplained_trait(header.cells[at])
  }

  var values = layout.traits.map(at => {
    Values { heading: header.cells[at], has_unit: ends_with_unit(header.cells[at]) }
  })

  species = read_species(rows[2..], layout, edit values)
  var traits = List<Trait>()
  for column, at in layout.traits {
    traits.push(Trait {
      name: header.cells[at],
      explanation: explanations.cells[at],
      choices: values[column].choices,
      extent: values[column].extent,
    })
  }

  Key { traits, species }
}

fn says_explanation(cell: Str) -> Bool { spelling(cell) is "explanation" | "explanations" }

fn ends_with_unit(heading: Str) -> Bool {
  name = without_invisibles(heading)
  (_, some(rest)) = name.cut_last('[') else return false
  (unit, some(after)) = rest.cut(']') else return false
  not unit.is_blank() and after.is_empty()
}

// Returns the rows that have anything in them. A short row is refused and not padded, because a
// missing comma would put its values under the wrong traits.
fn read_rows(text: Str, separator: csv.Separator, max_rows: Int = Int.max_value()) -> List<Row> {
  var reader = csv.reader(text, separator), rows = List<Row>()
  while rows.size < max_rows and reader.next() {
    cells = reader.row.map(cell => tidy(cell))
    if cells.all(cell => cell.is_empty()) { continue }
    if rows.first() is some(header) and cells.size != header.cells.size {
      fail Problem.wrong_width(reader.line, cells.size, header.cells.size)
    }

    rows.push(Row { line: reader.line, cells })
  }

  rows
}

// Keeps the words that can be seen, with single spaces, so that a cell that looks blank is empty.
fn tidy(cell: Str) -> Text {
  unicode.words(cell).filter(word => is_visible(word)).join(" ")
}

fn is_visible(text: Str) -> Bool {
  text.chars.any(c => not c.is_space() and not unicode.is_default_ignorable(c))
}

// Names and values are compared by this, which ignores case and invisible characters. Pasted text
// often has those. They stay in what's shown, since some scripts need them.
fn spelling(text: Str) -> Text { unicode.name_key(without_invisibles(text)) }

fn without_invisibles(text: Str) -> Text {
  unicode.split_where(text, c => unicode.is_default_ignorable(c)).join("")
}

const separators: List<csv.Separator> = [',', ';', '\t']

// The separator is the one with which the second row begins with Explanation.
fn separator_of(text: Str) -> csv.Separator {
  for separator in separators {
    top = read_rows(text, separator, max_rows: 2) catch _ { continue }
    label = top.get(1)?.cells.first_where(cell => not cell.is_empty()) else continue
    if says_explanation(label) { return separator }
  }

  // The table will be refused. The first of them in the text is likeliest to give the true reason.
  match text.bytes.first_where(byte => byte is ',' | ';' | '\t') {
    some(';') => ';'
    some('\t') => '\t'
    else => ','
  }
}

fn layout_of(header: Row, rows: [Row]) -> Layout {
  // Spreadsheets often save empty columns.
  var used = List<Size>()
  for at in 0..header.cells.size {
    if rows.any(row => not row.cells[at].is_empty()) { used.push(at) }
  }

  var layout = Layout { names: used[0], traits: [], notes: none }, seen = Set<Text>()
  for at in used[1..] {
    name = spelling(header.cells[at])
    if name.is_empty() { fail Problem.unnamed_trait(at + 1) }
    if not seen.add(name) { fail Problem.repeated_trait(header.cells[at]) }
    if name == "notes" { layout.notes = at } else { layout.traits.push(at) }
  }

  if layout.traits.is_empty() { fail Problem.no_traits }
  layout
}

fn read_species(rows: [Row], layout: Layout, edit values: [Values]) -> List<Species> {
  if rows.is_empty() { fail Problem.no_species }

  var species = List<Species>(), seen = Set<Text>()
  for row in rows {
    name = row.cells[layout.names]
    if name.is_empty() { fail Problem.unnamed_species(row.line) }
    if not seen.add(spelling(name)) { fail Problem.repeated_species(row.line, name) }

    var cells = List<Cell>()
    for column, at in layout.traits {
      cells.push(values[column].read_cell(row.cells[at], row.line))
    }

    notes = if layout.notes is some(at) { row.cells[at] } else { "" }
    species.push(Species { name, notes, cells })
  }

  species
}

// A question mark in a value means that it's in doubt, so the cell is blank even if it has others.
fn Values.read_cell(edit self, text: Str, line: Int) -> Cell {
  values = text.split('|').map(value => value.trim()).filter(value => is_visible(value))
  if @has_unit {
    return if values.is_empty() or text.has('?') { :blank } else { @read_measurement(text, line) }
  }

  var listed = List<Size>(), is_unknown = false
  for value in values {
    if value.has('?') { is_unknown = true } else { listed.push(@position_of(value)) }
  }

  if is_unknown or listed.is_empty() { return :blank }
  listed.sort()
  listed.dedup()
  :listed(listed)
}

fn Values.read_measurement(edit self, text: Str, line: Int) -> Cell {
  span =
    measure.parse(without_invisibles(text)) else fail Problem.bad_measurement(line, @heading, text)
  @extent = span.joined(@extent else span)
  :measured(span, text)
}

fn Values.position_of(edit self, value: Str) -> Size {
  position = @positions.get_or_insert(spelling(value), @choices.size)
  if position == @choices.size { @choices.push(value) }
  position
}
