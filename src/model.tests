// A slow, plain key for tests to compare with. It's written from SPEC.md and NOTES.md, works on the
// table's words, and must share no code with the program.
import random

// `cells[row][column]` has the values that are written in a cell.
pub data Sheet { traits: List<Text>, species: List<Text>, cells: List<List<List<Text>>> }

pub type Said = nothing | skipped | value(Text) | anything_but(Text)

// Returns an answer as it should be shown.
pub fn Said.answer(self) -> Text? {
  match self {
    :nothing | :skipped => none
    :value(value) => value
    :anything_but(value) => "not {value}"
  }
}

// Each trait draws on its own number of values. There are at most 16, so that scores are exact.
pub fn Sheet.random(edit rng: random.Rng, max_species: Size = 8) -> Sheet {
  widths = List.filled_by(1 + rng.below(4), _ => [0, 1, 2, 2, 3, 3, 5, 16][rng.below(8)])
  rows = 1 + rng.below(max_species)
  Sheet {
    traits: List.filled_by(widths.size, column => "Trait {column}"),
    species: List.filled_by(rows, row => "Kind {row.zero_pad(2)}"),
    cells: List.filled_by(rows, _ => widths.map(width => random_cell(edit rng, width))),
  }
}

fn random_cell(edit rng: random.Rng, width: Int) -> List<Text> {
  var values = List.filled_by(width, number => "v{number.zero_pad(2)}")
  rng.shuffle(edit values)
  values.truncate([0, 1, 1, 1, 2, 1 + rng.below(16)][rng.below(6)])
  if rng.below(8) == 0 {
    doubts: List<Text> = ["?", "??", "v00?", "v01 (?)", "?v02", "v?3"]
    values.insert(rng.below(values.size + 1), doubts[rng.below(doubts.size)])
  }

  values
}

// Puts up to two measured traits among the others.
pub fn Sheet.random_with_measurements(edit rng: random.Rng, max_species: Size = 8) -> Sheet {
  var sheet = Sheet.random(edit rng, max_species)
  for _ in 0..rng.below(3) {
    column = rng.below(sheet.traits.size + 1)
    sheet.traits.insert(column, "T{sheet.traits.size} [mm]")

    // With few cells to draw on, species are often alike.
    cells = List.filled_by(1 + rng.below(8), _ => random_measured_cell(edit rng))
    for edit row in sheet.cells { row.insert(column, cells[rng.below(cells.size)]) }
  }

  sheet
}

// The numbers are the 16 from 0.95 to 1.10, so that scores are exact.
fn random_measured_cell(edit rng: random.Rng) -> List<Text> {
  if rng.below(5) == 0 { return [] }
  [a, b, c, d] = List.filled_by(4, _ => (F64(95 + rng.below(16)) / 100.0).to_fixed(2)).sorted()
    else panic("there are four")
  forms: List<Text> = [
    b,
    "{b}-{c}",
    "{a} – {d}",
    "({a}-){b}-{c}(-{d})",
    "({a}){b}-{c}({d})",
    "{b}(-{c})",
    "{b}-{c}?",
  ]
  [forms[rng.below(forms.size)].replace(".", [".", ","][rng.below(2)])]
}

pub fn Sheet.has_unit(self, column: Size) -> Bool { @traits[column].ends_with("[mm]") }

// Returns each hundredth from the least number in the text to the greatest.
fn hundredths_in(text: Str) -> List<Int> {
  plain = text.replace(",", ".").replace("–", "-")
  written = plain.split_in(ascii_set("()- "))
    .filter_map(word => ((try word.to_float()) * 100.0).round().to_int())
    .sorted()
  List.filled_by(written[written.size - 1] - written[0] + 1, at => written[0] + at)
}

// Returns what was typed in its shortest form, or none if it isn't a number or a range.
pub fn shortest_form(typed: Str) -> Text? {
  var ends = List<F64>()
  plain = typed.replace(",", ".")
  for word in plain.split('-') {
    if word.ends_with(".") or (word.cut('.').1?.size else 0) > 2 { return none }
    ends.push(try word.to_float())
  }

  if ends.size > 2 or ends.any(end => end >= 10_000.0 or end < ends[0]) { return none }
  ends.dedup()
  ends.map(end => "{end}").join("-")
}

pub fn Sheet.csv(self) -> Text {
  var text = "Species,{@traits.join(",")}\nExplanation"
  for name in @traits { text.add(",About {name}.") }
  for row, name in @species {
    text.add("\n{name}")
    for values in @cells[row] {
      cell = values.join("|")
      text.add(if cell.contains(",") { ",\"{cell}\"" } else { ",{cell}" })
    }
  }

  text
}

pub fn Sheet.choices(self, column: Size) -> List<Text> {
  var found = List<Text>()
  for row in @cells {
    for value in row[column] {
      if not value.contains("?") { found.push_unique(value) }
    }
  }

  found
}

fn Sheet.is_blank(self, row: Size, column: Size) -> Bool {
  @cells[row][column].is_empty() or @cells[row][column].any(value => value.contains("?"))
}

fn Sheet.agrees(self, row: Size, column: Size, value: Str) -> Bool {
  if @is_blank(row, column) { return true }
  if not @has_unit(column) { return @cells[row][column].has(value) }
  given = hundredths_in(value)
  hundredths_in(@cells[row][column][0]).any(number => given.has(number))
}

// An answer fits a species if it could be true of some specimen.
fn Sheet.fits(self, row: Size, column: Size, given: Said) -> Bool {
  match given {
    :nothing | :skipped => true
    :value(value) => @agrees(row, column, value)
    :anything_but(value) =>
      @choices(column).any(other => other != value and @agrees(row, column, other))
  }
}

// Returns the hundredths in each of these species' cells. A blank has none.
fn Sheet.numbers(self, rows: [Size], column: Size) -> List<List<Int>> {
  rows.map(row => if @is_blank(row, column) {
    List<Int>()
  } else {
    hundredths_in(@cells[row][column][0])
  })
}

fn left_by(cells: [List<Int>], number: Int) -> Int {
  cells.count(cell => cell.is_empty() or cell.has(number))
}

// Returns the traits in which this species disagrees with what was said.
pub fn Sheet.misses(self, said: [Said], row: Size) -> List<Size> {
  up_to(said.size).filter(column => not @fits(row, column, said[column]))
}

pub fn Sheet.rows_missing(self, said: [Said], count: Int) -> List<Size> {
  up_to(@species.size).filter(row => @misses(said, row).size == count)
}

pub fn Sheet.remaining(self, said: [Said]) -> List<Size> {
  @rows_missing(said, 0) + @rows_missing(said, 1)
}

// Returns a near miss's name and its disagreement, as the list of species should give them.
pub fn Sheet.near_miss_entry(self, said: [Said], row: Size) -> Text {
  [column] = @misses(said, row) else panic("it isn't a near miss")
  answer = said[column].answer() else panic("it wasn't answered")
  values = @choices(column).filter(value => @cells[row][column].has(value))
  "{@species[row]} {@traits[column]}: {values.join(" or ")} (you said {answer})"
}

// Plays out every specimen, and every answer that it could give.
pub fn Sheet.expected_left(self, rows: [Size], column: Size) -> F64 {
  choices = @choices(column)
  if choices.is_empty() { return F64(rows.size) }
  if @has_unit(column) { return @expected_left_by_measuring(rows, column) }

  var total = 0.0
  for specimen in rows {
    answers = if @is_blank(specimen, column) { choices } else { @cells[specimen][column] }
    for answer in answers {
      total += F64(rows.count(row => @agrees(row, column, answer))) / F64(answers.size)
    }
  }

  total / F64(rows.size)
}

fn Sheet.expected_left_by_measuring(self, rows: [Size], column: Size) -> F64 {
  cells = @numbers(rows, column)
  var total = 0.0
  for cell in cells {
    given = if cell.is_empty() { hundredths_in(@choices(column).join(" ")) } else { cell }
    total += F64(given.sum(number => left_by(cells, number))) / F64(given.size)
  }

  total / F64(rows.size)
}

// If a range separates two species, so does one of its numbers. Those that the table doesn't reach
// are all alike, so the least and the greatest that can be typed stand for them.
fn Sheet.separates(self, rows: [Size], column: Size) -> Bool {
  if not @has_unit(column) { return @expected_left(rows, column) < F64(rows.size) - 1e-9 }
  cells = @numbers(rows, column)
  (cells.flat_map(cell => copy cell) + [0, 999_999]).any(
    number => 0 < left_by(cells, number) < rows.size
  )
}

// Of the open questions that separate these species, returns the first that leaves the fewest.
pub fn Sheet.best_question(self, said: [Said], rows: [Size]) -> Size? {
  if rows.is_empty() { return none }

  var best: Size? = none, fewest = F64.infinity()
  for column in 0..said.size {
    if said[column] is not :nothing { continue }
    left = @expected_left(rows, column)
    if left < fewest - 1e-9 and @separates(rows, column) { (best, fewest) = (column, left) }
  }

  best
}

pub fn Sheet.suggestion(self, said: [Said]) -> Size? {
  @best_question(said, @rows_missing(said, 0)) else @best_question(said, @remaining(said))
}

// Returns the skipped questions that separate the matches, or else all the species that remain.
pub fn Sheet.helpful_skips(self, said: [Said]) -> List<Size> {
  for rows in [@rows_missing(said, 0), @remaining(said)] {
    if rows.size < 2 { continue }
    helpful =
      up_to(said.size).filter(column => said[column] is :skipped and @separates(rows, column))
    if not helpful.is_empty() { return helpful }
  }

  []
}

// Returns the first question with a "not" that has another choice which only some matches agree
// with.
pub fn Sheet.helpful_not(self, said: [Said]) -> Size? {
  found = @rows_missing(said, 0)
  up_to(said.size).find_where(column => {
    :anything_but(value) = said[column] else return false
    @choices(column).any(
      other => other != value and 0 < found.count(row => @agrees(row, column, other)) < found.size
    )
  })
}

pub fn Sheet.lookalikes(self, said: [Said], row: Size) -> List<Size> {
  up_to(@species.size)
    .filter(other => other != row)
    .sorted_by(other => (min(@misses(said, other).size, 2), @traits_apart(row, other)))
}

// Counts the traits in which no one value or number would fit both species.
fn Sheet.traits_apart(self, one: Size, other: Size) -> Int {
  up_to(@traits.size).count(column => {
    if @has_unit(column) {
      cells = @numbers([one, other], column)
      return cells.all(cell => not cell.is_empty())
        and cells[0].all(number => not cells[1].has(number))
    }

    choices = @choices(column)
    choices.size > 0
      and not choices.any(value => @agrees(one, column, value) and @agrees(other, column, value))
  })
}

fn up_to(count: Size) -> List<Size> { List.filled_by(count, at => at) }
