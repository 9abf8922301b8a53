// Measurements, and how they're written.

// A number from 0 to 9999.99.
pub type Hundredths = Int where 0 <= it <= 999_999

// A range, with both of its ends. For a single number, they're equal.
pub data Span { low: Hundredths, high: Hundredths } where low <= high

pub const any_number = Span { low: 0, high: 999_999 }

// Returns how many hundredths it has.
pub fn Span.size(self) -> Size { @high - @low + 1 }

pub spec fn Span.has(self, number: Int) -> Bool { @low <= number <= @high }

pub spec fn share_a_number(a: Span, b: Span) -> Bool {
  any number: Int { a.has(number) and b.has(number) }
}

pub fn Span.overlaps(self, other: Span) -> Bool {
  claim result == share_a_number(self, other)

  spec first = max(@low, other.low)
  prove if first <= min(@high, other.high) { @has(first) and other.has(first) }
  @low <= other.high and other.low <= @high
}

pub fn Span.covers(self, other: Span) -> Bool { @low <= other.low and other.high <= @high }

// Returns the narrowest span that covers both.
pub fn Span.joined(self, other: Span) -> Span {
  Span { low: min(@low, other.low), high: max(@high, other.high) }
}

// Returns the shortest form, with a point.
pub fn Span.text(self) -> Text {
  if @low == @high { number_text(@low) } else { "{number_text(@low)}-{number_text(@high)}" }
}

fn number_text(number: Hundredths) -> Text {
  (whole, decimals) = (number / 100, number % 100)
  if decimals == 0 { "{whole}" } else { "{whole}.{decimals.zero_pad(2).trim_suffix("0")}" }
}

// Reads a number or a range, with any rare extremes, as in "(8-)10-15(-18)" or "(8)10-15(18)".
// Returns none for any other text, or if its numbers go down.
pub fn parse(text: Str) -> Span? {
  plain = text.replace("–", "-")
  var usual: Str = plain.trim(), numbers = List<Hundredths>()
  if usual.strip_prefix("(") is some(rest) {
    (least, after) = rest.cut(')')
    numbers.push(try parse_number(least.trim().trim_suffix("-")))
    usual = try after
  }

  (range, extreme) = usual.cut('(')
  (from, to) = range.cut('-')
  numbers.push(try parse_number(from))
  if to is some(end) { numbers.push(try parse_number(end)) }
  if extreme is some(rest) {
    greatest = try rest.strip_suffix(")")
    numbers.push(try parse_number(greatest.trim().trim_prefix("-")))
  }

  if not numbers.is_sorted() { return none }
  Span { low: numbers[0], high: numbers[numbers.size - 1] }
}

fn parse_number(text: Str) -> Hundredths? {
  plain = text.trim().replace(",", ".")
  digits = match plain.cut('.') {
    (whole, none) if not whole.is_empty() => "{whole}00"
    (whole, some(decimals)) if decimals.size is 1 | 2 => "{whole}{decimals.pad_end(2, '0')}"
    else => return none
  }

  Hundredths.of(try digits.parse_digits(10))
}
