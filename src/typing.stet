// A measurement that's being typed.
import unicode
import ./measure { Span }

pub const max_characters = 20

// `is_refused` says that Enter didn't accept this text.
pub data Typing { text: Text = "", is_refused: Bool = false }

pub fn Typing.add(edit self, c: Char) {
  if @text.char_count() < max_characters {
    @text.push_char(c)
    @is_refused = false
  }
}

pub fn Typing.erase(edit self) {
  if @text.pop() is not none { @is_refused = false }
}

// Returns none if the text isn't a measurement. As in a cell, any kind of space will do. An
// invisible character counts as one, since leaving it out could join two numbers.
pub fn Typing.measurement(self) -> Span? {
  words = unicode.split_where(@text, c => c.is_space() or unicode.is_default_ignorable(c))
  measure.parse(words.join(" "))
}
