// A measurement that's being typed.

pub const max_characters = 20

// `is_refused` says that Enter didn't accept this text.
pub data Typing { text: Text = "", is_refused: Bool = false }

pub fn Typing.add(edit self, c: Char) {
  if @text.size < max_characters {
    @text.push_char(c)
    @is_refused = false
  }
}

pub fn Typing.erase(edit self) {
  if @text.pop() is not none { @is_refused = false }
}
