// One specimen's replies so far, and what follows from them.
import ./advice { Advice }
import ./field { Field, Reply }
import ./key { Key }

// The replies as they were before a change, and the trait that the change was about.
type Earlier { replies: List<Reply>, column: Size }

spec fn Earlier.fits(self, key: Key) -> Bool {
  @replies.size == key.traits.size and @column < key.traits.size
}

pub type Inquiry {
  pub readonly key: Frozen<Key>,
  pub readonly replies: List<Reply>,
  pub readonly field: Field,
  pub readonly advice: Advice,
  history: List<Earlier>,
}
  claim @replies.size == @key.traits.size
  claim every earlier in @history { earlier.fits(@key.value) }

  // The result depends on the table and the present replies alone, and not on how they came about.
  claim @field == Field.of(@key.value, @replies)
  claim @advice == Advice.of(@key.value, @replies, @field)

pub spec fn undone(inquiry: Inquiry) -> Inquiry {
  var earlier = copy inquiry
  _ = earlier.undo()
  earlier
}

spec fn column_undone(inquiry: Inquiry) -> Size? {
  var earlier = copy inquiry
  earlier.undo()
}

// One undo gives back `before` exactly, with its own steps still to undo. A step that changes no
// reply leaves nothing to undo.
pub spec fn is_one_step(before: Inquiry, after: Inquiry) -> Bool {
  if after.replies == before.replies { after == before } else { undone(after) == before }
}

pub fn Inquiry.new(take key: Key) -> Inquiry {
  claim result.key.value == old key and result.replies.all(reply => reply is :open)

  replies = List.filled(key.traits.size, Reply.open)
  with_replies(Frozen.of(key), replies, [])
}

fn with_replies(
  take key: Frozen<Key>,
  take replies: List<Reply>,
  take history: List<Earlier>,
) -> Inquiry {
  require replies.size == key.traits.size
  proved require every earlier in history { earlier.fits(key.value) }

  field = Field.of(key.value, replies)
  advice = Advice.of(key.value, replies, field)
  Inquiry { key, replies, field, advice, history }
}

// Answers or skips a question, or takes it back if the reply is `:open`.
pub fn Inquiry.reply(edit self, column: Size, reply: Reply) {
  require column < @replies.size
  claim @key == old @key and is_one_step(old self, self)
  claim if (old @replies)[column] != reply { column_undone(self) == column }
  claim every other in 0..@replies.size {
    @replies[other] == if other == column { reply } else { (old @replies)[other] }
  }

  var replies = @replies
  replies[column] = reply
  @change_to(replies, column)
}

// Clears every reply, in one step that can be undone.
pub fn Inquiry.start_over(edit self) {
  claim @key == old @key and @replies.all(reply => reply is :open)
  claim is_one_step(old self, self)
  claim if @replies != old @replies { column_undone(self) == 0 }

  @change_to(List.filled(@replies.size, Reply.open), 0)
}

fn Inquiry.change_to(edit self, take replies: List<Reply>, column: Size) {
  require replies.size == @replies.size
  proved require column < replies.size or replies.is_empty()

  if replies == @replies { return }
  var history = @history
  history.push(Earlier { replies: @replies, column })
  self = with_replies(@key, replies, history)
}

// Takes back the latest change. Returns the trait that it was about, or none if there wasn't one.
pub fn Inquiry.undo(edit self) -> Size? {
  claim @key == old @key
  claim if result is some(column) { column < @replies.size } else { self == old self }

  var history = @history
  earlier = try history.pop()
  self = with_replies(@key, earlier.replies, history)
  earlier.column
}

pub fn Inquiry.has_same_result(self, other: Inquiry) -> Bool {
  @replies == other.replies and @field == other.field and @advice == other.advice
}

// Two questions can be answered in either order, and so any number can.
pub fn order_is_ignored(start: Inquiry, a: (Size, Reply), b: (Size, Reply)) -> Bool {
  require a.0 < start.replies.size, b.0 < start.replies.size, a.0 != b.0
  claim result

  var one = copy start, other = copy start
  one.reply(a.0, a.1)
  one.reply(b.0, b.1)
  other.reply(b.0, b.1)
  other.reply(a.0, a.1)
  one.has_same_result(other)
}
