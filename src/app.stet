// The state of the interface, and what the user can do to it.
import ./field { Reply }
import ./inquiry { Inquiry }
import ./key { Key, Trait }
import ./lookalikes
import ./wording

// The keys 1 to 9 answer, so a trait's choices are offered nine at a time.
pub const choices_per_page = 9

pub type Source = practice | file(name: Text)

// The species in `row` is set beside the one in `others[at]`.
pub data Comparison { row: Size, others: List<Size>, at: Size = 0 } where at < others.size

pub type Screen = key | comparison(Comparison) | explanation | help

pub type App {
  pub readonly source: Source,
  pub readonly inquiry: Inquiry,
  pub readonly screen: Screen = :key,
  pub readonly summary: Text = "",
  pub readonly column: Size = 0,        // the question that's being asked
  pub readonly first_choice: Size = 0,  // the choice that the key 1 stands for
  pub species_cursor: Size = 0,         // a position in the field's rows
}

pub fn App.new(take key: Key, take source: Source) -> App {
  require not key.traits.is_empty()

  var app = App { source, inquiry: Inquiry.new(key) }
  app.move_on()
  app
}

pub fn App.question(self) -> read Trait { @inquiry.key.traits[@column] }

pub fn App.ask(edit self, column: Size) {
  if column != @column { (@column, @first_choice) = (column, 0) }
}

pub fn App.ask_suggested(edit self) {
  if @inquiry.advice.column() is some(column) { @ask(column) }
}

pub fn App.offered_choices(self) -> [Text] {
  @question().choices[@first_choice..].first_items(choices_per_page)
}

pub fn App.offer_more_choices(edit self) {
  next = @first_choice + choices_per_page
  @first_choice = if next < @question().choices.size { next } else { 0 }
}

// `offered` is a position in `offered_choices`.
pub fn App.answer(edit self, offered: Size) {
  require offered < @offered_choices().size

  @reply(:chose(@first_choice + offered))
}

pub fn App.skip(edit self) { @reply(:skipped) }

// Takes back the reply to the present question, and stays on it.
pub fn App.clear(edit self) {
  @inquiry.reply(@column, :open)
  @refresh()
}

// Takes back the latest change, and returns to its question.
pub fn App.undo(edit self) {
  column = @inquiry.undo() else return
  @refresh()
  @ask(column)
}

pub fn App.start_over(edit self) {
  @inquiry.start_over()
  @move_on()
}

// Sets the species under the cursor beside its closest lookalike, if there are two to compare.
pub fn App.compare(edit self) {
  row = @inquiry.field.rows().get(@species_cursor) else return
  others = lookalikes.of(@inquiry, row)
  if not others.is_empty() { @screen = :comparison(Comparison { row, others }) }
}

pub fn App.step_lookalike(edit self, step: Int) {
  if edit @screen is :comparison(shown) {
    shown.at = (shown.at + step).floor_mod(shown.others.size)
  }
}

pub fn App.explain(edit self) { @screen = :explanation }
pub fn App.show_help(edit self) { @screen = :help }
pub fn App.go_back(edit self) { @screen = :key }

fn App.reply(edit self, given: Reply) {
  @inquiry.reply(@column, given)
  @move_on()
}

fn App.move_on(edit self) {
  @refresh()
  @ask_suggested()
}

// The summary can take a pass over the table, so it isn't worked out again for each frame.
fn App.refresh(edit self) {
  @summary = wording.summary(@inquiry)
  @species_cursor = 0
}
