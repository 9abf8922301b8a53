// The state of the interface, and what the user can do to it.
import ./field { Reply }
import ./inquiry { Inquiry, is_one_step, undone }
import ./key { Key, Trait }
import ./lookalikes
import ./measure
import ./species_list { Place }
import ./typing { Typing }
import ./wording

// The keys 1 to 9 answer, so a trait's choices are offered up to nine at a time.
const choices_per_page = 9

// Long choices are offered fewer at a time. This much text is about five rows of an ordinary
// terminal, and nine if it wraps badly, which still leaves room for the species and the summary.
const columns_per_page = 320

pub type Source = practice | file(name: Text)

// The species in `row` is set beside the one in `others[at]`.
pub data Comparison { row: Size, others: List<Size>, at: Size = 0 } where at < others.size

pub type Screen = key | comparison(Comparison) | explanation | help

pub type App {
  pub readonly source: Source,
  pub readonly inquiry: Inquiry,
  pub readonly screen: Screen = :key,
  pub readonly summary: Text = "",
  pub readonly column: Size = 0,             // the question that's being asked
  pub readonly first_choice: Size = 0,       // the choice that the key 1 stands for
  pub readonly typing: Typing? = none,       // a measurement that isn't entered yet
  pub readonly is_ruling_out: Bool = false,  // whether a digit answers "not" its choice
  pub species_place: Place = Place.new(),
}
  claim @column < @inquiry.key.traits.size
  claim @first_choice == 0 or @first_choice < @inquiry.key.traits[@column].choices.size
  claim if @is_ruling_out { @inquiry.key.traits[@column].choices.size >= 2 }

  // The summary is never out of date.
  claim @summary == wording.summary(@inquiry)

  // The table stays with the label that it was opened under.
  claim every method { @source == old @source and @inquiry.key == old @inquiry.key }

// The trait in `column` has this reply, and the others have what they had.
spec fn is_only_change(before: Inquiry, after: Inquiry, column: Size, given: Reply) -> Bool {
  column < before.replies.size and after.replies == before.replies.with_item_at(column, given)
}

// The question that's being asked is the suggested one, or is still `earlier` if there's none.
spec fn App.has_moved_on_from(self, earlier: Size) -> Bool {
  @column == (@inquiry.advice.column() else earlier)
}

// Opening, turning or closing a page changes nothing but which page is shown.
spec fn App.is_in_place(self, before: App) -> Bool { self == App { ..before, screen: @screen } }

// Typing changes nothing but what's typed.
spec fn App.has_only_typed(self, before: App) -> Bool { self == App { ..before, typing: @typing } }

pub fn App.new(take key: Key, take source: Source) -> App {
  require not key.traits.is_empty()
  claim result.source == old source and result.inquiry.key.value == old key
  claim result.inquiry.replies.all(reply => reply is :open) and result.has_moved_on_from(0)

  inquiry = Inquiry.new(key)
  var app = App { source, summary: wording.summary(inquiry), inquiry }
  app.ask_suggested()
  app
}

pub fn App.question(self) -> read Trait { @inquiry.key.traits[@column] }

pub fn App.ask(edit self, column: Size) {
  require column < @inquiry.replies.size
  claim @column == column and @inquiry == old @inquiry
  claim @is_ruling_out == (old @is_ruling_out and column == old @column)

  if column != @column {
    (@column, @first_choice, @is_ruling_out) = (column, 0, false)
  }
}

pub fn App.ask_suggested(edit self) {
  claim @inquiry == old @inquiry
  claim @is_ruling_out == (old @is_ruling_out and @column == old @column)

  if @inquiry.advice.column() is some(column) { @ask(column) }
}

pub fn App.offered_choices(self) -> [Text] {
  rest = @question().choices[@first_choice..]
  rest.first_items(page_size(rest))
}

// Returns how many of these choices to offer together.
fn page_size(choices: [Text]) -> Size {
  // Each has a digit, and a page always has one, however long, so that paging reaches them all.
  claim result <= min(choices.size, 9) and (result > 0 or choices.is_empty())

  var columns = 0
  page = choices.first_items(choices_per_page)
  for at, choice in page {
    columns += wording.offer_columns(choice)
    if at > 0 and columns > columns_per_page { return at }
  }

  page.size
}

pub fn App.has_more_choices(self) -> Bool { @question().choices.size > @offered_choices().size }

pub fn App.offer_more_choices(edit self) {
  claim @inquiry == old @inquiry and @is_ruling_out == old @is_ruling_out

  next = @first_choice + @offered_choices().size
  @first_choice = if next < @question().choices.size { next } else { 0 }
}

pub fn App.can_rule_out(self) -> Bool { @question().choices.size >= 2 }

// Switches to ruling out, or back.
pub fn App.switch_ruling_out(edit self) {
  require @can_rule_out()

  // Nothing else changes, and so no reply does.
  claim self == App { ..old self, is_ruling_out: not old @is_ruling_out }

  @is_ruling_out = not @is_ruling_out
}

// `offered` is a position in `offered_choices`.
pub fn App.answer(edit self, offered: Size) {
  require offered < @offered_choices().size

  // The choice that was offered is recorded or ruled out, for the question that was asked.
  claim @inquiry.replies[old @column] is :chose(choice) | :excluded(choice)
    and (old self).question().choices[choice] == (old self).offered_choices()[offered]
    and is_only_change(
      old @inquiry,
      @inquiry,
      old @column,
      if old @is_ruling_out { :excluded(choice) } else { :chose(choice) },
    )
  claim @has_moved_on_from(old @column) and is_one_step(old @inquiry, @inquiry)
  claim not @is_ruling_out

  choice = @first_choice + offered
  @reply(if @is_ruling_out { :excluded(choice) } else { :chose(choice) })
}

pub fn App.type_character(edit self, c: Char) {
  require @question().has_measurements()
  claim @has_only_typed(old self)

  var typed = @typing else Typing {}
  typed.add(c)
  @typing = typed
}

pub fn App.erase_character(edit self) {
  claim @has_only_typed(old self)

  if edit @typing is some(typed) { typed.erase() }
}

pub fn App.drop_typing(edit self) {
  claim @has_only_typed(old self) and @typing is none

  @typing = none
}

// Returns the measurement that's typed, or none if it isn't one.
fn App.typed_measurement(self) -> measure.Span? { (try @typing).measurement() }

pub fn App.enter_typing(edit self) {
  // A measurement is recorded for the question that was asked. Anything else stays to be corrected.
  claim if (old self).typed_measurement() is some(answer) {
    is_only_change(old @inquiry, @inquiry, old @column, :measured(answer))
      and @has_moved_on_from(old @column)
      and is_one_step(old @inquiry, @inquiry)
      and @typing is none
  } else {
    @has_only_typed(old self) and @typing?.text == (old @typing)?.text
  }

  if @typed_measurement() is some(answer) {
    @typing = none
    @reply(:measured(answer))
  } else if edit @typing is some(typed) {
    typed.is_refused = true
  }
}

pub fn App.skip(edit self) {
  claim is_only_change(old @inquiry, @inquiry, old @column, :skipped)
  claim @has_moved_on_from(old @column) and is_one_step(old @inquiry, @inquiry)
  claim not @is_ruling_out

  @reply(:skipped)
}

// Takes back the reply to the present question, and stays on it.
pub fn App.clear(edit self) {
  claim is_only_change(old @inquiry, @inquiry, old @column, :open) and @column == old @column
  claim is_one_step(old @inquiry, @inquiry) and not @is_ruling_out

  @record(:open)
}

// Takes back the latest change, and returns to its question.
pub fn App.undo(edit self) {
  claim @inquiry == undone(old @inquiry) and not @is_ruling_out

  @is_ruling_out = false
  var inquiry = @inquiry
  column = inquiry.undo() else return
  @change_to(inquiry)
  @ask(column)
}

pub fn App.start_over(edit self) {
  claim @inquiry.replies.all(reply => reply is :open) and @has_moved_on_from(old @column)
  claim is_one_step(old @inquiry, @inquiry) and not @is_ruling_out

  var inquiry = @inquiry
  inquiry.start_over()
  @change_to(inquiry)
  @ask_suggested()
}

// Sets the species under the cursor beside its closest lookalike, if there are two to compare.
pub fn App.compare(edit self) {
  claim @is_in_place(old self)

  row = @inquiry.field.rows().get(@species_place.cursor) else return
  others = lookalikes.of(@inquiry, row)
  if not others.is_empty() { @screen = :comparison(Comparison { row, others }) }
}

pub fn App.step_lookalike(edit self, step: Int) {
  claim @is_in_place(old self)

  if edit @screen is :comparison(shown) {
    shown.at = (shown.at + step).floor_mod(shown.others.size)
  }
}

pub fn App.explain(edit self) {
  claim @is_in_place(old self)

  @screen = :explanation
}

pub fn App.show_help(edit self) {
  claim @is_in_place(old self)

  @screen = :help
}

pub fn App.go_back(edit self) {
  claim @is_in_place(old self)

  @screen = :key
}

fn App.reply(edit self, given: Reply) {
  @record(given)
  @ask_suggested()
}

fn App.record(edit self, given: Reply) {
  var inquiry = @inquiry
  inquiry.reply(@column, given)
  @change_to(inquiry)
}

// The summary can take a pass over the table, so it isn't worked out again for each frame.
fn App.change_to(edit self, take inquiry: Inquiry) {
  proved require inquiry.key == @inquiry.key

  @summary = wording.summary(inquiry)
  @inquiry = inquiry
  @species_place.go_to_top()
  @is_ruling_out = false
}
