# Reviews

## 2027-01-06, at ca868a3
Two bugs were found, both in what's drawn. None was found in which species remain or what's suggested.

### What was tried
All of it was on the built program in a terminal, at 80 by 24 unless it says otherwise.
- 1,200 random answers, "not" answers, measurements, skips, clearings, undos and fresh starts on 60
  small tables, at 120 by 44. The species, suggestion and estimate always agreed with a new model.
- Over 100 visits to a page or a terminal that's too small, with random keys, clicks and the wheel
  meanwhile. Each came back to the same screen, scroll bars aside.
- Files that are empty or cut short, or have a byte-order mark, semicolons, stray quotes, control or
  invisible characters, other scripts, or very long names, values, notes and explanations.
- 20,000 species with 100 measured traits. It opens in just over a second, and an answer takes 0.2 s.

### Bugs, worst first
**1. Text with soft hyphens loses words, with no sign of it.** Text that's pasted from a web page or
a PDF can have them unseen. Open this table, with a soft hyphen (U+00AD) in place of each `~`:

    Species,Color of up~per sur~face
    Explanation,Judge the col~or of the up~per sur~face in day~light when the spec~i~men is not wet.
    Alpha,or~ange
    Beta,gray

- *Right:* the explanation ends "is not wet." SPEC.md gives each trait a plain explanation,
  README.md says that e shows it in full, and NOTES.md allows soft hyphens in a table.
- *Seen:* it ends "is wet.", both under the question and after e. The "not" is never drawn, so the
  user is told the opposite. Without the soft hyphens it's all there.
- Disagreements, comparisons and notes lose text too. Under a trait called Farbe, the value
  `grau~grün mit un~re~gel~mä~ßi~gen Fle~cken` loses the "en" of its third word in a near miss, and
  that of its last word in the comparison.

**2. With no matches, the species don't go back to their top (minor).** Take a table with the one
trait `Length [mm]`, and species S1 to S10 that measure 1 to 10. Type `99` and Enter, press Tab and
End, and type `98` and Enter.

- *Right:* the list starts with "if one answer is wrong", as it did after `99`. NOTES.md says that it
  goes back to its top whenever a reply is given or taken back.
- *Seen:* it starts at S1, where a match would be, with that heading scrolled out of sight. End and
  then u does the same. The counts and the summary are right.

### For the owner to decide
Each of these was seen, and could hurt a user, though it may be what's wanted.
- **"Nothing left can separate" after a "not".** With species that differ only in being orange, gray
  or green, "not orange" gives that verdict, though answering gray or green would settle it. The
  ticket's case 8 asks for this. A skipped question would be named as one that could help.
- **A second "not" replaces the first.** "Not orange" and then "not green" makes the orange species
  matches again. The ticket asks for this too, but the screen doesn't warn of it.
- **"Not orange" leaves an `orange|yellow` species a match,** against the ticket's words. That's the
  open question in NOTES.md. I'd keep it, since otherwise one wrong answer could lose the lichen.
- **Keys that typing ignores join the digits around them.** `12–14`, with the en dash that a cell may
  have, is accepted as 1214. `(8)10-15(18)` becomes 810-1518, and `12x5` becomes 125. It's shown
  before Enter, but a user who doesn't look has spent their one wrong answer.
- **Cells that look blank or alike are values of their own,** with no warning: `n/a`, `-`,
  `gray or green`, and `K-` written with a hyphen, a minus or an en dash. A species with the cells
  `gray or green` and `-` is lost altogether by the answers green and leafy.
- **A unit has to be last, and in square brackets.** Under `Spore (µm)` or `Spore [µm] length`,
  `10-15` and `12-18` are two unrelated choices, so either counts against the other's species.
- **Two ditto marks swallow a species.** In a file that's typed by hand, the rows `B,",x` and `C,",y`
  are read as one, as CSV has it, and C is missing with no warning.
- **A very long name fills the comparison.** With one of 360 characters, the name is cut short and the
  traits get just one row.

## 2027-01-06, at 5e3a7c4
This review looked where the one above didn't. It found two more bugs, both minor. The code hasn't
changed since that review, so its two are still open.

### What was tried
All of it was on the built program in a terminal, at 80 by 24 unless it says otherwise.
- 1,800 random keys, clicks, turns of the wheel and resizes on 18 tables. The cursor and the trait
  being asked always stayed in sight. In 522 comparison screens, the marks and the count of traits
  that tell the two apart agreed with a new model, and a highlighted species was the one compared.
- Each page at 13 sizes, down to one row or one column, while ruling out. Each came back to the same
  screen, and the practice label kept its row. Scrolling reached every word of a long value, two
  long notes and a long explanation.
- Pasting, control keys, suspending, and overwriting the table, all in the middle of typing.
- Tables through a link or a pipe, in UTF-16, with CR or CR LF, with cells of several lines, and with
  26 odd measurements. Each was read, or refused with a message.
- 200,000 species, 3,000 traits, 20,000 choices for a trait, and up to 250 values in a cell. Each
  table opened in about a second or less, and no key took over 0.2 s.

### Bugs, worst first
**1. An answer that leaves no species gives the arrows to the traits, even once it's undone (minor).**

    Species,Length [mm],Width [mm],Height [mm]
    Explanation,Measure it.,Measure it.,Measure it.
    Alpha,1,1,1
    Beta,2,2,2

Press Tab, so that the species have the arrows. Enter `9` for Length and `9` for Width, which leaves
no species. Press u, which brings both back and asks Width. Press ↓, and enter `2`.

- *Right:* ↓ moves to Beta, and the 2 answers Width. NOTES.md's rule 5 says that an answer that's
  taken back leaves no trace. The 2 does answer Width if the answer that was undone is `2`.
- *Seen:* ↓ changes the question, so the 2 is recorded for Height, and Width stays open. The ticket
  in adc5e13 called that a fault when closing a comparison did it.

**2. With two or more matches, a skipped question that would expose a wrong answer isn't named
(minor).**

    Species,Color,Form
    Explanation,When dry.,Its shape.
    Alpha,gray,leafy
    Beta,gray,leafy
    Gamma,green,crusty

Press 1 for gray. The summary ends "Suggested: Form, in case an answer is wrong." Press s.

- *Right:* it ends "What you skipped could help: Form." NOTES.md says that skipped questions are
  named when only they could separate the candidates, and that the field is both groups once no open
  question separates the matches. Form separates Gamma from the other two.
- *Seen:* it says only "Nothing left can separate these 2 matches." Someone who holds Gamma and
  misjudged its color is told of nothing more to check. Without Beta's row, Form is named.

### For the owner to decide
Each of these was seen, and could hurt a user, though it may be what's wanted.
- **Two tables in one file are read as one,** with no warning. The second's top rows become species
  called Species and Explanation, and their cells are offered as choices. If its columns are in
  another order, its values go under the wrong traits, so that crusty is offered as a color.
- **Choices that are numbers look like their digits.** A trait Septa with the values 3, 1 and 2 is
  offered as `1 3  2 1  3 2`, with only the digits' style to tell which is which. A user who counts
  three and presses 3 has answered 2.
- **A long name hides its unit.** With `Width of the widest lobes measured about one centimetre
  behind the growing tip [mm]`, the unit is nowhere on the main screen, which still asks for a number.
- **The wheel moves a cursor that can't be seen.** In the practice set, three turns over the species
  change nothing on the screen, but c then compares the fourth species, and not the first.
- **s on an answered question drops its answer.** That's easy to do after the last answer, when the
  cursor stays on it. The help says only that a skipped question isn't suggested.
- **Backspace doesn't erase typing on a terminal that sends it as Ctrl-H.**
- **Case matters for the Turkish i.** `SARI` and `sarı` are two choices, and so are `GRİ` and `gri`,
  though README.md says that case doesn't matter.
