# A forgiving lichen key

This key helps you identify a lichen in the terminal. You answer questions about your specimen in any
order, and it lists the species that fit and suggests what to look at next. It also leaves room for
one wrong answer. The species that agree with every answer are the *matches*. Those that disagree with
just one stay in a dimmer second group, the *near misses*, with the disagreement named.

The key comes with no real lichens, so you give it a table of your own. Run `stet build` once to build
it as `tmp/main`. If you run that without a table, you can practice on an invented set.

## Identifying a specimen
Save this invented table as `mine.csv`, and run `tmp/main mine.csv`.

    Species,Color,Form,Grows on
    Explanation,The color when dry.,Leafy lifts off and crusty doesn't.,What it was attached to.
    Alpha,gray,crusty,rock
    Beta,green,leafy,bark
    Gamma,orange,leafy,rock
    Delta,orange|yellow,crusty,

Suppose that you hold a Beta, but in poor light you take its green for gray.

1. The key asks about Color. Press `1` for gray. Alpha is now the one match, but the summary goes on:
   "Suggested: Form, in case an answer is wrong."
2. Press `2` for leafy. Nothing matches both answers, and Alpha, Beta and Gamma are near misses.
3. The key asks what it grows on. Press `2` for bark. Despite the wrong answer, Beta is the one species
   left, and the key shows what to check. You see this, with more empty rows in the lists:

```
 Lichen key: mine.csv
╭ Traits ───────────────────────╮╭ Species: 0 matches, 1 near miss ────────────╮
│✓ Color                   gray ││        ── if one answer is wrong ──         │
│✓ Form                   leafy ││ Beta                                        │
│✓ Grows on                bark ││   Color: green (you said gray)              │
╰───────────────────────────────╯╰─────────────────────────────────────────────╯
 No species matches every answer. One near miss remains.
╭ Grows on: bark ──────────────────────────────────────────────────────────────╮
│ What it was attached to.                                                     │
│ 1 rock  2 bark                                                               │
╰──────────────────────────────────────────────────────────────────────────────╯
 ↑↓ move  s skip  u undo  n suggested  e explain  c compare  ? help  q quit
```

4. In better light, you see that it's green. Press `Home` to go back to Color, and `2` for green. The
   summary says "One match: Beta. No other species remains." Press `q` to quit.

## The keys
| Key | What it does |
|-|-|
| 1 to 9 | Answer, or change an answer. If the choices are many or long, m shows more |
| -, then 1 to 9 | [Rule a choice out](#ruling-a-choice-out), as in "not orange" |
| A number, then Enter | Answer with a [measurement](#measurements) |
| ↑ ↓, Home, End | Move through the traits or the species. Tab switches between them |
| n | Go to the suggested question |
| s | Skip the question, so that it isn't suggested. You can still answer it |
| u or Backspace | Take back the last step, even starting over |
| x or Delete | Take back this question's answer or skip |
| e | Read a long explanation in full |
| c or Enter | Compare a species with its lookalikes, and step through them with ← → |
| r, ?, q | Start over, get help or quit. Answers aren't saved when you quit |

An answer or a skip moves on to the suggested question. That's the *open* one, neither answered nor
skipped, that's expected to leave the fewest matches. If none can separate the matches, the near misses
are counted too, so that a wrong answer can come to light. A tie goes to the first in the table. The
summary below the lists says when nothing is left to ask, and names skipped questions that could help.

Very long values are cut short on the main screen, and comparing species shows them in full. If the
terminal is too small, the key says so, and you can only enlarge it or quit. A terminal of 80 by 24 has
room for any table.

## What to watch out for
- **Pressing s on an answered question drops its answer.** Press u to bring it back.
- **Choices that are numbers look like their digits.** A trait Septa with the values 3, 1 and 2 is
  offered as `1 3  2 1  3 2`, so pressing 3 answers 2. It's better to give a count a unit, as in
  `Septa [count]`. Then you type the count itself and press Enter.
- **`-` and `gray or green` are values like any other,** and so are `n/a` and `unknown`. Answering
  green counts against a species whose cell is one of them. Write `gray|green` for a species that
  varies, and leave the cell blank if you don't know.
- **Each kind of dash spells a different value.** `K-` with a hyphen, `K–` with an en dash and `K−`
  with a minus sign are three choices, so keep to one kind.
- **Pasted text is ignored,** even while you type a measurement. If you type `12`, paste a dash and
  type `14`, you get 1214.

## Your own table
Lay out a spreadsheet like the table above, and save it as CSV in UTF-8, with commas, semicolons or
tabs. [The practice set](src/invented-practice-set.csv) is a longer example.

- The first row names the traits, and the second explains each. Every other row is a species.
- Put `|` between the values of a species that varies. Case doesn't matter, but spelling does.
- Leave a cell blank, or write `?`, if you don't know. A blank doesn't mean "no", so write that out.
- A value with a `?` anywhere in it, such as `gray?`, `bark (?)` or `??`, is in doubt. Its whole cell
  is read as blank, and it isn't offered as a choice, though the cell's other values are. A `?` means
  nothing special in a name, an explanation or a note, and the full-width `？` never does.
- Soft hyphens, which text from a web page or a PDF can have unseen, are ignored.
- You may add a column called Notes. It's shown when species are compared.

## Ruling a choice out
If you can't tell gray from green, but you're sure that it isn't orange, press `-` and then orange's
digit. That works on any question with two or more choices, and its title reads `Rule out: Color`
until you answer. To switch back without answering, press `-` again or Esc. Moving to another
question, skipping, undoing, clearing and starting over switch back too.

"Not orange" counts against the species that the table lists as orange and nothing else. **One that
varies, such as `orange|yellow`, still agrees,** since your specimen may be a yellow one. So does a
blank.

It's one answer like any other. It replaces the question's earlier reply, even another "not", and u
takes it back. The question then counts as answered, and suggestions assume ordinary answers to the
rest. If none of those can separate the matches, but one of this question's other choices would, the
summary says "A plain answer to Color could separate these 2 matches."

## Measurements
A trait is measured if its name ends with a unit in square brackets. Units aren't converted.

    Species,Form,Spore length [µm],Lobe width [mm]
    Explanation,Its shape.,Measure a ripe spore.,Measure near the tip.
    Alpha,leafy,10-15,0.5-1.1
    Beta,leafy,12–18,"1,1 - 3"
    Gamma,leafy,(14-)16-20(-22),.5
    Delta,crusty,30,

- A cell is one number, or one range with a hyphen or an en dash. Rare extremes in parentheses count
  in full, so Gamma's spores are 14 to 22. Their dashes may be left out, as in `(14)16-20(22)`.
- A number is from 0 to 9999.99, with up to two decimals after a point or a comma. **A comma is
  always a decimal mark,** in a cell or an answer: `12,14` is 12.14, and `1,200` is refused. In a
  file that's separated by commas, such a cell needs quotes, which a spreadsheet adds.
- Blanks and `?` work as for any trait. Any other cell, or one whose numbers go down, has the table
  refused, with its line, trait and cell.

To answer, type a number such as `14`, or a range such as `12-14` for several spores, and press
Enter. It agrees with each cell that it shares a number with, ends included, so a spore of 14 fits
Alpha, Beta and Gamma.

A digit, a point or a comma starts the typing. From then on, every printable character but q, which
quits, is added and shown, up to 20 in all. Enter accepts a number or a range in any form that a cell
may have, such as `12 – 14` or `10-15(18)`. Anything else, such as `12 to 14` or `14?`, stays for you
to correct. Backspace erases, and Esc drops the typing and keeps any earlier reply. Other keys and
clicks do nothing meanwhile, apart from the terminal's own Ctrl-C, Ctrl-Z and Ctrl-L.

In a comparison, two ranges tell their species apart if they have no number in common. They're the
same if both ends are equal, and otherwise partly shared.

## What's proved
These hold for every table, as it was read, and every set of answers. They don't rule out a crash.

- One wrong answer never loses the right lichen, as long as the table's row is true of your specimen.
- A blank never counts against a species. A "not" does so exactly when the species has that value and
  no other, and a measurement exactly when it shares no number with the species' range.
- The matches are exactly the species that disagree with no answer. The near misses are exactly those
  that disagree with one, and each is paired with that answer. Each group is in the table's order.
- The same answers and skips give the same species and the same suggestion, in any order.
- The suggestion is chosen as described above, and there's none exactly when no open question can
  separate the species that remain. NOTES.md says how the expected numbers are worked out. They're
  rounded by less than two millionths of a species.
- The skipped questions that are found to help are exactly those that can separate the matches, or
  failing that, both groups together. The first "not" whose question has another choice that can
  separate the matches is found too.
- An answer, a skip or a clearing changes only the question being asked. One undo takes back exactly
  one such change, or one fresh start.
- Moving about, opening or closing a page, and switching to ruling out change no answer. Nor does
  typing a measurement, until it's entered.
- A trait tells two lookalikes apart exactly when both record it and they share no value or number.

## What's only tested
- Reading a table is only tested. That includes which cells are blank, a trait's least and greatest
  numbers, and which tables are refused. So is reading a measurement that you type. That each
  species has one valid cell for each trait is checked whenever a table is opened.
- Which action a key or a click sets off is only tested, and so is that the lists keep their place.
- All that's drawn is only tested. That includes the summary's words, the choice beside each digit, the
  order of lookalikes, the practice set's label, and that 80 by 24 is always enough.

Many of these tests press random keys on random tables, and some compare the screen with
[a plain model](src/model.tests) that shares no code with the program. A script also plays the built
program on 20,000 species and 100 traits.
