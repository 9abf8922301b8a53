# A forgiving lichen key

Identify a lichen in the terminal by answering traits in any order. The key suggests the next
question, and leaves room for one wrong answer: a species that disagrees with just one answer stays
in a dimmer second group, the *near misses*, with the disagreement named.

    stet build             # builds tmp/main
    tmp/main               # practice on an invented set, which has no real lichens
    tmp/main mine.csv      # open your own table

| Key | What it does |
|-|-|
| 1 to 9 | Answer, or change an answer. If the choices are many or long, m shows more |
| -, then 1 to 9 | [Rule a choice out](#ruling-a-choice-out), as in "not orange" |
| A number, then Enter | Answer with a [measurement](#measurements) |
| ↑ ↓, Tab | Move through the traits, or switch to the species |
| n | Go to the suggested question |
| s | Skip the question, so that it isn't suggested. You can still answer it |
| u, x | Take back the last step, or this question's answer |
| e | Read a long explanation in full |
| c | Compare a species with its lookalikes, and step through them with ← → |
| r, ?, q | Start over, help, quit |

Starting over can be undone. Answers aren't saved when the program ends.

When no open question can separate the matches, the summary names any skipped ones that could. Failing
that, it names those that could expose a wrong answer. Each reply or undo sends the list of species
back to its top. While no species remain, the arrows work on the traits. The species get them back when
they return, if they had them, unless you've meanwhile moved through the traits or clicked one.

If the terminal lacks room for the question, its choices, the summary and three rows of each list,
the key says that it's too small, and you can only enlarge it or quit.
At 80 by 24 or larger, that message never appears, whatever the table.
A choice that's wider than 300 columns is offered cut short, and comparing species shows it in full.

## Ruling a choice out
If you can't tell gray from green, but you're sure that it isn't orange, press `-` and then orange's
digit. That works on any question with two or more choices, and its title reads `Rule out: Color`
until you answer. To switch back without answering, press `-` again or Esc. Moving to another
question, skipping, undoing, clearing and starting over switch back too.

"Not orange" counts against the species that the table lists as orange and nothing else. **One that
varies, such as `orange|yellow`, still agrees,** since your specimen may be a yellow one. So does a
blank.

It's one answer like any other. It replaces the question's earlier reply, even another "not", and u
takes it back. The question then counts as answered, and suggestions assume ordinary answers to the
rest. If none of those can separate the matches, but one of this question's other choices would, the
summary says "A plain answer to Color could separate these 2 matches."

## Your own table
Save a spreadsheet as CSV in UTF-8, with commas, semicolons or tabs. This one is invented too:

    Species,Form,Color,Grows on,Notes
    Explanation,Leafy lifts off and crusty doesn't.,The color when dry.,What it was attached to.,
    First example,leafy,gray,bark,
    Second example,leafy,orange|yellow,bark|rock,Common by the sea.
    Third example,crusty,gray,,

- The first row names the traits, and the second explains each. Every other row is a species.
- Put `|` between the values of a species that varies. Case doesn't matter, but spelling does.
- Leave a cell blank, or write `?`, if you don't know. A blank doesn't mean "no", so write that out.
- A value with a `?` anywhere in it, such as `gray?`, `bark (?)` or `??`, is in doubt. Its whole cell
  is read as blank, and it isn't offered as a choice, though the cell's other values are. A `?` means
  nothing special in a name, an explanation or a note.
- Only a plain `?` marks a doubt, and not the full-width `？`. `n/a`, `unknown` and every other word
  are values, since a table may mean them, so a different answer counts against their species.
- Soft hyphens, which pasted text can have unseen, are ignored.
- A column called Notes is optional. It's shown when species are compared.

[The practice set](src/invented-practice-set.csv) is a longer example.

## Measurements
A trait is measured if its name ends with a unit in square brackets. Units aren't converted.

    Species,Form,Spore length [µm],Lobe width [mm]
    Explanation,Its shape.,Measure a ripe spore.,Measure near the tip.
    Alpha,leafy,10-15,0.5-1.1
    Beta,leafy,12–18,"1,1 - 3"
    Gamma,leafy,(14-)16-20(-22),.5
    Delta,crusty,30,

- A cell is one number, or one range with a hyphen or an en dash. Rare extremes in parentheses count
  in full, so Gamma's spores are 14 to 22. Their dashes may be left out, as in `(14)16-20(22)`.
- A number is from 0 to 9999.99, with up to two decimals after a point or a comma. **A comma is
  always a decimal mark,** in a cell or an answer: `12,14` is 12.14, and `1,200` is refused. In a
  file that's separated by commas, such a cell needs quotes, which a spreadsheet adds.
- Blanks and `?` work as for any trait. Any other cell, or one whose numbers go down, has the table
  refused, with its line, trait and cell.

To answer, type a number such as `14`, or a range such as `12-14` for several spores, and press
Enter. It agrees with each cell that it shares a number with, ends included, so a spore of 14 fits
Alpha, Beta and Gamma.

A digit, a point or a comma starts the typing. From then on, every printable character but q, which
quits, is added and shown, up to 20 in all. Enter accepts a number or a range in any form that a cell
may have, such as `12 – 14` or `10-15(18)`. Anything else, such as `12 to 14` or `14?`, stays for you
to correct. Backspace erases, and Esc drops the typing and keeps any earlier reply. Other keys and
clicks do nothing meanwhile, apart from the terminal's own Ctrl-C, Ctrl-Z and Ctrl-L. Pasted text is
ignored.

In a comparison, two ranges tell their species apart if they have no number in common. They're the
same if both ends are equal, and otherwise partly shared.

## What's proved
These hold for every table and every set of answers. The proofs start from the table as it was read,
and don't rule out a panic. They say what each action does, such as answering or undoing. Which
actions a key or a click sets off, and what's then drawn, are only tested.

**Which species remain**
- One wrong answer never loses the right lichen, as long as the table's row is true of your specimen.
  An answer about a trait that's blank for a species never changes where that species stands. Both
  hold for measurements, however far off, and for choices that are ruled out.
- Ruling a choice out counts against exactly the species that have that value and no other.
- A measurement disagrees with a recorded range exactly when they share no number. One that touches
  it, even at its very end, never counts against the species.
- The matches are exactly the species that disagree with no answer. The near misses are exactly
  those that disagree with one, and each is paired with that answer. No species is listed twice,
  and each group is in the table's order.
- The same answers and skips give the same species and the same suggestion, in any order.

**What's suggested**

A question is *open* until it's answered or skipped. A "not" counts as its answer, even if the other
choices could still separate the species.
- Of the open questions that can separate the matches, the one that's suggested is expected to leave
  the fewest, as NOTES.md defines that. If none can, the matches and near misses are taken together.
  A tie goes to the first in the table.
- There's no suggestion exactly when no open question can separate the species that remain.
- The skipped questions that count as able to help are exactly those that can separate the matches,
  or if there are none, the matches and near misses together.
- A "not" counts as worth a plain answer exactly when one of its question's other choices would count
  against one match and not another. The first such question in the table is the one that's found.
- The expected numbers that are compared are exact, unless a cell allows over 16 choices or
  hundredths. Then they may be low, by less than two millionths of a species. A blank measurement is
  taken to lie between the trait's least and greatest numbers, and finding those is only tested.
- The summary below the species is never out of date. What it says is only tested, including its
  estimate, that it names those questions, and "Nothing left can separate".

**Answering and taking back**
- Picking a choice records it for the question being asked, or "not" that choice while ruling out.
  Answering, skipping or clearing changes no other question's reply, and moving about changes none.
- Each undo takes back exactly one answer, skip, clearing or fresh start, and restores the replies,
  the species and the suggestion. One that changed nothing, such as the same answer again, doesn't
  count, so undo takes back the one before it.
- Switching to ruling out, or back, changes nothing else. It's only ever on for a question with two
  or more choices. Answering, skipping, undoing, clearing, starting over and moving to another
  question switch it off. Showing more choices leaves it as it was.
- Typing, erasing or dropping a measurement changes nothing but what's typed. Entering it answers the
  question being asked, or changes no reply if it can't be read. That each character is kept, and
  how the text is read, are only tested.
- Opening or closing the help, an explanation or a comparison changes nothing but which page is
  shown. That both lists keep their place meanwhile is only tested.

**Comparing, and the screen**
- A trait counts as telling two lookalikes apart exactly when both record it and they share no value
  or number. Two ranges count as the same exactly when both ends are equal.
- A terminal counts as too short exactly when the summary and the choices don't fit with three rows
  of each list and one of the explanation. Otherwise they get all of those rows. Counting the rows
  that a text takes, and that 80 by 24 is always enough, are only tested.
- Once the practice set is marked as such, every page asks for its "invented" label. Marking it, and
  that the label can be seen, are only tested.

## What's only tested
[A plain model](src/model.tests), which shares no code with the program, is compared with it on
random tables:
- After each of a run of mixed keys, the screen has the model's answers, species, disagreements and
  question. A digit is taken to mean the choice that was drawn beside it. Some runs type,
  correct, drop and enter measurements, and some rule choices out.
- The summary gives the model's suggestion and estimate, names the skips and the "not" that could
  still help, and says when nothing left can separate the candidates. Lookalikes come in the model's
  order.
- At 80 by 24, the arrows reach each species that remains, with its disagreement.

Other tests at that size check that each choice is shown in full beside its digit, for choices of up
to 300 columns, that a disagreement too tall for its pane keeps the start of both sides, and that
long names don't crowd it out. With long and awkward names and choices, at random sizes, a digit
answers just when its choice is drawn beside it, and the key asks for a larger terminal just when it
lacks room. Random keys and clicks then change nothing. A run that opens and closes a page after
each random key shows the same screens as one that doesn't, scroll bars aside. So does one that starts
to type a measurement, presses other keys, clicks and drops it. At random sizes, typing works just
when it can be seen, and never makes the terminal too small, and ruling out offers the same choices
under the same digits.

Random tables show the same screens with soft hyphens as without. A random character that's typed
between two digits is kept, and Enter reads random text as a cell would be read. After random replies
and scrolling, the list of species starts at its very top. Each way of bringing species back gives
the arrows to the right list.

Reading a table is only tested, including its numbers and which of its cells are blank. Random tables
are read the same whatever their separator, empty rows and columns, or invisible characters, and no
answer counts against a random cell with a `?` in it. Refusing tables, the comparison, the help and
the practice label have their own tests, and random keys, clicks and resizing are tried for panics. A
script plays the built program on 20,000 species and 100 traits, once with 20 of them measured and
once ruling out a choice of each.

## What's checked as it runs
When a table is opened, each species is checked to have one cell for each trait, and each cell to
name only that trait's choices, with no repeats, or to lie between its least and greatest numbers.
Positions and sums are checked where they're used.
