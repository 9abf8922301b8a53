# Notes

## Open questions
- Should pasted text be added to a measurement that's being typed? It's ignored, as Tab and the other
  keys that print nothing are, so `12`, a pasted dash and `14` make 1214. Rule 16 is taken to be
  about characters that are typed.

## Rules that must always hold
1. One wrong answer never loses the right lichen.
2. A trait that the table leaves blank never counts against a species.
3. A species that disagrees with exactly one answer is in the second group, with that
   disagreement named.
4. The suggested question is the one expected to narrow the field most, and the key says so when
   nothing left can separate the candidates.
5. The same answers give the same result in any order, and an answer that's taken back leaves no
   trace.
6. The invented practice set is never shown without a label that says so.
7. A cell with a question mark in it never counts against its species.
8. A digit only ever answers with a choice that's on the screen beside that digit.
9. Opening a page and closing it leaves the user exactly where they were.
10. A measurement that touches a species' range, even at its very end, never counts against it.
11. One wrong measurement, however far off, never loses the right lichen.
12. Nothing that's typed changes a reply until Enter accepts it.
13. Pressing `-` never changes a reply.
14. Ruling out a choice is one step, and one undo brings back exactly the replies from before.
15. A soft hyphen in the table never changes what's shown.
16. A character that's typed between two digits is never dropped so that they make one number.
17. When only a question that was skipped, or answered with a "not", could separate the matches, the
    key says so.
18. A "not" counts only against a species that has that value and no other.

## Other rules
- The field that a question should narrow is the species that match every answer. When no open
  question can separate those, it's both groups together, so the key goes on to suggest questions
  that would expose a wrong answer.
- For what's expected, each species in the field is taken to be as likely as any other, and to show
  each value in its cell equally often. A blank cell may show any of the trait's values. For a
  measured trait, a specimen gives each hundredth in its cell equally often, and a blank gives each
  from the least to the greatest that the whole table records.
- Of equally good questions, the one that comes first in the table is suggested. Both groups of
  species are listed in the table's order, and a trait's choices in the order they first appear.
  Rounding can break a tie the other way, but only for a trait with over 16 choices, or whose
  measurements cover over 16 hundredths.
- An answer or a skip moves on to the suggested question. If there's none, the cursor stays.
- Undo returns to the question that it takes back, or to the first trait if it undoes starting over.
- After a comparison, an explanation, the help or a terminal that was too small, the arrows belong
  to the list that had them, with its cursor where it was. A page doesn't scroll either list.
- While no species remain, the arrows work on the traits. When species come back, they get the arrows
  again if they had them, unless the user has moved through the traits, by a key or the wheel, or
  clicked one. ↑ on the first trait isn't a move, and nor is an undo that returns to its question.
- The list of species goes back to its very top whenever a reply is given or taken back, with "if one
  answer is wrong" if that comes first. The first near miss is cut short if that's needed to leave
  the heading its row, until the user moves through the species.
- Choices are offered up to nine at a time, and fewer if together they are over 320 columns long.
  One that's wider than 300 is offered cut short, ending in "…", and counts as 300. It's still the
  same value, and comparing species shows it in full.
- A choice is offered without its zero-width spaces.
- The main screen needs room for its title, three rows inside each list, the summary, one row of
  the explanation, and the choices on offer with "m more choices", or the note that there are none.
  It also needs 8 columns, to put a choice beside its digit. To leave that room, the explanation
  shrinks first, and then the footer's list of keys.
- In place of choices, a measured question needs room for its prompt, 20 typed characters and "That
  isn't a number or a range." It needs that from the start, so typing never uses up the room.
- Without that room, the key says "The terminal is too small. Make it larger, or press q to quit."
  below its title or the practice label. No key or click of its own works then but quitting, and the
  replies, the question, the typing and the steps to undo are kept. The other pages are shown at any
  size.
- A near miss that's taller than its pane has its name, its values and the answer each cut short.
  Comparing it shows them in full.
- A skipped question isn't suggested again, but it can still be answered. When no open question can
  separate the matches, the key names up to three skipped ones that can. If there are none, it names
  those that can separate the matches and near misses together.
- The summary cuts a name short at 60 columns, or at 30 for a question that was skipped or that could
  use a plain answer.
- A question counts as separating a species from one that leaves it blank, if some answer would
  count against the first. For a measured trait that's any answer that could be typed, so only a
  cell of 0-9999.99 is as good as a blank.
- Starting over can be undone. Answers aren't saved when the program ends.
- A species' lookalikes are all the others: matches, then near misses, then those ruled out. Within
  each, the one that the fewest traits tell apart comes first.
- Empty rows and empty columns are ignored.
- Invisible characters, such as a zero-width space, don't make a name or a value different, and a
  cell that has nothing else is blank.
- A table is refused, with the reason and exit code 1, if it has no traits or no species, if a name
  is missing or repeated, if a trait has no explanation, or if a row has more or fewer cells than
  the first.

## Other rules for measurements
- Brackets with nothing in them aren't a unit, so `Spores []` isn't measured.
- A point or a comma needs a decimal after it, so `5.` isn't a number. Leading zeros don't matter.
- A single number may have rare extremes too, as in `(8-)10(-12)` or `(8)10(12)`. Each extreme may
  have its inner dash or not.
- A measured cell that has nothing but `|` is blank, as in any trait. The numbers in a cell that's in
  doubt don't count toward the trait's least and greatest.
- A cell is shown as written, but with single spaces, like the rest of the table.
- Pasted text is ignored. Until typing starts, Backspace undoes and Enter compares, as for any
  question.
- A typed character that's invisible, isn't one column wide or would merge with its neighbor is shown
  as □. Enter reads an invisible one, or any kind of space, as a space.
- Typing goes on until Enter accepts it or Esc drops it, even if it has all been erased. Enter then
  says that it isn't a number or a range. That message stays until the typing changes.
- While the user types, the footer lists just the keys that work. The terminal's own Ctrl-C, Ctrl-Z
  and Ctrl-L still quit, suspend and redraw.

## Other rules for ruling out
- `-` needs a question with two or more choices, however few are on offer at once. Switching either
  way keeps the same choices on offer.
- Undo, clearing and starting over switch back even if they have nothing to take back. Undoing a
  "not" doesn't switch to ruling out again.
- A key that stays on the question isn't a move. So Tab, the arrows among the species, ↑ on the
  first trait and n on the suggested one all leave it switched on. So does the Esc that closes a page.
- A question that's answered with a "not" isn't suggested again. If a plain answer to several such
  questions could separate the matches, the summary names the first in the table.
