# Notes

## Rules that must always hold
1. One wrong answer never loses the right lichen, even if it's a measurement, however far off.
2. A cell that's blank, or has a question mark in it, never counts against its species.
3. Nor does an answer that could be true of the species. So a measurement need only touch its range,
   even at the very end, and a "not" counts only against a species that has that value and no other.
4. A species that disagrees with exactly one answer is in the second group, with that
   disagreement named.
5. The suggested question is the one expected to narrow the field most. The key says so when nothing
   left can separate the candidates, and when only a question that was skipped, or answered with a
   "not", could separate the matches.
6. The same answers give the same result in any order, and an answer that's taken back leaves no
   trace. Each answer, even a "not", is one step, so one undo brings back the replies from before.
7. Pressing `-` never changes a reply, and nor does anything that's typed until Enter accepts it.
8. A digit only ever answers with a choice that's on the screen beside that digit.
9. A printable character that's typed between two digits is never dropped so that they make one
   number.
10. Opening a page and closing it leaves the user exactly where they were.
11. The invented practice set is never shown without a label that says so.
12. A soft hyphen in the table never changes what's shown.

## Other rules
These are the ones that neither SPEC.md nor README.md gives.

### Suggestions and the summary
- For what's expected, each species is taken to be as likely as any other, and to show each value in
  its cell equally often. A blank cell may show any of the trait's values. For a measured trait, a
  specimen gives each hundredth in its cell equally often, and a blank gives each from the least to
  the greatest that the whole table records. Cells that are in doubt don't count toward those.
- Rounding can break a tie in favor of the later question, but only for a trait with over 16 choices,
  or whose measurements cover over 16 hundredths.
- A question counts as separating a species from one that leaves it blank, if some answer would
  count against the first. For a measured trait that's any answer that could be typed, so only a
  cell of 0-9999.99 is as good as a blank.
- When no open question can separate the matches, the summary names up to three skipped ones that
  can. If there are none, it names those that can separate the matches and near misses together.
- If a plain answer to several questions with a "not" could separate the matches, the summary names
  the first in the table.
- The summary cuts a name short at 60 columns, or at 30 for a question that was skipped or that could
  use a plain answer.

### Moving about
- If there's no suggestion to move on to after an answer or a skip, the cursor stays.
- Undo returns to the question that it takes back, or to the first trait if it undoes starting over.
- After a terminal that was too small, as after a page, the arrows belong to the list that had them,
  with its cursor where it was.
- While no species remain, the arrows work on the traits. When species come back, they get the arrows
  again if they had them, unless the user has moved through the traits, by a key or the wheel, or
  clicked one. ↑ on the first trait isn't a move, and nor is an undo that returns to its question.
- The list of species goes back to its very top whenever a reply is given or taken back, with "if one
  answer is wrong" if that comes first. The first near miss is cut short if that's needed to leave
  the heading its row, until the user moves through the species.
- A species' lookalikes are all the others: matches, then near misses, then those ruled out. Within
  each, the one that the fewest traits tell apart comes first.

### Ruling out
- `-` counts all of a question's choices, however few are on offer at once. Switching either way
  keeps the same choices on offer, and showing more choices doesn't switch back.
- Undo, clearing and starting over switch back even if they have nothing to take back. Undoing a
  "not" doesn't switch to ruling out again.
- A key that stays on the question isn't a move. So Tab, the arrows among the species, ↑ on the
  first trait and n on the suggested one all leave it switched on. So does the Esc that closes a page.

### Typing a measurement
- A typed character that's invisible, isn't one column wide or would merge with its neighbor is shown
  as □. Enter reads an invisible one, or any kind of space, as a space.
- Typing goes on until Enter accepts it or Esc drops it, even if it has all been erased. Enter then
  says that it isn't a number or a range. That message stays until the typing changes.
- While the user types, the footer lists just the keys that work.

### Room on the screen
- A trait's choices are in the order that they first appear in the table. They're offered up to nine
  at a time, and fewer if together they are over 320 columns long.
- A choice is offered without its zero-width spaces. One that's wider than 300 columns is offered cut
  short, ending in "…", and counts as 300. It's still the same value.
- A near miss that's taller than its pane has its name, its values and the answer each cut short.
- The main screen needs room for its title, three rows inside each list, the summary, one row of
  the explanation, and the choices on offer with "m more choices", or the note that there are none.
  It also needs 8 columns, to put a choice beside its digit. To leave that room, the explanation
  shrinks first, and then the footer's list of keys.
- In place of choices, a measured question needs room for its prompt, 20 typed characters and "That
  isn't a number or a range." It needs that from the start, so typing never uses up the room.
- Without that room, the key says "The terminal is too small. Make it larger, or press q to quit."
  below its title or the practice label. The replies, the question, the typing and the steps to undo
  are kept. The other pages are shown at any size.

### Reading a table
- Empty rows and empty columns are ignored.
- The second row may begin with Explanation or Explanations, in capitals or not.
- Invisible characters, such as a zero-width space, don't make a name or a value different. A cell
  that has nothing but those, or `|`, is blank.
- Text and measurements are shown as written, but with single spaces.
- Brackets with nothing in them aren't a unit, so `Spores []` isn't measured.
- A point or a comma needs a decimal after it, so `5.` isn't a number. Leading zeros don't matter.
- A single number may have rare extremes too, as in `(8-)10(-12)` or `(8)10(12)`. Each extreme may
  have its inner dash or not.
- A table is refused, with the reason and exit code 1, if it has no traits or no species, if a name
  is missing or repeated, if a trait has no explanation, or if a row has more or fewer cells than
  the first.
