# A forgiving lichen key

Identify a lichen in the terminal by answering traits in any order. The key suggests the next
question, and leaves room for one wrong answer: a species that disagrees with just one answer stays
in a dimmer second group, the *near misses*, with the disagreement named.

    stet build             # builds tmp/main
    tmp/main               # practice on an invented set, which has no real lichens
    tmp/main mine.csv      # open your own table

| Key | What it does |
|-|-|
| 1 to 9 | Answer, or change an answer. If the choices are many or long, m shows more |
| ↑ ↓, Tab | Move through the traits, or switch to the species |
| n | Go to the suggested question |
| s | Skip the question |
| u, x | Take back the last step, or this question's answer |
| e | Read a long explanation in full |
| c | Compare a species with its lookalikes, and step through them with ← → |
| r, ?, q | Start over, help, quit |

## Your own table
Save a spreadsheet as CSV in UTF-8, with commas, semicolons or tabs. This one is invented too:

    Species,Form,Color,Grows on,Notes
    Explanation,Leafy lifts off and crusty doesn't.,The color when dry.,What it was attached to.,
    First example,leafy,gray,bark,
    Second example,leafy,orange|yellow,bark|rock,Common by the sea.
    Third example,crusty,gray,,

- The first row names the traits, and the second explains each. Every other row is a species.
- Put `|` between the values of a species that varies. Case doesn't matter, but spelling does.
- Leave a cell blank, or write `?`, if you don't know. A blank doesn't mean "no", so write that out.
- A column called Notes is optional. It's shown when species are compared.

[The practice set](src/invented-practice-set.csv) is a longer example.

## What's proved
For every table and every set of answers:
- One wrong answer never loses the right lichen, and a blank never counts against a species.
- The matches are exactly the species that disagree with no answer. The near misses are exactly
  those that disagree with one, and each is paired with that answer.
- The suggested question is unanswered and unskipped, can separate the candidates, and has the best
  score of those that can. There's no suggestion exactly when no such question is left.
- Two answers to different questions give the same species and the same suggestion in either order,
  since the result depends only on the present answers. Undoing an answer restores what was there.
- A trait counts as telling two lookalikes apart only if both record it and they share no value.

## What's only tested
That the score is the number of species expected to remain is tested against a plain model. Reading
the table, the wording, the keys, the order of lookalikes and all that's drawn, including the
practice label, are tested too. A script plays the built program on 20,000 species and 100 traits.
