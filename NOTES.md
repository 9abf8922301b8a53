# Notes

## Open questions about the spec
- **What is "the field" that a question should narrow?** Here it's the species that match every
  answer. When no open question can separate those, it's both groups together, so the key goes on
  to suggest questions that would expose a wrong answer.
- **What is "expected"?** Each species in the field is taken to be as likely as any other, and to
  show each value in its cell equally often. A blank cell may show any of the trait's values.
- **Must a user's table explain every trait?** The spec says that each trait comes with an
  explanation, so a table that lacks one is refused, with the trait's name.

## Rules that must always hold
1. One wrong answer never loses the right lichen.
2. A trait that the table leaves blank never counts against a species.
3. A species that disagrees with exactly one answer is in the second group, with that
   disagreement named.
4. The suggested question is the one expected to narrow the field most, and the key says so when
   nothing left can separate the candidates.
5. The same answers give the same result in any order, and an answer that's taken back leaves no
   trace.
6. The invented practice set is never shown without a label that says so.
