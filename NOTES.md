# Notes

## Open questions about the spec
- **Should "my sister" become "your sister"?** The spec restores the point of view, but also preserves the answer's wording. The wording wins. Outside the first person, an answer that speaks of "me" or "my" is put in quotation marks, so that it isn't taken for the asker's: `Your contact is "my sister".`
- **What does a skipped question give?** The spec only says that it isn't a denial. It gives the question by itself, marked as skipped.
- **Does a statement have a capital and a full stop?** The spec's example has neither, and nor does its question. So a statement is written the way that its question was.

## Rules that must always hold
1. My answer is repeated in my own words. Only a yes or a no is turned into something else.
2. When my no becomes a statement, it has exactly one negation. When my yes does, it has none.
3. Nothing is denied unless I said no. If I skip a question, nothing is said on my behalf.
4. A negative question, or one that isn't understood, is repeated as it was asked, followed by my answer.
5. A statement keeps the question's tense, and speaks of me in the person that the caller chose.
6. Nothing that I type or say crashes the form.
