# Notes

## Rules that must always hold
1. I'm told that my conclusion follows only if it's true in every world that the statements allow, and whenever it is, I'm told so.
2. A cast that's used against me really makes both statements true and my conclusion false.
3. "Nothing" is right only when no conclusion about the outer groups follows.
4. The rings never call a region empty or occupied unless it has to be.
5. I can always see whether groups may be empty, and everything on the screen obeys that setting.
6. An answer or a puzzle of mine says just what I typed, with the same groups in the same places. No part is dropped or guessed, though a slip of one letter is forgiven in each of an answer's names. Text that's unclear, or has a doubtful word such as the "but" of "none but" (README.md gives them all), is handed back as I typed it, with the reason. It adds no puzzle, and changes no answer or score.
7. Whatever its groups are called, a puzzle that I supply gets the same verdicts as the built-in puzzle of the same shape, and rules 1 to 6 hold for it.
8. Adding a puzzle, or giving up, never changes my other answers or the setting.
9. An answer with a forgiven slip gets the same verdict, rings, cast and score as it does when it's spelled right.
10. I'm told when I was judged on a corrected name, by a remark that lasts until I enter something else or leave the puzzle.
11. Text with the hyphens U+2010 and U+2011, or the ligatures U+FB00 to U+FB06, gets the same groups, refusals, verdicts and score as it does when typed plainly.

## Other rules

### Verdicts
- Groups may be empty at the start.
- A conclusion is one of eight statements: all, no, some or some-not, in either direction. "Some" is right whenever it follows, even if "all" does too. "Nothing" is right, without remark, when none of the eight follows, even where someone has to be in neither outer group.
- A mistaken "nothing" is shown the strongest conclusion that follows, with its proof. No cast could refute it.
- A puzzle counts as solved while its latest answer is right under the current setting, however many tries that took.
- When the other setting would reverse a verdict, the tutor says so.
- A cast has one to three people, and leaves a group empty only if no other cast would do. With supplied names, it reads "Ada: in mammals, not in fish, in whales".

### Reading my words
- A conclusion that mentions the middle group, or one group twice, is handed back and not judged.
- An opening "no", "none" or "not" that's followed by a comma, or a "no" or "none" that's followed by an article, is handed back, since it could be a reply, as in "No, bakers are tall". Other commas are ignored, except inside a name that's being supplied.
- An article that could change the meaning is handed back. A "the" after the verb could mean the whole group. A doubtful "a" (README.md says which) gets advice to use a hyphen, even after "no" or "of". In an answer it does after another article too, as in "all of the A students", but not where the "of" is part of a group's name, as in "of a kind".
- A supplied name's opening and length are found after skipping any "of", article or extra spaces. So "all of the one percent are rich" is handed back, with its "one" quoted in small letters.
- An accent is the same whether it's part of its letter or a character of its own.
- In any statement or answer, a no-break space counts as a space.
- A pair with names such as "age" and "of age" is handed back, since no answer could tell them apart.
- A sheet may have 1,048,576 bytes. Its lines may end with a full stop or a semicolon, and a comment may be indented. A line that isn't UTF-8 is a bad line, even if it's a comment.

### Slips
- A slip may be in any accepted way of writing a name, including a closing "people" or "person". Adding or dropping a whole word is never a slip, even if the word has one letter. Nor is an opening article, or a "not" after the verb, taken for a misspelled part of a name, so "are not dogs" isn't read as "are hot dogs".
- The middle group counts when I'm asked which group I meant. A name that's spelled right is always its own group, however close another is.
- A remark quotes the name with the capitals and inner commas that I typed. An answer that's handed back ends it too. Esc, the help and an empty line that doesn't move on all keep it. So does Ctrl-O, until the new puzzle opens.

### The screen and the keys
- The puzzles always come in the same order, and the first follows the last.
- The first statement's outer group gets the left ring, and the second's gets the right.
- A mark that the setting adds is left off the rings when another mark already implies it.
- A name that's too long for its ring is cut to some words that tell it from the other two. The ring is numbered only if no words do.
- On a narrow screen the rings go below the words.
- The tutor's objection stays up while I retype, and hides the last verdict until I enter an answer or an empty line, press Esc or leave the puzzle.
- Enter, or any change in what the tutor says, scrolls back to the top.
- Ctrl-O drops a half-typed answer, as turning does. Pressed again, it keeps the statements typed so far.
