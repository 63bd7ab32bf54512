# Notes

## Open questions
- **Should other openings like "but" be handed back?** Only those in README.md are. So "None besides members are voters" is still a "no" statement about a group called "besides members", and so it is with "apart from" or "excepting".
- **Does a word start after a hyphen?** No, since only spaces part words. So "non-atheists" is still forgiven as a slip in "non-theists", with the remark.

## Rules that must always hold
1. I'm told that my conclusion follows only if it's true in every world that the statements allow, and whenever it is, I'm told so.
2. A cast that's used against me really makes both statements true and my conclusion false.
3. "Nothing" is right only when no conclusion about the outer groups follows.
4. The rings never call a region empty or occupied unless it has to be.
5. I can always see whether groups may be empty, and everything on the screen obeys that setting.
6. I'm judged on what I typed, with a slip of one letter forgiven in each name. If it's unclear, I'm asked again, and nothing is guessed.
7. A puzzle that I supply says just what I wrote, with the same groups in the same places, or it's handed back. No part is dropped or guessed.
8. Whatever its groups are called, it gets the same verdicts as the built-in puzzle of the same shape, and rules 1 to 6 hold for it.
9. Adding a puzzle, or giving up, never changes my other answers or the setting.
10. An answer with a forgiven slip gets the same verdict, rings, cast and score as it does when it's spelled right.
11. I'm always told when I was judged on a corrected name.
12. A doubtful word, such as the "but" of "none but" or a supplied "therefore" (README.md gives them all), gets my text handed back, as I typed it and with the reason. It adds no puzzle, and changes no answer or score.
13. Text with the hyphens U+2010 and U+2011, or the ligatures U+FB00 to U+FB06, gets the same groups, refusals, verdicts and score as it does when typed plainly.

## Other rules
- Groups may be empty at the start.
- A weak conclusion is right: "some" is accepted whenever it follows, even if "all" does too.
- A conclusion is one of eight statements: all, no, some or some-not, in either direction. So "nothing" is right, without remark, even where someone has to be in neither outer group.
- A conclusion that mentions the middle group, or one group twice, is handed back and not judged.
- An opening "no", "none" or "not" that's followed by a comma, or a "no" or "none" that's followed by an article, is handed back, since it could be a reply, as in "No, bakers are tall". Other commas are ignored, except inside a name that's being supplied.
- A "the" after the verb, as in "all bakers are the tall people", is handed back, since it could mean the whole group.
- In any statement or answer, a no-break space counts as a space.
- What can't be read stays in the input to be corrected, and doesn't change the score. The tutor's objection stays up while I retype, and hides the last verdict until I enter an answer or an empty line, press Esc or leave the puzzle.
- A slip may be in any accepted way of writing a name, including a closing "people" or "person". Adding or dropping a whole word is never a slip, even if the word has one letter.
- A name that's one slip from two groups is handed back, naming them, even if one is the middle group. A name that's spelled right is always its own group, however close another is.
- An opening article, or a "not" after the verb, is never taken for a misspelled part of a name. So "are not dogs" isn't read as "are hot dogs".
- The remark on a corrected name quotes it with the capitals and inner commas that I typed. Entering any answer ends the remark, even one that's handed back. Esc, the help and an empty line that doesn't move on all keep it. So does Ctrl-O, until the new puzzle opens.
- A mistaken "nothing" is shown the strongest conclusion that follows, with its proof. No cast could refute it.
- A puzzle counts as solved while its latest answer is right under the current setting, however many tries that took.
- When the other setting would reverse a verdict, the tutor says so.
- A cast has one to three people, and leaves a group empty only if no other cast would do.
- A mark that the setting adds is left off the rings when another mark already implies it.
- The puzzles always come in the same order, and the first follows the last.
- Enter, or any change in what the tutor says, scrolls back to the top.
- On a narrow screen the rings go below the words. No window is refused for being small.
- Ctrl-O drops a half-typed answer, as turning does. Pressed again, it keeps the statements typed so far.
- The first statement's outer group gets the left ring, and the second's gets the right.
- A supplied name's length is counted without its article or extra spaces. An accent is the same whether it's part of its letter or a character of its own.
- A supplied name's opening is found after skipping any "of" or article, so "all of the one percent are rich" is handed back. The reason quotes it in small letters.
- In a supplied statement, an "a" that opens a longer name is skipped only if it's a small letter after the verb. Otherwise the statement is handed back, advising a hyphen, even after "no".
- On a puzzle with a name beginning "A-", an answer's "a" is doubtful after "no", "of" or another article too, as in "all of the A students". It isn't if the "of" is part of a group's name, as in "of a kind".
- A missing space makes another name, so "black birds" and "blackbirds" are two groups. Words are parted only by spaces, so "all-rounders" and "people who don't smoke" are names.
- Two things are handed back because no answer could name the group without a guess: a name that still opens with an article once one is skipped, as in "all the A team", and a pair with names such as "age" and "of age".
- A name that's too long for its ring is cut to some words that tell it from the other two. If none do, the ring gets a number, and a key gives the name whole.
- A sheet may have 1,048,576 bytes.
- A sheet's line may end with a full stop or a semicolon, and a comment may be indented. A line that isn't UTF-8 is a bad line, even if it's a comment.
