# Notes

## Open questions
- **Is the “A” in "all A students are keen" an article?** It's taken as one and skipped, so that reads "All students are keen". Only an "A" with no other word in its name is kept. Write "A-students".
- **Does "spacing" cover a missing space?** No, only how many there are. "Black birds" and "blackbirds" are two groups.
- **Does "all-rounders" contain the word "all"?** No. Words are parted by spaces, so it's a name, and so is "people who don't smoke".
- **How large is 1 MB?** A sheet may have 1,048,576 bytes.
- **May groups be empty at the start?** The spec names the setting but not its default. They may, as in modern logic.
- **Is a weak conclusion right?** Yes. "Some" is accepted whenever it follows, even if "all" does too.

## Rules that must always hold
1. I'm told that my conclusion follows only if it's true in every world that the statements allow, and whenever it is, I'm told so.
2. A cast that's used against me really makes both statements true and my conclusion false.
3. "Nothing" is right only when no conclusion about the outer groups follows.
4. The rings never call a region empty or occupied unless it has to be.
5. I can always see whether groups may be empty, and everything on the screen obeys that setting.
6. I'm judged on what I typed. If it's unclear, I'm asked again, and nothing is guessed.
7. A puzzle that I supply says just what I wrote, with the same groups in the same places, or it's handed back. No part is dropped or guessed.
8. Whatever its groups are called, it gets the same verdicts as the built-in puzzle of the same shape, and rules 1 to 6 hold for it.
9. Adding a puzzle, or giving up, never changes my other answers or the setting.

## Other rules
- A conclusion is one of eight statements: all, no, some or some-not, in either direction. So "nothing" is right, without remark, even where someone has to be in neither outer group.
- A conclusion that mentions the middle group, or one group twice, is handed back and not judged.
- An opening "no", "none" or "not" that's followed by a comma, or a "no" or "none" that's followed by an article, is handed back, since it could be a reply, as in "No, bakers are tall". Other commas are ignored, except inside a name that's being supplied.
- A "the" after the verb, as in "all bakers are the tall people", is handed back, since it could mean the whole group.
- In any statement or answer, a no-break space counts as a space.
- What can't be read stays in the input to be corrected, and doesn't change the score. The tutor's objection stays up while I retype, and hides the last verdict until I enter an answer or an empty line, press Esc or leave the puzzle.
- A mistaken "nothing" is shown the strongest conclusion that follows, with its proof. No cast could refute it.
- A puzzle counts as solved while its latest answer is right under the current setting, however many tries that took.
- When the other setting would reverse a verdict, the tutor says so.
- A cast has one to three people, and leaves a group empty only if no other cast would do.
- A mark that the setting adds is left off the rings when another mark already implies it.
- The puzzles always come in the same order, and the first follows the last.
- Enter, or any change in what the tutor says, scrolls back to the top.
- On a narrow screen the rings go below the words. No window is refused for being small.
- Ctrl-O drops a half-typed answer, as turning does. Pressed again, it keeps the statements typed so far.
- The first statement's outer group gets the left ring, and the second's gets the right.
- A supplied name's length is counted without its article or extra spaces. An accent is the same whether it's part of its letter or a character of its own.
- Two things are handed back because no answer could name the group without a guess: a name that still opens with an article once one is skipped, as in "all the A team", and a pair with names such as "age" and "of age".
- A name that's too long for its ring is cut to some words that tell it from the other two. If none do, the ring gets a number, and a key gives the name whole.
- A sheet's line may end with a full stop or a semicolon, and a comment may be indented. A line that isn't UTF-8 is a bad line, even if it's a comment.
