# Notes

## Open questions
- **May groups be empty at the start?** The spec names the setting but not its default. They may, as in modern logic.
- **What counts as connecting the outer groups?** One of eight statements: all, no, some or some-not, in either direction. Opposites of groups, as in "some non-bakers are not tall", aren't part of the language, so "nothing" is right exactly when none of the eight follows. So in puzzles 25, 27, 37 and 49, and in 8, 28, 30 and 61 if groups are never empty, "nothing" is right although someone has to be in neither outer group. The tutor doesn't mention that.
- **Is a weak conclusion right?** Yes. "Some" is accepted whenever it follows, even if "all" does too.
- **Should any other comma get an answer handed back?** Only one after an opening "no" or "none" does. So "Not, all pirates are brave" is judged as "not all pirates are brave", even if it was a slip for "No, all…".
- **Should a tiny window be refused?** It isn't. The spec has the setting always visible, but it's cut short below 24 columns, to "Groups ar…" at 12. With too few rows, such as 6 at 80 columns or 10 at 24, no verdict is shown, and nothing says why.
- **Should progress be saved?** It isn't, and Ctrl-Q quits without asking.

## Rules that must always hold
1. I'm told that my conclusion follows only if it's true in every world that the statements allow, and whenever it is, I'm told so.
2. A cast that's used against me really makes both statements true and my conclusion false.
3. "Nothing" is right only when no conclusion about the outer groups follows.
4. The rings never call a region empty or occupied unless it has to be.
5. I can always see whether groups may be empty, and everything on the screen obeys that setting.
6. I'm judged on what I typed. If it's unclear, I'm asked again, and nothing is guessed.

## Other rules
- A conclusion that mentions the middle group, or one group twice, is handed back and not judged.
- An opening "no" or "none" that's followed by a comma or an article, as in "No, bakers are tall", is handed back, since it could be a reply and not part of the statement. Other commas are ignored.
- A "the" after the verb, as in "all bakers are the tall people", is handed back, since it could mean the whole group.
- What can't be read stays in the input to be corrected, and doesn't change the score. The tutor's objection stays up while I retype, and hides the last verdict until I enter an answer or an empty line, press Esc or leave the puzzle.
- A mistaken "nothing" is shown the strongest conclusion that follows, with its proof. No cast could refute it.
- A puzzle counts as solved while its latest answer is right under the current setting, however many tries that took.
- When the other setting would reverse a verdict, the tutor says so.
- A cast has one to three people, and leaves a group empty only if no other cast would do.
- A mark that the setting adds is left off the rings when another mark already implies it.
- The puzzles always come in the same order, and the first follows the last.
- Enter, or any change in what the tutor says, scrolls back to the top.
- The setting needs 24 columns to be shown whole, and the rings need 38. On a narrow screen the rings go below the words.
