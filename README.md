# Three Rings of Reasoning

A logic tutor for the terminal. It gives you two statements, and you type what follows. You get either a diagram that proves it, or a tiny world that refutes it.

```text
 Groups MAY be empty       Three Rings of Reasoning       Puzzle 1/64, 0 solved
 All bakers are singers.
 Some singers are tall.
 So: type what follows, and press Enter
 ──────────────────────────────────────────────────────────────────────────────
      bakers          tall people    ✗ It doesn't follow that some bakers are
       ⣠⠴⠒⠊⠉⠉⠉⠉⠓⠲⠤⣀⠤⠖⠚⠉⠉⠉⠉⠑⠒⠦⣄         tall.
    ⢀⠴⠋░░░░░░░░░⡠⠊⠉⠑⢄         ⠙⠦⡀
   ⡰⠃░░░░░░░░░⢠⠞░░░░░⠳⡄         ⠘⢆   Imagine a world with nobody but:
  ⣰⠁░░░░░░░░░⢀⠏░░░░░░░⠹⡀         ⠈⣆  Ada: not a baker, a singer, tall
  ⡇░░░░░░░░░░⡼░░░░░░░░░⢧          ⢸  Bo: a baker, a singer, not tall
 ⠰⡃░░░░░░░░░⣀⡧⠖⠚⠉⠉⠉⠉⠉⠓⠲⢼⣀         ⢘⠆
  ⡇░░░░░░░⡠⠞⠁⢣         ⡜⠈⠳⢄       ⢸  True: all bakers are singers (Bo is).
  ⠱⡀░░░░⢀⡜⠁  ⠘⡆       ⢰⠃  ⠈⢣⡀    ⢀⠎  True: some singers are tall (Ada is).
   ⠳⡄░░░⡞     ⠘⢆     ⡰⠃     ⢳   ⢠⠞   False: some bakers are tall (Bo isn't).
    ⠘⠢⡀⢸⠁ Bo    ⠳⣄ ⣠⠞   Ada ⠈⡇⢀⠔⠃
      ⠈⢹⠢⠤⣀⣀⣀⣀⣀⣠⠤⠒⠛⠒⠤⣄⣀⣀⣀⣀⣀⠤⠔⡏⠁
       ⠸⡀                   ⢀⠇
        ⢧                   ⡼
         ⠣⡀               ⢀⠜
          ⠙⢦⣀           ⣀⡴⠋
            ⠈⠓⠢⠤⣄⣀⣀⣀⣠⠤⠔⠚⠁
               singers
f1 help  tab empty groups  ctrl+n next  ctrl+p previous  ctrl+o new  ctrl+q quit
```

## Running it

    stet build                           # writes tmp/main
    tmp/main
    tmp/main --puzzle 6 --never-empty
    tmp/main --sheet week3.txt --puzzle 2

It's best in a terminal of at least 80 by 24, with a font that has Braille characters. The least usable size is 38 columns by 12 rows, with scrolling, and long names need more rows. A narrow window, even of that size, can cut off the score. A smaller window isn't refused, but it has no rings below 38 columns, cuts the setting short below 24, and may have no row for the verdict.

There are 64 built-in puzzles, one for each possible pair of statements. Nothing is saved between runs, and Ctrl-Q quits without asking.

Type a conclusion about the two outer groups, and press Enter:

    all bakers are tall
    no tall people are bakers
    some bakers are tall
    some bakers are not tall
    nothing

Everyday wordings work too, such as `not every baker is tall`. But `all bakers are not tall` has two meanings, so you're asked which.

Each of an answer's two names may have one slip: a letter added, dropped or changed, or two neighbouring letters swapped. An accented letter is one letter, and digits, spaces, hyphens and apostrophes aren't letters. An "a" that's added or dropped at the start of a word isn't a slip. After a slip, the verdict comes with a remark, such as `I read “pirats” as “pirates”.`, which stays until you enter something else or leave the puzzle. If a name is one slip from two groups, you're asked which. All other words have to be spelled right, and so do the statements that you supply.

| Key | What it does |
|-|-|
| Enter | Checks your answer, or moves on once it's right |
| Tab | Switches whether groups may be empty, and judges all of your answers again |
| ↑ ↓ | When nothing follows, shows the world that refutes each of the eight conclusions |
| Ctrl-N, Ctrl-P | Goes to the next or the previous puzzle |
| Ctrl-O | Asks for two statements of your own |
| Esc | Clears what you've typed, or on an empty line gives up a new puzzle |
| PgUp, PgDn | Scrolls, on a small screen |
| F1, or ? on an empty line | Shows the help |
| Ctrl-Q | Quits |

In the rings, `░` must be empty, `●` must be occupied, and someone is in at least one of the regions marked `x?`. The parts that prove a conclusion become `▓` and `★`.

## Your own puzzles

Press Ctrl-O, and type two statements, each ended by Enter. The puzzle is added after the last, and opened. Ctrl-N and Ctrl-P give up and turn as usual. Statements are worded like conclusions, and a pair needs three groups, with exactly one in both statements. Anything else is handed back with the reason. That includes a statement that opens with "so" or "therefore", which marks a conclusion. An answer may open with either.

A worksheet is a UTF-8 file of up to 1 MB, whose puzzles take the place of the 64. Each line has two statements, parted by a full stop or semicolon. Blank lines, and those beginning with #, are skipped.

    # Week 3
    All men are mortal. All Greeks are men.
    Some poets are rich; no rich people are sad

If any line is bad, the tutor gives each bad line's number and reason, and exits with 1. It also does for a file that's unreadable, too large or without puzzles. It never writes to the file.

Names have these limits:

- A name has 1 to 40 characters: letters, accented ones included, digits, spaces, hyphens and apostrophes. It can't contain the words all, every, some, no, none, not, is or are.
- A name can't open with the word "but", "except", "save", "and" or "one", or with "other than". So "None but members are voters" and "No one is perfect" are handed back, asking for a plain all, no or some statement. Those words are allowed later in a name, and in a longer or hyphenated word, as in "poor but honest", "butlers" and "one-eyed cats".
- An opening that isn't listed here is read as part of the name. So "None besides members are voters" is about a group called "besides members".
- In a supplied statement, an "a" that opens a longer name is skipped only when it's a small letter and comes after the verb, as in "every whale is a mammal". Otherwise the statement is handed back, so use a hyphen: "A-students", and not "A students". "A" by itself is a name.
- If any of a puzzle's groups has a name beginning "A-" or "a-", an answer is handed back when the word "a", capital or small, opens a longer name, even after the verb. Use a hyphen, or leave it out. On other puzzles, an answer's opening "a" is skipped.
- An opening "an" is skipped, and so is "the" before the verb. A second article, as in "all the A team", is handed back.
- A supplied name's opening "of" is skipped before the verb, so "all of noble birth are rich" is about "noble birth". Write "people of noble birth".
- Two names are the same group when they differ only in the capitals A to Z, extra spaces, the kind of apostrophe, or a closing "people" or "person" after another word. A group is shown as it was first typed.
- In any statement or answer, the hyphens U+2010 and U+2011 count as the keyboard's, and the ligatures U+FB00 to U+FB06 as their plain letters: ff, fi, fl, ffi, ffl, st and st. That goes for a name's length and for slips too. They're shown plainly, with no remark. Other characters that look alike stay as they are.
- Singulars and plurals are never guessed. "Mammal" and "mammals" are two groups, "every whale is a mammal" is shown as "All whale are mammal", and a cast reads "Ada: in mammals, not in fish, in whales". In an answer, "whale" for "whales" is just a dropped letter, and "mouse" for "mice" is handed back.
- Names are only labels. The tutor doesn't know that "non-smokers" excludes "smokers".
- A name that differs from a group's only by having or lacking an "a", capital or small, at the start of one of its words isn't one slip from it. So "atheists" isn't taken for "theists", nor "ctors" for "actors". Every other slip is forgiven, even if it makes another word, as "rave" does for "brave".
- Only a space starts a new word. So "all-rounders" is a name, and "non-atheists" is still one slip from "non-theists".

A long name is shortened on its ring, or replaced by a number with a key. Statements and explanations give it whole.

## What's proved

These rules hold for built-in and supplied puzzles, under both settings, and for worlds with any number of people. A world is allowed if it fits both statements and the setting. src/meaning.stet defines what "true" and "follows" mean.

The proofs leave out two jobs, which are only tested:

- **Reading your words:** that clear text is accepted and read as you meant it, which words are doubtful, which names are the same group or could be mixed up, and what counts as a right spelling or as one slip.
- **The keys and the screen:** that each key does its job, and that everything is worded correctly, drawn in the right place and in view.

**Verdicts**

- A conclusion is judged right exactly when it's true in every allowed world.
- Every cast makes both statements true and the conclusion false. If groups are never empty, it has someone in each group.
- "Nothing" is judged right exactly when no conclusion about the outer groups follows. Otherwise the one that's offered does follow.
- The verdict is for the current puzzle, its latest answer and the current setting, and the cast or proof that comes with it bears it out. The score, and the hint that the other setting would reverse a verdict, are only tested.

**Rings**

- In every allowed world, a shaded region is empty, and each mark has someone in at least one of its regions. Both come from the current statements and setting. That no shading or mark is missing is only tested.
- What a proof picks out in the rings is true in every allowed world, and is enough by itself for the conclusion.
- The statements that a proof gives as reasons for shading are the puzzle's own, and are enough to empty the shaded regions in question. That it explains the right regions is only tested.

**Answers and slips**

- An answer is stored just as it was read, and only for the current puzzle. A conclusion is accepted only if it connects the outer groups.
- Text that can't be read stays for you to correct, and changes no answer. Entering an empty answer never leaves an objection up.
- Turning to another puzzle or switching the setting changes no answer. Answering or turning never changes the setting.
- Once a name has been found in your answer, it's never corrected if it's spelled right. Otherwise it's taken for a group exactly when it's one slip from that group and from no other.
- When you enter an answer, its verdict comes with a remark for each corrected name, and is the same as if you'd spelled those names right. Switching the setting or browsing the worlds keeps the remarks. They end when you leave the puzzle or enter another answer, even one that's handed back, so the verdict can later be shown without them.

**Your own puzzles**

- A puzzle says what its two statements were read as saying, with the same groups in the same places, and one ring for each group. A pair is refused for having the wrong groups exactly when it doesn't have three, with just one in both statements.
- A statement that you type is kept as it was read, or else stays to be corrected and adds nothing. A pair that's accepted is added after the last puzzle, and opened with no answer.
- Adding a puzzle, or giving up, leaves the other puzzles, your answers and the setting as they were.

**Pasted text**

- Two statements, or two answers, that are the same once their pasted characters have been made plain are read the same, or handed back for the same reason. That each hyphen and ligature is made plain correctly is only tested.

## What's only tested

- **The screen.** Every answer to every built-in puzzle is drawn under both settings, with the rings beside the words at 80 by 24 and below them at 38 by 50. So is every answer to a typed-in puzzle of each shape, at 80 by 24. The tests read the statements, the setting, the rings and the words back from the frame, and compare them with a separate search of all 256 ways to fill the regions. The shading and marks have to describe exactly the allowed worlds, the reasons in a legend or a proof have to come from the statements or the setting and be enough, and all that's said of a cast has to be true. Other sizes are sampled.
- **Your words.** Generated wordings have to be read as they're meant. When words are added, dropped, changed or swapped, the result has to be refused unless it's still in a phrasebook of clear answers, once the slips that were reported are put right. Arbitrary text is only tested not to cause a crash.
- **Your slips.** What counts as one slip is compared with a separate list of all possible slips, for every text of up to four characters from a small alphabet. Every conclusion to every built-in puzzle is entered with a slip in each name, under both settings, and its screen and score are checked as above at 80 by 24. Long names have an example, and the widest can need PgDn to reach a remark.
- **Your names.** Generated pairs, with awkward names, have to be read as they're meant, and a garbled text has to mean the same as a statement and as an answer, except that a statement's names are never corrected and its doubtful "a", "so" or "therefore" is handed back. A garbled statement that's accepted has to keep each word in a name, apart from the words of its form, "of" and articles. With four sets of awkward names, every shape gets the built-in puzzle's verdicts. At 80 by 24, generated long names have to be matched to their rings.
- **Doubtful words and pasted text.** In generated wordings, a supplied name has to be handed back if it opens with "but" or the like, and kept whole otherwise. An answer has to be handed back if it leaves the hyphen out of "A-students", or adds or drops a word's opening "a". Generated names with pasted hyphens and ligatures have to get the same puzzle, reading or refusal as plain ones.
- **Worksheets.** Generated sheets have to give all of their puzzles in order, or just their bad lines. The built program is run on the largest.
- **The lesson.** Generated runs of keys, which also misspell names, add puzzles and give them up, are compared with a plain record of the answers, for the screen and the score.
- That the valid syllogisms are the textbooks' 15, or 24 if groups are never empty.
- That the setting stays visible, on generated sizes and keys, and that the reply to an answer comes into view on a small screen. Help, scrolling, the least usable size, the options and the order of the puzzles have examples.

## What's checked as it runs

That the rings have a proof for a valid conclusion is checked each time that one is shown, and tested for every puzzle. The claims are about calls that return, so they don't rule out a crash.
