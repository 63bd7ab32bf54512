# Three Rings of Reasoning

A logic tutor for the terminal. It gives you two statements, and you type what follows. You get either a diagram that proves it, or a tiny world that refutes it.

```text
 Groups MAY be empty       Three Rings of Reasoning       Puzzle 1/64, 0 solved
 All bakers are singers.
 Some singers are tall.
 So: type what follows, and press Enter
 ──────────────────────────────────────────────────────────────────────────────
      bakers          tall people    ✗ It doesn't follow that some bakers are
       ⣠⠴⠒⠊⠉⠉⠉⠉⠓⠲⠤⣀⠤⠖⠚⠉⠉⠉⠉⠑⠒⠦⣄         tall.
    ⢀⠴⠋░░░░░░░░░⡠⠊⠉⠑⢄         ⠙⠦⡀
   ⡰⠃░░░░░░░░░⢠⠞░░░░░⠳⡄         ⠘⢆   Imagine a world with nobody but:
  ⣰⠁░░░░░░░░░⢀⠏░░░░░░░⠹⡀         ⠈⣆  Ada: not a baker, a singer, tall
  ⡇░░░░░░░░░░⡼░░░░░░░░░⢧          ⢸  Bo: a baker, a singer, not tall
 ⠰⡃░░░░░░░░░⣀⡧⠖⠚⠉⠉⠉⠉⠉⠓⠲⢼⣀         ⢘⠆
  ⡇░░░░░░░⡠⠞⠁⢣         ⡜⠈⠳⢄       ⢸  True: all bakers are singers (Bo is).
  ⠱⡀░░░░⢀⡜⠁  ⠘⡆       ⢰⠃  ⠈⢣⡀    ⢀⠎  True: some singers are tall (Ada is).
   ⠳⡄░░░⡞     ⠘⢆     ⡰⠃     ⢳   ⢠⠞   False: some bakers are tall (Bo isn't).
    ⠘⠢⡀⢸⠁ Bo    ⠳⣄ ⣠⠞   Ada ⠈⡇⢀⠔⠃
      ⠈⢹⠢⠤⣀⣀⣀⣀⣀⣠⠤⠒⠛⠒⠤⣄⣀⣀⣀⣀⣀⠤⠔⡏⠁
       ⠸⡀                   ⢀⠇
        ⢧                   ⡼
         ⠣⡀               ⢀⠜
          ⠙⢦⣀           ⣀⡴⠋
            ⠈⠓⠢⠤⣄⣀⣀⣀⣠⠤⠔⠚⠁
               singers
f1 help  tab empty groups  ctrl+n next  ctrl+p previous  ctrl+o new  ctrl+q quit
```

## Running it

    stet build                           # writes tmp/main
    tmp/main
    tmp/main --puzzle 6 --never-empty
    tmp/main --sheet week3.txt --puzzle 2

It's best in a terminal of at least 80 by 24, with a font that has Braille characters. The least usable size is 38 columns by 12 rows, with scrolling, and long names need more rows. A smaller window isn't refused, but it has no rings below 38 columns, cuts the setting short below 24, and may have no row for the verdict.

There are 64 built-in puzzles, one for each possible pair of statements. Nothing is saved between runs, and Ctrl-Q quits without asking.

Type a conclusion about the two outer groups, and press Enter:

    all bakers are tall
    no tall people are bakers
    some bakers are tall
    some bakers are not tall
    nothing

Everyday wordings work too, such as `not every baker is tall`. But `all bakers are not tall` has two meanings, so you're asked which.

Each of an answer's two names may have one slip: a letter added, dropped or changed, or two neighbouring letters swapped. An accented letter is one letter, and digits, spaces, hyphens and apostrophes aren't letters. The verdict then comes with a remark, such as `I read “pirats” as “pirates”.`, which stays until you enter something else or leave the puzzle. If a name is one slip from two groups, you're asked which. All other words have to be spelled right, and so do the statements that you supply.

| Key | What it does |
|-|-|
| Enter | Checks your answer, or moves on once it's right |
| Tab | Switches whether groups may be empty, and judges all of your answers again |
| ↑ ↓ | When nothing follows, shows the world that refutes each of the eight conclusions |
| Ctrl-N, Ctrl-P | Goes to the next or the previous puzzle |
| Ctrl-O | Asks for two statements of your own |
| Esc | Clears what you've typed, or on an empty line gives up a new puzzle |
| PgUp, PgDn | Scrolls, on a small screen |
| F1, or ? on an empty line | Shows the help |
| Ctrl-Q | Quits |

In the rings, `░` must be empty, `●` must be occupied, and someone is in at least one of the regions marked `x?`. The parts that prove a conclusion become `▓` and `★`.

## Your own puzzles

Press Ctrl-O, and type two statements, each ended by Enter. The puzzle is added after the last, and opened. Ctrl-N and Ctrl-P give up and turn as usual. Statements are worded like conclusions, and a pair needs three groups, with exactly one in both statements. Anything else is handed back with the reason.

A worksheet is a UTF-8 file of up to 1 MB, whose puzzles take the place of the 64. Each line has two statements, parted by a full stop or semicolon. Blank lines, and those beginning with #, are skipped.

    # Week 3
    All men are mortal. All Greeks are men.
    Some poets are rich; no rich people are sad

If any line is bad, the tutor gives each bad line's number and reason, and exits with 1. It also does for a file that's unreadable, too large or without puzzles. It never writes to the file.

Names have these limits:

- A name has 1 to 40 characters: letters, accented ones included, digits, spaces, hyphens and apostrophes. It can't contain the words all, every, some, no, none, not, is or are.
- An "a" that opens a longer name is skipped only when it's a small letter and comes after the verb, as in "every whale is a mammal". Otherwise the statement is handed back, so use a hyphen: "A-students", and not "A students". "A" by itself is a name.
- An opening "an" is skipped, and so is "the" before the verb. A second article, as in "all the A team", is handed back.
- Two names are the same group when they differ only in the capitals A to Z, extra spaces, the kind of apostrophe, or a closing "people" or "person" after another word. A group is shown as it was first typed.
- Singulars and plurals are never guessed. "Mammal" and "mammals" are two groups, "every whale is a mammal" is shown as "All whale are mammal", and a cast reads "Ada: in mammals, not in fish, in whales". In an answer, "whale" for "whales" is just a dropped letter, and "mouse" for "mice" is handed back.
- Names are only labels. The tutor doesn't know that "non-smokers" excludes "smokers", and in an answer it takes "atypical" for a slip in "typical".

A long name is shortened on its ring, or replaced by a number with a key. Statements and explanations give it whole.

## What's proved

These hold for built-in and supplied puzzles, under both settings, and for worlds with any number of people. src/meaning.stet defines what "true" and "follows" mean. The proofs cover what the tutor decides, and stop short of the keys and the screen. So it's only tested that each key does its job, and that the statements, the setting, the ✓ or ✗ and the score are shown correctly.

- A conclusion is judged right exactly when it's true in every world that the statements and the setting allow.
- Every cast makes both statements true and the conclusion false. If groups are never empty, it has someone in each group.
- "Nothing" is judged right exactly when no conclusion about the outer groups follows. Otherwise the one that's offered does follow.
- Entering an answer stores just what was read from your text, and only for the current puzzle. Text that can't be read is kept for you to correct, and changes no answer. Nor does turning to another puzzle or switching the setting. After Enter, the tutor never objects to an empty line. Any conclusion that's read connects the outer groups, but that it's the one you meant is only tested.
- A name that's spelled right is never corrected. Any other name is taken for a group exactly when it's one slip from that group and from no other. Finding the names in your text, and telling what's a right spelling and what's one slip, are only tested.
- Each corrected name is recorded with your answer, and its remark is among the words that are chosen for the verdict. The verdict doesn't depend on those corrections. Switching the setting or browsing the worlds keeps them, and they're never carried to another puzzle. The remark's wording, and that it's in view, are only tested.
- The verdict is the one for the current puzzle, its latest answer and the current setting. Answering or turning to another puzzle never changes the setting. The cast or the proof that's chosen for the rings bears that verdict out.
- Once two statements have been read, the puzzle that's made of them has the same forms, with the same groups in the same places, and one ring for each group. They're refused for having the wrong groups exactly when there aren't three, with one in both. Reading the words, telling which names are the same group, and refusing names that an answer would mix up are only tested.
- A statement that's typed in is kept as it was read, or else stays to be corrected and adds nothing. A finished pair is added after the last puzzle, and opened with no answer. Adding a puzzle, or giving up, changes no other puzzle, no answer and not the setting.
- In every allowed world, a region that's chosen for shading is empty, and each mark has someone in at least one of its regions. Whenever the screen asks for shading or marks, it's with the current statements and setting. That none is left out, and that they're drawn in the right places, is only tested.
- What a proof picks out in the rings has to be so, and is enough by itself for the conclusion.
- The reasons that are found for the shade in some regions are among the two statements, and are enough to keep everyone out of it. Asking about the right regions, and putting the reasons into words, is only tested.

## What's only tested

- **The screen.** Every answer to every built-in puzzle is drawn under both settings, with the rings beside the words at 80 by 24 and below them at 38 by 50. So is every answer to a typed-in puzzle of each shape, at 80 by 24. The tests read the statements, the setting, the rings and the words back from the frame, and compare them with a separate search of all 256 ways to fill the regions. The shading and marks have to describe exactly the allowed worlds, the reasons in a legend or a proof have to come from the statements or the setting and be enough, and all that's said of a cast has to be true. Other sizes are sampled.
- **Your words.** Generated wordings have to be read as they're meant. When words are added, dropped, changed or swapped, the result has to be refused unless it's still in a phrasebook of clear answers, once the slips that were reported are put right. Arbitrary text is only tested not to cause a crash.
- **Your slips.** What counts as one slip is compared with a separate list of all possible slips, for every text of up to four characters from a small alphabet. Every conclusion to every built-in puzzle is entered with a slip in each name, under both settings, and its screen and score are checked as above at 80 by 24. Long names have an example, and the widest can need PgDn to reach a remark.
- **Your names.** Generated pairs, with awkward names, have to be read as they're meant, and a garbled text has to mean the same as a statement and as an answer, except that a statement's names are never corrected and its doubtful "a" is handed back. With four sets of awkward names, every shape gets the built-in puzzle's verdicts. At 80 by 24, generated long names have to be matched to their rings.
- **Worksheets.** Generated sheets have to give all of their puzzles in order, or just their bad lines. The built program is run on the largest.
- **The lesson.** Generated runs of keys, which also misspell names, add puzzles and give them up, are compared with a plain record of the answers, for the screen and the score.
- That the valid syllogisms are the textbooks' 15, or 24 if groups are never empty.
- That the setting stays visible, on generated sizes and keys, and that the reply to an answer comes into view on a small screen. Help, scrolling, the least usable size, the options and the order of the puzzles have examples.

## What's checked as it runs

That the rings have a proof for a valid conclusion is checked each time that one is shown, and tested for every puzzle. The claims are about calls that return, so they don't rule out a crash.
