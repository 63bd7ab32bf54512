# Three Rings of Reasoning

This is a logic tutor for the terminal, for students who are learning what follows from two statements. It shows you a pair, and you type a conclusion. You get either a diagram that proves it, or a tiny world that refutes it.

## Your first puzzle

Build the tutor and start it:

    stet build
    tmp/main

The first puzzle says that all bakers are singers, and that some singers are tall. Type `some bakers are tall`, and press Enter. That doesn't follow, so the tutor invents a cast of people who make both statements true and your conclusion false:

```text
 Groups MAY be empty       Three Rings of Reasoning       Puzzle 1/64, 0 solved
 All bakers are singers.
 Some singers are tall.
 So: type what follows, and press Enter
 ──────────────────────────────────────────────────────────────────────────────
      bakers          tall people    ✗ It doesn't follow that some bakers are
       ⣠⠴⠒⠊⠉⠉⠉⠉⠓⠲⠤⣀⠤⠖⠚⠉⠉⠉⠉⠑⠒⠦⣄         tall.
    ⢀⠴⠋░░░░░░░░░⡠⠊⠉⠑⢄         ⠙⠦⡀
   ⡰⠃░░░░░░░░░⢠⠞░░░░░⠳⡄         ⠘⢆   Imagine a world with nobody but:
  ⣰⠁░░░░░░░░░⢀⠏░░░░░░░⠹⡀         ⠈⣆  Ada: not a baker, a singer, tall
  ⡇░░░░░░░░░░⡼░░░░░░░░░⢧          ⢸  Bo: a baker, a singer, not tall
 ⠰⡃░░░░░░░░░⣀⡧⠖⠚⠉⠉⠉⠉⠉⠓⠲⢼⣀         ⢘⠆
  ⡇░░░░░░░⡠⠞⠁⢣         ⡜⠈⠳⢄       ⢸  True: all bakers are singers (Bo is).
  ⠱⡀░░░░⢀⡜⠁  ⠘⡆       ⢰⠃  ⠈⢣⡀    ⢀⠎  True: some singers are tall (Ada is).
   ⠳⡄░░░⡞     ⠘⢆     ⡰⠃     ⢳   ⢠⠞   False: some bakers are tall (Bo isn't).
    ⠘⠢⡀⢸⠁ Bo    ⠳⣄ ⣠⠞   Ada ⠈⡇⢀⠔⠃
      ⠈⢹⠢⠤⣀⣀⣀⣀⣀⣠⠤⠒⠛⠒⠤⣄⣀⣀⣀⣀⣀⠤⠔⡏⠁
       ⠸⡀                   ⢀⠇
        ⢧                   ⡼
         ⠣⡀               ⢀⠜
          ⠙⢦⣀           ⣀⡴⠋
            ⠈⠓⠢⠤⣄⣀⣀⣀⣠⠤⠔⠚⠁
               singers
f1 help  tab empty groups  ctrl+n next  ctrl+p previous  ctrl+o new  ctrl+q quit
```

Now type `nothing` and press Enter, since nothing follows here. Press Enter again for the next puzzle, and answer `all pirates are brave` to see a proof. Ctrl-Q quits without asking, and nothing is saved.

## Answering

There are 64 built-in puzzles, one for each possible pair of statements. A conclusion connects the two outer groups, which are those that are mentioned only once. These are the five kinds of answer:

    all bakers are tall
    no tall people are bakers
    some bakers are tall
    some bakers are not tall
    nothing

Everyday wordings work too, such as `not every baker is tall`, and you may open with "so" or "therefore". Anything unclear is handed back for you to correct. For example, `all bakers are not tall` has two meanings, so you're asked which.

Each name may have one slip: a letter added, dropped or changed, or two neighbouring letters swapped. The verdict then comes with a remark, such as `I read “pirats” as “pirates”.` If a name is one slip from two groups, the tutor names them and asks which. All other words have to be spelled right.

In the rings, `░` must be empty, `●` must be occupied, and someone is in at least one of the regions marked `x?`. The parts that prove a conclusion become `▓` and `★`.

The top left corner shows the setting for whether groups may be empty, which can change what follows. This starts at a puzzle where it does:

    tmp/main --puzzle 6 --never-empty

| Key | What it does |
|-|-|
| Enter | Checks your answer, or moves on once it's right |
| Tab | Switches whether groups may be empty, and judges all of your answers again |
| ↑ ↓ | When nothing follows, shows the world that refutes each of the eight conclusions |
| Ctrl-N, Ctrl-P | Goes to the next or the previous puzzle |
| Ctrl-O | Asks for two statements of your own |
| Esc | Clears what you've typed, or on an empty line gives up a new puzzle |
| PgUp, PgDn | Scrolls, on a small screen |
| F1, or ? on an empty line | Shows the help |
| Ctrl-Q | Quits |

Use a terminal of at least 80 by 24 if you can, with a font that has Braille characters. The least usable size is 38 by 12, where you have to scroll, the score can be cut off, and long names need more rows. A smaller window isn't refused, but it has no rings below 38 columns, cuts the setting short below 24, and may have no row for the verdict.

## Your own puzzles

Press Ctrl-O, and type two statements, each ended by Enter. They're worded like conclusions, but they can't open with "so" or "therefore", and no slip is forgiven. A pair needs three groups, with exactly one in both statements. The puzzle is added after the last, and opened. Turning to another puzzle before that gives it up.

A worksheet's puzzles take the place of the 64. This writes one, and opens its second puzzle:

    echo '# Week 3
    All men are mortal. All Greeks are men.
    Some poets are rich; no rich people are sad' > tmp/week3.txt
    tmp/main --sheet tmp/week3.txt --puzzle 2

A worksheet is a UTF-8 file of up to 1 MB, which the tutor never changes. Each line has two statements, parted by a full stop or semicolon. Blank lines, and those beginning with #, are skipped. If any lines are bad, the tutor gives their numbers and reasons, and exits with 1. It also refuses a file that's unreadable, too large or without puzzles.

## Limits on names

**What a name may be**

- A name has 1 to 40 characters: letters, accented ones included, digits, spaces, hyphens and apostrophes. It can't contain the words all, every, some, no, none, not, is or are.
- A name can't open with "but", "except", "save", "and", "one" or "other than". So "None but members are voters" is handed back, asking for a plain all, no or some statement. "Poor but honest" and "butlers" are allowed.
- An opening that isn't listed here, such as "besides", is read as part of the name. So "None besides members are voters" is about a group called "besides members".
- Only a space starts a new word. So "all-rounders", "one-eyed cats" and "people who don't smoke" are names.
- A long name is shortened on its ring, or replaced by a number with a key. Statements and explanations give it whole.

**Words that are skipped**

- An opening "an" is skipped, and so is "the" before the verb. A second article, as in "all the A team", is handed back.
- A supplied name's opening "of" is skipped before the verb, so "all of noble birth are rich" is about "noble birth". Write "people of noble birth".
- "A" by itself is a name. In a supplied statement, an "a" that opens a longer name is skipped only if it's a small letter after the verb. Otherwise the statement is handed back, so write "A-students", and not "A students".
- In an answer, that "a" is skipped, unless one of the puzzle's names begins with "A-" or "a-". Then the answer is handed back, even for a small "a" after the verb.

**Telling names apart**

- Two names are the same group when they differ only in the capitals A to Z, extra spaces, the kind of apostrophe, or a closing "people" or "person" after another word. "Black birds" and "blackbirds" are two groups. A group is shown as it was first typed.
- The pasted hyphens U+2010 and U+2011, and the ligatures U+FB00 to U+FB06, are read, counted and shown as plain hyphens and letters, with no remark. Other characters that look alike are different.
- Names are only labels. The tutor doesn't know that "non-smokers" excludes "smokers", or that "mammal" and "mammals" go together, so "every whale is a mammal" is shown as "All whale are mammal". In an answer, "whale" for "whales" is a slip, and "mouse" for "mice" is handed back.
- For a slip, an accented letter is one letter, and digits, spaces, hyphens and apostrophes aren't letters. A slip may make another word, as "rave" does for "brave".
- Adding or dropping an "a" at the start of a word is never a slip, so "atheists" isn't taken for "theists". But a hyphen doesn't start a word, so "non-atheists" is still one slip from "non-theists".

## What's proved

`stet prove` proves these rules for built-in and supplied puzzles, under both settings, and for worlds with any number of people. A world is allowed if it fits both statements and the setting.

- A conclusion is judged right exactly when it's true in every allowed world. "Nothing" is judged right exactly when no conclusion follows, and otherwise the one that's offered does follow.
- Every cast is an allowed world in which the conclusion is false.
- In every allowed world, a shaded region is empty, and each mark has someone in one of its regions. What a proof picks out in the rings is true, and is enough for the conclusion. Its reasons for shading are the puzzle's own statements.
- The verdict and its cast or proof are for the current puzzle, its latest answer and the current setting.
- An answer is stored just as it was read. It changes only when you enter another for that puzzle that can be read. The setting changes only when you switch it.
- Once a name has been found in your answer, it's corrected exactly when it's no group's spelling and is one slip from just one group. The verdict is as if you'd spelled it right, and has a remark until you enter something else or leave the puzzle.
- A puzzle of your own says what its statements were read as saying, with one ring for each group. A pair is told that it has the wrong groups exactly when it doesn't have three, with just one in both statements. Adding a puzzle, or giving up, leaves the other puzzles as they were.
- Two texts that are the same once their pasted characters have been made plain are read the same, or handed back for the same reason.

The proofs don't rule out a crash. That the rings have a proof for each valid conclusion is checked whenever one is shown.

## What's only tested

`stet test --scripts` checks the rest with examples and generated cases.

- Reading your words is only tested. That covers whether clear text is accepted and read as you meant it, which words are doubtful, which names are the same, what counts as a spelling or a slip, how pasted characters are made plain, and how worksheets are read.
- The screen is only tested, including that no shading or mark is missing. Every answer to every shape of puzzle is drawn at 80 by 24 under both settings, read back, and compared with a separate search of all the possible worlds. Other sizes of window are sampled, and so is the rule that the setting stays in view. The widest names can need PgDn to reach a remark.
- The keys, the score and the hint about the other setting are only tested. Generated runs of keys are compared with a plain record of the answers.
