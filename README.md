# Three Rings of Reasoning

A logic tutor for the terminal. It gives you two statements, and you type what follows. You get either a diagram that proves it, or a tiny world that refutes it.

```text
 Groups MAY be empty       Three Rings of Reasoning       Puzzle 1/64, 0 solved
 All bakers are singers.
 Some singers are tall.
 So: type what follows, and press Enter
 ──────────────────────────────────────────────────────────────────────────────
      bakers          tall people    ✗ It doesn't follow that some bakers are
       ⣠⠴⠒⠊⠉⠉⠉⠉⠓⠲⠤⣀⠤⠖⠚⠉⠉⠉⠉⠑⠒⠦⣄         tall.
    ⢀⠴⠋░░░░░░░░░⡠⠊⠉⠑⢄         ⠙⠦⡀
   ⡰⠃░░░░░░░░░⢠⠞░░░░░⠳⡄         ⠘⢆   Imagine a world with nobody but:
  ⣰⠁░░░░░░░░░⢀⠏░░░░░░░⠹⡀         ⠈⣆  Ada: not a baker, a singer, tall
  ⡇░░░░░░░░░░⡼░░░░░░░░░⢧          ⢸  Bo: a baker, a singer, not tall
 ⠰⡃░░░░░░░░░⣀⡧⠖⠚⠉⠉⠉⠉⠉⠓⠲⢼⣀         ⢘⠆
  ⡇░░░░░░░⡠⠞⠁⢣         ⡜⠈⠳⢄       ⢸  True: all bakers are singers (Bo is).
  ⠱⡀░░░░⢀⡜⠁  ⠘⡆       ⢰⠃  ⠈⢣⡀    ⢀⠎  True: some singers are tall (Ada is).
   ⠳⡄░░░⡞     ⠘⢆     ⡰⠃     ⢳   ⢠⠞   False: some bakers are tall (Bo isn't).
    ⠘⠢⡀⢸⠁ Bo    ⠳⣄ ⣠⠞   Ada ⠈⡇⢀⠔⠃
      ⠈⢹⠢⠤⣀⣀⣀⣀⣀⣠⠤⠒⠛⠒⠤⣄⣀⣀⣀⣀⣀⠤⠔⡏⠁
       ⠸⡀                   ⢀⠇
        ⢧                   ⡼
         ⠣⡀               ⢀⠜
          ⠙⢦⣀           ⣀⡴⠋
            ⠈⠓⠢⠤⣄⣀⣀⣀⣠⠤⠔⠚⠁
               singers
f1 help  tab empty groups  ctrl+n next  ctrl+p previous  ctrl+q quit
```

## Running it

    stet build                           # writes tmp/main
    tmp/main
    tmp/main --puzzle 6 --never-empty

It's best in a terminal of at least 80 by 24, with a font that has Braille characters. There are 64 puzzles, one for each possible pair of statements. Nothing is saved between runs.

Type a conclusion about the two outer groups, and press Enter:

    all bakers are tall
    no tall people are bakers
    some bakers are tall
    some bakers are not tall
    nothing

Everyday wordings work too, such as `not every baker is tall`. But `all bakers are not tall` has two meanings, so you're asked which.

| Key | What it does |
|-|-|
| Enter | Checks your answer, or moves on once it's right |
| Tab | Switches whether groups may be empty, and judges all of your answers again |
| ↑ ↓ | When nothing follows, shows the world that refutes each of the eight conclusions |
| Ctrl-N, Ctrl-P | Goes to the next or the previous puzzle |
| Esc | Clears what you've typed |
| PgUp, PgDn | Scrolls, on a small screen |
| F1, or ? on an empty line | Shows the help |
| Ctrl-Q | Quits |

In the rings, `░` must be empty, `●` must be occupied, and someone is in at least one of the regions marked `x?`. The parts that prove a conclusion become `▓` and `★`.

## What's proved

These hold under both settings, for worlds with any number of people. src/meaning.stet defines what "true" and "follows" mean. The proofs cover what the tutor decides, and stop short of the keys and the screen. So it's only tested that each key does its job, and that the statements, the setting, the ✓ or ✗ and the score are shown correctly.

- A conclusion is judged right exactly when it's true in every world that the statements and the setting allow.
- Every cast makes both statements true and the conclusion false. If groups are never empty, it has someone in each group.
- "Nothing" is judged right exactly when no conclusion about the outer groups follows. Otherwise the one that's offered does follow.
- Entering an answer stores just what was read from your text, and only for the current puzzle. Text that can't be read is kept for you to correct, and changes no answer. Nor does turning to another puzzle or switching the setting. After Enter, the tutor never objects to an empty line. Any conclusion that's read connects the outer groups, but that it's the one you meant is only tested.
- The verdict is the one for the current puzzle, its latest answer and the current setting. Answering or turning to another puzzle never changes the setting. The cast or the proof that's chosen for the rings bears that verdict out.
- In every allowed world, a region that's chosen for shading is empty, and each mark has someone in at least one of its regions. Whenever the screen asks for shading or marks, it's with the current statements and setting. That none is left out, and that they're drawn in the right places, is only tested.
- What a proof picks out in the rings has to be so, and is enough by itself for the conclusion.
- The reasons that are found for the shade in some regions are among the two statements, and are enough to keep everyone out of it. Asking about the right regions, and putting the reasons into words, is only tested.

## What's only tested

- **The screen.** Every answer to every puzzle is drawn under both settings, with the rings beside the words at 80 by 24 and below them at 38 by 50. The tests read the statements, the setting, the rings and the words back from the frame, and compare them with a separate search of all 256 ways to fill the regions. The shading and marks have to describe exactly the allowed worlds, the reasons in a legend or a proof have to come from the statements or the setting and be enough, and all that's said of a cast has to be true. Other sizes are sampled.
- **Your words.** Generated wordings have to be read as they're meant. When words are added, dropped, changed or swapped, the result has to be refused unless it's still in a phrasebook of clear answers. Arbitrary text is only tested not to cause a crash.
- **The lesson.** Generated runs of keys are compared with a plain record of the answers, for the screen and the score.
- That the valid syllogisms are the textbooks' 15, or 24 if groups are never empty.
- That the setting stays visible, on generated sizes and keys, and that the reply to an answer comes into view on a small screen. Help, scrolling, the options and the order of the puzzles have examples.

## What's checked as it runs

That the rings have a proof for a valid conclusion is checked each time that one is shown, and tested for every puzzle. The claims are about calls that return, so they don't rule out a crash.
