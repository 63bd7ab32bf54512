# Three Rings of Reasoning

A logic tutor for the terminal. It gives you two statements, and you type what follows. You get either a diagram that proves it, or a tiny world that refutes it.

```text
 Groups MAY be empty       Three Rings of Reasoning       Puzzle 1/64, 0 solved
 All bakers are singers.
 Some singers are tall.
 So: type what follows, and press Enter
 ──────────────────────────────────────────────────────────────────────────────
      bakers          tall people    ✗ It doesn't follow that some bakers are
       ⣠⠴⠒⠊⠉⠉⠉⠉⠓⠲⠤⣀⠤⠖⠚⠉⠉⠉⠉⠑⠒⠦⣄         tall.
    ⢀⠴⠋░░░░░░░░░⡠⠊⠉⠑⢄         ⠙⠦⡀
   ⡰⠃░░░░░░░░░⢠⠞░░░░░⠳⡄         ⠘⢆   Imagine a world with nobody but:
  ⣰⠁░░░░░░░░░⢀⠏░░░░░░░⠹⡀         ⠈⣆  Ada: not a baker, a singer, tall
  ⡇░░░░░░░░░░⡼░░░░░░░░░⢧          ⢸  Bo: a baker, a singer, not tall
 ⠰⡃░░░░░░░░░⣀⡧⠖⠚⠉⠉⠉⠉⠉⠓⠲⢼⣀         ⢘⠆
  ⡇░░░░░░░⡠⠞⠁⢣         ⡜⠈⠳⢄       ⢸  True: all bakers are singers (Bo is).
  ⠱⡀░░░░⢀⡜⠁  ⠘⡆       ⢰⠃  ⠈⢣⡀    ⢀⠎  True: some singers are tall (Ada is).
   ⠳⡄░░░⡞     ⠘⢆     ⡰⠃     ⢳   ⢠⠞   False: some bakers are tall (Bo isn't).
    ⠘⠢⡀⢸⠁ Bo    ⠳⣄ ⣠⠞   Ada ⠈⡇⢀⠔⠃
      ⠈⢹⠢⠤⣀⣀⣀⣀⣀⣠⠤⠒⠛⠒⠤⣄⣀⣀⣀⣀⣀⠤⠔⡏⠁
       ⠸⡀                   ⢀⠇
        ⢧                   ⡼
         ⠣⡀               ⢀⠜
          ⠙⢦⣀           ⣀⡴⠋
            ⠈⠓⠢⠤⣄⣀⣀⣀⣠⠤⠔⠚⠁
               singers
f1 help  tab empty groups  ctrl+n next  ctrl+p previous  ctrl+q quit
```

## Running it

    stet build                           # writes tmp/main
    tmp/main
    tmp/main --puzzle 6 --never-empty

It's best in a terminal of at least 80 by 24, with a font that has Braille characters. There are 64 puzzles, one for each possible pair of statements. Nothing is saved between runs.

Type a conclusion about the two outer groups, and press Enter:

    all bakers are tall
    no tall people are bakers
    some bakers are tall
    some bakers are not tall
    nothing

Everyday wordings work too, such as `not every baker is tall`. But `all bakers are not tall` has two meanings, so you're asked which.

| Key | What it does |
|-|-|
| Enter | Checks your answer, or moves on once it's right |
| Tab | Switches whether groups may be empty, and judges all of your answers again |
| ↑ ↓ | When nothing follows, shows the world that refutes each of the eight conclusions |
| Ctrl-N, Ctrl-P | Goes to the next or the previous puzzle |
| Esc | Clears what you've typed |
| PgUp, PgDn | Scrolls, on a small screen |
| F1 or ? | Shows the help |
| Ctrl-Q | Quits |

In the rings, `░` must be empty, `●` must be occupied, and someone is in at least one of the regions marked `x?`. The parts that prove a conclusion become `▓` and `★`.

## What's proved

These hold under both settings, for worlds with any number of people. src/meaning.stet defines what "true" and "follows" mean.

- A conclusion is judged right exactly when it's true in every world that the statements and the setting allow.
- Every cast makes both statements true and the conclusion false. If groups are never empty, it has someone in each group.
- "Nothing" is judged right only if no conclusion about the outer groups follows. Otherwise the one that's offered does follow.
- The verdict that's handed to the screen is the one for the current puzzle, its latest answer and the current setting.
- In every allowed world, a region that's chosen for shading is empty, and each mark has someone in at least one of its regions. A proof is read from the rings only for a conclusion that follows.
- Any conclusion that's read from what you type connects the outer groups.

## What's only tested

- For every answer to every puzzle, under both settings, against a separate search of all 256 ways to fill the regions: that the rings leave nothing out and prove every valid conclusion, the symbols and names that each region gets, and what's said about the cast. All of the text has to fit in 80 by 24.
- That the valid syllogisms are the textbooks' 15, or 24 if groups are never empty.
- By examples and generated input: that your words are understood as you meant them, the wording of proofs, where things are drawn, that the setting stays visible, the score, the keys and the options.
