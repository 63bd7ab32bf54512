# Reviews

## 2027-01-08, at 7512c9a

One bug, in names. No wrong logic, false cast, lost answer or panic was seen.

### What was tried

All of it was typed into the built program, in a terminal.

- All nine answers to a supplied puzzle of each of the 64 shapes, under both settings, with awkward names and random slips. On all 1,152 screens, the verdict, score, remarks, hint about the other setting and any cast against a mistaken conclusion agreed with a separate model.
- The ticket's cases 1 to 4, double negatives, punctuation, accents, and slips that make an article, a verb or "not". Long names in a dozen scripts.
- Sheets that are doubled, cut short, replaced while in use, linked, piped, in UTF-16 or with other line endings. Sheets of about 1 MB, good and bad, were each read or refused in under a second.
- A paste of two lines, undo, Ctrl-O twice, giving up, changing an earlier answer, and 300 resizes of up to 300 by 100 among other keys. The setting always showed at 24 columns or more.

### Bugs

1. **A puzzle with a pasted hyphen is accepted, but can't be answered with the keyboard's hyphen.**
   - Input: run `printf 'All non\342\200\221smokers are fit. All fit people are happy.\n' > h.txt` and `tmp/main --sheet h.txt`. That's a no-break hyphen, U+2011, as in text copied from a document or a web page. Type `all non-smokers are happy`.
   - Right answer: ✓ and 1 solved. The conclusion follows (rule 1), README.md allows hyphens, and the student typed just what the screen shows. README.md doesn't list the kind of hyphen among the differences that are ignored, but the owner already has pasted spaces and apostrophes count as the keyboard's, and nothing warns the teacher or the student.
   - What it did: "There's no group called “non-smokers” here. What follows about non‑smokers and happy?", with 0 solved. `nonsmokers` and `non smokers` are handed back too. U+2010 is also accepted in a sheet, and doesn't match the keyboard's hyphen either.
   - The same happens between statements. With U+2011 in just the first, `All non‑smokers are fit. Some fit people are non-smokers` opens with two rings whose titles look the same, though it has only two groups. `All runners are non‑smokers. All non-smokers are fit` is refused for having four.

### For the owner to decide

- **An answer's opening "A" is dropped with no remark** (an open question in NOTES.md). With `All A-students are keen. Some students are A-students`, the answer `all A students are keen` gets "✗ It doesn't follow that all students are keen", and `some A students are keen` scores. Both meant the middle group, and would otherwise be handed back. With `All A are B. All B are C`, `all A people are C` is told that there's no group called “people”, though `C people` is read as C.
- **A slip can turn a name into its opposite, and score** (also in NOTES.md). With `All typical cases are easy. All easy are quick`, the answer `all atypical cases are quick` gets ✓, with the remark.
- **An opening "of" is dropped from a supplied name before the verb, but not after it.** README.md doesn't give that limit, and rule 7 says that no part is dropped. `All of noble birth are rich. All rich are happy` shows "All noble birth are rich", and then `some happy are of noble birth` is handed back. `All of noble birth are rich. All kings are of noble birth` is refused for having four groups.
- **A verdict can outlast its remark.** On the ticket's puzzle about whales, enter `no whale is a fish`, then `xx`, and press Esc. The ✓ comes back with no remark. The ticket allows that, though rule 11 says "always".
- **Long names can hide the reply** (in README.md). At 38 by 12, two "some … are not …" statements with names of about 40 characters leave no row for the verdict. At 80 by 24, names of 40 wide letters put the end of the second remark out of view.

## 2027-01-08, second review, at 8a482d2

Two bugs, both in supplied statements. The code is as it was for the first review, whose findings still stand. No fault was seen in the built-in puzzles, and no false cast, lost answer or panic.

### What was tried

All of it was typed into the built program, in a terminal, and chosen because the first review hadn't tried it.

- The rings after `nothing`, for all 64 shapes, while browsing the worlds, switching the setting and resizing at random between 38 and 240 columns and 24 and 70 rows. On all 1,024 screens, the shading and each name in a cast were in the right region of the circles as drawn, and each cast fitted the statements and the setting and refuted its conclusion.
- Thirty random runs of keys, sent all at once and one at a time, which ended on the same screens. Shift-Tab, mouse clicks, editing keys, Ctrl-C, and Ctrl-Z followed by a resize and `fg`. Scrolling at 38 by 12.
- Pastes with tabs, line breaks or escape codes, and one of 200 KB. Bad and repeated options, no terminal, and other settings of TERM, LC_ALL and NO_COLOR.
- Textbook wordings, letters copied from a PDF, no-break spaces at the ends of a sheet's lines, a name with 500,000 accents, and a sheet of one puzzle. With 1,000 puzzles solved on the largest sheet, a key took about 10 ms.

### Bugs

1. **"None but X are Y" is accepted as a "no" statement, so a wrong answer scores.**
   - Input: Ctrl-O, `None but members are voters`, `Some voters are not adults`, and then `nothing`. A sheet does the same.
   - Right answer: the first statement is handed back, or else `nothing` is wrong. "None but members are voters" is a stock textbook wording of "all voters are members", so some members are not adults, as the tutor itself says when it's worded that way. Rule 7 has a puzzle say just what I wrote or be handed back, and rule 3 forbids this "nothing". README.md does allow "but" in a name, and says that names are only labels, but here the word belongs to the "none", and the statement's form is changed.
   - What it did: it opened the puzzle as "No but members are voters", with a group called "but members", and said "✓ Right: nothing follows", with 1 solved, under both settings. The right answer, `some members are not adults`, got "There's no group called “members” here." The garbled wording is the only warning, and a sheet with that line isn't refused.
2. **A name with a pasted ligature is accepted, but can't be answered as it reads.** This is like the first review's hyphen, but with letters, so mending hyphens alone would leave it.
   - Input: run `printf 'All whales are mammals. No \357\254\201sh are mammals.\n' > f.txt` and `tmp/main --sheet f.txt`. That's "fi" as one character, U+FB01, as in text copied from a typeset PDF. Type `no whales are fish`. Pasting the statement after Ctrl-O does the same.
   - Right answer: ✓ and 1 solved, or else the statement is handed back when it's supplied. The conclusion follows (rule 1), the student typed what the screen shows, and an ordinary keyboard has no key for that character.
   - What it did: "There's no group called “fish” here. What follows about whales and ﬁsh?", with 0 solved. It isn't forgiven as a slip. "oﬃcers", with U+FB03, fails in the same way.
   - Between statements, `All trout are ﬁsh. No fish are mammals` is refused with "I read 4 groups: trout, ﬁsh, fish and mammals", and `All trout are ﬁsh. Some fish are trout` opens with two rings for fish.

### For the owner to decide

- **"No one" makes a group called "one".** `No one is perfect. All gods are perfect` opens as "No one are perfect", and asks what follows about "one and gods". The verdict that I tried was right, but the writer named no such group.
- **A supplied statement's "therefore" is dropped.** The sheet line `All men are mortal; therefore all Greeks are men` is an argument from one statement, but opens as a puzzle with two, with no remark. Rule 7 says that no part is dropped, though statements are also meant to take the wordings of conclusions.
- **The score is out of view at the least usable size.** At 38 columns with groups never empty, the top row ends "Puzzle 2/64…", and scrolling can't reach the score. At 48 columns, "Puzzle 12/64, 0 solved" is whole under both settings. README.md doesn't give that limit.
- **Two sheets saved with byte order marks can't be joined.** With `cat`, the second one's opening comment gets "A line needs two statements, parted by a full stop or semicolon, but this has 1", which doesn't point to the invisible mark.
