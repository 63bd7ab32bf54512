# Reviews

## 2027-01-08, at 7512c9a

One bug, in names. No wrong logic, false cast, lost answer or panic was seen.

### What was tried

All of it was typed into the built program, in a terminal.

- All nine answers to a supplied puzzle of each of the 64 shapes, under both settings, with awkward names and random slips. On all 1,152 screens, the verdict, score, remarks, hint about the other setting and any cast against a mistaken conclusion agreed with a separate model.
- The ticket's cases 1 to 4, double negatives, punctuation, accents, and slips that make an article, a verb or "not". Long names in a dozen scripts.
- Sheets that are doubled, cut short, replaced while in use, linked, piped, in UTF-16 or with other line endings. Sheets of about 1 MB, good and bad, were each read or refused in under a second.
- A paste of two lines, undo, Ctrl-O twice, giving up, changing an earlier answer, and 300 resizes of up to 300 by 100 among other keys. The setting always showed at 24 columns or more.

### Bugs

1. **A puzzle with a pasted hyphen is accepted, but can't be answered with the keyboard's hyphen.**
   - Input: run `printf 'All non\342\200\221smokers are fit. All fit people are happy.\n' > h.txt` and `tmp/main --sheet h.txt`. That's a no-break hyphen, U+2011, as in text copied from a document or a web page. Type `all non-smokers are happy`.
   - Right answer: ✓ and 1 solved. The conclusion follows (rule 1), README.md allows hyphens, and the student typed just what the screen shows. README.md doesn't list the kind of hyphen among the differences that are ignored, but the owner already has pasted spaces and apostrophes count as the keyboard's, and nothing warns the teacher or the student.
   - What it did: "There's no group called “non-smokers” here. What follows about non‑smokers and happy?", with 0 solved. `nonsmokers` and `non smokers` are handed back too. U+2010 is also accepted in a sheet, and doesn't match the keyboard's hyphen either.
   - The same happens between statements. With U+2011 in just the first, `All non‑smokers are fit. Some fit people are non-smokers` opens with two rings whose titles look the same, though it has only two groups. `All runners are non‑smokers. All non-smokers are fit` is refused for having four.

### For the owner to decide

- **An answer's opening "A" is dropped with no remark** (an open question in NOTES.md). With `All A-students are keen. Some students are A-students`, the answer `all A students are keen` gets "✗ It doesn't follow that all students are keen", and `some A students are keen` scores. Both meant the middle group, and would otherwise be handed back. With `All A are B. All B are C`, `all A people are C` is told that there's no group called “people”, though `C people` is read as C.
- **A slip can turn a name into its opposite, and score** (also in NOTES.md). With `All typical cases are easy. All easy are quick`, the answer `all atypical cases are quick` gets ✓, with the remark.
- **An opening "of" is dropped from a supplied name before the verb, but not after it.** README.md doesn't give that limit, and rule 7 says that no part is dropped. `All of noble birth are rich. All rich are happy` shows "All noble birth are rich", and then `some happy are of noble birth` is handed back. `All of noble birth are rich. All kings are of noble birth` is refused for having four groups.
- **A verdict can outlast its remark.** On the ticket's puzzle about whales, enter `no whale is a fish`, then `xx`, and press Esc. The ✓ comes back with no remark. The ticket allows that, though rule 11 says "always".
- **Long names can hide the reply** (in README.md). At 38 by 12, two "some … are not …" statements with names of about 40 characters leave no row for the verdict. At 80 by 24, names of 40 wide letters put the end of the second remark out of view.
