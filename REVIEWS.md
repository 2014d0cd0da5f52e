# Reviews

## 2027-01-06, at f6d2e95
No bug was found.

### What was tried
All of it was run through the built program.
- The 24 given cases.
- 20,000 random plans with `page last`, with up to six classes on grids of up to 7 by 5, every kind of `start` and panel, and `keep together`. 6,479 were refused for overlapping panels. For the rest, a separate script checked the CSV, summary and exit code: each student once and in order, no cell used twice, no row shared by classes, each lone last portrait reported, and `page last` at the end of a signature.
- The same plans, changed in one way. Typing the page's number for `last` gave the same book, and a signature fewer never held it. The panels added at most one signature, and moved nothing when they did. Changing the plan's `start page` to `start row`, where no class had it, never made the book longer.
- Rosters with stray and unclosed quotes, tabs, mixed line endings, UTF-16, a second row of headings, repeated students, accents, unusual hyphens, look-alike class names, formulas and terminal escapes. Also a roster cut short, the program's own CSV as a roster, and a full disk.
- 5,000 students with 600 panels of the book took 0.1 s, and 100,000 with 4,000 took 5 s, as CSV or preview. The largest grid works as CSV.

### For the owner to decide
README.md or NOTES.md allows each of these, but each could hurt a user. The worst is first. In the inputs, `/` parts lines.

1. **Stray quotes can still lose a student, with no warning.** The roster `class,surname,given name,notes / 3A,Abbott,Sam," / 3A,Baker," / 3A,Wu,Li,` gives a book of Abbott and Wu, with exit code 0. Baker's line has a ditto mark and is also a cell short. Should every row that runs over several lines get a warning?
2. **A column with an unknown heading is dropped, with no warning.** `class,surname,forename,pupil id / 3A,Smith,Zoe,1 / 3A,Jones,Al,1` gives exit code 0, with no given names or ids, and the repeated id goes unnoticed. `firstname` is dropped too. Should the ignored columns be named?
3. **A `page last` panel can cause a lone portrait.** Four students, `rows 2 / columns 3 / book / panel page last row 2 columns 2-3` and a signature of 1 give rows of three and one, with a message and exit code 1. Another signature would avoid it. The panels did this in 142 of the 13,521 random books. It's the open question in NOTES.md.
4. **Giving the last portrait company can leave an earlier row with one, or none, with no message.** Three students in two columns come out as one and then two. Two students, with `rows 1 / columns 3 / start spread / book / panel page 2 columns 1-2`, both land on page 3, a right page, though the preview's title for page 2 names their class. Should there be a warning?
5. **A spreadsheet may turn an id such as MAR12 into a date,** since the default CSV puts no apostrophe before it. Should it have one?
