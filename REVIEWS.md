# Reviews

## 2027-01-06, at f6d2e95
No bug was found.

### What was tried
All of it was run through the built program.
- The 24 given cases.
- 20,000 random plans with `page last`, with up to six classes on grids of up to 7 by 5, every kind of `start` and panel, and `keep together`. 6,479 were refused for overlapping panels. For the rest, a separate script checked the CSV, summary and exit code: each student once and in order, no cell used twice, no row shared by classes, each lone last portrait reported, and `page last` at the end of a signature.
- The same plans, changed in one way. Typing the page's number for `last` gave the same book, and a signature fewer never held it. The panels added at most one signature, and moved nothing when they did. Changing the plan's `start page` to `start row`, where no class had it, never made the book longer.
- Rosters with stray and unclosed quotes, tabs, mixed line endings, UTF-16, a second row of headings, repeated students, accents, unusual hyphens, look-alike class names, formulas and terminal escapes. Also a roster cut short, the program's own CSV as a roster, and a full disk.
- 5,000 students with 600 panels of the book took 0.1 s, and 100,000 with 4,000 took 5 s, as CSV or preview. The largest grid works as CSV.

### For the owner to decide
README.md or NOTES.md allows each of these, but each could hurt a user. The worst is first. In the inputs, `/` parts lines.

1. **Stray quotes can still lose a student, with no warning.** The roster `class,surname,given name,notes / 3A,Abbott,Sam," / 3A,Baker," / 3A,Wu,Li,` gives a book of Abbott and Wu, with exit code 0. Baker's line has a ditto mark and is also a cell short. Should every row that runs over several lines get a warning?
2. **A column with an unknown heading is dropped, with no warning.** `class,surname,forename,pupil id / 3A,Smith,Zoe,1 / 3A,Jones,Al,1` gives exit code 0, with no given names or ids, and the repeated id goes unnoticed. `firstname` is dropped too. Should the ignored columns be named?
3. **A `page last` panel can cause a lone portrait.** Four students, `rows 2 / columns 3 / book / panel page last row 2 columns 2-3` and a signature of 1 give rows of three and one, with a message and exit code 1. Another signature would avoid it. The panels did this in 142 of the 13,521 random books. It's the open question in NOTES.md.
4. **Giving the last portrait company can leave an earlier row with one, or none, with no message.** Three students in two columns come out as one and then two. Two students, with `rows 1 / columns 3 / start spread / book / panel page 2 columns 1-2`, both land on page 3, a right page, though the preview's title for page 2 names their class. Should there be a warning?
5. **A spreadsheet may turn an id such as MAR12 into a date,** since the default CSV puts no apostrophe before it. Should it have one?

## 2027-01-06, at b73ea14
One bug was found. This review looked where the one above didn't. In the inputs, `/` parts lines, and `<U+FE0F>` stands for that one character. The plan is `rows 3 / columns 3` unless another is given.

### Bug
**Some invisible characters put a student out of surname order, with no warning and exit code 0.**

    printf 'class,surname,given name\n3A,\357\270\217Abbott,Sam\n3A,Baker,Jo\n3A,Zhang,Wei\n' > roster.csv
    printf 'rows 3\ncolumns 3\n' > plan.txt
    tmp/main roster.csv plan.txt --signature 1 --plain

The first surname is `<U+FE0F>Abbott`, which looks just like Abbott. That character is a variation selector, which pasted text can keep after an emoji is deleted.

- **The right answer** is Abbott, Baker, Zhang. SPEC.md asks for surname order, and NOTES.md says that invisible characters don't count in comparing names. The program itself takes the two spellings for one name: if both are in a class, it warns that Sam Abbott is there twice.
- **The program gave** Baker, Zhang, Abbott.

It also happens at the end of a name, and in Japanese surnames, where a selector is part of the right spelling, since it picks the family's form of a character. With the same headings:

| Rows | Right order | The program's |
|-|-|-|
| `3A,Lee<U+FE0F>,Amy / 3A,Lee,Zoe / 3A,Leeson,Bo` | Amy, Zoe, Bo | Zoe, Bo, Amy |
| `3A,辻<U+E0100>,Aoi / 3A,辻本,Ren / 3A,辻,Yui` | Aoi, Yui, Ren | Yui, Ren, Aoi |

Of 75 invisible characters tried inside a surname, 29 changed the order: U+FE00 to FE0F, E0100, E0101, E01EF, 180B to 180D, 180F, 17B4, 17B5, 115F, 1160, 3164 and FFA0. The zero-width space, the joiners, the soft hyphen and the direction marks didn't.

### What else was tried
All of it was run through the built program.
- 10,000 random plans, with up to eight classes on grids of up to 9 by 6. A separate script compared the preview with the CSV: every cell, label and line between classes, and the titles. It also checked the order of the classes, the exit code, and just when the messages about a late start, `keep together` and a lone portrait appear. None was wrong.
- Surnames in Cyrillic, Arabic and Japanese, or with odd punctuation. Wide characters in the preview, and cells that a spreadsheet might change.
- Rosters with blank rows or `sep=;` above the headings, CR CR LF, or a DOS end mark, and small slips in a plan's lines.
- Files given by pipe, by link, in the wrong order or with a name that isn't UTF-8. Bad options, and standard output or standard error closed.
- 4,000 classes named in the plan, 699 panels in one class, 1,000 rows to a page, 100,000 namesakes, 16,000 columns in the roster, a million blank rows, a note of 10 MB and a book of 100,000 pages. Each took under 2 s.

### For the owner to decide
README.md or NOTES.md allows each of these, or leaves it unclear, and none is in the list above. The worst is first. Only the fourth gives a message.

1. **A student can be in the book twice.** `class,surname,given name,id / 3A,Abbott,Sam,007 / 3A,Abbott,Sam,7` gives two cells, as could happen when one of two joined rosters has been through a spreadsheet. So do the ids `ab1` and `AB1`, and a student with no id who is listed in both 3A and 3B. Should there be a warning?
2. **Giving a class a panel moves it to the front of the book.** With a roster of 1A, 2A and 3A, adding `class 3A / panel row 1: Ms Okafor` to the plan gives 3A, 1A, 2A. Should there be a warning when a plan names only some classes, and that changes their order?
3. **A `start row` at the foot of a plan is for the last class named,** even after a blank line and with no indent. With that roster, `class 1A / panel row 1 / / start row` leaves every class on its own page. Should an unindented one get a warning?
4. **A class ends with a lone portrait while blank pages follow it.** Four students, `rows 2 / columns 3 / every class / panel row 2 columns 2-3` and a signature of 4 give rows of three and one, exit code 1 and three pages of padding. Two could go on page 2 without making the book longer. Should they?
5. **Some surnames sort where their readers wouldn't look.** Ukrainian Єрмак, Іваненко and Ґалаган all come after Яценко, and Йорданов comes between Иванов and Исаев. An Arabic vowel mark counts, so مُحمد is parted from محمد. An accent typed by itself counts as a space, so Mu¨ller comes before Mudd. Does any school need these?
6. **`3A` and `3 A` are two classes,** each with its own page. Should names that differ only in spaces get a warning?
7. **The classes `3 A` and `1-Mar` get no apostrophe in the default CSV,** though `3-4` does. A spreadsheet may take them for a time and a date, as with MAR12 above. None was at hand to try it. Should they have one?
