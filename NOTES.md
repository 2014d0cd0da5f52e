# Notes

## Open questions
None.

## Rules that must always hold
1. If a book is laid out, every student who has a well-formed line in the roster is in it exactly once, in a cell of their own.
2. Each class reads in surname order.
3. Nobody is under a panel, or off the page.
4. A class ends with a lone portrait only if it has one student, or no row from its last to the end of the pages that it keeps has two free cells. The tool then says so.
5. The book is a whole number of signatures, with the fewest blank pages added.
6. No room is wasted. No class starts later than the rules below require, and it skips a free cell only to keep rule 4.
7. No two panels overlap.
8. No row holds anything of two classes, and each class lies wholly after the one before it.
9. Changing `start page` to `start row` never makes the book longer, unless a later class already had `start row`. That class still starts on the first row that works, so it may start higher but end lower, if its lone portrait has to move down past its own panel.
10. A class that's kept together is on one spread, unless it can't fit on an empty one.
11. A `page last` panel is on the book's last page, whatever the roster and the signature.
12. Adding an invisible character to a name, or removing one, never changes who goes in which cell.
13. No warning changes the layout or the exit code.

## Other rules
- A lone last portrait and the one before it take the first two free cells of the first row that has two, from the lone one's row to the end of the pages that the class keeps. A class never gains a page for this, even one that would be padding.
- The row that gives up a portrait is the nearest that would still have two, else the nearest that would still have one, else the nearest. So as a last resort it's left with one, or none, with no message. Short rows stay at the left.
- A lone portrait that can't be helped still gets a layout, with exit code 1.
- Rows don't cross the fold. Portraits fill the left page and then the right one. A class shares a page with the one before it only by `start row`.
- Two portraits on either side of a panel are in the same row, so neither is alone.
- A class's usual page is the first after the class before it, or the first left page with `start spread`, that the book's panels don't cover completely. It may run past a page that they do cover.
- With `start page` or `start spread`, it starts at the top of the first such page from which none of its panels, including those of `every class`, overlaps one of the book's. The pages passed over hold only the book's panels, or are blank.
- With `start row`, it starts on the first row that works, after the last in which the class before it has a portrait or a panel. Row 1 works just when `start page` could start it there. From a lower row it uses nothing above that row, and the panels of its first page move down with it, while those of its later pages keep their rows. A lower row works only if all its panels stay on the grid and miss the book's, two of its portraits (or its only one) end up on that page, and it doesn't end with a lone portrait, unless it has one student.
- With `keep together`, a class takes the first start that its `start` allows from which all its portraits and panels are on one spread. Page 1 is a spread by itself. If it wouldn't fit from the top of a spread with no panel of the book, it's placed as if the line weren't there, and a warning names it.
- A warning names a class and both pages just when its panels would land on the book's from the top of its usual page, and it starts after that page.
- A class that the plan names overtakes one that it doesn't name if the roster has the unnamed one first. One warning then names the book's first class that overtakes, and its first unnamed class.
- `start` or `keep together` below `class NAME` is for that class alone, and its `start` overrides the plan's. Anywhere else they're the plan's. Giving either twice for the plan, or twice for one class, is refused.
- A panel is never dropped. A class keeps its pages up to its last panel, and so does the book up to its last with a page number, even if the pages between are blank.
- `page last` is the last page of the book as it would be without those panels, if everything still fits with them there. If one would overlap a panel with a page number, or push anything past that page, the book gains a signature, and the rest of it stays as it was. So they never make a book shorter.
- A `page last` panel may share its page, even if that leaves a class with a lone portrait that another signature would avoid.
- Apart from its padding, a book is just what it would be with its last page's number typed for `last`. The empty pages between everything else and that page are padding, and the summary counts all the others as used.
- Two panels of the book that overlap are refused if both have a page number, or both `page last`. So are two of one class, a panel that leaves the grid, `page last` for a class's panel and a plan that names a class with no students.
- The messages for a mistyped `start` and for an unknown line list all that could be written there.
- Class names match whatever their case, and are shown as the roster first spells them.
- Invisible characters are those that Unicode calls default ignorable. They don't count in comparing classes, names, ids, headings or the plan's words. Names and labels keep them.
- A roster is refused if it has no students, repeats an id or its headings, or has a row with no class, no surname or the wrong number of cells. Wholly empty rows below the headings are skipped.
- Two rows with the same name both get a cell. There's a warning unless both have ids that differ by more than case and leading zeros, or they're in different classes and have no given name. A row gets at most one, which names the nearest such line above it.
- Only the zeros at the very start of an id are leading, so A07 differs from A7, and 0 is still an id. 007 and 7, or ab1 and AB1, aren't refused as a repeat.
- A roster that lacks a given name column or an id column gets one warning if it has ignored columns, apart from those with empty headings. It names their headings in order, and the heading to write for each column that's lacking.
- Classes whose names match but for spaces stay apart. Each after the first gets one warning, at the line where it first appears, which names it and the first.
- A roster's cells may be separated by commas, semicolons, tabs or bars. The one that makes sense of its headings is used.
- A surname sorts as it's written, so de la Cruz goes under D, and Mc isn't Mac. A Latin letter such as Ɗ or Ɔ sorts as the nearest plain one, and a glottal stop or a click is skipped. Other scripts, and rare phonetic or medieval letters, come after Z in Unicode's order.
- By default the CSV is for a spreadsheet, and begins with a UTF-8 byte-order mark. A cell that a spreadsheet would run as a formula, or change as it would the id 007 or the class 3-4, begins with an apostrophe. A code such as MAR12 doesn't, though a spreadsheet may take it for a date.
- With `--plain` the CSV has the same rows and columns, but no byte-order mark and no added apostrophe, and a cell is quoted only where CSV needs it: if it has a comma or a quote, or begins with the invisible U+FEFF, which a reader could drop as a byte-order mark. `--plain` with `--preview` is refused.
- For each page, the CSV lists the book's panels and then each class in turn, with its panels before its portraits. A panel's rows are the ones where it ends up.
- In the preview, a page's title names its classes in order. The line that parts two of them is just below the first one's last row, and passes behind any panel of the book that's on both sides of it.
- The preview has no byte-order mark. It shortens a name to 12 columns, and a label or a page's title to fit. The CSV never does, and keeps control characters, which the preview replaces.
- Any signature from 1 is taken, even an odd one. A number in the plan, or a signature, has to fit in 32 bits, and the grid and the book have no other limit.
