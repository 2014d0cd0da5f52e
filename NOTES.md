# Notes

## Rules that must always hold
1. If a book is laid out, every student who has a well-formed line in the roster is in it exactly once, in a cell of their own.
2. Each class reads in surname order.
3. Nobody is under a panel, or off the page.
4. A class ends with a lone portrait only if it has one student, or no row from its last to the end of the pages that it keeps has two free cells. The tool then says so.
5. The book is a whole number of signatures, with the fewest blank pages added.
6. No room is wasted. No class starts later than README.md's rules for the plan require, and it skips a free cell only to keep rule 4.
7. No two panels overlap.
8. No row holds anything of two classes, and each class lies wholly after the one before it.
9. Changing `start page` to `start row` never makes the book longer, unless a later class already had `start row`. That class still starts on the first row that works, so it may start higher but end lower, if its lone portrait has to move down past its own panel.
10. A class that's kept together is on one spread, unless it can't fit on an empty one.
11. A `page last` panel is on the book's last page, whatever the roster and the signature.
12. Adding an invisible character to a name, or removing one, never changes who goes in which cell.
13. No warning changes the layout or the exit code.

## Other rules
These are the ones that neither SPEC.md nor README.md gives.

- Portraits fill the left page and then the right one, so rows don't cross the fold. Short rows stay at the left. Two portraits on either side of a panel are in the same row, so neither is alone.
- The row that gives up a portrait to a lone one is the nearest that would still have two, else the nearest that would still have one, else the nearest. There's no message if it's left with one, or none.
- A class uses nothing above the row that it starts on, and the pages that it passes over hold only the book's panels, or are blank. It may run past a page that those cover completely.
- A panel is never dropped. A class keeps its pages up to its last panel, and so does the book up to its last with a page number, even if the pages between are blank.
- Apart from its padding, a book with `page last` panels is just what it would be with its last page's number typed for `last`. They never make a book shorter. They share their page even if that leaves a class with a lone portrait that another signature would avoid.
- A plan is refused if it names a class with no students, or gives `start` or `keep together` twice for the plan, or twice for one class. The messages for a mistyped `start` and for an unknown line list all that could be written there.
- A roster's cells may be separated by commas, semicolons, tabs or bars. The one that makes sense of its headings is used.
- A roster is refused if it has no students, repeats its headings, or has a row with no class, no surname or the wrong number of cells. Wholly empty rows below the headings are skipped.
- Class names match whatever their case, and are shown as the roster first spells them.
- An id that's all zeros still counts as an id in telling namesakes apart.
- Invisible characters are those that Unicode calls default ignorable. They don't count in comparing classes, names, ids, headings or the plan's words. Labels keep them, as names do.
- A surname sorts as it's written, so de la Cruz goes under D, and Mc isn't Mac. A Latin letter such as Ɗ or Ɔ sorts as the nearest plain one, and a glottal stop or a click is skipped. Other scripts, and rare phonetic or medieval letters, come after Z in Unicode's order.
- On each page, the CSV lists a class's panels before its portraits.
- In the CSV for a spreadsheet, the class 3-4 gets an apostrophe. A code such as MAR12 doesn't, though a spreadsheet may take it for a date.
- With `--plain`, a cell needs quotes just if it has a comma or a quote, or begins with the invisible U+FEFF, which a reader could drop as a byte-order mark.
- In the preview, a page's title names its classes in order. The line that parts two of them is just below the first one's last row, and passes behind any panel of the book that's on both sides of it.
- The preview has no byte-order mark. It shortens a name to 12 columns, and a label or a page's title to fit. The CSV never does, and keeps control characters, which the preview replaces.
- Any signature from 1 is taken, even an odd one. A number in the plan, or a signature, has to fit in 32 bits, and the grid and the book have no other limit.
