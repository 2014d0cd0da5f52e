# Notes

## Open questions
- **What if the lone portrait's row has no second free cell?** We move it down to the next row of the same page that has two, and an earlier row gives up a portrait to join it there. If the page has no such row, we call it impossible, and don't add a page to the printer's bill.
- **May the row that gives up a portrait be left with one, or with none?** The spec only protects the last row, so it may, but only if no earlier row of the class has more to spare.
- **Is there still a layout when a lone portrait can't be helped?** Yes, since that student has to appear too. The tool names the class and the reason, and exits with 1.
- **Does a row run across the fold of a spread?** We say no. Portraits fill the left page and then the right one, and two classes never share a page.
- **Must a signature be a multiple of four pages?** A folded sheet usually is, but the spec leaves the number to the user, so any from 1 up is taken.

## Rules that must always hold
1. Every student appears exactly once, in a cell of their own.
2. Each class reads in surname order.
3. Nobody is under a panel, or off the page.
4. No class ends with one portrait alone in its last row, unless that can't be helped, and then the tool says so.
5. The book is a whole number of signatures, with the fewest blank pages added.
6. No room is wasted. A class starts on the first page that it may, and skips a free cell only to keep rule 4.

## Other rules
- The row that gives up a portrait is the nearest that would still have two, else the nearest that would still have one, else the nearest. Short rows stay at the left.
- Two portraits on either side of a panel are in the same row, so neither is alone.
- A class doesn't start on a page that the book's panels cover completely, but may run past one.
- A panel is never dropped. A class keeps its pages up to its last panel, and so does the book, even if the pages between are blank.
- Panels that overlap or leave the grid are refused, and so is a plan that names a class with no students.
- Class names match whatever their case, and are shown as the roster first spells them.
- Invisible characters, such as a zero-width space, don't count in comparing classes, names, ids, headings or the plan's words. Names and labels keep them.
- A roster is refused if it has no students, repeats an id or its headings, or has a row with no class, no surname or the wrong number of cells. Wholly empty rows below the headings are skipped.
- Two students of a class with the same name both get a cell. There's a warning, with exit code 0, unless both have ids.
- There's a warning, with exit code 0, where quotes join lines of the roster that could each be a student's row. Stray quotes do that, but so may a long note, so it isn't refused.
- A roster's cells may be separated by commas, semicolons, tabs or bars. The one that makes sense of its headings is used.
- A surname sorts as it's written, so de la Cruz goes under D, and Mc isn't Mac. A Latin letter such as Ɗ or Ɔ sorts as the nearest plain one, and a glottal stop or a click is skipped. Other scripts, and rare phonetic or medieval letters, come after Z in Unicode's order.
- In the CSV, a cell that a spreadsheet would run as a formula, or change as it would the id 007 or the class 3-4, begins with an apostrophe.
- The preview shortens a name to 12 columns, and a label or a page's title to fit. The CSV never does.
- A number in the plan, or a signature, has to fit in 32 bits.
