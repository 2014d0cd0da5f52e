# Notes

## Open questions
- **May a lone portrait move to the next page?** If its row has no second free cell, we move it down to the next row of the same page that has two, and an earlier row gives up a portrait to join it there. If the page has no such row, we call it impossible and exit with 1. We do so even where the next page has room and would cost nothing, because it's padding or already has a panel of the class. The alternative is to move the last two portraits there, either in those cases or always.
- **May the row that gives up a portrait be left with one, or with none?** The spec only protects the last row, so it may, but only if no earlier row of the class has more to spare. So on a grid of two columns, five students get rows of 2, 1 and 2, with no message. If that row was the class's only one on its first page, its portraits begin on the next, even with `start spread`. The alternative is to call these impossible.
- **Is there still a layout when a lone portrait can't be helped?** Yes, since that student has to appear too. The tool names the class and the reason, and exits with 1.
- **Does a row run across the fold of a spread?** We say no. Portraits fill the left page and then the right one, and two classes never share a page.
- **Must a signature be a multiple of four pages?** A folded sheet usually is, but the spec leaves the number to the user, so any from 1 up is taken, even an odd one, which no sheet can hold.
- **Is the CSV for a spreadsheet, or for the printer's software?** It's between the two. Its apostrophes suit a spreadsheet, but a program would print the surname True as 'True and look for the id '007. It has no byte-order mark, which suits a program, but Excel needs one to show accents when the file is opened directly. The alternative is to choose one reader, or to add an option.
- **Should a panel that runs into one of the book's be moved?** We refuse the plan, so one late student can shift a class onto an advert's page and stop a plan that worked. The alternative is to start that class on a later page.
- **Can one class start on a spread, and the others not?** We say no. `start spread` applies to every class, even if it's written below `class 3B`. The alternative is to apply it to that class alone, or to refuse it there.
- **Is there a largest grid or book?** We set none but 32 bits. A slip such as `panel page 2027` makes a book that long, which the summary shows. `--preview` takes 1 GB for four rows of a million columns, and can run out of memory beyond that.

## Rules that must always hold
1. Every student appears exactly once, in a cell of their own.
2. Each class reads in surname order.
3. Nobody is under a panel, or off the page.
4. No class ends with one portrait alone in its last row, unless that can't be helped on its last page, and then the tool says so.
5. The book is a whole number of signatures, with the fewest blank pages added.
6. No room is wasted. A class starts on the first page that it may, and skips a free cell only to keep rule 4.

## Other rules
- The row that gives up a portrait is the nearest that would still have two, else the nearest that would still have one, else the nearest. Short rows stay at the left.
- Two portraits on either side of a panel are in the same row, so neither is alone.
- A class doesn't start on a page that the book's panels cover completely, but may run past one.
- A panel is never dropped. A class keeps its pages up to its last panel, and so does the book, even if the pages between are blank.
- Panels that overlap or leave the grid are refused, and so is a plan that names a class with no students.
- Class names match whatever their case, and are shown as the roster first spells them.
- Invisible characters, such as a zero-width space, don't count in comparing classes, names, ids, headings or the plan's words. Names and labels keep them.
- A roster is refused if it has no students, repeats an id or its headings, or has a row with no class, no surname or the wrong number of cells. Wholly empty rows below the headings are skipped.
- Two students of a class with the same name both get a cell. There's a warning, with exit code 0, unless both have ids.
- There's a warning, with exit code 0, where quotes join lines of the roster that could each be a student's row. Stray quotes do that, but so may a long note, so it isn't refused.
- A roster's cells may be separated by commas, semicolons, tabs or bars. The one that makes sense of its headings is used.
- A surname sorts as it's written, so de la Cruz goes under D, and Mc isn't Mac. A Latin letter such as Ɗ or Ɔ sorts as the nearest plain one, and a glottal stop or a click is skipped. Other scripts, and rare phonetic or medieval letters, come after Z in Unicode's order.
- In the CSV, a cell that a spreadsheet would run as a formula, or change as it would the id 007 or the class 3-4, begins with an apostrophe. A code such as MAR12 doesn't, though a spreadsheet may take it for a date.
- The preview shortens a name to 12 columns, and a label or a page's title to fit. The CSV never does, and keeps control characters, which the preview replaces.
- A number in the plan, or a signature, has to fit in 32 bits.
