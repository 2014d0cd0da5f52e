# Notes

## Open questions
- **What if the lone portrait's row has no second free cell?** We move it down to the next row of the same page that has two, and an earlier row gives up a portrait to join it there. If the page has no such row, we call it impossible, and don't add a page to the printer's bill.
- **May the row that gives up a portrait be left with one, or with none?** The spec only protects the last row, so it may, but only if no earlier row of the class has more to spare.
- **Is there still a layout when a lone portrait can't be helped?** Yes, since that student has to appear too. The tool names the class and the reason, and exits with 1.
- **Does a row run across the fold of a spread?** We say no. Portraits fill the left page and then the right one, and two classes never share a page.
- **Must a signature be a multiple of four pages?** A folded sheet usually is, but the spec leaves the number to the user, so any from 1 up is taken.

## Rules that must always hold
1. Every student appears exactly once, in a cell of their own.
2. Each class reads in surname order.
3. Nobody is under a panel, or off the page.
4. No class ends with one portrait alone in its last row, unless that can't be helped, and then the tool says so.
5. The book is a whole number of signatures, with the fewest blank pages added.
