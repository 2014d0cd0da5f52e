# Portrait Page Flow

`portrait-flow` is a terminal command that lays out the class portraits in a yearbook. You give it a list of the students and a plan of the pages, and it tells you where each portrait goes. It puts each class in surname order, avoids ending a class with one portrait alone in a row, and adds the blank pages that the printer needs.

Each page is a grid of **cells**, and a portrait takes one cell. A **panel** is a rectangle of cells that you reserve for something else, such as a title or a teacher's photo. A **spread** is a pair of facing pages. The printer binds the book from folded sheets called **signatures**, which each hold the same number of pages. The blank pages that fill out the last signature are called **padding**.

## An example
The list of students is called the **roster**. This one is example/roster.csv:

    class,surname,given name,id
    3A,Zhang,Wei,101
    3A,Álvarez,Inés,102
    3A,O'Brien,Niamh,103
    3A,Smith-Jones,Ava,104
    3A,Abbott,Sam,105
    3B,Müller,Jonas,201
    3B,Dean,Holly,202
    3B,Kowalski,Ola,203
    3B,Ito,Ren,204

The **plan** gives the grid and the panels. This one is example/plan.txt. It gives each class a title, and keeps a cell for the teacher of 3A:

    rows 3
    columns 3

    every class
      panel row 1: Class {class}

    class 3A
      panel row 2 column 1: Ms Okafor

From the project's folder, build the program, which is written to tmp/main, and run it. `--signature` is the number of pages in one signature, and `--preview` asks for a drawing of the pages.

    stet build
    tmp/main example/roster.csv example/plan.txt --signature 4 --preview

It prints the whole book, a spread at a time, and then a summary:

                                              ┌ 1: 3A ─────────────────────────────────┐
                                              │ ░░░░░░░░░░░░░░ Class 3A ░░░░░░░░░░░░░░ │
                                              │ ░░░░░░░░░░░░░░░░░░░░░░░░░░░░░░░░░░░░░░ │
                                              │                                        │
                                              │  Ms Okafor ░ Abbott       Álvarez      │
                                              │ ░░░░░░░░░░░░ Sam          Inés         │
                                              │                                        │
                                              │ O'Brien      Smith-Jones  Zhang        │
                                              │ Niamh        Ava          Wei          │
                                              └────────────────────────────────────────┘

    ┌ 2: 3B ─────────────────────────────────┐┌ 3 (padding) ───────────────────────────┐
    │ ░░░░░░░░░░░░░░ Class 3B ░░░░░░░░░░░░░░ ││                                        │
    │ ░░░░░░░░░░░░░░░░░░░░░░░░░░░░░░░░░░░░░░ ││                                        │
    │                                        ││                                        │
    │ Dean         Ito          ·            ││                                        │
    │ Holly        Ren                       ││                                        │
    │                                        ││                                        │
    │ Kowalski     Müller       ·            ││                                        │
    │ Ola          Jonas                     ││                                        │
    └────────────────────────────────────────┘└────────────────────────────────────────┘

    ┌ 4 (padding) ───────────────────────────┐
    │                                        │
    │                                        │
    │                                        │
    │                                        │
    │                                        │
    │                                        │
    │                                        │
    │                                        │
    └────────────────────────────────────────┘

    portrait-flow: 9 portraits in 2 pages, plus 2 blank pages to make 1 signature of 4

A dot marks an empty cell. Müller would have been alone in the last row of 3B, so Kowalski has moved down to share it.

With `--plain` in place of `--preview`, the command lists the same book as CSV, before the same summary:

    page,side,kind,row,column,class,surname,given_name,id,last_row,last_column,label
    1,right,panel,1,1,3A,,,,1,3,Class 3A
    1,right,panel,2,1,3A,,,,2,1,Ms Okafor
    1,right,portrait,2,2,3A,Abbott,Sam,105,,,
    1,right,portrait,2,3,3A,Álvarez,Inés,102,,,
    1,right,portrait,3,1,3A,O'Brien,Niamh,103,,,
    1,right,portrait,3,2,3A,Smith-Jones,Ava,104,,,
    1,right,portrait,3,3,3A,Zhang,Wei,101,,,
    2,left,panel,1,1,3B,,,,1,3,Class 3B
    2,left,portrait,2,1,3B,Dean,Holly,202,,,
    2,left,portrait,2,2,3B,Ito,Ren,204,,,
    2,left,portrait,3,1,3B,Kowalski,Ola,203,,,
    2,left,portrait,3,2,3B,Müller,Jonas,201,,,
    3,right,padding,,,,,,,,,
    4,left,padding,,,,,,,,,

## The output
The CSV has a row for each `portrait`, each `panel`, each `blank` page inside the book and each page of `padding`. The summary and any problems go to standard error, so you can add `> layout.csv` to the command to save just the layout.

With neither `--plain` nor `--preview`, you get CSV for a spreadsheet. It begins with a byte-order mark, so that accents show, and puts an apostrophe before a cell that a spreadsheet would run or change, such as the id 007. `--plain` is for the printer's software. It writes the same rows and columns with neither, and quotes a cell only where CSV needs it. It can't go with `--preview`.

| Exit code | Meaning |
|-|-|
| 0 | The book is laid out. Read any warnings, since the files may not say what you meant (see "Warnings of slips"), or a class may start later than you planned or be too large to keep together. |
| 1 | It's laid out, but a class has to end with a lone portrait. The message says which, and why. |
| 2 | The command, the roster or the plan has a mistake, and nothing is laid out. |
| 3 | The output couldn't be written. |

## The roster
The roster is a CSV file in UTF-8, whose first row has the headings `class` and `surname`, and may have `given name` and `id`. `last name`, `family name`, `first name` and `student id` work too, and other columns are ignored. If you join several rosters into one, keep only the first row of headings.

Two stray quotes, such as ditto marks, make one row of all the lines between them. So a row that runs over several lines is refused if its cells hold, between them, as many commas (or whatever separates the cells) as a row needs: three, in a roster of four columns. A roster is also refused if every row runs over several lines, the headings too. An honest note can meet this limit. If so, put it on one line, or remove the column of notes. Below the limit, the lines are read as one row, so two lines with stray quotes get through if one of them is also short of cells.

Surnames sort without regard to case or accents, so Ødegaard goes under O. Apostrophes and periods are skipped. So are invisible characters, such as a zero-width space or a variation selector, though the output keeps them. A hyphen counts as a space, which comes before any letter: Smith, Smith-Jones, Smithers. Given names settle a tie, and then the roster's order does.

## The plan
The plan is a text file. This one has each kind of line, and those that begin with `#` are comments:

    # Every page has this grid.
    rows 4
    columns 3

    # Each class starts on a new page. With "start spread", it starts on a left page,
    # and with "start row", just below the class before it if there's room.
    start page

    # These panels stay on the page of the book that they name.
    book
      panel page 1: Hillside School
      panel page last: Autographs

    # These move with their class, and count pages from its first.
    every class
      panel row 1: Class {class}

    class 3A
      panel rows 2-3 column 1: Ms Okafor
      panel page 2 row 4: Our trip

    # Below a class, "start" and "keep together" are for that class alone.
    class 3B
      start spread
      keep together

Only `rows` and `columns` are needed. Everything counts from 1, and page 1 is a right page. A panel that gives no rows or no columns covers them all, and a class's panel that gives no page is on its first. In the label of a class's panel, `{class}` stands for the class's name. The classes that the plan names come first, in its order, and the rest follow in the roster's.

If one of a class's panels would land on one of the book's, the class starts at the next place that avoids it. If the clash is from the top of its usual page, and it starts after that page, a warning gives both. Its usual page is the first new one, or left one with `start spread`, that the book's panels don't fill. Two panels of the book that overlap, or two of one class, are refused.

### Sharing pages
This plan lets classes share a page, and keeps each class on one spread:

    rows 5
    columns 3
    start row
    keep together

    every class
      panel row 1: Class {class}

With `start row`, a class starts on the first row that works, below the last portrait or panel of the class before it. The panels of its first page move down with it, and those of its later pages keep their rows. It starts partway down a page only if:
- its panels stay on the grid and miss the book's, so a first-page panel that covers every row keeps it at the top of a page;
- at least two of its portraits, or its only one, are on that page;
- it doesn't end with a lone portrait, unless it has one student.

The CSV lists a page's classes in turn, after the book's panels, and gives each panel's rows where they end up. The preview draws a line between them. This is just the first page of a preview, without its indent, for that plan and classes of three and four students:

    ┌ 1: 3A, 3B ─────────────────────────────┐
    │ ░░░░░░░░░░░░░░ Class 3A ░░░░░░░░░░░░░░ │
    │ ░░░░░░░░░░░░░░░░░░░░░░░░░░░░░░░░░░░░░░ │
    │                                        │
    │ Abbott       Baker        Cole         │
    │ Sam          Jo           Mia          │
    ├────────────────────────────────────────┤
    │ ░░░░░░░░░░░░░░ Class 3B ░░░░░░░░░░░░░░ │
    │ ░░░░░░░░░░░░░░░░░░░░░░░░░░░░░░░░░░░░░░ │
    │                                        │
    │ Diaz         Evans        ·            │
    │ Ana          Tom                       │
    │                                        │
    │ Fox          Gray         ·            │
    │ Li           Ren                       │
    └────────────────────────────────────────┘

With `keep together`, a class takes the first start that puts all its portraits and panels on one spread, such as pages 2 and 3. Page 1 is a spread by itself. A class that wouldn't fit even on an empty spread is placed as usual, and a warning names it. Like `start`, the line is for one class if it's below `class NAME`, and otherwise for all.

Changing `start page` to `start row` doesn't make the book longer, except in a rare case where a later class already had `start row`. NOTES.md says why.

### The last page
This plan keeps the last page for autographs and a credit:

    rows 5
    columns 3

    book
      panel page last rows 1-4: Autographs
      panel page last row 5: Printed by Hillside Press

Below `book`, `page last` puts a panel on the final page of the book as it's bound, whatever the roster and the signature. A class's panel can't give it.

The CSV and the preview show it as any other panel of the book, with its real page number. That page counts as used, and the empty pages that lead up to it, after everything else, are still `padding`. So two pages of portraits and these panels, with a signature of 8, make "3 pages, plus 5 blank pages".

If everything else already ends on the last page of a signature, the panels share that page, and portraits flow around them. If there isn't room, or one would overlap a panel that gives that page's number, the book gains a signature. To keep the page for them alone, have them cover all of it, as these do. Two `page last` panels that overlap are refused.

## Warnings of slips
A slip is a small error in the roster or the plan that looks just like something you might have meant, so it gets a warning and not a refusal. Like the others, these warnings go to standard error, with the CSV or the preview, and change neither the layout nor the exit code.

**A student may be listed twice.** Two rows with the same name get a warning, unless both have ids that differ by more than case and leading zeros. So `007` and `7` don't tell them apart, and nor do `ab1` and `AB1`. Rows in different classes count too, but only if they have a given name. A row gets at most one such warning, which names the nearest such line above it, and both rows get a cell. An id that's repeated exactly is refused. The rule misses a student whose name is spelled in two ways, even by an accent, or who has two ids, such as `A07` and `A7`. It also warns of true namesakes, until you give each an id.

**A heading may not be understood.** If the roster lacks a given name column or an id column, and has columns that are ignored, one warning names their headings, in order, and the heading to write for each column that's lacking. The rule doesn't look at what the columns hold, so a column of notes draws the warning too. A column with an empty heading never does.

**A space may have split a class.** `3A` and `3 A` are two classes. Each class whose name would match an earlier one's if spaces didn't count gets one warning, which gives its name, the line where it first appears and the first class that it would match. The rule misses any other slip, such as `3-A` or `03A`.

**Naming a class may have moved it.** The classes that the plan names come first, so giving just 3A a panel puts it before 1A and 2A. A class that the plan names overtakes one that it doesn't name if the roster has the unnamed one first. One warning then gives the book's first class that overtakes, and its first unnamed class. To set the order, name every class: a line such as `class 1A` needs nothing below it. The rule knows only the roster's order, and says nothing of the order among the named classes. So naming only 1A, or all three in any order, draws no warning.

## What's proved and what's tested
What's proved holds for every input, and `stet prove` checks it. What's only tested has been tried on chosen and generated inputs, by `stet test --scripts`. Here is the short answer for each promise in SPEC.md:

- **Every student appears exactly once.** This is proved, from the roster's rows to the CSV's rows. Catching stray quotes that join several lines into one row is only tested, and can miss some.
- **Each class is in surname order.** This is proved for the names once they're simplified for sorting. How case, accents and hyphens are simplified is only tested.
- **Portraits flow class by class, and never go under a panel.** This is proved. Reading the panels from the plan's file is only tested.
- **No class ends with a lone portrait, or else the tool says so.** It's proved that one is left only if the class has one student, or there's no room for a pair in the rest of the class's own pages. Printing the message is only tested.
- **The book has the fewest blank pages that complete a signature.** This is proved.
- **The output says who goes in which cell on which page.** This is proved for the CSV's rows. Turning them into text, and drawing the preview, are only tested.

The proofs cover three steps, which the command joins. The rest of this section gives each in full.
**From the roster's rows to classes.** It's proved that each row that isn't blank becomes exactly one student, with that row's names and id, in the class that the row names, and that every class has a student.

That doesn't rule out losing a student between two stray quotes, which make one row of several lines. Refusing such a roster is only tested, and misses the case given under "The roster". These are only tested too: choosing the separator, repairing loose CSV, which headings mean what, tidying the spaces in a cell, and which spellings name the same class, in the roster or the plan.

**From classes to the book.** These are proved for any classes that have students, and any plan that's accepted:
- Each student appears exactly once, in a cell of their own on the grid, and never under a panel.
- Each class is in order of surname and then given name, once the names are simplified for sorting. Simplifying them (case, accents, hyphens, punctuation and invisible characters) is only tested, and so is leaving ties in the roster's order.
- A class ends with a lone portrait only if it has one student, or if it skipped no free cell and there's no room for a pair. That means that no row has two free cells, from the lone portrait's to the end of the class's last page, which is the last with a portrait or panel of its own. The true reason is always recorded.
- A class skips no free cell, except to give a lone last portrait company. Then it gives up one cell, in the row that NOTES.md says, and the last two portraits take the first pair of cells that they can. That never costs the class a page, but it may leave the earlier row with one portrait, or none.
- Each class starts on the first row, after the class before it, that its `start` and any `keep together` allow. To start at the top of a page, the book's panels must leave a cell free there, and its own panels must miss the book's. To start lower down, it must meet the three conditions under "Sharing pages".
- A class that's kept together is on one spread, unless it wouldn't fit on an empty one.
- No row holds anything of two classes, and each class lies wholly after the one before it. The classes that the plan names come first, in its order. That the rest keep the roster's order is only tested.
- Each panel is on its page, counted from the first of its class or of the book. It keeps its rows, except that those of a class's first page count from the class's first row. No two panels overlap.
- Each `page last` panel is on the book's last page, and the rules above count it as one of the book's there.
- The book has the fewest whole signatures that hold it, laid out by the rules above. If it has `page last` panels, one signature fewer would be too short for it, with them or without them, or would make one overlap another of the book's. That they add at most one signature, and that nothing else moves when they do, is only tested.
- The padding is just the empty pages after everything but the `page last` panels.

Reading the plan's file is only tested, and that includes refusing a panel that leaves the grid. It's also only tested that a good roster and plan are accepted, and that `start row` makes a book no longer, apart from the rare case under "Sharing pages".

**From the book to the pages.** It's proved that each portrait and panel is on just one page, the right one, and that the CSV and the preview both take every page once and in order. It's also proved that the CSV's rows, before they're turned into text, are just each page's panels and portraits, with the right cells, class, names and id, or one `blank` or `padding` row for an empty page. Panels' labels, the CSV's text in both its forms and all of the preview's drawing, with its titles and lines, are only tested.

**The command** is only tested: passing the files and the signature to these steps, the summary, the warnings, the other messages, including the one for a lone portrait, and the exit code.

The proofs say nothing of a run that doesn't finish. Overflow and indexes are checked as it runs, where they aren't proved safe.

For generated rosters and plans, the tests compare the whole CSV, preview, messages and exit code with a plain model (src/model.tests), check which plans are refused, and check the spec's rules on the CSV apart from the model. Those have up to three classes, on grids of up to four by four. Other tests read generated rosters as spreadsheets write them and as people mistype them, compare the warnings about students and spaces with a plain search of the lines above, and try every invisible character at each place in a few names. A script lays out 100,000 students, with and without shared pages, `page last` and warnings.
