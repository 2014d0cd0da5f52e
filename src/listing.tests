import ./plan
import ./roster

// Returns the rows below the header.
fn listing_of(roster_text: Str, plan_text: Str, audience: Audience = :spreadsheet) -> Text {
  var text = ""
  write_listing(
    book.lay_out(plan.parse(plan_text), roster.parse(roster_text).classes, 6),
    audience,
    piece => text.add(piece),
  )
  header = "page,side,kind,row,column,class,surname,given_name,id,last_row,last_column,label\n"
  mark = if audience is :spreadsheet { "\u{feff}" } else { "" }
  text.strip_prefix(mark + header) else panic("the header comes first")
}

test "every page is listed, with its panels and then its portraits" {
  students = "class,surname,given name,id\nA,Wu,Li,1\nB,Roy,,2\nA,Ng,Al,3\nB,Abe,,4"
  page_plan = """
    rows 2
    columns 3
    start spread
    book
      panel page 1: Yearbook
      panel page 3 row 2 columns 2-3: Crest
    every class
      panel row 1: Class \{class}
    class B
      panel page 2 column 1
    """
  expect listing_of(students, page_plan, each(Audience.all)) == """
    1,right,panel,1,1,,,,,2,3,Yearbook
    2,left,panel,1,1,B,,,,1,3,Class B
    2,left,portrait,2,1,B,Abe,,4,,,
    2,left,portrait,2,2,B,Roy,,2,,,
    3,right,panel,2,2,,,,,2,3,Crest
    3,right,panel,1,1,B,,,,2,1,
    4,left,panel,1,1,A,,,,1,3,Class A
    4,left,portrait,2,1,A,Ng,Al,3,,,
    4,left,portrait,2,2,A,Wu,Li,1,,,
    5,right,padding,,,,,,,,,
    6,left,padding,,,,,,,,,

    """
}

test "a blank page inside the book isn't called padding" {
  listing = listing_of("class,surname\nA,Wu", "rows 1\ncolumns 1\nstart spread")
  expect listing.starts_with(
    "1,right,blank,,,,,,,,,\n2,left,portrait,1,1,A,Wu,,,,,\n3,right,padding"
  )
}

test "a name can't break a row, or run as a formula in a spreadsheet" {
  listing = listing_of("class,surname,given name\nA,\"Lee, Jr.\",=1+1", "rows 1\ncolumns 1")
  expect csv.rows(listing, ',')[0]
    == ["1", "right", "portrait", "1", "1", "A", "Lee, Jr.", "'=1+1", "", "", "", ""]
}

test "a spreadsheet won't drop an id's zeros, or take a class for a date" {
  listing = listing_of("class,surname,id\n3-4,Wu,007", "rows 1\ncolumns 1")
  expect csv.rows(listing, ',')[0][5..9] == ["'3-4", "Wu", "", "'007"]
}

test "a program gets each cell as it is, in quotes only where a reader could mistake it" {
  text = each(
    "007",
    "3-4",
    "True",
    "=1+1",
    "-1",
    "@a",
    "'t Hart",
    "a;b|c",
    "#1",
    "\u{feff}a",
    `"Bo"`,
    "a, b",
  )

  // Without quotes, a reader could take U+FEFF for a byte-order mark, and drop it.
  needs_quotes = text.has(',') or text.has('"') or text.starts_with("\u{feff}")
  cell = if needs_quotes { "\"{text.replace(`"`, `""`)}\"" } else { "{text}" }
  students = "class,surname,given name,id\n{cell},{cell},{cell},{cell}"
  page_plan = "rows 2\ncolumns 1\nevery class\npanel row 1: {text}"
  expect listing_of(students, page_plan, :program).lines()[..2] == [
    "1,right,panel,1,1,{cell},,,,1,1,{cell}",
    "1,right,portrait,2,1,{cell},{cell},{cell},{cell},,,",
  ]
}
