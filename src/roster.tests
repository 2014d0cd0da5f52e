fn mistake_in(text: Str) -> (Int?, Text) {
  _ = parse(text) catch e { return (e.line, e.message) }
  panic("the roster was accepted")
}

test "students are gathered by class, however its name is typed" {
  roster = parse("class,surname,given name,id\n4B,Wu,Li,7\n3A,Ng,Al,8\n 4b ,Abe,,\n")
  expect roster.classes == [
    Class { name: "4B", students: [Student("Wu", "Li", "7"), Student("Abe")] },
    Class { name: "3A", students: [Student("Ng", "Al", "8")] },
  ]
  expect roster.warnings == []
}

test "a spreadsheet's export is read as it is" {
  text = each(
    "\u{feff}Last Name,Notes,First_Name,CLASS,Notes\r\n\"Lee, Jr.\",,Bo  Jo,3A,x\r\n,,,,\r\n",
    "class;family name;given name\n\n3A;Lee, Jr.;\"Bo\nJo\"",
    "class\tsurname\tfirst name\r3A\tLee, Jr.\tBo Jo\r",
    "class, surname, first name\n3A, \"Lee, Jr.\", Bo Jo\n",
  )
  expect parse(text).classes == [Class { name: "3A", students: [Student("Lee, Jr.", "Bo Jo")] }]
}

test "namesakes in a class are both kept, with a warning unless ids tell them apart" {
  roster = parse("class,surname,given name,id\nA,Wu,Li,1\nB,Wu,Li,\nA,Wu,Li,2\nA,WU,Li,\n")
  expect roster.classes.map(class => class.students.size) == [3, 1]
  expect roster.warnings
    == [Mistake { line: 5, message: "Li WU is also on line 4, and both get a cell" }]
}

test "a student who's listed twice by id is refused" {
  expect mistake_in("class,surname,id\nA,Wu,7\nB,Wu,7\n") == (some(3), "the id 7 is also on line 2")
}

test "a row is never dropped for being incomplete" {
  expect mistake_in("class,surname\nA,Wu\nA, \n") == (some(3), "the surname is empty")
  expect mistake_in("class,surname\n,Wu\n") == (some(2), "the class is empty")
  expect mistake_in(each("class,surname\nA\n", "class,surname\nA,Lee, Jr.\n")).0 == 2
  expect mistake_in("class,surname\nA,\"Wu\nA,Ng\n").0 == 2
}

test "the headings and at least one student are needed" {
  expect mistake_in("") == (none, "the file is empty")
  expect mistake_in("class,name\nA,Wu\n") == (some(1), "there's no \"surname\" heading")
  expect mistake_in("class,surname,last name\nA,Wu,Ng\n")
    == (some(1), "two columns give the surname")
  expect mistake_in("class,surname\n") == (none, "there are no students")
}
