import ./grid { Span }

const two_by_three = Grid { rows: 2, columns: 3 }

fn top_left(page: Positive) -> Panel {
  corner = Span { first: 1, last: 1 }
  Panel { page, rows: corner, columns: corner, label: "", line: 1 }
}

fn class_of(surnames: Str) -> Class {
  Class { name: "3A", students: surnames.words().map(surname => Student(surname)) }
}

fn Section.summary(self) -> Text {
  @portraits.map(p => "{p.student.surname} {p.cell.page}.{p.cell.row}.{p.cell.column}").join(", ")
}

test "students go in surname order around the class's panels and the book's" {
  class = class_of("Fox Éze Cho abe Bell Diaz")
  section = lay_out_class(class, 4, two_by_three, [top_left(5)], [top_left(1)])
  expect section.summary() == "abe 4.1.2, Bell 4.1.3, Cho 4.2.1, Diaz 4.2.2, Éze 5.1.2, Fox 5.1.3"
  expect section.panels == [top_left(4)]
  expect (section.first_page, section.last_page, section.lone) == (4, 5, none)
}

test "given names settle a tie, and then the roster's order does" {
  students: List<Student> = [
    Student("Muller", "Zoe", "1"),
    Student("Müller", "Anna", "2"),
    Student("Muller-Ames", "Abe", "3"),
    Student("Muller", "Anna", "4"),
  ]
  section = lay_out_class(Class { name: "3A", students }, 1, two_by_three, [], [])
  expect section.portraits.map(portrait => portrait.student.id).join(" ") == "2 4 1 3"
}

test "a class keeps the page of a panel that its portraits don't reach" {
  expect lay_out_class(class_of("Abe Bell"), 4, two_by_three, [], [top_left(3)]).last_page == 6
}
