import ./grid { Positive, top_of }
import ./panels { panel_at }

const two_by_three = Grid { rows: 2, columns: 3 }
const four_by_three = Grid { rows: 4, columns: 3 }

fn top_left(page: Positive) -> Panel { panel_at(page, (1, 1), (1, 1)) }

fn class_of(surnames: Str) -> Class {
  Class { name: "3A", students: surnames.words().map(surname => Student(surname)) }
}

fn Section.summary(self) -> Text {
  @portraits.map(p => "{p.student.surname} {p.cell.page}.{p.cell.row}.{p.cell.column}").join(", ")
}

test "students go in surname order around the class's panels and the book's" {
  class = class_of("Fox Éze Cho abe Bell Diaz")
  section = lay_out_class(class, top_of(4), two_by_three, [top_left(5)], [top_left(1)])
  expect section.summary() == "abe 4.1.2, Bell 4.1.3, Cho 4.2.1, Diaz 4.2.2, Éze 5.1.2, Fox 5.1.3"
  expect section.panels == [top_left(4)]
  expect (section.first_row.page, section.last_row.page, section.lone) == (4, 5, none)
}

test "given names settle a tie, and then the roster's order does" {
  students: List<Student> = [
    Student("Muller", "Zoe", "1"),
    Student("Müller", "Anna", "2"),
    Student("Muller-Ames", "Abe", "3"),
    Student("Muller", "Anna", "4"),
  ]
  section = lay_out_class(Class { name: "3A", students }, top_of(1), two_by_three, [], [])
  expect section.portraits.map(portrait => portrait.student.id).join(" ") == "2 4 1 3"
}

test "a class keeps the page of a panel that its portraits don't reach" {
  expect lay_out_class(
    class_of("Abe Bell"),
    top_of(4),
    two_by_three,
    [],
    [top_left(3)],
  ).last_row.page == 6
}

test "a lone portrait moves to the first row with room, on the pages that its class keeps" {
  panels = [panel_at(1, (2, 2), (2, 3)), panel_at(2, (1, 2), (1, 2)), top_left(4)]
  advert = panel_at(7, (1, 1), (1, 2))
  section = lay_out_class(class_of("Abe Bell Cho Diaz"), top_of(5), two_by_three, [advert], panels)
  expect section.summary() == "Abe 5.1.1, Bell 5.1.2, Cho 7.2.1, Diaz 7.2.2"
  expect (section.last_row.page, section.lone) == (8, none)
}

test "a class gains no page for a lone portrait, even one that has a panel of the book" {
  last_kept = each(1, 2)
  var panels: List<Panel> = [panel_at(1, (2, 2), (2, 3))]
  if last_kept == 2 { panels.push(panel_at(2, (1, 2), (1, 2))) }
  section =
    lay_out_class(class_of("Abe Bell Cho Diaz"), top_of(1), two_by_three, [top_left(3)], panels)
  expect section.summary() == "Abe 1.1.1, Bell 1.1.2, Cho 1.1.3, Diaz 1.2.1"
  expect (section.last_row.page, section.lone) == (last_kept, some(:no_room_for_two))
}

test "a grid of one column isn't searched for a pair, however many pages the class keeps" {
  grid = Grid { rows: 1000, columns: 1 }
  section = lay_out_class(class_of("Abe Bell"), top_of(1), grid, [], [top_left(4_000_000_000)])
  expect section.lone == :no_room_for_two
}

test "from a lower row, the first page's panels move down, and later ones keep their rows" {
  panels = [panel_at(1, (1, 2), (1, 2)), panel_at(2, (2, 3), (3, 3))]
  first_row = Row { page: 5, number: 3 }
  section = lay_out_class(class_of("Abe Bell Cho Diaz"), first_row, four_by_three, [], panels)
  expect section.panels == [panel_at(5, (3, 4), (1, 2)), panel_at(6, (2, 3), (3, 3))]
  expect section.summary() == "Abe 5.3.3, Bell 5.4.3, Cho 6.1.1, Diaz 6.1.2"
}

test "a class's last row is that of its last portrait or its lowest panel" {
  (bottom, last) = each((1, 2), (3, 3))
  panels = [panel_at(1, (1, bottom), (3, 3))]
  section = lay_out_class(class_of("Abe Bell Cho Diaz"), top_of(1), four_by_three, [], panels)
  expect section.last_row == Row { page: 1, number: last }
}
