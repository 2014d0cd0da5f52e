test "case and accents don't count, however they were typed" {
  expect sort_key(each("Núñez", "NUÑEZ", "Nu\u{301}n\u{303}ez", "nunez")) == "nunez"
  expect sort_key("Nguyễn") == "nguyen"
  expect sort_key(each("Işık", "IŞIK", "İşik")) == "isik"
}

test "letters with strokes and joined letters are spelled plainly" {
  expect sort_key("Łukasz Søndergård Đặng") == "lukasz sondergard dang"
  expect sort_key("Ægir Weiß Þórðarson Lebœuf") == "aegir weiss thordarson leboeuf"
  expect sort_key("Əliyev Ħili Ŋom Ŧuovi") == "eliyev hili nom tuovi"
}

test "a hyphen is a space" {
  expect sort_key(each("Smith-Jones", "Smith Jones", " Smith – Jones", "Smith\u{2011}Jones"))
    == "smith jones"
}

test "apostrophes and other punctuation are skipped" {
  expect sort_key(each("O'Brien", "O’Brien", "O´Brien", "OʼBrien", "O`Brien")) == "obrien"
  expect sort_key("St. John") == "st john"
}

test "other scripts keep their letters and vowels" {
  expect sort_key("Иванов") == "иванов"
  expect sort_key("कुमार") == "कुमार"
}

test "surnames come in the order of a class list" {
  surnames: List<Text> = [
    "Abbott", "Álvarez", "Avery", "de la Cruz", "Dean", "Oakes", "O'Brien", "Ødegaard", "Olsen",
    "Smith", "Smith-Jones", "Smithers", "Zhang", "王",
  ]
  expect surnames.reversed().sorted_by(surname => sort_key(surname)) == surnames
}

test "hooked and open letters sort with their plain ones, and not after Z" {
  surnames: List<Text> = ["Ɓello", "Ɗanjuma", "Dean", "Mɛnsah", "Murphy", "Ɔpɔku", "Zhang"]
  expect surnames.reversed().sorted_by(surname => sort_key(surname)) == surnames
}
