import ./samples { invisible_ranges, with_inserted }

test "case and accents don't count, however they were typed" {
  expect sort_key(each("Núñez", "NUÑEZ", "Nu\u{301}n\u{303}ez", "nunez")) == "nunez"
  expect sort_key("Nguyễn") == "nguyen"
  expect sort_key(each("Işık", "IŞIK", "İşik")) == "isik"
}

test "letters with strokes and joined letters are spelled plainly" {
  expect sort_key("Łukasz Søndergård Đặng") == "lukasz sondergard dang"
  expect sort_key("Ægir Weiß Þórðarson Lebœuf") == "aegir weiss thordarson leboeuf"
  expect sort_key("Əliyev Ħili Ŋom Ŧuovi") == "eliyev hili nom tuovi"
}

test "a hyphen is a space" {
  expect sort_key(each("Smith-Jones", "Smith Jones", " Smith – Jones", "Smith\u{2011}Jones"))
    == "smith jones"
}

test "apostrophes and other punctuation are skipped" {
  expect sort_key(each("O'Brien", "O’Brien", "O´Brien", "OʼBrien", "O`Brien")) == "obrien"
  expect sort_key("St. John") == "st john"
}

test "other scripts keep their letters and vowels" {
  expect sort_key("Иванов") == "иванов"
  expect sort_key("कुमार") == "कुमार"
}

test "surnames come in the order of a class list" {
  surnames: List<Text> = [
    "Abbott", "Álvarez", "Avery", "de la Cruz", "Dean", "Oakes", "O'Brien", "Ødegaard", "Olsen",
    "Smith", "Smith-Jones", "Smithers", "Zhang", "王",
  ]
  expect surnames.reversed().sorted_by(surname => sort_key(surname)) == surnames
}

test "hooked and open letters sort with their plain ones, and not after Z" {
  surnames: List<Text> = ["Ɓello", "Ɗanjuma", "Dean", "Mɛnsah", "Murphy", "Ɔpɔku", "Zhang"]
  expect surnames.reversed().sorted_by(surname => sort_key(surname)) == surnames
}

// These are Unicode's blocks for Latin alphabets, with the capitals of a few phonetic letters that
// alphabets have taken up.
test "every letter of a Latin alphabet sorts within A to Z" {
  (first, last) =
    each((0xc0, 0x24f), (0x1e00, 0x1eff), (0x2c60, 0x2c6f), (0xa78b, 0xa78c), (0xa7aa, 0xa7ae))
  for code in first..=last {
    letter = Char.of(u32(code)) else panic("the blocks have only characters")
    if not unicode.is_letter(letter) { continue }
    key = sort_key("{letter}")
    expect key.bytes.all(byte => byte is 'a'..='z')

    // Glottal stops, clicks and tones have no plain letter, and are skipped as an apostrophe is.
    expect key.is_empty() == "ɁɂꞋꞌƾǀǁǂǃƧƨƼƽƄƅƻ".contains("{letter}")
  }
}

test "no invisible character counts, wherever it stands in a name" {
  // The Arabic marks aren't in Unicode's order, and a character between them could keep them so.
  name = each("", "O'Ng-e\u{301} Z", "辻本", "김", "م\u{651}\u{64e}")
  for invisible in invisible_ranges().join([]) {
    for at in 0..=name.char_count() {
      marked = with_inserted(name, at, invisible)
      expect sort_key(marked) == sort_key(name)
      expect match_key(marked) == match_key(name)
    }
  }
}
