// How names are put in order.
import unicode

// Returns the text that a name sorts by. It has no case, accents or punctuation, and one space
// wherever the name has hyphens or spaces. A space sorts before any letter, so Smith-Jones comes
// between Smith and Smithers.
pub fn sort_key(name: Str) -> Text {
  // People type ´ for an apostrophe, and decomposing it would leave a space.
  decomposed = unicode.fold_full(unicode.nfkd(name.replace("´", "'")))
  var letters = ""
  for c in decomposed.chars {
    if c.is_space() or unicode.category(c) is :dash_punctuation {
      letters.push(' ')
    } else if plain_spelling(c) is some(spelling) {
      letters.add(spelling)
    } else if affects_order(c) {
      letters.push_char(c)
    }
  }

  unicode.words(letters).join(" ")
}

// These Latin letters don't decompose into a plain letter and an accent.
table plain_spelling(letter: Char) -> Str? {
  'æ'        => "ae"
  'đ' or 'ð' => "d"
  'ə'        => "e"
  'ħ'        => "h"
  'ı'        => "i"
  'ł'        => "l"
  'ŋ'        => "n"
  'ø'        => "o"
  'œ'        => "oe"
  'ŧ'        => "t"
  'þ'        => "th"
  else       => none
}

fn affects_order(c: Char) -> Bool {
  // The first range has letters that look like apostrophes, as in Kaʻai, and the second accents.
  // Other marks count, since they're the vowels of scripts such as Devanagari.
  if c is '\u{2b9}'..='\u{2ff}' | '\u{300}'..='\u{36f}' { return false }
  unicode.is_letter(c)
    or unicode.is_digit(c)
    or unicode.category(c) is :nonspacing_mark | :spacing_mark
}
