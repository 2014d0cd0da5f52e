// How names are matched and put in order.
import unicode

// Puts the text on one line, without stray spaces.
pub fn tidy(text: Str) -> Text {
  var words = unicode.words(text)
  words.retain(word => not word.chars.all(c => unicode.is_default_ignorable(c)))
  words.join(" ")
}

// Tidies the text, and drops what can't be seen, such as the zero-width spaces that come with
// pasted text. It's for comparing and not for printing, since some scripts need their joiners.
pub fn visible(text: Str) -> Text {
  if text.is_ascii() { return tidy(text) }
  tidy(without_invisible(text))
}

fn without_invisible(text: Str) -> Text {
  if not text.chars.any(c => unicode.is_default_ignorable(c)) { return text }
  unicode.split_where(text, c => unicode.is_default_ignorable(c)).join("")
}

// It's the same for all spellings of a name that differ only in case, or in what can't be seen.
pub fn match_key(name: Str) -> Text { unicode.name_key(visible(name)) }

// Returns the text that a name sorts by. It has no case, accents, punctuation or invisible
// characters, and one space wherever the name has hyphens or spaces. A space sorts before any
// letter, so Smith-Jones comes between Smith and Smithers.
pub fn sort_key(name: Str) -> Text {
  // People type ´ for an apostrophe, and decomposing it would leave a space.
  decomposed = unicode.fold_full(unicode.nfkd(without_invisible(name).replace("´", "'")))
  var letters = ""
  for c in decomposed.chars {
    if c.is_space() or unicode.category(c) is :dash_punctuation {
      letters.push(' ')
    } else if plain_spelling(c) is some(spelling) {
      letters.add(spelling)
    } else if affects_order(c) {
      letters.push_char(c)
    }
  }

  tidy(letters)
}

// These Latin letters don't decompose into a plain letter and an accent.
table plain_spelling(letter: Char) -> Str? {
  'ⱥ' or 'ɑ' or 'ɐ'                      => "a"
  'æ'                                    => "ae"
  'ƀ' or 'ɓ' or 'ƃ'                      => "b"
  'ƈ' or 'ȼ'                             => "c"
  'đ' or 'ð' or 'ɖ' or 'ɗ' or 'ƌ'        => "d"
  'ȡ' or 'ƍ' or 'ẟ'                      => "d"
  'ȸ'                                    => "db"
  'ə' or 'ǝ' or 'ɛ' or 'ɜ' or 'ɇ'        => "e"
  'ƒ'                                    => "f"
  'ǥ' or 'ɠ' or 'ɡ' or 'ɣ' or 'ƣ'        => "g"
  'ħ' or 'ɦ' or 'ⱨ'                      => "h"
  'ƕ'                                    => "hv"
  'ı' or 'ɨ' or 'ɩ' or 'ɪ'               => "i"
  'ȷ' or 'ɉ'                             => "j"
  'ƙ' or 'ⱪ'                             => "k"
  'ł' or 'ƚ' or 'ɫ' or 'ɬ' or 'ⱡ'        => "l"
  'ȴ' or 'ƛ'                             => "l"
  'ỻ'                                    => "ll"
  'ɯ' or 'ɱ'                             => "m"
  'ŋ' or 'ɲ' or 'ƞ' or 'ȵ'               => "n"
  'ø' or 'ɔ' or 'ɵ'                      => "o"
  'œ'                                    => "oe"
  'ȣ'                                    => "ou"
  'ƥ' or 'ᵽ'                             => "p"
  'ĸ' or 'ɋ'                             => "q"
  'ȹ'                                    => "qp"
  'ɍ' or 'ɽ' or 'ʀ'                      => "r"
  'ʃ' or 'ȿ' or 'ƪ' or 'ẜ' or 'ẝ'        => "s"
  'ŧ' or 'ƭ' or 'ʈ' or 'ƫ' or 'ⱦ' or 'ȶ' => "t"
  'þ'                                    => "th"
  'ʉ' or 'ʊ'                             => "u"
  'ʋ' or 'ʌ' or 'ỽ'                      => "v"
  'ƿ'                                    => "w"
  'ƴ' or 'ɏ' or 'ȝ' or 'ỿ'               => "y"
  'ƶ' or 'ȥ' or 'ⱬ' or 'ɀ'               => "z"
  'ʒ' or 'ƹ' or 'ƺ'                      => "z"
  else                                   => none
}

fn affects_order(c: Char) -> Bool {
  // The first range has letters that look like apostrophes, as in Kaʻai, and the second accents.
  // Other marks count, since they're the vowels of scripts such as Devanagari.
  if c is '\u{2b9}'..='\u{2ff}' | '\u{300}'..='\u{36f}' { return false }

  // Glottal stops, clicks and tones have no plain letter, and people also type them as punctuation.
  if c is 'ɂ' | 'ꞌ' | 'ƾ' | 'ǀ'..='ǃ' | 'ƨ' | 'ƽ' | 'ƅ' | 'ƻ' { return false }
  unicode.is_letter(c)
    or unicode.is_digit(c)
    or unicode.category(c) is :nonspacing_mark | :spacing_mark
}
