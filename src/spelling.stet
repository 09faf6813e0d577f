// Says which characters make up words, and which differences of spelling a match ignores.
import unicode

pub fn is_word_char(c: Char) -> Bool {
  unicode.is_letter(c) or unicode.is_digit(c) or unicode.category(c).label.starts_with("M")
}

// An opening bracket or quotation mark.
pub fn is_opener(c: Char) -> Bool {
  c is '"' | '\'' or unicode.category(c) is :open_punctuation | :initial_punctuation
}

// Undoes a word processor's typography, so that a style file can be typed with a plain keyboard.
pub table straighten(c: Char) -> Char {
  '‘' or '’'               => '\''
  '“' or '”'               => '"'
  '\u{2010}' or '\u{2011}' => '-'
  else                     => c
}

// Two characters have the same key if they differ only in case or typography.
pub fn key(c: Char) -> Char { unicode.fold_char(straighten(c)) }

// Says whether two texts differ at most in having curly or straight apostrophes.
pub fn is_same_wording(one: Str, other: Str) -> Bool {
  one.char_list().map(straighten_apostrophe) == other.char_list().map(straighten_apostrophe)
}

fn straighten_apostrophe(c: Char) -> Char {
  if straighten(c) == '\'' { '\'' } else { c }
}

// Returns a phrase as a reader sees it: with single spaces, and nothing invisible.
pub fn tidy(phrase: Str) -> Text {
  var visible = ""
  for c in phrase.chars {
    if not unicode.is_default_ignorable(c) { visible.push_char(c) }
  }

  unicode.nfc(unicode.words(visible).join(" "))
}

expect is_word_char('é') and is_word_char('\u{301}') and is_word_char('7')
expect not is_word_char('-')
expect key('É') == key('é') and key('’') == key('\'')
expect key('\u{2010}') == key('-') and key('\u{2011}') == key('-')
expect tidy(" re\u{301}\u{ad}sumé \u{a0} form ") == "résumé form"
