// Says which capitals a term takes from the phrase that it replaces, and puts them on it.
import unicode
import ./markup/markup
import ./spelling

pub type Casing = as_listed | initial | upper

// Only capitals that the writer added carry over. Those of a listed "DOB" say nothing about its
// replacement, unless it starts a sentence. There a digit stands for a capital too.
pub fn casing_of(written: Str, listed: Str, starts_sentence: Bool) -> Casing {
  letters = written.char_list().filter(unicode.is_letter)
  listed_letters = listed.char_list().filter(unicode.is_letter)
  if letters.size > 1 and letters.all(unicode.is_upper) and listed_letters.any(unicode.is_lower) {
    return :upper
  }

  first = written.char_list().first_where(spelling.is_word_char)
  if starts_sentence and first is some(c) and unicode.is_digit(c) { return :initial }

  is_writers = starts_sentence or not starts_upper(listed_letters)
  if starts_upper(letters) and is_writers { :initial } else { :as_listed }
}

// Says whether the writer typed a capital where the style lists a small first letter.
pub fn is_added(written: Str, listed: Str) -> Bool {
  typed = written.chars.first_where(unicode.is_letter) else return false
  wanted = listed.chars.first_where(unicode.is_letter) else return false
  unicode.is_upper(typed) and unicode.is_lower(wanted)
}

fn starts_upper(letters: [Char]) -> Bool { letters.first() is some(c) and unicode.is_upper(c) }

pub fn Casing.put_on(self, term: Str) -> Text { @suited_to(term).apply(term) }

// Returns none if the capital would change an address or an entity.
pub fn with_initial(term: Str) -> Text? {
  claim if result is some(text) { capitalizes(term, text) }

  if Casing.initial.suited_to(term) is :initial { capitalize(term) } else { none }
}

// Returns as many of these capitals as leave the term's addresses and entities as they are.
fn Casing.suited_to(self, term: Str) -> Casing {
  if self is :as_listed { return self }
  for casing in [self, Casing.initial] {
    if verbatim_parts(casing.apply(term)) == verbatim_parts(term) { return casing }
  }

  :as_listed
}

fn verbatim_parts(term: Str) -> List<Text> {
  letter = markup.read(term)
  letter.pieces.items
    .filter(piece => piece.kind is :address | :escape)
    .map(piece => "{letter.text_of(piece.span)}")
}

fn Casing.apply(self, term: Str) -> Text {
  match self {
    :as_listed => term
    :initial => capitalize(term)
    :upper => unicode.upper(term)
  }
}

fn capitalize(term: Str) -> Text {
  claim capitalizes(term, result)

  chars = term.char_list()
  at = chars.find_where(c => c != ' ' and not spelling.is_opener(c)) else return term
  Text.from_chars(chars[..at] + capital_of(chars[at]).char_list() + chars[at + 1..])
}

pub fn capital_of(c: Char) -> Text { unicode.upper("{c}") }

// The text is the term with one character as a capital, and only openers and spaces before that.
pub spec fn capitalizes(term: Str, text: Str) -> Bool {
  chars = term.char_list()
  any at in 0..=chars.size {
    (every c in chars[..at] { c == ' ' or spelling.is_opener(c) })
      and if chars.get(at) is some(first) {
        text.char_list() == chars[..at] + capital_of(first).char_list() + chars[at + 1..]
      } else {
        text == term
      }
  }
}
