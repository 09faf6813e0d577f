// Tells from spelling alone which article a word takes, and whether some words end with one.
// articles.stet applies that to a letter.
import unicode
import ./enclosures
import ./markup/braces
import ./spelling

pub type Article = a | an

// These are sounded in two ways, as in "hour" and "home", so a word that starts so gets no guess.
const doubtful_starts = ["h", "u", "eu", "one"]

pub const guessed_chars = 3  // as many as a guess looks at

pub fn guess(word: Str) -> Article? {
  // Two capitals may be read as letters, as in "NHS".
  if word.first_chars(2).char_list().count(unicode.is_upper) == 2 { return none }
  start = word.first_chars(guessed_chars).lower_ascii()
  if doubtful_starts.any(doubtful => start.starts_with(doubtful)) { return none }
  match try start.get(0) {
    'a' | 'e' | 'i' | 'o' => Article.an
    'a'..='z' => Article.a
    else => none
  }
}

// Guesses for a stem that a template may add to, making a doubtful start or a second capital.
pub fn guess_unfinished(stem: Str) -> Article? {
  start = stem.lower_ascii()
  may_change = doubtful_starts.any(doubtful => doubtful.starts_with(start))
    or stem.char_list().all(unicode.is_upper)
  if may_change { none } else { guess(stem) }
}

// Returns the article that a phrase surely ends with, which is a small "a" or "an" that's a word of
// its own. It decides whether the next word is asked to suit a term, and "Band A" asks nothing.
pub fn last_word_of(phrase: Str) -> Article? {
  Article.from_name(unicode.trim_where(try phrase.words().last(), spelling.is_opener))
}

// Says whether a term, or the source of law or code, could be taken to end with this article. It
// decides whether the next phrase may be fixed, and a doubt leaves that to the writer. So unlike
// `last_word_of`, it takes "Band A" and "yes,a" too. Returns none if there are only tags and marks.
pub fn may_end_with(text: Str, article: Article) -> Bool? {
  var rest = text
  loop {
    var before = rest
    last = try before.next_back()
    if last == '>' and rest.find_last('<') is some(tag) {
      rest = rest[..tag]
    } else if last.is_space() or last is '*' | '_' | '~' | '`' or may_part(last) {
      rest = before
    } else {
      break
    }
  }

  // The branches of law aren't read.
  if rest.ends_with("}") and rest.find_last('{') is some(tag) {
    return braces.is_logic(rest[tag..])
  }

  if not rest.last_bytes(article.name.size).equals_no_case_ascii(article.name) { return false }
  var stem = rest[..rest.size - article.name.size]
  previous = stem.next_back() else ' '
  not spelling.is_word_char(if is_link(previous) { stem.next_back() else ' ' } else { previous })
}

// What may stand between an article and its word. A closing bracket would make a label of "(a)".
pub fn may_part(c: Char) -> Bool { c == ' ' or enclosures.is_closer(c) or spelling.is_opener(c) }

// What ties an "a" to the word before it, as in "n/a", so that it's no article.
pub fn is_link(c: Char) -> Bool { spelling.straighten(c) is '-' | '/' | '&' | '\'' }
