// Splits prose into sentences, and counts their words.
import unicode
import ./prose { Face, Glyph }
import ./span { Span }
import ./spelling

pub data Sentence {
  // The indexes of its glyphs, from its first word to its last, without the closing punctuation.
  glyphs: Span,
  word_count: Int,
  // Sentences of one paragraph, heading or list item share this number.
  paragraph: Int,
}

pub fn split(glyphs: [Glyph]) -> List<Sentence> {
  var splitter = Splitter {}, start = 0
  for end in 0..=glyphs.size {
    face = prose.face_at(glyphs, end)
    if not face.is_spacelike() and face is not :char('—') { continue }
    splitter.add_token(glyphs[start..end], start)
    if face is :final_gap { splitter.ending = :full_stop }
    if face is :boundary { splitter.paragraph += 1 }
    start = end + 1
  }

  take splitter.sentences
}

type Splitter {
  sentences: List<Sentence> = [],
  paragraph: Int = 0,
  ending: Ending = :open,
  // True after a title, and after each initial that follows it, as in "Mrs J. K. Smith".
  is_in_name: Bool = false,
}

// What came after the last word. "No." ends a sentence unless a number follows.
type Ending = open | full_stop | number_label

// Adds what stands between two spaces: a word with its punctuation, or punctuation alone.
fn Splitter.add_token(edit self, token: [Glyph], offset: Size) {
  first = token.find_where(glyph => glyph.face.is_wordlike()) else {
    if has_full_stop(token) { @ending = :full_stop }
    return
  }

  end = (token.find_last_where(glyph => glyph.face.is_wordlike()) else panic("it has a word")) + 1
  @add_word(Span { start: offset + first, end: offset + end }, token[first].face)

  word = unicode.lower(prose.text_of(token[first..end]))
  @is_in_name =
    is_title(word) or (@is_in_name and word.char_count() == 1 and token[first].face is :char(_))
  may_be_abbreviated = prose.face_at(token, end) is :char('.')
  @ending = if has_full_stop(token[end..]) { :full_stop } else { :open }
  if may_be_abbreviated and (@is_in_name or is_abbreviation(word)) { @ending = :open }
  if may_be_abbreviated and is_number_label(word) { @ending = :number_label }
}

fn Splitter.add_word(edit self, word: Span, first: Face) {
  if edit @sentences.last() is some(last)
      and last.paragraph == @paragraph
      and not starts_sentence(@ending, first) {
    last.glyphs = Span { start: last.glyphs.start, end: word.end }
    last.word_count += 1
    return
  }

  @sentences.push(Sentence { glyphs: word, word_count: 1, paragraph: @paragraph })
}

fn starts_sentence(ending: Ending, first: Face) -> Bool {
  match ending {
    :open => false
    :full_stop => not (first is :char(c) and unicode.is_lower(c))
    :number_label => first is :char(c) and unicode.is_upper(c)
  }
}

fn has_full_stop(punctuation: [Glyph]) -> Bool {
  punctuation.last_where(glyph => not is_closer(glyph.face))?.face is some(:char('.' | '!' | '?'))
}

fn is_closer(face: Face) -> Bool {
  face is :char(c) and spelling.straighten(c) is '"' | '\'' | ')' | ']' | '»'
}

fn is_title(word: Str) -> Bool { word is "mr" | "mrs" | "ms" | "mx" | "dr" | "prof" | "rev" }
fn is_abbreviation(word: Str) -> Bool { word is "e.g" | "i.e" | "cf" | "vs" | "approx" | "dept" }

fn is_number_label(word: Str) -> Bool {
  word is "no" | "ref" | "tel" | "ext" | "p" | "pp" | "s" | "ss" | "reg" | "para" | "sch" | "art"
    or word is "jan" | "feb" | "mar" | "apr" | "jun" | "jul" | "aug" | "sep" | "sept"
    or word is "oct" | "nov" | "dec"
}
