// Splits prose into sentences, counts their words, and finds the marks that end them.
import unicode
import ./enclosures
import ./neighbors
import ./prose { Face, Glyph }
import ./span { Span }

pub data Sentence {
  // The indexes of its glyphs, from its first word to its last, without the closing punctuation.
  glyphs: Span,
  word_count: Int,
  // Sentences of one paragraph, heading or list item share this number.
  paragraph: Int,
}

pub data Split {
  sentences: List<Sentence>,
  // The indexes of the glyphs where a ., ! or ? ends a sentence, in any branch of the template.
  end_marks: Set<Size>,
  // Whether the capital or the digit at each index starts a sentence, in any branch.
  is_start: List<Bool>,
}

pub fn split(glyphs: [Glyph]) -> Split {
  var start = 0
  var splitter = Splitter {
    stop_ends: neighbors.may_follow(glyphs, (face, _) => ends_before(:full_stop, face)),
    short_form_ends: neighbors.may_follow(glyphs, (face, _) => ends_before(:short_form, face)),
  }

  for end in 0..=glyphs.size {
    face = prose.face_at(glyphs, end)
    if not face.is_spacelike() and face is not :char('—') { continue }
    splitter.add_token(glyphs[start..end], start)
    if face is :law(law) and law.ends_sentence { splitter.ending = :full_stop }
    if face is :boundary { splitter.paragraph += 1 }
    start = end + 1
  }

  // At a paragraph's end, even the dot of "e.g." ends a sentence.
  is_at_end = neighbors.may_follow(glyphs, (face, _) => {
    if face is :char(c) and may_trail_mark(c) { none } else { face is :boundary }
  })

  for index, glyph in glyphs {
    if is_mark(glyph) and is_at_end[index + 1] { splitter.end_marks.push(index) }
  }

  is_start = splitter.find_starts(glyphs)
  Split { end_marks: Set.of(splitter.end_marks), is_start, sentences: take splitter.sentences }
}

// Says whether a mark with this after it still counts as last.
pub fn may_trail_mark(c: Char) -> Bool {
  c is ' ' | '"' | '\'' or unicode.category(c) is :close_punctuation | :final_punctuation
}

// Returns the index of the ., ! or ? that a run ends with.
pub fn find_final_mark(run: [Glyph]) -> Size? {
  last = try run.find_last_where(glyph => match glyph.face {
    :char(c) => not may_trail_mark(c)
    else => glyph.face is not :logic(_)
  })

  if is_mark(run[last]) { last } else { none }
}

type Splitter {
  // Whether each kind of ending would end a sentence, for each place between glyphs.
  stop_ends: List<Bool>,
  short_form_ends: List<Bool>,
  sentences: List<Sentence> = [],
  end_marks: List<Size> = [],
  full_stops: Set<Int> = Set(),   // the marks that end a sentence unless a small letter follows
  other_starts: List<Size> = [],  // of sentences that start a paragraph or follow a short form
  paragraph: Int = 0,
  ending: Ending = :open,
  // True after a title, and after each initial that follows it, as in "Mrs J. K. Smith".
  is_in_name: Bool = false,
}

// What came after the last word. A short form such as "No." ends a sentence if a capital follows.
type Ending = open | full_stop | short_form

// Adds what stands between two spaces: a word with its punctuation, or punctuation alone.
fn Splitter.add_token(edit self, token: [Glyph], offset: Size) {
  first = token.find_where(glyph => glyph.face.is_wordlike()) else {
    if has_full_stop(token) {
      @ending = :full_stop
      @add_end_mark(token, offset)
    }

    return
  }

  end = (token.find_last_where(glyph => glyph.face.is_wordlike()) else panic("it has a word")) + 1
  @add_word(Span { start: offset + first, end: offset + end }, token[first].face)

  word = unicode.lower(prose.text_of(token[first..end]))
  @is_in_name =
    is_title(word) or (@is_in_name and word.char_count() == 1 and token[first].face is :char(_))
  may_be_abbreviated = prose.face_at(token, end) is :char('.')
  @ending = if has_full_stop(token[end..]) { :full_stop } else { :open }
  if may_be_abbreviated and (@is_in_name or leads_on(word)) { @ending = :open }
  if may_be_abbreviated and is_short_form(word) { @ending = :short_form }
  if @ending is not :open { @add_end_mark(token, offset) }
}

fn Splitter.add_end_mark(edit self, token: [Glyph], offset: Size) {
  mark = offset + (token.find_last_where(is_mark) else panic("it has a mark"))
  if @ending is :full_stop { @full_stops.add(mark) }
  is_end = if @ending is :short_form { @short_form_ends[mark + 1] } else { @stop_ends[mark + 1] }
  if is_end { @end_marks.push(mark) }
}

fn Splitter.add_word(edit self, word: Span, first: Face) {
  if edit @sentences.last() is some(last)
      and last.paragraph == @paragraph
      and not starts_sentence(@ending, first) {
    last.glyphs = Span { start: last.glyphs.start, end: word.end }
    last.word_count += 1
    return
  }

  if @sentences.last()?.paragraph != @paragraph or @ending is :short_form {
    @other_starts.push(word.start)
  }

  @sentences.push(Sentence { glyphs: word, word_count: 1, paragraph: @paragraph })
}

// Sentences are counted straight through the branches, so their own starts won't do for this.
fn Splitter.find_starts(self, glyphs: [Glyph]) -> List<Bool> {
  var is_start = neighbors.may_precede(glyphs, (face, index) => match face {
    :boundary => true
    :law(law) if law.ends_sentence => true
    :char('.' | '!' | '?') if @full_stops.has(index) => true
    else => if face.is_wordlike() { false } else { none }
  })

  for index in @other_starts { is_start[index] = true }
  is_start
}

// Returns none if it depends on what comes after `next`.
fn ends_before(ending: Ending, next: Face) -> Bool? {
  if next is :boundary { return true }
  if next is :law(law) and law.initial is some(c) and starts_sentence(ending, :char(c)) {
    return true
  }

  if next.is_wordlike() { starts_sentence(ending, next) } else { none }
}

fn starts_sentence(ending: Ending, first: Face) -> Bool {
  match ending {
    :open => false
    :full_stop => not (first is :char(c) and unicode.is_lower(c))
    :short_form => first is :char(c) and unicode.is_upper(c)
  }
}

fn has_full_stop(punctuation: [Glyph]) -> Bool {
  punctuation.last_where(glyph => not is_closer(glyph.face) and not is_footnote(glyph.face))
      is some(last)
    and is_mark(last)
}

fn is_mark(glyph: Glyph) -> Bool { glyph.face is :char('.' | '!' | '?') }

fn is_closer(face: Face) -> Bool { face is :char(c) and (c == ')' or enclosures.may_close(c)) }

fn is_footnote(face: Face) -> Bool { face is :char('*' | '†' | '‡' | '¹' | '²' | '³' | '⁰'..='⁹') }

fn is_title(word: Str) -> Bool { word is "mr" | "mrs" | "ms" | "mx" | "dr" | "prof" | "rev" }
fn leads_on(word: Str) -> Bool { word is "e.g" | "i.e" | "cf" | "vs" }

fn is_short_form(word: Str) -> Bool {
  word is "no" | "ref" | "tel" | "ext" | "p" | "pp" | "s" | "ss" | "reg" | "para" | "sch" | "art"
    or word is "jan" | "feb" | "mar" | "apr" | "jun" | "jul" | "aug" | "sep" | "sept"
    or word is "oct" | "nov" | "dec" | "approx" | "dept"
}
