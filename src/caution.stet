// Finds prose that may be law, a placeholder or an address, though it isn't marked up as one. Such
// prose is checked, but never rewritten.
import ./prose { Glyph, face_at }
import ./span { Span }

table Enclosure | opener: Char | closer: Char | either: Char? {
  double_quotes | '“'          | '”'          | '"'
  single_quotes | '‘'          | '’'          | '\''
  guillemets    | '«'          | '»'          | none
  brackets      | '['          | ']'          | none
}

// Says of each glyph whether it's within quotation marks or square brackets.
pub fn enclosed(glyphs: [Glyph]) -> List<Bool> {
  var is_enclosed = List.filled(glyphs.size, false)
  for enclosure in Enclosure.all {
    for span in enclosure.spans(glyphs) {
      for index in span.start..span.end { is_enclosed[index] = true }
    }
  }

  is_enclosed
}

// A quotation may take several paragraphs, and one that's never closed takes the rest of the
// letter.
fn Enclosure.spans(self, glyphs: [Glyph]) -> List<Span> {
  var spans = List<Span>(), is_open = false

  // A closer may turn out to be an apostrophe, as in ‘the parents’ claim’, or the end of an inner
  // quotation. So a later closer in the same paragraph encloses what's between the two.
  var last_mark: Size? = none
  for index, glyph in glyphs {
    if @opens_at(glyphs, index, is_open) {
      if not is_open { last_mark = index }
      is_open = true
    } else if last_mark is some(start) and @closes_at(glyphs, index) {
      spans.push(Span { start, end: index })
      last_mark = index
      is_open = false
    } else if glyph.face is :boundary and not is_open {
      last_mark = none
    }
  }

  if is_open and last_mark is some(start) { spans.push(Span { start, end: glyphs.size }) }
  spans
}

fn Enclosure.opens_at(self, glyphs: [Glyph], index: Size, is_open: Bool) -> Bool {
  :char(c) = glyphs[index].face else return false
  if c != @either { return c == @opener }
  before = face_at(glyphs, index - 1)
  after = face_at(glyphs, index + 1)
  if before.is_spacelike() or before is :char('(' | ':' | '—') {
    return not is_open or after.is_wordlike()
  }

  after.is_wordlike() and not before.is_wordlike()
}

fn Enclosure.closes_at(self, glyphs: [Glyph], index: Size) -> Bool {
  :char(c) = glyphs[index].face else return false
  is_apostrophe = self is :single_quotes and face_at(glyphs, index + 1).is_word_char()
  (c == @closer or c == @either) and not is_apostrophe
}

// Says whether these glyphs are only part of something, as in re-commence, claimant's, $claimant
// or {{host}}?step=commence.
pub fn is_joined(glyphs: [Glyph], span: Span) -> Bool {
  face_at(glyphs, span.start - 1) is :char('$' | '%' | '@' | '#' | '/')
    or reaches_word(glyphs, span.start - 1, step: -1)
    or reaches_word(glyphs, span.end, step: 1)
}

fn reaches_word(glyphs: [Glyph], from: Int, step: Int) -> Bool {
  var index = from
  loop {
    face = face_at(glyphs, index)
    if face.is_wordlike() { return true }
    if face.is_spacelike() or face is :char('—' | '–' | '…') { return false }
    index += step
  }
}
