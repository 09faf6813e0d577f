// Finds prose that may be law, a placeholder or an address, though it isn't marked up as one. Such
// prose is checked, but never rewritten.
import ./neighbors
import ./prose { Face, Glyph, face_at }
import ./span { Span }

table Enclosure | opener: Char | closer: Char | either: Char? {
  double_quotes | '“'          | '”'          | '"'
  single_quotes | '‘'          | '’'          | '\''
  guillemets    | '«'          | '»'          | none
  brackets      | '['          | ']'          | none
}

// Says of each glyph whether it's within quotation marks or square brackets.
pub fn enclosed(glyphs: [Glyph]) -> List<Bool> {
  var is_enclosed = List.filled(glyphs.size, false)
  for enclosure in Enclosure.all {
    for span in enclosure.spans(glyphs) {
      for index in span.start..span.end { is_enclosed[index] = true }
    }
  }

  is_enclosed
}

// A quotation may take several paragraphs, and one that's never closed takes the rest of the
// letter.
fn Enclosure.spans(self, glyphs: [Glyph]) -> List<Span> {
  var nesting = Nesting {}
  for index, glyph in glyphs {
    if glyph.face is :boundary {
      nesting.last_closer = none
    } else if @opens_at(glyphs, index, is_open: nesting.depth > 0) {
      nesting.open(index, starts_paragraph: face_at(glyphs, index - 1) is :boundary)
    } else if @closes_at(glyphs, index) {
      nesting.close(index, is_doubtful: @may_be_possessive(glyphs, index))
    }
  }

  if nesting.depth > 0 { nesting.enclose_to(glyphs.size) }
  nesting.spans
}

type Nesting {
  spans: List<Span> = [],
  depth: Int = 0,
  start: Size = 0,  // of the outermost quotation
  // The start of a quotation that may only seem to end: at the apostrophe of ‘the parents’ claim’,
  // or after an inner quotation that starts a paragraph. A later mark can show that it went on.
  doubtful_start: Size? = none,
  last_closer: Size? = none,  // in this paragraph
}

fn Nesting.open(edit self, at: Size, starts_paragraph: Bool) {
  // Writers often open each paragraph of a quotation, and close only the last.
  if starts_paragraph and @depth > 0 { return @doubt() }
  if @depth == 0 {
    @start = if starts_paragraph { @doubtful_start else at } else { at }
  }

  @depth += 1
}

fn Nesting.close(edit self, at: Size, is_doubtful: Bool) {
  if @depth > 0 {
    @depth -= 1
    if is_doubtful { @doubt() }
  } else if not is_doubtful and @doubtful_start.take() is some(earlier) {
    @start = earlier
  } else {
    @start = @last_closer else return
  }

  if @depth == 0 { @enclose_to(at) }
  @last_closer = at
}

fn Nesting.doubt(edit self) { @doubtful_start = @doubtful_start else @start }

fn Nesting.enclose_to(edit self, end: Size) {
  while @spans.last() is some(inner) and inner.start >= @start { _ = @spans.pop() }
  @spans.push(Span { start: @start, end })
}

fn Enclosure.opens_at(self, glyphs: [Glyph], index: Size, is_open: Bool) -> Bool {
  :char(c) = glyphs[index].face else return false
  if c != @either { return c == @opener }
  before = face_at(glyphs, index - 1)
  after = face_at(glyphs, index + 1)
  if before is :boundary { return not is_open or not after.is_spacelike() }
  if before.is_spacelike() or before is :char('(' | ':' | '—' | '–') {
    return not is_open or after.is_wordlike() or after is :char('(' | '[' | '£' | '…')
  }

  after.is_wordlike() and not before.is_wordlike()
}

fn Enclosure.may_be_possessive(self, glyphs: [Glyph], index: Size) -> Bool {
  self is :single_quotes
    and face_at(glyphs, index - 1) is :char('s' | 'S')
    and face_at(glyphs, index + 1) is :char(' ')
}

fn Enclosure.closes_at(self, glyphs: [Glyph], index: Size) -> Bool {
  :char(c) = glyphs[index].face else return false
  is_apostrophe = self is :single_quotes and face_at(glyphs, index + 1).is_word_char()
  (c == @closer or c == @either) and not is_apostrophe
}

// Says of each place between glyphs whether something may be printed up against it, on each side.
pub type Joins { before: List<Bool>, after: List<Bool> }

pub fn Joins.new(glyphs: [Glyph]) -> Joins {
  before = neighbors.may_precede(glyphs, (face, _) => {
    if face is :char('$' | '%' | '@' | '#' | '/') { true } else { joins_on(face) }
  })

  Joins { before, after: neighbors.may_follow(glyphs, (face, _) => joins_on(face)) }
}

// Says whether these glyphs are only part of something, as in re-commence, claimant's, $claimant
// or {{host}}?step=commence.
pub fn Joins.is_joined(self, glyphs: Span) -> Bool { @before[glyphs.start] or @after[glyphs.end] }

pub fn Joins.is_joined_before(self, index: Size) -> Bool { @before[index] }

// Returns none for punctuation, where it depends on what's beyond.
fn joins_on(face: Face) -> Bool? {
  if face.is_spacelike() or face is :char('—' | '–' | '…') { return false }
  if face.is_wordlike() { true } else { none }
}
