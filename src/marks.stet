// Tells what a quotation mark or a square bracket may do, from what's printed on each side of it.
import unicode
import ./enclosures { Enclosure, Shape }
import ./neighbors
import ./prose { Face, Glyph, face_at }

pub type Before = edge | gap | plural | digit | letter | stop | punctuation
pub type After = gap | letter | value | sign | punctuation

fn as_before(face: Face) -> Before {
  match face {
    :boundary => :edge
    :logic(_) | :law(_) | :char(' ' | '(' | ':' | '—' | '–') => :gap
    :value | :char('s' | 'S') => :plural
    :char('0'..='9') => :digit
    :char('.' | '!' | '?') => :stop
    else => if face.is_word_char() { :letter } else { :punctuation }
  }
}

fn as_after(face: Face) -> After {
  match face {
    :boundary | :logic(_) | :law(_) | :char(' ') => :gap
    :value => :value
    :char(c) if c is '(' | '[' | '…' | '§' or unicode.category(c) is :currency_symbol => :sign
    else => if face.is_word_char() { :letter } else { :punctuation }
  }
}

// One way that the glyph at an index may be printed.
pub data Mark { at: Size, enclosure: Enclosure, shape: Shape, before: Before, after: After }

pub fn Mark.opens(self, is_open: Bool) -> Bool {
  if @shape is not :straight { return @shape is :opening }
  match @before {
    :edge => not is_open or @after is not :gap
    :gap => not is_open or @after is :letter | :value | :sign
    :punctuation => @after is :letter | :value or (@after is :sign and not is_open)
    :stop => @after is :letter | :value
    :plural | :digit | :letter => false
  }
}

// The rest are about a mark that isn't read as opening.

pub fn Mark.is_apostrophe(self) -> Bool { @enclosure is :single_quotes and @after is :letter }
pub fn Mark.may_be_possessive(self) -> Bool { @enclosure is :single_quotes and @before is :plural }

// True of `says"Pay`, but not of the inches in `a 6" nail`.
pub fn Mark.may_open(self) -> Bool {
  match @enclosure {
    :double_quotes => @before is not :digit and not (@before is :stop and @after is :gap)
    :single_quotes => @before is :gap | :stop | :punctuation and @after is not :gap
    :guillemets | :brackets => false
  }
}

pub fn Mark.surely_ends_quotation(self) -> Bool {
  match @enclosure {
    :double_quotes | :guillemets => @before is not :digit and @after is :gap | :punctuation
    :single_quotes => @before is :stop
    :brackets => false
  }
}

// Whether each kind of thing may be printed beside each place between glyphs, beyond any logic.
pub type Sides { before: List<(Before, List<Bool>)> = [], after: List<(After, List<Bool>)> = [] }

pub fn Sides.new(glyphs: [Glyph]) -> Sides {
  if not has_mark_beside_logic(glyphs) { return Sides {} }

  // A tag that isn't known, such as <sup>, parts a mark from what's beyond it.
  parted = glyphs.map(glyph => {
    if glyph.face is :logic(:plain) { Glyph { ..glyph, face: :char(' ') } } else { glyph }
  })

  Sides {
    before: Before.all.map(
      kind => (
        kind,
        neighbors.may_precede(parted, (face, _) => {
          // Spaces at a paragraph's start aren't printed.
          if kind is :edge and face is :char(' ') { none } else { as_before(face) == kind }
        }),
      )
    ),
    after: After.all.map(
      kind => (kind, neighbors.may_follow(parted, (face, _) => as_after(face) == kind))
    ),
  }
}

fn has_mark_beside_logic(glyphs: [Glyph]) -> Bool {
  for index, glyph in glyphs {
    if glyph.face is not :logic(_) { continue }
    next = if face_at(glyphs, index + 1) is :char(' ') { index + 2 } else { index + 1 }
    if is_mark(face_at(glyphs, index - 1)) or is_mark(face_at(glyphs, next)) { return true }
  }

  false
}

fn is_mark(face: Face) -> Bool { face is :char(c) and enclosures.mark_of(c) is not none }

// Logic beside the mark may also stand for a gap, since not all of it can be followed.
pub fn Sides.marks_at(
  self,
  glyphs: [Glyph],
  at: Size,
  enclosure: Enclosure,
  shape: Shape,
) -> List<Mark> {
  befores = kinds_at(@before, at, as_before(face_at(glyphs, at - 1)))
  afters = kinds_at(@after, at + 1, as_after(face_at(glyphs, at + 1)))
  befores.flat_map(before => afters.map(after => Mark { at, enclosure, shape, before, after }))
}

fn kinds_at<T: Equal + Copy>(side: [(T, List<Bool>)], place: Size, take typed: T) -> List<T> {
  var kinds: List<T> = [typed]
  for (kind, is_printed) in side {
    if is_printed[place] { kinds.push_unique(kind) }
  }

  kinds
}
