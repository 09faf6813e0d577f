// Finds words that are only part of something, which may be a field, an address or a longer word.
// They're checked, but never rewritten.
import ./neighbors
import ./prose { Face, Glyph }
import ./span { Span }
import ./spelling

// Says of each place between glyphs whether something may be printed up against it, on each side.
pub type Joins { before: List<Bool>, after: List<Bool> }

pub fn Joins.new(glyphs: [Glyph]) -> Joins {
  before = neighbors.may_precede(glyphs, (face, _) => {
    if face is :char('$' | '%' | '@' | '#' | '/') { true } else { joins_on(face) }
  })

  var after = neighbors.may_follow(glyphs, (face, _) => joins_on(face))

  // A plural's possessive has no letter after its apostrophe.
  has_apostrophe =
    neighbors.may_follow(glyphs, (face, _) => face is :char(c) and spelling.straighten(c) == '\'')
  for index, glyph in glyphs {
    if has_apostrophe[index + 1] and glyph.face is :char('s' | 'S') { after[index + 1] = true }
  }

  Joins { before, after }
}

// Says whether these glyphs are only part of something, as in re-commence, claimant's, $claimant
// or {{host}}?step=commence.
pub fn Joins.is_joined(self, glyphs: Span) -> Bool { @before[glyphs.start] or @after[glyphs.end] }

pub fn Joins.is_joined_before(self, index: Size) -> Bool { @before[index] }

// Returns none for punctuation, where it depends on what's beyond.
fn joins_on(face: Face) -> Bool? {
  if face.is_spacelike() or face is :char('—' | '–' | '…') { return false }
  if face.is_wordlike() { true } else { none }
}
