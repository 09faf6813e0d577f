// Works out the edit that takes one phrase out, given the markup that interrupts it.
import ./edits { Edit }
import ./line_starts
import ./loose_marks
import ./markup/markup { Letter }
import ./rewording
import ./rewrite
import ./span { Span }

// Takes out a phrase and its gap, with any emphasis that's around no more than those. Emphasis
// that ends there is closed ahead of `gap_before`, which stays. Returns none if that would disturb
// other markup.
pub fn cut(letter: Letter, unwanted: Span, gap_before: Span?) -> Edit? {
  claim if result is some(change) {
    rewrite.spares_protected(letter, change) and rewording.stays_in_prose(letter, change)
  }

  claim if result is some(change) {
    every piece in letter.pieces.items {
      if piece.kind is :hard_break { not piece.span.overlaps(change.span) }
    }
  }

  claim if result is some(change) {
    rewording.cuts(letter, unwanted, none, change)
      or (gap_before is some(gap) and rewording.cuts(letter, unwanted, gap, change))
  }

  var (change, has_closers) = try draft_cut(letter, unwanted, none)
  if has_closers and gap_before is not none {
    change = (try draft_cut(letter, unwanted, gap_before)).0
  }

  if letter.pieces.overlapping(change.span).any(piece => piece.kind is :hard_break) { return none }
  if empties_link(letter, change) or not line_starts.allows_cut(letter, change) { return none }
  if rewrite.may_make(letter, change) { change } else { none }
}

// Also says whether the edit keeps a mark that closes earlier words' emphasis.
fn draft_cut(letter: Letter, unwanted: Span, kept: Span?) -> (Edit, Bool)? {
  claim if result is some((change, _)) { rewording.cuts(letter, unwanted, kept, change) }

  var start = kept?.start else unwanted.start
  for piece in reverse letter.pieces.overlapping(Span { start: 0, end: start }) {
    if piece.kind is not :opens(_) or piece.span.end != start { break }
    start = piece.span.start
  }

  marks = try loose_marks.of(letter, Span { start, end: unwanted.end }, is_cut: true)
  spacing = if kept is some(gap) { letter.text_of(gap) } else { "" }
  text =
    loose_marks.typed(letter, marks.closers) + spacing + loose_marks.typed(letter, marks.openers)
  (Edit { span: Span { start, end: marks.end }, text }, not marks.closers.is_empty())
}

fn empties_link(letter: Letter, change: Edit) -> Bool {
  after = letter.pieces.at(change.span.end)?.kind
  is_end_tag = after is some(:wrapper) and letter.source[change.span.end..].starts_with("</")
  letter.pieces.at(change.span.start - 1)?.kind is some(:wrapper)
    and (after is some(:link_target) or is_end_tag)
}
