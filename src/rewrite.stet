// Says what an edit may cover: the writer's own words, with their line breaks and emphasis.
import ./edits { Edit, Fix }
import ./markup/markup { Letter }
import ./markup/pieces { Piece }
import ./rewording

// Quoted law, words that may be part of a block quote, placeholders and link addresses.
pub spec fn is_protected(piece: Piece) -> Bool {
  piece.may_be_law
    or piece.kind is :law
      | :placeholder
      | :logic(_)
      | :unknown_tag
      | :link_target
      | :wrapper
      | :address
      | :code
      | :comment
}

pub spec fn spares_protected(letter: Letter, change: Edit) -> Bool {
  every piece in letter.pieces.items {
    if is_protected(piece) { not piece.span.overlaps(change.span) }
  }
}

pub spec fn stays_in_own_words(letter: Letter, fix: Fix) -> Bool {
  every change in fix.changes() {
    spares_protected(letter, change) and rewording.stays_in_prose(letter, change)
  }
}

pub fn may_make(letter: Letter, change: Edit) -> Bool {
  claim if result {
    spares_protected(letter, change) and rewording.stays_in_prose(letter, change)
  }

  letter.pieces.overlapping(change.span).all(is_rewritable)
}

fn is_rewritable(piece: Piece) -> Bool {
  not piece.may_be_law
    and piece.kind is :text | :escape | :soft_break | :hard_break | :opens(_) | :closes(_)
}
