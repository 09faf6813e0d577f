// Says, for claims, what it means for an edit to put a term in a phrase's place, or to cut one out.
// It shares no code with replacing.stet and cutting.stet, which make such edits.
import ./edits { Edit }
import ./markup/markup { Letter }
import ./markup/pieces { Emphasis, Piece }
import ./span { Span }

// What an edit takes from the letter, besides the phrase's words.
pub spec data Parts {
  leading: List<Piece>,   // emphasis marks before the term
  breaks: List<Piece>,    // line breaks for its first spaces
  closers: List<Piece>,   // emphasis marks after it
  spacing: Span,          // white space after those, or nothing
  trailing: List<Piece>,  // emphasis marks after that
  marks_end: Size,        // the end of the phrase, or of the closing marks that go with it
}

// The edit covers only the phrase, its marks and the gap after it. A reader sees the term in its
// place, and then a gap if the edit covers one.
pub spec fn rewords(letter: Letter, phrase: Span, term: Str, change: Edit) -> Bool {
  opaque
  any parts: Parts { is_made_of(letter, phrase, term, change, parts) }
}

// The edit covers what's unwanted, any gap that's kept before it, and emphasis marks around those.
// All that it puts back is that gap, and marks of its own that leave emphasis as deeply open.
pub spec fn cuts(letter: Letter, unwanted: Span, kept: Span?, change: Edit) -> Bool {
  opaque
  any marks: Marks { is_cut_with(letter, unwanted, kept, change, marks) }
}

pub spec data Marks { closers: List<Piece>, openers: List<Piece> }

pub spec fn is_cut_with(
  letter: Letter,
  unwanted: Span,
  kept: Span?,
  change: Edit,
  marks: Marks,
) -> Bool {
  (start, end) = (change.span.start, change.span.end)
  first = kept?.start else unwanted.start
  start <= first
    and unwanted.end <= end
    and has_only_openers(letter, start, first)
    and has_only_closers(letter, unwanted.end, end)
    and are_marks_of(letter, start, end, marks.closers)
    and are_marks_of(letter, start, end, marks.openers)
    and balances(letter, start, end, marks.openers, marks.closers)
    and change.text.bytes
      == typed(letter, marks.closers)
        + bytes_at(letter, kept else Span { start: 0, end: 0 })
        + typed(letter, marks.openers)
}

pub spec fn has_only_openers(letter: Letter, start: Int, end: Int) -> Bool {
  every piece in letter.pieces.items {
    if max(piece.span.start, start) < min(piece.span.end, end) { piece.kind is :opens(_) }
  }
}

// The edit covers nothing but words, line breaks and paired emphasis marks.
pub spec fn stays_in_prose(letter: Letter, change: Edit) -> Bool {
  every piece in letter.pieces.items {
    if piece.span.overlaps(change.span) {
      piece.kind is :text | :escape | :soft_break | :hard_break | :opens(_) | :closes(_)
    }
  }
}

pub spec fn is_made_of(
  letter: Letter,
  phrase: Span,
  term: Str,
  change: Edit,
  parts: Parts,
) -> Bool {
  change.span.start == phrase.start
    and phrase.end <= parts.marks_end <= change.span.end
    and has_only_closers(letter, phrase.end, parts.marks_end)
    and keeps_gap(letter, parts.marks_end, change.span.end, parts.spacing)
    and are_marks_of(letter, phrase.start, parts.marks_end, parts.leading)
    and are_marks_of(letter, phrase.start, parts.marks_end, parts.closers)
    and are_marks_of(letter, phrase.start, parts.marks_end, parts.trailing)
    and balances(
      letter,
      phrase.start,
      parts.marks_end,
      parts.leading + parts.trailing,
      parts.closers,
    )
    and are_breaks(letter, parts.breaks)
    and change.text.bytes
      == typed(letter, parts.leading)
        + with_breaks(letter, term.char_list(), parts.breaks)
        + typed(letter, parts.closers)
        + bytes_at(letter, parts.spacing)
        + typed(letter, parts.trailing)
}

pub spec fn has_only_closers(letter: Letter, start: Int, end: Int) -> Bool {
  every piece in letter.pieces.items {
    if max(piece.span.start, start) < min(piece.span.end, end) { piece.kind is :closes(_) }
  }
}

// Words are neither run together nor parted.
spec fn keeps_gap(letter: Letter, start: Int, end: Int, spacing: Span) -> Bool {
  if start == end { return spacing.start == spacing.end }
  is_gap(letter, start, end) and is_gap(letter, spacing.start, spacing.end)
}

// One line break, or some spaces.
pub spec fn is_gap(letter: Letter, start: Int, end: Int) -> Bool {
  is_break = any piece in letter.pieces.items {
    piece.kind is :soft_break | :hard_break and piece.span.start == start and piece.span.end == end
  }

  is_blank = every at in start..end { letter.source.bytes.get(at) is some(' ' | '\t') }
  start < end and (is_break or is_blank)
}

pub spec fn are_marks_of(letter: Letter, start: Int, end: Int, run: [Piece]) -> Bool {
  every piece in run {
    letter.pieces.items.has(piece)
      and piece.kind is :opens(_) | :closes(_)
      and start < piece.span.end
      and piece.span.start < end
  }
}

// These marks leave each kind of emphasis as deeply open as the letter's own from `start` to `end`.
pub spec fn balances(
  letter: Letter,
  start: Int,
  end: Int,
  openers: [Piece],
  closers: [Piece],
) -> Bool {
  every emphasis: Emphasis {
    depth(openers, emphasis) + depth(closers, emphasis)
      == depth_between(letter.pieces.items, start, end, emphasis)
  }
}

pub spec fn depth(run: [Piece], emphasis: Emphasis) -> Int {
  run.sum(piece => step(piece, emphasis))
}

pub spec fn depth_between(run: [Piece], start: Int, end: Int, emphasis: Emphasis) -> Int {
  run.sum(piece => if start < piece.span.end and piece.span.start < end {
    step(piece, emphasis)
  } else {
    0
  })
}

pub spec fn step(piece: Piece, emphasis: Emphasis) -> Int {
  match piece.kind {
    :opens(opened) if opened == emphasis => 1
    :closes(closed) if closed == emphasis => -1
    else => 0
  }
}

spec fn are_breaks(letter: Letter, run: [Piece]) -> Bool {
  every piece in run {
    letter.pieces.items.has(piece) and piece.kind is :soft_break | :hard_break
  }
}

// The term, with the first break in place of its first space, and so on.
pub spec fn with_breaks(letter: Letter, term: [Char], breaks: [Piece]) -> [u8] {
  last = term.last() else return []
  earlier = term[..term.size - 1]
  if last == ' ' and breaks.get(earlier.count_of(' ')) is some(piece) {
    return with_breaks(letter, earlier, breaks) + bytes_at(letter, piece.span)
  }

  with_breaks(letter, earlier, breaks) + "{last}".bytes
}

pub spec fn typed(letter: Letter, run: [Piece]) -> [u8] {
  run.flat_map(piece => bytes_at(letter, piece.span))
}

pub spec fn bytes_at(letter: Letter, span: Span) -> [u8] {
  if span.end <= letter.source.size { letter.source.bytes[span.start..span.end] } else { [] }
}
