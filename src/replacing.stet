// Works out the edit that replaces one phrase, given the markup that interrupts it.
import ./edits { Edit }
import ./line_starts
import ./loose_marks
import ./markup/lines
import ./markup/markup { Letter }
import ./markup/pieces { Piece }
import ./rewording { Parts, rewords }
import ./rewrite
import ./span { Span }

// Returns none if the markup in the phrase can be neither dropped nor moved out of it.
pub fn replace_phrase(letter: Letter, phrase: Span, term: Str) -> Edit? {
  claim if result is some(change) { rewrite.spares_protected(letter, change) }
  claim if result is some(change) { rewording.stays_in_prose(letter, change) }
  claim if result is some(change) { rewords(letter, phrase, term, change) }

  change = try draft(letter, phrase, term)
  if rewrite.may_make(letter, change) { change } else { none }
}

fn draft(letter: Letter, phrase: Span, term: Str) -> Edit? {
  claim if result is some(change) { rewords(letter, phrase, term, change) }

  inside = letter.pieces.overlapping(phrase)
  marks = try loose_marks.of(letter, phrase, is_cut: false)
  closers = loose_marks.typed(letter, marks.closers)
  openers = loose_marks.typed(letter, marks.openers)
  breaks = inside.filter(piece => piece.kind is :soft_break | :hard_break)
  (words, spare_breaks) = break_at_spaces(letter, term, breaks)

  // The gap after the phrase can take a line break, or emphasis that can't go around the term.
  gap = gap_starting_at(letter, marks.end)
  can_move_break =
    not spare_breaks.is_empty() and gap is some(space) and line_starts.allows_break(letter, space)
  dropped_breaks = spare_breaks[if can_move_break { 1 } else { 0 }..]
  if dropped_breaks.any(piece => piece.kind is :hard_break) { return none }

  // These are the parts that `rewords` says the edit has.
  spec parts = Parts {
    leading: marks.openers,
    breaks,
    closers: marks.closers,
    spacing: Span { start: 0, end: 0 },
    trailing: [],
    marks_end: marks.end,
  }

  if not marks.would_cross() and not can_move_break {
    change = Edit {
      span: Span { start: phrase.start, end: marks.end },
      text: openers + words + closers,
    }

    prove rewording.is_made_of(letter, phrase, term, change, parts)
    return change
  }

  used_gap = try gap
  spacing = if can_move_break { spare_breaks[0].span } else { used_gap }
  body = words + closers + letter.text_of(spacing)
  text = if marks.would_cross() { body + openers } else { openers + body }
  change = Edit { span: Span { start: phrase.start, end: used_gap.end }, text }
  spec spaced = if marks.would_cross() {
    Parts { ..parts, spacing, leading: [], trailing: marks.openers }
  } else {
    Parts { ..parts, spacing }
  }

  prove rewording.is_made_of(letter, phrase, term, change, spaced)
  change
}

// Returns the spaces or the line break that start at `at`.
fn gap_starting_at(letter: Letter, at: Size) -> Span? {
  claim if result is some(gap) { rewording.is_gap(letter, at, gap.end) and gap.start == at }

  piece = try letter.pieces.at(at)
  if piece.kind is :soft_break | :hard_break and piece.span.start == at { return piece.span }
  end = letter.source.skip(at, lines.blanks)
  if end > at { Span { start: at, end } } else { none }
}

// Puts line breaks in place of the term's spaces, and also returns the breaks that are left over.
fn break_at_spaces(letter: Letter, term: Str, breaks: [Piece]) -> (Text, List<Piece>) {
  claim result.0.bytes == rewording.with_breaks(letter, term.char_list(), breaks)
  claim every piece in result.1 { breaks.has(piece) }

  chars = term.char_list()
  var text = "", used = 0
  for index, c in chars {
    invariant used == min(chars[..index].count_of(' '), breaks.size)
    invariant text.bytes == rewording.with_breaks(letter, chars[..index], breaks)

    if c == ' ' and used < breaks.size {
      text.add(letter.text_of(breaks[used].span))
      used += 1
    } else {
      text.push_char(c)
    }
  }

  (text, copy breaks[used..])
}
