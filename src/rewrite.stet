// Works out the edit that replaces or removes one phrase, given the markup that interrupts it.
import ./edits { Edit, Fix }
import ./markup/braces
import ./markup/lines
import ./markup/markup { Letter }
import ./markup/pieces { Emphasis, Kind, Piece }
import ./rewording { Parts, are_marks_of, balances, depth, rewords }
import ./span { Span }

const own_marks = ascii_set("#|<")

// Quoted law, words that may be part of a block quote, placeholders and link addresses.
pub spec fn is_protected(piece: Piece) -> Bool {
  piece.may_be_law
    or piece.kind is :law | :placeholder | :directive | :link_target | :wrapper | :address | :code
      | :comment
}

pub spec fn spares_protected(letter: Letter, change: Edit) -> Bool {
  every piece in letter.pieces.items {
    if is_protected(piece) { not piece.span.overlaps(change.span) }
  }
}

pub spec fn stays_in_own_words(letter: Letter, fix: Fix) -> Bool {
  every change in fix.changes() {
    spares_protected(letter, change) and rewording.stays_in_prose(letter, change)
  }
}

// Returns none if the markup in the phrase can be neither dropped nor moved out of it.
pub fn replace_phrase(letter: Letter, phrase: Span, term: Str) -> Edit? {
  claim if result is some(change) { spares_protected(letter, change) }
  claim if result is some(change) { rewording.stays_in_prose(letter, change) }
  claim if result is some(change) { rewords(letter, phrase, term, change) }

  change = try draft(letter, phrase, term)
  if may_make(letter, change) { change } else { none }
}

pub fn may_make(letter: Letter, change: Edit) -> Bool {
  claim if result {
    spares_protected(letter, change) and rewording.stays_in_prose(letter, change)
  }

  letter.pieces.overlapping(change.span).all(is_rewritable)
}

fn is_rewritable(piece: Piece) -> Bool {
  not piece.may_be_law
    and piece.kind is :text | :escape | :soft_break | :hard_break | :opens(_) | :closes(_)
}

fn draft(letter: Letter, phrase: Span, term: Str) -> Edit? {
  claim if result is some(change) { rewords(letter, phrase, term, change) }

  inside = letter.pieces.overlapping(phrase)
  marks = try loose_marks(letter, phrase, is_cut: false)
  closers = typed(letter, marks.closers)
  openers = typed(letter, marks.openers)
  breaks = inside.filter(piece => piece.kind is :soft_break | :hard_break)
  (words, spare_breaks) = break_at_spaces(letter, term, breaks)

  // The gap after the phrase can take a line break, or emphasis that can't go around the term.
  gap = gap_at(letter, marks.end)
  can_move_break =
    not spare_breaks.is_empty() and gap is some(space) and can_break_at(letter, space)
  dropped_breaks = spare_breaks[if can_move_break { 1 } else { 0 }..]
  if dropped_breaks.any(piece => piece.kind is :hard_break) { return none }

  // These are the parts that `rewords` says the edit has.
  spec parts = Parts {
    leading: marks.openers,
    breaks,
    closers: marks.closers,
    spacing: Span { start: 0, end: 0 },
    trailing: [],
    marks_end: marks.end,
  }

  if not marks.would_cross() and not can_move_break {
    change = Edit {
      span: Span { start: phrase.start, end: marks.end },
      text: openers + words + closers,
    }

    prove rewording.is_made_of(letter, phrase, term, change, parts)
    return change
  }

  used_gap = try gap
  spacing = if can_move_break { spare_breaks[0].span } else { used_gap }
  body = words + closers + letter.text_of(spacing)
  text = if marks.would_cross() { body + openers } else { openers + body }
  change = Edit { span: Span { start: phrase.start, end: used_gap.end }, text }
  spec spaced = if marks.would_cross() {
    Parts { ..parts, spacing, leading: [], trailing: marks.openers }
  } else {
    Parts { ..parts, spacing }
  }

  prove rewording.is_made_of(letter, phrase, term, change, spaced)
  change
}

// Returns the spaces or the line break that start at `at`.
fn gap_at(letter: Letter, at: Size) -> Span? {
  claim if result is some(gap) { rewording.is_gap(letter, at, gap.end) and gap.start == at }

  piece = try letter.pieces.overlapping(Span { start: at, end: at + 1 }).first()
  if piece.kind is :soft_break | :hard_break and piece.span.start == at { return piece.span }
  end = letter.source.skip(at, lines.blanks)
  if end > at { Span { start: at, end } } else { none }
}

// What follows the new break mustn't look like the start of a list, a table's row or another block.
fn can_break_at(letter: Letter, gap: Span) -> Bool {
  letter.text_of(gap) == " "
    and letter.source.get(gap.end) != '|'
    and lines.line_at(letter.source, gap.end).continues_paragraph()
    and may_start_line(letter, gap.end)
}

// A comment or a tag can start a block of HTML, and logic can leave its line blank.
fn may_start_line(letter: Letter, at: Size) -> Bool {
  kind_at(letter, at) is not some(:directive | :comment | :boundary | :code)
}

fn kind_at(letter: Letter, at: Int) -> Kind? { piece_at(letter, at)?.kind }

fn piece_at(letter: Letter, at: Int) -> Piece? {
  if at < 0 { return none }
  letter.pieces.overlapping(Span { start: at, end: at + 1 }).first()
}

// Takes out a phrase and its gap, with any emphasis that's around no more than those. Emphasis
// that ends there is closed ahead of `gap_before`, which stays. Returns none if that would disturb
// other markup.
pub fn cut(letter: Letter, unwanted: Span, gap_before: Span?) -> Edit? {
  claim if result is some(change) {
    spares_protected(letter, change) and rewording.stays_in_prose(letter, change)
  }

  claim if result is some(change) {
    every piece in letter.pieces.items {
      if piece.kind is :hard_break { not piece.span.overlaps(change.span) }
    }
  }

  claim if result is some(change) {
    rewording.cuts(letter, unwanted, none, change)
      or (gap_before is some(gap) and rewording.cuts(letter, unwanted, gap, change))
  }

  var (change, has_closers) = try draft_cut(letter, unwanted, none)
  if has_closers and gap_before is not none {
    change = (try draft_cut(letter, unwanted, gap_before)).0
  }

  if letter.pieces.overlapping(change.span).any(piece => piece.kind is :hard_break) { return none }
  if empties_link(letter, change) or may_part_paragraph(letter, change) { return none }
  if may_start_html(letter, change) { return none }
  if may_make(letter, change) { change } else { none }
}

// Also says whether the edit keeps a mark that closes earlier words' emphasis.
fn draft_cut(letter: Letter, unwanted: Span, kept: Span?) -> (Edit, Bool)? {
  claim if result is some((change, _)) { rewording.cuts(letter, unwanted, kept, change) }

  var start = kept?.start else unwanted.start
  for piece in reverse letter.pieces.overlapping(Span { start: 0, end: start }) {
    if piece.kind is not :opens(_) or piece.span.end != start { break }
    start = piece.span.start
  }

  marks = try loose_marks(letter, Span { start, end: unwanted.end }, is_cut: true)
  spacing = if kept is some(gap) { letter.text_of(gap) } else { "" }
  text = typed(letter, marks.closers) + spacing + typed(letter, marks.openers)
  (Edit { span: Span { start, end: marks.end }, text }, not marks.closers.is_empty())
}

fn empties_link(letter: Letter, change: Edit) -> Bool {
  after = kind_at(letter, change.span.end)
  is_end_tag = after is some(:wrapper) and letter.source[change.span.end..].starts_with("</")
  kind_at(letter, change.span.start - 1) is some(:wrapper)
    and (after is some(:link_target) or is_end_tag)
}

fn may_part_paragraph(letter: Letter, change: Edit) -> Bool {
  starts_line = if change.text.is_empty() {
    kind_at(letter, change.span.start - 1) is some(:soft_break | :hard_break)
  } else {
    change.text.find_in(lines.newlines) is not none
  }

  started_line = kind_at(letter, change.span.end - 1) is some(:soft_break)
  starts_line and not started_line and not may_start_line(letter, change.span.end)
}

// Markdown prints a line as raw HTML if it starts with a comment or a block's tag. It does the same
// with a paragraph whose first line is just one tag.
fn may_start_html(letter: Letter, change: Edit) -> Bool {
  next = piece_at(letter, change.span.end) else return false
  if not change.text.is_empty() or kind_at(letter, next.span.start - 1) is some(:soft_break) {
    return false
  }

  is_after_logic = follows_logic(letter, change.span.start)
  if not is_after_logic and not starts_block(letter, change.span.start) { return false }
  if is_logic(letter, next) {
    line = letter.source[next.span.end..]
    return not is_after_logic and line[..lines.line_end(line, 0)].contains("<!--")
  }

  letter.text_of(next.span).starts_with("<")
    and (not may_start_line(letter, next.span.start)
      or (next.kind is :wrapper | :opens(_)
        and kind_at(letter, next.span.end) is some(:soft_break | :hard_break)))
}

// A heading, a cell and an HTML element have a mark of their own at the start of the line.
fn starts_block(letter: Letter, at: Size) -> Bool {
  before = piece_at(letter, at - 1) else return true
  typed_before = letter.text_of(before.span)
  before.kind is :boundary
    and (typed_before.find_in(lines.newlines) is not none
      or typed_before.find_in(own_marks) is none)
}

// In some branch, that logic may be all that's before this on its line.
fn follows_logic(letter: Letter, at: Size) -> Bool {
  piece_at(letter, letter.source[..at].trim_end_chars(lines.blanks).size - 1) is some(before)
    and is_logic(letter, before)
}

fn is_logic(letter: Letter, piece: Piece) -> Bool {
  piece.kind is :directive and braces.is_logic(letter.text_of(piece.span))
}

// The emphasis marks in a phrase whose partners are outside it, read as far as `end`.
type LooseMarks { closers: List<Piece> = [], openers: List<Piece> = [], end: Size }

// One emphasis ends in the phrase and another begins, so they can't both take in the whole term.
fn LooseMarks.would_cross(self) -> Bool { not @closers.is_empty() and not @openers.is_empty() }

spec fn LooseMarks.depth(self, emphasis: Emphasis) -> Int {
  depth(@openers, emphasis) + depth(@closers, emphasis)
}

// Returns false if tags are closed in the wrong order.
fn LooseMarks.add(edit self, piece: Piece) -> Bool {
  claim every emphasis: Emphasis {
    if result {
      @depth(emphasis) == (old self).depth(emphasis) + rewording.step(piece, emphasis)
    }
  }

  if piece.kind is :opens(_) { @openers.push(piece) }
  if piece.kind is :closes(emphasis) {
    if @openers.pop() is some(opener) { return opener.kind == :opens(emphasis) }
    @closers.push(piece)
  }

  true
}

fn loose_marks(letter: Letter, phrase: Span, is_cut: Bool) -> LooseMarks? {
  claim if result is some(marks) {
    phrase.end <= marks.end
      and rewording.has_only_closers(letter, phrase.end, marks.end)
      and are_marks_of(letter, phrase.start, marks.end, marks.openers)
      and are_marks_of(letter, phrase.start, marks.end, marks.closers)
      and balances(letter, phrase.start, marks.end, marks.openers, marks.closers)
  }

  var marks = LooseMarks { end: phrase.end }
  inside = letter.pieces.overlapping(phrase)
  for index, piece in inside {
    invariant every emphasis: Emphasis { marks.depth(emphasis) == depth(inside[..index], emphasis) }

    if not marks.add(piece) { return none }
  }

  prove every emphasis: Emphasis {
    depth(inside, emphasis)
      == rewording.depth_between(letter.pieces.items, phrase.start, phrase.end, emphasis)
  } by {
    depth_of_overlapping(letter, phrase, emphasis)
  }

  // In "*prior* **to**", the second emphasis holds nothing but the phrase, so it goes with it.
  // So does any that holds nothing but what's cut.
  for piece in letter.pieces.overlapping(Span { start: phrase.end, end: letter.source.size }) {
    // Each closer that's taken in is either kept, or dropped along with its opener.
    invariant balances(letter, phrase.start, marks.end, marks.openers, marks.closers)

    may_go = if is_cut { not marks.openers.is_empty() } else { marks.would_cross() }
    if not may_go or piece.kind is not :closes(_) or piece.span.start != marks.end { break }

    proof depth_grows(letter, phrase.start, piece)
    if not marks.add(piece) { return none }
    marks.end = piece.span.end
  }

  marks
}

// Puts line breaks in place of the term's spaces, and also returns the breaks that are left over.
fn break_at_spaces(letter: Letter, term: Str, breaks: [Piece]) -> (Text, List<Piece>) {
  claim result.0.bytes == rewording.with_breaks(letter, term.char_list(), breaks)
  claim every piece in result.1 { breaks.has(piece) }

  chars = term.char_list()
  var text = "", used = 0
  for index, c in chars {
    invariant used == min(chars[..index].count_of(' '), breaks.size)
    invariant text.bytes == rewording.with_breaks(letter, chars[..index], breaks)

    if c == ' ' and used < breaks.size {
      text.add(letter.text_of(breaks[used].span))
      used += 1
    } else {
      text.push_char(c)
    }
  }

  (text, copy breaks[used..])
}

fn typed(letter: Letter, run: [Piece]) -> Text {
  claim result.bytes == rewording.typed(letter, run)

  run.map(piece => letter.text_of(piece.span)).join("")
}

// The binary search finds all the marks in a span, and each once.
proof fn depth_of_overlapping(letter: Letter, span: Span, emphasis: Emphasis) {
  claim if letter.pieces.overlapping(span) returns inside {
    depth(inside, emphasis)
      == rewording.depth_between(letter.pieces.items, span.start, span.end, emphasis)
  }
}

// Reading one more piece adds just its own mark.
proof fn depth_grows(letter: Letter, start: Int, next: Piece) {
  require letter.pieces.items.has(next), start <= next.span.start
  claim every emphasis: Emphasis {
    rewording.depth_between(letter.pieces.items, start, next.span.end, emphasis)
      == rewording.depth_between(letter.pieces.items, start, next.span.start, emphasis)
        + rewording.step(next, emphasis)
  }
}
