// In Markdown, what a mark means depends on its neighbors, so even an edit of plain words can undo
// emphasis or start a list. This module tries edits out, by reading the result.
import ./edits { Edit, Fix }
import ./markup/lines
import ./markup/markup { Letter }
import ./outline
import ./span { Span }

// Says whether the two letters read alike, once the words of each change are cut out of both.
pub fn has_same_markup(before: Letter, changes: [Edit], after: Letter) -> Bool {
  outline.of(before, changes.map(change => change.span)) == outline.of(after, edits.placed(changes))
    and before.mistakes.size == after.mistakes.size
}

// Returns the phrases' spans, for the fixes that must be left out for the markup to stay as it is.
// The fixes have to be in order. Each block is tried alone, so a bad fix only costs a reading of
// its own block.
pub fn unsound(letter: Letter, proposed: [Fix]) -> Set<Span> {
  var refused = Set<Span>(), rest = proposed
  for block in blocks(letter) {
    count = rest.partition_point(fix => fix.phrase.span.start < block.end)
    if count > 0 {
      start = rest[0].phrase.span.start
      var trial = Trial {
        excerpt: markup.read(letter.text_of(block), letter.is_in_table(start)),
        offset: block.start,
      }

      trial.sift(rest[..count], edit refused)
    }

    rest = rest[count..]
  }

  refused
}

fn blocks(letter: Letter) -> List<Span> {
  var spans = List<Span>(), start: Size = 0
  for piece in letter.pieces.items {
    if piece.kind is :boundary and lines.newlines.has(letter.source[piece.span.end - 1]) {
      spans.push(Span { start, end: piece.span.end })
      start = piece.span.end
    }
  }

  spans + [Span { start, end: letter.source.size }]
}

// One block, which starts at `offset` in its letter, and the edits of it that are known to be
// sound.
type Trial { excerpt: Letter, offset: Size, accepted: List<Edit> = [] }

// Halving the fixes finds a bad one in a few readings, however many good ones there are.
fn Trial.sift(edit self, proposed: [Fix], edit refused: Set<Span>) {
  count = @accepted.size
  for change in edits.changes_of(proposed) {
    span = Span { start: change.span.start - @offset, end: change.span.end - @offset }
    @accepted.push(Edit { ..change, span })
  }

  if is_sound(@excerpt, @accepted) { return }
  @accepted.truncate(count)
  if proposed is [fix] {
    refused.add(fix.phrase.span)
    return
  }

  half = proposed.size / 2
  @sift(proposed[..half], edit refused)
  @sift(proposed[half..], edit refused)
}

fn is_sound(letter: Letter, proposed: [Edit]) -> Bool {
  // Two fixes may want the same gap or comma.
  for index in 1..proposed.size {
    if proposed[index].span.start < proposed[index - 1].span.end { return false }
  }

  edited =
    edits.apply(letter.source, proposed).into_text() else panic("edits keep characters whole")
  has_same_markup(letter, proposed, markup.read(edited, letter.is_in_table(0)))
}
