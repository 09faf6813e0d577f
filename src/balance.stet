// In Markdown, what a mark means depends on its neighbors, so even an edit of plain words can undo
// emphasis or start a list. This module tries edits out, by reading the result.
import ./edits { Edit }
import ./markup/lines
import ./markup/markup { Letter }
import ./outline
import ./span { Span }

// Says whether the two letters read alike, once the words of each change are cut out of both.
pub fn has_same_markup(before: Letter, changes: [Edit], after: Letter) -> Bool {
  outline.of(before, changes.map(change => change.span)) == outline.of(after, edits.placed(changes))
    and before.mistakes.size == after.mistakes.size
}

// Returns the spans of the edits that must be left out for the markup to stay as it is. The edits
// have to be in order and apart. Each block is tried alone, so a bad edit only costs a reading of
// its own block.
pub fn unsound(letter: Letter, proposed: [Edit]) -> Set<Span> {
  var refused = Set<Span>(), rest = proposed
  for block in blocks(letter) {
    count = rest.partition_point(change => change.span.start < block.end)
    if count > 0 {
      refused.extend(unsound_in_block(letter, block, rest[..count]))
    }

    rest = rest[count..]
  }

  refused
}

fn blocks(letter: Letter) -> List<Span> {
  var spans = List<Span>(), start: Size = 0
  for piece in letter.pieces.items {
    if piece.kind is :boundary and lines.newlines.has(letter.source[piece.span.end - 1]) {
      spans.push(Span { start, end: piece.span.end })
      start = piece.span.end
    }
  }

  spans + [Span { start, end: letter.source.size }]
}

fn unsound_in_block(letter: Letter, block: Span, proposed: [Edit]) -> List<Span> {
  excerpt = markup.read(letter.text_of(block), letter.is_in_table(proposed[0].span.start))
  local = proposed.map(change => {
    span = Span { start: change.span.start - block.start, end: change.span.end - block.start }
    Edit { ..change, span }
  })

  var accepted = List<Edit>()
  accept_sound(excerpt, local, edit accepted)
  starts = Set.of(accepted.map(change => change.span.start + block.start))
  proposed.map(change => change.span).filter(span => not starts.has(span.start))
}

// Halving the edits finds a bad one in a few readings, however many good ones there are.
fn accept_sound(letter: Letter, proposed: [Edit], edit accepted: List<Edit>) {
  count = accepted.size
  accepted.extend(proposed)
  if is_sound(letter, accepted) { return }
  accepted.truncate(count)
  if proposed.size <= 1 { return }

  half = proposed.size / 2
  accept_sound(letter, proposed[..half], edit accepted)
  accept_sound(letter, proposed[half..], edit accepted)
}

fn is_sound(letter: Letter, proposed: [Edit]) -> Bool {
  edited =
    edits.apply(letter.source, proposed).into_text() else panic("edits keep characters whole")
  has_same_markup(letter, proposed, markup.read(edited, letter.is_in_table(0)))
}
