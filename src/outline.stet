// All that a fix has to leave as it is: a letter's markup, and how the words around a fix are set.
import ./markup/markup { Letter }
import ./markup/pieces { Emphasis, Kind }
import ./span { Span }

pub type Outline { items: List<Item> = [], open_doubles: Int = 0 }

// The reader pairs *** as * and ** or as ** and *, depending on how it's closed. So a mark doesn't
// say whether it's half of a double one, and `doubles` says how many are around what follows.
type Item = opens(Emphasis) | closes(Emphasis) | doubles(Int) | text(size: Int) | other(Kind, Str)

// Leaves out the words in the holes, which have to be in order and apart. A line break or a bare
// address counts as words if it's wholly in a hole, since a fix may move one or put one in.
pub fn of(letter: Letter, holes: [Span]) -> Outline {
  var outline = Outline {}, rest = holes, noted_doubles = 0
  for piece in letter.pieces.items {
    while rest.first() is some(hole) and hole.end <= piece.span.start { rest = rest[1..] }
    kept = size_outside(piece.span, rest)
    match piece.kind {
      :opens(emphasis) => outline.open(emphasis)
      :closes(emphasis) => outline.close(emphasis)
      :text | :escape | :soft_break | :hard_break | :address if kept == 0 => {}
      else => {
        if noted_doubles != outline.open_doubles {
          noted_doubles = outline.open_doubles
          outline.items.push(:doubles(noted_doubles))
        }

        if piece.kind is :text {
          outline.add_text(kept)
        } else {
          outline.items.push(:other(piece.kind, letter.text_of(piece.span)))
        }
      }
    }
  }

  outline
}

// Takes holes that all end after the span starts.
fn size_outside(span: Span, holes: [Span]) -> Int {
  var size: Int = span.size()
  for hole in holes {
    if hole.start >= span.end { break }
    size -= min(hole.end, span.end) - max(hole.start, span.start)
  }

  size
}

fn Outline.add_text(edit self, size: Int) {
  if @items.last() is some(:text(earlier)) {
    @items[@items.size - 1] = :text(earlier + size)
  } else {
    @items.push(:text(size))
  }
}

fn Outline.open(edit self, emphasis: Emphasis) {
  if emphasis is :double(_) { @open_doubles += 1 }
  @items.push(:opens(as_single(emphasis)))
}

// Emphasis that's left with nothing in it goes too, since a fix may drop it.
fn Outline.close(edit self, emphasis: Emphasis) {
  if emphasis is :double(_) { @open_doubles -= 1 }
  if @items.last() is some(:opens(opened)) and opened == as_single(emphasis) {
    _ = @items.pop()
  } else {
    @items.push(:closes(as_single(emphasis)))
  }
}

fn as_single(emphasis: Emphasis) -> Emphasis {
  if emphasis is :double(mark) { :single(mark) } else { emphasis }
}
