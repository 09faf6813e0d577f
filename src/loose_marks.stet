// Finds the emphasis marks that an edit has to put back, since their partners are outside it.
import ./markup/markup { Letter }
import ./markup/pieces { Emphasis, Piece }
import ./rewording { are_marks_of, balances, depth }
import ./span { Span }

// The emphasis marks in a phrase whose partners are outside it, read as far as `end`.
pub data LooseMarks { closers: List<Piece> = [], openers: List<Piece> = [], end: Size }

// One emphasis ends in the phrase and another begins, so they can't both take in the whole term.
pub fn LooseMarks.would_cross(self) -> Bool { not @closers.is_empty() and not @openers.is_empty() }

spec fn LooseMarks.depth(self, emphasis: Emphasis) -> Int {
  depth(@openers, emphasis) + depth(@closers, emphasis)
}

// Returns false if tags are closed in the wrong order.
fn LooseMarks.add(edit self, piece: Piece) -> Bool {
  claim every emphasis: Emphasis {
    if result {
      @depth(emphasis) == (old self).depth(emphasis) + rewording.step(piece, emphasis)
    }
  }

  if piece.kind is :opens(_) { @openers.push(piece) }
  if piece.kind is :closes(emphasis) {
    if @openers.pop() is some(opener) { return opener.kind == :opens(emphasis) }
    @closers.push(piece)
  }

  true
}

pub fn of(letter: Letter, phrase: Span, is_cut: Bool) -> LooseMarks? {
  claim if result is some(marks) {
    phrase.end <= marks.end
      and rewording.has_only_closers(letter, phrase.end, marks.end)
      and are_marks_of(letter, phrase.start, marks.end, marks.openers)
      and are_marks_of(letter, phrase.start, marks.end, marks.closers)
      and balances(letter, phrase.start, marks.end, marks.openers, marks.closers)
  }

  var marks = LooseMarks { end: phrase.end }
  inside = letter.pieces.overlapping(phrase)
  for index, piece in inside {
    invariant every emphasis: Emphasis { marks.depth(emphasis) == depth(inside[..index], emphasis) }

    if not marks.add(piece) { return none }
  }

  prove every emphasis: Emphasis {
    depth(inside, emphasis)
      == rewording.depth_between(letter.pieces.items, phrase.start, phrase.end, emphasis)
  } by {
    depth_of_overlapping(letter, phrase, emphasis)
  }

  // In "*prior* **to**", the second emphasis holds nothing but the phrase, so it goes with it.
  // So does any that holds nothing but what's cut.
  for piece in letter.pieces.overlapping(Span { start: phrase.end, end: letter.source.size }) {
    // Each closer that's taken in is either kept, or dropped along with its opener.
    invariant balances(letter, phrase.start, marks.end, marks.openers, marks.closers)

    may_go = if is_cut { not marks.openers.is_empty() } else { marks.would_cross() }
    if not may_go or piece.kind is not :closes(_) or piece.span.start != marks.end { break }

    proof depth_grows(letter, phrase.start, piece)
    if not marks.add(piece) { return none }
    marks.end = piece.span.end
  }

  marks
}

pub fn typed(letter: Letter, run: [Piece]) -> Text {
  claim result.bytes == rewording.typed(letter, run)

  run.map(piece => letter.text_of(piece.span)).join("")
}

// The binary search finds all the marks in a span, and each once.
proof fn depth_of_overlapping(letter: Letter, span: Span, emphasis: Emphasis) {
  claim if letter.pieces.overlapping(span) returns inside {
    depth(inside, emphasis)
      == rewording.depth_between(letter.pieces.items, span.start, span.end, emphasis)
  }
}

// Reading one more piece adds just its own mark.
proof fn depth_grows(letter: Letter, start: Int, next: Piece) {
  require letter.pieces.items.has(next), start <= next.span.start
  claim every emphasis: Emphasis {
    rewording.depth_between(letter.pieces.items, start, next.span.end, emphasis)
      == rewording.depth_between(letter.pieces.items, start, next.span.start, emphasis)
        + rewording.step(next, emphasis)
  }
}
