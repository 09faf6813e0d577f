// A letter's source, cut into pieces that each say what their bytes are for.
import /src/span { Span }
import ./braces { Flow }

// Markdown's marks, and then HTML's tags. Each byte of a double mark is a piece of its own.
pub type Emphasis = single(u8) | double(u8) | tag(EmphasisTag)
pub type EmphasisTag = b | i | u | em | strong | mark

pub type Kind =
  | text        // words, spaces and punctuation
  | escape      // such as \* or &nbsp;
  | soft_break  // the end of a line, with the spaces around it
  | hard_break  // a line break that the printed letter keeps
  | opens(Emphasis)
  | closes(Emphasis)
  | stray        // an emphasis mark or a bracket that has no partner, and so is printed
  | wrapper      // the bracket that starts a link, or a tag such as <a> or <span>
  | link_target  // from the bracket that ends a link's text to the end of its address
  | comment
  | boundary  // whatever separates paragraphs, headings, list items and table cells
  | law
  | placeholder
  | address  // a web or mail address that's printed
  | code
  | logic(Flow)  // such as {% if %}
  | unknown_tag  // such as <sup>, or a </q> whose opener wasn't read

// `may_be_law` is true below a block quote, where it's unclear whether the quotation goes on.
pub data Piece { kind: Kind, span: Span, may_be_law: Bool }

pub type Pieces { pub readonly items: List<Piece> = [], pub readonly end: Size = 0 }
  // The pieces are in order, and no byte is in two of them.
  claim every piece in @items { piece.span.start < piece.span.end <= @end }
  claim every j in 0..@items.size {
    every i in 0..j { @items[i].span.end <= @items[j].span.start }
  }
  // No byte before the end is left out.
  claim every i in 0..@items.size {
    @items[i].span.start == if i == 0 { 0 } else { @items[i - 1].span.end }
  }
  claim @end == (@items.last()?.span.end else 0)

pub fn Pieces.new() -> Pieces { Pieces {} }

// Makes a piece of the bytes from the last piece up to `end`, if there are any.
pub fn Pieces.add(edit self, kind: Kind, end: Size, may_be_law: Bool = false) {
  require end >= @end

  if end == @end { return }
  @items.push(Piece { kind, span: Span { start: @end, end }, may_be_law })
  @end = end
}

pub fn Pieces.relabel(edit self, index: Size, kind: Kind) { @items[index].kind = kind }

pub fn Pieces.overlapping(self, span: Span) -> [Piece] {
  claim every piece in @items {
    if piece.span.overlaps(span) { result.has(piece) }
  }

  claim every piece in result { @items.has(piece) and piece.span.overlaps(span) }
  claim every j in 0..result.size {
    every i in 0..j { result[i].span.end <= result[j].span.start }
  }

  first = @items.partition_point(piece => piece.span.end <= span.start)
  end = @items.partition_point(piece => piece.span.start < span.end)
  @items[first..end]
}

// Returns the piece that holds this byte.
pub fn Pieces.at(self, byte: Int) -> Piece? {
  if byte < 0 { return none }
  @overlapping(Span { start: byte, end: byte + 1 }).first()
}

test "finds the pieces that a span overlaps, and not those that it only meets" {
  var pieces = Pieces()
  pieces.add(:law, 3)
  pieces.add(:text, 8)
  pieces.add(:comment, 8)
  pieces.add(:placeholder, 9)
  expect pieces.overlapping(Span { start: 3, end: 8 }).map(piece => piece.kind) == [Kind.text]
  expect pieces.overlapping(Span { start: 2, end: 9 }).size == 3
}
