// Markdown reads some things differently when they're first on a line. A replacement can put one
// there by moving a line break, and a cut by taking away what was before it. This says when they
// may.
import ./edits { Edit }
import ./markup/lines
import ./markup/markup { Letter }
import ./markup/pieces { Piece }
import ./span { Span }

// The kinds of line that a cut can leave something first on.
type Place =
  | later_line   // of a paragraph
  | first_line   // of a paragraph or a list item
  | after_logic  // which may be all that's printed before it, on a line of either kind

// Says whether a line break may take this gap's place. Nothing that follows may start another
// block, such as a list or a table's row.
pub fn allows_break(letter: Letter, gap: Span) -> Bool {
  letter.text_of(gap) == " "
    and letter.source.get(gap.end) != '|'
    and lines.line_at(letter.source, gap.end).continues_paragraph()
    and not (letter.pieces.at(gap.end) is some(next) and may_part_paragraph(next))
}

// Says whether what follows a cut is harmless where it ends up. Marks such as a list's are left to
// balance.stet, which sees them when it reads the result. It can't see the harms that are here.
pub fn allows_cut(letter: Letter, cut: Edit) -> Bool {
  next = letter.pieces.at(cut.span.end) else return true
  was_first = letter.pieces.at(cut.span.end - 1)?.kind is some(:soft_break)
  if was_first { return true }
  match place_after(letter, cut) else return true {
    :later_line => not may_part_paragraph(next)
    :first_line => not may_open_html(letter, next) and not may_lead_to_comment(letter, next)
    :after_logic => not may_open_html(letter, next)
  }
}

// Returns none if something else still comes first on the line.
fn place_after(letter: Letter, cut: Edit) -> Place? {
  if not cut.text.is_empty() {
    return if cut.text.find_in(lines.newlines) is none { none } else { :later_line }
  }

  before = letter.pieces.at(cut.span.start - 1) else return :first_line
  if before.kind is :soft_break | :hard_break { return :later_line }
  unspaced = letter.source[..cut.span.start].trim_end_chars(lines.blanks)
  if letter.pieces.at(unspaced.size - 1)?.kind is some(:logic(_)) { return :after_logic }
  if before.kind is :boundary and leaves_line_open(letter.text_of(before.span)) {
    :first_line
  } else {
    none
  }
}

// A heading's #, a cell's | and an element's tag have already settled what their line is, so
// nothing after them can turn it into raw HTML. A list's marker hasn't.
const settling_marks = ascii_set("#|<")

// Takes the boundary before a block. After one with a line break in it, the block is on a new line.
fn leaves_line_open(boundary: Str) -> Bool {
  boundary.find_in(lines.newlines) is not none or boundary.find_in(settling_marks) is none
}

// A comment or a tag can start a block of HTML, and logic can leave its line blank.
fn may_part_paragraph(first: Piece) -> Bool {
  first.kind is :logic(_) | :unknown_tag | :comment | :boundary | :code
}

// Markdown prints a line as raw HTML if it starts with a comment or a block's tag. It does the same
// with a paragraph whose first line is just one tag.
fn may_open_html(letter: Letter, first: Piece) -> Bool {
  if not letter.text_of(first.span).starts_with("<") { return false }
  ends_line = letter.pieces.at(first.span.end)?.kind is some(:soft_break | :hard_break)
  may_part_paragraph(first) or (first.kind is :wrapper | :opens(_) and ends_line)
}

// In some branch of this logic, a comment that's later on its line may come first.
fn may_lead_to_comment(letter: Letter, first: Piece) -> Bool {
  rest = letter.source[first.span.end..]
  first.kind is :logic(_) and rest[..lines.line_end(rest, 0)].contains("<!--")
}
