// Says whether an edit would leave something first on a line that changes how Markdown reads it.
import ./edits { Edit }
import ./markup/lines
import ./markup/markup { Letter }
import ./span { Span }

const own_marks = ascii_set("#|<")

// What follows the new break mustn't look like the start of a list, a table's row or another block.
pub fn can_break_at(letter: Letter, gap: Span) -> Bool {
  letter.text_of(gap) == " "
    and letter.source.get(gap.end) != '|'
    and lines.line_at(letter.source, gap.end).continues_paragraph()
    and may_start_line(letter, gap.end)
}

// A comment or a tag can start a block of HTML, and logic can leave its line blank.
fn may_start_line(letter: Letter, at: Size) -> Bool {
  letter.pieces.at(at)?.kind is not some(:logic(_) | :unknown_tag | :comment | :boundary | :code)
}

pub fn may_part_paragraph(letter: Letter, change: Edit) -> Bool {
  starts_line = if change.text.is_empty() {
    letter.pieces.at(change.span.start - 1)?.kind is some(:soft_break | :hard_break)
  } else {
    change.text.find_in(lines.newlines) is not none
  }

  started_line = letter.pieces.at(change.span.end - 1)?.kind is some(:soft_break)
  starts_line and not started_line and not may_start_line(letter, change.span.end)
}

// Markdown prints a line as raw HTML if it starts with a comment or a block's tag. It does the same
// with a paragraph whose first line is just one tag.
pub fn may_start_html(letter: Letter, change: Edit) -> Bool {
  next = letter.pieces.at(change.span.end) else return false
  if not change.text.is_empty()
      or letter.pieces.at(next.span.start - 1)?.kind is some(:soft_break) {
    return false
  }

  is_after_logic = follows_logic(letter, change.span.start)
  if not is_after_logic and not starts_block(letter, change.span.start) { return false }
  if next.kind is :logic(_) {
    line = letter.source[next.span.end..]
    return not is_after_logic and line[..lines.line_end(line, 0)].contains("<!--")
  }

  letter.text_of(next.span).starts_with("<")
    and (not may_start_line(letter, next.span.start)
      or (next.kind is :wrapper | :opens(_)
        and letter.pieces.at(next.span.end)?.kind is some(:soft_break | :hard_break)))
}

// A heading, a cell and an HTML element have a mark of their own at the start of the line.
fn starts_block(letter: Letter, at: Size) -> Bool {
  before = letter.pieces.at(at - 1) else return true
  typed_before = letter.text_of(before.span)
  before.kind is :boundary
    and (typed_before.find_in(lines.newlines) is not none
      or typed_before.find_in(own_marks) is none)
}

// In some branch, that logic may be all that's before this on its line.
fn follows_logic(letter: Letter, at: Size) -> Bool {
  letter.pieces.at(letter.source[..at].trim_end_chars(lines.blanks).size - 1) is some(before)
    and before.kind is :logic(_)
}
