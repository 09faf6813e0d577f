// Tells from how a line begins what kind of Markdown block it belongs to.
import /src/span { Span }
import ./braces
import ./silence

pub const blanks = ascii_set(" \t")
pub const newlines = ascii_set("\r\n")
const brackets = ascii_set("[]")
const digits = ascii_set("0123456789")
const divider_marks = ascii_set("|-: \t")
const rule_marks = ascii_set("-=*_")

pub type LineKind =
  | blank
  | rule  // such as ---, alone or under a heading
  | quote
  | fence
  | heading
  | link_definition
  | prose

pub data Line {
  kind: LineKind,
  is_list_item: Bool,
  indent: Size,   // the columns of white space that it prints before its marks
  lead: Span,     // what prints nothing, between its indentation and the marks of its block
  content: Size,  // where it starts, after any indentation, list markers and heading marks
  end: Size,
  next: Size,  // where the next line starts
}

// A line may end with LF, CR LF or CR.
pub fn line_end(source: [u8], at: Size) -> Size { at + source[at..].find_in_or_end(newlines) }

pub fn next_line(source: [u8], at: Size) -> Size {
  end = line_end(source, at)
  if source[end..].starts_with("\r\n") { end + 2 } else { min(end + 1, source.size) }
}

// Returns the end of the run of equal bytes that starts at `at`.
pub fn run_end(source: [u8], at: Size) -> Size {
  var end = at
  while end < source.size and source[end] == source[at] { end += 1 }
  end
}

pub fn line_at(source: Str, start: Size) -> Line {
  end = line_end(source, start)
  indented = source.skip(start, blanks)
  (lead, is_sure) = lead_at(source, indented, end)

  // A line such as `{% if late %}- your payslips` is a list item once it has been filled in.
  line = line_after(source, lead, end)
  has_mark = line.is_list_item or line.kind is :heading | :link_definition
  if lead.size() == 0 or line.kind is :quote or (is_sure and has_mark) { return line }
  line_after(source, Span { start: indented, end: indented }, end)
}

// Returns all that may print nothing from `start` on, with the spaces after each, and says whether
// it surely does. What closes on a later line isn't part of it, since no mark follows that here.
fn lead_at(source: Str, start: Size, end: Size) -> (Span, Bool) {
  var at = start, is_sure = true
  while silence.opening(source[at..], source[at..end]) is some(next) and next.size is some(size) {
    at = source.skip(at + size, blanks)
    is_sure = is_sure and next.kind.is_sure
  }

  (Span { start, end: at }, is_sure)
}

fn line_after(source: Str, lead: Span, end: Size) -> Line {
  var content = lead.end, is_list_item = false
  is_rule = is_rule_text(source[content..end])
  while not is_rule and list_marker_size(source[content..end]) is some(size) {
    content = source.skip(content + size, blanks)
    is_list_item = true
  }

  if quoted_footnote_size(source[content..end]) is some(size) { content += size }
  kind = if is_rule { LineKind.rule } else { kind_of(source[content..end]) }
  if kind is :heading { content = source.skip(run_end(source, content), blanks) }
  indent = indent_before(source, lead)
  Line { kind, is_list_item, indent, lead, content, end, next: next_line(source, end) }
}

// The spaces on each side of a lead are printed. A tab moves on to a multiple of four.
fn indent_before(source: Str, lead: Span) -> Size {
  var columns: Size = 0
  for text in [source[..lead.start], source[lead.start..lead.end]] {
    for byte in text.bytes[text.trim_end_chars(blanks).size..] {
      columns += if byte == '\t' { 4 - columns % 4 } else { 1 }
    }
  }

  columns
}

pub fn Line.continues_paragraph(self) -> Bool { @kind is :prose and not @is_list_item }

// The columns where the text of the open list items starts, outermost first.
pub type Margins { columns: List<Size> = [] }

pub fn Margins.new() -> Margins { Margins {} }

// Takes the first line of each block in turn.
pub fn Margins.enter(edit self, line: Line) {
  if line.lead.start == line.end { return }
  @columns.truncate(@count_around(line))
  if line.is_list_item { @columns.push(line.indent + line.content - line.lead.end) }
}

fn Margins.count_around(self, line: Line) -> Size {
  @columns.partition_point(column => column <= line.indent)
}

// Below a block quote, a mark that's four columns beyond its margin starts nothing.
pub fn Line.continues_quote(self, margins: Margins) -> Bool {
  margin = margins.columns.get(margins.count_around(self) - 1) else 0
  @continues_paragraph() or (@lead.start < @end and @indent >= margin + 4)
}

// Returns the end of the last line of the paragraph that `at` is in.
pub fn paragraph_end(source: Str, at: Size) -> Size {
  end_while(source, at, line => line.continues_paragraph())
}

// Does the same for a paragraph that starts in a block quote.
pub fn quote_end(source: Str, at: Size, margins: Margins) -> Size {
  end_while(source, at, line => line.continues_quote(margins))
}

// Returns the end of the plain lines directly below the quoted line that `at` is in, or of that
// line. One that starts silently isn't plain, even if what it starts with closes on a later line.
pub fn plain_lines_end(source: Str, at: Size, margins: Margins) -> Size {
  end_while(source, at, line => {
    text = source[line.lead.start..line.end]
    line.continues_quote(margins) and silence.opening(text, text) is none
  })
}

fn end_while(source: Str, at: Size, continues: fn(Line) -> Bool) -> Size {
  var end = line_end(source, at)
  loop {
    line = line_at(source, next_line(source, end))
    if not continues(line) { return end }
    end = line.end
  }
}

fn kind_of(content: Str) -> LineKind {
  first = content.get(0) else return :blank
  run = run_end(content, 0)
  match first {
    '>' => :quote
    '#' if run <= 6 and ends_marker(content, run) => :heading
    '~' if run >= 3 => :fence
    '`' if run >= 3 and not content[run..].has('`') => :fence
    '[' if defined_label(content) is not none => :link_definition
    else => :prose
  }
}

fn is_rule_text(content: [u8]) -> Bool {
  mark = content.first() else return false
  rule_marks.has(mark) and content.all(byte => byte == mark or blanks.has(byte))
}

// Says whether a line is like `--- | ---` or `|:-:|`, apart from any logic and comments.
pub fn divides_table(line: Str) -> Bool {
  var marks = "", rest = line
  while not rest.is_empty() {
    size = rest.skip(0, divider_marks)
    marks.add(rest[..size])
    rest = rest[size..]
    if rest.is_empty() { break }
    next = silence.opening(rest, rest) else return false
    if not next.kind.is_sure { return false }
    rest = rest[(next.size else return false)..]
  }

  cells = marks.trim().trim_prefix("|").trim_suffix("|").split('|')
  marks.has('|') and cells.all(cell => is_dashes(cell.trim().trim_prefix(":").trim_suffix(":")))
}

fn is_dashes(text: [u8]) -> Bool { not text.is_empty() and text.all(byte => byte == '-') }

fn list_marker_size(content: [u8]) -> Size? {
  digit_count = content.skip(0, digits)
  mark = try content.get(digit_count)

  // A longer number is more likely a year at the end of a sentence.
  is_marker = if digit_count == 0 {
    mark is '-' | '*' | '+'
  } else {
    digit_count <= 3 and mark is '.' | ')'
  }

  if is_marker and ends_marker(content, digit_count + 1) { digit_count + 1 } else { none }
}

// Measures what's before the > of a line such as `[^1]: > law`.
fn quoted_footnote_size(content: Str) -> Size? {
  if not content.starts_with("[^") { return none }
  label = try bracketed(content)
  if content.get(label.size) != ':' { return none }
  size = content.skip(label.size + 1, blanks)
  if content.get(size) == '>' { size } else { none }
}

fn ends_marker(content: [u8], at: Size) -> Bool { at == content.size or blanks.has(content[at]) }

// Returns the [label] that `text` starts with, including its brackets.
pub fn bracketed(text: Str) -> Str? {
  inside = try text.strip_prefix("[")
  size = try inside.find_in(brackets)
  if size > 0 and inside[size] == ']' { text[..size + 2] } else { none }
}

// Returns the label that a line such as `[label]: address "title"` defines.
pub fn defined_label(line: Str) -> Str? {
  label = try bracketed(line)
  if is_link_target(try line[label.size..].strip_prefix(":")) { label } else { none }
}

// Says whether this is no more than an address and its title.
pub fn is_link_target(text: Str) -> Bool {
  filled = braces.filled_in(text)
  target = filled.trim()
  (address, rest) = if target.starts_with("<") { target.cut('>') } else { target.cut_in(blanks) }
  title = rest else ""

  // A placeholder that's left runs on to the next line. One in angle brackets has to be read as
  // prose, or nothing would show where it ends.
  if address.contains("<%") or address.contains("<<") { return false }
  address.has('{') or title.is_empty() or is_link_title(title)
}

pub fn is_link_title(text: [u8]) -> Bool {
  [first, .., last] = text.trim() else return false
  (first, last) is ('"', '"') | ('\'', '\'') | ('(', ')')
}
